// The frames of an upload, while they wait for its turn.
pub module

import bytes { Bytes }
import ordering/latest { Frame, Latest }

data Entry { frame: Frame }

Entry is Bytes { is_saved = true }

// Frames are held as they'll be saved, which is smaller than their input. Decoded, they'd take
// several times as much memory.
pub type Batch { pub readonly encoded: List<List<u8>>, pub readonly frames: ProofOnly<List<Frame>> }
  claim @encoded.size == @frames.size
    and every at in 0..@encoded.size { bytes.spells(@encoded[at], Entry { frame: @frames[at] }) }

pub fn Batch.new() -> Batch {
  claim result.frames.is_empty()

  Batch { encoded: [], frames: proof_only([]) }
}

pub fn Batch.add(edit self, take frame: Frame) {
  claim @frames == old @frames + [old frame]

  @frames = proof_only(@frames + [frame])

  // The copy has no spare capacity.
  @encoded.push(copy bytes.encode(Entry { frame })[..])
}

// Returns a frame for each reading in the table.
pub fn Batch.of_readings(table: Latest) -> Batch {
  claim every id, reading in table.readings { result.frames.has(Frame.of_reading(id, reading)) }
  claim every frame in result.frames {
    any id, reading in table.readings { frame == Frame.of_reading(id, reading) }
  }

  var batch = Batch.new()
  for id, reading in table.readings { batch.add(Frame.of_reading(id, reading)) }
  batch
}

pub fn Batch.size(self) -> Size { @encoded.size }

pub fn Batch.frame_at(self, at: Size) -> Frame {
  require at < @size()
  claim result == @frames[at]

  decode(@encoded[at]) else panic("it was encoded from a frame")
}

internal fn decode(encoded: [u8]) -> Frame? {
  entry = try bytes.try_decode<Entry>(encoded)
  entry.frame
}
