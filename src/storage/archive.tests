import system { FakeDisk }
import ordering/readings { OnboardTime }

with Fs, Disk, FileInfo, FileControl = FakeDisk.new()

fn turn() -> HeldFolder { HeldFolder.new("store", io.Folder.open_or_create("store")) }

fn start() -> Extent {
  create(turn(), like: "log")
  Extent {}
}

fn add(kept: Extent, frames: [Frame]) -> Extent {
  var batch = Batch.new()
  for frame in frames { batch.add(frame) }
  append(turn(), kept, batch)
}

fn read_all(kept: Extent) -> List<Frame> {
  var reader = open("store", kept), frames = List<Frame>()
  while reader.next_frame() is some(frame) { frames.push(frame) }
  frames
}

fn frame(volts: Str) -> Frame {
  Frame {
    satellite: "cube",
    time: OnboardTime { reboots: 1, seconds: 2 },
    station: "oslo",
    heard_at: Moment.epoch(),
    values: Map.of_pairs([("volts", Text(volts))]),
  }
}

test "any frames are read back, without those of an upload that was cut off" (
  first: List<Frame>,
  cut_off: List<Frame>,
  second: List<Frame>,
) {
  kept = add(start(), first)
  _ = add(kept, cut_off)
  expect read_all(kept) == first
  expect read_all(add(kept, second)) == first + second
}

test "a frame may be longer than the reader's buffer" {
  frames = [frame("7.9"), frame("1".repeat(300_000)), frame("8.0")]
  expect read_all(add(start(), frames)) == frames
}

test "a file that's cut or changed anywhere is refused" {
  kept = add(add(start(), [frame("7.9")]), [frame("8.0")])
  whole = io.read(path("store"))
  for at in 0..whole.size {
    var changed = copy whole
    changed[at] ^= 1
    for contents in [changed, copy whole[..at]] {
      Fs.write_file("store/telemetry.frames", contents)
      expect read_all(kept) fails error.Error { cause: :damaged, .. }
    }
  }
}

test "another store's frames are refused, even if they're just as long" {
  kept = add(start(), [frame("7.9")])
  expect add(start(), [frame("8.0")]).size == kept.size
  expect read_all(kept) fails error.Error { cause: :damaged, .. }
}
