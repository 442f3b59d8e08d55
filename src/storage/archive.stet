// Keeps every frame, in one file beside the log. Each is its size, in 8 bytes, and then the frame.
//
// The log says how much of the file counts. So an upload's frames are synced first, and only count
// once its record is in the log.
import crc
import error
import file_changes
import io
import ordering/latest { Frame }
import ./batches { Batch }
import ./held_folder { HeldFolder }

// The part of the file that counts. Whatever follows it is left from an upload that was cut off.
internal data Extent { size: Size = 0, checksum: u32 = 0 }

const file_name = "telemetry.frames"

fn path(store_path: Path) -> Path { "{store_path}/{file_name}" }

internal fn size_on_disk(store_path: Path) -> Size { io.stat(path(store_path))?.size else 0 }

internal fn has_leftovers(store_path: Path, kept: Extent) -> Bool {
  size_on_disk(store_path) > kept.size
}

fn damage() -> error.Error {
  error.failed(
    "the kept frames are damaged: telemetry.frames is missing, cut short or changed",
    :damaged,
    :store,
  )
}

fn fail_if_short(store_path: Path, kept: Extent) {
  if size_on_disk(store_path) < kept.size { fail damage() }
}

// Makes an empty file that the same users may access as `like`.
internal fn create(turn: HeldFolder, like: Str) {
  turn.folder.remove(file_name, durable: false)
  _ = turn.folder.create_new(file_name, replacing: like)
  turn.folder.sync()
}

// Writes the frames after those that are `kept`, and returns the extent of them all.
internal fn append(turn: HeldFolder, kept: Extent, batch: Batch) -> Extent {
  claim if succeeds and batch.size() > 0 { file_changes.Writer.sync returned _ }
  claim before file_changes.Writer.add(_, _) { file_changes.Writer.sync never called }

  // No frame that's already kept is written over.
  claim before file_changes.write_from(_, at, _) { at == kept.size }

  fail_if_short(turn.path, kept)
  if batch.size() == 0 { return kept }

  var extent = kept
  file_changes.write_from(
    io.open_to_write(path(turn.path), create: false),
    kept.size,
    (edit out) => {
      for encoded in batch.encoded {
        header = u64(encoded.size).le_bytes()
        out.add(header)
        out.add(encoded)
        extent.checksum = crc.crc32c(crc.crc32c(extent.checksum, header), encoded)
      }

      extent.size = out.position()
      out.sync()
    },
  )

  extent
}

// Gives back the room of whatever follows the frames that are `kept`.
internal fn cut(turn: HeldFolder, kept: Extent) {
  claim before io.File.resize(_, size) { size == kept.size }

  if not has_leftovers(turn.path, kept) { return }
  file = io.open_to_write(path(turn.path), create: false)
  file.resize(kept.size)
  file.sync()
}

// Reads the kept frames one at a time, so memory doesn't grow with their number.
internal type Reader { input: io.Reader? }

// This reads the whole file once to check it, so no damaged size or frame is ever used.
internal fn open(store_path: Path, kept: Extent) -> Reader {
  // With no frames kept, a command that was cut off in `create` may have left no file.
  if kept.size == 0 { return Reader { input: none } }

  fail_if_short(store_path, kept)
  file = io.open(path(store_path))
  if not has_checksum(file, kept) { fail damage() }
  Reader { input: file.into_reader(max_bytes: kept.size) }
}

internal fn is_intact(store_path: Path, kept: Extent) -> Bool {
  has_checksum(io.open(path(store_path)), kept)
}

fn has_checksum(file: io.File, kept: Extent) -> Bool {
  var checksum = u32(0)
  file.read_with(max_bytes: kept.size, chunk => checksum = crc.crc32c(checksum, chunk))
  checksum == kept.checksum
}

// Returns none after the last frame.
internal fn Reader.next_frame(edit self) -> Frame? {
  edit input = @input else return none
  if input.fill(8) == 0 { return none }
  header = input.buffered().le64(0) else fail damage()
  size = Size.of(header) else fail damage()
  input.skip(8)

  if input.fill(size) < size { fail damage() }
  frame = batches.decode(input.buffered()[..size]) else fail damage()
  input.skip(size)
  frame
}
