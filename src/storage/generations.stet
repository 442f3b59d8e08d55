// Each checkpoint begins a new generation of the log. server/wal only compares the log with a note
// from the same generation, and has no call that tells them, so this reads them from its files.
import crc
import io

// The first line of each file ends within this many bytes.
const first_line_bytes = 128

// The note is one line, "CHECKSUM LENGTH COUNT GENERATION START".
internal fn of_note(path: Path) -> Int? {
  // The log also does without a note that the user may not read.
  words = first_line_words(path) catch io.Error { reason: :missing | :denied, .. } { return none }
  [_, _, generation, _] = words else return none
  generation.to_int()
}

// After a checkpoint, the file that's in use begins with "CHECKSUM #GENERATION START". Any other
// file counts as the first generation.
internal fn of_log_file(path: Path) -> Int {
  words = first_line_words(path)
  words.first()?.strip_prefix("#")?.to_int() else 1
}

// Returns the words after the checksum. There are none if that's wrong, as after a torn write.
fn first_line_words(path: Path) -> List<Text> {
  var start = List.filled(first_line_bytes, u8(0))
  size = io.open(path).read_at(0, edit start)
  (line, _) = start[..size].trim_start().cut('\n')
  (checksum, some(rest)) = line.cut(' ') else return []
  if checksum.parse_digits(10) != Int(crc.crc32c(0, rest)) { return [] }
  rest.words().map(word => word.utf8_lossy())
}
