// Looks at the log's files, for queries and changes alike. Nothing here alters what they hold.
import error
import io
import server/wal
import ./archive
import ./generations
import ./records { State }

internal const log_name = "telemetry"

internal fn log_file(store_path: Path, number: Int) -> Path { "{store_path}/{log_name}.{number}" }

// The log notes its length here when it's closed.
internal fn note_file(store_path: Path) -> Path { "{store_path}/{log_name}.end" }

// While neither file is longer than this, the log takes itself for a new one and ignores its note.
// No file that holds a record is so short.
const max_new_file_bytes = 16

internal type Condition = not_begun | begun | lost | behind_note

// Finds the damage that server/wal doesn't. That would take a missing file, or two very short ones,
// for a start that was cut off, and make them again.
internal fn condition(store_path: Path) -> Condition {
  sizes = [0, 1].map(number => io.stat(log_file(store_path, number))?.size)
  longest = max(sizes[0] else 0, sizes[1] else 0)
  is_begun = longest > 0

  // Both files are made before either is written to. Frames are kept, and the log's length is
  // noted, after that.
  is_lost = (is_begun and sizes.has(none))
    or (not is_begun and archive.size_on_disk(store_path) > 0)
    or (longest <= max_new_file_bytes and io.stat(note_file(store_path)) is not none)
  if is_lost { return :lost }
  if is_behind_note(store_path) { return :behind_note }
  if is_begun { :begun } else { :not_begun }
}

// Whether the note was written after a checkpoint that neither file has.
fn is_behind_note(store_path: Path) -> Bool {
  noted = generations.of_note(note_file(store_path)) else return false
  [0, 1].all(number => generations.of_log_file(log_file(store_path, number)) < noted)
}

internal fn Condition.fail_if_damaged(self) {
  match self {
    :not_begun | :begun => {}
    :lost =>
      fail error.failed("the log is damaged: a file is missing or cut short", :damaged, :store)
    :behind_note => fail error.failed(
      "the log is damaged: it lacks uploads that telemetry.end records",
      :damaged,
      :store,
    )
  }
}

internal fn Condition.fail_if_damaged_or_missing(self) {
  @fail_if_damaged()
  if self is :not_begun {
    fail error.failed("no upload has made its log", :missing, :store)
  }
}

internal fn sync(store_path: Path) {
  for number in 0..=1 { io.sync(log_file(store_path, number)) }
}

internal spec fn are_synced(store_path: Path) -> Bool {
  every number in 0..=1 {
    any io.sync(path) returned _ { path == log_file(store_path, number) }
  }
}

internal fn replay(store_path: Path) -> State {
  var state = State.new()
  wal.read(store_path, log_name, record => records.replay(edit state, record))
  state
}
