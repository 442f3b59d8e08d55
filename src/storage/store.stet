// Keeps the table in a folder, as a write-ahead log.
pub module

import error
import io
import tasks
import ordering/latest { Latest }
import server/wal
import ./records
import ./turns

const log_name = "telemetry"

// Saves the readings in `batch` that supersede the stored ones, and returns how many there were.
// They go in one record, so a crash keeps all of them or none. It makes the store if there's none.
// A checkpoint replaces the log once that has grown by `checkpoint_bytes`.
pub fn save(folder: Path, batch: Latest, checkpoint_bytes: Size = 4 << 20) -> Size {
  // It only succeeds once the news has been written, and the log has then been synced.
  claim if succeeds { wal.wait_synced returned true }
  claim if succeeds and result > 0 { wal.write returned _ }
  claim before wal.write(_) { wal.wait_synced never called }

  io.make_folders(folder)
  _turn = turns.wait_to_write(folder)
  var known = Latest.new()
  var log = wal.open_existing(folder, log_name, record => records.replay(edit known, record))
  log.set_checkpoint_size(checkpoint_bytes)
  news = known.news_in(batch)

  // A BlockingLog would be shorter, but it's never closed. Closing notes the log's length, without
  // which damage to the last confirmed upload would pass for a torn write, and be dropped.
  with wal.Wal = edit log {
    if not news.readings.is_empty() { _ = wal.write(records.encode(news)) }
    known.merge(news)
    (is_durable, _) = tasks.race(() => sync_and_checkpoint(), () => run_writer(known))
    if not is_durable { fail error.other("the disk didn't confirm the write") }
  }

  news.readings.size
}

// Returns whether the whole log is on the disk. That includes the records that were replayed, since
// an upload with no news is confirmed on the strength of those.
fn sync_and_checkpoint() -> Bool {
  if not wal.wait_synced(wal.last_seq()) { return false }

  // The writer would abandon a checkpoint when it's canceled, so wait for one. If that fails, the
  // upload is still safe in the log, and a later one tries again.
  if wal.is_checkpoint_due() { _ = wal.checkpoint_now() }
  true
}

// Syncs the log and makes its checkpoints until it's canceled, and then closes it.
fn run_writer(known: Latest) {
  wal.run_writer(checkpoint => {
    checkpoint.put(records.encode(known))
    true
  }, records.is_readable)
}

// Returns the stored table. It only needs permission to read.
pub fn load(folder: Path) -> Latest {
  _turn = turns.wait_to_read(folder)

  // An upload that was killed may have left a record that isn't on the disk yet. Without this, an
  // operator could be shown a value, and then an older one after a power loss.
  for number in 0..=1 { io.sync("{folder}/{log_name}.{number}") }

  var known = Latest.new()
  wal.read(folder, log_name, record => records.replay(edit known, record))
  known
}
