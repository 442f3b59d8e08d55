// Opens the log for a change, and commits that change's record to it.
import error
import tasks
import server/wal
import ./footprint { Peak }
import ./held_folder { HeldFolder }
import ./log_files { log_name }
import ./records { State }

internal data OpenLog { writer: wal.Writer, peak: Peak }

// Replays the log into `state`, and makes the log if there's none.
internal fn open_log(turn: HeldFolder, edit state: State) -> OpenLog {
  claim before wal.open_existing(_, _, _) {
    log_files.condition(turn.path) returned :not_begun | :begun
  }

  log_files.condition(turn.path).fail_if_damaged()
  var peak = Peak.new()
  writer = wal.open_existing(turn.path, log_name, record => {
    is_applied = records.replay(edit state, record)
    peak.note(record, state)
    is_applied
  })

  OpenLog { writer, peak }
}

// Opens the log again in the same turn, so what it holds has been replayed already.
internal fn reopen_log(turn: HeldFolder, peak: Peak) -> OpenLog {
  OpenLog { writer: wal.open_existing(turn.path, log_name, _ => true), peak }
}

// Writes the record, if there is one, and then syncs the log and closes it. `state` is what the
// log holds with that record.
internal fn commit(turn: HeldFolder, take log: OpenLog, record: [u8]?, state: State) {
  // It only succeeds once the record has been written, and the log has then been synced.
  claim if succeeds { wal.wait_synced returned true }
  claim if succeeds and record is not none { wal.write returned _ }
  claim before wal.write(_) { wal.wait_synced never called and wal.last_seq never called }
  claim before wal.wait_synced(seq) { wal.last_seq returned seq }

  claim wal.write.calls.size <= 1
  claim before wal.write(written) { record == written }

  // A checkpoint takes the place of the whole log, so it has the whole state.
  claim before wal.Checkpoint.put(_, snapshot) { records.is_snapshot(snapshot, state) }

  // The change would be safe in the moved store, but missing from the one that's now in use.
  turn.fail_if_moved()
  has_shrunk = log.peak.is_far_above(state)

  // A BlockingLog would be shorter, but it's never closed. Closing notes the log's length,
  // without which damage to the last confirmed change would pass for a torn write, and be dropped.
  with wal.Wal = edit log.writer {
    if record is some(encoded) { _ = wal.write(encoded) }
    (is_durable, _) = tasks.race(() => sync_and_checkpoint(has_shrunk), () => run_writer(state))
    if not is_durable { fail error.other("the disk didn't confirm the write") }
  }
}

// Returns whether the whole log is on the disk. That includes the records that were replayed, since
// a command with nothing to write is confirmed on the strength of those.
fn sync_and_checkpoint(has_shrunk: Bool) -> Bool {
  if not wal.wait_synced(wal.last_seq()) { return false }

  // The writer would abandon a checkpoint when it's canceled, so wait for one. If that fails, the
  // change is still safe in the log, and a later one tries again.
  if has_shrunk or wal.is_checkpoint_due() { _ = wal.checkpoint_now() }
  true
}

// Syncs the log and makes its checkpoints until it's canceled, and then closes it.
fn run_writer(state: State) {
  wal.run_writer(checkpoint => {
    claim wal.Checkpoint.put called

    checkpoint.put(records.encode_snapshot(state))
    true
  }, records.is_readable)
}
