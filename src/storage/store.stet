// Keeps the table in a folder, as a write-ahead log, with the frames that it came from beside it.
pub module

import error
import io
import system { Disk }
import tasks
import unix { FileInfo }
import ordering/latest { Latest, PointId, never_goes_back }
import ordering/withdrawals { Withdrawal, is_best_of }
import server/wal
import ./archive { Extent }
import ./batches { Batch }
import ./changes { Change, Counts }
import ./footprint { Peak }
import ./held_folder { HeldFolder }
import ./log_files { log_name }
import ./records { State }
import ./turns

const default_checkpoint_bytes = 4 << 20

type OpenLog { writer: wal.Writer, peak: Peak }

// Replays the log into `state`, and makes the log if there's none.
fn open_log(turn: HeldFolder, edit state: State) -> OpenLog {
  claim before wal.open_existing(_, _, _) {
    log_files.condition(turn.path) returned :not_begun | :begun
  }

  log_files.condition(turn.path).fail_if_damaged()
  var peak = Peak.new()
  writer = wal.open_existing(turn.path, log_name, record => {
    is_applied = records.replay(edit state, record)
    peak.note(record, state)
    is_applied
  })

  OpenLog { writer, peak }
}

// Frees the room of the frames that a failed upload left after those that the log counts.
fn cut_leftovers(turn: HeldFolder, counted: Extent) {
  // A power loss mustn't bring back a record that counts them.
  claim before archive.cut(from, kept) {
    from.path == turn.path and kept == counted and log_files.are_synced(turn.path)
  }

  log_files.sync(turn.path)
  archive.cut(turn, counted)
}

// Frees any room that an earlier command left taken, and returns the log to go on with. A command
// that damaged frames would refuse has to change nothing, so it passes `spares_damage`.
fn make_room(turn: HeldFolder, take log: OpenLog, counted: Extent, spares_damage: Bool) -> OpenLog {
  claim before archive.cut(_, kept) { kept == counted and log_files.are_synced(turn.path) }

  if not archive.has_leftovers(turn.path, counted) { return log }
  if spares_damage and not archive.is_intact(turn.path, counted) { return log }

  // After a crash the log copies itself as it's opened, and takes no record if that found no room.
  _ = take log.writer
  cut_leftovers(turn, counted)
  OpenLog { writer: wal.open_existing(turn.path, log_name, _ => true), peak: log.peak }
}

// Whether `news` has each reading in `after` that differs from the one in `before`, and no other.
spec fn is_news(news: Latest, before: Latest, after: Latest) -> Bool {
  every id: PointId {
    now = after.readings.get(id)
    news.readings.get(id) == if now == before.readings.get(id) { none } else { now }
  }
}

// Keeps the frames, and saves their readings that supersede the stored ones. One record covers all
// that, so a crash keeps all of it or none. It makes the store if there's none.
// A checkpoint replaces the log once that has grown by `checkpoint_bytes`.
pub fn save(
  store_path: Path,
  batch: Batch,
  checkpoint_bytes: Size = default_checkpoint_bytes,
) -> Counts {
  claim makes_one_change(succeeds)

  // It adds the best readings that aren't set aside, and takes no point back.
  claim before commit(_, _, _, after) {
    any open_log(_, stored) returned _ {
      is_best_of(after.latest, stored.latest, batch.frames, stored.withdrawals)
        and never_goes_back(stored.latest, after.latest)
        and after.withdrawals == stored.withdrawals
    }
  }

  // Unless there are no frames, they're kept first, and the record counts them and has the news.
  claim before commit(_, _, record, after) {
    any open_log(_, stored) returned _ {
      if record is some(encoded) {
        (any changes.keep(_, _, added) returned extent {
          identical(added, batch) and extent == after.kept
        })
          and any news: Latest {
            records.is_upload(encoded, news, after.kept)
              and is_news(news, stored.latest, after.latest)
          }
      } else {
        batch.size() == 0 and after == stored
      }
    }
  }

  make_change(store_path, :upload(batch), checkpoint_bytes) else Counts {}
}

// Sets aside the frames that match, and returns how many points changed.
pub fn withdraw(store_path: Path, withdrawal: Withdrawal) -> Size {
  claim makes_one_change(succeeds)

  // A repeat changes nothing. Otherwise the table is made again, from the frames that remain.
  claim before commit(_, _, record, after) {
    any open_log(_, stored) returned _ {
      if stored.withdrawals.has(withdrawal) {
        record is none and after == stored
      } else {
        record is some(encoded)
          and records.is_snapshot(encoded, after)
          and after.withdrawals == stored.withdrawals + [withdrawal]
          and (if stored.kept.size == 0 {
            last changes.keep returned extent and extent == after.kept
          } else {
            after.kept == stored.kept
          })
          and any changes.apply_kept_frames(from, kept, _, _) returned frames {
            from.path == store_path
              and kept == after.kept
              and is_best_of(after.latest, Latest.new(), frames, after.withdrawals)
          }
      }
    }
  }

  make_change(store_path, :withdraw(withdrawal))?.updated else 0
}

// Lifts the withdrawal, and returns how many points changed. Returns none if it isn't in force.
pub fn restore(store_path: Path, withdrawal: Withdrawal) -> Size? {
  claim makes_one_change(succeeds)
  claim if succeeds {
    any open_log(_, stored) returned _ {
      (result is none) == not stored.withdrawals.has(withdrawal)
    }
  }

  // It lifts just that withdrawal, adds the best readings that remain, and takes no point back.
  claim before commit(_, _, record, after) {
    any open_log(_, stored) returned _ {
      if stored.withdrawals.has(withdrawal) {
        record is some(encoded)
          and records.is_snapshot(encoded, after)
          and after.withdrawals == stored.withdrawals.filter(other => other != withdrawal)
          and after.kept == stored.kept
          and never_goes_back(stored.latest, after.latest)
          and any changes.apply_kept_frames(_, _, _, _) returned frames {
            is_best_of(after.latest, stored.latest, frames, after.withdrawals)
          }
      } else {
        record is none and after == stored
      }
    }
  }

  claim before changes.apply_kept_frames(from, kept, _, _) {
    from.path == store_path and any open_log(_, stored) returned _ { kept == stored.kept }
  }

  make_change(store_path, :restore(withdrawal))?.updated
}

// Each of the three above claims this, so what `make_change` claims is true of each as a whole.
spec fn makes_one_change(has_succeeded: Bool) -> Bool {
  make_change.calls.size <= 1 and (if has_succeeded { make_change returned _ })
}

// Takes the steps that every change shares. Returns none if there was nothing to save.
fn make_change(
  store_path: Path,
  change: Change,
  checkpoint_bytes: Size = default_checkpoint_bytes,
) -> Counts? {
  claim if succeeds { commit returned _ }
  claim commit.calls.size <= 1 and wal.write.calls.size <= 1

  // What's stored is read once, after the wait for a turn.
  claim open_log.calls.size <= 1
  claim before open_log(_, into) { into == State.new() and turns.wait_to_write returned _ }

  // It only cuts off frames that the log doesn't count, and does that before it adds any.
  claim before make_room(_, _, counted, _) {
    any open_log(_, stored) returned _ { counted == stored.kept }
  }

  claim before Change.write_frames(_, _, _) { make_room returned _ }

  turn = wait_for_turn(store_path, change)

  // allow(bypassed-provider): the other file ports are only used through `turn.folder`.
  with Disk, FileInfo = turn {
    var state = State.new()
    var log = open_log(turn, edit state)
    log = make_room(turn, log, state.kept, spares_damage: change is not :upload(_))
    log.writer.set_checkpoint_size(checkpoint_bytes)
    if not change.has_anything_to_save(state) {
      // A command that was killed may have made this change, and a power loss mustn't undo it now.
      commit(turn, log, none, state)
      return none
    }

    state.kept = change.write_frames(turn, state)
    (record, counts) = change.apply(turn, edit state)
    commit(turn, log, record, state)
    counts
  }
}

// Only an upload makes a store. Where there's none, the other changes fail without making anything.
fn wait_for_turn(store_path: Path, change: Change) -> HeldFolder {
  if change is :upload(_) {
    io.make_folders(store_path)
    return turns.wait_to_write(store_path)
  }

  // The turn would make the gate, so without one, look first as a query does.
  if not turns.has_gate(store_path) {
    _look = turns.wait_to_read(store_path)
    log_files.condition(store_path).fail_if_damaged_or_missing()
  }

  turn = turns.wait_to_write(store_path)
  log_files.condition(store_path).fail_if_damaged_or_missing()
  turn
}

// Writes the record, if there is one, and then syncs the log and closes it. `state` is what the
// log holds with that record.
fn commit(turn: HeldFolder, take log: OpenLog, record: [u8]?, state: State) {
  // It only succeeds once the record has been written, and the log has then been synced.
  claim if succeeds { wal.wait_synced returned true }
  claim if succeeds and record is not none { wal.write returned _ }
  claim before wal.write(_) { wal.wait_synced never called and wal.last_seq never called }
  claim before wal.wait_synced(seq) { wal.last_seq returned seq }

  claim wal.write.calls.size <= 1
  claim before wal.write(written) { record == written }

  // A checkpoint takes the place of the whole log, so it has the whole state.
  claim before wal.Checkpoint.put(_, snapshot) { records.is_snapshot(snapshot, state) }

  // After a failure, it only cuts off frames that the log then doesn't count.
  claim before archive.cut(_, kept) {
    last log_files.replay returned logged
      and kept == logged.kept
      and log_files.are_synced(turn.path)
  }

  {
    // The change would be safe in the moved store, but missing from the one that's now in use.
    turn.fail_if_moved()
    has_shrunk = log.peak.is_far_above(state)

    // A BlockingLog would be shorter, but it's never closed. Closing notes the log's length,
    // without which damage to the last confirmed change would pass for a torn write, and be
    // dropped.
    with wal.Wal = edit log.writer {
      if record is some(encoded) { _ = wal.write(encoded) }
      (is_durable, _) = tasks.race(() => sync_and_checkpoint(has_shrunk), () => run_writer(state))
      if not is_durable { fail error.other("the disk didn't confirm the write") }
    }
  } catch e {
    // The record may have reached the log all the same, so only the log can say what counts now.
    // If this fails too, the next change frees the room.
    cut_leftovers(turn, log_files.replay(turn.path).kept) catch _ {}
    fail e
  }
}

// Returns whether the whole log is on the disk. That includes the records that were replayed, since
// a command with nothing to write is confirmed on the strength of those.
fn sync_and_checkpoint(has_shrunk: Bool) -> Bool {
  if not wal.wait_synced(wal.last_seq()) { return false }

  // The writer would abandon a checkpoint when it's canceled, so wait for one. If that fails, the
  // change is still safe in the log, and a later one tries again.
  if has_shrunk or wal.is_checkpoint_due() { _ = wal.checkpoint_now() }
  true
}

// Syncs the log and makes its checkpoints until it's canceled, and then closes it.
fn run_writer(state: State) {
  wal.run_writer(checkpoint => {
    claim wal.Checkpoint.put called

    checkpoint.put(records.encode_snapshot(state))
    true
  }, records.is_readable)
}
