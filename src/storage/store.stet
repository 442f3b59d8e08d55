// Makes changes to a store. That's a folder with the table in a write-ahead log, and the frames
// that it came from beside it.
pub module

import io
import system { Disk }
import unix { FileInfo }
import ordering/latest { Latest, PointId, never_goes_back }
import ordering/withdrawals { Withdrawal, is_best_of }
import server/wal
import ./archive
import ./batches { Batch }
import ./changes { Change, Counts, Update }
import ./held_folder { HeldFolder }
import ./log_files
import ./log_writer { commit, open_log }
import ./records { State }
import ./room
import ./turns

const default_checkpoint_bytes = 4 << 20

// Whether `news` has each reading in `after` that differs from the one in `before`, and no other.
spec fn is_news(news: Latest, before: Latest, after: Latest) -> Bool {
  every id: PointId {
    now = after.readings.get(id)
    news.readings.get(id) == if now == before.readings.get(id) { none } else { now }
  }
}

// Keeps the frames, and saves their readings that supersede the stored ones. One record covers all
// that, so a crash keeps all of it or none. It makes the store if there's none.
// A checkpoint replaces the log once that has grown by `checkpoint_bytes`.
pub fn save(
  store_path: Path,
  batch: Batch,
  checkpoint_bytes: Size = default_checkpoint_bytes,
) -> Counts {
  claim makes_one_change(succeeds)

  // It adds the best readings that aren't set aside, and takes no point back.
  claim before commit(_, _, _, after) {
    any open_log(_, stored) returned _ {
      is_best_of(after.latest, stored.latest, batch.frames, stored.withdrawals)
        and never_goes_back(stored.latest, after.latest)
        and after.withdrawals == stored.withdrawals
    }
  }

  // Unless there are no frames, they're kept first, and the record counts them and has the news.
  claim before commit(_, _, record, after) {
    any open_log(_, stored) returned _ {
      if record is some(encoded) {
        (any archive.append(_, _, added) returned extent {
          identical(added, batch) and extent == after.kept
        })
          and any news: Latest {
            records.is_upload(encoded, news, after.kept)
              and is_news(news, stored.latest, after.latest)
          }
      } else {
        batch.size() == 0 and after == stored
      }
    }
  }

  make_change(store_path, :upload(batch), checkpoint_bytes) else Counts {}
}

// Sets aside the frames that match, and returns how many points changed.
pub fn withdraw(store_path: Path, withdrawal: Withdrawal) -> Size {
  claim makes_one_change(succeeds)

  // A repeat changes nothing. Otherwise the table is made again, from the frames that remain.
  claim before commit(_, _, record, after) {
    any open_log(_, stored) returned _ {
      if stored.withdrawals.has(withdrawal) {
        record is none and after == stored
      } else {
        record is some(encoded)
          and records.is_snapshot(encoded, after)
          and after.withdrawals == stored.withdrawals + [withdrawal]
          and (last changes.ensure_archive returned extent and extent == after.kept)
          and (if stored.kept.size > 0 { after.kept == stored.kept })
          and any changes.apply_kept_frames(from, kept, _, _) returned frames {
            from.path == store_path
              and kept == after.kept
              and is_best_of(after.latest, Latest.new(), frames, after.withdrawals)
          }
      }
    }
  }

  make_change(store_path, :withdraw(withdrawal))?.updated else 0
}

// Lifts the withdrawal, and returns how many points changed. Returns none if it isn't in force.
pub fn restore(store_path: Path, withdrawal: Withdrawal) -> Size? {
  claim makes_one_change(succeeds)
  claim if succeeds {
    any open_log(_, stored) returned _ {
      (result is none) == not stored.withdrawals.has(withdrawal)
    }
  }

  // It lifts just that withdrawal, adds the best readings that remain, and takes no point back.
  claim before commit(_, _, record, after) {
    any open_log(_, stored) returned _ {
      if stored.withdrawals.has(withdrawal) {
        record is some(encoded)
          and records.is_snapshot(encoded, after)
          and after.withdrawals == stored.withdrawals.filter(other => other != withdrawal)
          and after.kept == stored.kept
          and never_goes_back(stored.latest, after.latest)
          and any changes.apply_kept_frames(_, _, _, _) returned frames {
            is_best_of(after.latest, stored.latest, frames, after.withdrawals)
          }
      } else {
        record is none and after == stored
      }
    }
  }

  claim before changes.apply_kept_frames(from, kept, _, _) {
    from.path == store_path and any open_log(_, stored) returned _ { kept == stored.kept }
  }

  make_change(store_path, :restore(withdrawal))?.updated
}

// Each of the three above claims this, so what `make_change` claims is true of each as a whole.
spec fn makes_one_change(has_succeeded: Bool) -> Bool {
  make_change.calls.size <= 1 and (if has_succeeded { make_change returned _ })
}

// Takes the steps that every change shares. Returns none if there was nothing to save.
fn make_change(
  store_path: Path,
  change: Change,
  checkpoint_bytes: Size = default_checkpoint_bytes,
) -> Counts? {
  claim if succeeds { commit returned _ }
  claim commit.calls.size <= 1 and wal.write.calls.size <= 1

  // What's stored is read once, after the wait for a turn.
  claim open_log.calls.size <= 1
  claim before open_log(_, into) { into == State.new() and turns.wait_to_write returned _ }

  // It only cuts off frames that the log doesn't count. Once it has tried to commit, it has to read
  // the log again to know which those are.
  claim before archive.cut(_, kept) {
    if commit called {
      last log_files.replay returned logged
        and kept == logged.kept
        and log_files.are_synced(store_path)
    } else {
      any open_log(_, stored) returned _ { kept == stored.kept }
    }
  }

  claim never uses archive.cut except [
    room.free_before,
    room.free_after_failed_write,
    room.free_after_failed_commit,
  ]
  claim before Change.write_frames(_, _, _) { room.free_before returned _ }

  turn = wait_for_turn(store_path, change)

  // allow(bypassed-provider): the other file ports are only used through `turn.folder`.
  with Disk, FileInfo = turn {
    var state = State.new()
    var log = open_log(turn, edit state)
    log = room.free_before(change, turn, log, state.kept)
    log.writer.set_checkpoint_size(checkpoint_bytes)

    var update: Update? = none
    if change.has_anything_to_save(state) {
      state.kept = change.write_frames(turn, state) catch e {
        room.free_after_failed_write(turn, state.kept)
        fail e
      }

      update = change.apply(turn, edit state)
    }

    // The log is synced even with nothing to save. A command that was killed may have made this
    // very change, and a power loss mustn't undo that now.
    commit(turn, log, update?.record, state) catch e {
      room.free_after_failed_commit(turn)
      fail e
    }

    update?.counts
  }
}

// Only an upload makes a store. Where there's none, the other changes fail without making anything.
fn wait_for_turn(store_path: Path, change: Change) -> HeldFolder {
  claim if succeeds { result.path == store_path }

  if change is :upload(_) {
    io.make_folders(store_path)
    return turns.wait_to_write(store_path)
  }

  // The turn would make the gate, so without one, look first as a query does.
  if not turns.has_gate(store_path) {
    _look = turns.wait_to_read(store_path)
    log_files.condition(store_path).fail_if_damaged_or_missing()
  }

  turn = turns.wait_to_write(store_path)
  log_files.condition(store_path).fail_if_damaged_or_missing()
  turn
}
