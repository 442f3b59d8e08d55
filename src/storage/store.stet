// Keeps the table in a folder, as a write-ahead log, with the frames that it came from beside it.
pub module

import error
import io
import system { Disk }
import tasks
import unix { FileInfo }
import ordering/latest { Frame, Latest, PointId, covers, never_goes_back }
import ordering/withdrawals { Withdrawal, admit, is_best_of, is_set_aside }
import server/wal
import ./archive { Extent }
import ./batches { Batch }
import ./footprint { Peak }
import ./held_folder { HeldFolder }
import ./log_files { log_name }
import ./records { State }
import ./turns

type OpenLog { writer: wal.Writer, peak: Peak }

// Replays the log into `state`, and makes the log if there's none.
fn open_log(turn: HeldFolder, edit state: State) -> OpenLog {
  claim before wal.open_existing(_, _, _) {
    log_files.condition(turn.path) returned :not_begun | :begun
  }

  log_files.condition(turn.path).fail_if_damaged()
  var peak = Peak.new()
  writer = wal.open_existing(turn.path, log_name, record => {
    is_applied = records.replay(edit state, record)
    peak.note(record, state)
    is_applied
  })

  OpenLog { writer, peak }
}

// Frees the room of the frames that a failed upload left after those that the log counts.
fn cut_leftovers(turn: HeldFolder, counted: Extent) {
  // A power loss mustn't bring back a record that counts them.
  claim before archive.cut(from, kept) {
    from.path == turn.path and kept == counted and log_files.are_synced(turn.path)
  }

  log_files.sync(turn.path)
  archive.cut(turn, counted)
}

// Frees any room that an earlier command left taken, and returns the log to go on with. A command
// that damaged frames would refuse has to change nothing, so it passes `spares_damage`.
fn make_room(turn: HeldFolder, take log: OpenLog, counted: Extent, spares_damage: Bool) -> OpenLog {
  claim before archive.cut(_, kept) { kept == counted and log_files.are_synced(turn.path) }

  if not archive.has_leftovers(turn.path, counted) { return log }
  if spares_damage and not archive.is_intact(turn.path, counted) { return log }

  // After a crash the log copies itself as it's opened, and takes no record if that found no room.
  _ = take log.writer
  cut_leftovers(turn, counted)
  OpenLog { writer: wal.open_existing(turn.path, log_name, _ => true), peak: log.peak }
}

// Adds the batch to the kept frames, and returns their extent for the log to record. Call
// `make_room` first.
fn keep(turn: HeldFolder, state: State, batch: Batch) -> Extent {
  claim if succeeds {
    last archive.append(into, _, added) returned extent
      and into.path == turn.path
      and identical(added, batch)
      and extent == result
  }

  // The file is only begun again if the log counts nothing in it.
  claim before archive.create(_, _) { state.kept.size == 0 }
  claim before archive.cut(_, kept) { kept == state.kept }

  {
    // If there are readings but no frames, an older version made the store.
    var kept = state.kept
    if kept.size == 0 {
      archive.create(turn, like: "{log_name}.0")
      kept = archive.append(turn, kept, Batch.of_readings(state.latest))
    }

    archive.append(turn, kept, batch)
  } catch e {
    // No record has counted these frames, so they can go even if the log can't be synced.
    archive.cut(turn, state.kept) catch _ {}
    fail e
  }
}

// Returns each point's best reading in the frames that aren't set aside, and how many are.
fn sift(batch: Batch, in_force: [Withdrawal]) -> (Latest, Size) {
  claim is_best_of(result.0, Latest.new(), batch.frames, in_force)
  claim result.1 == batch.frames.count(frame => is_set_aside(frame, in_force))

  var best = Latest.new(), withdrawn: Size = 0
  for at in 0..batch.size() {
    invariant is_best_of(best, Latest.new(), batch.frames[..at], in_force)

    if not admit(edit best, batch.frame_at(at), in_force) { withdrawn += 1 }
  }

  (best, withdrawn)
}

// Whether `news` has each reading in `after` that differs from the one in `before`, and no other.
spec fn is_news(news: Latest, before: Latest, after: Latest) -> Bool {
  every id: PointId {
    now = after.readings.get(id)
    news.readings.get(id) == if now == before.readings.get(id) { none } else { now }
  }
}

// How many points an upload updated, and how many of its frames were set aside.
pub data Saved { updated: Size, withdrawn: Size }

// Keeps the frames, and saves their readings that supersede the stored ones. One record covers all
// that, so a crash keeps all of it or none. It makes the store if there's none.
// A checkpoint replaces the log once that has grown by `checkpoint_bytes`.
pub fn save(store_path: Path, batch: Batch, checkpoint_bytes: Size = 4 << 20) -> Saved {
  claim if succeeds { commit returned _ }
  claim commit.calls.size <= 1 and wal.write.calls.size <= 1

  // What's stored is read once, after the wait for a turn.
  claim open_log.calls.size <= 1
  claim before open_log(_, into) { into == State.new() and turns.wait_to_write returned _ }

  // It only cuts off frames that the log doesn't count, and does that before it adds any.
  claim before make_room(_, _, counted, _) {
    any open_log(_, stored) returned _ { counted == stored.kept }
  }

  claim before keep(_, _, _) { make_room returned _ }

  // It adds the best readings that aren't set aside, and takes no point back.
  claim before commit(_, _, _, after) {
    any open_log(_, stored) returned _ {
      is_best_of(after.latest, stored.latest, batch.frames, stored.withdrawals)
        and never_goes_back(stored.latest, after.latest)
        and after.withdrawals == stored.withdrawals
    }
  }

  // Unless there are no frames, they're kept first, and the record counts them and has the news.
  claim before commit(_, _, record, after) {
    any open_log(_, stored) returned _ {
      if record is some(encoded) {
        (any keep(_, _, added) returned extent { identical(added, batch) and extent == after.kept })
          and any news: Latest {
            records.is_upload(encoded, news, after.kept)
              and is_news(news, stored.latest, after.latest)
          }
      } else {
        batch.size() == 0 and after == stored
      }
    }
  }

  io.make_folders(store_path)
  turn = turns.wait_to_write(store_path)

  // allow(bypassed-provider): the other file ports are only used through `turn.folder`.
  with Disk, FileInfo = turn {
    var state = State.new()
    var log = open_log(turn, edit state)
    log = make_room(turn, log, state.kept, spares_damage: false)
    log.writer.set_checkpoint_size(checkpoint_bytes)
    if batch.size() == 0 {
      commit(turn, log, none, state)
      return Saved { updated: 0, withdrawn: 0 }
    }

    (best, withdrawn) = sift(batch, state.withdrawals)
    news = state.latest.news_in(best)
    updated = state.latest.count_updates(news)
    state.kept = keep(turn, state, batch)
    state.latest.merge(news)
    commit(turn, log, records.encode_upload(news, state.kept), state)
    Saved { updated, withdrawn }
  }
}

// Sets aside the frames that match, and returns how many points changed.
pub fn withdraw(store_path: Path, withdrawal: Withdrawal) -> Size {
  claim if succeeds { commit returned _ }
  claim commit.calls.size <= 1 and wal.write.calls.size <= 1 and open_log.calls.size <= 1
  claim before open_log(_, into) { into == State.new() and turns.wait_to_write returned _ }

  claim before make_room(_, _, counted, _) {
    any open_log(_, stored) returned _ { counted == stored.kept }
  }

  // A repeat changes nothing. Otherwise the table is made again, from the frames that remain.
  claim before commit(_, _, record, after) {
    any open_log(_, stored) returned _ {
      if stored.withdrawals.has(withdrawal) {
        record is none and after == stored
      } else {
        record is some(encoded)
          and records.is_snapshot(encoded, after)
          and after.withdrawals == stored.withdrawals + [withdrawal]
          and (if stored.kept.size == 0 {
            last keep returned extent and extent == after.kept
          } else {
            after.kept == stored.kept
          })
          and any apply_kept_frames(from, kept, _, _) returned frames {
            from.path == store_path
              and kept == after.kept
              and is_best_of(after.latest, Latest.new(), frames, after.withdrawals)
          }
      }
    }
  }

  turn = wait_to_change(store_path)

  // allow(bypassed-provider): the other file ports are only used through `turn.folder`.
  with Disk, FileInfo = turn {
    var state = State.new()
    var log = open_log(turn, edit state)
    log = make_room(turn, log, state.kept, spares_damage: true)
    if state.withdrawals.has(withdrawal) {
      commit(turn, log, none, state)
      return 0
    }

    // An older store's values have to become frames first.
    if state.kept.size == 0 { state.kept = keep(turn, state, Batch.new()) }
    state.withdrawals.push(withdrawal)
    before = replace(edit state.latest, Latest.new())
    _ = apply_kept_frames(turn, state.kept, state.withdrawals, edit state.latest)
    commit(turn, log, records.encode_snapshot(state), state)
    before.count_changes(state.latest)
  }
}

// Lifts the withdrawal, and returns how many points changed. Returns none if it isn't in force.
pub fn restore(store_path: Path, withdrawal: Withdrawal) -> Size? {
  claim if succeeds { commit returned _ }
  claim commit.calls.size <= 1 and wal.write.calls.size <= 1 and open_log.calls.size <= 1
  claim before open_log(_, into) { into == State.new() and turns.wait_to_write returned _ }
  claim if succeeds {
    any open_log(_, stored) returned _ {
      (result is none) == not stored.withdrawals.has(withdrawal)
    }
  }

  claim before make_room(_, _, counted, _) {
    any open_log(_, stored) returned _ { counted == stored.kept }
  }

  // It lifts just that withdrawal, adds the best readings that remain, and takes no point back.
  claim before commit(_, _, record, after) {
    any open_log(_, stored) returned _ {
      if stored.withdrawals.has(withdrawal) {
        record is some(encoded)
          and records.is_snapshot(encoded, after)
          and after.withdrawals == stored.withdrawals.filter(other => other != withdrawal)
          and after.kept == stored.kept
          and never_goes_back(stored.latest, after.latest)
          and any apply_kept_frames(_, _, _, _) returned frames {
            is_best_of(after.latest, stored.latest, frames, after.withdrawals)
          }
      } else {
        record is none and after == stored
      }
    }
  }

  claim before apply_kept_frames(from, kept, _, _) {
    from.path == store_path and any open_log(_, stored) returned _ { kept == stored.kept }
  }

  turn = wait_to_change(store_path)

  // allow(bypassed-provider): the other file ports are only used through `turn.folder`.
  with Disk, FileInfo = turn {
    var state = State.new()
    var log = open_log(turn, edit state)
    log = make_room(turn, log, state.kept, spares_damage: true)
    if not state.withdrawals.has(withdrawal) {
      // A restore that was killed may have lifted it, and a power loss mustn't undo that now.
      commit(turn, log, none, state)
      return none
    }

    // The frames are applied on top of the stored table, so no point can go back.
    state.withdrawals.retain(other => other != withdrawal)
    before = copy state.latest
    _ = apply_kept_frames(turn, state.kept, state.withdrawals, edit state.latest)
    commit(turn, log, records.encode_snapshot(state), state)
    before.count_changes(state.latest)
  }
}

// Takes a change's turn, but fails without making anything if there's no store.
fn wait_to_change(store_path: Path) -> HeldFolder {
  // The turn would make the gate, so without one, look first as a query does.
  if not turns.has_gate(store_path) {
    _look = turns.wait_to_read(store_path)
    log_files.condition(store_path).fail_if_damaged_or_missing()
  }

  turn = turns.wait_to_write(store_path)
  log_files.condition(store_path).fail_if_damaged_or_missing()
  turn
}

// Applies each kept frame that isn't set aside. The result, for proofs, is every frame that it
// read.
fn apply_kept_frames(
  turn: HeldFolder,
  kept: Extent,
  in_force: [Withdrawal],
  edit table: Latest,
) -> ProofOnly<List<Frame>> {
  claim before archive.open(from, extent) { from == turn.path and extent == kept }
  claim if succeeds {
    last archive.Reader.next_frame returned none and archive.Reader.next_frame never failed
  }

  claim if succeeds { has_just_the_frames_read(result) }
  claim if succeeds { is_best_of(table, old table, result, in_force) }

  var reader = archive.open(turn.path, kept), frames: ProofOnly<List<Frame>> = proof_only([])
  while reader.next_frame() is some(frame) {
    invariant is_best_of(table, old table, frames, in_force)

    _ = admit(edit table, frame, in_force)
    frames = proof_only(frames + [frame])
  }

  frames
}

spec fn has_just_the_frames_read(frames: [Frame]) -> Bool {
  (every archive.Reader.next_frame(_) returned next {
    if next is some(frame) { frames.has(frame) }
  })
    and every frame in frames {
      any archive.Reader.next_frame(_) returned next { next == frame }
    }
}

// Writes the record, if there is one, and then syncs the log and closes it. `state` is what the
// log holds with that record.
fn commit(turn: HeldFolder, take log: OpenLog, record: [u8]?, state: State) {
  // It only succeeds once the record has been written, and the log has then been synced.
  claim if succeeds { wal.wait_synced returned true }
  claim if succeeds and record is not none { wal.write returned _ }
  claim before wal.write(_) { wal.wait_synced never called and wal.last_seq never called }
  claim before wal.wait_synced(seq) { wal.last_seq returned seq }

  claim wal.write.calls.size <= 1
  claim before wal.write(written) { record == written }

  // A checkpoint takes the place of the whole log, so it has the whole state.
  claim before wal.Checkpoint.put(_, snapshot) { records.is_snapshot(snapshot, state) }

  // After a failure, it only cuts off frames that the log then doesn't count.
  claim before archive.cut(_, kept) {
    last log_files.replay returned logged
      and kept == logged.kept
      and log_files.are_synced(turn.path)
  }

  {
    // The change would be safe in the moved store, but missing from the one that's now in use.
    turn.fail_if_moved()
    has_shrunk = log.peak.is_far_above(state)

    // A BlockingLog would be shorter, but it's never closed. Closing notes the log's length,
    // without which damage to the last confirmed change would pass for a torn write, and be
    // dropped.
    with wal.Wal = edit log.writer {
      if record is some(encoded) { _ = wal.write(encoded) }
      (is_durable, _) = tasks.race(() => sync_and_checkpoint(has_shrunk), () => run_writer(state))
      if not is_durable { fail error.other("the disk didn't confirm the write") }
    }
  } catch e {
    // The record may have reached the log all the same, so only the log can say what counts now.
    // If this fails too, the next change frees the room.
    cut_leftovers(turn, log_files.replay(turn.path).kept) catch _ {}
    fail e
  }
}

// Returns whether the whole log is on the disk. That includes the records that were replayed, since
// a command with nothing to write is confirmed on the strength of those.
fn sync_and_checkpoint(has_shrunk: Bool) -> Bool {
  if not wal.wait_synced(wal.last_seq()) { return false }

  // The writer would abandon a checkpoint when it's canceled, so wait for one. If that fails, the
  // change is still safe in the log, and a later one tries again.
  if has_shrunk or wal.is_checkpoint_due() { _ = wal.checkpoint_now() }
  true
}

// Syncs the log and makes its checkpoints until it's canceled, and then closes it.
fn run_writer(state: State) {
  wal.run_writer(checkpoint => {
    claim wal.Checkpoint.put called

    checkpoint.put(records.encode_snapshot(state))
    true
  }, records.is_readable)
}
