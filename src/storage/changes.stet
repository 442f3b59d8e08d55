// What an upload, a withdrawal and a restore each do to the kept frames and to the state.
pub module

import ordering/latest { Frame, Latest }
import ordering/withdrawals { Withdrawal, admit, is_best_of, is_set_aside }
import ./archive { Extent }
import ./batches { Batch }
import ./held_folder { HeldFolder }
import ./log_files { log_name }
import ./records { State }

internal type Change = upload(read Batch) | withdraw(Withdrawal) | restore(Withdrawal)

// How many points a change updated, and how many of an upload's frames were set aside.
pub data Counts { updated: Size = 0, withdrawn: Size = 0 }

// What a change has for the log, and for its confirmation.
internal data Update { record: List<u8>, counts: Counts }

internal fn Change.has_anything_to_save(self, state: State) -> Bool {
  match self {
    :upload(batch) => batch.size() > 0
    :withdraw(withdrawal) => not state.withdrawals.has(withdrawal)
    :restore(withdrawal) => state.withdrawals.has(withdrawal)
  }
}

// Writes any frames that the change adds. Returns the extent of all the frames, for its record.
internal fn Change.write_frames(self, turn: HeldFolder, state: State) -> Extent {
  claim if succeeds and self is :upload(batch) {
    last archive.append(into, _, added) returned extent
      and into.path == turn.path
      and identical(added, batch)
      and extent == result
  }

  match self {
    :upload(batch) => archive.append(turn, ensure_archive(turn, state), batch)
    :withdraw(_) => ensure_archive(turn, state)
    :restore(_) => state.kept
  }
}

// Begins the file of kept frames if the store has none, and returns their extent. An older version
// kept only the table, so each of its values becomes a frame. A new store's table is empty.
fn ensure_archive(turn: HeldFolder, state: State) -> Extent {
  // The file is only begun again if the log counts nothing in it.
  claim before archive.create(_, _) { state.kept.size == 0 }
  claim if succeeds and state.kept.size == 0 {
    last archive.append(into, _, _) returned extent and into.path == turn.path and extent == result
  }

  if state.has_kept_frames() { return state.kept }
  archive.create(turn, like: "{log_name}.0")
  archive.append(turn, state.kept, Batch.of_readings(state.latest))
}

// Changes `state`, which already counts the change's frames.
internal fn Change.apply(self, turn: HeldFolder, edit state: State) -> Update {
  match self {
    :upload(batch) => apply_upload(batch, edit state)
    :withdraw(withdrawal) => apply_withdrawal(turn, withdrawal, edit state)
    :restore(withdrawal) => apply_restore(turn, withdrawal, edit state)
  }
}

fn apply_upload(batch: Batch, edit state: State) -> Update {
  (best, withdrawn) = sift(batch, state.withdrawals)
  news = state.latest.news_in(best)
  updated = state.latest.count_updates(news)
  state.latest.merge(news)
  Update { record: records.encode_upload(news, state.kept), counts: Counts { updated, withdrawn } }
}

fn apply_withdrawal(turn: HeldFolder, withdrawal: Withdrawal, edit state: State) -> Update {
  claim state.withdrawals == old state.withdrawals + [withdrawal]

  state.withdrawals.push(withdrawal)
  before = replace(edit state.latest, Latest.new())
  _ = apply_kept_frames(turn, state.kept, state.withdrawals, edit state.latest)
  Update {
    record: records.encode_snapshot(state),
    counts: Counts { updated: before.count_changes(state.latest) },
  }
}

// The frames are applied on top of the stored table, so no point can go back.
fn apply_restore(turn: HeldFolder, withdrawal: Withdrawal, edit state: State) -> Update {
  state.withdrawals.retain(other => other != withdrawal)
  before = copy state.latest
  _ = apply_kept_frames(turn, state.kept, state.withdrawals, edit state.latest)
  Update {
    record: records.encode_snapshot(state),
    counts: Counts { updated: before.count_changes(state.latest) },
  }
}

// Returns each point's best reading in the frames that aren't set aside, and how many are.
fn sift(batch: Batch, in_force: [Withdrawal]) -> (Latest, Size) {
  claim is_best_of(result.0, Latest.new(), batch.frames, in_force)
  claim result.1 == batch.frames.count(frame => is_set_aside(frame, in_force))

  var best = Latest.new(), withdrawn: Size = 0
  for at in 0..batch.size() {
    invariant is_best_of(best, Latest.new(), batch.frames[..at], in_force)

    if not admit(edit best, batch.frame_at(at), in_force) { withdrawn += 1 }
  }

  (best, withdrawn)
}

// Applies each kept frame that isn't set aside. The result, for proofs, is every frame that it
// read.
fn apply_kept_frames(
  turn: HeldFolder,
  kept: Extent,
  in_force: [Withdrawal],
  edit table: Latest,
) -> ProofOnly<List<Frame>> {
  claim before archive.open(from, extent) { from == turn.path and extent == kept }
  claim if succeeds {
    last archive.Reader.next_frame returned none and archive.Reader.next_frame never failed
  }

  claim if succeeds { has_just_the_frames_read(result) }
  claim if succeeds { is_best_of(table, old table, result, in_force) }

  var reader = archive.open(turn.path, kept), frames: ProofOnly<List<Frame>> = proof_only([])
  while reader.next_frame() is some(frame) {
    invariant is_best_of(table, old table, frames, in_force)

    _ = admit(edit table, frame, in_force)
    frames = proof_only(frames + [frame])
  }

  frames
}

spec fn has_just_the_frames_read(frames: [Frame]) -> Bool {
  (every archive.Reader.next_frame(_) returned next {
    if next is some(frame) { frames.has(frame) }
  })
    and every frame in frames {
      any archive.Reader.next_frame(_) returned next { next == frame }
    }
}
