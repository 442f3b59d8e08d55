// Gives back the room of leftovers, which are frames that were written but that the log doesn't
// count. Frames are only ever cut off here, at three moments of a change:
// - Before it writes anything, in case an earlier one was killed.
// - After it has failed to write its frames.
// - After it has failed to commit its record.
//
// Each cut goes back to the extent that the log counts. If any record may have been written for the
// leftovers, the log is synced first, so that a power loss can't bring that record back.
import ./archive { Extent }
import ./changes { Change }
import ./held_folder { HeldFolder }
import ./log_files
import ./log_writer { OpenLog, reopen_log }

// Returns the log to go on with.
internal fn free_before(
  change: Change,
  turn: HeldFolder,
  take log: OpenLog,
  counted: Extent,
) -> OpenLog {
  claim before archive.cut(_, kept) { kept == counted and log_files.are_synced(turn.path) }

  if not should_cut_before(change, turn, counted) { return log }

  // After a crash the log copies itself as it's opened, and takes no record if that found no room.
  _ = take log.writer
  sync_log_and_cut(turn, counted)
  reopen_log(turn, log.peak)
}

fn should_cut_before(change: Change, turn: HeldFolder, counted: Extent) -> Bool {
  if not archive.has_leftovers(turn.path, counted) { return false }
  match change {
    :upload(_) => true
    // Damaged frames would refuse these, and then they mustn't have changed anything.
    :withdraw(_) | :restore(_) => archive.is_intact(turn.path, counted)
  }
}

// No record has counted the new frames, so they can go even if the log can't be synced. If the cut
// fails, the next change frees the room.
internal fn free_after_failed_write(turn: HeldFolder, counted: Extent) {
  claim before archive.cut(_, kept) { kept == counted }

  archive.cut(turn, counted) catch _ {}
}

// The record may have reached the log all the same, so only the log can say what counts now. If
// this fails too, the next change frees the room.
internal fn free_after_failed_commit(turn: HeldFolder) {
  sync_log_and_cut(turn, log_files.replay(turn.path).kept) catch _ {}
}

fn sync_log_and_cut(turn: HeldFolder, counted: Extent) {
  claim before archive.cut(from, kept) {
    from.path == turn.path and kept == counted and log_files.are_synced(turn.path)
  }

  log_files.sync(turn.path)
  archive.cut(turn, counted)
}
