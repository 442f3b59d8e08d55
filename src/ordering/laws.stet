// The rules that compare one history of frames with another. Nothing calls these functions. Each
// holds for any frames at all, and those that run the real table are proved to return true.
import ./latest { Frame, Latest, PointId, winner }
import ./readings { Reading }
import ./withdrawals { Withdrawal, is_best_of, is_set_aside }

// The reading that a point has after these frames.
spec fn best(frames: [Frame], id: PointId) -> Reading? {
  claim if result is some(kept) {
    any frame in frames { frame.reading_of(id) == kept }
  }

  claim every frame in frames {
    if frame.reading_of(id) is some(heard) { result is some(kept) and not heard.supersedes(kept) }
  }

  last = frames.last() else return none
  winner(best(frames[..frames.size - 1], id), last.reading_of(id))
}

fn after(frames: [Frame]) -> Latest {
  claim every id: PointId { result.readings.get(id) == best(frames, id) }

  var known = Latest.new()
  for at, frame in frames {
    invariant every id: PointId { known.readings.get(id) == best(frames[..at], id) }

    known.apply(frame)
  }

  known
}

// The two lists may have the frames in any order, and repeat each any number of times.
pub fn same_frames_leave_the_same_state(first: [Frame], second: [Frame]) -> Bool {
  proved require every frame in first { second.has(frame) }
  proved require every frame in second { first.has(frame) }
  claim result

  prove every id: PointId { best(first, id) == best(second, id) }
  after(first).readings == after(second).readings
}

pub fn a_duplicate_changes_nothing(frames: [Frame], duplicate: Frame) -> Bool {
  proved require frames.has(duplicate)
  claim result

  known = after(frames)
  known.news_in(after([duplicate])).readings.is_empty()
}

// An upload gathers its frames in a table of its own, and only the news in that is saved.
pub fn an_upload_is_like_applying_each_frame(earlier: [Frame], uploaded: [Frame]) -> Bool {
  claim result

  var known = after(earlier)
  news = known.news_in(after(uploaded))
  known.merge(news)
  known.readings == after(earlier + uploaded).readings
}

// What a store has to hold, given every frame that was uploaded and the withdrawals in force. A
// withdrawal makes such a table from nothing, and the next two lemmas cover the other commands.
spec fn is_right(table: Latest, uploaded: [Frame], in_force: [Withdrawal]) -> Bool {
  is_best_of(table, Latest.new(), uploaded, in_force)
}

pub proof fn an_upload_keeps_the_table_right(
  stored: Latest,
  saved: Latest,
  earlier: [Frame],
  uploaded: [Frame],
  in_force: [Withdrawal],
) {
  require is_right(stored, earlier, in_force), is_best_of(saved, stored, uploaded, in_force)
  claim is_right(saved, earlier + uploaded, in_force)
}

pub proof fn a_restore_keeps_the_table_right(
  stored: Latest,
  saved: Latest,
  uploaded: [Frame],
  in_force: [Withdrawal],
  left: [Withdrawal],
) {
  require every withdrawal in left { in_force.has(withdrawal) }
  require is_right(stored, uploaded, in_force), is_best_of(saved, stored, uploaded, left)
  claim is_right(saved, uploaded, left)
}

// An upload or a restore only takes a value away for a newer null that isn't set aside.
pub proof fn only_a_newer_null_removes_a_row(
  stored: Latest,
  saved: Latest,
  frames: [Frame],
  in_force: [Withdrawal],
) {
  require is_best_of(saved, stored, frames, in_force)
  claim every id, was in stored.readings {
    if was.value is not none and not saved.has_value(id) {
      any frame in frames { frame.clears(id, was) and not is_set_aside(frame, in_force) }
    }
  }
}

// `remaining` has the frames that no withdrawal matches, in any order.
pub fn it_is_as_if_only_the_rest_were_uploaded(
  table: Latest,
  uploaded: [Frame],
  in_force: [Withdrawal],
  remaining: [Frame],
) -> Bool {
  proved require is_right(table, uploaded, in_force)
  proved require every frame in uploaded { is_set_aside(frame, in_force) or remaining.has(frame) }
  proved require every frame in remaining {
    uploaded.has(frame) and not is_set_aside(frame, in_force)
  }

  claim result

  table.readings == after(remaining).readings
}
