// The rules that compare one history of frames with another. Nothing calls these functions. Each
// runs the real table on any frames at all, and is proved to return true.
import ./latest { Frame, Latest, PointId, winner }
import ./readings { Reading }

// The reading that a point has after these frames.
spec fn best(frames: [Frame], id: PointId) -> Reading? {
  claim if result is some(kept) {
    any frame in frames { frame.reading_of(id) == kept }
  }

  claim every frame in frames {
    if frame.reading_of(id) is some(heard) { result is some(kept) and not heard.supersedes(kept) }
  }

  last = frames.last() else return none
  winner(best(frames[..frames.size - 1], id), last.reading_of(id))
}

fn after(frames: [Frame]) -> Latest {
  claim every id: PointId { result.readings.get(id) == best(frames, id) }

  var known = Latest.new()
  for at, frame in frames {
    invariant every id: PointId { known.readings.get(id) == best(frames[..at], id) }

    known.apply(frame)
  }

  known
}

// The two lists may have the frames in any order, and repeat each any number of times.
pub fn same_frames_leave_the_same_state(first: [Frame], second: [Frame]) -> Bool {
  proved require every frame in first { second.has(frame) }
  proved require every frame in second { first.has(frame) }
  claim result

  prove every id: PointId { best(first, id) == best(second, id) }
  after(first).readings == after(second).readings
}

pub fn a_duplicate_changes_nothing(frames: [Frame], duplicate: Frame) -> Bool {
  proved require frames.has(duplicate)
  claim result

  known = after(frames)
  known.news_in(after([duplicate])).readings.is_empty()
}

// An upload gathers its frames in a table of its own, and only the news in that is saved.
pub fn an_upload_is_like_applying_each_frame(earlier: [Frame], uploaded: [Frame]) -> Bool {
  claim result

  var known = after(earlier)
  news = known.news_in(after(uploaded))
  known.merge(news)
  known.readings == after(earlier + uploaded).readings
}
