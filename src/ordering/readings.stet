// What's known about one telemetry point, and which of two such readings is kept.
pub module

// A satellite's, a station's or a point's name.
pub type Name = Text where not it.is_empty(), "can't be empty"

// A name in a new frame or withdrawal. Stored names are only `Name`s, since a store may be older
// than these rules.
pub type NewName = Name
  where not it.bytes.has(0), "can't have a NUL in it",
    it.size <= 200, "can't be longer than 200 bytes"

pub type Count = Int where 0 <= it

// A time on a satellite's clock, which starts again from 0 at each reboot.
pub data OnboardTime { reboots: Count, seconds: Count }

pub fn OnboardTime.is_before(self, other: OnboardTime) -> Bool {
  // A later boot is newer whatever its seconds are, and seconds only count within one boot.
  claim if @reboots < other.reboots { result }
  claim if @reboots > other.reboots { not result }
  claim if @reboots == other.reboots { result == (@seconds < other.seconds) }

  (@reboots, @seconds) < (other.reboots, other.seconds)
}

// A point's value in one frame, as one station heard it. If there's none, the frame clears the
// point.
pub data Reading {
  time: OnboardTime,
  value: Text?,  // This is JSON, such as 7.90, true or "safe", so that no digit is ever rounded.
  station: Name,
  heard_at: Moment,
}

// Returns whether this reading should take the place of `stored`. Every tie has to be broken by
// what the readings hold, or the result would depend on which of them was uploaded first.
pub fn Reading.supersedes(self, stored: Reading) -> Bool {
  claim if @time.is_before(stored.time) { not result }
  claim if stored.time.is_before(@time) { result }

  // Frames from the same second that disagree are settled by the value's text, and a null loses.
  claim if @time == stored.time and @value != stored.value {
    result == (@value is some(ours) and (if stored.value is some(theirs) { ours < theirs }))
  }

  // Of two copies of a frame, the one that was heard first is kept, and then the first by name.
  claim if @time == stored.time and @value == stored.value {
    result
      == (@heard_at < stored.heard_at
        or (@heard_at == stored.heard_at and @station < stored.station))
  }

  if @time != stored.time { return stored.time.is_before(@time) }

  // The value is compared first, so that a station's clock can only decide who gets the credit.
  if @value != stored.value {
    ours = @value else return false
    theirs = stored.value else return true
    return ours < theirs
  }

  if @heard_at != stored.heard_at { return @heard_at < stored.heard_at }
  @station < stored.station
}

// Any set of readings has exactly one that supersedes all the others.
pub proof fn supersedes_is_a_total_order(a: Reading, b: Reading, c: Reading) {
  claim not (a.supersedes(b) and b.supersedes(a))
  claim a == b or a.supersedes(b) or b.supersedes(a)
  claim if a.supersedes(b) and b.supersedes(c) { a.supersedes(c) }
}

// Who heard two readings, and when, has no say in which value is kept.
pub proof fn stations_never_decide_a_value(
  a: Reading,
  b: Reading,
  station: Name,
  heard_at: Moment,
) {
  require a.value != b.value

  claim a.supersedes(b) == Reading { ..a, station, heard_at }.supersedes(b)
  claim b.supersedes(a) == b.supersedes(Reading { ..a, station, heard_at })
}
