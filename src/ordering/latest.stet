// The table of each telemetry point's latest reading.
pub module

import ./readings { Name, OnboardTime, Reading }

pub data PointId { satellite: Name, point: Name }

// A decoded beacon frame, as one station heard it.
pub data Frame {
  satellite: Name,
  time: OnboardTime,
  station: Name,
  heard_at: Moment,
  values: Map<Name, Text?>,  // A value of none clears its point.
}

// The rule that `NewName` enforces, written again for claims so that one slip can't change both.
internal spec fn is_allowed_name(name: Name) -> Bool { name.size <= 200 and not name.bytes.has(0) }

// This is true of every new frame, but may not be of one that an older version saved.
pub spec fn Frame.has_allowed_names(self) -> Bool {
  is_allowed_name(@satellite)
    and is_allowed_name(@station)
    and every point, _ in @values { is_allowed_name(point) }
}

// What this frame says about a point, if it carries that point.
pub spec fn Frame.reading_of(self, id: PointId) -> Reading? {
  if id.satellite != @satellite { return none }
  value = @values.get(id.point) else return none
  Reading { time: @time, value, station: @station, heard_at: @heard_at }
}

// Returns a frame that carries just this point.
pub fn Frame.of_reading(id: PointId, reading: Reading) -> Frame {
  claim every other: PointId {
    result.reading_of(other) == if other == id { some(reading) } else { none }
  }

  Frame {
    satellite: id.satellite,
    time: reading.time,
    station: reading.station,
    heard_at: reading.heard_at,
    values: Map.of_pairs([(id.point, reading.value)]),
  }
}

// The reading that a point ends up with.
pub spec fn winner(stored: Reading?, offered: Reading?) -> Reading? {
  was = stored else return offered
  candidate = offered else return stored
  if candidate.supersedes(was) { candidate } else { was }
}

// Whether `kept` is the reading that was offered, or one that supersedes it.
pub spec fn covers(kept: Reading?, offered: Reading?) -> Bool { winner(kept, offered) == kept }

// No point is forgotten, even if it's cleared, or goes back to an earlier boot or an earlier second
// of the same boot. This is written from the spec, and doesn't use `supersedes`.
pub spec fn never_goes_back(before: Latest, after: Latest) -> Bool {
  every id: PointId {
    if before.readings.get(id) is some(was) {
      after.readings.get(id) is some(now)
        and now.time.reboots >= was.time.reboots
        and (now.time.reboots > was.time.reboots or now.time.seconds >= was.time.seconds)
    }
  }
}

// Whether the frame has a null for this very point, and is from a later time than `reading`.
pub spec fn Frame.clears(self, id: PointId, reading: Reading) -> Bool {
  @satellite == id.satellite
    and @values.get(id.point) is some(none)
    and reading.time.is_before(@time)
}

// A cleared point keeps the reading that cleared it, so that a late frame can't give it a value.
pub type Latest { pub readonly readings: Map<PointId, Reading> }
  claim every method { never_goes_back(old self, self) }

pub fn Latest.new() -> Latest {
  claim result.readings.is_empty()

  Latest { readings: Map() }
}

pub fn Latest.of(take readings: Map<PointId, Reading>) -> Latest { Latest { readings } }

// Whether `latest` has a row for the point.
pub fn Latest.has_value(self, id: PointId) -> Bool {
  reading = @readings.get(id) else return false
  reading.value is not none
}

fn Latest.is_news(self, id: PointId, reading: Reading) -> Bool {
  stored = @readings.get(id) else return true
  reading.supersedes(stored)
}

fn Latest.offer(edit self, id: PointId, reading: Reading) {
  claim @readings.get(id) == winner((old @readings).get(id), reading)
  claim every other: PointId {
    other == id or @readings.get(other) == (old @readings).get(other)
  }

  if @is_news(id, reading) { @readings[id] = reading }
}

pub fn Latest.apply(edit self, frame: Frame) {
  claim every id: PointId {
    @readings.get(id) == winner((old @readings).get(id), frame.reading_of(id))
  }

  // A newer null for a point takes its value away, and nothing else does.
  claim every id, was in old @readings {
    if was.value is not none { @has_value(id) == not frame.clears(id, was) }
  }

  // A point with no value gets one from any frame that brings one, unless that's older than a null.
  claim every id: PointId {
    if not (old self).has_value(id) {
      @has_value(id)
        == (frame.satellite == id.satellite
          and frame.values.get(id.point) is some(some(_))
          and not ((old @readings).get(id) is some(cleared) and frame.time.is_before(cleared.time)))
    }
  }

  for point, value in frame.values {
    invariant every id: PointId {
      @readings.get(id)
        == if _rest.has(id.point) {
          (old @readings).get(id)
        } else {
          winner((old @readings).get(id), frame.reading_of(id))
        }
    }

    @offer(
      PointId { satellite: frame.satellite, point },
      Reading { time: frame.time, value, station: frame.station, heard_at: frame.heard_at },
    )
  }
}

// Has the same effect as applying all the frames that went into `other`.
pub fn Latest.merge(edit self, other: Latest) {
  claim every id: PointId {
    @readings.get(id) == winner((old @readings).get(id), other.readings.get(id))
  }

  for id, reading in other.readings { @offer(id, reading) }
}

// Returns the part of `batch` that would change this table, which is all that has to be saved.
pub fn Latest.news_in(self, batch: Latest) -> Latest {
  claim every id: PointId {
    result.readings.get(id)
      == if winner(@readings.get(id), batch.readings.get(id)) == @readings.get(id) {
        none
      } else {
        batch.readings.get(id)
      }
  }

  var news = Latest.new()
  for id, reading in batch.readings {
    if @is_news(id, reading) { news.offer(id, reading) }
  }

  news
}

// Counts the rows that change, appear or go if this table's `news` is merged into it.
pub fn Latest.count_updates(self, news: Latest) -> Size {
  news.readings.count((id, reading) => reading.value is not none or @has_value(id))
}

// Counts the rows that change, appear or go if `other` takes this table's place.
pub fn Latest.count_changes(self, other: Latest) -> Size {
  changed_or_gone = @readings.count(
    (id, reading) => reading.value is not none and other.readings.get(id) != reading
  )
  appeared = other.readings.count((id, reading) => reading.value is not none and not @has_value(id))
  changed_or_gone + appeared
}
