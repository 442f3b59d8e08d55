// Which frames an operator has set aside.
pub module

import ./latest { Frame, Latest, PointId, covers, is_allowed_name, winner }
import ./readings { Count, Name }

// It matches each frame that fits all of the fields that are given.
pub data Withdrawal {
  satellite: Name? = none,
  reboots: Count? = none,
  seconds: Count? = none,
  station: Name? = none,
  from: Moment? = none,
  until: Moment? = none,
}
  where satellite is not none or station is not none, "--satellite or --station is needed",
    reboots is none or satellite is not none, "--reboots needs --satellite",
    seconds is none or reboots is not none, "--seconds needs --reboots",
    is_in_order(from, until), "--from must be before --until"

fn is_in_order(from: Moment?, until: Moment?) -> Bool {
  (some(start), some(end)) = (from, until) else return true
  start < end
}

pub spec fn Withdrawal.has_allowed_names(self) -> Bool {
  (if @satellite is some(name) { is_allowed_name(name) })
    and (if @station is some(name) { is_allowed_name(name) })
}

pub fn Withdrawal.matches(self, frame: Frame) -> Bool {
  claim result
    == ((@satellite is none or @satellite == frame.satellite)
      and (@reboots is none or @reboots == frame.time.reboots)
      and (@seconds is none or @seconds == frame.time.seconds)
      and (@station is none or @station == frame.station)
      and (if @from is some(from) { from <= frame.heard_at })
      and (if @until is some(until) { frame.heard_at < until }))

  // Each frame is tried against every withdrawal, so the quickest tests come first.
  if @seconds is some(seconds) and frame.time.seconds != seconds { return false }
  if @reboots is some(reboots) and frame.time.reboots != reboots { return false }
  if @from is some(from) and frame.heard_at < from { return false }
  if @until is some(until) and frame.heard_at >= until { return false }
  if @satellite is some(satellite) and frame.satellite != satellite { return false }
  if @station is some(station) and frame.station != station { return false }
  true
}

pub fn is_set_aside(frame: Frame, in_force: [Withdrawal]) -> Bool {
  in_force.any(withdrawal => withdrawal.matches(frame))
}

// Applies the frame to the table unless it's set aside, and returns whether it did.
pub fn admit(edit table: Latest, frame: Frame, in_force: [Withdrawal]) -> Bool {
  claim result == not is_set_aside(frame, in_force)
  claim every id: PointId {
    was = (old table).readings.get(id)
    table.readings.get(id) == if result { winner(was, frame.reading_of(id)) } else { was }
  }

  if is_set_aside(frame, in_force) { return false }
  table.apply(frame)
  true
}

// Whether each point in `table` has the best of its reading in `start`, and its readings in the
// frames that aren't set aside.
pub spec fn is_best_of(
  table: Latest,
  start: Latest,
  frames: [Frame],
  in_force: [Withdrawal],
) -> Bool {
  every id: PointId {
    shown = table.readings.get(id)
    covers(shown, start.readings.get(id))
      and (every frame in frames {
        is_set_aside(frame, in_force) or covers(shown, frame.reading_of(id))
      })
      and (shown == start.readings.get(id) or any frame in frames {
        not is_set_aside(frame, in_force) and frame.reading_of(id) == shown
      })
  }
}
