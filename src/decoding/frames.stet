// Reads a beacon frame from a line of JSON.
pub module

import json { Json }
import ordering/latest { Frame }
import ordering/readings { Count, Name, OnboardTime, NewName }

pub data InvalidFrame { message: Text }

// Other fields are skipped, since stations add their own, such as the signal's strength.
data Line {
  satellite: NewName,
  reboots: Count,
  seconds: Count,
  station: NewName,
  heard_at: Moment,
  points: Map<NewName, Value>?,
}

Line is Json

type Value = json.RawJson
  where is_scalar(it.text()), "must be a number, a string, true, false or null"

fn is_scalar(valid_json: Str) -> Bool {
  // This is how an object and a list begin.
  claim if valid_json.get(0) is some('{' | '[') { not result }

  valid_json.get(0) is some('"' | '-' | '0'..='9' | 't' | 'f' | 'n')
}

// Returns the value's JSON, or none for a null. The string "null" has quotes, so it's a value.
fn unless_null(value: Value) -> Text? {
  claim result == if value.json() == "null" { none } else { some(value.json()) }

  written = value.json()
  if written == "null" { none } else { written }
}

// Whether the frame says just what the line does.
spec fn is_frame_of(frame: Frame, line: Line) -> Bool {
  frame.satellite == line.satellite
    and frame.station == line.station
    and frame.time.reboots == line.reboots
    and frame.time.seconds == line.seconds
    and frame.heard_at == line.heard_at
    and line.points is some(points)
    and every point: Name {
      frame.values.get(point) == points.get(point).map(value => unless_null(value))
    }
}

fn explain(mistake: json.Error) -> Text {
  // This is json's advice for NaN or Infinity, but a null would clear the point.
  reason = "{mistake.reason}".replace(
    "send null or a string",
    "if it's a point's value, leave the point out",
  )

  // This is how json refuses a Map's key. The path ends with that key, so it's left out.
  if reason.strip_prefix("its name ") is some(rule) { return "a point's name {rule}" }

  subject = if mistake.path.is_empty() { "a frame" } else { mistake.path }
  "{subject} {reason}"
}

pub fn decode(text: [u8]) -> Frame fails InvalidFrame {
  claim if succeeds {
    any json.decode_strict<Line>(source, _, _) returned parsed {
      source == text and is_frame_of(result, parsed)
    }
  }

  claim if succeeds { result.has_allowed_names() }
  claim if fails {
    every json.decode_strict<Line>(_, _, _) returned parsed { parsed.points is none }
  }

  // `json.decode` would read half a surrogate pair as U+FFFD, and so take two names for one.
  line = json.decode_strict<Line>(text, ignores_unknown_names: true) catch e {
    fail InvalidFrame { message: explain(e) }
  }

  points = line.points else fail InvalidFrame { message: "points is needed" }
  Frame {
    satellite: line.satellite,
    time: OnboardTime { reboots: line.reboots, seconds: line.seconds },
    station: line.station,
    heard_at: line.heard_at,
    values: Map.of_pairs(points.map((point, value) => (point, unless_null(value)))),
  }
}
