const sample = """
  \{"satellite": "cube", "reboots": 3, "seconds": 120, "station": "oslo", "rssi": -97,
   "heard_at": "1970-01-01T01:00:07+01:00",
   "points": \{"volts": 7.90 , "amps": -2e-1, "mode": "safe", "heater": true, "radio": false}}
  """

test "every field is read, and values are kept as they were written" {
  expect decode(sample) == Frame {
    satellite: "cube",
    time: OnboardTime { reboots: 3, seconds: 120 },
    station: "oslo",
    heard_at: Moment.from_seconds(7),
    values: Map.of_pairs([
      ("volts", "7.90"),
      ("amps", "-2e-1"),
      ("mode", `"safe"`),
      ("heater", "true"),
      ("radio", "false"),
    ]),
  }
}

test "a null clears just its own point, and the string null is a value" {
  (written, value): (Text, Text?) = each(("null", none), ("\t null ", none), (`"null"`, `"null"`))
  var expected = decode(sample)
  expected.values["volts"] = value
  expect decode(sample.replace("7.90", written)) == expected
}

test "the time that a frame was heard is kept to the microsecond" {
  (fraction, micros) =
    each((".5", 500_000), (".000001", 1), (".123456", 123_456), (".999999999", 999_999))
  expect decode(sample.replace(":07+", ":07{fraction}+")).heard_at.micros() == 7_000_000 + micros
}

type Scalar = number(Int) | text(Text) | flag(Bool) | null

fn Scalar.written(self) -> Text {
  match self {
    :number(number) => "{number}"
    :text(text) => json.encode(text)
    :flag(flag) => "{flag}"
    :null => "null"
  }
}

// These are the microseconds in the years 1970 to 9999.
type Micros = Int where 0 <= it < 253_402_300_800_000_000

test "any frame is read as it was written" (
  satellite: NewName,
  station: NewName,
  time: OnboardTime,
  micros: Micros,
  points: Map<NewName, Scalar>,
) {
  heard_at = Moment.checked_from_micros(micros) else panic("it's in range")
  values = Map.of_pairs(
    points.map(
      (point, value) => (Name(point), if value is :null { none } else { some(value.written()) })
    )
  )
  members = points.map((point, value) => "{json.encode(point)}:{value.written()}").join(",")
  line = """
    \{"satellite":{json.encode(satellite)},"reboots":{time.reboots},"seconds":{time.seconds},
     "station":{json.encode(station)},"heard_at":"{heard_at}","points":\{{members}}}
    """
  expect decode(line) == Frame { satellite, time, station, heard_at, values }
}

table Letter  | text: Str   | escaped: Str {
  one_byte    | "a"         | `\u0061`
  two_bytes   | "é"         | `\u00e9`
  three_bytes | "€"         | `\u20ac`
  four_bytes  | "\u{1f6f0}" | `\ud83d\udef0`
}

test "any name is limited by its bytes of UTF-8, however it's written" {
  replaced = each(`"cube"`, `"oslo"`, `"amps"`)
  (letter, size) = (each(Letter.all), each(196..=204))
  (count, padding) = (size / letter.text.size, "x".repeat(size % letter.text.size))
  written = each(letter.text, letter.escaped).repeat(count) + padding
  frame = decode(sample.replace(replaced, "\"{written}\"")) catch e {
    expect size > 200 and e.message.ends_with(" can't be longer than 200 bytes")
    return
  }

  expect size <= 200
  names = [frame.satellite, frame.station] + frame.values.keys()
  expect names.has(letter.text.repeat(count) + padding)
}

table Mistake      | good: Str    | bad: Str                 | message: Str {
  no_reboots       | `"reboots"`  | `"boots"`                | "reboots is needed"
  negative_reboots | ": 3,"       | ": -1,"                  | "reboots must be at least 0"
  huge_reboots     | ": 3,"       | ": 9223372036854775808," | "reboots is out of range"
  part_of_a_second | "120"        | "120.5"                  | "seconds must be a whole number"
  no_station       | `"oslo"`     | `""`                     | "station can't be empty"
  no_time_zone     | "+01:00"     | ""                       | "heard_at must be a date and time, such as 2026-01-02T03:04:05Z"
  no_points        | `"points"`   | `"values"`               | "points is needed"
  list_value       | "7.90"       | "[7]"                    | "points.volts must be a number, a string, true, false or null"
  object_value     | "7.90"       | `{"raw": 7}`             | "points.volts must be a number, a string, true, false or null"
  null_in_a_list   | "7.90"       | "[null]"                 | "points.volts must be a number, a string, true, false or null"
  null_and_value   | `"amps"`     | `"amps": null, "amps"`   | "points.amps appears twice"
  no_satellite     | `"cube"`     | `""`                     | "satellite can't be empty"
  no_point_name    | `"volts"`    | `""`                     | "a point's name can't be empty"
  negative_seconds | "120"        | "-1"                     | "seconds must be at least 0"
  no_seconds       | `"seconds"`  | `"uptime"`               | "seconds is needed"
  no_heard_at      | `"heard_at"` | `"heard"`                | "heard_at is needed"
  broken_satellite | `"cube"`     | `"\ud800"`               | "satellite has half of a surrogate pair"
  broken_point     | `"amps"`     | `"\ud800"`               | "points has half of a surrogate pair"
  repeated_point   | `"amps"`     | `"volts"`                | "points.volts appears twice"
  cut_short        | "false}}"    | "false}"                 | "a frame must be JSON, but ends too soon"
}

test "a mistake is refused, and its field is named" {
  mistake = each(Mistake.all)
  _ = decode(sample.replace(mistake.good, mistake.bad)) catch e {
    expect e.message == mistake.message
    return
  }

  expect false
}

test "a null is refused for each of a frame's own fields" {
  field = each("satellite", "reboots", "seconds", "station", "heard_at", "points")
  _ = decode(sample.replace("\"{field}\":", "\"{field}\": null, \"unknown\":")) catch e {
    expect e.message.starts_with("{field} ")
    return
  }

  expect false
}

test "NaN and Infinity are refused with advice that works" {
  (number, place) = (each("NaN", "Infinity", "-Infinity"), each("7.90", "true", "120", "-97"))
  line = sample.replace(place, number)
  expect decode(sample.replace(`"volts": 7.90 ,`, "")).values.size == 4
  _ = decode(line) catch e {
    advice = "which doesn't allow NaN or Infinity (if it's a point's value, leave the point out)"
    expect e.message.starts_with("a frame must be JSON, {advice}, but has one at ")
    return
  }

  expect false
}

test "a damaged line is read or refused, and never panics" (position: u16, new_byte: u8?) {
  var line = copy sample.bytes
  index = Int(position) % line.size
  if new_byte is some(byte) { line[index] = byte } else { line.truncate(index) }
  _ = decode(line) catch InvalidFrame(_) {}
}
