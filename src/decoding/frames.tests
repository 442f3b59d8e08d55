const sample = """
  \{"satellite": "cube", "reboots": 3, "seconds": 120, "station": "oslo", "rssi": -97,
   "heard_at": "1970-01-01T01:00:07+01:00",
   "points": \{"volts": 7.90 , "amps": -2e-1, "mode": "safe", "heater": true, "radio": false}}
  """

test "every field is read, and values are kept as they were written" {
  expect decode(sample) == Frame {
    satellite: "cube",
    time: OnboardTime { reboots: 3, seconds: 120 },
    station: "oslo",
    heard_at: Moment.from_seconds(7),
    values: Map.of_pairs([
      ("volts", "7.90"),
      ("amps", "-2e-1"),
      ("mode", `"safe"`),
      ("heater", "true"),
      ("radio", "false"),
    ]),
  }
}

table Mistake      | good: Str   | bad: Str                 | message: Str {
  no_reboots       | `"reboots"` | `"boots"`                | "reboots is needed"
  negative_reboots | ": 3,"      | ": -1,"                  | "reboots must be at least 0"
  huge_reboots     | ": 3,"      | ": 9223372036854775808," | "reboots is out of range"
  part_of_a_second | "120"       | "120.5"                  | "seconds must be a whole number"
  no_station       | `"oslo"`    | `""`                     | "station can't be empty"
  no_time_zone     | "+01:00"    | ""                       | "heard_at must be a date and time, such as 2026-01-02T03:04:05Z"
  no_points        | `"points"`  | `"values"`               | "points is needed"
  null_value       | "7.90"      | "null"                   | "points.volts must be a number, a string, true or false"
  list_value       | "7.90"      | "[7]"                    | "points.volts must be a number, a string, true or false"
  repeated_point   | `"amps"`    | `"volts"`                | "points.volts appears twice"
  cut_short        | "false}}"   | "false}"                 | "a frame must be JSON, but ends too soon"
}

test "a mistake is refused, and its field is named" {
  mistake = each(Mistake.all)
  _ = decode(sample.replace(mistake.good, mistake.bad)) catch e {
    expect e.message == mistake.message
    return
  }

  expect false
}

test "a damaged line is read or refused, and never panics" (position: u16, new_byte: u8?) {
  var line = copy sample.bytes
  index = Int(position) % line.size
  if new_byte is some(byte) { line[index] = byte } else { line.truncate(index) }
  _ = decode(line) catch InvalidFrame(_) {}
}
