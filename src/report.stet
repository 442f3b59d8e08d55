// Answers an operator's queries.
import json
import unicode
import ordering/latest { Latest, PointId }
import ordering/readings { Name, Reading }
import ordering/withdrawals { Withdrawal }

const headings: List<Text> = [
  "SATELLITE", "POINT", "VALUE", "REBOOTS", "SECONDS", "STATION", "HEARD AT",
]

const withdrawal_headings: List<Text> = [
  "SATELLITE", "REBOOTS", "SECONDS", "STATION", "FROM", "UNTIL",
]

const max_aligned_bytes = 200

// `cleared_by` is the null that took the place of a value, if the subject is a cleared point.
pub data NoValue { subject: Text, cleared_by: Reading? = none }

pub fn NoValue.message(self) -> Text {
  unknown = "no value is known for {@subject}"
  null = @cleared_by else return unknown
  onboard = "reboots {null.time.reboots}, seconds {null.time.seconds}"
  "{unknown}: cleared at {onboard}, heard by {show_name(null.station)} at {null.heard_at}"
}

pub spec fn is_asked_for(id: PointId, satellite: Text?, points: [Text]) -> Bool {
  if satellite is some(name) {
    id.satellite == name and (points.is_empty() or points.has(id.point))
  }
}

// Returns the points that a query asks for. With no `points` that's all of the satellite's, and
// with no satellite it's everything. A cleared point is never among them.
pub fn select(known: Latest, satellite: Text?, points: [Text]) -> List<PointId> {
  claim if succeeds {
    every id: PointId {
      result.has(id) == (known.has_value(id) and is_asked_for(id, satellite, points))
    }
  }

  // It's refused just when it names something unknown.
  claim succeeds
    == if satellite is some(named) {
      (any id, _ in known.readings { known.has_value(id) and id.satellite == named })
        and every wanted in points {
          any id, _ in known.readings {
            known.has_value(id) and id.satellite == named and id.point == wanted
          }
        }
    } else {
      true
    }

  ids = known.readings.filter_map((id, reading) => {
    is_wanted = satellite is none or satellite == id.satellite
    if is_wanted and reading.value is not none { id } else { none }
  })

  name = satellite else return ids
  if points.is_empty() {
    if ids.is_empty() { fail NoValue { subject: show_name(name) } }
    return ids
  }

  heard = Set.of(ids.map(id => id.point[..]))
  for point in points {
    if heard.has(point) { continue }
    cleared_by = find_reading(known, name, point)
    if ids.is_empty() and cleared_by is none { fail NoValue { subject: show_name(name) } }
    fail NoValue { subject: "{show_name(point)} of {show_name(name)}", cleared_by }
  }

  asked_for = Set.of(points)
  prove every id: PointId { asked_for.has(id.point) == points.has(id.point) }
  ids.filter(id => asked_for.has(id.point))
}

fn find_reading(known: Latest, satellite: Str, point: Str) -> Reading? {
  known.readings.get(PointId { satellite: try Name.of(satellite), point: try Name.of(point) })
}

// The rows are sorted, because the table's own order shows which frames arrived first.
pub fn format(known: Latest, ids: [PointId]) -> Text {
  proved require every id in ids { known.has_value(id) }

  var rows: List<List<Text>> = [headings]
  for id in ids.sorted_by(id => (id.satellite[..], id.point[..])) {
    reading = known.readings[id]
    rows.push([
      show_name(id.satellite),
      show_name(id.point),
      escape_hidden(reading.value else panic("a cleared point is never selected")),
      "{reading.time.reboots}",
      "{reading.time.seconds}",
      show_name(reading.station),
      "{reading.heard_at}",
    ])
  }

  line_up(rows)
}

pub fn format_withdrawals(in_force: [Withdrawal]) -> Text {
  var rows: List<List<Text>> = [withdrawal_headings]
  for withdrawal in in_force.sorted_by(sort_key) {
    cells = [
      withdrawal.satellite.map(name => show_option_name(name)),
      withdrawal.reboots.map(reboots => "{reboots}"),
      withdrawal.seconds.map(seconds => "{seconds}"),
      withdrawal.station.map(name => show_option_name(name)),
      withdrawal.from.map(from => "{from}"),
      withdrawal.until.map(until => "{until}"),
    ]
    rows.push(cells.map(cell => cell else "-"))
  }

  line_up(rows)
}

// An option that was left out gets a value that's below any real one.
fn sort_key(row: Withdrawal) -> (Text, Int, Int, Text, Int, Int) {
  (
    row.satellite else "",
    row.reboots else -1,
    row.seconds else -1,
    row.station else "",
    row.from?.micros() else Int.min_value(),
    row.until?.micros() else Int.min_value(),
  )
}

// A plain dash stands for an option that was left out.
fn show_option_name(name: Str) -> Text {
  if name == "-" { `"-"` } else { show_name(name) }
}

// A name that could be taken for another, or for two cells, is shown as a JSON string.
fn show_name(name: Str) -> Text {
  is_plain = not name.starts_with(`"`)
    and name.split(' ').all(word => not word.is_empty())
    and not name.chars.any(is_hidden)
  if is_plain { name } else { escape_hidden(json.quote(name)) }
}

// Returns JSON that means the same, in which every character can be seen.
fn escape_hidden(valid_json: Str) -> Text {
  var shown = ""
  for char in valid_json.chars {
    code = Int(char)
    if not is_hidden(char) {
      shown.push_char(char)
    } else if code < 0x10000 {
      shown.add("\\u{code.hex(4)}")
    } else {
      // JSON writes these as a surrogate pair.
      offset = code - 0x10000
      shown.add("\\u{(0xd800 + offset / 0x400).hex(4)}\\u{(0xdc00 + offset % 0x400).hex(4)}")
    }
  }

  shown
}

fn is_hidden(char: Char) -> Bool {
  not unicode.is_printable(char) or unicode.is_default_ignorable(char)
}

// Every row is padded to the widest cell, so one long value could multiply the size of an answer.
// A row that has such a cell is shown in full, but isn't lined up with the others.
fn line_up(rows: [List<Text>]) -> Text {
  if rows.all(is_narrow) { return unicode.format_table(rows, []) }

  narrow_table = unicode.format_table(rows.filter(is_narrow), [])
  var narrow_lines = narrow_table.split('\n'), output = ""
  for row in rows {
    if is_narrow(row) {
      output.add(narrow_lines.next() else panic("a table has a line for each row"))
      output.add("\n")
    } else {
      output.add(unicode.format_table([row], []))
    }
  }

  output
}

fn is_narrow(row: List<Text>) -> Bool { row.all(cell => cell.size <= max_aligned_bytes) }
