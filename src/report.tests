import json
import ordering/readings { OnboardTime }

// What a name can have that's easy to miss, or to mistake for a part of the table.
table Piece      | text: Str   | is_visible: Bool {
  letter         | "a"         | true
  accent         | "é"         | true
  space          | " "         | true
  quote          | `"`         | true
  backslash      | `\`         | true
  escape         | `\u200e`    | true
  replacement    | "\u{fffd}"  | true
  newline        | "\n"        | false
  delete         | "\u{7f}"    | false
  no_break_space | "\u{a0}"    | false
  zero_width     | "\u{200b}"  | false
  left_to_right  | "\u{200e}"  | false
  override       | "\u{202e}"  | false
  hangul_filler  | "\u{3164}"  | false
  tag            | "\u{e0041}" | false
}

type Pieces = List<Piece> where not it.is_empty()

fn spell(pieces: Pieces) -> Name { pieces.map(piece => piece.text).join("") }

// Reads a row as an operator would. A cell is a JSON string, or else runs to the next two spaces.
fn read_cells(row: Str) -> List<Text> {
  var cells = List<Text>(), rest = row.trim()
  while not rest.is_empty() {
    var end = rest.find_bytes("  ") else rest.size
    if rest.starts_with(`"`) {
      end = 1
      while rest[end] != '"' {
        end += if rest[end] == '\\' { 2 } else { 1 }
      }

      end += 1
    }

    cells.push(json.unquote(rest[..end]) else Text(rest[..end]))
    rest = rest[end..].trim()
  }

  cells
}

fn expect_exact_row(id: PointId, value: Str, station: Name) {
  time = OnboardTime { reboots: 1, seconds: 2 }
  reading = Reading { time, value: json.quote(value), station, heard_at: Moment.epoch() }
  [_, row] = format(Latest.of(Map.of_pairs([(id, reading)])), [id]).lines() else panic("one row")

  expect read_cells(row)
    == [id.satellite, id.point, Text(value), "1", "2", station, "1970-01-01T00:00:00.000Z"]
  expect Piece.all.all(piece => piece.is_visible or not row.contains(piece.text))
}

test "a row can be read back exactly, and hides nothing" (
  satellite: Pieces,
  point: Pieces,
  value: Pieces,
  station: Pieces,
) {
  id = PointId { satellite: spell(satellite), point: spell(point) }
  expect_exact_row(id, spell(value), spell(station))
}

test "a row of any text at all can be read back exactly" (id: PointId, value: Text, station: Name) {
  expect_exact_row(id, value, station)
}

test "a cleared point is never selected, nor a satellite that has no others" {
  time = OnboardTime { reboots: 1, seconds: 2 }
  cleared = Reading { time, value: none, station: "oslo", heard_at: Moment.epoch() }
  volts = PointId { satellite: "cube", point: "volts" }
  known = Latest.of(Map.of_pairs([
    (volts, Reading { ..cleared, value: "7.9" }),
    (PointId { satellite: "cube", point: "amps" }, cleared),
    (PointId { satellite: "arc", point: "volts" }, cleared),
  ]))

  expect select(known, none, []) == [volts] and select(known, "cube", []) == [volts]
  expect select(known, "cube", ["volts", "amps"]) fails NoValue {
    subject: "amps of cube",
    cleared_by: some(_),
  }

  expect select(known, "cube", ["", "amps"]) fails NoValue { cleared_by: none, .. }
  expect select(known, "arc", []) fails NoValue { subject: "arc", cleared_by: none }
}

test "withdrawals are sorted by each column in turn, with left-out options first" {
  (early, late) = (Moment.from_seconds(-1), Moment.from_seconds(60))
  in_order: List<Withdrawal> = [
    Withdrawal { station: "-" },
    Withdrawal { station: "oslo", until: early },
    Withdrawal { station: "oslo", until: late },
    Withdrawal { station: "oslo", from: early },
    Withdrawal { station: "oslo", from: early + 1us, until: late },
    Withdrawal { station: "perth " },
    Withdrawal { satellite: "+" },
    Withdrawal { satellite: "-", station: "oslo" },
    Withdrawal { satellite: "-", reboots: 0 },
    Withdrawal { satellite: "-", reboots: 9, seconds: 9 },
    Withdrawal { satellite: "-", reboots: 9, seconds: 10 },
    Withdrawal { satellite: "-", reboots: 10 },
  ]
  expected = """
    SATELLITE  REBOOTS  SECONDS  STATION   FROM                         UNTIL
    -          -        -        "-"       -                            -
    -          -        -        oslo      -                            1969-12-31T23:59:59.000Z
    -          -        -        oslo      -                            1970-01-01T00:01:00.000Z
    -          -        -        oslo      1969-12-31T23:59:59.000Z     -
    -          -        -        oslo      1969-12-31T23:59:59.000001Z  1970-01-01T00:01:00.000Z
    -          -        -        "perth "  -                            -
    +          -        -        -         -                            -
    "-"        -        -        oslo      -                            -
    "-"        0        -        -         -                            -
    "-"        9        9        -         -                            -
    "-"        9        10       -         -                            -
    "-"        10       -        -         -                            -

    """
  expect format_withdrawals(each(in_order, in_order.reversed())) == expected
}
