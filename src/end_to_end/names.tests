// Which names are accepted, and that each of those can be given to a command.
import json
import shlex
import system
import ordering/latest { Frame }
import ordering/readings { Name, OnboardTime }
import server/scenarios { CommandResult, run_command, write_file }
import storage/batches { Batch }
import storage/fixtures { on_host }
import storage/store
import /src/main { with_tool }
import ./helpers { frame, output_of, rows, send }

// Stores the value 7 under any names, as a version from before the rules for names would have.
fn save_unchecked_names(satellite: Name, point: Name, station: Name) {
  time = OnboardTime { reboots: 1, seconds: 2 }
  values = Map.of_pairs([(point, some(Text("7")))])
  var batch = Batch.new()
  batch.add(Frame { satellite, time, station, heard_at: Moment.epoch(), values })
  _ = on_host(() => store.save("store", batch))
}

// What a command line might drop, split at, or take for something else.
table Awkward | text: Str {
  nul         | "\0"
  dash        | "-"
  equals      | "="
  at_sign     | "@"
  space       | " "
  newline     | "\n"
  quote       | `"`
  backslash   | `\`
  help        | "--help"
  escape      | "\u{10fe80}"
  escapes     | "\u{10fe80}\u{10feff}\u{10fe80}\u{10feff}\u{10fe80}\u{10feff}\u{10fe80}"
}

type Piece = awkward(Awkward) | other(Char)

test "a name of over 200 bytes is refused without being repeated, and saves nothing"
    with scenarios {
  long = "x".repeat(each(201, 40_000))
  (bad, subject) = each(
    (frame(4, 30, `"volts":7.7`, station: long), "station"),
    (frame(1, 1, "", satellite: long), "satellite"),
    (frame(4, 40, "\"volts\":7.6,\"{long}\":1"), "a point's name"),
    (frame(4, 40, "\"volts\":7.6,\"{"é".repeat(100)}e\":1"), "a point's name"),
  )
  with_tool(() => {
    _ = send(frame(4, 10, `"volts":7.9`))
    write_file("pass", frame(4, 20, `"volts":7.8`) + bad)
    expect run_command("-s store upload pass") == CommandResult {
      exit_code: 1,
      stderr: "beacon: pass: line 2: {subject} can't be longer than 200 bytes\n",
    }

    expect rows() == ["cube volts 7.9 4 10 oslo 2027-01-07T08:00:00.000Z"]
  })
}

test "a name with a NUL is refused, and saves nothing" with scenarios {
  (bad, subject) = each(
    (frame(4, 40, `"volts":7.5`, station: `perth\u0000`), "station"),
    (frame(4, 40, `"volts":7.5`, station: "perth" + `\u0000`.repeat(251)), "station"),
    (frame(4, 40, `"volts":7.5`, satellite: `\u0000cube`), "satellite"),
    (frame(4, 40, `"vo\u0000lts":1`), "a point's name"),
    (frame(4, 40, `"\u0000":null`), "a point's name"),
  )
  with_tool(() => {
    _ = send(frame(4, 10, `"note":"ok\u0000"`, `oslo\t`))
    write_file("pass", frame(4, 40, `"volts":7.5`) + bad)
    expect run_command("-s store upload pass") == CommandResult {
      exit_code: 1,
      stderr: "beacon: pass: line 2: {subject} can't have a NUL in it\n",
    }

    expect rows() == [`cube note "ok\u0000" 4 10 "oslo\t" 2027-01-07T08:00:00.000Z`]
  })
}

test "a name may have 200 bytes once its escapes are read, and a value more" with scenarios {
  (satellite, station, value) = ("s".repeat(200), "x".repeat(200), "\"{"v".repeat(300)}\"")
  with_tool(() => {
    input = frame(1, 1, "\"{`\u00e9`.repeat(100)}\":{value}", station, satellite: satellite)
    expect send(input).stdout == "confirmed 1 frame, 1 point updated\n"
    expect rows()
      == ["{satellite} {"é".repeat(100)} {value} 1 1 {station} 2027-01-07T08:00:00.000Z"]
  })
}

test "a withdrawal matches a name of any characters, up to 200 bytes" with scenarios {
  name = each("-", "-x", "é".repeat(100), "\u{10feff}", "\u{10fe80}".repeat(50))
  with_tool(() => {
    _ = send(frame(1, 1, `"volts":7.9`, name, satellite: name))
    argument = system.decode_file_name(name)
    expect output_of("withdraw --satellite={argument} --station={argument}")
      == "confirmed withdrawal, 1 point changed\n"
  })
}

test "any name that can be typed is accepted, queried and withdrawn, and any other is refused" (
  pieces: List<Piece>,
) with scenarios {
  name = pieces
    .map(piece => match piece {
      :awkward(awkward) => Text(awkward.text)
      :other(char) => "{char}"
    })
    .join("")
  quoted = json.quote(name)
  escaped = quoted[1..quoted.size - 1]
  typed = shlex.join([system.decode_file_name(name)])
  with_tool(() => {
    _ = send("")
    upload = send(frame(1, 1, "{quoted}:7", escaped, satellite: escaped))
    if name.is_empty() or name.size > 200 or name.contains("\0") {
      expect upload.exit_code == 1 and rows().is_empty()
      return
    }

    expect upload.exit_code == 0 and rows("-- {typed} {typed}").size == 1
    for option in ["--satellite={typed}", "--station={typed}"] {
      expect output_of("withdraw {option}") == "confirmed withdrawal, 1 point changed\n"
      expect output_of("restore {option}") == "confirmed restore, 1 point changed\n"
    }
  })
}

test "names with a NUL that a store already has are still shown, and outlast a withdrawal"
    with scenarios {
  with_tool(() => {
    save_unchecked_names(satellite: "c\0", point: "v\0", station: "p\0")
    for command in ["upload", "withdraw --station p", "restore --station p"] {
      _ = output_of(command, frame(1, 1, ""))
      expect rows() == [`"c\u0000" "v\u0000" 7 1 2 "p\u0000" 1970-01-01T00:00:00.000Z`]
    }
  })
}

test "longer names that a store already has are still queried, and outlast uploads" with scenarios {
  (satellite, point, station) = ("s".repeat(201), "p".repeat(300), "x".repeat(1_000))
  expected = ["{satellite} {point} 7 1 2 {station} 1970-01-01T00:00:00.000Z"]
  with_tool(() => {
    save_unchecked_names(satellite, point, station)
    expect rows("{satellite} {point}") == expected

    // The second value is long enough to make a checkpoint.
    for seconds, value in ["1", "1".repeat(5 << 20)] {
      expect send(frame(1, seconds, "\"dump\":{value}")).exit_code == 0
      expect rows(satellite) == expected
    }
  })
}
