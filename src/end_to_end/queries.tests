// Which rows `latest` prints, and how it shows them.
import server/scenarios { CommandResult, run_command }
import /src/main { with_tool }
import ./helpers { frame, rows, send }

test "a query can name a satellite, and some of its points" with scenarios {
  with_tool(() => {
    _ = send(
      frame(3, 9, `"volts":7.9,"amps":0.2,"mode":1`)
        + frame(1, 5, `"volts":6.1,"spin":4`, satellite: "arc")
    )
    expect rows("arc") == [
      "arc spin 4 1 5 oslo 2027-01-07T08:00:00.000Z",
      "arc volts 6.1 1 5 oslo 2027-01-07T08:00:00.000Z",
    ]
    expect rows("cube volts amps") == [
      "cube amps 0.2 3 9 oslo 2027-01-07T08:00:00.000Z",
      "cube volts 7.9 3 9 oslo 2027-01-07T08:00:00.000Z",
    ]

    expect run_command("-s store latest dove")
      == CommandResult { exit_code: 1, stderr: "beacon: no value is known for dove\n" }
    expect run_command("-s store latest cube volts spin")
      == CommandResult { exit_code: 1, stderr: "beacon: no value is known for spin of cube\n" }

    expect run_command("-s store latest cube\u{200e}").stderr
      == "beacon: no value is known for \"cube\\u200e\"\n"
  })
}

test "a satellite that has only sent empty frames isn't said to have sent none" with scenarios {
  with_tool(() => {
    expect send(frame(1, 1, "", satellite: "arc")).stdout == "confirmed 1 frame, 0 points updated\n"
    expect run_command("-s store latest arc")
      == CommandResult { exit_code: 1, stderr: "beacon: no value is known for arc\n" }
  })
}

test "a query's names are matched exactly" with scenarios {
  names = ["Cube", "cub", "cube", "cube2", "mycube"]
  with_tool(() => {
    points = names.map(name => "\"{name}\":1").join(",")
    _ = send(names.map(name => frame(1, 1, points, satellite: name)).join(""))
    heard = "1 1 1 oslo 2027-01-07T08:00:00.000Z"
    expect rows("cube") == names.map(point => "cube {point} {heard}")
    expect rows("cube cube") == ["cube cube {heard}"]
    expect rows("cube cube cube") == ["cube cube {heard}"]

    for arguments in ["cu", "cube22", "CUBE", "cube cu", "cube cube22", "cube CUBE"] {
      answer = run_command("-s store latest {arguments}")
      expect answer.exit_code == 1 and answer.stdout == ""
    }
  })
}

test "a station can't send escape codes to an operator's terminal" with scenarios {
  with_tool(() => {
    _ = send(frame(1, 1, `"a\nb":1`, `\u001b[2J`))
    expect rows() == [`cube "a\nb" 1 1 1 "\u001b[2J" 2027-01-07T08:00:00.000Z`]
  })
}

test "a name that only looks like another isn't shown as that one" with scenarios {
  (name, shown) = each((`cube\u200e`, `"cube\u200e"`), ("cube ", `"cube "`))
  with_tool(() => {
    _ = send(frame(2, 1, `"volts":7.9`) + frame(1, 1, `"volts":6.1`, satellite: name))
    expect rows() == [
      "cube volts 7.9 2 1 oslo 2027-01-07T08:00:00.000Z",
      "{shown} volts 6.1 1 1 oslo 2027-01-07T08:00:00.000Z",
    ]
  })
}

test "a very long value is shown in full, and doesn't widen the other rows" with scenarios {
  long = "9".repeat(201)
  with_tool(() => {
    _ = send(frame(1, 1, "\"amps\":0.2,\"dump\":{long},\"volts\":7.9"))
    expected = """
      SATELLITE  POINT  VALUE  REBOOTS  SECONDS  STATION  HEARD AT
      cube       amps   0.2    1        1        oslo     2027-01-07T08:00:00.000Z
      cube  dump  {long}  1  1  oslo  2027-01-07T08:00:00.000Z
      cube       volts  7.9    1        1        oslo     2027-01-07T08:00:00.000Z

      """
    expect run_command("-s store latest") == CommandResult { stdout: expected }
  })
}
