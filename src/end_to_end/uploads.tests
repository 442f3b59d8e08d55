// An upload saves all of its input or none, and a late frame replaces nothing newer.
import server/scenarios { CommandResult, power_loss, run_command, write_file }
import /src/main { with_tool }
import ./helpers { frame, new_store_notice, output_of, rows, send }

test "a frame from before a reboot changes nothing, however late it's heard" with scenarios {
  with_tool(() => {
    _ = send(frame(4, 10, `"volts":7.9`))
    expect send(frame(3, 90_000, `"volts":6.1`, "perth", 23))
      == CommandResult { stdout: "confirmed 1 frame, 0 points updated\n" }
    expect rows() == ["cube volts 7.9 4 10 oslo 2027-01-07T08:00:00.000Z"]
  })
}

test "a microsecond decides which station is credited, in either order" with scenarios {
  earlier = frame(1, 1, `"volts":7.9`, "perth").replace(":00Z", ":00.000001Z")
  later = frame(1, 1, `"volts":7.9`, "oslo").replace(":00Z", ":00.000002Z")
  uploads = each([earlier, later], [later, earlier])
  with_tool(() => {
    for input in uploads { expect send(input).exit_code == 0 }
    expect rows() == ["cube volts 7.9 1 1 perth 2027-01-07T08:00:00.000001Z"]
  })
}

test "an upload with no frames makes an empty store" with scenarios {
  with_tool(() => {
    expect send("\n \r\n") == CommandResult {
      stdout: "confirmed 0 frames, 0 points updated\n",
      stderr: new_store_notice,
    }

    expect rows().is_empty()
    power_loss()
    expect rows().is_empty()
  })
}

test "a bad line or a missing file saves nothing" with scenarios {
  with_tool(() => {
    _ = send("")
    write_file("good", frame(1, 1, `"volts":7.9`))
    write_file("bad", frame(1, 2, `"volts":7.8`) + "\n" + frame(-1, 3, `"volts":7.7`))
    expect run_command("-s store upload good bad")
      == CommandResult { exit_code: 1, stderr: "beacon: bad: line 3: reboots must be at least 0\n" }
    expect run_command("-s store upload good gone")
      == CommandResult { exit_code: 2, stderr: "beacon: \"gone\": no such file or folder\n" }
    expect rows().is_empty()
  })
}

test "two files are uploaded together, and no refused command then changes them" with scenarios {
  first = """
    \{"satellite":"cube","reboots":4,"seconds":10,"station":"quito","heard_at":"2027-01-07T09:00:00.000250+01:00","points":\{"volts":7.90,"count":9}}

    \{"satellite":"cube","reboots":3,"seconds":9000,"station":"perth","heard_at":"2027-01-07T23:30:00Z","rssi":-97,"points":\{"volts":6.1,"heater":true}}

    """
  second = """
    \{"satellite":"cube","reboots":4,"seconds":10,"station":"oslo","heard_at":"2027-01-07T08:00:00.000250Z","points":\{"volts":7.90}}
    \{"satellite":"cube","reboots":4,"seconds":10,"station":"perth","heard_at":"2027-01-07T08:00:05Z","points":\{"count":10}}
    \{"satellite":"cube ","reboots":1,"seconds":1,"station":"oslo","heard_at":"2027-01-07T08:01:00Z","points":\{"volts":5}}

    """
  bad = """
    \{"satellite":"cube","reboots":5,"seconds":1,"station":"oslo","heard_at":"2027-01-07T09:00:00Z","points":\{"volts":8.0}}

    \{"satellite":"cube","reboots":5,"seconds":2.5,"station":"oslo","heard_at":"2027-01-07T09:00:01Z","points":\{"volts":8.1}}

    """
  good = """
    \{"satellite":"cube","reboots":6,"seconds":1,"station":"oslo","heard_at":"2027-01-07T10:00:00Z","points":\{"volts":8.2}}

    """
  refusals: List<(Text, Int, Text)> = [
    ("-s store upload good bad", 1, "bad: line 3: seconds"),
    ("-s store upload good gone", 2, "gone"),
    ("-s store withdraw --station oslo --station perth", 2, "twice"),
    (
      "-s store withdraw --satellite cube --station {"x".repeat(201)}",
      2,
      "beacon: --station: can't be longer than 200 bytes (see --help)\n",
    ),
    ("-s store restore --station perth", 1, "no such withdrawal"),
    ("-s sotre withdraw --station perth", 3, "isn't confirmed"),
  ]
  with_tool(() => {
    write_file("first", first)
    write_file("second", second)
    write_file("bad", bad)
    write_file("good", good)
    expect run_command("-s store upload first second") == CommandResult {
      stdout: "confirmed 5 frames, 4 points updated\n",
      stderr: new_store_notice,
    }

    for (command, exit_code, message) in refusals {
      answer = run_command(command)
      expect answer.exit_code == exit_code
        and answer.stdout == ""
        and answer.stderr.contains(message)
    }

    shown = """
      SATELLITE  POINT   VALUE  REBOOTS  SECONDS  STATION  HEARD AT
      cube       count   10     4        10       perth    2027-01-07T08:00:05.000Z
      cube       heater  true   3        9000     perth    2027-01-07T23:30:00.000Z
      cube       volts   7.90   4        10       oslo     2027-01-07T08:00:00.000250Z
      "cube "    volts   5      1        1        oslo     2027-01-07T08:01:00.000Z

      """
    expect output_of("latest") == shown
  })
}
