// These tests run the real main on a simulated machine.
import sim
import server/scenarios {
  CommandResult, check_all_or_nothing, check_concurrent, main_host, power_loss, read_file_bytes,
  run_command, set_disk_fault, start_command, wait, write_file,
}
import ./end_to_end/helpers {
  Change, both_queries, expect_frames_match_table, frame, new_store_notice, output_of,
  prepare_changes, rows, send, write_passes,
}

pub fn with_tool(scene: fn()) { scenarios.run(main, autostart: false, scene) }

test "an upload is confirmed, and a query shows each value, who heard it and when" with scenarios {
  with_tool(() => {
    write_file("pass", frame(3, 120, `"volts":7.90,"mode":"safe"`))
    expect run_command(
      "-s store upload pass -",
      input: frame(1, 5, `"heater":true`, "perth", 9, "arc"),
    )
      == CommandResult {
        stdout: "confirmed 2 frames, 3 points updated\n",
        stderr: new_store_notice,
      }

    expected = """
      SATELLITE  POINT   VALUE   REBOOTS  SECONDS  STATION  HEARD AT
      arc        heater  true    1        5        perth    2027-01-07T09:00:00.000Z
      cube       mode    "safe"  3        120      oslo     2027-01-07T08:00:00.000Z
      cube       volts   7.90    3        120      oslo     2027-01-07T08:00:00.000Z

      """
    expect run_command("-s store latest") == CommandResult { stdout: expected }
  })
}

test "a frame from before a reboot changes nothing, however late it's heard" with scenarios {
  with_tool(() => {
    _ = send(frame(4, 10, `"volts":7.9`))
    expect send(frame(3, 90_000, `"volts":6.1`, "perth", 23))
      == CommandResult { stdout: "confirmed 1 frame, 0 points updated\n" }
    expect rows() == ["cube volts 7.9 4 10 oslo 2027-01-07T08:00:00.000Z"]
  })
}

test "a microsecond decides which station is credited, in either order" with scenarios {
  earlier = frame(1, 1, `"volts":7.9`, "perth").replace(":00Z", ":00.000001Z")
  later = frame(1, 1, `"volts":7.9`, "oslo").replace(":00Z", ":00.000002Z")
  uploads = each([earlier, later], [later, earlier])
  with_tool(() => {
    for input in uploads { expect send(input).exit_code == 0 }
    expect rows() == ["cube volts 7.9 1 1 perth 2027-01-07T08:00:00.000001Z"]
  })
}

test "an upload with no frames makes an empty store" with scenarios {
  with_tool(() => {
    expect send("\n \r\n") == CommandResult {
      stdout: "confirmed 0 frames, 0 points updated\n",
      stderr: new_store_notice,
    }

    expect rows().is_empty()
    power_loss()
    expect rows().is_empty()
  })
}

test "a bad line or a missing file saves nothing" with scenarios {
  with_tool(() => {
    _ = send("")
    write_file("good", frame(1, 1, `"volts":7.9`))
    write_file("bad", frame(1, 2, `"volts":7.8`) + "\n" + frame(-1, 3, `"volts":7.7`))
    expect run_command("-s store upload good bad")
      == CommandResult { exit_code: 1, stderr: "beacon: bad: line 3: reboots must be at least 0\n" }
    expect run_command("-s store upload good gone")
      == CommandResult { exit_code: 2, stderr: "beacon: \"gone\": no such file or folder\n" }
    expect rows().is_empty()
  })
}

test "two files are uploaded together, and no refused command then changes them" with scenarios {
  first = """
    \{"satellite":"cube","reboots":4,"seconds":10,"station":"quito","heard_at":"2027-01-07T09:00:00.000250+01:00","points":\{"volts":7.90,"count":9}}

    \{"satellite":"cube","reboots":3,"seconds":9000,"station":"perth","heard_at":"2027-01-07T23:30:00Z","rssi":-97,"points":\{"volts":6.1,"heater":true}}

    """
  second = """
    \{"satellite":"cube","reboots":4,"seconds":10,"station":"oslo","heard_at":"2027-01-07T08:00:00.000250Z","points":\{"volts":7.90}}
    \{"satellite":"cube","reboots":4,"seconds":10,"station":"perth","heard_at":"2027-01-07T08:00:05Z","points":\{"count":10}}
    \{"satellite":"cube ","reboots":1,"seconds":1,"station":"oslo","heard_at":"2027-01-07T08:01:00Z","points":\{"volts":5}}

    """
  bad = """
    \{"satellite":"cube","reboots":5,"seconds":1,"station":"oslo","heard_at":"2027-01-07T09:00:00Z","points":\{"volts":8.0}}

    \{"satellite":"cube","reboots":5,"seconds":2.5,"station":"oslo","heard_at":"2027-01-07T09:00:01Z","points":\{"volts":8.1}}

    """
  good = """
    \{"satellite":"cube","reboots":6,"seconds":1,"station":"oslo","heard_at":"2027-01-07T10:00:00Z","points":\{"volts":8.2}}

    """
  refusals: List<(Text, Int, Text)> = [
    ("-s store upload good bad", 1, "bad: line 3: seconds"),
    ("-s store upload good gone", 2, "gone"),
    ("-s store withdraw --station oslo --station perth", 2, "twice"),
    (
      "-s store withdraw --satellite cube --station {"x".repeat(201)}",
      2,
      "beacon: --station: can't be longer than 200 bytes (see --help)\n",
    ),
    ("-s store restore --station perth", 1, "no such withdrawal"),
    ("-s sotre withdraw --station perth", 3, "isn't confirmed"),
  ]
  with_tool(() => {
    write_file("first", first)
    write_file("second", second)
    write_file("bad", bad)
    write_file("good", good)
    expect run_command("-s store upload first second") == CommandResult {
      stdout: "confirmed 5 frames, 4 points updated\n",
      stderr: new_store_notice,
    }

    for (command, exit_code, message) in refusals {
      answer = run_command(command)
      expect answer.exit_code == exit_code
        and answer.stdout == ""
        and answer.stderr.contains(message)
    }

    shown = """
      SATELLITE  POINT   VALUE  REBOOTS  SECONDS  STATION  HEARD AT
      cube       count   10     4        10       perth    2027-01-07T08:00:05.000Z
      cube       heater  true   3        9000     perth    2027-01-07T23:30:00.000Z
      cube       volts   7.90   4        10       oslo     2027-01-07T08:00:00.000250Z
      "cube "    volts   5      1        1        oslo     2027-01-07T08:01:00.000Z

      """
    expect output_of("latest") == shown
  })
}

test "a station can't send escape codes to an operator's terminal" with scenarios {
  with_tool(() => {
    _ = send(frame(1, 1, `"a\nb":1`, `\u001b[2J`))
    expect rows() == [`cube "a\nb" 1 1 1 "\u001b[2J" 2027-01-07T08:00:00.000Z`]
  })
}

test "a name that only looks like another isn't shown as that one" with scenarios {
  (name, shown) = each((`cube\u200e`, `"cube\u200e"`), ("cube ", `"cube "`))
  with_tool(() => {
    _ = send(frame(2, 1, `"volts":7.9`) + frame(1, 1, `"volts":6.1`, satellite: name))
    expect rows() == [
      "cube volts 7.9 2 1 oslo 2027-01-07T08:00:00.000Z",
      "{shown} volts 6.1 1 1 oslo 2027-01-07T08:00:00.000Z",
    ]
  })
}

test "a very long value is shown in full, and doesn't widen the other rows" with scenarios {
  long = "9".repeat(201)
  with_tool(() => {
    _ = send(frame(1, 1, "\"amps\":0.2,\"dump\":{long},\"volts\":7.9"))
    expected = """
      SATELLITE  POINT  VALUE  REBOOTS  SECONDS  STATION  HEARD AT
      cube       amps   0.2    1        1        oslo     2027-01-07T08:00:00.000Z
      cube  dump  {long}  1  1  oslo  2027-01-07T08:00:00.000Z
      cube       volts  7.9    1        1        oslo     2027-01-07T08:00:00.000Z

      """
    expect run_command("-s store latest") == CommandResult { stdout: expected }
  })
}

test "a wrong command line is refused" with scenarios {
  with_tool(() => {
    answer = run_command(each("upload", "-s store", "-s store erase"))
    expect answer.exit_code == 2 and answer.stdout == ""
  })
}

test "lost output is reported" with scenarios {
  with_tool(() => {
    process = start_command("-s store upload")
    process.close_output()
    process.close_input()
    expect process.wait_for_exit(1m) == 4
  })
}

test "a query can name a satellite, and some of its points" with scenarios {
  with_tool(() => {
    _ = send(
      frame(3, 9, `"volts":7.9,"amps":0.2,"mode":1`)
        + frame(1, 5, `"volts":6.1,"spin":4`, satellite: "arc")
    )
    expect rows("arc") == [
      "arc spin 4 1 5 oslo 2027-01-07T08:00:00.000Z",
      "arc volts 6.1 1 5 oslo 2027-01-07T08:00:00.000Z",
    ]
    expect rows("cube volts amps") == [
      "cube amps 0.2 3 9 oslo 2027-01-07T08:00:00.000Z",
      "cube volts 7.9 3 9 oslo 2027-01-07T08:00:00.000Z",
    ]

    expect run_command("-s store latest dove")
      == CommandResult { exit_code: 1, stderr: "beacon: no value is known for dove\n" }
    expect run_command("-s store latest cube volts spin")
      == CommandResult { exit_code: 1, stderr: "beacon: no value is known for spin of cube\n" }

    expect run_command("-s store latest cube\u{200e}").stderr
      == "beacon: no value is known for \"cube\\u200e\"\n"
  })
}

test "a satellite that has only sent empty frames isn't said to have sent none" with scenarios {
  with_tool(() => {
    expect send(frame(1, 1, "", satellite: "arc")).stdout == "confirmed 1 frame, 0 points updated\n"
    expect run_command("-s store latest arc")
      == CommandResult { exit_code: 1, stderr: "beacon: no value is known for arc\n" }
  })
}

test "a query's names are matched exactly" with scenarios {
  names = ["Cube", "cub", "cube", "cube2", "mycube"]
  with_tool(() => {
    points = names.map(name => "\"{name}\":1").join(",")
    _ = send(names.map(name => frame(1, 1, points, satellite: name)).join(""))
    heard = "1 1 1 oslo 2027-01-07T08:00:00.000Z"
    expect rows("cube") == names.map(point => "cube {point} {heard}")
    expect rows("cube cube") == ["cube cube {heard}"]
    expect rows("cube cube cube") == ["cube cube {heard}"]

    for arguments in ["cu", "cube22", "CUBE", "cube cu", "cube cube22", "cube CUBE"] {
      answer = run_command("-s store latest {arguments}")
      expect answer.exit_code == 1 and answer.stdout == ""
    }
  })
}

test "withdrawing a frame with a garbled reboot count brings back the true values" with scenarios {
  with_tool(() => {
    _ = send(frame(4, 10, `"mode":"science"`) + frame(68, 20, `"mode":"science","spin":3`))
    _ = send(frame(4, 500, `"mode":"safe"`))
    for changed in ["2 points", "0 points"] {
      expect output_of("withdraw --satellite cube --reboots 68 --seconds 20")
        == "confirmed withdrawal, {changed} changed\n"
      expect rows() == [`cube mode "safe" 4 500 oslo 2027-01-07T08:00:00.000Z`]
    }

    expect run_command("-s store latest cube spin")
      == CommandResult { exit_code: 1, stderr: "beacon: no value is known for spin of cube\n" }
  })
}

test "a restore lifts only the withdrawal that has exactly its options" with scenarios {
  with_tool(() => {
    _ = send("")
    _ = output_of("withdraw --station oslo --from 2027-01-07T09:00:00+01:00")
    _ = send(frame(1, 1, `"volts":7.9`))
    exact = "--station oslo --from 2027-01-07T08:00:00Z"
    refusal = CommandResult { exit_code: 1, stderr: "beacon: no such withdrawal\n" }
    for options in ["--station oslo", "{exact} --satellite cube", exact.replace("Z", ".000001Z")] {
      expect run_command("-s store restore {options}") == refusal
    }

    expect output_of("restore {exact}") == "confirmed restore, 1 point changed\n"
    expect rows() == ["cube volts 7.9 1 1 oslo 2027-01-07T08:00:00.000Z"]
    expect run_command("-s store restore {exact}") == refusal
  })
}

test "a withdrawal covers later uploads, whose confirmations count what it matches" with scenarios {
  with_tool(() => {
    _ = send("")
    expect output_of("withdraw --station perth") == "confirmed withdrawal, 0 points changed\n"
    (good, bad) = (frame(1, 1, `"volts":7.9`), frame(1, 2, `"volts":0`, "perth"))
    expect output_of("upload", good + bad)
      == "confirmed 2 frames, 1 point updated, 1 frame withdrawn\n"
    expect output_of("upload", bad.repeat(1_000) + frame(1, 3, "", "perth"))
      == "confirmed 1,001 frames, 0 points updated, 1,001 frames withdrawn\n"
    expect output_of("upload", good) == "confirmed 1 frame, 0 points updated\n"
    expect rows() == ["cube volts 7.9 1 1 oslo 2027-01-07T08:00:00.000Z"]
  })
}

test "two withdrawals overlap, cover a later upload, and are lifted in turn" with scenarios {
  first_pass = """
    \{"satellite":"cube","reboots":4,"seconds":10,"station":"oslo","heard_at":"2027-01-07T08:00:00Z","points":\{"volts":7.9,"mode":"science"}}
    \{"satellite":"cube","reboots":68,"seconds":20,"station":"perth","heard_at":"2027-01-07T08:00:10Z","points":\{"volts":7.8,"mode":"science","spin":3}}
    \{"satellite":"cube","reboots":4,"seconds":500,"station":"oslo","heard_at":"2027-01-07T08:08:11Z","points":\{"volts":6.4,"mode":"safe"}}
    \{"satellite":"cube","reboots":4,"seconds":500,"station":"perth","heard_at":"2027-01-07T08:08:10Z","points":\{"volts":6.4,"mode":"safe"}}
    \{"satellite":"arc","reboots":1,"seconds":7,"station":"perth","heard_at":"2027-01-07T09:00:00Z","points":\{"amps":0.2}}
    \{"satellite":"arc","reboots":1,"seconds":5,"station":"oslo","heard_at":"2027-01-07T08:59:58Z","points":\{"amps":0.3}}
    """
  second_pass = """
    \{"satellite":"cube","reboots":4,"seconds":900,"station":"perth","heard_at":"2027-01-07T08:14:50Z","points":\{"heater":true}}
    \{"satellite":"cube","reboots":4,"seconds":6000,"station":"perth","heard_at":"2027-01-07T09:39:50Z","points":\{"volts":6.9}}
    """
  garbled = "--satellite cube --reboots 68 --seconds 20"
  until = "--until 2027-01-07T09:00:00Z"
  with_tool(() => {
    expect send(first_pass).stdout == "confirmed 6 frames, 4 points updated\n"
    expect output_of("withdraw {garbled}") == "confirmed withdrawal, 3 points changed\n"
    expect output_of("withdraw --station perth --from 2027-01-07T09:00:10+01:00 {until}")
      == "confirmed withdrawal, 2 points changed\n"
    expect output_of("upload", second_pass)
      == "confirmed 2 frames, 1 point updated, 1 frame withdrawn\n"

    listed = """
      SATELLITE  REBOOTS  SECONDS  STATION  FROM                      UNTIL
      -          -        -        perth    2027-01-07T08:00:10.000Z  2027-01-07T09:00:00.000Z
      cube       68       20       -        -                         -

      """
    expect output_of("withdrawals") == listed
    expect output_of("restore {garbled}") == "confirmed restore, 0 points changed\n"

    shown = """
      SATELLITE  POINT  VALUE   REBOOTS  SECONDS  STATION  HEARD AT
      arc        amps   0.2     1        7        perth    2027-01-07T09:00:00.000Z
      cube       mode   "safe"  4        500      oslo     2027-01-07T08:08:11.000Z
      cube       volts  6.9     4        6000     perth    2027-01-07T09:39:50.000Z

      """
    expect output_of("latest") == shown
    expect output_of("restore --station perth --from 2027-01-07T08:00:10Z {until}")
      == "confirmed restore, 4 points changed\n"
    expect output_of("withdrawals") == "SATELLITE  REBOOTS  SECONDS  STATION  FROM  UNTIL\n"
  })
}

test "nulls clear points, are withdrawn and restored, and give way to values" with scenarios {
  payload_on = """
    \{"satellite":"cube","reboots":4,"seconds":10,"station":"oslo","heard_at":"2027-01-07T08:00:00Z","points":\{"volts":7.9,"payload_temp":21.5,"mode":"science"}}
    \{"satellite":"arc","reboots":1,"seconds":3,"station":"oslo","heard_at":"2027-01-07T08:00:05Z","points":\{"payload_temp":4}}
    """
  payload_off = """
    \{"satellite":"cube","reboots":4,"seconds":20,"station":"oslo","heard_at":"2027-01-07T08:00:10Z","points":\{"volts":7.8,"payload_temp":null,"camera_temp":null,"fault":"null"}}
    """
  next_pass = """
    \{"satellite":"cube","reboots":4,"seconds":30,"station":"oslo","heard_at":"2027-01-07T08:00:21Z","points":\{"payload_temp":18.0,"heater":true}}
    \{"satellite":"cube","reboots":4,"seconds":30,"station":"perth","heard_at":"2027-01-07T08:00:20Z","points":\{"heater":null}}
    \{"satellite":"arc","reboots":1,"seconds":9,"station":"perth","heard_at":"2027-01-07T08:00:11Z","points":\{"payload_temp":null}}
    """
  null_frame = "--satellite cube --reboots 4 --seconds 20"
  with_tool(() => {
    expect send(payload_on).stdout == "confirmed 2 frames, 4 points updated\n"
    expect output_of("upload", payload_off) == "confirmed 1 frame, 3 points updated\n"

    while_off = """
      SATELLITE  POINT         VALUE      REBOOTS  SECONDS  STATION  HEARD AT
      arc        payload_temp  4          1        3        oslo     2027-01-07T08:00:05.000Z
      cube       fault         "null"     4        20       oslo     2027-01-07T08:00:10.000Z
      cube       mode          "science"  4        10       oslo     2027-01-07T08:00:00.000Z
      cube       volts         7.8        4        20       oslo     2027-01-07T08:00:10.000Z

      """
    expect output_of("latest") == while_off
    expect run_command("-s store latest cube payload_temp") == CommandResult {
      exit_code: 1,
      stderr: "beacon: no value is known for payload_temp of cube: cleared at reboots 4, seconds 20, heard by oslo at 2027-01-07T08:00:10.000Z\n",
    }

    expect output_of("withdraw {null_frame}") == "confirmed withdrawal, 3 points changed\n"
    expect rows("cube payload_temp")
      == ["cube payload_temp 21.5 4 10 oslo 2027-01-07T08:00:00.000Z"]
    expect output_of("restore {null_frame}") == "confirmed restore, 3 points changed\n"
    expect output_of("latest") == while_off
    expect output_of("upload", next_pass) == "confirmed 3 frames, 3 points updated\n"

    at_last = """
      SATELLITE  POINT         VALUE      REBOOTS  SECONDS  STATION  HEARD AT
      cube       fault         "null"     4        20       oslo     2027-01-07T08:00:10.000Z
      cube       heater        true       4        30       oslo     2027-01-07T08:00:21.000Z
      cube       mode          "science"  4        10       oslo     2027-01-07T08:00:00.000Z
      cube       payload_temp  18.0       4        30       oslo     2027-01-07T08:00:21.000Z
      cube       volts         7.8        4        20       oslo     2027-01-07T08:00:10.000Z

      """
    expect output_of("latest") == at_last
    expect run_command("-s store latest arc")
      == CommandResult { exit_code: 1, stderr: "beacon: no value is known for arc\n" }
    expect run_command("-s store latest arc payload_temp") == CommandResult {
      exit_code: 1,
      stderr: "beacon: no value is known for payload_temp of arc: cleared at reboots 1, seconds 9, heard by perth at 2027-01-07T08:00:11.000Z\n",
    }
  })
}

test "a query names the null that cleared a point, so that it can be withdrawn" with scenarios {
  pass = """
    \{"satellite":"cube","reboots":4,"seconds":10,"station":"oslo","heard_at":"2027-01-07T08:00:00Z","points":\{"volts":7.9,"heater":true,"note":"ok\\u0000"}}
    \{"satellite":"cube","reboots":68,"seconds":20,"station":"quito","heard_at":"2027-01-07T08:00:12Z","points":\{"heater":null}}
    \{"satellite":"cube","reboots":68,"seconds":20,"station":"perth","heard_at":"2027-01-07T08:00:10Z","points":\{"heater":null}}
    \{"satellite":"cube","reboots":4,"seconds":30,"station":"oslo","heard_at":"2027-01-07T08:00:20Z","points":\{"heater":false}}
    \{"satellite":"arc","reboots":1,"seconds":9,"station":"oslo\\t","heard_at":"2027-01-07T08:00:05Z","points":\{"temp":null}}
    """
  with_tool(() => {
    expect send(pass).stdout == "confirmed 5 frames, 2 points updated\n"
    expect run_command("-s store latest cube volts heater amps") == CommandResult {
      exit_code: 1,
      stderr: "beacon: no value is known for heater of cube: cleared at reboots 68, seconds 20, heard by perth at 2027-01-07T08:00:10.000Z\n",
    }

    expect run_command("-s store latest arc temp") == CommandResult {
      exit_code: 1,
      stderr: "beacon: no value is known for temp of arc: cleared at reboots 1, seconds 9, heard by \"oslo\\t\" at 2027-01-07T08:00:05.000Z\n",
    }

    expect output_of("withdraw --satellite cube --reboots 68 --seconds 20")
      == "confirmed withdrawal, 1 point changed\n"

    shown = """
      SATELLITE  POINT   VALUE       REBOOTS  SECONDS  STATION  HEARD AT
      cube       heater  false       4        30       oslo     2027-01-07T08:00:20.000Z
      cube       note    "ok\\u0000"  4        10       oslo     2027-01-07T08:00:00.000Z
      cube       volts   7.9         4        10       oslo     2027-01-07T08:00:00.000Z

      """
    expect output_of("latest") == shown
  })
}

test "a null hides older values in any order, and a late null hides no newer one" with scenarios {
  older = frame(3, 9_000, `"temp":21.5,"volts":null`)
  newer = frame(4, 10, `"temp":null,"volts":7.9`)
  uploads: List<Text> = each([older, newer], [newer, older], [older + newer], [newer + older])
  with_tool(() => {
    for input in uploads { expect send(input).exit_code == 0 }
    expect rows() == ["cube volts 7.9 4 10 oslo 2027-01-07T08:00:00.000Z"]

    expect output_of("withdraw --satellite cube --reboots 4")
      == "confirmed withdrawal, 2 points changed\n"
    expect rows() == ["cube temp 21.5 3 9000 oslo 2027-01-07T08:00:00.000Z"]
  })
}

test "options that break a rule are refused before the store is looked at" with scenarios {
  (eight, nine) = ("2027-01-07T08:00:00Z", "2027-01-07T09:00:00Z")
  command = each("withdraw", "restore")
  mistakes: List<(Text, Text)> = [
    ("", "--satellite or --station is needed"),
    ("--from {eight} --until {nine}", "--satellite or --station is needed"),
    ("--station oslo --reboots 4", "--reboots needs --satellite"),
    ("--satellite cube --seconds 4", "--seconds needs --reboots"),
    ("--station oslo --from {nine} --until {eight}", "--from must be before --until"),
    ("--station oslo --from {eight} --until 2027-01-07T09:00:00+01:00", "must be before"),
    ("--station oslo --from 2027-01-07T08:00:00", "--from has to be a time"),
    ("--satellite cube --reboots -1", "--reboots"),
    ("--satellite cube --reboots 4 --seconds 0.5", "--seconds"),
    ("--satellite=", "can't be empty"),
    ("--station {"é".repeat(100)}e", "can't be longer than 200 bytes"),
    ("--station {system.decode_file_name([0xff])}", "a name must be UTF-8"),
    ("--station oslo --station perth", "--station was given twice"),
  ]
  with_tool(
    () => for (options, message) in mistakes {
      answer = run_command("-s store {command} {options}")
      expect answer.exit_code == 2 and answer.stdout == "" and answer.stderr.contains(message)
    }
  )
}
