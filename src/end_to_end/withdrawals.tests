// Frames are withdrawn and restored.
import system
import server/scenarios { CommandResult, run_command }
import /src/main { with_tool }
import ./helpers { frame, output_of, rows, send }

test "withdrawing a frame with a garbled reboot count brings back the true values" with scenarios {
  with_tool(() => {
    _ = send(frame(4, 10, `"mode":"science"`) + frame(68, 20, `"mode":"science","spin":3`))
    _ = send(frame(4, 500, `"mode":"safe"`))
    for changed in ["2 points", "0 points"] {
      expect output_of("withdraw --satellite cube --reboots 68 --seconds 20")
        == "confirmed withdrawal, {changed} changed\n"
      expect rows() == [`cube mode "safe" 4 500 oslo 2027-01-07T08:00:00.000Z`]
    }

    expect run_command("-s store latest cube spin")
      == CommandResult { exit_code: 1, stderr: "beacon: no value is known for spin of cube\n" }
  })
}

test "a restore lifts only the withdrawal that has exactly its options" with scenarios {
  with_tool(() => {
    _ = send("")
    _ = output_of("withdraw --station oslo --from 2027-01-07T09:00:00+01:00")
    _ = send(frame(1, 1, `"volts":7.9`))
    exact = "--station oslo --from 2027-01-07T08:00:00Z"
    refusal = CommandResult { exit_code: 1, stderr: "beacon: no such withdrawal\n" }
    for options in ["--station oslo", "{exact} --satellite cube", exact.replace("Z", ".000001Z")] {
      expect run_command("-s store restore {options}") == refusal
    }

    expect output_of("restore {exact}") == "confirmed restore, 1 point changed\n"
    expect rows() == ["cube volts 7.9 1 1 oslo 2027-01-07T08:00:00.000Z"]
    expect run_command("-s store restore {exact}") == refusal
  })
}

test "a withdrawal covers later uploads, whose confirmations count what it matches" with scenarios {
  with_tool(() => {
    _ = send("")
    expect output_of("withdraw --station perth") == "confirmed withdrawal, 0 points changed\n"
    (good, bad) = (frame(1, 1, `"volts":7.9`), frame(1, 2, `"volts":0`, "perth"))
    expect output_of("upload", good + bad)
      == "confirmed 2 frames, 1 point updated, 1 frame withdrawn\n"
    expect output_of("upload", bad.repeat(1_000) + frame(1, 3, "", "perth"))
      == "confirmed 1,001 frames, 0 points updated, 1,001 frames withdrawn\n"
    expect output_of("upload", good) == "confirmed 1 frame, 0 points updated\n"
    expect rows() == ["cube volts 7.9 1 1 oslo 2027-01-07T08:00:00.000Z"]
  })
}

test "two withdrawals overlap, cover a later upload, and are lifted in turn" with scenarios {
  first_pass = """
    \{"satellite":"cube","reboots":4,"seconds":10,"station":"oslo","heard_at":"2027-01-07T08:00:00Z","points":\{"volts":7.9,"mode":"science"}}
    \{"satellite":"cube","reboots":68,"seconds":20,"station":"perth","heard_at":"2027-01-07T08:00:10Z","points":\{"volts":7.8,"mode":"science","spin":3}}
    \{"satellite":"cube","reboots":4,"seconds":500,"station":"oslo","heard_at":"2027-01-07T08:08:11Z","points":\{"volts":6.4,"mode":"safe"}}
    \{"satellite":"cube","reboots":4,"seconds":500,"station":"perth","heard_at":"2027-01-07T08:08:10Z","points":\{"volts":6.4,"mode":"safe"}}
    \{"satellite":"arc","reboots":1,"seconds":7,"station":"perth","heard_at":"2027-01-07T09:00:00Z","points":\{"amps":0.2}}
    \{"satellite":"arc","reboots":1,"seconds":5,"station":"oslo","heard_at":"2027-01-07T08:59:58Z","points":\{"amps":0.3}}
    """
  second_pass = """
    \{"satellite":"cube","reboots":4,"seconds":900,"station":"perth","heard_at":"2027-01-07T08:14:50Z","points":\{"heater":true}}
    \{"satellite":"cube","reboots":4,"seconds":6000,"station":"perth","heard_at":"2027-01-07T09:39:50Z","points":\{"volts":6.9}}
    """
  garbled = "--satellite cube --reboots 68 --seconds 20"
  until = "--until 2027-01-07T09:00:00Z"
  with_tool(() => {
    expect send(first_pass).stdout == "confirmed 6 frames, 4 points updated\n"
    expect output_of("withdraw {garbled}") == "confirmed withdrawal, 3 points changed\n"
    expect output_of("withdraw --station perth --from 2027-01-07T09:00:10+01:00 {until}")
      == "confirmed withdrawal, 2 points changed\n"
    expect output_of("upload", second_pass)
      == "confirmed 2 frames, 1 point updated, 1 frame withdrawn\n"

    listed = """
      SATELLITE  REBOOTS  SECONDS  STATION  FROM                      UNTIL
      -          -        -        perth    2027-01-07T08:00:10.000Z  2027-01-07T09:00:00.000Z
      cube       68       20       -        -                         -

      """
    expect output_of("withdrawals") == listed
    expect output_of("restore {garbled}") == "confirmed restore, 0 points changed\n"

    shown = """
      SATELLITE  POINT  VALUE   REBOOTS  SECONDS  STATION  HEARD AT
      arc        amps   0.2     1        7        perth    2027-01-07T09:00:00.000Z
      cube       mode   "safe"  4        500      oslo     2027-01-07T08:08:11.000Z
      cube       volts  6.9     4        6000     perth    2027-01-07T09:39:50.000Z

      """
    expect output_of("latest") == shown
    expect output_of("restore --station perth --from 2027-01-07T08:00:10Z {until}")
      == "confirmed restore, 4 points changed\n"
    expect output_of("withdrawals") == "SATELLITE  REBOOTS  SECONDS  STATION  FROM  UNTIL\n"
  })
}

test "options that break a rule are refused before the store is looked at" with scenarios {
  (eight, nine) = ("2027-01-07T08:00:00Z", "2027-01-07T09:00:00Z")
  command = each("withdraw", "restore")
  mistakes: List<(Text, Text)> = [
    ("", "--satellite or --station is needed"),
    ("--from {eight} --until {nine}", "--satellite or --station is needed"),
    ("--station oslo --reboots 4", "--reboots needs --satellite"),
    ("--satellite cube --seconds 4", "--seconds needs --reboots"),
    ("--station oslo --from {nine} --until {eight}", "--from must be before --until"),
    ("--station oslo --from {eight} --until 2027-01-07T09:00:00+01:00", "must be before"),
    ("--station oslo --from 2027-01-07T08:00:00", "--from has to be a time"),
    ("--satellite cube --reboots -1", "--reboots"),
    ("--satellite cube --reboots 4 --seconds 0.5", "--seconds"),
    ("--satellite=", "can't be empty"),
    ("--station {"é".repeat(100)}e", "can't be longer than 200 bytes"),
    ("--station {system.decode_file_name([0xff])}", "a name must be UTF-8"),
    ("--station oslo --station perth", "--station was given twice"),
  ]
  with_tool(
    () => for (options, message) in mistakes {
      answer = run_command("-s store {command} {options}")
      expect answer.exit_code == 2 and answer.stdout == "" and answer.stderr.contains(message)
    }
  )
}
