// A null clears its point, and is ordered and withdrawn like a value.
import server/scenarios { CommandResult, run_command }
import /src/main { with_tool }
import ./helpers { frame, output_of, rows, send }

test "nulls clear points, are withdrawn and restored, and give way to values" with scenarios {
  payload_on = """
    \{"satellite":"cube","reboots":4,"seconds":10,"station":"oslo","heard_at":"2027-01-07T08:00:00Z","points":\{"volts":7.9,"payload_temp":21.5,"mode":"science"}}
    \{"satellite":"arc","reboots":1,"seconds":3,"station":"oslo","heard_at":"2027-01-07T08:00:05Z","points":\{"payload_temp":4}}
    """
  payload_off = """
    \{"satellite":"cube","reboots":4,"seconds":20,"station":"oslo","heard_at":"2027-01-07T08:00:10Z","points":\{"volts":7.8,"payload_temp":null,"camera_temp":null,"fault":"null"}}
    """
  next_pass = """
    \{"satellite":"cube","reboots":4,"seconds":30,"station":"oslo","heard_at":"2027-01-07T08:00:21Z","points":\{"payload_temp":18.0,"heater":true}}
    \{"satellite":"cube","reboots":4,"seconds":30,"station":"perth","heard_at":"2027-01-07T08:00:20Z","points":\{"heater":null}}
    \{"satellite":"arc","reboots":1,"seconds":9,"station":"perth","heard_at":"2027-01-07T08:00:11Z","points":\{"payload_temp":null}}
    """
  null_frame = "--satellite cube --reboots 4 --seconds 20"
  with_tool(() => {
    expect send(payload_on).stdout == "confirmed 2 frames, 4 points updated\n"
    expect output_of("upload", payload_off) == "confirmed 1 frame, 3 points updated\n"

    while_off = """
      SATELLITE  POINT         VALUE      REBOOTS  SECONDS  STATION  HEARD AT
      arc        payload_temp  4          1        3        oslo     2027-01-07T08:00:05.000Z
      cube       fault         "null"     4        20       oslo     2027-01-07T08:00:10.000Z
      cube       mode          "science"  4        10       oslo     2027-01-07T08:00:00.000Z
      cube       volts         7.8        4        20       oslo     2027-01-07T08:00:10.000Z

      """
    expect output_of("latest") == while_off
    expect run_command("-s store latest cube payload_temp") == CommandResult {
      exit_code: 1,
      stderr: "beacon: no value is known for payload_temp of cube: cleared at reboots 4, seconds 20, heard by oslo at 2027-01-07T08:00:10.000Z\n",
    }

    expect output_of("withdraw {null_frame}") == "confirmed withdrawal, 3 points changed\n"
    expect rows("cube payload_temp")
      == ["cube payload_temp 21.5 4 10 oslo 2027-01-07T08:00:00.000Z"]
    expect output_of("restore {null_frame}") == "confirmed restore, 3 points changed\n"
    expect output_of("latest") == while_off
    expect output_of("upload", next_pass) == "confirmed 3 frames, 3 points updated\n"

    at_last = """
      SATELLITE  POINT         VALUE      REBOOTS  SECONDS  STATION  HEARD AT
      cube       fault         "null"     4        20       oslo     2027-01-07T08:00:10.000Z
      cube       heater        true       4        30       oslo     2027-01-07T08:00:21.000Z
      cube       mode          "science"  4        10       oslo     2027-01-07T08:00:00.000Z
      cube       payload_temp  18.0       4        30       oslo     2027-01-07T08:00:21.000Z
      cube       volts         7.8        4        20       oslo     2027-01-07T08:00:10.000Z

      """
    expect output_of("latest") == at_last
    expect run_command("-s store latest arc")
      == CommandResult { exit_code: 1, stderr: "beacon: no value is known for arc\n" }
    expect run_command("-s store latest arc payload_temp") == CommandResult {
      exit_code: 1,
      stderr: "beacon: no value is known for payload_temp of arc: cleared at reboots 1, seconds 9, heard by perth at 2027-01-07T08:00:11.000Z\n",
    }
  })
}

test "a query names the null that cleared a point, so that it can be withdrawn" with scenarios {
  pass = """
    \{"satellite":"cube","reboots":4,"seconds":10,"station":"oslo","heard_at":"2027-01-07T08:00:00Z","points":\{"volts":7.9,"heater":true,"note":"ok\\u0000"}}
    \{"satellite":"cube","reboots":68,"seconds":20,"station":"quito","heard_at":"2027-01-07T08:00:12Z","points":\{"heater":null}}
    \{"satellite":"cube","reboots":68,"seconds":20,"station":"perth","heard_at":"2027-01-07T08:00:10Z","points":\{"heater":null}}
    \{"satellite":"cube","reboots":4,"seconds":30,"station":"oslo","heard_at":"2027-01-07T08:00:20Z","points":\{"heater":false}}
    \{"satellite":"arc","reboots":1,"seconds":9,"station":"oslo\\t","heard_at":"2027-01-07T08:00:05Z","points":\{"temp":null}}
    """
  with_tool(() => {
    expect send(pass).stdout == "confirmed 5 frames, 2 points updated\n"
    expect run_command("-s store latest cube volts heater amps") == CommandResult {
      exit_code: 1,
      stderr: "beacon: no value is known for heater of cube: cleared at reboots 68, seconds 20, heard by perth at 2027-01-07T08:00:10.000Z\n",
    }

    expect run_command("-s store latest arc temp") == CommandResult {
      exit_code: 1,
      stderr: "beacon: no value is known for temp of arc: cleared at reboots 1, seconds 9, heard by \"oslo\\t\" at 2027-01-07T08:00:05.000Z\n",
    }

    expect output_of("withdraw --satellite cube --reboots 68 --seconds 20")
      == "confirmed withdrawal, 1 point changed\n"

    shown = """
      SATELLITE  POINT   VALUE       REBOOTS  SECONDS  STATION  HEARD AT
      cube       heater  false       4        30       oslo     2027-01-07T08:00:20.000Z
      cube       note    "ok\\u0000"  4        10       oslo     2027-01-07T08:00:00.000Z
      cube       volts   7.9         4        10       oslo     2027-01-07T08:00:00.000Z

      """
    expect output_of("latest") == shown
  })
}

test "a null hides older values in any order, and a late null hides no newer one" with scenarios {
  older = frame(3, 9_000, `"temp":21.5,"volts":null`)
  newer = frame(4, 10, `"temp":null,"volts":7.9`)
  uploads: List<Text> = each([older, newer], [newer, older], [older + newer], [newer + older])
  with_tool(() => {
    for input in uploads { expect send(input).exit_code == 0 }
    expect rows() == ["cube volts 7.9 4 10 oslo 2027-01-07T08:00:00.000Z"]

    expect output_of("withdraw --satellite cube --reboots 4")
      == "confirmed withdrawal, 2 points changed\n"
    expect rows() == ["cube temp 21.5 3 9000 oslo 2027-01-07T08:00:00.000Z"]
  })
}
