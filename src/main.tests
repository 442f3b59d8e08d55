// These try the command line itself. The tests in end_to_end/ try what each command does.
import server/scenarios { CommandResult, run_command, start_command, write_file }
import ./end_to_end/helpers { frame, new_store_notice }

// In `scene`, each `run_command` runs the real main on a simulated machine.
pub fn with_tool(scene: fn()) { scenarios.run(main, autostart: false, scene) }

test "an upload is confirmed, and a query shows each value, who heard it and when" with scenarios {
  with_tool(() => {
    write_file("pass", frame(3, 120, `"volts":7.90,"mode":"safe"`))
    expect run_command(
      "-s store upload pass -",
      input: frame(1, 5, `"heater":true`, "perth", 9, "arc"),
    )
      == CommandResult {
        stdout: "confirmed 2 frames, 3 points updated\n",
        stderr: new_store_notice,
      }

    expected = """
      SATELLITE  POINT   VALUE   REBOOTS  SECONDS  STATION  HEARD AT
      arc        heater  true    1        5        perth    2027-01-07T09:00:00.000Z
      cube       mode    "safe"  3        120      oslo     2027-01-07T08:00:00.000Z
      cube       volts   7.90    3        120      oslo     2027-01-07T08:00:00.000Z

      """
    expect run_command("-s store latest") == CommandResult { stdout: expected }
  })
}

test "a wrong command line is refused" with scenarios {
  with_tool(() => {
    answer = run_command(each("upload", "-s store", "-s store erase"))
    expect answer.exit_code == 2 and answer.stdout == ""
  })
}

test "lost output is reported" with scenarios {
  with_tool(() => {
    process = start_command("-s store upload")
    process.close_output()
    process.close_input()
    expect process.wait_for_exit(1m) == 4
  })
}
