// What the tests in this folder share. Each runs the real main on a simulated machine.
import server/scenarios { CommandResult, run_command, write_file }

// The log says this when an upload makes the store, which gives away a mistyped folder.
pub const new_store_notice =
  "journal: telemetry wasn't in store, so a new empty one was created there\n"

pub fn frame(
  reboots: Int,
  seconds: Int,
  points: Str,
  station: Str = "oslo",
  hour: Int = 8,
  satellite: Str = "cube",
) -> Text {
  clock = `"satellite":"` + satellite + `",` + "\"reboots\":{reboots},\"seconds\":{seconds}"
  heard = "\"station\":\"{station}\",\"heard_at\":\"2027-01-07T{hour.zero_pad(2)}:00:00Z\""
  "\{{clock},{heard},\"points\":\{{points}}}\n"
}

pub fn send(input: Str) -> CommandResult { run_command("-s store upload", input: input) }

// Runs a command that has to succeed, and returns what it printed.
pub fn output_of(command: Str, input: Str = "") -> Text {
  answer = run_command("-s store {command}", input: input)
  expect answer.exit_code == 0 and answer.stderr == ""
  answer.stdout
}

// Runs a query that has to succeed. Returns its rows, with single spaces and no headings.
pub fn rows(arguments: Str = "") -> List<Text> {
  answer = run_command("-s store latest {arguments}")
  expect answer.exit_code == 0 and answer.stderr == ""
  answer.stdout.lines()[1..].map(line => line.words().list().join(" "))
}

// Two passes, each of which has news for the store and for the other.
pub fn write_passes() {
  write_file("first", frame(1, 50, `"volts":7.1,"amps":0.1`) + frame(2, 5, `"mode":"safe"`))
  write_file("second", frame(2, 1, `"volts":7.2,"mode":"boot"`) + frame(1, 9, `"spin":3`))
}

pub table Change | arguments: Str {
  upload         | "-s store upload second"
  withdraw       | "-s store withdraw --satellite cube --reboots 2"
  restore        | "-s store restore --station perth"
}

pub const both_queries: List<Text> = ["-s store latest", "-s store withdrawals"]

// Makes a store in which each `Change` changes some points.
pub fn prepare_changes() {
  write_passes()
  expect run_command("-s store upload first").exit_code == 0
  _ = output_of("withdraw --station perth")
  _ = output_of("upload", frame(1, 60, `"amps":0.3,"mode":"idle"`, "perth"))
}

// Checks that the kept frames give the table that's shown, by hiding them all and bringing them
// back.
pub fn expect_frames_match_table() {
  shown = rows()
  expect run_command("-s store withdraw --satellite cube").exit_code == 0
  expect rows().is_empty()
  expect run_command("-s store restore --satellite cube").exit_code == 0
  expect rows() == shown
}
