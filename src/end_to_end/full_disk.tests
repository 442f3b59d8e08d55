// An upload that fails or is killed gives its room back, and loses no confirmed frame in doing so.
import server/scenarios {
  main_host, power_loss, read_file_bytes, run_command, set_disk_fault, write_file,
}
import storage/fixtures { on_host, unpack_older_store }
import /src/main { with_tool }
import ./helpers { expect_frames_match_table, frame, output_of, prepare_changes, rows, send }

fn set_free_bytes(count: Int) {
  main_host().edit_disk(disk => { disk.free_bytes = count })
}

fn kept_bytes() -> Size { read_file_bytes("store/telemetry.frames")?.size else 0 }

// Frames that take about 100 KB to keep, though their record is small.
fn long_pass() -> Text { frame(4, 30, "\"dump\":{"7".repeat(1_000)}").repeat(100) }

// Each has a withdrawal of perth in force, unless it has no log yet or is too old for that.
type Start = no_store | no_frames | older | ordinary | long_log

fn Start.prepare(self) {
  match self {
    :no_store => {}
    :no_frames => {
      _ = send("")
      _ = output_of("withdraw --station perth")
    }
    :older => on_host(() => unpack_older_store("store"))
    :ordinary => prepare_changes()
    :long_log => {
      prepare_changes()
      for seconds, value in ["7".repeat(100_000), "7"] {
        _ = output_of("upload", frame(1, seconds, "\"dump\":{value}"))
      }
    }
  }

  // Its record is as long as its frames, so the disk may fill during either.
  points = List.filled_by(30, n => "\"p{n}\":{"7".repeat(1_000)}")
  write_file("wide", frame(9, 1, points.join(",")))
}

// The bytes in the store's files, without the zeros that the log sets aside.
fn used_bytes() -> Size {
  ["0", "1", "frames"].sum(
    suffix => read_file_bytes("store/telemetry.{suffix}")?.trim_chars("\0").size else 0
  )
}

fn has_wide_pass() -> Bool { run_command("-s store latest cube p0").exit_code == 0 }

fn has_wide_frame() -> Bool {
  read_file_bytes("store/telemetry.frames") is some(kept) and kept.contains("p0")
}

// Checks that a withdrawal or a restore works, and leaves no room taken by an unsaved upload.
fn expect_room_after(command: Str) {
  was_in_force = run_command("-s store withdrawals").stdout.contains("perth")
  expect run_command("-s store {command}").exit_code
    == if command.starts_with("restore") and not was_in_force { 1 } else { 0 }
  if not has_wide_pass() { expect not has_wide_frame() }
}

const later_commands: List<Text> = [
  "withdraw --station lima",
  "withdraw --station perth",
  "restore --station perth",
]

test "on a full disk an upload isn't confirmed, and queries are still answered" with scenarios {
  with_tool(() => {
    _ = send(frame(1, 1, `"volts":7.0`))
    set_disk_fault(:full)
    refused = send(frame(1, 2, `"volts":7.1`))
    expect refused.exit_code == 3 and refused.stdout == ""
    expect refused.stderr.contains("beacon: the upload isn't confirmed: ")
    expect rows() == ["cube volts 7.0 1 1 oslo 2027-01-07T08:00:00.000Z"]

    set_disk_fault(:ok)
    expect send(frame(1, 2, `"volts":7.1`)).stdout == "confirmed 1 frame, 1 point updated\n"
  })
}

test "an upload that doesn't fit gives its room back, so a withdrawal does fit" with scenarios {
  with_tool(() => {
    for input in [frame(4, 10, `"volts":7.9`), frame(4, 20, `"volts":0`, "perth")] {
      _ = send(input)
    }

    size = kept_bytes()
    set_free_bytes(50_000)
    expect send(long_pass()).exit_code == 3
    expect kept_bytes() == size
    expect output_of("withdraw --station perth") == "confirmed withdrawal, 1 point changed\n"
    expect rows() == ["cube volts 7.9 4 10 oslo 2027-01-07T08:00:00.000Z"]
  })
}

test "a restore works after a store's first upload is killed as it makes its file of frames"
    with scenarios {
  with_tool(() => {
    _ = send("")
    _ = output_of("withdraw --station perth")
    scenarios.remove_file("store/telemetry.frames")
    expect output_of("restore --station perth") == "confirmed restore, 0 points changed\n"
  })
}

test "however little room there is, an upload is confirmed or gives back all that it took"
    with scenarios {
  (start, free_bytes) = (each(Start.all), 5_000 * each(1..=14))
  with_tool(() => {
    start.prepare()
    used = used_bytes()
    set_free_bytes(free_bytes)
    if run_command("-s store upload wide").exit_code == 0 {
      expect has_wide_pass()
    } else {
      expect not has_wide_pass() and used_bytes() < used + 200
      for command in later_commands { expect_room_after(command) }
    }

    set_free_bytes(1_000_000)
    power_loss()
    expect_frames_match_table()
  })
}

test "whatever fails in an upload, a withdrawal or a restore then works and frees its room"
    with scenarios {
  set_time_limit(120s)

  // After a crash the log needs room for a copy of itself, so these have short ones.
  start = each(Start.no_store, :no_frames, :older, :ordinary)
  command = each(later_commands)
  with_tool(() => {
    start.prepare()
    size = kept_bytes()
    simulate(() => _ = run_command("-s store upload wide"))

    // It was cut off before it had made the store.
    answer = run_command("-s store latest")
    if start is :no_store and answer.exit_code == 3 {
      expect answer.stderr.contains("no upload has made") or answer.stderr.contains("no such file")
      return
    }

    // Frames that were left behind may have taken the last of the room.
    if not has_wide_pass() and kept_bytes() > size + 20_000 { set_free_bytes(0) }
    expect_room_after(command)

    set_free_bytes(1_000_000)
    power_loss()
    expect_frames_match_table()
  })
}

test "whatever fails while an upload's room is freed or reused, no confirmed frame is lost"
    with scenarios {
  set_time_limit(120s)

  // The disk fills during the frames, or during their record.
  free_bytes = each(20_000, 45_000)
  with_tool(() => {
    Start.ordinary.prepare()
    confirmed = rows()
    set_free_bytes(free_bytes)
    is_confirmed = simulate(() => {
      _ = run_command("-s store upload wide")
      _ = run_command("-s store withdraw --station lima")
      send(frame(3, 1, `"heater":true`)).exit_code == 0
    })

    set_free_bytes(1_000_000)
    power_loss()
    expect_frames_match_table()
    expect rows("cube amps mode volts") == confirmed
    if is_confirmed { expect rows("cube heater").size == 1 }
  })
}
