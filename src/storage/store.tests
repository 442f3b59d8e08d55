import error
import file_details
import system { FakeDisk }
import ./archive { Extent }
import ./fixtures { unpack_older_store }
import ./generations
import ./helpers { Loss, batch, lose, second_six, store_files, table_of }
import ./log_files { log_file, log_name }
import ./queries { load }

with Fs, Disk, FileInfo, FileControl = FakeDisk.new()

test "what's saved is loaded, and only news is counted" {
  expect save("store", batch(5, "volts", "7.9")).updated == 1
  expect save("store", batch(5, "volts", "7.9")).updated == 0
  expect save("store", batch(4, "volts", "6.1")).updated == 0
  expect load("store").readings == table_of(5, "volts", "7.9").readings

  expect save("store", batch(6, "volts", "8.0")).updated == 1
  expect load("store").readings == table_of(6, "volts", "8.0").readings
}

test "every frame is kept, even if it's late or a duplicate, and as privately as the log" {
  for seconds in [5, 5, 4] { _ = save("store", batch(seconds, "volts", "7.{seconds}")) }
  kept = io.read("store/telemetry.frames").utf8_lossy()
  expect kept.count("7.5") == 2 and kept.count("7.4") == 1
  expect file_details.metadata("store/telemetry.frames", follow: true)?.mode == 0o600
}

test "an upload doesn't cover up the loss of kept frames" {
  _ = save("store", batch(5, "volts", "7.9"))
  lose("store/telemetry.frames", each(Loss.end, Loss.contents, Loss.file))
  expect save("store", batch(6, "volts", "8.0")) fails error.Error { cause: :damaged, .. }
  expect load("store").readings == table_of(5, "volts", "7.9").readings
}

test "a store that the first version made is still read, and added to" {
  unpack_older_store("store")
  expect save("store", batch(5, "amps", "0.2")).updated == 1

  rows = load("store").readings.map(
    (
      id,
      kept,
    ) => "{id.satellite} {id.point} {kept.value else "-"} {kept.time.reboots} {kept.time.seconds} {kept.station} {kept.heard_at}"
  )
  expect rows.sorted() == [
    "cube amps 0.2 1 5 oslo 1970-01-01T00:00:00.000Z",
    "cube heater true 3 9000 perth 2027-01-07T06:30:00.000Z",
    `cube mode "safe" 4 10 oslo 2027-01-07T08:00:00.000Z`,
    "cube volts 7.90 4 10 oslo 2027-01-07T08:00:00.000Z",
  ]
}

test "an older store's values are kept as frames, once, with the permissions of its log" {
  unpack_older_store("store")
  file_details.chmod(log_file("store", 0), 0o660)
  for seconds in [11, 12] { _ = save("store", batch(seconds, "volts", "6.1")) }

  kept = io.read("store/telemetry.frames").utf8_lossy()
  expect ["7.90", "safe", "heater"].all(text => kept.count(text) == 1)
  expect file_details.metadata("store/telemetry.frames", follow: true)?.mode == 0o660
}

test "a store's file may be a link to elsewhere in the store" {
  _ = save("store", batch(5, "volts", "7.9"))
  moved: Path = if each(false, true) { "store/telemetry.0" } else { "store/telemetry.frames" }
  io.rename(moved, "store/moved")
  file_details.make_symlink("moved", moved)

  expect save("store", batch(6, "volts", "8.0")).updated == 1
  expect withdraw("store", second_six) == 1
  expect load("store").readings == table_of(5, "volts", "7.9").readings
}

test "every record of a long log is replayed" {
  var expected = Latest.new(), log = wal.open_blocking("store", log_name, _ => true)
  for number in 0..2_000 {
    upload = table_of(1, "point {number}", "7.9")
    log.append(records.encode_upload(upload, Extent {}))
    expected.merge(upload)
  }

  wal.ended(log)
  expect load("store").readings == expected.readings

  // This finds no news, and makes a checkpoint of what it replayed.
  expect save("store", batch(1, "point 7", "7.9"), checkpoint_bytes: 1).updated == 0
  expect load("store").readings == expected.readings
}

test "checkpoints keep the log small, and keep points that haven't changed since" {
  var expected = table_of(0, "mode", "1")
  _ = save("store", batch(0, "mode", "1"))
  for seconds in 1..=100 {
    _ = save("store", batch(seconds, "volts", "7.9"), checkpoint_bytes: 500)
  }

  expected.merge(table_of(100, "volts", "7.9"))
  expect load("store").readings == expected.readings

  // Between checkpoints, the log sets room aside by filling its last page with zeros.
  expect store_files().values().sum(contents => contents.trim_chars("\0").size) < 2_000
}

test "a null that isn't counted is still saved, and outlasts a checkpoint" {
  expect save("store", batch(6, "volts", none), checkpoint_bytes: 1).updated == 0
  expect [0, 1].any(number => generations.of_log_file(log_file("store", number)) > 1)
  expect save("store", batch(5, "volts", "7.9")).updated == 0
  expect load("store").readings == table_of(6, "volts", none).readings
}

test "a withdrawal brings back a frame that was late, and outlasts a checkpoint" {
  _ = save("store", batch(6, "volts", "0.0"))
  _ = save("store", batch(5, "volts", "7.9"), checkpoint_bytes: 1)
  expect withdraw("store", second_six) == 1
  expect withdraw("store", second_six) == 0

  for _ in 0..10 {
    expect save("store", batch(6, "amps", "0.0"), checkpoint_bytes: 1)
      == Counts { updated: 0, withdrawn: 1 }
    expect load("store").readings == table_of(5, "volts", "7.9").readings
  }
}

test "each value of an older store is withdrawn by itself, and nothing older is behind it" {
  unpack_older_store("store")
  if each(false, true) { _ = save("store", batch(5, "amps", "0.2")) }
  before = load("store").readings

  expect withdraw("store", Withdrawal { station: "lima" }) == 0
  expect load("store").readings == before
  expect withdraw("store", Withdrawal { satellite: "cube", reboots: 4 }) == 2
  expect load("store").readings.keys().map(id => id.point).filter(point => point != "amps")
    == ["heater"]
  expect restore("store", Withdrawal { satellite: "cube", reboots: 4 }) == 2
  expect load("store").readings == before
}

test "a withdrawal or a restore that needs lost or damaged frames changes no file" {
  _ = save("store", batch(5, "volts", "7.9"))
  _ = save("store", batch(6, "volts", "0.0"))
  in_force = Withdrawal { satellite: "cube" }
  _ = withdraw("store", in_force)
  match each(Loss.all) {
    :nothing => Fs.write_file(
      "store/telemetry.frames",
      io.read("store/telemetry.frames").replace("7.9", "7.8"),
    )
    loss => lose("store/telemetry.frames", loss)
  }

  files = copy Fs.files
  expect withdraw("store", second_six) fails error.Error { cause: :damaged, .. }
  expect restore("store", in_force) fails error.Error { cause: :damaged, .. }
  expect Fs.files == files

  // These need no frames.
  expect withdraw("store", in_force) == 0 and restore("store", second_six) is none
}

test "a refused withdrawal or restore doesn't cut off kept frames that damage has made longer" {
  _ = save("store", batch(5, "volts", "7.9"))
  in_force = Withdrawal { satellite: "cube" }
  _ = withdraw("store", in_force)
  Fs.write_file("store/telemetry.frames", concat(["?", io.read("store/telemetry.frames")]))

  files = copy Fs.files
  expect withdraw("store", second_six) fails error.Error { cause: :damaged, .. }
  expect restore("store", in_force) fails error.Error { cause: :damaged, .. }
  expect Fs.files == files
}

test "a withdrawal or a restore makes nothing where there's no store" {
  expect withdraw("store", second_six) fails _
  expect restore("store", second_six) fails _
  expect not io.exists("store")

  io.make_folders("store")
  expect withdraw("store", second_six) fails error.Error { cause: :missing, .. }
  expect restore("store", second_six) fails error.Error { cause: :missing, .. }
  expect io.list_names("store").is_empty()
}
