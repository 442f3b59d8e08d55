import system { FakeDisk }
import ordering/latest { Frame, PointId }
import ordering/readings { Count, Name, OnboardTime }
import server/scenarios { check_all_or_nothing, check_concurrent, run_command }

fn batch(seconds: Count, point: Name, value: Str) -> Latest {
  var table = Latest.new()
  table.apply(Frame {
    satellite: "cube",
    time: OnboardTime { reboots: 1, seconds },
    station: "oslo",
    heard_at: Moment.epoch(),
    values: Map.of_pairs([(point, Text(value))]),
  })

  table
}

// Each checkpoint moves the log to the other of its two files.
fn file_in_use(files: Map<Text, List<u8>>) -> Text {
  if files["store/telemetry.0"].contains("cube") { "telemetry.0" } else { "telemetry.1" }
}

test "what's saved is loaded, and only news is saved"
    with Fs, Disk, FileInfo, FileControl = FakeDisk.new() {
  expect save("store", batch(5, "volts", "7.9")) == 1
  expect save("store", batch(5, "volts", "7.9")) == 0
  expect save("store", batch(4, "volts", "6.1")) == 0
  expect load("store").readings == batch(5, "volts", "7.9").readings

  expect save("store", batch(6, "volts", "8.0")) == 1
  expect load("store").readings == batch(6, "volts", "8.0").readings
}

test "a store with no gate is read, and the next upload gives it one"
    with Fs, Disk, FileInfo, FileControl = FakeDisk.new() {
  _ = save("store", batch(5, "volts", "7.9"))
  io.remove("store/gate")
  expect load("store").readings == batch(5, "volts", "7.9").readings
  expect not io.exists("store/gate")

  expect save("store", batch(6, "volts", "8.0")) == 1
  expect io.exists("store/gate")
}

test "damage to a confirmed upload is reported, even if it was the last"
    with Fs, Disk, FileInfo, FileControl = FakeDisk.new() {
  _ = save("store", batch(5, "volts", "7.9"))
  _ = save("store", batch(6, "volts", "8.125"))
  for name, edit contents in Fs.files { contents = contents.replace("8.125", "8.126") }
  expect load("store") fails error.Error { cause: :damaged, .. }
  expect save("store", batch(7, "volts", "7.7")) fails error.Error { cause: :damaged, .. }
}

// The log's checksums pass such a record, as they would one that a later version wrote.
test "a record that can't be read is reported, and isn't skipped"
    with Fs, Disk, FileInfo, FileControl = FakeDisk.new() {
  _ = save("store", batch(5, "volts", "7.9"))
  whole = records.encode(batch(6, "volts", "8.0"))
  var log = wal.open_blocking("store", log_name, _ => true)
  log.append(each(concat(["not a record"]), copy whole[..whole.size - 1], concat([whole, "?"])))
  wal.ended(log)

  expect load("store") fails error.Error { cause: :damaged, .. }
  expect save("store", batch(7, "volts", "7.7")) fails error.Error { cause: :damaged, .. }
}

test "a store that has lost a file of its log isn't taken for an empty one"
    with Fs, Disk, FileInfo, FileControl = FakeDisk.new() {
  _ = save("store", batch(5, "volts", "1".repeat(1_000)), checkpoint_bytes: each(1, 1_000_000))
  io.remove("store/{file_in_use(Fs.files)}")
  expect load("store") fails error.Error(_)
  expect save("store", batch(7, "volts", "7.7")) fails error.Error { cause: :damaged, .. }
}

test "checkpoints keep the log small, and keep points that haven't changed since"
    with Fs, Disk, FileInfo, FileControl = FakeDisk.new() {
  var expected = batch(0, "mode", "1")
  _ = save("store", expected)
  for seconds in 1..=100 {
    _ = save("store", batch(seconds, "volts", "7.9"), checkpoint_bytes: 500)
  }

  expected.merge(batch(100, "volts", "7.9"))
  expect load("store").readings == expected.readings
  expect Fs.files.values().sum(contents => contents.size) < 2_000
}

// With no arguments, this prints the store. With a point's name, it saves a reading that's long
// enough to make a checkpoint due.
fn checkpointing_tool() -> u8 {
  {
    if Env.args().first() is some(point) {
      _ = save("store", batch(1, "{point}", "1".repeat(1_000)), checkpoint_bytes: 1)
    } else {
      Console.print("{load("store").readings.keys().map(id => id.point).sorted()}")
    }
  } catch e {
    return io.report(1, "{e}")
  }

  0
}

test "whatever fails during a checkpoint, nothing that was confirmed is lost" with scenarios {
  scenarios.run(checkpointing_tool, autostart: false, () => {
    expect run_command("mode").exit_code == 0

    // Which of the log's files holds the table depends on whether the checkpoint was finished.
    check_all_or_nothing("volts", reads: [""], ignored_files: [
      "store/telemetry.0", "store/telemetry.1", "store/telemetry.end",
    ])
  })
}

test "a checkpoint doesn't disturb a query or another upload" with scenarios {
  set_time_limit(120s)
  (first, second) = each(("volts", ""), ("", "volts"), ("volts", "amps"))
  scenarios.run(checkpointing_tool, autostart: false, () => {
    expect run_command("mode").exit_code == 0
    check_concurrent(first, second, reads: [""])
  })
}
