import error
import file_details
import system { FakeDisk }
import tasks
import ordering/latest { Frame, PointId }
import ordering/readings { Count, Name, OnboardTime }
import server/scenarios {
  check_all_or_nothing, check_concurrent, main_host, power_loss, run_command,
}
import ./archive { Extent }
import ./fixtures { on_host, unpack_older_store }
import ./generations
import ./log_files { log_file, log_name, note_file }
import ./queries { load }

fn frame(seconds: Count, point: Name, value: Text?) -> Frame {
  Frame {
    satellite: "cube",
    time: OnboardTime { reboots: 1, seconds },
    station: "oslo",
    heard_at: Moment.epoch(),
    values: Map.of_pairs([(point, value)]),
  }
}

fn batch(seconds: Count, point: Name, value: Text?) -> Batch {
  var frames = Batch.new()
  frames.add(frame(seconds, point, value))
  frames
}

fn table_of(seconds: Count, point: Name, value: Text?) -> Latest {
  var table = Latest.new()
  table.apply(frame(seconds, point, value))
  table
}

// Makes a store whose log is in the file with this number. A checkpoint moves it from 0 to 1.
fn make_store_in_file(number: Int) {
  _ = save("store", batch(1, "mode", "1"))
  if number == 1 {
    var saved = State.new()
    var log = wal.open_blocking("store", log_name, record => records.replay(edit saved, record))
    log.set_checkpoint_size(1)
    log.checkpoint_if_due(put => put(records.encode_snapshot(saved)))
    wal.ended(log)
  }

  expect io.read(log_file("store", number)).contains("mode")
  expect not io.read(log_file("store", 1 - number)).contains("mode")
}

test "what's saved is loaded, and only news is counted"
    with Fs, Disk, FileInfo, FileControl = FakeDisk.new() {
  expect save("store", batch(5, "volts", "7.9")).updated == 1
  expect save("store", batch(5, "volts", "7.9")).updated == 0
  expect save("store", batch(4, "volts", "6.1")).updated == 0
  expect load("store").readings == table_of(5, "volts", "7.9").readings

  expect save("store", batch(6, "volts", "8.0")).updated == 1
  expect load("store").readings == table_of(6, "volts", "8.0").readings
}

test "every frame is kept, even if it's late or a duplicate, and as privately as the log"
    with Fs, Disk, FileInfo, FileControl = FakeDisk.new() {
  for seconds in [5, 5, 4] { _ = save("store", batch(seconds, "volts", "7.{seconds}")) }
  kept = io.read("store/telemetry.frames").utf8_lossy()
  expect kept.count("7.5") == 2 and kept.count("7.4") == 1
  expect file_details.metadata("store/telemetry.frames", follow: true)?.mode == 0o600
}

test "an upload doesn't cover up the loss of kept frames"
    with Fs, Disk, FileInfo, FileControl = FakeDisk.new() {
  _ = save("store", batch(5, "volts", "7.9"))
  lose("store/telemetry.frames", each(Loss.end, Loss.contents, Loss.file))
  expect save("store", batch(6, "volts", "8.0")) fails error.Error { cause: :damaged, .. }
  expect load("store").readings == table_of(5, "volts", "7.9").readings
}

test "a store that the first version made is still read, and added to"
    with Fs, Disk, FileInfo, FileControl = FakeDisk.new() {
  unpack_older_store("store")
  expect save("store", batch(5, "amps", "0.2")).updated == 1

  rows = load("store").readings.map(
    (
      id,
      kept,
    ) => "{id.satellite} {id.point} {kept.value else "-"} {kept.time.reboots} {kept.time.seconds} {kept.station} {kept.heard_at}"
  )
  expect rows.sorted() == [
    "cube amps 0.2 1 5 oslo 1970-01-01T00:00:00.000Z",
    "cube heater true 3 9000 perth 2027-01-07T06:30:00.000Z",
    `cube mode "safe" 4 10 oslo 2027-01-07T08:00:00.000Z`,
    "cube volts 7.90 4 10 oslo 2027-01-07T08:00:00.000Z",
  ]
}

test "an older store's values are kept as frames, once, with the permissions of its log"
    with Fs, Disk, FileInfo, FileControl = FakeDisk.new() {
  unpack_older_store("store")
  file_details.chmod(log_file("store", 0), 0o660)
  for seconds in [11, 12] { _ = save("store", batch(seconds, "volts", "6.1")) }

  kept = io.read("store/telemetry.frames").utf8_lossy()
  expect ["7.90", "safe", "heater"].all(text => kept.count(text) == 1)
  expect file_details.metadata("store/telemetry.frames", follow: true)?.mode == 0o660
}

test "a query only needs permission to read" with Fs, Disk, FileInfo, FileControl = FakeDisk.new() {
  _ = save("store", batch(5, "volts", "7.9"))
  for name in io.list_names("store") { file_details.chmod("store/{name}", 0o400) }
  file_details.chmod("store", 0o500)

  expect load("store").readings == table_of(5, "volts", "7.9").readings
  expect save("store", batch(6, "volts", "8.0")) fails _

  // Nor does it take permission to write to give way to an upload.
  file_details.chmod("store/gate", 0o500)
  _waiting_upload = io.lock("store/gate/")
  started = Clock.monotonic()
  (is_answered, _) = tasks.race(
    () => {
      _ = load("store") catch _ { return false }
      true
    },
    () => tasks.sleep(1s),
  )
  expect not is_answered and Clock.monotonic() - started >= 1s
}

test "a query doesn't need permission to read the note"
    with Fs, Disk, FileInfo, FileControl = FakeDisk.new() {
  _ = save("store", batch(5, "volts", "7.9"))
  file_details.chmod(note_file("store"), 0)
  expect load("store").readings == table_of(5, "volts", "7.9").readings
}

test "a store with no gate is read, and the next upload gives it one"
    with Fs, Disk, FileInfo, FileControl = FakeDisk.new() {
  _ = save("store", batch(5, "volts", "7.9"))
  io.remove("store/gate")
  expect load("store").readings == table_of(5, "volts", "7.9").readings
  expect not io.exists("store/gate")

  expect save("store", batch(6, "volts", "8.0")).updated == 1
  expect io.exists("store/gate")
}

test "a store's file may be a link to elsewhere in the store"
    with Fs, Disk, FileInfo, FileControl = FakeDisk.new() {
  _ = save("store", batch(5, "volts", "7.9"))
  moved: Path = if each(false, true) { "store/telemetry.0" } else { "store/telemetry.frames" }
  io.rename(moved, "store/moved")
  file_details.make_symlink("moved", moved)

  expect save("store", batch(6, "volts", "8.0")).updated == 1
  expect withdraw("store", second_six) == 1
  expect load("store").readings == table_of(5, "volts", "7.9").readings
}

test "damage to a confirmed upload is reported, even if it was the last"
    with Fs, Disk, FileInfo, FileControl = FakeDisk.new() {
  _ = save("store", batch(5, "volts", "7.9"))
  _ = save("store", batch(6, "volts", "8.125"))
  for name, edit contents in Fs.files { contents = contents.replace("8.125", "8.126") }
  expect load("store") fails error.Error { cause: :damaged, .. }
  expect save("store", batch(7, "volts", "7.7")) fails error.Error { cause: :damaged, .. }
}

// The log's checksums pass such a record, as they would one that a later version wrote.
test "a record that can't be read is reported, and isn't skipped"
    with Fs, Disk, FileInfo, FileControl = FakeDisk.new() {
  _ = save("store", batch(5, "volts", "7.9"))
  whole = records.encode_upload(table_of(6, "volts", "8.0"), Extent {})
  var log = wal.open_blocking("store", log_name, _ => true)
  log.append(each(concat(["not a record"]), copy whole[..whole.size - 1], concat([whole, "?"])))
  wal.ended(log)

  expect load("store") fails error.Error { cause: :damaged, .. }
  expect save("store", batch(7, "volts", "7.7")) fails error.Error { cause: :damaged, .. }
}

test "a store that has lost a file of its log isn't taken for an empty one"
    with Fs, Disk, FileInfo, FileControl = FakeDisk.new() {
  number = each(0, 1)
  make_store_in_file(number)
  io.remove(log_file("store", number))
  expect load("store") fails error.Error(_)
  expect save("store", batch(7, "volts", "7.7")) fails error.Error { cause: :damaged, .. }
}

type Loss = nothing | end | contents | file

fn lose(path: Path, loss: Loss) {
  contents = io.read(path)
  match loss {
    :nothing => {}
    :end => io.save(path, contents[..contents.find_bytes("volts") else contents.size / 2])
    :contents => io.save(path, "")
    :file => io.remove(path)
  }
}

test "whatever a store's files lose, it's refused or has all that was confirmed"
    with Fs, Disk, FileInfo, FileControl = FakeDisk.new() {
  losses = [each(Loss.all), each(Loss.all)]
  note_loss = each(Loss.all)
  in_use = each(0, 1)
  make_store_in_file(in_use)
  _ = save("store", batch(5, "volts", "7.9"))
  confirmed = load("store").readings
  for number, loss in losses { lose(log_file("store", number), loss) }
  lose("store/telemetry.end", note_loss)

  // Without the note of its length, a log that has only lost its end looks as it does after a
  // crash.
  if losses[in_use] is :end and not losses.has(:file) and note_loss is not :nothing { return }

  // It's tried twice, since an upload that's refused mustn't cover up the loss.
  for _ in 0..2 {
    expect (load("store").readings catch _ { confirmed }) == confirmed
    _ = save("store", batch(4, "volts", "6.1")) catch _ { continue }
    expect load("store").readings == confirmed
  }
}

fn store_files() -> Map<Text, List<u8>> {
  Map.of(["0", "1", "end"], suffix => (Text(suffix), io.read("store/telemetry.{suffix}")))
}

// Each command has to refuse the store as damaged, and leave its files as they are.
fn expect_refused() {
  files = store_files()
  expect load("store") fails error.Error { cause: :damaged, .. }
  expect save("store", batch(4, "volts", "6.1")) fails error.Error { cause: :damaged, .. }
  expect withdraw("store", second_six) fails error.Error { cause: :damaged, .. }
  expect restore("store", second_six) fails error.Error { cause: :damaged, .. }
  expect store_files() == files
}

test "a log that's cut anywhere before the end that was noted is refused"
    with Fs, Disk, FileInfo, FileControl = FakeDisk.new() {
  set_time_limit(120s)
  in_use = each(0, 1)
  idle_size = each(0..=64)
  make_store_in_file(in_use)
  _ = save("store", batch(5, "volts", "7.9"))
  whole = io.read(log_file("store", in_use))
  idle = io.read(log_file("store", 1 - in_use))
  Fs.write_file("store/telemetry.{1 - in_use}", idle.first_items(idle_size))

  last_value = whole.find_bytes("7.9") else panic("it was saved")
  for size in 0..=last_value {
    Fs.write_file("store/telemetry.{in_use}", whole[..size])
    expect_refused()
  }
}

// A copy that's made while uploads go on can get this, since it takes telemetry.end last.
test "a log from before a checkpoint is refused with a note from after it"
    with Fs, Disk, FileInfo, FileControl = FakeDisk.new() {
  _ = save("store", batch(1, "volts", "7.7"))
  earlier = store_files()
  _ = save("store", batch(5, "volts", "7.8"), checkpoint_bytes: 1)
  _ = save("store", batch(6, "volts", "7.9"))
  for suffix in ["0", "1"] { Fs.write_file("store/telemetry.{suffix}", earlier[suffix]) }
  expect_refused()
}

data Snapshot { files: Map<Text, List<u8>>, stored: Latest }

// Returns the store as it was at first and after each upload. Every other one makes a checkpoint.
fn make_history(in_use: Int) -> List<Snapshot> {
  make_store_in_file(in_use)
  var history: List<Snapshot> = [Snapshot { files: store_files(), stored: load("store") }]
  for seconds in 5..15 {
    // A checkpoint isn't due until the log has doubled, so the values get longer.
    value = if seconds % 2 == 0 { "7".repeat(8 << seconds) } else { "7.9" }
    _ = save("store", batch(seconds, "volts", value), if seconds % 2 == 0 { 1 } else { 4 << 20 })
    history.push(Snapshot { files: store_files(), stored: load("store") })
  }

  history
}

test "with a note from any other time, a log is refused just if it's behind the note"
    with Fs, Disk, FileInfo, FileControl = FakeDisk.new() {
  history = make_history(each(0, 1))
  for log_time, log in history {
    for other in history {
      note = other.files["end"]
      for suffix, contents in log.files { Fs.write_file("store/telemetry.{suffix}", contents) }
      Fs.write_file("store/telemetry.end", note)

      // An upload that ends with a checkpoint leaves the note as it was.
      noted_time = history.find_where(past => past.files["end"] == note) else panic("it's there")
      if log_time < noted_time {
        expect_refused()
      } else {
        expect load("store").readings == log.stored.readings
      }
    }
  }
}

test "a note that's garbled, as by a power loss, doesn't make a whole log look damaged"
    with Fs, Disk, FileInfo, FileControl = FakeDisk.new() {
  make_store_in_file(each(0, 1))
  _ = save("store", batch(5, "volts", "7.9"))
  confirmed = load("store").readings
  note = io.read("store/telemetry.end")
  for at in 0..note.size {
    for rest in [concat([]), concat(["9", note[at + 1..]]), concat(["\0", note[at + 1..]])] {
      Fs.write_file("store/telemetry.end", concat([note[..at], rest]))
      expect load("store").readings == confirmed
    }
  }
}

test "every record of a long log is replayed"
    with Fs, Disk, FileInfo, FileControl = FakeDisk.new() {
  var expected = Latest.new(), log = wal.open_blocking("store", log_name, _ => true)
  for number in 0..2_000 {
    upload = table_of(1, "point {number}", "7.9")
    log.append(records.encode_upload(upload, Extent {}))
    expected.merge(upload)
  }

  wal.ended(log)
  expect load("store").readings == expected.readings

  // This finds no news, and makes a checkpoint of what it replayed.
  expect save("store", batch(1, "point 7", "7.9"), checkpoint_bytes: 1).updated == 0
  expect load("store").readings == expected.readings
}

test "checkpoints keep the log small, and keep points that haven't changed since"
    with Fs, Disk, FileInfo, FileControl = FakeDisk.new() {
  var expected = table_of(0, "mode", "1")
  _ = save("store", batch(0, "mode", "1"))
  for seconds in 1..=100 {
    _ = save("store", batch(seconds, "volts", "7.9"), checkpoint_bytes: 500)
  }

  expected.merge(table_of(100, "volts", "7.9"))
  expect load("store").readings == expected.readings

  // Between checkpoints, the log sets room aside by filling its last page with zeros.
  expect store_files().values().sum(contents => contents.trim_chars("\0").size) < 2_000
}

test "a null that isn't counted is still saved, and outlasts a checkpoint"
    with Fs, Disk, FileInfo, FileControl = FakeDisk.new() {
  expect save("store", batch(6, "volts", none), checkpoint_bytes: 1).updated == 0
  expect [0, 1].any(number => generations.of_log_file(log_file("store", number)) > 1)
  expect save("store", batch(5, "volts", "7.9")).updated == 0
  expect load("store").readings == table_of(6, "volts", none).readings
}

const second_six = Withdrawal { satellite: "cube", reboots: 1, seconds: 6 }

test "a withdrawal brings back a frame that was late, and outlasts a checkpoint"
    with Fs, Disk, FileInfo, FileControl = FakeDisk.new() {
  _ = save("store", batch(6, "volts", "0.0"))
  _ = save("store", batch(5, "volts", "7.9"), checkpoint_bytes: 1)
  expect withdraw("store", second_six) == 1
  expect withdraw("store", second_six) == 0

  for _ in 0..10 {
    expect save("store", batch(6, "amps", "0.0"), checkpoint_bytes: 1)
      == Counts { updated: 0, withdrawn: 1 }
    expect load("store").readings == table_of(5, "volts", "7.9").readings
  }
}

test "each value of an older store is withdrawn by itself, and nothing older is behind it"
    with Fs, Disk, FileInfo, FileControl = FakeDisk.new() {
  unpack_older_store("store")
  if each(false, true) { _ = save("store", batch(5, "amps", "0.2")) }
  before = load("store").readings

  expect withdraw("store", Withdrawal { station: "lima" }) == 0
  expect load("store").readings == before
  expect withdraw("store", Withdrawal { satellite: "cube", reboots: 4 }) == 2
  expect load("store").readings.keys().map(id => id.point).filter(point => point != "amps")
    == ["heater"]
  expect restore("store", Withdrawal { satellite: "cube", reboots: 4 }) == 2
  expect load("store").readings == before
}

test "a withdrawal or a restore that needs lost or damaged frames changes no file"
    with Fs, Disk, FileInfo, FileControl = FakeDisk.new() {
  _ = save("store", batch(5, "volts", "7.9"))
  _ = save("store", batch(6, "volts", "0.0"))
  in_force = Withdrawal { satellite: "cube" }
  _ = withdraw("store", in_force)
  match each(Loss.all) {
    :nothing => Fs.write_file(
      "store/telemetry.frames",
      io.read("store/telemetry.frames").replace("7.9", "7.8"),
    )
    loss => lose("store/telemetry.frames", loss)
  }

  files = copy Fs.files
  expect withdraw("store", second_six) fails error.Error { cause: :damaged, .. }
  expect restore("store", in_force) fails error.Error { cause: :damaged, .. }
  expect Fs.files == files

  // These need no frames.
  expect withdraw("store", in_force) == 0 and restore("store", second_six) is none
}

test "nor does it cut off the end of frames that damage has made longer"
    with Fs, Disk, FileInfo, FileControl = FakeDisk.new() {
  _ = save("store", batch(5, "volts", "7.9"))
  in_force = Withdrawal { satellite: "cube" }
  _ = withdraw("store", in_force)
  Fs.write_file("store/telemetry.frames", concat(["?", io.read("store/telemetry.frames")]))

  files = copy Fs.files
  expect withdraw("store", second_six) fails error.Error { cause: :damaged, .. }
  expect restore("store", in_force) fails error.Error { cause: :damaged, .. }
  expect Fs.files == files
}

test "a withdrawal or a restore makes nothing where there's no store"
    with Fs, Disk, FileInfo, FileControl = FakeDisk.new() {
  expect withdraw("store", second_six) fails _
  expect restore("store", second_six) fails _
  expect not io.exists("store")

  io.make_folders("store")
  expect withdraw("store", second_six) fails error.Error { cause: :missing, .. }
  expect restore("store", second_six) fails error.Error { cause: :missing, .. }
  expect io.list_names("store").is_empty()
}

// Each makes the table far larger, with frames from second six.
type Bulk = many_points | many_uploads | long_value

fn Bulk.upload(self) {
  if self is :long_value {
    _ = save("store", batch(6, "volts", "7".repeat(1_200_000)))
    return
  }

  uploads = if self is :many_uploads { 10 } else { 1 }
  for upload in 0..uploads {
    var frames = Batch.new()
    for number in 0..5_000 / uploads { frames.add(frame(6, "p{upload} {number}", "1")) }
    _ = save("store", frames)
  }
}

// Every command replays the newer file. This leaves out the zeros that the log sets aside.
fn log_bytes() -> Size {
  numbers = [0, 1].map(number => generations.of_log_file(log_file("store", number)))
  io.read(log_file("store", if numbers[1] > numbers[0] { 1 } else { 0 })).trim_chars("\0").size
}

const second_seven = Withdrawal { satellite: "cube", reboots: 1, seconds: 7 }

type Shrink = withdrawal | newer_value | newer_null | restored_null

test "however the table shrinks, the log that every command reads shrinks with it"
    with Fs, Disk, FileInfo, FileControl = FakeDisk.new() {
  // Only a withdrawal takes points out of the table.
  bulk = each(Bulk.all)
  shrink = if bulk is :long_value { each(Shrink.all) } else { Shrink.withdrawal }
  _ = save("store", batch(5, "volts", "7.9"))
  _ = withdraw("store", second_seven)
  _ = save("store", batch(7, "volts", none))
  bulk.upload()
  match shrink {
    :withdrawal => _ = withdraw("store", second_six)
    :newer_value => _ = save("store", batch(8, "volts", "8.0"))
    :newer_null => _ = save("store", batch(8, "volts", none))
    :restored_null => _ = restore("store", second_seven)
  }

  expect load("store").readings.size == 1 and log_bytes() < 1_000
  expect store_files().values().sum(contents => contents.trim_chars("\0").size) < 1_000
}

test "a large table that hasn't shrunk isn't written again"
    with Fs, Disk, FileInfo, FileControl = FakeDisk.new() {
  each(Bulk.all).upload()
  _ = save("store", batch(5, "amps", "0.2"))
  _ = withdraw("store", second_seven)
  _ = restore("store", second_seven)
  expect [0, 1].all(number => generations.of_log_file(log_file("store", number)) == 1)
}

fn withdrawing_tool() -> u8 {
  _ = withdraw("store", second_six) catch e { return io.report(1, "{e}") }
  0
}

test "whatever cuts off a flood's withdrawal, the log is small once that's run again"
    with scenarios {
  set_time_limit(120s)
  scenarios.run(withdrawing_tool, autostart: false, () => {
    _ = on_host(() => save("store", batch(5, "volts", "7.9")))
    on_host(() => Bulk.long_value.upload())

    simulate(() => _ = run_command(""))
    expect run_command("").exit_code == 0
    power_loss()
    (stored, size) = on_host(() => (load("store"), log_bytes()))
    expect stored.readings == table_of(5, "volts", "7.9").readings and size < 1_000
  })
}

// With no arguments, this prints the store. With a point's name, it saves a reading that's long
// enough to make a checkpoint due in a small store.
fn checkpointing_tool() -> u8 {
  {
    if Env.args().first() is some(point) {
      _ = save("store", batch(1, "{point}", "1".repeat(1_000)), checkpoint_bytes: 1)
    } else {
      Console.print("{load("store").readings.keys().map(id => id.point).sorted()}")
    }
  } catch e {
    return io.report(1, "{e}")
  }

  0
}

// A checkpoint isn't due until the log has grown by the size of the last one, so a test of
// checkpoints has to start small.
fn start_small_store(in_file: Int) { on_host(() => make_store_in_file(in_file)) }

test "the tool for these tests does make a checkpoint" with scenarios {
  scenarios.run(checkpointing_tool, autostart: false, () => {
    start_small_store(each(0, 1))
    expect run_command("volts").stderr.contains("the log was rewritten")
  })
}

test "whatever fails during a checkpoint, nothing that was confirmed is lost" with scenarios {
  scenarios.run(checkpointing_tool, autostart: false, () => {
    start_small_store(in_file: each(0, 1))

    // Which of the log's files holds the table depends on whether the checkpoint was finished.
    check_all_or_nothing("volts", reads: [""], ignored_files: [
      "store/telemetry.0", "store/telemetry.1", "store/telemetry.end",
    ])
  })
}

test "what a query has shown survives a power loss, whichever file the log is in" with scenarios {
  number = each(0, 1)
  scenarios.run(checkpointing_tool, autostart: false, () => {
    start_small_store(in_file: number)
    simulate(() => _ = run_command("volts"))
    shown = run_command("")
    expect shown.exit_code == 0
    power_loss()
    expect run_command("") == shown
  })
}

// Some of these uploads end with a checkpoint, and one writes a note after that.
test "whatever fails in a run of uploads, the store isn't then taken for a bad copy"
    with scenarios {
  set_time_limit(120s)
  scenarios.run(checkpointing_tool, autostart: false, () => {
    simulate(() => for point in ["mode", "volts", "amps"] { _ = run_command(point) })
    power_loss()
    expect run_command("spin").exit_code == 0
    expect run_command("").stdout.contains("spin")
  })
}

test "a checkpoint doesn't disturb a query or another upload" with scenarios {
  set_time_limit(120s)
  (first, second) = each(("volts", ""), ("", "volts"), ("volts", "amps"))
  scenarios.run(checkpointing_tool, autostart: false, () => {
    start_small_store(in_file: each(0, 1))
    check_concurrent(first, second, reads: [""])
  })
}
