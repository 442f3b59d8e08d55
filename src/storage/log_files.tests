import system { FakeDisk }
import ordering/latest { Latest }
import ./archive { Extent }
import ./helpers { Loss, batch, lose, make_store_in_file, second_six, store_files, table_of }
import ./queries { load }
import ./store { restore, save, withdraw }

with Fs, Disk, FileInfo, FileControl = FakeDisk.new()

// Each command has to refuse the store as damaged, and leave its files as they are.
fn expect_refused() {
  files = store_files()
  expect load("store") fails error.Error { cause: :damaged, .. }
  expect save("store", batch(4, "volts", "6.1")) fails error.Error { cause: :damaged, .. }
  expect withdraw("store", second_six) fails error.Error { cause: :damaged, .. }
  expect restore("store", second_six) fails error.Error { cause: :damaged, .. }
  expect store_files() == files
}

data Snapshot { files: Map<Text, List<u8>>, stored: Latest }

// Returns the store as it was at first and after each upload. Every other one makes a checkpoint.
fn make_history(in_use: Int) -> List<Snapshot> {
  make_store_in_file(in_use)
  var history: List<Snapshot> = [Snapshot { files: store_files(), stored: load("store") }]
  for seconds in 5..15 {
    // A checkpoint isn't due until the log has doubled, so the values get longer.
    value = if seconds % 2 == 0 { "7".repeat(8 << seconds) } else { "7.9" }
    _ = save("store", batch(seconds, "volts", value), if seconds % 2 == 0 { 1 } else { 4 << 20 })
    history.push(Snapshot { files: store_files(), stored: load("store") })
  }

  history
}

test "damage to a confirmed upload is reported, even if it was the last" {
  _ = save("store", batch(5, "volts", "7.9"))
  _ = save("store", batch(6, "volts", "8.125"))
  for name, edit contents in Fs.files { contents = contents.replace("8.125", "8.126") }
  expect load("store") fails error.Error { cause: :damaged, .. }
  expect save("store", batch(7, "volts", "7.7")) fails error.Error { cause: :damaged, .. }
}

// The log's checksums pass such a record, as they would one that a later version wrote.
test "a record that can't be read is reported, and isn't skipped" {
  _ = save("store", batch(5, "volts", "7.9"))
  whole = records.encode_upload(table_of(6, "volts", "8.0"), Extent {})
  var log = wal.open_blocking("store", log_name, _ => true)
  log.append(each(concat(["not a record"]), copy whole[..whole.size - 1], concat([whole, "?"])))
  wal.ended(log)

  expect load("store") fails error.Error { cause: :damaged, .. }
  expect save("store", batch(7, "volts", "7.7")) fails error.Error { cause: :damaged, .. }
}

test "a store that has lost a file of its log isn't taken for an empty one" {
  number = each(0, 1)
  make_store_in_file(number)
  io.remove(log_file("store", number))
  expect load("store") fails error.Error(_)
  expect save("store", batch(7, "volts", "7.7")) fails error.Error { cause: :damaged, .. }
}

test "whatever a store's files lose, it's refused or has all that was confirmed" {
  losses = [each(Loss.all), each(Loss.all)]
  note_loss = each(Loss.all)
  in_use = each(0, 1)
  make_store_in_file(in_use)
  _ = save("store", batch(5, "volts", "7.9"))
  confirmed = load("store").readings
  for number, loss in losses { lose(log_file("store", number), loss) }
  lose("store/telemetry.end", note_loss)

  // Without the note of its length, a log that has only lost its end looks as it does after a
  // crash.
  if losses[in_use] is :end and not losses.has(:file) and note_loss is not :nothing { return }

  // It's tried twice, since an upload that's refused mustn't cover up the loss.
  for _ in 0..2 {
    expect (load("store").readings catch _ { confirmed }) == confirmed
    _ = save("store", batch(4, "volts", "6.1")) catch _ { continue }
    expect load("store").readings == confirmed
  }
}

test "a log that's cut anywhere before the end that was noted is refused" {
  set_time_limit(120s)
  in_use = each(0, 1)
  idle_size = each(0..=64)
  make_store_in_file(in_use)
  _ = save("store", batch(5, "volts", "7.9"))
  whole = io.read(log_file("store", in_use))
  idle = io.read(log_file("store", 1 - in_use))
  Fs.write_file("store/telemetry.{1 - in_use}", idle.first_items(idle_size))

  last_value = whole.find_bytes("7.9") else panic("it was saved")
  for size in 0..=last_value {
    Fs.write_file("store/telemetry.{in_use}", whole[..size])
    expect_refused()
  }
}

// A copy that's made while uploads go on can get this, since it takes telemetry.end last.
test "a log from before a checkpoint is refused with a note from after it" {
  _ = save("store", batch(1, "volts", "7.7"))
  earlier = store_files()
  _ = save("store", batch(5, "volts", "7.8"), checkpoint_bytes: 1)
  _ = save("store", batch(6, "volts", "7.9"))
  for suffix in ["0", "1"] { Fs.write_file("store/telemetry.{suffix}", earlier[suffix]) }
  expect_refused()
}

test "with a note from any other time, a log is refused just if it's behind the note" {
  history = make_history(each(0, 1))
  for log_time, log in history {
    for other in history {
      note = other.files["end"]
      for suffix, contents in log.files { Fs.write_file("store/telemetry.{suffix}", contents) }
      Fs.write_file("store/telemetry.end", note)

      // An upload that ends with a checkpoint leaves the note as it was.
      noted_time = history.find_where(past => past.files["end"] == note) else panic("it's there")
      if log_time < noted_time {
        expect_refused()
      } else {
        expect load("store").readings == log.stored.readings
      }
    }
  }
}

test "a note that's garbled, as by a power loss, doesn't make a whole log look damaged" {
  make_store_in_file(each(0, 1))
  _ = save("store", batch(5, "volts", "7.9"))
  confirmed = load("store").readings
  note = io.read("store/telemetry.end")
  for at in 0..note.size {
    for rest in [concat([]), concat(["9", note[at + 1..]]), concat(["\0", note[at + 1..]])] {
      Fs.write_file("store/telemetry.end", concat([note[..at], rest]))
      expect load("store").readings == confirmed
    }
  }
}
