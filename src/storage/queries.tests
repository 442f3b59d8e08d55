import file_details
import io
import system { FakeDisk }
import tasks
import ./helpers { batch, table_of }
import ./log_files { note_file }
import ./store { save }

with Fs, Disk, FileInfo, FileControl = FakeDisk.new()

test "a query only needs permission to read" {
  _ = save("store", batch(5, "volts", "7.9"))
  for name in io.list_names("store") { file_details.chmod("store/{name}", 0o400) }
  file_details.chmod("store", 0o500)

  expect load("store").readings == table_of(5, "volts", "7.9").readings
  expect save("store", batch(6, "volts", "8.0")) fails _

  // Nor does it take permission to write to give way to an upload.
  file_details.chmod("store/gate", 0o500)
  _waiting_upload = io.lock("store/gate/")
  started = Clock.monotonic()
  (is_answered, _) = tasks.race(
    () => {
      _ = load("store") catch _ { return false }
      true
    },
    () => tasks.sleep(1s),
  )
  expect not is_answered and Clock.monotonic() - started >= 1s
}

test "a query doesn't need permission to read the note" {
  _ = save("store", batch(5, "volts", "7.9"))
  file_details.chmod(note_file("store"), 0)
  expect load("store").readings == table_of(5, "volts", "7.9").readings
}

test "a store with no gate is read, and the next upload gives it one" {
  _ = save("store", batch(5, "volts", "7.9"))
  io.remove("store/gate")
  expect load("store").readings == table_of(5, "volts", "7.9").readings
  expect not io.exists("store/gate")

  expect save("store", batch(6, "volts", "8.0")).updated == 1
  expect io.exists("store/gate")
}
