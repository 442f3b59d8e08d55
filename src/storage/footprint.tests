import io
import system { FakeDisk }
import ordering/withdrawals { Withdrawal }
import ./batches { Batch }
import ./generations
import ./helpers { batch, frame, second_six, store_files }
import ./log_files { log_file }
import ./queries { load }
import ./store { restore, save, withdraw }

with Fs, Disk, FileInfo, FileControl = FakeDisk.new()

// Each makes the table far larger, with frames from second six.
pub type Bulk = many_points | many_uploads | long_value

pub fn Bulk.upload(self) {
  if self is :long_value {
    _ = save("store", batch(6, "volts", "7".repeat(1_200_000)))
    return
  }

  uploads = if self is :many_uploads { 10 } else { 1 }
  for upload in 0..uploads {
    var frames = Batch.new()
    for number in 0..5_000 / uploads { frames.add(frame(6, "p{upload} {number}", "1")) }
    _ = save("store", frames)
  }
}

// Every command replays the newer file. This leaves out the zeros that the log sets aside.
pub fn log_bytes() -> Size {
  numbers = [0, 1].map(number => generations.of_log_file(log_file("store", number)))
  io.read(log_file("store", if numbers[1] > numbers[0] { 1 } else { 0 })).trim_chars("\0").size
}

const second_seven = Withdrawal { satellite: "cube", reboots: 1, seconds: 7 }

type Shrink = withdrawal | newer_value | newer_null | restored_null

test "however the table shrinks, the log that every command reads shrinks with it" {
  // Only a withdrawal takes points out of the table.
  bulk = each(Bulk.all)
  shrink = if bulk is :long_value { each(Shrink.all) } else { Shrink.withdrawal }
  _ = save("store", batch(5, "volts", "7.9"))
  _ = withdraw("store", second_seven)
  _ = save("store", batch(7, "volts", none))
  bulk.upload()
  match shrink {
    :withdrawal => _ = withdraw("store", second_six)
    :newer_value => _ = save("store", batch(8, "volts", "8.0"))
    :newer_null => _ = save("store", batch(8, "volts", none))
    :restored_null => _ = restore("store", second_seven)
  }

  expect load("store").readings.size == 1 and log_bytes() < 1_000
  expect store_files().values().sum(contents => contents.trim_chars("\0").size) < 1_000
}

test "a large table that hasn't shrunk isn't written again" {
  each(Bulk.all).upload()
  _ = save("store", batch(5, "amps", "0.2"))
  _ = withdraw("store", second_seven)
  _ = restore("store", second_seven)
  expect [0, 1].all(number => generations.of_log_file(log_file("store", number)) == 1)
}
