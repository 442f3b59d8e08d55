import system { FakeDisk }
import ordering/latest { Frame, PointId }
import ordering/readings { Count, Name, OnboardTime }

with Fs, Disk, FileInfo, FileControl = FakeDisk.new()

fn batch(seconds: Count, point: Name, value: Str) -> Latest {
  var table = Latest.new()
  table.apply(Frame {
    satellite: "cube",
    time: OnboardTime { reboots: 1, seconds },
    station: "oslo",
    heard_at: Moment.epoch(),
    values: Map.of_pairs([(point, Text(value))]),
  })

  table
}

test "what's saved is loaded, and only news is saved" {
  expect save("store", batch(5, "volts", "7.9")) == 1
  expect save("store", batch(5, "volts", "7.9")) == 0
  expect save("store", batch(4, "volts", "6.1")) == 0
  expect load("store").readings == batch(5, "volts", "7.9").readings

  expect save("store", batch(6, "volts", "8.0")) == 1
  expect load("store").readings == batch(6, "volts", "8.0").readings
}

test "damage to a confirmed upload is reported, even if it was the last" {
  _ = save("store", batch(5, "volts", "7.9"))
  _ = save("store", batch(6, "volts", "8.125"))
  for name, edit contents in Fs.files { contents = contents.replace("8.125", "8.126") }
  expect load("store") fails error.Error { cause: :damaged, .. }
  expect save("store", batch(7, "volts", "7.7")) fails error.Error { cause: :damaged, .. }
}
