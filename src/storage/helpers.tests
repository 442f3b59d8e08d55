// What the tests in this folder share. Each keeps its store at the path "store".
import io
import ordering/latest { Frame, Latest }
import ordering/readings { Count, Name, OnboardTime }
import ordering/withdrawals { Withdrawal }
import server/wal
import ./batches { Batch }
import ./log_files { log_file, log_name }
import ./records { State }
import ./store { save }

pub fn frame(seconds: Count, point: Name, value: Text?) -> Frame {
  Frame {
    satellite: "cube",
    time: OnboardTime { reboots: 1, seconds },
    station: "oslo",
    heard_at: Moment.epoch(),
    values: Map.of_pairs([(point, value)]),
  }
}

pub fn batch(seconds: Count, point: Name, value: Text?) -> Batch {
  var frames = Batch.new()
  frames.add(frame(seconds, point, value))
  frames
}

pub fn table_of(seconds: Count, point: Name, value: Text?) -> Latest {
  var table = Latest.new()
  table.apply(frame(seconds, point, value))
  table
}

pub const second_six = Withdrawal { satellite: "cube", reboots: 1, seconds: 6 }

// Makes a store whose log is in the file with this number. A checkpoint moves it from 0 to 1.
pub fn make_store_in_file(number: Int) {
  _ = save("store", batch(1, "mode", "1"))
  if number == 1 {
    var saved = State.new()
    var log = wal.open_blocking("store", log_name, record => records.replay(edit saved, record))
    log.set_checkpoint_size(1)
    log.checkpoint_if_due(put => put(records.encode_snapshot(saved)))
    wal.ended(log)
  }

  expect io.read(log_file("store", number)).contains("mode")
  expect not io.read(log_file("store", 1 - number)).contains("mode")
}

pub fn store_files() -> Map<Text, List<u8>> {
  Map.of(["0", "1", "end"], suffix => (Text(suffix), io.read("store/telemetry.{suffix}")))
}

pub type Loss = nothing | end | contents | file

pub fn lose(path: Path, loss: Loss) {
  contents = io.read(path)
  match loss {
    :nothing => {}
    :end => io.save(path, contents[..contents.find_bytes("volts") else contents.size / 2])
    :contents => io.save(path, "")
    :file => io.remove(path)
  }
}
