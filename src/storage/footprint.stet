// Tells when the table has shrunk. Every command replays the log, so it pays for the largest table
// that's in there, and server/wal only makes a checkpoint when the log has grown.
import ./records { State }

// About how much memory each takes, besides a point's names and value. Both are more than they take
// in a record, or a checkpoint could leave the log as oversized as it found it.
const point_bytes = 256
const withdrawal_bytes = 512

// A checkpoint isn't worth making to save less than this.
const min_saving_bytes = 1 << 20

// Roughly the most memory that replaying the log takes.
internal type Peak { bytes: Int }

internal fn Peak.new() -> Peak { Peak { bytes: 0 } }

// Counts a record, and the state that replaying it left.
internal fn Peak.note(edit self, record: [u8], state: State) {
  @bytes = max(@bytes, max(record.size, state.latest.readings.size * point_bytes))
}

// Whether it's over twice what a log with just `state` would take.
internal fn Peak.is_far_above(self, state: State) -> Bool {
  @bytes > min_saving_bytes and @bytes - min_saving_bytes > 2 * footprint(state)
}

fn footprint(state: State) -> Int {
  var bytes = state.withdrawals.size * withdrawal_bytes
  for id, reading in state.latest.readings {
    names = id.satellite.size + id.point.size + reading.station.size
    bytes += point_bytes + names + (reading.value?.size else 0)
  }

  bytes
}
