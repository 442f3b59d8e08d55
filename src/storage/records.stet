// The log's records. An upload's holds the readings that it changed. A snapshot holds the whole
// state, and is written by a checkpoint, a withdrawal or a restore.
import bytes { Bytes }
import ordering/latest { Latest, PointId, winner }
import ordering/readings { Reading }
import ordering/withdrawals { Withdrawal }
import ./archive { Extent }

// All that the log holds.
internal data State { latest: Latest, withdrawals: List<Withdrawal>, kept: Extent }

internal fn State.new() -> State {
  State { latest: Latest.new(), withdrawals: [], kept: Extent {} }
}

// This is false until a frame is uploaded, and in a store from before frames were kept.
internal fn State.has_kept_frames(self) -> Bool { @kept.size > 0 }

// Older versions only wrote `readings`.
data Record {
  readings: Map<PointId, Reading>,
  withdrawals: List<Withdrawal>? = none,  // Only a snapshot has this.
  kept: Extent = Extent {},
}

Record is Bytes { is_saved = true }

// Whether these bytes are an upload's record, with just these readings.
internal spec fn is_upload(encoded: [u8], news: Latest, kept: Extent) -> Bool {
  bytes.spells(encoded, Record { readings: news.readings, kept })
}

internal spec fn is_snapshot(encoded: [u8], state: State) -> Bool {
  bytes.spells(encoded, Record {
    readings: state.latest.readings,
    withdrawals: state.withdrawals,
    kept: state.kept,
  })
}

internal fn encode_upload(news: Latest, kept: Extent) -> List<u8> {
  claim is_upload(result, news, kept)

  bytes.encode(Record { readings: news.readings, kept })
}

internal fn encode_snapshot(state: State) -> List<u8> {
  claim is_snapshot(result, state)

  bytes.encode(Record {
    readings: state.latest.readings,
    withdrawals: state.withdrawals,
    kept: state.kept,
  })
}

internal fn is_readable(encoded: [u8]) -> Bool { bytes.try_decode<Record>(encoded) is not none }

// Returns false if the record can't be read, which makes the log report damage.
internal fn replay(edit state: State, encoded: [u8]) -> Bool {
  // No record is skipped, in whole or in part. And a checkpoint's check passes the same records.
  claim result == is_readable(encoded)
  claim every news: Latest, kept: Extent {
    if is_upload(encoded, news, kept) {
      result
        and state.kept == kept
        and state.withdrawals == old state.withdrawals
        and every id: PointId {
          state.latest.readings.get(id)
            == winner((old state).latest.readings.get(id), news.readings.get(id))
        }
    }
  }

  claim every saved: State {
    if is_snapshot(encoded, saved) { result and state == saved }
  }

  claim if result {
    bytes.try_decode<Record>(encoded) is some(record) and every id: PointId {
      earlier = if record.withdrawals is none { (old state).latest.readings.get(id) } else { none }
      state.latest.readings.get(id) == winner(earlier, record.readings.get(id))
    }
  }

  Record { readings, withdrawals, kept } = bytes.try_decode<Record>(encoded) else return false
  if withdrawals is some(in_force) {
    state = State { latest: Latest.of(readings), withdrawals: in_force, kept }
  } else {
    state.latest.merge(Latest.of(readings))
    state.kept = kept
  }

  true
}

// Nothing calls this or the next function. They're proved to return true for any states.
internal fn replaying_an_upload_repeats_it(before: State, news: Latest, kept: Extent) -> Bool {
  claim result

  var confirmed = State { ..before, kept }, recovered = copy before
  confirmed.latest.merge(news)
  replay(edit recovered, encode_upload(news, kept)) and recovered == confirmed
}

internal fn replaying_a_snapshot_restores_the_state(before: State, confirmed: State) -> Bool {
  claim result

  var recovered = copy before
  replay(edit recovered, encode_snapshot(confirmed)) and recovered == confirmed
}
