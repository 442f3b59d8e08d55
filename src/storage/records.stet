// The log's one kind of record. An upload's record holds the readings that it changed, and a
// checkpoint's holds them all, so both are replayed in the same way.
import bytes { Bytes }
import ordering/latest { Latest, PointId, winner }
import ordering/readings { Reading }
import ./archive { Extent }

// All that the log holds.
internal data State { latest: Latest, kept: Extent }

internal fn State.new() -> State { State { latest: Latest.new(), kept: Extent {} } }

data Record { readings: Map<PointId, Reading>, kept: Extent = Extent {} }

Record is Bytes { is_saved = true }

// Whether these bytes are a record that has this reading for the point, or none if it's left out.
internal spec fn says(encoded: [u8], id: PointId, reading: Reading?) -> Bool {
  any record: Record {
    bytes.spells(encoded, record) and record.readings.get(id) == reading
  }
}

internal fn encode(table: Latest, kept: Extent) -> List<u8> {
  claim every id: PointId { says(result, id, table.readings.get(id)) }

  bytes.encode(Record { readings: table.readings, kept })
}

internal fn is_readable(encoded: [u8]) -> Bool { bytes.try_decode<Record>(encoded) is not none }

// Returns false if the record can't be read, which makes the log report damage.
internal fn replay(edit state: State, encoded: [u8]) -> Bool {
  // No record is skipped, in whole or in part. And a checkpoint's check passes the same records.
  claim result == is_readable(encoded)
  claim every id: PointId, reading: Reading? {
    if says(encoded, id, reading) {
      result
        and state.latest.readings.get(id) == winner((old state).latest.readings.get(id), reading)
    }
  }

  claim if result {
    bytes.try_decode<Record>(encoded) is some(record) and every id: PointId {
      state.latest.readings.get(id)
        == winner((old state).latest.readings.get(id), record.readings.get(id))
    }
  }

  record = bytes.try_decode<Record>(encoded) else return false
  state.latest.merge(Latest.of(record.readings))
  state.kept = record.kept
  true
}

// Nothing calls this or the next function. They're proved to return true for any states.
internal fn replaying_an_upload_repeats_it(before: State, news: Latest, kept: Extent) -> Bool {
  claim result

  var confirmed = State { ..before, kept }, recovered = copy before
  confirmed.latest.merge(news)
  replay(edit recovered, encode(news, kept)) and recovered == confirmed
}

internal fn replaying_a_checkpoint_restores_the_state(confirmed: State) -> Bool {
  claim result

  var recovered = State.new()
  replay(edit recovered, encode(confirmed.latest, confirmed.kept)) and recovered == confirmed
}
