// The log's one kind of record. An upload's record holds the readings that it changed, and a
// checkpoint's holds them all, so both are replayed in the same way.
import bytes { Bytes }
import ordering/latest { Latest, PointId, winner }
import ordering/readings { Reading }

data Record { readings: Map<PointId, Reading> }

Record is Bytes { is_saved = true }

// Whether these bytes are a record that has this reading for the point, or none if it's left out.
internal spec fn says(encoded: [u8], id: PointId, reading: Reading?) -> Bool {
  any record: Record {
    bytes.spells(encoded, record) and record.readings.get(id) == reading
  }
}

internal fn encode(table: Latest) -> List<u8> {
  claim every id: PointId { says(result, id, table.readings.get(id)) }

  bytes.encode(Record { readings: table.readings })
}

internal fn is_readable(encoded: [u8]) -> Bool { bytes.try_decode<Record>(encoded) is not none }

// Returns false if the record can't be read, which makes the log report damage.
internal fn replay(edit known: Latest, encoded: [u8]) -> Bool {
  // No record is skipped, in whole or in part. And a checkpoint's check passes the same records.
  claim result == is_readable(encoded)
  claim every id: PointId, reading: Reading? {
    if says(encoded, id, reading) {
      result and known.readings.get(id) == winner((old known).readings.get(id), reading)
    }
  }

  claim if result {
    bytes.try_decode<Record>(encoded) is some(record) and every id: PointId {
      known.readings.get(id) == winner((old known).readings.get(id), record.readings.get(id))
    }
  }

  record = bytes.try_decode<Record>(encoded) else return false
  known.merge(Latest.of(record.readings))
  true
}

// Nothing calls this or the next function. They're proved to return true for any tables.
pub fn replaying_an_upload_repeats_it(known: Latest, news: Latest) -> Bool {
  claim result

  var confirmed = copy known, recovered = copy known
  confirmed.merge(news)
  replay(edit recovered, encode(news)) and recovered.readings == confirmed.readings
}

pub fn replaying_a_checkpoint_restores_the_table(confirmed: Latest) -> Bool {
  claim result

  var recovered = Latest.new()
  replay(edit recovered, encode(confirmed)) and recovered.readings == confirmed.readings
}
