// Answers an operator's query from the table.
import unicode
import ordering/latest { Latest }

const headings: List<Text> = [
  "SATELLITE", "POINT", "VALUE", "REBOOTS", "SECONDS", "STATION", "HEARD AT",
]

// The rows are sorted, because the table's own order shows which frames arrived first.
pub fn format(known: Latest) -> Text {
  var rows: List<List<Text>> = [headings]
  for entry in known.readings.entry_list()
      .sorted_by(entry => (entry.key.satellite[..], entry.key.point[..])) {
    id = entry.key
    reading = entry.value
    rows.push([
      id.satellite,
      id.point,
      reading.value,
      "{reading.time.reboots}",
      "{reading.time.seconds}",
      reading.station,
      "{reading.heard_at}",
    ])
  }

  unicode.format_table(rows, [])
}
