# Notes

## Open questions about the spec
1. **Who is credited when several stations hear one frame?** The spec says that a duplicate changes
   nothing, that the order of frames doesn't matter, and that the station is kept. If a second
   station's copy changed nothing, the first to upload would be credited, and order would matter. So
   a duplicate is the same frame from the same station, heard at the same time. Another copy never
   changes a value, but the credit goes to the station that heard it first, and then to the first
   station by name. A station whose clock is far behind therefore takes the credit.
2. **Which value wins if two frames have the same reboot count and second, and disagree?** Neither
   is newer. The value whose JSON text sorts first is kept, which is arbitrary, but depends on no
   upload order and no ground clock.
3. **Can a reboot count wrap, or be decoded wrongly?** The store trusts it. After a frame with a
   count that's too high, its points ignore true frames until the count catches up, since the spec
   forbids going back. The way out is to upload the good frames to a new store.
4. **Should a name's length be limited?** The spec gives no limit, so there's none. The satellite's
   and the station's names are stored with every point. One line of 360 KB, with a 40 KB station and
   30,000 points, makes a 1.2 GB store and slows every command. A limit would refuse that line.
5. **May a query show an upload that wasn't confirmed?** It does if the upload was cut off after its
   write, and it syncs that upload first. But if the disk had already failed to sync it, a power loss
   before the next upload takes those values back. Nothing confirmed is lost. Showing only what's
   confirmed would take a second synced write in every upload.
6. **Should a bad copy of a store always be refused?** telemetry.end notes how long the log is. If
   a copy cuts the log short and also loses that note, the store can open without its last uploads,
   as after a crash. If the log and the note are both gone, an upload starts a new log, and says so.
   A log that's left with under 15 bytes in all, but not empty, passes for a new one even with its
   note. Catching all of these would take a record that's kept outside the store, so check each copy.
7. **Should a turn have a time limit?** It has none, so one suspended command can hold up all the
   others. With a limit they'd fail instead, but so would commands behind a large, healthy upload.

## Rules that must always hold
1. A late frame never replaces a newer value. Newer means a higher reboot count, or the same count
   and more seconds, so a later boot wins even when its seconds are smaller.
2. A newer frame always shows, with the station that heard it and when. It touches only the points
   that it carries, of its own satellite.
3. The same frames leave the same state, in any order and however they're split into uploads.
4. A duplicate frame changes nothing.
5. After a crash, the store has exactly what was confirmed. An upload that was cut off before it
   was confirmed is there in full or not at all.
6. A stream of queries can't keep an upload waiting, nor a stream of uploads a query.

## Other rules
- `reboots` and `seconds` are whole numbers from 0 up. A fraction of a second is refused.
- `heard_at` is RFC 3339 with a time zone. It's kept to the microsecond, and shown in UTC.
- Names can't be empty, and are compared exactly, so `Cube` and `cube` are two satellites. A name
  with half of a surrogate pair, such as `"\ud800"`, is refused.
- A value is kept as it was written, so `7.9` and `7.90` differ. A point's kind of value may change.
- A null value, or a point that's named twice in a frame, is refused. Leave out a point with no value.
- Blank lines and a frame's unknown fields are skipped.
- An upload stops at its first invalid frame, and names the file and the line.
- A point counts as updated if anything about it changed, even just the station that's credited.
- Only the latest readings are kept. There's no history, and no way to remove a point.
- A query's rows are sorted by satellite and point.
- A name is shown as a JSON string if it has a control or invisible character, a space at either end,
  two spaces in a row or a leading quote, as in `"cube "` or `"cube\u200e"`. Such characters are
  escaped in a value too. Letters that look alike, such as a Latin and a Cyrillic e, aren't marked.
- A row with a name or a value of over 200 bytes is shown in full, but isn't lined up with the others.
- A query that names anything unknown prints no rows.
- A store that lacks one of its two log files, or has telemetry.end but an empty log, is refused as
  damaged. To start again, remove the whole folder.
- The store's files start out private to the user who made them. A query only needs to read them,
  but it's refused if the disk won't sync them.
- An upload makes an empty folder, gate, in the store. A query that may not read and search it is
  still answered, but doesn't give way to a waiting upload, so rule 6 doesn't cover it.
- A command that's suspended in its turn, or while it waits for one, can hold up the others until
  it's resumed or killed. They say that they're waiting after 10 to 20 seconds.
