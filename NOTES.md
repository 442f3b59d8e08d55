# Notes

## Open questions about the spec
There are none.

## Rules that must always hold
A *change* is an upload, a withdrawal or a restore.

1. Each point shows the newest frame of its own satellite that carries it and that no withdrawal in
   force matches, with the station that heard it and when. Newer means a higher reboot count, or the
   same count and more seconds. If that frame has a null for the point, or there's no such frame,
   the point has no row. So only a withdrawal takes a point back to an older frame, and only a
   withdrawal or a newer null takes its row away.
2. The same frames and withdrawals give the same answers, in any order, however the frames are split
   into uploads, and however often one is repeated.
3. After a crash or a power loss, the store has all that was confirmed, even if a failed upload's
   room was being freed or reused. A change that was cut off before it was confirmed is there in
   full or not at all, and it leaves `withdraw` and `restore` working, if there's a store.
4. A stream of queries can't keep a change waiting, nor a stream of changes a query. A query of a
   healthy store never fails because a change is running.
5. A change only touches the store that it locked, even if that's moved or a link to it is switched.
6. A log that lacks changes which its telemetry.end records is refused, however short its files are.
   So is a withdrawal or a restore that needs lost or damaged frames, and it changes nothing.
7. No change adds a name that has a NUL or over 200 bytes. Every name that's accepted can be given
   to `latest`, `withdraw` and `restore`.
8. No command's memory grows with the frames that are already kept, even those that are withdrawn.

## Other rules
- Another station's copy of a frame never changes a value. If it takes the credit, the point counts
  as updated. Of stations that heard a frame at the same time, the first by name is credited.
- `reboots` and `seconds` are whole numbers from 0 up. A fraction of a second is refused.
- `heard_at` is RFC 3339 with a time zone. It's kept to the microsecond, and shown in UTC.
- Names can't be empty, and are compared exactly, so `Cube` and `cube` are two satellites. A name
  with half of a surrogate pair, such as `"\ud800"`, is refused.
- The refusal of a name with a NUL or of over 200 bytes gives its kind and the rule, and doesn't
  repeat the name. If it breaks both, the NUL is reported.
- If an older store has a satellite or a point with such a name, no frame can update its values. A
  query can give a long name, though a withdrawal can't.
- A value is kept as it was written, so `7.9` and `7.90` differ. A point's kind of value may change.
- A value of NaN or Infinity, or a point that's named twice in a frame, is refused.
- A null for a point that has no value still keeps older values from showing, even those that are
  uploaded later.
- Blank lines and a frame's unknown fields are skipped.
- An upload stops at its first invalid frame, and names the file and the line.
- Every frame is kept, in telemetry.frames, even a duplicate or one with no points. Nothing lists or
  erases them.
- An upload that fails for any reason gives its frames' room back. If the disk refuses that too, the
  next change does, even one with nothing to save. But a withdrawal or a restore frees no room when
  the kept frames are damaged.
- A first upload that fails leaves an empty store, or none if it hadn't yet made the log.
- A withdrawal or a restore never makes a store, so one that's given a mistyped folder exits 3.
- After a power loss, or a kill while a record is written, the next change needs room for a copy of
  the log. If that doesn't fit even in the room that it frees, it fails, and says how much is
  needed.
- A withdrawal with an option that's given twice is refused, and so is a restore.
- Withdrawals are never merged. A restore lifts just one, and its frames stay set aside if another
  matches them.
- Damage to the kept frames doesn't stop a repeated withdrawal, or an upload with no frames.
- Once this version has saved anything in a store, versions from before withdrawals refuse to open
  it. One from before nulls refuses any command that has to read a null, and never shows one.
- A query's rows are sorted by satellite and point.
- A name is shown as a JSON string if it has a control or invisible character, a space at either
  end, two spaces in a row or a leading quote, as in `"cube "` or `"cube\u200e"`. Such characters
  are escaped in a value too. Letters that look alike, such as a Latin and a Cyrillic e, aren't
  marked.
- A row with a name or a value of over 200 bytes is shown in full, but isn't lined up with the
  others.
- A query that names anything unknown prints no rows, and says "no value is known for arc", or
  "no value is known for amps of cube". A satellite that has only sent empty `points` is unknown.
  So is one whose points are all cleared, and the message then names just the satellite, unless the
  first point that the query names is a cleared one.
- A query may show an upload that was cut off after its write, and syncs that upload first. But if
  the disk had already failed to sync it, a power loss before the next upload takes those values
  back. Nothing confirmed is lost.
- A store that lacks one of its two log files, or whose log is behind its telemetry.end, is refused
  as damaged, and its log is left as it was. To start again, remove the whole folder.
- A change that leaves the table at under half its size, and about a megabyte smaller, ends with a
  checkpoint, and says that the log was rewritten. If that fails, the change is still confirmed. The
  next change tries again, even one that changes nothing, and until then commands are slower.
- telemetry.end notes how long the log is, except after a change that ends with a checkpoint. If the
  log, the note and the kept frames are all gone, an upload starts a new log, and says so.
- If a store is moved or replaced while a change runs or waits for its turn, the change fails, and
  says so. If it had already begun to write its record, it's confirmed, and is in the moved store.
- The store's files start out private to the user who made them, and a query only needs to read
  them. telemetry.frames starts with the log's permissions.
- A change makes an empty folder, gate, in the store. A query that may not read and search it is
  still answered, but doesn't give way to a waiting change, so rule 4 doesn't cover it.
