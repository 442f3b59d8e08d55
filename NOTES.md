# Notes

## Open questions about the spec
There are none.

## Rules that must always hold
A *change* is an upload, a withdrawal or a restore.

1. Each point shows the newest frame of its own satellite that carries it and that no withdrawal in
   force matches, with the station that heard it and when. Newer means a higher reboot count, or the
   same count and more seconds. If that frame has a null for the point, or there's no such frame,
   the point has no row. So only a withdrawal takes a point back to an older frame, and only a
   withdrawal or a newer null takes its row away.
2. The same frames and withdrawals give the same answers, in any order, however the frames are split
   into uploads, and however often one is repeated.
3. After a crash or a power loss, the store has all that was confirmed, even if a failed upload's
   room was being freed or reused. A change that was cut off before it was confirmed is there in
   full or not at all, and it leaves `withdraw` and `restore` working, if there's a store.
4. A stream of queries can't keep a change waiting, nor a stream of changes a query. A query of a
   healthy store never fails because a change is running.
5. A change only touches the store that it locked, even if that's moved or a link to it is switched.
6. A log that lacks changes which its telemetry.end records is refused, however short its files are.
   So is a withdrawal or a restore that needs lost or damaged frames, and it changes nothing.
7. No change adds a name that has a NUL or over 200 bytes. Every name that's accepted can be given
   to `latest`, `withdraw` and `restore`.
8. No command's memory grows with the frames that are already kept, even those that are withdrawn.

## Other rules
- A duplicate is the same frame from the same station, heard at the same time. Another station's
  copy never changes a value, but the credit goes to the station that heard it first, and then to
  the first by name. A station whose clock is far behind therefore takes the credit.
- If two frames have the same reboot count and second, and disagree, the value whose JSON text sorts
  first is kept, and any value is kept over a null. That depends on no upload order and no ground
  clock.
- `reboots` and `seconds` are whole numbers from 0 up. A fraction of a second is refused.
- `heard_at` is RFC 3339 with a time zone. It's kept to the microsecond, and shown in UTC.
- Names can't be empty, and are compared exactly, so `Cube` and `cube` are two satellites. A name
  with half of a surrogate pair, such as `"\ud800"`, is refused.
- The refusal of a name with a NUL or of over 200 bytes gives its kind and the rule, and doesn't
  repeat the name. If it breaks both, the NUL is reported.
- If an older store has a satellite or a point with such a name, no frame can update its values. A
  query can give a long name, though a withdrawal can't.
- A value is kept as it was written, so `7.9` and `7.90` differ. A point's kind of value may change.
- A value of NaN or Infinity, or a point that's named twice in a frame, is refused.
- A null for a point that has no value isn't counted, but it still keeps older values from showing,
  even those that are uploaded later.
- Blank lines and a frame's unknown fields are skipped.
- An upload stops at its first invalid frame, and names the file and the line.
- A point counts as updated if anything in its row changed, even just the station that's credited.
  One that has no row before or after doesn't count.
- Every frame is kept, in telemetry.frames, even a duplicate or one with no points. Nothing lists or
  erases them.
- An upload that saves nothing gives its frames' room back before it exits. If it's killed, or the
  disk refuses that too, the next upload, withdrawal or restore does, even one that changes nothing.
  But a withdrawal or a restore frees no room when the kept frames are damaged.
- A first upload that fails leaves an empty store, or none if it hadn't yet made the log.
- A withdrawal or a restore never makes a store, so one that's given a mistyped folder exits 3.
- After a power loss, or a kill while a record is written, the next change needs room for a copy of
  the log. If that doesn't fit even in the room that it frees, it fails, and says how much is
  needed.
- A withdrawal with an option that's given twice is refused, and so is a restore.
- Withdrawals are never merged. A restore lifts just one, and its frames stay set aside if another
  matches them.
- A new withdrawal or a restore needs every kept frame, so damage to any of them refuses it.
  Repeating a withdrawal needs none, and nor does a query.
- An upload is refused as damaged if telemetry.frames is missing or too short. It doesn't read the
  kept frames, so it doesn't notice other damage to them.
- Once this version has saved anything in a store, versions from before withdrawals refuse to open
  it. One from before nulls refuses any command that has to read a null, and never shows one.
- A query's rows are sorted by satellite and point.
- A name is shown as a JSON string if it has a control or invisible character, a space at either
  end, two spaces in a row or a leading quote, as in `"cube "` or `"cube\u200e"`. Such characters
  are escaped in a value too. Letters that look alike, such as a Latin and a Cyrillic e, aren't
  marked.
- A row with a name or a value of over 200 bytes is shown in full, but isn't lined up with the
  others.
- A query that names anything unknown prints no rows, and says "no value is known for arc", or
  "no value is known for amps of cube". A satellite that has only sent empty `points` is unknown.
  So is one whose points are all cleared, and the message then names just the satellite, unless the
  first point that the query names is a cleared one.
- A query may show an upload that was cut off after its write, and syncs that upload first. But if
  the disk had already failed to sync it, a power loss before the next upload takes those values
  back. Nothing confirmed is lost.
- A store that lacks one of its two log files, or whose log is behind its telemetry.end, is refused
  as damaged, and its log is left as it was. To start again, remove the whole folder.
- A change that leaves the table at under half its size, and about a megabyte smaller, ends with a
  checkpoint, and says that the log was rewritten. If that fails, the change is still confirmed. The
  next change tries again, even one that changes nothing, and until then commands are slower.
- telemetry.end notes how long the log is, except after a change that ends with a checkpoint. If a
  copy cuts the log short and also loses that note, the store can open without its last uploads, as
  after a crash. If the log, the note and the kept frames are all gone, an upload starts a new log,
  and says so. So check each copy.
- If a store is moved or replaced while a change runs or waits for its turn, the change fails, and
  says so. If it had already begun to write its record, it's confirmed, and is in the moved store.
- The store's files start out private to the user who made them. A query only needs to read them,
  but it's refused if the disk won't sync them. telemetry.frames starts with the log's permissions.
- Freeing room trusts the log. So in a copy whose log has lost its last uploads unnoticed, the first
  change of any kind erases their frames.
- A change makes an empty folder, gate, in the store. A query that may not read and search it is
  still answered, but doesn't give way to a waiting change, so rule 4 doesn't cover it.
- A turn has no time limit, so a command that's suspended in its turn, or while it waits for one,
  can hold up the others until it's resumed or killed. They say that they're waiting after 10 to 20
  seconds.
