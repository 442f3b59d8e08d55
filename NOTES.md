# Notes

## Open questions about the spec
- The ticket says that even a store's first upload leaves `withdraw` and `restore` working. If it's
  cut off before it has made the log, should they make the store? Here they exit 3, as on any folder
  with no store, so that a mistyped folder isn't confirmed.
- After a killed upload, the next withdrawal or restore frees its room. Should it, if the kept
  frames are damaged? Here it doesn't, since rule 12 says that its refusal changes nothing.

## Rules that must always hold
1. A late frame never replaces a newer value. Newer means a higher reboot count, or the same count
   and more seconds, so a later boot wins even when its seconds are smaller. A null is ordered in
   the same way, so a late null clears nothing, and a late value doesn't undo a newer null.
2. A newer frame that no withdrawal matches always shows, with the station that heard it and when.
   It touches only the points that it carries, of its own satellite. A null shows as a missing row,
   and clears only the point that it's given for.
3. The same frames leave the same state, in any order and however they're split into uploads.
4. A duplicate frame changes no answer, though it's kept and takes room on the disk.
5. After a crash, the store has exactly what was confirmed. An upload, a withdrawal or a restore
   that was cut off before it was confirmed is there in full or not at all.
6. A stream of queries can't keep an upload waiting, nor a stream of uploads a query.
7. A query of a healthy store never fails because an upload is running.
8. No upload adds a name that has a NUL or over 200 bytes, and those limits refuse no frame that
   keeps to them. Every name that's accepted can be given to `withdraw` and `latest`.
9. A log that lacks uploads which its telemetry.end records is refused, however short its files are.
10. `latest` shows exactly what it would if only the frames that no withdrawal in force matches had
    been uploaded, whatever order the uploads and withdrawals came in.
11. Only a withdrawal can take a point back to an older frame, or remove it. An upload or a restore
    never does, except that a newer null removes its point.
12. A withdrawal or a restore that needs lost or damaged frames is refused, and changes nothing.
13. No command's memory grows with the frames that are already kept, even those that are withdrawn.
14. `latest` never shows a null, or a row for a cleared point.
15. An upload, a withdrawal or a restore only changes the store that it locked, even if that's moved
    or a link to it is switched.
16. Freeing or reusing a failed upload's room never loses a confirmed frame, even if the power
    fails.
17. An upload that fails or is killed leaves `withdraw` and `restore` working, if there's a store.

In rules 6, 7 and 9, withdrawals and restores count as uploads, and `withdrawals` as a query.

## Other rules
- A duplicate is the same frame from the same station, heard at the same time. Another station's
  copy never changes a value, but the credit goes to the station that heard it first, and then to
  the first by name. A station whose clock is far behind therefore takes the credit.
- If two frames have the same reboot count and second, and disagree, the value whose JSON text sorts
  first is kept, and any value is kept over a null. That depends on no upload order and no ground
  clock.
- A reboot count is trusted. After a frame with one that's too high, its points ignore true frames
  until the count catches up. The way out is to withdraw that frame.
- `reboots` and `seconds` are whole numbers from 0 up. A fraction of a second is refused.
- `heard_at` is RFC 3339 with a time zone. It's kept to the microsecond, and shown in UTC.
- Names can't be empty, and are compared exactly, so `Cube` and `cube` are two satellites. A name
  with half of a surrogate pair, such as `"\ud800"`, is refused.
- The refusal of a name with a NUL or of over 200 bytes gives its kind and the rule, and doesn't
  repeat the name. If it breaks both, the NUL is reported.
- A store that already has such names still opens, shows them, and keeps them. No frame can carry
  such a satellite or point, so those values are never updated. Nor can a withdrawal give such a
  name, so it has to match those values by their other fields. A query can give a long one.
- A value is kept as it was written, so `7.9` and `7.90` differ. A point's kind of value may change.
- A value of NaN or Infinity, or a point that's named twice in a frame, is refused.
- A null for a point that has no value isn't counted, but it still keeps older values from showing,
  even those that are uploaded later.
- Blank lines and a frame's unknown fields are skipped.
- An upload stops at its first invalid frame, and names the file and the line.
- A point counts as updated if anything in its row changed, even just the station that's credited.
  One that has no row before or after doesn't count.
- Every frame is kept, in telemetry.frames, even one with no points. Nothing lists or erases them.
- An upload that saves nothing gives its frames' room back before it exits. If it's killed, or the
  disk refuses that too, the next upload, withdrawal or restore does, even one that changes nothing.
  But a withdrawal or a restore leaves damaged frames as they are (rule 12).
- A first upload that fails leaves an empty store, or none if it hadn't yet made the log.
- After a power loss, or a kill while a record is written, the next change needs room for a copy of
  the log. If that doesn't fit even in the room that it frees, it fails, and says how much is
  needed.
- A withdrawal with an option that's given twice is refused, and so is a restore.
- Withdrawals are never merged. A restore lifts just one, and its frames stay set aside if another
  matches them.
- A new withdrawal or a restore needs every kept frame, so damage to any of them refuses it.
  Repeating a withdrawal needs none, and nor does a query.
- An upload is refused as damaged if telemetry.frames is missing or too short. It doesn't read the
  kept frames, so it doesn't notice other damage to them.
- Once this version has saved anything in a store, versions from before withdrawals refuse to open
  it. One from before nulls refuses any command that has to read a null, and never shows one.
- A query's rows are sorted by satellite and point.
- A name is shown as a JSON string if it has a control or invisible character, a space at either
  end, two spaces in a row or a leading quote, as in `"cube "` or `"cube\u200e"`. Such characters
  are escaped in a value too. Letters that look alike, such as a Latin and a Cyrillic e, aren't
  marked.
- A row with a name or a value of over 200 bytes is shown in full, but isn't lined up with the
  others.
- A query that names anything unknown prints no rows, and says "no value is known for arc", or
  "no value is known for amps of cube". A satellite that has only sent empty `points` is unknown.
  So is one whose points are all cleared, and the message then names just the satellite, unless the
  first point that the query names is a cleared one.
- A query may show an upload that was cut off after its write, and syncs that upload first. But if
  the disk had already failed to sync it, a power loss before the next upload takes those values
  back. Nothing confirmed is lost.
- A store that lacks one of its two log files, or breaks rule 9, is refused as damaged, and its log
  is left as it was. To start again, remove the whole folder.
- A change that leaves the table at under half its size, and about a megabyte smaller, ends with a
  checkpoint, and says that the log was rewritten. If that fails, the change is still confirmed. The
  next change tries again, even one that changes nothing, and until then commands are slower.
- telemetry.end notes how long the log is, except after a change that ends with a checkpoint. If a
  copy cuts the log short and also loses that note, the store can open without its last uploads, as
  after a crash. If the log, the note and the kept frames are all gone, an upload starts a new log,
  and says so. So check each copy.
- If a store is moved or replaced while a change runs or waits for its turn, the change fails, and
  says so. If it had already begun to write its record, it's confirmed, and is in the moved store.
- The store's files start out private to the user who made them. A query only needs to read them,
  but it's refused if the disk won't sync them. telemetry.frames starts with the log's permissions.
- Freeing room trusts the log. So in a copy whose log has lost its last uploads unnoticed, the first
  change of any kind erases their frames.
- An upload makes an empty folder, gate, in the store. A query that may not read and search it is
  still answered, but doesn't give way to a waiting upload, so rule 6 doesn't cover it.
- A turn has no time limit, so a command that's suspended in its turn, or while it waits for one,
  can hold up the others until it's resumed or killed. They say that they're waiting after 10 to 20
  seconds.
