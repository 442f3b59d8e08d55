# Reviews
Bugs 1 to 6 below have since been mended, and so has gap 3. Bug 7 now only affects queries.

## 2027-01-07, of 404493d
I found four bugs. In none does `latest` show a wrong value, but the first loses confirmed frames.

I tried these on the built program:
- 29,000 random uploads, withdrawals and restores, with nulls and ties, against a model of my own.
  It checked every row, and the counts of the commands that weren't killed. 3,000 were killed.
- A kill or a disk error at each file operation of the three commands, on new, empty, ordinary and
  first-version stores, and around checkpoints. I didn't try a power loss.
- About 75 odd lines of JSON, odd names and options, and the store's own files as input.
- Stores that were cut, changed, linked, nested, or replaced while in use.
- Eight loops of commands at once, and five commands racing to a new store.
- A million frames of 30 points, also under 1,000 withdrawals, a frame of a million points, and a
  value of 300 MB. The time and memory for the million frames agree with README.md.

### Bugs, worst first
**1. If the store is replaced during an upload, the new store loses confirmed frames for good.**
- Input: upload cube's `v` from oslo to `data`, and copy `data` to `other`. Upload a later frame
  from perth to `other`. Start `beacon -s data upload big.jsonl`, with 300,000 frames of 30 points.
  About 0.1 s after it has locked data/telemetry.0, run `mv data old; mv other data`. The same
  happens if `--store` is a link, which is switched by `ln -sfn other current`.
- Right: the upload may fail, but `other` keeps what was confirmed in it (NOTES.md, rule 5 and
  "Every frame is kept"). `withdraw --station perth` then changes 1 point, as it did on a copy that
  was made before the swap.
- Seen: the upload exits 3, and says that "nothing is being saved". But the new store's
  telemetry.frames has grown to 108 MB, and perth's frame is no longer in it. Queries and uploads
  go on with no warning. From then on a new withdrawal exits 3 with "the kept frames are damaged",
  even after perth's frame is uploaded again.

**2. After a flood of bad points is withdrawn, every command still pays for them.**
- Input: upload one frame of 30 points from oslo. Upload 33,334 frames from perth that each have 30
  new point names, as from a broken decoder. Run `withdraw --station perth`, and then `latest`.
- Right: the table has 30 points again, so a query takes a few MB and under 0.1 s. It took 3 MB and
  2 ms before the flood. NOTES.md's rule 13 says that no command's memory grows with the kept
  frames.
- Seen: the 30 rows are right, but `latest`, `latest cube p0`, `withdrawals` and a one-frame upload
  each take 302 MB and 0.4 to 0.6 s. That lasted until I had uploaded another 54 MB of values. An
  upload that updates 30 points adds under 2 KB to the log, so at 10,000 a year it would last for
  about three years.

**3. In a store that has no frames yet, a killed upload can make `restore` fail.**
- Input: `upload </dev/null`, and `withdraw --station perth`. Kill the next upload, of one frame,
  as it creates telemetry.frames. I used `strace -f -e inject=openat2:signal=KILL:when=34`. A second
  withdrawal that's killed there does the same, and so does a disk error. Then run
  `restore --station perth`.
- Right: `confirmed restore, 0 points changed`. No kept frame was lost, and a command that's cut off
  is there in full or not at all (rule 5).
- Seen: exit 3, with `"data/telemetry.frames": no such file or folder`, each time that it's run.
  Uploading a frame mends it.

**4. A query can't name a point or a satellite that has certain private-use characters.**
- Input: upload `"points":{"a\udbff\ude80":1}`, whose name is `a` and U+10FE80. Run `latest cube`
  with that name, in UTF-8.
- Right: its row, since names are compared exactly. `latest` lists it, and `withdraw --satellite`
  matches a name with that character.
- Seen: exit 1, with `no value is known for "a\udbff\udef4\udbff\ude8f\udbff\udeba\udbff\ude80" of
  cube`. Real names are unlikely to have one.

### For the owner to decide
README.md or NOTES.md admits each of these. I tried them, and they could hurt a user.
1. **A bad copy can open without a warning, and the next upload erases the evidence.** With
   telemetry.end lost and telemetry.0 cut to 40 bytes, `latest` prints an empty table and exits 0,
   though telemetry.frames still has every frame. The next upload writes over those frames. Putting
   back the log from just before an upload that ended with a checkpoint loses that upload in the
   same way, even with telemetry.end whole. Should frames that the log doesn't count be reported,
   or saved elsewhere?
2. **Damage to the kept frames can't be mended.** After one changed byte, uploads are still
   confirmed, but no new withdrawal works, even once the passes are uploaded again. So nobody learns
   of it until a bad frame has to go. If the file is lost, every upload of a frame is refused too.
   Should there be a way to check the file, or to begin it again from the table?
3. **A null in a frame with a garbled reboot count hides its point, and leaves no clue.** True
   frames are then confirmed with `0 points updated`. A garbled value at least shows its reboot
   count in `latest`, but no command shows a null's frame, so an operator has to guess what to
   withdraw. Should "no value is known" say which frame cleared the point?
4. **Frames from the same second that disagree are settled silently.** 10 beats 9, since its text
   sorts first, and nothing shows that there was a conflict.
5. **A station whose clock says 1970 takes the credit** for each frame that it shares, and `latest`
   then says that a current value was heard in 1970.
6. **One suspended query can stop everything.** With a query's lock held, an upload waited, and the
   next query waited behind it. Both said so, and went on when I let go after 22 s.

## 2027-01-07, a second review, of 187ad56
The code is the same as in the review above, so its bugs stand, and the numbers here go on from
its own. I found three more bugs. None loses data or shows a wrong value.

I looked where that review didn't, on the built program. All of this held:
- Power losses. I recorded each command's file operations, cut them off anywhere, and dropped a
  random part of what wasn't synced. That was 24,000 commands in 3,000 runs, with 12,000 power
  losses and 8,000 kills, and disk errors among them. Some runs began with an older store, and some
  had checkpoints. The rows, the withdrawals and the kept frames always matched my model. The check
  did fail when I made it ignore the syncs of telemetry.frames.
- Builds of three earlier versions, taking turns with this one on a store.
- 6,000 changed, cut or zeroed logs, after a kill or a checkpoint, with telemetry.end left alone.
  Each was refused or gave the right rows.
- Up to 200 loops of queries against an upload, and 64 loops of uploads against a query. The longest
  waits were 1.6 s and 6.8 s.
- Nine million frames, which are 4.9 GB of kept frames, and a value of 2.2 GB.
- Leap seconds, the years 0 and 9999, odd numbers, closed streams, named pipes, signals, 50,000 input
  files, and a sync that takes 32 s.

I also tried a disk that fills at 25 different points of an upload, and odd names and store paths.
The power losses and the full disk were emulated. I didn't try a second user or a network disk.

### Bugs, worst first
**5. An upload that doesn't fit leaves the disk full, and a withdrawal then fails.**
- Input: a disk with 10 MB free. Upload a frame of 100 points from oslo, and a frame from perth.
  Upload 20,000 frames of 30 points, which don't fit. Run `withdraw --station perth`. For the disk,
  I used ptrace to refuse each write that would take the store's files over 10 MB.
- Right: the large upload exits 3 and saves nothing, since it "saves all of the frames or none". The
  store holds 20 KB, so the withdrawal has room, and prints `confirmed withdrawal, 1 point changed`.
- Seen: the upload exits 3, but the store goes from 20 KB to all 10 MB, and stays there, which leaves
  nothing for other programs either. The withdrawal exits 3 with "the disk is full" each time that
  it's run, so perth's value still shows. `upload </dev/null` frees nothing. Uploading any one frame
  brings the store back to 20 KB, and the withdrawal then works, but no message or page says so.

**6. A name with a NUL in it is accepted, but can't be withdrawn or queried.**
- Input: upload a frame with `"station":"perth\u0000"`, as from a decoder that pads its names. Try to
  withdraw that station as `perth`, as `'perth\u0000'`, and as `latest` shows it, `'"perth\u0000"'`.
  Then upload a frame that also has `"satellite":"cube\u0000"`.
- Right: either the frame is refused, or there's a way to name it. README.md says "Every frame is
  kept, so a bad one can be withdrawn", and NOTES.md only excepts older names of over 200 bytes.
- Seen: each try prints `confirmed withdrawal, 0 points changed`, and the row stays. An argument
  can't hold a NUL, so the first frame can only be withdrawn by its satellite. The second can't be
  withdrawn at all, since a withdrawal needs one of the two names. `latest` lists it, but can't be
  asked for that satellite.

**7. A store's path can't end in `/.`.**
- Input: upload a frame to `data`, and run `beacon -s data/. latest`.
- Right: its row, as with `data/`, or `.` from inside the folder.
- Seen: exit 3, the code for a missing or damaged store, with `"(an invalid path, such as one with a
  name that's empty, . or .., or contains a slash)"`. `upload` and `withdraw` fail in the same way.

### For the owner to decide
These follow from README.md or NOTES.md. I tried them, and they could hurt a user.

7. **A withdrawal of a garbled reboot count hides true frames once the satellite reaches it.** After
   `withdraw --satellite cube --reboots 5`, as in README.md's example with 68, a true frame from boot
   5 was set aside, and `latest` went on showing boot 4's value. Only the upload's confirmation says
   so, and it exits 0. Should the example give `--seconds` or `--until` too?
8. **A mistyped withdrawal is confirmed just like a right one.** `withdraw --station Oslo` matches no
   frame of oslo's, and prints `confirmed withdrawal, 0 points changed`. So does a right one whose
   frames aren't the latest. Should it say how many frames it matched?
9. **NOTES.md says to check each copy, but no query can.** I copied telemetry.frames, uploaded a
   frame, and then copied the log, as a backup of a store in use might. On that copy `latest`,
   `withdrawals` and an empty upload all succeed, but a real upload or a withdrawal is refused as
   damaged. It's rare: 400 copies by `cp` and `tar` during uploads were all sound. Should README.md
   say how to take a backup? `flock -s data cp -r data backup` waits for an upload's turn to end.
10. **Bad frames can only be withdrawn one command at a time, and each reads every kept frame.**
    Withdrawing 30 single frames from a million took 126 s, and other commands wait for each. With
    nine million frames, one withdrawal took 25 to 29 s. Should one command take several?
11. **A store on a disk that refuses syncs can't be queried,** which may include an archive on
    read-only media. With every sync failing with EROFS or EINVAL, `latest` exits 3 on a sound store.
