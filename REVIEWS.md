# Reviews

## 2027-01-07, of 404493d
I found four bugs. In none does `latest` show a wrong value, but the first loses confirmed frames.

I tried these on the built program:
- 29,000 random uploads, withdrawals and restores, with nulls and ties, against a model of my own.
  It checked every row, and the counts of the commands that weren't killed. 3,000 were killed.
- A kill or a disk error at each file operation of the three commands, on new, empty, ordinary and
  first-version stores, and around checkpoints. I didn't try a power loss.
- About 75 odd lines of JSON, odd names and options, and the store's own files as input.
- Stores that were cut, changed, linked, nested, or replaced while in use.
- Eight loops of commands at once, and five commands racing to a new store.
- A million frames of 30 points, also under 1,000 withdrawals, a frame of a million points, and a
  value of 300 MB. The time and memory for the million frames agree with README.md.

### Bugs, worst first
**1. If the store is replaced during an upload, the new store loses confirmed frames for good.**
- Input: upload cube's `v` from oslo to `data`, and copy `data` to `other`. Upload a later frame
  from perth to `other`. Start `beacon -s data upload big.jsonl`, with 300,000 frames of 30 points.
  About 0.1 s after it has locked data/telemetry.0, run `mv data old; mv other data`. The same
  happens if `--store` is a link, which is switched by `ln -sfn other current`.
- Right: the upload may fail, but `other` keeps what was confirmed in it (NOTES.md, rule 5 and
  "Every frame is kept"). `withdraw --station perth` then changes 1 point, as it did on a copy that
  was made before the swap.
- Seen: the upload exits 3, and says that "nothing is being saved". But the new store's
  telemetry.frames has grown to 108 MB, and perth's frame is no longer in it. Queries and uploads
  go on with no warning. From then on a new withdrawal exits 3 with "the kept frames are damaged",
  even after perth's frame is uploaded again.

**2. After a flood of bad points is withdrawn, every command still pays for them.**
- Input: upload one frame of 30 points from oslo. Upload 33,334 frames from perth that each have 30
  new point names, as from a broken decoder. Run `withdraw --station perth`, and then `latest`.
- Right: the table has 30 points again, so a query takes a few MB and under 0.1 s. It took 3 MB and
  2 ms before the flood. NOTES.md's rule 13 says that no command's memory grows with the kept
  frames.
- Seen: the 30 rows are right, but `latest`, `latest cube p0`, `withdrawals` and a one-frame upload
  each take 302 MB and 0.4 to 0.6 s. That lasted until I had uploaded another 54 MB of values. An
  upload that updates 30 points adds under 2 KB to the log, so at 10,000 a year it would last for
  about three years.

**3. In a store that has no frames yet, a killed upload can make `restore` fail.**
- Input: `upload </dev/null`, and `withdraw --station perth`. Kill the next upload, of one frame,
  as it creates telemetry.frames. I used `strace -f -e inject=openat2:signal=KILL:when=34`. A second
  withdrawal that's killed there does the same, and so does a disk error. Then run
  `restore --station perth`.
- Right: `confirmed restore, 0 points changed`. No kept frame was lost, and a command that's cut off
  is there in full or not at all (rule 5).
- Seen: exit 3, with `"data/telemetry.frames": no such file or folder`, each time that it's run.
  Uploading a frame mends it.

**4. A query can't name a point or a satellite that has certain private-use characters.**
- Input: upload `"points":{"a\udbff\ude80":1}`, whose name is `a` and U+10FE80. Run `latest cube`
  with that name, in UTF-8.
- Right: its row, since names are compared exactly. `latest` lists it, and `withdraw --satellite`
  matches a name with that character.
- Seen: exit 1, with `no value is known for "a\udbff\udef4\udbff\ude8f\udbff\udeba\udbff\ude80" of
  cube`. Real names are unlikely to have one.

### For the owner to decide
README.md or NOTES.md admits each of these. I tried them, and they could hurt a user.
1. **A bad copy can open without a warning, and the next upload erases the evidence.** With
   telemetry.end lost and telemetry.0 cut to 40 bytes, `latest` prints an empty table and exits 0,
   though telemetry.frames still has every frame. The next upload writes over those frames. Putting
   back the log from just before an upload that ended with a checkpoint loses that upload in the
   same way, even with telemetry.end whole. Should frames that the log doesn't count be reported,
   or saved elsewhere?
2. **Damage to the kept frames can't be mended.** After one changed byte, uploads are still
   confirmed, but no new withdrawal works, even once the passes are uploaded again. So nobody learns
   of it until a bad frame has to go. If the file is lost, every upload of a frame is refused too.
   Should there be a way to check the file, or to begin it again from the table?
3. **A null in a frame with a garbled reboot count hides its point, and leaves no clue.** True
   frames are then confirmed with `0 points updated`. A garbled value at least shows its reboot
   count in `latest`, but no command shows a null's frame, so an operator has to guess what to
   withdraw. Should "no value is known" say which frame cleared the point?
4. **Frames from the same second that disagree are settled silently.** 10 beats 9, since its text
   sorts first, and nothing shows that there was a conflict.
5. **A station whose clock says 1970 takes the credit** for each frame that it shares, and `latest`
   then says that a current value was heard in 1970.
6. **One suspended query can stop everything.** With a query's lock held, an upload waited, and the
   next query waited behind it. Both said so, and went on when I let go after 22 s.
