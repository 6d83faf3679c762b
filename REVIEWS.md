# Reviews

## 2027-01-08, at 5b57196
"The tower" is 16,384 blocks of 4 KiB, formatted for 64 files, with a startup of 2,000, 400 for a
block and a reserve of 54,400.

**Tried,** from a program that added the package with `stet add`:
- 9,000 random runs of 400 calls against a new model, on cards that fill up. They mixed files, logs,
  overwrites, renames, removals, odd names, changes of reserve, cuts and mounts. Failed writes left
  their block as it was, as garbage, or fully stored. No acknowledged byte or name was lost within
  the power model, and each flush cost just its price. Five runs left the card damaged, as in bug 2.
- Cards of 32 GiB to 1 TiB, blocks of 512 bytes to 1 MiB, 500,000 files, and a log that nearly fills
  the card. The slowest call was the reading mount, at 6 s.
- Blocks that stay bad, the README's examples, the demo, and the gaps below.

### Bugs
**1. One bad data block in normal running stops every floor's logging.**
- Input: on the tower, make logs floor-1 to floor-40 with limits of 1,200,000, and sync. From then
  on, the device fails each write of block 4, which is floor-1's first data block, with `io_error`.
  The floors take turns to append 24 bytes, for 3,600 rounds, and the caller carries on past errors.
- Right answer: the other 39 floors go on logging, since none of their blocks is bad. Rule 7 only
  says so of a flush, but the owner's ticket for it was "One bad block shouldn't cost every floor
  its readings". An earthquake after this point wouldn't be recorded on any floor.
- What it did: 113,631 of the other floors' 140,400 appends failed with `io_error`. Counting from 0,
  the first was in round 512, and none succeeded after round 852. After a cut, a flush and a mount,
  all stopped again within 1,200 rounds. Ordinary files do the same. Removing floor-1 ends it, but
  the error doesn't say which file to remove.
- `sync` is stopped too. With 100 bytes unsaved in each log, 100 calls of it left 32 logs empty on
  the card, where only floor-1 has a bad block.

**2. A write that reports an error, but was stored, can leave a name on the card twice.**
- Input: on the tower, make files floor-1 to floor-40, give each "hello", and sync. Rename floor-1
  to quake, and sync. The device stores that one write and then fails with `io_error`, which
  device.stet allows. Rename quake to quake-old, rename floor-40 to quake, and append "more" to it.
  Sync, and cut the power cleanly after two writes. Mount with no flush.
- Right answer: the card mounts with 40 files. No block is torn, and NOTES.md says that after a
  reset with no flush no two files have the same name. That's what happens if the failed write
  stores nothing.
- What it did: `mount` failed with `damaged(3)`. The reading mount gave 38 files, and left out both
  floor-1's and floor-40's, though their bytes were synced.

### For the owner to decide
Each was tried. All but the last are in README.md or NOTES.md already.
- **A data block that fails in a flush can turn synced bytes to garbage, and no later call says so.**
  A log with 100 synced bytes and 100 unsaved came back as 100 wrong ones, with no damage reported.
- **A capacitor that's a little short can lose most floors' synced readings.** With 40 logs, 18,300
  against a price of 18,800 tore the first directory block. `mount` refused the card, and the
  reading mount gave 8 logs. Only a format makes the card writable again.
- **Only 9 of the tower's 40 logs get a fresh one** when they're put aside as README.md shows. The
  other 31 are already renamed by then. This is an open question in NOTES.md.
- **After a reset, a lost file's handle can reach another file.** One for "lost", which was never
  synced, read the bytes of "other", which was made after the next mount.
- **A bitmap block that can't be read makes `mount` fail,** even on a card where writing it again
  would cure it. No file depends on that block, and the reading mount ignores it.

### What's called proved
Each of these slips was made in a scratch copy, and `stet prove` still passed with all 598 claims.
The committed code has none of them. README.md now calls those parts only tested.
- The flush writes the directory before the data, or is told of no file's entry. Either way, a file
  would grow over its failed block.
- Saving a log's entry writes to the block before the right one, and so over other files' entries.
- Making room saves the first file that's waiting, and not the one that releases the most.

## 2027-01-08, at 6cb0018
The code hasn't changed since the review above, so its two bugs stand. "The forty logs" are floor-1
to floor-40 on the tower, made in that order with limits of 1,200,000, and synced. A reading is 24
bytes.

**Tried,** from a program that added the package:
- A reset after every write that was stored, in 6,000 random runs of 300 calls, with read errors,
  write errors that store nothing, and flushes that fail and are tried again. Both kinds of mount
  gave allowed names, sizes and bytes on all 1.9 million cards.
- Device writes with a reserve that keeps changing, and in 2,000 mixes of busy and quiet files on
  the reserve that README.md advises. The worst mix took 5.3 writes for each block filled.
- Times for a million chained renames, for syncs after 200,000 removals, and for appends just after
  a log of 24 or 192 GiB is made. None was slow enough to matter.
- Each bit of a log's entry flipped, a `Device` on a real file, and the gaps below.

### Bugs
**3. If the reported reserve dips between readings, each small append costs two device writes.**
Nothing is lost, but the card wears some 300 times as fast.
- Input: make the forty logs, and give floor-1 to floor-32 one reading each. Then, 10,000 times,
  call `set_reserve(14_800)`, append a reading to floor-40, and call `set_reserve(14_000)`. That's a
  weak capacitor which sags by 5% after each reading.
- Right answer: a few writes for each block filled, by rule 6. README.md says that this holds "even
  after other files have filled the reserve", and advises 3 blocks for a busy file, where 14,000
  pays for 30. A steady 14,000 takes 65 writes, so having more energy at times shouldn't cost more.
- What it did: 20,043 writes, and 28 data blocks were still unsaved at the end. Rising to 54,400
  instead took 20,042, and a dip after every tenth reading took 2,064. Without the 32 quiet floors'
  readings, it took 58.

### For the owner to decide
Each was tried. README.md or NOTES.md allows these:
- **With no `sync`, a reset or a short capacitor can lose a whole log's worth of readings.** The
  forty logs took 50,000 readings each, which is 14 hours, and only 127 blocks were pending. After a
  reset, all forty were empty. So they were after a flush on 52,000 against a price of 52,800, and
  that mount gave no warning. README.md doesn't advise syncing from time to time.
- **One pointer block that fails in a flush can lose all of an ordinary file's synced bytes.** One
  of forty files of 1,000,000 synced bytes was given 4,096 more, and the flush tore its pointer
  block. `mount` refused the card, and the reading mount gave that file 0 bytes.
- **Damage to the directory can pass both mounts.** Of the 1,024 bits in a full log's entry, 55 gave
  wrong bytes with no error when flipped. With block 2 zeroed, `mount` gave 8 of the forty logs, and
  freed the others' blocks for reuse. The only sign was a `repairs` of 1.
- **The version from before logs mounts a card that has them, and damages it.** After it wrote one
  5-byte file, today's `mount` refused the card, and the reading mount left out floor-1.

Neither warns of these:
- **A reading mount beside a live one gives wrong bytes, against rule 12 if that use is allowed.** A
  full log of 1,200,000 took 240,000 more after the reading mount was made. `read_all` on that mount
  then gave the newest 80,128 bytes at positions 0 and up, with no error.
- **An uploader can miss readings after a reset.** It had read 2,400 unsaved bytes, and the log went
  back to 0. Reading on from 2,400, as README.md advises, was never refused, and skipped the next
  100 readings.
- **A log whose last, part-filled block can't be read takes no more readings,** even after a mount,
  and even if writing that block would cure it. All 2,000 appends failed. Other floors carried on.
- **A card that's swapped without a new mount is overwritten.** `sync` succeeded, and left the other
  card damaged, with its file gone. A handle from one card also reaches a file on another.
