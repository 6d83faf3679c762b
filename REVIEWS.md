# Reviews

## 2027-01-08, at 5b57196
"The tower" is 16,384 blocks of 4 KiB, formatted for 64 files, with a startup of 2,000, 400 for a
block and a reserve of 54,400.

**Tried,** from a program that added the package with `stet add`:
- 9,000 random runs of 400 calls against a new model, on cards that fill up. They mixed files, logs,
  overwrites, renames, removals, odd names, changes of reserve, cuts and mounts. Failed writes left
  their block as it was, as garbage, or fully stored. No acknowledged byte or name was lost within
  the power model, and each flush cost just its price. Five runs left the card damaged, as in bug 2.
- Cards of 32 GiB to 1 TiB, blocks of 512 bytes to 1 MiB, 500,000 files, and a log that nearly fills
  the card. The slowest call was the reading mount, at 6 s.
- Blocks that stay bad, the README's examples, the demo, and the gaps below.

### Bugs
**1. One bad data block in normal running stops every floor's logging.**
- Input: on the tower, make logs floor-1 to floor-40 with limits of 1,200,000, and sync. From then
  on, the device fails each write of block 4, which is floor-1's first data block, with `io_error`.
  The floors take turns to append 24 bytes, for 3,600 rounds, and the caller carries on past errors.
- Right answer: the other 39 floors go on logging, since none of their blocks is bad. Rule 7 only
  says so of a flush, but the owner's ticket for it was "One bad block shouldn't cost every floor
  its readings". An earthquake after this point wouldn't be recorded on any floor.
- What it did: 113,631 of the other floors' 140,400 appends failed with `io_error`. Counting from 0,
  the first was in round 512, and none succeeded after round 852. After a cut, a flush and a mount,
  all stopped again within 1,200 rounds. Ordinary files do the same. Removing floor-1 ends it, but
  the error doesn't say which file to remove.
- `sync` is stopped too. With 100 bytes unsaved in each log, 100 calls of it left 32 logs empty on
  the card, where only floor-1 has a bad block.

**2. A write that reports an error, but was stored, can leave a name on the card twice.**
- Input: on the tower, make files floor-1 to floor-40, give each "hello", and sync. Rename floor-1
  to quake, and sync. The device stores that one write and then fails with `io_error`, which
  device.stet allows. Rename quake to quake-old, rename floor-40 to quake, and append "more" to it.
  Sync, and cut the power cleanly after two writes. Mount with no flush.
- Right answer: the card mounts with 40 files. No block is torn, and NOTES.md says that after a
  reset with no flush no two files have the same name. That's what happens if the failed write
  stores nothing.
- What it did: `mount` failed with `damaged(3)`. The reading mount gave 38 files, and left out both
  floor-1's and floor-40's, though their bytes were synced.

### For the owner to decide
Each was tried. All but the last are in README.md or NOTES.md already.
- **A data block that fails in a flush can turn synced bytes to garbage, and no later call says so.**
  A log with 100 synced bytes and 100 unsaved came back as 100 wrong ones, with no damage reported.
- **A capacitor that's a little short can lose most floors' synced readings.** With 40 logs, 18,300
  against a price of 18,800 tore the first directory block. `mount` refused the card, and the
  reading mount gave 8 logs. Only a format makes the card writable again.
- **Only 9 of the tower's 40 logs get a fresh one** when they're put aside as README.md shows. The
  other 31 are already renamed by then. This is an open question in NOTES.md.
- **After a reset, a lost file's handle can reach another file.** One for "lost", which was never
  synced, read the bytes of "other", which was made after the next mount.
- **A bitmap block that can't be read makes `mount` fail,** even on a card where writing it again
  would cure it. No file depends on that block, and the reading mount ignores it.

### What's called proved
Each of these slips was made in a scratch copy, and `stet prove` still passed with all 598 claims.
The committed code has none of them. README.md now calls those parts only tested.
- The flush writes the directory before the data, or is told of no file's entry. Either way, a file
  would grow over its failed block.
- Saving a log's entry writes to the block before the right one, and so over other files' entries.
- Making room saves the first file that's waiting, and not the one that releases the most.
