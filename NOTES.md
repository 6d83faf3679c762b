# Notes

## Open questions
- **Should a file be removable after `set_reserve` has failed?** If failed blocks cost more than the
  new reserve, every change is refused, even the removal that would make room. The caller has to
  report the old reserve again, remove the file, and then report the new one.
- **Should `mount` cut a file short at a torn pointer block?** A failed write may leave garbage in
  one that the card's copy of the file uses. A sync still saves the other files, but after a reset
  only the reading mount gives them. Removing the file and syncing before the reset avoids that.

## Rules that must always hold
1. A write is acknowledged only if everything pending can still be flushed within the reserve.
2. An emergency flush never costs more than the price before it, whatever fails.
3. After a power cut within the model, every acknowledged byte is there, in the right file.
4. A block that several changes share is paid for once.
5. When room is needed, the file whose saving releases the most energy goes first.
6. Repeated small appends cost few device writes, even while the reserve rises and falls.
7. A data block that fails in a flush harms no file but its own.
8. A mount that only reads never writes to the device, whatever is called afterwards.
9. That mount gives every byte of each file that the damage didn't touch.
10. An append to a log is never refused for want of space, whatever other files do.
11. After a power cut within the model, a log has exactly its newest acknowledged bytes, up to its
    limit.
12. Apart from a block that was itself torn or damaged, every byte that a log gives is the one that
    was appended at that position, even after a reset with no flush or a flush that fails.
13. A rename never changes any file's bytes, another file's name, or the free blocks.
14. After a power cut within the model, each file has the last name that was acknowledged for it.
15. The card never has one name twice, even after a write that was stored and reported an error.
16. While the reserve has room beside it, one file's bad data block never stops another file's
    appends, nor keeps a sync from saving them.

## Other rules
- The model: power may fail at any instant, even in the middle of a block, which is then garbage.
  Memory survives on the capacitor, and the caller then runs the emergency flush. That costs a fixed
  startup and the same energy for each block written, and the device doesn't fail during it.
- A capacitor that falls short is outside the model, and may tear a block that synced files need.
- Saving starts when the next change would take the price over the reserve. There's no margin
  besides, so a caller who wants one reports a smaller reserve. A log also saves itself when it has
  filled its spare blocks, whatever the price.
- When choosing what to save, one "change" is all that's unsaved of one file.
- With nothing unsaved, the price is 0, without the startup.
- On a reserve of fewer than 7 blocks, every change is refused, and reading still works.
- If `set_reserve` fails, changes are refused until a later call of it succeeds.
- A file that's picked for saving and has several unsaved data blocks saves all but the newest, and
  then the choice is made again. Otherwise it's saved whole. Ties are broken by a seeded generator.
- Once making room, for changes or for a lower reserve, has taken two whole saves for each unsaved
  block that could stay, the next need for room saves everything, highest release first. So quiet
  files give up the reserve. That or a `sync` starts the count again.
- A data or pointer block that fails on the mains stays pending and priced. Its file keeps the size
  that it has on the card, and if it's now larger, its directory block stays pending too. Neither
  block counts in any file's release.
- Failed blocks are tried again by their file's next write (even of no bytes, but not if it's
  refused), by a sync or a flush, and when room is needed and nothing else can be saved.
- A write also fails if one of its own file's blocks fails while it's making room.
- A file can be removed even when its own failed blocks fill the reserve.
- A write that's refused changes no file. One that the device fails keeps a whole number of
  block-length steps from its start. A removal that it fails leaves the file gone or whole.
- A write can't start past the end of its file. A name is any text of 1 to 100 bytes.
- A `File` works across mounts of its volume, and never again once its file is removed. After a
  crash that lost changes, look files up by name again, since a lost file's handle may be reissued.
- Making a file with a removed file's name, or needing its slot or space, first saves everything.
- Like a small append, a rename may read its directory block, and saves if the reserve is full.
- A rename or a new file writes one block first if the card may still have its name in another
  directory block. That includes a name in a write that failed, until a write of that block
  succeeds.
- After a reset with no flush, each file has a name that it had at some time since the last sync,
  and no two have the same one. Renames in different directory blocks may be lost in any order.
- An emergency flush tries each block once, carries on past a write error, and then fails with it.
  It stops at once if it can't switch to the capacitor or runs out of power, and fails with that.
- A file whose blocks failed ends where the data of the earliest one begins, or at its size on the
  card if that's larger. If that isn't its whole size, its directory block stays pending too.
- An ordinary mount rewrites bitmap blocks that can't be read or disagree with the files, and counts
  them in `repairs`. It fails if such a write does, or the power.
- The reading mount leaves out an entry that can't be read or makes no sense. That includes one
  whose first pointer is outside the data area, or whose blocks the volume couldn't hold.
- It can't reach the data of a pointer block that can't be read or makes no sense, or of later ones.
  One makes no sense if a pointer that's in use, even the one to the next pointer block, is outside
  the data area or names a block that the same file already has.
- It then leaves out all files that share a name or a block. It can't tell which is wrong, so for
  each it reports as damaged one block that has that name or points to such a block.
- It refuses changes with `read_only`, though a wrong or taken name, or a wrong limit or handle, is
  refused first. `set_reserve` succeeds, and changes only what `reserve` returns, which starts at 0.
- It lists a log with a bad pointer block as cut short even if no kept byte was lost. If none can be
  reached, the log keeps its size, and starts there.
- `open_log` refuses a limit of 0 before it looks at the name. If the device fails, there's no log.
- A read before a log's start, or a write before its end, is refused even if it's of no bytes.
- Positions stay below 2^56 (72 PB), so an append that would take a log there gets `too_long`.
- The simulator tears a block whose write begins with some charge, but too little.
