# Notes

## Rules that must always hold
1. A write is acknowledged only if everything pending can still be flushed within the reserve.
2. The price counts a shared block once, and an emergency flush never costs more than the price
   before it, whatever fails.
3. After a power cut within the model, each file has its last acknowledged name and exactly its
   acknowledged bytes, which for a log are the newest, up to its limit. In the model, the power may
   fail at any instant, and leave garbage in the block that was being written. Memory survives, the
   caller runs the emergency flush, and neither the device nor the capacitor fails during it.
4. When room is needed, the file whose saving releases the most energy goes first.
5. Repeated small appends cost few device writes, even while the reserve rises and falls.
6. A data block that fails harms no file but its own. In a flush, that always holds. On the mains,
   other files' appends succeed and a sync saves them, while the reserve has room beside that block.
7. A mount that only reads gives every byte of each file that the damage didn't touch, and never
   writes to the device, whatever is called afterwards.
8. An append to a log is never refused for want of space, whatever other files do.
9. Apart from a block that was itself torn or damaged, every byte that a log gives is the one that
   was appended at that position, even after a reset with no flush or a flush that fails.
10. A rename never changes any file's bytes, another file's name, or the free blocks.
11. The card never has one name twice, even after a write that was stored and reported an error.

## Other rules
### Saving
- Saving starts when the next change would take the price over the reserve, and no sooner.
- With nothing unsaved, the price is 0, without the startup.
- When choosing what to save, one "change" is all that's unsaved of one file.
- A file that's picked for saving and has several unsaved data blocks saves all but the newest, and
  then the choice is made again. Otherwise it's saved whole. Ties are broken by a seeded generator.
- Once making room, for changes or for a lower reserve, has taken two whole saves for each unsaved
  block that could stay, the next need for room saves everything, highest release first. So quiet
  files give up the reserve. That or a `sync` starts the count again.

### Failed blocks
- Neither a failed block nor a directory block that it keeps pending counts in any file's release.
- Failed blocks are also tried again when room is needed and nothing else can be saved. A write of
  no bytes tries its file's, and a write that's refused doesn't.
- A file can be removed even when its own failed blocks fill the reserve.
- A removal that the device fails leaves the file gone or whole.
- An emergency flush that can't switch to the capacitor, or runs out of power, fails with that fault
  even if a write failed earlier.
- After a flush that fails, a file's directory block stays pending if the file was cut short.

### Files and logs
- A `File` works across mounts of its volume.
- After a reset with no flush, renames in different directory blocks may be lost in any order.
- `open_log` refuses a limit of 0 before it looks at the name.
- A read before a log's start, or a write before its end, is refused even if it's of no bytes.

### The mount that only reads
- An entry makes no sense if, among other things, its first pointer is outside the data area, or the
  volume couldn't hold its blocks.
- A pointer block makes no sense if a pointer that's in use, even the one to the next pointer block,
  is outside the data area or names a block that the same file already has.
- A wrong or taken name, or a wrong limit or handle, is refused for that before `read_only`.
- `set_reserve` changes only what `reserve` returns, which starts at 0.
- A log with a bad pointer block is listed as cut short even if no kept byte was lost. If none can
  be reached, the log keeps its size, and starts there.
