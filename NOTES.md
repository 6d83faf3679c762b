# Notes

## Open questions
- **What is the model?** SPEC.md doesn't define it. Here, power may fail at any instant, even in the
  middle of a block, which is then garbage. Memory survives on the capacitor, and the caller then
  runs the emergency flush. That costs a fixed startup and the same energy for each block written,
  and the device doesn't fail during it.
- **How near is "nears"?** Saving starts when the next change would take the price over the reserve.
  There's no margin besides, so a caller who wants one reports a smaller reserve.
- **What is one "change", when choosing what to save?** All that's unsaved of one file.
- **Should synced files survive a capacitor that falls short?** Blocks are rewritten in place, so if
  it dies in the middle of a directory or pointer block, the volume won't mount. Two copies of those
  blocks would prevent that, but need a new format. A mount that skips damaged files would limit it.
- **Should a flush carry on past a bad block?** It stops, so one data block that can't be written
  loses every file's unsaved appends. Carrying on would save the others, but would leave that file
  with wrong bytes and no checksum to show it.
- **Should a card that has turned read-only still mount?** It doesn't if its bitmap needs repair,
  though the files are whole. The alternative is a mount that only reads.

## Rules that must always hold
1. A write is acknowledged only if everything pending can still be flushed within the reserve.
2. An emergency flush never costs more than the running price.
3. After a power cut, every acknowledged byte is there, in the right file.
4. A block that several changes share is paid for once.
5. When room is needed, the file whose saving releases the most energy goes first.
6. Repeated small appends cost few device writes.

## Other rules
- With nothing unsaved, the price is 0, without the startup.
- On a reserve of fewer than 7 blocks, every change is refused, and reading still works.
- If `set_reserve` fails, changes are refused until a later call of it succeeds.
- A file that's picked for saving and has several unsaved data blocks saves all but the newest, and
  then the choice is made again. Otherwise it's saved whole. Ties are broken by a seeded generator.
- Once making room has taken two whole saves for each unsaved block, everything is saved, highest
  release first. So quiet files give up the reserve. That or a `sync` starts the count again.
- A write that's refused changes no file. One that the device fails keeps a whole number of
  block-length steps from its start. A removal that it fails leaves the file gone or whole.
- A write can't start past the end of its file. A name is any text of 1 to 100 bytes.
- A `File` works across mounts of its volume, and never again once its file is removed. After a
  crash that lost changes, look files up by name again, since a lost file's handle may be reissued.
- Reusing a removed file's name, or needing its slot or its space, first saves everything.
- An emergency flush stops at a device error. Calling it again resumes, and pays the startup again.
- A mount rewrites bitmap blocks that disagree with the files, and counts them in `repairs`.
