# Notes

## Open questions
- **What is the model?** SPEC.md doesn't define it. Here, power may fail at any instant, even in the
  middle of a block, which is then garbage. Memory survives on the capacitor, and the caller then
  runs the emergency flush. That costs a fixed startup and the same energy for each block written,
  and the device doesn't fail during it.
- **How near is "nears"?** Saving starts when the next change would take the price over the reserve.
  There's no margin besides, so a caller who wants one reports a smaller reserve.
- **What is one "change", when choosing what to save?** All that's unsaved of one file.

## Rules that must always hold
1. A write is acknowledged only if everything pending can still be flushed within the reserve.
2. An emergency flush never costs more than the running price.
3. After a power cut, every acknowledged byte is there, in the right file.
4. A block that several changes share is paid for once.
5. When room is needed, the file whose saving releases the most energy goes first.
6. Repeated small appends cost few device writes.
