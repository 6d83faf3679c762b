# flushfs

A write-back file system for devices with a backup capacitor. It buffers writes, and keeps a running
price for saving them all: every data, directory, pointer and bitmap block that a flush would write,
with shared blocks counted once. When the next write would take that price past the capacitor's
reserve, it first saves from the file that releases the most energy. So when the power fails, one
call saves every byte that was acknowledged.

## Using it
Add the package to a program with `stet add PATH_TO_THIS_FOLDER tower/flushfs`.

```stet
import tower/flushfs
import tower/flushfs/device { Device, Geometry }
import tower/flushfs/energy { Costs }
import tower/flushfs/simulator { Simulator }

fn main() {
  // Energy is in microjoules. This capacitor has 6,800 µF, and is usable from 5 V down to 3 V.
  costs = Costs { startup: 2000, block_write: 400 }
  reserve = energy.stored(6800, 5000, 3000)
  var card = Simulator.new(Geometry { block_size: 4096, block_count: 16_384 }, costs, reserve)

  var files = with Device = edit card {
    flushfs.format(max_files: 64)  // This erases the device, so do it only once.
    flushfs.mount(costs, reserve)
  }

  with Device = edit card { files.append(files.open("floor-42"), "sway 3.1\n") }
  Console.print("{files.price()} of {reserve} µJ")  // 3600 of 54400 µJ

  card.cut_power()
  with Device = edit card { files.emergency_flush() }

  card.restore_power(reserve)
  with Device = edit card {
    files = flushfs.mount(costs, reserve)
    Console.print(files.read_all(files.open("floor-42")).utf8_lossy())  // sway 3.1
  }
}
```

**Call `sync()` at intervals.** A reset with no flush, such as a crash or a watchdog's, can lose
everything since the last `sync`, and so can a capacitor that falls short. That may be far more than
`pending()` shows, because a file's new size can wait in memory long after its data is written.

Here's what syncing costs on the card above, with forty logs of 1,200,000 bytes. Each takes 50,000
readings of 24 bytes, one a second.

| Sync | Device writes | What a reset can lose |
|-|-:|-|
| Never | 11,595 | All 14 hours, which leaves every log empty |
| Every hour | 12,137 | An hour |
| Every 10 minutes | 15,086 | 10 minutes |
| Every minute | 46,426 | A minute |

That's about 42 writes for each sync: one for each log's last block, and two for the directory.

| Call | What it does |
|-|-|
| `format(max_files)`, `mount(costs, reserve)` | Make a volume, and open one. |
| `mount_read_only(costs)` | Open a volume that's damaged, or whose card has turned read-only. |
| `open(name)`, `find(name)`, `names()`, `remove(file)` | There's one flat directory. `open` makes a file that's missing. |
| `open_log(name, limit)` | Open a log, which keeps its newest `limit` bytes, or make one that's missing. |
| `rename(file, name)` | Give a file or a log a name that no other has. Its handles go on working. |
| `append(file, bytes)`, `write(file, at, bytes)` | Returning is the acknowledgment. A write no longer than a block is all or nothing. |
| `read(file, at, edit into)`, `read_all(file)`, `size(file)` | These see unsaved changes too. |
| `start(file)`, `limit(file)` | Where a log's bytes begin, and how many it keeps. An ordinary file has 0 and none. |
| `price()`, `pending()`, `reserve()`, `free_blocks()` | The running price, the blocks that it's for, its limit, and the space left. |
| `set_reserve(microjoules)` | Report the capacitor's energy as it charges or ages. |
| `sync()` | Save everything, on the mains. Call it before the program ends or mounts again, since a `FileSystem` that's dropped saves nothing. |
| `emergency_flush()` | Save everything, on the capacitor. Call it as soon as the power fails, and mount again afterward. |

**A mount has its card to itself,** and nothing checks that. A reading mount is out of date once
another mount writes, and may then give wrong bytes. A card that's swapped needs a new mount, and a
handle is only for its own volume.

For real hardware, provide the four operations of the `Device` port in device.stet, and measure your
worst-case `Costs`. demo/main.stet runs the logs of 40 floors through an earthquake. Build it with
`stet build demo/main.stet -o tmp/demo`, and run `tmp/demo`.

## Logs
A log is a file that keeps only its newest bytes. All its space is set aside when it's made, so it
can be appended to for years, however full the card gets.

```stet
log = files.open_log("floor-43", limit: 10)
files.append(log, "abcdefgh")
files.append(log, "ijklmn")
Console.print("{files.start(log)} to {files.size(log)}")  // 4 to 14
Console.print(files.read_all(log).utf8_lossy())  // efghijklmn
```

Positions count from the first byte ever appended, so an uploader can `read` on from where it left
off. If it has fallen behind, that's refused, and it can go on from `start(log)`. Otherwise a log is
opened, found, listed, priced, renamed and removed like any file.

| Refusal | What was asked for |
|-|-|
| `bad_limit` | A limit of 0. |
| `not_a_log`, `other_limit` | The name of an ordinary file, or of a log with another limit. |
| `no_space` | A new log that needs more than the free blocks. |
| `before_start` | A read that begins before the log's start. |
| `append_only` | A write that begins before its end. |
| `too_long` | An append that would take its size to 2^56 bytes. |

**Space.** Let `k` be the limit in blocks, rounded up. A log has `k + k / 8 + 3` data blocks, with
the division rounded down. Like any file, it has a pointer block for each `block_size / 4 - 1` of
those, rounded up. So on blocks of 4 KiB, a limit of 1,200,000 takes 293 + 36 + 3 + 1 = 333 blocks.
Making one writes its pointer blocks at once, and none of its data blocks. If that fails, there's no
log, and no space is lost.

**Writes.** The data blocks form a ring. Before a log reuses one that its entry on the card still
gives bytes from, it saves its data and then that entry. That takes up to two more writes each time
it has filled its spare blocks, so a limit of just a few blocks can double the writes.

**An append that's cut short** by the device keeps its whole steps, each a block long, and they may
push the log's older bytes out. One that's no longer than a block is all or nothing.

**After a reset with no flush,** or a flush that falls short, a log is as it was at some time since
the last `sync`. Each byte is right for its position, unless its own block was torn. A torn
directory block can still lose it, as it can any file.

Cards from before there were logs mount as they did, and can be given logs. **Don't mount a card
that has logs with an older version,** which would take them for ordinary files.

## Putting a log aside
To keep an earthquake's readings, rename its log, and start a fresh one under the old name.

```stet
var log = files.open_log("floor-44", limit: 1_200_000)
files.rename(log, "quake-44")

// The handle follows its log to the new name, so replace it before the next append.
log = files.open_log("floor-44", limit: 1_200_000)
```

The renamed log keeps its bytes, size, start and limit. A rename needs no free block and no place in
the directory, but **the fresh log needs both,** like any new one. So size the card for both sets.

| Refusal, in this order | What was asked for |
|-|-|
| `no_such_file` | A file that was removed. |
| `bad_name` | A name that isn't 1 to 100 bytes. |
| `name_taken` | A name that another file has. |
| `reserve_too_low`, `shut_down`, `read_only` | Any rename while changes are being refused. |

Otherwise, renaming a file to its own name succeeds and changes nothing. If the device fails, the
file keeps its old name.

A rename copies nothing. Like a small append, it waits in memory, for the price of one directory
block, and only saves something if the reserve is full. There's one exception, so that the card
never has a name twice. If the new name was only just given up by a file in another directory block,
and the card may still have it there, that block is written first. A write that reported an error
may have been stored, so its names count too. A new file that takes a renamed one's name waits for
the same write. After a `sync` that succeeds, no name needs it.

After a reset with no flush, each file has a name that it had at some time since the last `sync`.

## Choosing a reserve
It has to pay for at least 7 blocks. For few writes, allow three for each file that's being appended
to. If the reserve rises and falls, it's the lowest value that counts. These are 16-byte appends
from files that take turns, on blocks of 4 KiB, as measured by test/benchmark.stet. The times
include the simulator's.

| Files | Reserve, in blocks | Appends for each device write | Time for an append |
|-:|-:|-:|-:|
| 1 | 16 | 256 | 30 ns |
| 60 | 256 | 256 | 30 ns |
| 60 | 80 | 95 | 30 ns |
| 60 | 32 | 1.1 | 380 ns |
| 10,000 | 25,000 | 300 | 75 ns |
| 60 logs of 1 MiB | 256 | 250 | 30 ns |
| 60 logs of 4 KiB | 256 | 190 | 30 ns |

The price can reach the whole reserve. To afford a second try of a flush that the device fails,
report a reserve that's smaller by one `startup`, and by two `block_write`s for each block that may
fail. One is for that block, and the other for its file's directory block, which is written again.

Memory holds the unsaved blocks (twice, for those of the directory), the directory, 4 bytes for each
block in use, a bit for each block of the volume, and up to two old names for each place in the
directory. It also holds the names in each failed write of a directory block, until that block is
written. An ordinary mount reads the bitmap, the directory and every pointer block.

## When a block fails on the mains
If the device reports an error for a file's data or pointer block, that block stays in `pending()`
and `price()`, and the file keeps the size that it has on the card. If it's now larger, its
directory block stays pending too. Saving carries on with the other blocks.

| Call | What it does until that block is written |
|-|-|
| A write or an append to that file | It first tries the file's failed blocks again. If one fails, so does the call, with `io_error`, and no file changes. |
| Another file's change, or `set_reserve` | It only fails if the failed blocks and their directory blocks leave no room in the reserve. |
| `sync` | It tries them again. If one fails, it saves every other file, and then fails with `io_error`. |
| One that needs a removed file's name, place or space | It syncs first, and so may fail in the same way. A rename never has to. |

So if one file's appends keep failing while the others' succeed, that's the file to remove. Its
bytes can still be read until then. Bad blocks aren't remembered, so a later file may be given the
same one.

A write that fails may leave garbage in its block. After a reset, that does the same harm to synced
bytes as a block that fails in a flush. A loss of power, or a bad directory or bitmap block, fails
whichever call meets it.

## When a flush meets a bad block
It tries each block once, carries on, and fails with `io_error` at the end. Running out of power
stops it at once. Every file that doesn't depend on a failed block gets all its acknowledged bytes.

| The block that failed | What it costs |
|-|-|
| Data | Its file ends where this block's data begins, or at its size on the card if that's larger. That may cut a reading in two. No other file is harmed. |
| Pointer | The same, for the data that it names. But if the card's copy of the file already used this block, `mount` may find the volume damaged. |
| Directory | Its files may be lost, and `mount` may find the volume damaged. |
| Bitmap | No file depends on it. `mount` rewrites it, and fails if it can't. |

If several of a file's blocks fail, the earliest one counts.

**What a failed block held before may now be garbage,** even bytes that were synced. File contents
have no checksums to show it. What's unsaved stays in `pending()` and `price()`, and a second flush
that succeeds leaves every acknowledged byte on the card.

Nothing more is promised for a capacitor that falls short. It tears the block that it dies in, and
so does the simulator's.

## Reading a damaged card
`mount` rewrites a bitmap block that's wrong or can't be read, and counts it in `repairs`.
If `mount` fails, try `mount_read_only(costs)`. It ignores the bitmap and never writes, and on a
sound volume it gives the same files. It still fails for a bad superblock, an unsupported device or
no power.

```stet
files = flushfs.mount_read_only(costs)
Console.print("Damaged blocks: {files.damage.blocks}. Cut short: {files.damage.cut_short}")
```

- A directory entry that makes no sense is left out, and so are those of a block that can't be read.
- A file with a pointer block that makes no sense or can't be read ends just before the data that
  this block names. A log loses that part of its ring and the rest after it. Its start and size are
  then those of the newest unbroken run that's left, which may be empty.
- Files that then share a name or a block are all left out. There's no telling which is wrong, so
  each one's directory or pointer block is listed as damaged.
- Every change is refused with `read_only`, whatever reserve is reported. Opening a name that exists
  works, and `sync` and `emergency_flush` succeed and do nothing.

**Garbage can make sense by chance,** since only the superblock has a checksum. A directory block of
zeros looks like one with no files, and a wrong size or pointer can give a file wrong bytes, with no
damage reported. If it names a sound file's block, that file is left out too. Data blocks aren't
checked at all, and one that can't be read only fails the reads that need it.

## What's proved and what's tested
### Proved
**Acknowledged bytes survive.** These hold as long as the device reads back what it last stored. A
log's bytes are its newest, up to its limit. promise.stet defines the terms.
- Once a write or an append returns, a flush that succeeds would save its bytes and the file's new
  size. One that's refused changes nothing, and one that the device fails has made a whole number of
  its steps.
- No later call on that `FileSystem` changes or loses those bytes, whether it succeeds or fails,
  unless it writes over them, moves their log's start past them or removes their file. A removal
  through a stale handle is refused.
- After an emergency flush that succeeds, the next mount doesn't find the volume damaged. If it
  succeeds, it has the same names, sizes and limits, and reading a file gives those bytes.

That proof follows a byte from its write until it's read back after the next mount. Three things
around it are only tested:
- The byte also survives the changes made in later mounts.
- Saving part of a directory block ahead of a flush harms no other block on the card. That's done
  for a log's entry, for a rename, and for the neighbors of a file that has a failed block.
- Each mount finds the layout that the format stored. It's proved that only a format writes the
  superblock, and that its bytes decode to the layout that they were made from.

**The price.**
- It's never above the reserve that the file system last accepted.
- A call of `emergency_flush` never draws more than the price before it, by the `Costs` that it was
  given, even if the device fails. It reads nothing, and only the device can make it fail.
- It switches to the capacitor before its first write, and no other call ever switches.
- It writes only the blocks that were unsaved when it began, and none twice. If it succeeds, it has
  written them all, for exactly the price. So a shared block is priced once. If it fails, any block
  whose latest bytes it hasn't written is kept for the next try.

**A block that fails on the mains.** Its bytes are kept for the flush, as above. Once a write or an
append succeeds, the file system has no failed block on record for that file. What the table above
says of other files and of `sync`, and that the file doesn't grow on the card, are only tested.

**The ordinary mount.** Once it has read the files, only a failed write or a loss of power makes it
fail.

**A flush that meets an error.**
- It tries every block, unless it can't switch to the capacitor or runs out of power, and then it
  tries no more.
- Every byte that it writes is the latest, apart from the sizes of the files whose own blocks
  failed. So a failed data block doesn't change what's written for any other file.

What the next mount finds after such a flush is only tested. So it isn't proved that the card still
mounts, or that a file ends where the table above says and doesn't grow over its failed block.

**The mount that only reads.**
- It never writes or switches to the capacitor, and nor does any later call. Every change is refused
  and the price stays 0, while `sync`, `set_reserve` and `emergency_flush` succeed.
- Once it has a good superblock, only a loss of power makes it fail.
- A file whose entry and pointer blocks are intact and can be read has its whole size and all its
  blocks, unless another file that was read has its name or one of those blocks. Then both are left
  out. What it reads of a damaged file, and what it reports in `damage`, are only tested.

**What's saved when room is needed.** A file's release is exactly the number of blocks that saving
it whole takes off the price, unless the device fails. Each time a file is picked, it has the
highest release, and any block that another file is waiting on stays in the price. That room is made
by such picks, and how many it takes, are only tested.

**When a write is accepted.** A write or an append succeeds unless one of these happens:
- The device fails during that call. When another file's bad block can fail it is only tested.
- The file is gone, or the write starts past its end.
- An ordinary file would no longer fit in the volume. A log is never refused for want of space.
- A log is written before its end, or would reach 2^56 bytes.
- Changes are being refused. That only happens on a reserve of under 7 blocks, after a failed
  `set_reserve`, after an emergency flush, or on a mount that only reads.

**Logs.**
- Making one takes all its blocks from the free ones. A try that fails changes neither the files nor
  the number of free blocks, and each refusal is only given for its own reason.
- The rule for when a log saves its entry is safe: if the card has the size that the rule asks for,
  none of the bytes that the card gives is overwritten. That the entry and its data really reach the
  card in time, and so what a reset finds, is only tested.

**Renaming.**
- A rename is refused for just the reasons above, in that order, and then changes nothing. Otherwise
  it succeeds unless the device fails, and then every file keeps its name.
- Once it succeeds, the file is found by its new name and no other, with the same handle, size,
  start and limit. However it ends, it changes no other file's name, and no block is taken or freed.
- It changes no file's bytes, and after a flush that succeeds, the next mount finds the same file
  for each name. These have the same limits as the proof that acknowledged bytes survive.
- It only writes if the reserve is full, or if the file system's own record shows that the card may
  have the new name in another directory block. That the card never has a name twice is only tested.

**No call panics or runs forever,** so a write always makes room before it needs it. That covers
this package's own code, and not the libraries that it calls, your `Device`, or running out of
memory. After a mount, the device is only asked for whole blocks inside the volume. `stet add` still
counts 2 panics, 3 guards and 8 loops. The loops are proved to end by `stet prove`. One guard isn't
proved, and is on a count that would take 2^63 saves to overflow. The rest are the simulator's.

The proofs assume that Stet's libraries do what their claims say, and that the device's operations
return. The simulator is proved to charge for each write on the capacitor, to stay on it until it's
empty or the mains are back, and to tear the block that it dies in. The rest of its behavior is only
tested.

### Checked at run time
- `Costs.price` panics if the answer wouldn't fit in an Int. The file system's own calls never do.
- The simulator panics at a block that's off the device or the wrong size.

### Only tested
- Repeated small appends take few writes, even after other files have filled the reserve, and while
  it rises and falls.
- The bitmap on the device is right after a flush that succeeds, unless removing a file or making a
  log was cut short. No byte depends on it, as a mount rebuilds it.
- A format makes a volume that mounts, and a removed file's handle never reaches another file,
  unless changes were lost or the device was formatted again.
- If the capacitor falls short, or there's no flush at all, changes since the last `sync` may be
  lost, but the volume mounts and no file has another's bytes. That assumes no block was torn. A
  directory or pointer block that's left torn leaves the volume to `mount_read_only`.
- An ordinary mount refuses a superblock, a directory or pointers that make no sense. File contents
  have no checksums.
- On a sound volume, both mounts give the same files.
- The margin for a second flush is enough.
- A log takes no more than an ordinary file of its limit, an eighth and four blocks, and making one
  writes none of its data blocks.

The whole package is also compared with a plain model, through generated cuts, torn blocks, device
errors, bad blocks and mounts, and cut at every device operation of a day's logging.
Logs, renames and blocks that fail on the mains have models of their own, which add resets. That of
renames also has writes that are stored and report an error. test/rescue.stet flushes 200,000 files,
and as many logs, past 20,000 write errors. test/worn.stet syncs as many files past as many bad
blocks, and test/rotation.stet puts 200,000 logs aside.
