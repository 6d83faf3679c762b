# flushfs

flushfs keeps sensor files safe when the power fails without warning, as it may in a tower during an
earthquake. It's a write-back file system for a device, such as a flash card, that has a backup
capacitor.

Writes wait in memory, so that small appends are fast and don't wear the card out. The package keeps
a running *price*, which is the energy that it would take to save all the data, directory, pointer
and bitmap blocks that are waiting. It never lets that price pass the *reserve*, which is the energy
in the capacitor. When a write needs room, it first saves from the file that releases the most
energy. So when the power fails, one call saves every byte that was acknowledged.

Read the [limits](#limits) before you rely on it. The last two sections say
[what is proved](#what-is-proved) and [what is only tested](#what-is-only-tested).

## Logging a tower's floors
Add the package to a program with `stet add PATH_TO_THIS_FOLDER tower/flushfs`. This program logs
forty floors on a simulated card, syncs every ten minutes, and reads the logs back after a cut.

```stet
import tower/flushfs
import tower/flushfs/device { Device, Geometry }
import tower/flushfs/energy { Costs }
import tower/flushfs/simulator { Simulator }

// Energy is in microjoules. This capacitor has 6,800 µF, and is usable from 5 V down to 3 V.
const costs = Costs { startup: 2000, block_write: 400 }
const reserve = energy.stored(6800, 5000, 3000)

fn main() {
  var card = Simulator.new(Geometry { block_size: 4096, block_count: 16_384 }, costs, reserve)
  var files = with Device = edit card {
    flushfs.format(max_files: 64)  // This erases the device, so do it only once.
    flushfs.mount(costs, reserve)
  }

  // Each floor has a log, which keeps its newest 1,200,000 bytes, and takes a reading a second.
  with Device = edit card {
    logs = List.filled_by(40, index => files.open_log("floor-{index + 1}", limit: 1_200_000))
    files.sync()
    for second in 1..=1500 {
      for log in logs { files.append(log, "{second} s: sway 3.1\n") }
      if second % 600 == 0 { files.sync() }
    }
  }

  // The power fails five minutes after the last sync.
  card.cut_power()
  Console.print("The flush takes {files.price()} of {reserve} µJ.")
  with Device = edit card { files.emergency_flush() }

  card.restore_power(reserve)
  with Device = edit card {
    files = flushfs.mount(costs, reserve)
    for floor in 1..=40 {
      readings = files.read_all(files.open("floor-{floor}")).utf8_lossy()
      Console.print("Floor {floor} has {readings.lines().size} readings.")
    }
  }
}
```

It prints this, and the same for the other floors:

```text
The flush takes 34800 of 54400 µJ.
Floor 1 has 1500 readings.
Floor 2 has 1500 readings.
```

For real hardware, provide the four operations of the `Device` port in device.stet, and measure your
worst-case `Costs`. A real cut may strike during a call, which then fails with `no_power`. Run the
emergency flush all the same, as demo/main.stet does. To try that demo, build it with
`stet build demo/main.stet -o tmp/demo`, and run `tmp/demo`.

## How often to sync
**Call `sync()` at intervals.** A reset with no flush, such as a crash or a watchdog's, can lose
everything since the last `sync`, and so can a capacitor that falls short. That may be far more than
`pending()` shows, because a file's new size can wait in memory long after its data is written.

Here's what syncing costs on the card above, with forty logs of 1,200,000 bytes. Each takes 50,000
readings of 24 bytes, one a second.

| Sync | Device writes | What a reset can lose |
|-|-:|-|
| Never | 11,595 | All 14 hours, which leaves every log empty |
| Every hour | 12,137 | An hour |
| Every 10 minutes | 15,086 | 10 minutes |
| Every minute | 46,426 | A minute |

That's about 42 writes for each sync: one for each log's last block, and two for the directory.

## The calls
| Call | What it does |
|-|-|
| `format(max_files)`, `mount(costs, reserve)` | Make a volume, and open one. |
| `mount_read_only(costs)` | Open a volume that's damaged, or whose card has turned read-only. |
| `open(name)`, `find(name)`, `names()`, `remove(file)` | There's one flat directory. `open` makes a file that's missing. |
| `open_log(name, limit)` | Open a log, which keeps its newest `limit` bytes, or make one that's missing. |
| `rename(file, name)` | Give a file or a log a name that no other has. Its handles go on working. |
| `append(file, bytes)`, `write(file, at, bytes)` | Returning is the acknowledgment. A write no longer than a block is all or nothing. |
| `read(file, at, edit into)`, `read_all(file)`, `size(file)` | These see unsaved changes too. |
| `start(file)`, `limit(file)` | Where a log's bytes begin, and how many it keeps. An ordinary file has 0 and none. |
| `price()`, `pending()`, `reserve()`, `free_blocks()` | The running price, the blocks that it's for, its limit, and the space left. |
| `set_reserve(microjoules)` | Report the capacitor's energy as it charges or ages. |
| `sync()` | Save everything, on the mains. Call it before the program ends or mounts again, since a `FileSystem` that's dropped saves nothing. |
| `emergency_flush()` | Save everything, on the capacitor. Call it as soon as the power fails, and mount again afterward. |

## Logs
A log is a file that keeps only its newest bytes. All its space is set aside when it's made, so it
can be appended to for years, however full the card gets.

```stet
log = files.open_log("floor-43", limit: 10)
files.append(log, "abcdefgh")
files.append(log, "ijklmn")
Console.print("{files.start(log)} to {files.size(log)}")  // 4 to 14
Console.print(files.read_all(log).utf8_lossy())  // efghijklmn
```

Positions count from the first byte ever appended, so an uploader can `read` on from where it left
off. If it has fallen behind, that's refused, and it can go on from `start(log)`. Otherwise a log is
opened, found, listed, priced, renamed and removed like any file.

| Refusal | What was asked for |
|-|-|
| `bad_limit` | A limit of 0. |
| `not_a_log`, `other_limit` | The name of an ordinary file, or of a log with another limit. |
| `no_space` | A new log that needs more than the free blocks. |
| `before_start` | A read that begins before the log's start. |
| `append_only` | A write that begins before its end. |
| `too_long` | An append that would take its size to 2^56 bytes. |

**Space.** Let `k` be the limit in blocks, rounded up. A log has `k + k / 8 + 3` data blocks, with
the division rounded down. Like any file, it has a pointer block for each `block_size / 4 - 1` of
those, rounded up. So on blocks of 4 KiB, a limit of 1,200,000 takes 293 + 36 + 3 + 1 = 333 blocks.
Making one writes its pointer blocks at once, and none of its data blocks. If that fails, there's no
log, and no space is lost.

**Writes.** The data blocks form a ring. Before a log reuses one that its entry on the card still
gives bytes from, it saves its data and then that entry. That takes up to two more writes each time
it has filled its spare blocks, so a limit of just a few blocks can double the writes.

**An append that's cut short** by the device keeps its whole steps, each a block long, and they may
push the log's older bytes out. One that's no longer than a block is all or nothing.

## Putting a log aside
To keep an earthquake's readings, rename its log, and start a fresh one under the old name.

```stet
var log = files.open_log("floor-44", limit: 1_200_000)
files.rename(log, "quake-44")

// The handle follows its log to the new name, so replace it before the next append.
log = files.open_log("floor-44", limit: 1_200_000)
```

The renamed log keeps its bytes, size, start and limit. A rename needs no free block and no place in
the directory, but **the fresh log needs both,** like any new one. So size the card for both sets.

| Refusal, in this order | What was asked for |
|-|-|
| `no_such_file` | A file that was removed. |
| `bad_name` | A name that isn't 1 to 100 bytes. |
| `name_taken` | A name that another file has. |
| `reserve_too_low`, `shut_down`, `read_only` | Any rename while changes are being refused. |

Otherwise, renaming a file to its own name succeeds and changes nothing. If the device fails, the
file keeps its old name.

A rename copies nothing. Like a small append, it waits in memory, for the price of one directory
block, and only saves something if the reserve is full. There's one exception, so that the card
never has a name twice. If the new name was only just given up by a file in another directory block,
and the card may still have it there, that block is written first. A write that reported an error
may have been stored, so its names count too. A new file that takes a renamed one's name waits for
the same write. After a `sync` that succeeds, no name needs it.

## Choosing a reserve
A flush costs one `startup`, and one `block_write` for each block. The reserve has to pay for at
least 7 blocks, or every change is refused, though reading still works. For few writes, allow three
blocks for each file that's being appended to. If the reserve rises and falls, it's the lowest value
that counts.

The table is for 16-byte appends from files that take turns, on blocks of 4 KiB, as measured by
test/benchmark.stet. The times include the simulator's.

| Files | Reserve, in blocks | Appends for each device write | Time for an append |
|-:|-:|-:|-:|
| 1 | 16 | 256 | 30 ns |
| 60 | 256 | 256 | 30 ns |
| 60 | 80 | 95 | 30 ns |
| 60 | 32 | 1.1 | 380 ns |
| 10,000 | 25,000 | 300 | 75 ns |
| 60 logs of 1 MiB | 256 | 250 | 30 ns |
| 60 logs of 4 KiB | 256 | 190 | 30 ns |

The price can reach the whole reserve. To afford a second try of a flush that the device fails,
report a reserve that's smaller by one `startup`, and by two `block_write`s for each block that may
fail. One is for that block, and the other for its file's directory block, which is written again.

## When a block fails on the mains
If the device reports an error for a file's data or pointer block, that block stays in `pending()`
and `price()`, and the file keeps the size that it has on the card. If it's now larger, its
directory block stays pending too. Saving carries on with the other blocks.

| Call | What it does until that block is written |
|-|-|
| A write or an append to that file | It first tries the file's failed blocks again. If one fails, so does the call, with `io_error`, and no file changes. It also fails if one of its file's blocks fails while it's making room. |
| Another file's change, or `set_reserve` | It only fails if the failed blocks and their directory blocks leave no room in the reserve. |
| `sync` | It tries them again. If one fails, it saves every other file, and then fails with `io_error`. |
| One that needs a removed file's name, place or space | It syncs first, and so may fail in the same way. A rename never has to. |

So if one file's appends keep failing while the others' succeed, that's the file to remove. Its
bytes can still be read until then. A loss of power, or a bad directory or bitmap block, fails
whichever call meets it.

## When a flush meets a bad block
It tries each block once, carries on, and fails with `io_error` at the end. Running out of power
stops it at once. Every file that doesn't depend on a failed block gets all its acknowledged bytes.

| The block that failed | What it costs |
|-|-|
| Data | Its file ends where this block's data begins, or at its size on the card if that's larger. That may cut a reading in two. No other file is harmed. |
| Pointer | The same, for the data that it names. But if the card's copy of the file already used this block, `mount` may find the volume damaged. |
| Directory | Its files may be lost, and `mount` may find the volume damaged. |
| Bitmap | No file depends on it. `mount` rewrites it, and fails if it can't. |

If several of a file's blocks fail, the earliest one counts. What's unsaved stays in `pending()` and
`price()`, and a second flush that succeeds leaves every acknowledged byte on the card.

## Reading a damaged card
`mount` rewrites a bitmap block that's wrong or can't be read, and counts it in `repairs`.
If `mount` fails, try `mount_read_only(costs)`. It ignores the bitmap and never writes, and on a
sound volume it gives the same files. It still fails for a bad superblock, an unsupported device or
no power.

```stet
files = flushfs.mount_read_only(costs)
Console.print("Damaged blocks: {files.damage.blocks}. Cut short: {files.damage.cut_short}")
```

- A directory entry that makes no sense is left out, and so are those of a block that can't be read.
- A file with a pointer block that makes no sense or can't be read ends just before the data that
  this block names. A log loses that part of its ring and the rest after it. Its start and size are
  then those of the newest unbroken run that's left, which may be empty.
- Files that then share a name or a block are all left out. There's no telling which is wrong, so
  each one's directory or pointer block is listed as damaged.
- Every change is refused with `read_only`, whatever reserve is reported. Opening a name that exists
  works, and `sync` and `emergency_flush` succeed and do nothing.

## Limits
### Power cuts and resets
- **The promise depends on the emergency flush.** Memory has to survive the cut, your program has to
  call `emergency_flush`, and the capacitor has to give the reserve that you reported. One that
  falls short tears the block that it dies in, even if synced files need that block. So does the
  simulator's.
- **A reset with no flush can lose everything since the last `sync`,** and so can a flush that falls
  short. Each log is then as it was at some time since that sync, and each file has a name that it
  had in that time. A log's bytes are right for their positions, unless their own block was torn. A
  torn directory block can lose any file in it.
- **After a reset a log may go back, so an uploader should only count on what was synced.** A read
  past the log's new end isn't refused, but gives no bytes. Later readings then take positions that
  the uploader may think it has already sent.
- **After changes are lost, look files up by name again,** since a lost file's handle may be given
  to another file.

### Bad blocks
- **If failed blocks cost more than a lower reserve, `set_reserve` fails.** The old reserve stands,
  and every change is refused with `reserve_too_low` until a `set_reserve` succeeds. That includes
  the removal that would make room. So report the old reserve again, remove the file, and then
  report the lower one.
- **`mount` doesn't cut a file short at a torn pointer block.** A failed write may leave garbage in
  one that the card's copy of the file uses. A sync still saves the other files, but after a reset
  `mount` finds the card damaged, and only `mount_read_only` gives them. To avoid that, remove the
  file and sync before the reset.
- **A file whose part-filled last block can't be read takes no more appends,** since each has to
  read that block first. Rename the file, and start another under its name.
- **A write that fails may leave garbage in its block, even over bytes that were synced.** That's so
  both on the mains and in a flush, and file contents have no checksums to show it.
- **Bad blocks aren't remembered,** so once a file is removed, a later one may be given its bad
  block.
- **Garbage can make sense by chance,** since only the superblock has a checksum. A directory block
  of zeros looks like one with no files, and a wrong size or pointer can give a file wrong bytes,
  with no damage reported. If it names a sound file's block, `mount_read_only` leaves that file out
  too. Data blocks aren't checked at all, and one that can't be read only fails the calls that need
  it.

### Cards, files and memory
- **A mount has its card to itself,** and nothing checks that. A reading mount is out of date once
  another mount writes, and may then give wrong bytes. A card that's swapped needs a new mount, and
  a handle is only for its own volume.
- **Don't mount a card that has logs with a version from before there were logs,** which would take
  them for ordinary files. That version's cards mount as they did, and can be given logs.
- **Names and files have fixed limits.** A name is any text of 1 to 100 bytes, and a volume takes
  only as many files as it was formatted for. A write can't start past the end of its file.
- **Memory grows with the volume.** It holds the unsaved blocks (twice, for those of the directory),
  the directory, 4 bytes for each block in use, and a bit for each block of the volume. Until a
  directory block is written, it also holds two copies of each name that was given up there, or was
  in a failed write of it. An ordinary mount reads the bitmap, the directory and every pointer
  block.
- **Two mistakes of a caller's panic.** `Costs.price` does if the answer wouldn't fit in an Int,
  which the file system's own calls never cause. The simulator does at a block that's off the device
  or the wrong size.

## What is proved
`stet prove` checks the claims behind this section. The proofs assume that Stet's libraries do what
their claims say, and that the device's operations return. The next section says where they stop.

**Acknowledged bytes survive,** from their write until they're read back after the next mount. This
holds as long as the device reads back what it last stored, and that mount finds the same layout. A
log's bytes are its newest, up to its limit. promise.stet defines the terms.
- Once a write or an append returns, a flush that succeeds would save its bytes and the file's new
  size. One that's refused changes nothing, and one that the device fails has made a whole number of
  its steps.
- No later call on that `FileSystem` changes or loses those bytes, whether it succeeds or fails,
  unless it writes over them, moves their log's start past them or removes their file. A removal
  through a stale handle is refused.
- After an emergency flush that succeeds, the next mount doesn't find the volume damaged. If it
  succeeds, it has the same names, sizes and limits, and reading a file gives those bytes.
- Only a format writes the superblock, and its bytes decode to the layout that they were made from.

**The price covers the flush.**
- The price is never above the reserve that the file system last accepted.
- A call of `emergency_flush` never draws more than the price before it, by the `Costs` that it was
  given, even if the device fails. It reads nothing, and only the device can make it fail.
- The flush switches to the capacitor before its first write, and no other call ever switches.
- It writes only the blocks that were unsaved when it began, and none twice. If it succeeds, it has
  written them all, for exactly the price. So a shared block is priced once. If it fails, any block
  whose latest bytes it hasn't written is kept for the next try.

**A flush carries on past an error.**
- It tries every block, unless it can't switch to the capacitor or runs out of power, and then it
  tries no more.
- Every byte that it writes is the latest, apart from the sizes of the files whose own blocks
  failed. So a failed data block doesn't change what's written for any other file.

**A block that fails on the mains isn't lost.** Its bytes are kept for the flush, as above. Once a
write or an append succeeds, the file system has no failed block on record for that file.

**Once an ordinary mount has read the files,** only a failed write or a loss of power makes it fail.

**The reading mount leaves the card alone, and gives the intact files.**
- It never writes or switches to the capacitor, and nor does any later call. Every change is refused
  and the price stays 0, while `sync`, `set_reserve` and `emergency_flush` succeed.
- Once it has a good superblock, only a loss of power makes it fail.
- A file whose entry and pointer blocks are intact and can be read has its whole size and all its
  blocks, unless another file that was read has its name or one of those blocks. Then both are left
  out.

**The file that's picked for saving releases the most.** A file's release is exactly the number of
blocks that saving it whole takes off the price, unless the device fails. Each time a file is
picked, it has the highest release, and any block that another file is waiting on stays in the
price.

**A write or an append succeeds** unless one of these happens:
- The device fails during that call.
- The file is gone, or the write starts past its end.
- An ordinary file would no longer fit in the volume. A log is never refused for want of space.
- A log is written before its end, or would reach 2^56 bytes.
- Changes are being refused. That only happens on a reserve of under 7 blocks, after a failed
  `set_reserve`, after an emergency flush, or on a mount that only reads.

**A log has its own space, and a safe rule for reusing it.**
- Making one takes all its blocks from the free ones. A try that fails changes neither the files nor
  the number of free blocks, and each refusal is only given for its own reason.
- If the card has the size that a log's rule for saving its entry asks for, none of the bytes that
  the card gives is overwritten.

**A rename changes only one name.**
- A rename is refused for just the reasons above, in that order, and then changes nothing. Otherwise
  it succeeds unless the device fails, and then every file keeps its name.
- Once it succeeds, the file is found by its new name and no other, with the same handle, size,
  start and limit. However it ends, it changes no other file's name, and no block is taken or freed.
- It changes no file's bytes, and after a flush that succeeds, the next mount finds the same file
  for each name. These have the same limits as the proof that acknowledged bytes survive.
- It only writes if the reserve is full, or if the file system's own record shows that the card may
  have the new name in another directory block.

**No call panics or runs forever,** so a write always makes room before it needs it. That covers the
file system's own code, and not the libraries that it calls, your `Device`, or running out of
memory. After a mount, the device is only asked for whole blocks inside the volume. Every guard
outside the simulator is proved, and so is the end of every loop.

**The simulator charges for each write on the capacitor.** It stays on the capacitor until that's
empty or the mains are back, and tears the block that it dies in.

## What is only tested
Nothing in this section is proved.

**The proof that acknowledged bytes survive leaves these out.**
- A byte also survives the changes made in later mounts.
- Saving part of a directory block ahead of a flush harms no other block on the card. That's done
  for a log's entry, for a rename, and for the neighbors of a file that has a failed block.
- A format makes a volume that mounts, and each mount finds the layout that it stored.
- The bitmap on the device is right after a flush that succeeds, unless removing a file or making a
  log was cut short. No byte depends on it, as a mount rebuilds it.
- A removed file's handle never reaches another file, unless changes were lost or the device was
  formatted again.

**What a reset finds is only tested.**
- If the capacitor falls short, or there's no flush at all, changes since the last `sync` may be
  lost, but the volume mounts and no file has another's bytes. That assumes no block was torn. A
  directory or pointer block that's left torn leaves the volume to `mount_read_only`.
- A log's entry and its data reach the card in time, so a reset finds the right bytes in it.
- The card never has a name twice.

**So is most of what follows a bad block or other damage.**
- After a flush that meets an error, the next mount finds what the table above says. So it isn't
  proved that the card still mounts, or that a file doesn't grow over its failed block.
- The margin for a second flush is enough.
- A file with a block that failed on the mains doesn't grow on the card. Other files' calls and
  `sync` carry on past that block, and only fail as the table above says.
- An ordinary mount refuses a superblock, a directory or pointers that make no sense.
- The reading mount gives what's left of a damaged file, and reports it in `damage`.
- On a sound volume, both mounts give the same files.

**So are the counts of writes and of space.**
- Repeated small appends take few writes, even after other files have filled the reserve, and while
  it rises and falls.
- Room is made by picking the files that release the most, as many times as NOTES.md says.
- A log takes no more than an ordinary file of its limit, an eighth and four blocks, and making one
  writes none of its data blocks.

The rest of the simulator's behavior is only tested too.

The whole package is also compared with a plain model, through generated cuts, torn blocks, device
errors, bad blocks and mounts, and cut at every device operation of a day's logging.
Logs, renames and blocks that fail on the mains have models of their own, which add resets. That of
renames also has writes that are stored and report an error. test/rescue.stet flushes 200,000 files,
and as many logs, past 20,000 write errors. test/worn.stet syncs as many files past as many bad
blocks, and test/rotation.stet puts 200,000 logs aside.
