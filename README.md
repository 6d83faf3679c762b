# flushfs

A write-back file system for devices with a backup capacitor. It buffers writes, and keeps a running
price for saving them all: every data, directory, pointer and bitmap block that a flush would write,
with shared blocks counted once. When the next write would take that price past the capacitor's
reserve, it first saves from the file that releases the most energy. So when the power fails, one
call saves every byte that was acknowledged.

## Using it
Add the package to a program with `stet add PATH_TO_THIS_FOLDER tower/flushfs`.

```stet
import tower/flushfs
import tower/flushfs/device { Device, Geometry }
import tower/flushfs/energy { Costs }
import tower/flushfs/simulator { Simulator }

fn main() {
  // Energy is in microjoules. This capacitor has 6,800 µF, and is usable from 5 V down to 3 V.
  costs = Costs { startup: 2000, block_write: 400 }
  reserve = energy.stored(6800, 5000, 3000)
  var card = Simulator.new(Geometry { block_size: 4096, block_count: 16_384 }, costs, reserve)

  var files = with Device = edit card {
    flushfs.format(max_files: 64)  // This erases the device, so do it only once.
    flushfs.mount(costs, reserve)
  }

  with Device = edit card { files.append(files.open("floor-42"), "sway 3.1\n") }
  Console.print("{files.price()} of {reserve} µJ")  // 3600 of 54400 µJ

  card.cut_power()
  with Device = edit card { files.emergency_flush() }

  card.restore_power(reserve)
  with Device = edit card {
    files = flushfs.mount(costs, reserve)
    Console.print(files.read_all(files.open("floor-42")).utf8_lossy())  // sway 3.1
  }
}
```

| Call | What it does |
|-|-|
| `format(max_files)`, `mount(costs, reserve)` | Make a volume, and open one. |
| `open(name)`, `find(name)`, `names()`, `remove(file)` | There's one flat directory. `open` makes a file that's missing. |
| `append(file, bytes)`, `write(file, at, bytes)` | Returning is the acknowledgment. A write no longer than a block is all or nothing. |
| `read(file, at, edit into)`, `read_all(file)`, `size(file)` | These see unsaved changes too. |
| `price()`, `pending()`, `reserve()`, `free_blocks()` | The running price, the blocks that it's for, its limit, and the space left. |
| `set_reserve(microjoules)` | Report the capacitor's energy as it charges or ages. |
| `sync()` | Save everything, on the mains. |
| `emergency_flush()` | Save everything, on the capacitor. Call it as soon as the power fails, and mount again afterward. |

For real hardware, provide the four operations of the `Device` port in device.stet, and measure your
worst-case `Costs`. demo/main.stet runs a tower of 40 floors through an earthquake. Build it with
`stet build demo/main.stet -o tmp/demo`, and run `tmp/demo`.

## Choosing a reserve
It has to pay for at least 7 blocks. For few writes, allow three for each file that's being appended
to. These are 16-byte appends from files that take turns, on blocks of 4 KiB, as measured by
test/benchmark.stet. The times include the simulator's.

| Files | Reserve, in blocks | Appends for each device write | Time for an append |
|-:|-:|-:|-:|
| 1 | 16 | 256 | 30 ns |
| 60 | 256 | 256 | 30 ns |
| 60 | 80 | 99 | 30 ns |
| 60 | 32 | 1.1 | 320 ns |
| 10,000 | 25,000 | 300 | 75 ns |

Memory holds the unsaved blocks, the directory, and 4 bytes for each block in use. A mount reads the
bitmap, the directory and every pointer block.

## What's proved and what's tested
Proved:
- The price is never above the reserve that the file system last accepted. In part that's because
  room is checked each time a block joins the price, with a panic if there's none. That a write
  always makes room first, and so doesn't panic there, is only tested.
- A call of `emergency_flush` never draws more than the price before it, by the `Costs` that it was
  given, even if the device fails. It reads nothing.
- If it succeeds, it has written every buffered block with its latest bytes, and no other block.
- The file that's picked for saving has the highest recorded release. That this record equals what
  saving the file takes off the price is only tested.

Only tested:
- After a cut and a flush, every acknowledged byte is in its file. This is compared with a plain
  model through generated cuts, torn blocks and device errors, and with a cut at every device
  operation of a day's logging.
- Shared blocks are priced once, and small appends take few writes.
- If the capacitor falls short, or there's no flush at all, unsaved changes are lost, but the volume
  mounts and no file has another's bytes. That assumes no block was torn. `sync` bounds the loss.
- A mount refuses a directory or pointers that make no sense. File contents have no checksums.
