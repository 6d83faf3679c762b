// Flushes a large volume past many bad blocks, and then reads what's left. It prints how long the
// flush and the mount take.

import flushfs
import flushfs/device { Device, Fault, Geometry }
import flushfs/energy { Costs }

const costs = Costs { startup: 2000, block_write: 400 }
const reserve = costs.price(1 << 21)

data Load { files: u32, size: Size, are_logs: Bool = false }
data Broken { rule: Text }

// On its capacitor, this fails every tenth one of its first `flaky_writes`.
type FlakyCard {
  flaky_writes: Int,
  is_on_capacitor: Bool = false,
  blocks: Map<Size, List<u8>> = Map(),
}

FlakyCard is Device {
  // The smallest blocks give a volume the most directory and pointer blocks.
  fn geometry(self) -> Geometry { Geometry { block_size: 256, block_count: 1 << 24 } }

  fn read(self, block: Size, edit into: [u8]) fails Fault { into.copy_from(@blocks[block]) }

  fn write(edit self, block: Size, bytes: [u8]) fails Fault {
    if @is_on_capacitor and @flaky_writes > 0 {
      @flaky_writes -= 1
      if @flaky_writes % 10 == 9 { fail Fault.io_error }
    }

    @blocks[block] = bytes
  }

  fn switch_to_capacitor(edit self) fails Fault { @is_on_capacitor = true }
}

fn run(load: Load) {
  flushfs.format(load.files)
  var files = flushfs.mount(costs, reserve)
  bytes = List.filled(load.size, u8(7))
  for number in 0..load.files {
    name = "{number}"
    file = if load.are_logs { files.open_log(name, load.size) } else { files.open(name) }
    files.append(file, bytes)
  }

  start = Clock.monotonic()
  files.emergency_flush() catch :io_error {}
  flushed = Clock.monotonic()
  files = flushfs.mount_read_only(costs)
  kind = if load.are_logs { "logs" } else { "files" }
  Console.print(
    "{load.files} x {load.size} B, in {kind}: {flushed - start} to flush, "
      + "{Clock.monotonic() - flushed} to mount"
  )

  whole = files.names().count(name => files.read_all(files.open(name)) == bytes)
  if whole != load.files - load.files / 10 { fail Broken { rule: "each bad block costs one file" } }
}

fn main() {
  for load in [Load { files: 200_000, size: 100 }, Load { files: 1, size: 128 << 20 }] {
    for are_logs in [false, true] {
      with Device = FlakyCard { flaky_writes: load.files } { run(Load { ..load, are_logs }) }
    }
  }
}
