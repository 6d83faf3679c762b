// Logs to a large volume that has many bad blocks, syncs it, and removes the files that are stuck.
// It prints how long that takes.

import flushfs
import flushfs/device { Device, Fault, Geometry }
import flushfs/energy { Costs }

const costs = Costs { startup: 2000, block_write: 400 }
const count = 200_000

data Broken { rule: Text }

// Once it's worn, this fails every write of each twentieth block that has never been written.
type WornCard { is_worn: Bool = false, blocks: Map<Size, List<u8>> = Map() }

WornCard is Device {
  fn geometry(self) -> Geometry { Geometry { block_size: 256, block_count: 1 << 22 } }

  fn read(self, block: Size, edit into: [u8]) fails Fault { into.copy_from(@blocks[block]) }

  fn write(edit self, block: Size, bytes: [u8]) fails Fault {
    if @is_worn and block % 20 == 0 and not @blocks.has(block) { fail Fault.io_error }
    @blocks[block] = bytes
  }

  fn switch_to_capacitor(self) fails Fault {}
}

// Each file has a data block and a pointer block, so a tenth of them have a bad one.
fn run() {
  var files = flushfs.mount(costs, costs.price(count / 2))
  start = Clock.monotonic()
  all = List.filled_by(count, number => files.open("{number}"))
  for file in all { files.append(file, "one") }
  files.sync() catch Fault.io_error {}
  expect_sound_files("one")

  for file in all {
    files.append(file, "two") catch Fault.io_error { files.remove(file) }
  }

  files.sync()
  expect_sound_files("onetwo")
  Console.print("{count} files, of which a tenth get stuck: {Clock.monotonic() - start}")
}

fn expect_sound_files(bytes: [u8]) {
  var files = flushfs.mount_read_only(costs)
  whole = files.names().count(name => files.read_all(files.open(name)) == bytes)
  if whole != count - count / 10 { fail Broken { rule: "each bad block only stops one file" } }
}

fn main() {
  var card = WornCard {}
  with Device = edit card { flushfs.format(count) }
  card.is_worn = true
  with Device = edit card { run() }
}
