// What the tests of the whole package share.

import random
import ../device { Device, Geometry }
import ../energy { Costs }
import ../flushfs { FileSystem }
import ../simulator { Simulator }

pub const costs = Costs { startup: 500, block_write: 100 }

// With blocks this small, a directory block has 2 entries, a pointer block covers 63 data blocks,
// and a bitmap block covers 2048.
pub const block_size = 256

pub fn card(block_count: Size = 5000) -> Simulator {
  Simulator.new(Geometry { block_size, block_count }, costs, 0)
}

with Device = card()

// Mounts the volume, with a capacitor that can pay for exactly this many blocks.
pub fn power_up(blocks: Size) -> FileSystem {
  Device.restore_power(costs.price(blocks))
  flushfs.mount(costs, costs.price(blocks))
}

pub fn fresh(blocks: Size, max_files: u32 = 64) -> FileSystem {
  flushfs.format(max_files)
  power_up(blocks)
}

// Cuts the power, and checks that the flush takes just what the price said.
pub fn quake(edit files: FileSystem) {
  Device.cut_power()
  left = Device.charge - files.price()
  files.emergency_flush()
  expect Device.charge == left and files.price() == 0
}

// Bytes that differ from one block to the next, and from one seed to another.
pub fn noise(size: Size, seed: Int = 0) -> List<u8> {
  var rng = random.new(seed)
  rng.bytes(size)
}
