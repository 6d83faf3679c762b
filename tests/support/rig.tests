// What the tests of the whole package share.

import random
import ../../device { Device, Fault, Geometry }
import ../../energy { Costs }
import ../../flushfs { File, FileSystem }
import ../../simulator { Simulator }

pub const costs = Costs { startup: 500, block_write: 100 }

// With blocks this small, a directory block has 2 entries, a pointer block covers 63 data blocks,
// and a bitmap block covers 2048.
pub const block_size = 256

pub fn card(block_count: Size = 5000) -> Simulator {
  Simulator.new(Geometry { block_size, block_count }, costs, 0)
}

with Device = card()

// Mounts the volume, with a capacitor that can pay for exactly this many blocks.
pub fn power_up(blocks: Size) -> FileSystem {
  Device.restore_power(costs.price(blocks))
  flushfs.mount(costs, costs.price(blocks))
}

pub fn fresh(blocks: Size, max_files: u32 = 64) -> FileSystem {
  flushfs.format(max_files)
  power_up(blocks)
}

// Cuts the power, and checks that the flush takes just what the price said.
pub fn quake(edit files: FileSystem) {
  Device.cut_power()
  left = Device.charge - files.price()
  files.emergency_flush()
  expect Device.charge == left and files.price() == 0
}

// Wraps the card, and fails every read and write of these blocks. Such a write leaves garbage.
pub data BadBlocks { blocks: List<Size> }

pub BadBlocks is Device {
  forward geometry, switch_to_capacitor

  fn read(self, block: Size, edit into: [u8]) fails Fault {
    Device.read(block, edit into)
    if @blocks.has(block) { fail Fault.io_error }
  }

  fn write(self, block: Size, bytes: [u8]) fails Fault {
    if not @blocks.has(block) { return Device.write(block, bytes) }
    fill(block, 0xff)
    fail Fault.io_error
  }
}

// Wraps the card, and fails every write of these blocks, which keep what they had.
pub data StuckBlocks { blocks: List<Size> }

pub StuckBlocks is Device {
  forward geometry, read, switch_to_capacitor

  fn write(self, block: Size, bytes: [u8]) fails Fault {
    if @blocks.has(block) { fail Fault.io_error }
    Device.write(block, bytes)
  }
}

// Wraps the card, and reports an error for every write, or just one block's, though it's stored.
pub data FalseErrors { only: Size? = none }

pub FalseErrors is Device {
  forward geometry, read, switch_to_capacitor

  fn write(self, block: Size, bytes: [u8]) fails Fault {
    Device.write(block, bytes)
    if @only is none or @only == block { fail Fault.io_error }
  }
}

// Wraps the card, and fails every read of each of these blocks until it's written.
pub shared type FadedBlocks { pub blocks: Set<Size> }

pub FadedBlocks is Device {
  forward geometry, switch_to_capacitor

  fn read(self, block: Size, edit into: [u8]) fails Fault {
    Device.read(block, edit into)
    if @blocks.has(block) { fail Fault.io_error }
  }

  fn write(edit self, block: Size, bytes: [u8]) fails Fault {
    Device.write(block, bytes)
    @blocks.swap_remove(block)
  }
}

// Wraps the card, and counts the writes that are tried.
pub shared type WriteCounter { pub tries: Int = 0 }

pub WriteCounter is Device {
  forward geometry, read, switch_to_capacitor

  fn write(edit self, block: Size, bytes: [u8]) fails Fault {
    @tries += 1
    Device.write(block, bytes)
  }
}

pub fn fill(block: Size, byte: u8) {
  Device.write(block, List.filled(Device.geometry().block_size, byte))
}

pub fn contents(block: Size) -> List<u8> {
  var bytes = List.filled(Device.geometry().block_size, u8(0))
  Device.read(block, edit bytes)
  bytes
}

pub fn patch(block: Size, at: Size, wrong: [u8]) {
  bytes = contents(block)
  Device.write(block, bytes[..at] + wrong + bytes[at + wrong.size..])
}

// Bytes that differ from one block to the next, and from one seed to another.
pub fn noise(size: Size, seed: Int = 0) -> List<u8> {
  var rng = random.new(seed)
  rng.bytes(size)
}

// A reading is 24 bytes, and no two are alike.
pub fn reading(number: Size, sensor: Size = 0) -> List<u8> {
  var bytes = List<u8>()
  for word in 0..3 {
    bytes.put_le64(u64((sensor << 40) + number * 3 + word + 1) *% 0x9e37_79b9_7f4a_7c15)
  }

  bytes
}

// The bytes of a sensor's readings between two positions.
pub fn logged(start: Size, end: Size, sensor: Size = 0) -> List<u8> {
  var bytes = List<u8>()
  for number in start / 24..end.ceil_div(24) { bytes.append(reading(number, sensor)) }
  bytes[start % 24..start % 24 + end - start]
}

pub fn expect_log(files: FileSystem, log: File, start: Size, size: Size, sensor: Size = 0) {
  expect files.start(log) == start and files.size(log) == size
  expect files.read_all(log) == logged(start, size, sensor)
}
