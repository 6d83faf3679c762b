import ../device { Geometry }
import ../energy { Costs }
import ../simulator { Simulator }
import ../tests/support/rig { FadedBlocks }

fn blank_device(block_size: Size) -> Simulator {
  Simulator.new(Geometry { block_size, block_count: 3000 }, Costs { startup: 0, block_write: 1 }, 0)
}

with Device = blank_device(256)

// With two files, the bitmap is blocks 1 and 2, and the directory is block 3.
fn plant(entries: [Entry], pointer_block: Size, pointers: [u32]) {
  format(2)
  var bytes = List.filled(256, u8(0))
  for slot, entry in entries { entry.store(edit bytes, slot * 128) }
  Device.write(3, bytes)
  for index, pointer in pointers { bytes.store_le32(index * 4, pointer) }
  Device.write(pointer_block, bytes)
}

const log = Entry { name: "log", size: 300, first_pointer: 10 }

test "a new volume has no files, and all of its data blocks are free" {
  expect Volume.load() fails VolumeError.not_formatted
  format(5)
  volume = Volume.load()
  expect volume.inodes.size == 5 and volume.slots.is_empty()
  expect volume.space.next() == 6 and volume.space.free_count == 2994
  expect volume.space.free.count() == 2994
  expect volume.repair_bitmap() == 0
}

test "a format that can't work writes nothing" {
  expect format(6000) fails VolumeError.device_too_small
  with Device = blank_device(100) {
    expect format(1) fails VolumeError.unsupported_device
    expect Volume.load() fails VolumeError.unsupported_device
  }

  expect Device.writes == 0
}

test "a format that's cut short leaves nothing to mount" {
  format(2)
  Device.schedule(:tearing_cut, each(0..5))
  expect format(2) fails Fault.no_power
  Device.restore_power(0)
  expect Volume.load() fails VolumeError.not_formatted
}

test "a file's blocks are found, and a bitmap that lacks them is repaired" {
  plant([log], 10, [0, 11, 2500])
  volume = Volume.load()
  expect volume.inodes[0].data_blocks == [11, 2500] and volume.inodes[0].pointer_blocks == [10]
  expect volume.repair_bitmap() == 2
  expect volume.repair_bitmap() == 0
}

test "each bitmap block that can't be read is one repair, whether or not it was right" {
  plant(if each(false, true) { [log] } else { [] }, 10, [0, 11, 12])
  volume = Volume.load()
  with Device = FadedBlocks { blocks: Set.of([1, 2]) } {
    expect volume.repair_bitmap() == 2
    expect volume.repair_bitmap() == 0
  }

  Device.schedule(:clean_cut, each(0, 1))
  expect volume.repair_bitmap() fails Fault.no_power
}

test "a pointer to a block that's in use or off the device is damage" {
  plant([log], 10, [0, 11, each(0, 3, 10, 11, 3000)])
  expect Volume.load() fails VolumeError.damaged(10)
}

test "a huge file whose pointers go round in a loop is damage" {
  plant([Entry { ..log, size: 1 << 50 }], 10, List.filled_by(64, index => u32(10 + index)))
  expect Volume.load() fails VolumeError.damaged(10)
}

test "a repeated name, a shared block or bytes without a name are damage" {
  second = each(Entry { name: "log" }, Entry { ..log, name: "other" }, Entry { size: 1 })
  plant([log, second], 10, [0, 11, 12])
  expect Volume.load() fails VolumeError.damaged(3)
}
