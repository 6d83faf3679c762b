// Emergency flushes that meet a bad block, or whose capacitor falls short.

import ../device { Device, Fault }
import ../flushfs { FileSystem, Pending, VolumeError }
import ./support/rig {
  BadBlocks, block_size, card, costs, expect_log, fresh, logged, noise, power_up, quake,
}
import ./support/tower { floors, floors_with }

// With two files, the bitmap is block 1, the directory is block 2, and the first data block is 3.
with Device = card(500)

// Gives the capacitor just the price, and checks that the flush spends it all and no more.
fn flush_past(edit files: FileSystem, bad: [Size]) {
  Device.restore_power(files.price())
  Device.cut_power()
  with Device = BadBlocks { blocks: bad } { expect files.emergency_flush() fails Fault.io_error }
  expect Device.charge == 0
}

test "a new file whose data or pointer block fails ends where that block's data begins" {
  var files = fresh(20, max_files: 2)
  for name in ["a", "b"] { files.append(files.open(name), noise(300)) }

  // Block 4 is the pointer block.
  (bad, size) = each((3, 0), (4, 0), (5, block_size))
  flush_past(edit files, [bad])

  files = power_up(20)
  expect files.names() == ["a", "b"] and files.read_all(files.open("a")) == noise(300)[..size]
  expect files.read_all(files.open("b")) == noise(300)
}

test "a file doesn't grow into a pointer block that failed, and can grow later" {
  var files = fresh(20, max_files: 2)
  file = files.open("a")
  files.append(file, noise(63 * block_size))
  files.sync()
  files.append(file, "lost")
  flush_past(edit files, [68])
  expect files.pending()
    == Pending { data_blocks: 0, directory_blocks: 1, pointer_blocks: 1, bitmap_blocks: 0 }

  files = power_up(20)
  files.append(file, "kept")
  quake(edit files)
  expect power_up(20).read_all(file) == noise(63 * block_size) + "kept".bytes
}

test "a file doesn't grow over a block that was saved once, and then failed" {
  var files = fresh(20, max_files: 2)
  (a, b) = (files.open("a"), files.open("b"))
  files.append(a, noise(300))
  files.append(b, "b")

  // This saves a's own blocks, but its entry waits for b.
  files.set_reserve(costs.price(4))
  files.set_reserve(costs.price(20))
  files.append(a, noise(300))
  (bad, size) = each((4, 0), (5, block_size))
  flush_past(edit files, [bad])

  files = power_up(20)
  expect files.read_all(a) == noise(300)[..size] and files.read_all(b) == "b".bytes
}

test "a file ends at the earliest of its failed blocks, whichever is tried first" {
  var files = fresh(80, max_files: 2)
  file = files.open("a")
  files.append(file, noise(66 * block_size))

  // The second pointer block is 68. It names 67, 69 and 70, and is tried after them.
  (bad, blocks) = each(([69, 70], 64), ([70, 68], 63), ([66, 68], 62))
  flush_past(edit files, [bad[0], bad[1]])
  expect power_up(7).read_all(file) == noise(66 * block_size)[..blocks * block_size]
}

test "a file keeps its size on the card if a block before that fails" {
  var files = fresh(20, max_files: 2)
  file = files.open("a")
  files.append(file, noise(300))
  files.sync()
  files.write(file, 250, noise(1000))
  flush_past(edit files, [each(3, 5)])
  expect power_up(7).size(file) == 300
}

test "a directory block only stays pending if a file in it was cut short" {
  var files = fresh(20, max_files: 2)
  files.append(files.open("a"), "old")
  files.sync()
  files.write(files.open("a"), 0, "new")
  files.append(files.open("b"), "b")
  flush_past(edit files, [3])
  expect files.pending()
    == Pending { data_blocks: 1, directory_blocks: 0, pointer_blocks: 0, bitmap_blocks: 0 }
}

test "a torn directory block is mended, even if its only change can't be saved" {
  var files = fresh(20, max_files: 2)
  (a, b) = (files.open("a"), files.open("b"))
  for file in [a, b] { files.append(file, "old") }
  files.sync()
  files.append(a, "1")
  with Device = BadBlocks { blocks: [2] } { expect files.sync() fails Fault.io_error }
  files.append(a, "2")
  flush_past(edit files, [3])

  files = power_up(20)
  expect files.size(a) == 3 and files.read_all(b) == "old".bytes
}

test "running out of power stops a flush at once, even after a write error" {
  var files = fresh(20, max_files: 2)
  files.append(files.open("a"), noise(1000))
  Device.restore_power(costs.price(2))
  Device.cut_power()
  Device.schedule(:io_error, 0)
  tries = Device.write.calls.size
  expect files.emergency_flush() fails Fault.no_power
  expect Device.write.calls.size == tries + 3 and files.price() == costs.price(6)
}

test "a bad data block only costs one floor its unsaved readings" with Device = tower.card() {
  var files = tower.half_saved()
  Device.cut_power()
  Device.schedule(:io_error, 0)
  expect files.emergency_flush() fails Fault.io_error
  expect tower.reserve - Device.charge == 18_800 and files.price() == 2800
  expect files.pending()
    == Pending { data_blocks: 1, directory_blocks: 1, pointer_blocks: 0, bitmap_blocks: 0 }

  files = tower.remount()
  expect files.size(files.open("floor-1")) == 100 and floors_with(files, 200) == floors(2, 40)
}

test "a second flush saves that floor too" with Device = tower.card() {
  var files = tower.half_saved()
  Device.cut_power()
  Device.schedule(:io_error, 0)
  expect files.emergency_flush() fails Fault.io_error
  files.emergency_flush()
  expect tower.reserve - Device.charge == 18_800 + 2800 and files.price() == 0
  expect floors_with(tower.remount(), 200) == floors(1, 40)
}

test "a capacitor that runs out between two blocks leaves the synced readings"
    with Device = tower.card() {
  var files = tower.half_saved()
  Device.restore_power(18_000)
  Device.cut_power()
  expect files.emergency_flush() fails Fault.no_power
  expect floors_with(tower.remount(), 100) == floors(1, 40)
}

test "a capacitor that dies in a directory block leaves the volume damaged"
    with Device = tower.card() {
  var files = tower.half_saved()
  Device.restore_power(18_200)
  Device.cut_power()
  expect files.emergency_flush() fails Fault.no_power
  expect tower.remount() fails VolumeError.damaged(2)
}

test "a file or a log grows as far as its bad block, and a second flush saves the rest"
    with Device = tower.card() {
  var files = tower.empty(), size = 8192
  is_log = each(false, true)
  file = if is_log { files.open_log("a", 5000) } else { files.open("a") }
  files.sync()
  files.append(file, logged(0, 10_000))
  Device.cut_power()
  Device.schedule(:io_error, 2)
  expect files.emergency_flush() fails Fault.io_error
  if each(false, true) {
    files.emergency_flush()
    size = 10_000
  }

  expect_log(tower.remount(), file, if is_log { size - 5000 } else { 0 }, size)
}

test "a log doesn't grow over a block that was saved once, and then failed"
    with Device = tower.card() {
  var files = tower.empty()
  log = files.open_log("a", 1_200_000)
  files.sync()
  _ = files.open("b")
  files.append(log, logged(0, 5000))

  // This saves the log's own blocks, but its entry waits for b.
  for reserve in [2400, tower.reserve] { files.set_reserve(reserve) }
  expect files.pending()
    == Pending { data_blocks: 0, directory_blocks: 1, pointer_blocks: 0, bitmap_blocks: 0 }

  files.append(log, logged(5000, 5100))
  Device.cut_power()
  with Device = BadBlocks { blocks: [5] } { expect files.emergency_flush() fails Fault.io_error }
  expect_log(tower.remount(), log, 0, 4096)
}
