// Data and pointer blocks that fail on the mains.

import ../device { Device, Fault }
import ../flushfs { Pending }
import ./support/rig { StuckBlocks, block_size, card, costs, fresh, noise, power_up }

// With two files, the bitmap is block 1, the directory is block 2, and the first data block is 3.
// Its pointer block is 4.
with Device = card(500)

test "a sync tries a bad block once, and leaves just that and its directory block" {
  var files = fresh(20, max_files: 2)
  (a, b) = (files.open("a"), files.open("b"))
  for file in [a, b] { files.append(file, noise(1000)) }
  (bad, data_blocks, pointer_blocks) = each((0, 1, 0), (7, 0, 1))
  Device.schedule(:io_error, bad)
  expect files.sync() fails Fault.io_error
  expect files.pending()
    == Pending { data_blocks, directory_blocks: 1, pointer_blocks, bitmap_blocks: 0 }

  files.sync()
  for file in [a, b] { expect power_up(7).read_all(file) == noise(1000) }
}

test "a file whose entry waits for a neighbor doesn't grow over an overwrite that fails" {
  var files = fresh(20, max_files: 2)
  (a, b) = (files.open("a"), files.open("b"))
  files.append(a, noise(5 * block_size))
  files.append(b, "b")

  // This saves a's own blocks, but its entry waits for b.
  files.set_reserve(costs.price(4))
  files.set_reserve(costs.price(20))

  // Now a releases more than b, so its block fails before the directory is written.
  files.write(a, 0, noise(5 * block_size, seed: 1))
  with Device = StuckBlocks { blocks: [3] } {
    if each(false, true) {
      expect files.sync() fails Fault.io_error
    } else {
      expect files.set_reserve(0) fails Fault.io_error
    }
  }

  files = power_up(7)
  expect files.size(a) == 0 and files.read_all(b) == "b".bytes
}

test "a file with a bad block can be put aside, and a fresh one can take its name" {
  var files = fresh(20, max_files: 2)
  file = files.open("a")
  files.append(file, "stuck")
  with Device = StuckBlocks { blocks: [3] } {
    expect files.sync() fails Fault.io_error
    files.rename(file, "worn")
    files.append(files.open("a"), "fresh")
    expect files.sync() fails Fault.io_error
  }

  expect files.read_all(file) == "stuck".bytes
  files = power_up(7)
  expect files.find("worn") == file and files.size(file) == 0
  expect files.read_all(files.open("a")) == "fresh".bytes
}

test "a long write stops once making room meets its own bad block" {
  var files = fresh(7, max_files: 2)
  file = files.open("a")
  with Device = StuckBlocks { blocks: [3] } {
    expect files.append(file, noise(100 * block_size)) fails Fault.io_error
  }

  expect files.read_all(file) == noise(100 * block_size)[..4 * block_size]
}

test "a file can be removed even if its failed blocks fill the reserve" {
  var files = fresh(7, max_files: 2)
  (a, b) = (files.open("a"), files.open("b"))
  files.append(a, noise(7 * block_size))
  files.sync()
  files.write(a, 0, noise(7 * block_size, seed: 1))
  worn = StuckBlocks { blocks: List.filled_by(8, index => 3 + index) }
  with Device = worn { expect files.append(b, "b") fails Fault.io_error }

  // If its entry can't be read, it stays whole.
  Device.schedule(:io_error, 0)
  expect files.remove(a) fails Fault.io_error
  expect files.read_all(a) == noise(7 * block_size, seed: 1)

  with Device = worn {
    files.remove(a)
    files.append(b, "b")
    files.sync()
  }

  files = power_up(7)
  expect files.names() == ["b"] and files.repairs == 0
}
