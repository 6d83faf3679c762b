// Data and pointer blocks that fail on the mains. failed_flushes.tests has those on the capacitor.

import ../device { Device, Fault }
import ../flushfs { Damage, Pending, Refusal, VolumeError }
import ./support/rig {
  BadBlocks, FadedBlocks, StuckBlocks, WriteCounter, block_size, card, costs, fresh, logged, noise,
  power_up, reading,
}
import ./support/tower { floors, floors_with }

// With two files, the bitmap is block 1, the directory is block 2, and the first data block is 3.
// Its pointer block is 4.
with Device = card(500)

test "a sync tries a bad block once, and leaves just that and its directory block" {
  var files = fresh(20, max_files: 2)
  (a, b) = (files.open("a"), files.open("b"))
  for file in [a, b] { files.append(file, noise(1000)) }
  (bad, data_blocks, pointer_blocks) = each((0, 1, 0), (7, 0, 1))
  Device.schedule(:io_error, bad)
  expect files.sync() fails Fault.io_error
  expect files.pending()
    == Pending { data_blocks, directory_blocks: 1, pointer_blocks, bitmap_blocks: 0 }

  files.sync()
  for file in [a, b] { expect power_up(7).read_all(file) == noise(1000) }
}

test "a file whose entry waits for a neighbor doesn't grow over an overwrite that fails" {
  var files = fresh(20, max_files: 2)
  (a, b) = (files.open("a"), files.open("b"))
  files.append(a, noise(5 * block_size))
  files.append(b, "b")

  // This saves a's own blocks, but its entry waits for b.
  files.set_reserve(costs.price(4))
  files.set_reserve(costs.price(20))

  // Now a releases more than b, so its block fails before the directory is written.
  files.write(a, 0, noise(5 * block_size, seed: 1))
  with Device = StuckBlocks { blocks: [3] } {
    if each(false, true) {
      expect files.sync() fails Fault.io_error
    } else {
      expect files.set_reserve(0) fails Fault.io_error
    }
  }

  files = power_up(7)
  expect files.size(a) == 0 and files.read_all(b) == "b".bytes
}

test "a file with a bad block can be put aside, and a fresh one can take its name" {
  var files = fresh(20, max_files: 2)
  file = files.open("a")
  files.append(file, "stuck")
  with Device = StuckBlocks { blocks: [3] } {
    expect files.sync() fails Fault.io_error
    files.rename(file, "worn")
    files.append(files.open("a"), "fresh")
    expect files.sync() fails Fault.io_error
  }

  expect files.read_all(file) == "stuck".bytes
  files = power_up(7)
  expect files.find("worn") == file and files.size(file) == 0
  expect files.read_all(files.open("a")) == "fresh".bytes
}

test "a long write stops once making room meets its own bad block" {
  var files = fresh(7, max_files: 2)
  file = files.open("a")
  with Device = StuckBlocks { blocks: [3] } {
    expect files.append(file, noise(100 * block_size)) fails Fault.io_error
  }

  expect files.read_all(file) == noise(100 * block_size)[..4 * block_size]
}

test "a file can be removed even if its failed blocks fill the reserve" {
  var files = fresh(7, max_files: 2)
  (a, b) = (files.open("a"), files.open("b"))
  files.append(a, noise(7 * block_size))
  files.sync()
  files.write(a, 0, noise(7 * block_size, seed: 1))
  worn = StuckBlocks { blocks: List.filled_by(8, index => 3 + index) }
  with Device = worn { expect files.append(b, "b") fails Fault.io_error }

  // If its entry can't be read, it stays whole.
  Device.schedule(:io_error, 0)
  expect files.remove(a) fails Fault.io_error
  expect files.read_all(a) == noise(7 * block_size, seed: 1)

  with Device = worn {
    files.remove(a)
    files.append(b, "b")
    files.sync()
  }

  files = power_up(7)
  expect files.names() == ["b"] and files.repairs == 0
}

// This is floor-1's first data block.
fn worn() -> StuckBlocks { StuckBlocks { blocks: [4] } }

test "the other floors go on logging past one floor's bad block, with few writes"
    with Device = tower.card() {
  set_time_limit(120s)
  (are_logs, head_start) = each((true, 0), (false, 0), (true, 400_000))
  var files = tower.empty(), counter = WriteCounter {}
  if are_logs { _ = tower.forty_logs(edit files) }
  all = floors(1, 40).map(floor => files.open("floor-{floor}"))
  files.sync()
  with Device = worn() {
    files.append(all[0], logged(0, head_start))
    for number in 0..3600 {
      files.append(all[0], reading(number)) catch Fault.io_error {}
      with Device = edit counter {
        for sensor in 1..40 { files.append(all[sensor], reading(number, sensor)) }
      }
    }

    expect counter.tries < 4000
  }

  Device.cut_power()
  with Device = worn() { expect files.emergency_flush() fails Fault.io_error }
  files = tower.remount()
  expect floors_with(files, 0) == [1] and floors_with(files, 86_400) == floors(2, 40)
}

test "a sync saves the other floors before it fails for a bad block" with Device = tower.card() {
  var files = tower.logs_given(100)
  with Device = worn() { expect files.sync() fails Fault.io_error }
  files = tower.remount()
  expect floors_with(files, 0) == [1] and floors_with(files, 100) == floors(2, 40)
}

test "a floor's readings fail until its bad block recovers or it's removed"
    with Device = tower.card() {
  var files = tower.logs_given(100)
  first = files.open("floor-1")
  with Device = worn() {
    expect files.sync() fails Fault.io_error
    expect files.append(first, logged(100, 124)) fails Fault.io_error
    expect files.read_all(first) == logged(0, 100)
    files.append(files.open("floor-2"), logged(100, 124, 1))
  }

  if each(true, false) {
    files.append(first, logged(100, 124))
    Device.cut_power()
    files.emergency_flush()
    expect floors_with(tower.remount(), 124) == [1, 2]
  } else {
    with Device = worn() {
      files.remove(first)
      files.sync()
    }

    expect files.price() == 0
  }
}

test "the reserve can be lowered past a bad block" with Device = tower.card() {
  var files = tower.logs_given(5000)
  with Device = worn() {
    files.set_reserve(14_000)
    expect files.price() <= 14_000
    files.append(files.open("floor-40"), reading(0))
  }
}

test "a write of no bytes tries its file's failed block again, but one that's refused doesn't"
    with Device = tower.card() {
  var files = tower.logs_given(100), counter = WriteCounter {}
  first = files.open("floor-1")
  with Device = worn() {
    expect files.sync() fails Fault.io_error
    with Device = edit counter { expect files.write(first, 101, "x") fails Refusal.past_end }
    expect counter.tries == 0
    with Device = edit counter { expect files.append(first, "") fails Fault.io_error }
    expect counter.tries == 1
  }

  with Device = edit counter { files.append(first, "") }
  expect counter.tries == 2 and files.price() == 2400
}

test "another floor's bad block keeps a removed floor's name from a new file, but not from a rename"
    with Device = tower.card() {
  var files = tower.logs_given(100)
  with Device = worn() {
    files.remove(files.open("floor-2"))
    expect files.open("floor-2") fails Fault.io_error
    files.rename(files.open("floor-3"), "floor-2")
    _ = files.open("roof")
  }

  expect files.names().size == 40
}

test "once failed blocks have failed a fall in the reserve, a removal needs the old reserve again"
    with Device = tower.card() {
  var files = tower.empty()
  log = files.open_log("a", 1_200_000)
  files.sync()
  files.append(log, logged(0, 40_960))
  with Device = StuckBlocks { blocks: List.filled_by(10, index => 4 + index) } {
    expect files.set_reserve(4800) fails Fault.io_error
    expect files.price() == 6400 and files.reserve() == 54_400
    expect files.remove(log) fails Refusal.reserve_too_low

    files.set_reserve(54_400)
    files.remove(log)
    files.set_reserve(4800)
    expect files.price() == 2800
  }
}

test "a torn pointer block leaves the card to the reading mount, unless its file is removed first"
    with Device = tower.card() {
  var files = tower.empty()
  (a, b) = (files.open("a"), files.open("b"))
  for sensor, file in [a, b] { files.append(file, logged(0, 100, sensor)) }
  files.sync()
  files.append(a, logged(100, 4196))
  files.append(b, logged(100, 200, 1))
  torn = BadBlocks { blocks: [5] }
  with Device = torn { expect files.sync() fails Fault.io_error }

  if each(true, false) {
    expect tower.remount() fails VolumeError.damaged(5)
    files = flushfs.mount_read_only(tower.costs)
    expect files.read_all(b) == logged(0, 200, 1) and files.size(a) == 0
    expect files.damage == Damage { blocks: [5], cut_short: ["a"] }
  } else {
    with Device = torn {
      files.remove(a)
      files.sync()
    }

    files = tower.remount()
    expect files.names() == ["b"] and files.repairs == 0
  }
}

test "a log whose last block can't be read takes no appends, but can be put aside"
    with Device = tower.card() {
  var files = tower.logs_given(100)
  files.sync()
  with Device = FadedBlocks { blocks: Set.of([4]) } {
    files = flushfs.mount(tower.costs, tower.reserve)
    expect files.append(files.open("floor-1"), reading(0)) fails Fault.io_error
    files.rename(files.open("floor-1"), "worn-1")
    files.append(files.open_log("floor-1", 1_200_000), reading(0))
    files.sync()

    files = flushfs.mount(tower.costs, tower.reserve)
    expect files.names().size == 41 and files.size(files.open("worn-1")) == 100
    expect files.read_all(files.open("floor-1")) == reading(0)
  }
}
