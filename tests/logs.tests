// Making and using logs on a small card, with the least reserve.

import ../device { Device, Fault, Geometry }
import ../flushfs { Pending, Refusal }
import ../internals/layout { Layout }
import ./rig { BadBlocks, block_size, card, costs, fresh, noise, power_up, quake }

with Device = card(8192)

test "making a log sets its space aside, and only writes its pointer blocks" {
  var files = fresh(7)
  (free, writes) = (files.free_blocks(), Device.writes)
  log = files.open_log("a", 1_000_000)

  // It has 3,907 + 488 + 3 data blocks, and 70 pointer blocks.
  expect files.free_blocks() == free - 4468 and Device.writes == writes + 70
  expect files.pending()
    == Pending { data_blocks: 0, directory_blocks: 1, pointer_blocks: 0, bitmap_blocks: 3 }

  quake(edit files)
  files = power_up(7)
  expect files.free_blocks() == free - 4468 and files.repairs == 0
  expect files.limit(log) == 1_000_000 and files.read_all(log).is_empty()

  files.remove(log)
  expect files.free_blocks() == free and files.limit(log) fails Refusal.no_such_file
  expect files.limit(files.open("a")) is none
  quake(edit files)
  files = power_up(7)
  expect files.free_blocks() == free and files.repairs == 0
}

test "a log takes at most an eighth and four blocks more than an ordinary file" (
  small: u16,
  large: u32,
) {
  size = each(256, 4096, 1 << 20)
  shape = Layout.of(Geometry { block_size: size, block_count: 100 }, 1) else panic("a file fits")
  for limit in [Int(small) + 1, Int(large) + 1] {
    taken = shape.with_pointer_blocks(shape.ring_blocks(limit))
    expect taken <= shape.blocks_for(limit + limit / 8 + 4 * size)
    expect taken <= shape.blocks_for(limit) * 9 / 8 + 4
  }
}

test "a log can take the last free block, even if a removed file had it" with Device = card(10) {
  var files = fresh(7, max_files: 2)
  files.append(files.open("a"), noise(6 * block_size))
  expect files.open_log("b", 1) fails Refusal.no_space
  files.remove(files.open("a"))
  expect files.open_log("b", each(3 * block_size + 1, 1 << 56)) fails Refusal.no_space
  _ = files.open_log("b", 3 * block_size)
  expect files.free_blocks() == 0
}

test "a new log is refused when a new file would be, and an old one still opens" {
  var files = fresh(7, max_files: 1)
  expect files.open_log(each("", "x".repeat(101)), 10) fails Refusal.bad_name
  log = files.open_log("a", 10)
  expect files.open_log("b", 10) fails Refusal.too_many_files
  files.set_reserve(costs.price(6))
  expect files.open_log("b", 10) fails Refusal.reserve_too_low
  quake(edit files)
  expect files.open_log("b", 10) fails Refusal.shut_down
  expect files.open_log("a", 10) == log
}

test "a log with more bitmap blocks than the reserve covers is made whole or not at all"
    with Device = card(20_000) {
  var files = fresh(7, max_files: 2)
  free = files.free_blocks()

  // Its 275 pointer blocks come first.
  operations = each([0, 100, 274] + List.filled_by(20, later => 275 + later))
  Device.schedule(each(:io_error, :tearing_cut), operations)
  var names: List<Text> = ["a"], taken = 17_574
  _ = files.open_log("a", 3_936_000) catch Fault(_) { (names, taken) = ([], 0) }
  expect operations < 294 or taken > 0
  expect files.names() == names and files.free_blocks() == free - taken

  quake(edit files)
  files = power_up(7)
  expect files.names() == names and files.free_blocks() == free - taken
}

test "a second try at making a log passes over the bad block" {
  var files = fresh(7, max_files: 2)
  with Device = BadBlocks { blocks: [10] } {
    expect files.open_log("a", 10) fails Fault.io_error
    _ = files.open_log("a", 10)
    files.sync()
    expect flushfs.mount(costs, 0).names() == ["a"]
  }
}
