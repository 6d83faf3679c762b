// Making and using logs.

import ../device { Device, Fault, Geometry }
import ../flushfs { File, FileSystem, Pending, Refusal }
import ../internals/layout { Layout }
import ./support/rig {
  BadBlocks, block_size, card, costs, expect_log, fresh, logged, noise, patch, power_up, quake,
  reading,
}
import ./support/tower { floors }

with Device = card(8192)

test "making a log sets its space aside, and only writes its pointer blocks" {
  var files = fresh(7)
  (free, writes) = (files.free_blocks(), Device.writes)
  log = files.open_log("a", 1_000_000)

  // It has 3,907 + 488 + 3 data blocks, and 70 pointer blocks.
  expect files.free_blocks() == free - 4468 and Device.writes == writes + 70
  expect files.pending()
    == Pending { data_blocks: 0, directory_blocks: 1, pointer_blocks: 0, bitmap_blocks: 3 }

  quake(edit files)
  files = power_up(7)
  expect files.free_blocks() == free - 4468 and files.repairs == 0
  expect files.limit(log) == 1_000_000 and files.read_all(log).is_empty()

  files.remove(log)
  expect files.free_blocks() == free and files.limit(log) fails Refusal.no_such_file
  expect files.limit(files.open("a")) is none
  quake(edit files)
  files = power_up(7)
  expect files.free_blocks() == free and files.repairs == 0
}

test "a log takes at most an eighth and four blocks more than an ordinary file" (
  small: u16,
  large: u32,
) {
  size = each(256, 4096, 1 << 20)
  shape = Layout.of(Geometry { block_size: size, block_count: 100 }, 1) else panic("a file fits")
  for limit in [Int(small) + 1, Int(large) + 1] {
    taken = shape.with_pointer_blocks(shape.ring_blocks(limit))
    expect taken <= shape.blocks_for(limit + limit / 8 + 4 * size)
    expect taken <= shape.blocks_for(limit) * 9 / 8 + 4
  }
}

test "a log can take the last free block, even if a removed file had it" with Device = card(10) {
  var files = fresh(7, max_files: 2)
  files.append(files.open("a"), noise(6 * block_size))
  expect files.open_log("b", 1) fails Refusal.no_space
  files.remove(files.open("a"))
  expect files.open_log("b", each(3 * block_size + 1, 1 << 56)) fails Refusal.no_space
  _ = files.open_log("b", 3 * block_size)
  expect files.free_blocks() == 0
}

test "a new log is refused when a new file would be, and an old one still opens" {
  var files = fresh(7, max_files: 1)
  expect files.open_log(each("", "x".repeat(101)), 10) fails Refusal.bad_name
  log = files.open_log("a", 10)
  expect files.open_log("b", 10) fails Refusal.too_many_files
  files.set_reserve(costs.price(6))
  expect files.open_log("b", 10) fails Refusal.reserve_too_low
  quake(edit files)
  expect files.open_log("b", 10) fails Refusal.shut_down
  expect files.open_log("a", 10) == log
}

test "a log with more bitmap blocks than the reserve covers is made whole or not at all"
    with Device = card(20_000) {
  var files = fresh(7, max_files: 2)
  free = files.free_blocks()

  // Its 275 pointer blocks come first.
  operations = each([0, 100, 274] + List.filled_by(20, later => 275 + later))
  Device.schedule(each(:io_error, :tearing_cut), operations)
  var names: List<Text> = ["a"], taken = 17_574
  _ = files.open_log("a", 3_936_000) catch Fault(_) { (names, taken) = ([], 0) }
  expect operations < 294 or taken > 0
  expect files.names() == names and files.free_blocks() == free - taken

  quake(edit files)
  files = power_up(7)
  expect files.names() == names and files.free_blocks() == free - taken
}

test "a second try at making a log passes over the bad block" {
  var files = fresh(7, max_files: 2)
  with Device = BadBlocks { blocks: [10] } {
    expect files.open_log("a", 10) fails Fault.io_error
    _ = files.open_log("a", 10)
    files.sync()
    expect flushfs.mount(costs, 0).names() == ["a"]
  }
}

test "whenever the power fails, each log that was made has its newest acknowledged bytes" {
  var files = fresh(7), made = List<Text>(), size = 0

  // The last of these comes too late to strike.
  operations = each(0..=180)
  Device.schedule(:tearing_cut, operations)
  {
    _ = files.open_log("a", 1_000_000)
    made.push("a")
    log = files.open_log("b", 1000)
    made.push("b")
    for number in 0..500 {
      files.append(log, reading(number))
      size += 24
    }
  } catch Fault(fault) {
    expect fault == :no_power and operations < 180
  }

  quake(edit files)
  files = power_up(7)
  expect files.names() == made
  if files.find("b") is some(log) { expect_log(files, log, max(0, size - 1000), size) }
}

test "after a reset with no flush, a log is as it was at some time since the last sync" {
  var files = fresh(7)
  log = files.open_log("a", 1000)
  files.append(log, logged(0, 2400))
  files.sync()
  for number in 100..1100 {
    files.append(log, reading(number))

    // This writes nothing, so the first mount can carry on.
    found = power_up(7)
    size = found.size(log)
    expect found.repairs == 0 and 2400 <= size <= files.size(log) and size % 24 == 0
    expect_log(found, log, size - 1000, size)
  }
}

test "saving a log's entry doesn't save its neighbor's ahead of that file's data" {
  var files = fresh(20, max_files: 2)
  (log, other) = (files.open_log("a", 10), files.open("b"))
  files.append(other, "old")
  files.sync()
  files.append(other, "new")
  files.append(log, logged(0, 5 * block_size))

  files = power_up(7)
  expect_log(files, log, 4 * block_size - 10, 4 * block_size)
  expect files.read_all(other) == "old".bytes
}

test "a log can be appended to until its positions run out" {
  var files = fresh(7, max_files: 2)
  log = files.open_log("a", 1000)
  files.sync()
  last = (1 << 56) - 1
  patch(5, 0, u64(last - 3000).le_bytes())

  files = power_up(7)
  files.append(log, logged(last - 3000, last))
  expect files.append(log, "x") fails Refusal.too_long
  quake(edit files)
  expect_log(power_up(7), log, last - 1000, last)
}

fn read_three(files: FileSystem, file: File, at: Size) -> List<u8> {
  var into = List.filled(3, u8(0))
  count = files.read(file, at, edit into)
  into[..count]
}

test "a log keeps its newest bytes at their positions, and opens with just its own limit"
    with Device = tower.card() {
  var files = tower.empty()
  log = files.open_log("a", 10)
  files.append(log, "abcdefgh")
  files.append(log, "ijklmn")
  expect files.size(log) == 14 and files.start(log) == 4
  expect files.read_all(log) == "efghijklmn".bytes
  expect read_three(files, log, 4) == "efg".bytes and read_three(files, log, 14).is_empty()
  expect read_three(files, log, 3) fails Refusal.before_start

  expect files.write(log, 13, "X") fails Refusal.append_only
  expect files.write(log, 15, "X") fails Refusal.past_end
  files.write(log, 14, "X")
  files.append(log, "abcdefghijklmnopqrstuvwxyz")
  if each(false, true) { files = tower.after_quake(files) }
  expect files.size(log) == 41 and files.start(log) == 31 and files.limit(log) == 10
  expect files.read_all(log) == "qrstuvwxyz".bytes

  _ = files.open("plain")
  free = files.free_blocks()
  expect files.open_log("a", 10) == log and files.open("a") == log and files.find("a") == log
  expect files.open_log("a", 11) fails Refusal.other_limit
  expect files.open_log("b", 0) fails Refusal.bad_limit
  expect files.open_log("plain", 10) fails Refusal.not_a_log
  expect files.open_log("b", 70_000_000) fails Refusal.no_space
  expect files.names() == ["a", "plain"] and files.free_blocks() == free
}

test "forty floors go on logging on a full card" with Device = tower.card() {
  set_time_limit(120s)
  var files = tower.empty()
  logs = floors(1, 40).map(floor => files.open_log("floor-{floor}", 1_200_000))
  expect files.free_blocks() == 3060

  filler = files.open("filler")
  var filled = List<u8>()
  loop {
    block = noise(4096, seed: filled.size)
    files.append(filler, block) catch Refusal.no_space { break }
    filled.append(block)
  }

  files.sync()
  files = tower.remount()
  expect files.append(filler, noise(4096)) fails Refusal.no_space

  writes = Device.writes
  for number in 0..150_000 {
    for sensor, log in logs { files.append(log, reading(number, sensor)) }
  }

  expect (Device.writes - writes) * 140 <= 40 * 150_000
  files = tower.after_quake(files)
  for sensor, log in logs { expect_log(files, log, 2_400_000, 3_600_000, sensor) }
  expect files.read_all(filler) == filled
  for file in logs + [filler] { files.remove(file) }
  expect files.free_blocks() == 16_380
}

test "a long append that's cut short keeps its whole steps, which push older bytes out"
    with Device = tower.card() {
  var files = tower.empty()
  log = files.open_log("a", 5000)
  files.append(log, logged(0, 5000))
  Device.schedule(each(:clean_cut, :tearing_cut), each(0, 1, 2, 3, 4, 5, 6, 7, 100, 301))
  expect files.append(log, logged(5000, 1_005_000)) fails Fault.no_power

  files = tower.after_quake(files)
  size = files.size(log)
  expect 5000 <= size < 1_005_000 and (size - 5000) % 4096 == 0
  expect_log(files, log, size - 5000, size)
}
