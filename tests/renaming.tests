// Renames, names that pass from one file to another, and renames that the device fails.

import ../device { Device, Fault }
import ../flushfs { File, FileSystem, Pending, Refusal }
import ./support/rig {
  FalseErrors, block_size, card, costs, expect_log, fresh, logged, noise, power_up, quake,
}
import ./support/tower { floors }

with Device = card(100)

test "a rename waits in memory, and the file's handle goes on working" with Device = tower.card() {
  var files = tower.empty()
  file = files.open("a")
  files.append(file, "hello")
  files.sync()
  writes = Device.writes
  files.rename(file, "b")
  expect Device.writes == writes and files.price() == 2400
  expect files.pending()
    == Pending { data_blocks: 0, directory_blocks: 1, pointer_blocks: 0, bitmap_blocks: 0 }

  expect files.names() == ["b"] and files.find("a") is none and files.open("b") == file
  files.append(file, "!")

  files = tower.after_quake(files)
  expect files.names() == ["b"] and files.read_all(file) == "hello!".bytes
}

test "a log is put aside, and a fresh one takes its name" with Device = tower.card() {
  var files = tower.empty()
  log = files.open_log("floor", 10)
  files.append(log, "abcdefghijklmn")
  files.rename(log, "quake")
  files.append(files.open_log("floor", 10), "xyz")

  files = tower.after_quake(files)
  expect files.open_log("quake", 10) == log
  expect files.size(log) == 14 and files.start(log) == 4 and files.limit(log) == 10
  expect files.read_all(log) == "efghijklmn".bytes
  expect files.read_all(files.open("floor")) == "xyz".bytes and files.free_blocks() == 16_370
}

test "a rename that's refused, or is to the file's own name, changes nothing"
    with Device = tower.card() {
  var files = tower.empty()
  (a, _, c) = (files.open("a"), files.open("b"), files.open("c"))
  files.remove(c)
  files.sync()
  expect files.rename(a, "b") fails Refusal.name_taken
  for name in ["", "x".repeat(101)] { expect files.rename(a, name) fails Refusal.bad_name }
  expect files.rename(c, each("b", "")) fails Refusal.no_such_file
  files.rename(a, "a")
  expect files.names() == ["a", "b"] and files.price() == 0

  files.rename(a, "x".repeat(100))
  expect tower.after_quake(files).names() == ["b", "x".repeat(100)]
}

test "forty logs are renamed with no write, for the price of two blocks"
    with Device = tower.card() {
  var files = tower.empty()
  logs = floors(1, 40).map(floor => files.open_log("floor-{floor}", 1_200_000))
  for sensor, log in logs { files.append(log, logged(0, 2400, sensor)) }
  files.sync()
  writes = Device.writes
  for sensor, log in logs { files.rename(log, "quake-{sensor + 1}") }
  expect Device.writes == writes and files.price() == 2800 and files.free_blocks() == 3060

  Device.cut_power()
  files.emergency_flush()
  expect tower.reserve - Device.charge == 2800
  files = tower.remount()
  if each(false, true) { files = flushfs.mount_read_only(tower.costs) }
  expect files.names() == floors(1, 40).map(floor => "quake-{floor}").sorted()
  for sensor, log in logs {
    expect files.find("quake-{sensor + 1}") == log
    expect_log(files, log, 0, 2400, sensor)
  }
}

test "a rename needs no free block and no vacant slot" with Device = tower.card() {
  var files = tower.empty(), filled = List<u8>()
  for floor in 1..=64 { _ = files.open("floor-{floor}") }
  file = files.open("floor-1")
  loop {
    block = noise(4096, seed: filled.size)
    files.append(file, block) catch Refusal.no_space { break }
    filled.append(block)
  }

  files.rename(file, "quake")
  files = tower.after_quake(files)
  expect files.find("quake") == file and files.read_all(file) == filled
  expect files.free_blocks() == 0
}

test "a rename is refused while changes are, but first if the name is taken"
    with Device = tower.card() {
  var files = tower.empty()
  (a, _) = (files.open("a"), files.open("b"))
  files.sync()
  refusal = each(Refusal.reserve_too_low, Refusal.shut_down, Refusal.read_only)
  match refusal {
    :reserve_too_low => files.set_reserve(4799)
    :shut_down => files.emergency_flush()
    else => files = flushfs.mount_read_only(tower.costs)
  }

  for name in ["c", "a"] {
    expect files.rename(a, name) fails Refusal(given) and given == refusal
  }

  expect files.rename(a, "b") fails Refusal.name_taken
  expect files.rename(a, "") fails Refusal.bad_name
  expect files.names() == ["a", "b"] and files.price() == 0
}

// The entries of a and b share a directory block. That of c shares the next with a vacant slot.
fn three_files(edit files: FileSystem) -> (File, File, File) {
  for name in ["a", "b", "c"] { files.append(files.open(name), name) }
  files.sync()
  (files.open("a"), files.open("b"), files.open("c"))
}

fn bytes_by_name(edit files: FileSystem) -> List<Text> {
  files.names().map(name => "{name}={files.read_all(files.open(name)).utf8_lossy()}")
}

test "two files swap names with no write, or with one each if they are in different blocks" {
  var files = fresh(12, max_files: 4)
  (a, b, c) = three_files(edit files)
  (other, name, count) = each((b, "b", 0), (c, "c", 2))
  files.append(a, "!")
  writes = Device.writes
  files.rename(a, "spare")
  files.rename(other, "a")
  files.rename(a, name)
  expect Device.writes == writes + count

  quake(edit files)
  files = power_up(7)
  expect files.find(name) == a and files.find("a") == other and files.names() == ["a", "b", "c"]
  expect files.read_all(a) == "a!".bytes and files.read_all(other) == name.bytes
}

test "a name that the card doesn't have passes to another block with no write" {
  var files = fresh(12, max_files: 4)
  (a, _, c) = three_files(edit files)
  files.rename(a, "d")
  files.sync()
  writes = Device.writes
  for name in ["e", "f"] { files.rename(a, name) }
  for name in ["a", "e", "c"] { files.rename(c, name) }
  expect Device.writes == writes
}

test "a crash doesn't find a name twice, after it passes to another block" {
  var files = fresh(12, max_files: 4)
  (a, _, c) = three_files(edit files)
  (renames, is_removed) = each((1, false), (20, false), (1, true), (0, true))
  for number in 0..renames { files.rename(a, "{number}") }
  if is_removed { files.remove(a) }
  match each(0..3) {
    0 => files.rename(c, "a")
    1 => _ = files.open("a")
    else => _ = files.open_log("a", 10)
  }

  files.append(files.open("a"), logged(0, each(3, 5 * block_size)))
  files.set_reserve(costs.price(each(0..6)))
  expect power_up(7).names().has("b")
}

test "a crash doesn't find a name twice, after a log saves one that its neighbor had" {
  var files = fresh(20, max_files: 2)
  (log, other) = (files.open_log("a", 10), files.open("b"))
  files.append(other, "old")
  files.sync()
  files.append(other, "new")
  is_removed = each(false, true)
  if is_removed { files.remove(other) } else { files.rename(other, "c") }
  files.rename(log, "b")
  files.append(log, logged(0, 5 * block_size))

  files = power_up(7)
  expect files.find("b") == log and files.size(log) == 4 * block_size
  expect if is_removed { files.names() == ["b"] } else { files.read_all(other) == "old".bytes }
}

test "a crash doesn't find a name twice, after a log takes one that a failed write stored"
    with Device = card(300) {
  var files = fresh(45, max_files: 4)
  (a, _, log) = (files.open("a"), files.open("pad"), files.open_log("x", 10))
  files.append(a, "hello")
  files.sync()
  files.rename(a, "b")
  with Device = FalseErrors {} { expect files.sync() fails Fault.io_error }
  files.rename(a, "c")
  files.rename(log, "b")
  files.append(log, logged(0, 2000))

  expect power_up(45).names() == ["b", "c", "pad"]
  expect flushfs.mount_read_only(costs).names() == ["b", "c", "pad"]
}

test "a crash doesn't find a name twice, after a failed write of a log's entry stored it"
    with Device = card(300) {
  var files = fresh(45, max_files: 4)
  (log, _, other) = (files.open_log("x", 10), files.open("pad"), files.open("y"))
  files.sync()
  files.rename(log, "b")
  with Device = FalseErrors { only: 2 } {
    expect files.append(log, logged(0, 2000)) fails Fault.io_error
  }

  files.rename(log, "c")
  writes = Device.writes
  files.rename(other, "b")
  expect Device.writes == writes + 1 and power_up(45).names() == ["c", "pad", "y"]
}

test "after writes that fail, a name only costs a write while the card may still have it" {
  var files = fresh(12, max_files: 4)
  (a, _, c) = three_files(edit files)
  for name in ["d", "e"] {
    files.rename(a, name)
    with Device = FalseErrors {} { expect files.sync() fails Fault.io_error }
  }

  for name in ["f", "g"] { files.rename(a, name) }
  writes = Device.writes
  files.rename(c, "f")
  expect Device.writes == writes
  for name in [each("a", "d", "e"), "a", "d", "e"] {
    files.rename(c, name)
    expect Device.writes == writes + 1
  }
}

test "an unsaved rename isn't forgotten while many others are made and saved" {
  var files = fresh(20, max_files: 6)
  (a, _, c) = three_files(edit files)
  log = files.open_log("log", 10)
  files.rename(a, "d")
  for number in 0..each(0..30) {
    files.rename(log, "log-{number}")
    files.append(log, logged(0, 5 * block_size))
  }

  expect power_up(7).find("a") == a
  files.rename(c, "a")
  expect power_up(7).find("d") == a
}

test "a file takes a removed one's name with no write, and both slots come back" {
  var files = fresh(12, max_files: 3)
  (a, b, _) = three_files(edit files)
  writes = Device.writes
  files.remove(a)
  files.rename(b, "a")
  expect Device.writes == writes and files.open("a") == b
  expect files.rename(a, "d") fails Refusal.no_such_file

  files.remove(b)
  for name in ["d", "e"] { _ = files.open(name) }
  expect bytes_by_name(edit files) == ["c=c", "d=", "e="]
}

test "if the device fails during a rename, the file keeps its old name" {
  var files = fresh(7, max_files: 4)
  (a, _, c) = three_files(edit files)
  files.rename(a, "d")

  // The rename writes the first directory block, and then reads the second.
  Device.schedule(each(:clean_cut, :tearing_cut, :io_error), each(0, 1))
  expect files.rename(c, "a") fails Fault(_)
  expect files.names() == ["b", "c", "d"] and files.find("c") == c

  quake(edit files)
  files = power_up(7)
  expect bytes_by_name(edit files) == ["b=b", "c=c", "d=a"]
}

test "a name that a failed write stored isn't on the card twice, after it passes to another floor"
    with Device = tower.card() {
  var files = tower.empty()
  all = floors(1, 40).map(floor => files.open("floor-{floor}"))
  for file in all { files.append(file, "hello") }
  files.sync()
  files.rename(all[0], "quake")
  with Device = FalseErrors {} { expect files.sync() fails Fault.io_error }

  // The last of these comes too late to strike.
  operations = each(0..=6)
  Device.schedule(:clean_cut, operations)
  {
    files.rename(all[0], "quake-old")
    files.rename(all[39], "quake")
    files.append(all[39], "more")
    files.sync()
  } catch Fault.no_power {
    expect operations < 6
  }

  Device.cut_power()  // This cancels a cut that's still to come.
  for found in [tower.remount(), flushfs.mount_read_only(tower.costs)] {
    expect found.names().size == 40 and all.all(file => found.read_all(file).starts_with("hello"))
  }
}
