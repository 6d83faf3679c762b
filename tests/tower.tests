// A tower of 40 floors, whose card or capacitor lets it down.

import ../device { Device, Fault }
import ../flushfs { Damage, File, FileSystem, Pending, Refusal, VolumeError }
import ./support/rig { BadBlocks, contents, expect_log, fill, logged, noise, patch, reading }
import ./support/tower { floors, floors_with }

with Device = tower.card()

test "a bad data block only costs one floor its unsaved readings" {
  var files = tower.half_saved()
  Device.cut_power()
  Device.schedule(:io_error, 0)
  expect files.emergency_flush() fails Fault.io_error
  expect tower.reserve - Device.charge == 18_800 and files.price() == 2800
  expect files.pending()
    == Pending { data_blocks: 1, directory_blocks: 1, pointer_blocks: 0, bitmap_blocks: 0 }

  files = tower.remount()
  expect files.size(files.open("floor-1")) == 100 and floors_with(files, 200) == floors(2, 40)
}

test "a second flush saves that floor too" {
  var files = tower.half_saved()
  Device.cut_power()
  Device.schedule(:io_error, 0)
  expect files.emergency_flush() fails Fault.io_error
  files.emergency_flush()
  expect tower.reserve - Device.charge == 18_800 + 2800 and files.price() == 0
  expect floors_with(tower.remount(), 200) == floors(1, 40)
}

test "a capacitor that runs out between two blocks leaves the synced readings" {
  var files = tower.half_saved()
  Device.restore_power(18_000)
  Device.cut_power()
  expect files.emergency_flush() fails Fault.no_power
  expect floors_with(tower.remount(), 100) == floors(1, 40)
}

test "a capacitor that dies in a directory block leaves the volume damaged" {
  var files = tower.half_saved()
  Device.restore_power(18_200)
  Device.cut_power()
  expect files.emergency_flush() fails Fault.no_power
  expect tower.remount() fails VolumeError.damaged(2)
}

fn synced_tower() {
  var files = tower.half_saved()
  files.sync()
}

// Wraps the card, and fails every write. It counts those, and the switches to its capacitor.
shared type ReadOnlyCard { requests: Int = 0 }

ReadOnlyCard is Device {
  forward geometry, read

  fn write(edit self, _block: Size, _bytes: [u8]) fails Fault {
    @requests += 1
    fail Fault.io_error
  }

  fn switch_to_capacitor(edit self) fails Fault { @requests += 1 }
}

test "a card that has turned read-only gives every floor, though its bitmap is wrong" {
  synced_tower()
  fill(1, 0)
  with Device = ReadOnlyCard {} {
    expect flushfs.mount(tower.costs, tower.reserve) fails Fault.io_error
    files = flushfs.mount_read_only(tower.costs)
    expect floors_with(files, 200) == floors(1, 40) and files.damage == Damage {}
  }

  with Device = BadBlocks { blocks: [1] } {
    expect flushfs.mount_read_only(tower.costs).damage == Damage {}
  }
}

fn expect_only_reading(edit files: FileSystem) {
  file = files.open("floor-7")
  expect files.append(file, "x") fails Refusal.read_only
  expect files.write(file, 0, "x") fails Refusal.read_only
  expect files.remove(file) fails Refusal.read_only
  expect files.open("floor-41") fails Refusal.read_only
  expect files.price() == 0 and floors_with(files, 200) == floors(1, 40)
}

test "a reading mount refuses every change, whatever is called first" {
  synced_tower()
  fill(1, 0)
  var card = ReadOnlyCard {}
  with Device = edit card {
    var files = flushfs.mount_read_only(tower.costs)
    expect_only_reading(edit files)
    for reported in [0, tower.reserve] {
      files.set_reserve(reported)
      expect_only_reading(edit files)
      files.sync()
      expect_only_reading(edit files)
      files.emergency_flush()
      expect_only_reading(edit files)
    }
  }

  expect card.requests == 0
}

test "a bad directory block only costs the floors that are in it" {
  synced_tower()
  fill(3, 255)
  expect tower.remount() fails VolumeError.damaged(3)

  files = flushfs.mount_read_only(tower.costs)
  expect floors_with(files, 200) == floors(1, 32) and files.names().size == 32
  expect files.damage == Damage { blocks: [3] }
}

test "two floors that name one pointer block are both left out" {
  synced_tower()
  patch(2, 128 + 16, contents(2)[16..20])

  files = flushfs.mount_read_only(tower.costs)
  expect floors_with(files, 200) == floors(3, 40) and files.names().size == 38
  expect files.damage == Damage { blocks: [2] }
}

fn read_three(files: FileSystem, file: File, at: Size) -> List<u8> {
  var into = List.filled(3, u8(0))
  count = files.read(file, at, edit into)
  into[..count]
}

test "a log keeps its newest bytes at their positions, and opens with just its own limit" {
  var files = tower.empty()
  log = files.open_log("a", 10)
  files.append(log, "abcdefgh")
  files.append(log, "ijklmn")
  expect files.size(log) == 14 and files.start(log) == 4
  expect files.read_all(log) == "efghijklmn".bytes
  expect read_three(files, log, 4) == "efg".bytes and read_three(files, log, 14).is_empty()
  expect read_three(files, log, 3) fails Refusal.before_start

  expect files.write(log, 13, "X") fails Refusal.append_only
  expect files.write(log, 15, "X") fails Refusal.past_end
  files.write(log, 14, "X")
  files.append(log, "abcdefghijklmnopqrstuvwxyz")
  if each(false, true) { files = tower.after_quake(files) }
  expect files.size(log) == 41 and files.start(log) == 31 and files.limit(log) == 10
  expect files.read_all(log) == "qrstuvwxyz".bytes

  _ = files.open("plain")
  free = files.free_blocks()
  expect files.open_log("a", 10) == log and files.open("a") == log and files.find("a") == log
  expect files.open_log("a", 11) fails Refusal.other_limit
  expect files.open_log("b", 0) fails Refusal.bad_limit
  expect files.open_log("plain", 10) fails Refusal.not_a_log
  expect files.open_log("b", 70_000_000) fails Refusal.no_space
  expect files.names() == ["a", "plain"] and files.free_blocks() == free
}

test "forty floors go on logging on a full card" {
  set_time_limit(120s)
  var files = tower.empty()
  logs = floors(1, 40).map(floor => files.open_log("floor-{floor}", 1_200_000))
  expect files.free_blocks() == 3060

  filler = files.open("filler")
  var filled = List<u8>()
  loop {
    block = noise(4096, seed: filled.size)
    files.append(filler, block) catch Refusal.no_space { break }
    filled.append(block)
  }

  files.sync()
  files = tower.remount()
  expect files.append(filler, noise(4096)) fails Refusal.no_space

  writes = Device.writes
  for number in 0..150_000 {
    for sensor, log in logs { files.append(log, reading(number, sensor)) }
  }

  expect (Device.writes - writes) * 140 <= 40 * 150_000
  files = tower.after_quake(files)
  for sensor, log in logs { expect_log(files, log, 2_400_000, 3_600_000, sensor) }
  expect files.read_all(filler) == filled
  for file in logs + [filler] { files.remove(file) }
  expect files.free_blocks() == 16_380
}

test "a file or a log grows as far as its bad block, and a second flush saves the rest" {
  var files = tower.empty(), size = 8192
  is_log = each(false, true)
  file = if is_log { files.open_log("a", 5000) } else { files.open("a") }
  files.sync()
  files.append(file, logged(0, 10_000))
  Device.cut_power()
  Device.schedule(:io_error, 2)
  expect files.emergency_flush() fails Fault.io_error
  if each(false, true) {
    files.emergency_flush()
    size = 10_000
  }

  expect_log(tower.remount(), file, if is_log { size - 5000 } else { 0 }, size)
}

test "a long append that's cut short keeps its whole steps, which push older bytes out" {
  var files = tower.empty()
  log = files.open_log("a", 5000)
  files.append(log, logged(0, 5000))
  Device.schedule(each(:clean_cut, :tearing_cut), each(0, 1, 2, 3, 4, 5, 6, 7, 100, 301))
  expect files.append(log, logged(5000, 1_005_000)) fails Fault.no_power

  files = tower.after_quake(files)
  size = files.size(log)
  expect 5000 <= size < 1_005_000 and (size - 5000) % 4096 == 0
  expect_log(files, log, size - 5000, size)
}

test "a rename waits in memory, and the file's handle goes on working" {
  var files = tower.empty()
  file = files.open("a")
  files.append(file, "hello")
  files.sync()
  writes = Device.writes
  files.rename(file, "b")
  expect Device.writes == writes and files.price() == 2400
  expect files.pending()
    == Pending { data_blocks: 0, directory_blocks: 1, pointer_blocks: 0, bitmap_blocks: 0 }

  expect files.names() == ["b"] and files.find("a") is none and files.open("b") == file
  files.append(file, "!")

  files = tower.after_quake(files)
  expect files.names() == ["b"] and files.read_all(file) == "hello!".bytes
}

test "a log is put aside, and a fresh one takes its name" {
  var files = tower.empty()
  log = files.open_log("floor", 10)
  files.append(log, "abcdefghijklmn")
  files.rename(log, "quake")
  files.append(files.open_log("floor", 10), "xyz")

  files = tower.after_quake(files)
  expect files.open_log("quake", 10) == log
  expect files.size(log) == 14 and files.start(log) == 4 and files.limit(log) == 10
  expect files.read_all(log) == "efghijklmn".bytes
  expect files.read_all(files.open("floor")) == "xyz".bytes and files.free_blocks() == 16_370
}

test "a rename that's refused, or is to the file's own name, changes nothing" {
  var files = tower.empty()
  (a, _, c) = (files.open("a"), files.open("b"), files.open("c"))
  files.remove(c)
  files.sync()
  expect files.rename(a, "b") fails Refusal.name_taken
  for name in ["", "x".repeat(101)] { expect files.rename(a, name) fails Refusal.bad_name }
  expect files.rename(c, each("b", "")) fails Refusal.no_such_file
  files.rename(a, "a")
  expect files.names() == ["a", "b"] and files.price() == 0

  files.rename(a, "x".repeat(100))
  expect tower.after_quake(files).names() == ["b", "x".repeat(100)]
}

test "forty logs are renamed with no write, for the price of two blocks" {
  var files = tower.empty()
  logs = floors(1, 40).map(floor => files.open_log("floor-{floor}", 1_200_000))
  for sensor, log in logs { files.append(log, logged(0, 2400, sensor)) }
  files.sync()
  writes = Device.writes
  for sensor, log in logs { files.rename(log, "quake-{sensor + 1}") }
  expect Device.writes == writes and files.price() == 2800 and files.free_blocks() == 3060

  Device.cut_power()
  files.emergency_flush()
  expect tower.reserve - Device.charge == 2800
  files = tower.remount()
  if each(false, true) { files = flushfs.mount_read_only(tower.costs) }
  expect files.names() == floors(1, 40).map(floor => "quake-{floor}").sorted()
  for sensor, log in logs {
    expect files.find("quake-{sensor + 1}") == log
    expect_log(files, log, 0, 2400, sensor)
  }
}

test "a rename needs no free block and no vacant slot" {
  var files = tower.empty(), filled = List<u8>()
  for floor in 1..=64 { _ = files.open("floor-{floor}") }
  file = files.open("floor-1")
  loop {
    block = noise(4096, seed: filled.size)
    files.append(file, block) catch Refusal.no_space { break }
    filled.append(block)
  }

  files.rename(file, "quake")
  files = tower.after_quake(files)
  expect files.find("quake") == file and files.read_all(file) == filled
  expect files.free_blocks() == 0
}

test "a rename is refused while changes are, but first if the name is taken" {
  var files = tower.empty()
  (a, _) = (files.open("a"), files.open("b"))
  files.sync()
  refusal = each(Refusal.reserve_too_low, Refusal.shut_down, Refusal.read_only)
  match refusal {
    :reserve_too_low => files.set_reserve(4799)
    :shut_down => files.emergency_flush()
    else => files = flushfs.mount_read_only(tower.costs)
  }

  for name in ["c", "a"] {
    expect files.rename(a, name) fails Refusal(given) and given == refusal
  }

  expect files.rename(a, "b") fails Refusal.name_taken
  expect files.rename(a, "") fails Refusal.bad_name
  expect files.names() == ["a", "b"] and files.price() == 0
}
