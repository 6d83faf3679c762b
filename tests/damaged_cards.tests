// What each kind of mount makes of a damaged card.

import ../device { Device, Fault, Geometry }
import ../flushfs { Damage, FileSystem, Refusal, VolumeError }
import ../simulator { Simulator }
import ./support/rig {
  BadBlocks, FadedBlocks, StuckBlocks, block_size, card, contents, costs, expect_log, fill, fresh,
  logged, noise, patch, reading,
}
import ./support/tower { floors, floors_with }

with Device = card(500)

// The entries of a and b are in block 2, and block 3 has two vacant ones.
const a_first = 5
const a_second = 69
const b_data = 85
const b_first = 86

// The bytes that one pointer block covers.
const link_size = 16_128

fn plant() {
  var files = fresh(20, max_files: 4)
  files.append(files.open("a"), noise(20_000, seed: 'a'))
  files.append(files.open("b"), noise(300, seed: 'b'))
  files.sync()
}

// Expects just these files, each with so many of its first bytes.
fn expect_salvaged(sizes: [(Str, Size)], damage: Damage) {
  var files = flushfs.mount_read_only(costs)
  expect files.damage == damage and files.names().size == sizes.size
  for (name, size) in sizes {
    expect files.read_all(files.open(name)) == noise(20_000, seed: name[0])[..size]
  }
}

test "a file is cut short at a pointer block that's garbage" {
  plant()
  (block, size) = each((a_second, link_size), (a_first, 0))
  fill(block, each(255, 0))
  expect_salvaged([("a", size), ("b", 300)], Damage { blocks: [block], cut_short: ["a"] })
}

test "a file is cut short at a pointer block that can't be read" {
  plant()
  with Device = BadBlocks { blocks: [a_second, b_first, 3] } {
    damage = Damage { blocks: [3, a_second, b_first], cut_short: ["a", "b"] }
    expect_salvaged([("a", link_size), ("b", 0)], damage)
  }
}

test "a directory block that can't be read has no entries, whatever the read left behind" {
  plant()
  with Device = BadBlocks { blocks: [2] } { expect_salvaged([], Damage { blocks: [2] }) }
}

test "one pointer that's outside the data area or repeated spoils its whole block" {
  plant()
  word = each(0, 2, 63)
  patch(a_first, word * 4, u32(each(0, 3, 4, a_first, 500)).le_bytes())
  expect_salvaged([("a", 0), ("b", 300)], Damage { blocks: [a_first], cut_short: ["a"] })
}

test "pointers that aren't in use can be anything" {
  plant()
  patch(a_second, each(0, 17) * 4, u32(each(1, b_first)).le_bytes())
  expect_salvaged([("a", 20_000), ("b", 300)], Damage {})
}

test "a block that makes no sense doesn't cost the file that it points into" {
  plant()
  patch(a_second, 4, [b_data, 0, 0, 0, b_first, 0, 0, 0, 0, 0, 0, 0])
  expect_salvaged([("a", link_size), ("b", 300)], Damage { blocks: [a_second], cut_short: ["a"] })
}

test "an entry that points at another file's data doesn't cost that file" {
  plant()
  patch(2, 16, [b_data])
  expect_salvaged([("a", 0), ("b", 300)], Damage { blocks: [b_data], cut_short: ["a"] })
}

test "an entry that makes no sense is left out, and its neighbor isn't" {
  plant()

  // These spoil the size, the first pointer, the name's size and the name.
  (at, byte) = each((2, 2), (7, 255), (16, 3), (17, 2), (20, 0), (20, 101), (28, 255))
  patch(2, at, [u8(byte)])
  expect_salvaged([("b", 300)], Damage { blocks: [2] })
}

test "files with one name are both left out, unless one of the entries makes no sense" {
  plant()
  patch(3, 20, [1, 0, 0, 0, 0, 0, 0, 0, 'b'])
  expect_salvaged([("a", 20_000)], Damage { blocks: [2, 3] })

  patch(3, 0, [1])
  expect_salvaged([("a", 20_000), ("b", 300)], Damage { blocks: [3] })
}

test "a file that's cut short and still shares a block is left out, and not listed as cut" {
  plant()
  fill(a_second, 255)
  patch(a_first, 4, [b_data])
  expect_salvaged([], Damage { blocks: [a_first, a_second, b_first] })
}

test "a bad superblock or an unsupported device still fails" {
  plant()
  with Device = BadBlocks { blocks: [0] } {
    expect flushfs.mount_read_only(costs) fails Fault.io_error
  }

  patch(0, 12, [0])
  expect flushfs.mount_read_only(costs) fails VolumeError.not_formatted
  with Device = Simulator.new(Geometry { block_size: 100, block_count: 500 }, costs, 0) {
    expect flushfs.mount_read_only(costs) fails VolumeError.unsupported_device
  }
}

test "a loss of power isn't taken for damage" {
  plant()
  Device.schedule(:clean_cut, each(0..6))
  expect flushfs.mount_read_only(costs) fails Fault.no_power
}

// This log's ring is 179 blocks, or 45,824 bytes, and its pointer blocks are 183 to 185.
const log_limit = 40_000

test "the reading mount gives a log, and its newest run if its last pointer block is bad"
    with Device = card(8192) {
  var files = fresh(7, max_files: 4)
  log = files.open_log("a", log_limit)
  for number in 0..5000 { files.append(log, reading(number)) }
  files.sync()

  files = flushfs.mount_read_only(costs)
  expect files.damage == Damage {} and files.open_log("a", log_limit) == log
  expect_log(files, log, 80_000, 120_000)

  // This card's bitmap has 3 more blocks.
  fill(188, 255)
  files = flushfs.mount_read_only(costs)
  expect files.damage == Damage { blocks: [188], cut_short: ["a"] }
    and files.limit(log) == log_limit
  expect_log(files, log, 2 * 45_824, 120_000)

  var into = List.filled(1, u8(0))
  expect files.read(log, 2 * 45_824 - 1, edit into) fails Refusal.before_start
  expect files.append(log, "x") fails Refusal.read_only
  expect files.open_log("b", 1) fails Refusal.read_only
}

test "a log's newest run may end before the log does, be all of it, or be empty" {
  (size, bad, start, end) = each(
    (45_000, 185, 5000, 2 * link_size),
    (45_824, 184, 5824, link_size),
    (45_825, 185, 45_824, 45_825),
    (100, 184, 0, 100),
    (50_000, 183, 50_000, 50_000),
    (0, 185, 0, 0),
  )

  var files = fresh(7, max_files: 4)
  log = files.open_log("a", log_limit)
  files.append(log, logged(0, size))
  files.sync()
  fill(bad, 255)

  files = flushfs.mount_read_only(costs)
  expect files.damage == Damage { blocks: [bad], cut_short: ["a"] }
  expect_log(files, log, start, end)
}

test "an entry with a limit that the volume couldn't hold, or with just a limit, is left out" {
  plant()
  patch(2, 24, [1])
  patch(3, 21, [1])
  expect_salvaged([("b", 300)], Damage { blocks: [2, 3] })
}

fn synced_tower() {
  var files = tower.half_saved()
  files.sync()
}

// Wraps the card, and fails every write. It counts those, and the switches to its capacitor.
shared type ReadOnlyCard { requests: Int = 0 }

ReadOnlyCard is Device {
  forward geometry, read

  fn write(edit self, _block: Size, _bytes: [u8]) fails Fault {
    @requests += 1
    fail Fault.io_error
  }

  fn switch_to_capacitor(edit self) fails Fault { @requests += 1 }
}

test "a card that has turned read-only gives every floor, though its bitmap is wrong"
    with Device = tower.card() {
  synced_tower()
  fill(1, 0)
  with Device = ReadOnlyCard {} {
    expect flushfs.mount(tower.costs, tower.reserve) fails Fault.io_error
    files = flushfs.mount_read_only(tower.costs)
    expect floors_with(files, 200) == floors(1, 40) and files.damage == Damage {}
  }

  with Device = BadBlocks { blocks: [1] } {
    expect flushfs.mount_read_only(tower.costs).damage == Damage {}
  }
}

fn expect_only_reading(edit files: FileSystem) {
  file = files.open("floor-7")
  expect files.append(file, "x") fails Refusal.read_only
  expect files.write(file, 0, "x") fails Refusal.read_only
  expect files.remove(file) fails Refusal.read_only
  expect files.open("floor-41") fails Refusal.read_only
  expect files.price() == 0 and floors_with(files, 200) == floors(1, 40)
}

test "a reading mount refuses every change, whatever is called first" with Device = tower.card() {
  synced_tower()
  fill(1, 0)
  var card = ReadOnlyCard {}
  with Device = edit card {
    var files = flushfs.mount_read_only(tower.costs)
    expect_only_reading(edit files)
    for reported in [0, tower.reserve] {
      files.set_reserve(reported)
      expect_only_reading(edit files)
      files.sync()
      expect_only_reading(edit files)
      files.emergency_flush()
      expect_only_reading(edit files)
    }
  }

  expect card.requests == 0
}

test "a bad directory block only costs the floors that are in it" with Device = tower.card() {
  synced_tower()
  fill(3, 255)
  expect tower.remount() fails VolumeError.damaged(3)

  files = flushfs.mount_read_only(tower.costs)
  expect floors_with(files, 200) == floors(1, 32) and files.names().size == 32
  expect files.damage == Damage { blocks: [3] }
}

test "two floors that name one pointer block are both left out" with Device = tower.card() {
  synced_tower()
  patch(2, 128 + 16, contents(2)[16..20])

  files = flushfs.mount_read_only(tower.costs)
  expect floors_with(files, 200) == floors(3, 40) and files.names().size == 38
  expect files.damage == Damage { blocks: [2] }
}

test "a mount rewrites a bitmap that it can't read, and only fails if it can't write it either"
    with Device = tower.card() {
  var files = tower.logs_given(100)
  files.sync()
  with Device = FadedBlocks { blocks: Set.of([1]) } {
    with Device = StuckBlocks { blocks: [1] } {
      expect flushfs.mount(tower.costs, tower.reserve) fails Fault.io_error
      expect floors_with(flushfs.mount_read_only(tower.costs), 100) == floors(1, 40)
    }

    files = flushfs.mount(tower.costs, tower.reserve)
    expect files.repairs == 1 and files.free_blocks() == 3060
    expect floors_with(files, 100) == floors(1, 40)
    expect flushfs.mount(tower.costs, tower.reserve).repairs == 0
  }
}
