// A volume written out by hand, so that a change to the format can't go unnoticed.

import codec
import ../device { Device }
import ../flushfs { Refusal, VolumeError }
import ./support/rig { block_size, card, patch, power_up, quake }

with Device = card(8)

fn plant(block: Size, hex: Str) {
  require hex.size <= 2 * block_size

  var bytes = codec.from_hex(hex.replace(" ", "")) else panic("the sample is in hex")
  bytes.grow_to(block_size, 0)
  Device.write(block, bytes)
}

test "a volume in the first format still mounts" {
  // "FLUSHFS1", the block size, the number of blocks and of files, and their CRC-32.
  plant(0, "464c555348465331 00010000 08000000 02000000 bba01df6")

  // Blocks 5 to 7 are free.
  plant(1, "e0")

  // The size, the generation, the first pointer block, the name's size and "log".
  plant(2, "0400000000000000 0100000000000000 04000000 0300000000000000 6c6f67")
  plant(3, "73776179")
  plant(4, "00000000 03000000")

  var files = power_up(7)
  expect files.names() == ["log"] and files.repairs == 0 and files.free_blocks() == 3
  expect files.read_all(files.open("log")) == "sway".bytes
}

test "a card from before there were logs can be given one" with Device = card(16) {
  // That version wrote these blocks, when it made a, b and c, and then removed b.
  plant(0, "464c555348465331 00010000 10000000 03000000 40edffe1")
  plant(1, "c0fc")
  plant(
    2,
    "0600000000000000 0000000000000000 05000000 0100000000000000 61" + "00".repeat(107) + "01",
  )
  plant(3, "0600000000000000 0000000000000000 09000000 0100000000000000 63")
  for index, hex in [
    "737761792061", "0000000004", "737761792062", "0000000006", "737761792063", "0000000008",
  ] {
    plant(4 + index, hex)
  }

  var files = power_up(7)
  expect files.names() == ["a", "c"] and files.repairs == 0 and files.free_blocks() == 8
  files.append(files.open_log("log", 4), "no sway")
  quake(edit files)

  files = power_up(7)
  expect files.read_all(files.open_log("log", 4)) == "sway".bytes
  for name in ["a", "c"] {
    file = files.open(name)
    expect files.read_all(file) == "sway {name}".bytes
    expect files.limit(file) is none and files.start(file) == 0
  }
}

// A log with a limit of 6 has a ring of 4 blocks, and this one has just begun its third lap.
fn plant_log() {
  plant(0, "464c555348465331 00010000 08000000 02000000 bba01df6")
  plant(1, "00")

  // The limit follows the name's size.
  plant(2, "0408000000000000 0100000000000000 07000000 03 06000000000000 6c6f67")
  plant(3, "73776179")
  plant(6, "00".repeat(253) + "783220")
  plant(7, "00000000 03000000 04000000 05000000 06000000")
}

test "a log gives its newest bytes, round the end of its ring" {
  plant_log()
  var files = power_up(7), into = List.filled(3, u8(0))
  log = files.open("log")
  expect files.repairs == 0 and files.free_blocks() == 0
  expect files.size(log) == 2052 and files.start(log) == 2046 and files.limit(log) == 6
  expect files.read_all(log) == "2 sway".bytes
  expect files.read(log, 2047, edit into) == 3 and into == " sw".bytes
  expect files.read(log, 2045, edit into) fails Refusal.before_start
}

test "a limit without its blocks or without a name is damage" {
  plant_log()
  (at, block) = each((22, 7), (27, 7), (128 + 21, 2))
  patch(2, at, [1])
  expect power_up(7) fails VolumeError.damaged(found) and found == block
}
