// A volume written out by hand, so that a change to the format can't go unnoticed.

import codec
import ../device { Device }
import ./rig { block_size, card, power_up }

with Device = card(8)

fn plant(block: Size, hex: Str) {
  require hex.size <= 2 * block_size

  var bytes = codec.from_hex(hex.replace(" ", "")) else panic("the sample is in hex")
  bytes.grow_to(block_size, 0)
  Device.write(block, bytes)
}

test "a volume in the first format still mounts" {
  // "FLUSHFS1", the block size, the number of blocks and of files, and their CRC-32.
  plant(0, "464c555348465331 00010000 08000000 02000000 bba01df6")

  // Blocks 5 to 7 are free.
  plant(1, "e0")

  // The size, the generation, the first pointer block, the name's size and "log".
  plant(2, "0400000000000000 0100000000000000 04000000 0300000000000000 6c6f67")
  plant(3, "73776179")
  plant(4, "00000000 03000000")

  var files = power_up(7)
  expect files.names() == ["log"] and files.repairs == 0 and files.free_blocks() == 3
  expect files.read_all(files.open("log")) == "sway".bytes
}
