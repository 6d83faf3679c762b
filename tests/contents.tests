import ../device { Device, Fault }
import ../flushfs { Pending, Refusal }
import ./support/rig { block_size, card, costs, fresh, noise, power_up, quake }

with Device = card()

test "the price counts each kind of block, and a shared one once" {
  var files = fresh(20)
  files.append(files.open("a"), "1")
  expect files.pending()
    == Pending { data_blocks: 1, directory_blocks: 1, pointer_blocks: 1, bitmap_blocks: 1 }

  files.append(files.open("a"), "2")
  expect files.price() == 500 + 4 * 100

  files.append(files.open("b"), "3")
  expect files.price() == 500 + 6 * 100

  files.sync()
  files.append(files.open("a"), "4")
  expect files.pending()
    == Pending { data_blocks: 1, directory_blocks: 1, pointer_blocks: 0, bitmap_blocks: 0 }

  files.sync()
  files.write(files.open("a"), 0, "5")
  expect files.price() == 500 + 1 * 100
}

test "a read sees saved and unsaved bytes alike, and stops at the end" {
  var files = fresh(20), expected = noise(1000)
  file = files.open("a")
  files.append(file, expected)
  files.sync()
  files.write(file, 510, "over")
  expected[510..514].copy_from("over")

  at = each(0, 1, 255, 256, 512, 999, 1000, 1 << 56)
  var into = List.filled(each(0, 1, 256, 700, 2000), u8(0))
  count = files.read(file, at, edit into)
  expect into[..count] == expected[min(at, 1000)..min(at + into.size, 1000)]
}

test "a write far larger than the reserve crosses pointer and bitmap blocks, and survives" {
  var files = fresh(7)
  bytes = noise(2100 * block_size)
  files.append(files.open("a"), bytes[..3])
  files.append(files.open("a"), bytes[3..])

  quake(edit files)
  files = power_up(7)
  expect files.read_all(files.open("a")) == bytes and files.repairs == 0
}

test "the costliest step takes exactly the least reserve" {
  // The data area starts at 5, and 1945 blocks with their 31 pointer blocks end at 1980. After 64
  // more for the file and 2 for the other, the next two free blocks are 2047 and 2048.
  var files = fresh(7, max_files: 2)
  files.append(files.open("ballast"), noise(1945 * block_size))
  file = files.open("a")
  files.append(file, noise(63 * block_size - 1))
  files.append(files.open("ballast"), noise(2 * block_size))
  files.append(file, "xy")
  expect files.pending()
    == Pending { data_blocks: 2, directory_blocks: 1, pointer_blocks: 2, bitmap_blocks: 2 }

  quake(edit files)
  files = power_up(7)
  expect files.read_all(file) == noise(63 * block_size - 1) + "xy".bytes and files.repairs == 0
}

test "a write that's refused changes nothing, and the last free byte can be used"
    with Device = card(10) {
  var files = fresh(7, max_files: 2)
  file = files.open("a")
  expect files.free_blocks() == 7
  expect files.append(file, noise(6 * block_size + 1)) fails Refusal.no_space
  expect files.write(file, 1, "x") fails Refusal.past_end
  expect files.size(file) == 0

  files.append(file, noise(6 * block_size))
  expect files.append(file, "x") fails Refusal.no_space
  files.write(file, 0, noise(6 * block_size, seed: 1))
  expect files.free_blocks() == 0 and files.read_all(file) == noise(6 * block_size, seed: 1)
}

test "a flush that failed can be tried again, and nothing is accepted in between" {
  // It has 7 blocks to spare: 5 for a startup, 1 for the failed write and 1 for the file's entry.
  var files = fresh(11)
  file = files.open("a")
  files.append(file, "1")
  Device.cut_power()
  Device.schedule(:io_error, each(0..4))
  expect files.emergency_flush() fails Fault.io_error
  expect files.append(file, "2") fails Refusal.shut_down

  files.emergency_flush()
  expect power_up(9).read_all(file) == "1".bytes
}
