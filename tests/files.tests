import ../device { Device }
import ../flushfs { Pending, Refusal }
import ./support/rig { card, costs, fresh, power_up, quake }

with Device = card()

test "new files wait in memory, and survive a cut" {
  var files = fresh(10)
  writes = Device.writes
  handles = ["c", "a", "b"].map(name => files.open(name))
  expect files.open("c") == handles[0] and files.find("d") is none
  expect Device.writes == writes
  expect files.pending()
    == Pending { data_blocks: 0, directory_blocks: 2, pointer_blocks: 0, bitmap_blocks: 0 }

  quake(edit files)
  files = power_up(10)
  expect files.names() == ["a", "b", "c"] and files.find("b") == handles[2]
}

test "a name has from 1 to 100 bytes" {
  var files = fresh(10)
  expect files.open("") fails Refusal.bad_name
  expect files.open("x".repeat(101)) fails Refusal.bad_name

  names = ["42階/東", "x".repeat(100)]
  for name in names { _ = files.open(name) }
  files.sync()
  expect files.price() == 0 and power_up(10).names() == names
}

test "a volume takes as many files as it was formatted for, however small the reserve" {
  var files = fresh(7, max_files: 41)
  for floor in 0..41 { _ = files.open("floor-{floor}") }
  expect files.open("roof") fails Refusal.too_many_files

  quake(edit files)
  expect power_up(7).names().size == 41
}

test "nothing is accepted on a reserve that's too low, or that's been spent" {
  var files = fresh(6)
  expect files.open("a") fails Refusal.reserve_too_low

  files = power_up(7)
  quake(edit files)
  expect files.open("a") fails Refusal.shut_down
  expect files.sync() fails Refusal.shut_down
}
