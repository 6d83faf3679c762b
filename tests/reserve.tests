import ../device { Device, Fault }
import ../flushfs { Refusal }
import ./support/rig { StuckBlocks, block_size, card, costs, fresh, noise, power_up, quake }

with Device = card()

test "when the reserve falls, enough is saved for the weaker capacitor" {
  var files = fresh(40)
  file = files.open("a")
  files.append(file, noise(30 * block_size))
  weaker = each(0, 599, 600, 1199, 1200, 3000)
  files.set_reserve(weaker)
  Device.restore_power(weaker)

  quake(edit files)
  expect files.set_reserve(10_000) fails Refusal.shut_down
  expect power_up(40).read_all(file) == noise(30 * block_size)
}

test "one fall saves no more than it has to" {
  var files = fresh(70)
  all = List.filled_by(64, number => files.open("{number}"))
  for file in all { files.append(file, "1") }
  files.sync()
  for file in all { files.write(file, 0, "2") }
  for _ in 0..2 { files.set_reserve(costs.price(10)) }
  expect files.price() == costs.price(10)
}

test "changes are refused while the capacitor is low, and accepted once it has charged" {
  var files = fresh(7)
  file = files.open("a")
  files.append(file, "1")
  files.set_reserve(costs.price(7) - 1)
  expect files.append(file, "2") fails Refusal.reserve_too_low
  expect files.remove(file) fails Refusal.reserve_too_low

  files.set_reserve(costs.price(7))
  files.append(file, "3")
  expect files.read_all(file) == "13".bytes
}

test "if a fall can't be met, nothing more is acknowledged on the old reserve" {
  var files = fresh(40)
  file = files.open("a")
  files.append(file, noise(30 * block_size - 1))

  // These ten data blocks keep the directory block waiting too.
  with Device = StuckBlocks { blocks: List.filled_by(10, index => 40 + index) } {
    expect files.set_reserve(costs.price(10)) fails Fault.io_error
  }

  expect files.price() == costs.price(11)
  expect files.append(file, "x") fails Refusal.reserve_too_low

  files.set_reserve(costs.price(10))
  files.append(file, "x")
  expect files.price() <= costs.price(10)
}

test "the largest reserve means that nothing has to be saved" {
  var files = fresh(7)
  files.set_reserve(Int.max_value())
  files.append(files.open("a"), noise(100 * block_size))
  expect files.reserve() == Int.max_value() and files.pending().data_blocks == 100
}
