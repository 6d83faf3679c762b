fn small_device(charge: Microjoules) -> Simulator {
  Simulator.new(
    Geometry { block_size: 4, block_count: 8 },
    Costs { startup: 50, block_write: 10 },
    charge,
  )
}

fn contents(block: Size) -> List<u8> {
  var bytes = List.filled(4, u8(0))
  Device.read(block, edit bytes)
  bytes
}

test "on the mains, blocks are kept and the capacitor isn't used" with Device = small_device(70) {
  Device.write(3, "abcd")
  expect contents(3) == "abcd".bytes and contents(4) == [erased; 4]
  expect Device.charge == 70 and Device.writes == 1 and Device.reads == 2
}

test "after a cut, the capacitor pays until it's empty" with Device = small_device(79) {
  Device.cut_power()
  expect Device.write(0, "aaaa") fails :no_power
  expect contents(0) fails :no_power

  Device.switch_to_capacitor()
  Device.write(1, "bbbb")
  Device.write(2, "cccc")
  expect Device.charge == 9
  expect Device.write(3, "dddd") fails :no_power

  Device.restore_power(79)
  expect contents(2) == "cccc".bytes and contents(3) == [0x9b; 4]
}

test "a capacitor tears the block that it dies in, unless it was already empty" {
  left = each(0, 1, 9)
  with Device = small_device(50 + left) {
    for block in [0, 1] { Device.write(block, "old!") }
    Device.switch_to_capacitor()
    for block in [0, 1] { expect Device.write(block, "new!") fails :no_power }
    expect Device.charge == 0 and Device.writes == 2

    Device.restore_power(0)
    expect contents(0) != "new!".bytes and (contents(0) == "old!".bytes) == (left == 0)
    expect contents(1) == "old!".bytes
  }
}

test "a mishap strikes the operation that it was scheduled for" with Device = small_device(0) {
  mishap = each(Mishap.all)
  Device.schedule(mishap, 1)
  Device.write(0, "old!")
  expect Device.write(0, "new!") fails _
  if mishap is not :io_error { expect contents(0) fails :no_power }

  Device.restore_power(0)
  expect contents(0) != "new!".bytes
  expect (contents(0) == "old!".bytes) == (mishap is :clean_cut)
}

test "a write that fails on the capacitor is still paid for" with Device = small_device(70) {
  Device.switch_to_capacitor()
  Device.schedule(:io_error, 0)
  expect Device.write(0, "aaaa") fails :io_error
  expect Device.charge == 10
}
