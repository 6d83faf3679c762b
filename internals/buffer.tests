import ../device { Geometry }
import ../simulator { Simulator }

const costs = Costs { startup: 50, block_write: 10 }
const card = Geometry { block_size: 4, block_count: 8 }

with Device = Simulator.new(card, costs, 90)

fn on_device(block: Size) -> List<u8> {
  var bytes = List.filled(4, u8(0))
  Device.read(block, edit bytes)
  bytes
}

fn full_buffer() -> Buffer {
  var buffer = Buffer.new(card, costs, 90)
  for index, kind in [Kind.bitmap, :directory, :data, :pointer] {
    buffer.add_blank(1 + index, kind)
  }

  buffer
}

test "a change waits in memory, and is priced until it's saved" {
  Device.write(2, "abcd")
  var buffer = Buffer.new(card, costs, 90)
  buffer.load(2, :data)
  edit page = buffer.get(2) else panic("it's held")
  page[0] = 'x'
  expect buffer.price() == 60 and buffer.room() == 3 and on_device(2) == "abcd".bytes

  buffer.save(2)
  expect buffer.price() == 0 and on_device(2) == "xbcd".bytes

  buffer.add_blank(3, :data)
  expect buffer.get(3) is some([0, 0, 0, 0])
}

test "an emergency flush spends the price, and writes a directory after what it refers to" {
  var buffer = full_buffer()
  expect buffer.price() == 90 and buffer.room() == 0

  Device.cut_power()
  buffer.emergency_flush(Map())
  expect Device.charge == 0 and buffer.price() == 0
  expect Device.write.calls.map(call => call.args.block) == [3, 4, 2, 1]
}

test "with nothing held, an emergency flush is free" {
  var buffer = Buffer.new(card, costs, 90)
  Device.cut_power()
  buffer.emergency_flush(Map())
  expect Device.charge == 90
}

test "an emergency flush mends a block that the cut tore" {
  var buffer = full_buffer()
  Device.schedule(:tearing_cut, 0)
  expect buffer.save(3) fails :no_power
  buffer.emergency_flush(Map())

  Device.restore_power(90)
  expect on_device(3) == [0, 0, 0, 0]
}

test "an emergency flush that fails keeps just the blocks that it didn't write" {
  var buffer = full_buffer()
  failed = each(Kind.all)
  Device.schedule(:io_error, Int(failed))
  expect buffer.emergency_flush(Map()) fails :io_error
  expect buffer.size() == 1 and buffer.count(failed) == 1
}
