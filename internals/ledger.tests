import ../device { Device, Geometry }
import ../energy { Costs }
import ../simulator { Simulator }

// With these costs, a reserve is a number of blocks.
const costs = Costs { startup: 0, block_write: 1 }
const card = Geometry { block_size: 256, block_count: 100 }

with Device = Simulator.new(card, costs, 0)

fn new_ledger() -> Ledger {
  Ledger.new(Layout.of(card, max_files: 4) else panic("they fit"))
}

fn needs(kind: Kind, blocks: [Size]) -> List<Need> { blocks.map(block => Need { block, kind }) }

test "a block that two files share is paid for once, and written by the last to be saved" {
  var ledger = new_ledger(), buffer = Buffer.new(card, costs, 10)
  ledger.admit_write(
    edit buffer,
    0,
    needs(:directory, [1]) + needs(:pointer, [10]) + needs(:data, [11]),
  )
  ledger.admit_write(edit buffer, 1, needs(:directory, [1]) + needs(:data, [20]))
  expect buffer.price() == 4

  ledger.sync(edit buffer)
  expect Device.write.calls.map(call => call.args.block) == [11, 10, 20, 1]
}

test "the file that releases the most is saved, and not the one that touches the most" {
  var ledger = new_ledger(), buffer = Buffer.new(card, costs, 6)
  ledger.admit_write(edit buffer, 0, needs(:bitmap, [1, 2, 3]) + needs(:data, [10]))
  ledger.admit_write(edit buffer, 1, needs(:bitmap, [1, 2, 3]))
  ledger.admit_write(edit buffer, 2, needs(:data, [20]) + needs(:pointer, [21]))
  expect Device.write never called

  ledger.admit_write(edit buffer, 1, needs(:data, [30]))
  expect Device.write.calls.map(call => call.args.block) == [20, 21]
}

test "a file keeps its newest blocks if saving its older data makes enough room" {
  var ledger = new_ledger(), buffer = Buffer.new(card, costs, 5)
  shared = needs(:directory, [1]) + needs(:pointer, [2])
  for block in 10..14 {
    ledger.admit_write(edit buffer, 0, shared + needs(:data, [block]))
  }

  expect Device.write.calls.map(call => call.args.block) == [10, 11]
}

test "if a block can't be read, no blank is left behind" {
  var ledger = new_ledger(), buffer = Buffer.new(card, costs, 5)
  Device.schedule(:io_error, 0)
  wanted = [Need { block: 10, kind: :data, is_blank: true }, Need { block: 1, kind: :directory }]
  expect ledger.admit_write(edit buffer, 0, wanted) fails :io_error
  expect buffer.size() == 0
}

type Pick = Int where 0 <= it < 4
data Touch { slot: Pick, own: Pick, directory: Pick, bitmap: Pick, error_after: Pick? }

test "a file's release is just what saving it takes off the price" (touches: List<Touch>) {
  var ledger = new_ledger(), buffer = Buffer.new(card, costs, 12)
  for touch in touches {
    if touch.error_after is some(operations) { Device.schedule(:io_error, operations) }
    wanted = needs(:data, [20 + 10 * touch.slot + touch.own])
      + needs(:pointer, [10 + touch.slot])
      + needs(:directory, [1 + touch.directory])
      + needs(:bitmap, [5 + touch.bitmap])

    ledger.recover(edit buffer, touch.slot) catch _ { continue }
    ledger.admit_write(edit buffer, touch.slot, wanted) catch _ { continue }
    expect wanted.all(need => buffer.has(need.block))
  }

  Device.cut_power()  // This cancels an error that's still to come.
  Device.restore_power(0)
  for are_retried in [false, true] {
    if are_retried { ledger.retry_all(edit buffer) }
    for slot in ledger.accounts.keys() {
      expected = buffer.price() - ledger.ranking.releases[slot]
      ledger.save_file(edit buffer, slot)
      expect buffer.price() == expected
    }
  }

  expect buffer.price() == 0 and ledger.sharers.is_empty()
}
