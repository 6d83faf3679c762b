// Puts every log of a large volume aside, starts fresh ones under the old names, and cuts the
// power. It prints how long the renames and the fresh logs take.

import flushfs
import flushfs/device { Device, Geometry }
import flushfs/energy { Costs }
import flushfs/simulator { Simulator }

const costs = Costs { startup: 2000, block_write: 400 }
const reserve = costs.price(1 << 21)
const limit = 100

data Load { logs: u32, block_size: Size }
data Broken { rule: Text }

// Each name is as long as a name can be.
fn name(prefix: Str, number: Int) -> Text { "{prefix}-{number}".pad_start(flushfs.max_name_size) }

fn run(load: Load) {
  geometry = Geometry { block_size: load.block_size, block_count: 1 << 22 }
  var card = Simulator.new(geometry, costs, reserve)
  var files = with Device = edit card {
    flushfs.format(2 * load.logs)
    flushfs.mount(costs, reserve)
  }

  with Device = edit card {
    for number in 0..load.logs {
      files.append(files.open_log(name("floor", number), limit), "old {number}")
    }

    files.sync()
  }

  (start, writes) = (Clock.monotonic(), card.writes)
  with Device = edit card {
    for number in 0..load.logs {
      files.rename(files.open(name("floor", number)), name("quake", number))
    }
  }

  renamed = Clock.monotonic()
  if card.writes > writes { fail Broken { rule: "a rename waits in memory" } }
  with Device = edit card {
    for number in 0..load.logs {
      files.append(files.open_log(name("floor", number), limit), "new {number}")
    }
  }

  Console.print(
    "{load.logs} logs, on blocks of {load.block_size} B: {renamed - start} to rename, "
      + "{Clock.monotonic() - renamed} to start fresh ones"
  )

  card.cut_power()
  with Device = edit card { files.emergency_flush() }
  card.restore_power(reserve)
  with Device = edit card { verify(load) }
}

fn verify(load: Load) {
  var files = flushfs.mount(costs, 0)
  for number in 0..load.logs {
    for (prefix, age) in [("quake", "old"), ("floor", "new")] {
      if files.read_all(files.open(name(prefix, number))) != "{age} {number}".bytes {
        fail Broken { rule: "each name has its own bytes" }
      }
    }
  }
}

fn main() {
  run(Load { logs: 200_000, block_size: 256 })
  run(Load { logs: 10_000, block_size: 4096 })
  run(Load { logs: 40, block_size: 1 << 20 })
}
