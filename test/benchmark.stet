// Logs to a simulated card at full speed, cuts the power, and checks every byte after the next
// mount. It prints how long an append takes, and how many device writes it costs.

import flushfs
import flushfs/device { Device, Geometry }
import flushfs/energy { Costs }
import flushfs/simulator { Simulator }

const costs = Costs { startup: 2000, block_write: 400 }
const card = Geometry { block_size: 4096, block_count: 1 << 20 }

// With a limit, each sensor has a log.
data Load {
  sensors: u32,
  record_size: Size,
  records_each: Size,
  reserve_blocks: Size,
  limit: Size? = none,
}

data Broken { rule: Text }

const loads = [
  Load { sensors: 1, record_size: 16, records_each: 16 << 20, reserve_blocks: 16 },
  Load { sensors: 60, record_size: 16, records_each: 360_000, reserve_blocks: 256 },
  Load { sensors: 60, record_size: 16, records_each: 360_000, reserve_blocks: 80 },
  Load { sensors: 60, record_size: 16, records_each: 10_000, reserve_blocks: 32 },
  Load { sensors: 10_000, record_size: 16, records_each: 2000, reserve_blocks: 25_000 },
  Load { sensors: 1, record_size: 1 << 20, records_each: 512, reserve_blocks: 256 },
  Load { sensors: 60, record_size: 16, records_each: 360_000, reserve_blocks: 256, limit: 1 << 20 },
  Load { sensors: 60, record_size: 16, records_each: 360_000, reserve_blocks: 256, limit: 4096 },
  Load { sensors: 1, record_size: 1 << 20, records_each: 512, reserve_blocks: 7, limit: 128 << 20 },
]

// Each record starts with its sensor and its number, so one that's out of place is noticed.
fn stamp(edit record: [u8], sensor: Size, number: Size) {
  record.store_le64(0, u64(sensor))
  record.store_le64(8, u64(number))
}

fn run(load: Load) {
  reserve = costs.price(load.reserve_blocks)
  var device = Simulator.new(card, costs, reserve)
  var files = with Device = edit device {
    flushfs.format(load.sensors)
    flushfs.mount(costs, reserve)
  }

  writes_before = device.writes
  start = Clock.monotonic()
  with Device = edit device { log(edit files, load) }
  took = Clock.monotonic() - start
  writes = device.writes - writes_before

  price = files.price()
  device.cut_power()
  with Device = edit device { files.emergency_flush() }
  if reserve - device.charge > price { fail Broken { rule: "the flush cost more than its price" } }
  device.restore_power(reserve)
  with Device = edit device { verify(load) }

  appends = F64(load.sensors * load.records_each)
  blocks = appends * F64(load.record_size) / F64(card.block_size)
  Console.print(
    "{load.sensors} x {load.records_each} x {load.record_size} B, reserve {load.reserve_blocks}"
      + (if load.limit is some(limit) { ", limit {limit}: " } else { ": " })
      + "{(took.float_seconds() * 1e9 / appends).to_fixed(0)} ns and "
      + "{(F64(writes) / appends).to_fixed(4)} writes an append, "
      + "{(F64(writes) / blocks).to_fixed(2)} writes a block"
  )
}

fn log(edit files: flushfs.FileSystem, load: Load) {
  logs = List.filled_by(load.sensors, sensor => {
    name = "sensor-{sensor}"
    if load.limit is some(limit) { files.open_log(name, limit) } else { files.open(name) }
  })

  var record = List.filled(load.record_size, u8(1))
  for number in 0..load.records_each {
    for sensor, file in logs {
      stamp(edit record, sensor, number)
      files.append(file, record)
    }
  }
}

fn verify(load: Load) {
  files = flushfs.mount(costs, 0)
  if files.repairs > 0 { fail Broken { rule: "the bitmap was wrong" } }
  var record = List.filled(load.record_size, u8(1))
  kept = (load.limit else { load.records_each * load.record_size }) / load.record_size
  for sensor in 0..load.sensors {
    bytes =
      files.read_all(files.find("sensor-{sensor}") else fail Broken { rule: "a file is gone" })
    if bytes.size != kept * load.record_size { fail Broken { rule: "a size is wrong" } }

    for number in 0..kept {
      stamp(edit record, sensor, load.records_each - kept + number)
      if bytes.chunk(number, load.record_size) != record { fail Broken { rule: "a byte is wrong" } }
    }
  }
}

fn main() {
  for load in loads { run(load) }
}
