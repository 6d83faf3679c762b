// Each floor of a tower logs its sway ten times a second, until an earthquake cuts the power.

import flushfs { FileSystem }
import flushfs/device { Device, Fault, Geometry }
import flushfs/energy { Costs }
import flushfs/simulator { Simulator }

const floors = 40

// Each floor keeps its newest 32,000 bytes, which is about five minutes of readings.
const limit = 32_000
const costs = Costs { startup: 2000, block_write: 400 }

// A capacitor of 6,800 µF at 5 V, for a card that works down to 3 V.
const reserve = energy.stored(6800, 5000, 3000)

fn log_name(floor: Int) -> Text { "floor-{floor + 1}.csv" }

// Takes one reading on each floor. `acknowledged` is our own copy of what the file system accepted.
fn take_readings(edit files: FileSystem, tick: Int, edit acknowledged: [Text]) {
  for floor in 0..floors {
    sway = F64(floor) * (F64(tick) / 7.0).sin()
    reading = "{tick},{sway.to_fixed(2)}\n"
    files.append(files.open_log(log_name(floor), limit), reading)
    acknowledged[floor].add(reading)
  }
}

fn show_price(label: Str, files: FileSystem) {
  bar = "#".repeat(files.price() * 20 / reserve).pad_end(20, '.')
  pending = files.pending()
  Console.print(
    "{label.pad_start(6)} [{bar}] {files.price()} µJ: {pending.data_blocks} data, "
      + "{pending.pointer_blocks} pointer, {pending.directory_blocks} directory, "
      + "{pending.bitmap_blocks} bitmap"
  )
}

fn main() -> u8 {
  var card = Simulator.new(Geometry { block_size: 4096, block_count: 16_384 }, costs, reserve)
  var files = with Device = edit card {
    flushfs.format(64)
    flushfs.mount(costs, reserve)
  }

  Console.print("The capacitor holds {reserve} µJ. The price of a flush, as {floors} floors log:")
  var acknowledged = List.filled(floors, Text()), tick = 0
  writes_before = card.writes

  // The earthquake strikes in the middle of a write to the card.
  card.schedule(:tearing_cut, 500)
  with Device = edit card {
    loop {
      take_readings(edit files, tick, edit acknowledged) catch Fault(_) { break }
      if tick % 600 == 0 { show_price("{tick / 600} min", files) }
      tick += 1
    }
  }

  show_price("quake", files)
  appends = acknowledged.sum(log => log.count("\n"))
  Console.print("{appends.with_commas()} appends took {card.writes - writes_before} device writes.")

  with Device = edit card { files.emergency_flush() }
  Console.print("The emergency flush took {reserve - card.charge} µJ, and left {card.charge}.")

  card.restore_power(reserve)
  var intact = 0
  with Device = edit card {
    files = flushfs.mount(costs, reserve)
    for floor, log in acknowledged {
      if files.read_all(files.open(log_name(floor))) == log.bytes.last_items(limit) { intact += 1 }
    }

    top = files.open(log_name(floors - 1))
    Console.print("The top floor's log has the bytes from {files.start(top)} to {files.size(top)}.")
  }

  Console.print("With the power back, {intact} of {floors} logs have their newest readings.")
  if intact == floors { 0 } else { 1 }
}
