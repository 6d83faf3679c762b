// Counts the device writes that small appends take in normal running.

import random { Rng }
import ../device { Device }
import ../flushfs { File, FileSystem }
import ./support/rig { block_size, card, costs, fresh, reading }
import ./support/tower { floors, floors_with }

with Device = card()

const record = "12345678"
const records_per_block = block_size / record.size

// Has the sensors take turns until each has filled this many blocks, and returns the writes it
// took.
fn writes_to_log(sensors: Size, reserve: Size, blocks_each: Size) -> Int {
  var files = fresh(reserve)
  logs = List.filled_by(sensors, floor => files.open("floor-{floor}"))
  before = Device.writes
  for _ in 0..blocks_each * records_per_block {
    for log in logs { files.append(log, record) }
  }

  Device.writes - before
}

test "appends that fit in the reserve take no writes" {
  expect writes_to_log(sensors: 4, reserve: 20, blocks_each: 3) == 0
}

test "with room for each sensor's last blocks, there's about one write for each block filled" {
  expect writes_to_log(sensors: 1, reserve: 7, blocks_each: 400) <= 420
  expect writes_to_log(sensors: 10, reserve: 40, blocks_each: 40) <= 420
}

test "with room for little more than each sensor's last data block, there are still few" {
  // That's at most 4 writes for each block's 32 appends.
  expect writes_to_log(sensors: 10, reserve: 20, blocks_each: 40) <= 4 * 400
}

test "files that have gone quiet give way to busy ones" {
  var files = fresh(24)
  quiet = List.filled_by(40, number => files.open("quiet-{number}"))
  busy = List.filled_by(4, number => files.open("busy-{number}"))
  for file in quiet + busy { files.append(file, record) }
  files.sync()
  for file in quiet { files.append(file, record) }

  before = Device.writes
  for _ in 0..40 * records_per_block {
    for file in busy { files.append(file, record) }
  }

  expect Device.writes - before <= 4 * 160
}

test "quiet files give way even if each busy one releases more" {
  var files = fresh(24)
  all = List.filled_by(64, number => files.open("{number}"))
  for file in all { files.append(file, record) }
  files.sync()
  for file in all[10..] { files.append(file, record) }

  // Each of these five is alone in its directory block, while the quiet ones share theirs.
  before = Device.writes
  for _ in 0..40 * records_per_block {
    for number in 0..10 by 2 { files.append(all[number], record) }
  }

  expect Device.writes - before <= 2 * 200
}

type Sensors = Int where 1 <= it <= 12

// Leaves many files with unsaved changes, and returns them all in a random order.
fn busy_past(edit files: FileSystem, edit rng: Rng) -> List<File> {
  var all = List.filled_by(64, number => files.open("{number}"))
  for file in all {
    files.append(file, record.repeat(rng.below(2 * records_per_block)))
  }

  for _ in 0..rng.below(200) {
    file = all[rng.below(all.size)]
    size = files.size(file)
    files.write(file, if rng.below(4) == 0 { rng.below(size + 1) } else { size }, record)
  }

  rng.shuffle(edit all)
  all
}

test "whatever came before, files that fit in the reserve take about a write for each block" (
  seed: u32,
  sensors: Sensors,
  spare: u8,
) {
  reserve = 3 * sensors + 4 + spare % 16
  var files = fresh(reserve), rng = random.new(seed)
  all = busy_past(edit files, edit rng)
  before = Device.writes
  for _ in 0..200 * records_per_block {
    for file in all[..sensors] { files.append(file, record) }
  }

  // The second term is for clearing out the earlier changes, which is only needed once.
  expect Device.writes - before <= 220 * sensors + 9 * reserve
}

fn check_changing_reserve(seed: u32, sensors: Sensors, spare: u8) {
  lowest = 3 * sensors + 4 + spare % 16
  var files = fresh(lowest), rng = random.new(seed)
  all = busy_past(edit files, edit rng)

  // The reserve goes round these, with one to three reports before each append.
  rises = [0] + List.filled_by(rng.between(1, 5), _ => rng.below([4, 100][rng.below(2)]))
  reports = rng.between(1, 3)
  before = Device.writes
  for number in 0..200 * records_per_block * sensors {
    for report in number * reports..(number + 1) * reports {
      files.set_reserve(costs.price(lowest + rises[report % rises.size]))
    }

    files.append(all[number % sensors], record)
  }

  expect Device.writes - before <= 220 * sensors + 9 * lowest
}

test "files that fit in the lowest of a reserve that rises and falls take as few writes" (
  seed: u32,
  sensors: Sensors,
  spare: u8,
) {
  check_changing_reserve(seed, sensors, spare)
}

test "quiet files give way no later for the blocks that a higher reserve let in" {
  check_changing_reserve(seed: 21, sensors: 1, spare: 1)
}

test "a log takes few writes however small it is, and costs the files beside it none" {
  var files = fresh(40)
  (limit, most) = each((1, 170), (block_size, 200), (1000, 200), (16 * block_size, 150))
  log = files.open_log("busy", limit)
  slow = List.filled_by(7, number => files.open("slow-{number}"))
  before = Device.writes
  for number in 0..100 * records_per_block {
    files.append(log, record)
    if number % records_per_block == 0 {
      for file in slow { files.append(file, "x") }
    }
  }

  expect Device.writes - before <= most
}

test "a floor's readings take few writes on a reserve that dips after each one"
    with Device = tower.card() {
  var files = tower.empty()
  logs = tower.forty_logs(edit files)
  for sensor, log in logs[..32] { files.append(log, reading(0, sensor)) }
  (high, writes) = (each(14_800, 54_400), Device.writes)
  for number in 0..10_000 {
    files.set_reserve(high)
    files.append(logs[39], reading(number, 39))
    files.set_reserve(14_000)
  }

  expect Device.writes - writes < 500
  Device.restore_power(14_000)
  Device.cut_power()
  files.emergency_flush()
  files = tower.remount()
  expect floors_with(files, 24) == floors(1, 32) and floors_with(files, 240_000) == [40]
}
