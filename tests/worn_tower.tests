// The tower goes on logging as its card and its capacitor wear out.

import ../device { Device, Fault }
import ../flushfs { File, FileSystem }
import ./support/rig { FadedBlocks, FalseErrors, StuckBlocks, logged, reading }
import ./support/tower { floors, floors_with }

with Device = tower.card()

// This is floor-1's first data block.
fn worn() -> StuckBlocks { StuckBlocks { blocks: [4] } }

// Wraps the card, and counts the writes that are tried.
shared type Counter { tries: Int = 0 }

Counter is Device {
  forward geometry, read, switch_to_capacitor

  fn write(edit self, block: Size, bytes: [u8]) fails Fault {
    @tries += 1
    Device.write(block, bytes)
  }
}

test "the other floors go on logging past one floor's bad block, with few writes" {
  set_time_limit(120s)
  (are_logs, head_start) = each((true, 0), (false, 0), (true, 400_000))
  var files = tower.empty(), counter = Counter {}
  if are_logs { _ = tower.forty_logs(edit files) }
  all = floors(1, 40).map(floor => files.open("floor-{floor}"))
  files.sync()
  with Device = worn() {
    files.append(all[0], logged(0, head_start))
    for number in 0..3600 {
      files.append(all[0], reading(number)) catch Fault.io_error {}
      with Device = edit counter {
        for sensor in 1..40 { files.append(all[sensor], reading(number, sensor)) }
      }
    }

    expect counter.tries < 4000
  }

  Device.cut_power()
  with Device = worn() { expect files.emergency_flush() fails Fault.io_error }
  files = tower.remount()
  expect floors_with(files, 0) == [1] and floors_with(files, 86_400) == floors(2, 40)
}

test "a sync saves the other floors before it fails for a bad block" {
  var files = tower.logs_given(100)
  with Device = worn() { expect files.sync() fails Fault.io_error }
  files = tower.remount()
  expect floors_with(files, 0) == [1] and floors_with(files, 100) == floors(2, 40)
}

test "a floor's readings fail until its bad block recovers or it's removed" {
  var files = tower.logs_given(100)
  first = files.open("floor-1")
  with Device = worn() {
    expect files.sync() fails Fault.io_error
    expect files.append(first, logged(100, 124)) fails Fault.io_error
    expect files.read_all(first) == logged(0, 100)
    files.append(files.open("floor-2"), logged(100, 124, 1))
  }

  if each(true, false) {
    files.append(first, logged(100, 124))
    Device.cut_power()
    files.emergency_flush()
    expect floors_with(tower.remount(), 124) == [1, 2]
  } else {
    with Device = worn() {
      files.remove(first)
      files.sync()
    }

    expect files.price() == 0
  }
}

test "the reserve can be lowered past a bad block" {
  var files = tower.logs_given(5000)
  with Device = worn() {
    files.set_reserve(14_000)
    expect files.price() <= 14_000
    files.append(files.open("floor-40"), reading(0))
  }
}

test "a mount rewrites a bitmap that it can't read, and only fails if it can't write it either" {
  var files = tower.logs_given(100)
  files.sync()
  with Device = FadedBlocks { blocks: Set.of([1]) } {
    with Device = StuckBlocks { blocks: [1] } {
      expect flushfs.mount(tower.costs, tower.reserve) fails Fault.io_error
      expect floors_with(flushfs.mount_read_only(tower.costs), 100) == floors(1, 40)
    }

    files = flushfs.mount(tower.costs, tower.reserve)
    expect files.repairs == 1 and files.free_blocks() == 3060
    expect floors_with(files, 100) == floors(1, 40)
    expect flushfs.mount(tower.costs, tower.reserve).repairs == 0
  }
}

test "a name that a failed write stored isn't on the card twice, after it passes to another floor" {
  var files = tower.empty()
  all = floors(1, 40).map(floor => files.open("floor-{floor}"))
  for file in all { files.append(file, "hello") }
  files.sync()
  files.rename(all[0], "quake")
  with Device = FalseErrors {} { expect files.sync() fails Fault.io_error }

  // The last of these comes too late to strike.
  operations = each(0..=6)
  Device.schedule(:clean_cut, operations)
  {
    files.rename(all[0], "quake-old")
    files.rename(all[39], "quake")
    files.append(all[39], "more")
    files.sync()
  } catch Fault.no_power {
    expect operations < 6
  }

  Device.cut_power()  // This cancels a cut that's still to come.
  for found in [tower.remount(), flushfs.mount_read_only(tower.costs)] {
    expect found.names().size == 40 and all.all(file => found.read_all(file).starts_with("hello"))
  }
}

test "a floor's readings take few writes on a reserve that dips after each one" {
  var files = tower.empty()
  logs = tower.forty_logs(edit files)
  for sensor, log in logs[..32] { files.append(log, reading(0, sensor)) }
  (high, writes) = (each(14_800, 54_400), Device.writes)
  for number in 0..10_000 {
    files.set_reserve(high)
    files.append(logs[39], reading(number, 39))
    files.set_reserve(14_000)
  }

  expect Device.writes - writes < 500
  Device.restore_power(14_000)
  Device.cut_power()
  files.emergency_flush()
  files = tower.remount()
  expect floors_with(files, 24) == floors(1, 32) and floors_with(files, 240_000) == [40]
}

// README.md has these figures.
test "syncing at intervals limits what a reset loses, for some more writes" {
  set_time_limit(120s)
  (interval, cost) = each((100_000, 11_595), (3600, 12_137), (600, 15_086), (60, 46_426))
  var files = tower.empty()
  logs = tower.forty_logs(edit files)
  writes = Device.writes
  for number in 0..50_000 {
    for sensor, log in logs { files.append(log, reading(number, sensor)) }
    if (number + 1) % interval == 0 { files.sync() }
  }

  expect Device.writes - writes == cost
  expect floors_with(tower.remount(), (50_000 - 50_000 % interval) * 24) == floors(1, 40)
}
