// A tower of 40 floors, with a card and a capacitor of a realistic size.

import ../../device { Device, Geometry }
import ../../energy { Costs }
import ../../flushfs { File, FileSystem, Pending }
import ../../simulator { Simulator }
import ./rig { logged }

pub const costs = Costs { startup: 2000, block_write: 400 }
pub const reserve = 54_400

// The bitmap is block 1, and the directory is blocks 2 and 3.
pub fn card() -> Simulator {
  Simulator.new(Geometry { block_size: 4096, block_count: 16_384 }, costs, reserve)
}

with Device = card()

pub fn empty() -> FileSystem {
  flushfs.format(max_files: 64)
  flushfs.mount(costs, reserve)
}

// Mounts the volume again, with the mains on and the capacitor full.
pub fn remount() -> FileSystem {
  Device.restore_power(reserve)
  flushfs.mount(costs, reserve)
}

pub fn after_quake(take files: FileSystem) -> FileSystem {
  Device.cut_power()
  files.emergency_flush()
  remount()
}

// Each floor has an ordinary file, with 100 bytes on the card and 100 more that are unsaved.
pub fn half_saved() -> FileSystem {
  var files = empty()
  for floor in 1..=40 {
    files.append(files.open("floor-{floor}"), logged(0, 100, floor - 1))
  }

  files.sync()
  for floor in 1..=40 {
    files.append(files.open("floor-{floor}"), logged(100, 200, floor - 1))
  }

  expect files.price() == 18_800
  expect files.pending()
    == Pending { data_blocks: 40, directory_blocks: 2, pointer_blocks: 0, bitmap_blocks: 0 }

  files
}

// Makes a log for each floor, and syncs. Floor-1's first data block is block 4.
pub fn forty_logs(edit files: FileSystem) -> List<File> {
  logs = floors(1, 40).map(floor => files.open_log("floor-{floor}", 1_200_000))
  files.sync()
  logs
}

// The forty logs are on the card, but this many bytes of each are unsaved.
pub fn logs_given(size: Size) -> FileSystem {
  var files = empty()
  for sensor, log in forty_logs(edit files) { files.append(log, logged(0, size, sensor)) }
  files
}

pub fn floors(first: Int, last: Int) -> List<Int> {
  List.filled_by(last - first + 1, i => first + i)
}

// The floors whose files have just this many bytes, all of them right.
pub fn floors_with(files: FileSystem, size: Size) -> List<Int> {
  floors(1, 40).filter(floor => {
    files.find("floor-{floor}") is some(file) and files.read_all(file) == logged(0, size, floor - 1)
  })
}
