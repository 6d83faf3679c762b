// The storage that a file system runs on. A program provides this port for its own hardware, or
// uses the simulator.

pub module

pub data Geometry { block_size: Size, block_count: Size }

pub type Fault = no_power | io_error

Fault is Shown {
  fn text(self) -> Text {
    match self {
      :no_power => "the device has no power"
      :io_error => "the device reported an error"
    }
  }
}

// No operation yields to other tasks, so nothing can cancel a flush or run in the middle of one.
pub port Device {
  geometry() readonly -> Geometry

  // Fills `into`, which is one block long.
  read(block: Size, edit into: [u8]) fails Fault

  // Returns only once the block would survive a loss of power. If it fails, this block may hold
  // anything, but the others are as they were.
  write(block: Size, bytes: [u8]) keeps fails Fault

  // Runs the device from its capacitor. Between a cut and this call, reads and writes have to fail
  // with `:no_power`, so that ordinary work can't spend the reserve.
  switch_to_capacitor() fails Fault
}
