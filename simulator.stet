// A device in memory, with a backup capacitor and a mains supply that can be cut at any moment.

pub module

must only panic explicitly

import ./device { Device, Fault, Geometry }
import ./energy { Costs, Microjoules }

// What a block holds until it's first written, as in erased flash.
const erased: u8 = 0xff

// - `clean_cut`: the mains fail just before an operation.
// - `tearing_cut`: they fail during one, and a block that was being written is left as garbage.
// - `io_error`: one operation fails in the same way, but the power stays on.
//
// A device that's already on its capacitor doesn't notice a cut.
pub type Mishap = clean_cut | tearing_cut | io_error

type Supply = mains | nothing | capacitor
type Scheduled { mishap: Mishap, operations_left: Size }

// It's shared so that a test's helpers can change it, as in `Device.cut_power()`.
pub shared type Simulator {
  shape: Geometry,
  costs: Costs,
  blocks: Map<Int, List<u8>> = Map(),
  supply: Supply = :mains,
  scheduled: Scheduled? = none,
  // The energy left in the capacitor.
  pub readonly charge: Microjoules,
  // These count the operations that succeeded.
  pub readonly reads: Int = 0,
  pub readonly writes: Int = 0,
}
  claim every _, bytes in @blocks { bytes.size == @shape.block_size }
  // The capacitor runs the device until it's empty or the mains are back.
  claim every method except [restore_power] {
    if old @supply is :capacitor { @supply is :capacitor or @charge == 0 }
  }

pub fn Simulator.new(geometry: Geometry, costs: Costs, charge: Microjoules) -> Simulator {
  Simulator { shape: geometry, costs, charge }
}

// Cuts the mains, and cancels any mishap that's still to come.
pub fn Simulator.cut_power(edit self) {
  if @supply is :mains { @supply = :nothing }
  @scheduled = none
}

// Brings the mains back, and leaves the capacitor with this charge.
pub fn Simulator.restore_power(edit self, charge: Microjoules) {
  @supply = :mains
  @charge = charge
}

// Lets this many more reads and writes succeed, and has the mishap strike the next one. It replaces
// any mishap that's still to come.
pub fn Simulator.schedule(edit self, mishap: Mishap, operations: Size) {
  @scheduled = Scheduled { mishap, operations_left: operations }
}

pub Simulator is Device {
  fn geometry(self) -> Geometry { @shape }

  fn read(edit self, block: Size, edit into: [u8]) fails Fault {
    claim if fails Fault.no_power { @supply is :nothing }

    @check_request(block, into.size)
    if @supply is :nothing { fail Fault.no_power }
    if @count_down() is some(mishap) { fail @suffer(mishap) }

    if @blocks.get(block) is some(bytes) { into.copy_from(bytes) } else { into.fill(erased) }
    @reads += 1
  }

  fn write(edit self, block: Size, bytes: [u8]) fails Fault {
    claim if fails Fault.no_power { @supply is :nothing }

    // Every write on the capacitor is paid for, however it ends, and no other is.
    claim @charge
      == if old @supply is :capacitor {
        max(0, old @charge - @costs.block_write)
      } else {
        old @charge
      }

    // A capacitor that dies during a write leaves every byte wrong. An empty one touches nothing.
    claim if old @supply is :capacitor and old @charge < @costs.block_write {
      fails Fault.no_power
        and if old @charge == 0 {
          identical(@blocks, old @blocks)
        } else {
          @blocks.get(block) is some(torn) and every i, byte in bytes { torn.get(i) != byte }
        }
    }

    @check_request(block, bytes.size)
    if @supply is :nothing { fail Fault.no_power }
    if @supply is :capacitor {
      if 0 < @charge < @costs.block_write { @blocks[block] = garble(bytes) }
      @spend(@costs.block_write)
    }

    if @count_down() is some(mishap) {
      if mishap is not :clean_cut { @blocks[block] = garble(bytes) }
      fail @suffer(mishap)
    }

    @blocks.get_or_insert_by(block, () => List.filled(bytes.size, erased)).copy_from(bytes)
    @writes += 1
  }

  fn switch_to_capacitor(edit self) fails Fault {
    @spend(@costs.startup)
    @supply = :capacitor
  }
}

// What a torn write leaves in its block.
fn garble(bytes: [u8]) -> List<u8> { bytes.map(byte => ~byte) }

fn Simulator.check_request(self, block: Size, size: Size) {
  if block >= @shape.block_count { panic("a block number is past the end of the device") }
  if size != @shape.block_size { panic("a read or a write isn't one block long") }
}

// Counts an operation, and returns the mishap that strikes it, if any.
fn Simulator.count_down(edit self) -> Mishap? {
  edit scheduled = try @scheduled
  if scheduled.operations_left > 0 {
    scheduled.operations_left -= 1
    return none
  }

  mishap = try @scheduled.take()?.mishap
  if @supply is :mains or mishap is :io_error { mishap } else { none }
}

fn Simulator.suffer(edit self, mishap: Mishap) -> Fault {
  if mishap is :io_error { return :io_error }
  @cut_power()
  :no_power
}

fn Simulator.spend(edit self, energy: Microjoules) fails Fault {
  if energy > @charge {
    @charge = 0
    @supply = :nothing
    @scheduled = none
    fail Fault.no_power
  }

  @charge -= energy
}
