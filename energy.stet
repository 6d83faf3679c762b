// What an emergency flush costs, and what a capacitor can pay. All energy is in microjoules.

pub module

pub type Microjoules = Int where it >= 0

// The worst case for a device that runs on its capacitor.
// - `startup` is paid once for a flush. It covers noticing the cut and switching over.
// - `block_write` is paid for each block.
pub data Costs { startup: Microjoules, block_write: Microjoules } where block_write > 0

// The energy that it takes to flush this many blocks. With none, the device needn't even start.
// It has to fit in an Int.
pub fn Costs.price(self, blocks: Size) -> Microjoules {
  require blocks <= @blocks_within(Int.max_value())
  claim result == exact_price(self, blocks)

  if blocks == 0 { 0 } else { @startup + blocks * @block_write }
}

// The most blocks that this reserve can flush.
pub fn Costs.blocks_within(self, reserve: Microjoules) -> Int {
  claim result >= 0
  claim every blocks: Size { (blocks <= result) == (exact_price(self, blocks) <= reserve) }

  if reserve < @startup { 0 } else { (reserve - @startup) / @block_write }
}

pub spec fn exact_price(costs: Costs, blocks: Int) -> Int {
  if blocks == 0 { 0 } else { costs.startup + blocks * costs.block_write }
}

// The energy that a capacitor gives as it falls from `millivolts` to `cutoff_millivolts`, where the
// device stops working. That's C(V² - Vc²)/2, rounded down.
pub fn stored(microfarads: u32, millivolts: u16, cutoff_millivolts: u16) -> Microjoules {
  // A microfarad times a millivolt squared is a picojoule.
  spec picojoules = Int(microfarads) * (Int(millivolts) + cutoff_millivolts)
    * max(0, Int(millivolts) - cutoff_millivolts) / 2
  claim result * 1_000_000 <= picojoules < (result + 1) * 1_000_000

  if millivolts <= cutoff_millivolts { return 0 }

  squares = i128(millivolts) * millivolts - i128(cutoff_millivolts) * cutoff_millivolts
  Int(squares * microfarads / 2_000_000)
}
