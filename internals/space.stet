// Gives out free blocks in rising order, and starts over at the end of the device. So files that
// grow at the same time share a bitmap block, and wear is spread.

import bitset { BitSet }

pub type Space {
  free: BitSet,
  pub readonly free_count: Size,
  cursor: Size = 0,
  // The blocks of removed files, which aren't given out until `reclaim`.
  pub readonly retired: List<u32> = [],
}

pub fn Space.new(take free: BitSet) -> Space { Space { free_count: free.count(), free } }

// The block that `use_next` would give, so that a write can be priced before it's made.
pub fn Space.next(self) -> u32 { @first_from(@cursor) }

// The one that it would give after that.
pub fn Space.next_but_one(self) -> u32 { @first_from(@next() + 1) }

fn Space.first_from(self, start: Size) -> u32 {
  u32(@free.first_from(start) else @free.first_from(0) else panic("a write checks for space first"))
}

pub fn Space.use_next(edit self) -> u32 {
  block = @next()
  @free.remove(block)
  @free_count -= 1
  @cursor = block + 1
  block
}

pub fn Space.retire(edit self, blocks: [u32]) { @retired.extend(blocks) }

pub fn Space.reclaim(edit self) {
  for block in @retired { @free.add(block) }
  @free_count += @retired.size
  @retired = []
}
