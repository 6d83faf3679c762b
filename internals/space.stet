// Gives out free blocks in rising order, and starts over at the end of the device. So files that
// grow at the same time share a bitmap block, and wear is spread.

must only panic explicitly

import bitset { BitSet }
import ./ranking { Slot }

// What a block is used for: its file, and its position among that file's data or pointer blocks.
pub data Use { slot: Slot, is_pointer: Bool, index: Size }

pub type Space {
  pub readonly free: BitSet,
  pub readonly free_count: Size,
  cursor: Size = 0,
  // The blocks of removed files, which aren't given out until `reclaim`.
  pub readonly retired: List<u32> = [],
  // The blocks are those from `start` up to `end`.
  pub readonly start: ProofOnly<u32>,
  pub readonly end: ProofOnly<u32>,
  pub readonly used: ProofOnly<SpecMap<Size, Use>> = proof_only(SpecMap()),
  // Proofs can't count a BitSet, so this has the same members.
  countable: ProofOnly<SpecSet<Size>>,
}
  claim every block: Size { @free.has(block) == @countable.has(block) }
  claim @free_count == @countable.size()
  // A block is never more than one of free, used and retired.
  claim every block: Size { not @free.has(block) or @start <= block < @end }
  claim every block, _ in @used { @start <= block < @end and not @free.has(block) }
  claim every block in @retired {
    @start <= block < @end and not @free.has(block) and not @used.has(block)
  }
  claim @retired.all_distinct(block => block)

// All the blocks from `start` up to `end` are free.
pub fn Space.new(start: u32, end: u32) -> Space {
  require start <= end
  claim result.start == start and result.end == end
  claim every block: Size { result.free.has(block) == (start <= block < end) }
  claim result.free_count == end - start
  claim result.used.is_empty() and result.retired.is_empty()

  var free = BitSet.new().complement(end)
  free.remove_all(BitSet.new().complement(start))
  Space {
    free,
    free_count: end - start,
    start: proof_only(start),
    end: proof_only(end),
    countable: proof_only(set_of_range(start, end)),
  }
}

spec fn set_of_range(start: u32, end: u32) -> SpecSet<Size> {
  decreases end
  claim result.size() == max(0, end - start)
  claim every block: Size { result.has(block) == (start <= block < end) }

  if end <= start { SpecSet() } else { set_of_range(start, end - 1).with_key(end - 1) }
}

// The block that `use_next` would give, so that a write can be priced before it's made.
pub fn Space.next(self) -> u32 {
  proved require @free_count > 0
  claim @free.has(result) and result == first_round(@free, @cursor)

  @first_from(@cursor)
}

// The one that it would give after that.
pub fn Space.next_but_one(self) -> u32 {
  proved require @free_count > 1
  claim @free.has(result) and result != @next() and result == first_round(@free, @next() + 1)

  prove @free.has(@countable.keys()[0]) and @free.has(@countable.keys()[1])
  @first_from(@next() + 1)
}

fn Space.first_from(self, start: Size) -> u32 {
  proved require any block: Size { @free.has(block) }
  claim result == first_round(@free, start)

  u32(@free.first_from(start) else @free.first_from(0) else never)
}

spec fn first_round(free: BitSet, start: Size) -> Size? {
  free.first_from(start) else free.first_from(0)
}

pub fn Space.use_next(edit self, use: ProofOnly<Use>) -> u32 {
  proved require @free_count > 0
  claim result == (old self).next() and @has_taken(old self, result, use)
  claim if @free_count > 0 { @next() == (old self).next_but_one() }

  block = @next()
  _ = @use_block(block, use)
  @cursor = block + 1
  block
}

// Picks the next few free blocks, and leaves them free. The next pick starts after them, so that a
// second try doesn't meet the same bad block.
pub fn Space.pick(edit self, count: Size) -> List<u32> {
  proved require count <= @free_count
  claim result.size == count and result.all_distinct(block => block)
  claim every block in result { @free.has(block) }

  var picked = List<u32>()
  spec first = @cursor
  spec var left = @countable, has_wrapped = false
  for done in 0..count {
    invariant picked.size == done and left.size() == @free_count - done
    invariant every block in picked { @free.has(block) and not left.has(block) }

    // What's left is from the cursor on, and round to where it began.
    invariant if has_wrapped { @cursor <= first } else { first <= @cursor }
    invariant every block: Size {
      left.has(block)
        == (@free.has(block)
          and if has_wrapped {
            @cursor <= block < first
          } else {
            @cursor <= block or block < first
          })
    }

    prove left.has(left.keys()[0])
    block = @next()
    prove left.has(block)
    spec left = left.without(block)
    spec has_wrapped = block < first
    picked.push(block)
    @cursor = block + 1
  }

  picked
}

// Takes this block, and returns false if it isn't free.
pub fn Space.use_block(edit self, block: u32, use: ProofOnly<Use>) -> Bool {
  claim result == (old @free).has(block)
  claim if result { @has_taken(old self, block, use) } else { identical(self, old self) }

  if not @free.has(block) { return false }
  @free.remove(block)
  @free_count -= 1
  @countable = proof_only(@countable.without(block))
  @used = proof_only(@used.with_entry(block, use))
  true
}

pub spec fn Space.has_taken(self, before: Space, block: u32, use: Use) -> Bool {
  before.free.has(block)
    and @free_count == before.free_count - 1
    and identical(@used, before.used.with_entry(block, use))
    and every other: Size {
      @free.has(other) == (other != block and before.free.has(other))
    }
}

// Whether this many free blocks have been put to use, and nothing else has changed.
pub spec fn Space.has_used(self, before: Space, count: Int) -> Bool {
  @free_count == before.free_count - count
    and (every block, use in before.used { @used.get(block) == use })
    and every block: Size {
      @free.has(block) == (before.free.has(block) and not @used.has(block))
    }
}

pub fn Space.retire(edit self, blocks: [u32]) {
  proved require blocks.all_distinct(block => block) and every block in blocks { @used.has(block) }
  claim @retired == old @retired + blocks
  claim every block: u32 {
    @used.get(block) == if blocks.has(block) { none } else { (old @used).get(block) }
  }

  @retired.extend(blocks)
  @used = proof_only(@used.filter((block, _) => not blocks.any(gone => gone == block)))
}

pub fn Space.reclaim(edit self) {
  claim @free_count == old @free_count + old @retired.size and @retired.is_empty()

  for done, block in @retired {
    invariant every other: Size { @free.has(other) == @countable.has(other) }
    invariant every other: Size {
      @free.has(other) == ((old @free).has(other) or any i in 0..done { @retired[i] == other })
    }

    invariant @countable.size() == @free_count + done

    @free.add(block)
    @countable = proof_only(@countable.with_key(block))
  }

  proof pigeonhole_in_range(@countable.keys(), block => block, 0, 1 << 32)
  @free_count += @retired.size
  @retired = []
}
