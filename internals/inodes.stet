// What's kept in memory of each file: its name, its size and the numbers of its blocks.

must only panic explicitly

import ./layout { Entry, Layout, Limit, wrapped, wraps_once }
import ./ranking { Slot }
import ./space { Space, Use }

// One slot of the directory, which is vacant if its name is empty.
pub data Inode {
  name: Text = "",
  generation: u64 = 0,
  size: Size = 0,
  limit: Limit = 0,
  // Where a log starts, if a mount that only reads has cut it short.
  cut_start: Size? = none,
  data_blocks: List<u32> = [],
  pointer_blocks: List<u32> = [],
}

pub fn Inode.entry(self) -> Entry {
  first_pointer = @pointer_blocks.first() else 0
  Entry { name: @name, generation: @generation, size: @size, first_pointer, limit: @limit }
}

pub fn Inode.is_log(self) -> Bool { @limit > 0 }

// The position of the first byte that can be read.
pub fn Inode.start(self) -> Size {
  if @is_log() { @cut_start else max(0, @size - @limit) } else { 0 }
}

// How far into a file's data blocks the byte with this position is.
pub fn Inode.offset(self, shape: Layout, at: Size) -> Size {
  claim result == @offset_of(shape, at)

  if @is_log() { shape.ring_offset(@limit, at) } else { at }
}

pub spec fn Inode.offset_of(self, shape: Layout, at: Int) -> Int {
  if @is_log() { wrapped(at, shape.ring_blocks(@limit) * shape.block_size) } else { at }
}

pub spec fn Inode.block_at(self, shape: Layout, at: Int) -> u32? {
  @data_blocks.get(@offset_of(shape, at) / shape.block_size)
}

// Whether so many more bytes would all go in one block, which the file already has.
pub spec fn Inode.has_block_for(self, shape: Layout, count: Int) -> Bool {
  (@is_log() or @size % shape.block_size > 0)
    and @size % shape.block_size + count <= shape.block_size
}

pub spec fn Inode.fits(self, layout: Layout) -> Bool {
  @pointer_blocks.size == layout.pointer_blocks_for(@data_blocks.size)
    and if @cut_start is some(start) {
      @is_log() and @has_run(layout, start)
    } else {
      @data_blocks.size == @blocks_wanted(layout)
    }
}

pub spec fn Inode.blocks_wanted(self, layout: Layout) -> Int {
  if @is_log() { layout.ring_blocks(@limit) } else { layout.data_blocks_for(@size) }
}

// Whether the part of its ring that a log has is enough for its bytes from this position on.
spec fn Inode.has_run(self, layout: Layout, start: Size) -> Bool {
  start <= @size
    and @data_blocks.size <= layout.ring_blocks(@limit)
    and (start == @size
      or @offset_of(layout, start) + @size - start <= @data_blocks.size * layout.block_size)
}

pub spec fn Inode.is_placed(self, slot: Int, used: SpecMap<Size, Use>) -> Bool {
  are_used(@data_blocks, slot, false, used) and are_used(@pointer_blocks, slot, true, used)
}

pub spec fn are_used(blocks: [u32], slot: Int, is_pointer: Bool, used: SpecMap<Size, Use>) -> Bool {
  every index, block in blocks {
    used.get(block) is some(use)
      and use.slot == slot
      and use.is_pointer == is_pointer
      and use.index == index
  }
}

// Whether each file has as many blocks as its size takes, and no block has two uses.
pub spec fn are_placed(layout: Layout, inodes: [Inode], space: Space) -> Bool {
  space.start == layout.data_start
    and space.end == layout.block_count
    and every slot, inode in inodes { inode.fits(layout) and inode.is_placed(slot, space.used) }
}

pub spec fn Inode.block_count(self) -> Int { @data_blocks.size + @pointer_blocks.size }

pub spec fn Inode.has_block(self, block: u32) -> Bool {
  @data_blocks.has(block) or @pointer_blocks.has(block)
}

pub spec fn Inode.repeats_no_block(self) -> Bool {
  @data_blocks.all_distinct(block => block)
    and @pointer_blocks.all_distinct(block => block)
    and every block in @data_blocks { not @pointer_blocks.has(block) }
}

pub spec fn Inode.is_free_in(self, space: Space) -> Bool {
  @repeats_no_block()
    and (every block in @data_blocks { space.free.has(block) })
    and every block in @pointer_blocks { space.free.has(block) }
}

pub spec fn count_blocks(inodes: [Inode]) -> Int { inodes.sum(inode => inode.block_count()) }

// All of a file's blocks, in order.
pub fn Inode.sorted_blocks(
  self,
  slot: ProofOnly<Slot>,
  used: ProofOnly<SpecMap<Size, Use>>,
) -> List<u32> {
  proved require @is_placed(slot, used)
  claim result.size == @data_blocks.size + @pointer_blocks.size
    and result.all_distinct(block => block)
  claim every block in result { used.get(block)?.slot == slot }

  (@data_blocks + @pointer_blocks).sorted()
}

// Leaves just the bytes that are in a file's blocks, when those are only the first of them. A log
// may have two such runs, and keeps the newer.
pub fn Inode.cut_short(edit self, shape: Layout) {
  proved require @cut_start is none and @data_blocks.size < @blocks_wanted(shape)
  proved require @pointer_blocks.size == shape.pointer_blocks_for(@data_blocks.size)
  claim @fits(shape) and (old self).start() <= @start() and @size <= old @size

  reach = @data_blocks.size * shape.block_size
  if not @is_log() {
    @size = reach
    return
  }

  newest = max(0, @size - 1)
  lap = newest - shape.ring_offset(@limit, newest)
  (start, end) = (max(@start(), lap), min(@size, lap + reach))
  proof if start < end {
    wraps_once(newest, start, shape.ring_blocks(@limit) * shape.block_size)
  }

  if start < end { @size = end }
  @cut_start = if start < end { start } else { @size }
}

pub fn Inode.outgrows(self, shape: Layout, size: Size) -> Bool {
  claim result == (size > @data_blocks.size * shape.block_size)

  size > 0 and shape.split(size - 1).block >= @data_blocks.size
}

// Whether a file's next data block needs a new pointer block.
pub fn Inode.has_full_chain(self, shape: Layout) -> Bool {
  @data_blocks.size % shape.pointers_per_block() == 0
}

pub spec fn Inode.growth(self, shape: Layout) -> Int { 1 + Int(@has_full_chain(shape)) }

// Gives a file one more data block, and a pointer block if it needs one.
pub fn Inode.grow(edit self, shape: Layout, slot: Slot, edit space: Space) {
  spec was_full = (old self).has_full_chain(shape)
  proved require @growth(shape) <= space.free_count and @is_placed(slot, space.used)
  claim @data_blocks == old @data_blocks + [(old space).next()]
  claim @pointer_blocks
    == old @pointer_blocks + if was_full { [(old space).next_but_one()] } else { [] }
  claim @is_placed(slot, space.used)
  claim space.free_count == old space.free_count - (old self).growth(shape)
  claim every block, use in old space.used { space.used.get(block) == use }

  is_full = @has_full_chain(shape)
  data_block = space.use_next(proof_only(Use { slot, is_pointer: false, index: @data_blocks.size }))
  @data_blocks.push(data_block)
  if is_full {
    block = space.use_next(proof_only(Use { slot, is_pointer: true, index: @pointer_blocks.size }))
    @pointer_blocks.push(block)
  }
}

pub fn use_blocks(edit space: Space, blocks: [u32], slot: Slot, is_pointer: Bool) {
  proved require blocks.all_distinct(block => block)
    and every block in blocks { space.free.has(block) }
  claim are_used(blocks, slot, is_pointer, space.used) and space.has_used(old space, blocks.size)
  claim every block: u32 {
    space.free.has(block) == ((old space.free).has(block) and not blocks.has(block))
  }

  for index, block in blocks {
    invariant are_used(blocks[..index], slot, is_pointer, space.used)
      and space.has_used(old space, index)
    invariant every other: u32 {
      space.free.has(other) == ((old space.free).has(other) and not blocks[..index].has(other))
    }

    _ = space.use_block(block, proof_only(Use { slot, is_pointer, index }))
  }
}

pub proof fn step_grows_by_one(shape: Layout, inode: Inode, end: Size) {
  require inode.fits(shape), not inode.is_log(), end <= inode.size + shape.block_size

  spec blocks = inode.data_blocks.size
  claim inode.size <= blocks * shape.block_size
  claim shape.data_blocks_for(max(inode.size, end)) == blocks + Int(inode.outgrows(shape, end))
  claim shape.pointer_blocks_for(blocks + 1)
    == inode.pointer_blocks.size + Int(inode.has_full_chain(shape))
  claim blocks / shape.pointers_per_block() == shape.pointer_blocks_for(blocks + 1) - 1
}

pub proof fn one_file_is_placed(
  inodes: [Inode],
  before: [Inode],
  used: SpecMap<Size, Use>,
  old_used: SpecMap<Size, Use>,
  slot: Slot,
) {
  require slot < inodes.size and inodes == before.with_item_at(slot, inodes[slot])
  require every other, inode in before { inode.is_placed(other, old_used) }
  require inodes[slot].is_placed(slot, used)
    and every block, use in old_used { used.get(block) == use }
  claim every other, inode in inodes { inode.is_placed(other, used) }
}
