// Works out which blocks a step of a write will touch, so that they can be paid for first.

part of flushfs

// Whether a write is to an ordinary file, is no longer than a block, and has the space that it
// takes.
spec fn FileSystem.can_take_step(self, slot: Slot, at: Size, count: Size) -> Bool {
  slot < @inodes.size
    and not is_vacant(@inodes, slot)
    and not @inodes[slot].is_log()
    and at <= @inodes[slot].size
    and 0 < count <= @layout.block_size
    and at + count < 1 << 56
    and @layout.blocks_for(at + count) - @layout.blocks_for(@inodes[slot].size) <= @space.free_count
}

// Lists the blocks that a step will touch.
fn FileSystem.plan_step(self, slot: Slot, at: Size, count: Size) -> List<Need> {
  spec grows = @inodes[slot].outgrows(@layout, at + count)
  proved require @can_take_step(slot, at, count)
  claim result.size <= min_reserve_blocks
  claim @lists_step(result, slot, at, count)
  claim every need in result { @may_need(need, slot, grows) }
  claim every need in result {
    not need.is_blank or @may_be_blank(need.block, slot, at, count)
  }

  inode = @inodes[slot]
  end = at + count
  start = @layout.split(at)
  last = @layout.split(end - 1).block
  proof step_grows_by_one(@layout, inode, end)
  proof step_spans_two(@layout, at, count, inode.data_blocks.size)

  var needs = List<Need>()
  if inode.data_blocks.get(start.block) is some(block) {
    is_blank = start.at == 0 and count == @layout.block_size
    needs.push(Need { block, kind: :data, start: at - start.at, is_blank })
  }

  if last > start.block and inode.data_blocks.get(last) is some(block) {
    needs.push(Need { block, kind: :data, start: last * @layout.block_size })
  }

  if end > inode.size {
    needs.push(Need { block: @layout.entry_place(slot).block, kind: :directory })
  }

  if inode.outgrows(@layout, end) { @plan_growth(slot, edit needs) }
  needs
}

// Whether these needs have every block that a step touches.
spec fn FileSystem.lists_step(self, needs: [Need], slot: Slot, at: Size, count: Size) -> Bool {
  inode = @inodes.get(slot) else return false
  if slot >= @layout.max_files or at + count >= 1 << 56 { return false }
  (at + count <= inode.size or lists(needs, @layout.entry_place(slot).block))
    and (not inode.outgrows(@layout, at + count) or @lists_growth(needs, inode))
    and every index in at / @layout.block_size..(at + count - 1) / @layout.block_size + 1 {
      index >= inode.data_blocks.size or lists(needs, inode.data_blocks[index])
    }
}

// Whether no file has a block yet, or else all of it is about to be written.
spec fn FileSystem.may_be_blank(self, block: Size, slot: Slot, at: Size, count: Size) -> Bool {
  inode = @inodes.get(slot) else return false
  index = at / @layout.block_size
  @space.free.has(block)
    or (is_overwritten(@layout, index, at, count) and inode.data_blocks.get(index) == block)
}

spec fn lists(needs: [Need], block: Size) -> Bool {
  any need in needs { need.block == block }
}

// Whether a block is a shared one, is this file's, or is about to be.
spec fn FileSystem.may_need(self, need: Need, slot: Slot, grows: Bool) -> Bool {
  if need.is_shared() {
    return 0 < need.block < @layout.data_start and not need.is_blank
  }

  @space.used.get(need.block)?.slot == slot
    or (grows and need.is_blank and @is_about_to_get(slot, need.block))
}

// Lists the blocks that `record_growth` will touch, apart from the directory's.
fn FileSystem.plan_growth(self, slot: Slot, edit needs: List<Need>) {
  proved require slot < @inodes.size and @inodes[slot].growth(@layout) <= @space.free_count
  proved require @inodes[slot].data_blocks.size * @layout.block_size < 1 << 56
  claim needs.size <= old needs.size + 5 and (old needs).is_prefix_of(needs)
  claim @lists_growth(needs, @inodes[slot])
  claim every i in old needs.size..needs.size {
    @may_need(needs[i], slot, true) and (not needs[i].is_blank or @space.free.has(needs[i].block))
  }

  inode = @inodes[slot]
  if inode.pointer_blocks.last() is some(block) {
    first = (inode.pointer_blocks.size - 1) * @layout.pointers_per_block()
    needs.push(Need { block, kind: :pointer, start: first * @layout.block_size })
  }

  start = inode.data_blocks.size * @layout.block_size
  @plan_new_block(@space.next(), :data, start, edit needs)
  if inode.has_full_chain(@layout) {
    @plan_new_block(@space.next_but_one(), :pointer, start, edit needs)
  }
}

spec fn FileSystem.lists_growth(self, needs: [Need], inode: Inode) -> Bool {
  inode.growth(@layout) <= @space.free_count
    and (inode.pointer_blocks.is_empty()
      or lists(needs, inode.pointer_blocks[inode.pointer_blocks.size - 1]))
    and @lists_new(needs, @space.next())
    and (not inode.has_full_chain(@layout) or @lists_new(needs, @space.next_but_one()))
}

spec fn FileSystem.lists_new(self, needs: [Need], block: u32) -> Bool {
  block < @layout.block_count
    and lists(needs, block)
    and lists(needs, @layout.bit_place(block).block)
}

spec fn FileSystem.is_about_to_get(self, slot: Slot, block: Size) -> Bool {
  slot < @inodes.size
    and @inodes[slot].growth(@layout) <= @space.free_count
    and (block == @space.next()
      or (@inodes[slot].has_full_chain(@layout) and block == @space.next_but_one()))
}

fn FileSystem.plan_new_block(self, block: u32, kind: Kind, start: Size, edit needs: List<Need>) {
  proved require block < @layout.block_count

  needs.push(Need { block, kind, start, is_blank: true })
  needs.push_unique(@bitmap_need(block))
}

fn FileSystem.bitmap_need(self, block: u32) -> Need {
  proved require block < @layout.block_count

  Need { block: @layout.bit_place(block).block, kind: :bitmap }
}

// Whether a step writes the whole of a file's block with this index.
spec fn is_overwritten(shape: Layout, index: Int, at: Int, count: Int) -> Bool {
  at == index * shape.block_size and count == shape.block_size
}
