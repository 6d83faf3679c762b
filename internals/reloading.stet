// The proof that loading a volume gives back the one that was saved. Each step of the load keeps in
// step with `saved`, and finds that the blocks it needs next are still free.

part of volume

pub spec fn Volume.is_whole(self) -> Bool {
  @inodes.size == @layout.max_files
    and are_placed(@layout, @inodes, @space)
    and are_named(@inodes, @slots)
    and describes(@layout, @seen, @inodes)
}

spec fn is_on_device(saved: Volume) -> Bool { saved.is_whole() and reads_agree_with(saved.seen) }

pub spec fn superblock_gives(shape: Layout) -> Bool {
  every Layout.from_superblock(_, _) returned found { found == shape }
}

// Whether the slots so far are the saved ones, and `bytes` has the block of the latest.
spec fn Volume.follows(self, saved: Volume, bytes: [u8]) -> Bool {
  slot = @inodes.size
  if @layout != saved.layout or not @inodes.is_prefix_of(saved.inodes) { return false }
  if slot >= @layout.max_files { return true }
  place = @layout.entry_place(slot)
  are_free(saved, @space, slot, 0, 0) and (place.at == 0 or saved.seen.get(place.block) == bytes)
}

// Whether the later files' blocks are free, and this one's after so many of each kind.
spec fn are_free(
  saved: Volume,
  space: Space,
  slot: Int,
  data_blocks: Int,
  pointer_blocks: Int,
) -> Bool {
  every block, use in saved.space.used {
    space.free.has(block)
      or use.slot < slot
      or (use.slot == slot
        and use.index < if use.is_pointer { pointer_blocks } else { data_blocks })
  }
}

pub spec fn is_entry_of(entry: Entry, inode: Inode) -> Bool {
  entry.name == inode.name
    and entry.generation == inode.generation
    and entry.size == inode.size
    and entry.limit == inode.limit
    and (inode.pointer_blocks.first() else entry.first_pointer) == entry.first_pointer
}

spec fn is_next(saved: Volume, shape: Layout, space: Space, slot: Slot, entry: Entry) -> Bool {
  whole = saved.inodes.get(slot) else return false
  shape == saved.layout and is_entry_of(entry, whole) and are_free(saved, space, slot, 0, 0)
}

// Whether a file has the saved one's first blocks, and the rest of them are free.
spec fn is_part_of(inode: Inode, saved: Volume, space: Space, slot: Slot) -> Bool {
  whole = saved.inodes.get(slot) else return false
  inode.data_blocks.is_prefix_of(whole.data_blocks)
    and inode.pointer_blocks.is_prefix_of(whole.pointer_blocks)
    and are_free(saved, space, slot, inode.data_blocks.size, inode.pointer_blocks.size)
}

// Whether the saved file goes on with this pointer block, and that names at least `count` blocks.
spec fn is_next_link(
  saved: Volume,
  shape: Layout,
  space: Space,
  slot: Slot,
  inode: Inode,
  block: u32,
  count: Size,
) -> Bool {
  whole = saved.inodes.get(slot) else return false
  shape == saved.layout
    and is_part_of(inode, saved, space, slot)
    and whole.pointer_blocks.get(inode.pointer_blocks.size) == block
    and inode.data_blocks.size == inode.pointer_blocks.size * shape.pointers_per_block()
    and 0
      < count
      <= min(shape.pointers_per_block(), whole.data_blocks.size - inode.data_blocks.size)
}

spec fn link_names(saved: Volume, slot: Slot, inode: Inode, block: u32, count: Size) -> Bool {
  whole = saved.inodes.get(slot) else return false
  saved.seen.has(block) and every index in 0..count {
    word_of(saved.seen, block, index + 1) == whole.data_blocks.get(inode.data_blocks.size + index)
  }
}

// Whether a block is among the first few that a pointer block names.
spec fn is_named(bytes: [u8], count: Int, block: u32) -> Bool {
  any index in 0..count { bytes.le32((index + 1) * 4) == block }
}

// Whether those few are all free, and all different.
spec fn can_claim(space: Space, bytes: [u8], count: Int) -> Bool {
  every index in 0..count {
    bytes.le32((index + 1) * 4) is some(block)
      and space.free.has(block)
      and not is_named(bytes, index, block)
  }
}

pub proof fn entry_reads_back(bytes: [u8], at: Size, inode: Inode) {
  require layout.fields_at(bytes, at) is some(fields)
    and fields.name == inode.name.bytes
    and fields.generation == inode.generation
    and fields.size == inode.size
    and fields.limit == inode.limit
    and (inode.pointer_blocks.first() else fields.first_pointer) == fields.first_pointer
  claim Entry.load(bytes, at) is some(entry) and is_entry_of(entry, inode)
}

proof fn next_link_is_free(
  saved: Volume,
  space: Space,
  slot: Slot,
  inode: Inode,
  block: u32,
  count: Size,
) {
  require saved.is_whole() and is_next_link(saved, saved.layout, space, slot, inode, block, count)
  claim space.free.has(block) and link_names(saved, slot, inode, block, count)

  whole = saved.inodes[slot]
  prove whole.is_placed(slot, saved.space.used)
    and is_recorded(saved.layout, saved.seen, slot, whole)
  prove every index in 0..count {
    word_of(saved.seen, block, index + 1) == whole.data_blocks[inode.data_blocks.size + index]
  } by {
    index_splits(inode.pointer_blocks.size, index, saved.layout.pointers_per_block())
  }

  prove word_of(saved.seen, block, 1) is not none
}

proof fn named_blocks_are_free(
  saved: Volume,
  before: Space,
  space: Space,
  slot: Slot,
  inode: Inode,
  block: u32,
  count: Size,
  bytes: [u8],
) {
  require saved.is_whole() and is_next_link(saved, saved.layout, before, slot, inode, block, count)
  require link_names(saved, slot, inode, block, count) and saved.seen[block] == bytes
  require every other: u32 {
    other == block or space.free.has(other) == before.free.has(other)
  }

  claim can_claim(space, bytes, count)

  prove saved.inodes[slot].is_placed(slot, saved.space.used)
  prove every index in 0..count {
    bytes.le32((index + 1) * 4) == saved.inodes[slot].data_blocks[inode.data_blocks.size + index]
  }
}

proof fn link_is_part(
  saved: Volume,
  before: Space,
  space: Space,
  slot: Slot,
  was: Inode,
  inode: Inode,
  block: u32,
  count: Size,
  bytes: [u8],
) {
  spec first = was.data_blocks.size

  require saved.is_whole() and is_next_link(saved, saved.layout, before, slot, was, block, count)
  require link_names(saved, slot, was, block, count) and saved.seen[block] == bytes
  require inode.pointer_blocks == was.pointer_blocks + [block]
  require inode.data_blocks.size == first + count
    and was.data_blocks.is_prefix_of(inode.data_blocks)
  require every index in 0..count {
    bytes.le32((index + 1) * 4) == inode.data_blocks[first + index]
  }

  require every other: u32 {
    space.free.has(other)
      or not before.free.has(other)
      or other == block
      or is_named(bytes, count, other)
  }

  claim is_part_of(inode, saved, space, slot)

  whole = saved.inodes[slot]
  prove whole.is_placed(slot, saved.space.used)
  prove every index in 0..count {
    bytes.le32((index + 1) * 4) == whole.data_blocks[first + index]
  }

  prove every index in first..first + count {
    inode.data_blocks[index] == whole.data_blocks[index]
  } by {
    prove bytes.le32((index - first + 1) * 4) == whole.data_blocks[index]
  }
}
