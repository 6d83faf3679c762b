// The words for the claims about what's read from a damaged volume.

part of salvage

// Whether a file makes sense by itself, as does a vacant slot.
spec fn is_sensible(shape: Layout, inode: Inode) -> Bool {
  inode.fits(shape)
    and inode.repeats_no_block()
    and ((inode.size == 0 and not inode.is_log()) or not inode.name.is_empty())
    and every block: u32 {
      not inode.has_block(block) or shape.data_start <= block < shape.block_count
    }
}

// Whether each of these slots has the file that was read for it, unless that has a rival.
spec fn are_kept(inodes: [Inode], found: [Inode]) -> Bool {
  every slot, inode in inodes {
    if has_rival(found, slot) { inode == Inode {} } else { found.get(slot) == inode }
  }
}

// Whether these are the files that were counted, apart from some that have a rival.
spec fn are_counted(shape: Layout, files: [Found], counted: [Inode]) -> Bool {
  files.size == counted.size and every slot, inode in counted {
    is_sensible(shape, inode)
      and (files[slot].inode == inode
        or (files[slot].inode == Inode {} and has_rival(counted, slot)))
  }
}

spec fn are_new(shape: Layout, blocks: [u32], own: Set<u32>) -> Bool {
  blocks.all_distinct(block => block)
    and every block in blocks { is_in_data_area(shape, block) and not own.has(block) }
}

// Whether the files so far have their own names and blocks, and all other blocks are free.
pub spec fn is_indexed(volume: Volume) -> Bool {
  Volume { layout: shape, inodes, slots, space, .. } = volume
  are_placed(shape, inodes, space)
    and are_named(inodes, slots)
    and space.retired.is_empty()
    and space.free_count + count_blocks(inodes) == space.end - space.start
    and every block: u32 {
      not is_in_data_area(shape, block)
        or space.free.has(block)
        or any inode in inodes { inode.has_block(block) }
    }
}

// Whether each read of one of these blocks has succeeded, and given these bytes.
spec fn is_readable(disk: Image) -> Bool {
  reads_agree_with(disk) and every Device.read(block, _) failed _ { not disk.has(block) }
}

spec fn is_read_back(disk: Image, block: Size, bytes: List<u8>?) -> Bool {
  not is_readable(disk) or not disk.has(block) or disk.get(block) == bytes
}

// A file, and the blocks that describe it. `disk` only needs its directory and pointer blocks.
spec data Stored { inode: Inode, disk: Image }

spec fn Stored.is_intact(self, shape: Layout, slot: Int) -> Bool {
  is_sensible(shape, @inode)
    and is_recorded(shape, @disk, slot, @inode)
    and every _, bytes in @disk { bytes.size == shape.block_size }
}

spec fn Stored.is_at(self, shape: Layout, slot: Slot, directory: List<u8>?) -> Bool {
  slot < shape.max_files
    and @is_intact(shape, slot)
    and @disk.get(shape.entry_place(slot).block) == directory
}

spec fn has_found_intact(shape: Layout, found: [Inode]) -> Bool {
  every file: Stored {
    not is_readable(file.disk)
      or every slot, inode in found { not file.is_intact(shape, slot) or inode == file.inode }
  }
}

// Whether each intact file is among these, unless another that was read has its name or a block.
pub spec fn has_intact_files(shape: Layout, inodes: [Inode]) -> Bool {
  any read_files(_, overlaps, _) returned _ {
    overlaps.counted.size == inodes.size
      and has_found_intact(shape, overlaps.counted)
      and are_kept(inodes, overlaps.counted)
  }
}

// Whether a file has been read up to the pointer block `next`, or else has all that's wanted.
spec fn is_partly_read(shape: Layout, inode: Inode, wanted: Int, next: u32, own: Set<u32>) -> Bool {
  per_block = shape.pointers_per_block()
  inode.data_blocks.size == min(wanted, inode.pointer_blocks.size * per_block)
    and (inode.pointer_blocks.size - 1) * per_block < wanted
    and inode.repeats_no_block()
    and (every block: u32 { not inode.has_block(block) or is_in_data_area(shape, block) })
    and (inode.data_blocks.size == wanted
      or (is_in_data_area(shape, next)
        and not inode.has_block(next)
        and every block: u32 { own.has(block) == (block == next or inode.has_block(block)) }))
}

spec fn link_on(disk: Image, shape: Layout, block: u32, left: Size) -> Link? {
  bytes = try disk.get(block)
  if bytes.size != shape.block_size { return none }
  count = min(left, shape.pointers_per_block())
  data_blocks = List.filled_by(count, index => bytes.load_le32((index + 1) * 4))
  Link { data_blocks, next: bytes.load_le32(0) }
}

spec fn Link.names(self, block: u32, left: Int) -> Bool {
  @data_blocks.has(block) or (left > @data_blocks.size and block == @next)
}

spec fn Link.is_sensible(self, shape: Layout, left: Int, own: Set<u32>) -> Bool {
  @data_blocks.size == min(left, shape.pointers_per_block())
    and are_new(shape, @data_blocks, own)
    and (left == @data_blocks.size
      or (is_in_data_area(shape, @next) and not own.has(@next) and not @data_blocks.has(@next)))
}

spec fn Stored.starts_with(self, start: Inode, next: u32) -> Bool {
  start.data_blocks.is_prefix_of(@inode.data_blocks)
    and start.pointer_blocks.is_prefix_of(@inode.pointer_blocks)
    and (@inode.pointer_blocks.get(start.pointer_blocks.size) else next) == next
}

// Whether the pointer block `next` makes sense, and names what follows `start` in this file.
spec fn Stored.goes_on(
  self,
  shape: Layout,
  start: Inode,
  next: u32,
  left: Size,
  own: Set<u32>,
) -> Bool {
  link_on(@disk, shape, next, left) is some(link)
    and link.is_sensible(shape, left, own)
    and (start.data_blocks + link.data_blocks).is_prefix_of(@inode.data_blocks)
    and (start.pointer_blocks + [next]).is_prefix_of(@inode.pointer_blocks)
    and (@inode.pointer_blocks.get(start.pointer_blocks.size + 1) else link.next) == link.next
}

proof fn intact_entry_is_sensible(shape: Layout, slot: Slot, directory: List<u8>?, file: Stored) {
  require file.is_at(shape, slot, directory)
  claim sensible_entry(shape, directory, shape.entry_place(slot).at) is some(entry)
    and is_entry_of(entry, file.inode)

  place = shape.entry_place(slot)
  entry_reads_back(file.disk[place.block], place.at, file.inode)

  // The file's blocks are all different, so the data area has room for that many.
  blocks = file.inode.data_blocks + file.inode.pointer_blocks
  prove every block in blocks { file.inode.has_block(block) }
  pigeonhole_in_range(blocks, block => block, shape.data_start, shape.block_count)
}

proof fn intact_file_goes_on(
  shape: Layout,
  slot: Slot,
  file: Stored,
  start: Inode,
  next: u32,
  own: Set<u32>,
) {
  spec whole = file.inode
  spec first = start.data_blocks.size
  spec left = whole.data_blocks.size - first

  require file.is_intact(shape, slot) and file.starts_with(start, next) and left > 0
  require is_partly_read(shape, start, whole.data_blocks.size, next, own)

  claim file.goes_on(shape, start, next, left, own)

  links = start.pointer_blocks.size
  count = min(left, shape.pointers_per_block())
  prove links < whole.pointer_blocks.size and whole.pointer_blocks[links] == next
  prove every index in 0..count {
    word_of(file.disk, next, index + 1) == whole.data_blocks[first + index]
  } by {
    index_splits(links, index, shape.pointers_per_block())
  }

  prove word_of(file.disk, next, 1) is not none
  link = link_on(file.disk, shape, next, left) else never
  prove link.data_blocks == whole.data_blocks[first..first + count]
  prove left == count or link.next == whole.pointer_blocks[links + 1]
  prove every block in link.data_blocks {
    whole.has_block(block) and not start.has_block(block) and block != next
  }

  prove left == count or (whole.has_block(link.next) and not start.has_block(link.next))
}
