// The words for the claims about what's read from a damaged volume.

part of salvage

// Whether a file makes sense by itself, as does a vacant slot.
spec fn is_sensible(shape: Layout, inode: Inode) -> Bool {
  inode.fits(shape)
    and inode.repeats_no_block()
    and (inode.size == 0 or not inode.name.is_empty())
    and every block: u32 {
      not inode.has_block(block) or shape.data_start <= block < shape.block_count
    }
}

// Whether each of these slots has the file that was read for it, unless that has a rival.
spec fn are_kept(inodes: [Inode], found: [Inode]) -> Bool {
  every slot, inode in inodes {
    if has_rival(found, slot) { inode == Inode {} } else { found.get(slot) == inode }
  }
}

// Whether these are the files that were counted, apart from some that have a rival.
spec fn are_counted(shape: Layout, files: [Found], counted: [Inode]) -> Bool {
  files.size == counted.size and every slot, inode in counted {
    is_sensible(shape, inode)
      and (files[slot].inode == inode
        or (files[slot].inode == Inode {} and has_rival(counted, slot)))
  }
}

spec fn are_new(shape: Layout, blocks: [u32], own: Set<u32>) -> Bool {
  blocks.all_distinct(block => block)
    and every block in blocks { is_in_data_area(shape, block) and not own.has(block) }
}

// Whether the files so far have their own names and blocks, and all other blocks are free.
pub spec fn is_indexed(volume: Volume) -> Bool {
  Volume { layout: shape, inodes, slots, space, .. } = volume
  are_placed(shape, inodes, space)
    and are_named(inodes, slots)
    and space.retired.is_empty()
    and space.free_count + count_blocks(inodes) == space.end - space.start
    and every block: u32 {
      not is_in_data_area(shape, block)
        or space.free.has(block)
        or any inode in inodes { inode.has_block(block) }
    }
}
