// Finds the files that share a name or a block, which only happens on a damaged volume.

must only panic explicitly

import bitset { BitSet }
import ./inodes { Inode }
import ./layout { Layout }
import ./ranking { Slot }

pub type Overlaps {
  names: Set<Text> = Set(),
  shared_names: Set<Text> = Set(),
  blocks: BitSet = BitSet.new(),
  shared_blocks: BitSet = BitSet.new(),
}

pub fn Overlaps.new() -> Overlaps { Overlaps {} }

// Counts the file in the next slot, whose own blocks are all different.
pub fn Overlaps.add(edit self, inode: Inode) {
  if not inode.name.is_empty() and not @names.add(inode.name) { @shared_names.add(inode.name) }
  for block in inode.data_blocks + inode.pointer_blocks {
    if not @blocks.add(block) { @shared_blocks.add(block) }
  }
}

// If a file that was counted shares something, this returns the block that gives it that name or
// points to that block.
pub fn Overlaps.blame(self, shape: Layout, slot: Slot, inode: Inode) -> Size? {
  proved require slot < shape.max_files and inode.fits(shape)

  directory_block = shape.entry_place(slot).block
  chain = inode.pointer_blocks
  if @shared_names.has(inode.name) { return directory_block }
  if chain.find_where(block => @shared_blocks.has(block)) is some(link) {
    return if link == 0 { directory_block } else { chain[link - 1] }
  }

  index = try inode.data_blocks.find_where(block => @shared_blocks.has(block))
  chain[index / shape.pointers_per_block()]
}
