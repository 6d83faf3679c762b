// Finds the files that share a name or a block, which only happens on a damaged volume.

must only panic explicitly

import bitset { BitSet }
import ./inodes { Inode }
import ./layout { Layout }
import ./ranking { Slot }

pub type Overlaps {
  names: Set<Text> = Set(),
  shared_names: Set<Text> = Set(),
  blocks: BitSet = BitSet.new(),
  shared_blocks: BitSet = BitSet.new(),
  // The file in each slot so far.
  pub readonly counted: ProofOnly<List<Inode>> = proof_only([]),
}
  claim every name: Text {
    @names.has(name) == any inode in @counted { has_name(inode, name) }
  }
  claim every name: Text {
    @shared_names.has(name) == any slot, inode in @counted {
      has_name(inode, name) and any other in 0..slot { has_name(@counted[other], name) }
    }
  }
  claim every block: u32 {
    @blocks.has(block) == any inode in @counted { inode.has_block(block) }
  }
  claim every block: u32 {
    @shared_blocks.has(block) == any slot, inode in @counted {
      inode.has_block(block) and any other in 0..slot { @counted[other].has_block(block) }
    }
  }

spec fn has_name(inode: Inode, name: Str) -> Bool { inode.name == name and not name.is_empty() }

pub spec fn are_rivals(inode: Inode, other: Inode) -> Bool {
  has_name(other, inode.name)
    or any block: u32 { inode.has_block(block) and other.has_block(block) }
}

pub spec fn has_rival(inodes: [Inode], slot: Int) -> Bool {
  inode = inodes.get(slot) else return false
  any other, rival in inodes { other != slot and are_rivals(inode, rival) }
}

pub fn Overlaps.new() -> Overlaps { Overlaps {} }

// Counts the file in the next slot, whose own blocks are all different.
pub fn Overlaps.add(edit self, inode: Inode) {
  proved require inode.repeats_no_block()
  claim @counted == old @counted + [inode]

  if not inode.name.is_empty() and not @names.add(inode.name) { @shared_names.add(inode.name) }
  add_blocks(edit @blocks, edit @shared_blocks, inode.data_blocks)
  add_blocks(edit @blocks, edit @shared_blocks, inode.pointer_blocks)
  @counted = proof_only(@counted + [inode])
}

fn add_blocks(edit seen: BitSet, edit shared: BitSet, blocks: [u32]) {
  proved require blocks.all_distinct(block => block)
  claim every block: u32 {
    seen.has(block) == ((old seen).has(block) or blocks.has(block))
      and shared.has(block)
        == ((old shared).has(block) or ((old seen).has(block) and blocks.has(block)))
  }

  for block in blocks {
    if not seen.add(block) { shared.add(block) }
  }
}

// If a file that was counted shares something, this returns the block that gives it that name or
// points to that block.
pub fn Overlaps.blame(self, shape: Layout, slot: Slot, inode: Inode) -> Size? {
  proved require slot < shape.max_files and inode.fits(shape)
  claim if @counted.get(slot) == inode { (result is not none) == has_rival(@counted, slot) }

  directory_block = shape.entry_place(slot).block
  chain = inode.pointer_blocks
  if @shared_names.has(inode.name) { return directory_block }
  if chain.find_where(block => @shared_blocks.has(block)) is some(link) {
    return if link == 0 { directory_block } else { chain[link - 1] }
  }

  index = try inode.data_blocks.find_where(block => @shared_blocks.has(block))
  chain[index / shape.pointers_per_block()]
}
