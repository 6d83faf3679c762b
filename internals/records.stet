// What it means for the directory and the pointer blocks to describe a file. It's only for proofs.

import ./buffer { Buffer, Image }
import ./inodes { Inode }
import ./layout { Fields, Layout, fields_at }
import ./ranking { Slot }

// Whether a flush would leave every file described on the device, if the device is sound.
pub spec fn are_recorded(shape: Layout, buffer: Buffer, inodes: [Inode]) -> Bool {
  opaque

  not buffer.is_device_sound or describes(shape, buffer.image(), inodes)
}

pub spec fn describes(shape: Layout, image: Image, inodes: [Inode]) -> Bool {
  every slot, inode in inodes { is_recorded(shape, image, slot, inode) }
}

pub spec fn is_recorded(shape: Layout, image: Image, slot: Int, inode: Inode) -> Bool {
  has_entry(shape, image, slot, inode)
    and has_chain(shape, image, inode.data_blocks, inode.pointer_blocks)
}

pub spec fn has_entry(shape: Layout, image: Image, slot: Int, inode: Inode) -> Bool {
  entry_of(shape, image, slot) is some(entry)
    and entry.name == inode.name.bytes
    and entry.generation == inode.generation
    and entry.size == inode.size
    and entry.limit == inode.limit
    and inode.cut_start is none
    and (inode.pointer_blocks.is_empty() or entry.first_pointer == inode.pointer_blocks[0])
}

// Whether each pointer block names the next one, and its share of the data blocks.
pub spec fn has_chain(shape: Layout, image: Image, blocks: [u32], chain: [u32]) -> Bool {
  per_block = shape.pointers_per_block()
  (every link in 1..chain.size { word_of(image, chain[link - 1], 0) == chain[link] })
    and every index, block in blocks {
      chain.get(index / per_block) is some(pointers)
        and word_of(image, pointers, index % per_block + 1) == block
    }
}

pub spec fn entry_of(shape: Layout, image: Image, slot: Int) -> Fields? {
  if not 0 <= slot < shape.max_files { return none }
  place = shape.entry_place(slot)
  fields_at(try image.get(place.block), place.at)
}

pub spec fn word_of(image: Image, block: Size, index: Int) -> u32? {
  (try image.get(block)).le32(index * 4)
}

// Whether an image has all of another's blocks, with the same bytes.
pub spec fn extends(image: Image, before: Image) -> Bool {
  every block, bytes in before { image.get(block) == bytes }
}

pub proof fn more_blocks_still_describe(
  shape: Layout,
  image: Image,
  before: Image,
  inodes: [Inode],
) {
  require describes(shape, before, inodes), extends(image, before)
  claim describes(shape, image, inodes)
}

pub proof fn saving_keeps_records(shape: Layout, buffer: Buffer, before: Buffer, inodes: [Inode]) {
  about are_recorded(shape, buffer, inodes), buffer.keeps(before)
  claim if are_recorded(shape, before, inodes) and buffer.keeps(before) {
    are_recorded(shape, buffer, inodes)
  }

  if buffer.is_device_sound and are_recorded(shape, before, inodes) and buffer.keeps(before) {
    more_blocks_still_describe(shape, buffer.image(), before.image(), inodes)
  }
}

pub proof fn same_blocks_same_chain(
  shape: Layout,
  image: Image,
  before: Image,
  blocks: [u32],
  chain: [u32],
) {
  require has_chain(shape, before, blocks, chain)
  require every block in chain {
    not before.has(block) or image.get(block) == before.get(block)
  }

  claim has_chain(shape, image, blocks, chain)
}

// Whether a chain's only changes are to name the newest data block, and its pointer block if that's
// new too.
pub spec fn links_newest(
  shape: Layout,
  image: Image,
  before: Image,
  blocks: [u32],
  chain: [u32],
) -> Bool {
  newest = blocks.last() else return false
  index = (blocks.size - 1) % shape.pointers_per_block()
  every link, block in chain {
    every word in 0..shape.pointers_per_block() + 1 {
      word_of(image, block, word)
        == if link == chain.size - 1 and word == index + 1 {
          newest
        } else if link == chain.size - 2 and word == 0 and index == 0 {
          chain[link + 1]
        } else {
          word_of(before, block, word)
        }
    }
  }
}

pub proof fn chain_grows(shape: Layout, image: Image, before: Image, inode: Inode, was: Inode) {
  require was.fits(shape) and has_chain(shape, before, was.data_blocks, was.pointer_blocks)
  require was.data_blocks.is_prefix_of(inode.data_blocks)
    and was.pointer_blocks.is_prefix_of(inode.pointer_blocks)
  require inode.data_blocks.size == was.data_blocks.size + 1
  require inode.pointer_blocks.size == was.pointer_blocks.size + Int(was.has_full_chain(shape))
  require links_newest(shape, image, before, inode.data_blocks, inode.pointer_blocks)

  claim has_chain(shape, image, inode.data_blocks, inode.pointer_blocks)
}

pub spec fn keeps_entry(shape: Layout, image: Image, before: Image, slot: Int) -> Bool {
  entry_of(shape, before, slot) is none
    or entry_of(shape, image, slot) == entry_of(shape, before, slot)
}

pub proof fn record_is_kept(shape: Layout, image: Image, before: Image, slot: Slot, inode: Inode) {
  require is_recorded(shape, before, slot, inode) and keeps_entry(shape, image, before, slot)
  require every block in inode.pointer_blocks {
    not before.has(block) or image.get(block) == before.get(block)
  }

  claim is_recorded(shape, image, slot, inode)
}

// Whether a chain's last pointer block names this one as the next, if it has any.
pub spec fn leads_to(image: Image, chain: [u32], next: u32) -> Bool {
  last = chain.last() else return true
  word_of(image, last, 0) == next
}

pub proof fn chain_gains_a_link(
  shape: Layout,
  image: Image,
  before: Image,
  inode: Inode,
  was: Inode,
  block: u32,
) {
  spec per_block = shape.pointers_per_block()
  spec first = was.data_blocks.size

  require has_chain(shape, before, was.data_blocks, was.pointer_blocks) and extends(image, before)
  require leads_to(before, was.pointer_blocks, block)
    and inode.pointer_blocks == was.pointer_blocks + [block]
  require first == was.pointer_blocks.size * per_block
    and inode.data_blocks.size <= first + per_block
  require was.data_blocks.is_prefix_of(inode.data_blocks)
  require every index in 0..inode.data_blocks.size - first {
    word_of(image, block, index + 1) == inode.data_blocks[first + index]
  }

  claim has_chain(shape, image, inode.data_blocks, inode.pointer_blocks)

  same_blocks_same_chain(shape, image, before, was.data_blocks, was.pointer_blocks)
}

// Whether one of a file's pointer blocks names the next, and its share of the data blocks.
pub spec fn has_link(shape: Layout, image: Image, inode: Inode, link: Int) -> Bool {
  block = inode.pointer_blocks.get(link) else return false
  bytes = image.get(block) else return false
  first = link * shape.pointers_per_block()
  bytes.le32(0) == (inode.pointer_blocks.get(link + 1) else 0)
    and every index in 0..min(shape.pointers_per_block(), inode.data_blocks.size - first) {
      bytes.le32((index + 1) * 4) == inode.data_blocks.get(first + index)
    }
}

pub proof fn links_make_a_chain(shape: Layout, image: Image, inode: Inode) {
  spec chain = inode.pointer_blocks

  require inode.fits(shape) and every link in 0..chain.size { has_link(shape, image, inode, link) }

  claim has_chain(shape, image, inode.data_blocks, chain)
}
