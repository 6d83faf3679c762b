// The changes that are made to a volume's blocks, once the buffer holds them. None can fail.

must only panic explicitly

import ./buffer { Buffer, Image }
import ./inodes { Inode }
import ./layout { Entry, Layout, max_name_size, step_spans_two }
import ./ranking { Slot }

// The byte at a position in a file that has these data blocks, if the image has its block.
pub spec fn byte_of(shape: Layout, image: Image, blocks: [u32], at: Int) -> u8? {
  byte_in(image, try blocks.get(at / shape.block_size), at % shape.block_size)
}

spec fn byte_in(image: Image, block: Size, at: Int) -> u8? { (try image.get(block)).get(at) }

pub spec fn is_unchanged(buffer: Buffer, before: Buffer, block: Size) -> Bool {
  buffer.image().get(block) == before.image().get(block)
}

pub spec fn changes_only(buffer: Buffer, before: Buffer, block: Size) -> Bool {
  every other: Size { other == block or is_unchanged(buffer, before, other) }
}

pub fn store_entry(shape: Layout, edit buffer: Buffer, slot: Slot, entry: Entry) {
  proved require can_store_entry(shape, buffer, slot) and entry.name.size <= max_name_size
  claim buffer.holds_the_same_as(old buffer)
  claim changes_only(buffer, old buffer, shape.entry_place(slot).block)

  place = shape.entry_place(slot)
  edit page = buffer.get(place.block) else never
  entry.store(edit page, place.at)
}

pub spec fn can_store_entry(shape: Layout, buffer: Buffer, slot: Slot) -> Bool {
  buffer.block_size == shape.block_size
    and slot < shape.max_files
    and buffer.has(shape.entry_place(slot).block)
}

pub fn store_size(shape: Layout, edit buffer: Buffer, slot: Slot, size: Size) {
  proved require can_store_entry(shape, buffer, slot)
  claim buffer.holds_the_same_as(old buffer)
  claim changes_only(buffer, old buffer, shape.entry_place(slot).block)

  entry = shape.entry_place(slot)
  edit page = buffer.get(entry.block) else never
  layout.store_size(edit page, entry.at, size)
}

// Copies one step's bytes to the one or two blocks that they belong in.
pub fn store_data(shape: Layout, edit buffer: Buffer, blocks: [u32], at: Size, bytes: [u8]) {
  proved require buffer.block_size == shape.block_size and 0 < bytes.size <= shape.block_size
  proved require blocks.all_distinct(block => block) and at + bytes.size < 1 << 56
  proved require every index in at / shape.block_size
      ..(at + bytes.size - 1) / shape.block_size + 1 {
    index < blocks.size and buffer.has(blocks[index])
  }

  claim has_stored(shape, buffer, old buffer, blocks, at, bytes)

  proof step_spans_two(shape, at, bytes.size, blocks.size)
  in_first = min(bytes.size, shape.block_size - shape.split(at).at)
  _ = store_in_block(shape, edit buffer, blocks, at, bytes[..in_first])
  if in_first < bytes.size {
    proof index_splits(at / shape.block_size + 1, 0, shape.block_size)
    _ = store_in_block(shape, edit buffer, blocks, at + in_first, bytes[in_first..])
  }
}

// Copies bytes that all belong in one of a file's blocks. Returns false if that isn't held.
pub fn store_in_block(
  shape: Layout,
  edit buffer: Buffer,
  blocks: [u32],
  at: Size,
  bytes: [u8],
) -> Bool {
  proved require buffer.block_size == shape.block_size and blocks.all_distinct(block => block)
  proved require at / shape.block_size < blocks.size
  proved require at % shape.block_size + bytes.size <= shape.block_size
  claim result == (old buffer).has(blocks[at / shape.block_size])
  claim if result {
    has_stored(shape, buffer, old buffer, blocks, at, bytes)
  } else {
    identical(buffer, old buffer)
  }

  place = shape.split(at)
  edit page = buffer.get(blocks[place.block]) else return false
  page[place.at..place.at + bytes.size].copy_from(bytes)
  true
}

// Whether a file's blocks now have these bytes at this position, and nothing else has changed.
pub spec fn has_stored(
  shape: Layout,
  buffer: Buffer,
  before: Buffer,
  blocks: [u32],
  at: Int,
  bytes: [u8],
) -> Bool {
  buffer.holds_the_same_as(before)
    and (every block: u32 { blocks.has(block) or is_unchanged(buffer, before, block) })
    and every i in 0..blocks.size * shape.block_size {
      byte_of(shape, buffer.image(), blocks, i)
        == if at <= i < at + bytes.size {
          bytes[i - at]
        } else {
          byte_of(shape, before.image(), blocks, i)
        }
    }
}

// Puts a file's newest data block in its chain of pointers, and in the bitmap.
pub fn record_growth(shape: Layout, edit buffer: Buffer, slot: Slot, inode: Inode) {
  proved require can_store_entry(shape, buffer, slot) and can_record_growth(shape, buffer, inode)
  claim buffer.holds_the_same_as(old buffer)
  claim every block: u32 {
    block < shape.data_start
      or inode.pointer_blocks.has(block)
      or is_unchanged(buffer, old buffer, block)
  }

  newest = inode.data_blocks.size - 1
  index = newest % shape.pointers_per_block()
  link = inode.pointer_blocks.size - 1
  pointer_block = inode.pointer_blocks[link]
  mark(shape, edit buffer, inode.data_blocks[newest], is_free: false)
  if index == 0 {
    mark(shape, edit buffer, pointer_block, is_free: false)
    if link > 0 {
      store_pointer(
        edit buffer,
        inode.pointer_blocks[link - 1],
        layout.next_pointer_at,
        pointer_block,
      )
    } else {
      store_first_pointer(shape, edit buffer, slot, pointer_block)
    }
  }

  store_pointer(
    edit buffer,
    pointer_block,
    layout.data_pointer_at(index),
    inode.data_blocks[newest],
  )
}

pub spec fn can_record_growth(shape: Layout, buffer: Buffer, inode: Inode) -> Bool {
  chain = inode.pointer_blocks
  data_block = inode.data_blocks.last() else return false
  pointer_block = chain.last() else return false
  if not can_mark(shape, buffer, data_block) or not buffer.has(pointer_block) { return false }
  if (inode.data_blocks.size - 1) % shape.pointers_per_block() > 0 { return true }
  can_mark(shape, buffer, pointer_block) and (chain.size == 1 or buffer.has(chain[chain.size - 2]))
}

fn store_pointer(edit buffer: Buffer, block: u32, at: Size, pointer: u32) {
  proved require buffer.has(block) and at + 4 <= buffer.block_size
  claim buffer.holds_the_same_as(old buffer)
  claim changes_only(buffer, old buffer, block)

  edit page = buffer.get(block) else never
  page.store_le32(at, pointer)
}

fn store_first_pointer(shape: Layout, edit buffer: Buffer, slot: Slot, pointer: u32) {
  proved require can_store_entry(shape, buffer, slot)
  claim buffer.holds_the_same_as(old buffer)
  claim changes_only(buffer, old buffer, shape.entry_place(slot).block)

  entry = shape.entry_place(slot)
  edit page = buffer.get(entry.block) else never
  layout.store_first_pointer(edit page, entry.at, pointer)
}

pub fn mark(shape: Layout, edit buffer: Buffer, block: u32, is_free: Bool) {
  proved require buffer.block_size == shape.block_size and can_mark(shape, buffer, block)
  claim buffer.holds_the_same_as(old buffer)
  claim changes_only(buffer, old buffer, shape.bit_place(block).block)

  place = shape.bit_place(block)
  edit page = buffer.get(place.block) else never
  layout.set_free(edit page[place.at], block, is_free)
}

pub spec fn can_mark(shape: Layout, buffer: Buffer, block: u32) -> Bool {
  block < shape.block_count and buffer.has(shape.bit_place(block).block)
}
