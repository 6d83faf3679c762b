// The changes that are made to a volume's blocks, once the buffer holds them. None can fail.

must only panic explicitly

import ./buffer { Buffer, Image }
import ./inodes { Inode, step_grows_by_one }
import ./layout { Entry, Fields, Layout, keeps_neighbors, max_name_size, step_spans_two }
import ./ranking { Slot }
import ./records {
  chain_grows, entry_of, is_recorded, links_newest, record_is_kept, same_blocks_same_chain, word_of,
}
import ./space { Space }

// The byte at a position in a file that has these data blocks, if the image has its block.
pub spec fn byte_of(shape: Layout, image: Image, blocks: [u32], at: Int) -> u8? {
  byte_in(image, try blocks.get(at / shape.block_size), at % shape.block_size)
}

spec fn byte_in(image: Image, block: Size, at: Int) -> u8? { (try image.get(block)).get(at) }

pub spec fn is_unchanged(buffer: Buffer, before: Buffer, block: Size) -> Bool {
  buffer.image().get(block) == before.image().get(block)
}

pub spec fn changes_only(buffer: Buffer, before: Buffer, block: Size) -> Bool {
  every other: Size { other == block or is_unchanged(buffer, before, other) }
}

pub fn store_entry(shape: Layout, edit buffer: Buffer, slot: Slot, entry: Entry) {
  proved require can_store_entry(shape, buffer, slot) and entry.name.size <= max_name_size
  claim buffer.holds_the_same_as(old buffer)
  claim changes_entry(shape, buffer, old buffer, slot)
  claim entry_of(shape, buffer.image(), slot) == entry.fields()

  place = shape.entry_place(slot)
  edit page = buffer.get(place.block) else never
  entry.store(edit page, place.at)
  proof other_entries_are_kept(shape, buffer, old buffer, slot)
}

// Whether only one slot's entry has changed.
pub spec fn changes_entry(shape: Layout, buffer: Buffer, before: Buffer, slot: Slot) -> Bool {
  slot < shape.max_files
    and changes_only(buffer, before, shape.entry_place(slot).block)
    and keeps_other_entries(shape, buffer, before, slot)
}

pub spec fn keeps_other_entries(shape: Layout, buffer: Buffer, before: Buffer, slot: Slot) -> Bool {
  every other: Slot {
    other == slot
      or entry_of(shape, buffer.image(), other) == entry_of(shape, before.image(), other)
  }
}

proof fn other_entries_are_kept(shape: Layout, buffer: Buffer, before: Buffer, slot: Slot) {
  spec place = shape.entry_place(slot)

  require slot < shape.max_files, changes_only(buffer, before, place.block)
  require buffer.image().has(place.block) and before.image().has(place.block)
  require keeps_neighbors(buffer.image()[place.block], before.image()[place.block], place.at)

  claim keeps_other_entries(shape, buffer, before, slot)
}

pub spec fn can_store_entry(shape: Layout, buffer: Buffer, slot: Slot) -> Bool {
  buffer.block_size == shape.block_size
    and slot < shape.max_files
    and buffer.has(shape.entry_place(slot).block)
}

pub fn store_size(shape: Layout, edit buffer: Buffer, slot: Slot, size: Size) {
  proved require can_store_entry(shape, buffer, slot)
  claim buffer.holds_the_same_as(old buffer)
  claim changes_entry(shape, buffer, old buffer, slot)
  claim entry_of(shape, (old buffer).image(), slot) is some(was)
    and entry_of(shape, buffer.image(), slot) == Fields { ..was, size }

  entry = shape.entry_place(slot)
  edit page = buffer.get(entry.block) else never
  layout.store_size(edit page, entry.at, size)
  proof other_entries_are_kept(shape, buffer, old buffer, slot)
}

// Copies one step's bytes to the one or two blocks that they belong in.
fn store_data(shape: Layout, edit buffer: Buffer, blocks: [u32], at: Size, bytes: [u8]) {
  proved require buffer.block_size == shape.block_size and 0 < bytes.size <= shape.block_size
  proved require blocks.all_distinct(block => block) and at + bytes.size < 1 << 56
  proved require every index in at / shape.block_size
      ..(at + bytes.size - 1) / shape.block_size + 1 {
    index < blocks.size and buffer.has(blocks[index])
  }

  claim has_stored(shape, buffer, old buffer, blocks, at, bytes)

  in_first = min(bytes.size, shape.block_size - shape.split(at).at)
  _ = store_in_block(shape, edit buffer, blocks, at, bytes[..in_first])
  if in_first < bytes.size {
    _ = store_in_block(shape, edit buffer, blocks, at + in_first, bytes[in_first..])
  }
}

// Copies bytes that all belong in one of a file's blocks. Returns false if that isn't held.
pub fn store_in_block(
  shape: Layout,
  edit buffer: Buffer,
  blocks: [u32],
  at: Size,
  bytes: [u8],
) -> Bool {
  proved require buffer.block_size == shape.block_size and blocks.all_distinct(block => block)
  proved require at / shape.block_size < blocks.size
  proved require at % shape.block_size + bytes.size <= shape.block_size
  claim result == (old buffer).has(blocks[at / shape.block_size])
  claim if result {
    has_stored(shape, buffer, old buffer, blocks, at, bytes)
  } else {
    identical(buffer, old buffer)
  }

  place = shape.split(at)
  edit page = buffer.get(blocks[place.block]) else return false
  page[place.at..place.at + bytes.size].copy_from(bytes)
  true
}

// Whether a file's blocks now have these bytes at this position, and nothing else has changed.
pub spec fn has_stored(
  shape: Layout,
  buffer: Buffer,
  before: Buffer,
  blocks: [u32],
  at: Int,
  bytes: [u8],
) -> Bool {
  buffer.holds_the_same_as(before)
    and (every block: u32 { blocks.has(block) or is_unchanged(buffer, before, block) })
    and every i in 0..blocks.size * shape.block_size {
      byte_of(shape, buffer.image(), blocks, i)
        == if at <= i < at + bytes.size {
          bytes[i - at]
        } else {
          byte_of(shape, before.image(), blocks, i)
        }
    }
}

// Puts a file's newest data block in its chain of pointers, and in the bitmap.
fn record_growth(shape: Layout, edit buffer: Buffer, slot: Slot, inode: Inode) {
  proved require can_store_entry(shape, buffer, slot) and can_record_growth(shape, buffer, inode)
  claim buffer.holds_the_same_as(old buffer)
    and changes_record(shape, buffer, old buffer, slot, inode)

  claim entry_of(shape, (old buffer).image(), slot) is some(was)
    and entry_of(shape, buffer.image(), slot)
      == if inode.data_blocks.size > 1 {
        was
      } else {
        Fields { ..was, first_pointer: inode.pointer_blocks[0] }
      }

  claim links_newest(
    shape,
    buffer.image(),
    (old buffer).image(),
    inode.data_blocks,
    inode.pointer_blocks,
  )

  chain = inode.pointer_blocks
  newest = inode.data_blocks.size - 1
  index = newest % shape.pointers_per_block()
  link = chain.size - 1
  mark(shape, edit buffer, inode.data_blocks[newest], is_free: false)
  if index == 0 {
    mark(shape, edit buffer, chain[link], is_free: false)
    if link > 0 {
      store_pointer(edit buffer, chain[link - 1], layout.next_pointer_at, chain[link])
    } else {
      store_first_pointer(shape, edit buffer, slot, chain[link])
    }
  }

  prove every other, block in chain {
    (index == 0 and other == link - 1) or is_unchanged(buffer, old buffer, block)
  }

  spec linked = buffer
  prove every word in 0..shape.block_size {
    index > 0
      or link == 0
      or word_of(linked.image(), chain[link - 1], word)
        == if word == 0 {
          chain[link]
        } else {
          word_of((old buffer).image(), chain[link - 1], word)
        }
  }

  store_pointer(edit buffer, chain[link], layout.data_pointer_at(index), inode.data_blocks[newest])
}

spec fn can_record_growth(shape: Layout, buffer: Buffer, inode: Inode) -> Bool {
  chain = inode.pointer_blocks
  data_block = inode.data_blocks.last() else return false
  pointer_block = chain.last() else return false
  if chain.size != shape.pointer_blocks_for(inode.data_blocks.size) { return false }
  if not chain.all_distinct(block => block) or chain.any(block => block < shape.data_start) {
    return false
  }

  if not can_mark(shape, buffer, data_block) or not buffer.has(pointer_block) { return false }
  if (inode.data_blocks.size - 1) % shape.pointers_per_block() > 0 { return true }
  can_mark(shape, buffer, pointer_block) and (chain.size == 1 or buffer.has(chain[chain.size - 2]))
}

fn store_pointer(edit buffer: Buffer, block: u32, at: Size, pointer: u32) {
  proved require buffer.has(block) and at + 4 <= buffer.block_size and at % 4 == 0
  claim buffer.holds_the_same_as(old buffer)
  claim changes_only(buffer, old buffer, block)
  claim every index in 0..buffer.block_size {
    word_of(buffer.image(), block, index)
      == if index * 4 == at { pointer } else { word_of((old buffer).image(), block, index) }
  }

  edit page = buffer.get(block) else never
  page.store_le32(at, pointer)
}

fn store_first_pointer(shape: Layout, edit buffer: Buffer, slot: Slot, pointer: u32) {
  proved require can_store_entry(shape, buffer, slot)
  claim buffer.holds_the_same_as(old buffer)
  claim changes_entry(shape, buffer, old buffer, slot)
  claim entry_of(shape, (old buffer).image(), slot) is some(was)
    and entry_of(shape, buffer.image(), slot) == Fields { ..was, first_pointer: pointer }

  entry = shape.entry_place(slot)
  edit page = buffer.get(entry.block) else never
  layout.store_first_pointer(edit page, entry.at, pointer)
  proof other_entries_are_kept(shape, buffer, old buffer, slot)
}

pub fn mark(shape: Layout, edit buffer: Buffer, block: u32, is_free: Bool) {
  proved require buffer.block_size == shape.block_size and can_mark(shape, buffer, block)
  claim buffer.holds_the_same_as(old buffer)
  claim changes_only(buffer, old buffer, shape.bit_place(block).block)

  place = shape.bit_place(block)
  edit page = buffer.get(place.block) else never
  layout.set_free(edit page[place.at], block, is_free)
}

pub spec fn can_mark(shape: Layout, buffer: Buffer, block: u32) -> Bool {
  block < shape.block_count and buffer.has(shape.bit_place(block).block)
}

// Gives a file a larger size, and any block that it needs for that.
fn extend(
  shape: Layout,
  edit buffer: Buffer,
  edit space: Space,
  edit inode: Inode,
  slot: Slot,
  size: Size,
) {
  spec was = old inode
  spec grows = was.outgrows(shape, size)
  proved require inode.fits(shape)
    and not inode.is_log()
    and inode.is_placed(slot, space.used)
    and can_store_entry(shape, buffer, slot)
  proved require space.start == shape.data_start
    and inode.size < size <= inode.size + shape.block_size
  proved require not grows or can_grow(shape, buffer, space, inode)
  claim inode.name == was.name and inode.generation == was.generation and inode.size == size
  claim inode.fits(shape) and inode.is_placed(slot, space.used)
  claim inode.data_blocks == was.data_blocks + if grows { [(old space).next()] } else { [] }
  claim inode.pointer_blocks
    == was.pointer_blocks
      + if grows and was.has_full_chain(shape) { [(old space).next_but_one()] } else { [] }
  claim space.free_count == old space.free_count - if grows { was.growth(shape) } else { 0 }
  claim every block, use in old space.used { space.used.get(block) == use }
  claim buffer.holds_the_same_as(old buffer)
    and changes_record(shape, buffer, old buffer, slot, inode)
  claim if is_recorded(shape, (old buffer).image(), slot, was) {
    is_recorded(shape, buffer.image(), slot, inode)
  }

  proof step_grows_by_one(shape, inode, size)
  if inode.outgrows(shape, size) {
    inode.grow(shape, slot, edit space)
    record_growth(shape, edit buffer, slot, inode)
    proof if is_recorded(shape, (old buffer).image(), slot, was) {
      chain_grows(shape, buffer.image(), (old buffer).image(), inode, was)
    }
  }

  spec grown = buffer
  inode.size = size
  store_size(shape, edit buffer, slot, size)
  proof if is_recorded(shape, (old buffer).image(), slot, was) {
    same_blocks_same_chain(
      shape,
      buffer.image(),
      grown.image(),
      inode.data_blocks,
      inode.pointer_blocks,
    )
  }
}

// Whether there's space for a file's next block, and the buffer holds all that adding it touches.
spec fn can_grow(shape: Layout, buffer: Buffer, space: Space, inode: Inode) -> Bool {
  if inode.growth(shape) > space.free_count { return false }
  if inode.pointer_blocks.last() is some(block) and not buffer.has(block) { return false }
  can_mark(shape, buffer, space.next())
    and (not inode.has_full_chain(shape)
      or (buffer.has(space.next_but_one()) and can_mark(shape, buffer, space.next_but_one())))
}

// Whether nothing has changed but the bitmap, and one file's entry and pointer blocks.
pub spec fn changes_record(
  shape: Layout,
  buffer: Buffer,
  before: Buffer,
  slot: Slot,
  inode: Inode,
) -> Bool {
  keeps_other_entries(shape, buffer, before, slot) and every block: u32 {
    0 < block < shape.data_start
      or inode.pointer_blocks.has(block)
      or is_unchanged(buffer, before, block)
  }
}

pub proof fn data_keeps_records(
  shape: Layout,
  buffer: Buffer,
  before: Buffer,
  space: Space,
  slot: Slot,
  inode: Inode,
) {
  require inode.is_placed(slot, space.used) and space.start == shape.data_start
  require every block: u32 {
    inode.data_blocks.has(block) or is_unchanged(buffer, before, block)
  }

  claim every other: Slot {
    entry_of(shape, buffer.image(), other) == entry_of(shape, before.image(), other)
  }

  claim if is_recorded(shape, before.image(), slot, inode) {
    is_recorded(shape, buffer.image(), slot, inode)
  }

  prove every block in 0..shape.data_start { is_unchanged(buffer, before, block) }
  prove every block in inode.pointer_blocks { is_unchanged(buffer, before, block) }

  if is_recorded(shape, before.image(), slot, inode) {
    record_is_kept(shape, buffer.image(), before.image(), slot, inode)
  }
}

pub proof fn same_blocks_same_bytes(shape: Layout, image: Image, before: Image, blocks: [u32]) {
  require every block in blocks { image.get(block) == before.get(block) }
  claim every i in 0..blocks.size * shape.block_size {
    byte_of(shape, image, blocks, i) == byte_of(shape, before, blocks, i)
  }
}

// Makes one step of a write, which is no longer than a block.
pub fn make_step(
  shape: Layout,
  edit buffer: Buffer,
  edit space: Space,
  edit inode: Inode,
  slot: Slot,
  at: Size,
  bytes: [u8],
) {
  spec was = old inode
  spec grows = was.outgrows(shape, at + bytes.size)
  proved require can_make_step(shape, buffer, space, inode, slot, at, bytes.size)
  claim inode.name == was.name and inode.generation == was.generation
  claim inode.size == max(was.size, at + bytes.size)
    and inode.fits(shape)
    and inode.is_placed(slot, space.used)
  claim space.free_count + inode.data_blocks.size + inode.pointer_blocks.size
    == old space.free_count + was.data_blocks.size + was.pointer_blocks.size
  claim every block, use in old space.used { space.used.get(block) == use }
  claim if grows { space.used.get((old space).next())?.slot == slot }
  claim if grows and was.has_full_chain(shape) {
    space.used.get((old space).next_but_one())?.slot == slot
  }

  claim buffer.holds_the_same_as(old buffer)
    and changes_file(shape, buffer, old buffer, slot, inode)
  claim if is_recorded(shape, (old buffer).image(), slot, was) {
    is_recorded(shape, buffer.image(), slot, inode)
  }

  claim every i in 0..inode.size {
    byte_of(shape, buffer.image(), inode.data_blocks, i)
      == if at <= i < at + bytes.size {
        bytes[i - at]
      } else {
        byte_of(shape, (old buffer).image(), was.data_blocks, i)
      }
  }

  end = at + bytes.size
  proof step_grows_by_one(shape, inode, end)
  proof step_spans_two(shape, at, bytes.size, inode.data_blocks.size)
  if end > inode.size {
    extend(shape, edit buffer, edit space, edit inode, slot, end)
  }

  spec extended = buffer
  proof same_blocks_same_bytes(shape, extended.image(), (old buffer).image(), inode.data_blocks)

  store_data(shape, edit buffer, inode.data_blocks, at, bytes)
  proof data_keeps_records(shape, buffer, extended, space, slot, inode)
}

// Whether a step is inside a file or at its end, and the buffer holds all that it touches.
pub spec fn can_make_step(
  shape: Layout,
  buffer: Buffer,
  space: Space,
  inode: Inode,
  slot: Slot,
  at: Size,
  count: Size,
) -> Bool {
  if not (at <= inode.size and 0 < count <= shape.block_size and at + count < 1 << 56) {
    return false
  }

  inode.fits(shape)
    and not inode.is_log()
    and inode.is_placed(slot, space.used)
    and space.start == shape.data_start
    and buffer.block_size == shape.block_size
    and (at + count <= inode.size or can_store_entry(shape, buffer, slot))
    and (not inode.outgrows(shape, at + count)
      or (can_grow(shape, buffer, space, inode) and buffer.has(space.next())))
    and every index in at / shape.block_size..(at + count - 1) / shape.block_size + 1 {
      index >= inode.data_blocks.size or buffer.has(inode.data_blocks[index])
    }
}

// Whether nothing has changed but the bitmap, and one file's entry and blocks.
pub spec fn changes_file(
  shape: Layout,
  buffer: Buffer,
  before: Buffer,
  slot: Slot,
  inode: Inode,
) -> Bool {
  buffer.is_device_sound == before.is_device_sound
    and keeps_other_entries(shape, buffer, before, slot)
    and every block: u32 {
      0 < block < shape.data_start
        or inode.pointer_blocks.has(block)
        or inode.data_blocks.has(block)
        or is_unchanged(buffer, before, block)
    }
}
