// Where everything is on the device. All numbers are little-endian.
//
// - Block 0 is the superblock, which is only written by a format.
// - The bitmap follows, with a bit for each block of the device. It's set if the block is free.
// - Then comes the directory, with an entry of 128 bytes for each file that the volume can have.
// - The rest are data and pointer blocks. A file's entry names its first pointer block, and each of
//   those holds the number of the next one, and then the numbers of data blocks.
//
// A file's size says how many of its pointers are in use. Any others mean nothing.
//
// A log is a file whose entry has a limit, and that says how many data blocks it has. They form a
// ring: the byte after the last block's is in the first.

must only panic explicitly

import crc
import ../device { Geometry }
import ./ranking { Slot }

pub const max_name_size = 100

const magic = "FLUSHFS1"
pub const entry_size = 128
const pointer_size = 4

// Where each field is in a directory entry.
const size_at = 0
const generation_at = 8
const first_pointer_at = 16
const name_size_at = 20
const limit_at = 21
const name_at = entry_size - max_name_size

type BlockSize = Int where 256 <= it <= 1 << 20

// A log's limit has 7 bytes of its entry. They're 0 in an ordinary file's.
pub type Limit = Int where 0 <= it < 1 << 56

// A position on the device: a block, and a byte in it.
pub data Place { block: Size, at: Size }

pub type Layout {
  pub readonly block_size: BlockSize,
  // This is the base 2 logarithm of the block size, since a shift is much faster than a division.
  block_bits: Int,
  pub readonly block_count: Size,
  pub readonly max_files: Size,
  pub readonly directory_start: Size,
  pub readonly data_start: Size,
}
  claim 8 <= @block_bits <= 20 and @block_size == 1 << @block_bits
  claim @block_count <= 0xffff_ffff and @max_files <= 0xffff_ffff
  // The bitmap and the directory are large enough, and they end before the device does.
  claim bitmap_start < @directory_start <= @data_start <= @block_count
  claim (@directory_start - bitmap_start) * @block_size * 8 >= @block_count
  claim (@data_start - @directory_start) * @block_size >= @max_files * entry_size

pub const bitmap_start = 1

pub fn is_supported(geometry: Geometry) -> Bool {
  BlockSize.of(geometry.block_size) is not none
    and geometry.block_size.is_power_of_two()
    and 1 <= geometry.block_count <= 0xffff_ffff
}

// Returns none if that many files would leave no room for one data block and its pointer block.
pub fn Layout.of(geometry: Geometry, max_files: u32) -> Layout? {
  require is_supported(geometry)

  Geometry { block_size, block_count } = geometry
  directory_start = bitmap_start + block_count.ceil_div(block_size * 8)
  data_start = directory_start + (Int(max_files) * entry_size).ceil_div(block_size)
  if data_start + 2 > block_count { return none }

  block_bits = block_size.trailing_zeros()
  Layout { block_size, block_bits, block_count, max_files, directory_start, data_start }
}

pub fn Layout.geometry(self) -> Geometry {
  Geometry { block_size: @block_size, block_count: @block_count }
}

// Splits a position in a run of blocks, such as a file, into a block of that run and a byte in it.
pub fn Layout.split(self, position: Size) -> Place {
  claim result.block == position / @block_size and result.at == position % @block_size
  claim result.block * @block_size + result.at == position and result.at < @block_size

  Place { block: position >> @block_bits, at: position & (@block_size - 1) }
}

pub fn Layout.entry_place(self, slot: Slot) -> Place {
  require slot < @max_files
  claim @directory_start <= result.block < @data_start
  claim result.at % entry_size == 0 and result.at + entry_size <= @block_size
  claim (result.block - @directory_start) * @block_size + result.at == slot * entry_size

  @split(@directory_start * @block_size + slot * entry_size)
}

// The byte of the bitmap that has a block's bit.
pub fn Layout.bit_place(self, block: Size) -> Place {
  require block < @block_count
  claim bitmap_start <= result.block < @directory_start and result.at < @block_size

  @split(bitmap_start * @block_size + block / 8)
}

pub fn set_free(edit byte: u8, block: Size, is_free: Bool) {
  bit = u8(1) << (block % 8)
  byte = if is_free { byte | bit } else { byte & ~bit }
}

pub fn Layout.pointers_per_block(self) -> Int {
  claim result > 1 and (result + 1) * pointer_size == @block_size

  @block_size / pointer_size - 1
}

// Where a pointer block has the number of the next one, and of each data block.
pub const next_pointer_at = 0

pub fn data_pointer_at(index: Size) -> Int { (index + 1) * pointer_size }

pub fn Layout.pointer_block(self, next: u32, data_blocks: [u32]) -> List<u8> {
  require data_blocks.size <= @pointers_per_block()
  claim result.size == @block_size and result.le32(next_pointer_at) == next
  claim every index, block in data_blocks { result.le32((index + 1) * pointer_size) == block }

  var bytes = List.filled(@block_size, u8(0))
  bytes.store_le32(next_pointer_at, next)
  for index, block in data_blocks { bytes.store_le32(data_pointer_at(index), block) }
  bytes
}

// How many data and pointer blocks a file of this size has.
pub fn Layout.blocks_for(self, size: Size) -> Int {
  claim result == @data_blocks_for(size) + @pointer_blocks_for(@data_blocks_for(size))

  @with_pointer_blocks(size.ceil_div(@block_size))
}

pub fn Layout.with_pointer_blocks(self, data_blocks: Size) -> Int {
  claim result == data_blocks + @pointer_blocks_for(data_blocks)

  data_blocks + data_blocks.ceil_div(@pointers_per_block())
}

// How many data blocks a log has. Appends go to the spare ones, and so leave alone the bytes that
// its entry on the device still gives. The more there are, the less often that has to be saved.
pub fn Layout.ring_blocks(self, limit: Size) -> Size {
  claim result * @block_size >= limit + 3 * @block_size and result * @block_size <= 1 << 57

  kept = (limit + @block_size - 1) >> @block_bits
  kept + kept / 8 + 3
}

// How far into a log's ring the byte with this position is.
pub fn Layout.ring_offset(self, limit: Size, at: Size) -> Size {
  claim result == wrapped(at, @ring_blocks(limit) * @block_size)

  at % (@ring_blocks(limit) * @block_size)
}

// The size that a log needs to have on the device before it grows to `end`. With less, the device
// would still give bytes from the block that this reuses.
pub fn Layout.least_saved_size(self, limit: Size, end: Size) -> Size {
  require end > 0

  reused = @split(end - 1).block - @ring_blocks(limit)
  if reused < 0 { 0 } else { (reused + 1) * @block_size + limit }
}

pub spec fn wrapped(at: Int, length: Int) -> Int {
  opaque

  claim if at >= 0 and length > 0 { 0 <= result < length }

  if length > 0 { at % length } else { 0 }
}

pub spec fn Layout.data_blocks_for(self, size: Int) -> Int { pieces(size, @block_size) }

pub spec fn Layout.pointer_blocks_for(self, data_blocks: Int) -> Int {
  pieces(data_blocks, @pointers_per_block())
}

// How many pieces of this length it takes to hold so many items.
pub spec fn pieces(items: Int, length: Int) -> Int {
  opaque

  claim if items >= 0 and length > 0 {
    0 <= result <= items and (result - 1) * length < items <= result * length
  }

  if length > 0 { (items + length - 1) / length } else { 0 }
}

pub fn Layout.superblock(self) -> List<u8> {
  var bytes = copy magic.bytes
  for field in [@block_size, @block_count, @max_files] { bytes.put_le32(u32(field)) }
  bytes.put_le32(crc.crc32(0, bytes))
  bytes.grow_to(@block_size, 0)
  bytes
}

// Returns none unless this is the superblock of a volume that fits the device.
pub fn Layout.from_superblock(bytes: [u8], device: Geometry) -> Layout? {
  geometry = Geometry { ..device, block_count: try bytes.le32(magic.size + 4) }
  if not is_supported(geometry) or geometry.block_count > device.block_count { return none }
  layout = try Layout.of(geometry, try bytes.le32(magic.size + 8))
  if layout.superblock() == bytes { layout } else { none }
}

pub proof fn superblock_reads_back(geometry: Geometry, max_files: u32) {
  require is_supported(geometry)
  claim if Layout.of(geometry, max_files) is some(layout) {
    Layout.from_superblock(layout.superblock(), geometry) == layout
  }
}

// A slot is vacant if its name is empty. Its generation counts the files that were removed from it.
pub data Entry {
  name: Text = "",
  generation: u64 = 0,
  size: Size = 0,
  first_pointer: u32 = 0,
  limit: Limit = 0,
}

pub fn Entry.data_blocks(self, shape: Layout) -> Size {
  claim result == if @limit > 0 { shape.ring_blocks(@limit) } else { shape.data_blocks_for(@size) }

  if @limit > 0 { shape.ring_blocks(@limit) } else { @size.ceil_div(shape.block_size) }
}

// What an entry's bytes say, whether or not they make sense.
pub spec data Fields { name: List<u8>?, generation: u64, size: Int, first_pointer: u32, limit: Int }

pub spec fn fields_at(block: [u8], at: Int) -> Fields? {
  opaque

  claim (result is not none) == (0 <= at <= block.size - entry_size)

  if not 0 <= at <= block.size - entry_size { return none }
  name_size = block[at + name_size_at]
  Fields {
    name: if name_size <= max_name_size {
      block[at + name_at..at + name_at + name_size]
    } else {
      none
    },
    generation: block[at..at + entry_size].load_le64(generation_at),
    size: block[at..at + entry_size].load_le64(size_at),
    first_pointer: block[at..at + entry_size].load_le32(first_pointer_at),
    limit: load_limit(block[at..at + entry_size]),
  }
}

pub spec fn Entry.fields(self) -> Fields {
  Fields {
    name: @name.bytes,
    generation: @generation,
    size: @size,
    first_pointer: @first_pointer,
    limit: @limit,
  }
}

// Whether a block is the same outside the entry that starts at `at`.
pub spec fn keeps_neighbors(block: [u8], before: [u8], at: Int) -> Bool {
  block.size == before.size
    and every i in 0..block.size { at <= i < at + entry_size or block[i] == before[i] }
}

// Whether byte `i` of a block is part of the size in the entry that starts at `at`.
pub spec fn is_in_size(at: Int, i: Int) -> Bool { at + size_at <= i < at + size_at + 8 }

// Returns none if the entry is damaged.
pub fn Entry.load(block: [u8], at: Size) -> Entry? {
  claim if result is some(entry) { fields_at(block, at) == entry.fields() }
  claim every entry: Entry { fields_at(block, at) != entry.fields() or result == entry }

  bytes = try block.slice(at, at + entry_size)
  name = try bytes.slice(name_at, name_at + bytes[name_size_at])
  Entry {
    name: try name.utf8(),
    generation: bytes.load_le64(generation_at),
    size: try Size.of(try bytes.le_i64(size_at)),
    first_pointer: bytes.load_le32(first_pointer_at),
    limit: load_limit(bytes),
  }
}

// A limit is loaded and stored as the top 7 bytes of a word, whose lowest is the name's size.
fn load_limit(entry: [u8]) -> Limit {
  require entry.size == entry_size

  Int(entry.load_le64(limit_at - 1) / 256)
}

pub fn Entry.store(self, edit block: [u8], at: Size) {
  require @name.size <= max_name_size, at + entry_size <= block.size
  claim fields_at(block, at) == @fields() and keeps_neighbors(block, old block, at)

  block[at..at + entry_size].fill(0)
  store_size(edit block, at, @size)
  store_first_pointer(edit block, at, @first_pointer)
  block.store_le64(at + generation_at, @generation)
  block.store_le64(at + limit_at - 1, u64(@limit) * 256)
  block[at + name_size_at] = u8(@name.size)
  block[at + name_at..at + name_at + @name.size].copy_from(@name)
}

pub fn load_size(block: [u8], at: Size) -> u64 {
  require at + entry_size <= block.size
  claim result == size_in(block, at)

  block.load_le64(at + size_at)
}

pub spec fn size_in(block: [u8], at: Int) -> Int {
  opaque

  if 0 <= at <= block.size - entry_size { block.load_le64(at + size_at) } else { 0 }
}

// These change one field of the entry that starts at `at`.
pub fn store_size(edit block: [u8], at: Size, size: Size) {
  require at + entry_size <= block.size
  claim fields_at(old block, at) is some(was) and fields_at(block, at) == Fields { ..was, size }
  claim keeps_neighbors(block, old block, at)

  block.store_le64(at + size_at, u64(size))
}

pub fn lower_size(edit block: [u8], at: Size, most: u64) {
  require at + entry_size <= block.size
  claim size_in(block, at) == min(size_in(old block, at), most)
  claim every other: Size {
    at - entry_size < other < at + entry_size or size_in(block, other) == size_in(old block, other)
  }

  claim every i in 0..block.size { is_in_size(at, i) or block[i] == (old block)[i] }

  block.store_le64(at + size_at, min(load_size(block, at), most))
}

pub fn store_first_pointer(edit block: [u8], at: Size, pointer_block: u32) {
  require at + entry_size <= block.size
  claim fields_at(old block, at) is some(was)
    and fields_at(block, at) == Fields { ..was, first_pointer: pointer_block }
  claim keeps_neighbors(block, old block, at)

  block.store_le32(at + first_pointer_at, pointer_block)
}

pub fn has_name(block: [u8], at: Size, name: Str) -> Bool {
  require at + entry_size <= block.size

  block[at + name_size_at] == name.size and block[at + name_at..at + entry_size].starts_with(name)
}

// The names of the files in a directory block.
pub fn names_in(block: [u8]) -> List<Text> {
  var names = block.chunks(entry_size).filter_map(entry => Entry.load(entry, 0)?.name)
  names.retain(name => not name.is_empty())
  names
}

// Brings the renames and removals in a directory block up to date with a later copy of it. Those
// refer to no other block, so they can be saved at any time, unlike a new size or a new file.
pub fn copy_names(edit block: [u8], latest: [u8]) {
  require block.size == latest.size

  for index in 0..block.size / entry_size {
    at = index * entry_size
    copy_name(edit block[at..at + entry_size], latest[at..at + entry_size])
  }
}

fn copy_name(edit entry: [u8], latest: [u8]) {
  require entry.size == entry_size, latest.size == entry_size

  if entry[name_size_at] == 0 { return }
  if latest[name_size_at] == 0 { return entry.copy_from(latest) }
  entry[name_size_at] = latest[name_size_at]
  entry[name_at..].copy_from(latest[name_at..])
}

pub proof fn step_spans_two(shape: Layout, at: Int, count: Int, blocks: Int) {
  require at >= 0, 0 < count <= shape.block_size

  spec first = at / shape.block_size
  spec last = (at + count - 1) / shape.block_size
  claim last == first + Int(at % shape.block_size + count > shape.block_size)
  claim (last >= blocks) == (at + count > blocks * shape.block_size)
}

pub proof fn more_bytes_take_more_blocks(shape: Layout, less: Size, more: Size) {
  require less <= more
  claim shape.blocks_for(less) <= shape.blocks_for(more)
}

pub proof fn piece_is_in_one_block(shape: Layout, at: Int, count: Int) {
  spec size = shape.block_size

  require at >= 0 and at % size + count <= size

  claim every i in at..at + count { i / size == at / size and i % size == at % size + i - at }
}

// Two positions that are within a lap of each other are as far apart in the ring, give or take a
// lap.
pub proof fn wraps_once(at: Int, other: Int, length: Int) {
  require at >= 0, other >= 0, -length < other - at < length

  spec moved = wrapped(at, length) + other - at
  claim wrapped(other, length)
    == if moved < 0 { moved + length } else if moved < length { moved } else { moved - length }
}
