// The blocks that are waiting to be written, and the price of writing them.
//
// Every change to a file is made to a block that's held here, so an emergency flush needs
// nothing else. It reads nothing and allocates no block. Each is held once, under its number,
// however many changes share it.

part directory

import ../device { Device, Fault, Geometry }
import ../energy { Costs, Microjoules, exact_price }
import ./layout {
  Place, copy_names, entry_size, has_name, is_in_size, load_size, lower_size, names_in, size_in,
}
import ./lingering { LingeringNames }

// These are in the order of an emergency flush. A directory entry only reaches the device after all
// that it refers to, and bitmaps come last because a mount can rebuild them.
pub type Kind = data | pointer | directory | bitmap

// A directory page also keeps the bytes that the device was last known to have. They have each
// file's size there, which a flush may need and can't read.
//
// For a data block, `start` is where its data begins in its file. For a pointer block, it's where
// the data that it names begins.
pub data Page { kind: Kind, start: Size, bytes: List<u8>, loaded: List<u8>? }

fn Page.new(kind: Kind, start: Size, take bytes: List<u8>) -> Page {
  loaded: List<u8>? = if kind is :directory { copy bytes } else { none }
  Page { kind, start, bytes, loaded }
}

// The bytes of some of a device's blocks, for proofs.
pub type Image = SpecMap<Size, List<u8>>

pub type Buffer {
  pub readonly block_size: Size,
  pub readonly block_count: Size,
  pub readonly costs: Costs,
  pub readonly reserve: Microjoules,
  pub readonly pages: Map<Size, Page> = Map(),
  pub readonly lingering: LingeringNames = LingeringNames.new(),
  // The memory of pages that were saved, for the next ones to use.
  spare: List<List<u8>> = [],
  // What each block had when it was last written, or when the mount read it. A block that's held
  // may have been torn since.
  pub readonly on_device: ProofOnly<Image>,
  // Whether every read of those blocks has given the same bytes back. All that's proved about a
  // file's bytes depends on this.
  pub readonly is_device_sound: ProofOnly<Bool> = proof_only(true),
}
  claim exact_price(@costs, @pages.size) <= @reserve
  claim every _, page in @pages { page.bytes.size == @block_size }
  claim every _, page in @pages { (page.loaded?.size else @block_size) == @block_size }
  claim every block, _ in @pages { 0 < block < @block_count }
  claim every bytes in @spare { bytes.size == @block_size }
  // The device is only asked for whole blocks that it has, and never for the superblock.
  claim every pub method except [get] {
    before Device.write(block, bytes) {
      0 < block < old @block_count and bytes.size == old @block_size
    }
  }
  // A block is only taken to be on the device once a write of it has returned.
  claim every pub method except [get] {
    every block, bytes in @on_device {
      (old @on_device).get(block) == bytes or Device.write(block, bytes) returned _
    }
  }
  claim every pub method except [get, load] { @is_device_sound == old @is_device_sound }
  claim every pub method except [get, add_blank, discard, load, write_through] { @keeps(old self) }

// What the device would have if the buffer were flushed now.
pub spec fn Buffer.image(self) -> Image {
  opaque

  claim every block: Size {
    result.get(block)
      == if @pages.get(block) is some(page) { page.bytes } else { @on_device.get(block) }
  }

  var image = @on_device
  for block, page in @pages { image = image.with_entry(block, page.bytes) }
  image
}

// Whether no block has been lost or changed, unless the device has given a wrong one back.
pub spec fn Buffer.keeps(self, before: Buffer) -> Bool {
  (before.is_device_sound or not @is_device_sound)
    and every block: Size { @keeps_block(before, block) }
}

pub spec fn Buffer.keeps_all_but(self, before: Buffer, lost: [u32]) -> Bool {
  (before.is_device_sound or not @is_device_sound) and every block: Size {
    @keeps_block(before, block) or any other in lost { other == block }
  }
}

pub spec fn Buffer.keeps_block(self, before: Buffer, block: Size) -> Bool {
  not @is_device_sound
    or not before.image().has(block)
    or @image().get(block) == before.image().get(block)
}

pub fn Buffer.new(
  geometry: Geometry,
  costs: Costs,
  reserve: Microjoules,
  on_device: ProofOnly<Image> = no_blocks(),
) -> Buffer {
  Geometry { block_size, block_count } = geometry
  Buffer { block_size, block_count, costs, reserve, on_device }
}

// Makes one for a device that may be damaged, so that no proof relies on what it holds.
pub fn Buffer.for_damaged(geometry: Geometry, costs: Costs) -> Buffer {
  Buffer { ..Buffer.new(geometry, costs, 0), is_device_sound: proof_only(false) }
}

fn no_blocks() -> ProofOnly<Image> { proof_only(Image()) }

pub fn Buffer.size(self) -> Size { @pages.size }

pub fn Buffer.count(self, kind: Kind) -> Int { @pages.count((_, page) => page.kind == kind) }

pub fn Buffer.has(self, block: Size) -> Bool { @pages.has(block) }

pub fn Buffer.price(self) -> Microjoules {
  claim result == exact_price(@costs, @size()) and result <= @reserve

  @costs.price(@pages.size)
}

// How many blocks the reserve can pay for.
pub fn Buffer.capacity(self) -> Int { @costs.blocks_within(@reserve) }

pub fn Buffer.room(self) -> Int { @capacity() - @pages.size }

pub fn Buffer.set_reserve(edit self, reserve: Microjoules) {
  require @size() <= @costs.blocks_within(reserve)

  @reserve = reserve
}

// The bytes of a block, to read or to change, if it's held.
pub fn Buffer.get(self, block: Size) -> edit [u8]? { (try @pages.get(block)).bytes[..] }

// Starts holding a block, as it is on the device. It may be paid for by discarding another, which
// only happens once the read has succeeded.
pub fn Buffer.load(edit self, block: Size, kind: Kind, start: Size = 0, replaced: Size? = none)
    fails Fault {
  require not @has(block), if replaced is some(other) { @has(other) } else { @room() > 0 }
  proved require 0 < block < @block_count
  claim before Device.read(from, into) { from == block and into.size == old @block_size }
  claim @size() == old @size() + Int(succeeds and replaced is none) and @has(block) == succeeds
  claim @is_device_sound == (old @is_device_sound and reads_agree_with(@on_device))
  claim if fails { device_has_failed() }
  claim if fails or replaced is none { @keeps(old self) and @holds_the_rest_of(old self, block) }
  claim every other: Size {
    if succeeds and other == replaced {
      not @has(other)
    } else {
      @keeps_block(old self, other)
        and (other == block or identical(@pages.get(other), (old @pages).get(other)))
    }
  }

  var bytes = @spare.pop() else { List.filled(@block_size, u8(0)) }
  Device.read(block, edit bytes)
  if replaced is some(other) { @discard(other) }
  @is_device_sound = proof_only(@is_device_sound and agrees(@on_device, block, bytes))
  @pages[block] = Page.new(kind, start, bytes)
}

// Starts holding a block of zeros, for one whose contents on the device don't matter.
pub fn Buffer.add_blank(edit self, block: Size, kind: Kind, start: Size = 0) {
  require not @has(block), @room() > 0
  proved require 0 < block < @block_count
  claim @size() == old @size() + 1
  claim @has(block) and @holds_the_rest_of(old self, block)

  var bytes = @spare.pop() else { List.filled(@block_size, u8(0)) }
  bytes.fill(0)
  @pages[block] = Page.new(kind, start, bytes)
}

// Stops holding a block without writing it.
pub fn Buffer.discard(edit self, block: Size) {
  require @has(block)
  claim @size() == old @size() - 1
  claim not @has(block) and @holds_the_rest_of(old self, block)
  claim identical(@on_device, (old @on_device).without(block))

  @on_device = proof_only(@on_device.without(block))
  if @pages.swap_remove(block) is some(page) { @spare.push(page.bytes) }
}

// Writes a block and stops holding it. If the write fails, the block stays, and is still paid for,
// so that the emergency flush mends what a cut has torn.
pub fn Buffer.save(edit self, block: Size) fails Fault {
  require @has(block)
  claim @size() == old @size() - if succeeds { 1 } else { 0 }
  claim @holds_the_rest_of(old self, block)
  claim if succeeds {
    Device.write(block, (old @pages)[block].bytes) returned _ and not @has(block)
  } else {
    @is_as_before(old self)
  }

  claim if succeeds and (old @pages)[block].kind is :directory {
    @lingering.has_cleared(old @lingering, block)
  }

  if @pages[block].kind is :directory {
    write_directory(block, @pages[block].bytes, edit @lingering)
  } else {
    Device.write(block, @pages[block].bytes)
  }

  written: ProofOnly<Image> = proof_only(@on_device.with_entry(block, @pages[block].bytes))
  @discard(block)
  @on_device = written
}

// Whether nothing has changed, apart from the names that the device may have.
pub spec fn Buffer.is_as_before(self, before: Buffer) -> Bool {
  identical(self, Buffer { ..before, lingering: @lingering })
}

// Writes a block without holding it. A cut may leave it torn, so no file can have it yet.
pub fn Buffer.write_through(edit self, block: Size, bytes: [u8]) fails Fault {
  proved require not @has(block) and 0 < block < @block_count and bytes.size == @block_size
  claim if succeeds { @image().get(block) == bytes } else { device_has_failed() }
  claim every other: Size {
    other == block or @image().get(other) == (old self).image().get(other)
  }

  @on_device = proof_only(@on_device.without(block))
  Device.write(block, bytes)
  @on_device = proof_only(@on_device.with_entry(block, bytes))
}

// Tries each block once, on the capacitor's energy, and goes on holding those that it can't save.
//
// `entries` has the directory entry that depends on each data or pointer block. If that block
// fails, its entry is written with a smaller size, so that the file doesn't grow over it.
pub fn Buffer.emergency_flush(edit self, entries: Map<Size, Place>) fails Fault {
  proved require every _, entry in entries { @can_have_entry(entry.at) }
  claim energy_drawn(old @costs) <= exact_price(old @costs, old @size())
  claim Device.read never called
  claim before Device.write(_, _) { Device.switch_to_capacitor returned _ }

  // The price is for one write of each block, however many changes share it.
  claim if succeeds {
    energy_drawn(old @costs) == exact_price(old @costs, old @size())
  }

  claim before Device.write(block, _) { not Device.write(block: block) called }

  // With nothing held, it does nothing.
  claim if old @size() == 0 {
    succeeds and Device.switch_to_capacitor never called and Device.write never called
  }

  // Only the device can make it fail.
  claim fails == (Device.switch_to_capacitor failed _ or Device.write failed _)

  // Each block is written, or else the call fails and it's still held, for the next try.
  claim if succeeds { @size() == 0 }
  claim every block, page in old @pages {
    Device.write(block, page.bytes) returned _ or @pages.get(block) == page
  }

  // Only a loss of power stops it early, and that does so at once.
  claim has_stopped() or every block, _ in old @pages { Device.write(block: block) called }
  claim before Device.write(_, _) { Device.write never failed Fault.no_power }

  claim before Device.write(block, bytes) {
    (old @pages).get(block) is some(page) and is_fit_to_flush(bytes, page, block, entries)
  }

  claim before Device.write(block, bytes) { has_safe_sizes(bytes, block, old @pages, entries) }

  if @pages.is_empty() { return }
  blocks = @pages.keys().sorted_by(block => Int(@pages[block].kind))
  var stand_ins = StandIns(), has_failed = false
  spec var ends = SpecMap<Place, Size>()
  Device.switch_to_capacitor()
  for done, block in blocks {
    invariant Device.write.calls.size == done and Device.switch_to_capacitor.calls.size == 1
    invariant has_failed or (@size() == blocks.size - done and stand_ins.is_empty())
    invariant has_failed == (Device.write failed _) and Device.write never failed Fault.no_power
    invariant @keeps(old self)
    invariant every written, bytes in @on_device {
      (old @on_device).get(written) == bytes or Device.write(written, bytes) returned _
    }

    invariant every i in 0..blocks.size { (Device.write(block: blocks[i]) called) == (i < done) }
    invariant every i in done..blocks.size { @pages.get(blocks[i]) == (old @pages)[blocks[i]] }
    invariant every i in 0..done {
      @pages.get(blocks[i]) == (old @pages)[blocks[i]]
        or Device.write(blocks[i], (old @pages)[blocks[i]].bytes) returned _
    }

    invariant every _, bytes in stand_ins { bytes.size == @block_size }
    invariant every held, page in @pages {
      is_fit_to_flush(to_write(page, held, stand_ins), page, held, entries)
    }

    invariant every held, page in @pages { (old @pages).get(held) == page }
    invariant every entry: Place {
      every size: u64 {
        fails_before(size, entry, old @pages, entries)
          == (ends.get(entry) is some(end) and end < size)
      }
    }

    invariant @are_capped_at(ends, stand_ins)

    @flush_block(block, stand_ins) catch :io_error {
      has_failed = true
      if entries.get(block) is some(entry) {
        @cap_size(entry, @pages[block].start, edit stand_ins)
        spec start = @pages[block].start
        spec ends = ends.with_entry(entry, min(start, ends.get(entry) else start))
      }
    }
  }

  if has_failed { fail Fault.io_error }
}

pub spec fn has_stopped() -> Bool {
  Device.switch_to_capacitor failed _ or Device.write failed Fault.no_power
}

// Whether these are a page's bytes, apart from the size in each entry whose block has failed.
pub spec fn is_fit_to_flush(
  bytes: [u8],
  page: Page,
  block: Size,
  entries: Map<Size, Place>,
) -> Bool {
  bytes.size == page.bytes.size and every at in 0..bytes.size {
    page.bytes[at] == bytes[at]
      or (page.loaded is not none and is_in_capped_size(block, at, entries))
  }
}

spec fn is_in_capped_size(block: Size, at: Int, entries: Map<Size, Place>) -> Bool {
  any Device.write(bad, _) failed _ {
    entries.get(bad) is some(entry) and entry.block == block and is_in_size(entry.at, at)
  }
}

// Whether each file in a directory block has its latest size, unless it would then grow over a
// block that has failed. If so it ends where the earliest of those starts, or at its loaded size if
// that's larger.
spec fn has_safe_sizes(
  bytes: [u8],
  block: Size,
  pages: Map<Size, Page>,
  entries: Map<Size, Place>,
) -> Bool {
  if pages.get(block) is some(page) and page.loaded is some(loaded) {
    bytes.size == page.bytes.size and bytes.size == loaded.size and every at: Size {
      at % entry_size != 0 or at + entry_size > bytes.size or every size: u64 {
        (size <= size_in(bytes, at))
          == (size <= size_in(page.bytes, at)
            and (size <= size_in(loaded, at)
              or not fails_before(size, Place { block, at }, pages, entries)))
      }
    }
  }
}

spec fn fails_before(
  size: Int,
  entry: Place,
  pages: Map<Size, Page>,
  entries: Map<Size, Place>,
) -> Bool {
  any Device.write(bad, _) failed _ {
    entries.get(bad) == entry and pages.get(bad) is some(page) and page.start < size
  }
}

// Whether each entry is to be written with its latest size, unless `ends` has a cap for it.
spec fn Buffer.are_capped_at(self, ends: SpecMap<Place, Size>, stand_ins: StandIns) -> Bool {
  every block, page in @pages {
    every at: Size {
      not @can_have_entry(at)
        or size_in(to_write(page, block, stand_ins), at)
          == if page.loaded is some(loaded) and ends.get(Place { block, at }) is some(end) {
            min(size_in(page.bytes, at), max(size_in(loaded, at), end))
          } else {
            size_in(page.bytes, at)
          }
    }
  }
}

// What a flush writes in place of some directory pages. The pages keep the latest sizes, for the
// next try.
type StandIns = Map<Size, List<u8>>

spec fn to_write(page: Page, block: Size, stand_ins: StandIns) -> [u8] {
  stand_ins.get(block) else page.bytes
}

// A stand-in is written even if it has nothing new, since an earlier write may have torn its block.
fn Buffer.flush_block(edit self, block: Size, stand_ins: StandIns) fails Fault {
  proved require @has(block)
  claim @keeps(old self) and @holds_the_rest_of(old self, block)
  claim if fails { @is_as_before(old self) }
  claim stand_ins.has(block) or @size() == old @size() - Int(succeeds)

  if stand_ins.get(block) is some(bytes) and bytes != @pages[block].bytes {
    Device.write(block, bytes)
  } else {
    @save(block)
  }
}

// Keeps the flush from letting a file grow past `end`.
fn Buffer.cap_size(self, entry: Place, end: Size, edit stand_ins: StandIns) {
  proved require @can_have_entry(entry.at)
  proved require every _, bytes in stand_ins { bytes.size == @block_size }
  claim every _, bytes in stand_ins { bytes.size == @block_size }
  claim every block, page in @pages {
    every at in 0..@block_size {
      to_write(page, block, stand_ins)[at] == to_write(page, block, old stand_ins)[at]
        or (page.loaded is not none and block == entry.block and is_in_size(entry.at, at))
    }
  }

  claim every block, page in @pages {
    every at: Size {
      not @can_have_entry(at)
        or size_in(to_write(page, block, stand_ins), at)
          == if page.loaded is some(loaded) and block == entry.block and at == entry.at {
            min(size_in(to_write(page, block, old stand_ins), at), max(size_in(loaded, at), end))
          } else {
            size_in(to_write(page, block, old stand_ins), at)
          }
    }
  }

  page = @pages.get(entry.block) else return
  loaded = page.loaded else return
  edit stand_in = stand_ins.get_or_insert_by(entry.block, () => copy page.bytes)
  lower_size(edit stand_in, entry.at, max(load_size(loaded, entry.at), u64(end)))
}

// Whether every block but this one is held as it was before.
pub spec fn Buffer.holds_the_rest_of(self, before: Buffer, block: Size) -> Bool {
  every other: Size {
    other == block or identical(@pages.get(other), before.pages.get(other))
  }
}

// Whether the same blocks are held, whatever their bytes.
pub spec fn Buffer.holds_the_same_as(self, before: Buffer) -> Bool {
  @block_size == before.block_size
    and @block_count == before.block_count
    and @costs == before.costs
    and @reserve == before.reserve
    and every block: Size { @has(block) == before.has(block) }
}

// Whether each read so far gave what this image has, where it has the block.
pub spec fn reads_agree_with(image: Image) -> Bool {
  every Device.read(block, bytes) returned _ { agrees(image, block, bytes) }
}

spec fn agrees(image: Image, block: Size, bytes: [u8]) -> Bool {
  not image.has(block) or image[block] == bytes
}

pub spec fn device_has_failed() -> Bool { Device.read failed _ or Device.write failed _ }

// What the calls to the device so far cost on the capacitor, including any that failed.
pub spec fn energy_drawn(costs: Costs) -> Int {
  costs.startup * Device.switch_to_capacitor.calls.size
    + costs.block_write * Device.write.calls.size
}
