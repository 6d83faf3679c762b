// Makes a volume, and reads one's index into memory, checking all of it on the way. These work on
// the device directly, since nothing has been acknowledged yet.

must only panic explicitly

part reloading

import ../device { Device, Fault }
import ./buffer { Image, reads_agree_with }
import ./inodes { Inode, are_placed, are_used, count_blocks }
import ./layout { Entry, Layout }
import ./ranking { Slot }
import ./records {
  chain_gains_a_link, describes, extends, has_chain, has_entry, is_recorded, leads_to,
  more_blocks_still_describe, word_of,
}
import ./space { Space, Use }

// - `unsupported_device`: blocks have to be a power of two from 256 bytes to 1 MiB, and number
//   fewer than 2^32.
// - `damaged` names the directory or pointer block that makes no sense.
pub type VolumeError = unsupported_device | device_too_small | not_formatted | damaged(Size)

VolumeError is Shown {
  fn text(self) -> Text {
    match self {
      :unsupported_device => "the device's block size or number of blocks isn't supported"
      :device_too_small => "the device is too small for that many files"
      :not_formatted => "the device doesn't hold a whole flushfs volume"
      :damaged(block) => "the volume is damaged at block {block}"
    }
  }
}

pub data Volume {
  layout: Layout,
  inodes: List<Inode> = [],
  slots: Map<Text, Slot> = Map(),
  space: Space,
  // The directory and pointer blocks that were read.
  seen: ProofOnly<Image> = proof_only(Image()),
}

// Whether each file is found under its own name, and a vacant slot is empty.
pub spec fn are_named(inodes: [Inode], slots: Map<Text, Slot>) -> Bool {
  (every name, slot in slots {
    not name.is_empty() and slot < inodes.size and inodes[slot].name == name
  })
    and every slot, inode in inodes {
      if inode.name.is_empty() {
        inode.size == 0 and not inode.is_log()
      } else {
        slots.get(inode.name) == slot
      }
    }
}

pub fn Volume.empty(take layout: Layout) -> Volume {
  Volume { space: Space.new(u32(layout.data_start), u32(layout.block_count)), layout }
}

pub fn format(max_files: u32) fails VolumeError | Fault uses Device {
  geometry = Device.geometry()
  if not layout.is_supported(geometry) { fail VolumeError.unsupported_device }
  volume = Volume.empty(Layout.of(geometry, max_files) else fail VolumeError.device_too_small)

  // The superblock goes first and comes back last, so that a half-made volume can't be mounted.
  zeros = List.filled(geometry.block_size, u8(0))
  Device.write(0, zeros)
  for block in layout.bitmap_start..volume.layout.directory_start {
    Device.write(block, volume.bitmap_block(block))
  }

  for block in volume.layout.directory_start..volume.layout.data_start {
    Device.write(block, zeros)
  }

  Device.write(0, volume.layout.superblock())
}

pub fn read_superblock() -> Layout fails VolumeError | Fault {
  geometry = Device.geometry()
  if not layout.is_supported(geometry) { fail VolumeError.unsupported_device }
  var bytes = List.filled(geometry.block_size, u8(0))
  Device.read(0, edit bytes)
  Layout.from_superblock(bytes, geometry) else fail VolumeError.not_formatted
}

// Reads the directory and every pointer block. The free blocks are the ones that no file has.
pub fn Volume.load() -> Volume fails VolumeError | Fault {
  claim if succeeds { result.inodes.size == result.layout.max_files }
  claim if succeeds { result.is_consistent() and was_read(result.seen) }

  // A volume that was saved whole is never found damaged, and comes back with the same files.
  claim every saved: Volume {
    if is_on_device(saved) and superblock_gives(saved.layout) {
      if succeeds {
        result.layout == saved.layout and result.inodes == saved.inodes
      } else {
        never fails VolumeError.damaged(_)
      }
    }
  }

  found = read_superblock()
  var volume = Volume.empty(found), bytes = List.filled(found.block_size, u8(0))
  for slot in 0..found.max_files {
    invariant volume.inodes.size == slot and bytes.size == found.block_size
    invariant volume.is_consistent() and volume.is_at_next_entry(bytes) and was_read(volume.seen)
    invariant every saved: Volume {
      if is_on_device(saved) and saved.layout == found { volume.follows(saved, bytes) }
    }

    volume.load_next(edit bytes)
  }

  volume
}

// Whether the files so far have their own names and blocks, and every other block is free.
pub spec fn Volume.adds_up(self) -> Bool {
  are_placed(@layout, @inodes, @space)
    and are_named(@inodes, @slots)
    and @space.retired.is_empty()
    and @space.free_count + count_blocks(@inodes) == @space.end - @space.start
}

// Whether they're also as the device describes them.
pub spec fn Volume.is_consistent(self) -> Bool { @adds_up() and describes(@layout, @seen, @inodes) }

// Whether the directory has been read up to the next entry, whose block is in `bytes` unless the
// entry starts it.
spec fn Volume.is_at_next_entry(self, bytes: [u8]) -> Bool {
  if @inodes.size >= @layout.max_files { return true }
  place = @layout.entry_place(@inodes.size)
  (place.at == 0 or @seen.get(place.block) == bytes) and every block, _ in @seen {
    @space.used.has(block) or block < place.block + Int(place.at > 0)
  }
}

// Adds the next slot of the directory.
fn Volume.load_next(edit self, edit bytes: [u8]) {
  proved require @inodes.size < @layout.max_files and @is_consistent() and @is_at_next_entry(bytes)
  claim if succeeds { @inodes.size == old @inodes.size + 1 and @is_consistent() }
  claim if succeeds { @is_at_next_entry(bytes) }

  claim if succeeds { adds_what_was_read(@seen, old @seen) }
  claim every saved: Volume {
    if is_on_device(saved) and (old self).follows(saved, old bytes) {
      fails Fault or (succeeds and @follows(saved, bytes))
    }
  }

  slot = @inodes.size
  place = @layout.entry_place(slot)
  if place.at == 0 { read_block(place.block, edit bytes, edit @seen) }
  prove extends(@seen, old @seen)
  prove every block, _ in @seen { @space.used.has(block) or block <= place.block }
  prove every saved: Volume {
    if is_on_device(saved) and (old self).follows(saved, old bytes) {
      saved.seen.get(place.block) == bytes
        and Entry.load(bytes, place.at) is some(found)
        and is_entry_of(found, saved.inodes[slot])
        and not @slots.has(found.name)
        and ((found.size == 0 and found.limit == 0) or not found.name.is_empty())
    }
  } by {
    prove is_recorded(@layout, saved.seen, slot, saved.inodes[slot])
    prove saved.seen.get(place.block) == bytes
    entry_reads_back(bytes, place.at, saved.inodes[slot])
  }

  entry = Entry.load(bytes, place.at) else fail VolumeError.damaged(place.block)
  is_sound = if entry.name.is_empty() {
    entry.size == 0 and entry.limit == 0
  } else {
    @slots.put(entry.name, slot) is none
  }

  if not is_sound { fail VolumeError.damaged(place.block) }

  inode = load_inode(@layout, edit @space, slot, entry, edit @seen)
  prove @seen.get(place.block) == bytes and has_entry(@layout, @seen, slot, inode)
  proof more_blocks_still_describe(@layout, @seen, old @seen, @inodes)
  prove slot + 1 == @layout.max_files
    or @layout.entry_place(slot + 1).block
      == place.block + Int(@layout.entry_place(slot + 1).at == 0)
  prove every block, _ in @seen { @space.used.has(block) or block <= place.block }
  prove are_placed(@layout, @inodes, @space)
  @inodes.push(inode)
  prove are_placed(@layout, @inodes, @space)
  prove are_named(@inodes, @slots)
  prove describes(@layout, @seen, @inodes)
}

fn read_block(block: Size, edit bytes: [u8], edit seen: ProofOnly<Image>) fails Fault {
  claim if succeeds {
    identical(seen, (old seen).with_entry(block, bytes)) and has_read(block, bytes)
  }

  Device.read(block, edit bytes)
  seen = proof_only(seen.with_entry(block, bytes))
}

spec fn has_read(block: Size, bytes: [u8]) -> Bool {
  any Device.read(from, given) returned _ { from == block and given == bytes }
}

pub spec fn was_read(image: Image) -> Bool {
  every block, bytes in image { has_read(block, bytes) }
}

fn load_inode(
  shape: Layout,
  edit space: Space,
  slot: Slot,
  entry: Entry,
  edit seen: ProofOnly<Image>,
) -> Inode {
  proved require slot < shape.max_files and none_are_free(seen, space)
  claim if succeeds {
    result.name == entry.name and result.generation == entry.generation
  }

  claim if succeeds {
    result.size == entry.size
      and result.limit == entry.limit
      and result.cut_start is none
      and result.fits(shape)
  }

  claim if succeeds {
    is_loaded(shape, space, seen, slot, result)
      and (result.pointer_blocks.first() else entry.first_pointer) == entry.first_pointer
  }

  claim if succeeds {
    has_added(space, old space, seen, old seen, result.block_count())
  }

  claim if succeeds { adds_what_was_read(seen, old seen) }
  claim every saved: Volume {
    if is_on_device(saved) and is_next(saved, shape, old space, slot, entry) {
      fails Fault
        or (succeeds and result == saved.inodes[slot] and are_free(saved, space, slot + 1, 0, 0))
    }
  }

  var inode = Inode {
    name: entry.name,
    generation: entry.generation,
    size: entry.size,
    limit: entry.limit,
  }

  var bytes = List<u8>(), next = entry.first_pointer, referrer = shape.entry_place(slot).block
  wanted = entry.data_blocks(shape)
  per_block = shape.pointers_per_block()
  while inode.data_blocks.size < wanted {
    invariant inode.data_blocks.size == min(wanted, inode.pointer_blocks.size * per_block)
    invariant (inode.pointer_blocks.size - 1) * per_block < wanted
      and bytes.size <= shape.block_size
    invariant is_loaded(shape, space, seen, slot, inode)
      and leads_to(seen, inode.pointer_blocks, next)
    invariant (inode.pointer_blocks.first() else next) == entry.first_pointer
    invariant has_added(space, old space, seen, old seen, inode.block_count())
    invariant adds_what_was_read(seen, old seen)
    invariant every saved: Volume {
      if is_on_device(saved) and is_next(saved, shape, old space, slot, entry) {
        is_part_of(inode, saved, space, slot)
          and (saved.inodes[slot].pointer_blocks.get(inode.pointer_blocks.size) else next) == next
      }
    }

    decreases wanted - inode.data_blocks.size

    bytes.grow_to(shape.block_size, 0)
    count = min(wanted - inode.data_blocks.size, per_block)
    prove every saved: Volume {
      if is_on_device(saved) and is_next(saved, shape, old space, slot, entry) {
        is_next_link(saved, shape, space, slot, inode, next, count)
      }
    } by {
      prove saved.inodes[slot].fits(shape)
    }

    load_link(shape, edit space, slot, edit inode, next, referrer, count, edit bytes, edit seen)
    referrer = next
    next = bytes.load_le32(layout.next_pointer_at)
    prove every saved: Volume {
      if is_on_device(saved) and is_next(saved, shape, old space, slot, entry) {
        (saved.inodes[slot].pointer_blocks.get(inode.pointer_blocks.size) else next) == next
      }
    } by {
      prove is_recorded(shape, saved.seen, slot, saved.inodes[slot])
      prove word_of(saved.seen, referrer, 0) == next
    }
  }

  inode
}

// Reads a file's next pointer block into `bytes`, and adds it and this many of its data blocks.
fn load_link(
  shape: Layout,
  edit space: Space,
  slot: Slot,
  edit inode: Inode,
  block: u32,
  referrer: Size,
  count: Size,
  edit bytes: [u8],
  edit seen: ProofOnly<Image>,
) {
  spec was = old inode
  proved require is_loaded(shape, space, seen, slot, inode)
    and leads_to(seen, inode.pointer_blocks, block)
  proved require inode.data_blocks.size == inode.pointer_blocks.size * shape.pointers_per_block()
  proved require count <= shape.pointers_per_block() and bytes.size == shape.block_size
  claim if succeeds {
    inode.pointer_blocks == was.pointer_blocks + [block]
      and inode.data_blocks.size == was.data_blocks.size + count
  }

  claim if succeeds {
    is_loaded(shape, space, seen, slot, inode) and seen.get(block) == bytes
  }

  claim if succeeds { has_added(space, old space, seen, old seen, count + 1) }
  claim if succeeds { adds_what_was_read(seen, old seen) }
  claim every saved: Volume {
    if is_on_device(saved) and is_next_link(saved, shape, old space, slot, was, block, count) {
      fails Fault
        or (succeeds and is_part_of(inode, saved, space, slot) and saved.seen.get(block) == bytes)
    }
  }

  prove every saved: Volume {
    if saved.is_whole() and is_next_link(saved, shape, space, slot, was, block, count) {
      space.free.has(block) and link_names(saved, slot, was, block, count)
    }
  } by {
    next_link_is_free(saved, space, slot, was, block, count)
  }

  claim_block(edit space, edit inode.pointer_blocks, block, referrer, slot, is_pointer: true)
  read_block(block, edit bytes, edit seen)
  prove every saved: Volume {
    if is_on_device(saved) and is_next_link(saved, shape, old space, slot, was, block, count) {
      saved.seen.get(block) == bytes and can_claim(space, bytes, count)
    }
  } by {
    named_blocks_are_free(saved, old space, space, slot, was, block, count, bytes)
  }

  claim_data_blocks(edit space, edit inode.data_blocks, bytes, count, block, slot)
  prove every saved: Volume {
    if is_on_device(saved) and is_next_link(saved, shape, old space, slot, was, block, count) {
      is_part_of(inode, saved, space, slot)
    }
  } by {
    link_is_part(saved, old space, space, slot, was, inode, block, count, bytes)
  }

  proof chain_gains_a_link(shape, seen, old seen, inode, was, block)
}

// Whether a file's blocks so far are its own, and are those that its pointer blocks name.
spec fn is_loaded(shape: Layout, space: Space, seen: Image, slot: Slot, inode: Inode) -> Bool {
  inode.is_placed(slot, space.used)
    and has_chain(shape, seen, inode.data_blocks, inode.pointer_blocks)
    and none_are_free(seen, space)
}

spec fn none_are_free(seen: Image, space: Space) -> Bool {
  every block, _ in seen { not space.free.has(block) }
}

// Whether this many more blocks are in use, and any more that have been seen are among them.
spec fn has_added(
  space: Space,
  old_space: Space,
  seen: Image,
  old_seen: Image,
  count: Int,
) -> Bool {
  space.has_used(old_space, count)
    and extends(seen, old_seen)
    and every block, _ in seen { old_seen.has(block) or space.used.has(block) }
}

// Adds the first few data blocks that a pointer block names.
fn claim_data_blocks(
  edit space: Space,
  edit blocks: List<u32>,
  bytes: [u8],
  count: Size,
  referrer: Size,
  slot: Slot,
) {
  proved require (count + 1) * 4 <= bytes.size and are_used(blocks, slot, false, space.used)
  claim if succeeds {
    blocks.size == old blocks.size + count and (old blocks).is_prefix_of(blocks)
  }

  claim if succeeds {
    every index in 0..count {
      bytes.le32((index + 1) * 4) == blocks[old blocks.size + index]
    }
  }

  claim if succeeds {
    are_used(blocks, slot, false, space.used) and space.has_used(old space, count)
  }

  claim if succeeds {
    every block: u32 {
      space.free.has(block) or not (old space.free).has(block) or is_named(bytes, count, block)
    }
  }

  claim if can_claim(old space, bytes, count) { succeeds }

  for index in 0..count {
    invariant every block: u32 {
      space.free.has(block) or not (old space.free).has(block) or is_named(bytes, index, block)
    }

    invariant blocks.size == old blocks.size + index and (old blocks).is_prefix_of(blocks)

    invariant are_used(blocks, slot, false, space.used) and space.has_used(old space, index)

    block = bytes.load_le32(layout.data_pointer_at(index))
    claim_block(edit space, edit blocks, block, referrer, slot, is_pointer: false)
  }
}

spec fn adds_what_was_read(image: Image, before: Image) -> Bool {
  every block, bytes in image { before.get(block) == bytes or has_read(block, bytes) }
}

// Adds a block to one of a file's lists. This refuses one that's outside the data area or already
// in use, and so any loop of pointers.
fn claim_block(
  edit space: Space,
  edit blocks: List<u32>,
  block: u32,
  referrer: Size,
  slot: Slot,
  is_pointer: Bool,
) {
  proved require are_used(blocks, slot, is_pointer, space.used)
  claim succeeds == (old space.free).has(block)
  claim every other: u32 {
    other == block or space.free.has(other) == (old space.free).has(other)
  }

  claim if succeeds {
    blocks == old blocks + [block] and are_used(blocks, slot, is_pointer, space.used)
  }

  claim if succeeds { space.has_used(old space, 1) and space.used.has(block) }

  if not space.use_block(block, proof_only(Use { slot, is_pointer, index: blocks.size })) {
    fail VolumeError.damaged(referrer)
  }

  blocks.push(block)
}

// Rewrites the bitmap's blocks that can't be read or disagree with the files, and counts them.
pub fn Volume.repair_bitmap(self) -> Int fails Fault {
  claim before Device.write(block, _) { layout.bitmap_start <= block < @layout.directory_start }

  var stored = List.filled(@layout.block_size, u8(0)), repairs = 0
  for block in layout.bitmap_start..@layout.directory_start {
    var is_readable = true
    Device.read(block, edit stored) catch :io_error { is_readable = false }
    right = @bitmap_block(block)
    if not is_readable or stored != right {
      Device.write(block, right)
      repairs += 1
    }
  }

  repairs
}

fn Volume.bitmap_block(self, block: Size) -> List<u8> {
  require layout.bitmap_start <= block < @layout.directory_start

  words = @space.free.key()
  per_block = @layout.block_size / 8
  first = (block - layout.bitmap_start) * per_block
  var bytes = List<u8>()

  // The set leaves out the words after its last member.
  for at in first..first + per_block { bytes.put_le64(words.get(at) else 0) }
  bytes
}
