// Makes a volume, and reads one's index into memory, checking all of it on the way. These work on
// the device directly, since nothing has been acknowledged yet.

must only panic explicitly

import ../device { Device, Fault }
import ./inodes { Inode, are_placed, count_blocks }
import ./layout { Entry, Layout }
import ./ranking { Slot }
import ./space { Space, Use }

// - `unsupported_device`: blocks have to be a power of two from 256 bytes to 1 MiB, and number
//   fewer than 2^32.
// - `damaged` names the directory or pointer block that makes no sense.
pub type VolumeError = unsupported_device | device_too_small | not_formatted | damaged(Size)

VolumeError is Shown {
  fn text(self) -> Text {
    match self {
      :unsupported_device => "the device's block size or number of blocks isn't supported"
      :device_too_small => "the device is too small for that many files"
      :not_formatted => "the device doesn't hold a whole flushfs volume"
      :damaged(block) => "the volume is damaged at block {block}"
    }
  }
}

pub data Volume {
  layout: Layout,
  inodes: List<Inode> = [],
  slots: Map<Text, Slot> = Map(),
  space: Space,
}

// Whether each file is found under its own name, and a vacant slot is empty.
pub spec fn are_named(inodes: [Inode], slots: Map<Text, Slot>) -> Bool {
  (every name, slot in slots {
    not name.is_empty() and slot < inodes.size and inodes[slot].name == name
  })
    and every slot, inode in inodes {
      if inode.name.is_empty() { inode.size == 0 } else { slots.get(inode.name) == slot }
    }
}

fn Volume.empty(take layout: Layout) -> Volume {
  Volume { space: Space.new(u32(layout.data_start), u32(layout.block_count)), layout }
}

pub fn format(max_files: u32) fails VolumeError | Fault uses Device {
  geometry = Device.geometry()
  if not layout.is_supported(geometry) { fail VolumeError.unsupported_device }
  volume = Volume.empty(Layout.of(geometry, max_files) else fail VolumeError.device_too_small)

  // The superblock goes first and comes back last, so that a half-made volume can't be mounted.
  zeros = List.filled(geometry.block_size, u8(0))
  Device.write(0, zeros)
  for block in layout.bitmap_start..volume.layout.directory_start {
    Device.write(block, volume.bitmap_block(block))
  }

  for block in volume.layout.directory_start..volume.layout.data_start {
    Device.write(block, zeros)
  }

  Device.write(0, volume.layout.superblock())
}

// Reads the directory and every pointer block. The free blocks are the ones that no file has.
pub fn Volume.load() -> Volume fails VolumeError | Fault {
  claim if succeeds {
    result.inodes.size == result.layout.max_files
      and are_placed(result.layout, result.inodes, result.space)
      and are_named(result.inodes, result.slots)
      and result.space.retired.is_empty()
      and result.space.free_count + count_blocks(result.inodes)
        == result.space.end - result.space.start
  }

  geometry = Device.geometry()
  if not layout.is_supported(geometry) { fail VolumeError.unsupported_device }
  var bytes = List.filled(geometry.block_size, u8(0))
  Device.read(0, edit bytes)
  found = Layout.from_superblock(bytes, geometry) else fail VolumeError.not_formatted

  var volume = Volume.empty(found)
  for slot in 0..found.max_files {
    invariant volume.inodes.size == slot and bytes.size == found.block_size
    invariant are_placed(found, volume.inodes, volume.space)
    invariant volume.space.free_count + count_blocks(volume.inodes)
      == found.block_count - found.data_start
    invariant are_named(volume.inodes, volume.slots)

    place = found.entry_place(slot)
    if place.at == 0 { Device.read(place.block, edit bytes) }
    entry = Entry.load(bytes, place.at) else fail VolumeError.damaged(place.block)
    is_sound = if entry.name.is_empty() {
      entry.size == 0
    } else {
      volume.slots.put(entry.name, slot) is none
    }

    if not is_sound { fail VolumeError.damaged(place.block) }

    inode = load_inode(found, edit volume.space, slot, entry)
    volume.inodes.push(inode)
  }

  volume
}

fn load_inode(shape: Layout, edit space: Space, slot: Slot, entry: Entry) -> Inode {
  require slot < shape.max_files
  claim if succeeds { result.name == entry.name and result.size == entry.size }
  claim if succeeds { result.fits(shape) and result.is_placed(slot, space.used) }
  claim if succeeds {
    space.free_count + result.data_blocks.size + result.pointer_blocks.size == old space.free_count
  }

  claim every block, use in old space.used { space.used.get(block) == use }

  var inode = Inode { name: entry.name, generation: entry.generation, size: entry.size }
  var bytes = List<u8>(), next = entry.first_pointer, referrer = shape.entry_place(slot).block
  wanted = entry.size.ceil_div(shape.block_size)
  per_block = shape.pointers_per_block()
  while inode.data_blocks.size < wanted {
    invariant inode.data_blocks.size == min(wanted, inode.pointer_blocks.size * per_block)
    invariant (inode.pointer_blocks.size - 1) * per_block < wanted
    invariant inode.is_placed(slot, space.used) and bytes.size <= shape.block_size
    invariant every block, use in old space.used { space.used.get(block) == use }
    invariant space.free_count + inode.data_blocks.size + inode.pointer_blocks.size
      == old space.free_count
    decreases wanted - inode.data_blocks.size

    as_pointer: ProofOnly<Use> =
      proof_only(Use { slot, is_pointer: true, index: inode.pointer_blocks.size })
    inode.pointer_blocks.push(claim_block(edit space, next, referrer, as_pointer))
    referrer = next
    bytes.grow_to(shape.block_size, 0)
    Device.read(referrer, edit bytes)
    spec first = inode.data_blocks.size
    for index in 0..min(wanted - inode.data_blocks.size, per_block) {
      invariant inode.data_blocks.size == first + index
      invariant inode.is_placed(slot, space.used)
      invariant space.free_count + inode.data_blocks.size + inode.pointer_blocks.size
        == old space.free_count
      invariant every block, use in old space.used { space.used.get(block) == use }

      block = bytes.load_le32(layout.data_pointer_at(index))
      as_data: ProofOnly<Use> =
        proof_only(Use { slot, is_pointer: false, index: inode.data_blocks.size })
      inode.data_blocks.push(claim_block(edit space, block, referrer, as_data))
    }

    next = bytes.load_le32(layout.next_pointer_at)
  }

  inode
}

// This refuses a block that's outside the data area or already in use, and so any loop of pointers.
fn claim_block(edit space: Space, block: u32, referrer: Size, use: ProofOnly<Use>) -> u32 {
  if not space.use_block(block, use) { fail VolumeError.damaged(referrer) }
  block
}

// Rewrites the bitmap's blocks that disagree with the files, and returns how many did.
pub fn Volume.repair_bitmap(self) -> Int fails Fault {
  var stored = List.filled(@layout.block_size, u8(0)), repairs = 0
  for block in layout.bitmap_start..@layout.directory_start {
    Device.read(block, edit stored)
    right = @bitmap_block(block)
    if stored != right {
      Device.write(block, right)
      repairs += 1
    }
  }

  repairs
}

fn Volume.bitmap_block(self, block: Size) -> List<u8> {
  require layout.bitmap_start <= block < @layout.directory_start

  words = @space.free.key()
  per_block = @layout.block_size / 8
  first = (block - layout.bitmap_start) * per_block
  var bytes = List<u8>()

  // The set leaves out the words after its last member.
  for at in first..first + per_block { bytes.put_le64(words.get(at) else 0) }
  bytes
}
