// Makes a volume, and reads one's index into memory, checking all of it on the way. These work on
// the device directly, since nothing has been acknowledged yet.

import bitset { BitSet }
import ../device { Device, Fault }
import ./layout { Entry, Layout }
import ./ranking { Slot }

// - `unsupported_device`: blocks have to be a power of two from 256 bytes to 1 MiB, and number
//   fewer than 2^32.
// - `damaged` names the directory or pointer block that makes no sense.
pub type VolumeError = unsupported_device | device_too_small | not_formatted | damaged(Size)

VolumeError is Shown {
  fn text(self) -> Text {
    match self {
      :unsupported_device => "the device's block size or number of blocks isn't supported"
      :device_too_small => "the device is too small for that many files"
      :not_formatted => "the device doesn't hold a whole flushfs volume"
      :damaged(block) => "the volume is damaged at block {block}"
    }
  }
}

// One slot of the directory, which is vacant if its name is empty.
pub data Inode {
  name: Text = "",
  generation: u64 = 0,
  size: Size = 0,
  data_blocks: List<u32> = [],
  pointer_blocks: List<u32> = [],
}

pub data Volume {
  layout: Layout,
  inodes: List<Inode> = [],
  slots: Map<Text, Slot> = Map(),
  free: BitSet,
}

fn Volume.empty(take layout: Layout) -> Volume {
  var free = BitSet.new()
  _ = free.add_range(layout.data_start, layout.block_count)
  Volume { layout, free }
}

pub fn format(max_files: u32) fails VolumeError | Fault uses Device {
  geometry = Device.geometry()
  if not layout.is_supported(geometry) { fail VolumeError.unsupported_device }
  volume = Volume.empty(Layout.of(geometry, max_files) else fail VolumeError.device_too_small)

  // The superblock goes first and comes back last, so that a half-made volume can't be mounted.
  zeros = List.filled(geometry.block_size, u8(0))
  Device.write(0, zeros)
  for block in layout.bitmap_start..volume.layout.directory_start {
    Device.write(block, volume.bitmap_block(block))
  }

  for block in volume.layout.directory_start..volume.layout.data_start {
    Device.write(block, zeros)
  }

  Device.write(0, volume.layout.superblock())
}

// Reads the directory and every pointer block. The free blocks are the ones that no file has.
pub fn Volume.load() -> Volume fails VolumeError | Fault {
  geometry = Device.geometry()
  if not layout.is_supported(geometry) { fail VolumeError.unsupported_device }
  var bytes = List.filled(geometry.block_size, u8(0))
  Device.read(0, edit bytes)
  found = Layout.from_superblock(bytes, geometry) else fail VolumeError.not_formatted

  var volume = Volume.empty(found)
  for slot in 0..found.max_files {
    place = found.entry_place(slot)
    if place.at == 0 { Device.read(place.block, edit bytes) }
    entry = Entry.load(bytes, place.at) else fail VolumeError.damaged(place.block)
    is_sound = if entry.name.is_empty() {
      entry.size == 0
    } else {
      volume.slots.put(entry.name, slot) is none
    }

    if not is_sound { fail VolumeError.damaged(place.block) }

    inode = volume.load_inode(entry, place.block)
    volume.inodes.push(inode)
  }

  volume
}

fn Volume.load_inode(edit self, entry: Entry, entry_block: Size) -> Inode {
  var inode = Inode { name: entry.name, generation: entry.generation, size: entry.size }
  var bytes = List<u8>(), next = entry.first_pointer, referrer = entry_block
  wanted = entry.size.ceil_div(@layout.block_size)
  while inode.data_blocks.size < wanted {
    inode.pointer_blocks.push(@claim_block(next, referrer))
    referrer = next
    bytes.grow_to(@layout.block_size, 0)
    Device.read(referrer, edit bytes)
    for index in 0..min(wanted - inode.data_blocks.size, @layout.pointers_per_block()) {
      inode.data_blocks.push(@claim_block(bytes.load_le32(layout.data_pointer_at(index)), referrer))
    }

    next = bytes.load_le32(layout.next_pointer_at)
  }

  inode
}

// This refuses a block that's outside the data area or already in use, and so any loop of pointers.
fn Volume.claim_block(edit self, block: u32, referrer: Size) -> u32 {
  if not @free.remove(block) { fail VolumeError.damaged(referrer) }
  block
}

// Rewrites the bitmap's blocks that disagree with the files, and returns how many did.
pub fn Volume.repair_bitmap(self) -> Int fails Fault {
  var stored = List.filled(@layout.block_size, u8(0)), repairs = 0
  for block in layout.bitmap_start..@layout.directory_start {
    Device.read(block, edit stored)
    right = @bitmap_block(block)
    if stored != right {
      Device.write(block, right)
      repairs += 1
    }
  }

  repairs
}

fn Volume.bitmap_block(self, block: Size) -> List<u8> {
  words = @free.key()
  per_block = @layout.block_size / 8
  first = (block - layout.bitmap_start) * per_block
  var bytes = List<u8>()

  // The set leaves out the words after its last member.
  for at in first..first + per_block { bytes.put_le64(words.get(at) else 0) }
  bytes
}
