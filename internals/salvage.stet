// Reads what's left of a volume that may be damaged.
//
// Each file is read by itself, and is cut short if need be before it's compared with the others.
// So a block that makes no sense can't cost another file anything, whatever it points to.

must only panic explicitly

part salvage_terms

import ../device { Device, Fault }
import ./buffer { Image, reads_agree_with }
import ./inodes { Inode, are_placed, count_blocks, use_blocks }
import ./layout { Entry, Layout }
import ./overlaps { Overlaps, are_rivals, has_rival }
import ./ranking { Slot }
import ./records { is_recorded, word_of }
import ./volume { Volume, are_named, entry_reads_back, is_entry_of }

pub data Damage { blocks: List<Size> = [], cut_short: List<Text> = [] }

// What could be read of a slot's file. One that's left out is a vacant slot.
data Found { inode: Inode = Inode {}, is_cut_short: Bool = false }

// What a pointer block names. `next` means nothing in a file's last one.
data Link { data_blocks: List<u32>, next: u32 }

pub fn load(shape: Layout) -> (Volume, Damage) fails Fault {
  claim if fails { fails Fault.no_power and Device.read failed Fault.no_power }
  claim if succeeds {
    result.0.layout == shape and result.0.inodes.size == shape.max_files
  }

  claim if succeeds { is_indexed(result.0) }
  claim if succeeds { has_intact_files(shape, result.0.inodes) }

  var overlaps = Overlaps.new(), damaged = Set<Size>()
  files = read_files(shape, edit overlaps, edit damaged)

  var volume = Volume.empty(shape), cut_short = List<Text>()
  spec found = overlaps.counted
  for slot, file in take files {
    invariant volume.layout == shape and volume.inodes.size == slot and is_indexed(volume)
    invariant are_kept(volume.inodes, found)

    kept = unless_shared(shape, slot, file, overlaps, edit damaged)
    if kept.is_cut_short { cut_short.push(kept.inode.name) }
    add_file(edit volume, kept.inode)
  }

  (volume, Damage { blocks: damaged.keys().sorted(), cut_short: cut_short.sorted() })
}

fn read_files(shape: Layout, edit overlaps: Overlaps, edit damaged: Set<Size>) -> List<Found>
    fails Fault {
  proved require overlaps.counted.is_empty()
  claim if fails { fails Fault.no_power and Device.read failed Fault.no_power }
  claim if succeeds {
    result.size == shape.max_files and are_counted(shape, result, overlaps.counted)
  }

  claim if succeeds { has_found_intact(shape, overlaps.counted) }

  var files = List<Found>(), directory: List<u8>? = none
  for slot in 0..shape.max_files {
    invariant files.size == slot and are_counted(shape, files, overlaps.counted)

    // What was read of an intact file doesn't depend on the files before it.
    invariant has_found_intact(shape, overlaps.counted)
    invariant every disk: Image {
      slot == shape.max_files
        or shape.entry_place(slot).at == 0
        or is_read_back(disk, shape.entry_place(slot).block, directory)
    }

    place = shape.entry_place(slot)
    if place.at == 0 { directory = read_block(shape, place.block) }
    file = read_file(shape, slot, directory, edit damaged)
    overlaps.add(file.inode)

    // A file that's already known to overlap is dropped now, or else many entries that named one
    // long chain could fill the memory.
    files.push(unless_shared(shape, slot, file, overlaps, edit damaged))
  }

  files
}

fn unless_shared(
  shape: Layout,
  slot: Slot,
  take file: Found,
  overlaps: Overlaps,
  edit damaged: Set<Size>,
) -> Found {
  proved require slot < shape.max_files and file.inode.fits(shape)

  block = overlaps.blame(shape, slot, file.inode) else return file
  damaged.add(block)
  Found {}
}

// `directory` is the block that has this slot's entry, if it could be read.
fn read_file(shape: Layout, slot: Slot, directory: List<u8>?, edit damaged: Set<Size>) -> Found
    fails Fault {
  proved require slot < shape.max_files
  claim if fails { fails Fault.no_power and Device.read failed Fault.no_power }
  claim if succeeds { is_sensible(shape, result.inode) }
  claim every file: Stored {
    if succeeds and is_readable(file.disk) and file.is_at(shape, slot, directory) {
      result == Found { inode: file.inode }
    }
  }

  place = shape.entry_place(slot)
  prove every file: Stored {
    if file.is_at(shape, slot, directory) {
      sensible_entry(shape, directory, place.at) is some(found) and is_entry_of(found, file.inode)
    }
  } by {
    intact_entry_is_sensible(shape, slot, directory, file)
  }

  entry = sensible_entry(shape, directory, place.at) else {
    damaged.add(place.block)
    return Found {}
  }

  var inode = Inode {
    name: entry.name,
    generation: entry.generation,
    size: entry.size,
    limit: entry.limit,
  }

  var next = entry.first_pointer, own = Set.of([entry.first_pointer])
  wanted = entry.data_blocks(shape)
  while inode.data_blocks.size < wanted {
    invariant is_partly_read(shape, inode, wanted, next, own)
    invariant every file: Stored {
      if is_readable(file.disk) and file.is_at(shape, slot, directory) {
        file.starts_with(inode, next)
      }
    }

    decreases wanted - inode.data_blocks.size

    left = wanted - inode.data_blocks.size
    prove every file: Stored {
      if file.is_at(shape, slot, directory) and file.starts_with(inode, next) {
        file.goes_on(shape, inode, next, left, own)
      }
    } by {
      intact_file_goes_on(shape, slot, file, inode, next, own)
    }

    link = read_link(shape, next, left, edit own) else {
      damaged.add(next)
      inode.cut_short(shape)
      return Found { inode, is_cut_short: true }
    }

    inode.pointer_blocks.push(next)
    inode.data_blocks.extend(link.data_blocks)
    next = link.next
  }

  Found { inode }
}

fn sensible_entry(shape: Layout, directory: List<u8>?, at: Size) -> Entry? {
  entry = try Entry.load(try directory, at)
  if entry.size == 0 and entry.limit == 0 { return entry }
  if entry.name.is_empty() or not is_in_data_area(shape, entry.first_pointer) { return none }
  if shape.with_pointer_blocks(entry.data_blocks(shape)) > shape.block_count - shape.data_start {
    return none
  }

  entry
}

// Reads a pointer block of a file that has `left` more data blocks, and adds those that it names to
// the file's `own`. Returns none if it can't be read or makes no sense.
fn read_link(shape: Layout, block: u32, left: Size, edit own: Set<u32>) -> Link? fails Fault {
  claim if fails { fails Fault.no_power and Device.read failed Fault.no_power }
  claim if succeeds and result is some(link) {
    link.is_sensible(shape, left, old own) and every other: u32 {
      own.has(other) == ((old own).has(other) or link.names(other, left))
    }
  }

  claim every disk: Image {
    if succeeds and is_readable(disk) and link_on(disk, shape, block, left) is some(link) {
      result == link or not link.is_sensible(shape, left, old own)
    }
  }

  bytes = try read_block(shape, block)
  count = min(left, shape.pointers_per_block())
  data_blocks = List.filled_by(count, index => bytes.load_le32(layout.data_pointer_at(index)))
  next = bytes.load_le32(layout.next_pointer_at)
  if not add_own(shape, data_blocks, edit own) { return none }
  if left > count and not add_own(shape, [next], edit own) { return none }
  Link { data_blocks, next }
}

// Returns false if a file can't have one of these blocks, or already has it.
fn add_own(shape: Layout, blocks: [u32], edit own: Set<u32>) -> Bool {
  claim result == are_new(shape, blocks, old own)
  claim if result {
    every block: u32 {
      own.has(block) == ((old own).has(block) or blocks.has(block))
    }
  }

  for done, block in blocks {
    invariant every other: u32 {
      own.has(other) == ((old own).has(other) or blocks[..done].has(other))
    }

    if not is_in_data_area(shape, block) or not own.add(block) { return false }
  }

  true
}

fn is_in_data_area(shape: Layout, block: u32) -> Bool {
  shape.data_start <= block < shape.block_count
}

// Returns none for a read error, but still fails if there's no power.
fn read_block(shape: Layout, block: Size) -> List<u8>? fails Fault {
  claim if succeeds and result is some(bytes) { bytes.size == shape.block_size }

  var bytes = List.filled(shape.block_size, u8(0))
  Device.read(block, edit bytes) catch :io_error { return none }
  bytes
}

// Puts a file in the next slot.
fn add_file(edit volume: Volume, take inode: Inode) {
  proved require is_indexed(volume) and is_sensible(volume.layout, inode)
  proved require every other in volume.inodes { not are_rivals(inode, other) }
  claim is_indexed(volume) and volume.inodes == old volume.inodes + [old inode]

  slot = volume.inodes.size
  use_blocks(edit volume.space, inode.data_blocks, slot, is_pointer: false)
  use_blocks(edit volume.space, inode.pointer_blocks, slot, is_pointer: true)
  if not inode.name.is_empty() { volume.slots[inode.name] = slot }
  volume.inodes.push(inode)
}
