// A write-back file system whose unsaved changes always fit in its backup capacitor.
//
// A change is acknowledged when its call returns. It may then be only in memory, but the reserve is
// enough to save it, along with all the others. When the power fails, call `emergency_flush`.

pub module

part contents

import ./device { Device, Fault }
import ./energy { Costs, Microjoules }
import ./internals/buffer { Buffer, Kind, energy_drawn }
import ./internals/layout { Entry, Layout }
import ./internals/ledger { Ledger, Need }
import ./internals/ranking { Slot }
import ./internals/space { Space, Use }
import ./internals/volume { Inode, Volume }

pub type VolumeError = volume.VolumeError

// The longest name, in bytes.
pub const max_name_size = layout.max_name_size

// The reserve has to pay for this many blocks, which is the most that one step of a write touches:
// two data blocks, two pointer blocks, two of the bitmap and one of the directory.
pub const min_reserve_blocks = 7

// Why a call was refused. No file has changed.
pub type Refusal =
  | bad_name
  | no_such_file
  | past_end
  | too_many_files
  | no_space
  | reserve_too_low
  | shut_down

Refusal is Shown {
  fn text(self) -> Text {
    match self {
      :bad_name => "a name has to have from 1 to {max_name_size} bytes"
      :no_such_file => "the file isn't on this volume"
      :past_end => "a write can't start past the end of its file"
      :no_space => "the volume doesn't have room for the whole write"
      :too_many_files => "the volume has as many files as it was formatted for"
      :reserve_too_low => "the reserve is too low to accept changes"
      :shut_down => "there has been an emergency flush, so the volume has to be mounted again"
    }
  }
}

// Refers to a file of one volume. It needn't be closed, and still works after the next mount.
pub type File { slot: Slot, generation: u64 }

File is Equal

// How many blocks of each kind an emergency flush would write.
pub data Pending {
  data_blocks: Int,
  directory_blocks: Int,
  pointer_blocks: Int,
  bitmap_blocks: Int,
}

// It's unique because two copies would give out the same blocks and count on the same reserve.
pub unique type FileSystem {
  layout: Layout,
  inodes: List<Inode>,
  slots: Map<Text, Slot>,
  space: Space,
  buffer: Buffer,
  ledger: Ledger = Ledger.new(),
  // A mount puts the lowest last, so that new files share directory blocks.
  vacant: List<Slot>,
  // The files removed since the last sync. The device may still have their entries, so their names,
  // slots and blocks aren't used again until the next one. Otherwise a crash with no emergency
  // flush could leave one file's bytes in another.
  removed: Map<Text, Slot> = Map(),
  // Why changes are being refused, if they are.
  halted: Refusal?,
  // How many bitmap blocks the mount had to rewrite.
  pub readonly repairs: Int,
}
  claim every pub method { @costs() == (old self).costs() }
  claim every pub method except [set_reserve] { @reserve() == (old self).reserve() }

// Erases the device, and makes an empty volume with room for this many files.
pub fn format(max_files: u32) fails VolumeError | Fault uses Device { volume.format(max_files) }

// Opens the volume on the device. `reserve` is the energy that the capacitor is sure to give.
pub fn mount(costs: Costs, reserve: Microjoules) -> FileSystem fails VolumeError | Fault
    uses Device {
  claim if succeeds { result.costs() == costs and result.reserve() == reserve }

  loaded = Volume.load()
  repairs = loaded.repair_bitmap()
  Volume { layout: shape, inodes, slots, space } = take loaded
  var vacant = List<Slot>()
  for slot, inode in reverse inodes {
    if inode.name.is_empty() { vacant.push(slot) }
  }

  FileSystem {
    layout: shape,
    inodes,
    slots,
    space,
    buffer: Buffer.new(shape.block_size, costs, reserve),
    vacant,
    halted: refusal_at(costs, reserve),
    repairs,
  }
}

fn refusal_at(costs: Costs, reserve: Microjoules) -> Refusal? {
  if costs.blocks_within(reserve) < min_reserve_blocks { :reserve_too_low } else { none }
}

pub fn FileSystem.costs(self) -> Costs { @buffer.costs }

pub fn FileSystem.reserve(self) -> Microjoules { @buffer.reserve }

// The running price, which is the energy that an emergency flush would take now.
pub fn FileSystem.price(self) -> Microjoules {
  claim result <= @reserve()

  @buffer.price()
}

// What the price is for. Unlike `price`, this looks at every unsaved block.
pub fn FileSystem.pending(self) -> Pending {
  Pending {
    data_blocks: @buffer.count(:data),
    directory_blocks: @buffer.count(:directory),
    pointer_blocks: @buffer.count(:pointer),
    bitmap_blocks: @buffer.count(:bitmap),
  }
}

// How many blocks are free for data and pointers.
pub fn FileSystem.free_blocks(self) -> Int { @space.free_count + @space.retired.size }

// Every file's name, sorted by its bytes.
pub fn FileSystem.names(self) -> List<Text> { @slots.keys().sorted() }

pub fn FileSystem.find(self, name: Str) -> File? {
  slot = try @slots.get(name)
  File { slot, generation: @inodes[slot].generation }
}

fn FileSystem.inode(self, file: File) -> read Inode fails Refusal {
  inode = @inodes.get(file.slot) else fail Refusal.no_such_file
  if inode.generation != file.generation or inode.name.is_empty() { fail Refusal.no_such_file }
  inode
}

// Returns the file with this name, after making an empty one if there's none.
pub fn FileSystem.open(edit self, name: Str) -> File fails Refusal | Fault uses Device {
  if @find(name) is some(file) { return file }
  if not 1 <= name.size <= max_name_size { fail Refusal.bad_name }
  if @halted is some(refusal) { fail refusal }
  if @removed.has(name) or (@vacant.is_empty() and not @removed.is_empty()) { @sync() }
  slot = @vacant.last() else fail Refusal.too_many_files

  generation = @inodes[slot].generation
  _ = @reset_slot(slot, name, generation)
  @vacant.pop()
  @slots[name] = slot
  File { slot, generation }
}

// Removes a file, and drops its unsaved bytes. If the device fails, the file is either gone or
// whole.
pub fn FileSystem.remove(edit self, file: File) fails Refusal | Fault uses Device {
  _ = @inode(file)
  if @halted is some(refusal) { fail refusal }

  // A generation is only ever compared, so it may wrap.
  gone = @reset_slot(file.slot, "", file.generation +% 1)
  @ledger.discard_own(edit @buffer, file.slot)
  @slots.swap_remove(gone.name)
  @removed[gone.name] = file.slot
  blocks = (gone.data_blocks + gone.pointer_blocks).sorted()
  @space.retire(blocks)

  // A large file may have more bitmap blocks than the reserve covers, so they're paid for one at a
  // time. If that's cut short, the next mount clears the bits that are left.
  for run in blocks.chunks_by(block => @layout.bit_place(block).block) {
    @ledger.admit(edit @buffer, file.slot, [@bitmap_need(run[0])])
    for block in run { @mark(block, is_free: true) }
  }
}

// Makes a slot an empty file, or vacant if the name is empty, and returns what it held.
fn FileSystem.reset_slot(edit self, slot: Slot, name: Str, generation: u64) -> Inode fails Fault {
  place = @layout.entry_place(slot)
  @ledger.admit(edit @buffer, slot, [Need { block: place.block, kind: :directory }])
  Entry { name, generation }.store(edit @buffer.bytes(place.block), place.at)
  replace(edit @inodes[slot], Inode { name, generation })
}

// Saves everything on the mains, which brings the price to 0.
pub fn FileSystem.sync(edit self) fails Refusal | Fault uses Device {
  if @halted is some(:shut_down) { fail Refusal.shut_down }
  @ledger.save_down_to(edit @buffer, 0)

  @space.reclaim()
  for _, slot in @removed { @vacant.push(slot) }
  @removed.clear()
}

// Reports a new reserve, as the capacitor charges, cools or ages, and saves enough to fit in it.
// If that fails, the old reserve stands, but changes are refused until a call of this succeeds.
pub fn FileSystem.set_reserve(edit self, reserve: Microjoules) fails Refusal | Fault uses Device {
  claim @reserve() == if succeeds { reserve } else { (old self).reserve() }

  if @halted is some(:shut_down) { fail Refusal.shut_down }
  @halted = :reserve_too_low
  @ledger.save_down_to(edit @buffer, @costs().blocks_within(reserve))
  @buffer.set_reserve(reserve)
  @halted = refusal_at(@costs(), reserve)
}

// Saves everything on the capacitor. Call it as soon as the power fails, whatever the last call
// returned. The capacitor is then spent, so changes are refused until the volume is mounted again.
// If the device fails, calling this again carries on from the block that failed.
pub fn FileSystem.emergency_flush(edit self) fails Fault uses Device {
  claim energy_drawn((old self).costs()) <= (old self).price()
  claim Device.read never called

  // The price is for one write of each block, however many changes share it.
  claim if succeeds { energy_drawn((old self).costs()) == (old self).price() }
  claim before Device.write(block, _) { not Device.write(block: block) called }

  // Only the device can make it fail.
  claim fails == (Device.switch_to_capacitor failed _ or Device.write failed _)

  // Each block that was held as the call began is written, or else the call fails and it's still
  // held. Nothing else on the device is touched.
  claim if succeeds { @price() == 0 }
  claim every block, page in old @buffer.pages {
    Device.write(block, page.bytes) returned _ or (fails and @buffer.pages.get(block) == page)
  }

  claim before Device.write(block, bytes) {
    (old @buffer.pages).get(block) is some(page) and bytes == page.bytes
  }

  @halted = :shut_down
  @buffer.emergency_flush()
}
