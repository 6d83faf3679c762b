// A write-back file system whose unsaved changes always fit in its backup capacitor.
//
// A change is acknowledged when its call returns. It may then be only in memory, but the reserve is
// enough to save it, along with all the others. When the power fails, call `emergency_flush`.
//
// This file has the calls that mount a volume, open and remove its files, and save them. Those that
// read and write are in contents.stet, `open_log` is in logs.stet, and `rename` in renaming.stet.

pub module

must only panic explicitly
must terminate

part bitmap, contents, logs, planning, promise, renaming, slots, proofs/lemmas

import ./device { Device, Fault, Geometry }
import ./energy { Costs, Microjoules, exact_price }
import ./internals/buffer {
  Buffer, Image, Kind, device_has_failed, energy_drawn, has_stopped, reads_agree_with,
}
import ./internals/edits {
  byte_of, can_make_step, changes_file, changes_only, data_keeps_records, is_unchanged, make_step,
  mark, same_blocks_same_bytes, store_entry, store_in_block, store_size,
}
import ./internals/inodes {
  Inode, are_placed, count_blocks, one_file_is_placed, step_grows_by_one, use_blocks,
}
import ./internals/layout {
  Entry, Layout, is_in_size, more_bytes_take_more_blocks, piece_is_in_one_block, step_spans_two,
}
import ./internals/ledger { Ledger, Need, keeps_all_but_blanks }
import ./internals/lingering { LingeringNames }
import ./internals/ranking { Slot }
import ./internals/records {
  are_recorded, entry_of, has_chain, has_link, is_recorded, keeps_entry, links_make_a_chain,
  record_is_kept, same_blocks_same_chain,
}
import ./internals/rings {
  append_keeps_the_rest, end_is_in_a_block, kept_byte_has_a_block, next_block_is_spare,
  piece_is_unbroken,
}
import ./internals/salvage
import ./internals/space { Space, Use }
import ./internals/volume { Volume, are_named, superblock_gives, was_read }

pub type VolumeError = volume.VolumeError

// What a mount that only reads found wrong.
// - `blocks` has the directory and pointer blocks that were found damaged, in order.
// - `cut_short` has the names of the files that are only there in part, sorted by their bytes.
pub type Damage = salvage.Damage

// The longest name, in bytes.
pub const max_name_size = layout.max_name_size

// The reserve has to pay for this many blocks, which is the most that one step of a write touches:
// two data blocks, two pointer blocks, two of the bitmap and one of the directory.
pub const min_reserve_blocks = 7

// A size has to fit in a Size. Only a log could ever get this far.
const max_size = (1 << 56) - 1

// Why a call was refused. No file has changed.
pub type Refusal =
  | bad_name
  | no_such_file
  | past_end
  | too_many_files
  | no_space
  | reserve_too_low
  | shut_down
  | read_only
  | bad_limit
  | not_a_log
  | other_limit
  | before_start
  | append_only
  | too_long
  | name_taken

Refusal is Shown {
  fn text(self) -> Text {
    match self {
      :bad_name => "a name has to have from 1 to {max_name_size} bytes"
      :no_such_file => "the file isn't on this volume"
      :past_end => "a write can't start past the end of its file"
      :no_space => "the volume doesn't have room for the whole write"
      :too_many_files => "the volume has as many files as it was formatted for"
      :reserve_too_low => "the reserve is too low to accept changes"
      :shut_down => "there has been an emergency flush, so the volume has to be mounted again"
      :read_only => "the volume is only open for reading"
      :bad_limit => "a log's limit can't be 0"
      :not_a_log => "an ordinary file has that name"
      :other_limit => "the log with that name has another limit"
      :before_start => "the log no longer has the bytes before its start"
      :append_only => "a log can only be written at its end"
      :too_long => "a log's size has to stay below 2^56 bytes"
      :name_taken => "another file has that name"
    }
  }
}

// Refers to a file of one volume. It needn't be closed, and still works after the next mount.
pub type File { slot: Slot, generation: u64 }

File is Equal

// How many blocks of each kind an emergency flush would write.
pub data Pending {
  data_blocks: Int,
  directory_blocks: Int,
  pointer_blocks: Int,
  bitmap_blocks: Int,
}

// It's unique because two copies would give out the same blocks and count on the same reserve.
pub unique type FileSystem {
  layout: Layout,
  inodes: List<Inode>,
  slots: Map<Text, Slot>,
  space: Space,
  buffer: Buffer,
  ledger: Ledger,
  // A mount puts the lowest last, so that new files share directory blocks.
  vacant: List<Slot>,
  // The files removed since the last sync. The device may still have their entries, so their slots
  // and blocks aren't used again until the next one. Otherwise a crash with no emergency flush
  // could leave one file's bytes in another.
  removed: Set<Slot> = Set(),
  // Why changes are being refused, if they are.
  halted: Refusal?,
  // How many bitmap blocks the mount had to rewrite.
  pub readonly repairs: Int,
  // What `mount_read_only` had to pass over. It's empty after an ordinary mount.
  pub readonly damage: Damage = Damage {},
}
  claim @buffer.block_size == @layout.block_size and @buffer.block_count == @layout.block_count
  claim @inodes.size == @layout.max_files and @ledger.layout == @layout
  claim are_placed(@layout, @inodes, @space) and are_named(@inodes, @slots)
  // After a flush, the directory and the pointer blocks would describe these very files.
  claim are_recorded(@layout, @buffer, @inodes)
  // A slot that's waiting to be used again has no file, and is only listed once.
  claim every slot in @vacant { is_vacant(@inodes, slot) }
  claim @vacant.all_distinct(slot => slot)
  claim every slot in @removed { is_vacant(@inodes, slot) and not @vacant.has(slot) }
  // No slot and no block is ever lost.
  claim every slot, inode in @inodes {
    not inode.name.is_empty() or @vacant.has(slot) or @removed.has(slot)
  }
  claim @space.free_count + @space.retired.size + count_blocks(@inodes) == @space.end - @space.start
  // Each unsaved block is in the account of the file that has it, until the capacitor is spent.
  claim @halted is some(:shut_down) or @ledger.covers(@buffer)
  claim every block, owner in @ledger.owners { @space.used.get(block)?.slot == owner }
  claim every block: Size { not @ledger.has_shared(block) or block < @layout.data_start }
  // Changes are only accepted on a reserve that pays for any one step.
  claim match @halted {
    none => @buffer.capacity() >= min_reserve_blocks
    some(refusal) => refusal is :reserve_too_low | :shut_down | :read_only
  }
  claim @is_read_only() or every inode in @inodes { inode.cut_start is none }
  // A mount that only reads stays that way, and never has anything to write.
  claim if @is_read_only() {
    @buffer.size() == 0
      and @removed.is_empty()
      and @buffer.lingering.removed.is_empty()
      and @space.retired.is_empty()
  }
  claim every pub method { @is_read_only() == (old self).is_read_only() }
  // It never writes. With `old self` here, the prover would follow every call down to its writes.
  claim every pub method { not @is_read_only() or Device.write never called }
  claim every pub method except [set_reserve, emergency_flush] { @halted == old @halted }
  // Nothing but a write, a rename or a removal changes a file, whether the call succeeds or fails.
  claim every pub method except [open, append, write, rename, remove] { @keeps_files(old self) }
  claim every pub method { @costs() == (old self).costs() }
  claim every pub method except [set_reserve] { @reserve() == (old self).reserve() }

// Once a volume is mounted, the buffer sees every write, and every read that a change depends on.
claim never uses Device.write except [
  Buffer.save,
  Buffer.save_changes,
  Buffer.write_through,
  Buffer.emergency_flush,
  format,
  mount,
]

claim never uses Device.read except [Buffer.load, FileSystem.read, mount, mount_read_only]

// A name only lingers if the device had it as its file gave it up, or if a write of it has failed.
claim never uses LingeringNames.add except [Buffer.give_up_name, buffer.write_directory]

// Ordinary work never spends the reserve.
claim never uses Device.switch_to_capacitor except [FileSystem.emergency_flush]

// Erases the device, and makes an empty volume with room for this many files.
pub fn format(max_files: u32) fails VolumeError | Fault uses Device { volume.format(max_files) }

// Opens the volume on the device. `reserve` is the energy that the capacitor is sure to give.
pub fn mount(costs: Costs, reserve: Microjoules) -> FileSystem fails VolumeError | Fault
    uses Device {
  claim if succeeds { result.costs() == costs and result.reserve() == reserve }
  claim if succeeds {
    result.is_open_if_paid_for() and result.buffer.is_device_sound
  }

  claim if succeeds { was_read(result.buffer.on_device) }

  // After a flush, the volume is never found damaged, and has the same files.
  claim every before: FileSystem {
    if before.is_on_device() {
      if succeeds {
        result.layout == before.layout and result.inodes == before.inodes
      } else {
        never fails VolumeError.damaged(_)
      }
    }
  }

  // Once the files have been read, only a failed write or a loss of power can make it fail.
  claim if fails {
    Volume.load failed _ or Device.write failed _ or Device.read failed Fault.no_power
  }

  claim if succeeds { result.buffer.size() == 0 }
  claim before Device.write(block, _) {
    any Volume.load() returned loaded { 0 < block < loaded.layout.directory_start }
  }

  prove every before: FileSystem {
    if before.is_flushed() { before.saved().is_whole() }
  } by {
    flushed_is_whole(before)
  }

  loaded = Volume.load()
  repairs = loaded.repair_bitmap()
  buffer = Buffer.new(loaded.layout.geometry(), costs, reserve, loaded.seen)
  assemble(loaded, buffer, refusal_at(costs, reserve), repairs, Damage {})
}

// Opens what's left of a volume that's damaged, or whose card has turned read-only. Files may be
// left out or cut short, so look at the result's `damage`. Nothing is ever written to the device.
pub fn mount_read_only(costs: Costs) -> FileSystem fails VolumeError | Fault uses Device {
  claim never uses Device.write
  claim if succeeds {
    result.is_read_only() and result.costs() == costs and result.reserve() == 0
  }

  // It gives each file whose entry and pointer blocks are intact, unless that has a rival.
  claim if succeeds { salvage.has_intact_files(result.layout, result.inodes) }

  // No damage past the superblock can make it fail.
  claim if fails {
    volume.read_superblock failed _ or Device.read failed Fault.no_power
  }

  (salvaged, damage) = salvage.load(volume.read_superblock())
  buffer = Buffer.for_damaged(salvaged.layout.geometry(), costs)
  assemble(salvaged, buffer, :read_only, repairs: 0, damage)
}

pub fn FileSystem.costs(self) -> Costs { @buffer.costs }

pub fn FileSystem.reserve(self) -> Microjoules { @buffer.reserve }

// The running price, which is the energy that an emergency flush would take now.
pub fn FileSystem.price(self) -> Microjoules {
  claim result <= @reserve()

  @buffer.price()
}

// What the price is for. Unlike `price`, this looks at every unsaved block.
pub fn FileSystem.pending(self) -> Pending {
  Pending {
    data_blocks: @buffer.count(:data),
    directory_blocks: @buffer.count(:directory),
    pointer_blocks: @buffer.count(:pointer),
    bitmap_blocks: @buffer.count(:bitmap),
  }
}

// How many blocks are free for data and pointers.
pub fn FileSystem.free_blocks(self) -> Int { @space.free_count + @space.retired.size }

// Every file's name, sorted by its bytes.
pub fn FileSystem.names(self) -> List<Text> {
  claim every name: Text { result.has(name) == (@find(name) is not none) }

  @slots.keys().sorted()
}

pub fn FileSystem.find(self, name: Str) -> File? {
  claim match result {
    some(file) => @has(file) and @inodes[file.slot].name == name
    none => every inode in @inodes { inode.name.is_empty() or inode.name != name }
  }

  slot = try @slots.get(name)
  File { slot, generation: @inodes[slot].generation }
}

// Returns the file with this name, after making an empty one if there's none.
pub fn FileSystem.open(edit self, name: Str) -> File fails Refusal | Fault uses Device {
  claim @keeps_files(old self)
  claim if succeeds { @find(name) == result and @has(result) }
  claim if succeeds and (old self).find(name) is none { @inodes[result.slot].size == 0 }
  claim if old @halted is not none {
    if (old self).find(name) is none { fails Refusal } else { succeeds }
  }

  claim if fails Fault(_) { device_has_failed() }
  claim if fails Refusal(refusal) {
    (old self).find(name) is none and match refusal {
      :bad_name => not 1 <= name.size <= max_name_size
      :too_many_files => every inode in old @inodes { not inode.name.is_empty() }
      else => old @halted == refusal
    }
  }

  if @find(name) is some(file) { return file }
  @check_new_file(name)
  slot = @slot_for(name)
  @admit_entry(slot)
  @occupy(slot, Inode { name, generation: @inodes[slot].generation })
}

// Removes a file, and drops its unsaved bytes. If the device fails, the file is either gone or
// whole.
pub fn FileSystem.remove(edit self, file: File) fails Refusal | Fault uses Device {
  claim if fails Fault(_) { device_has_failed() }
  claim if (old self).has(file) and old @halted is none {
    never fails Refusal
  } else {
    fails Refusal and identical(self, old self)
  }

  claim if succeeds { not @has(file) }
  claim @keeps_files(old self) or @has_removed(old self, file.slot)

  _ = @inode(file)
  if @halted is some(refusal) { fail refusal }

  @ledger.admit_removal(edit @buffer, file.slot, @inodes[file.slot].data_blocks)
  proof only_its_data_is_lost(old self, @buffer, file.slot)
  @buffer.give_up_name(@layout.entry_place(file.slot), @inodes[file.slot].name, is_removal: true)
  blocks = @vacate(file.slot)
  @mark_all(file.slot, blocks, is_free: true)
}

// Saves everything on the mains, which brings the price to 0. If a file's data or pointer block
// can't be written, this saves every other file before it fails.
pub fn FileSystem.sync(edit self) fails Refusal | Fault uses Device {
  claim if fails Fault(_) { device_has_failed() }
  claim if fails Refusal(refusal) { @halted == refusal and refusal is :shut_down }
  claim if (old self).is_read_only() { succeeds }
  claim @free_blocks() == (old self).free_blocks()

  claim if succeeds and not @is_read_only() {
    every slot: Slot { not @ledger.is_stalled(slot) }
  }

  // What removed files had is only used again once their removal is on the device.
  claim if fails {
    identical(@space, old @space) and identical(@removed, old @removed)
  }

  claim if succeeds {
    @price() == 0
      and @space.retired.is_empty()
      and @removed.is_empty()
      and @buffer.lingering.removed.is_empty()
  }

  if @halted is some(:shut_down) { fail Refusal.shut_down }
  if @is_read_only() { return }
  @ledger.sync(edit @buffer)

  @buffer.free_removed_names()
  @space.reclaim()
  @vacant.append(@removed.keys())
  @removed.clear()
}

// Reports a new reserve, as the capacitor charges, cools or ages, and saves enough to fit in it.
// If that fails, the old reserve stands, but changes are refused until a call of this succeeds.
// A mount that only reads goes on refusing them.
pub fn FileSystem.set_reserve(edit self, reserve: Microjoules) fails Refusal | Fault uses Device {
  claim @reserve() == if succeeds { reserve } else { (old self).reserve() }
  claim if succeeds { @is_open_if_paid_for() or @is_read_only() } else { @halted is not none }
  claim if fails { device_has_failed() or old @halted is some(:shut_down) }
  claim if (old self).is_read_only() { succeeds }

  if @halted is some(:shut_down) { fail Refusal.shut_down }
  if @is_read_only() { return @buffer.set_reserve(reserve) }
  @halted = :reserve_too_low
  @ledger.save_down_to(edit @buffer, @costs().blocks_within(reserve))
  @buffer.set_reserve(reserve)
  @halted = refusal_at(@costs(), reserve)
}

// Saves everything on the capacitor. Call it as soon as the power fails, whatever the last call
// returned. The capacitor is then spent, so changes are refused until the volume is mounted again.
//
// It carries on past a write error, and fails with it at the end. A file whose data or pointer
// block failed only grows as far as that block's data. Calling this again tries what's left.
pub fn FileSystem.emergency_flush(edit self) fails Fault uses Device {
  claim energy_drawn((old self).costs()) <= (old self).price()
  claim Device.read never called
  claim before Device.write(_, _) { Device.switch_to_capacitor returned _ }

  // The price is for one write of each block, however many changes share it.
  claim if succeeds { energy_drawn((old self).costs()) == (old self).price() }
  claim before Device.write(block, _) { not Device.write(block: block) called }

  claim if (old self).is_read_only() { succeeds and Device.switch_to_capacitor never called }

  // Only the device can make it fail.
  claim fails == (Device.switch_to_capacitor failed _ or Device.write failed _)

  // Each block that was held as the call began is written, or else the call fails and it's still
  // held. Nothing else on the device is touched.
  claim if succeeds { @price() == 0 and @buffer.image() == @buffer.on_device }
  claim every block, page in old @buffer.pages {
    Device.write(block, page.bytes) returned _ or (fails and @buffer.pages.get(block) == page)
  }

  // Only a loss of power stops it early, and that does so at once.
  claim has_stopped() or every block, _ in old @buffer.pages { Device.write(block: block) called }
  claim before Device.write(_, _) { Device.write never failed Fault.no_power }

  // A block that fails harms no other file: every byte that's written is the latest, apart from the
  // size of the file that has that block.
  claim before Device.write(block, bytes) {
    (old @buffer.pages).get(block) is some(page)
      and bytes.size == page.bytes.size
      and every at in 0..bytes.size {
        bytes[at] == page.bytes[at] or (old self).is_size_of_failed_file(block, at)
      }
  }

  if not @is_read_only() { @halted = :shut_down }
  @buffer.emergency_flush(@ledger.entries())
}

// Puts a volume that a mount has read together with an empty buffer.
fn assemble(
  take found: Volume,
  take buffer: Buffer,
  halted: Refusal?,
  repairs: Int,
  take damage: Damage,
) -> FileSystem {
  proved require found.adds_up() and found.inodes.size == found.layout.max_files
  proved require buffer.block_size == found.layout.block_size
    and buffer.block_count == found.layout.block_count
  proved require buffer.size() == 0 and buffer.lingering.removed.is_empty()
  proved require are_recorded(found.layout, buffer, found.inodes)
  proved require halted is some(:read_only)
    or (halted == refusal_at(buffer.costs, buffer.reserve)
      and every inode in found.inodes { inode.cut_start is none })

  Volume { layout: shape, inodes, slots, space, .. } = take found
  vacant = vacant_slots(inodes)
  FileSystem {
    layout: shape,
    inodes,
    slots,
    space,
    buffer,
    ledger: Ledger.new(shape),
    vacant,
    halted,
    repairs,
    damage,
  }
}

fn refusal_at(costs: Costs, reserve: Microjoules) -> Refusal? {
  if costs.blocks_within(reserve) < min_reserve_blocks { :reserve_too_low } else { none }
}

// Whether changes are accepted, unless the reserve can't pay for the costliest step.
spec fn FileSystem.is_open_if_paid_for(self) -> Bool {
  if exact_price(@costs(), min_reserve_blocks) <= @reserve() {
    @halted is none
  } else {
    @halted is some(:reserve_too_low)
  }
}

fn FileSystem.is_read_only(self) -> Bool { @halted is some(:read_only) }
