// Renaming a file, in such a way that the device never has one name twice.
//
// The names in a directory block all reach the device together, so a name can pass between its
// files in memory. Blocks reach it in any order, or not at all, so a name has to leave the device
// before it passes to a file in another block.

part of flushfs

// Gives a file or a log a new name, and frees its old one. Its handles go on working. If this
// fails, it keeps its old name.
pub fn FileSystem.rename(edit self, file: File, name: Str) fails Refusal | Fault uses Device {
  claim match (old self).refusal_to_rename(file, name) {
    some(refusal) => fails Refusal(given) and given == refusal and identical(self, old self)
    none => succeeds or (fails Fault and device_has_failed())
  }

  claim if succeeds { @has_renamed(old self, file.slot, name) } else { @inodes == old @inodes }
  claim if succeeds {
    every other: Text { (@find(other) == file) == (other == name) }
  }

  claim if (old self).find(name) == file { identical(self, old self) }

  // However it ends, it costs no file a byte, and the volume no block.
  claim @keeps_bytes(old self)
  claim identical(@space, old @space) and @free_blocks() == (old self).free_blocks()

  // It only writes if the reserve is full, or if the name has to leave another block first.
  claim never uses Device.write except [Ledger.make_room, Buffer.save_changes]
  claim (old @buffer).room() == 0 or Ledger.make_room never called
  claim (old self).is_saved_elsewhere(name, file.slot) or Buffer.save_changes never called

  _ = @inode(file)
  if not 1 <= name.size <= max_name_size { fail Refusal.bad_name }
  holder = @slots.get(name)
  if holder is some(slot) and slot != file.slot { fail Refusal.name_taken }
  if @halted is some(refusal) { fail refusal }
  if holder == file.slot { return }

  @free_name(name, file.slot)
  @admit_entry(file.slot)
  @note_old_name(file.slot)
  @set_name(file.slot, name)
  proof renaming_keeps_bytes(self, old self, file.slot, name)
}

// These are the only reasons to refuse a rename. Want of a block or a slot isn't one of them.
spec fn FileSystem.refusal_to_rename(self, file: File, name: Str) -> Refusal? {
  if not @has(file) { return :no_such_file }
  if not 1 <= name.size <= 100 { return :bad_name }
  if any slot, inode in @inodes { slot != file.slot and inode.name == name } { return :name_taken }
  @halted
}

// Whether the buffer's notes show that the device may have this name, in a directory block other
// than this slot's.
spec fn FileSystem.is_saved_elsewhere(self, name: Str, slot: Slot) -> Bool {
  if slot >= @layout.max_files { return false }
  own = @layout.entry_place(slot).block
  (@buffer.unsure_block(name) else own) != own or any other in 0..@layout.max_files {
    @layout.entry_place(other).block != own
      and @buffer.is_saved_as(@layout.entry_place(other), name)
  }
}

fn FileSystem.set_name(edit self, slot: Slot, name: Str) {
  proved require @halted is none and slot < @inodes.size and not is_vacant(@inodes, slot)
  proved require 1 <= name.size <= max_name_size and not @slots.has(name)
  proved require @buffer.has(@layout.entry_place(slot).block)
  claim @has_renamed(old self, slot, name) and @keeps_data_area(old self)
  claim @buffer.is_device_sound == old @buffer.is_device_sound

  proof file_is_recorded(self, slot)
  @slots.swap_remove(@inodes[slot].name)
  @slots[name] = slot
  @inodes[slot].name = name
  store_entry(@layout, edit @buffer, slot, @inodes[slot].entry())
  proof if @buffer.is_device_sound {
    same_blocks_same_chain(
      @layout,
      @buffer.image(),
      (old @buffer).image(),
      @inodes[slot].data_blocks,
      @inodes[slot].pointer_blocks,
    )
  }

  proof one_file_changes(old self, @buffer, @inodes, slot)
}

// Notes that a file is about to give up its name, if that's the one that it has on the device.
fn FileSystem.note_old_name(edit self, slot: Slot) {
  proved require slot < @inodes.size

  // The device has at most one name for each slot, so this drops at least half of the notes.
  if @old_names.size >= 2 * @inodes.size {
    @old_names.retain((name, holder) => @buffer.is_saved_as(@layout.entry_place(holder), name))
  }

  name = @inodes[slot].name
  if @buffer.is_saved_as(@layout.entry_place(slot), name) { @old_names[name] = slot }
}

// Makes it safe to give this slot a name that no file has.
fn FileSystem.free_name(edit self, name: Str, slot: Slot) fails Fault {
  proved require @halted is none and slot < @inodes.size
  claim @keeps_files(old self) and @keeps_data_area(old self)
  claim if fails { device_has_failed() }
  claim @buffer.room() == (old @buffer).room()
  claim (old self).is_saved_elsewhere(name, slot) or Buffer.save_changes never called

  block = @buffer.unsure_block(name) else @block_with_old_name(name) else return
  if block != @layout.entry_place(slot).block { @buffer.save_changes(block, :names) }
}

fn FileSystem.block_with_old_name(self, name: Str) -> Size? {
  entry = @layout.entry_place(try @old_names.get(name))
  if @buffer.is_saved_as(entry, name) { entry.block } else { none }
}
