// Renaming a file. internals/lingering.stet says why the device never gets one name twice.

part of flushfs

// Gives a file or a log a new name, and frees its old one. Its handles go on working. If this
// fails, it keeps its old name.
pub fn FileSystem.rename(edit self, file: File, name: Str) fails Refusal | Fault uses Device {
  claim match (old self).refusal_to_rename(file, name) {
    some(refusal) => fails Refusal(given) and given == refusal and identical(self, old self)
    none => succeeds or (fails Fault and device_has_failed())
  }

  claim if succeeds { @has_renamed(old self, file.slot, name) } else { @inodes == old @inodes }
  claim if succeeds {
    every other: Text { (@find(other) == file) == (other == name) }
  }

  claim if (old self).find(name) == file { identical(self, old self) }

  // However it ends, it costs no file a byte, and the volume no block.
  claim @keeps_bytes(old self)
  claim identical(@space, old @space) and @free_blocks() == (old self).free_blocks()

  // It only writes if the reserve is full, or if the name has to leave another block first.
  claim never uses Device.write except [Ledger.make_room, Buffer.save_changes]
  claim (old @buffer).room() == 0 or Ledger.make_room never called
  claim (old self).lingers_elsewhere(name, file.slot) or Buffer.save_changes never called

  _ = @inode(file)
  check_name(name)
  holder = @slots.get(name)
  if holder is some(slot) and slot != file.slot { fail Refusal.name_taken }
  if @halted is some(refusal) { fail refusal }
  if holder == file.slot { return }

  entry = @layout.entry_place(file.slot)
  @buffer.free_name(name, entry.block)
  @admit_entry(file.slot)
  @buffer.give_up_name(entry, @inodes[file.slot].name, is_removal: false)
  @set_name(file.slot, name)
  proof renaming_keeps_bytes(self, old self, file.slot, name)
}

// These are the only reasons to refuse a rename. Want of a block or a slot isn't one of them.
spec fn FileSystem.refusal_to_rename(self, file: File, name: Str) -> Refusal? {
  if not @has(file) { return :no_such_file }
  if not 1 <= name.size <= 100 { return :bad_name }
  if any slot, inode in @inodes { slot != file.slot and inode.name == name } { return :name_taken }
  @halted
}

// Whether the device may still have this name, in a directory block other than this slot's.
spec fn FileSystem.lingers_elsewhere(self, name: Str, slot: Slot) -> Bool {
  slot < @layout.max_files
    and @buffer.lingering.blocks.get(name) is some(block)
    and block != @layout.entry_place(slot).block
}

fn FileSystem.set_name(edit self, slot: Slot, name: Str) {
  proved require @halted is none and slot < @inodes.size and not is_vacant(@inodes, slot)
  proved require 1 <= name.size <= max_name_size and not @slots.has(name)
  proved require @buffer.has(@layout.entry_place(slot).block)
  claim @has_renamed(old self, slot, name) and @keeps_data_area(old self)
  claim @buffer.is_device_sound == old @buffer.is_device_sound

  proof file_is_recorded(self, slot)
  @slots.swap_remove(@inodes[slot].name)
  @slots[name] = slot
  @inodes[slot].name = name
  store_entry(@layout, edit @buffer, slot, @inodes[slot].entry())
  proof if @buffer.is_device_sound {
    same_blocks_same_chain(
      @layout,
      @buffer.image(),
      (old @buffer).image(),
      @inodes[slot].data_blocks,
      @inodes[slot].pointer_blocks,
    )
  }

  proof one_file_changes(old self, @buffer, @inodes, slot)
}
