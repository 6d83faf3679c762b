// Renaming a file, in such a way that the device never has one name twice.
//
// The names in a directory block all reach the device together, so a name can pass between its
// files in memory. Blocks reach it in any order, or not at all, so a name has to leave the device
// before it passes to a file in another block.

part of flushfs

// Gives a file or a log a new name, and frees its old one. Its handles go on working. If this
// fails, it keeps its old name.
pub fn FileSystem.rename(edit self, file: File, name: Str) fails Refusal | Fault uses Device {
  _ = @inode(file)
  if not 1 <= name.size <= max_name_size { fail Refusal.bad_name }
  holder = @slots.get(name)
  if holder is some(slot) and slot != file.slot { fail Refusal.name_taken }
  if @halted is some(refusal) { fail refusal }
  if holder == file.slot { return }

  @free_name(name, file.slot)
  @admit_entry(file.slot)
  @note_old_name(file.slot)
  @set_name(file.slot, name)
}

fn FileSystem.set_name(edit self, slot: Slot, name: Str) {
  @slots.swap_remove(@inodes[slot].name)
  @slots[name] = slot
  @inodes[slot].name = name
  store_entry(@layout, edit @buffer, slot, @inodes[slot].entry())
}

// Notes that a file is about to give up its name, if that's the one that it has on the device.
fn FileSystem.note_old_name(edit self, slot: Slot) {
  // The device has at most one name for each slot, so this drops at least half of the notes.
  if @old_names.size >= 2 * @inodes.size {
    @old_names.retain((name, holder) => @buffer.is_saved_as(@layout.entry_place(holder), name))
  }

  name = @inodes[slot].name
  if @buffer.is_saved_as(@layout.entry_place(slot), name) { @old_names[name] = slot }
}

// Makes it safe to give this slot a name that no file has.
fn FileSystem.free_name(edit self, name: Str, slot: Slot) fails Fault {
  holder = @old_names.get(name) else return
  entry = @layout.entry_place(holder)
  if entry.block != @layout.entry_place(slot).block and @buffer.is_saved_as(entry, name) {
    @buffer.save_names(entry.block)
  }
}
