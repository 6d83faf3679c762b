// The places in the directory: finding a handle's, and putting a file in one or taking it out.

part of flushfs

spec fn FileSystem.has(self, file: File) -> Bool {
  @inodes.get(file.slot) is some(inode)
    and inode.generation == file.generation
    and not inode.name.is_empty()
}

fn FileSystem.inode(self, file: File) -> read Inode fails Refusal {
  inode = @inodes.get(file.slot) else fail Refusal.no_such_file
  if inode.generation != file.generation or inode.name.is_empty() { fail Refusal.no_such_file }
  inode
}

spec fn is_vacant(inodes: [Inode], slot: Slot) -> Bool {
  slot < inodes.size and inodes[slot].name.is_empty()
}

fn vacant_slots(inodes: [Inode]) -> List<Slot> {
  claim every slot: Slot { result.has(slot) == is_vacant(inodes, slot) }
  claim result.all_distinct(slot => slot)

  var vacant = List<Slot>()
  for slot, inode in reverse inodes {
    invariant every listed in vacant { listed >= slot and is_vacant(inodes, listed) }
    invariant every other in slot..inodes.size { not is_vacant(inodes, other) or vacant.has(other) }
    invariant vacant.all_distinct(listed => listed)

    if inode.name.is_empty() { vacant.push(slot) }
  }

  vacant
}

fn check_name(name: Str) fails Refusal {
  if not 1 <= name.size <= max_name_size { fail Refusal.bad_name }
}

// Makes the checks that come first for any new file or log.
fn FileSystem.check_new_file(self, name: Str) fails Refusal {
  check_name(name)
  if @halted is some(refusal) { fail refusal }
}

// Returns the slot that a new file with this name will have.
fn FileSystem.slot_for(edit self, name: Str) -> Slot fails Refusal | Fault {
  proved require @halted is none
  claim @keeps_files(old self) and @space.free_count >= old @space.free_count
  claim @free_blocks() == (old self).free_blocks()
  claim if succeeds {
    result < @inodes.size and @vacant.last() == result and not @buffer.lingering.removed.has(name)
  }

  claim if fails Fault(_) { device_has_failed() }
  claim if fails Refusal(refusal) {
    refusal is :too_many_files and every inode in @inodes { not inode.name.is_empty() }
  }

  if @buffer.lingering.removed.has(name) or (@vacant.is_empty() and not @removed.is_empty()) {
    @sync()
  }

  slot = @vacant.last() else fail Refusal.too_many_files
  @buffer.free_name(name, @layout.entry_place(slot).block)
  slot
}

// Pays for a change to a slot's entry.
fn FileSystem.admit_entry(edit self, slot: Slot) fails Fault {
  proved require @halted is none and slot < @inodes.size
  claim @keeps_files(old self) and @keeps_data_area(old self)
  claim if succeeds { @buffer.has(@layout.entry_place(slot).block) } else { device_has_failed() }
  claim Ledger.admit_shared.calls.size == 1
  claim (old @buffer).room() == 0 or Ledger.make_room never called

  block = @layout.entry_place(slot).block
  @ledger.admit_shared(edit @buffer, slot, Need { block, kind: :directory })
}

// Puts a new file in its slot, and gives it any blocks that it has.
fn FileSystem.occupy(edit self, slot: Slot, inode: Inode) -> File {
  proved require @halted is none and @vacant.last() == slot and @can_add(slot, inode)
  proved require @buffer.has(@layout.entry_place(slot).block)
  claim @keeps_files(old self) and @inodes[slot] == inode
  claim result.slot == slot and @find(inode.name) == result
  claim @free_blocks() == (old self).free_blocks() - inode.block_count()

  store_entry(@layout, edit @buffer, slot, inode.entry())
  use_blocks(edit @space, inode.data_blocks, slot, is_pointer: false)
  use_blocks(edit @space, inode.pointer_blocks, slot, is_pointer: true)
  @inodes[slot] = inode
  proof if @buffer.is_device_sound {
    same_blocks_same_chain(
      @layout,
      @buffer.image(),
      (old @buffer).image(),
      inode.data_blocks,
      inode.pointer_blocks,
    )
  }

  proof others_are_kept(@buffer, old @buffer, old @inodes, old @space.used, slot)
  proof one_file_is_placed(@inodes, old @inodes, @space.used, old @space.used, slot)
  proof one_file_changes(old self, @buffer, @inodes, slot)
  @vacant.pop()
  @slots[inode.name] = slot
  File { slot, generation: inode.generation }
}

// Whether a file has a new name and free blocks, and only lacks its entry.
spec fn FileSystem.can_add(self, slot: Slot, inode: Inode) -> Bool {
  1 <= inode.name.size <= max_name_size
    and not @slots.has(inode.name)
    and not @buffer.lingering.removed.has(inode.name)
    and @inodes.get(slot)?.generation == inode.generation
    and inode.fits(@layout)
    and inode.cut_start is none
    and inode.is_free_in(@space)
    and (not @buffer.is_device_sound
      or has_chain(@layout, @buffer.image(), inode.data_blocks, inode.pointer_blocks))
}

// Takes a file out of its slot, and returns the blocks that it had, in order.
fn FileSystem.vacate(edit self, slot: Slot) -> List<u32> {
  proved require @halted is none and slot < @inodes.size and not is_vacant(@inodes, slot)
  proved require @buffer.has(@layout.entry_place(slot).block)
  claim every block in result { block < @layout.block_count }
  claim @has_removed(old self, slot)

  // A generation is only ever compared, so it may wrap.
  generation = @inodes[slot].generation +% 1
  store_entry(@layout, edit @buffer, slot, Entry { generation })
  gone = replace(edit @inodes[slot], Inode { generation })
  @ledger.discard_own(edit @buffer, slot)
  proof one_file_changes(old self, @buffer, @inodes, slot)
  @slots.swap_remove(gone.name)
  @removed.add(slot)
  blocks = gone.sorted_blocks(proof_only(slot), @space.used)
  @space.retire(blocks)
  blocks
}
