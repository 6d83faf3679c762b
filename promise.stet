// The words for the claims about what a file holds.
//
// A file's bytes are those of the buffer's image, which is what the device would have after a
// flush. Each of these holds as long as the device gives back what was written to it.

part of flushfs

// A byte of a file. It's none if this mount has never written or changed the block that has it.
spec fn FileSystem.byte(self, slot: Slot, at: Int) -> u8? { @byte_on(@buffer.image(), slot, at) }

spec fn FileSystem.byte_on(self, image: Image, slot: Slot, at: Int) -> u8? {
  inode = try @inodes.get(slot)
  byte_of(@layout, image, inode.data_blocks, inode.offset_of(@layout, at))
}

// Whether these are a file's bytes from this position: those in the buffer, and otherwise the
// disk's.
spec fn FileSystem.reads_as(self, disk: Image, slot: Slot, at: Int, bytes: [u8]) -> Bool {
  every i, byte in bytes { (@byte_over(disk, slot, at + i) else byte) == byte }
}

spec fn FileSystem.byte_over(self, disk: Image, slot: Slot, at: Int) -> u8? {
  block = try (try @inodes.get(slot)).block_at(@layout, at)
  if @buffer.has(block) { @byte(slot, at) } else { @byte_on(disk, slot, at) }
}

spec fn FileSystem.keeps_files(self, before: FileSystem) -> Bool { @keeps_others(before, -1) }

// Whether every file, apart from the one in this slot, has the same name, size and bytes. A vacant
// slot may get a file, but keeps its generation.
spec fn FileSystem.keeps_others(self, before: FileSystem, changed: Int) -> Bool {
  @layout == before.layout
    and (before.buffer.is_device_sound or not @buffer.is_device_sound)
    and every slot, inode in before.inodes {
      slot == changed
        or (inode.name.is_empty() and @inodes.get(slot)?.generation == inode.generation)
        or (@inodes.get(slot) == inode
          and every block in inode.data_blocks { @buffer.keeps_block(before.buffer, block) })
    }
}

spec fn FileSystem.keeps_data_area(self, before: FileSystem) -> Bool {
  every block: Size {
    block < @layout.data_start or @buffer.keeps_block(before.buffer, block)
  }
}

// Whether only this file is gone, and its slot has moved on from the generation in its handle.
spec fn FileSystem.has_removed(self, before: FileSystem, slot: Slot) -> Bool {
  was = before.inodes.get(slot) else return false
  @keeps_others(before, slot)
    and is_vacant(@inodes, slot)
    and @inodes[slot].generation == was.generation +% 1
}

// Whether a file now has this name, and every slot is otherwise as it was.
spec fn FileSystem.has_renamed(self, before: FileSystem, slot: Slot, name: Str) -> Bool {
  was = before.inodes.get(slot) else return false
  @inodes == before.inodes.with_item_at(slot, Inode { ..was, name })
}

// Whether every file has each byte that it was known to have, whatever its name now is.
spec fn FileSystem.keeps_bytes(self, before: FileSystem) -> Bool {
  not @buffer.is_device_sound or every slot: Slot {
    every at: Size {
      before.byte(slot, at) is none or @byte(slot, at) == before.byte(slot, at)
    }
  }
}

// Whether a file now has these bytes at this position, and nothing else has changed in any file.
// A log only has the bytes from its start.
spec fn FileSystem.has_written(self, before: FileSystem, slot: Slot, at: Int, bytes: [u8]) -> Bool {
  was = before.inodes.get(slot) else return false
  inode = @inodes.get(slot) else return false
  @keeps_others(before, slot)
    and inode.name == was.name
    and inode.generation == was.generation
    and inode.limit == was.limit
    and inode.size == max(was.size, at + bytes.size)
    and (not @buffer.is_device_sound or every i in inode.start()..inode.size {
      if at <= i < at + bytes.size {
        @byte(slot, i) == bytes[i - at]
      } else {
        before.byte(slot, i) is none or @byte(slot, i) == before.byte(slot, i)
      }
    })
}

// Whether a write was cut short after a whole number of blocks' lengths, which may be none.
spec fn FileSystem.has_written_part(
  self,
  before: FileSystem,
  slot: Slot,
  at: Int,
  bytes: [u8],
) -> Bool {
  any done in 0..bytes.size + 1 {
    done % @layout.block_size == 0 and @has_written(before, slot, at, bytes[..done])
  }
}

// A file that's kept has each byte that it was known to have.
pub proof fn kept_files_keep_their_bytes(
  files: FileSystem,
  before: FileSystem,
  changed: Int,
  slot: Slot,
  at: Size,
) {
  require files.keeps_others(before, changed) and files.buffer.is_device_sound
  require slot != changed and not is_vacant(before.inodes, slot)
  claim before.byte(slot, at) is none or files.byte(slot, at) == before.byte(slot, at)
}

// Whether a byte of a block is part of the size of a file, one of whose blocks has failed a write.
spec fn FileSystem.is_size_of_failed_file(self, block: Size, at: Int) -> Bool {
  any Device.write(bad, _) failed _ {
    @space.used.get(bad) is some(use)
      and use.slot < @layout.max_files
      and @layout.entry_place(use.slot).block == block
      and is_in_size(@layout.entry_place(use.slot).at, at)
  }
}

spec fn FileSystem.is_flushed(self) -> Bool { @buffer.size() == 0 and @buffer.is_device_sound }

// Whether everything has been written, and the reads so far have given it back.
spec fn FileSystem.is_on_device(self) -> Bool {
  @is_flushed() and reads_agree_with(@buffer.on_device) and superblock_gives(@layout)
}

// The main promise, as a claim about the calls that follow a cut. Nothing but a test calls this.
//
// Unless the device fails or gives back other bytes than it was given, the next mount has the file,
// with the size and the bytes that it had.
fn read_after_cut(edit files: FileSystem, file: File) -> List<u8>
    fails Refusal | VolumeError | Fault {
  spec before = old files
  claim if before.has(file) and files.is_on_device() {
    not fails Refusal and not fails VolumeError.damaged(_)
  }

  claim if succeeds and before.has(file) and files.is_on_device() {
    start = before.inodes[file.slot].start()
    result.size == before.inodes[file.slot].size - start
      and every i, byte in result { (before.byte(file.slot, start + i) else byte) == byte }
  }

  files.emergency_flush()
  prove every at in 0..1 << 56 {
    not before.has(file)
      or not files.buffer.is_device_sound
      or before.byte(file.slot, at) is none
      or files.byte_on(files.buffer.on_device, file.slot, at) == before.byte(file.slot, at)
  }

  mount(files.costs(), files.reserve()).read_all(file)
}

// The same promise for names: the next mount finds just what this one does, whatever is looked up.
fn find_after_cut(edit files: FileSystem, name: Str) -> File? fails VolumeError | Fault {
  claim if files.is_on_device() { never fails VolumeError.damaged(_) }
  claim if succeeds and files.is_on_device() { result == (old files).find(name) }

  files.emergency_flush()
  mount(files.costs(), files.reserve()).find(name)
}
