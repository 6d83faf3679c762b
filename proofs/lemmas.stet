// The lemmas behind the claims of the file system's calls.

part of flushfs

proof fn writing_nothing(files: FileSystem, before: FileSystem, slot: Slot, at: Size) {
  require files.keeps_files(before)
  require slot < before.inodes.size
    and not is_vacant(before.inodes, slot)
    and at <= before.inodes[slot].size
  claim files.has_written(before, slot, at, [])
}

proof fn writes_join(
  files: FileSystem,
  middle: FileSystem,
  before: FileSystem,
  slot: Slot,
  at: Size,
  bytes: [u8],
  done: Size,
  end: Size,
) {
  require done <= end <= bytes.size
  require middle.has_written(before, slot, at, bytes[..done])
  require files.has_written(middle, slot, at + done, bytes[done..end])
  claim files.has_written(before, slot, at, bytes[..end])
}

proof fn renaming_keeps_bytes(files: FileSystem, before: FileSystem, slot: Slot, name: Str) {
  require files.layout == before.layout and files.has_renamed(before, slot, name)
  require files.keeps_data_area(before)
  claim files.keeps_bytes(before)

  prove every inode in before.inodes {
    every block in inode.data_blocks { files.buffer.keeps_block(before.buffer, block) }
  }
}

spec fn keeps_blocks_of_others(
  buffer: Buffer,
  before: Buffer,
  used: SpecMap<Size, Use>,
  slot: Slot,
) -> Bool {
  every block, use in used { use.slot == slot or buffer.keeps_block(before, block) }
}

proof fn others_are_kept(
  buffer: Buffer,
  before: Buffer,
  inodes: [Inode],
  used: SpecMap<Size, Use>,
  slot: Slot,
) {
  require every other, inode in inodes { inode.is_placed(other, used) }
  require keeps_blocks_of_others(buffer, before, used, slot)
  claim every other, inode in inodes {
    other == slot or every block in inode.data_blocks { buffer.keeps_block(before, block) }
  }
}

proof fn unwritten_bytes_are_kept(
  shape: Layout,
  buffer: Buffer,
  before: Buffer,
  blocks: [u32],
  at: Int,
  count: Int,
) {
  require every index, block in blocks {
    buffer.keeps_block(before, block) or is_overwritten(shape, index, at, count)
  }

  claim not buffer.is_device_sound or every i in 0..1 << 56 {
    at <= i < at + count
      or byte_of(shape, before.image(), blocks, i) is none
      or byte_of(shape, buffer.image(), blocks, i) == byte_of(shape, before.image(), blocks, i)
  }
}

// All the files stay recorded if the one that changed is, and the others' blocks are left alone.
proof fn one_file_changes(before: FileSystem, buffer: Buffer, inodes: [Inode], slot: Slot) {
  spec shape = before.layout
  spec image = buffer.image()

  require slot < inodes.size and inodes == before.inodes.with_item_at(slot, inodes[slot])
  require before.buffer.is_device_sound or not buffer.is_device_sound
  require keeps_blocks_of_others(buffer, before.buffer, before.space.used, slot)
  require not buffer.is_device_sound or is_recorded(shape, image, slot, inodes[slot])
  require not buffer.is_device_sound or every other in 0..inodes.size {
    other == slot or keeps_entry(shape, image, before.buffer.image(), other)
  }

  claim are_recorded(shape, buffer, inodes)

  if buffer.is_device_sound {
    prove every other, inode in inodes { is_recorded(shape, image, other, inode) } by {
      if other != slot {
        file_is_recorded(before, other)
        record_is_kept(shape, image, before.buffer.image(), other, inode)
      }
    }
  }
}

proof fn only_the_bitmap_changes(before: FileSystem, buffer: Buffer) {
  require buffer.is_device_sound == before.buffer.is_device_sound
  require every block: Size {
    block < before.layout.directory_start or is_unchanged(buffer, before.buffer, block)
  }

  claim are_recorded(before.layout, buffer, before.inodes)

  if buffer.is_device_sound {
    prove every slot, inode in before.inodes {
      is_recorded(before.layout, buffer.image(), slot, inode)
    } by {
      file_is_recorded(before, slot)
      record_is_kept(before.layout, buffer.image(), before.buffer.image(), slot, inode)
    }
  }
}

proof fn only_a_free_block_changes(before: FileSystem, buffer: Buffer, block: u32) {
  require buffer.is_device_sound == before.buffer.is_device_sound
  require before.space.free.has(block) and changes_only(buffer, before.buffer, block)
  claim are_recorded(before.layout, buffer, before.inodes)
  claim every inode in before.inodes {
    every other in inode.data_blocks { buffer.keeps_block(before.buffer, other) }
  }

  if buffer.is_device_sound {
    prove every slot, inode in before.inodes {
      is_recorded(before.layout, buffer.image(), slot, inode)
    } by {
      file_is_recorded(before, slot)
      record_is_kept(before.layout, buffer.image(), before.buffer.image(), slot, inode)
    }
  }
}

proof fn only_its_data_is_lost(files: FileSystem, buffer: Buffer, slot: Slot) {
  spec before = files.buffer

  require slot < files.inodes.size and buffer.keeps_all_but(before, files.inodes[slot].data_blocks)

  claim are_recorded(files.layout, buffer, files.inodes)
  claim every other, inode in files.inodes {
    other == slot or every block in inode.data_blocks { buffer.keeps_block(before, block) }
  }

  file_is_recorded(files, slot)
  prove every block in 0..files.layout.data_start { buffer.keeps_block(before, block) }
  prove every block in files.inodes[slot].pointer_blocks { buffer.keeps_block(before, block) }
  if buffer.is_device_sound {
    record_is_kept(files.layout, buffer.image(), before.image(), slot, files.inodes[slot])
  }

  prove keeps_blocks_of_others(buffer, before, files.space.used, slot)
  one_file_changes(files, buffer, files.inodes, slot)
  others_are_kept(buffer, before, files.inodes, files.space.used, slot)
}

// The blanks that are held for a log only replace bytes that it no longer keeps.
proof fn spare_blanks_are_harmless(files: FileSystem, buffer: Buffer, needs: [Need], slot: Slot) {
  spec shape = files.layout
  spec before = files.buffer
  spec log = files.inodes[slot]

  require slot < files.inodes.size and keeps_all_but_blanks(buffer, before, needs, true)
  require every need in needs { not need.is_blank or files.is_spare(slot, need.block) }

  claim are_recorded(shape, buffer, files.inodes)
  claim every other, inode in files.inodes {
    other == slot or every block in inode.data_blocks { buffer.keeps_block(before, block) }
  }

  claim not buffer.is_device_sound or every at in log.start()..log.size {
    files.byte(slot, at) is none or files.byte_on(buffer.image(), slot, at) == files.byte(slot, at)
  }

  file_is_recorded(files, slot)
  prove every block in 0..shape.data_start { buffer.keeps_block(before, block) }
  prove every block in log.pointer_blocks { buffer.keeps_block(before, block) }
  if buffer.is_device_sound {
    record_is_kept(shape, buffer.image(), before.image(), slot, log)
  }

  prove keeps_blocks_of_others(buffer, before, files.space.used, slot)
  one_file_changes(files, buffer, files.inodes, slot)
  others_are_kept(buffer, before, files.inodes, files.space.used, slot)
}

proof fn file_is_recorded(files: FileSystem, slot: Slot) {
  spec inode = files.inodes[slot]

  require slot < files.inodes.size

  claim inode.is_placed(slot, files.space.used)
  claim not files.buffer.is_device_sound
    or is_recorded(files.layout, files.buffer.image(), slot, inode)
}

// The blanks that are held for a step only replace blocks that it overwrites, or that no file has.
proof fn blanks_are_harmless(
  files: FileSystem,
  buffer: Buffer,
  needs: [Need],
  slot: Slot,
  at: Size,
  count: Size,
) {
  spec shape = files.layout
  spec before = files.buffer
  spec inode = files.inodes[slot]

  require slot < files.inodes.size and keeps_all_but_blanks(buffer, before, needs, true)
  require every need in needs {
    not need.is_blank or files.may_be_blank(need.block, slot, at, count)
  }

  claim keeps_blocks_of_others(buffer, before, files.space.used, slot)
  claim every block in 0..shape.data_start { buffer.keeps_block(before, block) }
  claim every index, block in inode.data_blocks {
    buffer.keeps_block(before, block) or is_overwritten(shape, index, at, count)
  }

  claim not buffer.is_device_sound or is_recorded(shape, buffer.image(), slot, inode)

  file_is_recorded(files, slot)
  prove every block in 0..shape.data_start { buffer.keeps_block(before, block) }
  prove every block in inode.pointer_blocks { buffer.keeps_block(before, block) }
  if buffer.is_device_sound {
    record_is_kept(shape, buffer.image(), before.image(), slot, inode)
  }
}

proof fn step_is_held(
  files: FileSystem,
  buffer: Buffer,
  needs: [Need],
  slot: Slot,
  at: Size,
  count: Size,
) {
  require files.can_take_step(slot, at, count) and files.lists_step(needs, slot, at, count)
  require buffer.block_size == files.layout.block_size
    and every need in needs { buffer.has(need.block) }
  claim can_make_step(files.layout, buffer, files.space, files.inodes[slot], slot, at, count)
}

// A step that only changes one file's blocks leaves the other files as they were.
proof fn step_keeps_the_rest(
  files: FileSystem,
  admitted: Buffer,
  buffer: Buffer,
  inodes: [Inode],
  used: SpecMap<Size, Use>,
  slot: Slot,
) {
  spec shape = files.layout
  spec before = files.buffer

  require slot < inodes.size and inodes == files.inodes.with_item_at(slot, inodes[slot])
  require inodes[slot].is_placed(slot, used)
    and every block, use in files.space.used { used.get(block) == use }
  require before.is_device_sound or not admitted.is_device_sound
  require keeps_blocks_of_others(admitted, before, files.space.used, slot)
  require every block in 0..shape.data_start { admitted.keeps_block(before, block) }
  require changes_file(shape, buffer, admitted, slot, inodes[slot])
  require not buffer.is_device_sound or is_recorded(shape, buffer.image(), slot, inodes[slot])

  claim are_recorded(shape, buffer, inodes)
  claim every other, inode in files.inodes {
    other == slot or every block in inode.data_blocks { buffer.keeps_block(before, block) }
  }

  prove keeps_blocks_of_others(buffer, before, files.space.used, slot)
  prove every other in 0..inodes.size {
    not admitted.is_device_sound or keeps_entry(shape, admitted.image(), before.image(), other)
  }

  one_file_changes(files, buffer, inodes, slot)
  others_are_kept(buffer, before, files.inodes, files.space.used, slot)
}

spec fn FileSystem.saved(self) -> Volume {
  Volume { layout: @layout, inodes: @inodes, slots: @slots, space: @space, seen: @buffer.on_device }
}

proof fn flushed_is_whole(files: FileSystem) {
  require files.is_flushed()
  claim files.saved().is_whole()
}

// An ordinary file has fewer than 2^32 blocks, so its size is far from overflowing.
proof fn size_is_limited(files: FileSystem, slot: Slot) {
  require slot < files.inodes.size
  claim files.inodes[slot].is_log() or files.inodes[slot].size <= 1 << 52

  pigeonhole_in_range(files.inodes[slot].data_blocks, block => block, 0, 1 << 32)
}
