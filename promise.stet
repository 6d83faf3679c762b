// The words for the claims about what a file holds.
//
// A file's bytes are those of the buffer's image, which is what the device would have after a
// flush. Each of these holds as long as the device gives back what was written to it.

part of flushfs

// A byte of a file. It's none if this mount has never written or changed the block that has it.
spec fn FileSystem.byte(self, slot: Slot, at: Int) -> u8? {
  byte_of(@layout, @buffer.image(), (try @inodes.get(slot)).data_blocks, at)
}

spec fn FileSystem.keeps_files(self, before: FileSystem) -> Bool { @keeps_others(before, -1) }

// Whether every file, apart from the one in this slot, has the same name, size and bytes.
spec fn FileSystem.keeps_others(self, before: FileSystem, changed: Int) -> Bool {
  @layout == before.layout
    and (before.buffer.is_device_sound or not @buffer.is_device_sound)
    and every slot, inode in before.inodes {
      slot == changed
        or inode.name.is_empty()
        or (@inodes.get(slot) == inode
          and every block in inode.data_blocks { @buffer.keeps_block(before.buffer, block) })
    }
}

// Whether a file now has these bytes at this position, and nothing else has changed in any file.
spec fn FileSystem.has_written(self, before: FileSystem, slot: Slot, at: Int, bytes: [u8]) -> Bool {
  was = before.inodes.get(slot) else return false
  inode = @inodes.get(slot) else return false
  @keeps_others(before, slot)
    and inode.name == was.name
    and inode.generation == was.generation
    and inode.size == max(was.size, at + bytes.size)
    and (not @buffer.is_device_sound or every i in 0..inode.size {
      if at <= i < at + bytes.size {
        @byte(slot, i) == bytes[i - at]
      } else {
        before.byte(slot, i) is none or @byte(slot, i) == before.byte(slot, i)
      }
    })
}

proof fn writing_nothing(files: FileSystem, before: FileSystem, slot: Slot, at: Size) {
  require files.keeps_files(before)
  require slot < before.inodes.size
    and not is_vacant(before.inodes, slot)
    and at <= before.inodes[slot].size
  claim files.has_written(before, slot, at, [])
}

proof fn writes_join(
  files: FileSystem,
  middle: FileSystem,
  before: FileSystem,
  slot: Slot,
  at: Size,
  bytes: [u8],
  done: Size,
  end: Size,
) {
  require done <= end <= bytes.size
  require middle.has_written(before, slot, at, bytes[..done])
  require files.has_written(middle, slot, at + done, bytes[done..end])
  claim files.has_written(before, slot, at, bytes[..end])
}

// Whether a write was cut short after a whole number of blocks' lengths, which may be none.
spec fn FileSystem.has_written_part(
  self,
  before: FileSystem,
  slot: Slot,
  at: Int,
  bytes: [u8],
) -> Bool {
  any done in 0..bytes.size + 1 {
    done % @layout.block_size == 0 and @has_written(before, slot, at, bytes[..done])
  }
}

spec fn keeps_blocks_of_others(
  buffer: Buffer,
  before: Buffer,
  used: SpecMap<Size, Use>,
  slot: Slot,
) -> Bool {
  every block, use in used { use.slot == slot or buffer.keeps_block(before, block) }
}

proof fn others_are_kept(
  buffer: Buffer,
  before: Buffer,
  inodes: [Inode],
  used: SpecMap<Size, Use>,
  slot: Slot,
) {
  require every other, inode in inodes { inode.is_placed(other, used) }
  require keeps_blocks_of_others(buffer, before, used, slot)
  claim every other, inode in inodes {
    other == slot or every block in inode.data_blocks { buffer.keeps_block(before, block) }
  }
}

proof fn same_blocks_same_bytes(shape: Layout, image: Image, before: Image, blocks: [u32]) {
  require every block in blocks { image.get(block) == before.get(block) }
  claim every i in 0..blocks.size * shape.block_size {
    byte_of(shape, image, blocks, i) == byte_of(shape, before, blocks, i)
  }
}

// Whether a step writes the whole of a file's block with this index.
spec fn is_overwritten(shape: Layout, index: Int, at: Int, count: Int) -> Bool {
  at == index * shape.block_size and count == shape.block_size
}

proof fn unwritten_bytes_are_kept(
  shape: Layout,
  buffer: Buffer,
  before: Buffer,
  blocks: [u32],
  old_blocks: [u32],
  at: Int,
  count: Int,
) {
  require old_blocks.is_prefix_of(blocks)
  require every index, block in old_blocks {
    buffer.keeps_block(before, block) or is_overwritten(shape, index, at, count)
  }

  claim not buffer.is_device_sound or every i in 0..blocks.size * shape.block_size {
    at <= i < at + count
      or byte_of(shape, before.image(), old_blocks, i) is none
      or byte_of(shape, buffer.image(), blocks, i) == byte_of(shape, before.image(), old_blocks, i)
  }
}
