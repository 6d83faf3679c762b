// Reading and writing the bytes of a file.

part of flushfs

pub fn FileSystem.size(self, file: File) -> Size fails Refusal { @inode(file).size }

// Fills `into` from this position, and returns how many bytes it read. That's fewer only if the
// file ends first.
pub fn FileSystem.read(self, file: File, at: Size, edit into: [u8]) -> Int fails Refusal | Fault
    uses Device {
  inode = @inode(file)
  block_size = @layout.block_size
  total = max(0, min(into.size, inode.size - at))
  var done = 0, scratch = List<u8>()
  while done < total {
    decreases total - done

    place = @layout.split(at + done)
    block = inode.data_blocks[place.block]
    count = min(total - done, block_size - place.at)
    edit piece = into[done..done + count]
    if @buffer.get(block) is some(unsaved) {
      piece.copy_from(unsaved[place.at..place.at + count])
    } else if count == block_size {
      Device.read(block, edit piece)
    } else {
      scratch.grow_to(block_size, 0)
      Device.read(block, edit scratch)
      piece.copy_from(scratch[place.at..place.at + count])
    }

    done += count
  }

  total
}

pub fn FileSystem.read_all(self, file: File) -> List<u8> fails Refusal | Fault uses Device {
  var bytes = List.filled(@size(file), u8(0))
  _ = @read(file, 0, edit bytes)
  bytes
}

// Adds bytes to the end of a file, as `write` does.
pub fn FileSystem.append(edit self, file: File, bytes: [u8]) fails Refusal | Fault uses Device {
  size = @size(file)
  if @halted is none and @append_if_paid_for(file.slot, bytes) { return }
  @write(file, size, bytes)
}

// Most small appends fit in a last block that's already in the price, as is the file's entry. They
// need no planning. Returns false, having done nothing, for any other.
fn FileSystem.append_if_paid_for(edit self, slot: Slot, bytes: [u8]) -> Bool {
  edit inode = @inodes[slot]
  end = @layout.split(inode.size)
  if end.at == 0 or bytes.size > @layout.block_size - end.at { return false }
  entry = @layout.entry_place(slot)
  if not @ledger.shares(slot, entry.block) { return false }
  edit last_block = @buffer.get(inode.data_blocks[end.block]) else return false

  last_block[end.at..end.at + bytes.size].copy_from(bytes)
  inode.size += bytes.size
  layout.store_size(edit @buffer.bytes(entry.block), entry.at, inode.size)
  true
}

// Writes bytes at a position in a file or at its end. If this returns, they'll survive a power cut.
//
// It works in steps of a block's length, so it can write far more than the reserve covers. If the
// device fails, the steps so far stay done. A write no longer than a block is all or nothing.
pub fn FileSystem.write(edit self, file: File, at: Size, bytes: [u8]) fails Refusal | Fault
    uses Device {
  size = @size(file)
  if @halted is some(refusal) { fail refusal }
  if at > size { fail Refusal.past_end }
  new_blocks = @layout.blocks_for(at + bytes.size) - @layout.blocks_for(size)
  if new_blocks > @free_blocks() { fail Refusal.no_space }
  if new_blocks > @space.free_count { @sync() }

  step = @layout.block_size
  for done in 0..bytes.size by step {
    @write_step(file.slot, at + done, bytes[done..min(done + step, bytes.size)])
  }
}

// Every block that the step touches is paid for first, and nothing after that can fail. So a cut
// never finds a step half made.
fn FileSystem.write_step(edit self, slot: Slot, at: Size, bytes: [u8]) fails Fault {
  block_size = @layout.block_size
  end = at + bytes.size
  start = @layout.split(at)
  entry = @layout.entry_place(slot)
  inode = @inodes[slot]
  extends = end > inode.size
  grows = end > inode.data_blocks.size * block_size
  in_first = min(bytes.size, block_size - start.at)

  var needs = List<Need>()
  for index in start.block..=@layout.split(end - 1).block {
    if inode.data_blocks.get(index) is some(block) {
      needs.push(Need { block, kind: :data, is_blank: in_first == block_size })
    }
  }

  if extends { needs.push(Need { block: entry.block, kind: :directory }) }
  if grows { @plan_growth(inode, edit needs) }
  @ledger.admit(edit @buffer, slot, needs)

  if grows { @grow(slot) }
  if extends {
    @inodes[slot].size = end
    layout.store_size(edit @buffer.bytes(entry.block), entry.at, end)
  }

  blocks = @inodes[slot].data_blocks[start.block..]
  @buffer.bytes(blocks[0])[start.at..start.at + in_first].copy_from(bytes[..in_first])
  if in_first < bytes.size {
    @buffer.bytes(blocks[1])[..bytes.size - in_first].copy_from(bytes[in_first..])
  }
}

// Lists the blocks that `grow` will touch, apart from the directory's.
fn FileSystem.plan_growth(self, inode: Inode, edit needs: List<Need>) {
  if inode.pointer_blocks.last() is some(block) { needs.push(Need { block, kind: :pointer }) }
  @plan_new_block(@space.next(), :data, edit needs)
  if @next_pointer_index(inode) == 0 {
    @plan_new_block(@space.next_but_one(), :pointer, edit needs)
  }
}

fn FileSystem.plan_new_block(self, block: u32, kind: Kind, edit needs: List<Need>) {
  needs.push(Need { block, kind, is_blank: true })
  needs.push_unique(@bitmap_need(block))
}

fn FileSystem.bitmap_need(self, block: u32) -> Need {
  Need { block: @layout.bit_place(block).block, kind: :bitmap }
}

// Where a file's next data block goes in its pointer block. At 0, it needs a new one.
fn FileSystem.next_pointer_index(self, inode: Inode) -> Int {
  inode.data_blocks.size % @layout.pointers_per_block()
}

// Gives a file one more data block.
fn FileSystem.grow(edit self, slot: Slot) {
  index = @next_pointer_index(@inodes[slot])
  data_block = @allocate(Use { slot, is_pointer: false, index: @inodes[slot].data_blocks.size })
  if index == 0 { @add_pointer_block(slot) }

  edit inode = @inodes[slot]
  pointer_block = inode.pointer_blocks[inode.pointer_blocks.size - 1]
  @buffer.bytes(pointer_block).store_le32(layout.data_pointer_at(index), data_block)
  inode.data_blocks.push(data_block)
}

fn FileSystem.add_pointer_block(edit self, slot: Slot) {
  block = @allocate(Use { slot, is_pointer: true, index: @inodes[slot].pointer_blocks.size })
  edit chain = @inodes[slot].pointer_blocks
  if chain.last() is some(previous) {
    @buffer.bytes(previous).store_le32(layout.next_pointer_at, block)
  } else {
    entry = @layout.entry_place(slot)
    layout.store_first_pointer(edit @buffer.bytes(entry.block), entry.at, block)
  }

  chain.push(block)
}

fn FileSystem.allocate(edit self, use: Use) -> u32 {
  block = @space.use_next(proof_only(use))
  @mark(block, is_free: false)
  block
}

fn FileSystem.mark(edit self, block: u32, is_free: Bool) {
  place = @layout.bit_place(block)
  layout.set_free(edit @buffer.bytes(place.block)[place.at], block, is_free)
}
