// Reading and writing the bytes of a file.

part of flushfs

// For a log, this counts every byte that was ever appended.
pub fn FileSystem.size(self, file: File) -> Size fails Refusal {
  claim if @has(file) { succeeds and result == @inodes[file.slot].size } else { fails }

  @inode(file).size
}

// The position of the oldest byte that a log still has. An ordinary file starts at 0.
pub fn FileSystem.start(self, file: File) -> Size fails Refusal {
  claim if @has(file) { succeeds and result == @inodes[file.slot].start() } else { fails }
  claim if succeeds and not @is_read_only() {
    result == if @limit(file) is some(limit) { max(0, @size(file) - limit) } else { 0 }
  }

  @inode(file).start()
}

// How many bytes a log keeps. An ordinary file has no limit.
pub fn FileSystem.limit(self, file: File) -> Size? fails Refusal {
  claim if @has(file) {
    succeeds and result != 0 and (result else 0) == @inodes[file.slot].limit
  } else {
    fails
  }

  inode = @inode(file)
  if inode.is_log() { inode.limit } else { none }
}

// Fills `into` from this position, and returns how many bytes it read. That's fewer only if the
// file ends first. A position before a log's start is refused.
pub fn FileSystem.read(self, file: File, at: Size, edit into: [u8]) -> Int fails Refusal | Fault
    uses Device {
  claim if @has(file) and at >= @inodes[file.slot].start() {
    succeeds or (fails Fault and device_has_failed())
  } else {
    fails Refusal
  }

  claim if succeeds {
    result == max(0, min(into.size, @inodes[file.slot].size - at))
  }

  claim every disk: Image {
    if succeeds and reads_agree_with(disk) { @reads_as(disk, file.slot, at, into[..result]) }
  }

  claim before Device.read(block, bytes) {
    block < @layout.block_count and bytes.size == @layout.block_size
  }

  inode = @inode(file)
  if at < inode.start() { fail Refusal.before_start }
  block_size = @layout.block_size
  total = max(0, min(into.size, inode.size - at))
  var done = 0, scratch = List<u8>()
  while done < total {
    invariant 0 <= done <= total and scratch.size <= block_size
    invariant every disk: Image {
      if reads_agree_with(disk) { @reads_as(disk, file.slot, at, into[..done]) }
    }

    decreases total - done

    offset = inode.offset(@layout, at + done)
    proof kept_byte_has_a_block(@layout, inode, at + done)
    place = @layout.split(offset)
    block = inode.data_blocks[place.block]
    count = min(total - done, block_size - place.at)
    proof piece_is_in_one_block(@layout, offset, count)
    proof piece_is_unbroken(@layout, inode, at + done, count)
    edit piece = into[done..done + count]
    if @buffer.get(block) is some(unsaved) {
      piece.copy_from(unsaved[place.at..place.at + count])
    } else if count == block_size {
      Device.read(block, edit piece)
    } else {
      scratch.grow_to(block_size, 0)
      Device.read(block, edit scratch)
      piece.copy_from(scratch[place.at..place.at + count])
    }

    done += count
  }

  total
}

// Returns the bytes from a file's start to its end.
pub fn FileSystem.read_all(self, file: File) -> List<u8> fails Refusal | Fault uses Device {
  claim if @has(file) { succeeds or (fails Fault and device_has_failed()) } else { fails Refusal }
  claim if succeeds {
    result.size == @inodes[file.slot].size - @inodes[file.slot].start()
  }

  claim every disk: Image {
    if succeeds and reads_agree_with(disk) {
      @reads_as(disk, file.slot, @inodes[file.slot].start(), result)
    }
  }

  start = @start(file)
  var bytes = List.filled(@size(file) - start, u8(0))
  _ = @read(file, start, edit bytes)
  bytes
}

// Adds bytes to the end of a file, as `write` does.
pub fn FileSystem.append(edit self, file: File, bytes: [u8]) fails Refusal | Fault uses Device {
  spec end = (old @inodes).get(file.slot)?.size else 0
  claim match (old self).refusal_to_write(file, end, bytes.size) {
    some(refusal) => fails Refusal(given) and given == refusal and identical(self, old self)
    none => succeeds or (fails Fault and device_has_failed())
  }

  claim if succeeds { @has_written(old self, file.slot, end, bytes) }
  claim if fails Fault(_) { @has_written_part(old self, file.slot, end, bytes) }
  claim if succeeds { not @ledger.is_stalled(file.slot) }

  size = @size(file)
  if @halted is none and @append_if_paid_for(file.slot, bytes) { return }
  @write(file, size, bytes)
}

// Most small appends fit in a last block that's already in the price, as is the file's entry. They
// need no planning. Returns false, having done nothing, for any other.
fn FileSystem.append_if_paid_for(edit self, slot: Slot, bytes: [u8]) -> Bool {
  proved require @halted is none and slot < @inodes.size and not is_vacant(@inodes, slot)
  claim result or identical(self, old self)
  claim if result {
    @has_written(old self, slot, (old @inodes)[slot].size, bytes)
  }

  claim if result {
    (old self).refusal_to_grow(slot, (old @inodes)[slot].size + bytes.size) is none
  }

  proof size_is_limited(self, slot)
  size = @inodes[slot].size
  end = @layout.split(size)
  if end.at == 0 or bytes.size > @layout.block_size - end.at or size + bytes.size > max_size {
    return false
  }

  not @ledger.is_stalled(slot)
    and @ledger.shares(slot, @layout.entry_place(slot).block)
    and @append_in_block(slot, bytes)
}

// Appends bytes that all belong in one of a file's blocks. Returns false if that isn't held.
inline fn FileSystem.append_in_block(edit self, slot: Slot, bytes: [u8]) -> Bool {
  spec was = (old @inodes)[slot]
  proved require @can_append(slot, bytes.size) and @buffer.has(@layout.entry_place(slot).block)
  proved require @inodes[slot].has_block_for(@layout, bytes.size)
  claim result == (old self).holds(slot, was.size) and (result or identical(self, old self))
  claim @buffer.holds_the_same_as(old @buffer) and @inodes[slot].data_blocks == was.data_blocks
  claim if result { @has_written(old self, slot, was.size, bytes) }

  proof end_is_in_a_block(@layout, was, bytes.size)
  proof file_is_recorded(self, slot)
  edit inode = @inodes[slot]
  offset = inode.offset(@layout, inode.size)
  if not store_in_block(@layout, edit @buffer, inode.data_blocks, offset, bytes) { return false }

  spec stored = @buffer
  proof data_keeps_records(@layout, stored, old @buffer, @space, slot, inode)
  inode.size += bytes.size
  store_size(@layout, edit @buffer, slot, inode.size)
  proof same_blocks_same_bytes(@layout, @buffer.image(), stored.image(), inode.data_blocks)
  proof append_keeps_the_rest(@layout, @buffer.image(), (old @buffer).image(), was, bytes)
  prove keeps_blocks_of_others(@buffer, old @buffer, @space.used, slot)
  proof others_are_kept(@buffer, old @buffer, old @inodes, @space.used, slot)
  proof if stored.is_device_sound {
    same_blocks_same_chain(
      @layout,
      @buffer.image(),
      stored.image(),
      inode.data_blocks,
      inode.pointer_blocks,
    )
  }

  proof one_file_changes(old self, @buffer, @inodes, slot)
  true
}

spec fn FileSystem.can_append(self, slot: Slot, count: Size) -> Bool {
  @halted is none
    and slot < @inodes.size
    and not is_vacant(@inodes, slot)
    and @inodes[slot].size + count <= max_size
}

// Whether the buffer holds the block for this position in a file.
spec fn FileSystem.holds(self, slot: Slot, at: Int) -> Bool {
  inode = @inodes.get(slot) else return false
  inode.block_at(@layout, at) is some(block) and @buffer.has(block)
}

// Writes bytes at a position in a file or at its end. If this returns, they'll survive a power cut.
// A log can only be written at its end.
//
// It works in steps of a block's length, so it can write far more than the reserve covers. If the
// device fails, the steps so far stay done. A write no longer than a block is all or nothing.
//
// If any of the file's blocks has failed, it first tries those again, and fails if one of them
// does.
pub fn FileSystem.write(edit self, file: File, at: Size, bytes: [u8]) fails Refusal | Fault
    uses Device {
  claim match (old self).refusal_to_write(file, at, bytes.size) {
    some(refusal) => fails Refusal(given) and given == refusal and identical(self, old self)
    none => succeeds or (fails Fault and device_has_failed())
  }

  claim if succeeds { @has_written(old self, file.slot, at, bytes) }
  claim if fails Fault(_) { @has_written_part(old self, file.slot, at, bytes) }
  claim if succeeds { not @ledger.is_stalled(file.slot) }

  size = @size(file)
  if @halted is some(refusal) { fail refusal }
  if at > size { fail Refusal.past_end }
  is_log = @inodes[file.slot].is_log()
  if is_log and at < size { fail Refusal.append_only }
  if is_log and at + bytes.size > max_size { fail Refusal.too_long }
  proof size_is_limited(self, file.slot)
  new_blocks = if is_log {
    0
  } else {
    @layout.blocks_for(at + bytes.size) - @layout.blocks_for(size)
  }

  if new_blocks > @free_blocks() { fail Refusal.no_space }

  {
    @ledger.recover(edit @buffer, file.slot)
    if new_blocks > @space.free_count { @sync() }
  } catch e {
    proof writing_nothing(self, old self, file.slot, at)
    prove @has_written(old self, file.slot, at, bytes[..0])
    fail e
  }

  proof writing_nothing(self, old self, file.slot, at)

  step = @layout.block_size
  var done = 0
  while done < bytes.size {
    invariant 0 <= done <= bytes.size and (done % step == 0 or done == bytes.size)
    invariant not @ledger.is_stalled(file.slot)

    // The steps so far amount to one write, so a failure leaves a whole number of them.
    invariant @has_written(old self, file.slot, at, bytes[..done])
    invariant is_log
      or @layout.blocks_for(at + bytes.size) - @layout.blocks_for(@inodes[file.slot].size)
        <= @space.free_count

    end = min(done + step, bytes.size)
    proof more_bytes_take_more_blocks(@layout, at + end, at + bytes.size)
    spec middle = self
    piece = bytes[done..end]
    (if is_log {
      @log_step(file.slot, piece)
    } else {
      @write_step(file.slot, at + done, piece)
    }) catch fault {
      proof writes_join(self, middle, old self, file.slot, at, bytes, done, done)
      fail fault
    }

    prove not @ledger.is_stalled(file.slot)

    // This step carries on from where those ended.
    proof writes_join(self, middle, old self, file.slot, at, bytes, done, end)
    done = end
  }
}

// These are the only reasons to refuse a write. How much is unsaved isn't one of them.
spec fn FileSystem.refusal_to_write(self, file: File, at: Size, count: Int) -> Refusal? {
  if not @has(file) { return :no_such_file }
  if @halted is some(refusal) { return refusal }
  if at > @inodes[file.slot].size { return :past_end }
  if at < @inodes[file.slot].size and @inodes[file.slot].is_log() { return :append_only }
  @refusal_to_grow(file.slot, at + count)
}

// A log is never refused for want of space.
spec fn FileSystem.refusal_to_grow(self, slot: Slot, size: Int) -> Refusal? {
  if (try @inodes.get(slot)).is_log() {
    return if size <= max_size { none } else { :too_long }
  }

  if @has_space(slot, size) { none } else { :no_space }
}

// Whether the data area could hold all the files, if this one had this size.
spec fn FileSystem.has_space(self, slot: Slot, size: Int) -> Bool {
  inode = @inodes.get(slot) else return false
  others = count_blocks(@inodes) - inode.data_blocks.size - inode.pointer_blocks.size
  data_blocks = @layout.data_blocks_for(size)
  others + data_blocks + @layout.pointer_blocks_for(data_blocks)
    <= @layout.block_count - @layout.data_start
}

// Every block that the step touches is paid for first, and nothing after that can fail. So a cut
// never finds a step half made.
fn FileSystem.write_step(edit self, slot: Slot, at: Size, bytes: [u8]) fails Fault {
  spec was = (old @inodes)[slot]
  proved require @halted is none and @can_take_step(slot, at, bytes.size)
  proved require not @ledger.is_stalled(slot)
  claim if succeeds { not @ledger.is_stalled(slot) } else { device_has_failed() }
  claim Ledger.admit_write.calls.size == 1
  claim @has_written(old self, slot, at, if succeeds { bytes } else { [] })
  claim @space.free_count + @layout.blocks_for(@inodes[slot].size)
    == old @space.free_count + @layout.blocks_for(was.size)

  needs = @plan_step(slot, at, bytes.size)
  @ledger.admit_write(edit @buffer, slot, needs) catch fault {
    proof writing_nothing(self, old self, slot, at)
    fail fault
  }

  spec admitted = @buffer
  prove every block, owner in @ledger.owners {
    @space.used.get(block)?.slot == owner
      or (owner == slot
        and was.outgrows(@layout, at + bytes.size)
        and (old self).is_about_to_get(slot, block))
  }

  proof blanks_are_harmless(old self, admitted, needs, slot, at, bytes.size)
  proof step_is_held(old self, admitted, needs, slot, at, bytes.size)
  proof file_is_recorded(old self, slot)
  make_step(@layout, edit @buffer, edit @space, edit @inodes[slot], slot, at, bytes)

  proof one_file_is_placed(@inodes, old @inodes, @space.used, old @space.used, slot)
  proof step_keeps_the_rest(old self, admitted, @buffer, @inodes, @space.used, slot)
  proof unwritten_bytes_are_kept(@layout, admitted, old @buffer, was.data_blocks, at, bytes.size)
}
