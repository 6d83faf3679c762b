// What happens when the device reports an error for a data or pointer block, on the mains.
//
// The block leaves its file's account, so that saving carries on without it, but the buffer still
// holds it. Its file is *stalled* until all such blocks are written, and can't be written to. If
// the file is larger than its entry on the device says, that entry is *held back*, and so its
// directory block stays in the buffer too.

part of ledger

pub fn Ledger.is_stalled(self, slot: Slot) -> Bool {
  claim result == @failed.has(slot)

  // Every append asks, so a sound card doesn't pay for a lookup.
  not @failed.is_empty() and @failed.has(slot)
}

pub fn Ledger.is_set_aside(self, slot: Slot, block: Size) -> Bool {
  claim result == has_failed(@failed, slot, block)

  @failed.get(slot) is some(blocks) and blocks.has(block)
}

spec fn has_failed(failed: FailedBlocks, slot: Slot, block: Size) -> Bool {
  failed.get(slot) is some(blocks) and blocks.has(block)
}

// Whether no file has stalled since then, unless the device has failed.
pub spec fn Ledger.only_stalls_on_error(self, before: Ledger) -> Bool {
  device_has_failed() or every slot, _ in @failed { before.is_stalled(slot) }
}

// Sets a file's oldest data or pointer block aside, after a write of it has failed.
fn Ledger.stall(edit self, buffer: Buffer, slot: Slot, kind: Kind) {
  proved require @covers(buffer) and @count_own(slot, kind) > 0
  claim @covers(buffer) and @owns_part_of(old self)

  block = @oldest(slot, kind)
  @disown_oldest(slot, kind)
  @failed.get_or_insert_by(slot, () => Set()).add(block)
  @owners = proof_only(@owners.with_entry(block, slot))

  // The file may have no share left in its entry's block, if it was saved and then overwritten.
  entry = @layout.entry_place(slot)
  if buffer.has_grown(entry) { @hold_back(slot, entry.block) }
}

fn Ledger.hold_back(edit self, slot: Slot, block: Size) {
  edit share = @sharers.get(block) else return
  if share.sole_member() is some(other) { @ranking.adjust(other, -1) }
  share.held_back.add(slot)
}

// Tries each of a file's failed blocks again, and fails if any is left.
pub fn Ledger.recover(edit self, edit buffer: Buffer, slot: Slot) fails Fault {
  proved require @covers(buffer)
  claim @covers(buffer) and @owns_part_of(old self) and buffer.keeps(old buffer)
  claim if succeeds { not @is_stalled(slot) } else { device_has_failed() }

  @retry(edit buffer, slot)
  if @is_stalled(slot) { fail Fault.io_error }
}

fn Ledger.retry_all(edit self, edit buffer: Buffer) fails Fault {
  proved require @covers(buffer)
  claim @covers(buffer) and @owns_part_of(old self) and buffer.keeps(old buffer)
  claim device_has_failed() or (succeeds and @failed.is_empty())

  for slot in @failed.keys() { @retry(edit buffer, slot) }
}

fn Ledger.retry(edit self, edit buffer: Buffer, slot: Slot) fails Fault {
  proved require @covers(buffer)
  claim @covers(buffer) and @owns_part_of(old self) and buffer.keeps(old buffer)
  claim device_has_failed() or (succeeds and not @is_stalled(slot))

  for block in @failed_blocks(slot) {
    buffer.save(block) catch :io_error { continue }
    @disown_failed(slot, block)
  }
}

// Has the buffer hold a file's directory block in place of one of its failed blocks, which is lost.
pub fn Ledger.admit_instead(edit self, edit buffer: Buffer, slot: Slot, dropped: Size) fails Fault {
  proved require @covers(buffer) and @is_set_aside(slot, dropped) and slot < @layout.max_files
  proved require not buffer.has(@layout.entry_place(slot).block)
    and buffer.block_count == @layout.block_count
  claim @covers(buffer)
  claim every block, owner in @owners { (old @owners).get(block) == owner }
  claim every block: Size {
    not @has_shared(block)
      or (old self).has_shared(block)
      or block == @layout.entry_place(slot).block
  }

  block = @layout.entry_place(slot).block
  buffer.load_instead(block, dropped)
  @disown_failed(slot, dropped)
  @join(slot, block)
}

fn Ledger.discard_failed(edit self, edit buffer: Buffer, slot: Slot) {
  proved require @covers(buffer)
  claim @covers(buffer) and @owns_part_of(old self) and not @is_stalled(slot)
  claim drops_only(buffer, old buffer, old self, slot)

  for block in @failed_blocks(slot) {
    buffer.discard(block)
    @disown_failed(slot, block)
  }
}

fn Ledger.failed_blocks(self, slot: Slot) -> List<Size> {
  blocks = @failed.get(slot) else return []
  blocks.keys()
}

// Forgets a failed block that has left the buffer.
fn Ledger.disown_failed(edit self, slot: Slot, block: Size) {
  proved require has_failed(@failed, slot, block)

  if @failed[slot].size == 1 {
    @stop_holding_back(slot)
    @failed.swap_remove(slot)
  } else {
    @failed[slot].swap_remove(block)
  }

  @owners = proof_only(@owners.without(block))
}

// Makes an entry that was held back an ordinary change again.
fn Ledger.stop_holding_back(edit self, slot: Slot) {
  proved require slot < @layout.max_files

  block = @layout.entry_place(slot).block
  if not (@sharers.get(block) is some(share) and share.held_back.has(slot)) { return }
  if not @shares(slot, block) { @join(slot, block) }
  @sharers[block].held_back.swap_remove(slot)
  if @sharers[block].sole_member() is not none { @ranking.adjust(slot, 1) }
}

// Once all else is saved, this writes the directory blocks that are left, so that the entries that
// are held back don't keep their neighbors off the device.
fn Ledger.save_neighbors(self, edit buffer: Buffer) fails Fault {
  proved require @covers(buffer) and @accounts.is_empty()
  claim buffer.holds_the_same_as(old buffer) and buffer.keeps(old buffer)
  claim if fails { device_has_failed() }

  for block, share in @sharers {
    buffer.save_except_sizes(block, share.held_back.map(slot => @layout.entry_place(slot).at))
  }
}
