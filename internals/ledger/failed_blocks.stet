// What happens when the device reports an error for a data or pointer block, on the mains.
//
// That block has *failed*. It leaves its file's account, so that saving carries on without it, but
// the buffer still holds it. Its file is *stalled* until all such blocks are written, and can't be
// written to. If the file is larger than its entry on the device says, it *pins* its directory
// block, which then stays in the buffer too.

part of ledger

pub fn Ledger.is_stalled(self, slot: Slot) -> Bool {
  claim result == @failed.has(slot)

  // Every append asks, so a sound card doesn't pay for a lookup.
  not @failed.is_empty() and @failed.has(slot)
}

spec fn has_failed(failed: FailedBlocks, slot: Slot, block: Size) -> Bool {
  failed.get(slot) is some(blocks) and blocks.has(block)
}

// Whether no file has stalled since then, unless the device has failed.
pub spec fn Ledger.only_stalls_on_error(self, before: Ledger) -> Bool {
  device_has_failed() or every slot, _ in @failed { before.failed.has(slot) }
}

// Records that a write of a file's oldest data or pointer block has failed.
fn Ledger.stall(edit self, buffer: Buffer, slot: Slot, kind: Kind) {
  proved require @covers(buffer) and @count_own(slot, kind) > 0
  claim @covers(buffer) and @owns_part_of(old self)
  claim @accounts.size == old @accounts.size and @accounts.has(slot)
  claim count_data(@accounts) == count_data(old @accounts) - Int(kind is :data)
  claim every other: Kind {
    @count_own(slot, other)
      == (old self).count_own(slot, other) - Int((other is :data) == (kind is :data))
  }

  claim every block: Size {
    @stays_after(slot, block) or not (old self).stays_after(slot, block)
  }

  block = @oldest(slot, kind)
  @disown_oldest(slot, kind)
  @own_failed(slot, block)

  // The file may have no share left in its entry's block, if it was saved and then overwritten.
  entry = @layout.entry_place(slot)
  if buffer.has_grown(entry) and @sharers.has(entry.block) {
    @change_share(slot, entry.block, :pin)
  }
}

fn Ledger.own_failed(edit self, slot: Slot, block: Size) {
  proved require not @owners.has(block) and not @sharers.has(block) and slot < @layout.max_files
  claim identical(@owners, (old @owners).with_entry(block, slot)) and @failed.has(slot)
  claim every other: Size {
    has_failed(@failed, slot, other) == (other == block or has_failed(old @failed, slot, other))
  }

  @failed.get_or_insert_by(slot, () => Set()).add(block)
  @owners = proof_only(@owners.with_entry(block, slot))
}

// Tries each of a file's failed blocks again, and fails if any is left.
pub fn Ledger.recover(edit self, edit buffer: Buffer, slot: Slot) fails Fault {
  proved require @covers(buffer)
  claim @loses_nothing(old self, buffer, old buffer)
  claim if succeeds { not @is_stalled(slot) } else { device_has_failed() }

  @retry(edit buffer, slot)
  if @is_stalled(slot) { fail Fault.io_error }
}

fn Ledger.retry_all(edit self, edit buffer: Buffer) fails Fault {
  proved require @covers(buffer)
  claim @loses_nothing(old self, buffer, old buffer)
  claim @only_stalls_on_error(old self)
  claim device_has_failed() or (succeeds and every slot: Slot { not @failed.has(slot) })
  claim @has_retried(old self, buffer, old buffer)

  slots = @failed.keys()
  for done, slot in slots {
    invariant @loses_nothing(old self, buffer, old buffer)
    invariant @only_stalls_on_error(old self) and @has_retried(old self, buffer, old buffer)
    invariant device_has_failed() or every i in 0..done { not @failed.has(slots[i]) }

    @retry(edit buffer, slot)
  }
}

// Whether some blocks have been saved, or else nothing has changed.
spec fn Ledger.has_retried(self, before: Ledger, buffer: Buffer, old_buffer: Buffer) -> Bool {
  if buffer.size() < old_buffer.size() {
    @work_left(buffer) < before.work_left(old_buffer)
  } else {
    buffer.size() == old_buffer.size() and identical(self, before)
  }
}

fn Ledger.retry(edit self, edit buffer: Buffer, slot: Slot) fails Fault {
  proved require @covers(buffer)
  claim @loses_nothing(old self, buffer, old buffer)
  claim @only_stalls_on_error(old self)
  claim device_has_failed() or (succeeds and not @is_stalled(slot))
  claim @has_retried(old self, buffer, old buffer)

  blocks = @failed_blocks(slot)
  for done, block in blocks {
    // The prover can find this one by itself, but may take minutes to.
    invariant @loses_nothing(old self, buffer, old buffer)
    invariant @only_stalls_on_error(old self) and @has_retried(old self, buffer, old buffer)
    invariant every i in done..blocks.size { has_failed(@failed, slot, blocks[i]) }
    invariant device_has_failed() or every other: Size {
      not has_failed(@failed, slot, other) or blocks[done..].has(other)
    }

    buffer.save(block) catch :io_error { continue }
    @disown_failed(slot, block)
  }

  proof stalled_file_has_a_block(self, slot)
}

fn Ledger.discard_failed(edit self, edit buffer: Buffer, slot: Slot) {
  proved require @covers(buffer)
  claim @covers(buffer) and @owns_part_of(old self) and not @is_stalled(slot)
  claim drops_only(buffer, old buffer, old self, slot)

  blocks = @failed_blocks(slot)
  for done, block in blocks {
    invariant @covers(buffer)
      and @owns_part_of(old self)
      and drops_only(buffer, old buffer, old self, slot)
    invariant every other: Size {
      has_failed(@failed, slot, other) == blocks[done..].has(other)
    }

    prove has_failed(@failed, slot, block) and @owners.get(block) == slot
    buffer.discard(block)
    @disown_failed(slot, block)
  }

  proof stalled_file_has_a_block(self, slot)
}

proof fn stalled_file_has_a_block(ledger: Ledger, slot: Slot) {
  claim not ledger.failed.has(slot) or any block: Size { has_failed(ledger.failed, slot, block) }

  if ledger.failed.get(slot) is some(blocks) {
    prove has_failed(ledger.failed, slot, blocks.key_at(0))
  }
}

fn Ledger.failed_blocks(self, slot: Slot) -> List<Size> {
  claim every block: Size { result.has(block) == has_failed(@failed, slot, block) }
  claim result.all_distinct(block => block)

  blocks = @failed.get(slot) else return []
  blocks.keys()
}

// Forgets a failed block that has left the buffer.
fn Ledger.disown_failed(edit self, slot: Slot, block: Size) {
  proved require has_failed(@failed, slot, block)
  claim (old @owners).get(block) == slot and identical(@owners, (old @owners).without(block))
  claim every other: Size { @sharers.has(other) == (old @sharers).has(other) }
  claim every other: Size {
    has_failed(@failed, slot, other) == (other != block and has_failed(old @failed, slot, other))
  }

  claim every other, _ in @failed { (old @failed).has(other) }
  claim @accounts.size <= old @accounts.size + 1
    and count_data(@accounts) == count_data(old @accounts)

  if @failed[slot].size == 1 {
    @unpin(slot)
    @failed.swap_remove(slot)
  } else {
    @failed[slot].swap_remove(block)
  }

  @owners = proof_only(@owners.without(block))
}

// Turns a file's pin on its directory block, if it has one, into an ordinary share.
fn Ledger.unpin(edit self, slot: Slot) {
  proved require slot < @layout.max_files
  claim every block: Size {
    @sharers.has(block) == (old @sharers).has(block) and not has_pin(@sharers, slot, block)
  }

  claim @accounts.size <= old @accounts.size + 1
    and count_data(@accounts) == count_data(old @accounts)

  block = @layout.entry_place(slot).block
  if not (@sharers.get(block) is some(share) and share.pinned_by.has(slot)) { return }
  if not @shares(slot, block) { @change_share(slot, block, :join) }
  @change_share(slot, block, :unpin)
}

// Once all else is saved, this writes the directory blocks that are left, so that the stalled
// files that pinned them don't keep their neighbors off the device.
fn Ledger.save_neighbors(self, edit buffer: Buffer) fails Fault {
  proved require @covers(buffer) and @accounts.is_empty()
  claim buffer.holds_the_same_as(old buffer) and buffer.keeps(old buffer)
  claim if fails { device_has_failed() }

  for block, share in @sharers {
    stalled = share.pinned_by.map(slot => @layout.entry_place(slot).at)
    buffer.save_changes(block, :all_but_growth(stalled))
  }
}
