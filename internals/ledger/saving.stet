// Choosing what to save on the mains, and saving it.

part of ledger

// Tries every block once, and fails at the end if any is left.
pub fn Ledger.sync(edit self, edit buffer: Buffer) fails Fault {
  proved require @covers(buffer)
  claim @loses_nothing(old self, buffer, old buffer)
  claim if succeeds { buffer.size() == 0 and @failed.is_empty() } else { device_has_failed() }

  @retry_all(edit buffer)
  @save_accounts(edit buffer)
  proof if buffer.size() > 0 { some_file_is_waiting(self, buffer) }
  if not @failed.is_empty() {
    prove @failed.has(@failed.key_at(0))
    @save_neighbors(edit buffer)
    fail Fault.io_error
  }
}

// Saves a log's data and then its entry, without waiting for the files that share the entry's
// block.
pub fn Ledger.save_log(edit self, edit buffer: Buffer, slot: Slot, entry: Place) fails Fault {
  proved require @covers(buffer) and buffer.can_have_entry(entry.at) and not @is_stalled(slot)
  claim @loses_nothing(old self, buffer, old buffer)
  claim if succeeds { not @is_stalled(slot) } else { device_has_failed() }

  if @accounts.has(slot) { @save_own(edit buffer, slot, :data, 0) }
  if @is_stalled(slot) { fail Fault.io_error }
  buffer.save_changes(entry.block, :entry(entry.at))
}

// Saves until the reserve can pay for these blocks too.
fn Ledger.make_room(edit self, edit buffer: Buffer, needs: [Need]) fails Fault {
  proved require @covers(buffer) and needs.size <= buffer.capacity()
  claim @loses_nothing(old self, buffer, old buffer)
  claim @only_stalls_on_error(old self)
  claim if succeeds { count_missing(needs, buffer) <= buffer.room() } else { device_has_failed() }

  if not @save_to_fit(edit buffer, needs, buffer.capacity(), may_save_all: true) {
    fail Fault.io_error
  }
}

// Saves until the buffer holds no more than this many blocks, for a reserve that has fallen.
pub fn Ledger.save_down_to(edit self, edit buffer: Buffer, blocks: Int) fails Fault {
  proved require @covers(buffer) and blocks >= 0
  claim @loses_nothing(old self, buffer, old buffer)
  claim if succeeds { buffer.size() <= blocks } else { device_has_failed() }

  // One deep fall takes many whole saves, though no quiet file is in the way. So only the saves
  // from before this one can be a reason to save everything.
  if buffer.size() > blocks and @should_save_all(blocks) { @save_accounts(edit buffer) }
  if not @save_to_fit(edit buffer, [], blocks, may_save_all: false) {
    // The capacitor can no longer pay for a flush, so the other files' entries can't wait for one.
    @save_neighbors(edit buffer)
    fail Fault.io_error
  }
}

// Saves until the blocks that are held or needed come to no more than `limit`. Failed blocks are
// only tried again once there's nothing else to save, and it returns false if they all fail.
fn Ledger.save_to_fit(
  edit self,
  edit buffer: Buffer,
  needs: [Need],
  limit: Int,
  may_save_all: Bool,
) -> Bool fails Fault {
  proved require @covers(buffer) and needs.size <= limit
  claim @loses_nothing(old self, buffer, old buffer)
  claim @only_stalls_on_error(old self)
  claim if succeeds and result {
    buffer.size() + count_missing(needs, buffer) <= limit
  } else {
    device_has_failed()
  }

  claim if succeeds { result or @accounts.is_empty() }

  // This is counted anew each time, since a save may write some of the blocks that are needed.
  while buffer.size() + count_missing(needs, buffer) > limit {
    invariant @loses_nothing(old self, buffer, old buffer)
    invariant @only_stalls_on_error(old self)
    decreases @work_left(buffer)

    held = buffer.size()
    if @accounts.is_empty() {
      proof some_file_is_waiting(self, buffer)
      prove @failed.has(@failed.key_at(0))
      @retry_all(edit buffer)
      if buffer.size() == held { return false }
    } else if may_save_all and @should_save_all(held) {
      @save_accounts(edit buffer)
    } else {
      @save_best(edit buffer)
    }
  }

  true
}

// Quiet files that release little are never picked, and could keep the reserve forever while busy
// ones were saved at every append, or at every dip in the reserve. So once that may be happening,
// everything is saved, though `kept` blocks could stay. It adds at most one write for every two
// whole saves.
fn Ledger.should_save_all(self, kept: Size) -> Bool { @whole_saves / 2 >= kept }

// On a card that fails every sync, the count may never start again. So it stops once it's enough
// for a buffer of any size.
fn Ledger.count_whole_save(edit self) {
  claim never panics
  claim every kept: Size {
    @should_save_all(kept) == ((old @whole_saves + 1) / 2 >= kept)
  }

  if not @should_save_all(1 << 56) { @whole_saves += 1 }
}

// Saves every file whole, which leaves just the failed blocks and those that wait for them.
fn Ledger.save_accounts(edit self, edit buffer: Buffer) fails Fault {
  proved require @covers(buffer)
  claim @loses_nothing(old self, buffer, old buffer)
  claim @only_stalls_on_error(old self)
  claim if succeeds { @accounts.is_empty() } else { device_has_failed() }
  claim if succeeds and old @accounts.size > 0 {
    @work_left(buffer) < (old self).work_left(old buffer)
  }

  while not @accounts.is_empty() {
    invariant @loses_nothing(old self, buffer, old buffer)
    invariant @work_left(buffer) <= (old self).work_left(old buffer)
    decreases @work_left(buffer)

    @save_best(edit buffer)
  }

  @whole_saves = 0
}

// Each pick or retry lowers this, even if its blocks all fail.
spec fn Ledger.work_left(self, buffer: Buffer) -> Int {
  claim result >= 0

  2 * buffer.size() + @accounts.size + count_data(@accounts)
}

spec fn count_data(accounts: Map<Slot, Account>) -> Int {
  opaque

  claim result >= 0

  accounts.values().sum(account => account.data_blocks.size)
}

// Saves from the file that releases the most. If it has several data blocks, this stops after all
// but the newest. That's often room enough, and the file's next append would only have to pay for
// its other blocks again.
fn Ledger.save_best(edit self, edit buffer: Buffer) fails Fault {
  proved require @covers(buffer) and not @accounts.is_empty()
  claim if fails { device_has_failed() }
  claim @loses_nothing(old self, buffer, old buffer)
  claim @only_stalls_on_error(old self)
  claim if succeeds { @work_left(buffer) < (old self).work_left(old buffer) }

  // No other file's blocks leave. Unless a block fails, the price falls by all that this one was
  // picked for.
  claim if succeeds {
    any slot: Slot {
      (old self).releases_most(slot)
        and (device_has_failed()
          or (old self).saved_by_pick(slot) == old buffer.size() - buffer.size())
        and every block: Size { buffer.has(block) or not (old self).stays_after(slot, block) }
    }
  }

  prove @ranking.releases.has(@accounts.key_at(0))
  slot = @ranking.best() else never
  if @count_own(slot, :data) > 1 {
    @save_own(edit buffer, slot, :data, 1)
  } else {
    @save_file(edit buffer, slot)
    @count_whole_save()
  }
}

spec fn Ledger.releases_most(self, slot: Slot) -> Bool {
  @accounts.has(slot) and every other, _ in @accounts { @release(other) <= @release(slot) }
}

spec fn Ledger.saved_by_pick(self, slot: Slot) -> Int {
  if @count_own(slot, :data) > 1 { @count_own(slot, :data) - 1 } else { @release(slot) }
}

spec fn Ledger.release(self, slot: Slot) -> Int { @ranking.releases.get(slot) else 0 }

// Every unsaved block is in some file's account, unless a file is stalled.
proof fn some_file_is_waiting(ledger: Ledger, buffer: Buffer) {
  require ledger.covers(buffer) and buffer.size() > 0
  claim ledger.accounts.size + ledger.failed.size > 0

  block = buffer.pages.key_at(0)
  slot = ledger.owners.get(block) else {
    share = ledger.sharers[block]
    if share.slots.is_empty() { share.pinned_by.keys()[0] } else { share.slots.keys()[0] }
  }

  prove ledger.is_stalled(slot) or ledger.accounts.has(slot)
}

// Each step leaves the ledger right, in case the next write fails.
fn Ledger.save_file(edit self, edit buffer: Buffer, slot: Slot) fails Fault {
  proved require @covers(buffer) and @accounts.has(slot)
  claim @loses_nothing(old self, buffer, old buffer)
  claim @only_stalls_on_error(old self)

  claim if succeeds { @accounts.size == old @accounts.size - 1 } else { device_has_failed() }
  claim if succeeds { @work_left(buffer) < (old self).work_left(old buffer) }

  // The release that a file is ranked by is just what saving it takes off the price.
  claim if not device_has_failed() {
    buffer.size() == old buffer.size() - (old self).release(slot)
  }

  // A block stays if it's waiting for something else. Unless a block fails, no other stays.
  claim every block: Size { buffer.has(block) or not (old self).stays_after(slot, block) }
  claim if not device_has_failed() {
    every block: Size { buffer.has(block) == (old self).stays_after(slot, block) }
  }

  @save_own(edit buffer, slot, :data, 0)
  @save_own(edit buffer, slot, :pointer, 0)
  while not @accounts[slot].shared_blocks.is_empty() {
    invariant @loses_nothing(old self, buffer, old buffer)
    invariant @has_only_saved(slot, old self, buffer, old buffer)
    decreases @accounts[slot].shared_blocks.size

    @leave_newest(edit buffer, slot)
  }

  @close_account(slot)
}

// Whether a file's release has fallen by as many blocks as were saved, and the same ones are
// waiting for something else. If the device has failed, more of them may be.
spec fn Ledger.has_only_saved(
  self,
  slot: Slot,
  before: Ledger,
  buffer: Buffer,
  old_buffer: Buffer,
) -> Bool {
  is_exact = before.release(slot) - @release(slot) == old_buffer.size() - buffer.size()
    and every block: Size { @stays_after(slot, block) == before.stays_after(slot, block) }
  @accounts.has(slot)
    and @accounts.size == before.accounts.size
    and @work_left(buffer) <= before.work_left(old_buffer)
    and (is_exact or device_has_failed())
    and every block: Size {
      @stays_after(slot, block) or not before.stays_after(slot, block)
    }
}

// Whether a block would stay if this file were saved, for another file or for a failed block.
spec fn Ledger.stays_after(self, slot: Slot, block: Size) -> Bool {
  if @owners.get(block) is some(owner) { return owner != slot or has_failed(@failed, slot, block) }
  @sharers.has(block) and not (is_sole(@sharers, block) and has_share(@sharers, slot, block))
}

// Saves a file's data or pointer blocks, apart from the newest few.
fn Ledger.save_own(edit self, edit buffer: Buffer, slot: Slot, kind: Kind, kept: Size) fails Fault {
  proved require @covers(buffer) and @accounts.has(slot)
  claim @loses_nothing(old self, buffer, old buffer)
  claim @only_stalls_on_error(old self)
  claim @has_only_saved(slot, old self, buffer, old buffer)
  claim if fails { device_has_failed() }
  claim if kind is :data and @count_own(slot, kind) < (old self).count_own(slot, kind) {
    @work_left(buffer) < (old self).work_left(old buffer)
  }

  claim device_has_failed()
    or buffer.size() - @count_own(slot, kind)
      == old buffer.size() - (old self).count_own(slot, kind)
  claim @count_own(slot, :data) <= (old self).count_own(slot, :data)
  claim if succeeds {
    @count_own(slot, kind) == min(kept, (old self).count_own(slot, kind))
  }

  while @count_own(slot, kind) > kept {
    invariant @loses_nothing(old self, buffer, old buffer)
    decreases @count_own(slot, kind)

    @save_oldest(edit buffer, slot, kind)
  }
}

// Saves a file's oldest data or pointer block, or stalls the file if the device reports an error.
fn Ledger.save_oldest(edit self, edit buffer: Buffer, slot: Slot, kind: Kind) fails Fault {
  proved require @covers(buffer) and @count_own(slot, kind) > 0
  claim @loses_nothing(old self, buffer, old buffer)
  claim @only_stalls_on_error(old self) and @has_only_saved(slot, old self, buffer, old buffer)
  claim if fails { device_has_failed() }
  claim device_has_failed() or buffer.size() == old buffer.size() - 1
  claim if succeeds and kind is :data { @work_left(buffer) < (old self).work_left(old buffer) }
  claim @count_own(slot, kind) == (old self).count_own(slot, kind) - Int(succeeds)
  claim @count_own(slot, :data) <= (old self).count_own(slot, :data)

  buffer.save(@oldest(slot, kind)) catch :io_error { return @stall(buffer, slot, kind) }
  @disown_oldest(slot, kind)
}

// Gives up a file's newest share of a block. The last to leave writes it, unless it's pinned.
fn Ledger.leave_newest(edit self, edit buffer: Buffer, slot: Slot) fails Fault {
  proved require @covers(buffer) and @accounts.has(slot) and @accounts[slot].shared_blocks.size > 0
  claim @loses_nothing(old self, buffer, old buffer)
  claim @has_only_saved(slot, old self, buffer, old buffer)
  claim @count_own(slot, :data) == (old self).count_own(slot, :data)
  claim @count_own(slot, :pointer) == (old self).count_own(slot, :pointer)
  claim if succeeds {
    @accounts[slot].shared_blocks.size < (old @accounts)[slot].shared_blocks.size
  }

  block = @accounts[slot].shared_blocks.last() else never
  prove times_shared(@accounts, slot, block) > 0 and has_share(@sharers, slot, block)
  if @sharers[block].sole_member() is not none { buffer.save(block) }
  @change_share(slot, block, :leave)
}
