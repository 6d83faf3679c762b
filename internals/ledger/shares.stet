// The directory and bitmap blocks that files share, and which of them count in a file's release.

part of ledger

// What a directory or bitmap block is waiting for: the files that have it in their accounts, and
// the stalled ones that have pinned it.
type Share { slots: Set<Slot> = Set(), pinned_by: Set<Slot> = Set() }

type Sharers = Map<Size, Share>

// A file can only leave the block that it joined last.
type ShareChange = join | leave | pin | unpin

spec fn has_share(sharers: Sharers, slot: Slot, block: Size) -> Bool {
  sharers.get(block) is some(share) and share.slots.has(slot)
}

spec fn has_pin(sharers: Sharers, slot: Slot, block: Size) -> Bool {
  sharers.get(block) is some(share) and share.pinned_by.has(slot)
}

spec fn is_sole(sharers: Sharers, block: Size) -> Bool {
  sharers.get(block) is some(share) and share.slots.size == 1 and share.pinned_by.is_empty()
}

spec fn count_sole(blocks: [Size], sharers: Sharers) -> Int {
  claim 0 <= result <= blocks.size

  block = blocks.last() else return 0
  count_sole(blocks[..blocks.size - 1], sharers) + Int(is_sole(sharers, block))
}

// The one file that a block is waiting for, if saving that file would release it.
fn Share.sole_member(self) -> Slot? {
  claim (result is not none) == (@slots.size == 1 and @pinned_by.is_empty())
  claim if result is some(sole) {
    every slot: Slot { @slots.has(slot) == (slot == sole) }
  }

  if @slots.size == 1 and @pinned_by.is_empty() {
    for slot in @slots { return slot }
  }

  none
}

// Whether a file already has a share in this directory or bitmap block, and so may change it.
pub fn Ledger.shares(self, slot: Slot, block: Size) -> Bool {
  claim result == has_share(@sharers, slot, block)

  @accounts.get(slot) is some(account) and account.shared_blocks.has(block)
}

// Changes what a block is waiting for. It counts in the release of a file that's its sole member,
// so this may change another file's rank.
fn Ledger.change_share(edit self, slot: Slot, block: Size, change: ShareChange) {
  spec is_released = change is :leave and is_sole(old @sharers, block)
  proved require @can_change_share(slot, block, change)
  claim @sharers.has(block) == not is_released
  claim every other: Size {
    other == block or identical(@sharers.get(other), (old @sharers).get(other))
  }

  claim has_share(@sharers, slot, block)
    == (change is :join or (change is not :leave and has_share(old @sharers, slot, block)))
  claim has_pin(@sharers, slot, block)
    == (change is :pin or (change is not :unpin and has_pin(old @sharers, slot, block)))

  // Only a file that joins may get an account, and no file's own blocks change.
  claim @accounts.size
    == old @accounts.size + Int(change is :join and not (old @accounts).has(slot))
  claim count_data(@accounts) == count_data(old @accounts)
  claim every kind: Kind { @count_own(slot, kind) == (old self).count_own(slot, kind) }
  claim @accounts.has(slot) == (change is :join or (old @accounts).has(slot))
  claim if change is :leave {
    @accounts[slot].shared_blocks.size < (old @accounts)[slot].shared_blocks.size
      and @release(slot) == (old self).release(slot) - Int(is_released)
  }

  edit share = @sharers.get_or_insert_by(block, () => Share {})
  if share.sole_member() is some(sole) {
    prove times_shared(@accounts, sole, block) == 1
    proof sole_is_counted(@accounts[sole].shared_blocks, old @sharers, block)
    @ranking.adjust(sole, -1)
  }

  match change {
    :join => {
      share.slots.add(slot)
      @accounts.get_or_insert_by(slot, () => Account {}).shared_blocks.push(block)

      // A file that releases nothing is ranked too, since its sharers are waiting on it.
      if share.sole_member() is none { @ranking.adjust(slot, 0) }
    }
    :leave => {
      share.slots.swap_remove(slot)
      @accounts[slot].shared_blocks.pop()
    }
    :pin => share.pinned_by.add(slot)
    :unpin => share.pinned_by.swap_remove(slot)
  }

  if share.sole_member() is some(sole) {
    prove times_shared(@accounts, sole, block) == 1
    @ranking.adjust(sole, 1)
  }

  if share.slots.is_empty() and share.pinned_by.is_empty() { @sharers.swap_remove(block) }
  prove every other, account in @accounts {
    @ranking.releases.get(other) == account.release(@sharers)
  } by {
    prove times_shared(old @accounts, other, block) == Int(has_share(old @sharers, other, block))
    one_block_changes(account.shared_blocks, old @sharers, @sharers, block)
  }
}

spec fn Ledger.can_change_share(self, slot: Slot, block: Size, change: ShareChange) -> Bool {
  match change {
    :join => not @owners.has(block) and not has_share(@sharers, slot, block)
    :leave => has_share(@sharers, slot, block)
      and @accounts.get(slot) is some(account)
      and account.shared_blocks.last() == block
    :pin => @sharers.has(block)
      and @failed.has(slot)
      and slot < @layout.max_files
      and @layout.entry_place(slot).block == block
    :unpin => has_share(@sharers, slot, block)
  }
}

proof fn sole_is_counted(blocks: [Size], sharers: Sharers, block: Size) {
  require is_sole(sharers, block)
  claim count_sole(blocks, sharers) >= blocks.count_of(block)
}

proof fn one_block_changes(blocks: [Size], before: Sharers, after: Sharers, block: Size) {
  require every other: Size {
    other == block or is_sole(before, other) == is_sole(after, other)
  }

  claim count_sole(blocks, after) - (if is_sole(after, block) { blocks.count_of(block) } else { 0 })
    == count_sole(blocks, before)
      - (if is_sole(before, block) { blocks.count_of(block) } else { 0 })
}
