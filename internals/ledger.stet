// Keeps an account for each file of the unsaved blocks that are held for it.
//
// A data or pointer block belongs to one file. A directory or bitmap block is shared, and stays in
// the buffer until each file that changed it has been saved, and no failed block is keeping it
// there. Part of a directory block may be written sooner: a log's entry, its names, or all but the
// growth of files that have failed blocks. So no entry reaches the device ahead of its blocks.
//
// This file has the accounts. Its parts admit blocks to them, keep track of the shared ones, choose
// what to save, and deal with the blocks that fail.

must only panic explicitly

part ledger/admitting, ledger/failed_blocks, ledger/saving, ledger/shares

import ../device { Device, Fault }
import ./buffer { Buffer, Kind, device_has_failed }
import ./layout { Layout, Place }
import ./ranking { Ranking, Slot }

// The unsaved blocks of one file, apart from any that have failed. Its own are listed oldest first.
type Account {
  data_blocks: Deque<Size> = Deque(),
  pointer_blocks: Deque<Size> = Deque(),
  shared_blocks: List<Size> = [],
}

type FailedBlocks = Map<Slot, Set<Size>>

pub type Ledger {
  pub readonly layout: Layout,
  accounts: Map<Slot, Account> = Map(),
  sharers: Sharers = Map(),
  failed: FailedBlocks = Map(),
  ranking: Ranking = Ranking.new(),
  // How many times a file has been saved whole, since everything was last saved.
  whole_saves: Int = 0,
  // The file that each unsaved data or pointer block belongs to.
  pub readonly owners: ProofOnly<SpecMap<Size, Slot>> = proof_only(SpecMap()),
}
  // Each block is listed once by its owner, or once by each of its sharers, and by no other file.
  claim every slot: Slot {
    every block: Size {
      times_owned(@accounts, slot, block) + Int(has_failed(@failed, slot, block))
        == Int(@owners.get(block) == slot)
    }
  }
  claim every slot: Slot {
    every block: Size {
      times_shared(@accounts, slot, block) == Int(has_share(@sharers, slot, block))
    }
  }
  claim every block, share in @sharers {
    share.slots.size + share.pinned_by.size > 0 and not @owners.has(block)
  }
  // A block is only pinned for the entry of a file that has a failed block.
  claim every block, share in @sharers {
    every slot in share.pinned_by {
      @failed.has(slot) and slot < @layout.max_files and @layout.entry_place(slot).block == block
    }
  }
  claim every _, blocks in @failed { blocks.size > 0 }
  claim every _, owner in @owners { owner < @layout.max_files }
  // The ranking has every account, by its release.
  claim every slot: Slot { @ranking.releases.has(slot) == @accounts.has(slot) }
  claim every slot, account in @accounts {
    @ranking.releases.get(slot) == account.release(@sharers)
  }

spec fn times_owned(accounts: Map<Slot, Account>, slot: Slot, block: Size) -> Int {
  account = accounts.get(slot) else return 0
  account.data_blocks.items().count_of(block) + account.pointer_blocks.items().count_of(block)
}

spec fn times_shared(accounts: Map<Slot, Account>, slot: Slot, block: Size) -> Int {
  account = accounts.get(slot) else return 0
  account.shared_blocks.count_of(block)
}

// How many blocks would leave the price if a file were saved. That's all of its own that haven't
// failed, and the shared ones that are waiting for nothing else.
spec fn Account.release(self, sharers: Sharers) -> Int {
  @data_blocks.size + @pointer_blocks.size + count_sole(@shared_blocks, sharers)
}

// Whether the buffer holds just the blocks that are in the accounts.
pub spec fn Ledger.covers(self, buffer: Buffer) -> Bool {
  buffer.block_size == @layout.block_size and every block: Size {
    buffer.has(block) == (@owners.has(block) or @sharers.has(block))
  }
}

pub spec fn Ledger.has_shared(self, block: Size) -> Bool { @sharers.has(block) }

// Whether the only change to the owners and the shared blocks is that some blocks have left.
pub spec fn Ledger.owns_part_of(self, before: Ledger) -> Bool {
  (every block, owner in @owners { before.owners.get(block) == owner })
    and every block: Size { not @has_shared(block) or before.has_shared(block) }
}

// What every step of saving keeps true, however it ends. Blocks may have left the ledger and the
// buffer together, but a flush would still leave the same bytes on the device.
pub spec fn Ledger.loses_nothing(self, before: Ledger, buffer: Buffer, old_buffer: Buffer) -> Bool {
  @covers(buffer) and @owns_part_of(before) and buffer.keeps(old_buffer)
}

pub fn Ledger.new(shape: Layout) -> Ledger {
  claim every block: Size {
    not result.owners.has(block) and not result.sharers.has(block)
  }

  Ledger { layout: shape }
}

// For each unsaved data or pointer block, where its file's directory entry is.
pub fn Ledger.entries(self) -> Map<Size, Place> {
  claim every block: Size { result.get(block) == @entry_for(block) }

  var entries = Map<Size, Place>()
  slots = @accounts.keys() + @failed.keys()
  for listed, slot in slots {
    invariant every block: Size {
      entries.get(block)
        == if @owners.get(block) is some(owner) and slots[..listed].has(owner) {
          @entry_for(block)
        } else {
          none
        }
    }

    blocks = @own_blocks(slot)
    spec before = entries
    for done, block in blocks {
      invariant every other: Size {
        entries.get(other)
          == if blocks[..done].has(other) { @entry_for(other) } else { before.get(other) }
      }

      entries[block] = @layout.entry_place(slot)
    }
  }

  entries
}

fn Ledger.own_blocks(self, slot: Slot) -> List<Size> {
  claim every block: Size { result.has(block) == (@owners.get(block) == slot) }

  account = @accounts.get(slot) else return @failed_blocks(slot)
  account.data_blocks.into_list() + account.pointer_blocks.into_list() + @failed_blocks(slot)
}

pub spec fn Ledger.entry_for(self, block: Size) -> Place? {
  owner = try @owners.get(block)
  if owner < @layout.max_files { @layout.entry_place(owner) } else { none }
}

fn Ledger.own(edit self, slot: Slot, block: Size, kind: Kind) {
  proved require not @owners.has(block) and not @sharers.has(block) and slot < @layout.max_files
  claim identical(@owners, (old @owners).with_entry(block, slot))

  edit account = @accounts.get_or_insert_by(slot, () => Account {})
  edit own = if kind is :data { account.data_blocks } else { account.pointer_blocks }
  own.push_back(block)
  @ranking.adjust(slot, 1)
  @owners = proof_only(@owners.with_entry(block, slot))
}

// Drops a removed file's own blocks, which need never be written.
pub fn Ledger.discard_own(edit self, edit buffer: Buffer, slot: Slot) {
  proved require @covers(buffer)
  claim @covers(buffer) and @owns_part_of(old self)
  claim every _, owner in @owners { owner != slot }
  claim drops_only(buffer, old buffer, old self, slot)

  @discard_failed(edit buffer, slot)
  for kind in [Kind.data, :pointer] {
    while @count_own(slot, kind) > 0 {
      decreases @count_own(slot, kind)
      invariant @covers(buffer) and @owns_part_of(old self)
      invariant drops_only(buffer, old buffer, old self, slot)

      buffer.discard(@oldest(slot, kind))
      @disown_oldest(slot, kind)
    }
  }

  prove every block, owner in @owners { owner != slot } by {
    prove times_owned(@accounts, slot, block) == 0 and not has_failed(@failed, slot, block)
  }
}

pub spec fn drops_only(buffer: Buffer, before: Buffer, ledger: Ledger, slot: Slot) -> Bool {
  buffer.is_device_sound == before.is_device_sound and every block: Size {
    ledger.owners.get(block) == slot or buffer.image().get(block) == before.image().get(block)
  }
}

fn Account.own(self, kind: Kind) -> read Deque<Size> {
  if kind is :data { @data_blocks } else { @pointer_blocks }
}

fn Ledger.count_own(self, slot: Slot, kind: Kind) -> Size {
  account = @accounts.get(slot) else return 0
  account.own(kind).size
}

fn Ledger.oldest(self, slot: Slot, kind: Kind) -> Size {
  proved require @count_own(slot, kind) > 0
  claim @owners.get(result) == slot

  @accounts[slot].own(kind)[0]
}

fn Ledger.disown_oldest(edit self, slot: Slot, kind: Kind) {
  proved require @count_own(slot, kind) > 0
  claim identical(@owners, (old @owners).without((old self).oldest(slot, kind)))
  claim @accounts.size == old @accounts.size and @accounts.has(slot)
  claim every other: Kind {
    @count_own(slot, other)
      == (old self).count_own(slot, other) - Int((other is :data) == (kind is :data))
  }

  claim @ranking.releases.get(slot) == (old @ranking.releases)[slot] - 1
  claim count_data(@accounts) == count_data(old @accounts) - Int(kind is :data)

  block = @oldest(slot, kind)
  edit account = @accounts[slot]
  if kind is :data { account.data_blocks.pop_front() } else { account.pointer_blocks.pop_front() }
  @ranking.adjust(slot, -1)
  @owners = proof_only(@owners.without(block))
}

fn Ledger.close_account(edit self, slot: Slot) {
  proved require @accounts.has(slot) and @accounts[slot].shared_blocks.is_empty()
  proved require @count_own(slot, :data) == 0 and @count_own(slot, :pointer) == 0
  claim @accounts.size == old @accounts.size - 1
    and count_data(@accounts) == count_data(old @accounts)
  claim (old self).release(slot) == 0
  claim every block: Size {
    (old self).stays_after(slot, block) == (@owners.has(block) or @sharers.has(block))
  }

  prove every block: Size {
    not has_share(@sharers, slot, block)
      and has_failed(@failed, slot, block) == (@owners.get(block) == slot)
  } by {
    prove times_shared(@accounts, slot, block) == 0 and times_owned(@accounts, slot, block) == 0
  }

  @accounts.swap_remove(slot)
  @ranking.remove(slot)
}
