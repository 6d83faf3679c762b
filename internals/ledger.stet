// Keeps track of which file each unsaved block is for, and decides what to save when the reserve
// runs short.
//
// A data or pointer block belongs to one file. A directory or bitmap block is shared, and is
// written when the last file that changed it is saved. So a directory block never reaches the
// device ahead of the blocks that its entries refer to.

import ../device { Fault }
import ./buffer { Buffer, Kind }
import ./ranking { Ranking, Slot }

// A block that a change is about to touch. If it's blank, its contents on the device aren't needed.
pub data Need { block: Size, kind: Kind, is_blank: Bool = false }

// The unsaved blocks of one file. Its own are listed oldest first.
type Account {
  data_blocks: Deque<Size> = Deque(),
  pointer_blocks: Deque<Size> = Deque(),
  shared_blocks: List<Size> = [],
}

pub type Ledger {
  accounts: Map<Slot, Account> = Map(),
  sharers: Map<Size, Set<Slot>> = Map(),
  // Each account's release is how many blocks would leave the price if it were saved. That's all of
  // its own, and the shared ones that no other file is waiting on.
  ranking: Ranking = Ranking.new(),
}

pub fn Ledger.new() -> Ledger { Ledger {} }

// Whether a file already has a share in this directory or bitmap block, and so may change it.
pub fn Ledger.shares(self, slot: Slot, block: Size) -> Bool {
  @accounts.get(slot) is some(account) and account.shared_blocks.has(block)
}

// Has the buffer hold these distinct blocks for a file, after saving whatever it takes to pay for
// them. The reserve has to be enough for these blocks alone. If this fails, no blank was added, so
// the buffer still agrees with what the files hold.
pub fn Ledger.admit(edit self, edit buffer: Buffer, slot: Slot, needs: [Need]) fails Fault {
  // This is counted anew each time, since a save may write some of the blocks that are needed.
  while needs.count(need => not buffer.has(need.block)) > buffer.room() { @save_best(edit buffer) }

  for need in needs {
    if not need.is_blank { @hold(edit buffer, slot, need) }
  }

  for need in needs {
    if need.is_blank { @hold(edit buffer, slot, need) }
  }
}

fn Ledger.hold(edit self, edit buffer: Buffer, slot: Slot, need: Need) fails Fault {
  Need { block, kind, is_blank } = need
  is_new = not buffer.has(block)
  if is_new {
    if is_blank { buffer.add_blank(block, kind) } else { buffer.load(block, kind) }
  }

  edit account = @accounts.get_or_insert_by(slot, () => Account {})
  if kind is :directory | :bitmap {
    if not account.shared_blocks.has(block) { @join(slot, block) }
  } else if is_new {
    edit own = if kind is :data { account.data_blocks } else { account.pointer_blocks }
    own.push_back(block)
    @ranking.adjust(slot, 1)
  }
}

fn Ledger.join(edit self, slot: Slot, block: Size) {
  edit sharers = @sharers.get_or_insert_by(block, () => Set())
  if sharers.size == 1 {
    for other in sharers { @ranking.adjust(other, -1) }
  }

  // A file that releases nothing is ranked too, since its sharers are waiting on it.
  @ranking.adjust(slot, Int(sharers.is_empty()))
  sharers.add(slot)
  @accounts[slot].shared_blocks.push(block)
}

// Drops a removed file's own blocks, which need never be written.
pub fn Ledger.discard_own(edit self, edit buffer: Buffer, slot: Slot) {
  edit account = @accounts.get(slot) else return
  @ranking.adjust(slot, -(account.data_blocks.size + account.pointer_blocks.size))
  while account.data_blocks.pop_front() is some(block) { buffer.discard(block) }
  while account.pointer_blocks.pop_front() is some(block) { buffer.discard(block) }
}

// Saves until the buffer holds no more than this many blocks.
pub fn Ledger.save_down_to(edit self, edit buffer: Buffer, blocks: Int) fails Fault {
  while buffer.size() > blocks { @save_best(edit buffer) }
}

// Saves from the file that releases the most. If it has several data blocks, this stops after all
// but the newest. That's often room enough, and the file's next append would only have to pay for
// its other blocks again.
fn Ledger.save_best(edit self, edit buffer: Buffer) fails Fault {
  slot = @ranking.best() else panic("every unsaved block is in some file's account")
  if @accounts[slot].data_blocks.size > 1 {
    @save_own(edit buffer, slot, :data, 1)
  } else {
    @save_file(edit buffer, slot)
  }
}

// Each step leaves the ledger right, in case the next write fails.
fn Ledger.save_file(edit self, edit buffer: Buffer, slot: Slot) fails Fault {
  @save_own(edit buffer, slot, :data, 0)
  @save_own(edit buffer, slot, :pointer, 0)
  while @accounts[slot].shared_blocks.last() is some(block) {
    @leave(edit buffer, slot, block)
    @accounts[slot].shared_blocks.pop()
  }

  @accounts.swap_remove(slot)
  @ranking.remove(slot)
}

// Saves a file's data or pointer blocks, apart from the newest few.
fn Ledger.save_own(edit self, edit buffer: Buffer, slot: Slot, kind: Kind, kept: Size) fails Fault {
  edit account = @accounts[slot]
  edit own = if kind is :data { account.data_blocks } else { account.pointer_blocks }
  while own.size > kept {
    buffer.save(own[0])
    _ = own.pop_front()
    @ranking.adjust(slot, -1)
  }
}

// Gives up a file's share of a block. The last to leave writes it.
fn Ledger.leave(edit self, edit buffer: Buffer, slot: Slot, block: Size) fails Fault {
  edit sharers = @sharers[block]
  if sharers.size == 1 {
    buffer.save(block)
    @ranking.adjust(slot, -1)
    @sharers.swap_remove(block)
    return
  }

  sharers.swap_remove(slot)
  if sharers.size == 1 {
    for other in sharers { @ranking.adjust(other, 1) }
  }
}
