// Keeps track of which file each unsaved block is for, and decides what to save when the reserve
// runs short.
//
// A data or pointer block belongs to one file. A directory or bitmap block is shared, and is
// written when the last file that changed it is saved. So a directory block never reaches the
// device ahead of the blocks that its entries refer to.

must only panic explicitly

part stalls

import ../device { Device, Fault }
import ./buffer { Buffer, Kind, device_has_failed }
import ./layout { Layout, Place }
import ./ranking { Ranking, Slot }

// A block that a change is about to touch. If it's blank, its contents on the device aren't needed.
// `start` is as in a Page.
pub data Need { block: Size, kind: Kind, start: Size = 0, is_blank: Bool = false }

pub fn Need.is_shared(self) -> Bool { @kind is :directory | :bitmap }

// The unsaved blocks of one file, apart from any that have failed. Its own are listed oldest first.
type Account {
  data_blocks: Deque<Size> = Deque(),
  pointer_blocks: Deque<Size> = Deque(),
  shared_blocks: List<Size> = [],
}

// What a directory or bitmap block is waiting for: the files that have it in their accounts, and
// the stalled ones whose entries in it are held back.
type Share { slots: Set<Slot> = Set(), held_back: Set<Slot> = Set() }

type Sharers = Map<Size, Share>
type FailedBlocks = Map<Slot, Set<Size>>

pub type Ledger {
  pub readonly layout: Layout,
  accounts: Map<Slot, Account> = Map(),
  sharers: Sharers = Map(),
  failed: FailedBlocks = Map(),
  ranking: Ranking = Ranking.new(),
  // How many times a file has been saved whole, since everything was last saved.
  whole_saves: Int = 0,
  // The file that each unsaved data or pointer block belongs to.
  pub readonly owners: ProofOnly<SpecMap<Size, Slot>> = proof_only(SpecMap()),
}
  // Each block is listed once by its owner, or once by each of its sharers, and by no other file.
  claim every slot: Slot {
    every block: Size {
      times_owned(@accounts, slot, block) + Int(has_failed(@failed, slot, block))
        == Int(@owners.get(block) == slot)
    }
  }
  claim every slot: Slot {
    every block: Size {
      times_shared(@accounts, slot, block) == Int(has_share(@sharers, slot, block))
    }
  }
  claim every block, share in @sharers {
    share.slots.size + share.held_back.size > 0 and not @owners.has(block)
  }
  // A block is only held back for the entry of a file that has a failed block.
  claim every block, share in @sharers {
    every slot in share.held_back {
      @failed.has(slot) and slot < @layout.max_files and @layout.entry_place(slot).block == block
    }
  }
  claim every _, blocks in @failed { blocks.size > 0 }
  claim every _, owner in @owners { owner < @layout.max_files }
  // The ranking has every account, by its release.
  claim every slot: Slot { @ranking.releases.has(slot) == @accounts.has(slot) }
  claim every slot, account in @accounts {
    @ranking.releases.get(slot) == account.release(@sharers)
  }

spec fn times_owned(accounts: Map<Slot, Account>, slot: Slot, block: Size) -> Int {
  account = accounts.get(slot) else return 0
  account.data_blocks.items().count_of(block) + account.pointer_blocks.items().count_of(block)
}

spec fn times_shared(accounts: Map<Slot, Account>, slot: Slot, block: Size) -> Int {
  account = accounts.get(slot) else return 0
  account.shared_blocks.count_of(block)
}

spec fn has_share(sharers: Sharers, slot: Slot, block: Size) -> Bool {
  sharers.get(block) is some(share) and share.slots.has(slot)
}

// How many blocks would leave the price if a file were saved. That's all of its own that haven't
// failed, and the shared ones that are waiting for nothing else.
spec fn Account.release(self, sharers: Sharers) -> Int {
  @data_blocks.size + @pointer_blocks.size + count_sole(@shared_blocks, sharers)
}

spec fn count_sole(blocks: [Size], sharers: Sharers) -> Int {
  claim 0 <= result <= blocks.size

  block = blocks.last() else return 0
  count_sole(blocks[..blocks.size - 1], sharers) + Int(is_sole(sharers, block))
}

spec fn is_sole(sharers: Sharers, block: Size) -> Bool {
  sharers.get(block) is some(share) and share.slots.size == 1 and share.held_back.is_empty()
}

// Whether the buffer holds just the blocks that are in the accounts.
pub spec fn Ledger.covers(self, buffer: Buffer) -> Bool {
  buffer.block_size == @layout.block_size and every block: Size {
    buffer.has(block) == (@owners.has(block) or @sharers.has(block))
  }
}

pub spec fn Ledger.has_shared(self, block: Size) -> Bool { @sharers.has(block) }

// Whether the only change to the owners and the shared blocks is that some blocks have left.
pub spec fn Ledger.owns_part_of(self, before: Ledger) -> Bool {
  (every block, owner in @owners { before.owners.get(block) == owner })
    and every block: Size { not @has_shared(block) or before.has_shared(block) }
}

// What every step of saving keeps true, however it ends. Blocks may have left the ledger and the
// buffer together, but a flush would still leave the same bytes on the device.
pub spec fn Ledger.loses_nothing(self, before: Ledger, buffer: Buffer, old_buffer: Buffer) -> Bool {
  @covers(buffer) and @owns_part_of(before) and buffer.keeps(old_buffer)
}

// Whether each block that's newly shared was asked for as one.
pub spec fn Ledger.shares_no_more_than(self, before: Ledger, needs: [Need]) -> Bool {
  every block: Size {
    not @has_shared(block)
      or before.has_shared(block)
      or any need in needs { need.block == block and need.is_shared() }
  }
}

pub fn Ledger.new(shape: Layout) -> Ledger {
  claim every block: Size {
    not result.owners.has(block) and not result.sharers.has(block)
  }

  Ledger { layout: shape }
}

// Whether a file already has a share in this directory or bitmap block, and so may change it.
pub fn Ledger.shares(self, slot: Slot, block: Size) -> Bool {
  claim result == has_share(@sharers, slot, block)

  @accounts.get(slot) is some(account) and account.shared_blocks.has(block)
}

// For each unsaved data or pointer block, where its file's directory entry is.
pub fn Ledger.entries(self) -> Map<Size, Place> {
  claim every block: Size { result.get(block) == @entry_for(block) }

  var entries = Map<Size, Place>()
  slots = @accounts.keys() + @failed.keys()
  for listed, slot in slots {
    invariant every block: Size {
      entries.get(block)
        == if @owners.get(block) is some(owner) and slots[..listed].has(owner) {
          @entry_for(block)
        } else {
          none
        }
    }

    blocks = @own_blocks(slot)
    spec before = entries
    for done, block in blocks {
      invariant every other: Size {
        entries.get(other)
          == if blocks[..done].has(other) { @entry_for(other) } else { before.get(other) }
      }

      entries[block] = @layout.entry_place(slot)
    }
  }

  entries
}

fn Ledger.own_blocks(self, slot: Slot) -> List<Size> {
  claim every block: Size { result.has(block) == (@owners.get(block) == slot) }

  account = @accounts.get(slot) else return @failed_blocks(slot)
  account.data_blocks.into_list() + account.pointer_blocks.into_list() + @failed_blocks(slot)
}

pub spec fn Ledger.entry_for(self, block: Size) -> Place? {
  owner = try @owners.get(block)
  if owner < @layout.max_files { @layout.entry_place(owner) } else { none }
}

pub fn count_missing(needs: [Need], buffer: Buffer) -> Int {
  needs.count(need => not buffer.has(need.block))
}

pub fn are_for_a_write(needs: [Need]) -> Bool { needs.any(need => not need.is_shared()) }

// Has the buffer hold these distinct blocks for a file, after saving whatever it takes to pay for
// them. The reserve has to be enough for these blocks alone. If this fails, no blank was added, so
// the buffer still agrees with what the files hold.
pub fn Ledger.admit(edit self, edit buffer: Buffer, slot: Slot, needs: [Need]) fails Fault {
  proved require @covers(buffer) and needs.size <= buffer.capacity()
  proved require @can_share(needs) and are_in_range(needs, buffer) and slot < @layout.max_files
  proved require not (@is_stalled(slot) and are_for_a_write(needs))
  claim @covers(buffer) and @shares_no_more_than(old self, needs)
  claim if succeeds and are_for_a_write(needs) { not @is_stalled(slot) }
  claim if succeeds {
    every need in needs { buffer.has(need.block) }
  }

  claim every block, owner in @owners {
    (old @owners).get(block) == owner or (owner == slot and asks_to_own(needs, block, succeeds))
  }

  claim if fails { device_has_failed() }
  claim keeps_all_but_blanks(buffer, old buffer, needs, succeeds)
  claim if fails or needs.all(need => not need.is_blank) { buffer.keeps(old buffer) }

  // Nothing is saved while there's room.
  claim if count_missing(needs, old buffer) <= (old buffer).room() { Ledger.make_room never called }

  if count_missing(needs, buffer) > buffer.room() { @make_room(edit buffer, needs) }

  // Making room may have stalled this very file.
  if @is_stalled(slot) and are_for_a_write(needs) { fail Fault.io_error }
  @hold_all(edit buffer, slot, needs, are_blank: false)
  @hold_all(edit buffer, slot, needs, are_blank: true)
}

fn Ledger.make_room(edit self, edit buffer: Buffer, needs: [Need]) fails Fault {
  proved require @covers(buffer) and needs.size <= buffer.capacity()
  claim @loses_nothing(old self, buffer, old buffer)
  claim @only_stalls_on_error(old self)
  claim if succeeds { count_missing(needs, buffer) <= buffer.room() } else { device_has_failed() }

  // This is counted anew each time, since a save may write some of the blocks that are needed.
  while count_missing(needs, buffer) > buffer.room() {
    invariant @loses_nothing(old self, buffer, old buffer)
    invariant @only_stalls_on_error(old self)
    decreases @work_left(buffer)

    if @should_save_all(buffer.size()) and not @accounts.is_empty() {
      @save_accounts(edit buffer)
    } else if not @save_more(edit buffer) {
      fail Fault.io_error
    }
  }
}

// Quiet files that release little are never picked, and could keep the reserve forever while busy
// ones were saved at every append, or at every dip in the reserve. So once that may be happening,
// everything is saved, though `kept` blocks could stay. It adds at most one write for every two
// whole saves.
fn Ledger.should_save_all(self, kept: Int) -> Bool { @whole_saves / 2 >= kept }

pub spec fn are_in_range(needs: [Need], buffer: Buffer) -> Bool {
  every need in needs { 0 < need.block < buffer.block_count }
}

// Whether each block that's needed as a shared one is nobody's own, now or once these are held.
pub spec fn Ledger.can_share(self, needs: [Need]) -> Bool {
  every need in needs {
    not need.is_shared() or not (@owners.has(need.block) or asks_to_own(needs, need.block, true))
  }
}

pub spec fn asks_to_own(needs: [Need], block: Size, with_blanks: Bool) -> Bool {
  any need in needs {
    need.block == block and not need.is_shared() and (with_blanks or not need.is_blank)
  }
}

pub spec fn keeps_all_but_blanks(
  buffer: Buffer,
  before: Buffer,
  needs: [Need],
  with_blanks: Bool,
) -> Bool {
  (before.is_device_sound or not buffer.is_device_sound) and every block: Size {
    buffer.keeps_block(before, block)
      or (with_blanks and any need in needs { need.block == block and need.is_blank })
  }
}

// Holds the blocks that are blank, or else those that aren't.
fn Ledger.hold_all(edit self, edit buffer: Buffer, slot: Slot, needs: [Need], are_blank: Bool)
    fails Fault {
  proved require @covers(buffer) and @can_share(needs) and are_in_range(needs, buffer)
  proved require count_missing(needs, buffer) <= buffer.room() and slot < @layout.max_files
  claim @covers(buffer) and count_missing(needs, buffer) <= buffer.room()
  claim @shares_no_more_than(old self, needs)
  claim if are_blank { succeeds }
  claim Device.write never called
  claim if fails { device_has_failed() }
  claim keeps_all_but_blanks(buffer, old buffer, needs, are_blank)
  claim every block: Size { buffer.has(block) or not (old buffer).has(block) }
  claim if succeeds {
    every need in needs { need.is_blank != are_blank or buffer.has(need.block) }
  }

  claim every block, owner in @owners {
    (old @owners).get(block) == owner or (owner == slot and asks_to_own(needs, block, are_blank))
  }

  for done, need in needs {
    invariant @covers(buffer) and count_missing(needs, buffer) <= buffer.room()
    invariant every block, owner in @owners {
      (old @owners).get(block) == owner or (owner == slot and asks_to_own(needs, block, are_blank))
    }

    if need.is_blank != are_blank { continue }
    spec before = buffer
    @hold(edit buffer, slot, need) catch fault {
      proof fewer_are_missing(needs, before, buffer, done)
      fail fault
    }

    proof fewer_are_missing(needs, before, buffer, done)
  }
}

proof fn fewer_are_missing(needs: [Need], before: Buffer, after: Buffer, at: Int) {
  require 0 <= at < needs.size
  require every block: Size { after.has(block) or not before.has(block) }
  claim count_missing(needs, after) + Int(after.has(needs[at].block))
    <= count_missing(needs, before) + Int(before.has(needs[at].block))
}

fn Ledger.hold(edit self, edit buffer: Buffer, slot: Slot, need: Need) fails Fault {
  proved require @covers(buffer) and (buffer.has(need.block) or buffer.room() > 0)
  proved require 0 < need.block < buffer.block_count and slot < @layout.max_files
  proved require not (need.is_shared() and @owners.has(need.block))
  claim @covers(buffer) and @shares_no_more_than(old self, [need])
  claim if need.is_blank { succeeds }
  claim keeps_all_but_blanks(buffer, old buffer, [need], true)
  claim buffer.has(need.block) == succeeds and buffer.holds_the_rest_of(old buffer, need.block)
  claim buffer.size() == old buffer.size() + Int(succeeds) - Int((old buffer).has(need.block))
  claim every block, owner in @owners {
    (old @owners).get(block) == owner
      or (owner == slot and block == need.block and not need.is_shared())
  }

  Need { block, kind, start, is_blank } = need
  is_new = not buffer.has(block)
  if is_new {
    if is_blank { buffer.add_blank(block, kind, start) } else { buffer.load(block, kind, start) }
  }

  if need.is_shared() {
    if not @shares(slot, block) { @join(slot, block) }
  } else if is_new {
    @own(slot, block, kind)
  }
}

fn Ledger.own(edit self, slot: Slot, block: Size, kind: Kind) {
  proved require not @owners.has(block) and not @sharers.has(block) and slot < @layout.max_files
  claim identical(@owners, (old @owners).with_entry(block, slot))

  edit account = @accounts.get_or_insert_by(slot, () => Account {})
  edit own = if kind is :data { account.data_blocks } else { account.pointer_blocks }
  own.push_back(block)
  @ranking.adjust(slot, 1)
  @owners = proof_only(@owners.with_entry(block, slot))
}

fn Ledger.join(edit self, slot: Slot, block: Size) {
  proved require not @owners.has(block) and not has_share(@sharers, slot, block)
  claim every other: Size {
    @sharers.has(other) == (other == block or (old @sharers).has(other))
  }

  claim has_share(@sharers, slot, block)
  claim every other: Slot {
    is_held_back(@sharers, other, block) == is_held_back(old @sharers, other, block)
  }

  claim @accounts.size <= old @accounts.size + 1
    and count_data(@accounts) == count_data(old @accounts)

  edit share = @sharers.get_or_insert_by(block, () => Share {})
  if share.sole_member() is some(other) {
    prove times_shared(@accounts, other, block) == 1
    proof sole_is_counted(@accounts[other].shared_blocks, old @sharers, block)
    @ranking.adjust(other, -1)
  }

  // A file that releases nothing is ranked too, since its sharers are waiting on it.
  @ranking.adjust(slot, Int(share.slots.is_empty() and share.held_back.is_empty()))
  share.slots.add(slot)
  @accounts.get_or_insert_by(slot, () => Account {}).shared_blocks.push(block)
  prove every other, account in @accounts {
    @ranking.releases.get(other) == account.release(@sharers)
  } by {
    prove times_shared(old @accounts, other, block) == Int(has_share(old @sharers, other, block))
    one_block_changes(account.shared_blocks, old @sharers, @sharers, block)
  }
}

// The one file that a block is waiting for, if saving that file would release it.
fn Share.sole_member(self) -> Slot? {
  claim (result is not none) == (@slots.size == 1 and @held_back.is_empty())
  claim if result is some(sole) {
    every slot: Slot { @slots.has(slot) == (slot == sole) }
  }

  if @slots.size == 1 and @held_back.is_empty() {
    for slot in @slots { return slot }
  }

  none
}

proof fn sole_is_counted(blocks: [Size], sharers: Sharers, block: Size) {
  require is_sole(sharers, block)
  claim count_sole(blocks, sharers) >= blocks.count_of(block)
}

proof fn one_block_changes(blocks: [Size], before: Sharers, after: Sharers, block: Size) {
  require every other: Size {
    other == block or is_sole(before, other) == is_sole(after, other)
  }

  claim count_sole(blocks, after) - (if is_sole(after, block) { blocks.count_of(block) } else { 0 })
    == count_sole(blocks, before)
      - (if is_sole(before, block) { blocks.count_of(block) } else { 0 })
}

// Drops a removed file's own blocks, which need never be written.
pub fn Ledger.discard_own(edit self, edit buffer: Buffer, slot: Slot) {
  proved require @covers(buffer)
  claim @covers(buffer) and @owns_part_of(old self)
  claim every _, owner in @owners { owner != slot }
  claim drops_only(buffer, old buffer, old self, slot)

  @discard_failed(edit buffer, slot)
  for kind in [Kind.data, :pointer] {
    while @count_own(slot, kind) > 0 {
      decreases @count_own(slot, kind)
      invariant @covers(buffer) and @owns_part_of(old self)
      invariant drops_only(buffer, old buffer, old self, slot)

      buffer.discard(@oldest(slot, kind))
      @disown_oldest(slot, kind)
    }
  }

  prove every block, owner in @owners { owner != slot } by {
    prove times_owned(@accounts, slot, block) == 0 and not has_failed(@failed, slot, block)
  }
}

pub spec fn drops_only(buffer: Buffer, before: Buffer, ledger: Ledger, slot: Slot) -> Bool {
  buffer.is_device_sound == before.is_device_sound and every block: Size {
    ledger.owners.get(block) == slot or buffer.image().get(block) == before.image().get(block)
  }
}

fn Account.own(self, kind: Kind) -> read Deque<Size> {
  if kind is :data { @data_blocks } else { @pointer_blocks }
}

fn Ledger.count_own(self, slot: Slot, kind: Kind) -> Size {
  account = @accounts.get(slot) else return 0
  account.own(kind).size
}

fn Ledger.oldest(self, slot: Slot, kind: Kind) -> Size {
  proved require @count_own(slot, kind) > 0
  claim @owners.get(result) == slot

  @accounts[slot].own(kind)[0]
}

fn Ledger.disown_oldest(edit self, slot: Slot, kind: Kind) {
  proved require @count_own(slot, kind) > 0
  claim identical(@owners, (old @owners).without((old self).oldest(slot, kind)))
  claim @accounts.size == old @accounts.size and @accounts.has(slot)
  claim every other: Kind {
    @count_own(slot, other)
      == (old self).count_own(slot, other) - Int((other is :data) == (kind is :data))
  }

  claim @ranking.releases.get(slot) == (old @ranking.releases)[slot] - 1
  claim count_data(@accounts) == count_data(old @accounts) - Int(kind is :data)

  block = @oldest(slot, kind)
  edit account = @accounts[slot]
  if kind is :data { account.data_blocks.pop_front() } else { account.pointer_blocks.pop_front() }
  @ranking.adjust(slot, -1)
  @owners = proof_only(@owners.without(block))
}

// Saves a log's data and then its entry, without waiting for the files that share the entry's
// block.
pub fn Ledger.save_log(edit self, edit buffer: Buffer, slot: Slot, entry: Place) fails Fault {
  proved require @covers(buffer) and buffer.can_have_entry(entry.at) and not @is_stalled(slot)
  claim @loses_nothing(old self, buffer, old buffer)
  claim if succeeds { not @is_stalled(slot) } else { device_has_failed() }

  if @accounts.has(slot) { @save_own(edit buffer, slot, :data, 0) }
  if @is_stalled(slot) { fail Fault.io_error }
  buffer.save_entry(entry)
}

// Tries every block once, and fails at the end if any is left.
pub fn Ledger.sync(edit self, edit buffer: Buffer) fails Fault {
  proved require @covers(buffer)
  claim @loses_nothing(old self, buffer, old buffer)
  claim if succeeds { buffer.size() == 0 and @failed.is_empty() } else { device_has_failed() }

  @retry_all(edit buffer)
  @save_accounts(edit buffer)
  proof if buffer.size() > 0 { some_file_is_waiting(self, buffer) }
  if not @failed.is_empty() {
    prove @failed.has(@failed.key_at(0))
    @save_neighbors(edit buffer)
    fail Fault.io_error
  }
}

// Saves until the buffer holds no more than this many blocks.
pub fn Ledger.save_down_to(edit self, edit buffer: Buffer, blocks: Int) fails Fault {
  proved require @covers(buffer) and blocks >= 0
  claim @loses_nothing(old self, buffer, old buffer)
  claim if succeeds { buffer.size() <= blocks } else { device_has_failed() }

  if buffer.size() > blocks and @should_save_all(blocks) { @save_accounts(edit buffer) }
  while buffer.size() > blocks {
    invariant @loses_nothing(old self, buffer, old buffer)
    decreases @work_left(buffer)

    if not @save_more(edit buffer) {
      @save_neighbors(edit buffer)
      fail Fault.io_error
    }
  }
}

// Saves every file whole, which leaves just the failed blocks and those that wait for them.
fn Ledger.save_accounts(edit self, edit buffer: Buffer) fails Fault {
  proved require @covers(buffer)
  claim @loses_nothing(old self, buffer, old buffer)
  claim @only_stalls_on_error(old self)
  claim if succeeds { @accounts.is_empty() } else { device_has_failed() }
  claim if succeeds and old @accounts.size > 0 {
    @work_left(buffer) < (old self).work_left(old buffer)
  }

  while not @accounts.is_empty() {
    invariant @loses_nothing(old self, buffer, old buffer)
    invariant @work_left(buffer) <= (old self).work_left(old buffer)
    decreases @work_left(buffer)

    @save_best(edit buffer)
  }

  @whole_saves = 0
}

// Saves from the best file. Only if there's none does it try the failed blocks again, and then it
// returns false if they all fail.
fn Ledger.save_more(edit self, edit buffer: Buffer) -> Bool fails Fault {
  proved require @covers(buffer) and buffer.size() > 0
  claim @loses_nothing(old self, buffer, old buffer)
  claim @only_stalls_on_error(old self)
  claim if succeeds and result {
    @work_left(buffer) < (old self).work_left(old buffer)
  } else {
    device_has_failed()
  }

  claim if succeeds { result or @accounts.is_empty() }

  if not @accounts.is_empty() {
    @save_best(edit buffer)
    return true
  }

  proof some_file_is_waiting(self, buffer)
  prove @failed.has(@failed.key_at(0))
  held = buffer.size()
  @retry_all(edit buffer)
  buffer.size() < held
}

// Each pick or retry lowers this, even if it only sets some blocks aside.
spec fn Ledger.work_left(self, buffer: Buffer) -> Int {
  claim result >= 0

  2 * buffer.size() + @accounts.size + count_data(@accounts)
}

spec fn count_data(accounts: Map<Slot, Account>) -> Int {
  opaque

  claim result >= 0

  accounts.values().sum(account => account.data_blocks.size)
}

// Saves from the file that releases the most. If it has several data blocks, this stops after all
// but the newest. That's often room enough, and the file's next append would only have to pay for
// its other blocks again.
fn Ledger.save_best(edit self, edit buffer: Buffer) fails Fault {
  proved require @covers(buffer) and not @accounts.is_empty()
  claim if fails { device_has_failed() }
  claim @loses_nothing(old self, buffer, old buffer)
  claim @only_stalls_on_error(old self)
  claim if succeeds { @work_left(buffer) < (old self).work_left(old buffer) }

  // No other file's blocks leave. Unless a block fails, the price falls by all that this one was
  // picked for.
  claim if succeeds {
    any slot: Slot {
      (old self).releases_most(slot)
        and (device_has_failed()
          or (old self).saved_by_pick(slot) == old buffer.size() - buffer.size())
        and every block: Size { buffer.has(block) or not (old self).stays_after(slot, block) }
    }
  }

  prove @ranking.releases.has(@accounts.key_at(0))
  slot = @ranking.best() else never
  if @count_own(slot, :data) > 1 {
    @save_own(edit buffer, slot, :data, 1)
  } else {
    @save_file(edit buffer, slot)
    @whole_saves += 1
  }
}

spec fn Ledger.releases_most(self, slot: Slot) -> Bool {
  @accounts.has(slot) and every other, _ in @accounts { @release(other) <= @release(slot) }
}

spec fn Ledger.saved_by_pick(self, slot: Slot) -> Int {
  if @count_own(slot, :data) > 1 { @count_own(slot, :data) - 1 } else { @release(slot) }
}

spec fn Ledger.release(self, slot: Slot) -> Int { @ranking.releases.get(slot) else 0 }

// Every unsaved block is in some file's account, unless a file is stalled.
proof fn some_file_is_waiting(ledger: Ledger, buffer: Buffer) {
  require ledger.covers(buffer) and buffer.size() > 0
  claim ledger.accounts.size + ledger.failed.size > 0

  block = buffer.pages.key_at(0)
  slot = ledger.owners.get(block) else {
    share = ledger.sharers[block]
    if share.slots.is_empty() { share.held_back.keys()[0] } else { share.slots.keys()[0] }
  }

  prove ledger.is_stalled(slot) or ledger.accounts.has(slot)
}

// Each step leaves the ledger right, in case the next write fails.
fn Ledger.save_file(edit self, edit buffer: Buffer, slot: Slot) fails Fault {
  proved require @covers(buffer) and @accounts.has(slot)
  claim @loses_nothing(old self, buffer, old buffer)
  claim @only_stalls_on_error(old self)

  claim if succeeds { @accounts.size == old @accounts.size - 1 } else { device_has_failed() }
  claim if succeeds { @work_left(buffer) < (old self).work_left(old buffer) }

  // The release that a file is ranked by is just what saving it takes off the price.
  claim if not device_has_failed() {
    buffer.size() == old buffer.size() - (old self).release(slot)
  }

  // A block stays if it's waiting for something else. Unless a block fails, no other stays.
  claim every block: Size { buffer.has(block) or not (old self).stays_after(slot, block) }
  claim if not device_has_failed() {
    every block: Size { buffer.has(block) == (old self).stays_after(slot, block) }
  }

  @save_own(edit buffer, slot, :data, 0)
  @save_own(edit buffer, slot, :pointer, 0)
  while not @accounts[slot].shared_blocks.is_empty() {
    invariant @has_only_saved(slot, old self, buffer, old buffer)
    decreases @accounts[slot].shared_blocks.size

    @leave_newest(edit buffer, slot)
  }

  @close_account(slot)
}

fn Ledger.close_account(edit self, slot: Slot) {
  proved require @accounts.has(slot) and @accounts[slot].shared_blocks.is_empty()
  proved require @count_own(slot, :data) == 0 and @count_own(slot, :pointer) == 0
  claim @accounts.size == old @accounts.size - 1
    and count_data(@accounts) == count_data(old @accounts)
  claim (old self).release(slot) == 0
  claim every block: Size {
    (old self).stays_after(slot, block) == (@owners.has(block) or @sharers.has(block))
  }

  prove every block: Size {
    not has_share(@sharers, slot, block)
      and has_failed(@failed, slot, block) == (@owners.get(block) == slot)
  } by {
    prove times_shared(@accounts, slot, block) == 0 and times_owned(@accounts, slot, block) == 0
  }

  @accounts.swap_remove(slot)
  @ranking.remove(slot)
}

// Whether a file's release has fallen by as many blocks as were saved, and the same ones are
// waiting for something else. If the device has failed, more of them may be.
spec fn Ledger.has_only_saved(
  self,
  slot: Slot,
  before: Ledger,
  buffer: Buffer,
  old_buffer: Buffer,
) -> Bool {
  is_exact = before.release(slot) - @release(slot) == old_buffer.size() - buffer.size()
    and every block: Size { @stays_after(slot, block) == before.stays_after(slot, block) }
  @accounts.has(slot)
    and @accounts.size == before.accounts.size
    and @work_left(buffer) <= before.work_left(old_buffer)
    and (is_exact or device_has_failed())
    and every block: Size {
      @stays_after(slot, block) or not before.stays_after(slot, block)
    }
}

// Whether a block would stay if this file were saved, for another file or for a failed block.
spec fn Ledger.stays_after(self, slot: Slot, block: Size) -> Bool {
  if @owners.get(block) is some(owner) { return owner != slot or has_failed(@failed, slot, block) }
  @sharers.has(block) and not (is_sole(@sharers, block) and has_share(@sharers, slot, block))
}

// Saves a file's data or pointer blocks, apart from the newest few.
fn Ledger.save_own(edit self, edit buffer: Buffer, slot: Slot, kind: Kind, kept: Size) fails Fault {
  proved require @covers(buffer) and @accounts.has(slot)
  claim @loses_nothing(old self, buffer, old buffer)
  claim @only_stalls_on_error(old self)
  claim @has_only_saved(slot, old self, buffer, old buffer)
  claim if fails { device_has_failed() }
  claim if kind is :data and @count_own(slot, kind) < (old self).count_own(slot, kind) {
    @work_left(buffer) < (old self).work_left(old buffer)
  }

  claim device_has_failed()
    or buffer.size() - @count_own(slot, kind)
      == old buffer.size() - (old self).count_own(slot, kind)
  claim @count_own(slot, :data) <= (old self).count_own(slot, :data)
  claim if succeeds {
    @count_own(slot, kind) == min(kept, (old self).count_own(slot, kind))
  }

  while @count_own(slot, kind) > kept {
    invariant @loses_nothing(old self, buffer, old buffer)
    decreases @count_own(slot, kind)

    @save_oldest(edit buffer, slot, kind)
  }
}

// Saves a file's oldest data or pointer block, or sets it aside if the device reports an error.
fn Ledger.save_oldest(edit self, edit buffer: Buffer, slot: Slot, kind: Kind) fails Fault {
  proved require @covers(buffer) and @count_own(slot, kind) > 0
  claim @loses_nothing(old self, buffer, old buffer)
  claim @only_stalls_on_error(old self) and @has_only_saved(slot, old self, buffer, old buffer)
  claim if fails { device_has_failed() }
  claim device_has_failed() or buffer.size() == old buffer.size() - 1
  claim if succeeds and kind is :data { @work_left(buffer) < (old self).work_left(old buffer) }
  claim @count_own(slot, kind) == (old self).count_own(slot, kind) - Int(succeeds)
  claim @count_own(slot, :data) <= (old self).count_own(slot, :data)

  buffer.save(@oldest(slot, kind)) catch :io_error { return @stall(buffer, slot, kind) }
  @disown_oldest(slot, kind)
}

// Gives up a file's newest share of a block. The last to leave writes it, unless it's held back.
fn Ledger.leave_newest(edit self, edit buffer: Buffer, slot: Slot) fails Fault {
  proved require @covers(buffer) and @accounts.has(slot) and @accounts[slot].shared_blocks.size > 0
  claim @loses_nothing(old self, buffer, old buffer)
  claim @has_only_saved(slot, old self, buffer, old buffer)
  claim @count_own(slot, :data) == (old self).count_own(slot, :data)
  claim @count_own(slot, :pointer) == (old self).count_own(slot, :pointer)
  claim if succeeds {
    @accounts[slot].shared_blocks.size < (old @accounts)[slot].shared_blocks.size
  }

  block = @accounts[slot].shared_blocks.last() else never
  prove times_shared(@accounts, slot, block) > 0 and has_share(@sharers, slot, block)
  if @sharers[block].sole_member() is not none {
    buffer.save(block)
    @ranking.adjust(slot, -1)
    @sharers.swap_remove(block)
  } else {
    edit share = @sharers[block]
    share.slots.swap_remove(slot)
    if share.sole_member() is some(other) {
      prove times_shared(@accounts, other, block) == 1
      @ranking.adjust(other, 1)
    }
  }

  @accounts[slot].shared_blocks.pop()
  prove every other, account in @accounts {
    @ranking.releases.get(other) == account.release(@sharers)
  } by {
    prove times_shared(old @accounts, other, block) == Int(has_share(old @sharers, other, block))
    one_block_changes(account.shared_blocks, old @sharers, @sharers, block)
  }
}
