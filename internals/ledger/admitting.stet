// Paying for the blocks that a change is about to touch, and putting them in its file's account.

part of ledger

// A block that a change is about to touch. If it's blank, its contents on the device aren't needed.
// `start` is as in a Page.
pub data Need { block: Size, kind: Kind, start: Size = 0, is_blank: Bool = false }

pub fn Need.is_shared(self) -> Bool { @kind is :directory | :bitmap }

// Has the buffer hold these distinct blocks for a write to a file, after saving whatever it takes
// to pay for them. The reserve has to be enough for these blocks alone. If this fails, no blank was
// added, so the buffer still agrees with what the files hold.
pub fn Ledger.admit_write(edit self, edit buffer: Buffer, slot: Slot, needs: [Need]) fails Fault {
  proved require @covers(buffer) and needs.size <= buffer.capacity()
  proved require @can_share(needs) and are_in_range(needs, buffer) and slot < @layout.max_files
  proved require not @is_stalled(slot)
  claim @covers(buffer) and @shares_no_more_than(old self, needs)
  claim if succeeds { not @is_stalled(slot) }
  claim if succeeds {
    every need in needs { buffer.has(need.block) }
  }

  claim every block, owner in @owners {
    (old @owners).get(block) == owner or (owner == slot and asks_to_own(needs, block, succeeds))
  }

  claim if fails { device_has_failed() }
  claim keeps_all_but_blanks(buffer, old buffer, needs, succeeds)
  claim if fails or needs.all(need => not need.is_blank) { buffer.keeps(old buffer) }

  // Nothing is saved while there's room.
  claim if count_missing(needs, old buffer) <= (old buffer).room() { Ledger.make_room never called }

  if count_missing(needs, buffer) > buffer.room() { @make_room(edit buffer, needs) }

  // Making room may have stalled this very file.
  if @is_stalled(slot) { fail Fault.io_error }
  @hold_all(edit buffer, slot, needs, are_blank: false)
  @hold_all(edit buffer, slot, needs, are_blank: true)
}

// Does the same for one directory or bitmap block. That changes no bytes of the file, so it may be
// stalled.
pub fn Ledger.admit_shared(edit self, edit buffer: Buffer, slot: Slot, need: Need) fails Fault {
  proved require @covers(buffer) and buffer.capacity() > 0 and slot < @layout.max_files
  proved require need.is_shared() and not need.is_blank
  proved require 0 < need.block < buffer.block_count and not @owners.has(need.block)
  claim @covers(buffer) and buffer.keeps(old buffer) and @gains_only(old self, need.block)
  claim if succeeds { buffer.has(need.block) } else { device_has_failed() }
  claim if (old buffer).has(need.block) or (old buffer).room() > 0 { Ledger.make_room never called }

  if buffer.room() == 0 and not buffer.has(need.block) { @make_room(edit buffer, [need]) }
  @hold(edit buffer, slot, need)
}

// Has the buffer hold the directory block of a file that's about to be removed. The file's failed
// blocks may fill the reserve, so if one of its data blocks has failed, that gives way and is lost.
pub fn Ledger.admit_removal(edit self, edit buffer: Buffer, slot: Slot, data_blocks: [u32])
    fails Fault {
  spec directory = (old @layout).entry_place(slot).block
  proved require @covers(buffer) and buffer.capacity() > 0 and slot < @layout.max_files
  proved require buffer.block_count == @layout.block_count
    and not @owners.has(@layout.entry_place(slot).block)
  claim @covers(buffer) and @gains_only(old self, directory)
  claim buffer.keeps_all_but(old buffer, data_blocks)
  claim if succeeds {
    buffer.has(directory)
  } else {
    device_has_failed() and buffer.keeps(old buffer)
  }

  block = @layout.entry_place(slot).block
  if @is_stalled(slot)
      and not buffer.has(block)
      and data_blocks.first_where(own => @failed[slot].has(own)) is some(lost) {
    buffer.load(block, :directory, replaced: lost)
    prove (old buffer).is_device_sound or not buffer.is_device_sound
    @disown_failed(slot, lost)
    @change_share(slot, block, :join)
  } else {
    @admit_shared(edit buffer, slot, Need { block, kind: :directory })
  }
}

// Whether no block has a new owner, and no other than this one is newly shared.
pub spec fn Ledger.gains_only(self, before: Ledger, shared: Size) -> Bool {
  (every block, owner in @owners { before.owners.get(block) == owner }) and every block: Size {
    not @has_shared(block) or before.has_shared(block) or block == shared
  }
}

fn count_missing(needs: [Need], buffer: Buffer) -> Int {
  needs.count(need => not buffer.has(need.block))
}

pub spec fn are_in_range(needs: [Need], buffer: Buffer) -> Bool {
  every need in needs { 0 < need.block < buffer.block_count }
}

// Whether each block that's needed as a shared one is nobody's own, now or once these are held.
pub spec fn Ledger.can_share(self, needs: [Need]) -> Bool {
  every need in needs {
    not need.is_shared() or not (@owners.has(need.block) or asks_to_own(needs, need.block, true))
  }
}

pub spec fn asks_to_own(needs: [Need], block: Size, with_blanks: Bool) -> Bool {
  any need in needs {
    need.block == block and not need.is_shared() and (with_blanks or not need.is_blank)
  }
}

// Whether each block that's newly shared was asked for as one.
pub spec fn Ledger.shares_no_more_than(self, before: Ledger, needs: [Need]) -> Bool {
  every block: Size {
    not @has_shared(block)
      or before.has_shared(block)
      or any need in needs { need.block == block and need.is_shared() }
  }
}

pub spec fn keeps_all_but_blanks(
  buffer: Buffer,
  before: Buffer,
  needs: [Need],
  with_blanks: Bool,
) -> Bool {
  (before.is_device_sound or not buffer.is_device_sound) and every block: Size {
    buffer.keeps_block(before, block)
      or (with_blanks and any need in needs { need.block == block and need.is_blank })
  }
}

// Holds the blocks that are blank, or else those that aren't.
fn Ledger.hold_all(edit self, edit buffer: Buffer, slot: Slot, needs: [Need], are_blank: Bool)
    fails Fault {
  proved require @covers(buffer) and @can_share(needs) and are_in_range(needs, buffer)
  proved require count_missing(needs, buffer) <= buffer.room() and slot < @layout.max_files
  claim @covers(buffer) and count_missing(needs, buffer) <= buffer.room()
  claim @shares_no_more_than(old self, needs)
  claim if are_blank { succeeds }
  claim Device.write never called
  claim if fails { device_has_failed() }
  claim keeps_all_but_blanks(buffer, old buffer, needs, are_blank)
  claim every block: Size { buffer.has(block) or not (old buffer).has(block) }
  claim if succeeds {
    every need in needs { need.is_blank != are_blank or buffer.has(need.block) }
  }

  claim every block, owner in @owners {
    (old @owners).get(block) == owner or (owner == slot and asks_to_own(needs, block, are_blank))
  }

  for done, need in needs {
    invariant @covers(buffer) and count_missing(needs, buffer) <= buffer.room()
    invariant every block, owner in @owners {
      (old @owners).get(block) == owner or (owner == slot and asks_to_own(needs, block, are_blank))
    }

    if need.is_blank != are_blank { continue }
    spec before = buffer
    @hold(edit buffer, slot, need) catch fault {
      proof fewer_are_missing(needs, before, buffer, done)
      fail fault
    }

    proof fewer_are_missing(needs, before, buffer, done)
  }
}

proof fn fewer_are_missing(needs: [Need], before: Buffer, after: Buffer, at: Int) {
  require 0 <= at < needs.size
  require every block: Size { after.has(block) or not before.has(block) }
  claim count_missing(needs, after) + Int(after.has(needs[at].block))
    <= count_missing(needs, before) + Int(before.has(needs[at].block))
}

fn Ledger.hold(edit self, edit buffer: Buffer, slot: Slot, need: Need) fails Fault {
  proved require @covers(buffer) and (buffer.has(need.block) or buffer.room() > 0)
  proved require 0 < need.block < buffer.block_count and slot < @layout.max_files
  proved require not (need.is_shared() and @owners.has(need.block))
  claim @covers(buffer) and @shares_no_more_than(old self, [need])
  claim if need.is_blank { succeeds }
  claim keeps_all_but_blanks(buffer, old buffer, [need], true)
  claim buffer.has(need.block) == succeeds and buffer.holds_the_rest_of(old buffer, need.block)
  claim buffer.size() == old buffer.size() + Int(succeeds) - Int((old buffer).has(need.block))
  claim every block, owner in @owners {
    (old @owners).get(block) == owner
      or (owner == slot and block == need.block and not need.is_shared())
  }

  Need { block, kind, start, is_blank } = need
  is_new = not buffer.has(block)
  if is_new {
    if is_blank { buffer.add_blank(block, kind, start) } else { buffer.load(block, kind, start) }
  }

  if need.is_shared() {
    if not @shares(slot, block) { @change_share(slot, block, :join) }
  } else if is_new {
    @own(slot, block, kind)
  }
}
