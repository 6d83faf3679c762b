// Logs, which keep only their newest bytes, in blocks that are set aside when they're made.

part of flushfs

// Returns the log with this name and limit, after making an empty one if no file has the name. It
// keeps its newest `limit` bytes. If this fails, no log has been made and no space has been taken.
pub fn FileSystem.open_log(edit self, name: Str, limit: Size) -> File fails Refusal | Fault
    uses Device {
  spec found = (old self).find(name)
  spec needed = (old @layout).with_pointer_blocks((old @layout).ring_blocks(limit))

  claim if succeeds {
    @find(name) == result and @has(result) and @inodes[result.slot].limit == limit and limit > 0
  }

  claim if succeeds and found is none {
    @inodes[result.slot].size == 0 and @free_blocks() == (old self).free_blocks() - needed
  } else {
    @inodes == old @inodes and @free_blocks() == (old self).free_blocks()
  }

  claim if old @halted is not none and found is none { fails Refusal }
  claim if fails Fault(_) { device_has_failed() }
  claim if fails Refusal(refusal) {
    match refusal {
      :bad_limit => limit == 0
      :not_a_log => found is some(file) and not @inodes[file.slot].is_log()
      :other_limit =>
        found is some(file) and 0 < @inodes[file.slot].limit and @inodes[file.slot].limit != limit
      :bad_name => not 1 <= name.size <= max_name_size
      :no_space => found is none and needed > @free_blocks()
      :too_many_files => found is none and every inode in @inodes { not inode.name.is_empty() }
      else => found is none and old @halted == refusal
    }
  }

  if limit == 0 { fail Refusal.bad_limit }
  if @find(name) is some(file) {
    if not @inodes[file.slot].is_log() { fail Refusal.not_a_log }
    if @inodes[file.slot].limit != limit { fail Refusal.other_limit }
    return file
  }

  @check_new_file(name)
  ring = @layout.ring_blocks(limit)
  count = @layout.with_pointer_blocks(ring)
  if count > @free_blocks() { fail Refusal.no_space }
  prove ring * @layout.block_size <= 1 << 52
  if count > @space.free_count { @sync() }
  slot = @slot_for(name)

  blocks = @space.pick(count)
  log = Inode {
    name,
    generation: @inodes[slot].generation,
    limit,
    data_blocks: blocks[..ring],
    pointer_blocks: blocks[ring..],
  }

  // The blocks stay free until the last line, so a failure leaves nothing to undo but some bits,
  // which the next mount clears.
  @write_pointers(log)
  spec linked = @buffer.image()
  @mark_all(slot, blocks, is_free: false)
  @admit_entry(slot)
  proof if @buffer.is_device_sound {
    same_blocks_same_chain(@layout, @buffer.image(), linked, log.data_blocks, log.pointer_blocks)
  }

  @occupy(slot, log)
}

// A log's pointer blocks are on the device before it exists, and never change. So they're never in
// the price, and no flush can tear them.
fn FileSystem.write_pointers(edit self, log: Inode) fails Fault {
  proved require @halted is none and log.fits(@layout) and log.is_free_in(@space)
  claim @keeps_files(old self)
  claim if succeeds {
    has_chain(@layout, @buffer.image(), log.data_blocks, log.pointer_blocks)
  } else {
    device_has_failed()
  }

  per_block = @layout.pointers_per_block()
  for link, block in log.pointer_blocks {
    invariant every done in 0..link { has_link(@layout, @buffer.image(), log, done) }

    named = log.data_blocks[link * per_block..].first_items(per_block)
    next = log.pointer_blocks.get(link + 1) else 0
    @write_free_block(block, @layout.pointer_block(next, named))
  }

  proof links_make_a_chain(@layout, @buffer.image(), log)
}

fn FileSystem.write_free_block(edit self, block: u32, bytes: [u8]) fails Fault {
  proved require @halted is none and @space.free.has(block) and bytes.size == @layout.block_size
  claim @keeps_files(old self) and changes_only(@buffer, old @buffer, block)
  claim if succeeds { @buffer.image().get(block) == bytes } else { device_has_failed() }

  @buffer.write_through(block, bytes) catch fault {
    proof only_a_free_block_changes(old self, @buffer, block)
    fail fault
  }

  proof only_a_free_block_changes(old self, @buffer, block)
}

// Appends up to a block's length to a log. As in `write_step`, all that can fail comes first.
fn FileSystem.log_step(edit self, slot: Slot, bytes: [u8]) fails Fault {
  proved require @can_append(slot, bytes.size) and @inodes[slot].is_log()
  proved require 0 < bytes.size <= @layout.block_size and not @ledger.is_stalled(slot)
  claim if succeeds { not @ledger.is_stalled(slot) } else { device_has_failed() }
  claim @has_written(old self, slot, (old @inodes)[slot].size, if succeeds { bytes } else { [] })

  size = @inodes[slot].size
  in_first = min(bytes.size, @layout.block_size - @layout.split(size).at)
  @admit_to_log(slot, bytes.size, in_first)
  spec admitted = self
  _ = @append_in_block(slot, bytes[..in_first])
  proof writes_join(self, admitted, old self, slot, size, bytes, 0, in_first)
  if in_first < bytes.size {
    spec middle = self
    _ = @append_in_block(slot, bytes[in_first..])
    proof writes_join(self, middle, old self, slot, size, bytes, in_first, bytes.size)
  }
}

// Pays for appending `count` bytes, of which `in_first` go in the first block.
fn FileSystem.admit_to_log(edit self, slot: Slot, count: Size, in_first: Size) fails Fault {
  spec was = (old @inodes)[slot]
  proved require @can_append(slot, count) and @inodes[slot].is_log()
  proved require 0 < in_first <= count <= @layout.block_size and not @ledger.is_stalled(slot)
  claim @has_written(old self, slot, was.size, [])
  claim if succeeds { not @ledger.is_stalled(slot) } else { device_has_failed() }
  claim if succeeds {
    @buffer.has(@layout.entry_place(slot).block)
      and @holds(slot, was.size)
      and (in_first == count or @holds(slot, was.size + in_first))
  }

  // `saved_bytes_are_never_overwritten` says why this size is enough.
  claim before Ledger.admit_write(_, _, _, _) {
    Ledger.save_log returned _
      or not (old @buffer).is_saved_below(
        (old @layout).entry_place(slot),
        (old @layout).least_saved_size(was.limit, was.size + count),
      )
  }

  size = @inodes[slot].size
  entry = @layout.entry_place(slot)
  var needs: List<Need> = [Need { block: entry.block, kind: :directory }, @ring_need(slot, size)]
  if in_first < count { needs.push(@ring_need(slot, size + in_first)) }

  // A data block may reach the device at any time, and a reset would then find it under the entry
  // that's there. So that entry has to move on before any block that it gives is reused.
  least = @layout.least_saved_size(@inodes[slot].limit, size + count)
  if @buffer.is_saved_below(entry, least) { @ledger.save_log(edit @buffer, slot, entry) }
  prove @ledger.can_share(needs) and ledger.are_in_range(needs, @buffer)
  @ledger.admit_write(edit @buffer, slot, needs)
  proof spare_blanks_are_harmless(old self, @buffer, needs, slot)
}

// Whether a block is in a log's ring, and has none of the bytes that it keeps.
spec fn FileSystem.is_spare(self, slot: Slot, block: Size) -> Bool {
  log = @inodes.get(slot) else return false
  @space.used.get(block) is some(use)
    and use.slot == slot
    and not use.is_pointer
    and every at in log.start()..log.size {
      log.block_at(@layout, at) is some(other) and other != block
    }
}

// The block that a log needs in order to append at this position.
fn FileSystem.ring_need(self, slot: Slot, at: Size) -> Need {
  proved require @can_append(slot, 0) and @inodes[slot].is_log()
  proved require 0 <= at - @inodes[slot].size <= @layout.block_size
  claim result.kind is :data and @space.used.get(result.block)?.slot == slot
  claim @inodes[slot].block_at(@layout, at) is some(block) and block == result.block
  claim not result.is_blank or @is_spare(slot, result.block)

  log = @inodes[slot]
  prove every kept in log.start()..log.size {
    at % @layout.block_size > 0
      or (log.block_at(@layout, kept) is not none
        and log.block_at(@layout, kept) != log.block_at(@layout, at))
  } by {
    if at % @layout.block_size == 0 { next_block_is_spare(@layout, log, at, kept) }
  }

  place = @layout.split(log.offset(@layout, at))
  Need {
    block: log.data_blocks[place.block],
    kind: :data,
    start: at - place.at,
    is_blank: place.at == 0,
  }
}
