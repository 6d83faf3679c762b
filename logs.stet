// Logs, which keep only their newest bytes, in blocks that are set aside when they're made.

part of flushfs

// Returns the log with this name and limit, after making an empty one if no file has the name. It
// keeps its newest `limit` bytes. If this fails, no log has been made and no space has been taken.
pub fn FileSystem.open_log(edit self, name: Str, limit: Size) -> File fails Refusal | Fault
    uses Device {
  spec found = (old self).find(name)
  spec needed = (old @layout).with_pointer_blocks((old @layout).ring_blocks(limit))

  claim if succeeds {
    @find(name) == result and @has(result) and @inodes[result.slot].limit == limit and limit > 0
  }

  claim if succeeds and found is none {
    @inodes[result.slot].size == 0 and @free_blocks() == (old self).free_blocks() - needed
  } else {
    @inodes == old @inodes and @free_blocks() == (old self).free_blocks()
  }

  claim if old @halted is not none and found is none { fails Refusal }
  claim if fails Fault(_) { device_has_failed() }
  claim if fails Refusal(refusal) {
    match refusal {
      :bad_limit => limit == 0
      :not_a_log => found is some(file) and not @inodes[file.slot].is_log()
      :other_limit =>
        found is some(file) and 0 < @inodes[file.slot].limit and @inodes[file.slot].limit != limit
      :bad_name => not 1 <= name.size <= max_name_size
      :no_space => found is none and needed > @free_blocks()
      :too_many_files => found is none and every inode in @inodes { not inode.name.is_empty() }
      else => found is none and old @halted == refusal
    }
  }

  if limit == 0 { fail Refusal.bad_limit }
  if @find(name) is some(file) {
    if not @inodes[file.slot].is_log() { fail Refusal.not_a_log }
    if @inodes[file.slot].limit != limit { fail Refusal.other_limit }
    return file
  }

  if not 1 <= name.size <= max_name_size { fail Refusal.bad_name }
  if @halted is some(refusal) { fail refusal }
  ring = @layout.ring_blocks(limit)
  count = @layout.with_pointer_blocks(ring)
  if count > @free_blocks() { fail Refusal.no_space }
  if count > @space.free_count { @sync() }
  slot = @slot_for(name)

  blocks = @space.pick(count)
  log = Inode {
    name,
    generation: @inodes[slot].generation,
    limit,
    data_blocks: blocks[..ring],
    pointer_blocks: blocks[ring..],
  }

  // The blocks stay free until the last line, so a failure leaves nothing to undo but some bits,
  // which the next mount clears.
  @write_pointers(log)
  @mark_all(slot, blocks, is_free: false)
  @admit_entry(slot)
  @occupy(slot, log)
}

// A log's pointer blocks are on the device before it exists, and never change. So they're never in
// the price, and no flush can tear them.
fn FileSystem.write_pointers(edit self, log: Inode) fails Fault {
  per_block = @layout.pointers_per_block()
  for link, block in log.pointer_blocks {
    named = log.data_blocks[link * per_block..].first_items(per_block)
    next = log.pointer_blocks.get(link + 1) else 0
    @buffer.write_through(block, @layout.pointer_block(next, named))
  }
}

// Appends up to a block's length to a log. As in `write_step`, all that can fail comes first.
fn FileSystem.log_step(edit self, slot: Slot, bytes: [u8]) fails Fault {
  size = @inodes[slot].size
  entry = @layout.entry_place(slot)

  // Whatever is held may reach the device at any time, and a reset would then find it under the
  // entry that's there. So that entry has to move on before any block that it gives is reused.
  if @buffer.is_saved_below(
    entry,
    @layout.least_saved_size(@inodes[slot].limit, size + bytes.size),
  ) {
    @ledger.save_log(edit @buffer, slot, entry)
  }

  in_first = min(bytes.size, @layout.block_size - @layout.split(size).at)
  var needs: List<Need> = [Need { block: entry.block, kind: :directory }, @ring_need(slot, size)]
  if in_first < bytes.size { needs.push(@ring_need(slot, size + in_first)) }
  @ledger.admit(edit @buffer, slot, needs)

  _ = @append_in_block(slot, bytes[..in_first])
  if in_first < bytes.size { _ = @append_in_block(slot, bytes[in_first..]) }
}

// The block that a log needs in order to append at this position.
fn FileSystem.ring_need(self, slot: Slot, at: Size) -> Need {
  log = @inodes[slot]
  place = @layout.split(log.offset(@layout, at))
  Need {
    block: log.data_blocks[place.block],
    kind: :data,
    start: at - place.at,
    is_blank: place.at == 0,
  }
}
