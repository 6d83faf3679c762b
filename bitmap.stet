// Marking all of a file's blocks in the bitmap, as a log is made or a file is removed.

part of flushfs

// Marks a file's blocks as free or in use. A large file may have more bitmap blocks than the
// reserve covers, so they're paid for one at a time. If that's cut short, the next mount mends the
// bitmap.
fn FileSystem.mark_all(edit self, slot: Slot, blocks: [u32], is_free: Bool) fails Fault {
  proved require @halted is none and slot < @inodes.size
  proved require every block in blocks { block < @layout.block_count }
  claim if fails { device_has_failed() }
  claim @keeps_files(old self) and @keeps_data_area(old self)

  for run in blocks.chunks_by(block => @layout.bit_place(block).block) {
    invariant @keeps_files(old self) and @keeps_data_area(old self)

    @mark_run(slot, run, is_free)
  }
}

// Marks some blocks that all have their bits in one block of the bitmap.
fn FileSystem.mark_run(edit self, slot: Slot, run: [u32], is_free: Bool) fails Fault {
  proved require @halted is none and slot < @inodes.size and run.size > 0
  proved require every block in run {
    block < @layout.block_count
      and @layout.bit_place(block).block == @layout.bit_place(run[0]).block
  }

  claim if fails { device_has_failed() }
  claim @keeps_files(old self) and @keeps_data_area(old self)
  claim Ledger.admit_shared.calls.size == 1

  @ledger.admit_shared(edit @buffer, slot, @bitmap_need(run[0]))
  spec admitted = self
  for block in run {
    invariant @buffer.holds_the_same_as(admitted.buffer)
    invariant every other: Size {
      other < @layout.directory_start or is_unchanged(@buffer, admitted.buffer, other)
    }

    mark(@layout, edit @buffer, block, is_free)
  }

  proof only_the_bitmap_changes(admitted, @buffer)
}
