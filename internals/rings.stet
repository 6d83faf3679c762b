// Where a file's positions are in its blocks, when those may be a log's ring. It's only for proofs.

import ./buffer { Image }
import ./edits { byte_of }
import ./inodes { Inode }
import ./layout { Layout, wrapped, wraps_once }

// A byte is as far into its block in a ring as it would be in an ordinary file.
pub proof fn ring_keeps_places(shape: Layout, log: Inode, at: Int) {
  spec offset = log.offset_of(shape, at)
  spec blocks = shape.ring_blocks(log.limit)
  spec size = shape.block_size

  require log.is_log() and at >= 0

  claim offset % size == at % size and 0 <= offset / size < blocks
  claim at % size <= offset and offset - at % size + size <= blocks * size

  // Each lap is a whole number of blocks.
  prove at == at / (blocks * size) * (blocks * size) + offset
}

pub proof fn piece_is_unbroken(shape: Layout, inode: Inode, at: Int, count: Int) {
  require at >= 0 and inode.offset_of(shape, at) % shape.block_size + count <= shape.block_size
  claim every i in at..at + count {
    inode.offset_of(shape, i) == inode.offset_of(shape, at) + i - at
  }

  if inode.is_log() { ring_keeps_places(shape, inode, at) }
}

pub proof fn kept_byte_has_a_block(shape: Layout, inode: Inode, at: Int) {
  require inode.fits(shape) and inode.start() <= at < inode.size
  claim inode.offset_of(shape, at) / shape.block_size < inode.data_blocks.size

  if inode.cut_start is some(start) {
    wraps_once(start, at, shape.ring_blocks(inode.limit) * shape.block_size)
  }
}

pub proof fn end_is_in_a_block(shape: Layout, inode: Inode, count: Size) {
  spec offset = inode.offset_of(shape, inode.size)

  require inode.fits(shape) and inode.cut_start is none and inode.has_block_for(shape, count)

  claim offset / shape.block_size < inode.data_blocks.size
  claim offset % shape.block_size == inode.size % shape.block_size
  claim offset + count <= inode.data_blocks.size * shape.block_size
}

// Bytes that are stored at a file's end don't land on any that it keeps.
pub proof fn append_keeps_the_rest(
  shape: Layout,
  image: Image,
  before: Image,
  inode: Inode,
  bytes: [u8],
) {
  spec blocks = inode.data_blocks
  spec end = inode.offset_of(shape, inode.size)

  require inode.fits(shape) and inode.cut_start is none and inode.has_block_for(shape, bytes.size)
  require every i in 0..blocks.size * shape.block_size {
    byte_of(shape, image, blocks, i)
      == if end <= i < end + bytes.size {
        bytes[i - end]
      } else {
        byte_of(shape, before, blocks, i)
      }
  }

  claim every i in inode.start()..inode.size + bytes.size {
    byte_of(shape, image, blocks, inode.offset_of(shape, i))
      == if i >= inode.size {
        bytes[i - inode.size]
      } else {
        byte_of(shape, before, blocks, inode.offset_of(shape, i))
      }
  }

  end_is_in_a_block(shape, inode, bytes.size)
  prove every i in inode.start()..inode.size + bytes.size {
    offset = inode.offset_of(shape, i)
    0 <= offset < blocks.size * shape.block_size
      and if i >= inode.size {
        offset == end + i - inode.size
      } else {
        not end <= offset < end + bytes.size
      }
  } by {
    if inode.is_log() {
      wraps_once(inode.size, i, shape.ring_blocks(inode.limit) * shape.block_size)
    }
  }
}

// The block that a log is about to enter has none of the bytes that it keeps.
pub proof fn next_block_is_spare(shape: Layout, log: Inode, at: Int, kept: Int) {
  require log.is_log() and log.fits(shape) and log.data_blocks.all_distinct(block => block)
  require log.cut_start is none and log.start() <= kept < log.size
  require log.size <= at <= log.size + shape.block_size and at % shape.block_size == 0
  claim log.block_at(shape, kept) != log.block_at(shape, at)

  ring_keeps_places(shape, log, at)
  wraps_once(at, kept, shape.ring_blocks(log.limit) * shape.block_size)
}

// Say that a log has grown to `end`, and that a reset finds it as `saved`, which is no smaller than
// `least_saved_size` asks. Then no block that it gives a byte from has been reused for later ones.
pub proof fn saved_bytes_are_never_overwritten(
  shape: Layout,
  saved: Inode,
  end: Size,
  kept: Size,
  later: Size,
) {
  spec size = shape.block_size

  require saved.is_log() and saved.cut_start is none and saved.start() <= kept < later < end
  require shape.least_saved_size(saved.limit, end) <= saved.size

  claim kept / size == later / size
    or saved.offset_of(shape, kept) / size != saved.offset_of(shape, later) / size

  ring_keeps_places(shape, saved, kept)
  prove kept / size > (end - 1) / size - shape.ring_blocks(saved.limit)
  prove (later / size - kept / size + 1) * size <= shape.ring_blocks(saved.limit) * size
  wraps_once(kept, later, shape.ring_blocks(saved.limit) * size)
}
