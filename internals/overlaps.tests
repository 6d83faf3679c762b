import ../device { Geometry }

// The directory starts at block 2, with two entries to a block. 0 stands for a file that shares
// nothing.
fn blamed(inodes: [Inode]) -> List<Size> {
  shape = Layout.of(Geometry { block_size: 256, block_count: 500 }, 4) else panic("four files fit")
  var overlaps = Overlaps.new()
  for inode in inodes { overlaps.add(inode) }
  List.filled_by(inodes.size, slot => overlaps.blame(shape, slot, inodes[slot]) else 0)
}

fn small(name: Str, pointer_block: u32, data_block: u32) -> Inode {
  Inode { name, size: 1, data_blocks: [data_block], pointer_blocks: [pointer_block] }
}

test "vacant slots and separate files share nothing" {
  expect blamed([Inode {}, small("a", 10, 11), Inode {}, small("b", 12, 13)]) == [0, 0, 0, 0]
}

test "every file that shares something is found, even if its rival shares something else" {
  inodes = [small("a", 10, 11), small("b", 20, 21), small("a", 30, 31), small("c", 40, 31)]
  expect blamed(inodes) == [2, 0, 3, 40]
}

test "a shared block is blamed on the blocks that point to it" {
  data_blocks = List.filled_by(64, index => u32(100 + index))
  long = Inode { name: "long", size: 64 * 256, data_blocks, pointer_blocks: [10, 11] }
  expect blamed([long, small("a", 10, 100)]) == [2, 2]
  expect blamed([long, small("a", 20, each(11, 162))]) == [10, 20]
  expect blamed([long, small("a", 20, 163)]) == [11, 20]
}
