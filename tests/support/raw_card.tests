// Reads a card's directory and pointers by hand. This mustn't use the package's own code or
// constants, or one slip there would go unnoticed here.

import ./rig { block_size, contents }

const entry_size = 128

// Where each field is in a directory entry.
const size_at = 0
const first_pointer_at = 16
const name_size_at = 20
const name_at = 28

// A pointer block has the number of the next one, and then those of its data blocks.
const pointer_size = 4
const pointers_per_block = block_size / pointer_size - 1

pub data RawEntry { directory: Size, name: Text, size: Size, first_pointer: Size }

pub data Blocks { directory: Size, pointers: List<Size> = [], data: List<Size> = [] }

// The entries that have a name, in the directory blocks from `first` up to `end`.
pub fn entries(first: Size, end: Size) -> List<RawEntry> {
  var found = List<RawEntry>()
  for directory in first..end {
    for entry in contents(directory).chunks(entry_size) {
      name = entry[name_at..name_at + entry[name_size_at]].utf8() else panic("a name is text")
      if name.is_empty() { continue }
      found.push(RawEntry {
        directory,
        name,
        size: Int(entry.load_le64(size_at)),
        first_pointer: entry.load_le32(first_pointer_at),
      })
    }
  }

  found
}

// Follows a file's pointers as far as this many data blocks.
pub fn RawEntry.blocks(self, data_blocks: Size) -> Blocks {
  var blocks = Blocks { directory: @directory }, next = @first_pointer
  while blocks.data.size < data_blocks {
    pointers = contents(next)
    blocks.pointers.push(next)
    for index in 0..min(pointers_per_block, data_blocks - blocks.data.size) {
      blocks.data.push(pointers.load_le32((1 + index) * pointer_size))
    }

    next = pointers.load_le32(0)
  }

  blocks
}
