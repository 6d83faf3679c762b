const card = Geometry { block_size: 512, block_count: 10_000 }

fn card_layout() -> Layout { Layout.of(card, 10) else panic("ten files fit") }

test "the bitmap, the directory and the data follow one another" {
  layout = card_layout()
  expect layout.bit_place(0) == Place { block: 1, at: 0 }
  expect layout.bit_place(9999) == Place { block: 3, at: 225 }
  expect layout.entry_place(0) == Place { block: 4, at: 0 }
  expect layout.entry_place(9) == Place { block: 6, at: 128 }
  expect layout.data_start == 7
}

test "a file has a pointer block for every 127 data blocks" {
  sizes = [0, 1, 512, 513, 127 * 512, 127 * 512 + 1]
  expect sizes.map(size => card_layout().blocks_for(size)) == [0, 2, 2, 3, 128, 130]
}

test "a device has to have usable blocks, and enough of them" {
  for block_size in [0, 128, 1000, 1 << 21] {
    expect not is_supported(Geometry { ..card, block_size })
  }

  expect not is_supported(Geometry { ..card, block_count: 1 << 32 })
  expect Layout.of(Geometry { ..card, block_count: 5 }, 4) is not none
  expect Layout.of(Geometry { ..card, block_count: 5 }, 5) is none
}

test "a superblock is read back on any device that holds the whole volume" {
  bytes = card_layout().superblock()
  expect Layout.from_superblock(bytes, card) == card_layout()
  expect Layout.from_superblock(bytes, Geometry { ..card, block_count: 20_000 }) == card_layout()
  expect Layout.from_superblock(bytes, Geometry { ..card, block_count: 9999 }) is none
}

test "a superblock with a wrong bit is refused" {
  var bytes = card_layout().superblock()
  bytes[each(0..25)] ^= 1
  expect Layout.from_superblock(bytes, card) is none
}

test "an entry is read back, and its neighbors are left alone" (entry: Entry) {
  stored = Entry { ..entry, name: entry.name.first_bytes(max_name_size) }
  var block = List.filled(512, u8(0xff))
  stored.store(edit block, 128)
  expect Entry.load(block, 128) == stored
  expect (block[..128] + block[256..]).all(byte => byte == 0xff)
  expect Entry.load(block, 0) is none
}

fn directory_of(entries: [Entry]) -> List<u8> {
  var block = List.filled(entries.size * entry_size, u8(0))
  for index, entry in entries { entry.store(edit block, index * entry_size) }
  block
}

test "copying names takes renames and removals, but no new size or file" {
  log = Entry { name: "floor-1", generation: 3, size: 5, first_pointer: 9, limit: 10 }
  renamed = Entry { ..log, name: each("q", "q".repeat(100)) }
  gone = Entry { generation: 1 }
  var block = directory_of([Entry { name: "b", size: 1, first_pointer: 7 }, Entry {}, log])
  copy_names(edit block, directory_of([gone, Entry { name: "new" }, Entry { ..renamed, size: 6 }]))
  expect block == directory_of([gone, Entry {}, renamed])
}
