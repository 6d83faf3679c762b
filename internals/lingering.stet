// The names that the device may still have, whatever their files are called now. This is what keeps
// a name from being saved twice.
//
// The names in a directory block all reach the device together, so a name can pass between that
// block's files in memory. But blocks reach the device in any order, or not at all. So:
// - A name *lingers* in a block once a file gives it up while the device has it there, or once a
//   write that has it fails, since that may have been stored all the same.
// - It stops lingering when a write of that block succeeds.
// - Before a file in another block takes the name, the block where it lingers is written. So it
//   never lingers in two.

must only panic explicitly

pub type LingeringNames {
  // The directory block in which each name lingers, and the same the other way round.
  pub readonly blocks: Map<Text, Size> = Map(),
  by_block: Map<Size, List<Text>> = Map(),
  // The names of the files removed since the last sync. A new file only gets one after the next.
  pub readonly removed: Set<Text> = Set(),
}
  claim every name, block in @blocks { @by_block.get(block) is some(names) and names.has(name) }

pub fn LingeringNames.new() -> LingeringNames { LingeringNames {} }

pub fn LingeringNames.add(edit self, name: Str, block: Size) {
  claim every other: Text {
    @blocks.get(other) == if other == name { block } else { (old @blocks).get(other) }
  }

  if @blocks.put(name, block) != block { @by_block.get_or_insert(block, []).push(name) }
}

pub fn LingeringNames.clear_block(edit self, block: Size) {
  claim @has_cleared(old self, block)

  names = @by_block.swap_remove(block) else return
  for done, name in names {
    invariant every other, place in @blocks {
      (old @blocks).get(other) == place and not names[..done].has(other)
    }

    @blocks.swap_remove(name)
  }
}

pub fn LingeringNames.add_removed(edit self, name: Str) { @removed.add(name) }

pub fn LingeringNames.clear_removed(edit self) { @removed.clear() }

// Whether no name lingers in this block, and none has started to in another.
pub spec fn LingeringNames.has_cleared(self, before: LingeringNames, block: Size) -> Bool {
  every name, other in @blocks { other != block and before.blocks.get(name) == other }
}
