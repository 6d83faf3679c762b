// The names and sizes that the device has in the directory blocks that are held, and saving a part
// of one early.

part of buffer

// Which of a directory block's changes to save. Each has all the block's renames and removals,
// since one entry may have taken its name from another.
// - `names` has nothing more.
// - `entry` has all of the entry at this position.
// - `all_but_growth` has everything, but doesn't let the entries at these positions grow.
pub type Changes = names | entry(Size) | all_but_growth(List<Size>)

// Saves some of a directory block's changes. The block stays held.
pub fn Buffer.save_changes(edit self, block: Size, changes: Changes) fails Fault {
  proved require changes.fit_in(@block_size)
  claim @holds_the_same_as(old self)
  claim if fails { device_has_failed() }
  claim @lingering.has_cleared(old @lingering, block) or identical(@pages, old @pages)

  // A block that isn't held is already up to date.
  edit page = @pages.get(block) else return
  loaded = page.loaded else return
  bytes = changes.applied_to(loaded, latest: page.bytes)
  write_directory(block, bytes, edit @lingering)
  page.loaded = bytes
}

fn Changes.applied_to(self, loaded: [u8], latest: [u8]) -> List<u8> {
  proved require loaded.size == latest.size and @fit_in(latest.size)
  claim result.size == latest.size

  var bytes = if self is :all_but_growth(_) { copy latest } else { copy loaded }
  match self {
    :names => copy_names(edit bytes, latest)
    :entry(at) => {
      copy_names(edit bytes, latest)
      bytes[at..at + entry_size].copy_from(latest[at..at + entry_size])
    }
    :all_but_growth(entries) => for at in entries {
      lower_size(edit bytes, at, load_size(loaded, at))
    }
  }

  bytes
}

pub spec fn Changes.fit_in(self, block_size: Size) -> Bool {
  match self {
    :names => true
    :entry(at) => is_entry_start(at, block_size)
    :all_but_growth(entries) => every at in entries { is_entry_start(at, block_size) }
  }
}

spec fn is_entry_start(at: Size, block_size: Size) -> Bool {
  at % entry_size == 0 and at + entry_size <= block_size
}

pub spec fn Buffer.can_have_entry(self, at: Size) -> Bool { is_entry_start(at, @block_size) }

// Every write of a directory block on the mains goes through this.
fn write_directory(block: Size, bytes: [u8], edit names: LingeringNames) fails Fault {
  claim if succeeds { names.has_cleared(old names, block) } else { device_has_failed() }

  Device.write(block, bytes) catch fault {
    for name in names_in(bytes) { names.add(name, block) }
    fail fault
  }

  names.clear_block(block)
}

// Records that the file with this held entry is about to be renamed or removed.
pub fn Buffer.give_up_name(edit self, entry: Place, name: Str, is_removal: Bool) {
  proved require @can_have_entry(entry.at)
  claim @is_as_before(old self)
  claim every other: Text {
    @lingering.blocks.get(other)
      == if other == name and @is_saved_as(entry, name) {
        entry.block
      } else {
        (old @lingering.blocks).get(other)
      }
  }

  if @is_saved_as(entry, name) { @lingering.add(name, entry.block) }
  if is_removal { @lingering.add_removed(name) }
}

// Makes it safe for a file in this directory block to take a name that no file has.
pub fn Buffer.free_name(edit self, name: Str, block: Size) fails Fault {
  claim @holds_the_same_as(old self)
  claim if fails { device_has_failed() }

  if @lingering.blocks.get(name) is some(other) and other != block { @save_changes(other, :names) }
}

// Frees the names of removed files, once a sync has saved everything.
pub fn Buffer.free_removed_names(edit self) {
  proved require @size() == 0
  claim @is_as_before(old self) and @lingering.removed.is_empty()

  @lingering.clear_removed()
}

// Whether a held directory entry has this name on the device.
fn Buffer.is_saved_as(self, entry: Place, name: Str) -> Bool {
  proved require @can_have_entry(entry.at)

  page = @pages.get(entry.block) else return false
  page.loaded is some(loaded) and has_name(loaded, entry.at, name)
}

// Whether a held directory entry has less than this size on the device.
pub fn Buffer.is_saved_below(self, entry: Place, size: Size) -> Bool {
  proved require @can_have_entry(entry.at)
  claim not result or @has(entry.block)

  page = @pages.get(entry.block) else return false
  page.loaded is some(loaded) and load_size(loaded, entry.at) < u64(size)
}

// Whether a held directory entry has a larger size than it does on the device.
pub fn Buffer.has_grown(self, entry: Place) -> Bool {
  proved require @can_have_entry(entry.at)

  page = @pages.get(entry.block) else return false
  page.loaded is some(loaded) and load_size(loaded, entry.at) < load_size(page.bytes, entry.at)
}
