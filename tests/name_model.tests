// Passes a few names among files and logs, beside a plain list of them, through cuts and resets.

import random { Rng }
import ../device { Device, Fault }
import ../flushfs { Damage, File, FileSystem, Refusal }
import ../simulator { Mishap }
import ./support/raw_card
import ./support/rig { StuckBlocks, card, costs, fresh, power_up, quake }

with Device = card(300)

// The directory is blocks 2 to 4.
const max_files = 6
const limit = 300
const names: List<Text> = ["a", "ab", "abc", "b", "c", "d", "階", "a".repeat(100)]

// `recent` has the file's name at the last sync or mount, and each one since.
data Model {
  file: File,
  name: Text,
  recent: List<Text>,
  is_log: Bool,
  bytes: List<u8> = [],
  is_synced: Bool = false,
  is_removed: Bool = false,
}

fn holder(models: [Model], name: Str) -> Int? {
  models.find_where(model => model.name == name and not model.is_removed)
}

fn rename(edit files: FileSystem, edit models: [Model], index: Int, name: Str) {
  file = models[index].file
  if holder(models, name) is some(other) and other != index {
    expect files.rename(file, name) fails Refusal.name_taken
    return
  }

  free = files.free_blocks()
  files.rename(file, name)
  expect files.free_blocks() == free
  models[index].name = name
  models[index].recent.push(name)
}

// Makes one call. If that fails, the models are left as they were.
fn change(edit files: FileSystem, edit models: List<Model>, edit rng: Rng) {
  name = names[rng.below(names.size)]
  index = holder(models, name) else {
    if files.names().size == max_files { return }
    is_log = rng.below(2) == 0
    file = if is_log { files.open_log(name, limit) } else { files.open(name) }
    models.push(Model { file, name, recent: [name], is_log })
    return
  }

  if rng.below(3) > 0 {
    return rename(edit files, edit models, index, names[rng.below(names.size)])
  }

  if not models[index].is_log and models[index].bytes.size > 5000 { return }
  bytes = rng.bytes(rng.between(100, 256))
  files.append(models[index].file, bytes)
  models[index].bytes.append(bytes)
}

fn change_until_fault(edit files: FileSystem, edit models: List<Model>, edit rng: Rng) {
  for _ in 0..10 {
    change(edit files, edit models, edit rng) catch Fault(_) { return }
  }
}

fn expect_files(files: FileSystem, models: [Model]) {
  kept = models.filter(model => not model.is_removed)
  expect files.names() == kept.map(model => copy model.name).sorted()
  for Model { file, name, is_log, bytes, .. } in kept {
    expect files.find(name) == file and files.size(file) == bytes.size
    expect files.read_all(file) == if is_log { bytes.last_items(limit) } else { bytes }
  }
}

// The files that a reset would find now. Each has to have a recent name, and its own bytes.
fn on_card(models: [Model]) -> List<Model> {
  files = flushfs.mount_read_only(costs)
  expect files.damage == Damage {}
  var found = List<Model>()
  for model in models {
    name = model.recent.first_where(recent => files.find(recent) == model.file) else {
      expect model.is_removed or not model.is_synced
      continue
    }

    found.push(Model {
      ..model,
      name,
      bytes: model.bytes[..files.size(model.file)],
      is_removed: false,
    })
  }

  expect_files(files, found)
  found
}

fn synced(models: [Model]) -> List<Model> {
  models
    .filter(model => not model.is_removed)
    .map(model => Model { ..model, recent: [model.name], is_synced: true })
}

type Reserve = Int where 7 <= it <= 24

test "a file has its last name after a cut, and a recent one of its own after a reset" (
  seed: u32,
  reserve: Reserve,
) {
  set_time_limit(120s)
  var files = fresh(reserve, max_files), rng = random.new(seed), models = List<Model>()
  for _ in 0..300 {
    event = rng.below(100)
    match event {
      0 => files.sync()
      1 => {
        Device.schedule(Mishap.all[rng.below(3)], rng.below(4))
        change_until_fault(edit files, edit models, edit rng)
        quake(edit files)
        files = power_up(reserve)
      }
      2 => {
        // This flush may fall short, and may be unable to write a directory block.
        Device.restore_power(costs.price(rng.below(reserve + 1)))
        Device.schedule(:clean_cut, rng.below(4))
        change_until_fault(edit files, edit models, edit rng)
        Device.cut_power()
        with Device = StuckBlocks { blocks: [rng.between(2, 4)] } {
          files.emergency_flush() catch Fault(_) {}
        }

        files = power_up(reserve)
        models = on_card(models)
      }
      3..=7 => if holder(models, names[rng.below(names.size)]) is some(index) {
        files.remove(models[index].file)
        models[index].is_removed = true
      }
      else => change(edit files, edit models, edit rng)
    }

    if event <= 2 { models = synced(models) }
    expect files.price() <= costs.price(reserve)
    expect_files(files, models)
    _ = on_card(models)
  }
}

// Wraps the card, and reports an error for a third of the writes, of which half are stored. After
// each write, it expects the names on the card to be distinct.
shared type FickleCard { rng: Rng }

FickleCard is Device {
  forward geometry, read, switch_to_capacitor

  fn write(edit self, block: Size, bytes: [u8]) fails Fault {
    outcome = @rng.below(6)
    if outcome > 0 { Device.write(block, bytes) }
    expect has_distinct_names()
    if outcome < 2 { fail Fault.io_error }
  }
}

fn has_distinct_names() -> Bool {
  entries = raw_card.entries(2, 5)
  Set.of(entries.map(entry => copy entry.name)).size == entries.size
}

test "the card never has a name twice, whether or not the writes that fail are stored" (
  seed: u32,
  reserve: Reserve,
) {
  set_time_limit(120s)
  var files = fresh(reserve, max_files), rng = random.new(seed), models = List<Model>()
  with Device = FickleCard { rng: random.new(Int(seed) + 1) } {
    for _ in 0..300 {
      {
        match rng.below(20) {
          0..=3 => {
            files.sync()
            models = synced(models)
          }
          4 => if holder(models, names[rng.below(names.size)]) is some(index) {
            files.remove(models[index].file) catch Fault.io_error {}
            models[index].is_removed = files.find(models[index].name) is none
          }
          else => change(edit files, edit models, edit rng)
        }
      } catch Fault.io_error {}

      expect_files(files, models)
      _ = on_card(models)
    }
  }

  quake(edit files)
  expect_files(power_up(reserve), models)
}
