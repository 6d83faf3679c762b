// Runs the file system beside a plain Map of byte lists, through cuts and device errors.

import random
import ../device { Device, Fault }
import ../flushfs { Damage, FileSystem, Refusal }
import ../simulator { Mishap }
import ./support/raw_card { Blocks }
import ./support/rig { BadBlocks, block_size, card, costs, fresh, noise, power_up, quake }

// A ballast file fills this up to 7 blocks before the end of the first bitmap block, and leaves 400
// free. So the files under test cross that boundary, wrap around the device, and run out of space.
with Device = card(2441)

const ballast_blocks = 2002
const spare_blocks = 400

type Name = a | b | c | d | e | f
type Reserve = Int where 7 <= it <= 24
type Length = Int where 0 <= it <= 70 * 256

// The position of a write is taken modulo the file's size.
type Change =
  | append(Name, Length)
  | write(Name, u16, Length)
  | remove(Name)
  | sync
  | reserve(Reserve)

// A change may have a mishap due after so many device operations. If it doesn't strike in time, the
// power is cut after the change.
data Step { change: Change, trouble: (Mishap, u8)? }

type Model = Map<Text, List<u8>>

fn snapshot(files: FileSystem) -> Model {
  names = files.names().filter(name => name != "ballast")
  Map.of(names, name => (name, files.read_all(files.find(name) else panic("it's listed"))))
}

fn position(model: Model, name: Name, pick: u16) -> Int {
  pick % ((model.get(name.name)?.size else 0) + 1)
}

fn length_of(change: Change) -> Length {
  match change {
    :append(_, count) | :write(_, _, count) => count
    else => 0
  }
}

fn blocks_left(model: Model) -> Int {
  spare_blocks - model.values().sum(file => file.size.ceil_div(256) + file.size.ceil_div(63 * 256))
}

fn run(edit files: FileSystem, model: Model, change: Change, bytes: [u8]) {
  match change {
    :append(name, _) => files.append(files.open(name.name), bytes)
    :write(name, pick, _) => files.write(files.open(name.name), position(model, name, pick), bytes)
    :remove(name) => if files.find(name.name) is some(file) { files.remove(file) }
    :sync => files.sync()
    :reserve(blocks) => {
      files.set_reserve(costs.price(blocks))
      Device.restore_power(costs.price(blocks))
    }
  }
}

fn expected(model: Model, change: Change, bytes: [u8]) -> Model {
  var next = copy model
  match change {
    :append(name, _) => next.get_or_insert(name.name, []).extend(bytes)
    :write(name, pick, _) => {
      at = position(model, name, pick)
      edit file = next.get_or_insert(name.name, [])
      file = file[..at] + bytes + file[min(at + bytes.size, file.size)..]
    }
    :remove(name) => _ = next.swap_remove(name.name)
    :sync | :reserve(_) => {}
  }

  next
}

// A call that failed has done nothing, or has written its bytes up to a multiple of a block.
fn is_partly_done(found: Model, model: Model, change: Change, bytes: [u8]) -> Bool {
  for size in 0..=bytes.size by block_size {
    if found == expected(model, change, bytes[..size]) { return true }
  }

  found == model
}

// Takes a step, and brings the model up to date. Returns the device's fault, if there was one.
fn take_step(edit files: FileSystem, edit model: Model, step: Step, bytes: [u8]) -> Fault? {
  wanted = expected(model, step.change, bytes)
  if step.trouble is some((mishap, operations)) { Device.schedule(mishap, operations) }
  run(edit files, model, step.change, bytes) catch e {
    match e {
      Fault(fault) => return fault
      Refusal(refusal) => expect refusal == :no_space and blocks_left(wanted) < 0
    }

    model = expected(model, step.change, [])
    return none
  }

  model = wanted
  none
}

fn check_against_model(steps: [Step], reserve: Reserve) {
  var files = fresh(reserve, max_files: 7), model = Model(), may_need_repair = false
  files.append(files.open("ballast"), List.filled(ballast_blocks * block_size, u8(7)))
  for number, step in steps {
    bytes = noise(length_of(step.change), seed: number)
    fault = take_step(edit files, edit model, step, bytes)
    expect files.price() <= Device.charge
    if fault is not none and step.change is :remove(_) { may_need_repair = true }

    if fault is some(:io_error) {
      files.set_reserve(Device.charge)
    } else if step.trouble is not none {
      quake(edit files)
      files = power_up(reserve)
      expect files.repairs == 0 or may_need_repair
      may_need_repair = false
    }

    if step.trouble is not none {
      found = snapshot(files)
      expect found == model
        or (fault is not none and is_partly_done(found, model, step.change, bytes))
      model = found
    }

    expect files.free_blocks() == blocks_left(model)
  }

  expect snapshot(files) == model
  quake(edit files)
  Device.restore_power(0)
  files = flushfs.mount_read_only(costs)
  expect snapshot(files) == model and files.damage == Damage {}
  files = power_up(reserve)
  expect snapshot(files) == model and files.free_blocks() == blocks_left(model)
  expect files.repairs == 0 or may_need_repair
  expect files.read_all(files.open("ballast")) == List.filled(ballast_blocks * block_size, u8(7))
}

type Steps = List<Step> where it.size <= 20

test "every acknowledged byte survives" (steps: Steps, reserve: Reserve) {
  set_time_limit(120s)
  check_against_model(steps, reserve)
}

// Generated lists are short, so these go on long enough to fill the buffer and the device.
fn long_run(seed: Int, count: Size) -> List<Step> {
  var rng = random.new(seed)
  List.filled_by(count, _ => {
    name = Name.all[rng.below(6)]
    length = rng.below([20, 20, 300, 600, 17_000][rng.below(5)])
    change: Change = match rng.below(40) {
      0..=25 => :append(name, length)
      26..=34 => :write(name, u16(rng.below(1 << 16)), length)
      35..=37 => :remove(name)
      38 => :reserve(rng.between(7, 24))
      else => :sync
    }

    trouble = (Mishap.all[rng.below(3)], u8(rng.below(5)))
    Step { change, trouble: if rng.below(10) == 0 { trouble } else { none } }
  })
}

test "every acknowledged byte survives a long run" (seed: u32, reserve: Reserve) {
  set_time_limit(120s)
  check_against_model(long_run(seed, 300), reserve)
}

// `states` has the files as they were at the last sync or mount, and after each step since.
fn expect_only_recent_loss(found: Model, states: [Model]) {
  for name, saved in states[0] {
    if states.all(state => state.has(name)) { expect (found.get(name)?.size else -1) >= saved.size }
  }

  for name, bytes in found {
    versions = states.filter_map(state => copy state.get(name))
    expect versions.any(version => version.size >= bytes.size)
    for at in 0..bytes.size by block_size {
      end = min(at + block_size, bytes.size)
      expect versions.any(version => version.slice(at, end) == bytes[at..end])
    }
  }
}

test "a weak or dead capacitor only loses changes since the last sync" (
  seed: u32,
  reserve: Reserve,
) {
  set_time_limit(120s)
  var files = fresh(reserve, max_files: 7), model = Model(), states: List<Model> = [Model()]
  files.append(files.open("ballast"), List.filled(ballast_blocks * block_size, u8(7)))
  files.sync()
  for number, step in long_run(seed, 150) {
    bytes = noise(length_of(step.change), seed: number)
    for done in 0..=bytes.size by block_size {
      states.push(expected(model, step.change, bytes.first_items(done + block_size)))
    }

    cut = step.trouble.map(((_, operations)) => (Mishap.clean_cut, operations))
    fault = take_step(edit files, edit model, Step { ..step, trouble: cut }, bytes)
    if step.change is :sync and fault is none { states = [model] }
    if cut is none { continue }

    Device.restore_power(costs.price(number % reserve))
    Device.cut_power()
    files.emergency_flush() catch :no_power {}
    files = power_up(reserve)
    model = snapshot(files)
    expect_only_recent_loss(model, states)
    expect files.free_blocks() == blocks_left(model)
    states = [model]
  }
}

// The card's bitmap is blocks 1 and 2, and its directory is blocks 3 to 6.
const data_start = 7

// Finds each file's blocks on a sound card.
fn blocks_on_card() -> Map<Text, Blocks> {
  entries = raw_card.entries(3, data_start)
  Map.of(entries, entry => (entry.name, entry.blocks(entry.size.ceil_div(block_size))))
}

// Makes some changes with no trouble, and leaves the latest ones unsaved.
fn calm_run(seed: Int, reserve: Reserve, edit model: Model) -> FileSystem {
  var files = fresh(reserve, max_files: 7)
  for number, step in long_run(seed, 1 + seed % 80) {
    bytes = noise(length_of(step.change), seed: number)
    expect take_step(edit files, edit model, Step { ..step, trouble: none }, bytes) is none
  }

  files
}

// The blocks that a flush failed to write, and the files that it left on the card.
data Attempt { failed: List<Size>, found: Model }

fn attempt_flush(edit files: FileSystem, bad: [Size]) -> Attempt {
  earlier = Device.write.calls.size
  Device.restore_power(files.price())
  Device.cut_power()
  var has_failed = false
  with Device = BadBlocks { blocks: bad } {
    files.emergency_flush() catch :io_error { has_failed = true }
  }

  tried = Device.write.calls[earlier..].map(call => call.args.block)
  failed = tried.filter(block => bad.has(block))
  expect Device.charge == 0 and Set.of(tried).size == tried.size
  expect has_failed == (failed.size > 0)

  // This is the margin that README.md gives.
  expect costs.price(failed.size) <= files.price() <= costs.price(2 * failed.size)

  Device.restore_power(0)
  Attempt { failed, found: snapshot(flushfs.mount_read_only(costs)) }
}

// How much of a file of this size can be reached without these blocks.
fn reachable(size: Size, blocks: Blocks, bad: [Size]) -> Int {
  link = blocks.pointers.find_where(block => bad.has(block)) else return size
  min(size, link * 63 * block_size)
}

// Expects a file to have this size, and the right bytes in all but its bad blocks.
fn expect_start_of(found: List<u8>?, whole: [u8], size: Int, blocks: Blocks, bad: [Size]) {
  expect found?.size == size
  for at in 0..size by block_size {
    end = min(at + block_size, size)
    expect bad.has(blocks.data[at / block_size]) or found?.slice(at, end) == whole[at..end]
  }
}

test "each flush saves all that its bad blocks allow, and a good one saves the rest" (
  seed: u32,
  reserve: Reserve,
) {
  set_time_limit(120s)
  var model = Model(), rng = random.new(seed), attempts = List<Attempt>()
  var files = calm_run(seed, reserve, edit model)
  on_card = snapshot(flushfs.mount_read_only(costs))
  for odds in [rng.between(2, 10), 2] {
    bad = List.filled_by(2441, block => Size(block)).filter(_ => rng.below(odds) == 0)
    attempts.push(attempt_flush(edit files, bad))
  }

  expect attempt_flush(edit files, []).found == model
  files = power_up(reserve)
  expect snapshot(files) == model and files.repairs == 0

  for name, blocks in blocks_on_card() {
    for Attempt { failed, found } in attempts {
      if failed.has(blocks.directory) { continue }
      good_blocks = blocks.data.find_where(block => failed.has(block)) else blocks.data.size
      good = reachable(min(model[name].size, good_blocks * block_size), blocks, failed)
      size = max(good, on_card.get(name)?.size else 0)
      expect_start_of(found.get(name), model[name], reachable(size, blocks, failed), blocks, failed)
    }
  }
}

test "the reading mount gives every byte that the damage leaves in reach" (seed: u32) {
  set_time_limit(120s)
  var model = Model(), rng = random.new(seed)
  var files = calm_run(seed, 24, edit model)
  files.sync()
  placed = blocks_on_card()
  in_use = Set.of(placed.values().flat_map(blocks => blocks.pointers + [blocks.directory]))
  bad = (in_use.keys() + [1, 2]).filter(_ => rng.below(4) == 0)

  var unreadable = List<Size>()
  for block in bad {
    if rng.below(2) == 0 { unreadable.push(block) } else { Device.write(block, rng.bytes(256)) }
  }

  files = with Device = BadBlocks { blocks: unreadable } { flushfs.mount_read_only(costs) }
  var wanted = Model(), damaged = Set<Size>(), cut_short = List<Text>()
  for name, blocks in placed {
    path = [blocks.directory] + blocks.pointers
    if path.first_where(block => bad.has(block)) is some(block) { damaged.add(block) }
    if bad.has(blocks.directory) { continue }
    wanted[name] = model[name][..reachable(model[name].size, blocks, bad)]
    if wanted[name] != model[name] { cut_short.push(name) }
  }

  expect snapshot(files) == wanted
  expect files.damage == Damage { blocks: damaged.keys().sorted(), cut_short: cut_short.sorted() }
}
