// Runs files and logs beside plain lists of their bytes, on the mains, while data and pointer
// blocks go bad and recover.

import random { Rng }
import ../device { Device, Fault }
import ../flushfs { Damage, File, FileSystem }
import ./support/rig { block_size, card, costs, fresh, power_up, quake }

// The directory is blocks 4 to 7. No run reaches the end of the card, so blocks are given out in
// order, and none twice.
with Device = card(6000)

const data_start = 8
const max_files = 8

data Model { name: Text, file: File, bytes: List<u8> = [], blocks: Set<Size> = Set() }

// Wraps the card, and fails the writes of every so many blocks of its data area.
shared type WornCard {
  period: Int = 1 << 20,
  // For each block whose last write failed, the files' sizes on the card when it first did.
  failed: Map<Size, Map<Text, Size>> = Map(),
}

WornCard is Device {
  forward geometry, read, switch_to_capacitor

  fn write(edit self, block: Size, bytes: [u8]) fails Fault {
    if block >= data_start and block % @period == 0 {
      if not @failed.has(block) { @failed[block] = sizes_on_card() }
      fail Fault.io_error
    }

    Device.write(block, bytes)
    @failed.swap_remove(block)
  }
}

fn sizes_on_card() -> Map<Text, Size> {
  {
    var files = flushfs.mount_read_only(costs)
    Map.of(files.names(), name => (name, files.size(files.open(name))))
  } catch _ {
    panic("the card can be read")
  }
}

type Run {
  files: FileSystem,
  rng: Rng,
  card: WornCard = WornCard {},
  models: List<Model> = [],
  next_block: Size = data_start,
}

fn Run.has_failed(self, model: Model) -> Bool {
  @card.failed.any((block, _) => model.blocks.has(block))
}

// Notes the blocks that a file has taken since this many were free.
fn Run.note_blocks(edit self, index: Int, free: Int) {
  for _ in 0..free - @files.free_blocks() {
    @models[index].blocks.add(@next_block)
    @next_block += 1
  }
}

// Expects that only failed blocks and their files' directory blocks are left, and more than `room`.
fn Run.expect_no_room(self, room: Int) {
  pending = @files.pending()
  expect pending.data_blocks + pending.pointer_blocks == @card.failed.size
  expect pending.directory_blocks <= @models.count(model => @has_failed(model))
  expect pending.bitmap_blocks == 0 and @files.price() > costs.price(room)
}

fn Run.capacity(self) -> Int { costs.blocks_within(@files.reserve()) }

// An overwrite repeats the bytes that are there, so each position has one right byte.
fn Run.write(edit self, index: Int) {
  model = copy @models[index]
  is_append = @files.limit(model.file) is not none or @rng.below(3) > 0
  size = model.bytes.size
  at = if is_append { size } else { max(0, size - @rng.below(3000)) }
  count = @rng.below([1, 30, 30, 300, 3000][@rng.below(5)])
  bytes = (model.bytes[at..] + @rng.bytes(count))[..count]
  is_stuck = @card.failed.any((block, _) => model.blocks.has(block) and block % @card.period == 0)

  free = @files.free_blocks()
  var has_failed = false
  with Device = edit @card {
    (if is_append {
      @files.append(model.file, bytes)
    } else {
      @files.write(model.file, at, bytes)
    }) catch Fault.io_error {
      has_failed = true
    }
  }

  @note_blocks(index, free)
  end = @files.size(model.file)
  if is_stuck { expect has_failed and end == size }
  if has_failed {
    expect end == size or (end - at) % block_size == 0
    if not @has_failed(@models[index]) { @expect_no_room(@capacity() - flushfs.min_reserve_blocks) }
  } else {
    expect end == max(size, at + count) and not @has_failed(@models[index])
  }

  if end > size { @models[index].bytes.extend(bytes[size - at..end - at]) }
}

fn Run.set_reserve(edit self, blocks: Size) {
  var has_failed = false
  with Device = edit @card {
    @files.set_reserve(costs.price(blocks)) catch Fault.io_error { has_failed = true }
    @files.set_reserve(@files.reserve())
  }

  if has_failed { @expect_no_room(blocks) }
}

fn Run.sync(edit self) {
  var has_failed = false
  with Device = edit @card {
    @files.sync() catch Fault.io_error { has_failed = true }
  }

  if has_failed { @expect_no_room(0) } else { expect @files.price() == 0 }
  expect has_failed == (@card.failed.size > 0)

  sizes = sizes_on_card()
  expect sizes.size == @models.size
  for model in @models {
    expect @has_failed(model) or sizes[model.name] == model.bytes.size
  }
}

fn Run.remove(edit self, index: Int) {
  was_stalled = @has_failed(@models[index])
  var has_failed = false
  with Device = edit @card {
    @files.remove(@models[index].file) catch Fault.io_error { has_failed = true }
  }

  if @files.find(@models[index].name) is none {
    gone = @models.remove(index)
    @card.failed.retain((block, _) => not gone.blocks.has(block))
  }

  if has_failed { @expect_no_room(@capacity() - 1) }
  expect not (has_failed and was_stalled)
}

fn expect_bytes(files: FileSystem, model: Model, size: Size) {
  expect files.size(model.file) == size
  expect files.read_all(model.file) == model.bytes[files.start(model.file)..size]
}

// Checks what can be read now, and what a reset would find.
fn Run.check(self) {
  pending = @files.pending()
  expect pending.data_blocks + pending.pointer_blocks >= @card.failed.size
  on_card = flushfs.mount_read_only(costs)
  expect on_card.damage == Damage {}
  for model in @models {
    expect_bytes(@files, model, model.bytes.size)
    if on_card.find(model.name) is none { continue }
    size = on_card.size(model.file)
    expect_bytes(on_card, model, size)
    for block, sizes in @card.failed {
      expect not model.blocks.has(block) or size == (sizes.get(model.name) else 0)
    }
  }
}

test "a block that fails on the mains only stops its own file, while the reserve has room" (
  seed: u32,
) {
  set_time_limit(120s)
  var run = Run { files: fresh(20, max_files), rng: random.new(seed) }
  for index in 0..max_files {
    (name, free) = ("{index}", run.files.free_blocks())
    limit = [0, 0, 1, 3000][run.rng.below(4)]
    file = if limit > 0 { run.files.open_log(name, limit) } else { run.files.open(name) }
    run.models.push(Model { name, file })
    run.note_blocks(index, free)
  }

  for _ in 0..200 {
    index = run.rng.below(run.models.size)
    match run.rng.below(50) {
      0 => if run.models.size > 2 { run.remove(index) }
      1..=3 => run.card.period = run.rng.between(1, [3, 30, 100][run.rng.below(3)])
      4..=6 => run.sync()
      7..=10 => run.set_reserve(run.rng.between(7, 30))
      else => run.write(index)
    }

    run.check()
  }

  // Every block has recovered by the time of this flush.
  Device.restore_power(run.files.reserve())
  quake(edit run.files)
  files = power_up(7)
  for model in run.models { expect_bytes(files, model, model.bytes.size) }
}
