// Runs logs beside plain lists of all that was ever appended, through cuts, resets and flushes that
// fail.

import random { Rng }
import ../device { Device, Fault }
import ../flushfs { File, FileSystem }
import ../simulator { Mishap }
import ./support/raw_card
import ./support/rig { BadBlocks, block_size, card, contents, costs, fresh, power_up, quake }

// The directory is blocks 2 and 3. A new log soon needs the blocks of one that was removed.
const data_start = 4
const block_count = 70

with Device = card(block_count)

// `sizes` has the log's size at the last sync or mount, and after each step of an append since.
data Model { file: File, limit: Size, bytes: List<u8> = [], sizes: List<Size> = [0] }

fn new_log(edit files: FileSystem, number: Int, edit rng: Rng) -> Model {
  limit = [1, 255, 256, 257, 2048, rng.between(1, 3000)][rng.below(6)]
  file = files.open_log("{number}", limit)
  files.sync()
  Model { file, limit }
}

fn append(edit files: FileSystem, edit log: Model, edit rng: Rng) {
  count = [24, block_size, rng.below(300), rng.below(5000)][rng.below(4)]
  bytes = rng.bytes(count)
  var fault: Fault? = none
  files.append(log.file, bytes) catch e {
    Fault(given) = e else panic("an append to a log was refused")
    fault = given
  }

  done = files.size(log.file) - log.bytes.size
  expect if fault is none { done == count } else { done < count and done % block_size == 0 }
  for step in bytes[..done].chunks(block_size) {
    log.bytes.extend(step)
    log.sizes.push(log.bytes.size)
  }

  if fault is some(given) { fail given }
}

// Finds a log's data blocks on the card.
fn ring_on_card(number: Int, limit: Size) -> List<Size> {
  entries = raw_card.entries(2, data_start)
  log = entries.first_where(entry => entry.name == "{number}") else panic("it was synced")
  log.blocks(limit.ceil_div(block_size) * 9 / 8 + 3).data
}

fn block_of(ring: [Size], at: Size) -> Size { ring[at / block_size % ring.size] }

fn expect_newest(files: FileSystem, log: Model) {
  expect files.size(log.file) == log.bytes.size
  expect files.start(log.file) == max(0, log.bytes.size - log.limit)
  expect files.read_all(log.file) == log.bytes.last_items(log.limit)
}

// A write that fails fills its block with 255s. A log can only show that in the block it ends in.
fn cut_back(edit log: Model, size: Size, ring: [Size]) {
  log.bytes.truncate(size)
  if contents(block_of(ring, size)).all(byte => byte == 255) {
    log.bytes[size - size % block_size..].fill(255)
  }
}

// Mounts after some changes may have been lost, and takes each model back as far as its log went.
fn fall_back(edit logs: [Model], reserve: Size) -> FileSystem {
  files = power_up(reserve)
  for number, edit log in logs {
    expect log.sizes.has(files.size(log.file))
    cut_back(edit log, files.size(log.file), ring_on_card(number, log.limit))
  }

  files
}

// Flushes past some bad data blocks, and takes each model back to its earliest unsaved one.
fn flush_and_cut_back(edit files: FileSystem, edit logs: [Model], bad: [Size]) {
  on_card = flushfs.mount_read_only(costs)
  earlier = Device.write.calls.size
  Device.cut_power()
  with Device = BadBlocks { blocks: bad } {
    files.emergency_flush() catch :io_error {}
  }

  failed =
    Device.write.calls[earlier..].map(call => call.args.block).filter(block => bad.has(block))

  Device.restore_power(0)
  for number, edit log in logs {
    ring = ring_on_card(number, log.limit)
    var size = on_card.size(log.file)
    while size < log.bytes.size and not failed.has(block_of(ring, size)) { size += 1 }
    cut_back(edit log, size, ring)
  }
}

type Reserve = Int where 7 <= it <= 40

test "whatever fails, a log gives its newest bytes as of some time since the last sync" (
  seed: u32,
  reserve: Reserve,
) {
  set_time_limit(120s)
  var files = fresh(reserve, max_files: 4), rng = random.new(seed)
  var logs = List.filled_by(4, number => new_log(edit files, number, edit rng))
  for _ in 0..200 {
    (number, event) = (rng.below(4), rng.below(40))
    match event {
      0 => {
        Device.schedule(Mishap.all[rng.below(3)], rng.below(8))
        append(edit files, edit logs[number], edit rng) catch Fault(_) {}
        quake(edit files)
        files = power_up(reserve)
      }
      1 | 2 => {
        // This is a reset with no flush, or with one that falls short.
        Device.restore_power(costs.price(rng.below(reserve)))
        Device.schedule(:clean_cut, rng.below(8))
        append(edit files, edit logs[number], edit rng) catch Fault(_) {}
        Device.cut_power()
        if event == 2 {
          files.emergency_flush() catch :no_power {}
        }

        files = fall_back(edit logs, reserve)
      }
      3 => {
        data_area = List.filled_by(block_count - data_start, index => Size(data_start + index))
        flush_and_cut_back(edit files, edit logs, data_area.filter(_ => rng.below(4) == 0))
        files = power_up(reserve)
      }
      4 => files.sync()
      5 => {
        files.remove(logs[number].file)
        logs[number] = new_log(edit files, number, edit rng)
      }
      6 | 7 => with Device = BadBlocks { blocks: [rng.between(data_start, block_count - 1)] } {
        append(edit files, edit logs[number], edit rng) catch :io_error {}
      }
      else => append(edit files, edit logs[number], edit rng)
    }

    expect files.price() <= costs.price(reserve)
    for edit log in logs {
      expect_newest(files, log)
      if event <= 5 { log.sizes = [log.bytes.size] }
    }
  }
}
