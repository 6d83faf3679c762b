// Cuts the power at every moment of a day's logging, with and without a working capacitor.

import ../device { Device, Fault }
import ../flushfs { FileSystem, VolumeError }
import ./support/rig { block_size, card, costs, fresh, noise, power_up, quake }

// This is small enough that the day's last files reuse the blocks of its first.
with Device = card(40)

const rounds = 40
const record_size = 100
const sensors = 3

// The day makes fewer reads and writes than this.
const operations = 500

// Sensor s logs in the file numbered `period * sensors + s`, for a period of ten rounds.
fn full_log(number: Int) -> List<u8> { noise(10 * record_size, seed: number) }

// Logs for a day, and keeps only the last two periods. `acknowledged` has each file's size.
fn log_for_a_day(edit files: FileSystem, edit acknowledged: Map<Text, Int>) {
  for round in 0..rounds {
    for sensor in 0..sensors {
      number = round / 10 * sensors + sensor
      stale = "{number - 2 * sensors}"
      if files.find(stale) is some(file) {
        acknowledged.swap_remove(stale)
        files.remove(file)
      }

      at = round % 10 * record_size
      files.append(files.open("{number}"), full_log(number)[at..at + record_size])
      acknowledged["{number}"] = at + record_size
    }
  }
}

fn expect_only_whole_records(edit files: FileSystem) {
  for name in files.names() {
    bytes = files.read_all(files.open(name))
    expect full_log(name.to_int() else panic("a name is a number")).starts_with(bytes)
    expect bytes.size % record_size == 0
  }
}

test "the cuts below reach the end of the day" {
  var files = fresh(each(7, 12), max_files: 8), acknowledged = Map<Text, Int>()
  Device.schedule(:clean_cut, operations - 1)
  expect log_for_a_day(edit files, edit acknowledged) succeeds
}

test "whenever the power fails, the flush saves every acknowledged record" {
  var files = fresh(each(7, 12), max_files: 8), acknowledged = Map<Text, Int>()
  Device.schedule(:tearing_cut, each(0..operations))
  log_for_a_day(edit files, edit acknowledged) catch Fault(fault) { expect fault == :no_power }

  quake(edit files)
  files = power_up(7)
  for name, size in acknowledged { expect files.size(files.open(name)) == size }
  expect_only_whole_records(edit files)
}

test "if the capacitor is weaker than was said, the volume mounts and no file has wrong bytes" {
  var files = fresh(12, max_files: 8), acknowledged = Map<Text, Int>()
  Device.restore_power(costs.price(each(0, 3, 9)))
  Device.schedule(:clean_cut, each(0..operations))
  log_for_a_day(edit files, edit acknowledged) catch Fault(fault) { expect fault == :no_power }

  Device.cut_power()
  is_enough = files.price() <= Device.charge
  files.emergency_flush() catch _ { expect not is_enough }
  files = power_up(7)
  expect_only_whole_records(edit files)
}

test "a volume with a wrong byte is refused, or else is safe to use" (block: u8, at: u8, byte: u8) {
  var files = fresh(7, max_files: 4)
  for name in ["a", "b"] { files.append(files.open(name), noise(300)) }
  files.sync()

  // The volume's first 8 blocks have every kind.
  var bytes = List.filled(block_size, u8(0))
  Device.read(block % 8, edit bytes)
  bytes[at] = byte
  Device.write(block % 8, bytes)

  files = power_up(7) catch VolumeError(_) { return }
  for name in files.names() {
    file = files.open(name)
    before = files.read_all(file)
    files.append(file, noise(300))
    expect files.read_all(file) == before + noise(300)
    files.remove(file)
  }

  files.sync()
  expect power_up(7).names().is_empty()
}

test "an entry isn't saved ahead of bytes that were appended to an overwritten block" {
  var files = fresh(12, max_files: 2)
  (a, b) = (files.open("a"), files.open("b"))
  files.append(a, "old")
  files.sync()
  files.write(a, 0, "O")
  files.append(b, "b")
  files.append(a, "new")

  // This saves b, which releases more. Then the program crashes.
  files.set_reserve(costs.price(2))
  files = power_up(7)
  expect files.read_all(a) == "old".bytes
}

test "a crash doesn't find a name twice, after it's removed and used again" {
  var files = fresh(12, max_files: 4)
  for name in ["a", "b"] { _ = files.open(name) }
  files.sync()
  files.remove(files.open("a"))
  files.append(files.open("a"), "new")

  files.set_reserve(costs.price(each(0..6)))
  expect power_up(7).names().has("b")
}

test "a crash doesn't find a removed file with the bytes of one that took its blocks"
    with Device = card(10) {
  var files = fresh(12, max_files: 4)
  files.append(files.open("a"), noise(5 * block_size))
  _ = files.open("b")
  files.sync()
  files.remove(files.open("a"))
  files.append(files.open("c"), noise(5 * block_size, seed: 1))

  files.set_reserve(costs.price(each(0..10)))
  files = power_up(7)
  expect files.find("a") is none or files.read_all(files.open("a")) == noise(5 * block_size)
}

test "a sync that fails doesn't free a removed file's blocks" with Device = card(10) {
  var files = fresh(12, max_files: 4)
  files.append(files.open("a"), noise(5 * block_size))
  other = files.open("b")
  files.sync()
  files.remove(files.open("a"))
  Device.schedule(:clean_cut, 0)
  expect files.sync() fails Fault.no_power
  Device.restore_power(0)
  files.append(other, noise(5 * block_size, seed: 1))

  files.set_reserve(costs.price(each(0..10)))
  files = power_up(7)
  expect files.find("a") is none or files.read_all(files.open("a")) == noise(5 * block_size)
}

test "a sync that fails doesn't free a removed file's name" {
  var files = fresh(12, max_files: 4)
  for name in ["a", "b", "c"] { _ = files.open(name) }
  files.sync()

  // The slot that's freed last is used first, and c's is in another directory block than a's.
  for name in ["a", "c"] { files.remove(files.open(name)) }
  Device.schedule(:clean_cut, 0)
  expect files.sync() fails Fault.no_power
  Device.restore_power(0)
  files.append(files.open("a"), "new")

  files.set_reserve(costs.price(each(0..6)))
  expect power_up(7).names().has("b")
}

test "a flush that starts on an early warning isn't stopped when the mains then fail" {
  var files = fresh(7, max_files: 2)
  file = files.open("a")
  files.append(file, "sway")
  Device.schedule(each(:clean_cut, :tearing_cut), each(0..4))
  files.emergency_flush()
  expect power_up(7).read_all(file) == "sway".bytes
}
