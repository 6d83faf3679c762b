// Names that pass from one file to another, and renames that the device fails.

import ../device { Device, Fault }
import ../flushfs { File, FileSystem, Refusal }
import ./support/rig { FalseErrors, block_size, card, costs, fresh, logged, power_up, quake }

with Device = card(100)

// The entries of a and b share a directory block. That of c shares the next with a vacant slot.
fn three_files(edit files: FileSystem) -> (File, File, File) {
  for name in ["a", "b", "c"] { files.append(files.open(name), name) }
  files.sync()
  (files.open("a"), files.open("b"), files.open("c"))
}

fn bytes_by_name(edit files: FileSystem) -> List<Text> {
  files.names().map(name => "{name}={files.read_all(files.open(name)).utf8_lossy()}")
}

test "two files swap names with no write, or with one each if they are in different blocks" {
  var files = fresh(12, max_files: 4)
  (a, b, c) = three_files(edit files)
  (other, name, count) = each((b, "b", 0), (c, "c", 2))
  files.append(a, "!")
  writes = Device.writes
  files.rename(a, "spare")
  files.rename(other, "a")
  files.rename(a, name)
  expect Device.writes == writes + count

  quake(edit files)
  files = power_up(7)
  expect files.find(name) == a and files.find("a") == other and files.names() == ["a", "b", "c"]
  expect files.read_all(a) == "a!".bytes and files.read_all(other) == name.bytes
}

test "a name that the card doesn't have passes to another block with no write" {
  var files = fresh(12, max_files: 4)
  (a, _, c) = three_files(edit files)
  files.rename(a, "d")
  files.sync()
  writes = Device.writes
  for name in ["e", "f"] { files.rename(a, name) }
  for name in ["a", "e", "c"] { files.rename(c, name) }
  expect Device.writes == writes
}

test "a crash doesn't find a name twice, after it passes to another block" {
  var files = fresh(12, max_files: 4)
  (a, _, c) = three_files(edit files)
  (renames, is_removed) = each((1, false), (20, false), (1, true), (0, true))
  for number in 0..renames { files.rename(a, "{number}") }
  if is_removed { files.remove(a) }
  match each(0..3) {
    0 => files.rename(c, "a")
    1 => _ = files.open("a")
    else => _ = files.open_log("a", 10)
  }

  files.append(files.open("a"), logged(0, each(3, 5 * block_size)))
  files.set_reserve(costs.price(each(0..6)))
  expect power_up(7).names().has("b")
}

test "a crash doesn't find a name twice, after a log saves one that its neighbor had" {
  var files = fresh(20, max_files: 2)
  (log, other) = (files.open_log("a", 10), files.open("b"))
  files.append(other, "old")
  files.sync()
  files.append(other, "new")
  is_removed = each(false, true)
  if is_removed { files.remove(other) } else { files.rename(other, "c") }
  files.rename(log, "b")
  files.append(log, logged(0, 5 * block_size))

  files = power_up(7)
  expect files.find("b") == log and files.size(log) == 4 * block_size
  expect if is_removed { files.names() == ["b"] } else { files.read_all(other) == "old".bytes }
}

test "a crash doesn't find a name twice, after a log takes one that a failed write stored"
    with Device = card(300) {
  var files = fresh(45, max_files: 4)
  (a, _, log) = (files.open("a"), files.open("pad"), files.open_log("x", 10))
  files.append(a, "hello")
  files.sync()
  files.rename(a, "b")
  with Device = FalseErrors {} { expect files.sync() fails Fault.io_error }
  files.rename(a, "c")
  files.rename(log, "b")
  files.append(log, logged(0, 2000))

  expect power_up(45).names() == ["b", "c", "pad"]
  expect flushfs.mount_read_only(costs).names() == ["b", "c", "pad"]
}

test "after writes that fail, a name only costs a write while the card may still have it" {
  var files = fresh(12, max_files: 4)
  (a, _, c) = three_files(edit files)
  for name in ["d", "e"] {
    files.rename(a, name)
    with Device = FalseErrors {} { expect files.sync() fails Fault.io_error }
  }

  for name in ["f", "g"] { files.rename(a, name) }
  writes = Device.writes
  files.rename(c, "f")
  expect Device.writes == writes
  for name in [each("a", "d", "e"), "a", "d", "e"] {
    files.rename(c, name)
    expect Device.writes == writes + 1
  }
}

test "an unsaved rename isn't forgotten while many others are made and saved" {
  var files = fresh(20, max_files: 6)
  (a, _, c) = three_files(edit files)
  log = files.open_log("log", 10)
  files.rename(a, "d")
  for number in 0..each(0..30) {
    files.rename(log, "log-{number}")
    files.append(log, logged(0, 5 * block_size))
  }

  expect power_up(7).find("a") == a
  files.rename(c, "a")
  expect power_up(7).find("d") == a
}

test "a file takes a removed one's name with no write, and both slots come back" {
  var files = fresh(12, max_files: 3)
  (a, b, _) = three_files(edit files)
  writes = Device.writes
  files.remove(a)
  files.rename(b, "a")
  expect Device.writes == writes and files.open("a") == b
  expect files.rename(a, "d") fails Refusal.no_such_file

  files.remove(b)
  for name in ["d", "e"] { _ = files.open(name) }
  expect bytes_by_name(edit files) == ["c=c", "d=", "e="]
}

test "if the device fails during a rename, the file keeps its old name" {
  var files = fresh(7, max_files: 4)
  (a, _, c) = three_files(edit files)
  files.rename(a, "d")

  // The rename writes the first directory block, and then reads the second.
  Device.schedule(each(:clean_cut, :tearing_cut, :io_error), each(0, 1))
  expect files.rename(c, "a") fails Fault(_)
  expect files.names() == ["b", "c", "d"] and files.find("c") == c

  quake(edit files)
  files = power_up(7)
  expect bytes_by_name(edit files) == ["b=b", "c=c", "d=a"]
}
