import ../device { Device }
import ../flushfs { Pending, Refusal }
import ./support/rig { block_size, card, fresh, noise, power_up, quake }

with Device = card()

test "a removed file's unsaved bytes leave the price, and are never written" {
  var files = fresh(20)
  free = files.free_blocks()
  writes = Device.writes
  files.append(files.open("a"), noise(1000))
  files.remove(files.open("a"))
  expect files.pending()
    == Pending { data_blocks: 0, directory_blocks: 1, pointer_blocks: 0, bitmap_blocks: 1 }

  expect Device.writes == writes and files.free_blocks() == free

  quake(edit files)
  files = power_up(20)
  expect files.names().is_empty() and files.free_blocks() == free and files.repairs == 0
}

test "a removed file's handle doesn't reach the file that takes its place" {
  var files = fresh(7, max_files: 1)
  gone = files.open("a")
  files.remove(gone)
  expect files.size(gone) fails Refusal.no_such_file
  _ = files.open(each("a", "b"))
  expect files.append(gone, "x") fails Refusal.no_such_file

  quake(edit files)
  files = power_up(7)
  expect files.remove(gone) fails Refusal.no_such_file
}

test "a full volume can be filled again after a removal" with Device = card(10) {
  var files = fresh(7, max_files: 2)
  for round in 0..5 {
    file = files.open("day-{round}")
    files.append(file, noise(6 * block_size, seed: round))
    expect files.read_all(file) == noise(6 * block_size, seed: round)
    files.remove(file)
  }
}

test "a file with more bitmap blocks than the reserve covers can be removed"
    with Device = card(20_000) {
  var files = fresh(7)
  free = files.free_blocks()
  files.append(files.open("a"), List.filled(17_000 * block_size, u8(1)))
  files.sync()

  // A cut in the middle leaves bits for the mount to clear.
  is_cut_short = each(false, true)
  if is_cut_short { Device.schedule(:tearing_cut, 5) }
  files.remove(files.open("a")) catch _ { expect is_cut_short }

  quake(edit files)
  files = power_up(7)
  expect files.names().is_empty() and files.free_blocks() == free
  expect (files.repairs > 0) == is_cut_short
}
