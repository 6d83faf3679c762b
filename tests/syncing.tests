// What a reset with no flush loses of the tower's logs, and what it costs to limit that.

import ../device { Device }
import ../flushfs
import ./support/rig { logged, reading }
import ./support/tower { floors, floors_with }

with Device = tower.card()

// README.md has these figures.
test "syncing at intervals limits what a reset loses, for some more writes" {
  set_time_limit(120s)
  (interval, cost) = each((100_000, 11_595), (3600, 12_137), (600, 15_086), (60, 46_426))
  var files = tower.empty()
  logs = tower.forty_logs(edit files)
  writes = Device.writes
  for number in 0..50_000 {
    for sensor, log in logs { files.append(log, reading(number, sensor)) }
    if (number + 1) % interval == 0 { files.sync() }
  }

  expect Device.writes - writes == cost
  expect floors_with(tower.remount(), (50_000 - 50_000 % interval) * 24) == floors(1, 40)
}

test "after a reset a log may go back, and a read past its end then gives no bytes" {
  var files = tower.empty(), into = List.filled(24, u8(0))
  first = tower.forty_logs(edit files)[0]
  files.append(first, logged(0, 2400))

  files = tower.remount()
  expect files.size(first) == 0 and files.read(first, 2400, edit into) == 0
}
