import system { FakeLog, FakeStdout }

test "every floor's file survives the earthquake" {
  var stdout = FakeStdout.new()
  code = with Console = edit stdout, Log = FakeLog.new() { main() }
  expect code == 0
  expect stdout.out.ends_with("40 of 40 files have every acknowledged byte.\n")
}
