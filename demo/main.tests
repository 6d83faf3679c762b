import system { FakeLog, FakeStdout }

test "every floor's log survives the earthquake" {
  var stdout = FakeStdout.new()
  code = with Console = edit stdout, Log = FakeLog.new() { main() }
  expect code == 0
  expect stdout.out.ends_with("40 of 40 logs have their newest readings.\n")
}
