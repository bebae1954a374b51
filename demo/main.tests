import system { FakeLog, FakeStdout }

test "the demo reports the small budget, and keeps the route" {
  var stdout = FakeStdout.new()
  code = with Console = edit stdout, Log = FakeLog.new() { main() }
  output = stdout.out.utf8_lossy()
  expect code == 0
  expect output.starts_with("In 1 packet, the budget is too small: this map needs 3 packets.\n")
  expect output.contains("Connected: charger, workbench\n")
}
