import system { FakeLog, FakeStdout }

test "the clinic's log comes through its blackouts" {
  var stdout = FakeStdout.new()
  code = with Console = edit stdout, Log = FakeLog.new() { main() }
  expect code == 0
  output = stdout.out.utf8_lossy()
  expect output.count("blackout!") >= 5
  expect output.contains("All 400 entries read back exactly")
}
