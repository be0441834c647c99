import system { FakeLog, FakeStdout }

test "it prints what README.md shows" {
  var stdout = FakeStdout.new()
  code = with Console = edit stdout, Log = FakeLog.new() { main() }
  expect code == 0
  expect stdout.out.utf8_lossy().lines() == [
    "go to Z = 105000, and then to (50000, 84999)",
    "go to Z = 105000, and then to (350000, 84999)",
    "go to Z = 105000, and then to (350000, 140000)",
  ]
}
