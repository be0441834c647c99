import system { FakeLog, FakeStdout }

test "only the move over the block changes when its margin is shrunk" {
  var stdout = FakeStdout.new()
  code = with Console = edit stdout, Log = FakeLog.new() { main() }
  expect code == 0
  expect stdout.out.utf8_lossy().lines() == [
    "With the standard margin:",
    "  move 1: travel at Z = 219000 µm",
    "  move 2: travel at Z = 186000 µm",
    "  move 3 is refused: clearing deep-well block needs Z = 252000 µm, but the ceiling is 250000 µm",
    "With 2 mm over the deep-well block:",
    "  move 1: travel at Z = 219000 µm",
    "  move 2: travel at Z = 186000 µm",
    "  move 3: travel at Z = 249000 µm",
  ]
}
