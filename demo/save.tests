import system { FakeDisk, FakeLog, FakeStdout }

with Fs, Disk, FileInfo, FileControl = FakeDisk.new()

test "it saves the deck, and plans a move on the one that it reads back" {
  var stdout = FakeStdout.new()
  code = with Console = edit stdout, Log = FakeLog.new() { main() }
  expect code == 0
  expect stdout.out.utf8_lossy().lines() == ["travel at 199000"]
  expect io.read("demo-deck.json").starts_with(`{"ceiling":200000,"margin":5000,"labware":[{`)
}
