import system { FakeLog, FakeStdout }

test "the recording shows what its captions say" {
  var stdout = FakeStdout.new()
  code = with Console = edit stdout, Log = FakeLog.new() { main() }
  expect code == 0

  printed = stdout.out.utf8_lossy()
  expect printed.count("Recent  >]") == 3
  for part in ["Chose \"taxes\"", "[  Save", "[  Dusk", "Chose \"dusk\"", "[x Dusk"] {
    expect printed.count(part) == 1
  }
}
