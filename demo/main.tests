import system { FakeLog, FakeStdout }

test "the recording shows what its captions say" {
  var stdout = FakeStdout.new()
  code = with Console = edit stdout, Log = FakeLog.new() { main() }
  expect code == 0

  printed = stdout.out.utf8_lossy()
  expect printed.count("Recent  >]") == 5
  for part in ["Chose \"taxes\"", "[  Save", "[  Dusk", "Chose \"dusk\"", "[x Dusk"] {
    expect printed.count(part) == 1
  }

  (_, rest) = printed.cut_text("The program adds")
  changed = rest else panic("no such caption")
  expect changed.count("[  notes.txt") == 2 and changed.count("|   budget.txt") == 2
  expect changed.count("|   Save budget.txt") == 1 and changed.count("Chose \"notes\"") == 1
  expect changed.count("|   New    Ctrl+N  |") == 1 and changed.count("New        Ctrl+N  |") == 1
  expect changed.contains("press Ctrl+N:\nChose \"new\"")
}
