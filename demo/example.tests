import system { FakeLog, FakeStdout }

const readme: [u8] = embed "../README.md"
const source: [u8] = embed "example.stet"

test "the example is as README.md shows it, and prints what that says" {
  (_, code) = source.cut('\n')
  expect readme.contains(code else panic("the example has several lines"))

  var stdout = FakeStdout.new()
  status = with Console = edit stdout, Log = FakeLog.new() { main() }
  expect status == 0 and stdout.out.utf8_lossy() == "chose autosave\n"
}
