import system { FakeLog, FakeStdout }

test "the demo ends with the text that it began with" {
  var stdout = FakeStdout.new()
  code = with Console = edit stdout, Log = FakeLog.new() { main() }
  expect code == 0
  printed = stdout.out.utf8_lossy()
  expect printed.contains(`     * log("*\/ total");                       *`)
  expect printed.ends_with("Switched on again:\n{source}\n\n")
}
