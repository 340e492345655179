import system { FakeLog, FakeStdout }

test "the demo prints each edition, and the shortest and longest" {
  var stdout = FakeStdout.new()
  code = with Console = edit stdout, Log = FakeLog.new() { main() }
  expect code == 0
  printed = stdout.out.utf8_lossy()
  expect printed.contains("[metric]: Unpack the parts; Leave a 25 mm gap\n")
  expect printed.contains("  4 Mail the warranty card (not metric)\n")
  expect printed.ends_with("Shortest: [metric], with 2 steps\nLongest: [tall], with 5 steps\n")
}
