import system { FakeLog, FakeStdout }

test "the two windows close together, once neither can be obtained" {
  var stdout = FakeStdout.new()
  code = with Console = edit stdout, Log = FakeLog.new() { main() }
  expect code == 0
  expect stdout.out.utf8_lossy().lines() == [
    "The editor exits.",
    "collector: examined 1 of 4004, and closed 0",
    "The clock exits.",
    "collector: examined 2 of 4004, and closed 2",
    "editor's peer: the other end has closed",
    "clock's peer: got \"it's noon\"",
    "clock's peer: the other end has closed",
  ]
}
