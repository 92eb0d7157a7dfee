import system { FakeLog, FakeStdout }

test "the two windows close together, once neither can be obtained" {
  var stdout = FakeStdout.new()
  code = with Console = edit stdout, Log = FakeLog.new() { main() }
  expect code == 0
  expect stdout.out.utf8_lossy().lines() == [
    "clock, on endpoint 1: got \"what time is it?\"",
    "compositor, on endpoint 0: got \"it's noon\"",
    "The terminal exits, which closes 1.",
    "compositor, on endpoint 4: the other end has closed",
    "The editor exits, which closes 0.",
    "collector: examined 1 of 4004, and closed 0",
    "The clock exits, which closes 0.",
    "collector: examined 2 of 4004, and closed 2",
    "compositor, on endpoint 0: the other end has closed",
    "compositor, on endpoint 2: the other end has closed",
  ]
}
