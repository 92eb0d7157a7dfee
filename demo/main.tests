import system { FakeLog, FakeStdout }

test "the two windows close together, once neither can be obtained" {
  var stdout = FakeStdout.new()
  code = with Console = edit stdout, Log = FakeLog.new() { main() }
  expect code == 0
  expect stdout.out.utf8_lossy().lines() == [
    "clock, on endpoint 1: got \"what time is it?\"",
    "compositor, on endpoint 0: got \"it's noon\"",
    "The terminal exits, which closes 1.",
    "compositor, on endpoint 4: the other end has closed",
    "The editor exits, which closes 0.",
    "collector: examined 1 of 4004, and closed 0",
    "The clock exits, which closes 0.",
    "collector: examined 2 of 4004, and closed 2",
    "compositor, on endpoint 0: the other end has closed",
    "compositor, on endpoint 2: the other end has closed",
  ]
}

// A desktop with a clock and an editor. The compositor's ends have the ids 0 and 2.
fn clock_and_editor() -> (Desktop, Window, Window) {
  var desktop = Desktop()
  clock = desktop.open_window("clock")
  editor = desktop.open_window("editor")
  (desktop, clock, editor)
}

// Serves the desktop, and returns the lines that this printed.
fn serve_and_record(edit desktop: Desktop) -> List<Text> {
  var stdout = FakeStdout.new()
  with Console = edit stdout { desktop.serve() }
  stdout.out.utf8_lossy().lines().map(line => "{line}")
}

test "a reply to a window that has gone is dropped, and serving goes on" {
  var (desktop, clock, editor) = clock_and_editor()
  desktop.office.send(clock.own_end, "what time is it?")
  desktop.office.send(editor.own_end, "hello")
  desktop.exit(clock)
  expect serve_and_record(edit desktop) == [
    "compositor, on endpoint 0: got \"what time is it?\"",
    "compositor, on endpoint 2: got \"hello\"",
    "compositor, on endpoint 0: the other end has closed",
  ]
  expect desktop.office.open_count == 2
}
