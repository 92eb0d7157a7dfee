import system { FakeLog, FakeStdout }

test "the two windows close together, once neither can be obtained" {
  var stdout = FakeStdout.new()
  code = with Console = edit stdout, Log = FakeLog.new() { main() }
  expect code == 0
  expect stdout.out.utf8_lossy().lines() == [
    "clock, on endpoint 1: got \"what time is it?\"",
    "compositor, on endpoint 0: got \"it's noon\"",
    "The terminal exits, which closes 1.",
    "compositor, on endpoint 4: the other end has closed",
    "The editor exits, which closes 0.",
    "collector: examined 1 of 4004, and closed 0",
    "The clock exits, which closes 0.",
    "collector: examined 2 of 4004, and closed 2",
    "compositor, on endpoint 0: the other end has closed",
    "compositor, on endpoint 2: the other end has closed",
  ]
}

// A desktop with a clock and an editor. The compositor's ends have the ids 0 and 2.
fn clock_and_editor() -> (Desktop, Window, Window) {
  var desktop = Desktop()
  clock = desktop.open_window("clock")
  editor = desktop.open_window("editor")
  (desktop, clock, editor)
}

// Serves the desktop, and returns the lines that this printed.
fn serve_and_record(edit desktop: Desktop) -> List<Text> {
  var stdout = FakeStdout.new()
  with Console = edit stdout { desktop.serve() }
  stdout.out.utf8_lossy().lines().map(line => "{line}")
}

test "a reply to a window that has gone is dropped, and serving goes on" {
  var (desktop, clock, editor) = clock_and_editor()
  desktop.office.send(clock.own_end, "what time is it?")
  desktop.office.send(editor.own_end, "hello")
  desktop.exit(clock)
  expect serve_and_record(edit desktop) == [
    "compositor, on endpoint 0: got \"what time is it?\"",
    "compositor, on endpoint 2: got \"hello\"",
    "compositor, on endpoint 0: the other end has closed",
  ]
  expect desktop.office.open_count == 2
}

test "a reply hides no other failure" {
  var (desktop, clock, _) = clock_and_editor()
  desktop.exit(clock)
  expect desktop.reply(clock.own_end, "it's noon") fails ReleasedHandle {}

  var other = PostOffice<Text>.new(1)
  expect desktop.reply(other.open_channel().0, "it's noon") fails ForeignHandle {}
}

test "an endpoint that the compositor has no use for closes once its message is served" {
  var (desktop, _, editor) = clock_and_editor()
  (b1, b2) = desktop.office.open_channel()
  desktop.office.send(editor.own_end, "here", [b2])
  desktop.office.release(b2)
  expect serve_and_record(edit desktop) == ["compositor, on endpoint 2: got \"here\""]
  expect desktop.office.receive(b1) == :partner_closed
  expect desktop.office.receive(b1) == :empty
}

type WindowNumber = Int where 0 <= it < 3
type Side = window | compositor

// One end of a window's channel.
data End { number: WindowNumber, side: Side }

// Once a window has exited, its channel is neither sent on nor enclosed.
type Step = send(End, is_question: Bool, enclosed: List<End>) | exit(WindowNumber) | collect | serve

// The bodies that are waiting at one end of a channel, and the lines that its owner should have
// printed so far.
data Inbox { waiting: List<Text> = [], shown: List<Text> = [] }

fn Inbox.expect_served(edit self, partner_sent: [Text]) {
  for body in @waiting { @shown.push("got \"{body}\"") }
  for body in partner_sent {
    if body == "what time is it?" { @shown.push("got \"it's noon\"") }
  }

  @waiting.clear()
}

data Channel {
  window: Window,
  is_running: Bool = true,
  at_window: Inbox = Inbox {},
  at_compositor: Inbox = Inbox {},
}

// A desktop with three windows, beside what each end of their channels should get.
data Session { desktop: Desktop, channels: List<Channel>, printed: List<Text> = [] }

fn Session.new() -> Session {
  var desktop = Desktop()
  channels = List.filled_by(3, _ => Channel { window: desktop.open_window("window") })
  Session { desktop, channels }
}

// Returns none if the window has exited.
fn Session.handle_to(self, end: End) -> Handle? {
  Channel { window, is_running, .. } = @channels[end.number]
  if not is_running { return none }
  if end.side is :window { window.own_end } else { window.compositor_end }
}

fn Session.send(edit self, from: End, body: Str, enclosed: [End]) {
  handle = @handle_to(from) else return
  @desktop.office.send(handle, body, enclosed.filter_map(end => @handle_to(end)))
  edit channel = @channels[from.number]
  edit inbox = if from.side is :window { channel.at_compositor } else { channel.at_window }
  inbox.waiting.push(body)
}

fn Session.exit(edit self, number: WindowNumber) {
  if not @channels[number].is_running { return }
  @desktop.exit(@channels[number].window)
  @channels[number].is_running = false
  @channels[number].at_window.waiting.clear()
}

fn Session.serve(edit self) {
  @printed.extend(serve_and_record(edit @desktop))
  for edit channel in @channels {
    from_window = copy channel.at_compositor.waiting
    channel.at_compositor.expect_served(channel.at_window.waiting)
    if channel.is_running { channel.at_window.expect_served(from_window) }
  }

  // Whatever arrived, each end is left with just the handle that it was opened with.
  for Channel { window, is_running, .. } in @channels {
    if not is_running { continue }
    for handle in [window.own_end, window.compositor_end] {
      status = @desktop.office.status(handle)
      expect status.holders - status.in_transit == 1
    }
  }
}

fn Session.printed_by(self, reader: Str, endpoint: Int) -> List<Text> {
  prefix = "{reader}, on endpoint {endpoint}: "
  @printed.filter_map(line => line.strip_prefix(prefix).map(rest => "{rest}"))
}

test "all mail is served, no handle that arrives is kept, and each exit gives one notice" (
  steps: List<Step>,
) {
  var session = Session()
  for at, step in steps + [:serve, :collect, :serve] {
    match step {
      :send(from, is_question, enclosed) =>
        session.send(from, if is_question { "what time is it?" } else { "hello {at}" }, enclosed)
      :exit(number) => session.exit(number)
      :collect => session.desktop.collect()
      :serve => session.serve()
    }
  }

  for number, channel in session.channels {
    var shown = copy channel.at_compositor.shown
    if not channel.is_running { shown.push("the other end has closed") }
    expect session.printed_by("compositor", 2 * number) == shown
    expect session.printed_by("window", 2 * number + 1) == channel.at_window.shown
  }

  expect session.desktop.office.open_count == 2 * session.channels.count(each => each.is_running)
}
