// Runs the package on a million endpoints or programs, checks the answers, and prints how long each
// job took.

import lostmail { Collection, Handle, PostOffice, Program }
import /demo/main { Desktop, Window }

const million = 1_000_000

data WrongAnswer { expected: Text }

fn insist(is_true: Bool, expected: Str) {
  if not is_true { fail WrongAnswer { expected } }
}

// Each job that's compared runs again beside tens of thousands of other things, or more. Even a
// glance at each of those would make it hundreds of times slower, so allowing ten times leaves room
// for a noisy machine, and still catches that.
fn insist_about_as_fast(time: Duration, baseline: Duration, expected: Str) {
  insist(time < baseline * 10, expected)
}

fn timed<E>(job: Str, work: fn() fails E) fails E {
  start = Clock.monotonic()
  work()
  Console.print("{job}: {(Clock.monotonic() - start).ms()} ms")
}

// Puts each of `size` new endpoints in the queue of the one before it, and the first in the last's
// if `is_loop`. Returns the only handle to any of them, which is the first's, and all their peers.
fn nest(edit office: PostOffice<Int>, size: Size, is_loop: Bool) -> (Handle, List<Handle>) {
  (first_peer, first) = office.open_channel()
  var peers: List<Handle> = [first_peer]
  for at in 1..size {
    (peer, endpoint) = office.open_channel()
    office.send(peers[at - 1], at, [endpoint])
    office.release(endpoint)
    peers.push(peer)
  }

  if is_loop { office.send(peers[size - 1], 0, [first]) }
  (first, peers)
}

fn check_notices(edit office: PostOffice<Int>, peers: [Handle]) {
  for peer in peers {
    insist(office.receive(peer) is :partner_closed, "a notice for each peer")
    insist(office.receive(peer) is :empty, "no second notice")
  }
}

// Builds a loop of 10, and collects while it survives, when there's nothing new, and once it's
// stranded. Those take different paths through the collector.
fn small_loop(edit office: PostOffice<Int>) {
  (first, peers) = nest(edit office, 10, is_loop: true)
  insist(office.collect() == Collection { closed: [], examined: 9 }, "that the loop survives")
  insist(office.collect() == Collection { closed: [], examined: 0 }, "nothing to do")
  office.release(first)
  collection = office.collect()
  insist(collection.examined == 10 and collection.closed.size == 10, "just the loop")
  check_notices(edit office, peers)
  for peer in peers { office.release(peer) }
}

// Returns the time for 100 rounds. It's the best of several tries, so that a busy machine doesn't
// count.
fn time_rounds<E>(round: fn() fails E) -> Duration fails E {
  var best = 1h
  for _ in 0..10 {
    start = Clock.monotonic()
    for _ in 0..100 { round() }
    best = min(best, Clock.monotonic() - start)
  }

  best
}

fn small_loops_in_a_crowd() {
  var office = PostOffice<Int>.new()
  alone = time_rounds(() => small_loop(edit office))

  // Half of the crowd is held. The other half is in transit, where the loops don't lead to it.
  _ = nest(edit office, million / 2, is_loop: false)
  office.collect()
  crowded = time_rounds(() => small_loop(edit office))
  Console.print("100 loops of 10: {alone.micros()} us alone, {crowded.micros()} us in a crowd")
  insist_about_as_fast(crowded, alone, "that other endpoints don't slow a collection")
}

fn long_loop() {
  var office = PostOffice<Int>.new()
  (first, peers) = nest(edit office, million, is_loop: true)
  timed("keep a loop of a million", () => insist(office.collect().closed.is_empty(), "no loss"))
  office.release(first)
  timed("collect it", () => insist(office.collect().closed.size == million, "the whole loop"))
  check_notices(edit office, peers)
}

fn long_chain() {
  var office = PostOffice<Int>.new()
  (first, peers) = nest(edit office, million, is_loop: false)
  timed("release a chain of a million", () => office.release(first))
  check_notices(edit office, peers)
}

fn busy_channel() {
  var office = PostOffice<Int>.new()
  (sender, inbox) = office.open_channel()
  timed("pass a million messages", () => {
    for number in 0..million {
      office.send(sender, number)
      insist(office.receive(inbox) is :message(body, []) and body == number, "each message")
    }
  })

  timed("pass a million endpoints", () => {
    for number in 0..million {
      office.send(sender, number, [sender])
      :message(_, [arrived]) = office.receive(inbox) else fail WrongAnswer { expected: "a copy" }
      office.release(arrived)
    }
  })
}

fn wide_messages() {
  var office = PostOffice<Int>.new()
  (peer, lost) = office.open_channel()
  timed("pass, then strand, a million copies in one message", () => {
    office.send(peer, 0, List.filled(million, lost))
    :message(_, arrived) = office.receive(lost) else fail WrongAnswer { expected: "the message" }
    office.send(peer, 1, arrived)
    insist(office.status(lost).holders == 2 * million + 1, "a holder for each handle and copy")
    for each in arrived { office.release(each) }
    office.release(lost)
    insist(office.collect().closed.size == 1, "that its own copies don't keep it open")
  })

  check_notices(edit office, [peer])
}

// Starts a program with a channel to the compositor. Returns it, and the compositor's handle.
fn open_window(edit office: PostOffice<Int>, compositor: Program) -> (Program, Handle) {
  window = office.start_program()
  (to_window, inbox) = office.open_channel()
  office.give(to_window, compositor)
  office.give(inbox, window)
  (window, to_window)
}

// A window starts, wakes for a message and exits, which wakes the compositor.
fn short_life(edit office: PostOffice<Int>, compositor: Program) {
  (window, to_window) = open_window(edit office, compositor)
  office.send(to_window, 0)
  insist(office.ready_programs() == [window], "just the window")
  insist(office.ready_handles(window).size == 1, "its one handle")
  insist(office.exit(window).size == 1, "that its endpoint closes")
  insist(office.ready_handles(compositor) == [to_window], "just the window's peer")
  office.release(to_window)
}

fn short_lives_in_a_crowd() {
  var office = PostOffice<Int>.new()
  compositor = office.start_program()
  alone = time_rounds(() => short_life(edit office, compositor))
  windows = List.filled_by(million / 2, _ => open_window(edit office, compositor))
  crowded = time_rounds(() => short_life(edit office, compositor))
  Console.print("100 short programs: {alone.micros()} us alone, {crowded.micros()} us in a crowd")
  insist_about_as_fast(
    crowded,
    alone,
    "that other handles and programs don't slow a list or an exit",
  )

  timed("close half a million windows' peers in one exit", () => {
    insist(office.exit(compositor).size == windows.size, "each of the compositor's endpoints")
  })

  timed("list them", () => {
    insist(office.ready_programs() == windows.map(window => window.0), "each window, in order")
  })
}

// Only a change in an endpoint's readiness may cost anything for each of its handles, and then only
// for those that are owned.
fn crowded_endpoint() {
  var office = PostOffice<Int>.new()
  reader = office.start_program()
  (sender, inbox) = office.open_channel()
  spare = office.duplicate(inbox)
  office.give(inbox, reader)
  alone = time_rounds(() => pass_message(edit office, sender, inbox))

  for _ in 0..million / 2 { _ = office.duplicate(spare) }
  unowned = time_rounds(() => pass_message(edit office, sender, inbox))
  insist_about_as_fast(unowned, alone, "that handles with no owner don't slow a wake-up")

  for _ in 1..million / 2 { _ = office.duplicate(inbox) }
  idle = time_rounds(() => insist(office.receive(inbox) is :empty, "no mail"))
  timed("wake half a million handles to one endpoint", () => office.send(sender, 0))
  busy = time_rounds(() => pass_message(edit office, sender, inbox))
  insist_about_as_fast(
    max(idle, busy),
    alone,
    "that owned handles cost nothing if they stay as they are",
  )
  insist(office.ready_handles(reader).size == million / 2, "each of the reader's handles")
  insist(office.exit(reader).is_empty(), "that the other handles keep it open")
}

fn pass_message(edit office: PostOffice<Int>, sender: Handle, inbox: Handle) {
  office.send(sender, 0)
  insist(office.receive(inbox) is :message(_, []), "a message")
}

fn exit_with_long_chain() {
  var office = PostOffice<Int>.new()
  (first, peers) = nest(edit office, million, is_loop: false)
  holder = office.start_program()
  watcher = office.start_program()
  office.give(first, holder)
  for peer in peers { office.give(peer, watcher) }
  timed("exit with a chain of a million", () => {
    insist(office.exit(holder).size == million, "the whole chain")
  })

  timed("list its peers", () => insist(office.ready_handles(watcher) == peers, "each, in order"))
  check_notices(edit office, peers)
  insist(office.ready_programs().is_empty(), "nobody left awake")
}

fn hung_window() {
  var office = PostOffice<Text>.new()
  (sender, inbox) = office.open_channel()
  _ = office.open_channel()
  for number in 0..100_000 { office.send(sender, "ordinary {number}") }
  timed("send a million updates to a hung window", () => {
    for number in 1..=million {
      insist(office.send_update(sender, "{number}") == (number > 1), "all but the first to replace")
    }
  })

  for number in 0..100_000 {
    insist(office.receive(inbox) == :message("ordinary {number}", []), "each ordinary message")
  }

  insist(office.receive(inbox) == :message("1000000", []), "the latest update")
  insist(office.receive(inbox) is :empty, "no stale update")
}

// The updates have endpoints, and so do the messages ahead of them.
fn updates_behind_a_long_queue() {
  var office = PostOffice<Int>.new()
  (sender, inbox) = office.open_channel()
  office.give(inbox, office.start_program())
  alone = time_rounds(() => _ = office.send_update(sender, 0, [sender]))

  for _ in 0..million / 2 { _ = office.duplicate(inbox) }
  watched = time_rounds(() => _ = office.send_update(sender, 0, [sender]))
  insist_about_as_fast(watched, alone, "that a replacement doesn't wake the reader's handles again")

  for number in 0..million { office.send(sender, number, [sender]) }
  behind = time_rounds(() => _ = office.send_update(sender, 0, [sender]))
  Console.print("100 updates: {alone.micros()} us alone, {behind.micros()} us behind a million")
  insist_about_as_fast(behind, alone, "that a long queue doesn't slow an update")

  office.send_update(sender, 0, List.filled(million, inbox))
  timed("replace an update with a million copies", () => {
    insist(office.send_update(sender, 1), "that it's replaced")
  })

  insist(office.status(inbox).in_transit == 0, "that its copies go with it")
}

// Stands in for the console, and counts the requests that the demo's compositor shows.
type RequestCounter { count: Int = 0 }

RequestCounter is Console {
  forward line

  fn print(edit self, line: Str) {
    if line == "compositor, on endpoint 2: got \"request\"" { @count += 1 }
  }
}

// Each request encloses b1, which then becomes ready and stops being ready.
fn request(edit desktop: Desktop, editor: Window, b1: Handle, b2: Handle) {
  desktop.office.send(editor.own_end, "request", [b1])
  var counter = RequestCounter {}
  with Console = edit counter { desktop.serve() }
  insist(counter.count == 1, "that the compositor gets each request")
  desktop.office.send(b2, "answer")
  insist(desktop.office.receive(b1) == :message("answer", []), "each answer")
}

fn requests_to_the_demo() {
  var desktop = Desktop()
  _ = desktop.open_window("clock")
  editor = desktop.open_window("editor")
  (b1, b2) = desktop.office.open_channel()
  early = time_rounds(() => request(edit desktop, editor, b1, b2))
  timed("have the demo serve 40,000 requests that enclose one endpoint", () => {
    for _ in 0..40_000 { request(edit desktop, editor, b1, b2) }
  })

  late = time_rounds(() => request(edit desktop, editor, b1, b2))
  insist_about_as_fast(late, early, "that earlier requests don't slow the demo")
  insist(desktop.office.status(b1).holders == 1, "that the demo keeps no handle")
}

fn main() {
  small_loops_in_a_crowd()
  long_loop()
  long_chain()
  busy_channel()
  wide_messages()
  short_lives_in_a_crowd()
  crowded_endpoint()
  exit_with_long_chain()
  hung_window()
  updates_behind_a_long_queue()
  requests_to_the_demo()
}
