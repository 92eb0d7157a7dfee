// Runs the package on a million endpoints, checks the answers, and prints how long each job took.

import lostmail { Collection, Handle, PostOffice }

const million = 1_000_000

data WrongAnswer { expected: Text }

fn insist(is_true: Bool, expected: Str) {
  if not is_true { fail WrongAnswer { expected } }
}

fn timed<E>(job: Str, work: fn() fails E) fails E {
  start = Clock.monotonic()
  work()
  Console.print("{job}: {(Clock.monotonic() - start).ms()} ms")
}

// Puts each of `size` new endpoints in the queue of the one before it, and the first in the last's
// if `is_loop`. Returns the only handle to any of them, which is the first's, and all their peers.
fn nest(edit office: PostOffice<Int>, size: Size, is_loop: Bool) -> (Handle, List<Handle>) {
  (first_peer, first) = office.open_channel()
  var peers: List<Handle> = [first_peer]
  for at in 1..size {
    (peer, endpoint) = office.open_channel()
    office.send(peers[at - 1], at, [endpoint])
    office.release(endpoint)
    peers.push(peer)
  }

  if is_loop { office.send(peers[size - 1], 0, [first]) }
  (first, peers)
}

fn check_notices(edit office: PostOffice<Int>, peers: [Handle]) {
  for peer in peers {
    insist(office.receive(peer) is :partner_closed, "a notice for each peer")
    insist(office.receive(peer) is :empty, "no second notice")
  }
}

// Builds a loop of 10, and collects while it survives, when there's nothing new, and once it's
// stranded. Those take different paths through the collector.
fn small_loop(edit office: PostOffice<Int>) {
  (first, peers) = nest(edit office, 10, is_loop: true)
  insist(office.collect() == Collection { closed: [], examined: 9 }, "that the loop survives")
  insist(office.collect() == Collection { closed: [], examined: 0 }, "nothing to do")
  office.release(first)
  collection = office.collect()
  insist(collection.examined == 10 and collection.closed.size == 10, "just the loop")
  check_notices(edit office, peers)
  for peer in peers { office.release(peer) }
}

// Returns the time for 100 of those. It's the best of several tries, so that a busy machine doesn't
// count.
fn time_small_loops(edit office: PostOffice<Int>) -> Duration {
  var best = 1h
  for _ in 0..10 {
    start = Clock.monotonic()
    for _ in 0..100 { small_loop(edit office) }
    best = min(best, Clock.monotonic() - start)
  }

  best
}

fn small_loops_in_a_crowd() {
  var office = PostOffice<Int>.new()
  alone = time_small_loops(edit office)

  // Half of the crowd is held. The other half is in transit, where the loops don't lead to it.
  _ = nest(edit office, million / 2, is_loop: false)
  office.collect()
  crowded = time_small_loops(edit office)
  Console.print("100 loops of 10: {alone.micros()} us alone, {crowded.micros()} us in a crowd")

  // Even a glance at each of them would make it hundreds of times slower.
  insist(crowded < alone * 10, "that other endpoints don't slow a collection")
}

fn long_loop() {
  var office = PostOffice<Int>.new()
  (first, peers) = nest(edit office, million, is_loop: true)
  timed("keep a loop of a million", () => insist(office.collect().closed.is_empty(), "no loss"))
  office.release(first)
  timed("collect it", () => insist(office.collect().closed.size == million, "the whole loop"))
  check_notices(edit office, peers)
}

fn long_chain() {
  var office = PostOffice<Int>.new()
  (first, peers) = nest(edit office, million, is_loop: false)
  timed("release a chain of a million", () => office.release(first))
  check_notices(edit office, peers)
}

fn busy_channel() {
  var office = PostOffice<Int>.new()
  (sender, inbox) = office.open_channel()
  timed("pass a million messages", () => {
    for number in 0..million {
      office.send(sender, number)
      insist(office.receive(inbox) is :message(body, []) and body == number, "each message")
    }
  })

  timed("pass a million endpoints", () => {
    for number in 0..million {
      office.send(sender, number, [sender])
      :message(_, [arrived]) = office.receive(inbox) else fail WrongAnswer { expected: "a copy" }
      office.release(arrived)
    }
  })
}

fn wide_messages() {
  var office = PostOffice<Int>.new()
  (peer, lost) = office.open_channel()
  timed("pass, then strand, a million copies in one message", () => {
    office.send(peer, 0, List.filled(million, lost))
    :message(_, arrived) = office.receive(lost) else fail WrongAnswer { expected: "the message" }
    office.send(peer, 1, arrived)
    insist(office.status(lost).holders == 2 * million + 1, "a holder for each handle and copy")
    for each in arrived { office.release(each) }
    office.release(lost)
    insist(office.collect().closed.size == 1, "that its own copies don't keep it open")
  })

  check_notices(edit office, [peer])
}

fn main() {
  small_loops_in_a_crowd()
  long_loop()
  long_chain()
  busy_channel()
  wide_messages()
}
