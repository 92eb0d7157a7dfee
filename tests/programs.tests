// Programs, the handles that they own, their wake-ups and their exits.

import lostmail {
  Collection, EndpointId, ExitedProgram, ForeignHandle, ForeignProgram, Handle, PostOffice, Program,
  ReleasedHandle,
}
import ./helpers { Setup, expect_one_notice, sorted_numbers, unwrap }

expect "{ForeignProgram {}}" == "the program belongs to another office"
expect "{ExitedProgram {}}" == "the program has exited"

test "programs can be compared, and used as keys" {
  var Setup { office, p, q, .. } = Setup()
  r = office.start_program()
  names = Map.of_pairs([(p, "p"), (q, "q"), (r, "r"), (Setup(1).p, "foreign")])
  expect p != q and names.size == 4 and names[q] == "q"
}

test "a duplicated or received handle gets the owner of the one that the call was made with" {
  var Setup { office, p, q, a1, a2, b1, b2 } = Setup()
  expect office.owner(a1) is none
  for handle in [a1, b1] { office.give(handle, p) }
  office.give(a2, q)
  a3 = office.duplicate(a1)
  expect office.owner(a3) == p

  office.send(a1, "take", [b1])
  b3 = unwrap(edit office, a2, "take")
  expect office.owner(b3) == q and office.owner(b1) == p
  for _ in 0..2 { office.give(a3, q) }
  expect office.owner(a3) == q and office.owner(a1) == p

  expect office.exit(p).is_empty()
  for handle in [a1, b1] { expect office.status(handle) fails ReleasedHandle {} }
  for handle in [a3, b3] { expect office.status(handle).holders == 1 }
  expect office.owner(office.duplicate(b2)) is none
}

test "a handle doesn't get the owner of the one whose memory it reuses" {
  var Setup { office, p, a1, a2, .. } = Setup()
  for handle in [a1, a2] {
    office.give(handle, p)
    office.release(handle)
  }

  (c1, c2) = office.open_channel()
  expect office.owner(c1) is none and office.owner(c2) is none
}

test "refusals go by foreign handle, foreign program, released handle and exited program" {
  var Setup { office, p, q, a1, b1, .. } = Setup(1)
  var other = PostOffice<Text>.new(2)
  x = other.start_program()
  (x1, _) = other.open_channel()
  expect x != p

  office.give(a1, p)
  office.release(b1)
  office.exit(q)
  expect office.give(x1, x) fails ForeignHandle {}
  expect office.give(b1, x) fails ForeignProgram {}
  expect office.give(b1, q) fails ReleasedHandle {}
  expect office.give(a1, q) fails ExitedProgram {}
  expect office.owner(x1) fails ForeignHandle {}
  expect office.owner(b1) fails ReleasedHandle {}
  for has_exited in [false, true] {
    if has_exited { other.exit(x) }
    expect office.exit(x) fails ForeignProgram {}
    expect office.ready_handles(x) fails ForeignProgram {}
  }

  expect office.owner(a1) == p and office.open_count == 3
}

test "an exit closes what only the program held, and what only those queues held" {
  var Setup { office, p, q, a1, a2, b1, b2 } = Setup()
  for handle in [a1, a2] { office.give(handle, p) }
  office.give(b1, q)
  office.send(a1, "unread", [b2])
  office.release(b2)
  expect sorted_numbers(office.exit(p)) == [0, 1, 3] and office.open_count == 1
  expect office.ready_programs() == [q] and office.ready_handles(q) == [b1]
  expect office.receive(b1) == :partner_closed
  expect office.receive(b1) == :empty
}

test "an exit doesn't take back an endpoint that the program sent" {
  var Setup { office, p, q, a1, a2, b1, b2 } = Setup()
  for handle in [a1, b2] { office.give(handle, p) }
  office.give(a2, q)
  office.send(a1, "gift", [b2])
  expect office.exit(p) == [EndpointId(0)]
  expect office.collect() == Collection { closed: [], examined: 1 }
  expect office.ready_programs() == [q]
  b3 = unwrap(edit office, a2, "gift")
  expect office.status(b3).id == EndpointId(3) and office.owner(b3) == q
  expect_one_notice(edit office, a2)
  expect office.receive(b1) == :empty
}

test "a loop that an exit strands stays open until it's collected" {
  var Setup { office, p, q, a1, a2, b1, b2 } = Setup()
  r = office.start_program()
  for handle in [a1, b1] { office.give(handle, p) }
  office.give(a2, q)
  office.give(b2, r)
  office.send(b1, "for r", [a2])
  office.send(a1, "for q", [b2])
  expect office.ready_programs() == [q, r]
  expect office.exit(q).is_empty()
  expect office.collect().closed.is_empty()
  expect office.exit(r).is_empty() and office.open_count == 4
  expect office.ready_programs().is_empty()
  collection = office.collect()
  expect sorted_numbers(collection.closed) == [1, 3] and collection.examined == 2
  expect office.ready_programs() == [p] and office.ready_handles(p) == [a1, b1]
}

// Queues `count` requests on the service that each enclose `held`, and starts as many windows,
// which each have an unread copy of the service's endpoint.
fn start_clients(
  edit office: PostOffice<Text>,
  service: Handle,
  peer: Handle,
  held: Handle,
  count: Size,
) -> List<Program> {
  for _ in 0..count { office.send(peer, "request", [held]) }
  List.filled_by(count, _ => {
    window = office.start_program()
    (to_window, inbox) = office.open_channel()
    office.give(inbox, window)
    office.send(to_window, "the service", [service])
    window
  })
}

test "one collection after a batch of exits searches a busy service once, and the last closes it" {
  var Setup { office, a1, a2, b1, .. } = Setup()
  var windows = start_clients(edit office, service: a2, peer: a1, held: b1, count: 40_000)
  office.release(a2)
  last = windows.pop() else panic("there are windows")
  for window in windows { office.exit(window) }
  expect office.collect() == Collection { closed: [], examined: 1 }
  expect office.receive(a1) == :empty

  expect sorted_numbers(office.exit(last)) == [1, 80_003]
  expect office.receive(a1) == :partner_closed
  expect office.receive(a1) == :empty
}

test "a collection after each exit searches a service again, unless a handle holds it" {
  var Setup { office, a1, a2, b1, .. } = Setup()
  windows = start_clients(edit office, service: a2, peer: a1, held: b1, count: 4)
  is_held = each(false, true)
  if not is_held { office.release(a2) }
  for window in windows[1..] {
    office.exit(window)
    expect office.collect() == Collection { closed: [], examined: if is_held { 0 } else { 1 } }
  }
}

test "a program or an endpoint that reuses another's memory is new, and is listed as the newest" {
  var Setup { office, p, a1, a2, b1, b2, .. } = Setup()
  r = office.start_program()
  office.exit(p)
  s = office.start_program()
  expect s != p
  for handle in [a1, a2] { office.release(handle) }
  (c1, c2) = office.open_channel()
  for handle in [c2, b2] { office.give(handle, s) }
  office.give(b1, r)
  for handle in [c1, b1, b2] { office.send(handle, "hello") }
  expect office.ready_programs() == [r, s] and office.ready_handles(s) == [b2, c2]

  expect office.ready_handles(p) fails ExitedProgram {}
  expect office.give(c1, p) fails ExitedProgram {}
  expect office.exit(p) fails ExitedProgram {}
  expect office.owner(c1) is none and office.owner(c2) == s
}

test "a handle inside a body keeps its owner, and goes with that program's exit" {
  var office = PostOffice<Handle>.new()
  sender = office.start_program()
  reader = office.start_program()
  (outbox, inbox) = office.open_channel()
  (_, parcel) = office.open_channel()
  office.give(inbox, reader)
  office.give(parcel, sender)
  office.send(outbox, parcel)
  expect office.receive(inbox) == :message(parcel, [])
  expect office.owner(parcel) == sender
  expect sorted_numbers(office.exit(sender)) == [3]
}

test "an exit wakes the peers, which stay ready until they've had their notices" {
  var Setup { office, p, q, a1, a2, b1, b2 } = Setup()
  for handle in [a1, b1] { office.give(handle, p) }
  office.give(a2, q)
  office.send(a1, "clipboard", [b2])
  office.release(b2)
  expect office.ready_programs() == [q]

  _ = unwrap(edit office, a2, "clipboard")
  office.send(a2, "bye")
  expect sorted_numbers(office.exit(q)) == [1, 3]
  expect office.ready_programs() == [p] and office.ready_handles(p) == [a1, b1]
  expect office.receive(a1) == :message("bye", [])
  expect office.ready_handles(p) == [a1, b1]
  for handle in [a1, b1] { expect office.receive(handle) == :partner_closed }
  expect office.ready_programs().is_empty()
}

test "all of an endpoint's owners wake, and all sleep once any handle has read its mail" {
  var Setup { office, p, q, a1, a2, .. } = Setup()
  a3 = office.duplicate(a2)
  a4 = office.duplicate(a2)
  office.give(a2, q)
  office.give(a3, p)
  office.send(a1, "one")
  expect office.ready_programs() == [p, q]
  expect office.receive(a4) == :message("one", [])
  expect office.ready_programs().is_empty()

  office.release(a1)
  expect office.ready_programs() == [p, q]
  expect office.receive(a3) == :partner_closed
  expect office.ready_programs().is_empty()
  expect office.receive(a2) == :empty
}

test "mail that was already waiting wakes whoever is given the handle, or receives it" {
  var Setup { office, p, q, a1, a2, b1, b2 } = Setup()
  office.send(b1, "early")
  office.release(b1)
  office.send(a1, "parcel", [b2])
  office.release(b2)
  expect office.ready_programs().is_empty()

  office.give(a2, q)
  expect office.ready_programs() == [q] and office.ready_handles(q) == [a2]
  b3 = unwrap(edit office, a2, "parcel")
  expect office.ready_programs() == [q] and office.ready_handles(q) == [b3]
  office.give(b3, p)
  expect office.ready_programs() == [p]
  office.release(b3)
  expect office.ready_programs().is_empty()
  expect office.exit(p).is_empty()
}
