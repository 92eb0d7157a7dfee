import ./tests/helpers { hand_over, sorted_numbers, unwrap }

test "messages arrive in order, at the other end" {
  var office = PostOffice<Text>.new()
  (left, right) = office.open_channel()
  office.send(left, "one")
  office.send(left, "two")
  office.send(right, "back")
  expect office.receive(right) == :message("one", [])
  expect office.receive(right) == :message("two", [])
  expect office.receive(right) == :empty
  expect office.receive(left) == :message("back", [])
}

test "the notice comes once, after the partner's last message" {
  var office = PostOffice<Text>.new()
  (left, right) = office.open_channel()
  office.send(left, "goodbye")
  office.release(left)
  expect not office.status(right).is_partner_open
  expect office.send(right, "wait") fails PartnerClosed {}
  expect office.receive(right) == :message("goodbye", [])
  expect office.receive(right) == :partner_closed
  expect office.receive(right) == :empty
  expect office.send(right, "wait") fails PartnerClosed {}
}

test "an endpoint closes with its last holder, and the peer's holders share one notice" {
  var office = PostOffice<Text>.new()
  (left, right) = office.open_channel()
  other_left = office.duplicate(left)
  other_right = office.duplicate(right)
  office.release(left)
  expect office.receive(right) == :empty and office.open_count == 2
  office.release(other_left)
  expect office.receive(other_right) == :partner_closed
  expect office.receive(right) == :empty and office.open_count == 1
}

test "a new channel inherits nothing from the one whose memory it reuses" {
  var office = PostOffice<Text>.new()
  (left, right) = office.open_channel()
  office.send(left, "unread")
  office.release(left)
  office.release(right)
  (new_left, new_right) = office.open_channel()
  expect office.network.endpoints.size == 2
  expect office.status(new_left).id == EndpointId(2)
  expect office.receive(new_right) == :empty
  for released in [left, right] {
    expect office.send(released, "late") fails ReleasedHandle {}
    expect office.receive(released) fails ReleasedHandle {}
    expect office.duplicate(released) fails ReleasedHandle {}
    expect office.status(released) fails ReleasedHandle {}
    expect office.release(released) fails ReleasedHandle {}
  }
}

test "an endpoint in transit stays open, and keeps getting messages" {
  var office = PostOffice<Text>.new()
  (sender, inbox) = office.open_channel()
  (peer, parcel) = office.open_channel()
  hand_over(edit office, sender, "yours", parcel)
  office.send(peer, "while you were away")
  expect office.receive(peer) == :empty
  arrived = unwrap(edit office, inbox, "yours")
  expect office.receive(arrived) == :message("while you were away", [])
}

test "each copy in transit is a holder, and arrives in its own message and position" {
  var office = PostOffice<Text>.new()
  (sender, inbox) = office.open_channel()
  (a, b) = office.open_channel()
  office.send(sender, "three", [b, a, b])
  office.send(sender, "one", [a])
  expect office.status(b) is Status { holders: 3, in_transit: 2, .. }
  :message("three", received) = office.receive(inbox) else panic("expected the first message")
  expect received.map(handle => Int(office.status(handle).id)) == [3, 2, 3]
  expect office.status(b) is Status { holders: 3, in_transit: 0, .. }
  expect office.status(a) is Status { holders: 3, in_transit: 1, .. }
}

test "a notice waits for whoever receives the peer" {
  var office = PostOffice<Text>.new()
  (sender, inbox) = office.open_channel()
  (partner, parcel) = office.open_channel()
  hand_over(edit office, sender, "yours", parcel)
  office.release(partner)
  arrived = unwrap(edit office, inbox, "yours")
  expect office.receive(arrived) == :partner_closed
  expect office.receive(arrived) == :empty
}

test "closing an endpoint closes those that only its queue held" {
  var office = PostOffice<Text>.new()
  (sender, inbox) = office.open_channel()
  (lost_peer, lost) = office.open_channel()
  (kept_peer, kept) = office.open_channel()
  office.send(sender, "unread", [lost, kept, lost])
  office.release(lost)
  office.release(inbox)
  expect office.open_count == 4
  expect office.receive(lost_peer) == :partner_closed
  expect office.receive(kept_peer) == :empty
  expect office.status(kept) is Status { holders: 1, in_transit: 0, .. }
}

test "a refused send puts nothing in transit" {
  var office = PostOffice<Text>.new()
  (sender, inbox) = office.open_channel()
  (widow, released) = office.open_channel()
  office.release(released)
  expect office.send(sender, "bad", [widow, released]) fails ReleasedHandle {}
  expect office.send(widow, "late", [widow]) fails PartnerClosed {}
  expect office.status(widow) is Status { holders: 1, in_transit: 0, .. }
  expect office.receive(inbox) == :empty
}

test "an endpoint that's queued on itself is collected, though its peer can send to it" {
  var office = PostOffice<Text>.new()
  (peer, lost) = office.open_channel()
  hand_over(edit office, peer, "yourself", lost)
  office.send(peer, "anyone there?")
  expect office.receive(peer) == :empty
  expect sorted_numbers(office.collect().closed) == [1]
  expect office.receive(peer) == :partner_closed
  expect office.collect().closed.is_empty()
  expect office.receive(peer) == :empty
}

test "a loop survives while one of its endpoints is held, and no longer" {
  var office = PostOffice<Text>.new()
  (to_a, a) = office.open_channel()
  (to_b, b) = office.open_channel()
  office.send(to_b, "a", [a])
  hand_over(edit office, to_a, "b", b)
  expect office.collect().closed.is_empty()
  office.release(a)
  expect sorted_numbers(office.collect().closed) == [1, 3]
  for peer in [to_a, to_b] {
    expect office.receive(peer) == :partner_closed
    expect office.receive(peer) == :empty
  }
}

test "a loop survives at the end of a chain of queues, until the chain is dropped" {
  var office = PostOffice<Text>.new()
  (to_root, root) = office.open_channel()
  (to_middle, middle) = office.open_channel()
  (to_knot, knot) = office.open_channel()
  office.send(to_knot, "yourself", [knot])
  hand_over(edit office, to_middle, "knot", knot)
  hand_over(edit office, to_root, "middle", middle)
  expect office.collect().closed.is_empty()

  var reader = copy office
  arrived = unwrap(edit reader, root, "middle")
  expect reader.status(unwrap(edit reader, arrived, "knot")).id == EndpointId(5)

  office.release(root)
  expect sorted_numbers(office.collect().closed) == [5]
}

test "both ends of a channel can be stranded in each other's queues" {
  var office = PostOffice<Text>.new()
  (left, right) = office.open_channel()
  office.send(left, "me", [left])
  hand_over(edit office, right, "me", right)
  office.release(left)
  expect sorted_numbers(office.collect().closed) == [0, 1]
  expect office.open_count == 0 and office.network.vacant_pairs == [0]
}

test "an id isn't reused, even after a collection has emptied the office" {
  var office = PostOffice<Text>.new()
  (peer, lost) = office.open_channel()
  hand_over(edit office, peer, "yourself", lost)
  office.release(peer)
  expect sorted_numbers(office.collect().closed) == [1] and office.open_count == 0
  (left, right) = office.open_channel()
  expect office.status(left).id == EndpointId(2) and office.status(right).id == EndpointId(3)
}

test "what's sent to a stranded queue goes with it, unless it's also held elsewhere" {
  var office = PostOffice<Text>.new()
  (peer, lost) = office.open_channel()
  (kept, dragged) = office.open_channel()
  hand_over(edit office, peer, "yourself", lost)
  office.send(peer, "a copy", [kept])
  hand_over(edit office, peer, "the only one", dragged)
  expect sorted_numbers(office.collect().closed) == [1, 3]
  expect office.status(kept) is Status { holders: 1, in_transit: 0, is_partner_open: false, .. }
}

test "a handle inside a body counts as held, and not as in transit" {
  var office = PostOffice<Handle>.new()
  (peer, lost) = office.open_channel()
  office.send(peer, lost)
  expect office.collect() == Collection { closed: [], examined: 0 }
  expect office.status(lost) is Status { holders: 1, in_transit: 0, .. }
  expect office.receive(peer) == :empty
}

port Shredder {
  shred(subject: Int)
}

// A body that reports when it's dropped.
unique type Tracked { subject: Int } cleanup Shredder.shred(subject)

type FakeShredder { subjects: List<Int> = [] }

FakeShredder is Shredder {
  fn shred(edit self, subject: Int) { @subjects.push(subject) }
}

test "an endpoint's unread messages are dropped as it closes" with Shredder = FakeShredder {} {
  var office = PostOffice<Tracked>.new()
  (sender, inbox) = office.open_channel()
  (to_nested, nested) = office.open_channel()
  (to_lost, lost) = office.open_channel()
  office.send(inbox, Tracked { subject: 0 })
  office.send(sender, Tracked { subject: 1 })
  hand_over(edit office, sender, Tracked { subject: 2 }, nested)
  office.send(to_nested, Tracked { subject: 3 })
  hand_over(edit office, to_lost, Tracked { subject: 4 }, lost)
  office.send(to_lost, Tracked { subject: 5 })
  expect Shredder.subjects.is_empty()

  office.release(inbox)
  expect Shredder.subjects.sorted() == [1, 2, 3]
  office.collect()
  expect Shredder.subjects.sorted() == [1, 2, 3, 4, 5]
  expect office.receive(sender) is :message(body, []) and body.subject == 0
}

test "a refused send drops its own body, and no other" with Shredder = FakeShredder {} {
  var office = PostOffice<Tracked>.new()
  (widow, released) = office.open_channel()
  office.send(released, Tracked { subject: 0 })
  office.release(released)
  expect office.send(widow, Tracked { subject: 1 }) fails PartnerClosed {}
  expect office.send(released, Tracked { subject: 2 }) fails ReleasedHandle {}
  var other = PostOffice<Text>.new(1)
  expect office.send(other.open_channel().0, Tracked { subject: 3 }) fails ForeignHandle {}
  expect Shredder.subjects == [1, 2, 3]
  expect office.receive(widow) is :message(body, []) and body.subject == 0
}

test "a replaced or refused update's body is dropped at once" with Shredder = FakeShredder {} {
  var office = PostOffice<Tracked>.new()
  (sender, inbox) = office.open_channel()
  office.send_update(sender, Tracked { subject: 0 })
  expect Shredder.subjects.is_empty()
  office.send_update(sender, Tracked { subject: 1 })
  expect Shredder.subjects == [0]
  office.release(sender)
  expect office.send_update(sender, Tracked { subject: 2 }) fails ReleasedHandle {}
  expect Shredder.subjects == [0, 2]
  expect office.receive(inbox) is :message(body, []) and body.subject == 1
}

test "a run of updates takes the room of one" {
  var office = PostOffice<Int>.new()
  (sender, inbox) = office.open_channel()
  for number in 0..20 { office.send_update(sender, number, [sender, inbox]) }
  expect office.network.letters.capacity() == 1 and office.network.enclosures.capacity() == 2
}

test "memory is reused, whether a message is read, dropped by a release or collected" {
  var office = PostOffice<Text>.new()
  for _ in 0..20 {
    (sender, inbox) = office.open_channel()
    (peer, lost) = office.open_channel()
    office.send(sender, "read", [peer])
    office.release(unwrap(edit office, inbox, "read"))
    office.send(sender, "dropped", [peer, lost])
    hand_over(edit office, peer, "collected", lost)
    for handle in [inbox, sender, peer] { office.release(handle) }
    expect office.collect().closed.size == 1

    // Each is the most that one round needs at a time.
    expect office.network.endpoints.size == 4 and office.handles.capacity() == 5
    expect office.network.letters.capacity() == 2 and office.network.enclosures.capacity() == 3
  }
}

// How many groups and members there's room for, in all.
fn Owners.capacity(self) -> Int {
  [@owned, @watching, @ready, @awake].sum(groups => groups.firsts.size + groups.links.size)
}

test "an exited program's memory is reused" {
  var office = PostOffice<Text>.new(), room = List<Int>()
  for _ in 0..20 {
    pair = [office.start_program(), office.start_program()]
    (left, right) = office.open_channel()
    office.give(left, pair[0])
    office.give(right, pair[1])
    office.send(left, "unread", [office.duplicate(left)])
    for program in pair { office.exit(program) }
    expect office.roster.capacity() == 2
    room.push(office.owners.capacity())
  }

  expect room.all(each => each == room[0])
}

test "a caller who starts no program needs no room for owners" {
  var office = PostOffice<Text>.new()
  (left, right) = office.open_channel()
  hand_over(edit office, left, "a copy", office.duplicate(left))
  for handle in [unwrap(edit office, right, "a copy"), left, right] { office.release(handle) }
  expect office.owners.capacity() == 0
}

test "a collection examines just the suspects, and what's in transit behind them" {
  var office = PostOffice<Text>.new()
  for _ in 0..5000 { _ = office.open_channel() }
  (sender, inbox) = office.open_channel()
  (first, second) = office.open_channel()
  hand_over(edit office, sender, "waiting", first)
  expect office.collect() == Collection { closed: [], examined: 1 }
  hand_over(edit office, sender, "waiting too", second)
  expect office.collect() == Collection { closed: [], examined: 1 }
  expect office.collect() == Collection { closed: [], examined: 0 }

  // Those two survived, but they're searched again when a new suspect leads to them.
  (outer_sender, _) = office.open_channel()
  hand_over(edit office, outer_sender, "both inside", inbox)
  expect office.collect() == Collection { closed: [], examined: 3 }
}

// This doesn't rely on the collector's own count of what it examined.
test "a collection never looks at an endpoint that isn't in transit" {
  var office = PostOffice<Text>.new()
  for _ in 0..5000 { _ = office.open_channel() }
  (peer, lost) = office.open_channel()
  (sender, _) = office.open_channel()
  (to_waiting, waiting) = office.open_channel()
  hand_over(edit office, peer, "yourself", lost)
  hand_over(edit office, to_waiting, "yourself", office.duplicate(waiting))
  hand_over(edit office, sender, "yours", waiting)

  // The rest are made to look like candidates, with queues that panic if they are read.
  for edit endpoint in office.network.endpoints {
    if endpoint.in_transit > 0 { continue }
    endpoint.in_transit = endpoint.holders
    endpoint.enclosures = queue_outside(pool_size: 10)
  }

  expect office.collect() == Collection { closed: [EndpointId(10_001)], examined: 2 }
}

// Returns a queue whose first node is past the end of any pool of up to that many nodes.
fn queue_outside(pool_size: Size) -> Queue {
  var pool = Pool<Size>.new(), queue = Queue()
  pool.add_queue()
  for item in 0..=pool_size { pool.push(edit queue, 0, item) }
  for _ in 0..pool_size { _ = pool.pop(edit queue, 0) }
  queue
}
