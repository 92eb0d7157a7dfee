// Which endpoints a collection closes, and how many it examines.

import lostmail { Collection, EndpointId, PostOffice, Status }
import ./helpers { Setup, expect_one_notice, hand_over, sorted_numbers, unwrap }

test "an endpoint that's queued on itself is collected, though its peer can send to it" {
  var office = PostOffice<Text>.new()
  (peer, lost) = office.open_channel()
  hand_over(edit office, peer, "yourself", lost)
  office.send(peer, "anyone there?")
  expect office.receive(peer) == :empty
  expect sorted_numbers(office.collect().closed) == [1]
  expect office.receive(peer) == :partner_closed
  expect office.collect().closed.is_empty()
  expect office.receive(peer) == :empty
}

test "a loop survives while one of its endpoints is held, and no longer" {
  var office = PostOffice<Text>.new()
  (to_a, a) = office.open_channel()
  (to_b, b) = office.open_channel()
  office.send(to_b, "a", [a])
  hand_over(edit office, to_a, "b", b)
  expect office.collect().closed.is_empty()
  office.release(a)
  expect sorted_numbers(office.collect().closed) == [1, 3]
  for peer in [to_a, to_b] {
    expect office.receive(peer) == :partner_closed
    expect office.receive(peer) == :empty
  }
}

test "a loop survives at the end of a chain of queues, until the chain is dropped" {
  var office = PostOffice<Text>.new()
  (to_root, root) = office.open_channel()
  (to_middle, middle) = office.open_channel()
  (to_knot, knot) = office.open_channel()
  office.send(to_knot, "yourself", [knot])
  hand_over(edit office, to_middle, "knot", knot)
  hand_over(edit office, to_root, "middle", middle)
  expect office.collect().closed.is_empty()

  var reader = copy office
  arrived = unwrap(edit reader, root, "middle")
  expect reader.status(unwrap(edit reader, arrived, "knot")).id == EndpointId(5)

  office.release(root)
  expect sorted_numbers(office.collect().closed) == [5]
}

test "both ends of a channel can be stranded in each other's queues" {
  var office = PostOffice<Text>.new()
  (left, right) = office.open_channel()
  office.send(left, "me", [left])
  hand_over(edit office, right, "me", right)
  office.release(left)
  expect sorted_numbers(office.collect().closed) == [0, 1]
  expect office.open_count == 0
}

test "an id isn't reused, even after a collection has emptied the office" {
  var office = PostOffice<Text>.new()
  (peer, lost) = office.open_channel()
  hand_over(edit office, peer, "yourself", lost)
  office.release(peer)
  expect sorted_numbers(office.collect().closed) == [1] and office.open_count == 0
  (left, right) = office.open_channel()
  expect office.status(left).id == EndpointId(2) and office.status(right).id == EndpointId(3)
}

test "what's sent to a stranded queue goes with it, unless it's also held elsewhere" {
  var office = PostOffice<Text>.new()
  (peer, lost) = office.open_channel()
  (kept, dragged) = office.open_channel()
  hand_over(edit office, peer, "yourself", lost)
  office.send(peer, "a copy", [kept])
  hand_over(edit office, peer, "the only one", dragged)
  expect sorted_numbers(office.collect().closed) == [1, 3]
  expect office.status(kept) is Status { holders: 1, in_transit: 0, is_partner_open: false, .. }
}

test "a collection examines just the suspects, and what's in transit behind them" {
  var office = PostOffice<Text>.new()
  for _ in 0..5000 { _ = office.open_channel() }
  (sender, inbox) = office.open_channel()
  (first, second) = office.open_channel()
  hand_over(edit office, sender, "waiting", first)
  expect office.collect() == Collection { closed: [], examined: 1 }
  hand_over(edit office, sender, "waiting too", second)
  expect office.collect() == Collection { closed: [], examined: 1 }
  expect office.collect() == Collection { closed: [], examined: 0 }

  // Those two survived, but they're searched again when a new suspect leads to them.
  (outer_sender, _) = office.open_channel()
  hand_over(edit office, outer_sender, "both inside", inbox)
  expect office.collect() == Collection { closed: [], examined: 3 }
}

test "a survivor in transit gets the notice when its stranded partner is collected" {
  var Setup { office, a1, a2, b1, b2, .. } = Setup()
  office.send(a2, "yourself", [a1])
  office.send(b1, "yours", [a2])
  for handle in [a1, a2] { office.release(handle) }
  expect office.collect() == Collection { closed: [EndpointId(0)], examined: 2 }
  a3 = unwrap(edit office, b2, "yours")
  expect office.status(a3).id == EndpointId(1)
  expect_one_notice(edit office, a3)
}

test "what a stranded endpoint sent still arrives, ahead of the notice" {
  var Setup { office, a1, a2, b1, b2, .. } = Setup()
  office.send(a2, "bye", [b2])
  office.send(a1, "yourself", [a2])
  for handle in [b2, a2] { office.release(handle) }
  expect office.collect() == Collection { closed: [EndpointId(1)], examined: 2 }
  expect office.status(unwrap(edit office, a1, "bye")).id == EndpointId(3)
  expect_one_notice(edit office, a1)
  expect office.receive(b1) == :empty
}

test "an endpoint that has arrived isn't examined, and closes as soon as it's released" {
  var Setup { office, a1, a2, b1, b2, .. } = Setup()
  hand_over(edit office, a1, "yours", b2)
  b3 = unwrap(edit office, a2, "yours")
  expect office.collect() == Collection { closed: [], examined: 0 }
  office.release(b3)
  expect_one_notice(edit office, b1)
}
