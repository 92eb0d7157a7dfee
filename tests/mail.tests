// Sending, receiving and releasing, and the notice that follows when an endpoint closes.

import lostmail { EndpointId, PartnerClosed, PostOffice, ReleasedHandle, Status }
import ./helpers { hand_over, unwrap }

test "messages arrive in order, at the other end" {
  var office = PostOffice<Text>.new()
  (left, right) = office.open_channel()
  office.send(left, "one")
  office.send(left, "two")
  office.send(right, "back")
  expect office.receive(right) == :message("one", [])
  expect office.receive(right) == :message("two", [])
  expect office.receive(right) == :empty
  expect office.receive(left) == :message("back", [])
}

test "the notice comes once, after the partner's last message" {
  var office = PostOffice<Text>.new()
  (left, right) = office.open_channel()
  office.send(left, "goodbye")
  office.release(left)
  expect not office.status(right).is_partner_open
  expect office.send(right, "wait") fails PartnerClosed {}
  expect office.receive(right) == :message("goodbye", [])
  expect office.receive(right) == :partner_closed
  expect office.receive(right) == :empty
  expect office.send(right, "wait") fails PartnerClosed {}
}

test "an endpoint closes with its last holder, and the peer's holders share one notice" {
  var office = PostOffice<Text>.new()
  (left, right) = office.open_channel()
  other_left = office.duplicate(left)
  other_right = office.duplicate(right)
  office.release(left)
  expect office.receive(right) == :empty and office.open_count == 2
  office.release(other_left)
  expect office.receive(other_right) == :partner_closed
  expect office.receive(right) == :empty and office.open_count == 1
}

test "a new channel inherits nothing from the one whose memory it reuses" {
  var office = PostOffice<Text>.new()
  (left, right) = office.open_channel()
  office.send(left, "unread")
  office.release(left)
  office.release(right)
  (new_left, new_right) = office.open_channel()
  expect office.status(new_left).id == EndpointId(2)
  expect office.receive(new_right) == :empty
  for released in [left, right] {
    expect office.send(released, "late") fails ReleasedHandle {}
    expect office.receive(released) fails ReleasedHandle {}
    expect office.duplicate(released) fails ReleasedHandle {}
    expect office.status(released) fails ReleasedHandle {}
    expect office.release(released) fails ReleasedHandle {}
  }
}

test "an endpoint in transit stays open, and keeps getting messages" {
  var office = PostOffice<Text>.new()
  (sender, inbox) = office.open_channel()
  (peer, parcel) = office.open_channel()
  hand_over(edit office, sender, "yours", parcel)
  office.send(peer, "while you were away")
  expect office.receive(peer) == :empty
  arrived = unwrap(edit office, inbox, "yours")
  expect office.receive(arrived) == :message("while you were away", [])
}

test "each copy in transit is a holder, and arrives in its own message and position" {
  var office = PostOffice<Text>.new()
  (sender, inbox) = office.open_channel()
  (a, b) = office.open_channel()
  office.send(sender, "three", [b, a, b])
  office.send(sender, "one", [a])
  expect office.status(b) is Status { holders: 3, in_transit: 2, .. }
  :message("three", received) = office.receive(inbox) else panic("expected the first message")
  expect received.map(handle => Int(office.status(handle).id)) == [3, 2, 3]
  expect office.status(b) is Status { holders: 3, in_transit: 0, .. }
  expect office.status(a) is Status { holders: 3, in_transit: 1, .. }
}

test "a notice waits for whoever receives the peer" {
  var office = PostOffice<Text>.new()
  (sender, inbox) = office.open_channel()
  (partner, parcel) = office.open_channel()
  hand_over(edit office, sender, "yours", parcel)
  office.release(partner)
  arrived = unwrap(edit office, inbox, "yours")
  expect office.receive(arrived) == :partner_closed
  expect office.receive(arrived) == :empty
}

test "closing an endpoint closes those that only its queue held" {
  var office = PostOffice<Text>.new()
  (sender, inbox) = office.open_channel()
  (lost_peer, lost) = office.open_channel()
  (kept_peer, kept) = office.open_channel()
  office.send(sender, "unread", [lost, kept, lost])
  office.release(lost)
  office.release(inbox)
  expect office.open_count == 4
  expect office.receive(lost_peer) == :partner_closed
  expect office.receive(kept_peer) == :empty
  expect office.status(kept) is Status { holders: 1, in_transit: 0, .. }
}

test "a refused send puts nothing in transit" {
  var office = PostOffice<Text>.new()
  (sender, inbox) = office.open_channel()
  (widow, released) = office.open_channel()
  office.release(released)
  expect office.send(sender, "bad", [widow, released]) fails ReleasedHandle {}
  expect office.send(widow, "late", [widow]) fails PartnerClosed {}
  expect office.status(widow) is Status { holders: 1, in_transit: 0, .. }
  expect office.receive(inbox) == :empty
}
