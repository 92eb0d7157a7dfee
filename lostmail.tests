test "messages arrive in order, at the other end" {
  var office = PostOffice<Text>.new()
  (left, right) = office.open_channel()
  office.send(left, "one")
  office.send(left, "two")
  office.send(right, "back")
  expect office.receive(right) == :message("one")
  expect office.receive(right) == :message("two")
  expect office.receive(right) == :empty
  expect office.receive(left) == :message("back")
}

test "the notice comes once, after the partner's last message" {
  var office = PostOffice<Text>.new()
  (left, right) = office.open_channel()
  office.send(left, "goodbye")
  office.release(left)
  expect not office.status(right).is_partner_open
  expect office.send(right, "wait") fails PartnerClosed {}
  expect office.receive(right) == :message("goodbye")
  expect office.receive(right) == :partner_closed
  expect office.receive(right) == :empty
  expect office.send(right, "wait") fails PartnerClosed {}
}

test "an endpoint closes with its last holder, and the peer's holders share one notice" {
  var office = PostOffice<Text>.new()
  (left, right) = office.open_channel()
  other_left = office.duplicate(left)
  other_right = office.duplicate(right)
  office.release(left)
  expect office.receive(right) == :empty and office.open_count == 2
  office.release(other_left)
  expect office.receive(other_right) == :partner_closed
  expect office.receive(right) == :empty and office.open_count == 1
}

test "a new channel inherits nothing from the one whose memory it reuses" {
  var office = PostOffice<Text>.new()
  (left, right) = office.open_channel()
  office.send(left, "unread")
  office.release(left)
  office.release(right)
  (new_left, new_right) = office.open_channel()
  expect office.endpoints.size == 2
  expect office.status(new_left).id == EndpointId(2)
  expect office.receive(new_right) == :empty
  for released in [left, right] {
    expect office.send(released, "late") fails ReleasedHandle {}
    expect office.receive(released) fails ReleasedHandle {}
    expect office.duplicate(released) fails ReleasedHandle {}
    expect office.status(released) fails ReleasedHandle {}
    expect office.release(released) fails ReleasedHandle {}
  }
}
