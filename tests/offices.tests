// What happens when a program has several offices.

import lostmail { EndpointId, ForeignHandle, PartnerClosed, PostOffice, ReleasedHandle, Status }
import ./helpers { Setup, unwrap }

test "handles that belong to different numbers are never equal" {
  var a = PostOffice<Text>.new()
  var b = PostOffice<Text>.new(each(-1, 1 << 32, Int.min_value(), Int.max_value()))
  (a1, a2) = a.open_channel()
  (b1, b2) = b.open_channel()
  expect a1 != b1 and a2 != b2
  expect Int(a.status(a1).id) == 0 and Int(b.status(b1).id) == 0
  expect a.duplicate(a1) != b.duplicate(b1)

  a.send(a1, "myself", [a1])
  b.send(b1, "myself", [b1])
  expect a.receive(a2) != b.receive(b2)
}

test "an office that's made without a number can't be told from number 0" {
  var unnumbered = PostOffice<Text>.new(), zero = PostOffice<Text>.new(0)
  (handle, _) = unnumbered.open_channel()
  expect zero.open_channel().0 == handle
  zero.release(handle)
  expect zero.open_count == 1
}

expect "{ForeignHandle {}}" == "the handle belongs to another office"

test "releasing another office's handle closes nothing" {
  var a = PostOffice<Text>.new(1), b = PostOffice<Text>.new(2)
  (a1, _) = a.open_channel()
  (b1, b2) = b.open_channel()
  b.send(b2, "unread")
  expect b.release(a1) fails ForeignHandle {}
  expect b.open_count == 2
  expect b.receive(b2) == :empty
  expect b.receive(b1) == :message("unread", [])
  expect a.status(a1).holders == 1
}

test "every other call refuses it too, even from an office with another type of body" {
  var a = PostOffice<Int>.new(1), b = PostOffice<Text>.new(2)
  (a1, _) = a.open_channel()
  (b1, b2) = b.open_channel()
  b.send(b2, "for b1")
  expect b.receive(a1) fails ForeignHandle {}
  expect b.duplicate(a1) fails ForeignHandle {}
  expect b.status(a1) fails ForeignHandle {}
  expect b.send(a1, "astray") fails ForeignHandle {}
  expect b.status(b1).holders == 1
  expect b.receive(b1) == :message("for b1", [])
  expect b.receive(b2) == :empty
}

test "a send that encloses a foreign handle puts nothing in transit" {
  var a = PostOffice<Text>.new(1), b = PostOffice<Text>.new(2)
  (a1, _) = a.open_channel()
  (b1, b2) = b.open_channel()
  expect b.send(b1, "mixed", [b2, a1]) fails ForeignHandle {}
  expect b.status(b1) is Status { holders: 1, in_transit: 0, .. }
  expect b.status(b2) is Status { holders: 1, in_transit: 0, .. }
  expect b.receive(b2) == :empty
}

test "a send is refused first for a foreign handle, then a released one, then a closed partner" {
  var a = PostOffice<Text>.new(1), b = PostOffice<Text>.new(2)
  (a1, _) = a.open_channel()
  (b1, b2) = b.open_channel()
  b3 = b.duplicate(b1)
  b.release(b3)
  b.release(b2)
  expect b.send(b1, "all three", [b3, a1]) fails ForeignHandle {}
  expect b.send(b3, "all three", [a1]) fails ForeignHandle {}
  expect b.send(a1, "two", [b3]) fails ForeignHandle {}
  expect b.send(b1, "two", [b3]) fails ReleasedHandle {}
  expect b.send(b1, "one") fails PartnerClosed {}
}

test "a duplicated or received handle belongs to its office, even once it's released" {
  var a = PostOffice<Text>.new(1), b = PostOffice<Text>.new(2)
  (a1, a2) = a.open_channel()
  _ = b.open_channel()
  a3 = a.duplicate(a1)
  a.send(a1, "myself", [a1])
  a4 = unwrap(edit a, a2, "myself")
  for handle in [a3, a4] {
    expect b.status(handle) fails ForeignHandle {}
    expect Int(a.status(handle).id) == 0 and a.status(handle).holders == 3
  }

  a.release(a3)
  expect a.status(a3) fails ReleasedHandle {}
  expect b.status(a3) fails ForeignHandle {}
}

test "an office without a number and one with a number refuse each other's handles" {
  var a = PostOffice<Text>.new(), b = PostOffice<Text>.new(-1)
  (a1, _) = a.open_channel()
  (b1, _) = b.open_channel()
  expect a.release(b1) fails ForeignHandle {}
  expect b.release(a1) fails ForeignHandle {}
}

test "a copy of an office keeps its number" {
  var a = PostOffice<Text>.new(1), b = PostOffice<Text>.new(2)
  (a1, _) = a.open_channel()
  (b1, _) = b.open_channel()
  var c = copy a
  c.release(a1)
  expect c.open_count == 1
  expect c.release(b1) fails ForeignHandle {}
  expect a.open_count == 2
}

test "an exit in a copy of an office closes and wakes nothing in the original" {
  var Setup { office, p, q, a1, a2, .. } = Setup()
  office.give(a2, p)
  office.give(a1, q)
  office.send(a1, "hello")
  var copied = copy office
  expect copied.exit(p) == [EndpointId(1)]
  expect copied.ready_programs() == [q] and copied.open_count == 3
  expect copied.receive(a1) == :partner_closed

  expect office.ready_programs() == [p] and office.open_count == 4
  expect office.receive(a1) == :empty
  expect office.receive(a2) == :message("hello", [])
}

test "after going back to a copy, older handles work, and newer ones are issued again" {
  var office = PostOffice<Text>.new(1)
  (sender, inbox) = office.open_channel()
  office.send(sender, "unread")
  saved = copy office
  abandoned_channel = office.open_channel()
  abandoned_program = office.start_program()
  office.release(inbox)

  office = saved
  expect office.receive(inbox) == :message("unread", [])

  // This is why README.md says to discard them.
  expect office.open_channel() == abandoned_channel
  expect office.start_program() == abandoned_program
}
