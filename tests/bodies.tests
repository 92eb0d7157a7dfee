// What becomes of a message's body, when it has a handle in it or is never delivered.

import lostmail {
  Collection, ForeignHandle, Handle, PartnerClosed, PostOffice, ReleasedHandle, Status,
}
import ./helpers { hand_over }

test "a handle inside a body counts as held, and not as in transit" {
  var office = PostOffice<Handle>.new()
  (peer, lost) = office.open_channel()
  office.send(peer, lost)
  expect office.collect() == Collection { closed: [], examined: 0 }
  expect office.status(lost) is Status { holders: 1, in_transit: 0, .. }
  expect office.receive(peer) == :empty
}

port Shredder {
  shred(subject: Int)
}

// A body that reports when it's dropped.
unique type Tracked { subject: Int } cleanup Shredder.shred(subject)

type FakeShredder { subjects: List<Int> = [] }

FakeShredder is Shredder {
  fn shred(edit self, subject: Int) { @subjects.push(subject) }
}

test "an endpoint's unread messages are dropped as it closes" with Shredder = FakeShredder {} {
  var office = PostOffice<Tracked>.new()
  (sender, inbox) = office.open_channel()
  (to_nested, nested) = office.open_channel()
  (to_lost, lost) = office.open_channel()
  office.send(inbox, Tracked { subject: 0 })
  office.send(sender, Tracked { subject: 1 })
  hand_over(edit office, sender, Tracked { subject: 2 }, nested)
  office.send(to_nested, Tracked { subject: 3 })
  hand_over(edit office, to_lost, Tracked { subject: 4 }, lost)
  office.send(to_lost, Tracked { subject: 5 })
  expect Shredder.subjects.is_empty()

  office.release(inbox)
  expect Shredder.subjects.sorted() == [1, 2, 3]
  office.collect()
  expect Shredder.subjects.sorted() == [1, 2, 3, 4, 5]
  expect office.receive(sender) is :message(body, []) and body.subject == 0
}

test "a refused send drops its own body, and no other" with Shredder = FakeShredder {} {
  var office = PostOffice<Tracked>.new()
  (widow, released) = office.open_channel()
  office.send(released, Tracked { subject: 0 })
  office.release(released)
  expect office.send(widow, Tracked { subject: 1 }) fails PartnerClosed {}
  expect office.send(released, Tracked { subject: 2 }) fails ReleasedHandle {}
  var other = PostOffice<Text>.new(1)
  expect office.send(other.open_channel().0, Tracked { subject: 3 }) fails ForeignHandle {}
  expect Shredder.subjects == [1, 2, 3]
  expect office.receive(widow) is :message(body, []) and body.subject == 0
}

test "a replaced or refused update's body is dropped at once" with Shredder = FakeShredder {} {
  var office = PostOffice<Tracked>.new()
  (sender, inbox) = office.open_channel()
  office.send_update(sender, Tracked { subject: 0 })
  expect Shredder.subjects.is_empty()
  office.send_update(sender, Tracked { subject: 1 })
  expect Shredder.subjects == [0]
  office.release(sender)
  expect office.send_update(sender, Tracked { subject: 2 }) fails ReleasedHandle {}
  expect Shredder.subjects == [0, 2]
  expect office.receive(inbox) is :message(body, []) and body.subject == 1
}
