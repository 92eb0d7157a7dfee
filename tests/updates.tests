// Updates, which replace a stale one at the back of the queue.

import lostmail { ForeignHandle, Handle, PartnerClosed, PostOffice, ReleasedHandle, Status }
import ./helpers { Setup, sorted_numbers, unwrap }

// Returns the bodies of all the messages that are waiting, none of which may have an endpoint.
fn read_all(edit office: PostOffice<Text>, handle: Handle) -> List<Text> {
  var bodies = List<Text>()
  loop {
    match office.receive(handle) {
      :message(body, []) => bodies.push(body)
      :empty => return bodies
      else => panic("expected a message with no endpoints")
    }
  }
}

test "an update replaces the one before it, unless that has been read" {
  var Setup { office, a1, a2, .. } = Setup()
  expect not office.send_update(a1, "1")
  expect office.send_update(a1, "2")
  expect office.send_update(a1, "3")
  expect read_all(edit office, a2) == ["3"]
  expect not office.send_update(a1, "4")
  expect read_all(edit office, a2) == ["4"]
}

test "an update with an ordinary message behind it stays" {
  var Setup { office, a1, a2, .. } = Setup()
  expect not office.send_update(a1, "1")
  office.send(a1, "click")
  expect not office.send_update(a1, "2")
  expect office.send_update(a1, "3")
  office.send(a1, "key")
  expect read_all(edit office, a2) == ["1", "click", "3", "key"]
}

test "an update replaces one in its own queue, whichever handle sent that" {
  var Setup { office, a1, a2, b1, b2, .. } = Setup()
  a3 = office.duplicate(a1)
  expect not office.send_update(a1, "1")
  expect not office.send_update(a2, "back")
  expect not office.send_update(b1, "other")
  expect office.send_update(a3, "2")
  expect read_all(edit office, a2) == ["2"]
  expect read_all(edit office, a1) == ["back"]
  expect read_all(edit office, b2) == ["other"]
}

test "an update wakes its reader, and brings its endpoints" {
  var Setup { office, a1, a2, b2, p, .. } = Setup()
  office.give(a2, p)
  office.send_update(a1, "1")
  expect office.send_update(a1, "2", [b2])
  office.release(b2)
  expect office.ready_programs() == [p] and office.ready_handles(p) == [a2]
  b3 = unwrap(edit office, a2, "2")
  expect office.owner(b3) == p and Int(office.status(b3).id) == 3
  expect office.status(b3) is Status { holders: 1, in_transit: 0, .. }
  expect office.ready_programs().is_empty()
}

test "a refused update replaces nothing" {
  var Setup { office, a1, a2, b1, .. } = Setup()
  office.send_update(a1, "1")
  office.release(b1)
  expect office.send_update(a1, "2", [b1]) fails ReleasedHandle {}
  office.release(a1)
  expect office.send_update(a2, "3") fails PartnerClosed {}
  expect office.receive(a2) == :message("1", [])
  expect office.receive(a2) == :partner_closed
  expect office.receive(a2) == :empty
}

test "an update is refused for a send's reasons, in the same order" {
  var Setup { office, a1, a2, .. } = Setup()
  foreign = Setup(1).a1
  office.release(a2)
  expect office.send_update(a1, "all three", [a2, foreign]) fails ForeignHandle {}
  expect office.send_update(a2, "two", [foreign]) fails ForeignHandle {}
  expect office.send_update(foreign, "two", [a2]) fails ForeignHandle {}
  expect office.send_update(a1, "two", [a2]) fails ReleasedHandle {}
  expect office.send_update(a1, "one") fails PartnerClosed {}
}

test "an update is replaced while the endpoint that it waits on is in transit" {
  var Setup { office, a1, a2, b1, b2, .. } = Setup()
  office.send(b1, "yours", [a2])
  office.release(a2)
  expect not office.send_update(a1, "1")
  expect office.send_update(a1, "2")
  expect office.collect().closed.is_empty()
  a3 = unwrap(edit office, b2, "yours")
  expect read_all(edit office, a3) == ["2"]
}

test "a replaced update's copies go with it, and an earlier message keeps its own" {
  var Setup { office, a1, a2, b1, b2, .. } = Setup()
  office.send(a1, "earlier", [b2])
  office.send_update(a1, "1", [b2, a2, b2])
  expect office.send_update(a1, "2", [b1])
  expect office.status(b2) is Status { holders: 2, in_transit: 1, .. }
  expect office.status(a2) is Status { holders: 1, in_transit: 0, .. }
  received = ["earlier", "2"].map(body => unwrap(edit office, a2, body))
  expect received.map(handle => Int(office.status(handle).id)) == [3, 2]
  expect office.receive(a2) == :empty
}

test "an update that has the only way to an endpoint stays, and that endpoint keeps its mail" {
  var Setup { office, a1, a2, b1, b2, .. } = Setup()
  office.send(b1, "unread")

  // A copy in its own queue would keep it open for now, but only until a collection.
  is_queued_on_itself = each(false, true)
  if is_queued_on_itself { office.send(b1, "yourself", [b2]) }
  office.send_update(a1, "1", [b2])
  office.release(b2)
  expect not office.send_update(a1, "2")
  expect office.send_update(a1, "3")
  expect office.collect().closed.is_empty() and office.receive(b1) == :empty

  b3 = unwrap(edit office, a2, "1")
  expect office.receive(b3) == :message("unread", [])
  expect read_all(edit office, a2) == ["3"]
}

test "an update stays even if there's another way to its endpoint that has no handle" {
  var Setup { office, a1, a2, b2, .. } = Setup()
  office.send(a1, "first", [b2])
  office.send_update(a1, "1", [b2])
  office.release(b2)
  expect not office.send_update(a1, "2")
  expect office.send_update(a1, "3")
  received = ["first", "1"].map(body => unwrap(edit office, a2, body))
  expect received.map(handle => Int(office.status(handle).id)) == [3, 3]
  expect read_all(edit office, a2) == ["3"]
}

test "one endpoint with no handle keeps an update, wherever it stands among the others" {
  var Setup { office, a1, b1, b2, .. } = Setup()
  var enclosed: List<Handle> = [b1, b1]
  enclosed.insert(each(0..=2), b2)
  office.send_update(a1, "1", enclosed)
  office.release(b2)
  expect not office.send_update(a1, "2")
  expect office.status(b1) is Status { holders: 3, in_transit: 2, is_partner_open: true, .. }
}

test "an endpoint with no handle in an earlier message doesn't keep an update" {
  var Setup { office, a1, a2, b1, b2, .. } = Setup()
  office.send(a1, "yours", [b2])
  office.release(b2)
  office.send_update(a1, "1", [b1])
  expect office.send_update(a1, "2")
  expect Int(office.status(unwrap(edit office, a2, "yours")).id) == 3
  expect read_all(edit office, a2) == ["2"]
}

test "an update doesn't close the endpoint that it's sent to, though only the stale one holds it" {
  var Setup { office, a1, a2, .. } = Setup()
  office.send_update(a1, "yourself", [a2])
  office.release(a2)
  expect not office.send_update(a1, "2")
  expect office.receive(a1) == :empty
  expect sorted_numbers(office.collect().closed) == [1]
  expect office.receive(a1) == :partner_closed
}

test "an update can be replaced once its endpoint has a handle again" {
  var Setup { office, a1, a2, b2, .. } = Setup()
  office.send(a2, "spare", [b2])
  office.send_update(a1, "1", [b2])
  office.release(b2)
  b3 = unwrap(edit office, a1, "spare")
  expect office.send_update(a1, "3")
  expect Int(office.status(b3).id) == 3
  expect office.status(b3) is Status { holders: 1, in_transit: 0, .. }
  expect read_all(edit office, a2) == ["3"]
}

test "an update that was passed over stays, even once its endpoint has a handle again" {
  var Setup { office, a1, a2, b2, .. } = Setup()
  office.send(a2, "spare", [b2])
  office.send_update(a1, "1", [b2])
  office.release(b2)
  expect not office.send_update(a1, "2")
  b3 = unwrap(edit office, a1, "spare")
  expect office.send_update(a1, "3")
  expect Int(office.status(b3).id) == 3
  expect office.status(b3) is Status { holders: 2, in_transit: 1, .. }
  expect Int(office.status(unwrap(edit office, a2, "1")).id) == 3
  expect read_all(edit office, a2) == ["3"]
}
