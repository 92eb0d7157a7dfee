// Programs, and the handles that they own.

import lostmail { ForeignHandle, ForeignProgram, Handle, PostOffice, Program, ReleasedHandle }

// An office with three programs, and two channels whose endpoints have the ids 0 to 3.
data Desktop {
  office: PostOffice<Text>,
  p: Program,
  q: Program,
  r: Program,
  a1: Handle,
  a2: Handle,
  b1: Handle,
  b2: Handle,
}

fn Desktop.new(number: Int = 0) -> Desktop {
  var office = PostOffice<Text>.new(number)
  p = office.start_program()
  q = office.start_program()
  r = office.start_program()
  (a1, a2) = office.open_channel()
  (b1, b2) = office.open_channel()
  Desktop { office, p, q, r, a1, a2, b1, b2 }
}

// Receives a message that has exactly one endpoint in it.
fn unwrap(edit office: PostOffice<Text>, handle: Handle) -> Handle {
  :message(_, [enclosed]) =
    office.receive(handle) else panic("expected a message with one endpoint")
  enclosed
}

expect "{ForeignProgram {}}" == "the program belongs to another office"

test "programs can be compared, and used as keys" {
  Desktop { p, q, r, .. } = Desktop()
  names = Map.of_pairs([(p, "p"), (q, "q"), (r, "r"), (Desktop(1).p, "foreign")])
  expect p != q and names.size == 4 and names[q] == "q"
}

test "a duplicated or received handle gets the owner of the one that the call was made with" {
  var Desktop { office, p, q, a1, a2, b1, b2, .. } = Desktop()
  expect office.owner(a1) is none
  for handle in [a1, b1] { office.give(handle, p) }
  office.give(a2, q)
  a3 = office.duplicate(a1)
  expect office.owner(a3) == p

  office.send(a1, "take", [b1])
  b3 = unwrap(edit office, a2)
  expect office.owner(b3) == q and office.owner(b1) == p
  for _ in 0..2 { office.give(a3, q) }
  expect office.owner(a3) == q and office.owner(a1) == p
  expect office.owner(office.duplicate(b2)) is none
}

test "a handle doesn't get the owner of the one whose memory it reuses" {
  var Desktop { office, p, a1, a2, .. } = Desktop()
  for handle in [a1, a2] {
    office.give(handle, p)
    office.release(handle)
  }

  (c1, c2) = office.open_channel()
  expect office.owner(c1) is none and office.owner(c2) is none
}

test "a call is refused for a foreign handle, then a foreign program, then a released handle" {
  var Desktop { office, p, a1, b1, .. } = Desktop(1)
  var other = PostOffice<Text>.new(2)
  x = other.start_program()
  (x1, _) = other.open_channel()
  expect x != p

  office.give(a1, p)
  office.release(b1)
  expect office.give(x1, x) fails ForeignHandle {}
  expect office.give(b1, x) fails ForeignProgram {}
  expect office.give(b1, p) fails ReleasedHandle {}
  expect office.owner(x1) fails ForeignHandle {}
  expect office.owner(b1) fails ReleasedHandle {}
  expect office.owner(a1) == p and office.open_count == 3
}
