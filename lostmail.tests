// These reach inside the office, to see that it reuses its memory. What a caller can see is tested
// in tests/, which has a file for each feature.

import ./tests/helpers { hand_over, unwrap }

test "a new channel takes the room of one whose ends were released" {
  var office = PostOffice<Text>.new()
  (left, right) = office.open_channel()
  office.send(left, "unread")
  office.release(left)
  office.release(right)
  _ = office.open_channel()
  expect office.network.endpoints.size == 2
}

test "a channel's room is freed once when both of its ends are collected together" {
  var office = PostOffice<Text>.new()
  (left, right) = office.open_channel()
  office.send(left, "me", [left])
  hand_over(edit office, right, "me", right)
  office.release(left)
  office.collect()
  expect office.network.vacant_pairs == [0]
}

test "a run of updates takes the room of one" {
  var office = PostOffice<Int>.new()
  (sender, inbox) = office.open_channel()
  for number in 0..20 { office.send_update(sender, number, [sender, inbox]) }
  expect office.network.letters.capacity() == 1 and office.network.enclosures.capacity() == 2
}

test "memory is reused, whether a message is read, dropped by a release or collected" {
  var office = PostOffice<Text>.new()
  for _ in 0..20 {
    (sender, inbox) = office.open_channel()
    (peer, lost) = office.open_channel()
    office.send(sender, "read", [peer])
    office.release(unwrap(edit office, inbox, "read"))
    office.send(sender, "dropped", [peer, lost])
    hand_over(edit office, peer, "collected", lost)
    for handle in [inbox, sender, peer] { office.release(handle) }
    expect office.collect().closed.size == 1

    // Each is the most that one round needs at a time.
    expect office.network.endpoints.size == 4 and office.handles.capacity() == 5
    expect office.network.letters.capacity() == 2 and office.network.enclosures.capacity() == 3
  }
}

// How many groups and members there's room for, in all.
fn Owners.capacity(self) -> Int {
  [@owned, @watching, @ready, @awake].sum(groups => groups.firsts.size + groups.links.size)
}

test "an exited program's memory is reused" {
  var office = PostOffice<Text>.new(), room = List<Int>()
  for _ in 0..20 {
    pair = [office.start_program(), office.start_program()]
    (left, right) = office.open_channel()
    office.give(left, pair[0])
    office.give(right, pair[1])
    office.send(left, "unread", [office.duplicate(left)])
    for program in pair { office.exit(program) }
    expect office.roster.capacity() == 2
    room.push(office.owners.capacity())
  }

  expect room.all(each => each == room[0])
}

test "a caller who starts no program needs no room for owners" {
  var office = PostOffice<Text>.new()
  (left, right) = office.open_channel()
  hand_over(edit office, left, "a copy", office.duplicate(left))
  for handle in [unwrap(edit office, right, "a copy"), left, right] { office.release(handle) }
  expect office.owners.capacity() == 0
}
