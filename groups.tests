test "a member can leave from the front, the middle or the back" {
  var groups = Groups()
  for member in 0..3 { groups.add(member, 7) }
  leaver = each(0..3)
  groups.remove(leaver)
  expect groups.group_of(leaver) is none
  expect groups.members(7) == [2, 1, 0].filter(member => member != leaver)
}

test "asking about a member or a group takes no room" {
  groups = Groups()
  expect groups.group_of(1000) is none and groups.members(1000).is_empty()
  expect groups.firsts.is_empty() and groups.links.is_empty()
}

// There are few of each, so that the moves often meet.
type Member = Size where it < 8
type Group = Size where it < 3

test "it behaves like a list of who joined what" (moves: List<(Member, Group?)>) {
  var groups = Groups(), model = List<(Size, Size)>()
  for (member, to) in moves {
    if groups.group_of(member) is not none { groups.remove(member) }
    model.retain(entry => entry.0 != member)
    if to is some(group) {
      groups.add(member, group)
      model.insert(0, (member, group))
    }

    for each in 0..8 {
      expect groups.group_of(each) == model.first_where(entry => entry.0 == each)?.1
      expect groups.members(each) == model.filter(entry => entry.1 == each).map(entry => entry.0)
    }
  }
}
