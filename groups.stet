// Sorts small numbers, such as slots, into numbered groups. A member is in one group or none, and
// joins or leaves in constant time.
//
// Each group is a doubly linked list, so it has no memory of its own to keep once it has shrunk.

type Link { group: Size, previous: Size?, next: Size? }

internal type Groups { firsts: List<Size?>, links: List<Link?> }

internal fn Groups.new() -> Groups { Groups { firsts: [], links: [] } }

// How many groups and members there's room for, together.
internal fn Groups.capacity(self) -> Int { @firsts.size + @links.size }

internal fn Groups.group_of(self, member: Size) -> Size? {
  link = try @links.get(member)
  link?.group
}

// The member that joined last.
internal fn Groups.first(self, group: Size) -> Size? { try @firsts.get(group) }

// The one that joined the same group before it.
internal fn Groups.next(self, member: Size) -> Size? { @link(member).next }

internal fn Groups.members(self, group: Size) -> List<Size> {
  var members = List<Size>(), rest = @first(group)
  while rest is some(member) {
    members.push(member)
    rest = @next(member)
  }

  members
}

// After this, that member can join that group without anything having to grow.
internal fn Groups.make_room(edit self, member: Size, group: Size) {
  @firsts.grow_to(group + 1, none)
  @links.grow_to(member + 1, none)
}

internal fn Groups.add(edit self, member: Size, group: Size) {
  proved require @group_of(member) is none

  @make_room(member, group)
  next = replace(edit @firsts[group], member)
  if next is some(after) { @link(after).previous = member }
  @links[member] = Link { group, previous: none, next }
}

internal fn Groups.remove(edit self, member: Size) {
  proved require @group_of(member) is not none

  Link { group, previous, next } = @links[member].take() else never
  if previous is some(before) { @link(before).next = next } else { @firsts[group] = next }
  if next is some(after) { @link(after).previous = previous }
}

fn Groups.link(self, member: Size) -> edit Link {
  edit link = @links[member] else never
  link
}
