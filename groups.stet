// Sorts small numbers, such as slots, into numbered groups. A member is in one group or none, and
// joins or leaves in constant time.
//
// Each group is a doubly linked list, so it has no memory of its own to keep once it has shrunk.

part of lostmail

// Ranks fall along each list. Only proofs use them, to show that a walk meets every member once.
spec data Rank { value: Int }

type Link { group: Size, previous: Size?, next: Size?, rank: ProofOnly<Rank> }

type Groups { firsts: List<Size?>, links: List<Link?> }
  // The links stay inside their group, and agree in both directions.
  claim every group, first in @firsts {
    if first is some(member) {
      is_linked(@links, member)
        and link_of(@links, member).group == group
        and link_of(@links, member).previous is none
    }
  }

  claim every member, entry in @links {
    if entry is some(link) {
      link.group < @firsts.size
        and link.rank.value >= 0
        and (if link.next is some(after) {
          is_linked(@links, after)
            and link_of(@links, after).group == link.group
            and link_of(@links, after).previous == member
            and rank_of(@links, after) < link.rank.value
        })
        and if link.previous is some(before) {
          is_linked(@links, before) and link_of(@links, before).next == member
        } else {
          @firsts[link.group] == member
        }
    }
  }

  // A walk starts with every member ahead of it, and each step passes just one.
  claim every member, entry in @links {
    if entry is some(link) {
      link.group < @firsts.size and lies_ahead(@links, member, @firsts[link.group])
    }
  }

  claim every member, entry in @links {
    every other, other_entry in @links {
      if entry is some(link)
          and other_entry is some(other_link)
          and other_link.group == link.group
          and other != member
          and other_link.rank.value <= link.rank.value {
        lies_ahead(@links, other, link.next)
      }
    }
  }

fn Groups.new() -> Groups {
  claim every member: Size { result.group_of(member) is none }

  Groups { firsts: [], links: [] }
}

fn Groups.group_of(self, member: Size) -> Size? {
  link = try @links.get(member)
  link?.group
}

// The member that joined last.
fn Groups.first(self, group: Size) -> Size? {
  claim if result is some(member) { @group_of(member) == group }
  claim every member: Size {
    if @group_of(member) == group { @is_ahead(member, result) }
  }

  try @firsts.get(group)
}

// The one that joined the same group before it.
fn Groups.next(self, member: Size) -> Size? {
  proved require @group_of(member) is not none
  claim if result is some(after) { @group_of(after) == @group_of(member) }
  claim 0 <= @distance(result) < @distance(member)
  claim every other: Size {
    if @group_of(other) == @group_of(member) {
      @is_ahead(other, result) == (@is_ahead(other, member) and other != member)
    }
  }

  link_at(@links, member).next
}

fn Groups.members(self, group: Size) -> List<Size> {
  claim result.all_distinct(member => member)
  claim every member: Size { result.has(member) == (@group_of(member) == group) }

  var members = List<Size>(), rest = @first(group)
  while rest is some(member) {
    invariant if rest is some(at) { @group_of(at) == group }
    invariant every each: Size {
      members.has(each) == (@group_of(each) == group and not @is_ahead(each, rest))
    }

    decreases @distance(rest)

    members.push(member)
    rest = @next(member)
  }

  members
}

// After this, that member can join that group without anything having to grow.
fn Groups.make_room(edit self, member: Size, group: Size) {
  claim every each: Size { @group_of(each) == (old self).group_of(each) }

  @firsts.grow_to(group + 1, none)
  @links.grow_to(member + 1, none)
}

fn Groups.add(edit self, member: Size, group: Size) {
  proved require @group_of(member) is none
  claim @group_of(member) == group and @keeps_all_but(old self, member)

  @make_room(member, group)
  spec rank = Rank { value: @distance(@firsts[group]) }
  next = replace(edit @firsts[group], member)
  if next is some(after) { link_at(edit @links, after).previous = member }
  @links[member] = Link { group, previous: none, next, rank: proof_only(rank) }
}

fn Groups.remove(edit self, member: Size) {
  proved require @group_of(member) is not none
  claim @group_of(member) is none and @keeps_all_but(old self, member)

  Link { group, previous, next, .. } = @links[member].take() else never
  if previous is some(before) {
    link_at(edit @links, before).next = next
  } else {
    @firsts[group] = next
  }

  if next is some(after) { link_at(edit @links, after).previous = previous }
}

fn link_at(links: [Link?], member: Size) -> edit Link {
  edit link = links[member] else never
  link
}

spec fn Groups.keeps_all_but(self, before: Groups, moved: Size) -> Bool {
  every member: Size {
    member == moved or @group_of(member) == before.group_of(member)
  }
}

// Whether a walk that has come to `at` has yet to pass a member of the same group.
spec fn Groups.is_ahead(self, member: Size, at: Size?) -> Bool { lies_ahead(@links, member, at) }

// A walk that has come to `at` has no more than this many steps left.
spec fn Groups.distance(self, at: Size?) -> Int {
  if at is some(member) { rank_of(@links, member) + 1 } else { 0 }
}

spec fn lies_ahead(links: [Link?], member: Int, at: Size?) -> Bool {
  at is some(front) and rank_of(links, member) <= rank_of(links, front)
}

spec fn is_linked(links: [Link?], member: Int) -> Bool {
  0 <= member < links.size and links[member] is not none
}

spec fn link_of(links: [Link?], member: Int) -> Link {
  require is_linked(links, member)

  links[member] else never
}

spec fn rank_of(links: [Link?], member: Int) -> Int {
  if is_linked(links, member) { link_of(links, member).rank.value } else { 0 }
}
