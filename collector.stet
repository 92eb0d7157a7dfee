// Finds the endpoints that only one another's unread queues hold. closing.stet closes them.
//
// An endpoint is a *candidate* if all of its holders are copies in transit. Every other open
// endpoint has a handle, so it survives, and so does everything in its queue.
//
// Sending only adds holders, and receiving only turns copies into handles, so nothing is stranded
// until a candidate loses a holder. That candidate then becomes a *suspect*. Every stranded
// endpoint is a suspect, or can be reached from one through the queues of candidates, so a
// collection starts from the suspects and never looks at the rest of the office.

part of lostmail

// `copies_inside` counts its copies in the queues of suspects, and is 0 between collections.
type Suspect { slot: Size, copies_inside: Size = 0 }

// Leaves exactly the stranded endpoints as suspects, and returns how many endpoints it examined.
fn Network.find_stranded(edit self) -> Size {
  proved require @is_settled()
  claim @keeps_states(old self) and @keeps_counts(old self) and @suspects_are_stranded()
  claim result <= (old self).candidates().size

  @gather_suspects()
  proof suspects_are_few(self, old self)
  examined = @suspects.size
  @acquit_obtainable()
  examined
}

fn Endpoint.is_candidate(self) -> Bool { @in_transit > 0 and @holders == @in_transit }

// Starts to read the copies in an endpoint's queue. Only a candidate's is ever searched.
fn Network.search(self, slot: Size) -> Cursor {
  proved require slot < @endpoints.size and @endpoints[slot].is_candidate()
  claim @enclosures.has_cursor(result) and result.number == slot and result.passed == 0

  @enclosures.cursor(@endpoints[slot].enclosures, slot)
}

// Adds every candidate that a suspect's queue leads to, and counts the copies in those queues.
fn Network.gather_suspects(edit self) {
  proved require @is_tracked()
  claim @keeps_states(old self) and @keeps_counts(old self) and @suspects_are_candidates()
  claim @has_cleared_routes() and @has_tallied()

  spec var unsearched = @enclosures.items
  var searched = 0
  while searched < @suspects.size {
    invariant 0 <= searched <= @suspects.size
    invariant @keeps_states(old self) and @keeps_counts(old self) and @suspects_are_candidates()
    invariant every slot in 0..@endpoints.size {
      if (old self).is_suspect(slot) { @is_suspect(slot) }
    }

    invariant unsearched.size == @endpoints.size and @tallies_leave(unsearched)
    invariant every slot, endpoint in @endpoints {
      if endpoint.suspect_position is some(position) and position < searched {
        unsearched[slot].size == 0 and @has_gathered(@enclosures.items[slot])
      } else {
        unsearched[slot] == @enclosures.items[slot]
      }
    }

    decreases @endpoints.size - searched

    proof suspects_fit(self)
    slot = @suspects[searched].slot
    @gather_from(slot, proof_only(unsearched))
    spec unsearched = unsearched.with_item_at(slot, [])
    searched += 1
  }

  prove every slot, endpoint in @endpoints {
    if @is_suspect(slot) {
      (@tally(slot) < endpoint.in_transit) == @has_outside_copy(slot)
    }
  } by {
    has_copies(unsearched, slot)
  }
}

// Does that for one suspect's queue.
fn Network.gather_from(edit self, slot: Size, _unsearched: ProofOnly<List<List<Size>>>) {
  proved require @is_suspect(slot) and @suspects_are_candidates()
  proved require _unsearched.size == @endpoints.size and @tallies_leave(_unsearched)
  proved require _unsearched[slot] == @enclosures.items[slot]
  claim @keeps_states(old self) and @keeps_counts(old self) and @suspects_are_candidates()
  claim @only_adds_suspects(old self) and @has_gathered(@enclosures.items[slot])
  claim @tallies_leave(_unsearched.with_item_at(slot, []))

  var rest = @search(slot)
  while @enclosures.next(edit rest) is some(enclosed) {
    spec queue = @enclosures.items[slot]

    invariant @enclosures.has_cursor(rest)
      and rest.number == slot
      and 0 <= rest.passed <= queue.size
    invariant @keeps_states(old self) and @keeps_counts(old self) and @suspects_are_candidates()
    invariant @only_adds_suspects(old self) and @has_gathered(queue[..rest.passed])
    invariant @tallies_leave(_unsearched.with_item_at(slot, queue[rest.passed..]))
    decreases queue.size - rest.passed

    if @endpoints[enclosed].is_candidate() { @count_copy(enclosed) }
  }
}

// Counts one copy of a candidate, and makes it a suspect. Written inside the loop above, this is
// only sometimes proved not to panic.
fn Network.count_copy(edit self, slot: Size) {
  proved require slot < @endpoints.size and @endpoints[slot].is_candidate()
  proved require @tally(slot) < @endpoints[slot].in_transit

  position = @suspect(slot)
  @suspects[position].copies_inside += 1
}

// Leaves only the stranded suspects. Every stranded endpoint has been gathered, so a copy that
// wasn't counted is in a survivor's queue. A program can obtain that copy, and then all that's in
// its queue, and so on.
fn Network.acquit_obtainable(edit self) {
  proved require @worklist.is_empty()
    and @suspects_are_candidates()
    and @has_cleared_routes()
    and @has_tallied()
  claim @keeps_states(old self) and @keeps_counts(old self) and @suspects_are_candidates()
  claim @worklist.is_empty() and @has_cleared_routes() and @lists_outside_copies()

  for position, suspect in @suspects {
    invariant every slot in @worklist { slot < @endpoints.size and @has_outside_copy(slot) }
    invariant every earlier in 0..position {
      if @has_outside_copy(@suspects[earlier].slot) { @worklist.has(@suspects[earlier].slot) }
    }

    if suspect.copies_inside < @endpoints[suspect.slot].in_transit { @worklist.push(suspect.slot) }
  }

  while @worklist.pop() is some(obtainable) {
    invariant @keeps_states(old self) and @keeps_counts(old self) and @suspects_are_candidates()
    invariant @has_cleared_routes() and @lists_outside_copies()
    decreases (@suspects.size, @worklist.size)

    if not @acquit(obtainable) { continue }
    @ranking = proof_only(@ranking.raised(obtainable))
    spec listed = @worklist
    var rest = @search(obtainable)
    while @enclosures.next(edit rest) is some(enclosed) {
      spec queue = @enclosures.items[obtainable]

      invariant @enclosures.has_cursor(rest)
        and rest.number == obtainable
        and 0 <= rest.passed <= queue.size
      invariant @worklist == listed + queue[..rest.passed]
      decreases queue.size - rest.passed

      @worklist.push(enclosed)
    }
  }
}

// Makes a candidate a suspect unless it's one already, and returns its position among them.
fn Network.suspect(edit self, slot: Size) -> ignorable Size {
  proved require slot < @endpoints.size and @endpoints[slot].is_candidate()
  claim @endpoints == (old @endpoints).with_item_at(slot, Endpoint {
    ..old @endpoints[slot],
    suspect_position: result,
  })

  claim if (old self).is_suspect(slot) {
    identical(self, old self)
  } else {
    @suspects == old @suspects + [Suspect { slot }]
  }

  if @endpoints[slot].suspect_position is some(position) { return position }
  @endpoints[slot].suspect_position = @suspects.size
  @suspects.push(Suspect { slot })
  @suspects.size - 1
}

// Takes an endpoint off the list of suspects, and returns whether it was on it.
fn Network.acquit(edit self, slot: Size) -> ignorable Bool {
  proved require slot < @endpoints.size
  claim result == (old self).is_suspect(slot) and @suspects.size == old @suspects.size - Int(result)
  claim @keeps_states(old self) and @keeps_counts(old self)
  claim every each in 0..@endpoints.size {
    @is_suspect(each) == ((old self).is_suspect(each) and each != slot)
  }

  claim if (old self).has_no_tallies() { @has_no_tallies() }

  position = @endpoints[slot].suspect_position.take() else return false
  _ = @suspects.swap_remove(position)
  if @suspects.get(position) is some(moved) { @endpoints[moved.slot].suspect_position = position }
  true
}
