// Finds and closes the endpoints that only one another's unread queues hold.
//
// An endpoint is a *candidate* if all of its holders are copies in transit. Every other open
// endpoint has a handle, so it survives, and so does everything in its queue.
//
// Sending only adds holders, and receiving only turns copies into handles, so nothing is stranded
// until a candidate loses a holder. That candidate then becomes a *suspect*. Every stranded
// endpoint is a suspect, or can be reached from one through the queues of candidates, so a
// collection starts from the suspects and never looks at the rest of the office.

part of lostmail

pub data Collection {
  // The endpoints that were stranded, in no particular order.
  closed: List<EndpointId>,

  // How many endpoints had their queues searched. Each of them was in transit and had no handle.
  examined: Size,
}

// `copies_inside` counts its copies in the queues of suspects, and is 0 between collections.
type Suspect { slot: Size, copies_inside: Size = 0 }

fn Network.collect(edit self) -> Collection {
  @gather_suspects()
  examined = @suspects.size
  @acquit_obtainable()
  Collection { closed: @close_suspects(), examined }
}

fn Endpoint.is_candidate(self) -> Bool { @in_transit > 0 and @holders == @in_transit }

// Starts to read the copies in an endpoint's queue.
fn Network.search(self, slot: Size) -> Cursor {
  @enclosures.cursor(@endpoints[slot].enclosures, slot)
}

// Adds every candidate that a suspect's queue leads to, and counts the copies in those queues.
fn Network.gather_suspects(edit self) {
  var searched = 0
  while searched < @suspects.size {
    var rest = @search(@suspects[searched].slot)
    while @enclosures.next(edit rest) is some(enclosed) {
      if @endpoints[enclosed].is_candidate() {
        position = @suspect(enclosed)
        @suspects[position].copies_inside += 1
      }
    }

    searched += 1
  }
}

// Leaves only the stranded suspects. Every stranded endpoint has been gathered, so a copy that
// wasn't counted is in a survivor's queue. A program can obtain that copy, and then all that's in
// its queue, and so on.
fn Network.acquit_obtainable(edit self) {
  for suspect in @suspects {
    if suspect.copies_inside < @endpoints[suspect.slot].in_transit { @worklist.push(suspect.slot) }
  }

  while @worklist.pop() is some(obtainable) {
    if not @acquit(obtainable) { continue }
    var rest = @search(obtainable)
    while @enclosures.next(edit rest) is some(enclosed) { @worklist.push(enclosed) }
  }
}

fn Network.close_suspects(edit self) -> List<EndpointId> {
  var closed = List<EndpointId>()
  while @suspects.pop() is some(Suspect { slot, .. }) {
    @endpoints[slot].suspect_position = none

    // This strands nothing more, since no survivor depends on a copy in a stranded queue.
    while @take_enclosure(slot) is some(enclosed) { @endpoints[enclosed].holders -= 1 }
    closed.push(@endpoints[slot].id)
    @close(slot)
  }

  closed
}

// Makes a candidate a suspect unless it's one already, and returns its position among them.
fn Network.suspect(edit self, slot: Size) -> ignorable Size {
  proved require slot < @endpoints.size and @endpoints[slot].is_candidate()
  claim @endpoints == (old @endpoints).with_item_at(slot, Endpoint {
    ..old @endpoints[slot],
    suspect_position: result,
  })

  claim if (old self).is_suspect(slot) {
    identical(self, old self)
  } else {
    @suspects == old @suspects + [Suspect { slot }]
  }

  if @endpoints[slot].suspect_position is some(position) { return position }
  @endpoints[slot].suspect_position = @suspects.size
  @suspects.push(Suspect { slot })
  @suspects.size - 1
}

// Takes an endpoint off the list of suspects, and returns whether it was on it.
fn Network.acquit(edit self, slot: Size) -> ignorable Bool {
  proved require slot < @endpoints.size
  claim result == (old self).is_suspect(slot) and @suspects.size == old @suspects.size - Int(result)
  claim @keeps_states(old self) and @keeps_counts(old self)
  claim every each in 0..@endpoints.size {
    @is_suspect(each) == ((old self).is_suspect(each) and each != slot)
  }

  claim if (old self).has_no_tallies() { @has_no_tallies() }

  position = @endpoints[slot].suspect_position.take() else return false
  _ = @suspects.swap_remove(position)
  if @suspects.get(position) is some(moved) { @endpoints[moved.slot].suspect_position = position }
  true
}
