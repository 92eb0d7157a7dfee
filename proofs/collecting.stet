// The terms that the collector's claims are written in, and its lemmas. An *outside* queue is one
// whose endpoint isn't a suspect.

part of lostmail

spec fn Network.suspects_are_candidates(self) -> Bool {
  every slot, endpoint in @endpoints {
    if @is_suspect(slot) { endpoint.is_candidate() }
  }
}

// The suspects keep their positions, and any new ones come after them.
spec fn Network.only_adds_suspects(self, before: Network<Body>) -> Bool {
  @suspects.size >= before.suspects.size
    and @endpoints.size == before.endpoints.size
    and every slot, now in @endpoints {
      if before.is_suspect(slot) {
        now.suspect_position == before.endpoints[slot].suspect_position
      } else {
        (now.suspect_position else before.suspects.size) >= before.suspects.size
      }
    }
}

// Every candidate in the queue is a suspect.
spec fn Network.has_gathered(self, queue: [Size]) -> Bool {
  every slot in queue {
    slot < @endpoints.size and if @endpoints[slot].is_candidate() { @is_suspect(slot) }
  }
}

// How many of an endpoint's copies have been counted.
spec fn Network.tally(self, slot: Int) -> Int {
  require 0 <= slot < @endpoints.size

  if @endpoints[slot].suspect_position is some(position) {
    @suspects[position].copies_inside
  } else {
    0
  }
}

// Every copy of a candidate has been counted, apart from those in these queues.
spec fn Network.tallies_leave(self, unsearched: [List<Size>]) -> Bool {
  every slot, endpoint in @endpoints {
    if endpoint.is_candidate() {
      @tally(slot) + copies(unsearched, slot) == endpoint.in_transit
    }
  }
}

spec fn Network.has_outside_copy(self, slot: Int) -> Bool {
  any from in 0..@endpoints.size { not @is_suspect(from) and @enclosures.items[from].has(slot) }
}

// A suspect's tally falls short exactly when it has a copy in an outside queue.
spec fn Network.has_tallied(self) -> Bool {
  every slot, endpoint in @endpoints {
    if @is_suspect(slot) {
      (@tally(slot) < endpoint.in_transit) == @has_outside_copy(slot)
    }
  }
}

// Every candidate that isn't a suspect has a route from an outside queue, so it can be obtained.
spec fn Network.has_cleared_routes(self) -> Bool {
  every slot, endpoint in @endpoints {
    if endpoint.is_candidate() and not @is_suspect(slot) {
      any from in 0..@endpoints.size {
        not @is_suspect(from)
          and @ranking.ranks[from] < @ranking.ranks[slot]
          and @enclosures.items[from].has(slot)
      }
    }
  }
}

// The worklist has every suspect with a copy in an outside queue, and all that it has have one.
spec fn Network.lists_outside_copies(self) -> Bool {
  (every slot in @worklist { slot < @endpoints.size and @has_outside_copy(slot) })
    and every slot in 0..@endpoints.size {
      if @is_suspect(slot) and @has_outside_copy(slot) { @worklist.has(slot) }
    }
}

// No suspect has a copy in an outside queue, and every other candidate can be obtained.
spec fn Network.suspects_are_stranded(self) -> Bool {
  @worklist.is_empty()
    and @suspects_are_candidates()
    and @has_cleared_routes()
    and @lists_outside_copies()
}

// Puts an endpoint above all the others, so that a copy in any other queue gives it a route.
spec fn Ranking.raised(self, slot: Int) -> Ranking {
  require 0 <= slot < @ranks.size

  Ranking { ranks: @ranks.with_item_at(slot, @next), next: @next + 1 }
}

spec fn Network.candidates(self) -> [Int] {
  claim every slot, endpoint in @endpoints {
    if endpoint.is_candidate() { result.has(slot) }
  }

  range_list(0, @endpoints.size)
    .filter(slot => @endpoints.get(slot) is some(endpoint) and endpoint.is_candidate())
}

proof fn has_copies(queues: [List<Size>], slot: Size) {
  claim copies(queues, slot) >= 0
  claim (copies(queues, slot) > 0) == any from in 0..queues.size { queues[from].has(slot) }
}

proof fn suspects_fit<Body: Owned>(network: Network<Body>) {
  claim network.suspects.size <= network.endpoints.size

  pigeonhole_in_range(network.suspects, suspect => suspect.slot, 0, network.endpoints.size)
}

proof fn suspects_are_few<Body: Owned>(gathered: Network<Body>, before: Network<Body>) {
  require gathered.suspects_are_candidates(), gathered.keeps_counts(before)
  claim gathered.suspects.size <= before.candidates().size

  pigeonhole(gathered.suspects, suspect => Int(suspect.slot), before.candidates())
}

spec fn is_settled_at<Body: Owned>(network: Network<Body>, slot: Int) -> Bool {
  require 0 <= slot < network.endpoints.size

  network.is_open(slot) == (network.endpoints[slot].holders > 0)
    and if network.endpoints[slot].is_candidate() {
      has_route(network.enclosures.items, network.ranking.ranks, slot)
    }
}

// Once the suspects that are left have closed, they have no holders, and each survivor still has a
// handle or a route.
proof fn settles<Body: Owned>(before: Network<Body>, after: Network<Body>, slot: Size) {
  require slot < before.endpoints.size, after.keeps_copies(before), after.keeps_handles(before)
  require after.ranking == before.ranking, before.suspects_are_stranded()
  require every each, endpoint in before.endpoints {
    before.is_open(each) == (endpoint.holders > 0)
  }

  require every each in 0..before.endpoints.size {
    after.is_open(each) == (before.is_open(each) and not before.is_suspect(each))
  }

  claim is_settled_at(after, slot)

  has_copies(before.enclosures.items, slot)
  has_copies(after.enclosures.items, slot)
  prove (after.endpoints[slot].in_transit > 0) == before.has_outside_copy(slot)
}
