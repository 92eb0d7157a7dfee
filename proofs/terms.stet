// The terms that Network's claims are written in. None of this is compiled.

part of lostmail

const no_slot = -1

// How many copies of an endpoint there are in all the queues.
spec fn copies(queues: [List<Size>], slot: Int) -> Int {
  queues.sum(queue => queue.count(enclosed => enclosed == slot))
}

spec fn without_first<T: Exact>(queues: [List<T>], slot: Int) -> [List<T>] {
  require 0 <= slot < queues.size

  if queues[slot].size == 0 { queues } else { queues.with_item_at(slot, queues[slot][1..]) }
}

spec fn Network.is_open(self, slot: Int) -> Bool {
  0 <= slot < @endpoints.size and @endpoints[slot].state is not :closed
}

spec fn Network.mail(self, slot: Int) -> [Message<Body>] {
  require 0 <= slot < @endpoints.size

  messages(@letters.items[slot], @enclosures.items[slot])
}

spec fn Network.ends_in_replaceable_update(self, slot: Int) -> Bool {
  0 <= slot < @endpoints.size
    and @mail(slot).last() is some(stale)
    and stale.is_update
    and every enclosed in stale.enclosed { @handle_count(enclosed) > 0 }
}

spec fn Network.open_total(self) -> Int {
  @endpoints.count(endpoint => endpoint.state is not :closed)
}

spec fn Network.handle_count(self, slot: Int) -> Int {
  if 0 <= slot < @endpoints.size {
    @endpoints[slot].holders - @endpoints[slot].in_transit
  } else {
    0
  }
}

spec fn Network.is_suspect(self, slot: Int) -> Bool {
  0 <= slot < @endpoints.size and @endpoints[slot].suspect_position is not none
}

// What's true between calls.

spec fn Network.is_settled(self) -> Bool {
  @worklist.is_empty()
    and @is_tracked()
    and every slot, endpoint in @endpoints { @is_open(slot) == (endpoint.holders > 0) }
}

// Each endpoint has a rank, and `next` is above them all.
spec data Ranking { ranks: List<Int> = [], next: Int = 1 }

// A copy of the endpoint is in the queue of one with a lower rank.
spec fn has_route(queues: [List<Size>], ranks: [Int], slot: Int) -> Bool {
  require ranks.size == queues.size, 0 <= slot < ranks.size

  any from in 0..queues.size { ranks[from] < ranks[slot] and queues[from].has(slot) }
}

// Every suspect is a candidate, and every other candidate has a route. Ranks can't fall forever, so
// the routes lead back from each candidate to an endpoint that has a handle, or else to a suspect.
// That's why a collection can start from the suspects.
spec fn Network.is_tracked(self) -> Bool { @is_tracked_but(no_slot) }

spec fn Network.is_tracked_but(self, skipped: Int) -> Bool {
  @has_no_tallies() and every slot, endpoint in @endpoints {
    slot == skipped
      or if endpoint.is_candidate() {
        @is_suspect(slot) or has_route(@enclosures.items, @ranking.ranks, slot)
      } else {
        not @is_suspect(slot)
      }
  }
}

spec fn Network.has_no_tallies(self) -> Bool {
  every suspect in @suspects { suspect.copies_inside == 0 }
}

// During a release, the worklist has each open endpoint with no holders, once.
spec fn Network.lists_unheld(self) -> Bool { @lists_unheld_but(no_slot) }

spec fn Network.lists_unheld_but(self, closing: Int) -> Bool {
  (every slot in @worklist { slot < @endpoints.size }) and every slot, endpoint in @endpoints {
    @worklist.count_of(slot) + Int(slot == closing) == Int(@is_open(slot) and endpoint.holders == 0)
      and (@is_open(slot) or endpoint.holders == 0)
  }
}

// What a step leaves alone.

spec fn Network.keeps_states(self, before: Network<Body>) -> Bool {
  @open_total() == before.open_total()
    and @endpoints.size == before.endpoints.size
    and every slot, now in @endpoints {
      now.id == before.endpoints[slot].id and now.state == before.endpoints[slot].state
    }
}

spec fn Network.keeps_suspects(self, before: Network<Body>) -> Bool {
  @endpoints.size == before.endpoints.size and every slot, now in @endpoints {
    now.suspect_position == before.endpoints[slot].suspect_position
  }
}

spec fn Network.keeps_counts(self, before: Network<Body>) -> Bool {
  @adds(before, no_slot, holders: 0, in_transit: 0)
}

// Only the counts of the endpoint `to` have changed, and by these amounts.
spec fn Network.adds(self, before: Network<Body>, to: Int, holders: Int, in_transit: Int) -> Bool {
  @endpoints.size == before.endpoints.size and every slot, now in @endpoints {
    was = before.endpoints[slot]
    now.holders == was.holders + (if slot == to { holders } else { 0 })
      and now.in_transit == was.in_transit + (if slot == to { in_transit } else { 0 })
  }
}

spec fn Network.keeps_handles(self, before: Network<Body>) -> Bool {
  @drops_handle(before, no_slot)
}

spec fn Network.drops_handle(self, before: Network<Body>, of: Int) -> Bool {
  every slot in 0..@endpoints.size {
    @handle_count(slot) == before.handle_count(slot) - Int(slot == of)
  }
}

// What stays open keeps the copies in its queue.
spec fn Network.keeps_copies(self, before: Network<Body>) -> Bool {
  @keeps_copies_but(before, no_slot)
}

spec fn Network.keeps_copies_but(self, before: Network<Body>, closing: Int) -> Bool {
  @endpoints.size == before.endpoints.size and every slot in 0..@endpoints.size {
    if @is_open(slot) and slot != closing {
      @enclosures.items[slot] == before.enclosures.items[slot]
    }
  }
}

spec fn Network.keeps_queues_but(self, before: Network<Body>, changed: Int) -> Bool {
  @endpoints.size == before.endpoints.size and every slot in 0..@endpoints.size {
    slot == changed
      or (identical(@letters.items[slot], before.letters.items[slot])
        and @enclosures.items[slot] == before.enclosures.items[slot])
  }
}

// Nothing opens. What stays open keeps its letters, and its notice is neither used up nor renewed.
spec fn Network.only_closes(self, before: Network<Body>) -> Bool {
  @endpoints.size == before.endpoints.size and every slot, now in @endpoints {
    was = before.endpoints[slot]
    now.id == was.id
      and if @is_open(slot) {
        before.is_open(slot)
          and identical(@letters.items[slot], before.letters.items[slot])
          and (now.state is :notice_read) == (was.state is :notice_read)
      }
  }
}

// Each queue has as many copies as its letters say.
spec fn Network.matches_letters(self) -> Bool {
  every slot in 0..@endpoints.size {
    enclosure_total(@letters.items[slot]) == @enclosures.items[slot].size
  }
}

spec fn enclosure_total<Body: Owned>(letters: [Letter<Body>]) -> Int {
  letters.sum(letter => letter.enclosure_count)
}

// `ids` has an entry for each endpoint that has closed since `before`, and no others.
spec fn Network.has_closed(self, before: Network<Body>, ids: [EndpointId]) -> Bool {
  ids.size == before.open_total() - @open_total()
    and (every slot, was in before.endpoints {
      if before.is_open(slot) and not @is_open(slot) { ids.has(was.id) }
    })
    and every id in ids {
      any slot, was in before.endpoints {
        was.id == id and before.is_open(slot) and not @is_open(slot)
      }
    }
}

// If ids are wanted, `closed` has those that `earlier` had, and then what has closed since
// `before`.
spec fn Network.adds_closed(
  self,
  before: Network<Body>,
  earlier: ClosedIds,
  closed: ClosedIds,
) -> Bool {
  closed.is_wanted == earlier.is_wanted
    and if closed.is_wanted {
      earlier.ids.size <= closed.ids.size
        and closed.ids[..earlier.ids.size] == earlier.ids
        and @has_closed(before, closed.ids[earlier.ids.size..])
    }
}
