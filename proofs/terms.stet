// The terms that Network's claims are written in. None of this is compiled.

part of lostmail

spec fn partner(slot: Int) -> Int {
  if slot % 2 == 0 { slot + 1 } else { slot - 1 }
}

spec fn copies(queues: [List<Size>], slot: Int) -> Int {
  queues.sum(queue => queue.count(enclosed => enclosed == slot))
}

spec fn Network.is_open(self, slot: Int) -> Bool {
  0 <= slot < @endpoints.size and @endpoints[slot].state is not :closed
}

spec fn Network.handle_count(self, slot: Int) -> Int {
  if 0 <= slot < @endpoints.size {
    @endpoints[slot].holders - @endpoints[slot].in_transit
  } else {
    0
  }
}

spec fn Network.is_suspect(self, slot: Int) -> Bool {
  0 <= slot < @endpoints.size and @endpoints[slot].suspect_position is not none
}

spec fn without_first<T: Exact>(queues: [List<T>], slot: Int) -> [List<T>] {
  require 0 <= slot < queues.size

  if queues[slot].size == 0 { queues } else { queues.with_item_at(slot, queues[slot][1..]) }
}

spec fn Network.keeps_states(self, before: Network<Body>) -> Bool {
  @endpoints.size == before.endpoints.size and every slot in 0..@endpoints.size {
    @endpoints[slot].id == before.endpoints[slot].id
      and @endpoints[slot].state == before.endpoints[slot].state
  }
}

spec fn Network.keeps_suspects(self, before: Network<Body>) -> Bool {
  @endpoints.size == before.endpoints.size and every slot in 0..@endpoints.size {
    @endpoints[slot].suspect_position == before.endpoints[slot].suspect_position
  }
}

spec fn Network.keeps_counts(self, before: Network<Body>) -> Bool {
  @adds(before, 0, holders: 0, in_transit: 0)
}

// Only the counts of the endpoint `to` have changed, and by these amounts.
spec fn Network.adds(self, before: Network<Body>, to: Int, holders: Int, in_transit: Int) -> Bool {
  @endpoints.size == before.endpoints.size and every slot, now in @endpoints {
    was = before.endpoints[slot]
    now.holders == was.holders + (if slot == to { holders } else { 0 })
      and now.in_transit == was.in_transit + (if slot == to { in_transit } else { 0 })
  }
}

// Nothing opens, and what stays open keeps its letters and any notice that it hasn't read.
spec fn Network.only_closes(self, before: Network<Body>) -> Bool {
  @endpoints.size == before.endpoints.size and every slot in 0..@endpoints.size {
    @endpoints[slot].id == before.endpoints[slot].id
      and if @is_open(slot) {
        before.is_open(slot)
          and identical(@letters.items.get(slot), before.letters.items.get(slot))
          and (@endpoints[slot].state is :notice_read)
            == (before.endpoints[slot].state is :notice_read)
      }
  }
}

spec fn Network.has_no_tallies(self) -> Bool {
  every suspect in @suspects { suspect.copies_inside == 0 }
}
