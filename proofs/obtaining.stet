// Lemmas that get from the counts and routes of a Network to what a program could obtain.

part of lostmail

// If what stays open keeps its queue, then all that a remaining handle led to stays open.
proof fn survives_within<Body: Owned>(
  before: PostOffice<Body>,
  after: PostOffice<Body>,
  handle: Handle,
  slot: Size,
  steps: Int,
) {
  require after.network.keeps_copies(before.network),
    after.endpoint_of(handle) == before.endpoint_of(handle)
  require before.leads_within(handle, slot, steps)
  decreases steps
  claim after.is_open(slot)

  if before.endpoint_of(handle) != slot {
    prove every from: Size {
      if steps > 0
          and before.encloses(from, slot)
          and before.leads_within(handle, from, steps - 1) {
        after.is_open(slot)
      }
    } by {
      survives_within(before, after, handle, from, steps - 1)
      encloses_its_copies(before, from, slot)
      has_copies(after.network.enclosures.items, slot)
    }
  }
}

proof fn survives<Body: Owned>(
  before: PostOffice<Body>,
  after: PostOffice<Body>,
  handle: Handle,
  slot: Size,
) {
  require after.network.keeps_copies(before.network),
    after.endpoint_of(handle) == before.endpoint_of(handle)
  claim if before.leads_to(handle, slot) { after.is_open(slot) }

  prove every steps: Steps {
    if before.leads_within(handle, slot, steps.count) { after.is_open(slot) }
  } by {
    survives_within(before, after, handle, slot, steps.count)
  }
}

// With no suspects left, each open endpoint's routes lead back to a handle.
proof fn is_reached<Body: Owned>(
  before: PostOffice<Body>,
  after: PostOffice<Body>,
  slot: Size,
  steps: Int,
) {
  require after.network.keeps_copies(before.network), identical(after.handles, before.handles)
  require after.network.suspects.is_empty(),
    after.is_open(slot),
    steps >= after.network.ranking.ranks[slot]
  decreases steps
  claim any handle: Handle { before.leads_within(handle, slot, steps) }

  handles.counts_its_handles(after.handles, slot)
  ranks = after.network.ranking.ranks
  if after.network.handle_count(slot) == 0 {
    prove every from in 0..ranks.size {
      if ranks[from] < ranks[slot] and after.network.enclosures.items[from].has(slot) {
        any handle: Handle { before.leads_within(handle, slot, steps) }
      }
    } by {
      is_reached(before, after, from, steps - 1)
      encloses_its_copies(before, from, slot)
    }
  }
}

proof fn was_obtainable<Body: Owned>(
  before: PostOffice<Body>,
  after: PostOffice<Body>,
  slot: Size,
) {
  require after.network.keeps_copies(before.network), identical(after.handles, before.handles)
  require after.network.suspects.is_empty(), after.is_open(slot)
  claim before.is_obtainable(slot)

  steps = Steps { count: after.network.ranking.ranks[slot] }
  is_reached(before, after, slot, steps.count)
}

// The handles are the same, and any copy that has gone was of an endpoint that has one.
spec fn PostOffice.drops_only_spare_copies(self, before: PostOffice<Body>) -> Bool {
  identical(@handles, before.handles)
    and @network.endpoints.size == before.network.endpoints.size
    and every from, queue in before.network.enclosures.items {
      every slot in queue {
        @network.enclosures.items[from].has(slot) or @network.handle_count(slot) > 0
      }
    }
}

// A route that went by a dropped copy can start from that endpoint's handle instead.
proof fn stays_within<Body: Owned>(
  before: PostOffice<Body>,
  after: PostOffice<Body>,
  handle: Handle,
  slot: Size,
  steps: Int,
) {
  require after.drops_only_spare_copies(before), before.leads_within(handle, slot, steps)
  decreases steps
  claim any other: Handle { after.leads_within(other, slot, steps) }

  handles.counts_its_handles(after.handles, slot)
  if after.network.handle_count(slot) == 0 {
    prove every from: Size {
      if steps > 0
          and before.encloses(from, slot)
          and before.leads_within(handle, from, steps - 1) {
        any other: Handle { after.leads_within(other, slot, steps) }
      }
    } by {
      stays_within(before, after, handle, from, steps - 1)
      encloses_its_copies(before, from, slot)
      encloses_its_copies(after, from, slot)
    }
  }
}

proof fn stays_obtainable<Body: Owned>(
  before: PostOffice<Body>,
  after: PostOffice<Body>,
  slot: Size,
) {
  require after.drops_only_spare_copies(before)
  claim if before.is_obtainable(slot) { after.is_obtainable(slot) }

  prove every handle: Handle {
    every steps: Steps {
      if before.leads_within(handle, slot, steps.count) { after.is_obtainable(slot) }
    }
  } by {
    stays_within(before, after, handle, slot, steps.count)
  }
}
