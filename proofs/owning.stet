// The terms that tie the programs' records to the handles and the queues, and their lemmas.

part of lostmail

spec fn Network.has_delivery(self, slot: Int) -> Bool {
  @is_open(slot) and (@letters.items[slot].size > 0 or @endpoints[slot].state is :notice_waiting)
}

// An owned handle is marked as ready exactly when its endpoint has something to deliver.
spec fn Network.is_mirrored(self, owners: Owners) -> Bool {
  every handle: Size {
    if owners.endpoint_of(handle) is some(slot) { owners.is_ready(handle) == @has_delivery(slot) }
  }
}

// An owned handle is held, watches the endpoint that it holds, and belongs to a running program.
spec fn are_in_step(owners: Owners, table: handles.Table, roster: Roster) -> Bool {
  every handle: Size {
    if owners.owner_of(handle) is some(program) {
      roster.at(program) is not none and owners.endpoint_of(handle) == table.endpoint_at(handle)
    }
  }
}

// The handles to these endpoints' partners are now ready, and nothing else has changed.
spec fn has_woken(owners: Owners, before: Owners, closed: [Size]) -> Bool {
  every handle: Size {
    owners.owner_of(handle) == before.owner_of(handle)
      and owners.endpoint_of(handle) == before.endpoint_of(handle)
      and owners.is_ready(handle)
        == (before.is_ready(handle)
          or (before.endpoint_of(handle) is some(endpoint)
            and any slot in closed { slot == partner(endpoint) }))
  }
}

// The handles that were in these slots have been released, and every other is as it was.
spec fn PostOffice.has_released(self, before: PostOffice<Body>, slots: [Size]) -> Bool {
  (every slot: Size {
    @owners.owner_of(slot) == if slots.has(slot) { none } else { before.owners.owner_of(slot) }
  })
    and every handle: Handle {
      if before.is_held(handle) and slots.has(handle.slot) {
        @was_released(handle) and not @is_held(handle)
      } else {
        @endpoint_of(handle) == before.endpoint_of(handle)
          and if before.was_released(handle) { @was_released(handle) }
      }
    }
}

// These handles now belong to the program in that slot, and every other has the owner that it had.
spec fn PostOffice.has_adopted(
  self,
  before: PostOffice<Body>,
  adopted: [Handle],
  owner: Size,
) -> Bool {
  every handle: Handle {
    @owner_of(handle)
      == if adopted.has(handle) { @roster.at(owner) } else { before.owner_of(handle) }
  }
}

// When endpoints close, the only open ones whose readiness can change are their partners.
proof fn wakes_only_partners<Body: Owned>(before: Network<Body>, after: Network<Body>, slot: Size) {
  require after.only_closes(before), after.is_open(slot)
  claim after.has_delivery(slot)
    == (before.has_delivery(slot)
      or (before.is_open(partner(slot)) and not after.is_open(partner(slot))))
}

proof fn stays_mirrored<Body: Owned>(
  before: Network<Body>,
  after: Network<Body>,
  asleep: Owners,
  woken: Owners,
  closed: [Size],
) {
  require after.only_closes(before), after.lists_closed(before, closed)
  require before.is_mirrored(asleep), has_woken(woken, asleep, closed)
  require every handle: Size {
    if asleep.endpoint_of(handle) is some(slot) { after.is_open(slot) }
  }

  claim after.is_mirrored(woken)

  prove every handle: Size {
    if woken.endpoint_of(handle) is some(slot) {
      woken.is_ready(handle) == after.has_delivery(slot)
    }
  } by {
    slot = woken.endpoint_of(handle) else never
    wakes_only_partners(before, after, slot)
    prove 0 <= partner(slot) < after.endpoints.size
  }
}
