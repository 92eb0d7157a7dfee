// The terms that tie the programs' records to the handles and the queues, and their lemmas.

part of lostmail

spec fn Network.has_delivery(self, slot: Int) -> Bool {
  @is_open(slot) and (@letters.items[slot].size > 0 or @endpoints[slot].state is :notice_waiting)
}

// An owned handle is marked as ready exactly when its endpoint has something to deliver.
spec fn Network.is_mirrored(self, owners: Owners) -> Bool {
  every handle: Size {
    if owners.endpoint_of(handle) is some(slot) { owners.is_ready(handle) == @has_delivery(slot) }
  }
}

// What the rest of the office records about the network is up to date.
spec fn Network.agrees_with(self, owners: Owners, open_count: Int) -> Bool {
  open_count == @open_total() and @is_mirrored(owners) and every handle: Size {
    if owners.endpoint_of(handle) is some(slot) { @handle_count(slot) > 0 }
  }
}

// An owned handle is held, watches the endpoint that it holds, and belongs to a running program.
spec fn are_in_step(owners: Owners, table: handles.Table, roster: Roster) -> Bool {
  every handle: Size {
    if owners.owner_of(handle) is some(program) {
      roster.at(program) is not none and owners.endpoint_of(handle) == table.endpoint_at(handle)
    }
  }
}

// The handles that were in these slots have been released, and every other is as it was.
spec fn PostOffice.has_released(self, before: PostOffice<Body>, slots: [Size]) -> Bool {
  (every slot: Size {
    @owners.owner_of(slot) == if slots.has(slot) { none } else { before.owners.owner_of(slot) }
  })
    and every handle: Handle {
      if before.is_held(handle) and slots.has(handle.slot) {
        @was_released(handle) and not @is_held(handle)
      } else {
        @endpoint_of(handle) == before.endpoint_of(handle)
          and if before.was_released(handle) { @was_released(handle) }
      }
    }
}

// These handles now belong to the program in that slot, and every other has the owner that it had.
spec fn PostOffice.has_adopted(
  self,
  before: PostOffice<Body>,
  adopted: [Handle],
  owner: Size,
) -> Bool {
  every handle: Handle {
    @owner_of(handle)
      == if adopted.has(handle) { @roster.at(owner) } else { before.owner_of(handle) }
  }
}
