// How endpoints close. A release or an exit closes those that it leaves with no holder, and a
// collection closes those that collector.stet found stranded. Either way, the copies in the
// endpoint's queue are dropped first, and then `Network.close` does the rest.

part of lostmail

// The ids of the endpoints that a call has closed. A release doesn't want them, and so needn't
// allocate.
type ClosedIds { is_wanted: Bool = true, ids: List<EndpointId> = [] }

// Does all that happens when an endpoint closes, once the copies in its queue have been dropped.
// It's given PostOffice's fields, since the office's claims don't hold between one closing and the
// next.
fn Network.close(
  edit self,
  slot: Size,
  edit owners: Owners,
  edit open_count: Size,
  edit closed: ClosedIds,
) {
  proved require @is_open(slot) and @enclosures.items[slot].size == 0 and @handle_count(slot) == 0
  proved require @agrees_with(owners, open_count)
  claim not @is_open(slot) and @only_closes(old self)
  claim every other in 0..@endpoints.size {
    other == slot or @is_open(other) == (old self).is_open(other)
  }

  claim @keeps_suspects(old self) and @keeps_counts(old self)
  claim @open_total() == (old self).open_total() - 1 and @agrees_with(owners, open_count)
  claim if closed.is_wanted { closed.ids == old closed.ids + [@endpoints[slot].id] }

  while @take_letter(slot) is not none {
    invariant @keeps_states(old self) and @keeps_suspects(old self) and @keeps_counts(old self)
    invariant every other in 0..@endpoints.size {
      other == slot or identical(@letters.items[other], old @letters.items[other])
    }

    decreases @letters.items[slot].size
  }

  if replace(edit @endpoints[slot].state, :closed) is :connected {
    @endpoints[partner_of(slot)].state = :notice_waiting
    owners.set_ready(partner_of(slot), true)
  } else {
    @vacant_pairs.push(min(slot, partner_of(slot)))
  }

  open_count -= 1
  if closed.is_wanted { closed.ids.push(@endpoints[slot].id) }
}

// Releases a handle that's held, and adds the endpoints that this closes to `closed`.
fn PostOffice.let_go(edit self, handle: Handle, edit closed: ClosedIds) {
  proved require @is_held(handle)
  claim @was_released(handle) and not @is_held(handle)
  claim every other: Handle {
    (other == handle or @endpoint_of(other) == (old self).endpoint_of(other))
      and if (old self).was_released(other) { @was_released(other) }
  }

  claim @owners.owner_of(handle.slot) is none
  claim every other: Size {
    other == handle.slot or @owners.owner_of(other) == (old @owners).owner_of(other)
  }

  claim @network.only_closes(old @network) and @network.keeps_copies(old @network)
  claim @network.adds_closed(old @network, old closed, closed)

  slot = @handles.remove(handle) else never
  @owners.remove(handle.slot)
  @network.drop_handle(slot, edit @owners, edit @open_count, edit closed)
}

// Releases a program's handles one by one, and returns the endpoints that closed.
fn PostOffice.let_go_of_all(edit self, program: Program) -> List<EndpointId> {
  proved require @is_running(program)
  claim every handle: Size { @owners.owner_of(handle) != program.slot }
  claim @has_released(old self, (old @owners).handles_of(program.slot))
  claim @network.only_closes(old @network) and @network.keeps_copies(old @network)
  claim @network.has_closed(old @network, result)

  owned = @owners.handles_of(program.slot)
  var closed = ClosedIds {}
  for done, slot in owned {
    invariant @has_released(old self, owned[..done])
    invariant @network.only_closes(old @network) and @network.keeps_copies(old @network)
    invariant closed.is_wanted and @network.has_closed(old @network, closed.ids)

    @let_go(@handles.at(slot) else never, edit closed)
  }

  closed.ids
}

// Closes each endpoint that this leaves with no holder.
fn Network.drop_handle(
  edit self,
  slot: Size,
  edit owners: Owners,
  edit open_count: Size,
  edit closed: ClosedIds,
) {
  proved require @is_settled() and @handle_count(slot) > 0 and @agrees_with(owners, open_count)
  proved require @handle_count(slot) > 1
    or every handle: Size { owners.endpoint_of(handle) != slot }
  claim @is_settled() and @only_closes(old self) and @keeps_copies(old self)
  claim @drops_handle(old self, slot)
  claim @agrees_with(owners, open_count) and @adds_closed(old self, old closed, closed)

  @drop_holder(slot)

  // This isn't recursive, since endpoints can be nested in one another's queues to any depth.
  while @worklist.pop() is some(unheld) {
    invariant @is_tracked()
      and @lists_unheld()
      and @only_closes(old self)
      and @keeps_copies(old self)
    invariant @agrees_with(owners, open_count) and @adds_closed(old self, old closed, closed)
    decreases @open_total()

    @drop_unheld_copies(unheld)
    @close(unheld, edit owners, edit open_count, edit closed)
  }
}

// Drops the copies in the queue of an endpoint that has no holders.
fn Network.drop_unheld_copies(edit self, unheld: Size) {
  proved require @is_open(unheld) and @is_tracked() and @lists_unheld_but(unheld)
  claim @is_tracked() and @lists_unheld_but(unheld)
  claim @keeps_states(old self) and @keeps_handles(old self)
  claim @keeps_copies_but(old self, unheld) and @enclosures.items[unheld].size == 0

  while @take_enclosure(unheld) is some(enclosed) {
    invariant @is_tracked() and @lists_unheld_but(unheld)
    invariant @keeps_states(old self)
      and @keeps_handles(old self)
      and @keeps_copies_but(old self, unheld)
    decreases @enclosures.items[unheld].size

    @drop_holder(enclosed)
  }
}

// Adds the endpoint to the worklist if this was its last holder, or to the suspects if the holders
// that are left are all in transit.
fn Network.drop_holder(edit self, slot: Size) {
  proved require @handle_count(slot) > 0 and @is_tracked_but(slot)
  proved require @handle_count(slot) == 1 or not @is_suspect(slot)
  claim @is_tracked()
    and @keeps_states(old self)
    and @adds(old self, slot, holders: -1, in_transit: 0)
  claim @worklist
    == if @endpoints[slot].holders == 0 { old @worklist + [slot] } else { old @worklist }

  @endpoints[slot].holders -= 1
  if @endpoints[slot].holders == 0 {
    @acquit(slot)
    @worklist.push(slot)
  } else if @endpoints[slot].is_candidate() {
    @suspect(slot)
  }
}

// Closes the endpoints that `find_stranded` left as suspects.
fn Network.close_stranded(
  edit self,
  edit owners: Owners,
  edit open_count: Size,
  edit closed: ClosedIds,
) {
  proved require every slot, endpoint in @endpoints { @is_open(slot) == (endpoint.holders > 0) }
  proved require @suspects_are_stranded() and @agrees_with(owners, open_count)
  claim @is_settled() and @suspects.is_empty() and @agrees_with(owners, open_count)
  claim @only_closes(old self) and @keeps_copies(old self) and @keeps_handles(old self)
  claim @adds_closed(old self, old closed, closed)

  while @suspects.pop() is some(Suspect { slot, .. }) {
    invariant @only_closes(old self) and @keeps_copies(old self) and @keeps_handles(old self)
    invariant every each in 0..@endpoints.size {
      if (old self).is_suspect(each) {
        @is_open(each) == @is_suspect(each)
      } else {
        @is_open(each) == (old self).is_open(each) and not @is_suspect(each)
      }
    }

    invariant @agrees_with(owners, open_count) and @adds_closed(old self, old closed, closed)
    decreases @suspects.size

    @endpoints[slot].suspect_position = none
    @drop_stranded_copies(slot)
    @close(slot, edit owners, edit open_count, edit closed)
  }

  prove every slot in 0..@endpoints.size { is_settled_at(self, slot) } by {
    settles(old self, self, slot)
  }
}

// Drops the copies in a stranded endpoint's queue. This strands nothing more, since no survivor
// depends on one of them.
fn Network.drop_stranded_copies(edit self, slot: Size) {
  proved require @is_open(slot)
  claim @keeps_states(old self) and @keeps_handles(old self) and @keeps_suspects(old self)
  claim @keeps_copies_but(old self, slot) and @enclosures.items[slot].size == 0

  while @take_enclosure(slot) is some(enclosed) {
    invariant @keeps_states(old self) and @keeps_handles(old self) and @keeps_suspects(old self)
    decreases @enclosures.items[slot].size

    @endpoints[enclosed].holders -= 1
  }
}
