// The calls that open channels, copy and release their handles, and collect what's stranded.

part of lostmail

// Returns a handle to each end of a new channel. What's sent with one is received with the other.
pub fn PostOffice.open_channel(edit self) -> (Handle, Handle) {
  claim never panics except [serials.advance]
  claim @has_issued(old self, [result.0, result.1]) and @open_count == old @open_count + 2
  claim @endpoint_of(result.0) is some(slot)
    and @endpoint_of(result.1) == partner(slot)
    and not (old self).is_open(slot)
    and not (old self).is_open(partner(slot))
    and @id_of(slot) == EndpointId(old @opened_count)
    and @id_of(partner(slot)) == EndpointId(old @opened_count + 1)
  claim @opened_count == old @opened_count + 2
  claim @owner_of(result.0) is none and @owner_of(result.1) is none

  first = EndpointId(@opened_count)
  serials.advance(edit @opened_count)
  slot = @network.open_pair(first, EndpointId(@opened_count))
  serials.advance(edit @opened_count)
  @open_count += 2
  (@handles.add(slot), @handles.add(slot + 1))
}

// Returns another hold on the same endpoint, which has the same owner and has to be released too.
pub fn PostOffice.duplicate(edit self, handle: Handle) -> Handle
    fails ForeignHandle | ReleasedHandle {
  claim never panics
  claim fails == not (old self).is_held(handle)
  claim (fails ForeignHandle) == (old self).is_foreign(handle)
  claim if fails { identical(self, old self) }
  claim if succeeds {
    @has_issued(old self, [result])
      and @endpoint_of(result) == @endpoint_of(handle)
      and @owner_of(result) == @owner_of(handle)
  }

  slot = @slot_of(handle)
  @network.add_handle(slot)
  issued = @handles.add(slot)
  if @owners.owner_of(handle.slot) is some(owner) { @adopt([issued], owner) }
  issued
}

pub fn PostOffice.status(self, handle: Handle) -> Status fails ForeignHandle | ReleasedHandle {
  claim never panics
  claim fails == not @is_held(handle)
  claim (fails ForeignHandle) == @is_foreign(handle)
  claim if succeeds and @endpoint_of(handle) is some(slot) {
    @is_open(slot)
      and result.id == @id_of(slot)
      and result.in_transit == copies(@network.enclosures.items, slot)
      and result.holders == result.in_transit + @handles.count_for(slot)
      and result.is_partner_open == @is_open(partner(slot))
  }

  Endpoint { id, holders, in_transit, state, .. } = @network.endpoints[@slot_of(handle)]
  Status { id, holders, in_transit, is_partner_open: state is :connected }
}

// Gives up a hold. If it was the endpoint's last holder, the endpoint closes at once, and so does
// any endpoint whose last holder was in the messages that this drops.
pub fn PostOffice.release(edit self, handle: Handle) fails ForeignHandle | ReleasedHandle {
  claim never panics except [serials.advance]
  claim fails == not (old self).is_held(handle)
  claim (fails ForeignHandle) == (old self).is_foreign(handle)
  claim if fails { identical(self, old self) }
  claim if succeeds { @was_released(handle) and not @is_held(handle) }
  claim every other: Handle {
    other == handle or @endpoint_of(other) == (old self).endpoint_of(other)
  }

  // It never closes an endpoint that could be obtained from any other handle.
  claim every other: Handle {
    every slot: Size {
      if other != handle and (old self).leads_to(other, slot) { @is_open(slot) }
    }
  }

  _ = @slot_of(handle)
  var closed = ClosedIds { is_wanted: false }
  @let_go(handle, edit closed)
  prove every other: Handle {
    every each: Size {
      if other != handle and (old self).leads_to(other, each) { @is_open(each) }
    }
  } by {
    survives(old self, self, other, each)
  }
}

// Closes every endpoint that can't be obtained from any handle, however many messages are received.
pub fn PostOffice.collect(edit self) -> ignorable Collection {
  claim never panics
  claim every slot: Size { @is_open(slot) == (old self).is_obtainable(slot) }
  claim @has_issued(old self, [])
  claim @network.has_closed(old @network, result.closed)

  // It only looks through a queue by `search`, which requires an endpoint whose holders are all in
  // transit.
  claim never uses queues.Pool.cursor except [Network.search]
  claim never uses queues.Pool.tail_cursor
  claim result.examined <= (old @network).candidates().size

  examined = @network.find_stranded()
  var closed = ClosedIds {}
  @network.close_stranded(edit @owners, edit @open_count, edit closed)
  prove every slot: Size {
    if @is_open(slot) { (old self).is_obtainable(slot) }
  } by {
    was_obtainable(old self, self, slot)
  }

  prove every handle: Handle {
    every slot: Size {
      if (old self).leads_to(handle, slot) { @is_open(slot) }
    }
  } by {
    survives(old self, self, handle, slot)
  }

  Collection { closed: closed.ids, examined }
}
