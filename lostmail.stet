// Simulated message channels whose endpoints can travel inside messages, with a collector for the
// endpoints that get stranded in one another's unread queues.

pub module

// `must only panic explicitly` can't go here. It passes, but then a user's release rejects the
// guards in their PostOffice<Body>, since it won't use the claims for those. So each call claims
// `never panics`, apart from `serials.advance`, which would take centuries to overflow.
must be proved
must terminate

// A loop that only a claim shows to end has to be in one of these. In a module of its own, it's
// still proved, but `stet add` tells the user that it may not terminate.
part closing, collector, groups, mail, network, owners, programs, rules
part proofs/collecting, proofs/mail, proofs/obtaining, proofs/owning, proofs/terms

import ./handles
import ./queues { Cursor, Pool, Queue }
import ./roster { Roster }
import ./serials

// One hold on an endpoint, which keeps it open whether or not a program owns the handle. It belongs
// to the number of the PostOffice that issued it, and an office with any other number refuses it.
pub type Handle = handles.Handle

// Names an endpoint without holding it. Endpoints are numbered from 0 in the order that they were
// opened, and a number is never reused.
pub type EndpointId = distinct Int

// A message comes with a new handle for each endpoint that was enclosed in it, in the same order.
pub type Delivery<Body: Owned> = message(Body, List<Handle>) | partner_closed | empty

// An endpoint's holders are its handles plus its copies in transit, which are in unread messages.
pub data Status { id: EndpointId, holders: Size, in_transit: Size, is_partner_open: Bool }

// A call that's refused changes nothing in the office.
pub data ForeignHandle {}
pub data ReleasedHandle {}
pub data PartnerClosed {}

ForeignHandle is Shown {
  fn text(self) -> Text { "the handle belongs to another office" }
}

ReleasedHandle is Shown {
  fn text(self) -> Text { "the handle has been released" }
}

PartnerClosed is Shown {
  fn text(self) -> Text { "the other end of the channel has closed" }
}

// All the channels of one simulation. Body is what a message says.
pub type PostOffice<Body: Owned> {
  network: Network<Body>,
  handles: handles.Table,
  roster: Roster,
  owners: Owners,
  opened_count: Int,
  pub readonly open_count: Size,
}
  // An endpoint is open exactly when it has a holder, and every one that's stranded can be reached
  // from a suspect.
  claim @network.is_settled() and @network.matches_letters()
  claim @open_count == @network.open_total()

  // An endpoint's holders are its handles plus its copies in transit.
  claim every slot: Size { @handles.count_for(slot) == @network.handle_count(slot) }

  // What's recorded for the programs agrees with the handles and the queues.
  claim @roster.office_number == @number() and are_in_step(@owners, @handles, @roster)
  claim @network.is_mirrored(@owners)

  // No two endpoints have the same id, even if one closed long ago, since the next id never goes
  // back.
  claim every endpoint in @network.endpoints { Int(endpoint.id) < @opened_count }
  claim @network.endpoints.all_distinct(endpoint => endpoint.id)
  claim every pub method except [open_channel] { @opened_count == old @opened_count }

  // An office keeps its number.
  claim every pub method { @number() == (old self).number() }

  // A handle holds the same endpoint until it's released.
  claim every pub method except [release, exit] {
    every held: Handle {
      if (old self).is_held(held) { @endpoint_of(held) == (old self).endpoint_of(held) }
    }
  }

  // Only open_channel opens anything.
  claim every pub method except [open_channel] {
    every slot: Size {
      if @is_open(slot) { (old self).is_open(slot) }
    }
  }

  // Only a release, an exit or a collection closes anything. An endpoint that stays open keeps its
  // id.
  claim every pub method except [release, exit, collect] {
    every slot: Size {
      if (old self).is_open(slot) { @is_open(slot) }
    }
  }

  claim every pub method {
    every slot: Size {
      if (old self).is_open(slot) and @is_open(slot) { @id_of(slot) == (old self).id_of(slot) }
    }
  }

  // Only sending or receiving changes an open endpoint's messages, and a closed one has none.
  claim every pub method except [send, send_update, receive] {
    every slot: Size {
      if @is_open(slot) {
        identical(@mail(slot), (old self).mail(slot))
      } else {
        @mail(slot).is_empty()
      }
    }
  }

  // Only a receive uses up a notice, and nothing brings one back.
  claim every pub method except [receive] {
    every slot: Size {
      if @is_open(slot) { @has_read_notice(slot) == (old self).has_read_notice(slot) }
    }
  }

  // A released handle never works again.
  claim every pub method {
    every released: Handle {
      if (old self).was_released(released) { @was_released(released) and not @is_held(released) }
    }
  }

  // A handle keeps its owner, or stays without one, until it's given away or released.
  claim every pub method except [give] {
    every held: Handle {
      if (old self).is_held(held) and @is_held(held) {
        @owner_of(held) == (old self).owner_of(held)
      }
    }
  }

  // No other call starts or ends a program, and one that has exited never runs again.
  claim every pub method except [start_program, exit] { identical(@roster, old @roster) }
  claim every pub method {
    every program: Program {
      (if (old self).has_started(program) { @has_started(program) })
        and if (old self).has_exited(program) { @has_exited(program) }
    }
  }

// Whatever calls have been made, a handle is never foreign to its issuer. To an office with another
// number, it's foreign and means nothing.
pub proof fn belongs_to_its_issuer<Body: Owned, OtherBody: Owned>(
  issuer: PostOffice<Body>,
  other: PostOffice<OtherBody>,
  handle: Handle,
) {
  require issuer.recognizes(handle)
  claim not issuer.is_foreign(handle)
  claim if other.number() != issuer.number() {
    other.is_foreign(handle) and not other.recognizes(handle)
  }
}

// Give each office its own number, since those with the same number can't tell their handles apart.
// A copy of an office keeps its number.
pub fn PostOffice.new(number: Int = 0) -> PostOffice<Body> {
  claim never panics
  claim result.number() == number and result.opened_count == 0
  claim result.open_count == 0 and every handle: Handle { not result.is_held(handle) }
  claim every program: Program { not result.is_running(program) }

  PostOffice {
    network: Network.new(),
    handles: handles.Table(number),
    roster: Roster(number),
    owners: Owners(),
    opened_count: 0,
    open_count: 0,
  }
}

// Returns a handle to each end of a new channel. What's sent with one is received with the other.
pub fn PostOffice.open_channel(edit self) -> (Handle, Handle) {
  claim never panics except [serials.advance]
  claim @has_issued(old self, [result.0, result.1]) and @open_count == old @open_count + 2
  claim @endpoint_of(result.0) is some(slot)
    and @endpoint_of(result.1) == partner(slot)
    and not (old self).is_open(slot)
    and not (old self).is_open(partner(slot))
    and @id_of(slot) == EndpointId(old @opened_count)
    and @id_of(partner(slot)) == EndpointId(old @opened_count + 1)
  claim @opened_count == old @opened_count + 2
  claim @owner_of(result.0) is none and @owner_of(result.1) is none

  first = EndpointId(@opened_count)
  serials.advance(edit @opened_count)
  slot = @network.open_pair(first, EndpointId(@opened_count))
  serials.advance(edit @opened_count)
  @open_count += 2
  (@handles.add(slot), @handles.add(slot + 1))
}

// Returns another hold on the same endpoint, which has the same owner and has to be released too.
pub fn PostOffice.duplicate(edit self, handle: Handle) -> Handle
    fails ForeignHandle | ReleasedHandle {
  claim never panics
  claim fails == not (old self).is_held(handle)
  claim (fails ForeignHandle) == (old self).is_foreign(handle)
  claim if fails { identical(self, old self) }
  claim if succeeds {
    @has_issued(old self, [result])
      and @endpoint_of(result) == @endpoint_of(handle)
      and @owner_of(result) == @owner_of(handle)
  }

  slot = @slot_of(handle)
  @network.add_handle(slot)
  issued = @handles.add(slot)
  if @owners.owner_of(handle.slot) is some(owner) { @adopt([issued], owner) }
  issued
}

// Gives up a hold. If it was the endpoint's last holder, the endpoint closes at once, and so does
// any endpoint whose last holder was in the messages that this drops.
pub fn PostOffice.release(edit self, handle: Handle) fails ForeignHandle | ReleasedHandle {
  claim never panics except [serials.advance]
  claim fails == not (old self).is_held(handle)
  claim (fails ForeignHandle) == (old self).is_foreign(handle)
  claim if fails { identical(self, old self) }
  claim if succeeds { @was_released(handle) and not @is_held(handle) }
  claim every other: Handle {
    other == handle or @endpoint_of(other) == (old self).endpoint_of(other)
  }

  // It never closes an endpoint that could be obtained from any other handle.
  claim every other: Handle {
    every slot: Size {
      if other != handle and (old self).leads_to(other, slot) { @is_open(slot) }
    }
  }

  _ = @slot_of(handle)
  var closed = ClosedIds { is_wanted: false }
  @let_go(handle, edit closed)
  prove every other: Handle {
    every each: Size {
      if other != handle and (old self).leads_to(other, each) { @is_open(each) }
    }
  } by {
    survives(old self, self, other, each)
  }
}

// Closes every endpoint that can't be obtained from any handle, however many messages are received.
pub fn PostOffice.collect(edit self) -> ignorable Collection {
  claim never panics
  claim every slot: Size { @is_open(slot) == (old self).is_obtainable(slot) }
  claim @has_issued(old self, [])
  claim @network.has_closed(old @network, result.closed)

  // It only looks through a queue by `search`, which requires an endpoint whose holders are all in
  // transit.
  claim never uses queues.Pool.cursor except [Network.search]
  claim never uses queues.Pool.tail_cursor
  claim result.examined <= (old @network).candidates().size

  examined = @network.find_stranded()
  var closed = ClosedIds {}
  @network.close_stranded(edit @owners, edit @open_count, edit closed)
  prove every slot: Size {
    if @is_open(slot) { (old self).is_obtainable(slot) }
  } by {
    was_obtainable(old self, self, slot)
  }

  prove every handle: Handle {
    every slot: Size {
      if (old self).leads_to(handle, slot) { @is_open(slot) }
    }
  } by {
    survives(old self, self, handle, slot)
  }

  Collection { closed: closed.ids, examined }
}

pub fn PostOffice.status(self, handle: Handle) -> Status fails ForeignHandle | ReleasedHandle {
  claim never panics
  claim fails == not @is_held(handle)
  claim (fails ForeignHandle) == @is_foreign(handle)
  claim if succeeds and @endpoint_of(handle) is some(slot) {
    @is_open(slot)
      and result.id == @id_of(slot)
      and result.in_transit == copies(@network.enclosures.items, slot)
      and result.holders == result.in_transit + @handles.count_for(slot)
      and result.is_partner_open == @is_open(partner(slot))
  }

  Endpoint { id, holders, in_transit, state, .. } = @network.endpoints[@slot_of(handle)]
  Status { id, holders, in_transit, is_partner_open: state is :connected }
}

fn PostOffice.slot_of(self, handle: Handle) -> Size {
  @refuse_foreign(handle)
  @handles.get(handle) else fail ReleasedHandle {}
}

fn PostOffice.refuse_foreign(self, handle: Handle) {
  if not @handles.shares_number_with(handle) { fail ForeignHandle {} }
}
