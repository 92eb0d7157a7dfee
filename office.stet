// The office itself, and the claims that hold across all of its calls.

part of lostmail

// All the channels of one simulation. Body is what a message says.
pub type PostOffice<Body: Owned> {
  network: Network<Body>,
  handles: handles.Table,
  roster: Roster,
  owners: Owners,
  opened_count: Int,
  pub readonly open_count: Size,
}
  // An endpoint is open exactly when it has a holder, and every one that's stranded can be reached
  // from a suspect.
  claim @network.is_settled() and @network.matches_letters()
  claim @open_count == @network.open_total()

  // An endpoint's holders are its handles plus its copies in transit.
  claim every slot: Size { @handles.count_for(slot) == @network.handle_count(slot) }

  // What's recorded for the programs agrees with the handles and the queues.
  claim @roster.office_number == @number() and are_in_step(@owners, @handles, @roster)
  claim @network.is_mirrored(@owners)

  // No two endpoints have the same id, even if one closed long ago, since the next id never goes
  // back.
  claim every endpoint in @network.endpoints { Int(endpoint.id) < @opened_count }
  claim @network.endpoints.all_distinct(endpoint => endpoint.id)
  claim every pub method except [open_channel] { @opened_count == old @opened_count }

  // An office keeps its number.
  claim every pub method { @number() == (old self).number() }

  // A handle holds the same endpoint until it's released.
  claim every pub method except [release, exit] {
    every held: Handle {
      if (old self).is_held(held) { @endpoint_of(held) == (old self).endpoint_of(held) }
    }
  }

  // Only open_channel opens anything.
  claim every pub method except [open_channel] {
    every slot: Size {
      if @is_open(slot) { (old self).is_open(slot) }
    }
  }

  // Only a release, an exit or a collection closes anything. An endpoint that stays open keeps its
  // id.
  claim every pub method except [release, exit, collect] {
    every slot: Size {
      if (old self).is_open(slot) { @is_open(slot) }
    }
  }

  claim every pub method {
    every slot: Size {
      if (old self).is_open(slot) and @is_open(slot) { @id_of(slot) == (old self).id_of(slot) }
    }
  }

  // Only sending or receiving changes an open endpoint's messages, and a closed one has none.
  claim every pub method except [send, send_update, receive] {
    every slot: Size {
      if @is_open(slot) {
        identical(@mail(slot), (old self).mail(slot))
      } else {
        @mail(slot).is_empty()
      }
    }
  }

  // Only a receive uses up a notice, and nothing brings one back.
  claim every pub method except [receive] {
    every slot: Size {
      if @is_open(slot) { @has_read_notice(slot) == (old self).has_read_notice(slot) }
    }
  }

  // A released handle never works again.
  claim every pub method {
    every released: Handle {
      if (old self).was_released(released) { @was_released(released) and not @is_held(released) }
    }
  }

  // A handle keeps its owner, or stays without one, until it's given away or released.
  claim every pub method except [give] {
    every held: Handle {
      if (old self).is_held(held) and @is_held(held) {
        @owner_of(held) == (old self).owner_of(held)
      }
    }
  }

  // No other call starts or ends a program, and one that has exited never runs again.
  claim every pub method except [start_program, exit] { identical(@roster, old @roster) }
  claim every pub method {
    every program: Program {
      (if (old self).has_started(program) { @has_started(program) })
        and if (old self).has_exited(program) { @has_exited(program) }
    }
  }

// Whatever calls have been made, a handle is never foreign to its issuer. To an office with another
// number, it's foreign and means nothing.
pub proof fn belongs_to_its_issuer<Body: Owned, OtherBody: Owned>(
  issuer: PostOffice<Body>,
  other: PostOffice<OtherBody>,
  handle: Handle,
) {
  require issuer.recognizes(handle)
  claim not issuer.is_foreign(handle)
  claim if other.number() != issuer.number() {
    other.is_foreign(handle) and not other.recognizes(handle)
  }
}

// Give each office its own number, since those with the same number can't tell their handles apart.
// A copy of an office keeps its number.
pub fn PostOffice.new(number: Int = 0) -> PostOffice<Body> {
  claim never panics
  claim result.number() == number and result.opened_count == 0
  claim result.open_count == 0 and every handle: Handle { not result.is_held(handle) }
  claim every program: Program { not result.is_running(program) }

  PostOffice {
    network: Network.new(),
    handles: handles.Table(number),
    roster: Roster(number),
    owners: Owners(),
    opened_count: 0,
    open_count: 0,
  }
}

fn PostOffice.slot_of(self, handle: Handle) -> Size {
  @refuse_foreign(handle)
  @handles.get(handle) else fail ReleasedHandle {}
}

fn PostOffice.refuse_foreign(self, handle: Handle) {
  if not @handles.shares_number_with(handle) { fail ForeignHandle {} }
}
