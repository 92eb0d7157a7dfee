// The calls for programs, which own handles, wake for mail and exit.

part of lostmail

// It belongs to the number of the PostOffice that started it, as a handle does.
pub type Program = roster.Program

// Where several reasons apply, a call is refused for the first of ForeignHandle, ForeignProgram,
// ReleasedHandle and ExitedProgram.
pub data ForeignProgram {}
pub data ExitedProgram {}

ForeignProgram is Shown {
  fn text(self) -> Text { "the program belongs to another office" }
}

ExitedProgram is Shown {
  fn text(self) -> Text { "the program has exited" }
}

// Whatever calls have been made, a program that has exited owns nothing.
pub proof fn owner_is_running<Body: Owned>(office: PostOffice<Body>, handle: Handle) {
  claim if office.owner_of(handle) is some(program) {
    office.is_running(program) and office.has_started(program)
  }
}

// Returns a program that owns nothing, and is equal to no other that this office has started.
pub fn PostOffice.start_program(edit self) -> Program {
  claim never panics except [serials.advance]
  claim @is_running(result) and @has_started(result) and not (old self).has_started(result)
  claim every other: Program {
    (other == result or @is_running(other) == (old self).is_running(other))
      and if (old self).has_started(other) { started_before(other, result) }
  }

  claim @has_issued(old self, []) and every handle: Handle { @owner_of(handle) != result }

  @roster.start()
}

pub fn PostOffice.owner(self, handle: Handle) -> Program? fails ForeignHandle | ReleasedHandle {
  claim never panics
  claim fails == not @is_held(handle)
  claim (fails ForeignHandle) == @is_foreign(handle)
  claim if succeeds { result == @owner_of(handle) }

  _ = @slot_of(handle)
  @roster.at(try @owners.owner_of(handle.slot))
}

// Makes the program the handle's owner, in place of any earlier one. It stays the same handle.
pub fn PostOffice.give(edit self, handle: Handle, program: Program)
    fails ExitedProgram | ForeignHandle | ForeignProgram | ReleasedHandle {
  claim never panics
  claim succeeds == (old @is_held(handle) and old @is_running(program))
  claim (fails ForeignHandle) == old @is_foreign(handle)
  claim (fails ForeignHandle or fails ForeignProgram)
    == (old @is_foreign(handle) or old @is_foreign_program(program))
  claim (fails ExitedProgram)
    == (old @is_held(handle)
      and not old @is_foreign_program(program)
      and not old @is_running(program))
  claim if fails or old @owner_of(handle) == program { identical(self, old self) }
  claim if succeeds { @owner_of(handle) == program }
  claim every other: Handle {
    other == handle or @owner_of(other) == (old self).owner_of(other)
  }

  claim identical(self, PostOffice { ..old self, owners: @owners })

  @refuse_foreign(handle)
  @refuse_foreign_program(program)
  _ = @slot_of(handle)
  @require_running(program)
  if @owners.owner_of(handle.slot) == program.slot { return }

  @owners.remove(handle.slot)
  @adopt([handle], program.slot)
}

// Gives handles that have no owner to the program in that slot.
fn PostOffice.adopt(edit self, orphans: [Handle], owner: Size) {
  proved require @roster.at(owner) is not none and orphans.all_distinct(handle => handle)
  proved require every handle in orphans { @is_held(handle) and @owner_of(handle) is none }
  claim identical(self, PostOffice { ..old self, owners: @owners })
  claim @has_adopted(old self, orphans, owner)

  for done, handle in orphans {
    invariant are_in_step(@owners, @handles, @roster) and @network.is_mirrored(@owners)
    invariant @has_adopted(old self, orphans[..done], owner)

    slot = @handles.get(handle) else never
    @owners.add(handle.slot, owner, slot, @network.is_ready(slot))
  }
}

// Releases every handle that the program owns, and returns the endpoints that this closed, in no
// particular order. It doesn't collect, so a loop that it strands stays open until `collect`.
pub fn PostOffice.exit(edit self, program: Program) -> ignorable List<EndpointId>
    fails ExitedProgram | ForeignProgram {
  claim never panics except [serials.advance]
  claim fails == not (old self).is_running(program)
  claim (fails ForeignProgram) == (old self).is_foreign_program(program)
  claim if fails { identical(self, old self) }
  claim if succeeds {
    @has_exited(program) and @network.has_closed(old @network, result)
  }

  claim every other: Program {
    other == program or @is_running(other) == (old self).is_running(other)
  }

  // It releases exactly the handles that the program owns.
  claim every handle: Handle {
    if (old self).owner_of(handle) == program {
      @was_released(handle) and not @is_held(handle)
    } else {
      @endpoint_of(handle) == (old self).endpoint_of(handle)
    }
  }

  // It never closes an endpoint that could be obtained from any other handle.
  claim every other: Handle {
    every slot: Size {
      if (old self).owner_of(other) != program and (old self).leads_to(other, slot) {
        @is_open(slot)
      }
    }
  }

  @require_running(program)
  closed = @let_go_of_all(program)
  @roster.remove(program)
  prove every other: Handle {
    every slot: Size {
      if (old self).owner_of(other) != program and (old self).leads_to(other, slot) {
        @is_open(slot)
      }
    }
  } by {
    survives(old self, self, other, slot)
  }

  closed
}

// Returns the program's handles that would receive a message or the notice, by rising endpoint id.
pub fn PostOffice.ready_handles(self, program: Program) -> List<Handle>
    fails ExitedProgram | ForeignProgram {
  claim never panics
  claim fails == not @is_running(program)
  claim (fails ForeignProgram) == @is_foreign_program(program)
  claim if succeeds {
    result.all_distinct(handle => handle)
      and result.sorted((a, b) => @id_held_by(a) < @id_held_by(b))
      and every handle: Handle {
        result.has(handle) == (@owner_of(handle) == program and @is_ready(handle))
      }
  }

  @require_running(program)
  var ready = @owners.ready_handles(program.slot).map(slot => @handles.at(slot) else never)
  ready.sort_by_int(handle => Int(@network.endpoints[@handles.get(handle) else never].id))
  ready
}

// Returns the programs that own a ready handle, in the order that they were started.
pub fn PostOffice.ready_programs(self) -> List<Program> {
  claim never panics
  claim every at in 1..result.size { started_before(result[at - 1], result[at]) }
  claim every program: Program {
    result.has(program) == any handle: Handle { @owner_of(handle) == program and @is_ready(handle) }
  }

  var ready = @owners.ready_programs().map(slot => @roster.at(slot) else never)
  ready.sort_by_int(program => program.serial)
  prove every slot: Size {
    if @owners.is_ready(slot) {
      @handles.at(slot) is some(handle)
        and @is_ready(handle)
        and @owners.owner_of(slot) is some(owner)
        and @owner_of(handle) == @roster.at(owner)
    }
  }

  ready
}

fn PostOffice.require_running(self, program: Program) {
  @refuse_foreign_program(program)
  if not @roster.has(program) { fail ExitedProgram {} }
}

fn PostOffice.refuse_foreign_program(self, program: Program) {
  if program.office_number != @roster.office_number { fail ForeignProgram {} }
}
