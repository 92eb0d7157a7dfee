// The calls for programs, which own handles and exit.

part of lostmail

// It belongs to the number of the PostOffice that started it, as a handle does.
pub type Program = roster.Program

// Where several reasons apply, a call is refused for the first of ForeignHandle, ForeignProgram,
// ReleasedHandle and ExitedProgram.
pub data ForeignProgram {}
pub data ExitedProgram {}

ForeignProgram is Shown {
  fn text(self) -> Text { "the program belongs to another office" }
}

ExitedProgram is Shown {
  fn text(self) -> Text { "the program has exited" }
}

// Returns a program that owns nothing, and is equal to no other that this office has started.
pub fn PostOffice.start_program(edit self) -> Program { @roster.start() }

pub fn PostOffice.owner(self, handle: Handle) -> Program? fails ForeignHandle | ReleasedHandle {
  _ = @slot_of(handle)
  @roster.at(try @owners.owner_of(handle.slot))
}

// Makes the program the handle's owner, in place of any earlier one. It stays the same handle.
pub fn PostOffice.give(edit self, handle: Handle, program: Program)
    fails ExitedProgram | ForeignHandle | ForeignProgram | ReleasedHandle {
  @refuse_foreign(handle)
  @refuse_foreign_program(program)
  _ = @slot_of(handle)
  @require_running(program)
  if @owners.owner_of(handle.slot) == program.slot { return }

  @owners.remove(handle.slot)
  @owners.add(handle.slot, program.slot)
}

// Releases every handle that the program owns, and returns the endpoints that this closed, in no
// particular order. It doesn't collect, so a loop that it strands stays open until `collect`.
pub fn PostOffice.exit(edit self, program: Program) -> ignorable List<EndpointId>
    fails ExitedProgram | ForeignProgram {
  @require_running(program)
  var closed = List<EndpointId>()
  for owned in @owners.handles_of(program.slot) {
    @let_go(@handles.at(owned) else never)
    for slot in @just_closed { closed.push(@network.endpoints[slot].id) }
  }

  @roster.remove(program)
  closed
}

fn PostOffice.require_running(self, program: Program) {
  @refuse_foreign_program(program)
  if not @roster.has(program) { fail ExitedProgram {} }
}

fn PostOffice.refuse_foreign_program(self, program: Program) {
  if program.office_number != @roster.office_number { fail ForeignProgram {} }
}
