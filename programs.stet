// The calls for programs, which own handles, wake for mail and exit.

part of lostmail

// It belongs to the number of the PostOffice that started it, as a handle does.
pub type Program = roster.Program

// Where several reasons apply, a call is refused for the first of ForeignHandle, ForeignProgram,
// ReleasedHandle and ExitedProgram.
pub data ForeignProgram {}
pub data ExitedProgram {}

ForeignProgram is Shown {
  fn text(self) -> Text { "the program belongs to another office" }
}

ExitedProgram is Shown {
  fn text(self) -> Text { "the program has exited" }
}

// Returns a program that owns nothing, and is equal to no other that this office has started.
pub fn PostOffice.start_program(edit self) -> Program { @roster.start() }

pub fn PostOffice.owner(self, handle: Handle) -> Program? fails ForeignHandle | ReleasedHandle {
  _ = @slot_of(handle)
  @roster.at(try @owners.owner_of(handle.slot))
}

// Makes the program the handle's owner, in place of any earlier one. It stays the same handle.
pub fn PostOffice.give(edit self, handle: Handle, program: Program)
    fails ExitedProgram | ForeignHandle | ForeignProgram | ReleasedHandle {
  @refuse_foreign(handle)
  @refuse_foreign_program(program)
  slot = @slot_of(handle)
  @require_running(program)
  if @owners.owner_of(handle.slot) == program.slot { return }

  @owners.remove(handle.slot)
  @owners.add(handle.slot, program.slot, slot, @network.is_ready(slot))
}

// Releases every handle that the program owns, and returns the endpoints that this closed, in no
// particular order. It doesn't collect, so a loop that it strands stays open until `collect`.
pub fn PostOffice.exit(edit self, program: Program) -> ignorable List<EndpointId>
    fails ExitedProgram | ForeignProgram {
  @require_running(program)
  var closed = List<EndpointId>()
  for owned in @owners.handles_of(program.slot) {
    @let_go(@handles.at(owned) else never)
    for slot in @just_closed { closed.push(@network.endpoints[slot].id) }
  }

  @roster.remove(program)
  closed
}

// Returns the program's handles that would receive a message or the notice, by rising endpoint id.
pub fn PostOffice.ready_handles(self, program: Program) -> List<Handle>
    fails ExitedProgram | ForeignProgram {
  @require_running(program)
  var ready = @owners.ready_handles(program.slot).map(slot => @handles.at(slot) else never)
  ready.sort_by_int(handle => Int(@network.endpoints[@handles.get(handle) else never].id))
  ready
}

// Returns the programs that own a ready handle, in the order that they were started.
pub fn PostOffice.ready_programs(self) -> List<Program> {
  var ready = @owners.ready_programs().map(slot => @roster.at(slot) else never)
  ready.sort_by_int(program => program.serial)
  ready
}

fn PostOffice.require_running(self, program: Program) {
  @refuse_foreign_program(program)
  if not @roster.has(program) { fail ExitedProgram {} }
}

fn PostOffice.refuse_foreign_program(self, program: Program) {
  if program.office_number != @roster.office_number { fail ForeignProgram {} }
}
