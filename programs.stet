// The calls for programs, which own handles.

part of lostmail

// It belongs to the number of the PostOffice that started it, as a handle does.
pub type Program = roster.Program

// Where several reasons apply, a call is refused for the first of ForeignHandle, ForeignProgram and
// ReleasedHandle.
pub data ForeignProgram {}

ForeignProgram is Shown {
  fn text(self) -> Text { "the program belongs to another office" }
}

// Returns a program that owns nothing, and is equal to no other that this office has started.
pub fn PostOffice.start_program(edit self) -> Program { @roster.start() }

pub fn PostOffice.owner(self, handle: Handle) -> Program? fails ForeignHandle | ReleasedHandle {
  _ = @slot_of(handle)
  @roster.at(try @owners.owner_of(handle.slot))
}

// Makes the program the handle's owner, in place of any earlier one. It stays the same handle.
pub fn PostOffice.give(edit self, handle: Handle, program: Program)
    fails ForeignHandle | ForeignProgram | ReleasedHandle {
  @refuse_foreign(handle)
  @refuse_foreign_program(program)
  _ = @slot_of(handle)
  if @owners.owner_of(handle.slot) == program.slot { return }

  @owners.remove(handle.slot)
  @owners.add(handle.slot, program.slot)
}

fn PostOffice.refuse_foreign_program(self, program: Program) {
  if program.office_number != @roster.office_number { fail ForeignProgram {} }
}
