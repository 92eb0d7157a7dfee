// The programs that are running. A slot is reused once its program has exited, but a serial number
// never is, so the old program is never found again. Nor is one from an office with another number.

import ./handles

// Serial numbers count from 0 in the order that the programs were started.
pub type Program {
  internal readonly office_number: Int,
  internal readonly slot: Size,
  internal readonly serial: Int,
}

pub Program is Equal

internal type Roster {
  pub readonly office_number: Int,
  slots: List<Program?>,
  vacant: List<Size>,
  started_count: Int,
}

internal fn Roster.new(office_number: Int) -> Roster {
  Roster { office_number, slots: [], vacant: [], started_count: 0 }
}

// How many programs it can hold before it has to grow.
internal fn Roster.capacity(self) -> Size { @slots.size }

internal fn Roster.start(edit self) -> Program {
  slot = @vacant.pop() else @slots.size
  program = Program { office_number: @office_number, slot, serial: @started_count }
  handles.advance(edit @started_count)
  if slot == @slots.size { @slots.push(program) } else { @slots[slot] = program }
  program
}

internal fn Roster.remove(edit self, program: Program) {
  proved require @has(program)

  @slots[program.slot] = none
  @vacant.push(program.slot)
}

internal fn Roster.has(self, program: Program) -> Bool { @at(program.slot) == program }

// The program that's running in a slot.
internal fn Roster.at(self, slot: Size) -> Program? { try @slots.get(slot) }
