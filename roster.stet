// The programs that are running. A slot is reused once its program has exited, but a serial number
// never is, so the old program is never found again. Nor is one from an office with another number.

import ./handles

// Serial numbers count from 0 in the order that the programs were started.
pub type Program {
  internal readonly office_number: Int,
  internal readonly slot: Size,
  internal readonly serial: Int,
}

pub Program is Equal

internal type Roster { pub readonly office_number: Int, slots: List<Program?>, started_count: Int }

internal fn Roster.new(office_number: Int) -> Roster {
  Roster { office_number, slots: [], started_count: 0 }
}

internal fn Roster.start(edit self) -> Program {
  program = Program { office_number: @office_number, slot: @slots.size, serial: @started_count }
  handles.advance(edit @started_count)
  @slots.push(program)
  program
}

// The program that's running in a slot.
internal fn Roster.at(self, slot: Size) -> Program? { try @slots.get(slot) }
