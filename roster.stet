// The programs that are running. A slot is reused once its program has exited, but a serial number
// never is, so the old program is never found again. Nor is one from an office with another number.

import ./serials

// Serial numbers count from 0 in the order that the programs were started.
pub type Program {
  internal readonly office_number: Int,
  internal readonly slot: Size,
  internal readonly serial: Int,
}

pub Program is Equal

internal type Roster {
  pub readonly office_number: Int,
  slots: List<Program?>,
  vacant: List<Size>,
  pub readonly started_count: Int,
}
  claim every slot, entry in @slots {
    if entry is some(program) {
      program.slot == slot
        and program.office_number == @office_number
        and program.serial < @started_count
    }
  }

  // No two have the same serial number.
  claim every slot, entry in @slots {
    every other_slot, other_entry in @slots {
      if entry is some(program) and other_entry is some(other) and program.serial == other.serial {
        slot == other_slot
      }
    }
  }

  // The vacant list has each empty slot once, and nothing else.
  claim every slot in @vacant { slot < @slots.size }
  claim every slot, entry in @slots { @vacant.count_of(slot) == Int(entry is none) }

internal fn Roster.new(office_number: Int) -> Roster {
  claim result.office_number == office_number and result.capacity() == 0

  Roster { office_number, slots: [], vacant: [], started_count: 0 }
}

// How many programs it can hold before it has to grow.
internal fn Roster.capacity(self) -> Size { @slots.size }

internal fn Roster.start(edit self) -> Program {
  claim @has(result)
    and (old self).at(result.slot) is none
    and @keeps_all_but(old self, result.slot)
  claim result.serial == old @started_count and @started_count == old @started_count + 1

  // It only grows when it's full.
  claim @capacity() == (old self).capacity() + Int((old self).is_full())

  slot = @vacant.pop() else @slots.size
  program = Program { office_number: @office_number, slot, serial: @started_count }
  serials.advance(edit @started_count)
  if slot == @slots.size { @slots.push(program) } else { @slots[slot] = program }
  program
}

internal fn Roster.remove(edit self, program: Program) {
  proved require @has(program)
  claim @at(program.slot) is none and @keeps_all_but(old self, program.slot)
  claim @capacity() == (old self).capacity()

  @slots[program.slot] = none
  @vacant.push(program.slot)
}

internal fn Roster.has(self, program: Program) -> Bool { @at(program.slot) == program }

// The program that's running in a slot.
internal fn Roster.at(self, slot: Size) -> Program? { try @slots.get(slot) }

internal spec fn Roster.keeps_all_but(self, before: Roster, changed: Size) -> Bool {
  every slot: Size { slot == changed or @at(slot) == before.at(slot) }
}

internal spec fn Roster.is_full(self) -> Bool {
  every entry in @slots { entry is not none }
}
