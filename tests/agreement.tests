// Makes the same calls on the package and on the plain model, and compares every answer.

import lostmail {
  ExitedProgram, ForeignHandle, ForeignProgram, Handle, PartnerClosed, PostOffice, Program,
  ReleasedHandle,
}
import random
import ./helpers { sorted_numbers }
import ./model { Model }

// A hold is a position in both `handles` and the model's `holds`, and a program's number is its
// position in `programs`.
type Twins {
  office: PostOffice<Int> = PostOffice.new(),
  handles: List<Handle> = [],
  programs: List<Program> = [],
  model: Model = Model {},
  sent_count: Int = 0,
}

fn Twins.open_channel(edit self) {
  (first, second) = @office.open_channel()
  @handles.extend([first, second])
  @model.open_channel()
}

fn Twins.duplicate(edit self, hold: Int) {
  @handles.push(@office.duplicate(@handles[hold]))
  @model.duplicate(hold)
}

// Sends an ordinary message or an update. The two are refused for the same reasons.
fn Twins.send(edit self, hold: Int, enclosed: [Int], is_update: Bool = false) {
  @sent_count += 1
  endpoints = enclosed.filter_map(each => @model.holds[each])
  from = @model.endpoint(hold)
  if endpoints.size < enclosed.size {
    expect @send_in_office(hold, enclosed, is_update) fails ReleasedHandle {}
  } else if not @model.is_partner_open(from) {
    expect @send_in_office(hold, enclosed, is_update) fails PartnerClosed {}
  } else if is_update {
    stranded = @model.stranded()
    has_replaced = @send_in_office(hold, enclosed, is_update)
    expect has_replaced == @model.send_update(from, @sent_count, endpoints)

    // Whatever the rule for replacing is, it mustn't put an endpoint out of reach.
    expect @model.stranded() == stranded
  } else {
    _ = @send_in_office(hold, enclosed, is_update)
    @model.send(from, @sent_count, endpoints)
  }
}

// Returns whether it replaced an update.
fn Twins.send_in_office(edit self, hold: Int, enclosed: [Int], is_update: Bool) -> Bool {
  handles = enclosed.map(each => @handles[each])
  if is_update {
    return @office.send_update(@handles[hold], @sent_count, handles)
  }

  @office.send(@handles[hold], @sent_count, handles)
  false
}

// Returns whether there was anything to receive.
fn Twins.receive(edit self, hold: Int) -> ignorable Bool {
  expected = @model.receive(hold)
  match @office.receive(@handles[hold]) {
    :empty => expect expected is none
    :partner_closed => expect expected == :notice
    :message(body, handles) => {
      expect expected == :letter(body, handles.map(handle => Int(@office.status(handle).id)))
      @handles.extend(handles)
    }
  }

  expected is not none
}

fn Twins.release(edit self, hold: Int) {
  @office.release(@handles[hold])
  @model.release(hold)
}

fn Twins.collect(edit self) {
  only_in_transit = @model.open().count(endpoint => @model.handle_count(endpoint) == 0)
  collection = @office.collect()
  expect sorted_numbers(collection.closed) == @model.collect()
  expect collection.closed.size <= collection.examined <= only_in_transit
}

fn Twins.start_program(edit self) {
  program = @office.start_program()
  expect not @programs.has(program)
  @programs.push(program)
  @model.is_running.push(true)
}

fn Twins.give(edit self, hold: Int, program: Int) {
  if @model.holds[hold] is none {
    expect @office.give(@handles[hold], @programs[program]) fails ReleasedHandle {}
  } else if not @model.is_running[program] {
    expect @office.give(@handles[hold], @programs[program]) fails ExitedProgram {}
  } else {
    @office.give(@handles[hold], @programs[program])
    @model.owners[hold] = program
  }
}

fn Twins.exit(edit self, program: Int) {
  if @model.is_running[program] {
    expect sorted_numbers(@office.exit(@programs[program])) == @model.exit(program)
  } else {
    expect @office.exit(@programs[program]) fails ExitedProgram {}
  }
}

fn Twins.running(self) -> List<Int> {
  List.filled_by(@programs.size, number => Int(number)).filter(number => @model.is_running[number])
}

fn Twins.holds_in_use(self) -> List<Int> {
  List.filled_by(@handles.size, hold => Int(hold)).filter(hold => @model.holds[hold] is not none)
}

fn Twins.compare(self) {
  expect @office.open_count == @model.open().size
  for hold, handle in @handles {
    endpoint = @model.holds[hold] else {
      expect @office.status(handle) fails ReleasedHandle {}
      expect @office.owner(handle) fails ReleasedHandle {}
      continue
    }

    status = @office.status(handle)
    expect Int(status.id) == endpoint and status.in_transit == @model.copy_count(endpoint)
    expect status.holders == status.in_transit + @model.handle_count(endpoint)
    expect status.is_partner_open == @model.is_partner_open(endpoint)
    expect @office.owner(handle) == @model.owners.get(hold).map(owner => @programs[owner])
  }

  @compare_lists()
}

fn Twins.compare_lists(self) {
  awake = @running().filter(number => not @model.ready_holds(number).is_empty())
  expect @office.ready_programs() == awake.map(number => @programs[number])
  for number, program in @programs {
    if not @model.is_running[number] {
      expect @office.ready_handles(program) fails ExitedProgram {}
      continue
    }

    holds = @office.ready_handles(program)
      .map(handle => @handles.find(handle) else panic("it was issued"))
    expect holds.sorted() == @model.ready_holds(number)
    expect holds.map(hold => @model.endpoint(hold)).is_sorted()
  }
}

// Reads all that the survivors have, which has to lead to each of them. Then it lets go of them
// all.
fn Twins.finish(edit self) {
  @collect()
  var hold = 0
  while hold < @handles.size {
    while @model.holds[hold] is not none and @receive(hold) {}
    hold += 1
  }

  @compare()
  expect Set.of(@model.holds.filter_map(held => held)).size == @office.open_count
  for program in @running() { @exit(program) }
  for each in @holds_in_use() { @release(each) }
  expect @office.open_count == 0 and @office.ready_programs().is_empty()
}

// The model takes quadratic time in the number of handles, so test/scale.stet has the wide
// messages.
type Picks = List<u8> where it.size <= 32

// A number picks one of the holds in use, or a running program. But a step whose name ends in `any`
// may pick one that was released, or has exited.
type Step =
  | open
  | duplicate(u8)
  | send(u8, Picks)
  | hand_over(u8, u8)
  | enclose_any(u8, u8)
  | update(u8, Picks)
  | hand_over_in_update(u8, u8)
  | update_with_any(u8, u8)
  | receive(u8)
  | release(u8)
  | collect
  | start
  | give(u8, u8)
  | give_any(u8, u8)
  | exit(u8)
  | exit_any(u8)

fn picked(choices: [Int], pick: u8) -> Int { choices[Int(pick) % choices.size] }

fn Twins.run(edit self, step: Step) {
  if @holds_in_use().is_empty() { @open_channel() }
  if step is :give(_, _) | :give_any(_, _) | :exit(_) | :exit_any(_) and @running().is_empty() {
    @start_program()
  }

  holds = @holds_in_use()
  match step {
    :open => @open_channel()
    :duplicate(pick) => @duplicate(picked(holds, pick))
    :send(pick, picks) => @send(picked(holds, pick), picks.map(each => picked(holds, each)))
    :hand_over(pick, parcel) => {
      @send(picked(holds, pick), [picked(holds, parcel)])
      @release(picked(holds, parcel))
    }
    :enclose_any(pick, parcel) => @send(picked(holds, pick), [Int(parcel) % @handles.size])
    :update(pick, picks) => {
      @send(picked(holds, pick), picks.map(each => picked(holds, each)), is_update: true)
    }
    :hand_over_in_update(pick, parcel) => {
      @send(picked(holds, pick), [picked(holds, parcel)], is_update: true)
      @release(picked(holds, parcel))
    }
    :update_with_any(pick, parcel) => {
      @send(picked(holds, pick), [Int(parcel) % @handles.size], is_update: true)
    }
    :receive(pick) => @receive(picked(holds, pick))
    :release(pick) => @release(picked(holds, pick))
    :collect => @collect()
    :start => @start_program()
    :give(pick, to) => @give(picked(holds, pick), picked(@running(), to))
    :give_any(pick, to) => @give(Int(pick) % @handles.size, Int(to) % @programs.size)
    :exit(pick) => @exit(picked(@running(), pick))
    :exit_any(pick) => @exit(Int(pick) % @programs.size)
  }
}

test "any calls get the model's answers" (steps: List<Step>) {
  var twins = Twins {}
  for step in steps {
    twins.run(step)
    twins.compare()
  }

  twins.finish()
}

// The model is told nothing of these calls, since they have to change nothing. The foreign handle
// is sent on, and enclosed, in every position among some that may have been released.
fn Twins.refuse(edit self, foreign: Handle, picks: Picks) {
  expect @office.status(foreign) fails ForeignHandle {}
  expect @office.duplicate(foreign) fails ForeignHandle {}
  expect @office.receive(foreign) fails ForeignHandle {}
  expect @office.release(foreign) fails ForeignHandle {}
  expect @office.owner(foreign) fails ForeignHandle {}
  own = picks.map(pick => @handles[Int(pick) % @handles.size])
  for at in 0..=own.size {
    var mixed = copy own
    mixed.insert(at, foreign)
    expect @office.send(mixed[0], 0, mixed[1..]) fails ForeignHandle {}
    expect @office.send_update(mixed[0], 0, mixed[1..]) fails ForeignHandle {}
  }
}

fn Twins.refuse_program(edit self, foreign: Program, foreign_handle: Handle) {
  expect @office.exit(foreign) fails ForeignProgram {}
  expect @office.ready_handles(foreign) fails ForeignProgram {}
  for handle in @handles { expect @office.give(handle, foreign) fails ForeignProgram {} }
  for program in @programs + [foreign] {
    expect @office.give(foreign_handle, program) fails ForeignHandle {}
  }
}

type Turn { is_first: Bool, step: Step, stray: u8, picks: Picks }

test "two offices answer only to what's their own" (first: Int, second: Int, turns: List<Turn>) {
  if first == second { return }
  var pair = [first, second].map(number => Twins { office: PostOffice.new(number) })
  for edit twins in pair { twins.open_channel() }
  for turn in turns {
    strays = pair[Int(turn.is_first)].handles
    foreign = strays[Int(turn.stray) % strays.size]
    foreign_programs = pair[Int(turn.is_first)].programs
    edit twins = pair[Int(not turn.is_first)]
    twins.run(turn.step)
    twins.refuse(foreign, turn.picks)
    for program in foreign_programs { twins.refuse_program(program, foreign) }
    twins.compare()
  }

  for edit twins in pair { twins.finish() }
}

// Generated lists are too short to build deep tangles, or to reuse memory many times over.
test "long runs get the model's answers" (seed: u32) {
  var twins = Twins {}, rng = random.new(seed)
  for _ in 0..3 {
    for _ in 0..4 { twins.run(:open) }
    for _ in 0..60 {
      picks = List.filled_by(3, _ => u8(rng.below(256)))
      twins.run(match rng.below(10) {
        0..=3 => :send(picks[0], picks[1..=rng.below(2) + 1])
        4 | 5 => :hand_over(picks[0], picks[1])
        6 | 7 => :receive(picks[0])
        8 => :release(picks[0])
        else => :collect
      })
    }

    twins.compare()
  }

  twins.finish()
}

// Most handles have an owner here, and both lists are compared after every call.
test "long runs of programs get the model's answers" (seed: u32) {
  var twins = Twins {}, rng = random.new(seed)
  for _ in 0..3 { twins.start_program() }
  for _ in 0..150 {
    picks = List.filled_by(2, _ => u8(rng.below(256)))
    twins.run(match rng.below(24) {
      0 | 1 => :open
      2 => :duplicate(picks[0])
      3 | 4 => :send(picks[0], picks[1..=rng.below(2)])
      5..=7 => :hand_over(picks[0], picks[1])
      8..=13 => :receive(picks[0])
      14..=19 => :give(picks[0], picks[1])
      20 => :release(picks[0])
      21 => :start
      22 => :exit(picks[0])
      else => :collect
    })

    twins.compare_lists()
  }

  twins.finish()
}

// There are few channels here, so that an update often finds another at the back of its queue.
test "long runs of updates get the model's answers" (seed: u32) {
  var twins = Twins {}, rng = random.new(seed)
  for _ in 0..3 { twins.open_channel() }
  for _ in 0..80 {
    picks = List.filled_by(3, _ => u8(rng.below(256)))
    twins.run(match rng.below(20) {
      0..=8 => :update(picks[0], picks[1..=rng.below(3)])
      9 | 10 => :hand_over_in_update(picks[0], picks[1])
      11 | 12 => :send(picks[0], picks[1..=rng.below(2)])
      13..=16 => :receive(picks[0])
      17 => :give(picks[0], picks[1])
      18 => :open
      else => :collect
    })

    twins.compare()
  }

  twins.finish()
}

test "every way to queue three endpoints on one another is collected as the model says" {
  for links in 0..1 << 9 {
    // Holds 0, 2 and 4 send to the endpoints of holds 1, 3 and 5.
    var tangled = Twins {}
    for _ in 0..3 { tangled.open_channel() }
    for link in 0..9 {
      if (links >> link) & 1 == 1 { tangled.send(link / 3 * 2, [link % 3 * 2 + 1]) }
    }

    // Between releases, either nothing is collected or everything is.
    for release_count in 1..=3 {
      for collects_early in [false, true] {
        var twins = copy tangled
        for released in 0..release_count {
          if collects_early { twins.collect() }
          twins.release(released * 2 + 1)
        }

        twins.finish()
      }
    }
  }
}
