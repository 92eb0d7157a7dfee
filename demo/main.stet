// A tiling desktop, whose compositor has a channel to each window. Two windows are each sent a copy
// of the other's endpoint, and exit before they've read it.

import lostmail {
  ExitedProgram, ForeignHandle, ForeignProgram, Handle, PartnerClosed, PostOffice, Program,
  ReleasedHandle,
}

pub type Desktop { pub office: PostOffice<Text>, compositor: Program, names: Map<Program, Text> }

// `own_end` is the window's handle, and `compositor_end` is the compositor's.
pub data Window { program: Program, own_end: Handle, compositor_end: Handle }

pub fn Desktop.new() -> Desktop {
  var office = PostOffice<Text>.new()
  compositor = office.start_program()
  Desktop { office, compositor, names: Map.of_pairs([(compositor, "compositor")]) }
}

pub fn Desktop.open_window(edit self, name: Str) -> Window {
  program = @office.start_program()
  @names[program] = name
  (compositor_end, own_end) = @office.open_channel()
  @office.give(compositor_end, @compositor)
  @office.give(own_end, program)
  Window { program, own_end, compositor_end }
}

// Serves whichever programs are ready, until none is. It never looks at an idle one. It can only
// fail by a mistake of its own. A window may exit at any time, so PartnerClosed isn't on the list.
pub fn Desktop.serve(edit self)
    fails ExitedProgram | ForeignHandle | ForeignProgram | ReleasedHandle {
  loop {
    ready = @office.ready_programs()
    if ready.is_empty() { return }
    for program in ready {
      for handle in @office.ready_handles(program) { @read_one(program, handle) }
    }
  }
}

fn Desktop.read_one(edit self, program: Program, handle: Handle) {
  reader = "{@names[program]}, on endpoint {Int(@office.status(handle).id)}"
  match @office.receive(handle) {
    :message(body, arrived) => {
      Console.print("{reader}: got \"{body}\"")
      if body == "what time is it?" { @reply(handle, "it's noon") }

      // These are now the program's, and would keep their endpoints open until it exits.
      for each in arrived { @office.release(each) }
    }
    :partner_closed => {
      Console.print("{reader}: the other end has closed")
      @office.release(handle)
    }
    :empty => {}  // Another handle to the same endpoint got there first.
  }
}

// Whoever asked may have gone since. Then the reply is dropped, and the notice is still to come.
fn Desktop.reply(edit self, handle: Handle, body: Str) {
  @office.send(handle, body) catch PartnerClosed {} {}
}

fn Desktop.exit(edit self, window: Window) {
  name = @names.swap_remove(window.program) else panic("the window is open")
  Console.print("The {name} exits, which closes {@office.exit(window.program).size}.")
}

fn Desktop.collect(edit self) {
  before = @office.open_count
  collection = @office.collect()
  Console.print(
    "collector: examined {collection.examined} of {before}, and closed {collection.closed.size}"
  )
}

fn main() {
  var desktop = Desktop()
  clock = desktop.open_window("clock")
  editor = desktop.open_window("editor")
  terminal = desktop.open_window("terminal")
  for _ in 0..2000 { _ = desktop.open_window("idle window") }

  desktop.office.send(clock.compositor_end, "what time is it?")
  desktop.serve()

  // Nothing else holds the terminal's endpoint, so the compositor is told at once.
  desktop.exit(terminal)
  desktop.serve()

  // The editor's endpoint survives, since the clock could still receive it.
  desktop.office.send(clock.compositor_end, "dock beside the editor", [editor.own_end])
  desktop.office.send(editor.compositor_end, "dock beside the clock", [clock.own_end])
  desktop.exit(editor)
  desktop.collect()

  // Each endpoint is now only in the other's queue. The compositor can send to both, but that
  // doesn't keep them alive.
  desktop.exit(clock)
  desktop.office.send(clock.compositor_end, "are you there?")
  desktop.collect()
  desktop.serve()
}
