// A tiling desktop, whose compositor has a channel to each window. Two windows are each sent a copy
// of the other's endpoint, and exit before they've read it.

import lostmail { Handle, PostOffice }

fn read_mail(edit office: PostOffice<Text>, reader: Str, handle: Handle) {
  loop {
    match office.receive(handle) {
      :message(body, enclosed) => {
        Console.print("{reader}: got \"{body}\"")
        for each in enclosed { office.release(each) }  // Each one that arrives is a new hold.
      }
      :partner_closed => Console.print("{reader}: the other end has closed")
      :empty => return
    }
  }
}

fn collect(edit office: PostOffice<Text>) {
  before = office.open_count
  collection = office.collect()
  Console.print(
    "collector: examined {collection.examined} of {before}, and closed {collection.closed.size}"
  )
}

fn main() {
  var office = PostOffice<Text>.new()
  for _ in 0..2000 { _ = office.open_channel() }  // The rest of the desktop.
  (to_clock, clock) = office.open_channel()
  (to_editor, editor) = office.open_channel()

  office.send(clock, "it's noon")
  office.send(to_clock, "dock beside the editor", [editor])
  office.send(to_editor, "dock beside the clock", [clock])

  // The editor's endpoint survives, since the clock could still receive it.
  Console.print("The editor exits.")
  office.release(editor)
  collect(edit office)
  read_mail(edit office, "editor's peer", to_editor)

  // Each endpoint is now only in the other's queue. The compositor can send to both, but that
  // doesn't keep them alive.
  Console.print("The clock exits.")
  office.release(clock)
  office.send(to_clock, "are you there?")
  collect(edit office)
  read_mail(edit office, "editor's peer", to_editor)
  read_mail(edit office, "clock's peer", to_clock)
}
