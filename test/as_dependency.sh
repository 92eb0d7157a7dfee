#!/bin/sh
# Adds the package to a new project and releases that, with a body type that the package has never
# seen. A change can pass every proof here and still have a user's release rejected.
set -eu

. test/support/user_project.sh

if grep -q -e 'of `panic`' -e 'may not terminate' "$log"; then
  fail "the user is warned of a call of panic, or of a loop that may not end"
fi

cat >src/main.stet <<'END'
import local/lostmail { PostOffice }

data Resize { width: F64, hints: Map<Text, Int> }

fn main() {
  var office = PostOffice<Resize>.new()
  (peer, lost) = office.open_channel()
  office.send(peer, Resize { width: 0.5, hints: Map() }, [lost])
  office.release(office.duplicate(lost))
  office.release(lost)
  Console.print("closed {office.collect().closed.size}, leaving {office.status(peer).holders}")
  if office.receive(peer) is :partner_closed { Console.print("the peer was told") }

  var other = PostOffice<Text>.new(1)
  _ = other.open_channel()
  other.release(peer) catch e { Console.print("{e}") }

  window = office.start_program()
  names = Map.of_pairs([(window, "window")])
  (compositor, inbox) = office.open_channel()
  office.give(inbox, window)
  office.send(compositor, Resize { width: 1.0, hints: Map() })
  office.send_update(compositor, Resize { width: 2.0, hints: Map() }, [compositor])
  Console.print("replaced: {office.send_update(compositor, Resize { width: 3.0, hints: Map() })}")
  for program in office.ready_programs() {
    if office.ready_handles(program) == [inbox] and office.owner(inbox) == program {
      Console.print("{names[program]} woke, and closed {office.exit(program).size}")
    }
  }

  office.give(compositor, window) catch e { Console.print("{e}") }
}
END

attempt stet release || fail "the user's release was rejected"
attempt out/main || fail "the user's program failed"
[ "$(cat "$log")" = "closed 1, leaving 1
the peer was told
the handle belongs to another office
replaced: true
window woke, and closed 1
the program has exited" ] || fail "the user's program printed something else"
