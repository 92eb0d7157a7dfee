# lostmail

Simulated message channels whose endpoints can travel inside messages, with a collector for the
endpoints that get stranded in one another's unread queues. Programs can own the handles, wake for
mail and exit.

An endpoint closes as soon as its last holder is gone. But one that's queued on itself, or in a loop
of queues, always has a holder, though nobody can ever read it. `collect` finds and closes those. An
endpoint survives if a program could obtain it by receiving, however many steps that takes. Being
able to send to a queue keeps nothing in it alive.

## Using it
Add this folder to your project with `stet add PATH/TO/FOLDER local/lostmail`, and then:

```stet
import local/lostmail { PostOffice }

fn main() {
  var office = PostOffice<Text>.new()  // A message's body can be of any type.
  (peer, lost) = office.open_channel()

  office.send(peer, "your own endpoint", [lost])  // This puts a copy of lost in its own queue.
  office.release(lost)                            // Now nobody can read that queue.

  Console.print("closed {office.collect().closed.size}")  // closed 1
  if office.receive(peer) is :partner_closed { Console.print("the peer was told") }
}
```

A `Handle` is one hold on an endpoint. Release it when you're done with it, or give it to a
[program](#programs), whose exit releases it. A handle keeps its endpoint open whether or not it has
an owner.

| Call | What it does |
|-|-|
| `new(number = 0)` | Returns an empty office. The number can be any Int, and tells its handles from other offices'. |
| `open_channel()` | Returns a handle to each end of a new channel. |
| `send(handle, body, enclosed = [])` | Queues a message on the other end, with a copy of each enclosed endpoint. The sender keeps its handles. Fails with `PartnerClosed` if the other end has closed. |
| `send_update(handle, body, enclosed = [])` | Sends an [update](#updates), which replaces a stale one at the back of the queue. Returns whether it did, which you can ignore. It's refused as a send is. |
| `receive(handle)` | Returns `:message(body, handles)`, `:empty`, or once, after the partner's last message, `:partner_closed`. The handles are new, and yours to release. It never waits. |
| `duplicate(handle)` | Returns another hold on the same endpoint. |
| `release(handle)` | Gives up a hold. An endpoint with no holders left closes, and its unread messages are dropped. |
| `collect()` | Closes the stranded endpoints. Returns their ids, and how many endpoints it examined. |
| `status(handle)` | Returns the endpoint's id, its total holders, its copies in transit, and whether its partner is open. |
| `open_count` | The number of open endpoints. |

A call fails with `ForeignHandle` if it's given a handle from an office with another number, and
otherwise with `ReleasedHandle` if it's given one that was released. Both cover the handles that a
send encloses, and come before `PartnerClosed`. A send that fails drops its body, so if you can't
afford to lose one, first ask for the `status` of each handle.

**In a loop, match all three of `receive`'s answers,** as the loops below do. One that only looks
for `:message(body, _)` uses up the notice unseen, and loses the handles that arrive.

**Don't put a handle in a body.** Only `enclosed` puts an endpoint in transit. One in a body still
counts as held, and keeps its owner. So if it has none and that message is never read, the endpoint
never closes. If it has one, that program's exit releases it, even after the message has been read.

## Updates
When only the latest message matters, such as where the pointer is, send it as an update. Then a
reader that hangs finds one waiting, and not a million.

```stet
import local/lostmail { PostOffice }

fn main() {
  var office = PostOffice<Text>.new()
  (compositor, window) = office.open_channel()

  office.send_update(compositor, "at 1")
  office.send_update(compositor, "at 2")  // This replaces "at 1".
  office.send(compositor, "click")
  office.send_update(compositor, "at 3")  // "at 2" stays, since the click is behind it.

  loop {
    match office.receive(window) {
      :message(body, arrived) => {
        Console.print(body)  // at 2, click, at 3
        for each in arrived { office.release(each) }
      }
      :partner_closed => {
        Console.print("the compositor has gone")
        office.release(window)  // Nothing more can arrive, so don't run the loop again.
        break
      }
      :empty => break
    }
  }
}
```

If the newest unread message in the queue is an update too, the new one replaces it, whichever
handle sent it. The stale one is never delivered, and its body and its copies of endpoints are
dropped at once. Otherwise the new one goes to the back. The reader gets an update as an ordinary
message, and is woken for it in the same way.

**A stale update stays if it encloses an endpoint that no handle holds.** Reading it may be the only
way to obtain that endpoint, so the new one goes behind it, and the call returns false. It stays
even if there's another way to that endpoint, or nobody can read the queue, since finding that out
would take a search. If you hand over an endpoint in every update, and release it, they pile up as
ordinary messages do. To have them replaced, keep your handle until you've sent the next one.

## Programs
A program owns handles. You can ask which programs have mail, and an exit releases all that one
owns, so that its peers are told.

```stet
import local/lostmail { PostOffice }

fn main() {
  var office = PostOffice<Text>.new()
  window = office.start_program()
  (compositor, inbox) = office.open_channel()
  office.give(inbox, window)
  office.send(compositor, "redraw")

  // This receives once with each ready handle. One that has more waiting stays ready.
  for program in office.ready_programs() {
    for handle in office.ready_handles(program) {
      match office.receive(handle) {
        :message(body, arrived) => {
          Console.print(body)  // redraw
          for each in arrived { office.release(each) }
        }
        :partner_closed => {
          Console.print("the compositor has gone")
          office.release(handle)
        }
        :empty => {}
      }
    }
  }

  Console.print("closed {office.exit(window).size}")  // closed 1
  if office.receive(compositor) is :partner_closed { Console.print("the compositor was told") }
}
```

| Call | What it does |
|-|-|
| `start_program()` | Returns a new `Program`, which owns nothing. Programs can be compared and used as keys. |
| `give(handle, program)` | Makes the program the handle's owner, in place of any earlier one. It stays the same handle. |
| `owner(handle)` | Returns the program that owns the handle, or none. |
| `exit(program)` | Releases every handle that it owns. Returns the ids of the endpoints that closed, in no particular order. It doesn't collect, so a loop that it strands stays open until `collect`. |
| `ready_handles(program)` | Returns its handles that would receive a message or the notice, by rising endpoint id. |
| `ready_programs()` | Returns the programs that own a ready handle, in the order that they were started. |

A new channel's handles have no owner. One that comes from `duplicate` or `receive` gets the owner,
if any, of the handle that the call was made with.

A call fails with `ForeignProgram` if it's given a program from an office with another number, and
otherwise with `ExitedProgram` if it's given one that has exited. Where several reasons apply, the
order is `ForeignHandle`, `ForeignProgram`, `ReleasedHandle` and `ExitedProgram`.

**A list says what was ready when you asked.** By the time that you reach an entry, another handle
to the same endpoint may have taken the mail, so expect `:empty`. If serving one program can make
another exit, or can release or give away a handle, the rest of the list may still name those.

**In a long-running program, release the handles that came with a message once you've served it,**
unless you have a use for them. Don't leave them for the exit. Each one that you keep has a cost:
- Its endpoint stays open, with its unread mail, so the peer is never told.
- It's listed as ready whenever that endpoint has mail, so your loop may take a message or a notice
  that was meant for another holder.
- It takes memory, and is visited each time that its endpoint becomes ready or stops being ready. So
  if every request encloses the same reply endpoint, the time grows with the square of their number:
  10,000 take 0.7 s and 40,000 take 11 s, against 10 ms if the handles are released.

**Whoever asked may have gone by the time that you reply.** Catch `PartnerClosed` from that send,
and no other failure, and go on serving. The notice still comes, after their last message.

demo/main.stet simulates a small desktop, with a loop that serves whichever programs are ready, and
does both of those things. Two of its windows strand each other.

## Running several offices
Give each office its own number. Every handle and program belongs to the number of the office that
issued it.

```stet
import local/lostmail { PostOffice }

fn main() {
  var work = PostOffice<Text>.new(1), home = PostOffice<Text>.new(2)
  (editor, _) = work.open_channel()
  _ = home.open_channel()

  home.release(editor) catch e { Console.print("{e}") }  // the handle belongs to another office
  Console.print("{home.open_count} still open")          // 2 still open
}
```

**Offices with the same number can't be told apart.** One is likely to take the other's handle or
program for its own, and so to read or close the wrong endpoint. That goes for any two that were
made without a number, since both have 0. It also goes for a copy of an office, which keeps its
number, so only use a handle or a program in both if it was issued before the copy was made.

**If you go back to a copy of an office, discard every handle and program that was issued since the
copy was made.** Just forget them: don't release them, or have them exit. The copy issues the same
ones again, so a call with one from the abandoned run may read or close a new channel, or end a new
program. Giving the office a number of its own doesn't help, since the copy has that number too.
Endpoint ids are given out again as well.

Endpoint ids count from 0 in each office, so an id doesn't say which office it's from.

## How it collects
If an endpoint's holders equal its copies in transit, no program holds it. When such an endpoint
loses a holder, it becomes a suspect. A collection follows the suspects' queues to others like them,
and counts the copies that it passes. An endpoint with a copy that wasn't counted can be received
from outside the group, so it survives, along with all that its queue leads to. The rest are closed.

So a collection's time depends only on those endpoints and their queues, and it takes next to none
if nothing has been released since the last one.

**Survivors are searched again, so collecting after each exit or release can take quadratic time.**
- **When.** An endpoint that no handle holds is searched by each collection in which it's a suspect,
  or a suspect leads to it. It becomes a suspect when its last handle is released, and again each
  time that a copy of it is dropped, as when a window exits without having read one. Nothing has to
  be nested deeply.
- **What it costs.** Each search passes every copy in that endpoint's queue, even copies of held
  endpoints. Messages that enclose nothing cost nothing. Say that 40,000 windows each have an unread
  copy of a service's endpoint, which has no handle, and 40,000 requests wait on it that each
  enclose an endpoint. Their exits take 10 to 20 s with a collection after each, and under 10 ms
  without. A chain of 40,000 that's collected each time it's wrapped in one more takes 19 s.
- **`examined` doesn't show it.** It counts queues, and not the copies in them, so it's never more
  than 1 for that service.
- **To avoid it,** collect after a batch of exits or releases, and not after each. Or keep a handle
  to an endpoint with a long queue until its copies have gone, since a held one is never searched.

A list takes time only for what it lists and sorts. The other calls take amortized constant time for
each message, handle and endpoint that they move or drop, however long the queue is. When an
endpoint becomes ready or stops being ready, the call also visits each of its owned handles. Memory
is reused, but never shrinks.

test/scale.stet printed these times on one core of a development machine, and peaked at 460 MB:

| Job | Time |
|-|-|
| Build, keep, strand and collect a loop of 10, with or without a million other endpoints open | 0.8 µs |
| Collect a loop of a million endpoints | 30 ms |
| Send and receive a message | 15 ns |
| Send, receive and release an endpoint | 42 ns |
| Replace an update that has an endpoint, with or without a million messages ahead of it | 20 ns |
| Start a program, wake it, list it and let it exit, with or without half a million others | 0.2 µs |
| An exit that closes a million endpoints, and wakes their peers | 30 ms |
| List a million ready handles | 15 ms |

## What's proved and what's tested
**Proved,** for any sequence of calls. Most of the claims are in office.stet, channels.stet,
mail.stet and programs.stet, and rules.stet defines their terms. An endpoint is *obtainable* from a
handle if the handle holds it, or if receiving would lead from the handle to it, in any number of
steps.

Closing:
- `collect` leaves open exactly the endpoints that are obtainable from some handle, and returns the
  ids of those that it closed.
- `release` and `exit` never close an endpoint that's obtainable from a handle that they don't
  release. Only these three calls close anything.
- An endpoint's holders are its handles plus its copies in unread messages. One with no holders is
  closed by the time that the call returns.
- A collection searches an endpoint's queue only if all of that endpoint's holders are in transit.
  `examined` is never more than the number of such endpoints in the office.

Mail:
- Messages arrive once each, in the order sent, with their bodies and endpoints. An open endpoint
  loses no message, apart from an update that's replaced. A closed one keeps none.
- `receive` gives the notice exactly when the partner has closed, the queue is empty, and that
  endpoint hasn't had the notice yet.
- An update replaces the newest message in its queue exactly when that message is an update too, and
  some handle holds each endpoint enclosed in it. The call returns whether it replaced one.
- An update ends up at the back of its queue, and no other message moves. An ordinary message is
  never replaced.
- An endpoint that was obtainable before an update is still obtainable from some handle after it.
  That may be only the sender's: the reader doesn't get the endpoints in an update that's replaced.

Handles and programs:
- A handle holds the same endpoint until it's released, and never works again afterward. No handle
  exists but those that the calls return.
- `status`, `owner` and `open_count` are right. Ids count up from 0, and are never reused.
- A new channel's handles have no owner. A duplicated or received handle gets the owner of the one
  that the call was made with. Only `give` changes a held handle's owner, and it changes nothing
  else.
- A new program owns nothing, and equals no earlier one. It runs until it exits, and then it owns
  nothing and never runs again.
- An exit releases exactly the handles that the program owns. It returns the id of each endpoint
  that it closed, once.
- `ready_handles` lists exactly the program's handles that would receive a message or the notice, by
  rising endpoint id. `ready_programs` lists exactly the programs that own such a handle, in the
  order that they were started. Neither has repeats.

Refusals and limits:
- A call is refused exactly when one of its handles is foreign or released, its program is foreign
  or has exited, or it sends to a partner that has closed. The reasons come in the order given
  above. A refused call changes nothing in the office.
- An office keeps the number that it was made with. A call fails with `ForeignHandle` exactly when
  one of its handles has another number, whatever else is wrong with the call.
- Room for endpoints, handles, messages and programs is only added when none is free. A closed
  endpoint's room is free once its partner has closed too, and a program's once it has exited.
- Every call ends, and none panics, unless 2^63 endpoints have been opened, 2^63 handles released or
  2^63 programs started.

**Where the proofs stop:**
- They count every handle that hasn't been released, even one that you've lost, or that was in the
  body of a dropped message. So its endpoint stays open, though no program could use it.
- They're checked with Int and Text as the body. They don't cover running out of memory, or any
  cleanup that a body runs when it's dropped.
- A handle or a program from another office with the same number can't corrupt this one, but it may
  be taken for one of its own. So may one that was issued after a copy that you've gone back to.
- `stet add` says that the package has 69 unproved guards, which are checks at run time that could
  panic. It counts them without using the claims, which show that only the one on 2^63 can fail.
  lostmail.stet says why it has no `must only panic explicitly`.

**Only tested:**
- That a collection spends no time on endpoints that no suspect leads to, except to tell and wake
  the peers of those that it closes. One test has 10,000 others that panic if they're searched, and
  another times collections among a million.
- How long calls take. Tests time lists, exits and wake-ups among half a million programs or
  handles, and updates behind a million messages.
- That a run of updates that replace one another takes the room of one.
- That the record of who owns what reuses its memory, and takes none if no handle has an owner.
- That `examined` is the real number of queues searched.
- That `release` and `exit` leave a stranded loop open until it's collected.
- That the body of a dropped, replaced or refused message is freed at once, and has its cleanup run.
- That another project can add the package and release with a body type of its own.
- That the examples on this page run as shown, and that their loops and the demo's show every
  message and notice, and keep no handle that they have no use for.
- That the demo goes on serving when a window exits, and that earlier requests don't slow it.

The tests also compare every call with a plain model, which finds the survivors by reading all the
mail, on generated calls and on every way to queue three endpoints on one another. One runs two
offices side by side, and gives each the other's handles and programs.
