# lostmail

This Stet package simulates message channels whose endpoints can travel inside messages, as they do
between the small programs of a tiling desktop.

An endpoint closes as soon as nothing holds it, and its peer gets one notice. But one that's queued
on itself, or in a loop of queues, is always held, though nobody can ever read it. `collect` finds
and closes those, and runs only when you call it. An endpoint survives if it's *obtainable*, which
means that some handle holds it, or could get it by receiving, however many steps that takes. Being
able to send to a queue keeps nothing in it alive.

## Using it
Add this folder to your project with `stet add PATH/TO/FOLDER local/lostmail`. Then put this in
src/main.stet, and run it with `stet run src/main.stet`.

```stet
import local/lostmail { PostOffice }

fn main() {
  var office = PostOffice<Text>.new()  // A message's body can be of any type.
  (peer, lost) = office.open_channel()

  office.send(peer, "your own endpoint", [lost])  // This puts a copy of lost in its own queue.
  office.release(lost)                            // Now nobody can read that queue.

  Console.print("closed {office.collect().closed.size}")  // closed 1
  if office.receive(peer) is :partner_closed { Console.print("the peer was told") }
}
```

A `Handle` is one hold on an endpoint, which it keeps open until it's released.

| Call | What it does |
|-|-|
| `new(number = 0)` | Returns an empty office. Its [number](#running-several-offices) can be any Int. |
| `open_channel()` | Returns a handle to each end of a new channel. |
| `send(handle, body, enclosed = [])` | Queues a message on the other end, with a copy of each enclosed endpoint. The sender keeps its handles. |
| `send_update(handle, body, enclosed = [])` | Sends an [update](#updates), and returns whether it replaced a stale one. |
| `receive(handle)` | Returns `:message(body, handles)`, `:empty`, or once, after the partner's last message, the notice `:partner_closed`. It never waits. The handles are new, and yours to release. |
| `duplicate(handle)` | Returns another hold on the same endpoint. |
| `release(handle)` | Gives up a hold. An endpoint that closes drops its unread messages. |
| `collect()` | Closes the stranded endpoints. Returns their ids, and how many endpoints it examined. |
| `status(handle)` | Returns the endpoint's id, its holders, its copies in transit, and whether its partner is open. |
| `open_count` | Gives the number of open endpoints. |

A call is refused for the first of these that applies, and an enclosed handle counts like any other:
1. `ForeignHandle` and then `ForeignProgram`, for one from an office with another number.
2. `ReleasedHandle` and then `ExitedProgram`.
3. `PartnerClosed`, for a send to an end that has closed.

**A refused send drops its body.** If you can't afford to lose it, first ask for the `status` of
each handle.

**In a loop, match all three of `receive`'s answers.** One that only looks for `:message(body, _)`
uses up the notice unseen, and loses the handles that arrive.

**Don't put a handle in a body.** It still counts as held, and not as in transit. If it has no owner
and the message is never read, its endpoint never closes. If it has one, that program's exit
releases it, even after the message has been read.

## Running the demo and the checks
Run these in this folder.

```sh
stet run demo/main.stet         # Simulates a desktop, in which two windows strand each other.
stet prove --thorough           # Proves the claims, in a minute or two.
stet test --thorough --scripts  # Runs the tests, and the scripts in test/.
```

## Programs
A program owns handles. You can ask which programs have mail, and an exit releases all that one
owns.

```stet
import local/lostmail { PostOffice }

fn main() {
  var office = PostOffice<Text>.new()
  window = office.start_program()
  (compositor, inbox) = office.open_channel()
  office.give(inbox, window)
  office.send(compositor, "redraw")

  // This receives once with each ready handle. One that has more waiting stays ready.
  for program in office.ready_programs() {
    for handle in office.ready_handles(program) {
      match office.receive(handle) {
        :message(body, arrived) => {
          Console.print(body)  // redraw
          for each in arrived { office.release(each) }
        }
        :partner_closed => {
          Console.print("the compositor has gone")
          office.release(handle)
        }
        :empty => {}
      }
    }
  }

  Console.print("closed {office.exit(window).size}")  // closed 1
  if office.receive(compositor) is :partner_closed { Console.print("the compositor was told") }
}
```

| Call | What it does |
|-|-|
| `start_program()` | Returns a new `Program`, which can be compared and used as a key. |
| `give(handle, program)` | Makes the program the handle's owner, and changes nothing else. |
| `owner(handle)` | Returns the program that owns the handle, or none. |
| `exit(program)` | Releases its handles, and returns the ids that closed, in no particular order. A loop that it strands stays open until `collect`. |
| `ready_handles(program)` | Returns its handles that would receive a message or the notice, by rising endpoint id. |
| `ready_programs()` | Returns the programs that own a ready handle, in the order that they were started. |

A new channel's handles have no owner. One that comes from `duplicate` or `receive` gets the owner,
if any, of the handle that the call was made with.

**A list says what was ready when you asked.** Another handle may take the mail first, so expect
`:empty`. The list may also name a program that has since exited, or a handle that has since been
released or given away.

**Release the handles that came with a message,** unless you have a use for them. Don't leave them
for the exit. One that you keep holds its endpoint open, with its mail, so the peer is never told.
It's listed as ready, so your loop may take a message or a notice that was meant for another holder.
It also takes memory, and slows its endpoint's wake-ups: 40,000 requests that enclose the same
endpoint take 11 s if you keep the handles, and 10 ms if you don't.

**Whoever asked may have gone by the time that you reply.** Catch `PartnerClosed` from that send,
and no other failure, and go on serving, as the demo does. The notice still comes.

## Updates
When only the latest message matters, such as where the pointer is, send it as an update. If the
newest unread message in the queue is an update too, the new one replaces it, whichever handle sent
it. The stale one's body and its copies of endpoints are dropped at once, so the reader never gets
them. In all else, an update is like an ordinary message.

```stet
import local/lostmail { PostOffice }

fn main() {
  var office = PostOffice<Text>.new()
  (compositor, window) = office.open_channel()

  office.send_update(compositor, "at 1")
  office.send_update(compositor, "at 2")  // This replaces "at 1".
  office.send(compositor, "click")
  office.send_update(compositor, "at 3")  // "at 2" stays, since the click is behind it.

  loop {
    match office.receive(window) {
      :message(body, arrived) => {
        Console.print(body)  // at 2, click, at 3
        for each in arrived { office.release(each) }
      }
      :partner_closed => {
        Console.print("the compositor has gone")
        office.release(window)  // Nothing more can arrive, so don't run the loop again.
        break
      }
      :empty => break
    }
  }
}
```

**A stale update stays if it encloses an endpoint that no handle holds,** since reading it may be
the only way to obtain that endpoint. It stays even if there's another way, or nobody can read the
queue. So if you hand over an endpoint in every update, they pile up. To have them replaced, keep
your handle until you've sent the next one.

## Running several offices
Give each office its own number, so that it refuses the others' handles and programs. Endpoint ids
count from 0 in each office, so an id doesn't say which office it's from.

```stet
import local/lostmail { PostOffice }

fn main() {
  var work = PostOffice<Text>.new(1), home = PostOffice<Text>.new(2)
  (editor, _) = work.open_channel()
  _ = home.open_channel()

  home.release(editor) catch e { Console.print("{e}") }  // the handle belongs to another office
  Console.print("{home.open_count} still open")          // 2 still open
}
```

**Offices with the same number can't be told apart.** One can't be corrupted by the other's handle
or program, but is likely to take it for its own, and so to read or close the wrong endpoint. Two
that were made without a number both have 0. A copy of an office keeps its number, so only use a
handle or a program in both if it was issued before the copy was made.

**If you go back to a copy, forget every handle and program that was issued since it was made.**
Don't release them, or have them exit. Whatever the office's number, the copy issues the same ones
again, and the same endpoint ids. So an old one may read or close a new channel, or end a new
program.

## How long calls take
A collection starts from the endpoints that have lost a holder since the last one, and have no
handle left. It searches their queues, and those of any others with no handle that these lead to. A
list takes time only for what it lists and sorts. The other calls take amortized constant time for
each message, handle and endpoint that they move or drop. When an endpoint becomes ready or stops
being ready, they also visit each of its owned handles. Memory is reused, but never shrinks.

On one core, sending and receiving a message takes about 15 ns, and collecting a loop of a million
endpoints takes about 30 ms. test/scale.stet prints these times and others.

**Survivors are searched again, so collecting after each exit or release can take quadratic time.**
That happens to an endpoint with no handle whenever one of its copies has been dropped, or another
search leads to it. Each search passes every copy in its queue, even those of held endpoints, and
`examined` doesn't show that, since it counts queues. Say that 40,000 windows each have an unread
copy of such an endpoint, and 40,000 requests wait on it that each enclose an endpoint. Their exits
take 10 to 20 s with a collection after each, and under 10 ms without. A chain of 40,000 that's
collected each time it's wrapped in one more is as slow. So collect after a batch of exits or
releases, or keep a handle to an endpoint with a long queue until its copies have gone.

## What's proved and what's tested
**These are proved,** for any sequence of calls. Most of the claims are in office.stet,
channels.stet, mail.stet and programs.stet, and rules.stet defines their terms.
- `collect` leaves open exactly the obtainable endpoints. `release` and `exit` never close one
  that's obtainable from a handle that they don't release, and no other call closes anything.
  `collect` and `exit` return just the ids that they closed.
- An endpoint's holders are its handles plus its copies in unread messages, and one with none is
  closed by the time that the call returns.
- A collection only searches the queues of endpoints whose holders are all in transit, and
  `examined` is never more than their number.
- Messages arrive once each, in the order sent, with their bodies and endpoints. An open endpoint
  loses none but a replaced update, and a closed one keeps none.
- `receive` gives the notice exactly when the partner has closed, the queue is empty, and that
  endpoint hasn't had it yet.
- An update replaces a message exactly when [Updates](#updates) says, and returns whether it did.
  Whatever was obtainable still is, though perhaps only by the sender.
- A handle holds the same endpoint until it's released, and never works again. None exists but those
  that the calls return. `status`, `owner` and `open_count` are right, and no id is reused.
- Handles get their owners as [Programs](#programs) says, and the two ready lists are exact, in
  order and without repeats. A new program owns nothing and equals no earlier one. An exit releases
  exactly its handles, and it never runs again.
- A call is refused exactly for the reasons above, in that order, and then changes nothing in the
  office. An office keeps its number.
- Room for endpoints, handles, messages and programs is only added when none is free. An endpoint's
  room is free once both ends of its channel have closed.
- Every call ends, and none panics, unless 2^63 endpoints have been opened, handles released or
  programs started. `stet add` reports 67 unproved guards, which are checks that could panic,
  because it counts them without using the claims.

The proofs count every handle that hasn't been released, so one that you've lost, or that was in a
dropped body, still keeps its endpoint open. They're checked with Int and Text as the body. They
don't cover running out of memory, or any cleanup that a body runs when it's dropped.

**These are only tested:**
- A crowd of other endpoints, programs or messages doesn't slow a call. A collection spends no time
  on endpoints that it isn't led to, except to tell and wake the peers of those that it closes.
- `examined` is the real number of queues searched.
- `release` and `exit` leave a stranded loop open.
- Updates that replace one another take the room of one. The record of who owns what reuses its
  memory, and takes none if no handle has an owner.
- The body of a dropped, replaced or refused message is freed at once, and has its cleanup run.
- Another project can add the package, and release with a body type of its own.
- The examples here run as shown. Their loops and the demo's show every message and notice, and keep
  no handle that they have no use for. test/readme.sh says how to add an example.
- The demo goes on serving when a window exits, and earlier requests don't slow it.

The tests also compare every call with a plain model, tests/model.tests, which finds the survivors
by reading all the mail.
