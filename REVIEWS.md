# Reviews

## 2027-01-09, at e084021
**No bug found.** Updates depart from their ticket in one way, which is the first gap below.

### What was tried
All of it ran from new projects that had added the package.
- 2.3 million random calls in 5,000 runs, on two offices at once, against a model that was written
  for this review. They covered every call and every refusal. Every answer agreed, taking NOTES.md's
  rule for which updates stay.
- A release with odd bodies: a unique type, an empty record, none, NaN, 4 KB arrays, handles and
  whole offices. Also the least and greatest office numbers, and a copy of an office made between
  two updates.
- 250,000 and then a million of each of these: updates, refused updates, updates behind a very wide
  one that stays, handles given in shuffled order, ready handles to one endpoint, and a chain that's
  unwrapped with a collection at each step. Time grew about in step with size, to 3.6 s at most.
- README.md's four examples, the demo and test/scale.stet, which all ran as described.
- Four deliberate slips, in the order of a list, the test for being in transit, the test for a
  foreign handle, and an exit. The prover accepted none of them.

### Gaps for the owner to decide
README.md or NOTES.md names each of these, and each behaves as it says. The worst is first. The
channels are a1 and a2, and b1 and b2, as in the tickets.

1. **Updates that hand over an endpoint still pile up.** A million times, open a channel, send an
   update with a1 that encloses one end, and release that end. The ticket has all but the first
   replaced. None is, so a2 has a million messages to read, and the run takes 271 MB, against under
   14 MB for plain updates. This is the open question in NOTES.md. An update also stays when
   replacing it would lose nothing:
   - With a1, send an ordinary message and then an update, each enclosing b2, and release b2. The
     next update returns false, though the ordinary message still leads to b2.
   - Queue a2 on itself and release it, so that nobody can read it. The million updates then pile
     up there (251 MB) until a collection.

   README.md's advice, to keep the handle until the next update is sent, does stop the pile. But the
   reader then never gets that endpoint. Send a message with b1, an update with a1 that encloses b2,
   and another update, and release b2. It closes with its message unread, and b1 gets the notice.
2. **A server that keeps the handles it receives gets slower with each request.** Give a2 to a
   program. In each round, send a request with a1 that encloses b1, receive it, and pass one message
   each way between the new handle and b2. Leave that handle for the exit to release, as the demo's
   loop does. 10,000 rounds take 0.9 s, and 40,000 take 11 s. If a2 has no owner, a million take
   0.15 s. The ticket on programs allows this cost, but the demo is what callers will copy.
3. **Gaps that the owner has already settled,** listed since they can still hurt:
   - Two offices that were made without a number take each other's handles. Releasing one's handle
     in the other closed an endpoint that was still held, with no failure.
   - A handle in a body counts as held, and updates make that easier to trip on. Send an update
     whose body is b2, and replace it. Nobody can receive b2 now, but a collection leaves it open,
     and b1 is never told.
   - Collecting each time that a chain is wrapped in one more endpoint took 1 s for 10,000, and 21 s
     for 40,000.

## 2027-01-09, again, at db9bb9c
**No bug found.** The code is the same as above, so this review looked where that one didn't. Its
gaps are all still there, and the ones below are in addition.

### What was tried
- 100,000 small graphs of queues, and four of a million channels, each built so that its stranded
  endpoints were known beforehand. They shared an office, so its memory was reused, and were let go
  by shuffled releases or by an exit. The right endpoints closed, each peer had one notice, and all
  the survivors' mail arrived. The small ones ran in 13 MB or less.
- Other builds. The tests pass as JavaScript and as Wasm, apart from three that only run natively.
  test/scale.stet passes as JavaScript and as a development build.
- Other callers: a library called from Python, a library that proves its own claims from the
  package's, a release under `must only panic explicitly` with a recursive body type, and 50 tasks
  that shared an office. Handles can't be forged, and a `must finish` body doesn't compile.
- Five million bodies with a cleanup, which were read, replaced, refused, collected or dropped. The
  cleanups added up to one each, as they did for 900,000 in a task that panicked. A 10 MB body is
  passed as quickly as a small one. The compiler refused a cleanup that called back into its shared
  office, and an isolated task that could have left an office half changed.
- The tickets' "close to today's speed", with the scale test from before programs were added.
  Updates added under 10% to each job. With programs too, the worst took 41 ms, up from 32 ms.

### Gaps for the owner to decide
In each of these the package does what its documents say. The worst is first.

1. **The examples' loops go wrong when a peer closes,** and callers will copy them.
   - In the demo, have the clock send "what time is it?" and the editor send "hello", let the clock
     exit, and call `serve`. The reply fails with `PartnerClosed`, which ends the whole desktop with
     exit code 1, and "hello" is never read. The demo's own script never does this.
   - README.md's loop for updates, `while office.receive(window) is :message(body, _)`, uses up the
     notice without showing it, and loses any handles that arrive. Send an update with the
     compositor's handle that encloses b2, release both, and run that loop. The window's next
     receive gives no notice. b2 stays open through a collection, so b1 is never told.
2. **Collecting after each exit can take quadratic time with no deep nesting,** which is the only
   case that README.md warns of. Send a service's endpoint to each of n windows that don't read it,
   queue n requests on the service that each enclose a held endpoint, and release the service's
   handle. Then let the windows exit, and collect after each. 10,000 take 1.1 s and 40,000 take
   18 s, against 0.03 s without the collections. `examined` is never more than 1, so it gives no
   hint. The owner has settled that survivors may be searched again.
3. **Going back to a copy of an office lets a handle from the abandoned run work on a new channel.**
   Copy an office, open a1 and a2, assign the copy back, and open b1 and b2. Now a1 equals b1, and
   releasing a1 closes b1 with its mail unread. README.md's warning about copies covers this, but
   giving each office its own number doesn't help, since a copy keeps its number.
