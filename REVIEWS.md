# Reviews

## 2027-01-09, at e084021
**No bug found.** Updates depart from their ticket in one way, which is the first gap below.

### What was tried
All of it ran from new projects that had added the package.
- 2.3 million random calls in 5,000 runs, on two offices at once, against a model that was written
  for this review. They covered every call and every refusal. Every answer agreed, taking NOTES.md's
  rule for which updates stay.
- A release with odd bodies: a unique type, an empty record, none, NaN, 4 KB arrays, handles and
  whole offices. Also the least and greatest office numbers, and a copy of an office made between
  two updates.
- 250,000 and then a million of each of these: updates, refused updates, updates behind a very wide
  one that stays, handles given in shuffled order, ready handles to one endpoint, and a chain that's
  unwrapped with a collection at each step. Time grew about in step with size, to 3.6 s at most.
- README.md's four examples, the demo and test/scale.stet, which all ran as described.
- Four deliberate slips, in the order of a list, the test for being in transit, the test for a
  foreign handle, and an exit. The prover accepted none of them.

### Gaps for the owner to decide
README.md or NOTES.md names each of these, and each behaves as it says. The worst is first. The
channels are a1 and a2, and b1 and b2, as in the tickets.

1. **Updates that hand over an endpoint still pile up.** A million times, open a channel, send an
   update with a1 that encloses one end, and release that end. The ticket has all but the first
   replaced. None is, so a2 has a million messages to read, and the run takes 271 MB, against under
   14 MB for plain updates. This is the open question in NOTES.md. An update also stays when
   replacing it would lose nothing:
   - With a1, send an ordinary message and then an update, each enclosing b2, and release b2. The
     next update returns false, though the ordinary message still leads to b2.
   - Queue a2 on itself and release it, so that nobody can read it. The million updates then pile
     up there (251 MB) until a collection.

   README.md's advice, to keep the handle until the next update is sent, does stop the pile. But the
   reader then never gets that endpoint. Send a message with b1, an update with a1 that encloses b2,
   and another update, and release b2. It closes with its message unread, and b1 gets the notice.
2. **A server that keeps the handles it receives gets slower with each request.** Give a2 to a
   program. In each round, send a request with a1 that encloses b1, receive it, and pass one message
   each way between the new handle and b2. Leave that handle for the exit to release, as the demo's
   loop does. 10,000 rounds take 0.9 s, and 40,000 take 11 s. If a2 has no owner, a million take
   0.15 s. The ticket on programs allows this cost, but the demo is what callers will copy.
3. **Gaps that the owner has already settled,** listed since they can still hurt:
   - Two offices that were made without a number take each other's handles. Releasing one's handle
     in the other closed an endpoint that was still held, with no failure.
   - A handle in a body counts as held, and updates make that easier to trip on. Send an update
     whose body is b2, and replace it. Nobody can receive b2 now, but a collection leaves it open,
     and b1 is never told.
   - Collecting each time that a chain is wrapped in one more endpoint took 1 s for 10,000, and 21 s
     for 40,000.
