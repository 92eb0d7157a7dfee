# Notes

## Open questions about the spec
- **Should an office refuse another office's handles?** It doesn't, so a caller who mixes them up
  can silently read or close an endpoint that someone else holds. Two new offices are identical
  values, so telling them apart takes either a name that the caller passes to `new`, or a random
  one, for which every user would have to grant the package `Random`. Both break existing callers.
- **Should a handle inside a body count as in transit?** It counts as held, since the package can't
  see into a body. If the message is never read, that endpoint never closes and its peer is never
  told. The alternative is to allow only bodies that can't hold a handle, such as bytes.
- **Should a refused send give its body back?** It drops it, which matters for a body that can't be
  copied. The alternative is to return it inside the failure, which changes the failures' types.
- **Does sending an endpoint give it away?** The spec counts "copies in transit", so a message
  carries a copy, and the sender keeps its own hold until it releases it, as with Unix sockets.
- **Who gets the notice if several programs hold the surviving peer?** The spec gives one notice to
  each peer, so it goes to whichever holder reads it first, as a message does.
- **When does collection run?** The spec doesn't say, so it runs only when the caller asks.
- **May a collection search the same survivors again?** It does whenever a new suspect leads to
  them. They're in transit, so the spec allows it, but collecting after every release can take
  quadratic time in all. Cutting that down would take a link from each endpoint back to the queues
  that it's in, which every send and receive would have to keep up.

## Rules that must always hold
1. An endpoint that any program holds, or could obtain by receiving, however many steps that takes,
   is never closed, and loses none of its unread messages.
2. After a collection, every other endpoint is closed. Being able to send to a queue keeps nothing
   in it alive.
3. Each surviving peer gets exactly one notice when its partner closes, and none before.
4. Collection examines only endpoints in transit, however many others are open.
5. Messages arrive once each, in the order sent, with the endpoints that were put in them.
6. A handle works until it's released, and never again. A refused call changes nothing in the
   office.
7. An endpoint's holders are its handles plus its copies in unread messages, and it closes as soon
   as it has none.
8. A closed endpoint's unread messages are dropped, and their memory is reused.

## Other rules
- The notice comes after the messages that the partner sent before it closed. If the peer is in
  transit, the notice waits for whoever receives the peer.
- A send to a stranded endpoint succeeds until that endpoint is collected, and the message is then
  dropped with the rest of its queue.
