# Notes

## Open questions about the spec
None.

## Rules that must always hold
1. An endpoint is never closed while any handle holds it, or could obtain it by receiving, however
   many steps that takes. It doesn't matter whether that handle has an owner.
2. After a collection, every other endpoint is closed. Being able to send to a queue keeps nothing
   in it alive.
3. An endpoint's holders are its handles plus its copies in unread messages, and it closes as soon
   as it has none.
4. A closed endpoint's unread messages are dropped, and their memory is reused.
5. Each surviving peer gets exactly one notice when its partner closes, and none before.
6. Collection examines only endpoints in transit, however many others are open. Waking a peer
   doesn't count as examining it.
7. An open endpoint loses no unread message, apart from an update that a later one in the same queue
   replaces, so a reader always gets the latest. Whatever arrives does so once, in the order sent,
   with the endpoints that were put in it.
8. A handle works until it's released, and never again. It's foreign to every office with another
   number, and never to its own. A call with a released or foreign handle is refused, and any
   refused call leaves the office exactly as it was.
9. An exit releases exactly the handles that the program owns, so by rule 1 it closes nothing that
   another handle could obtain. The program then owns nothing, and never runs again.
10. No wake-up is lost and none is false: a running program's list has exactly its ready handles,
    and the program is listed exactly when it has one.
11. Whenever a window exits, the demo goes on serving the others, and the compositor gets exactly
    one notice once that window's endpoint has closed.
12. No loop in the demo or README.md uses up a notice unseen, or keeps a handle that it has no use
    for. That includes those that came with a message, and the one that received the notice.
13. Every example in README.md runs as shown.

## Other rules
- Handles that belong to different numbers are never equal, and nor are programs.
- A program's ready handles to the same endpoint are listed in no particular order.
- A copy in transit has no owner, so the sender's exit doesn't take it back.
- A peer's holders share its one notice, which goes to whichever reads it first. If the peer is in
  transit, the notice waits for whoever receives the peer.
- A send to a stranded endpoint succeeds until that endpoint is collected, and the message is then
  dropped with the rest of its queue.
- An update replaces one message at most. A stale one that was passed over is never replaced later.
