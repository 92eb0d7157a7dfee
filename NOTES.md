# Notes

## Open questions about the spec
None.

## Rules that must always hold
1. An endpoint that any program holds, or could obtain by receiving, however many steps that takes,
   is never closed, and loses none of its unread messages, apart from an update that's replaced.
2. After a collection, every other endpoint is closed. Being able to send to a queue keeps nothing
   in it alive.
3. Each surviving peer gets exactly one notice when its partner closes, and none before.
4. Collection examines only endpoints in transit, however many others are open. Waking a peer
   doesn't count as examining it.
5. An ordinary message is never replaced. Whatever arrives does so once, in the order sent, with the
   endpoints that were put in it.
6. A handle works until it's released, and never again. A refused call changes nothing in the
   office.
7. An endpoint's holders are its handles plus its copies in unread messages, and it closes as soon
   as it has none.
8. A closed endpoint's unread messages are dropped, and their memory is reused.
9. A handle from an office with another number never reads, sends on, copies, reports on or closes
   anything here. The call is refused, and the office is exactly as it was.
10. An office never calls one of its own handles foreign.
11. An exit releases exactly the handles that the program owns, and never closes an endpoint that
    could be obtained from any other handle.
12. No wake-up is lost and none is false: a running program's list has exactly its ready handles,
    and the program is listed exactly when it has one.
13. An exited program owns nothing, and never runs again.
14. An update is only ever replaced by a later one in the same queue, so a reader always gets the
    latest.
15. Whenever a window exits, the demo goes on serving the others, and the compositor gets exactly
    one notice once that window's endpoint has closed.
16. No loop in the demo or README.md uses up a notice unseen, or keeps a handle that it has no use
    for. That includes the handle that received the notice.
17. Every example in README.md runs as shown.

## Other rules
- Handles that belong to different numbers are never equal, and nor are programs.
- No two programs that an office started are equal, even after one exits.
- Giving a handle changes no count of holders, and giving it to its owner does nothing.
- A handle with no owner counts as held by a program in rule 1.
- A program's ready handles to the same endpoint are listed in no particular order.
- A copy in transit has no owner, so the sender's exit doesn't take it back.
- The notice comes after the messages that the partner sent before it closed. If the peer is in
  transit, the notice waits for whoever receives the peer.
- A send to a stranded endpoint succeeds until that endpoint is collected, and the message is then
  dropped with the rest of its queue.
- A handle inside a body counts as held, and not as in transit.
- A refused send drops its body, whatever the reason for the refusal.
- A send encloses a copy, and the sender keeps its own hold.
- The holders of one peer share its one notice, which goes to whichever reads it first.
- Collection runs when the caller asks for it, and at no other time.
- An update replaces the newest unread message in its queue if that's an update too, and a handle
  holds each endpoint in it. The stale one's body and copies are dropped at once.
- An update replaces one message at most. A stale one that was passed over is never replaced later.
- The demo drops a reply to a window that has gone, and hides no other failure.
- Once the demo has served a message, it keeps no handle that came with it.
