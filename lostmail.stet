// Simulated message channels whose endpoints can travel inside messages, with a collector for the
// endpoints that get stranded in one another's unread queues.
//
// This file has the public types for channels and messages. The calls are in its parts.

pub module

// `must only panic explicitly` can't go here. It passes, but then a user's release rejects the
// guards in their PostOffice<Body>, since it won't use the claims for those. So each call claims
// `never panics`, apart from `serials.advance`, which would take centuries to overflow.
must be proved
must terminate

// PostOffice and its calls, and the terms that their claims are written in.
part office, channels, mail, programs, rules

// The inner steps. They're parts because `stet add` tells the user that a loop may not terminate if
// it's in a module of its own and only a claim shows that it ends, even though it's still proved.
part closing, collector, groups, network, owners

// The terms and lemmas that only the proofs need.
part proofs/collecting, proofs/mail, proofs/obtaining, proofs/owning, proofs/terms

import ./handles
import ./queues { Cursor, Pool, Queue }
import ./roster { Roster }
import ./serials

// One hold on an endpoint, which keeps it open whether or not a program owns the handle. It belongs
// to the number of the PostOffice that issued it, and an office with any other number refuses it.
pub type Handle = handles.Handle

// Names an endpoint without holding it. Endpoints are numbered from 0 in the order that they were
// opened, and a number is never reused.
pub type EndpointId = distinct Int

// A message comes with a new handle for each endpoint that was enclosed in it, in the same order.
pub type Delivery<Body: Owned> = message(Body, List<Handle>) | partner_closed | empty

// An endpoint's holders are its handles plus its copies in transit, which are in unread messages.
pub data Status { id: EndpointId, holders: Size, in_transit: Size, is_partner_open: Bool }

pub data Collection {
  // The endpoints that were stranded, in no particular order.
  closed: List<EndpointId>,

  // How many endpoints had their queues searched. Each of them was in transit and had no handle.
  examined: Size,
}

// A call that's refused changes nothing in the office.
pub data ForeignHandle {}
pub data ReleasedHandle {}
pub data PartnerClosed {}

ForeignHandle is Shown {
  fn text(self) -> Text { "the handle belongs to another office" }
}

ReleasedHandle is Shown {
  fn text(self) -> Text { "the handle has been released" }
}

PartnerClosed is Shown {
  fn text(self) -> Text { "the other end of the channel has closed" }
}
