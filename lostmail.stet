// Simulated message channels whose endpoints can travel inside messages, with a collector for the
// endpoints that get stranded in one another's unread queues.

pub module

part collector

import ./internals/handles
import ./internals/queues { Pool, Queue }

// One program's hold on an endpoint. Use it only with the PostOffice that it came from.
pub type Handle = handles.Handle

// Names an endpoint without holding it. Endpoints are numbered from 0 in the order that they were
// opened, and a number is never reused.
pub type EndpointId = distinct Int

// A message comes with a new handle for each endpoint that was enclosed in it, in the same order.
pub type Delivery<Body: Owned> = message(Body, List<Handle>) | partner_closed | empty

// An endpoint's holders are its handles plus its copies in transit, which are in unread messages.
pub data Status { id: EndpointId, holders: Size, in_transit: Size, is_partner_open: Bool }

// A call that's refused changes nothing.
pub data ReleasedHandle {}
pub data PartnerClosed {}

ReleasedHandle is Shown {
  fn text(self) -> Text { "the handle has been released" }
}

PartnerClosed is Shown {
  fn text(self) -> Text { "the other end of the channel has closed" }
}

// Nothing can arrive once the partner has closed, so the notice is always the last delivery, and
// needs no place in the queue.
type State = connected | notice_waiting | notice_read | closed

type Endpoint {
  id: EndpointId,
  state: State = :connected,
  holders: Size = 1,
  in_transit: Size = 0,
  letters: Queue = Queue(),

  // The slots of the endpoints in all those letters. They have a queue of their own, so that they
  // can be found without passing over letters that have none.
  enclosures: Queue = Queue(),
  suspect_position: Size? = none,
}

type Letter<Body: Owned> { body: Body, enclosure_count: Size }

// All the channels of one simulation. Body is what a message says.
pub type PostOffice<Body: Owned> {
  // A channel's two ends are side by side, and their slots are reused once both have closed.
  endpoints: List<Endpoint>,
  vacant_pairs: List<Size>,
  handles: handles.Table,
  letters: Pool<Letter<Body>>,
  enclosures: Pool<Size>,
  opened_count: Int,
  pub readonly open_count: Size,

  // Where the next collection will start. collector.stet says which endpoints belong here.
  suspects: List<Suspect>,

  // This is empty between calls, and is only kept for its memory.
  worklist: List<Size>,
}
  // A released handle never works again.
  claim every pub method {
    every released: Handle {
      if (old self).was_released(released) { @was_released(released) and not @is_held(released) }
    }
  }

pub spec fn PostOffice.is_held(self, handle: Handle) -> Bool { @handles.get(handle) is not none }

pub spec fn PostOffice.was_released(self, handle: Handle) -> Bool { @handles.has_expired(handle) }

fn partner_of(slot: Size) -> Size { slot ^ 1 }

pub fn PostOffice.new() -> PostOffice<Body> {
  PostOffice {
    endpoints: [],
    vacant_pairs: [],
    handles: handles.Table(),
    letters: Pool.new(),
    enclosures: Pool.new(),
    opened_count: 0,
    open_count: 0,
    suspects: [],
    worklist: [],
  }
}

// Returns a handle to each end of a new channel. What's sent with one is received with the other.
pub fn PostOffice.open_channel(edit self) -> (Handle, Handle) {
  first = Endpoint { id: EndpointId(@opened_count) }
  second = Endpoint { id: EndpointId(@opened_count + 1) }
  slot = @vacant_pairs.pop() else @endpoints.size
  if slot == @endpoints.size {
    @endpoints.extend([first, second])
  } else {
    @endpoints[slot] = first
    @endpoints[slot + 1] = second
  }

  @opened_count += 2
  @open_count += 2
  (@handles.add(slot), @handles.add(slot + 1))
}

// Returns another hold on the same endpoint, which has to be released too.
pub fn PostOffice.duplicate(edit self, handle: Handle) -> Handle fails ReleasedHandle {
  claim fails == not (old self).is_held(handle)
  claim if fails { identical(self, old self) }

  slot = @slot_of(handle)
  @endpoints[slot].holders += 1
  @handles.add(slot)
}

// Queues a message on the other end of the channel, with a copy of each enclosed endpoint. The
// sender keeps its own handles, so to hand an endpoint over, release it afterward.
pub fn PostOffice.send(edit self, handle: Handle, take body: Body, enclosed: [Handle] = [])
    fails PartnerClosed | ReleasedHandle {
  claim succeeds
    == (old @is_held(handle)
      and enclosed.all(each => (old self).is_held(each))
      and (old self).status(handle).is_partner_open)
  claim if fails { identical(self, old self) }

  slot = @slot_of(handle)
  for each in enclosed { _ = @slot_of(each) }
  if @endpoints[slot].state is not :connected { fail PartnerClosed {} }

  to = partner_of(slot)
  @letters.push(edit @endpoints[to].letters, Letter { body, enclosure_count: enclosed.size })
  for each in enclosed {
    sent = @handles.get(each) else panic("the enclosed handles were checked")
    @endpoints[sent].holders += 1
    @endpoints[sent].in_transit += 1
    @enclosures.push(edit @endpoints[to].enclosures, sent)
  }
}

// Takes the oldest unread message, and never waits. If the partner has closed, its last message is
// followed by one :partner_closed, and after that the queue stays empty.
pub fn PostOffice.receive(edit self, handle: Handle) -> Delivery<Body> fails ReleasedHandle {
  claim fails == not (old self).is_held(handle)
  claim if fails { identical(self, old self) }

  slot = @slot_of(handle)
  letter = @letters.pop(edit @endpoints[slot].letters) else {
    if @endpoints[slot].state is not :notice_waiting { return :empty }
    @endpoints[slot].state = :notice_read
    return :partner_closed
  }

  // Each copy in transit becomes a handle, so no endpoint's total of holders changes.
  var received = List<Handle>()
  for _ in 0..letter.enclosure_count {
    arrived = @enclosures.pop(edit @endpoints[slot].enclosures)
      else panic("a letter's enclosures are queued with it")
    @endpoints[arrived].in_transit -= 1
    @acquit(arrived)
    received.push(@handles.add(arrived))
  }

  :message(letter.body, received)
}

// Gives up a hold. If it was the endpoint's last holder, the endpoint closes at once, and so does
// any endpoint whose last holder was in the messages that this drops.
pub fn PostOffice.release(edit self, handle: Handle) fails ReleasedHandle {
  claim fails == not (old self).is_held(handle)
  claim if fails { identical(self, old self) }
  claim if succeeds { @was_released(handle) and not @is_held(handle) }

  slot = @handles.remove(handle) else fail ReleasedHandle {}
  @drop_holder(slot)

  // This isn't recursive, since endpoints can be nested in one another's queues to any depth.
  while @worklist.pop() is some(unheld) {
    while @enclosures.pop(edit @endpoints[unheld].enclosures) is some(enclosed) {
      @endpoints[enclosed].in_transit -= 1
      @drop_holder(enclosed)
    }

    @close(unheld)
  }
}

pub fn PostOffice.status(self, handle: Handle) -> Status fails ReleasedHandle {
  claim fails == not @is_held(handle)

  Endpoint { id, holders, in_transit, state, .. } = @endpoints[@slot_of(handle)]
  Status { id, holders, in_transit, is_partner_open: state is :connected }
}

fn PostOffice.slot_of(self, handle: Handle) -> Size {
  @handles.get(handle) else fail ReleasedHandle {}
}

// Adds the endpoint to the worklist if this was its last holder, or to the suspects if the holders
// that are left are all in transit.
fn PostOffice.drop_holder(edit self, slot: Size) {
  @endpoints[slot].holders -= 1
  if @endpoints[slot].holders == 0 {
    @acquit(slot)
    @worklist.push(slot)
  } else if @endpoints[slot].is_candidate() {
    @suspect(slot)
  }
}

// Drops an endpoint's unread letters, and leaves a notice for its partner if that's still open.
fn PostOffice.close(edit self, slot: Size) {
  require @endpoints[slot].state is not :closed, @endpoints[slot].enclosures.is_empty()

  while @letters.pop(edit @endpoints[slot].letters) is not none {}
  if replace(edit @endpoints[slot].state, :closed) is :connected {
    @endpoints[partner_of(slot)].state = :notice_waiting
  } else {
    @vacant_pairs.push(min(slot, partner_of(slot)))
  }

  @open_count -= 1
}
