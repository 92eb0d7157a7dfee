// Simulated message channels whose endpoints can travel inside messages, with a collector for the
// endpoints that get stranded in one another's unread queues.

pub module

import ./internals/handles
import ./internals/queues { Pool, Queue }

// One program's hold on an endpoint. Use it only with the PostOffice that it came from.
pub type Handle = handles.Handle

// Names an endpoint without holding it. Endpoints are numbered from 0 in the order that they were
// opened, and a number is never reused.
pub type EndpointId = distinct Int

pub type Delivery<Body: Owned> = message(Body) | partner_closed | empty

pub data Status { id: EndpointId, holders: Size, is_partner_open: Bool }

// A call that's refused changes nothing.
pub data ReleasedHandle {}
pub data PartnerClosed {}

ReleasedHandle is Shown {
  fn text(self) -> Text { "the handle has been released" }
}

PartnerClosed is Shown {
  fn text(self) -> Text { "the other end of the channel has closed" }
}

// Nothing can arrive once the partner has closed, so the notice is always the last delivery, and
// needs no place in the queue.
type State = connected | notice_waiting | notice_read | closed

type Endpoint {
  id: EndpointId,
  state: State = :connected,
  holders: Size = 1,
  letters: Queue = Queue(),
}

// All the channels of one simulation. Body is what a message says.
pub type PostOffice<Body: Owned> {
  // A channel's two ends are side by side, and their slots are reused once both have closed.
  endpoints: List<Endpoint>,
  vacant_pairs: List<Size>,
  handles: handles.Table,
  letters: Pool<Body>,
  opened_count: Int,
  pub readonly open_count: Size,
}

fn partner_of(slot: Size) -> Size { slot ^ 1 }

pub fn PostOffice.new() -> PostOffice<Body> {
  PostOffice {
    endpoints: [],
    vacant_pairs: [],
    handles: handles.Table(),
    letters: Pool.new(),
    opened_count: 0,
    open_count: 0,
  }
}

// Returns a handle to each end of a new channel. What's sent with one is received with the other.
pub fn PostOffice.open_channel(edit self) -> (Handle, Handle) {
  first = Endpoint { id: EndpointId(@opened_count) }
  second = Endpoint { id: EndpointId(@opened_count + 1) }
  slot = @vacant_pairs.pop() else @endpoints.size
  if slot == @endpoints.size {
    @endpoints.extend([first, second])
  } else {
    @endpoints[slot] = first
    @endpoints[slot + 1] = second
  }

  @opened_count += 2
  @open_count += 2
  (@handles.add(slot), @handles.add(slot + 1))
}

// Returns another hold on the same endpoint, which has to be released too.
pub fn PostOffice.duplicate(edit self, handle: Handle) -> Handle fails ReleasedHandle {
  slot = @slot_of(handle)
  @endpoints[slot].holders += 1
  @handles.add(slot)
}

// Queues a message on the other end of the channel.
pub fn PostOffice.send(edit self, handle: Handle, take body: Body)
    fails PartnerClosed | ReleasedHandle {
  slot = @slot_of(handle)
  if @endpoints[slot].state is not :connected { fail PartnerClosed {} }
  @letters.push(edit @endpoints[partner_of(slot)].letters, body)
}

// Takes the oldest unread message, and never waits. If the partner has closed, its last message is
// followed by one :partner_closed, and after that the queue stays empty.
pub fn PostOffice.receive(edit self, handle: Handle) -> Delivery<Body> fails ReleasedHandle {
  slot = @slot_of(handle)
  edit endpoint = @endpoints[slot]
  if @letters.pop(edit endpoint.letters) is some(body) { return :message(body) }
  if endpoint.state is not :notice_waiting { return :empty }
  endpoint.state = :notice_read
  :partner_closed
}

// Gives up a hold. If it was the endpoint's last holder, the endpoint closes.
pub fn PostOffice.release(edit self, handle: Handle) fails ReleasedHandle {
  slot = @handles.remove(handle) else fail ReleasedHandle {}
  @endpoints[slot].holders -= 1
  if @endpoints[slot].holders == 0 { @close(slot) }
}

pub fn PostOffice.status(self, handle: Handle) -> Status fails ReleasedHandle {
  Endpoint { id, holders, state, .. } = @endpoints[@slot_of(handle)]
  Status { id, holders, is_partner_open: state is :connected }
}

fn PostOffice.slot_of(self, handle: Handle) -> Size {
  @handles.get(handle) else fail ReleasedHandle {}
}

// Drops an endpoint's unread messages, and leaves a notice for its partner if that's still open.
fn PostOffice.close(edit self, slot: Size) {
  require @endpoints[slot].state is not :closed

  while @letters.pop(edit @endpoints[slot].letters) is not none {}
  if replace(edit @endpoints[slot].state, :closed) is :connected {
    @endpoints[partner_of(slot)].state = :notice_waiting
  } else {
    @vacant_pairs.push(min(slot, partner_of(slot)))
  }

  @open_count -= 1
}
