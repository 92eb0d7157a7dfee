// The endpoints and their queues. An endpoint is known here by its slot, and its handles are only
// counted.

part of lostmail

// Nothing can arrive once the partner has closed, so the notice is always the last delivery, and
// needs no place in the queue.
type State = connected | notice_waiting | notice_read | closed

type Endpoint {
  id: EndpointId,
  state: State = :connected,
  holders: Size = 1,
  in_transit: Size = 0,
  letters: Queue = Queue(),

  // The slots of the endpoints in all those letters. They have a queue of their own, so that they
  // can be found without passing over letters that have none.
  enclosures: Queue = Queue(),
  suspect_position: Size? = none,
}

type Letter<Body: Owned> { body: Body, enclosure_count: Size }

// This is apart from PostOffice so that a call can be made in several steps, while PostOffice's
// claims only have to hold between calls.
type Network<Body: Owned> {
  // A channel's two ends are side by side, and their slots are reused once both have closed.
  endpoints: List<Endpoint> = [],
  vacant_pairs: List<Size> = [],
  letters: Pool<Letter<Body>>,
  enclosures: Pool<Size>,

  // Where the next collection will start. collector.stet says which endpoints belong here.
  suspects: List<Suspect> = [],

  // This is empty between calls, and is only kept for its memory.
  worklist: List<Size> = [],
}

fn Network.new() -> Network<Body> { Network { letters: Pool.new(), enclosures: Pool.new() } }

fn partner_of(slot: Size) -> Size { slot ^ 1 }

// Opens both ends of a channel, with one handle each, and returns the first one's slot.
fn Network.open_pair(edit self, first: EndpointId, second: EndpointId) -> Size {
  if @vacant_pairs.pop() is some(slot) {
    @endpoints[slot] = Endpoint { id: first }
    @endpoints[slot + 1] = Endpoint { id: second }
    return slot
  }

  @endpoints.push(Endpoint { id: first })
  @endpoints.push(Endpoint { id: second })
  @endpoints.size - 2
}

fn Network.add_handle(edit self, slot: Size) { @endpoints[slot].holders += 1 }

fn Network.post(edit self, to: Size, take letter: Letter<Body>) {
  @letters.push(edit @endpoints[to].letters, letter)
}

// Queues a copy of `sent` on `to`.
fn Network.enclose(edit self, to: Size, sent: Size) {
  @endpoints[sent].holders += 1
  @endpoints[sent].in_transit += 1
  @enclosures.push(edit @endpoints[to].enclosures, sent)
}

fn Network.take_letter(edit self, slot: Size) -> Letter<Body>? {
  @letters.pop(edit @endpoints[slot].letters)
}

// Returns whether a notice was waiting.
fn Network.take_notice(edit self, slot: Size) -> Bool {
  if @endpoints[slot].state is not :notice_waiting { return false }
  @endpoints[slot].state = :notice_read
  true
}

// Takes the oldest copy out of a queue. It stays a holder, and so now counts as a handle.
fn Network.take_enclosure(edit self, slot: Size) -> Size? {
  enclosed = try @enclosures.pop(edit @endpoints[slot].enclosures)
  @endpoints[enclosed].in_transit -= 1
  enclosed
}

// Closes each endpoint that this leaves with no holder, and returns how many there were.
fn Network.drop_handle(edit self, slot: Size) -> Size {
  @drop_holder(slot)

  // This isn't recursive, since endpoints can be nested in one another's queues to any depth.
  var closed_count: Size = 0
  while @worklist.pop() is some(unheld) {
    while @take_enclosure(unheld) is some(enclosed) { @drop_holder(enclosed) }
    @close(unheld)
    closed_count += 1
  }

  closed_count
}

// Adds the endpoint to the worklist if this was its last holder, or to the suspects if the holders
// that are left are all in transit.
fn Network.drop_holder(edit self, slot: Size) {
  @endpoints[slot].holders -= 1
  if @endpoints[slot].holders == 0 {
    @acquit(slot)
    @worklist.push(slot)
  } else if @endpoints[slot].is_candidate() {
    @suspect(slot)
  }
}

// Drops an endpoint's unread letters, and leaves a notice for its partner if that's still open.
fn Network.close(edit self, slot: Size) {
  require @endpoints[slot].state is not :closed, @endpoints[slot].enclosures.is_empty()

  while @take_letter(slot) is not none {}
  if replace(edit @endpoints[slot].state, :closed) is :connected {
    @endpoints[partner_of(slot)].state = :notice_waiting
  } else {
    @vacant_pairs.push(min(slot, partner_of(slot)))
  }
}
