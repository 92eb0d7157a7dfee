// The endpoints and their queues. An endpoint is known here by its slot, and its handles are only
// counted. A step that has to look one up, or issue one, is given the table of handles.

part of lostmail

// Nothing can arrive once the partner has closed, so the notice is always the last delivery, and
// needs no place in the queue.
type State = connected | notice_waiting | notice_read | closed

type Endpoint {
  id: EndpointId,
  state: State = :connected,
  holders: Size = 1,
  in_transit: Size = 0,
  letters: Queue = Queue(),

  // The slots of the endpoints in all those letters. They have a queue of their own, so that they
  // can be found without passing over letters that have none.
  enclosures: Queue = Queue(),
  suspect_position: Size? = none,
}

// Every holder that isn't a copy in transit is a handle.
fn Endpoint.has_handle(self) -> Bool { @holders > @in_transit }

type Letter<Body: Owned> { body: Body, enclosure_count: Size, is_update: Bool }

// This is apart from PostOffice so that a call can be made in several steps, while PostOffice's
// claims only have to hold between calls.
type Network<Body: Owned> {
  // A channel's two ends are side by side, and their slots are reused once both have closed.
  endpoints: List<Endpoint> = [],
  vacant_pairs: List<Size> = [],
  letters: Pool<Letter<Body>>,
  enclosures: Pool<Size>,

  // Where the next collection will start. collector.stet says which endpoints belong here.
  suspects: List<Suspect> = [],

  // This is empty between calls, and is only kept for its memory.
  worklist: List<Size> = [],

  // This is the evidence that no stranded endpoint is out of the suspects' reach. See `is_tracked`.
  ranking: ProofOnly<Ranking> = proof_only(Ranking {}),
}
  // Each endpoint has a queue in each pool, whose number is its slot.
  claim @endpoints.size % 2 == 0
  claim @letters.items.size == @endpoints.size and @enclosures.items.size == @endpoints.size
  claim every slot, endpoint in @endpoints {
    @letters.has_queue(slot, endpoint.letters) and @enclosures.has_queue(slot, endpoint.enclosures)
  }

  // Every copy in a queue is counted, as a holder and as being in transit.
  claim every queue in @enclosures.items {
    every enclosed in queue { enclosed < @endpoints.size }
  }

  claim every slot, endpoint in @endpoints {
    endpoint.in_transit == copies(@enclosures.items, slot)
      and endpoint.in_transit <= endpoint.holders
  }

  // A closed endpoint has no mail, and an open one is connected for as long as its partner is open.
  claim every slot, endpoint in @endpoints {
    if endpoint.state is :closed {
      @letters.items[slot].size == 0 and @enclosures.items[slot].size == 0
    } else {
      (endpoint.state is :connected) == (@endpoints[partner(slot)].state is not :closed)
    }
  }

  // A pair of slots is listed as vacant, once, when both of its endpoints have closed.
  claim every slot in @vacant_pairs { slot < @endpoints.size }
  claim every slot, endpoint in @endpoints {
    @vacant_pairs.count_of(slot)
      == Int(slot % 2 == 0 and endpoint.state is :closed and @endpoints[slot + 1].state is :closed)
  }

  // The suspects and their endpoints point to each other.
  claim every position, suspect in @suspects {
    suspect.slot < @endpoints.size and @endpoints[suspect.slot].suspect_position == position
  }

  claim every slot, endpoint in @endpoints {
    if endpoint.suspect_position is some(position) {
      position < @suspects.size and @suspects[position].slot == slot
    }
  }

  claim @ranking.ranks.size == @endpoints.size and @ranking.next > 0
  claim every rank in @ranking.ranks { 0 <= rank < @ranking.next }

fn Network.new() -> Network<Body> {
  claim result.is_settled() and result.endpoints.is_empty()

  Network { letters: Pool.new(), enclosures: Pool.new() }
}

fn partner_of(slot: Size) -> Size {
  proved require slot < Size.max_items()
  claim result == partner(slot)

  slot ^ 1
}

// Whether an endpoint has a letter or the notice waiting.
fn Network.is_ready(self, slot: Size) -> Bool {
  proved require slot < @endpoints.size
  claim result == @has_delivery(slot)

  not @endpoints[slot].letters.is_empty() or @endpoints[slot].state is :notice_waiting
}

// Opens both ends of a channel, with one handle each, and returns the first one's slot.
fn Network.open_pair(edit self, first: EndpointId, second: EndpointId) -> Size {
  proved require @is_settled()
  claim @is_settled() and @open_total() == (old self).open_total() + 2
  claim result % 2 == 0 and result < @endpoints.size
  claim not (old self).is_open(result) and not (old self).is_open(result + 1)
  claim @endpoints[result] == Endpoint { id: first }
    and @endpoints[result + 1] == Endpoint { id: second }
  claim @endpoints.size == max(old @endpoints.size, result + 2) and result <= old @endpoints.size
  claim every slot, was in old @endpoints {
    identical(@letters.items[slot], old @letters.items[slot])
      and @enclosures.items[slot] == old @enclosures.items[slot]
      and (slot == result or slot == result + 1 or @endpoints[slot] == was)
  }

  // New slots are only added if every channel has an end that's open.
  claim @endpoints.size == old @endpoints.size or every slot in 0..old @endpoints.size {
    (old self).is_open(slot) or (old self).is_open(partner(slot))
  }

  if @vacant_pairs.pop() is some(slot) {
    prove (old @vacant_pairs).count_of(slot) > 0
    @endpoints[slot] = Endpoint { id: first }
    @endpoints[slot + 1] = Endpoint { id: second }
    return slot
  }

  @endpoints.push(Endpoint { id: first })
  @endpoints.push(Endpoint { id: second })

  // These are only for the proofs.
  @letters.add_queue()
  @letters.add_queue()
  @enclosures.add_queue()
  @enclosures.add_queue()
  @ranking = proof_only(Ranking { ..@ranking, ranks: @ranking.ranks + [0, 0] })
  @endpoints.size - 2
}

fn Network.add_handle(edit self, slot: Size) {
  proved require @is_settled() and @handle_count(slot) > 0
  claim @is_settled()
    and @keeps_states(old self)
    and @adds(old self, slot, holders: 1, in_transit: 0)

  @endpoints[slot].holders += 1
}

// Queues a letter, and a copy of the endpoint that each of those handles holds.
fn Network.queue_message(
  edit self,
  to: Size,
  take letter: Letter<Body>,
  enclosed: [Handle],
  table: handles.Table,
) {
  proved require @is_settled() and @matches_letters() and @is_open(to)
  proved require letter.enclosure_count == enclosed.size
  proved require every each in enclosed { table.get(each) is not none }
  proved require every slot: Size { table.count_for(slot) == @handle_count(slot) }
  claim @is_settled() and @matches_letters()
  claim @keeps_states(old self) and @keeps_handles(old self) and @keeps_queues_but(old self, to)
  claim @letters.items[to].size > 0
  claim every slot in old @enclosures.items[to] { @enclosures.items[to].has(slot) }
  claim @mail(to).last() is some(message)
    and identical(@mail(to), (old self).mail(to) + [message])
    and identical(message.body, letter.body)
    and message.is_update == letter.is_update
    and message.enclosed.size == enclosed.size
    and every at, each in enclosed { table.get(each) == message.enclosed[at] }

  @queue_letter(to, letter)
  spec before = self
  spec var sent = List<Size>()
  for done, each in enclosed {
    invariant @is_settled() and @keeps_states(before) and @keeps_handles(before)
    invariant @enclosures.items
      == before.enclosures.items.with_item_at(to, before.enclosures.items[to] + sent)
    invariant sent.size == done and every at in 0..done { table.get(enclosed[at]) == sent[at] }

    endpoint = table.get(each) else never
    @enclose(to, endpoint)
    spec sent = sent + [endpoint]
  }

  proof appends_message(old @letters.items[to], old @enclosures.items[to], old letter, sent)
}

// Queues just the letter. Its enclosures have to follow, as they do in `queue_message`.
fn Network.queue_letter(edit self, to: Size, take letter: Letter<Body>) {
  proved require @is_settled() and @is_open(to)
  claim identical(
    @letters.items,
    (old @letters.items).with_item_at(to, old @letters.items[to] + [letter]),
  )
  claim @is_settled() and @keeps_states(old self) and @keeps_counts(old self)

  @letters.push(edit @endpoints[to].letters, to, letter)
}

// Queues a copy of `sent` on `to`.
fn Network.enclose(edit self, to: Size, sent: Size) {
  proved require @is_settled() and @is_open(to) and 0 < @handle_count(sent) <= Size.max_items()
  claim @enclosures.items
    == (old @enclosures.items).with_item_at(to, old @enclosures.items[to] + [sent])
  claim @is_settled() and @keeps_states(old self)
  claim @adds(old self, sent, holders: 1, in_transit: 1)

  @endpoints[sent].holders += 1
  @endpoints[sent].in_transit += 1
  @enclosures.push(edit @endpoints[to].enclosures, to, sent)
}

// Drops the newest letter in a queue if it's an update that can be replaced, and returns whether it
// did. One that encloses an endpoint with no handle has to stay, since reading it may be the only
// way to obtain that endpoint. Having other copies isn't enough, as they may all be stranded.
fn Network.withdraw_update(edit self, slot: Size) -> Bool {
  proved require @is_settled() and @matches_letters() and @is_open(slot)

  spec mail = (old self).mail(slot)

  claim result == (old self).ends_in_replaceable_update(slot)
  claim @is_settled() and @matches_letters()
  claim @keeps_states(old self) and @keeps_handles(old self) and @keeps_queues_but(old self, slot)
  claim identical(@mail(slot), mail[..mail.size - Int(result)])
  claim every enclosed in old @enclosures.items[slot] {
    @enclosures.items[slot].has(enclosed) or @handle_count(enclosed) > 0
  }

  newest = @letters.last(@endpoints[slot].letters, slot) else return false
  count = newest.enclosure_count
  proof removes_last_message(@letters.items[slot], @enclosures.items[slot])
  if not newest.is_update or not @newest_copies_have_handles(slot, count) { return false }

  _ = @letters.pop_last(edit @endpoints[slot].letters, slot)
  spec queue = @enclosures.items[slot]
  for done in 0..count {
    invariant @is_settled() and @keeps_states(old self) and @keeps_handles(old self)
    invariant @enclosures.items
      == (old @enclosures.items).with_item_at(slot, queue[..queue.size - done])

    @withdraw_enclosure(slot)
  }

  true
}

// Whether each of the last `count` copies in a queue is of an endpoint that has a handle.
fn Network.newest_copies_have_handles(self, slot: Size, count: Size) -> Bool {
  proved require slot < @endpoints.size and count <= @enclosures.items[slot].size

  spec queue = @enclosures.items[slot]

  claim result == every at in queue.size - count..queue.size { @handle_count(queue[at]) > 0 }

  var rest = @enclosures.tail_cursor(@endpoints[slot].enclosures, slot, count)
  while @enclosures.next(edit rest) is some(enclosed) {
    invariant queue.size - count <= rest.passed <= queue.size
    invariant every at in queue.size - count..rest.passed { @handle_count(queue[at]) > 0 }
    decreases queue.size - rest.passed

    if not @endpoints[enclosed].has_handle() { return false }
  }

  true
}

// Drops the newest copy in a queue. Its endpoint has a handle, so this closes and strands nothing.
fn Network.withdraw_enclosure(edit self, slot: Size) {
  proved require @is_settled() and slot < @endpoints.size
  proved require @enclosures.items[slot].last() is some(newest) and @handle_count(newest) > 0

  spec queue = old @enclosures.items[slot]

  claim @enclosures.items == (old @enclosures.items).with_item_at(slot, queue[..queue.size - 1])
  claim @is_settled() and @keeps_states(old self) and @keeps_handles(old self)

  enclosed = @enclosures.pop_last(edit @endpoints[slot].enclosures, slot)
  prove @endpoints[enclosed].in_transit > 0 by { has_copies(old @enclosures.items, enclosed) }
  @endpoints[enclosed].in_transit -= 1
  @endpoints[enclosed].holders -= 1
}

// Takes the oldest message out of a queue, and returns its body and a new handle for each copy.
fn Network.take_message(edit self, slot: Size, edit table: handles.Table) -> (Body, List<Handle>)? {
  proved require @is_settled() and @matches_letters() and @is_open(slot)
  proved require every each: Size { table.count_for(each) == @handle_count(each) }

  spec mail = (old self).mail(slot)

  claim @is_settled() and @matches_letters()
  claim @keeps_states(old self) and @keeps_queues_but(old self, slot)
  claim every each: Size { table.count_for(each) == @handle_count(each) }
  claim if result is some((body, received)) {
    mail.first() is some(message)
      and identical(@mail(slot), mail[1..])
      and identical(body, message.body)
      and table.has_issued_for(old table, received, message.enclosed)
  } else {
    mail.is_empty() and @mail(slot).is_empty() and identical(table, old table)
  }

  letter = try @take_letter(slot)
  proof removes_message(old @letters.items[slot], old @enclosures.items[slot])
  received = @deliver_enclosures(slot, letter.enclosure_count, edit table)
  (letter.body, received)
}

fn Network.take_letter(edit self, slot: Size) -> Letter<Body>? {
  proved require slot < @endpoints.size
  claim identical(result, (old @letters.items[slot]).first())
  claim identical(@letters.items, without_first(old @letters.items, slot))
  claim @keeps_states(old self) and @keeps_suspects(old self) and @keeps_counts(old self)

  @letters.pop(edit @endpoints[slot].letters, slot)
}

// Returns whether a notice was waiting.
fn Network.take_notice(edit self, slot: Size) -> Bool {
  proved require @is_settled() and slot < @endpoints.size
  claim result == (old @endpoints[slot].state is :notice_waiting)
  claim @endpoints
    == if result {
      (old @endpoints).with_item_at(slot, Endpoint { ..old @endpoints[slot], state: :notice_read })
    } else {
      old @endpoints
    }

  claim @is_settled() and @open_total() == (old self).open_total()

  if @endpoints[slot].state is not :notice_waiting { return false }
  @endpoints[slot].state = :notice_read
  true
}

// Takes the oldest copy out of a queue. It stays a holder, and so now counts as a handle.
fn Network.take_enclosure(edit self, slot: Size) -> Size? {
  proved require slot < @endpoints.size
  claim result == (old @enclosures.items[slot]).first()
  claim @enclosures.items == without_first(old @enclosures.items, slot)
  claim @keeps_states(old self) and @keeps_suspects(old self)
  claim if result is some(enclosed) {
    @adds(old self, enclosed, holders: 0, in_transit: -1)
  } else {
    identical(self, old self)
  }

  claim if result is some(enclosed) and (old self).is_tracked() { @is_tracked_but(enclosed) }

  enclosed = try @enclosures.pop(edit @endpoints[slot].enclosures, slot)
  prove @endpoints[enclosed].in_transit > 0 by { has_copies(old @enclosures.items, enclosed) }
  @endpoints[enclosed].in_transit -= 1
  enclosed
}

// Turns the oldest `count` copies in a queue into handles, and returns those.
fn Network.deliver_enclosures(
  edit self,
  slot: Size,
  count: Size,
  edit table: handles.Table,
) -> List<Handle> {
  proved require @is_settled() and slot < @endpoints.size and count <= @enclosures.items[slot].size
  proved require every each: Size { table.count_for(each) == @handle_count(each) }

  spec queue = old @enclosures.items[slot]

  claim @is_settled() and @keeps_states(old self)
  claim @enclosures.items == (old @enclosures.items).with_item_at(slot, queue[count..])
  claim every each: Size { table.count_for(each) == @handle_count(each) }
  claim table.has_issued_for(old table, result, queue[..count])

  var received = List<Handle>()
  received.reserve(count)
  for done in 0..count {
    invariant @enclosures.items == (old @enclosures.items).with_item_at(slot, queue[done..])
    invariant table.has_issued_for(old table, received, queue[..done])

    received.push(table.add(@deliver_enclosure(slot)))
  }

  received
}

// Turns the oldest copy in a queue into a handle, so no endpoint's total of holders changes.
fn Network.deliver_enclosure(edit self, slot: Size) -> Size {
  proved require @is_settled() and slot < @endpoints.size and @enclosures.items[slot].size > 0
  claim result == old @enclosures.items[slot][0]
    and @enclosures.items == without_first(old @enclosures.items, slot)
  claim @is_settled()
    and @keeps_states(old self)
    and @adds(old self, result, holders: 0, in_transit: -1)

  arrived = @take_enclosure(slot) else never
  @acquit(arrived)
  arrived
}
