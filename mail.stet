// The calls that send and receive messages.

part of lostmail

// Queues a message on the other end of the channel, with a copy of each enclosed endpoint. The
// sender keeps its own handles, so to hand an endpoint over, release it afterward. If the send is
// refused, the body is dropped. A foreign handle is reported before a released one, wherever they
// stand in the call, and either before a closed partner.
pub fn PostOffice.send(edit self, handle: Handle, take body: Body, enclosed: [Handle] = [])
    fails ForeignHandle | PartnerClosed | ReleasedHandle {
  claim never panics
  claim fails_as_send(old self, handle, enclosed, fails, fails ForeignHandle, fails ReleasedHandle)
  claim if fails { identical(self, old self) }
  claim @has_issued(old self, [])

  // The message goes to the back of the partner's queue, and nowhere else.
  claim if succeeds {
    @has_posted(old self, handle, body, enclosed, is_update: false, has_replaced: false)
  }

  @post(handle, body, enclosed, is_update: false)
}

// Sends as `send` does, but if the newest unread message in the partner's queue is an update too,
// this one replaces it, and the stale one is dropped. Returns whether it replaced one. A stale
// update stays if it encloses an endpoint that no handle holds, so that the endpoint isn't lost.
pub fn PostOffice.send_update(
  edit self,
  handle: Handle,
  take body: Body,
  enclosed: [Handle] = [],
) -> ignorable Bool fails ForeignHandle | PartnerClosed | ReleasedHandle {
  claim never panics
  claim fails_as_send(old self, handle, enclosed, fails, fails ForeignHandle, fails ReleasedHandle)
  claim if fails { identical(self, old self) }
  claim @has_issued(old self, [])

  // It replaces the newest message exactly when that's an update whose endpoints all have handles.
  claim if succeeds and @endpoint_of(handle) is some(from) {
    result
      == ((old self).mail(partner(from)).last() is some(stale)
        and stale.is_update
        and every slot in stale.enclosed { (old self).has_handle_to(slot) })
  }

  // It ends up at the back of the partner's queue, and every other message stays where it was.
  claim if succeeds {
    @has_posted(old self, handle, body, enclosed, is_update: true, has_replaced: result)
  }

  // Whatever it replaces, nobody loses an ordinary message, or an endpoint that they could obtain.
  claim every slot: Size {
    every at, message in (old self).mail(slot) {
      message.is_update or identical(@mail(slot).get(at), some(message))
    }
  }

  claim every slot: Size {
    if (old self).is_obtainable(slot) { @is_obtainable(slot) }
  }

  has_replaced = @post(handle, body, enclosed, is_update: true)
  prove every slot: Size {
    (old self).has_handle_to(slot) == (old @network.handle_count(slot) > 0)
  } by {
    handles.counts_its_handles(old @handles, slot)
  }

  prove every slot: Size {
    if (old self).is_obtainable(slot) { @is_obtainable(slot) }
  } by {
    stays_obtainable(old self, self, slot)
  }

  has_replaced
}

// The steps of both kinds of send. Returns whether it replaced a stale update. Marking this
// `inline` makes both of them slower.
fn PostOffice.post(
  edit self,
  handle: Handle,
  take body: Body,
  enclosed: [Handle],
  is_update: Bool,
) -> ignorable Bool {
  claim fails_as_send(old self, handle, enclosed, fails, fails ForeignHandle, fails ReleasedHandle)
  claim if succeeds {
    @has_posted(old self, handle, body, enclosed, is_update, result)
  }

  claim @drops_only_spare_copies(old self)
  claim if succeeds and @endpoint_of(handle) is some(from) {
    result == (is_update and (old @network).ends_in_replaceable_update(partner(from)))
  }

  to = @destination(handle, enclosed)
  has_replaced = is_update and @network.withdraw_update(to)
  letter = Letter { body, enclosure_count: enclosed.size, is_update }
  @network.queue_message(to, letter, enclosed, @handles)
  @owners.set_ready(to, true)
  prove every slot: Size {
    slot == to or @network.has_delivery(slot) == (old @network).has_delivery(slot)
  }

  has_replaced
}

// Returns the endpoint that a message would be queued on, or fails if it has to be refused.
fn PostOffice.destination(self, handle: Handle, enclosed: [Handle]) -> Size {
  for each in enclosed { @refuse_foreign(each) }
  slot = @slot_of(handle)
  for done, each in enclosed {
    // The prover can find this by itself, but only by a long search.
    invariant every at in 0..done { @is_held(enclosed[at]) }

    _ = @slot_of(each)
  }

  if @network.endpoints[slot].state is not :connected { fail PartnerClosed {} }
  partner_of(slot)
}

// Takes the oldest unread message, and never waits. If the partner has closed, its last message is
// followed by one :partner_closed, and after that the queue stays empty. The handles that arrive
// have the same owner as the one that received them.
pub fn PostOffice.receive(edit self, handle: Handle) -> Delivery<Body>
    fails ForeignHandle | ReleasedHandle {
  claim never panics
  claim fails == not (old self).is_held(handle)
  claim (fails ForeignHandle) == (old self).is_foreign(handle)
  claim if fails { identical(self, old self) }

  claim if succeeds { (result is not :empty) == (old self).is_ready(handle) }
  claim if succeeds and result is :message(_, received) {
    every each in received { @owner_of(each) == @owner_of(handle) }
  }

  // It takes the oldest message, whole, and leaves every other.
  claim if succeeds and (old self).endpoint_of(handle) is some(at) {
    mail = (old self).mail(at)
    @keeps_mail_but(old self, at)
      and if result is :message(body, received) {
        mail.first() is some(message)
          and identical(@mail(at), mail[1..])
          and identical(body, message.body)
          and @hold(received, message.enclosed)
          and @has_issued(old self, received)
      } else {
        mail.is_empty() and @mail(at).is_empty() and @has_issued(old self, [])
      }
  }

  // The notice is given exactly when the partner has closed, its messages have all been read, and
  // the notice hasn't been.
  claim if succeeds and (old self).endpoint_of(handle) is some(at) {
    (result is :partner_closed)
        == (not @is_open(partner(at))
          and (old self).mail(at).is_empty()
          and not (old self).has_read_notice(at))
      and every each: Size {
        @has_read_notice(each)
          == ((old self).has_read_notice(each) or (each == at and result is :partner_closed))
      }
  }

  slot = @slot_of(handle)
  (body, received) = @network.take_message(slot, edit @handles) else {
    if not @network.take_notice(slot) { return :empty }
    @owners.set_ready(slot, false)
    return :partner_closed
  }

  @owners.set_ready(slot, @network.is_ready(slot))
  if @owners.owner_of(handle.slot) is some(owner) { @adopt(received, owner) }
  :message(body, received)
}
