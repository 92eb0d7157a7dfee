// The terms that PostOffice's claims are written in. None of this is compiled. An endpoint is named
// here by its slot, which it keeps for as long as it's open.

part of lostmail

// The endpoint that a handle holds.
pub spec fn PostOffice.endpoint_of(self, handle: Handle) -> Size? { @handles.get(handle) }

pub spec fn PostOffice.is_held(self, handle: Handle) -> Bool { @endpoint_of(handle) is not none }

pub spec fn PostOffice.was_released(self, handle: Handle) -> Bool { @handles.has_expired(handle) }

// The number that the office was made with.
pub spec fn PostOffice.number(self) -> Int { @handles.office_number }

pub spec fn PostOffice.is_foreign(self, handle: Handle) -> Bool {
  handle.office_number != @number()
}

// Every handle that a call has returned is one of these from then on.
pub spec fn PostOffice.recognizes(self, handle: Handle) -> Bool {
  @is_held(handle) or @was_released(handle)
}

// The handles hold those endpoints, in that order.
pub spec fn PostOffice.hold(self, held: [Handle], slots: [Size]) -> Bool {
  held.size == slots.size and every at, handle in held { @endpoint_of(handle) == slots[at] }
}

// These handles are new and all different, and every other is as it was.
pub spec fn PostOffice.has_issued(self, before: PostOffice<Body>, issued: [Handle]) -> Bool {
  @handles.extends(before.handles, issued)
}

// The other end of an endpoint's channel.
pub spec fn partner(slot: Int) -> Int {
  if slot % 2 == 0 { slot + 1 } else { slot - 1 }
}

pub spec fn PostOffice.is_open(self, slot: Int) -> Bool { @network.is_open(slot) }

pub spec fn PostOffice.id_of(self, slot: Int) -> EndpointId? { @network.endpoints.get(slot)?.id }

pub spec fn PostOffice.has_read_notice(self, slot: Int) -> Bool {
  @is_open(slot) and @network.endpoints[slot].state is :notice_read
}

pub spec data Message<Body: Owned> { body: Body, enclosed: List<Size>, is_update: Bool }

// An endpoint's unread messages, oldest first.
pub spec fn PostOffice.mail(self, slot: Int) -> [Message<Body>] {
  if 0 <= slot < @network.endpoints.size {
    messages(@network.letters.items[slot], @network.enclosures.items[slot])
  } else {
    []
  }
}

// Gives each letter its share of the copies that were queued.
spec fn messages<Body: Owned>(letters: [Letter<Body>], enclosures: [Size]) -> [Message<Body>] {
  claim result.size == letters.size

  first = letters.first() else return []
  count = min(first.enclosure_count, enclosures.size)
  [Message { body: first.body, enclosed: enclosures[..count], is_update: first.is_update }]
    + messages(letters[1..], enclosures[count..])
}

// Every endpoint but that one has the same unread messages as before.
pub spec fn PostOffice.keeps_mail_but(self, before: PostOffice<Body>, changed: Int) -> Bool {
  every slot: Size { slot == changed or identical(@mail(slot), before.mail(slot)) }
}

// Either kind of send is refused for a foreign handle, or else for a released one, or else for a
// closed partner, and for nothing else. The last three arguments say how the call ended.
pub spec fn fails_as_send<Body: Owned>(
  office: PostOffice<Body>,
  handle: Handle,
  enclosed: [Handle],
  has_failed: Bool,
  as_foreign: Bool,
  as_released: Bool,
) -> Bool {
  has_foreign = office.is_foreign(handle) or enclosed.any(each => office.is_foreign(each))
  are_held = office.is_held(handle) and enclosed.all(each => office.is_held(each))
  is_partner_open = office.endpoint_of(handle) is some(from) and office.is_open(partner(from))
  as_foreign == has_foreign
    and (as_foreign or as_released) == not are_held
    and has_failed == not (are_held and is_partner_open)
}

// That message is now at the back of the partner's queue, in place of the newest if it replaced
// one. Every other message is where it was.
pub spec fn PostOffice.has_posted(
  self,
  before: PostOffice<Body>,
  handle: Handle,
  body: Body,
  enclosed: [Handle],
  is_update: Bool,
  has_replaced: Bool,
) -> Bool {
  from = @endpoint_of(handle) else return false
  earlier = before.mail(partner(from))
  mail = @mail(partner(from))
  mail.last() is some(message)
    and earlier.size >= Int(has_replaced)
    and identical(mail, earlier[..earlier.size - Int(has_replaced)] + [message])
    and identical(message.body, body)
    and message.is_update == is_update
    and @hold(enclosed, message.enclosed)
    and @keeps_mail_but(before, partner(from))
}

pub spec fn PostOffice.has_handle_to(self, slot: Size) -> Bool {
  any handle: Handle { @endpoint_of(handle) == slot }
}

// One of an endpoint's unread messages has a copy of `slot` in it.
pub spec fn PostOffice.encloses(self, from: Int, slot: Size) -> Bool {
  any message in @mail(from) { message.enclosed.has(slot) }
}

// Whoever has the handle could obtain the endpoint by reading the mail of that many, or fewer.
pub spec fn PostOffice.leads_within(self, handle: Handle, slot: Size, steps: Int) -> Bool {
  decreases steps

  @endpoint_of(handle) == slot
    or (steps > 0 and any from: Size {
      @encloses(from, slot) and @leads_within(handle, from, steps - 1)
    })
}

// Unlike an Int in `any`, this count has no limit.
pub spec data Steps { count: Int }

pub spec fn PostOffice.leads_to(self, handle: Handle, slot: Size) -> Bool {
  any steps: Steps { @leads_within(handle, slot, steps.count) }
}

// Some handle holds the endpoint, or could obtain it by receiving, however many steps that takes.
// It doesn't matter who can send to it.
pub spec fn PostOffice.is_obtainable(self, slot: Size) -> Bool {
  any handle: Handle { @leads_to(handle, slot) }
}

pub spec fn PostOffice.is_foreign_program(self, program: Program) -> Bool {
  program.office_number != @number()
}

pub spec fn PostOffice.is_running(self, program: Program) -> Bool { @roster.has(program) }

// Every program that the office has returned is one of these from then on.
pub spec fn PostOffice.has_started(self, program: Program) -> Bool {
  not @is_foreign_program(program) and program.serial < @roster.started_count
}

pub spec fn PostOffice.has_exited(self, program: Program) -> Bool {
  @has_started(program) and not @is_running(program)
}

// `start_program` claims that this is the order of its calls.
pub spec fn started_before(first: Program, second: Program) -> Bool { first.serial < second.serial }

pub spec fn PostOffice.owner_of(self, handle: Handle) -> Program? {
  if @is_held(handle) and @owners.owner_of(handle.slot) is some(slot) {
    @roster.at(slot)
  } else {
    none
  }
}

// `receive` claims that this is when it gives a message or the notice.
pub spec fn PostOffice.is_ready(self, handle: Handle) -> Bool {
  @endpoint_of(handle) is some(slot)
    and (not @mail(slot).is_empty() or (not @is_open(partner(slot)) and not @has_read_notice(slot)))
}

// The id of the endpoint that a handle holds.
pub spec fn PostOffice.id_held_by(self, handle: Handle) -> Int {
  if @endpoint_of(handle) is some(slot) and @id_of(slot) is some(id) { Int(id) } else { -1 }
}
