// What several files of tests share. It uses only what any caller can.

import lostmail { EndpointId, Handle, PostOffice, Program }

// An office with two channels, whose endpoints have the ids 0 to 3, and two programs that own
// nothing.
pub data Setup {
  office: PostOffice<Text>,
  a1: Handle,
  a2: Handle,
  b1: Handle,
  b2: Handle,
  p: Program,
  q: Program,
}

pub fn Setup.new(number: Int = 0) -> Setup {
  var office = PostOffice<Text>.new(number)
  (a1, a2) = office.open_channel()
  (b1, b2) = office.open_channel()
  p = office.start_program()
  q = office.start_program()
  Setup { office, a1, a2, b1, b2, p, q }
}

// Sends an endpoint and gives up the sender's hold on it.
pub fn hand_over<Body: Owned>(
  edit office: PostOffice<Body>,
  via: Handle,
  take body: Body,
  endpoint: Handle,
) {
  office.send(via, body, [endpoint])
  office.release(endpoint)
}

// Receives a message that has that body and exactly one endpoint, and returns the new handle.
pub fn unwrap(edit office: PostOffice<Text>, handle: Handle, expected: Str) -> Handle {
  :message(body, [enclosed]) =
    office.receive(handle) else panic("expected a message with one endpoint")
  expect body == expected
  enclosed
}

pub fn expect_one_notice(edit office: PostOffice<Text>, handle: Handle) {
  expect office.receive(handle) == :partner_closed
  expect office.receive(handle) == :empty
}

// A collection or an exit lists its ids in no particular order.
pub fn sorted_numbers(ids: [EndpointId]) -> List<Int> { ids.map(id => Int(id)).sorted() }
