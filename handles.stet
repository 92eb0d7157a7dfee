// The handles that an office has issued, each of which is one hold on an endpoint. Whether a
// program owns one is recorded apart, in owners.stet.
//
// A slot is reused once its handle has been removed, but under a new generation, so the old handle
// never finds anything again. Nor does a handle from an office with another number.

import ./serials

pub type Handle {
  internal readonly office_number: Int,
  internal readonly slot: Size,
  generation: Int,
}

pub Handle is Equal

type Slot { generation: Int, endpoint: Size? }

pub type Table { pub readonly office_number: Int, slots: List<Slot>, vacant: List<Size> }
  // The vacant list has each empty slot once, and nothing else.
  claim every slot in @vacant { slot < @slots.size }
  claim every at, slot in @slots { @vacant.count_of(at) == Int(slot.endpoint is none) }

  // Only `add` changes how much room it has.
  claim every method except [add] { @capacity() == (old self).capacity() }

pub fn Table.new(office_number: Int) -> Table {
  claim result.office_number == office_number and result.capacity() == 0
  claim every handle: Handle { result.get(handle) is none }
  claim every endpoint: Size { result.count_for(endpoint) == 0 }

  Table { office_number, slots: [], vacant: [] }
}

// How many handles the table can hold before it has to grow.
pub fn Table.capacity(self) -> Size { @slots.size }

// Returns a handle that this table has never returned before.
pub fn Table.add(edit self, endpoint: Size) -> Handle {
  claim @get(result) == endpoint
  claim (old self).get(result) is none and not (old self).has_expired(result)
  claim (old self).endpoint_at(result.slot) is none and @keeps_all_but(old self, result.slot)
  claim every other: Handle { other == result or @get(other) == (old self).get(other) }
  claim every other: Handle {
    if (old self).has_expired(other) { @has_expired(other) }
  }

  claim every each: Size {
    @count_for(each) == (old self).count_for(each) + Int(each == endpoint)
  }

  // It only grows when it's full.
  claim @capacity() == (old self).capacity() + Int((old self).is_full())

  if @vacant.pop() is some(slot) {
    @slots[slot].endpoint = endpoint
    return Handle { office_number: @office_number, slot, generation: @slots[slot].generation }
  }

  @slots.push(Slot { generation: 0, endpoint })
  Handle { office_number: @office_number, slot: @slots.size - 1, generation: 0 }
}

// Whether a handle has this table's number, even if it has been removed.
pub fn Table.shares_number_with(self, handle: Handle) -> Bool {
  handle.office_number == @office_number
}

pub fn Table.get(self, handle: Handle) -> Size? {
  claim if result is some(endpoint) { @count_for(endpoint) > 0 }

  if not @shares_number_with(handle) { return none }
  slot = try @slots.get(handle.slot)
  if slot.generation == handle.generation { slot.endpoint } else { none }
}

// The handle that's in a slot.
pub fn Table.at(self, slot: Size) -> Handle? {
  claim (result is none) == (@endpoint_at(slot) is none)
  claim if result is some(handle) { handle.slot == slot and @get(handle) == @endpoint_at(slot) }

  Slot { generation, endpoint } = try @slots.get(slot)
  if endpoint is none { none } else { Handle { office_number: @office_number, slot, generation } }
}

// Returns the endpoint that the handle held, or none if it isn't in the table.
pub fn Table.remove(edit self, handle: Handle) -> Size? {
  claim result == (old self).get(handle)
  claim if result is none { identical(self, old self) } else { @has_expired(handle) }
  claim @keeps_all_but(old self, handle.slot)
  claim every other: Handle { other == handle or @get(other) == (old self).get(other) }
  claim every other: Handle {
    if (old self).has_expired(other) { @has_expired(other) }
  }

  claim every each: Size {
    @count_for(each) == (old self).count_for(each) - Int(result == each)
  }

  endpoint = try @get(handle)
  @slots[handle.slot].endpoint = none
  serials.advance(edit @slots[handle.slot].generation)
  @vacant.push(handle.slot)
  endpoint
}

// Whether a handle's slot has moved on to a later generation.
pub spec fn Table.has_expired(self, handle: Handle) -> Bool {
  @shares_number_with(handle)
    and handle.slot < @slots.size
    and handle.generation < @slots[handle.slot].generation
}

// The table has gained these handles, which are all different, and is otherwise as it was.
pub spec fn Table.extends(self, before: Table, added: [Handle]) -> Bool {
  added.all_distinct(handle => handle) and every handle: Handle {
    (if before.has_expired(handle) { @has_expired(handle) })
      and if added.has(handle) {
        before.get(handle) is none and @get(handle) is not none
      } else {
        @get(handle) == before.get(handle)
      }
  }
}

// The table has gained one handle for each of those endpoints, and its others stay in their slots.
pub spec fn Table.has_issued_for(self, before: Table, issued: [Handle], endpoints: [Size]) -> Bool {
  @extends(before, issued)
    and issued.size == endpoints.size
    and (every at, handle in issued { @get(handle) == endpoints[at] })
    and every slot: Size {
      before.endpoint_at(slot) is none or @endpoint_at(slot) == before.endpoint_at(slot)
    }
}

pub spec fn Table.endpoint_at(self, slot: Size) -> Size? {
  claim if result is some(endpoint) { @count_for(endpoint) > 0 }

  (try @slots.get(slot)).endpoint
}

pub spec fn Table.keeps_all_but(self, before: Table, changed: Size) -> Bool {
  every slot: Size {
    slot == changed or @endpoint_at(slot) == before.endpoint_at(slot)
  }
}

pub spec fn Table.is_full(self) -> Bool {
  every slot in @slots { slot.endpoint is not none }
}

// How many handles hold an endpoint.
pub spec fn Table.count_for(self, endpoint: Int) -> Int {
  @slots.count(slot => slot.endpoint is some(held) and held == endpoint)
}

pub proof fn counts_its_handles(table: Table, endpoint: Size) {
  claim (table.count_for(endpoint) > 0) == any handle: Handle { table.get(handle) == endpoint }

  if table.slots.find_where(slot => slot.endpoint == endpoint) is some(slot) {
    generation = table.slots[slot].generation
    prove table.get(Handle { office_number: table.office_number, slot, generation }) == endpoint
  }
}
