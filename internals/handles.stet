// The holds that programs have on endpoints. A slot is reused once its handle has been removed, but
// under a new generation, so the old handle never finds anything again.

pub type Handle { slot: Size, generation: Int }

pub Handle is Equal

type Slot { generation: Int, endpoint: Size? }

pub type Table { slots: List<Slot>, vacant: List<Size> }

pub fn Table.new() -> Table { Table { slots: [], vacant: [] } }

// How many handles the table can hold before it has to grow.
pub fn Table.capacity(self) -> Size { @slots.size }

// Returns a handle that this table has never returned before.
pub fn Table.add(edit self, endpoint: Size) -> Handle {
  claim @get(result) == endpoint

  if @vacant.pop() is some(slot) {
    @slots[slot].endpoint = endpoint
    return Handle { slot, generation: @slots[slot].generation }
  }

  @slots.push(Slot { generation: 0, endpoint })
  Handle { slot: @slots.size - 1, generation: 0 }
}

pub fn Table.get(self, handle: Handle) -> Size? {
  slot = try @slots.get(handle.slot)
  if slot.generation == handle.generation { slot.endpoint } else { none }
}

// Returns the endpoint that the handle held, or none if it had already been removed.
pub fn Table.remove(edit self, handle: Handle) -> Size? {
  claim result == (old self).get(handle)
  claim if result is none { identical(self, old self) } else { @has_expired(handle) }

  endpoint = try @get(handle)
  @slots[handle.slot] = Slot { generation: handle.generation + 1, endpoint: none }
  @vacant.push(handle.slot)
  endpoint
}

// Whether a handle's slot has moved on to a later generation.
pub spec fn Table.has_expired(self, handle: Handle) -> Bool {
  handle.slot < @slots.size and handle.generation < @slots[handle.slot].generation
}
