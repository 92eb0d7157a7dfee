// The holds that programs have on endpoints. A slot is reused once its handle has been removed, but
// under a new generation, so the old handle never finds anything again.

pub type Handle { slot: Size, generation: Int }

pub Handle is Equal

type Slot { generation: Int, endpoint: Size? }

pub type Table { slots: List<Slot>, vacant: List<Size> }

pub fn Table.new() -> Table { Table { slots: [], vacant: [] } }

// Returns a handle that this table has never returned before.
pub fn Table.add(edit self, endpoint: Size) -> Handle {
  if @vacant.pop() is some(slot) {
    @slots[slot].endpoint = endpoint
    return Handle { slot, generation: @slots[slot].generation }
  }

  @slots.push(Slot { generation: 0, endpoint })
  Handle { slot: @slots.size - 1, generation: 0 }
}

pub fn Table.get(self, handle: Handle) -> Size? {
  slot = try @slots.get(handle.slot)
  if slot.generation == handle.generation { slot.endpoint } else { none }
}

// Returns the endpoint that the handle held, or none if it had already been removed.
pub fn Table.remove(edit self, handle: Handle) -> Size? {
  endpoint = try @get(handle)
  @slots[handle.slot] = Slot { generation: handle.generation + 1, endpoint: none }
  @vacant.push(handle.slot)
  endpoint
}
