// Which program owns each handle, and which of those handles are ready. Handles, programs and
// endpoints are all known here by their slots. Nothing is stored until a handle has an owner.

import hint
import ./groups { Groups }

// The only group in `Owners.awake`.
const listed = 0

internal type Owners {
  // The owned handles, grouped by their owners and by their endpoints.
  owned: Groups,
  watching: Groups,

  // The ready ones, grouped by their owners.
  ready: Groups,

  // The programs that have a ready handle.
  awake: Groups,
}

internal fn Owners.new() -> Owners {
  Owners { owned: Groups(), watching: Groups(), ready: Groups(), awake: Groups() }
}

// How much room it has, in all.
internal fn Owners.capacity(self) -> Int {
  @owned.capacity() + @watching.capacity() + @ready.capacity() + @awake.capacity()
}

internal fn Owners.owner_of(self, handle: Size) -> Size? { @owned.group_of(handle) }

internal fn Owners.is_ready(self, handle: Size) -> Bool { @ready.group_of(handle) is not none }

internal fn Owners.handles_of(self, program: Size) -> List<Size> { @owned.members(program) }

internal fn Owners.ready_handles(self, program: Size) -> List<Size> { @ready.members(program) }

internal fn Owners.ready_programs(self) -> List<Size> { @awake.members(listed) }

internal fn Owners.add(edit self, handle: Size, program: Size, endpoint: Size, is_ready: Bool) {
  proved require @owner_of(handle) is none

  @owned.add(handle, program)
  @watching.add(handle, endpoint)

  // Otherwise a call that only woke one peer could have to make room for all the office's handles.
  @ready.make_room(handle, program)
  @awake.make_room(program, listed)
  if is_ready { @wake(handle) }
}

// Leaves a handle with no owner, whether or not it had one.
internal fn Owners.remove(edit self, handle: Size) {
  if @owner_of(handle) is none { return }
  if @is_ready(handle) { @rest(handle) }
  @owned.remove(handle)
  @watching.remove(handle)
}

// Sets whether an endpoint's owned handles are ready. Every send and receive calls this, so the
// test is kept apart from the loop, where it can be inlined.
internal inline fn Owners.set_ready(edit self, endpoint: Size, is_ready: Bool) {
  // They always agree, so the first speaks for them all.
  if @watching.first(endpoint) is some(first) and @is_ready(first) != is_ready {
    @switch_to(endpoint, is_ready)
  }
}

fn Owners.switch_to(edit self, endpoint: Size, is_ready: Bool) {
  hint.no_inline()
  var next = @watching.first(endpoint)
  while next is some(handle) {
    if is_ready { @wake(handle) } else { @rest(handle) }
    next = @watching.next(handle)
  }
}

fn Owners.wake(edit self, handle: Size) {
  proved require @owner_of(handle) is not none and not @is_ready(handle)

  program = @owner_of(handle) else never
  if @ready.first(program) is none { @awake.add(program, listed) }
  @ready.add(handle, program)
}

fn Owners.rest(edit self, handle: Size) {
  proved require @is_ready(handle)

  program = @owner_of(handle) else never
  @ready.remove(handle)
  if @ready.first(program) is none { @awake.remove(program) }
}
