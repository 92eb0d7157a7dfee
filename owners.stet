// Which program owns each handle. Both are known here by their slots. Nothing is stored until a
// handle has been given to a program.

import ./groups { Groups }

internal type Owners {
  // The handles, grouped by their owners.
  owned: Groups,
}

internal fn Owners.new() -> Owners { Owners { owned: Groups() } }

internal fn Owners.owner_of(self, handle: Size) -> Size? { @owned.group_of(handle) }

internal fn Owners.handles_of(self, program: Size) -> List<Size> { @owned.members(program) }

internal fn Owners.add(edit self, handle: Size, program: Size) {
  proved require @owner_of(handle) is none

  @owned.add(handle, program)
}

// Leaves a handle with no owner, whether or not it had one.
internal fn Owners.remove(edit self, handle: Size) {
  if @owner_of(handle) is none { return }
  @owned.remove(handle)
}
