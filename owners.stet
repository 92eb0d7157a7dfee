// Which program owns each handle, and which of those handles are ready. Handles, programs and
// endpoints are all known here by their slots. Nothing is stored until a handle has an owner.

part of lostmail

// The only group in `Owners.awake`.
const awake_group: Size = 0

type Owners {
  // The owned handles, grouped by their owners and by their endpoints.
  owned: Groups,
  watching: Groups,

  // The ready ones, grouped by their owners.
  ready: Groups,

  // The programs that have a ready handle.
  awake: Groups,
}
  claim every handle: Size {
    (@watching.group_of(handle) is none) == (@owned.group_of(handle) is none)
      and if @ready.group_of(handle) is some(program) { @owned.group_of(handle) == program }
  }

  claim every program: Size {
    @awake.group_of(program) == if @ready.first(program) is none { none } else { some(awake_group) }
  }

fn Owners.new() -> Owners {
  claim every handle: Size { result.owner_of(handle) is none }

  Owners { owned: Groups(), watching: Groups(), ready: Groups(), awake: Groups() }
}

fn Owners.owner_of(self, handle: Size) -> Size? { @owned.group_of(handle) }

fn Owners.is_ready(self, handle: Size) -> Bool { @ready.group_of(handle) is not none }

fn Owners.handles_of(self, program: Size) -> List<Size> {
  claim result.all_distinct(handle => handle)
  claim every handle: Size { result.has(handle) == (@owner_of(handle) == program) }

  @owned.members(program)
}

fn Owners.ready_handles(self, program: Size) -> List<Size> {
  claim result.all_distinct(handle => handle)
  claim every handle: Size {
    result.has(handle) == (@owner_of(handle) == program and @is_ready(handle))
  }

  @ready.members(program)
}

fn Owners.ready_programs(self) -> List<Size> {
  claim result.all_distinct(program => program)
  claim every program: Size {
    result.has(program) == any handle: Size { @owner_of(handle) == program and @is_ready(handle) }
  }

  @awake.members(awake_group)
}

fn Owners.add(edit self, handle: Size, program: Size, endpoint: Size, is_ready: Bool) {
  proved require @owner_of(handle) is none
  claim @owner_of(handle) == program and @endpoint_of(handle) == endpoint
  claim @is_ready(handle) == is_ready and @keeps_all_but(old self, handle)

  @owned.add(handle, program)
  @watching.add(handle, endpoint)

  // Otherwise a call that only woke one peer could have to make room for all the office's handles.
  @ready.make_room(handle, program)
  @awake.make_room(program, awake_group)
  if is_ready { @wake(handle) }
}

// Leaves a handle with no owner, whether or not it had one.
fn Owners.remove(edit self, handle: Size) {
  claim @owner_of(handle) is none and @keeps_all_but(old self, handle)

  if @owner_of(handle) is none { return }
  if @is_ready(handle) { @put_to_sleep(handle) }
  @owned.remove(handle)
  @watching.remove(handle)
}

// Sets whether an endpoint's owned handles are ready. Every send and receive calls this, so the
// test is kept apart from the loop, where it can be inlined.
inline fn Owners.set_ready(edit self, endpoint: Size, is_ready: Bool) {
  proved require @is_uniform()
  claim @has_set(old self, endpoint, is_ready)

  // They always agree, so the first speaks for them all.
  if @watching.first(endpoint) is some(first) and @is_ready(first) != is_ready {
    @switch_to(endpoint, is_ready)
  }
}

fn Owners.switch_to(edit self, endpoint: Size, is_ready: Bool) {
  proved require every handle: Size {
    if @endpoint_of(handle) == endpoint { @is_ready(handle) != is_ready }
  }

  claim @has_set(old self, endpoint, is_ready)

  var next = @watching.first(endpoint)
  while next is some(handle) {
    invariant if next is some(at) { @endpoint_of(at) == endpoint }
    invariant every each: Size {
      @is_ready(each)
        == if @endpoint_of(each) == endpoint and not @watching.is_ahead(each, next) {
          is_ready
        } else {
          (old self).is_ready(each)
        }
    }

    decreases @watching.distance(next)

    if is_ready { @wake(handle) } else { @put_to_sleep(handle) }
    next = @watching.next(handle)
  }
}

fn Owners.wake(edit self, handle: Size) {
  proved require @owner_of(handle) is not none and not @is_ready(handle)
  claim @is_ready(handle) and @keeps_all_but(old self, handle)

  program = @owner_of(handle) else never
  if @ready.first(program) is none { @awake.add(program, awake_group) }
  @ready.add(handle, program)
}

fn Owners.put_to_sleep(edit self, handle: Size) {
  proved require @is_ready(handle)
  claim not @is_ready(handle) and @keeps_all_but(old self, handle)

  program = @owner_of(handle) else never
  @ready.remove(handle)
  if @ready.first(program) is none { @awake.remove(program) }
}

// The endpoint that an owned handle holds.
spec fn Owners.endpoint_of(self, handle: Size) -> Size? { @watching.group_of(handle) }

// The owned handles to an endpoint are all ready, or none is.
spec fn Owners.is_uniform(self) -> Bool {
  every handle: Size {
    every other: Size {
      if @endpoint_of(handle) is some(endpoint) and @endpoint_of(other) == endpoint {
        @is_ready(handle) == @is_ready(other)
      }
    }
  }
}

spec fn Owners.keeps_all_but(self, before: Owners, changed: Size) -> Bool {
  every handle: Size {
    handle == changed
      or (@owner_of(handle) == before.owner_of(handle)
        and @endpoint_of(handle) == before.endpoint_of(handle)
        and @is_ready(handle) == before.is_ready(handle))
  }
}

spec fn Owners.has_set(self, before: Owners, endpoint: Size, is_ready: Bool) -> Bool {
  every handle: Size {
    @is_ready(handle)
      == if @endpoint_of(handle) == endpoint { is_ready } else { before.is_ready(handle) }
  }
}
