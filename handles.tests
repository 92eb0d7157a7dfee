test "a removed handle isn't mistaken for the one that takes its slot" {
  var table = Table(0)
  first = table.add(7)
  expect table.remove(first) == 7
  second = table.add(8)
  expect second.slot == first.slot
  expect table.get(first) is none and table.remove(first) is none and table.get(second) == 8
}

// A removal's number picks one of the handles so far, whether or not it's still in use.
type Step = add(u8) | remove(u8)

test "it behaves like a Map whose keys are never reused" (steps: List<Step>) {
  var table = Table(0), model = Map<Handle, Size>(), issued = List<Handle>()
  for step in steps {
    match step {
      :add(endpoint) => {
        handle = table.add(endpoint)
        expect not issued.has(handle)
        issued.push(handle)
        model[handle] = endpoint
      }
      :remove(pick) => if not issued.is_empty() {
        handle = issued[Int(pick) % issued.size]
        expect table.remove(handle) == model.swap_remove(handle)
      }
    }

    for handle in issued { expect table.get(handle) == model.get(handle) }
  }
}
