type Which = Int where 0 <= it < 3
type Step = push(Which, u8) | pop(Which)

test "queues that share a pool behave like separate lists" (steps: List<Step>) {
  var pool = Pool<u8>.new(), queues = List.filled(3, Queue()), model = List.filled(3, List<u8>())
  for _ in queues { pool.add_queue() }
  var most_items = 0
  for step in steps {
    match step {
      :push(which, item) => {
        pool.push(edit queues[which], which, item)
        model[which].push(item)
      }
      :pop(which) => {
        expect pool.pop(edit queues[which], which) == model[which].first()
        if not model[which].is_empty() { model[which].remove(0) }
      }
    }

    for which, queue in queues {
      var items = List<u8>(), rest = pool.cursor(queue, which)
      while pool.next(edit rest) is some(item) { items.push(item) }
      expect items == model[which]
    }

    // A vacant node is always reused before the pool grows.
    most_items = max(most_items, model.sum(items => items.size))
    expect pool.nodes.size == most_items
  }
}
