type Which = Int where 0 <= it < 3
type Step = push(Which, u8) | pop(Which) | pop_last(Which)

fn Pool.items_from<T: Owned + Copy>(self, take cursor: Cursor) -> List<T> {
  var items = List<T>()
  while @next(edit cursor) is some(item) { items.push(item) }
  items
}

test "queues that share a pool behave like separate lists" (steps: List<Step>) {
  var pool = Pool<u8>.new(), queues = List.filled(3, Queue()), model = List.filled(3, List<u8>())
  for _ in queues { pool.add_queue() }
  var most_items = 0
  for step in steps {
    match step {
      :push(which, item) => {
        pool.push(edit queues[which], which, item)
        model[which].push(item)
      }
      :pop(which) => {
        expect pool.pop(edit queues[which], which) == model[which].first()
        if not model[which].is_empty() { model[which].remove(0) }
      }
      :pop_last(which) => if model[which].pop() is some(newest) {
        expect pool.pop_last(edit queues[which], which) == newest
      }
    }

    for which, queue in queues {
      expect pool.items_from(pool.cursor(queue, which)) == model[which]
      expect pool.last(queue, which) == model[which].last()
      for count in 0..=model[which].size {
        tail = pool.tail_cursor(queue, which, count)
        expect pool.items_from(tail) == model[which].last_items(count)
      }
    }

    // A vacant node is always reused before the pool grows.
    most_items = max(most_items, model.sum(items => items.size))
    expect pool.nodes.size == most_items
  }
}
