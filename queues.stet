// First-in, first-out queues that share one pool of nodes. An empty queue owns no memory, and a
// steady flow of items needs no allocation, however many queues come and go.
//
// The claims describe each queue as a plain list, `items[number]`. Only proofs use the numbers.
//
// The names are `internal` because a `proved require` on a `pub` function would be proved again in
// each user's release, for each type of body, along with most of the package's other claims.

// The two ends of a chain of nodes. `last` means nothing while the queue is empty.
internal type Queue { first: Size? = none, last: Size = 0 }

// A position in a queue, for reading its items without removing them.
internal type Cursor {
  at: Size?,
  pub readonly number: ProofOnly<Size>,
  pub readonly passed: ProofOnly<Int>,
}

// A node with no item is vacant, and its `next` is then the next vacant node. `previous` means
// nothing in a vacant node, or in a queue's first.
type Node<T: Owned> { previous: Size, item: T?, next: Size? }

internal type Pool<T: Owned> {
  nodes: List<Node<T>>,
  first_vacant: Size?,
  pub readonly items: ProofOnly<List<List<T>>>,

  // The nodes of each queue in order, and the vacant ones with the next to be used last.
  chains: ProofOnly<List<List<Size>>>,
  vacant: ProofOnly<List<Size>>,
}
  claim @chains.size == @items.size
  claim every number in 0..@chains.size { holds(@nodes, @chains[number], @items[number]) }
  claim are_apart(@chains)
  claim are_vacant(@nodes, @vacant) and @first_vacant == @vacant.last()

  // No node is lost.
  claim @nodes.size == @vacant.size + @items.sum(items => items.size)

  // It only grows when it's full.
  claim every method {
    @capacity() == max((old self).capacity(), @items.sum(items => items.size))
  }

internal fn Queue.new() -> Queue { Queue {} }

internal fn Queue.is_empty(self) -> Bool { @first is none }

internal fn Pool.new() -> Pool<T> {
  claim result.items.size == 0 and result.capacity() == 0

  Pool {
    nodes: [],
    first_vacant: none,
    items: proof_only([]),
    chains: proof_only([]),
    vacant: proof_only([]),
  }
}

// How many items the pool can hold before it has to grow.
internal fn Pool.capacity(self) -> Size { @nodes.size }

// Gives the next number to a queue that's empty. This does nothing at run time.
internal fn Pool.add_queue(edit self) {
  claim identical(@items, old @items + [[]])
  claim @chains == old @chains + [[]]

  @items = proof_only(@items + [[]])
  @chains = proof_only(@chains + [[]])
}

internal fn Pool.push(edit self, edit queue: Queue, _number: Size, take item: T) {
  proved require @has_queue(_number, queue)
  claim identical(@items, (old @items).with_item_at(_number, old @items[_number] + [item]))
  claim @has_queue(_number, queue) and @keeps_other_queues(old self, _number)

  @items = proof_only(@items.with_item_at(_number, @items[_number] + [item]))
  at = @first_vacant else @nodes.size
  if at == @nodes.size {
    @nodes.push(Node { previous: queue.last, item, next: none })
  } else {
    @first_vacant = @nodes[at].next
    @vacant = proof_only(@vacant[..@vacant.size - 1])
    @nodes[at] = Node { previous: queue.last, item, next: none }
  }

  if queue.is_empty() { queue.first = at } else { @nodes[queue.last].next = at }
  queue.last = at
  @chains = proof_only(@chains.with_item_at(_number, @chains[_number] + [at]))
}

internal fn Pool.pop(edit self, edit queue: Queue, _number: Size) -> T? {
  proved require @has_queue(_number, queue)
  claim (result is none) == (old @items[_number].size == 0)
  claim if result is some(item) {
    identical(item, old @items[_number][0])
      and identical(@items, (old @items).with_item_at(_number, old @items[_number][1..]))
  } else {
    identical(self, old self) and identical(queue, old queue)
  }

  claim @has_queue(_number, queue) and @keeps_other_queues(old self, _number)

  at = try queue.first
  edit node = @nodes[at]
  queue.first = node.next
  node.next = @first_vacant
  @first_vacant = at
  @items = proof_only(@items.with_item_at(_number, @items[_number][1..]))
  @chains = proof_only(@chains.with_item_at(_number, @chains[_number][1..]))
  @vacant = proof_only(@vacant + [at])
  node.item.take()
}

// Removes the newest item.
internal fn Pool.pop_last(edit self, edit queue: Queue, _number: Size) -> T {
  proved require @has_queue(_number, queue) and @items[_number].size > 0

  spec left = old @items[_number].size - 1

  claim identical(result, old @items[_number][left])
  claim identical(@items, (old @items).with_item_at(_number, old @items[_number][..left]))
  claim @has_queue(_number, queue) and @keeps_other_queues(old self, _number)

  at = queue.last
  queue.last = @nodes[at].previous
  if queue.first == at { queue.first = none } else { @nodes[queue.last].next = none }
  @nodes[at].next = @first_vacant
  @first_vacant = at
  @items = proof_only(@items.with_item_at(_number, @items[_number][..left]))
  @chains = proof_only(@chains.with_item_at(_number, @chains[_number][..left]))
  @vacant = proof_only(@vacant + [at])
  @nodes[at].item.take() else never
}

internal fn Pool.last(self, queue: Queue, _number: Size) -> read T? {
  proved require @has_queue(_number, queue)
  claim identical(result, @items[_number].last())

  if queue.is_empty() { return none }
  @nodes[queue.last].item
}

internal fn Pool.cursor(self, queue: Queue, _number: Size) -> Cursor {
  proved require @has_queue(_number, queue)
  claim @has_cursor(result) and result.number == _number and result.passed == 0

  Cursor { at: queue.first, number: proof_only(_number), passed: proof_only(0) }
}

// Returns a cursor that has just the newest `count` items ahead of it. It's found from the back, so
// the older ones cost nothing.
internal fn Pool.tail_cursor(self, queue: Queue, _number: Size, count: Size) -> Cursor {
  proved require @has_queue(_number, queue) and count <= @items[_number].size
  claim @has_cursor(result) and result.number == _number
  claim result.passed == @items[_number].size - count

  var at: Size? = none
  for done in 0..count {
    invariant at == @chains[_number].get(@items[_number].size - done)

    at = if at is some(later) { @nodes[later].previous } else { queue.last }
  }

  Cursor { at, number: proof_only(_number), passed: proof_only(@items[_number].size - count) }
}

// Returns the item at a cursor, and moves the cursor on.
internal fn Pool.next<T: Owned + Copy>(self, edit cursor: Cursor) -> T? {
  proved require @has_cursor(cursor)
  claim @has_cursor(cursor) and cursor.number == old cursor.number
  claim identical(result, @items[cursor.number].get(old cursor.passed))
  claim cursor.passed == old cursor.passed + Int(result is not none)

  node = @nodes[try cursor.at]
  cursor.at = node.next
  cursor.passed = proof_only(cursor.passed + 1)
  node.item
}

// Whether `queue` has the ends of the queue with that number.
internal spec fn Pool.has_queue(self, number: Int, queue: Queue) -> Bool {
  0 <= number < @chains.size
    and queue.first == @chains[number].first()
    and (queue.first is none or @chains[number].last() == queue.last)
}

internal spec fn Pool.keeps_other_queues(self, before: Pool<T>, number: Int) -> Bool {
  @chains.size == before.chains.size
    and every other in 0..@chains.size { other == number or @chains[other] == before.chains[other] }
}

internal spec fn Pool.has_cursor(self, cursor: Cursor) -> Bool {
  cursor.number < @chains.size
    and 0 <= cursor.passed <= @chains[cursor.number].size
    and cursor.at == @chains[cursor.number].get(cursor.passed)
}

// The chain's nodes are linked in order, and have those items.
spec fn holds<T: Owned>(nodes: [Node<T>], chain: [Size], items: [T]) -> Bool {
  chain.size == items.size and every i, at in chain {
    at < nodes.size
      and nodes[at].next == chain.get(i + 1)
      and (i == 0 or nodes[at].previous == chain[i - 1])
      and nodes[at].item is some(item)
      and identical(item, items[i])
  }
}

// No node is in two places.
spec fn are_apart(chains: [List<Size>]) -> Bool {
  every a in 0..chains.size {
    every i in 0..chains[a].size {
      every b in 0..chains.size {
        every j in 0..chains[b].size { chains[a][i] != chains[b][j] or (a == b and i == j) }
      }
    }
  }
}

spec fn are_vacant<T: Owned>(nodes: [Node<T>], vacant: [Size]) -> Bool {
  vacant.all_distinct(at => at) and every i, at in vacant {
    at < nodes.size and nodes[at].item is none and nodes[at].next == vacant.get(i - 1)
  }
}
