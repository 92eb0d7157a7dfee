// First-in, first-out queues that share one pool of nodes. An empty queue owns no memory, and a
// steady flow of items needs no allocation, however many queues come and go.

// The two ends of a chain of nodes. `last` means nothing while the queue is empty.
pub type Queue { first: Size? = none, last: Size = 0 }

// A position in a queue, for reading its items without removing them.
pub type Cursor { at: Size? }

// A node with no item is vacant, and its `next` is then the next vacant node.
type Node<T: Owned> { item: T?, next: Size? }

pub type Pool<T: Owned> { nodes: List<Node<T>>, first_vacant: Size? }

pub fn Queue.new() -> Queue { Queue {} }

pub fn Queue.is_empty(self) -> Bool { @first is none }

pub fn Queue.cursor(self) -> Cursor { Cursor { at: @first } }

pub fn Pool.new() -> Pool<T> { Pool { nodes: [], first_vacant: none } }

// How many items the pool can hold before it has to grow.
pub fn Pool.capacity(self) -> Size { @nodes.size }

pub fn Pool.push(edit self, edit queue: Queue, take item: T) {
  at = @claim_node()
  @nodes[at] = Node { item, next: none }
  if queue.is_empty() { queue.first = at } else { @nodes[queue.last].next = at }
  queue.last = at
}

pub fn Pool.pop(edit self, edit queue: Queue) -> T? {
  at = try queue.first
  edit node = @nodes[at]
  queue.first = node.next
  node.next = @first_vacant
  @first_vacant = at
  node.item.take() else panic("a node in a queue has an item")
}

// Returns the item at a cursor, and moves the cursor on. The queue mustn't change in between.
pub fn Pool.next<T: Owned + Copy>(self, edit cursor: Cursor) -> T? {
  node = @nodes[try cursor.at]
  cursor.at = node.next
  node.item else panic("a node in a queue has an item")
}

fn Pool.claim_node(edit self) -> Size {
  if @first_vacant is some(at) {
    @first_vacant = @nodes[at].next
    return at
  }

  @nodes.push(Node { item: none, next: none })
  @nodes.size - 1
}
