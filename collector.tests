// This reaches inside the office. tests/collection.tests has what a caller can see of a collection.

import ./tests/helpers { hand_over }

// This doesn't rely on the collector's own count of what it examined.
test "a collection never looks at an endpoint that isn't in transit" {
  var office = PostOffice<Text>.new()
  for _ in 0..5000 { _ = office.open_channel() }
  (peer, lost) = office.open_channel()
  (sender, _) = office.open_channel()
  (to_waiting, waiting) = office.open_channel()
  hand_over(edit office, peer, "yourself", lost)
  hand_over(edit office, to_waiting, "yourself", office.duplicate(waiting))
  hand_over(edit office, sender, "yours", waiting)

  // The rest are made to look like candidates, with queues that panic if they are read.
  for edit endpoint in office.network.endpoints {
    if endpoint.in_transit > 0 { continue }
    endpoint.in_transit = endpoint.holders
    endpoint.enclosures = queue_outside(pool_size: 10)
  }

  expect office.collect() == Collection { closed: [EndpointId(10_001)], examined: 2 }
}

// Returns a queue whose first node is past the end of any pool of up to that many nodes.
fn queue_outside(pool_size: Size) -> Queue {
  var pool = Pool<Size>.new(), queue = Queue()
  pool.add_queue()
  for item in 0..=pool_size { pool.push(edit queue, 0, item) }
  for _ in 0..pool_size { _ = pool.pop(edit queue, 0) }
  queue
}
