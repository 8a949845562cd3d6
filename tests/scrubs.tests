import scrubheap { Collector, Handle }
import ./helpers { attach, id_number, policy }

// Returns the head of a list of ordinary objects, which is all that holds `last`.
fn chain_to(edit heap: Collector, last: Handle, length: Int) -> Handle {
  var head = last
  for _ in 0..length {
    node = heap.allocate(0, slots: 1)
    attach(edit heap, node, 0, head)
    head = node
  }

  head
}

test "a scrub keeps a secret just as long as a live object leads to it" {
  var heap = Collector(1024, 64)
  secret = heap.store(id_number, policy(1h))
  head = chain_to(edit heap, secret, each(0, 1, 2, 100))
  heap.scrub()
  expect heap.count_copies(id_number) == 1
  heap.release(head)
  heap.scrub()
  expect heap.count_copies(id_number) == 0 and heap.stats().collections == 0
}

test "a dead cycle through both spaces doesn't keep its secret" {
  var heap = Collector(64, 64)
  form = heap.allocate(0, slots: 1)
  secret = heap.allocate(id_number.size, slots: 1, policy: policy(1h))
  heap.write(secret, 0, id_number)
  heap.set(secret, 0, form)
  attach(edit heap, form, 0, secret)
  heap.release(form)
  heap.scrub()
  expect heap.count_copies(id_number) == 0
}

test "a secret with one dead holder and one live one survives" {
  var heap = Collector(64, 64)
  secret = heap.store(id_number, policy(1h))
  again = heap.share(secret)
  holders = [chain_to(edit heap, secret, 2), chain_to(edit heap, again, 2)]
  first = each(0, 1)
  heap.release(holders[first])
  heap.scrub()
  expect heap.count_copies(id_number) == 1
  heap.release(holders[1 - first])
  heap.scrub()
  expect heap.count_copies(id_number) == 0
}

test "a scrub moves no ordinary object, and traces only those that lead to a secret" {
  var heap = Collector(1 << 16, 64)
  table = heap.allocate(0, slots: 1000)
  for slot in 1..1000 { attach(edit heap, table, slot, heap.allocate(8, slots: 1)) }
  attach(edit heap, table, 0, heap.store(id_number, policy(1h)))
  before = heap.address(table)
  portal = chain_to(edit heap, table, 1)

  heap.scrub()
  expect heap.stats().objects_traced == 2 and heap.stats().bytes_moved == 16
  found = try heap.get(portal, 0)
  expect heap.address(found) == before and heap.count_copies(id_number) == 1
}

test "a full sensitive space is emptied without a full collection" {
  var heap = Collector(1024, 16)
  for _ in 0..10 {
    secret = heap.store(id_number, policy(1h))
    heap.release(chain_to(edit heap, secret, 1))
  }

  expect heap.stats().scrubs == 9 and heap.stats().collections == 0
}
