import scrubheap { Collector, Label }
import ./helpers { attach, id_number, is_zeroed, policy }

test "no byte of a secret stays at its old address" {
  var heap = Collector(64, 64)
  secret = heap.store(id_number, policy(5s))
  for _ in 0..3 {
    before = heap.address(secret)
    if each(true, false) { heap.collect() } else { heap.scrub() }
    expect is_zeroed(heap, before, id_number.size)
    expect heap.expose(secret) == id_number.bytes and heap.count_copies(id_number) == 1
  }
}

test "labeling an object leaves no copy from its ordinary days, and keeps its references" {
  var heap = Collector(64, 64)
  form = heap.allocate(0, slots: 1)
  field = heap.allocate(id_number.size, slots: 1)
  heap.write(field, 0, id_number)
  heap.set(form, 0, field)
  attach(edit heap, field, 0, heap.store("Leeds"))
  for _ in 0..each(0..3) { heap.collect() }

  before = heap.address(field)
  heap.label(field, policy(5s))
  expect is_zeroed(heap, before, id_number.size) and heap.count_copies(id_number) == 1

  heap.release(field)
  heap.collect()
  found = try heap.get(form, 0)
  town = try heap.get(found, 0)
  expect heap.expose(found) == id_number.bytes and heap.bytes(town) == "Leeds".bytes
  expect heap.label_of(found)?.delay == 5s and heap.label_of(form) is none
}

test "secrets are kept together, apart from ordinary objects" {
  var heap = Collector(64, 64)
  first = heap.store("first", policy(5s))
  between = heap.store("between")
  second = heap.store("second", policy(1s))
  expect heap.address(between) == 0 and heap.address(first) == 128 and heap.address(second) == 136
}

test "a second label can only tighten the first" {
  var heap = Collector(64, 64)
  secret = heap.store(id_number, policy(5s, 1m))
  heap.label(secret, policy(9s, 30s))
  expect heap.label_of(secret) == Label { delay: 5s, expected_until: 30s }
  heap.label(secret, policy(1s, 1h))
  expect heap.label_of(secret) == Label { delay: 1s, expected_until: 30s }
}

test "a secret isn't read by accident" {
  var heap = Collector(64, 64)
  secret = heap.store(id_number, policy(5s))
  expect heap.bytes(secret) fails :sensitive
}

test "a secret that doesn't fit is refused, and isn't put with the ordinary objects" {
  var heap = Collector(64, 8)
  expect heap.store(id_number, policy(5s)) fails :sensitive_space_full
  expect heap.count_copies(id_number) == 0

  plain = heap.store(id_number)
  expect heap.label(plain, policy(5s)) fails :sensitive_space_full
  expect heap.bytes(plain) == id_number.bytes
}
