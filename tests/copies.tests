import scrubheap { Collector, Label }
import ./helpers { attach, id_number, is_zeroed, policy }

test "a duplicate or a slice of a secret has its label" {
  var heap = Collector(64, 64)
  secret = heap.store(id_number, policy(5s, 1m))
  twin = heap.duplicate(secret)
  digits = heap.slice(secret, 2, 6)
  expect heap.expose(twin) == id_number.bytes and heap.expose(digits) == "123456".bytes
  expect heap.label_of(each(twin, digits)) == Label { delay: 5s, expected_until: 1m }
}

test "what's joined from two secrets takes the stricter delay, in either order" {
  var heap = Collector(64, 64)
  slow = heap.store("slow", policy(9s, 1m))
  quick = heap.store("quick", policy(2s, 1h))
  comma = heap.store(",")
  forward = heap.concat([slow, comma, quick])
  backward = heap.concat([comma, quick, slow])
  expect heap.expose(forward) == "slow,quick".bytes and heap.expose(backward) == ",quickslow".bytes
  expect heap.label_of(each(forward, backward)) == Label { delay: 2s, expected_until: 1m }
  expect heap.label_of(slow)?.delay == 9s and heap.label_of(comma) is none
}

test "what's joined from ordinary objects is ordinary, and shares their references" {
  var heap = Collector(64, 64)
  form = heap.allocate(0, slots: 2)
  secret = heap.store(id_number, policy(5s))
  heap.set(form, 1, secret)
  both = heap.concat([form, form])
  nothing = heap.concat([])
  expect heap.label_of(both) is none and heap.slot_count(both) == 4 and heap.size(nothing) == 0
  expect heap.get(both, 2) is none
  found = try heap.get(both, 3)
  expect heap.address(found) == heap.address(secret)
}

test "a buffer becomes sensitive when a secret is copied into it" {
  var heap = Collector(64, 64)
  buffer = heap.store("id=.........")
  before = heap.address(buffer)
  secret = heap.store(id_number, policy(5s))
  heap.copy_bytes(secret, 0, buffer, 3, id_number.size)
  expect heap.expose(buffer) == "id={id_number}".bytes and heap.label_of(buffer)?.delay == 5s
  expect is_zeroed(heap, before, 12)
}

test "a secret isn't copied into a buffer that can't be made sensitive" {
  var heap = Collector(64, 16)
  buffer = heap.store("id=.........")
  secret = heap.store(id_number, policy(5s))
  expect heap.copy_bytes(secret, 0, buffer, 3, id_number.size) fails :sensitive_space_full
  expect heap.bytes(buffer) == "id=.........".bytes and heap.count_copies(id_number) == 1
}

test "a copy is right even if making room for it moves its source" {
  var heap = Collector(64, 32)
  heap.release(heap.store("garbage", policy(1h)))
  secret = heap.store(id_number, policy(5s))
  before = heap.address(secret)
  twin = heap.duplicate(secret)
  expect heap.address(secret) != before and heap.expose(twin) == id_number.bytes
}

test "a copy may overlap itself, but stays inside both objects" {
  var heap = Collector(64, 64)
  word = heap.store("abcdef")
  heap.copy_bytes(word, 0, word, 2, 4)
  expect heap.bytes(word) == "ababcd".bytes

  (at, size) = each((-1, 1), (0, -1), (3, 4), (Int.max_value(), 1), (1, Int.max_value()))
  expect heap.slice(word, at, size) fails :out_of_range
  expect heap.copy_bytes(word, at, word, 0, size) fails :out_of_range
  expect heap.copy_bytes(word, 0, word, at, size) fails :out_of_range
}
