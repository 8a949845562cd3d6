import scrubheap { Collector, Label }
import ./helpers { about, attach, id_number, policy }

test "one call ends a leak into a cache and a thousand log lines" {
  var heap = Collector(1 << 12, 1 << 14)
  number = heap.store(id_number, about(7))
  cache = heap.allocate(0, slots: 2)
  log = heap.allocate(0, slots: 1000)
  heap.name(cache, "cache")
  heap.name(log, "log")
  for line in 0..1000 { attach(edit heap, log, line, heap.duplicate(number)) }
  attach(edit heap, cache, 1, number)
  heap.advance(2m)
  report = heap.audit().map(finding => "{finding}")
  expect report.size == 1001
  expect report.has("cache[1] holds a secret of 9 bytes, 60s overdue (subject 7)")

  expect heap.erase(7) == 1001
  expect heap.count_copies(id_number) == 0 and heap.audit().is_empty()
  expect heap.is_erased(try heap.get(cache, 1))
  expect heap.erase(7) == 0
}

test "an object with several subjects is erased whole, and its other sources are left" {
  var heap = Collector(64, 64)
  nine = heap.store("BBBB", about(9))
  seven = heap.store("AAAA", about(7))
  whole = heap.concat([nine, seven, seven])
  piece = heap.slice(whole, 0, 2)
  expect heap.subjects_of(whole) == [7, 9] and heap.subjects_of(piece) == [7, 9]
  expect heap.listing(7).size == 3

  expect heap.erase(7) == 3
  expect heap.count_copies("AAAA") == 0 and heap.count_copies("BBBB") == 1
  expect heap.expose(nine) == "BBBB".bytes and not heap.is_erased(nine)
  expect heap.listing(9).size == 1
  expect heap.erase(9) == 1
}

test "erasing zeroes a dead copy too, and leaves the clock and the deadline" {
  var heap = Collector(64, 64)
  secret = heap.store("CCCC", about(3, delay: 1h))
  heap.release(heap.duplicate(secret))
  expect heap.listing(3).size == 1

  expect heap.erase(3) == 2
  expect heap.count_copies("CCCC") == 0
  expect heap.now() == 0s and heap.next_deadline() == 1h
}

test "a buffer gains a subject from a copy of no bytes, but not from one that's refused" {
  var heap = Collector(64, 64)
  secret = heap.store(id_number, about(5))
  buffer = heap.allocate(8)
  expect heap.copy_bytes(secret, 0, buffer, 0, 9) fails :out_of_range
  expect heap.subjects_of(buffer).is_empty()

  heap.copy_bytes(secret, 0, buffer, 0, 0)
  heap.write(buffer, 0, "12345678")
  expect heap.subjects_of(buffer) == [5]

  twin = heap.duplicate(buffer)
  heap.label(buffer, about(6))
  expect heap.subjects_of(buffer) == [5, 6] and heap.subjects_of(twin) == [5]
  expect heap.erase(6) == 1
  expect heap.expose(twin) == "12345678".bytes
}

test "an erased form keeps its size, its label and its slots, and what they hold" {
  var heap = Collector(64, 64)
  form = heap.allocate(4, slots: 1, policy: about(1))
  heap.name(form, "form")
  attach(edit heap, form, 0, heap.store("DDDD", about(2)))
  expect heap.erase(1) == 1

  heap.collect()
  expect heap.is_erased(form) and heap.size(form) == 4 and heap.slot_count(form) == 1
  expect heap.subjects_of(form).is_empty()
  expect heap.label_of(form) == Label { delay: 2s, expected_until: 1m }

  heap.advance(90s)
  expect heap.audit().map(finding => "{finding}")
    == ["form[0] holds a secret of 4 bytes, 30s overdue (subject 2)"]
  heap.release(form)
  heap.advance(2s)
  expect heap.count_copies("DDDD") == 0
}

test "every use of an erased object's bytes is refused as erased, whatever the range" {
  var heap = Collector(64, 8)
  form = heap.allocate(4, slots: 1, policy: about(1))
  other = heap.store("mine")
  expect heap.erase(1) == 1
  if each(true, false) { heap.collect() }

  expect heap.bytes(form) fails :erased
  expect heap.expose(form) fails :erased
  expect heap.label(form, about(1)) fails :erased
  expect heap.duplicate(form) fails :erased
  expect heap.concat([other, form]) fails :erased

  (at, size) = each((0, 4), (0, 0), (-1, 1), (5, 0), (0, 9))
  expect heap.write(form, at, "x".repeat(size)) fails :erased
  expect heap.slice(form, at, size) fails :erased
  expect heap.copy_bytes(form, at, other, at, size) fails :erased
  expect heap.copy_bytes(other, at, form, at, size) fails :erased
  expect heap.bytes(other) == "mine".bytes and heap.subjects_of(form).is_empty()
}

test "of two things wrong with a copy's handles, the source's decides" {
  var heap = Collector(64, 64)
  erased = heap.store(id_number, about(1))
  (other, gone) = (heap.store("mine"), heap.store("gone"))
  heap.release(gone)
  expect heap.erase(1) == 1
  expect heap.copy_bytes(gone, 0, erased, 0, 1) fails :released
  expect heap.copy_bytes(erased, 0, gone, 0, 1) fails :erased
  expect heap.copy_bytes(other, 9, gone, 0, 1) fails :out_of_range
}

test "a subject can be used again after it's erased" {
  var heap = Collector(64, 64)
  _ = heap.store(id_number, about(4))
  expect heap.erase(4) == 1

  longer = heap.store("EEEEE", about(4, expected_life: 5m))
  shorter = heap.store("FFF", about(4))
  expect heap.expose(longer) == "EEEEE".bytes and heap.expose(shorter) == "FFF".bytes
  expect heap.listing(4).map(entry => (entry.size, entry.expected_until)) == [(3, 1m), (5, 5m)]
  expect heap.erase(4) == 2
}

test "erasing works in a full space, and frees no room until the object dies" {
  var heap = Collector(0, 16)
  secret = heap.store(id_number, about(7))
  (address, stats) = (heap.address(secret), heap.stats())
  expect heap.erase(7) == 1
  expect heap.address(secret) == address and heap.stats() == stats
  expect heap.store("x", about(7)) fails :sensitive_space_full

  heap.release(secret)
  later = heap.store("x", about(7))
  expect not heap.is_erased(later) and heap.erase(7) == 1
}

test "a copy that was made before the label isn't listed or erased, and lasts until a collection" {
  var heap = Collector(64, 64)
  original = heap.store("AAAA")
  twin = heap.duplicate(original)
  heap.label(original, about(7))
  expect heap.listing(7).size == 1
  expect heap.erase(7) == 1
  expect heap.bytes(twin) == "AAAA".bytes

  heap.release(twin)
  heap.advance(24h)
  expect heap.count_copies("AAAA") == 1
  heap.collect()
  expect heap.count_copies("AAAA") == 0
}

test "an object with one subject may have bytes from a secret with none, which erasing leaves" {
  var heap = Collector(64, 64)
  seven = heap.store("AAAA", about(7))
  nobodys = heap.store("BBBB", policy(2s, 1m))
  whole = heap.concat([seven, nobodys])
  expect heap.subjects_of(whole) == [7]

  expect heap.erase(7) == 2
  expect heap.count_copies("AAAA") == 0 and heap.count_copies("BBBB") == 1
  expect heap.expose(nobodys) == "BBBB".bytes
}
