import scrubheap { Collector }
import ./helpers { about, attach, id_number, policy }

test "a copy carries the subjects of all that it was made from, in rising order, each once" {
  var heap = Collector(64, 128)
  nine = heap.store("BBBB", about(9))
  seven = heap.store("AAAA", about(7))
  whole = heap.concat([nine, seven, heap.store(","), seven])
  derived = [whole, heap.duplicate(whole), heap.slice(whole, 0, 2), heap.slice(whole, 0, 0)]
  expect derived.all(handle => heap.subjects_of(handle) == [7, 9])
  expect heap.subjects_of(nine) == [9] and heap.subjects_of(seven) == [7]
}

test "labeling adds any whole number as a subject, and removes none" {
  var heap = Collector(64, 64)
  form = heap.store(id_number)
  for subject in [Int.max_value(), 0, Int.min_value(), 0] { heap.label(form, about(subject)) }
  heap.label(form, policy(1s))
  heap.copy_bytes(form, 0, form, 1, 2)
  heap.collect()
  expect heap.subjects_of(form) == [Int.min_value(), 0, Int.max_value()]
}

test "a call that's refused for lack of room adds no subject" {
  var heap = Collector(64, 16)
  secret = heap.store(id_number, about(7))
  buffer = heap.allocate(9)
  expect heap.label(buffer, about(8)) fails :sensitive_space_full
  expect heap.copy_bytes(secret, 0, buffer, 0, 9) fails :sensitive_space_full
  expect heap.subjects_of(buffer).is_empty()
}

test "a subject doesn't follow a reference, or pass to an object that takes a dead one's place" {
  var heap = Collector(64, 64)
  secret = heap.store(id_number, about(7))
  form = heap.allocate(0, slots: 1, policy: policy(1s))
  heap.set(form, 0, secret)
  expect heap.subjects_of(form).is_empty()

  heap.release(form)
  heap.release(secret)
  if each(true, false) { heap.collect() } else { heap.scrub() }
  for _ in 0..2 {
    later = heap.store("later", policy(1s))
    expect heap.subjects_of(later).is_empty()
  }
}

test "a listing has each reachable object of the subject once, overdue or not, earliest end first" {
  var heap = Collector(64, 64)
  case = heap.allocate(0, slots: 3)
  heap.name(case, "case")
  later = heap.store("later", about(7, expected_life: 5m))
  heap.label(later, about(2, expected_life: 1h))
  heap.set(case, 0, later)
  attach(edit heap, case, 1, later)
  attach(edit heap, case, 2, heap.store(id_number, about(7)))
  _ = heap.store("another's", about(8))
  heap.release(heap.store("dead", about(7, delay: 1h)))
  heap.advance(each(0s, 2m))

  entries = heap.listing(7)
  expect entries.map(entry => "{entry.path()}") == ["case[2]", "case[0]"]
  expect entries.map(entry => (entry.size, entry.expected_until)) == [(9, 1m), (5, 5m)]
  expect entries[0].subjects == [7] and entries[1].subjects == [2, 7]
  expect heap.byte_at(entries[0].address) == 'Q' and heap.listing(6).is_empty()
}
