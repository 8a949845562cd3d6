import scrubheap { Collector }

test "an object lives as long as a slot leads to it" {
  var heap = Collector(64, 0)
  form = heap.allocate(4, slots: 2)
  heap.write(form, 0, "form")
  town = heap.store("Leeds")
  heap.set(form, 1, town)
  heap.release(town)
  heap.collect()
  expect heap.bytes(form) == "form".bytes and heap.slot_count(form) == 2
  expect heap.get(form, 0) is none

  found = try heap.get(form, 1)
  expect heap.bytes(found) == "Leeds".bytes
  heap.release(found)
  heap.set(form, 1, none)
  heap.collect()
  expect heap.count_copies("Leeds") == 0
}

test "a cycle that nobody holds is collected" {
  var heap = Collector(64, 0)
  pair = [heap.allocate(4, slots: 1), heap.allocate(4, slots: 1)]
  for at, handle in pair {
    heap.write(handle, 0, "ring")
    heap.set(handle, 0, pair[1 - at])
  }

  heap.release(pair[0])
  heap.collect()
  expect heap.count_copies("ring") == 2
  heap.release(pair[1])
  heap.collect()
  expect heap.count_copies("ring") == 0
}

test "a refused change leaves the slot as it was" {
  var heap = Collector(64, 0)
  owner = heap.allocate(0, slots: 1)
  stale = heap.store("target")
  heap.set(owner, 0, stale)
  heap.release(stale)
  expect heap.set(owner, 0, stale) fails :released
  expect heap.set(owner, each(-1, 1), none) fails :out_of_range
  expect heap.get(owner, 1) fails :out_of_range
  kept = try heap.get(owner, 0)
  expect heap.bytes(kept) == "target".bytes
}
