import scrubheap { Collector }

test "a collection moves what's held, and zeroes the rest" {
  var heap = Collector(64, 0)
  heap.release(heap.store("dropped"))
  kept = heap.store("kept")
  before = heap.address(kept)
  heap.collect()
  expect heap.address(kept) != before and heap.bytes(kept) == "kept".bytes
  expect heap.byte_at(heap.address(kept)) == 'k' and heap.byte_at(before) == 0
  expect heap.count_copies("kept") == 1 and heap.count_copies("dropped") == 0
}

test "a new object is zeros, even in memory that's been used" {
  var heap = Collector(8, 0)
  for _ in 0..5 {
    handle = heap.allocate(8)
    expect heap.bytes(handle).all(byte => byte == 0)
    heap.write(handle, 0, "12345678")
    heap.release(handle)
  }

  expect heap.stats().collections == 4
}

test "a space is full only when its live objects fill it" {
  var heap = Collector(16, 0)
  first = heap.store("first")
  _ = heap.store("")
  expect heap.allocate(each(0, 1, 1 << 32, 1 << 56)) fails :ordinary_space_full
  heap.release(first)
  expect heap.allocate(8) succeeds
}

test "an object lives until its last handle is released" {
  var heap = Collector(64, 0)
  first = heap.store("shared")
  second = heap.share(first)
  heap.release(first)
  heap.collect()
  expect heap.bytes(second) == "shared".bytes
}

test "a released handle doesn't reach the object that takes its place" {
  var heap = Collector(64, 0)
  stale = heap.store("old")
  heap.release(stale)
  heap.collect()
  fresh = heap.store("new")
  expect stale != fresh
  expect heap.bytes(stale) fails :released
  expect heap.release(stale) fails :released
  expect heap.bytes(fresh) == "new".bytes
}

test "a write stays inside its object" {
  var heap = Collector(64, 0)
  handle = heap.store("abcd")
  expect heap.write(handle, each(-1, 3, Int.max_value(), Int.min_value()), "xy") fails :out_of_range
  heap.write(handle, 2, "xy")
  expect heap.bytes(handle) == "abxy".bytes
}

test "copies are counted without overlap, in all four halves" {
  var heap = Collector(16, 8)
  expect heap.count_copies([0]) == 48 and heap.count_copies([0; 8]) == 6
  expect heap.count_copies([0; 17]) == 0 and heap.count_copies("") == 0
  _ = heap.store("1212121212121212")
  expect heap.count_copies("1212") == 4 and heap.count_copies("121") == 4
  expect heap.count_copies("21") == 7
}

test "a call that's refused for lack of room has collected first" {
  var heap = Collector(16, 64)
  kept = heap.store("AAAA")
  heap.release(heap.store("BBBB"))
  expect heap.allocate(9) fails :ordinary_space_full
  expect heap.stats().collections == 1 and heap.count_copies("BBBB") == 0
  expect heap.bytes(kept) == "AAAA".bytes
  expect heap.allocate(8) succeeds
}
