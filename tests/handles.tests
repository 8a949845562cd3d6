import scrubheap { Collector }
import ./helpers { about, id_number, policy }

test "another collector's handle doesn't expose a secret" {
  var first = Collector(64, 64), second = Collector(64, 64)
  hello = first.store("hello")
  secret = second.store(id_number, policy(5s))
  expect hello != secret
  expect second.expose(hello) fails :foreign_handle
  expect first.expose(secret) fails :foreign_handle
}

test "every call refuses another collector's handle, and changes nothing" {
  var other = Collector(64, 64), heap = Collector(64, 64)

  // The first has the same position and serial number as `own`, and the second is past the table.
  foreign = [other.allocate(4, slots: 1), other.allocate(4, slots: 1)][each(0, 1)]
  own = heap.allocate(4, slots: 1)
  heap.write(own, 0, "mine")

  expect heap.label(foreign, policy(5s)) fails :foreign_handle
  expect heap.label_of(foreign) fails :foreign_handle
  expect heap.subjects_of(foreign) fails :foreign_handle
  expect heap.is_erased(foreign) fails :foreign_handle
  expect heap.share(foreign) fails :foreign_handle
  expect heap.release(foreign) fails :foreign_handle
  expect heap.name(foreign, "name") fails :foreign_handle
  expect heap.size(foreign) fails :foreign_handle
  expect heap.bytes(foreign) fails :foreign_handle
  expect heap.expose(foreign) fails :foreign_handle
  expect heap.address(foreign) fails :foreign_handle
  expect heap.write(foreign, 0, "x") fails :foreign_handle
  expect heap.duplicate(foreign) fails :foreign_handle
  expect heap.concat([own, foreign]) fails :foreign_handle
  expect heap.slice(foreign, 0, 1) fails :foreign_handle
  expect heap.copy_bytes(foreign, 0, own, 1, 1) fails :foreign_handle
  expect heap.copy_bytes(own, 0, foreign, 1, 1) fails :foreign_handle
  expect heap.slot_count(foreign) fails :foreign_handle
  expect heap.get(foreign, 0) fails :foreign_handle
  expect heap.set(foreign, 0, own) fails :foreign_handle
  expect heap.set(own, 0, foreign) fails :foreign_handle

  heap.collect()
  expect heap.bytes(own) == "mine".bytes and heap.get(own, 0) is none
  expect heap.count_copies("mine") == 1 and other.size(foreign) == 4
}

test "another collector refuses a released handle as foreign, and what was found though it's gone" {
  var heap = Collector(64, 64), other = Collector(64, 64)
  secret = heap.store("AAAA", about(7))
  heap.advance(2m)
  (finding, entry) = (heap.audit()[0], heap.listing(7)[0])
  heap.release(secret)
  heap.collect()
  expect heap.expose(secret) fails :released
  expect heap.handle_from_entry(entry) fails :gone

  expect other.expose(secret) fails :foreign_handle
  expect other.handle_from_entry(entry) fails :foreign_handle
  expect other.handle_from_finding(finding) fails :foreign_handle
}
