// Taking a handle to what a listing or an audit found.
import scrubheap { Collector, Handle, HoldingPath }
import ./helpers {
  about, attach, id_number, list_of_links, list_of_links_by, policy, table_of_forms,
}

// Only its slot 0 holds "AAAA", a secret for subject 7.
fn make_cache(edit heap: Collector) -> Handle {
  cache = heap.allocate(0, slots: 2)
  heap.name(cache, "cache")
  attach(edit heap, cache, 0, heap.store("AAAA", about(7)))
  cache
}

test "a finding and an entry each give a handle of its own to the same secret" {
  var heap = Collector(64, 64)
  _ = make_cache(edit heap)
  heap.advance(2m)
  handles = [heap.handle_from_finding(heap.audit()[0]), heap.handle_from_entry(heap.listing(7)[0])]
  for handle in handles {
    expect heap.expose(handle) == "AAAA".bytes and heap.subjects_of(handle) == [7]
  }

  expect heap.address(handles[0]) == heap.address(handles[1])
  heap.release(handles[0])
  expect heap.expose(handles[0]) fails :released
  expect heap.expose(handles[1]) == "AAAA".bytes
}

test "the handle has no name and keeps its object alive, and an entry or a finding doesn't" {
  var heap = Collector(64, 64)
  cache = make_cache(edit heap)
  entry = heap.listing(7)[0]
  handle = heap.handle_from_entry(entry)
  heap.release(cache)
  heap.advance(1h)
  heap.collect()
  expect heap.expose(handle) == "AAAA".bytes

  findings = heap.audit()
  expect findings.map(finding => finding.path()) == [HoldingPath { handle, name: "", slots: [] }]
  heap.release(handle)
  heap.advance(2s)
  expect heap.count_copies("AAAA") == 0
  expect heap.handle_from_entry(entry) fails :gone
  expect heap.handle_from_finding(findings[0]) fails :gone
}

test "a finding for a secret with no subject gives a new handle each time" {
  var heap = Collector(64, 64)
  secret = heap.store("AAAA", policy(2s, 0s))
  heap.advance(1s)
  finding = heap.audit()[0]
  (first, second) = (heap.handle_from_finding(finding), heap.handle_from_finding(finding))
  heap.release(secret)
  heap.release(first)
  heap.scrub()
  expect first != second and heap.expose(second) == "AAAA".bytes
}

test "an entry gives its own object, whatever has become of its path" {
  var heap = Collector(64, 64)
  cache = make_cache(edit heap)
  entry = heap.listing(7)[0]
  attach(edit heap, cache, 1, try heap.get(cache, 0))
  attach(edit heap, cache, 0, heap.store("BBBB", about(9)))
  _ = heap.share(cache)
  heap.release(cache)
  heap.collect()

  handle = heap.handle_from_entry(entry)
  expect heap.expose(handle) == "AAAA".bytes
}

test "an entry whose object has been removed is gone, though another has taken its place" {
  var heap = Collector(64, 64)
  cache = make_cache(edit heap)
  entry = heap.listing(7)[0]
  heap.set(cache, 0, none)
  heap.advance(2s)
  expect heap.handle_from_entry(entry) fails :gone

  attach(edit heap, cache, 0, heap.store("CCCC", about(7)))
  heap.scrub()
  expect heap.handle_from_entry(entry) fails :gone

  newer = heap.listing(7)[0]
  handle = heap.handle_from_entry(newer)
  expect newer.address == entry.address and heap.expose(handle) == "CCCC".bytes
}

test "an ordinary object that takes a removed one's place isn't given, even once it's labeled" {
  var heap = Collector(64, 64)
  secret = heap.store("AAAA", about(7))
  entry = heap.listing(7)[0]
  heap.release(secret)
  heap.collect()

  later = heap.store("AAAA")
  expect heap.handle_from_entry(entry) fails :gone
  heap.label(later, about(7))
  expect heap.handle_from_entry(entry) fails :gone
}

test "an entry gives an object that's been erased since, which is still erased" {
  var heap = Collector(64, 64)
  _ = make_cache(edit heap)
  entry = heap.listing(7)[0]
  expect heap.erase(7) == 1

  handle = heap.handle_from_entry(entry)
  expect heap.size(handle) == 4 and heap.is_erased(handle)
  expect heap.expose(handle) fails :erased
}

test "another collector's entry or finding is refused as its handles are" {
  var first = Collector(64, 64), second = Collector(64, 64)
  _ = make_cache(edit first)
  if each(true, false) { _ = make_cache(edit second) }
  first.advance(2m)
  expect second.handle_from_entry(first.listing(7)[0]) fails :foreign_handle
  expect second.handle_from_finding(first.audit()[0]) fails :foreign_handle
}

test "an entry doesn't bring back a dead secret that's waiting for its scrub" {
  var heap = Collector(64, 64)
  cache = make_cache(edit heap)
  entry = heap.listing(7)[0]
  if each(true, false) { heap.set(cache, 0, none) } else { heap.release(cache) }
  heap.advance(each(0s, 1s))
  expect heap.count_copies("AAAA") == 1

  expect heap.handle_from_entry(entry) fails :gone
  expect heap.count_copies("AAAA") == 0
}

test "a finding doesn't bring back a dead cycle, or the secret that hangs from it" {
  var heap = Collector(64, 64)
  form = heap.allocate(0, slots: 2, policy: about(7))
  heap.set(form, 0, form)
  attach(edit heap, form, 1, heap.store("BBBB", about(9, expected_life: 1h)))
  heap.advance(2m)
  finding = heap.audit()[0]
  heap.release(form)

  expect heap.handle_from_finding(finding) fails :gone
  expect heap.count_copies("BBBB") == 0
}

test "a whole listing's handles cost one scrub at most, however long the paths are" {
  var heap = Collector(1 << 12, 1 << 12)
  _ = list_of_links_by(edit heap, 100, at => "secret {at}")
  has_deadline = each(true, false)
  if has_deadline { heap.release(heap.store("dead", about(8))) }

  handles = heap.listing(7).map(entry => heap.handle_from_entry(entry))
  expect heap.stats().scrubs == Int(has_deadline) and handles.size == 100
  for at, handle in handles { expect heap.expose(handle) == "secret {at}".bytes }
}

test "asking doesn't scrub for an object that's plainly alive, or was removed earlier" {
  var heap = Collector(64, 64)
  _ = make_cache(edit heap)
  secret = heap.store("BBBB", about(9))
  (alive, removed) = (heap.listing(7)[0], heap.listing(9)[0])
  heap.release(secret)
  heap.scrub()
  heap.release(heap.store("dead", about(8)))

  heap.release(heap.handle_from_entry(alive))
  expect heap.handle_from_entry(removed) fails :gone
  expect heap.stats().scrubs == 1 and heap.next_deadline() == 2s
}

test "reading findings one at a time costs only the scrub that was pending" {
  var heap = Collector(1 << 12, 1 << 12)
  _ = if each(true, false) { table_of_forms(edit heap, 100) } else { list_of_links(edit heap, 100) }
  heap.advance(2m)
  has_deadline = each(true, false)
  if has_deadline { heap.release(heap.store("dead", about(8))) }

  before = heap.stats().scrubs
  for finding in heap.audit() {
    handle = heap.handle_from_finding(finding)
    expect heap.expose(handle) == id_number.bytes
    heap.release(handle)
  }

  expect heap.stats().scrubs - before == Int(has_deadline) and heap.next_deadline() is none
}

test "reading entries costs one scrub, though the loop makes objects, waits and releases late" {
  var heap = Collector(1 << 12, 1 << 12)
  _ = list_of_links(edit heap, 100)
  heap.release(heap.store("dead", about(8)))

  var previous: Handle? = none
  for entry in heap.listing(7) {
    handle = heap.handle_from_entry(entry)
    _ = heap.duplicate(handle)
    heap.advance(10s)
    if previous is some(done) { heap.release(done) }
    previous = handle
  }

  expect heap.stats().scrubs == 1 and heap.count_copies(id_number) == 200
}

test "a finding's handle outlasts the table, and its secret is zeroed once it's released" {
  var heap = Collector(64, 64)
  sessions = table_of_forms(edit heap, 2)
  heap.advance(2m)
  findings = heap.audit().sorted_by(finding => finding.subjects[0])
  handle = heap.handle_from_finding(findings[0])
  heap.release(sessions)
  expect heap.handle_from_finding(findings[1]) fails :gone
  expect heap.expose(handle) == id_number.bytes

  heap.release(handle)
  heap.advance(2s)
  expect heap.count_copies(id_number) == 0
  for finding in findings { expect heap.handle_from_finding(finding) fails :gone }
}

test "a secret that only an entry's handles hold is zeroed after the last is released" {
  var heap = Collector(64, 64)
  sessions = table_of_forms(edit heap, 1)
  entry = heap.listing(0)[0]
  first = heap.handle_from_entry(entry)
  heap.set(sessions, 0, none)
  heap.advance(10s)
  second = heap.handle_from_entry(entry)
  (earlier, later) = each((first, second), (second, first))
  heap.release(earlier)
  heap.advance(10s)
  expect heap.expose(later) == id_number.bytes

  heap.release(later)
  heap.advance(2s)
  expect heap.count_copies(id_number) == 0
  expect heap.handle_from_entry(entry) fails :gone
}

test "a kept entry has the path that held its object, even once that's gone" {
  var heap = Collector(1 << 14, 1 << 14)
  sessions = table_of_forms(edit heap, 1000)
  entry = heap.listing(999)[0]
  handle = heap.handle_from_entry(entry)
  expect "{entry.path()}" == "sessions[999][0]" and heap.subjects_of(handle) == [999]

  heap.set(sessions, 999, none)
  heap.release(handle)
  heap.collect()
  expect "{entry.path()}" == "sessions[999][0]"
}

test "a kept finding or entry reads as it did, after its handle is renamed and its secret is gone" {
  var heap = Collector(64, 64)
  cache = make_cache(edit heap)
  heap.advance(2m)
  (finding, entry) = (heap.audit()[0], heap.listing(7)[0])
  heap.name(cache, "other")
  heap.advance(1m)
  expect heap.audit().map(newer => "{newer}")
    == ["other[0] holds a secret of 4 bytes, 120s overdue (subject 7)"]

  expect heap.erase(7) == 1
  heap.release(cache)
  heap.collect()
  expect "{finding}" == "cache[0] holds a secret of 4 bytes, 60s overdue (subject 7)"
  expect "{entry.path()}" == "cache[0]"
  expect heap.handle_from_finding(finding) fails :gone
  expect heap.handle_from_entry(entry) fails :gone
}

test "a secret that's given no delay through an entry's handle lasts just as long as its table" {
  var heap = Collector(64, 64)
  table = heap.allocate(0, slots: 1)
  form = heap.allocate(0, slots: 1)
  attach(edit heap, form, 0, heap.store("AAAA", about(7)))
  attach(edit heap, table, 0, form)

  handle = heap.handle_from_entry(heap.listing(7)[0])
  heap.label(handle, policy(0s, 1m))
  heap.release(handle)
  expect heap.next_deadline() is none and heap.stats().scrubs == 0
  expect heap.count_copies("AAAA") == 1

  heap.release(table)
  expect heap.count_copies("AAAA") == 0
}
