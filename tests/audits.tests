import random
import scrubheap { Collector, HoldingPath }
import ./helpers { about, attach, id_number, list_of_links, policy, table_of_forms }

fn report(heap: Collector) -> List<Text> { heap.audit().map(finding => "{finding}") }

test "a secret is listed with its path, from just after its expected life until it's dead" {
  var heap = Collector(64, 64)
  sessions = heap.allocate(0, slots: 4)
  heap.name(sessions, "sessions")
  form = heap.allocate(0, slots: 2)
  attach(edit heap, form, 1, heap.store(id_number, policy(1h, 10s)))
  attach(edit heap, sessions, 3, form)
  heap.advance(10s)
  expect report(heap).is_empty()

  heap.advance(2s)
  expect report(heap) == ["sessions[3][1] holds a secret of 9 bytes, 2s overdue"]
  expect heap.byte_at(heap.audit()[0].address) == 'Q'

  heap.set(sessions, 3, none)
  expect report(heap).is_empty() and heap.count_copies(id_number) == 1
}

test "a forgotten handle is listed, and can be released from its finding" {
  var heap = Collector(64, 64)
  named = heap.store("gone")
  heap.name(named, "an earlier handle")
  heap.release(named)
  expect heap.name(named, "again") fails :released

  _ = heap.store(id_number, policy(0s, 0s))
  heap.advance(1s)
  expect report(heap) == ["(handle 2) holds a secret of 9 bytes, 1s overdue"]
  heap.release(heap.audit()[0].path().handle)
  expect heap.count_copies(id_number) == 0
}

test "a path has the caller's own handle, so releasing it drops all that only it held" {
  var heap = Collector(64, 64)
  sessions = table_of_forms(edit heap, 2)
  heap.advance(2m)
  findings = heap.audit()
  expect findings.map(finding => finding.path().handle) == [sessions, sessions]
  expect heap.listing(1)[0].path().handle == sessions

  heap.release(findings[each(0, 1)].path().handle)
  expect heap.slot_count(sessions) fails :released
  heap.advance(2s)
  expect heap.count_copies(id_number) == 0
}

test "each secret is listed once, by a shortest path, with the most overdue first" {
  var heap = Collector(64, 64)
  cache = heap.allocate(0, slots: 3)
  heap.name(heap.share(cache), "cache")
  ring = heap.allocate(1, slots: 2, policy: policy(1h, 9s))
  older = heap.store(id_number, policy(1h, 1s))
  heap.set(ring, 0, cache)
  heap.set(ring, 1, older)
  attach(edit heap, cache, 0, ring)
  attach(edit heap, cache, 2, older)
  heap.advance(10s)
  expect report(heap) == [
    "cache[2] holds a secret of 9 bytes, 9s overdue",
    "cache[0] holds a secret of 1 byte, 1s overdue",
  ]
}

test "a finding gives its secret's subjects" {
  var heap = Collector(64, 64)
  secret = heap.store(id_number, about(9))
  heap.name(secret, "number")
  heap.advance(90s)
  expect report(heap) == ["number holds a secret of 9 bytes, 30s overdue (subject 9)"]

  heap.label(secret, about(7))
  expect report(heap) == ["number holds a secret of 9 bytes, 30s overdue (subjects 7, 9)"]
  expect heap.audit()[0].subjects == [7, 9]
}

test "a long list of overdue secrets is audited without writing out every path" {
  length = 20_000
  var heap = Collector(0, 8 * length)
  var head = heap.allocate(0, slots: 1, policy: policy(1h, 0s))
  for _ in 1..length {
    node = heap.allocate(0, slots: 1, policy: policy(1h, 0s))
    attach(edit heap, node, 0, head)
    head = node
  }

  heap.advance(1s)
  findings = heap.audit()
  expect findings.size == length and findings[length - 1].path().slots.size == length - 1
}

test "a path of more than 16 slots is shown without its middle" {
  var heap = Collector(1024, 1024)
  _ = list_of_links(edit heap, 17)
  heap.advance(2m)
  findings = heap.audit()
  expect "{findings[15].path()}" == "list[1][1][1][1][1][1][1][1][1][1][1][1][1][1][1][0]"
  expect "{findings[16]}"
    == "list[1][1][1][1][1][1][1][1]...1 more...[1][1][1][1][1][1][1][0]"
      + " holds a secret of 9 bytes, 60s overdue (subject 7)"
  expect findings[16].path().slots == List.filled(16, 1) + [0]
}

test "the audit of a long list is short enough to log" {
  var heap = Collector(1 << 20, 1 << 20), size = 0
  _ = list_of_links(edit heap, 20_000)
  heap.advance(2m)
  for finding in heap.audit() {
    size += "{finding}\n".size
    expect size < 3_000_000
  }

  path = heap.listing(7)[19_999].path()
  expect path.slots.size == 20_000
  expect "{path}" == "list[1][1][1][1][1][1][1][1]...19984 more...[1][1][1][1][1][1][1][0]"
}

fn expected_text(path: HoldingPath) -> Text {
  start = if path.name.is_empty() { "(handle {path.handle.serial})" } else { copy path.name }
  var parts = path.slots.map(slot => "[{slot}]")
  if parts.size > 16 {
    parts = parts.first_items(8).list() + ["...{parts.size - 16} more..."] + parts.last_items(8)
  }

  start + parts.join("")
}

test "every path is shown by its start and its ends, alone or in a finding" (seed: u32) {
  // Each object hangs from one of the last few, so the paths are long, and branch at every depth.
  var rng = random.new(seed), heap = Collector(1 << 13, 1 << 13)
  var objects = [heap.allocate(0, slots: 12), heap.allocate(0, slots: 12)].list()
  heap.name(objects[0], "named")
  for _ in 0..100 {
    secret = if rng.below(2) == 0 { some(policy(1h, 0s)) } else { none }
    object = heap.allocate(0, slots: 12, policy: secret)
    heap.set(objects[max(0, objects.size - 1 - rng.below(4))], rng.below(12), object)
    objects.push(object)
  }

  for object in objects[2..] { heap.release(object) }
  heap.advance(1s)
  for finding in heap.audit() {
    expected = expected_text(finding.path())
    expect "{finding.path()}" == expected
    expect "{finding}" == "{expected} holds a secret of 0 bytes, 1s overdue"
  }
}
