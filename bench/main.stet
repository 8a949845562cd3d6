// Times the collector on a large heap, and panics if an answer is wrong.
import scrubheap { Collector, Handle, Policy }
import /tests/helpers { about, attach, id_number, list_of_links, table_of_forms }

const identity = Policy { delay: 1s, expected_life: 1m }
const million = 1_000_000
const open_forms = 10_000

fn timed<E>(title: Str, work: fn() fails E) fails E {
  start = Clock.monotonic()
  work()
  Console.print("{title}: {Clock.monotonic() - start}")
}

// Returns the head of a list of a million objects.
fn long_list(edit heap: Collector, policy: Policy?) -> Handle {
  var head = heap.allocate(0, slots: 1, policy: policy)
  for _ in 1..million {
    node = heap.allocate(28, slots: 1, policy: policy)
    attach(edit heap, node, 0, head)
    head = node
  }

  head
}

fn check_copies(heap: Collector, expected: Int) {
  found = heap.count_copies(id_number)
  if found != expected { panic("there are {found} copies, and not {expected}") }
}

// A million ordinary objects stay alive while forms come and go, one every 100 microseconds.
fn portal() {
  var heap = Collector(64 << 20, 1 << 20)
  timed("build a list of a million objects", () => { _ = long_list(edit heap, none) })
  sessions = heap.allocate(0, slots: open_forms)
  timed("five million forms, with their collections", () => {
    for number in 0..5 * million {
      form = heap.allocate(24, slots: 2)
      attach(edit heap, form, 0, heap.store(id_number, identity))
      attach(edit heap, sessions, number % open_forms, form)
      heap.advance(100us)
    }
  })

  Console.print("  {heap.stats()}")
  heap.advance(1s)
  check_copies(heap, open_forms)
  timed("a scrub of {open_forms} secrets", () => heap.scrub())
  timed("a full collection", () => heap.collect())
  heap.release(sessions)
  heap.advance(1s)
  check_copies(heap, 0)
}

// The worst case for a scrub, since everything is a secret.
fn leak() {
  var heap = Collector(0, 64 << 20)
  head = long_list(edit heap, identity)
  heap.write(head, 0, id_number)
  timed("a scrub of a million secrets in one list", () => heap.scrub())
  heap.advance(2m)
  timed("an audit that lists them all", () => {
    if heap.audit().size != million { panic("the audit missed some") }
  })

  check_copies(heap, 1)
  heap.release(head)
  timed("zeroing them all", () => heap.advance(1s))
  check_copies(heap, 0)
}

// Erasing a subject costs only its own objects, however many other secrets there are.
fn forget_people() {
  people = 100_000
  var heap = Collector(0, 32 << 20)
  timed("storing a million secrets, each for its own subject", () => {
    for subject in 0..million { _ = heap.store("kept", about(subject)) }
  })

  for subject in million..million + people {
    secret = heap.store(id_number, about(subject))
    for _ in 0..2 { _ = heap.duplicate(secret) }
  }

  timed("a listing beside them", () => {
    if heap.listing(million).size != 3 { panic("the listing is wrong") }
  })

  stats = heap.stats()
  start = Clock.monotonic()
  for subject in million..million + people {
    if heap.erase(subject) != 3 { panic("erasing {subject} didn't take three objects") }
  }

  elapsed = Clock.monotonic() - start
  Console.print("erasing {people} subjects of three objects each: {elapsed}")
  if elapsed > 1s { panic("erasing took over a second") }
  if heap.stats() != stats { panic("erasing scrubbed or collected") }
  if heap.count_copies("kept") != million { panic("erasing took another subject's secret") }
  check_copies(heap, 0)
}

// The two extremes: one object with a million subjects, and one subject with a million objects.
fn reuse_a_buffer() {
  var heap = Collector(0, 32 << 20)
  buffer = heap.store(id_number, identity)
  timed("giving one buffer a million subjects", () => {
    for subject in reverse 0..million { heap.label(buffer, about(subject)) }
  })

  if heap.subjects_of(heap.duplicate(buffer)).size != million { panic("a subject was lost") }
  timed("erasing it and its duplicate", () => {
    if heap.erase(0) != 2 or heap.erase(1) != 0 { panic("erasing miscounted") }
  })

  secret = heap.store(id_number, about(0))
  for _ in 1..million { _ = heap.duplicate(secret) }
  timed("listing a million objects of one subject", () => {
    if heap.listing(0).size != million { panic("the listing missed some") }
  })

  timed("erasing them", () => {
    if heap.erase(0) != million { panic("erasing missed some") }
  })

  check_copies(heap, 0)
}

// Reads all that's held about one person from a list of ordinary links, and returns how long it
// took. A dead secret is waiting for its scrub, so not everything in memory is alive.
fn read_a_long_list(length: Int) -> Duration {
  var heap = Collector(16 << 20, 32 << 20)
  _ = list_of_links(edit heap, length)
  heap.release(heap.store("dead", about(8)))
  start = Clock.monotonic()
  entries = heap.listing(7)
  listed = Clock.monotonic()
  handles = entries.map(entry => heap.handle_from_entry(entry))
  taken = Clock.monotonic()
  if handles.count(handle => heap.expose(handle) == id_number.bytes) != length {
    panic("a secret wasn't read")
  }

  Console.print("listing {length} secrets in one list: {listed - start}")
  Console.print("taking a handle from each entry: {taken - listed}")
  Clock.monotonic() - start
}

fn read_and_release(edit heap: Collector, handle: Handle) {
  if heap.expose(handle) != id_number.bytes { panic("a secret wasn't read") }
  heap.release(handle)
}

// Reads a table's findings, and then a list's entries with a scrub pending, one at a time. Returns
// how long the slower took.
fn read_one_at_a_time(count: Size) -> Duration {
  var forms = Collector(32 << 20, 32 << 20), links = Collector(16 << 20, 32 << 20)
  _ = table_of_forms(edit forms, count)
  _ = list_of_links(edit links, count)
  forms.advance(2m)
  links.release(links.store("dead", about(8)))

  start = Clock.monotonic()
  findings = forms.audit()
  Console.print("an audit of {count} forms: {Clock.monotonic() - start}")
  timed("reading its findings one at a time", () => {
    for finding in findings {
      read_and_release(edit forms, forms.handle_from_finding(finding))
    }
  })

  halfway = Clock.monotonic()
  entries = links.listing(7)
  timed("reading the entries of {count} links one at a time", () => {
    for entry in entries { read_and_release(edit links, links.handle_from_entry(entry)) }
  })

  if findings.size != count or entries.size != count { panic("some secrets weren't found") }
  max(halfway - start, Clock.monotonic() - halfway)
}

// Returns how long it took to write out every finding of a leaked list.
fn log_a_long_list(length: Int) -> Duration {
  var heap = Collector(16 << 20, 32 << 20)
  _ = list_of_links(edit heap, length)
  heap.advance(2m)
  findings = heap.audit()
  start = Clock.monotonic()
  size = findings.sum(finding => "{finding}".size)
  elapsed = Clock.monotonic() - start
  Console.print("the text of {length} findings in one list, {size} bytes: {elapsed}")
  elapsed
}

fn main() {
  portal()
  leak()
  forget_people()
  reuse_a_buffer()
  if read_a_long_list(100_000) > 1s { panic("reading 100,000 secrets took over a second") }
  _ = read_a_long_list(million)
  if read_one_at_a_time(100_000) > 1s { panic("reading them one at a time took over a second") }
  _ = read_one_at_a_time(million)
  if log_a_long_list(100_000) > 2s { panic("the text of 100,000 findings took over two seconds") }
  _ = log_a_long_list(million)
}
