// Times the collector on a large heap, and panics if an answer is wrong or comes too slowly.
import scrubheap { Collector, Handle, Policy }
import /tests/helpers { about, attach, id_number, list_of_links, table_of_forms }

const identity = Policy { delay: 1s, expected_life: 1m }
const million = 1_000_000
const open_forms = 10_000

// Prints how long the work took, and returns its result.
fn timed<T: Owned, E>(title: Str, work: fn() -> T fails E, limit: Duration? = none) -> T fails E {
  start = Clock.monotonic()
  answer = work()
  elapsed = Clock.monotonic() - start
  Console.print("{title}: {elapsed}")
  if limit is some(longest) and elapsed > longest { panic("{title} took over {longest}") }
  answer
}

// Returns the head of a list of a million objects.
fn long_list(edit heap: Collector, policy: Policy?) -> Handle {
  var head = heap.allocate(0, slots: 1, policy: policy)
  for _ in 1..million {
    node = heap.allocate(28, slots: 1, policy: policy)
    attach(edit heap, node, 0, head)
    head = node
  }

  head
}

fn check_copies(heap: Collector, expected: Int) {
  found = heap.count_copies(id_number)
  if found != expected { panic("there are {found} copies, and not {expected}") }
}

// A million ordinary objects stay alive while forms come and go, one every 100 microseconds.
fn portal() {
  var heap = Collector(64 << 20, 1 << 20)
  timed("build a list of a million objects", () => { _ = long_list(edit heap, none) })
  sessions = heap.allocate(0, slots: open_forms)
  timed("five million forms, with their collections", () => {
    for number in 0..5 * million {
      form = heap.allocate(24, slots: 2)
      attach(edit heap, form, 0, heap.store(id_number, identity))
      attach(edit heap, sessions, number % open_forms, form)
      heap.advance(100us)
    }
  })

  Console.print("  {heap.stats()}")
  heap.advance(1s)
  check_copies(heap, open_forms)
  timed("a scrub of {open_forms} secrets", () => heap.scrub())
  timed("a full collection", () => heap.collect())
  heap.release(sessions)
  heap.advance(1s)
  check_copies(heap, 0)
}

// The worst case for a scrub, since everything is a secret.
fn leak() {
  var heap = Collector(0, 64 << 20)
  head = long_list(edit heap, identity)
  heap.write(head, 0, id_number)
  timed("a scrub of a million secrets in one list", () => heap.scrub())
  heap.advance(2m)
  timed("an audit that lists them all", () => {
    if heap.audit().size != million { panic("the audit missed some") }
  })

  check_copies(heap, 1)
  heap.release(head)
  timed("zeroing them all", () => heap.advance(1s))
  check_copies(heap, 0)
}

// Erasing a subject costs only its own objects, however many other secrets there are.
fn forget_people() {
  people = 100_000
  var heap = Collector(0, 32 << 20)
  timed("storing a million secrets, each for its own subject", () => {
    for subject in 0..million { _ = heap.store("kept", about(subject)) }
  })

  for subject in million..million + people {
    secret = heap.store(id_number, about(subject))
    for _ in 0..2 { _ = heap.duplicate(secret) }
  }

  timed("a listing beside them", () => {
    if heap.listing(million).size != 3 { panic("the listing is wrong") }
  })

  stats = heap.stats()
  timed("erasing {people} subjects of three objects each", limit: 1s, work: () => {
    for subject in million..million + people {
      if heap.erase(subject) != 3 { panic("erasing {subject} didn't take three objects") }
    }
  })

  if heap.stats() != stats { panic("erasing scrubbed or collected") }
  if heap.count_copies("kept") != million { panic("erasing took another subject's secret") }
  check_copies(heap, 0)
}

// The two extremes: one object with a million subjects, and one subject with a million objects.
fn reuse_a_buffer() {
  var heap = Collector(0, 32 << 20)
  buffer = heap.store(id_number, identity)
  timed("giving one buffer a million subjects", () => {
    for subject in reverse 0..million { heap.label(buffer, about(subject)) }
  })

  if heap.subjects_of(heap.duplicate(buffer)).size != million { panic("a subject was lost") }
  timed("erasing it and its duplicate", () => {
    if heap.erase(0) != 2 or heap.erase(1) != 0 { panic("erasing miscounted") }
  })

  secret = heap.store(id_number, about(0))
  for _ in 1..million { _ = heap.duplicate(secret) }
  timed("listing a million objects of one subject", () => {
    if heap.listing(0).size != million { panic("the listing missed some") }
  })

  timed("erasing them", () => {
    if heap.erase(0) != million { panic("erasing missed some") }
  })

  check_copies(heap, 0)
}

// Reads all that's held about one person from a list of ordinary links. A dead secret is waiting
// for its scrub, so not everything in memory is alive.
fn read_a_long_list(length: Size, limit: Duration? = none) {
  var heap = Collector(16 << 20, 32 << 20)
  _ = list_of_links(edit heap, length)
  heap.release(heap.store("dead", about(8)))
  timed("listing, taking and reading them, in all", limit: limit, work: () => {
    entries = timed("listing {length} secrets in one list", () => heap.listing(7))
    handles = timed("taking a handle from each entry", () => {
      entries.map(entry => heap.handle_from_entry(entry))
    })

    if handles.count(handle => heap.expose(handle) == id_number.bytes) != length {
      panic("a secret wasn't read")
    }
  })
}

fn read_and_release(edit heap: Collector, handle: Handle) {
  if heap.expose(handle) != id_number.bytes { panic("a secret wasn't read") }
  heap.release(handle)
}

fn read_findings_one_at_a_time(forms: Size, limit: Duration? = none) {
  var heap = Collector(32 << 20, 32 << 20)
  _ = table_of_forms(edit heap, forms)
  heap.advance(2m)
  timed("auditing and reading them, in all", limit: limit, work: () => {
    findings = timed("an audit of {forms} forms", () => heap.audit())
    if findings.size != forms { panic("the audit missed some") }
    timed("reading its findings one at a time", () => {
      for finding in findings {
        read_and_release(edit heap, heap.handle_from_finding(finding))
      }
    })
  })
}

// A scrub is pending here too.
fn read_entries_one_at_a_time(links: Size, limit: Duration? = none) {
  var heap = Collector(16 << 20, 32 << 20)
  _ = list_of_links(edit heap, links)
  heap.release(heap.store("dead", about(8)))
  timed("listing and reading them, in all", limit: limit, work: () => {
    entries = heap.listing(7)
    if entries.size != links { panic("the listing missed some") }
    timed("reading the entries of {links} links one at a time", () => {
      for entry in entries { read_and_release(edit heap, heap.handle_from_entry(entry)) }
    })
  })
}

// Writes out every finding of a leaked list.
fn log_a_long_list(length: Size, limit: Duration? = none) {
  var heap = Collector(16 << 20, 32 << 20)
  _ = list_of_links(edit heap, length)
  heap.advance(2m)
  findings = heap.audit()
  size = timed("the text of {length} findings in one list", limit: limit, work: () => {
    findings.sum(finding => "{finding}".size)
  })

  Console.print("  {size} bytes")
}

fn main() {
  portal()
  leak()
  forget_people()
  reuse_a_buffer()
  read_a_long_list(100_000, limit: 1s)
  read_a_long_list(million)
  read_findings_one_at_a_time(100_000, limit: 1s)
  read_findings_one_at_a_time(million)
  read_entries_one_at_a_time(100_000, limit: 1s)
  read_entries_one_at_a_time(million)
  log_a_long_list(100_000, limit: 2s)
  log_a_long_list(million)
}
