// Times the collector on a large heap, and panics if an answer is wrong.
import scrubheap { Collector, Handle, Policy }

const identity = Policy { delay: 1s, expected_life: 1m }
const id_number = "QQ123456C"
const million = 1_000_000
const open_forms = 10_000

fn timed<E>(title: Str, work: fn() fails E) fails E {
  start = Clock.monotonic()
  work()
  Console.print("{title}: {Clock.monotonic() - start}")
}

fn attach(edit heap: Collector, owner: Handle, slot: Int, target: Handle) {
  heap.set(owner, slot, target)
  heap.release(target)
}

// Returns the head of a list of a million objects.
fn long_list(edit heap: Collector, policy: Policy?) -> Handle {
  var head = heap.allocate(0, slots: 1, policy: policy)
  for _ in 1..million {
    node = heap.allocate(28, slots: 1, policy: policy)
    attach(edit heap, node, 0, head)
    head = node
  }

  head
}

fn check_copies(heap: Collector, expected: Int) {
  found = heap.count_copies(id_number)
  if found != expected { panic("there are {found} copies, and not {expected}") }
}

// A million ordinary objects stay alive while forms come and go, one every 100 microseconds.
fn portal() {
  var heap = Collector(64 << 20, 1 << 20)
  timed("build a list of a million objects", () => { _ = long_list(edit heap, none) })
  sessions = heap.allocate(0, slots: open_forms)
  timed("five million forms, with their collections", () => {
    for number in 0..5 * million {
      form = heap.allocate(24, slots: 2)
      attach(edit heap, form, 0, heap.store(id_number, identity))
      attach(edit heap, sessions, number % open_forms, form)
      heap.advance(100us)
    }
  })

  Console.print("  {heap.stats()}")
  heap.advance(1s)
  check_copies(heap, open_forms)
  timed("a scrub of {open_forms} secrets", () => heap.scrub())
  timed("a full collection", () => heap.collect())
  heap.release(sessions)
  heap.advance(1s)
  check_copies(heap, 0)
}

// The worst case for a scrub, since everything is a secret.
fn leak() {
  var heap = Collector(0, 64 << 20)
  head = long_list(edit heap, identity)
  heap.write(head, 0, id_number)
  timed("a scrub of a million secrets in one list", () => heap.scrub())
  heap.advance(2m)
  timed("an audit that lists them all", () => {
    if heap.audit().size != million { panic("the audit missed some") }
  })

  check_copies(heap, 1)
  heap.release(head)
  timed("zeroing them all", () => heap.advance(1s))
  check_copies(heap, 0)
}

fn main() {
  portal()
  leak()
}
