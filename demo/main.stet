// Two people fill in a form on a portal. One identity number is gone two seconds after its form is
// finished. The other was copied into a cache by mistake, which the audit finds.
import scrubheap { Collector, Handle, Policy }

// The collector zeroes its simulated memory. This also zeroes what the program itself frees.
must wipe memory

const identity = Policy { delay: 2s, expected_life: 1m }
const ann = "QQ123456C"
const bo = "ZZ987654A"

// Puts an object in a slot, which is then all that holds it.
fn attach(edit heap: Collector, owner: Handle, slot: Int, target: Handle) {
  heap.set(owner, slot, target)
  heap.release(target)
}

fn show(heap: Collector, event: Str) {
  copies = "Ann {heap.count_copies(ann)}, Bo {heap.count_copies(bo)}"
  Console.print("{"{heap.now()}".pad_start(4)}  {event.pad_end(32)} copies in memory: {copies}")
}

fn main() {
  var heap = Collector(ordinary_capacity: 1 << 16, sensitive_capacity: 1 << 12)
  sessions = heap.allocate(0, slots: 2)
  cache = heap.allocate(0, slots: 8)
  heap.name(sessions, "sessions")
  heap.name(cache, "cache")

  for session, number in [ann, bo] {
    form = heap.allocate(0, slots: 1)
    secret = heap.store(number, identity)
    if number == bo {
      // The line is sensitive too, though nothing here says so.
      prefix = heap.store("last applicant: ")
      attach(edit heap, cache, 5, heap.concat([prefix, secret]))
      heap.release(prefix)
    }

    attach(edit heap, form, 0, secret)
    attach(edit heap, sessions, session, form)
  }

  show(heap, "both forms are filled in")
  heap.advance(10s)
  heap.collect()
  show(heap, "a collection moves everything")

  for session in 0..2 { heap.set(sessions, session, none) }
  show(heap, "both forms are finished")
  heap.advance(2s)
  show(heap, "the delay has run out")

  heap.advance(1m)
  for finding in heap.audit() { Console.print("audit: {finding}") }
  heap.set(cache, 5, none)
  heap.advance(2s)
  show(heap, "the cache has been cleared")
}
