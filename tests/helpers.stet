// The policies and the heaps that the tests and the benchmarks share.
import scrubheap { Collector, Handle, Policy }

pub const id_number = "QQ123456C"

pub fn policy(delay: Duration, expected_life: Duration = 1h) -> Policy {
  Policy { delay, expected_life }
}

pub fn about(subject: Int, delay: Duration = 2s, expected_life: Duration = 1m) -> Policy {
  Policy { delay, expected_life, subject }
}

pub fn is_zeroed(heap: Collector, address: Int, size: Int) -> Bool {
  List.filled_by(size, at => heap.byte_at(address + at)).all(byte => byte == 0)
}

// Stores a reference and gives up the target's handle, so that only the slot holds it.
pub fn attach(edit heap: Collector, owner: Handle, slot: Int, target: Handle) {
  heap.set(owner, slot, target)
  heap.release(target)
}

// Returns the only handle, "sessions", to a table whose slot k holds a form, which holds a secret
// for subject k.
pub fn table_of_forms(edit heap: Collector, forms: Size) -> Handle {
  sessions = heap.allocate(0, slots: forms)
  heap.name(sessions, "sessions")
  for subject in 0..forms {
    form = heap.allocate(0, slots: 1)
    attach(edit heap, form, 0, heap.store(id_number, about(subject)))
    attach(edit heap, sessions, subject, form)
  }

  sessions
}

// Returns the only handle, "list", to a list in which each link's slot 0 holds a secret for subject
// 7, and its slot 1 the next link.
pub fn list_of_links(edit heap: Collector, links: Size) -> Handle {
  list_of_links_by(edit heap, links, _ => id_number)
}

// The same, but each secret's text depends on its link's position in the list.
pub fn list_of_links_by(edit heap: Collector, links: Size, text_at: fn(Int) -> Text) -> Handle {
  var rest: Handle? = none
  for position in reverse 0..links {
    link = heap.allocate(0, slots: 2)
    attach(edit heap, link, 0, heap.store(text_at(position), about(7)))
    if rest is some(next) { attach(edit heap, link, 1, next) }
    rest = link
  }

  list = rest else panic("a list has at least one link")
  heap.name(list, "list")
  list
}
