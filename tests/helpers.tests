import scrubheap { Collector, Handle, Policy }

pub const id_number = "QQ123456C"

pub fn policy(delay: Duration, expected_life: Duration = 1h) -> Policy {
  Policy { delay, expected_life }
}

pub fn about(subject: Int, delay: Duration = 2s, expected_life: Duration = 1m) -> Policy {
  Policy { delay, expected_life, subject }
}

pub fn is_zeroed(heap: Collector, address: Int, size: Int) -> Bool {
  List.filled_by(size, at => heap.byte_at(address + at)).all(byte => byte == 0)
}

// Stores a reference and gives up the target's handle, so that only the slot holds it.
pub fn attach(edit heap: Collector, owner: Handle, slot: Int, target: Handle) {
  heap.set(owner, slot, target)
  heap.release(target)
}

// Returns the only handle, "sessions", to a table whose slot k holds a form, which holds a secret
// for subject k.
pub fn table_of_forms(edit heap: Collector, forms: Size) -> Handle {
  sessions = heap.allocate(0, slots: forms)
  heap.name(sessions, "sessions")
  for subject in 0..forms {
    form = heap.allocate(0, slots: 1)
    attach(edit heap, form, 0, heap.store(id_number, about(subject)))
    attach(edit heap, sessions, subject, form)
  }

  sessions
}
