import scrubheap { Collector, Label }
import ./helpers { attach, id_number, policy }

test "a dead secret is zeroed when its delay runs out, counting from its death" {
  var heap = Collector(64, 64)
  secret = heap.store(id_number, policy(5s))
  heap.advance(1m)
  heap.release(secret)
  expect heap.next_deadline() == 65s
  heap.advance(5s - 1us)
  expect heap.stats().scrubs == 0
  heap.advance(each(1us, 1h))
  expect heap.count_copies(id_number) == 0 and heap.next_deadline() is none
}

test "a secret that dies with its form, or by losing its slot, meets its deadline" {
  var heap = Collector(64, 64)
  form = heap.allocate(0, slots: 1)
  attach(edit heap, form, 0, heap.store(id_number, policy(5s)))
  other = heap.store("other")
  heap.advance(1m)
  expect heap.count_copies(id_number) == 1
  match each(0..3) {
    0 => heap.release(form)
    1 => heap.set(form, 0, none)
    else => heap.set(form, 0, other)
  }

  heap.advance(5s)
  expect heap.count_copies(id_number) == 0 and heap.stats().collections == 0
}

test "a lenient secret doesn't delay a strict one that it holds" {
  var heap = Collector(64, 64)
  form = heap.allocate(0, slots: 1, policy: policy(1h))
  secret = heap.store(id_number, policy(1h))
  heap.label(secret, policy(1s))
  attach(edit heap, form, 0, secret)
  heap.advance(1m)
  heap.release(form)
  heap.advance(1s)
  expect heap.count_copies(id_number) == 0
}

test "a secret with no delay is zeroed by the call that kills it" {
  var heap = Collector(64, 64)
  heap.release(heap.store(id_number, policy(0s)))
  expect heap.count_copies(id_number) == 0
}

test "later deaths share the first one's scrub, and don't put it off" {
  var heap = Collector(64, 1024)
  for _ in 0..5 {
    heap.release(heap.store(id_number, policy(5s)))
    heap.advance(1s)
  }

  expect heap.count_copies(id_number) == 0 and heap.stats().scrubs == 1
}

test "nothing is scheduled unless a secret could have died" {
  var heap = Collector(64, 64)
  heap.release(heap.allocate(0, slots: 1))
  secret = heap.store(id_number, policy(0s))
  heap.release(heap.share(secret))
  heap.release(heap.store("plain"))
  heap.advance(24h)
  expect heap.stats().scrubs == 0
}

test "a strict secret stops setting the pace once it's gone" {
  var heap = Collector(64, 64)
  _ = heap.store("lenient", policy(1h))
  heap.release(heap.store(id_number, policy(1s)))
  heap.collect()
  expect heap.next_deadline() is none
  heap.release(heap.allocate(0, slots: 1))
  expect heap.next_deadline() == 1h
}

test "a copy doesn't start a new expected life" {
  var heap = Collector(64, 64)
  heap.advance(1m)
  secret = heap.store(id_number, policy(5s, 10s))
  heap.advance(8s)
  twin = heap.duplicate(secret)
  expect heap.label_of(twin) == Label { delay: 5s, expected_until: 70s }
}

test "a secret is still zeroed at the far end of the clock" {
  var heap = Collector(64, 64)
  forever = Duration.from_ms(Int.max_value())
  secret = heap.store(id_number, policy(forever, forever))
  heap.advance(each(0s, 1s, forever))
  heap.release(secret)
  heap.advance(forever)
  expect heap.count_copies(id_number) == 0
}

test "once the clock has stopped, a new secret is never overdue, and is zeroed as soon as it dies" {
  var heap = Collector(64, 64)
  heap.advance(Duration.from_ms(Int.max_value()))
  secret = heap.store("AAAA", policy(2s, 1m))
  heap.advance(1h)
  expect heap.audit().is_empty()
  heap.release(secret)
  expect heap.count_copies("AAAA") == 0
}

test "opening and reading forms runs no scrub, even if their secrets have no delay" {
  forms = 50
  var heap = Collector(1024, 1024)
  sessions = heap.allocate(0, slots: forms)
  for session in 0..forms {
    form = heap.allocate(0, slots: 1)
    attach(edit heap, form, 0, heap.store(id_number, policy(0s)))
    attach(edit heap, sessions, session, form)
  }

  for session in 0..forms {
    form = try heap.get(sessions, session)
    heap.release(try heap.get(form, 0))
    heap.release(form)
  }

  expect heap.stats().scrubs == 0
  heap.set(sessions, 0, none)
  expect heap.stats().scrubs == 1 and heap.count_copies(id_number) == forms - 1
}

test "a shared secret is zeroed with its last holder, whichever referred to it last" {
  var heap = Collector(64, 64)
  forms = [heap.allocate(0, slots: 1), heap.allocate(0, slots: 1)]
  secret = heap.store(id_number, policy(0s))
  for form in forms { heap.set(form, 0, secret) }
  first = each(0, 1)
  heap.release(forms[first])
  heap.release(secret)
  expect heap.count_copies(id_number) == 1
  heap.release(forms[1 - first])
  expect heap.count_copies(id_number) == 0
}

test "a secret that refers to itself doesn't count as its own holder" {
  var heap = Collector(64, 64)
  secret = heap.allocate(id_number.size, slots: 1, policy: policy(0s))
  heap.write(secret, 0, id_number)
  attach(edit heap, secret, 0, secret)
  expect heap.count_copies(id_number) == 0
}

test "giving a shared secret to one more form runs no scrub" {
  var heap = Collector(64, 64)
  sessions = heap.allocate(0, slots: 2)
  secret = heap.store(id_number, policy(0s))
  handles = [heap.share(secret), secret]
  for session, handle in handles {
    form = heap.allocate(0, slots: 1)
    attach(edit heap, form, 0, handle)
    attach(edit heap, sessions, session, form)
  }

  expect heap.stats().scrubs == 0 and heap.count_copies(id_number) == 1
}

test "a secret with no delay is zeroed without moving or collecting an ordinary object" {
  var heap = Collector(64, 64)
  dead = heap.store("CCCC")
  form = heap.allocate(4, slots: 1)
  heap.release(dead)
  address = heap.address(form)

  secret = heap.store("AAAA", policy(0s))
  if each(true, false) {
    heap.release(secret)
  } else {
    attach(edit heap, form, 0, secret)
    heap.set(form, 0, none)
  }

  expect heap.count_copies("AAAA") == 0 and heap.count_copies("CCCC") == 1
  expect heap.address(form) == address and heap.stats().collections == 0
}
