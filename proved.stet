// Laws about any number of calls. This file is only here for its proofs, and users can't import it.
import ./graph { keeps_labels }
import ./objects { Id }
import ./scrubheap { Collector, Entry, Finding, Handle, Policy, Span, Subject }
import ./sightings { Sighting }

// Every call that can change a collector.
pub type Call =
  | allocate(Size, Size, Policy?)
  | store(List<u8>, Policy?)
  | label(Handle, Policy)
  | share(Handle)
  | release(Handle)
  | name(Handle, Text)
  | write(Handle, Int, List<u8>)
  | duplicate(Handle)
  | concat(List<Handle>)
  | slice(Handle, Int, Int)
  | copy_bytes(Handle, Int, Handle, Int, Int)
  | get(Handle, Int)
  | set(Handle, Int, Handle?)
  | advance(Span)
  | collect
  | scrub
  | erase(Subject)
  | handle_from_entry(Entry)
  | handle_from_finding(Finding)

// Take a secret at any moment when it's dead, such as just after the call that killed it. Whatever
// the caller does next, the clock can't move on by its delay until there's been a moment when its
// block was all zeros, and no dead secret was left anywhere.
pub fn wait_out(edit heap: Collector, _secret: Id, calls: [Call]) -> ProofOnly<Bool> {
  proved require heap.is_idle() and heap.graph().is_dead_secret(_secret)
  claim result

  spec start = heap
  spec delay = start.graph().at(_secret).label?.delay else 0s
  spec var was_zeroed = false
  for call in calls {
    invariant was_zeroed or (heap.is_idle() and heap.is_waiting_since(start))

    make(edit heap, call)
    spec was_zeroed = was_zeroed or heap.has_zeroed(start, _secret)
  }

  proof_only(was_zeroed or heap.now() - start.now() < delay)
}

// A handle that's been released never works again, whatever is allocated later.
pub fn release_then(edit heap: Collector, handle: Handle, calls: [Call]) {
  claim if (old heap).has(handle) { not heap.has(handle) }

  heap.release(handle) catch _ { return }
  for call in calls {
    invariant heap.has_retired(handle)

    make(edit heap, call)
  }
}

// What became of an object over some calls. It left if one of them removed it, or gave its id to a
// new object, which shows as a handle to an id that wasn't reachable.
data Fate { stayed_reachable: Bool, has_left: Bool }

// An entry of a subject's listing, or a finding of the audit, by its position.
pub type Pick = entry(Subject, Size) | finding(Size)

type Found = entry(Entry) | finding(Finding)

fn Pick.find_in(self, heap: Collector) -> Found {
  match self {
    :entry(subject, position) => :entry(heap.listing(subject)[position])
    :finding(position) => :finding(heap.audit()[position])
  }
}

fn Found.sighting(self) -> Sighting {
  match self {
    :entry(entry) => entry.sighting
    :finding(finding) => finding.sighting
  }
}

fn Found.handle_in(self, edit heap: Collector) -> Handle {
  match self {
    :entry(entry) => heap.handle_from_entry(entry)
    :finding(finding) => heap.handle_from_finding(finding)
  }
}

// Whatever calls come between, an entry or a finding gives a handle to its object if that has
// stayed reachable. It's refused if the object is dead or has left, whatever has taken its place.
pub fn find_then_ask(edit heap: Collector, pick: Pick, calls: [Call]) -> ProofOnly<Bool> {
  claim result

  found = pick.find_in(heap)
  spec id = found.sighting().object
  fate = watch(edit heap, found.sighting(), calls)
  spec is_alive = not fate.has_left and heap.graph().is_reachable(id)
  handle = found.handle_in(edit heap) catch _ { return proof_only(not fate.stayed_reachable) }
  proof_only(is_alive and heap.holds_by(handle, id))
}

fn watch(edit heap: Collector, _found: Sighting, calls: [Call]) -> ProofOnly<Fate> {
  spec id = _found.object

  proved require heap.has_just_seen(_found) and heap.graph().is_reachable(id)
  claim if result.stayed_reachable { heap.still_has(_found) and heap.graph().is_reachable(id) }
  claim if result.has_left { not heap.still_has(_found) }

  spec var stayed_reachable = true
  spec var has_left = false
  for call in calls {
    // The object keeps its serial number while it's reachable.
    invariant if stayed_reachable { heap.still_has(_found) and heap.graph().is_reachable(id) }

    // Once it has left, any secret that takes its id gets too high a number to pass for it.
    invariant if has_left { not heap.still_has(_found) }
    invariant heap.last_serial() >= _found.last_serial()

    spec before = heap.graph()
    make(edit heap, call)
    spec is_new = heap.graph().is_held(id) and not before.is_reachable(id)
    spec has_left = has_left or is_new or not heap.graph().at(id).is_present
    spec stayed_reachable = stayed_reachable and heap.graph().is_reachable(id)
  }

  proof_only(Fate { stayed_reachable, has_left })
}

// A call that's refused counts too, so the laws carry on after one.
fn make(edit heap: Collector, call: Call) {
  claim heap.waits_or_scrubs(old heap)
  claim if (old heap).is_idle() { heap.is_idle() }
  claim heap.keeps_serials(old heap) and keeps_labels((old heap).graph(), heap.graph())
  claim every handle: Handle {
    if (old heap).has_retired(handle) { heap.has_retired(handle) }
  }

  match call {
    :allocate(size, slots, policy) => _ = heap.allocate(size, slots, policy) catch _ { return }
    :store(bytes, policy) => _ = heap.store(bytes, policy) catch _ { return }
    :label(handle, policy) => heap.label(handle, policy) catch _ { return }
    :share(handle) => _ = heap.share(handle) catch _ { return }
    :release(handle) => heap.release(handle) catch _ { return }
    :name(handle, name) => heap.name(handle, name) catch _ { return }
    :write(handle, at, bytes) => heap.write(handle, at, bytes) catch _ { return }
    :duplicate(source) => _ = heap.duplicate(source) catch _ { return }
    :concat(parts) => _ = heap.concat(parts) catch _ { return }
    :slice(source, at, size) => _ = heap.slice(source, at, size) catch _ { return }
    :copy_bytes(source, from, target, to, size) => {
      heap.copy_bytes(source, from, target, to, size) catch _ { return }
    }
    :get(owner, slot) => _ = heap.get(owner, slot) catch _ { return }
    :set(owner, slot, target) => heap.set(owner, slot, target) catch _ { return }
    :advance(elapsed) => heap.advance(elapsed)
    :collect => heap.collect()
    :scrub => heap.scrub()
    :erase(subject) => _ = heap.erase(subject)
    :handle_from_entry(entry) => _ = heap.handle_from_entry(entry) catch _ { return }
    :handle_from_finding(finding) => _ = heap.handle_from_finding(finding) catch _ { return }
  }
}
