// The words that the collector's claims use.
part of scrubheap

internal spec fn Collector.graph(self) -> Graph { @objects.graph }

internal spec fn Collector.has(self, handle: Handle) -> Bool { @roots.get(handle) is not none }

internal spec fn Collector.last_serial(self) -> Int { @objects.last_serial() }

// The object that a handle holds.
spec fn Collector.node(self, handle: Handle) -> Node {
  if @roots.get(handle) is some(id) { @graph().at(id) } else { absent() }
}

spec fn Collector.has_intact(self, handle: Handle) -> Bool {
  @has(handle) and not @node(handle).is_erased
}

spec fn Collector.has_range(self, handle: Handle, at: Int, size: Int) -> Bool {
  @has_intact(handle) and 0 <= at <= at + size <= @node(handle).bytes.size
}

spec fn Collector.has_slot(self, handle: Handle, slot: Int) -> Bool {
  0 <= slot < @node(handle).targets.size
}

// Apart from the handle's own, no object has been made or changed, though dead ones may have gone.
spec fn Collector.changes_only(self, before: Collector, handle: Handle) -> Bool {
  every id: Id {
    id == @roots.get(handle) or is_same_or_collected(before.graph(), @graph(), id)
  }
}

// The handle is the only one that's been given, and its object is the only one that's been made.
spec fn Collector.makes_only(self, before: Collector, made: Handle) -> Bool {
  gives_only(before.roots, @roots, made)
    and @changes_only(before, made)
    and @roots.get(made) is some(id)
    and not before.graph().is_reachable(id)
    and not @graph().at(id).is_erased
}

// The handle is the only one that's been given, and no object has been made or changed.
spec fn Collector.holds_again(self, before: Collector, given: Handle) -> Bool {
  gives_only(before.roots, @roots, given)
    and @roots.get(given) is some(id)
    and @graph() == before.graph().with_more_handles(id, 1)
}

// If the handle's object has just become sensitive, its block in the ordinary space is all zeros.
spec fn Collector.wipes_if_labeled(self, before: Collector, handle: Handle) -> Bool {
  if before.roots.get(handle) is some(id)
      and before.node(handle).label is none
      and @node(handle).label is not none {
    @objects.has_wiped(before.objects, id)
  }
}

// If the handle's object is a secret, nothing has been put in the ordinary space.
spec fn Collector.confines(self, before: Collector, handle: Handle) -> Bool {
  if @node(handle).label is not none { spills_nothing(before.objects, @objects) }
}

// The object is ordinary, and wouldn't fit beside the reachable secrets.
spec fn Collector.lacks_room_to_label(self, node: Node) -> Bool {
  node.label is none and @objects.lacks_room(node.bytes.size, node.targets.size, is_sensitive: true)
}

spec fn subjects_named_by(policy: Policy?) -> [Subject] {
  if policy?.subject is some(subject) { [subject] } else { [] }
}

spec fn is_in_time(schedule: Schedule, graph: Graph) -> Bool {
  every id: Id {
    if graph.is_dead_secret(id) and graph.at(id).label is some(label) {
      schedule.deadline is some(deadline) and deadline - schedule.now <= label.delay
    }
  }
}

internal spec fn Collector.has_retired(self, handle: Handle) -> Bool { @roots.has_retired(handle) }

// No scrub is due, as is so of a new collector and after every call.
internal spec fn Collector.is_idle(self) -> Bool { not @schedule.is_due() }

// No secret has moved or gone, and the scrub that was scheduled hasn't been put off.
internal spec fn Collector.is_waiting_since(self, before: Collector) -> Bool {
  keeps_secrets_in_place(before.objects, @objects)
    and if before.schedule.deadline is some(earlier) {
      @schedule.deadline is some(deadline) and deadline <= earlier
    }
}

// No scrub has been run or scheduled, unless one was due already.
spec fn Collector.is_undisturbed_since(self, before: Collector) -> Bool {
  if before.is_idle() {
    @schedule.deadline == before.schedule.deadline
      and keeps_secrets_in_place(before.objects, @objects)
  }
}

// The secrets have moved once, and no deadline is left, so none of those that remain is dead.
spec fn Collector.has_scrubbed_since(self, before: Collector) -> Bool {
  flips_secrets(before.objects, @objects) and @schedule.deadline is none
}

internal spec fn Collector.waits_or_scrubs(self, before: Collector) -> Bool {
  @is_waiting_since(before) or @has_scrubbed_since(before)
}

// The block that the secret had is all zeros, and there's no dead secret at any other address.
internal spec fn Collector.has_zeroed(self, before: Collector, secret: Id) -> Bool {
  @objects.has_wiped(before.objects, secret)
    and @objects.is_clean()
    and every id: Id { not @graph().is_dead_secret(id) }
}

// A reachable secret keeps its serial number, and an object that's made or labeled gets a higher
// one than any so far. (A new object is held, and its id wasn't reachable.)
internal spec fn Collector.keeps_serials(self, before: Collector) -> Bool {
  last = before.last_serial()
  @roots.issuer == before.roots.issuer and @last_serial() >= last and every id: Id {
    (was, node) = (before.graph().at(id), @graph().at(id))
    if before.graph().is_reachable(id) and was.label is not none {
      not node.is_present or node.serial == was.serial
    } else if @graph().has_secret_since(id, last) {
      was.label is not none and node.serial == was.serial and not @graph().is_held(id)
    } else {
      true
    }
  }
}

// The sighting has this collector's number and its latest serial, and is of a secret that it has.
internal spec fn Collector.has_just_seen(self, found: Sighting) -> Bool {
  found.last_serial() == @last_serial() and @still_has(found)
}

// The secret has just been seen, and has this address, size and subjects.
spec fn Collector.has_just_seen_as(
  self,
  found: Sighting,
  address: Int,
  size: Int,
  subjects: [Subject],
) -> Bool {
  @has_just_seen(found) and @objects.is_described_by(found.object, address, size, subjects)
}

// The path starts at a handle that's held, and really leads to the object.
spec fn Collector.leads_by(self, path: HoldingPath, id: Id) -> Bool {
  @roots.get(path.handle) is some(start) and @graph().follow(start, path.slots) == id
}

// This collector still has the secret that was seen, dead or alive.
internal spec fn Collector.still_has(self, found: Sighting) -> Bool {
  found.issuer() == @roots.issuer and @graph().has_secret_since(found.object, found.last_serial())
}

internal spec fn Collector.holds_by(self, handle: Handle, id: Id) -> Bool {
  @roots.get(handle) == id
}

// The handle is to this object, and is the only one that's been given. No object has been made or
// changed, though dead ones may have gone.
spec fn Collector.gives(self, before: Collector, given: Handle, id: Id) -> Bool {
  @holds_by(given, id)
    and gives_only(before.roots, @roots, given)
    and loses_only_dead(before.graph().with_more_handles(id, 1), @graph())
}

// Asking for a handle to what was found has given a spare one, or none if the object is dead or
// gone. No ordinary object has moved, and nor has a secret unless a deadline was pending.
spec fn Collector.answers(self, before: Collector, found: Sighting, given: Handle?) -> Bool {
  is_alive = before.still_has(found) and before.graph().is_reachable(found.object)
  (given is not none) == is_alive
    and (if given is some(handle) {
      @gives(before, handle, found.object) and @roots.is_spare(handle)
    })
    and keeps_ordinary(before.objects, @objects)
    and if before.next_deadline() is none { keeps_secrets_in_place(before.objects, @objects) }
}
