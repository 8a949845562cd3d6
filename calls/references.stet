// Handles and slots, which are what keep an object alive.
part of scrubheap

// Returns a second handle to the same object, which has to be released too.
pub fn Collector.share(edit self, handle: Handle) -> Handle fails Problem {
  claim if (old self).has(handle) {
    succeeds and @roots.get(result) == @roots.get(handle) and @holds_again(old self, result)
  } else {
    fails
  }

  @hold(@find(handle))
}

// Names a handle, for the paths in an audit.
pub fn Collector.name(edit self, handle: Handle, name: Str) fails Problem {
  claim succeeds == (old self).has(handle)

  _ = @find(handle)
  @roots.name(handle, name)
}

pub fn Collector.release(edit self, handle: Handle) fails Problem {
  spec before = (old self).graph()

  claim succeeds == (old self).has(handle)
  claim keeps_handles(old @roots, @roots, but: handle) and keeps_ordinary(old @objects, @objects)
  claim if (old @roots).get(handle) is some(id) {
    @roots.has_retired(handle) and loses_only_dead(before.with_more_handles(id, -1), @graph())
  }

  claim if (old @roots).get(handle) is some(id)
      and before.with_more_handles(id, -1).is_plainly_alive(id) {
    @is_undisturbed_since(old self)
  }

  claim if (old @roots).is_spare(handle) {
    @is_undisturbed_since(old self) and keeps_spares(old @roots, @roots, but: handle)
  }

  @drop(:handle(handle, @find(handle)))
}

pub fn Collector.slot_count(self, handle: Handle) -> Size fails Problem {
  claim if @has(handle) { succeeds and result == @node(handle).targets.size } else { fails }

  @objects.slot_count(@find(handle))
}

// Returns a new handle to what a slot refers to, which has to be released, or none if it's empty.
pub fn Collector.get(edit self, owner: Handle, slot: Int) -> Handle? fails Problem {
  claim succeeds == (old self).has_slot(owner, slot)
  claim if succeeds {
    target = (old self).node(owner).targets[slot]
    if result is some(handle) {
      @roots.get(handle) == target and @holds_again(old self, handle)
    } else {
      target is none and identical(self, old self)
    }
  }

  target = try @objects.target(@find_slot(owner, slot), slot)
  proof graph.reachable_is_closed(@graph())
  @hold(target)
}

// Makes a slot refer to an object, or empties it. The target's handle still has to be released.
pub fn Collector.set(edit self, owner: Handle, slot: Int, target: Handle?) fails Problem {
  spec before = (old self).graph()
  spec new_target = if target is some(handle) { (old @roots).get(handle) } else { none }

  claim succeeds
    == ((old self).has_slot(owner, slot) and (target is none or new_target is not none))
  claim if succeeds and (old @roots).get(owner) is some(id) {
    loses_only_dead(before.with_target(id, slot, new_target), @graph())
  }

  claim if succeeds and (old @roots).get(owner) is some(id) {
    is_harmless = if before.at(id).targets[slot] is some(dropped) {
      before.with_target(id, slot, new_target).is_plainly_alive(dropped)
    } else {
      true
    }

    if is_harmless { @is_undisturbed_since(old self) }
  }

  id = @find_slot(owner, slot)
  target_id: Id? = if target is some(handle) { @find(handle) } else { none }
  @drop(:slot(id, slot, target_id))
}

fn Collector.find(self, handle: Handle) -> Id fails Problem {
  claim if @roots.get(handle) is some(id) {
    succeeds and result == id and @graph().is_held(id)
  } else if @roots.has_issued(handle) {
    fails :released
  } else {
    fails :foreign_handle
  }

  // A handle that works is among those that its object counts, so the object is held.
  proof if @roots.get(handle) is some(id) { roots.counts_handles(@roots, id) }
  if not @roots.has_issued(handle) { fail :foreign_handle }
  @roots.get(handle) else fail :released
}

// Finds an object that has this slot.
fn Collector.find_slot(self, handle: Handle, slot: Int) -> Id fails Problem {
  id = @find(handle)
  if not 0 <= slot < @objects.slot_count(id) { fail :out_of_range }
  id
}

fn Collector.hold(edit self, id: Id, is_spare: Bool = false) -> Handle {
  proved require @graph().is_reachable(id)
  claim @roots.get(result) == id and keeps_live((old self).graph(), @graph())
  claim keeps_handles(old @roots, @roots, but: none) and @holds_again(old self, result)
  claim keeps_spares(old @roots, @roots, but: none) and @roots.is_spare(result) == is_spare

  proof spares_add_nothing(@alive_without_spares, @graph(), @roots)
  if is_spare {
    @alive_without_spares = proof_only(without_spares(@graph(), @roots))
  }

  @objects.hold(id)
  proof graph.survivors((old self).graph(), @graph(), none)
  @roots.add(id, is_spare)
}

type Drop =
  // A handle to release, and its object.
  | handle(Handle, Id)
  // An object, one of its slots, and what that is to refer to from now on.
  | slot(Id, Size, Id?)

// Every reference is dropped here. That's the only way for a secret to die, so nothing else sets a
// deadline.
inline fn Collector.drop(edit self, reference: Drop) {
  proved require match reference {
    :handle(handle, id) => @roots.get(handle) == id and @graph().is_held(id)
    :slot(owner, _, target) => @graph().is_held(owner)
      and if target is some(id) { @graph().is_held(id) }
  }

  dropped: Id? = match reference {
    :handle(handle, id) => {
      is_spare = @roots.is_spare(handle)
      @roots.remove(handle)
      @objects.release(id)
      if is_spare {
        proof graph.survivors((old self).graph(), @graph(), id)
        proof graph.survivors(@alive_without_spares, @graph(), none)
        return
      }

      id
    }
    :slot(owner, slot, target) => {
      previous = @objects.target(owner, slot)
      @objects.set_target(owner, slot, target)
      previous
    }
  }

  proof graph.survivors((old self).graph(), @graph(), dropped)

  // Even if nothing has died, a spare handle may now be all that keeps its object alive.
  @roots.end_spares()
  @alive_without_spares = proof_only(empty_graph())

  if dropped is some(id) and @objects.delay_at_risk(id) is some(delay) {
    @schedule.scrub_within(delay)
  }

  @scrub_if_due()
}
