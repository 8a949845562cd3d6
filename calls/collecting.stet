// Keeping time, and collecting by a deadline or at once.
part of scrubheap

// The time since the collector was made, which only `advance` changes.
pub fn Collector.now(self) -> Span { @schedule.now }

// Moves the clock on, and scrubs if a dead secret's delay may have run out.
pub fn Collector.advance(edit self, elapsed: Span) {
  claim @now() == (old self).now() + elapsed
  claim if (old self).next_deadline() is some(deadline) and deadline <= @now() {
    Objects.scrub called
  } else {
    @next_deadline() == (old self).next_deadline()
  }

  // Every dead secret whose delay is no longer than this is gone.
  claim every id: Id {
    if (old self).graph().is_dead_secret(id)
        and (old self).graph().at(id).label is some(label)
        and label.delay <= elapsed {
      @graph().at(id) == absent()
    }
  }

  claim keeps_ordinary(old @objects, @objects)

  @schedule.advance(elapsed)
  @scrub_if_due()
}

// When `advance` will next scrub, or none if no secret can be dead. Any call that releases a handle
// or sets a slot may bring it forward.
pub fn Collector.next_deadline(self) -> Span? { @schedule.deadline }

// Moves every live object, and zeroes all the rest of memory.
pub fn Collector.collect(edit self) {
  claim loses_only_dead((old self).graph(), @graph()) and keeps_live((old self).graph(), @graph())
  claim every id: Id {
    @graph().at(id).is_present == (old self).graph().is_reachable(id)
  }

  claim @next_deadline() is none and flips_secrets(old @objects, @objects)
  claim @objects.is_packed(is_sensitive: false)

  @objects.collect()
  proof graph.dead_dont_matter((old self).graph(), @graph())
  @schedule.clear()
}

// Moves the live secrets and zeroes the dead ones. Ordinary objects stay where they are.
pub fn Collector.scrub(edit self) {
  claim loses_only_dead((old self).graph(), @graph()) and keeps_live((old self).graph(), @graph())
  claim every id: Id {
    if (old self).graph().is_dead_secret(id) { @graph().at(id) == absent() }
  }

  claim @next_deadline() is none and flips_secrets(old @objects, @objects)
  claim keeps_ordinary(old @objects, @objects) and @objects.is_packed(is_sensitive: true)

  @objects.scrub()
  proof graph.dead_dont_matter((old self).graph(), @graph())
  @schedule.clear()
}

fn Collector.scrub_if_due(edit self) {
  if @schedule.is_due() { @scrub() }
}
