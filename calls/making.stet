// Making an object, and finding room for it.
part of scrubheap

// Makes an object with `size` bytes of zeros, and empty slots for references to other objects.
// With a policy, it's sensitive.
pub fn Collector.allocate(edit self, size: Size, slots: Size = 0, policy: Policy? = none) -> Handle
    fails Problem {
  spec label = policy.map(asked => asked.label_at((old self).now()))

  claim if fails { @objects.lacks_room(size, slots, policy is not none) }
  claim if succeeds {
    @makes_only(old self, result) and @confines(old self, result)
  }

  claim if succeeds {
    @node(result) == Node {
      ..blank(size, slots, label, @objects.last_serial()),
      handle_count: 1,
      subjects: subjects_named_by(policy),
    }
  }

  (id, handle) = @add(size, slots, policy.map(asked => asked.label_at(@now())))
  spec start = @graph()
  if policy?.subject is some(subject) { @objects.add_subject(id, subject) }
  proof graph.survivors(start, @graph(), none)
  handle
}

// Makes an object that holds these bytes. With a policy, it's sensitive.
pub fn Collector.store(edit self, bytes: [u8], policy: Policy? = none) -> Handle fails Problem {
  claim if fails { @objects.lacks_room(bytes.size, 0, policy is not none) }
  claim if succeeds {
    @makes_only(old self, result) and @confines(old self, result)
  }

  claim if succeeds {
    @node(result).bytes == bytes
      and @node(result).targets.size == 0
      and @node(result).label == policy.map(asked => asked.label_at(@now()))
      and @node(result).subjects == subjects_named_by(policy)
  }

  handle = @allocate(bytes.size, policy: policy)
  @write(handle, 0, bytes)
  handle
}

// The new object is held from the start, so it's never a dead secret that has no deadline.
fn Collector.add(edit self, size: Int, slots: Int, label: Label?) -> (Id, Handle) fails Problem {
  claim keeps_live((old self).graph(), @graph())
  claim keeps_handles(old @roots, @roots, but: none) and @waits_or_scrubs(old self)
  claim if (old self).is_idle() { @is_idle() }
  claim if fails { @objects.lacks_room(size, slots, label is not none) }
  claim if fails {
    gives_only(old @roots, @roots, none) and loses_only_dead((old self).graph(), @graph())
  }

  claim if succeeds {
    @makes_only(old self, result.1)
      and @confines(old self, result.1)
      and @roots.get(result.1) == result.0
      and @graph().at(result.0)
        == Node { ..blank(size, slots, label, @objects.last_serial()), handle_count: 1 }
  }

  @make_room(objects.footprint(size, slots), is_sensitive: label is not none)
  spec start = @graph()
  id = @objects.add(size, slots, label)
  @objects.hold(id)
  proof graph.survivors(start, @graph(), none)
  (id, @roots.add(id))
}

fn Collector.make_room(edit self, size: Int, is_sensitive: Bool) fails Problem {
  if size <= @objects.room(is_sensitive) { return }
  if is_sensitive { @scrub() } else { @collect() }
  if size <= @objects.room(is_sensitive) { return }
  fail if is_sensitive { Problem.sensitive_space_full } else { Problem.ordinary_space_full }
}
