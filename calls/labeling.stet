// Giving an object a label and subjects, and erasing a subject's objects.
part of scrubheap

// Makes an object sensitive. If it already is, it keeps the stricter delay and the earlier end,
// and the subjects that it had. The policy's subject is added to those.
pub fn Collector.label(edit self, handle: Handle, policy: Policy) fails Problem {
  claim if fails and (old self).has_intact(handle) { @lacks_room_to_label((old self).node(handle)) }
  claim if succeeds {
    (old self).has_intact(handle)
      and @node(handle).label == stricter((old self).node(handle).label, policy.label_at(@now()))
      and @node(handle).subjects == (old self).node(handle).subjects + subjects_named_by(policy)
  }

  claim @changes_only(old self, handle) and @wipes_if_labeled(old self, handle)
  claim @confines(old self, handle)

  id = @find_intact(handle)
  @tighten(id, policy.label_at(@now()))
  spec start = @graph()
  if policy.subject is some(subject) { @objects.add_subject(id, subject) }
  proof graph.survivors(start, @graph(), none)
}

// Returns none for an ordinary object.
pub fn Collector.label_of(self, handle: Handle) -> Label? fails Problem {
  claim if @has(handle) { succeeds and result == @node(handle).label } else { fails }

  @objects.label(@find(handle))
}

// The subjects that an object carries, in rising order, each once.
pub fn Collector.subjects_of(self, handle: Handle) -> List<Subject> fails Problem {
  claim if @has(handle) {
    succeeds and is_in_order_of(result, @node(handle).subjects)
  } else {
    fails
  }

  @objects.subjects_of(@find(handle))
}

// Zeroes the bytes of every object that carries a subject, dead or alive, and returns how many
// there were. Each keeps its handles, size, label and slots, but its bytes can never be used again.
pub fn Collector.erase(edit self, subject: Subject) -> Size {
  spec before = (old self).graph()

  claim erases(before, @graph(), subject) and before.has_carrier_count(subject, result)
  claim every id: Id {
    if before.at(id).subjects.has(subject) { @objects.has_wiped_bytes(old @objects, id) }
  }

  // Nothing moves, and no reference changes.
  claim keeps_secrets_in_place(old @objects, @objects) and keeps_ordinary(old @objects, @objects)
  claim every id: Id { @graph().at(id).targets == before.at(id).targets }
  claim @next_deadline() == (old self).next_deadline()

  count = @objects.erase_subject(subject)
  proof graph.survivors(before, @graph(), none)
  count
}

pub fn Collector.is_erased(self, handle: Handle) -> Bool fails Problem {
  claim if @has(handle) { succeeds and result == @node(handle).is_erased } else { fails }

  @objects.is_erased(@find(handle))
}

fn Collector.tighten(edit self, id: Id, label: Label) fails Problem {
  proved require @graph().is_held(id)
  claim keeps_live((old self).graph(), @graph())
  claim if fails { loses_only_dead((old self).graph(), @graph()) }
  claim if fails { @lacks_room_to_label((old self).graph().at(id)) }
  claim @waits_or_scrubs(old self) and spills_nothing(old @objects, @objects)
  claim moves_no_ordinary(old @objects, @objects)
  claim if succeeds and (old self).graph().at(id).label is none {
    @objects.has_wiped(old @objects, id)
  }

  if @objects.label(id) is none { @make_room(@objects.footprint(id), is_sensitive: true) }
  spec start = @graph()
  @objects.tighten(id, label)
  proof graph.survivors(start, @graph(), none)
}
