// Lists what's held about one subject. It follows the audit's trail, so it gives the same paths.
part of audit

// A reachable object that carries the subject. This has none of its bytes, so it's safe to log.
pub type Entry {
  pub readonly address: Int,
  pub readonly size: Size,
  // All of them, in rising order.
  pub readonly subjects: List<Subject>,
  pub readonly expected_until: Span,
  step: Size,
  trail: Frozen<Trail>,
}
  claim @step < @trail.steps.size

// A shortest path that held the object at the time of the listing. There may be others.
pub fn Entry.path(self) -> HoldingPath { @trail.path_to(@step) }

// Returns the entries with the earliest end first.
pub fn entries_for(objects: Objects, take holders: List<Holder>, subject: Subject) -> List<Entry> {
  proved require objects.is_valid() and are_holders_of(holders, objects.graph)

  trail = Frozen.of(explore(objects, holders))
  var entries = List<Entry>()
  for position, step in trail.steps {
    if not objects.carries(step.id, subject) { continue }
    label = objects.label(step.id) else panic("only a secret carries a subject")
    entries.push(Entry {
      address: objects.address(step.id),
      size: objects.byte_count(step.id),
      subjects: objects.subjects_of(step.id),
      expected_until: label.expected_until,
      step: position,
      trail,
    })
  }

  entries.sort_by(entry => entry.expected_until)
  entries
}
