// Lists what's held about one subject.
part of audit

// A reachable object that carries the subject. This has none of its bytes, so it's safe to log.
pub type Entry {
  pub readonly address: Int,
  pub readonly size: Size,
  // All of them, in rising order.
  pub readonly subjects: List<Subject>,
  pub readonly expected_until: Span,
  internal readonly sighting: Sighting,
}

// A shortest path that held the object at the time of the listing. There may be others.
pub fn Entry.path(self) -> HoldingPath {
  claim @sighting.is_held_by(result)

  @sighting.path()
}

// There's one entry for each reachable object that carries the subject, and no other. Each has its
// object's end.
pub spec fn lists_carriers(entries: [Entry], graph: Graph, subject: Subject) -> Bool {
  (every entry in entries {
    graph.at(entry.sighting.object()).label?.expected_until == entry.expected_until
  })
    and every id: Id {
      entries.count(entry => entry.sighting.object() == id)
        == Int(graph.is_reachable(id) and graph.at(id).subjects.has(subject))
    }
}

// Returns the entries with the earliest end first.
pub fn entries_for(
  objects: Objects,
  issuer: Int,
  take holders: List<Holder>,
  subject: Subject,
) -> List<Entry> {
  proved require objects.is_valid() and are_holders_of(holders, objects.graph)
  claim lists_carriers(result, objects.graph, subject)
  claim every entry in result { entry.sighting.comes_from(objects, issuer, holders) }
  claim every entry in result {
    objects.is_described_by(entry.sighting.object(), entry.address, entry.size, entry.subjects)
  }

  claim every at in 1..result.size { result[at - 1].expected_until <= result[at].expected_until }

  spec given = holders
  var explored = explore(objects, holders)
  is_carrier = objects.carriers_by_id(subject)
  var is_found = explored.steps.map(step => is_carrier[step.id])
  explored.keep_paths_to(edit is_found)
  survey = Frozen.of(Survey(issuer, objects.last_serial(), explored))
  trail = survey.trail
  var entries = List<Entry>()
  for position, step in trail.steps {
    // Each entry so far is true, and each of the subject's objects that's been passed has one.
    invariant every entry in entries {
      entry.sighting.comes_from(objects, issuer, given)
        and objects.is_described_by(
          entry.sighting.object(),
          entry.address,
          entry.size,
          entry.subjects,
        )
        and objects.graph.at(entry.sighting.object()).label?.expected_until == entry.expected_until
    }

    invariant every id: Id {
      entries.count(entry => entry.sighting.object() == id)
        == if objects.graph.at(id).subjects.has(subject) {
          times_in(trail.steps[..position], id)
        } else {
          0
        }
    }

    if not is_found[position] { continue }
    label = objects.label(step.id) else panic("only a secret carries a subject")
    entries.push(Entry {
      address: objects.address(step.id),
      size: objects.byte_count(step.id),
      subjects: objects.subjects_of(step.id),
      expected_until: label.expected_until,
      sighting: Sighting { survey, step: position },
    })
  }

  entries.sort_by(entry => entry.expected_until)
  entries
}
