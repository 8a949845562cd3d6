// Lists what's held about one subject.
import ./graph { Graph }
import ./labels { Span, Subject }
import ./objects { Id, Objects }
import ./roots { Holder }
import ./sightings { HoldingPath, Sighting, are_holders_of, sight_all }

// A reachable object that carries the subject. This has none of its bytes, so it's safe to log.
pub type Entry {
  pub readonly address: Int,
  pub readonly size: Size,
  // All of them, in rising order.
  pub readonly subjects: List<Subject>,
  pub readonly expected_until: Span,
  internal readonly sighting: Sighting,
}

// A shortest path that held the object at the time of the listing. There may be others.
pub fn Entry.path(self) -> HoldingPath {
  claim @sighting.is_held_by(result)

  @sighting.path()
}

// There's one entry for each reachable object that carries the subject, and no other. Each has its
// object's end.
pub spec fn lists_carriers(entries: [Entry], graph: Graph, subject: Subject) -> Bool {
  (every entry in entries {
    graph.at(entry.sighting.object).label?.expected_until == entry.expected_until
  })
    and every id: Id {
      entries.count(entry => entry.sighting.object == id)
        == Int(graph.is_reachable(id) and graph.at(id).subjects.has(subject))
    }
}

// Returns the entries with the earliest end first.
pub fn entries_for(
  objects: Objects,
  issuer: Int,
  take holders: List<Holder>,
  subject: Subject,
) -> List<Entry> {
  proved require objects.is_valid() and are_holders_of(holders, objects.graph)
  claim lists_carriers(result, objects.graph, subject)
  claim every entry in result { entry.sighting.comes_from(objects, issuer, holders) }
  claim every entry in result {
    objects.is_described_by(entry.sighting.object, entry.address, entry.size, entry.subjects)
  }

  claim every at in 1..result.size { result[at - 1].expected_until <= result[at].expected_until }

  is_carrier = objects.carriers_by_id(subject)
  var entries = sight_all(
    objects,
    issuer,
    holders,
    id => is_carrier.get(id) == true,
    (take sighting) => entry_of(sighting, objects),
  )

  prove every id: Id {
    entries.count(entry => entry.sighting.object == id)
      == Int(objects.graph.is_reachable(id) and is_carrier.get(id) == true)
  }

  entries.sort_by(entry => entry.expected_until)
  entries
}

fn entry_of(take sighting: Sighting, objects: Objects) -> Entry {
  id = sighting.object
  label = objects.label(id) else panic("only a secret carries a subject")
  Entry {
    address: objects.address(id),
    size: objects.byte_count(id),
    subjects: objects.subjects_of(id),
    expected_until: label.expected_until,
    sighting,
  }
}
