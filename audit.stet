// Finds the secrets that have outlived their expected life, and what holds each.
import ./graph { Graph }
import ./labels { Span, Subject }
import ./objects { Id, Objects }
import ./roots { Holder }
import ./sightings { HoldingPath, Sighting, are_holders_of, sight_all }

// A secret that's still reachable. This has none of its bytes, so it's safe to log.
pub type Finding {
  pub readonly address: Int,
  pub readonly size: Size,
  pub readonly overdue_by: Duration,
  // In rising order.
  pub readonly subjects: List<Subject>,
  internal readonly sighting: Sighting,
}

// A shortest path that held the secret at the time of the audit. There may be others.
pub fn Finding.path(self) -> HoldingPath {
  claim @sighting.is_held_by(result)

  @sighting.path()
}

pub Finding is Shown {
  fn text(self) -> Text {
    size = @size.with_noun("byte", "bytes")
    text = "{@sighting.path_text()} holds a secret of {size}, {@overdue_by} overdue"
    if @subjects.is_empty() { return text }
    noun = if @subjects.size == 1 { "subject" } else { "subjects" }
    "{text} ({noun} {@subjects.map(subject => "{subject}").join(", ")})"
  }
}

// How far a reachable secret is past its expected life, if it is. An erased one never is.
spec fn overdue_by(graph: Graph, id: Id, now: Span) -> Duration? {
  label = graph.at(id).label else return none
  if graph.is_reachable(id) and not graph.at(id).is_erased and now > label.expected_until {
    now - label.expected_until
  } else {
    none
  }
}

// There's one finding for each secret that's reachable past its expected life, and no other.
pub spec fn lists_overdue(findings: [Finding], graph: Graph, now: Span) -> Bool {
  (every finding in findings {
    overdue_by(graph, finding.sighting.object, now) == finding.overdue_by
  })
    and every id: Id {
      findings.count(finding => finding.sighting.object == id)
        == Int(overdue_by(graph, id, now) is not none)
    }
}

// Returns the findings with the most overdue first.
pub fn overdue_secrets(
  objects: Objects,
  issuer: Int,
  take holders: List<Holder>,
  now: Span,
) -> List<Finding> {
  proved require objects.is_valid() and are_holders_of(holders, objects.graph)
  claim lists_overdue(result, objects.graph, now)
  claim every finding in result { finding.sighting.comes_from(objects, issuer, holders) }
  claim every finding in result {
    objects.is_described_by(
      finding.sighting.object, finding.address, finding.size, finding.subjects,
    )
  }

  claim every at in 1..result.size { result[at - 1].overdue_by >= result[at].overdue_by }

  var findings = sight_all(
    objects,
    issuer,
    holders,
    id => is_overdue(objects, id, now),
    (take sighting) => finding_of(sighting, objects, now),
    shows_paths: true,
  )

  prove every id: Id {
    findings.count(finding => finding.sighting.object == id)
      == Int(objects.graph.is_reachable(id) and is_overdue(objects, id, now))
  }

  findings.sort_by(finding => -finding.overdue_by)
  findings
}

fn is_overdue(objects: Objects, id: Id, now: Span) -> Bool {
  objects.secret(id) is some(secret) and now > secret.label.expected_until and not secret.is_erased
}

fn finding_of(take sighting: Sighting, objects: Objects, now: Span) -> Finding {
  id = sighting.object
  label = objects.label(id) else panic("only a secret is overdue")
  Finding {
    address: objects.address(id),
    size: objects.byte_count(id),
    overdue_by: now - label.expected_until,
    subjects: objects.subjects_of(id),
    sighting,
  }
}
