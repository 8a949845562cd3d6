// Finds the secrets that have outlived their expected life, and what holds each.
import ./graph { Graph, closed_has_reachable, reachable_is_closed }
import ./labels { Span, Subject }
import ./objects { Id, Objects }
import ./roots { Handle, Holder }
import ./subjects { is_in_order_of }

part listing, showing, sightings, trail

// A secret that's still reachable. This has none of its bytes, so it's safe to log.
pub type Finding {
  pub readonly address: Int,
  pub readonly size: Size,
  pub readonly overdue_by: Duration,
  // In rising order.
  pub readonly subjects: List<Subject>,
  internal readonly sighting: Sighting,
}

// A shortest path that held the secret at the time of the audit. There may be others.
pub fn Finding.path(self) -> HoldingPath {
  claim @sighting.is_held_by(result)

  @sighting.path()
}

pub Finding is Shown {
  fn text(self) -> Text {
    size = @size.with_noun("byte", "bytes")
    text = "{@sighting.path_text()} holds a secret of {size}, {@overdue_by} overdue"
    if @subjects.is_empty() { return text }
    noun = if @subjects.size == 1 { "subject" } else { "subjects" }
    "{text} ({noun} {@subjects.map(subject => "{subject}").join(", ")})"
  }
}

// How far a reachable secret is past its expected life, if it is. An erased one never is.
spec fn overdue_by(graph: Graph, id: Id, now: Span) -> Duration? {
  label = graph.at(id).label else return none
  if graph.is_reachable(id) and not graph.at(id).is_erased and now > label.expected_until {
    now - label.expected_until
  } else {
    none
  }
}

// There's one finding for each secret that's reachable past its expected life, and no other.
pub spec fn lists_overdue(findings: [Finding], graph: Graph, now: Span) -> Bool {
  (every finding in findings {
    overdue_by(graph, finding.sighting.object(), now) == finding.overdue_by
  })
    and every id: Id {
      findings.count(finding => finding.sighting.object() == id)
        == Int(overdue_by(graph, id, now) is not none)
    }
}

// Returns the findings with the most overdue first.
pub fn overdue_secrets(
  objects: Objects,
  issuer: Int,
  take holders: List<Holder>,
  now: Span,
) -> List<Finding> {
  proved require objects.is_valid() and are_holders_of(holders, objects.graph)
  claim lists_overdue(result, objects.graph, now)
  claim every finding in result { finding.sighting.comes_from(objects, issuer, holders) }
  claim every finding in result {
    objects.is_described_by(
      finding.sighting.object(),
      finding.address,
      finding.size,
      finding.subjects,
    )
  }

  claim every at in 1..result.size { result[at - 1].overdue_by >= result[at].overdue_by }

  spec given = holders
  var explored = explore(objects, holders)
  var is_found = explored.steps.map(step => is_overdue(objects, step.id, now))
  explored.keep_paths_to(edit is_found)
  survey = Frozen.of(Survey(issuer, objects.last_serial(), explored))
  trail = survey.trail

  // Each overdue secret still has its one step.
  prove every id: Id {
    if overdue_by(objects.graph, id, now) is not none { times_in(trail.steps, id) == 1 }
  }

  var findings = List<Finding>()
  for position, step in trail.steps {
    // Each finding so far is true, and each overdue secret that's been passed has one.
    invariant every finding in findings {
      finding.sighting.comes_from(objects, issuer, given)
        and objects.is_described_by(
          finding.sighting.object(),
          finding.address,
          finding.size,
          finding.subjects,
        )
        and overdue_by(objects.graph, finding.sighting.object(), now) == finding.overdue_by
    }

    invariant every id: Id {
      findings.count(finding => finding.sighting.object() == id)
        == if overdue_by(objects.graph, id, now) is none {
          0
        } else {
          times_in(trail.steps[..position], id)
        }
    }

    if not is_found[position] { continue }
    label = objects.label(step.id) else panic("only a secret is overdue")
    findings.push(Finding {
      address: objects.address(step.id),
      size: objects.byte_count(step.id),
      overdue_by: now - label.expected_until,
      subjects: objects.subjects_of(step.id),
      sighting: Sighting { survey, step: position },
    })
  }

  findings.sort_by(finding => -finding.overdue_by)
  findings
}

fn is_overdue(objects: Objects, id: Id, now: Span) -> Bool {
  objects.label(id) is some(label) and now > label.expected_until and not objects.is_erased(id)
}
