// Finds the secrets that have outlived their expected life, and what holds each.
import ./labels { Span }
import ./objects { Id, Objects }
import ./roots { Handle, Holder }

// Starting from `handle`, each of the `slots` in turn leads to the next object, and the last to the
// secret. There are none if the handle is the secret's own. `name` is empty if the handle has none.
pub data HoldingPath { handle: Handle, name: Text, slots: List<Int> }

// A secret that's still reachable. This has none of its bytes, so it's safe to log.
pub type Finding {
  pub readonly address: Int,
  pub readonly size: Size,
  pub readonly overdue_by: Duration,
  step: Size,
  trail: Frozen<Trail>,
}

// How each object was first reached. The findings share it, since the paths to the secrets of one
// long list would take quadratic space if each were written out.
type Trail { holders: List<Holder>, steps: List<Step> }

type Step { id: Id, origin: Origin }

// The numbers are positions in the trail's lists, and then a slot.
type Origin = holder(u32) | slot_of(u32, u32)

// Returns the findings with the most overdue first.
pub fn overdue_secrets(objects: Objects, take holders: List<Holder>, now: Span) -> List<Finding> {
  trail = Frozen.of(explore(objects, holders))
  var findings = List<Finding>()
  for position, step in trail.steps {
    label = objects.label(step.id) else continue
    if now <= label.expected_until { continue }
    findings.push(Finding {
      address: objects.address(step.id),
      size: objects.byte_count(step.id),
      overdue_by: now - label.expected_until,
      step: position,
      trail,
    })
  }

  findings.sort_by(finding => -finding.overdue_by)
  findings
}

// Searches breadth first, so that each path is as short as any.
fn explore(objects: Objects, take holders: List<Holder>) -> Trail {
  var steps = List<Step>(), is_seen = List.filled(objects.id_limit(), false)
  for position, holder in holders {
    if replace(edit is_seen[holder.object], true) { continue }
    steps.push(Step { id: holder.object, origin: :holder(u32(position)) })
  }

  var next = 0
  while next < steps.size {
    id = steps[next].id
    for slot in 0..objects.slot_count(id) {
      target = objects.target(id, slot) else continue
      if replace(edit is_seen[target], true) { continue }
      steps.push(Step { id: target, origin: :slot_of(u32(next), u32(slot)) })
    }

    next += 1
  }

  Trail { holders, steps }
}

// A shortest path that held the secret at the time of the audit. There may be others.
pub fn Finding.path(self) -> HoldingPath {
  var slots = List<Int>(), step = @step
  loop {
    match @trail.steps[step].origin {
      :slot_of(owner, slot) => {
        slots.push(slot)
        step = owner
      }
      :holder(position) => {
        holder = @trail.holders[position]
        slots.reverse()
        return HoldingPath { handle: holder.handle, name: holder.name, slots }
      }
    }
  }
}

// As in `sessions[3][0]`.
pub HoldingPath is Shown {
  fn text(self) -> Text {
    var text = if @name.is_empty() { "(handle {@handle.serial})" } else { copy @name }
    for slot in @slots { text.add("[{slot}]") }
    text
  }
}

pub Finding is Shown {
  fn text(self) -> Text {
    "{@path()} holds a secret of {@size.with_noun("byte", "bytes")}, {@overdue_by} overdue"
  }
}
