// The text of a path and of a finding.
part of audit

// How many slots are shown at each end of a long path.
const end_slots = 8

// As in `sessions[3][0]`. A long path has `...N more...` in place of its middle.
pub HoldingPath is Shown {
  fn text(self) -> Text {
    start = if @name.is_empty() { "(handle {@handle.serial})" } else { copy @name }
    if @slots.size <= 2 * end_slots { return start + slots_text(@slots) }
    start
      + slots_text(@slots.first_items(end_slots))
      + rest_text(@slots.size, @slots.last_items(end_slots))
  }
}

fn slots_text(slots: [Int]) -> Text {
  var text = ""
  for slot in slots { text.add("[{slot}]") }
  text
}

// What follows the first slots of a long path.
fn rest_text(length: Int, last_slots: [Int]) -> Text {
  "...{length - 2 * end_slots} more...{slots_text(last_slots)}"
}

// How many slots a path has, and the step that its first `end_slots` lead to. With these, a long
// path can be shown without walking it, which would take quadratic time for the findings of a long
// list.
type Outline { length: u32, head: u32 }

// One for the path to each step.
fn Trail.outlines(self) -> List<Outline> {
  claim every outline in result { outline.head < @steps.size }

  var outlines = List<Outline>()
  for position, step in @steps {
    var outline = Outline { length: 0, head: u32(position) }
    if step.origin is :slot_of(owner, _) {
      outline.length = outlines[owner].length + 1
      if outline.length > end_slots { outline.head = outlines[owner].head }
    }

    outlines.push(outline)
  }

  outlines
}

fn Finding.path_text(self) -> Text {
  if @outline.length <= 2 * end_slots { return "{@path()}" }
  var last_slots = [0; end_slots], step = @sighting.step
  for at in reverse 0..end_slots {
    :slot_of(owner, slot) =
      @sighting.trail.steps[step].origin else panic("the path is longer than this")
    last_slots[at] = slot
    step = owner
  }

  "{@sighting.trail.path_to(@outline.head)}{rest_text(@outline.length, last_slots)}"
}

pub Finding is Shown {
  fn text(self) -> Text {
    size = @size.with_noun("byte", "bytes")
    text = "{@path_text()} holds a secret of {size}, {@overdue_by} overdue"
    if @subjects.is_empty() { return text }
    noun = if @subjects.size == 1 { "subject" } else { "subjects" }
    "{text} ({noun} {@subjects.map(subject => "{subject}").join(", ")})"
  }
}
