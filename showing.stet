// The text of a path.
part of sightings

// How many slots are shown at each end of a long path.
const end_slots = 8

// As in `sessions[3][0]`. A long path has `...N more...` in place of its middle.
pub HoldingPath is Shown {
  fn text(self) -> Text { text_from_ends(self, @slots, @slots.size) }
}

// The text of its `path()`, in a time that doesn't depend on the path's length. It has to come
// from a search that `shows_paths`.
pub fn Sighting.path_text(self) -> Text {
  trail = @survey.trail
  outline = @survey.outlines[@step]
  text_from_ends(trail.path_to(outline.head), trail.last_slots(@step), outline.length)
}

// The text of a path of `length` slots. `start` begins as it does, and `end` ends as it does, each
// for `end_slots` slots if it has that many.
fn text_from_ends(start: HoldingPath, end: [Int], length: Size) -> Text {
  first = start.slots.first_items(end_slots)
  last = end.last_items(min(length - first.size, end_slots))
  left_out = length - first.size - last.size

  var text = if start.name.is_empty() { "(handle {start.handle.serial})" } else { copy start.name }
  for slot in first { text.add("[{slot}]") }
  if left_out > 0 { text.add("...{left_out} more...") }
  for slot in last { text.add("[{slot}]") }
  text
}

// How many slots a path has, and the step that its first `end_slots` lead to. With these, a long
// path can be shown without walking it, which would take quadratic time for the findings of a long
// list.
type Outline { length: u32, head: u32 }

// One for the path to each step.
fn Trail.outlines(self) -> List<Outline> {
  claim every outline in result { outline.head < @steps.size }

  var outlines = List<Outline>()
  outlines.reserve(@steps.size)
  for position, step in @steps {
    var outline = Outline { length: 0, head: u32(position) }
    if step.origin is :slot_of(owner, _) {
      outline.length = outlines[owner].length + 1
      if outline.length > end_slots { outline.head = outlines[owner].head }
    }

    outlines.push(outline)
  }

  outlines
}

// The last slots of the path to a step. A path that has too few leaves zeros at the front.
fn Trail.last_slots(self, end: Size) -> [Int; end_slots] {
  var slots = [0; end_slots], step = end
  for at in reverse 0..end_slots {
    :slot_of(owner, slot) = @steps[step].origin else break
    slots[at] = slot
    step = owner
  }

  slots
}
