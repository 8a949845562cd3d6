// The shortest paths from the handles to some objects, for an audit or a listing.
part of sightings

// Starting from `handle`, each of the `slots` in turn leads to the next object, and the last to the
// one that was found. There are none if the handle is that object's own. `name` is empty if the
// handle has none.
//
// The handle isn't a new one. The caller already holds it, and releasing it drops all that only it
// kept alive.
pub data HoldingPath { handle: Handle, name: Text, slots: List<Int> }

// How each of some objects was first reached. The sightings of one call share it, since the paths
// to the objects of one long list would take quadratic space if each were written out.
type Trail { holders: List<Holder>, steps: List<Step>, graph: ProofOnly<Graph> }
  claim every step in @steps { is_real(step, @steps, @holders, @graph) }

type Step { id: Id, origin: Origin }

// The numbers are positions in the trail's lists, and then a slot.
type Origin = holder(u32) | slot_of(u32, u32)

spec fn is_real(step: Step, steps: [Step], holders: [Holder], graph: Graph) -> Bool {
  match step.origin {
    :holder(position) => position < holders.size and holders[position].object == step.id
    :slot_of(owner, slot) => owner < steps.size and graph.target(steps[owner].id, slot) == step.id
  }
}

spec fn Trail.comes_from(self, graph: Graph, holders: [Holder]) -> Bool {
  @graph == graph and every holder in @holders { holders.has(holder) }
}

// The path starts at one of the handles that the trail was given, and leads to the object.
spec fn Trail.leads_by(self, path: HoldingPath, id: Id) -> Bool {
  any holder in @holders {
    holder.handle == path.handle and @graph.follow(holder.object, path.slots) == id
  }
}

spec fn times_in(steps: [Step], id: Id) -> Int { steps.count(step => step.id == id) }

// A wanted object, and the position of its step.
type PathEnd { object: Id, step: u32 }

// Returns the trail to the reachable objects that are wanted, and where each one's path ends.
fn trail_to(
  objects: Objects,
  take holders: List<Holder>,
  is_wanted: fn(Id) -> Bool,
) -> (Trail, List<PathEnd>) {
  proved require objects.is_valid() and are_holders_of(holders, objects.graph)
  claim result.0.comes_from(objects.graph, holders)
  claim every end in result.1 { result.0.steps.get(end.step)?.id == end.object }
  claim every id: Id {
    result.1.count(end => end.object == id) == Int(objects.graph.is_reachable(id) and is_wanted(id))
  }

  var trail = explore(objects, holders)
  trail.keep_paths_to(is_wanted)
  var ends = List<PathEnd>()
  ends.reserve(trail.steps.size)
  for position, step in trail.steps {
    // Each wanted object that's been passed is listed once.
    invariant every id: Id {
      ends.count(end => end.object == id)
        == if objects.graph.is_reachable(id) and is_wanted(id) {
          times_in(trail.steps[..position], id)
        } else {
          0
        }
    }

    if is_wanted(step.id) { ends.push(PathEnd { object: step.id, step: u32(position) }) }
  }

  (trail, ends)
}

// Searches breadth first, so that each path is as short as any.
fn explore(objects: Objects, take holders: List<Holder>) -> Trail {
  proved require objects.is_valid() and are_holders_of(holders, objects.graph)
  claim result.comes_from(objects.graph, holders)
  claim every id: Id {
    times_in(result.steps, id) == Int(objects.graph.is_reachable(id))
  }

  spec graph = objects.graph
  var steps = List<Step>(), is_seen = List.filled(objects.id_limit(), false)
  for position, holder in holders {
    invariant has_seen(is_seen, steps, holders, graph)
    invariant every done in 0..position { is_seen.get(holders[done].object) == true }

    if replace(edit is_seen[holder.object], true) { continue }
    steps.push(Step { id: holder.object, origin: :holder(u32(position)) })
  }

  proof reachable_is_closed(graph)
  var next = 0
  while next < steps.size {
    invariant has_seen(is_seen, steps, holders, graph)
    invariant every done in 0..next {
      done < steps.size and has_seen_targets(is_seen, steps[done].id, graph)
    }

    id = steps[next].id
    for slot in 0..objects.slot_count(id) {
      invariant has_seen(is_seen, steps, holders, graph)
        and next < steps.size
        and steps[next].id == id
      invariant every at in 0..slot {
        if graph.target(id, at) is some(to) { is_seen.get(to) == true }
      }

      target = objects.target(id, slot) else continue
      if replace(edit is_seen[target], true) { continue }
      steps.push(Step { id: target, origin: :slot_of(u32(next), u32(slot)) })
    }

    next += 1
  }

  proof closed_has_reachable(graph, id => is_seen.get(id) == true)
  Trail { holders, steps, graph: objects.graph }
}

// Each object that's been seen is reachable, and has one step, which says truly how it was reached.
spec fn has_seen(is_seen: [Bool], steps: [Step], holders: [Holder], graph: Graph) -> Bool {
  (every step in steps {
    graph.is_reachable(step.id) and is_real(step, steps, holders, graph)
  }) and every id: Id { times_in(steps, id) == Int(is_seen.get(id) == true) }
}

spec fn has_seen_targets(is_seen: [Bool], id: Id, graph: Graph) -> Bool {
  every slot: Size {
    if graph.target(id, slot) is some(next) { is_seen.get(next) == true }
  }
}

// Drops the steps and the holders that aren't on the path to a wanted object, so that what the
// caller keeps doesn't grow with the rest of the heap. The steps that are left stay in order.
fn Trail.keep_paths_to(edit self, is_wanted: fn(Id) -> Bool) {
  spec all = old @steps

  claim every holder in @holders { (old @holders).has(holder) }
  claim every id: Id { times_in(@steps, id) <= times_in(all, id) }
  claim every step in all { times_in(@steps, step.id) > 0 or not is_wanted(step.id) }

  is_needed = @steps_toward(is_wanted)
  var holders = List<Holder>(), new_positions = List.filled(@steps.size, u32(0)), kept = 0
  for position in 0..@steps.size {
    // The steps are moved down in place, and those from `position` on are still as they were.
    invariant 0 <= kept <= position and @steps.size == all.size
    invariant every at in position..all.size { @steps[at] == all[at] }

    // Those that have been moved are a trail by themselves, with the new holders.
    invariant every at in 0..kept { is_real(@steps[at], @steps[..kept], holders, @graph) }
    invariant every id: Id {
      times_in(@steps[..kept], id) <= times_in(all[..position], id)
    }

    invariant every at, to in new_positions {
      if at < position and is_needed[at] { to < kept and @steps[to].id == all[at].id }
    }

    if not is_needed[position] { continue }
    step = @steps[position]
    origin: Origin = match step.origin {
      :holder(at) => {
        holders.push(@holders[at])
        :holder(u32(holders.size - 1))
      }
      :slot_of(owner, slot) => {
        if owner >= position or not is_needed[owner] { panic("a step is kept after its owner's") }
        :slot_of(new_positions[owner], slot)
      }
    }

    @steps[kept] = Step { id: step.id, origin }
    new_positions[position] = u32(kept)
    kept += 1
  }

  // Shrinking copies the steps, which only pays if most have gone.
  is_sparse = kept < @steps.size / 2
  @holders = holders
  @steps.truncate(kept)
  if is_sparse { @steps.shrink_to_fit() }
}

// For each step, whether it's on the path to a wanted object.
fn Trail.steps_toward(self, is_wanted: fn(Id) -> Bool) -> List<Bool> {
  claim result.size == @steps.size
  claim every at, step in @steps { result[at] or not is_wanted(step.id) }

  var is_needed = List.filled(@steps.size, false)
  for position, step in reverse @steps {
    if not is_needed[position] and not is_wanted(step.id) { continue }
    is_needed[position] = true
    if step.origin is :slot_of(owner, _) { is_needed[owner] = true }
  }

  is_needed
}

fn Trail.path_to(self, end: Size) -> HoldingPath {
  proved require end < @steps.size
  claim @leads_by(result, @steps[end].id)

  var slots = List<Int>(), step = end
  loop {
    invariant step < @steps.size
      and @graph.follow(@steps[step].id, slots.reversed()) == @steps[end].id

    match @steps[step].origin {
      :slot_of(owner, slot) => {
        slots.push(slot)
        step = owner
      }
      :holder(position) => {
        holder = @holders[position]
        slots.reverse()
        return HoldingPath { handle: holder.handle, name: holder.name, slots }
      }
    }
  }
}
