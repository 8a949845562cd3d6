// The search that an audit and a listing both make, and what their results have in common.
import ./graph { Graph, closed_has_reachable, reachable_is_closed }
import ./objects { Id, Objects }
import ./roots { Handle, Holder }

part showing, trail

// Says which secret was found, and what held it then, without keeping it alive.
pub type Sighting { survey: Frozen<Survey>, step: Size }
  claim @step < @survey.trail.steps.size

// What all the sightings of one audit or listing share.
type Survey { issuer: Int, last_serial: Int, trail: Trail, outlines: List<Outline> }
  claim every outline in @outlines { outline.head < @trail.steps.size }

// The object that claims speak of. The code asks `id`, so a slip there can't change them too.
pub spec fn Sighting.object(self) -> Id { @survey.trail.steps[@step].id }

pub fn Sighting.id(self) -> Id {
  claim result == @object()

  @survey.trail.steps[@step].id
}

// The number of the collector in which it was found.
pub fn Sighting.issuer(self) -> Int { @survey.issuer }

// The latest serial number at the time. Any secret that takes the id later has a higher one.
pub fn Sighting.last_serial(self) -> Int { @survey.last_serial }

pub fn Sighting.path(self) -> HoldingPath {
  claim @is_held_by(result)

  @survey.trail.path_to(@step)
}

pub spec fn Sighting.is_held_by(self, path: HoldingPath) -> Bool {
  @survey.trail.leads_by(path, @object())
}

pub spec fn Sighting.comes_from(self, objects: Objects, issuer: Int, holders: [Holder]) -> Bool {
  @issuer() == issuer
    and @last_serial() == objects.last_serial()
    and @survey.trail.comes_from(objects.graph, holders)
}

// The holders are of exactly the objects that are held.
pub spec fn are_holders_of(holders: [Holder], graph: Graph) -> Bool {
  every id: Id {
    graph.is_held(id) == any holder in holders { holder.object == id }
  }
}

// Gives a sighting of each reachable object that's wanted, with the nearest to a handle first.
pub fn sight_all(
  objects: Objects,
  issuer: Int,
  take holders: List<Holder>,
  is_wanted: fn(Id) -> Bool,
) -> List<Sighting> {
  proved require objects.is_valid() and are_holders_of(holders, objects.graph)
  claim every sighting in result { sighting.comes_from(objects, issuer, holders) }
  claim every id: Id {
    result.count(sighting => sighting.object() == id)
      == Int(objects.graph.is_reachable(id) and is_wanted(id))
  }

  spec given = holders
  var trail = explore(objects, holders)
  trail.keep_paths_to(is_wanted)
  outlines = trail.outlines()
  survey = Frozen.of(Survey { issuer, last_serial: objects.last_serial(), trail, outlines })

  steps = survey.trail.steps
  var sightings = List<Sighting>()
  sightings.reserve(steps.size)
  for position, step in steps {
    // Each sighting so far is true, and each wanted object that's been passed has one.
    invariant every sighting in sightings { sighting.comes_from(objects, issuer, given) }
    invariant every id: Id {
      sightings.count(sighting => sighting.object() == id)
        == if objects.graph.is_reachable(id) and is_wanted(id) {
          times_in(steps[..position], id)
        } else {
          0
        }
    }

    if is_wanted(step.id) { sightings.push(Sighting { survey, step: position }) }
  }

  sightings
}
