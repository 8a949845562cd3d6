// The search that an audit and a listing both make, and what their results have in common.
import ./graph { Graph, closed_has_reachable, reachable_is_closed }
import ./objects { Id, Objects }
import ./roots { Handle, Holder }

part showing, trail

// Says which secret was found, and what held it then, without keeping it alive.
pub type Sighting { survey: Frozen<Survey>, step: u32, pub readonly object: Id }
  claim @survey.trail.steps.get(@step)?.id == @object

// What all the sightings of one audit or listing share.
type Survey { issuer: Int, last_serial: Int, trail: Trail, outlines: List<Outline> }
  claim every outline in @outlines { outline.head < @trail.steps.size }

fn Sighting.new(take survey: Frozen<Survey>, end: PathEnd) -> Sighting {
  // This is tested, since the proof of `map` can't see where its closure's arguments come from.
  require survey.trail.steps.get(end.step)?.id == end.object

  Sighting { survey, step: end.step, object: end.object }
}

// The number of the collector in which it was found.
pub fn Sighting.issuer(self) -> Int { @survey.issuer }

// The latest serial number at the time. Any secret that takes the id later has a higher one.
pub fn Sighting.last_serial(self) -> Int { @survey.last_serial }

pub fn Sighting.path(self) -> HoldingPath {
  claim @is_held_by(result)

  @survey.trail.path_to(@step)
}

pub spec fn Sighting.is_held_by(self, path: HoldingPath) -> Bool {
  @survey.trail.leads_by(path, @object)
}

pub spec fn Sighting.comes_from(self, objects: Objects, issuer: Int, holders: [Holder]) -> Bool {
  @issuer() == issuer
    and @last_serial() == objects.last_serial()
    and @survey.trail.comes_from(objects.graph, holders)
}

// The holders are of exactly the objects that are held.
pub spec fn are_holders_of(holders: [Holder], graph: Graph) -> Bool {
  every id: Id {
    graph.is_held(id) == any holder in holders { holder.object == id }
  }
}

// Describes a sighting of each reachable object that's wanted, with the nearest to a handle first.
// They aren't returned as a list for the caller to map, since that slows a large listing.
// Their `path_text` takes some work in advance, so it's only for a caller that `shows_paths`.
pub inline fn sight_all<T: Owned>(
  objects: Objects,
  issuer: Int,
  take holders: List<Holder>,
  is_wanted: fn(Id) -> Bool,
  describe: fn(take Sighting) -> T,
  shows_paths: Bool = false,
) -> List<T> {
  proved require objects.is_valid() and are_holders_of(holders, objects.graph)

  (trail, ends) = trail_to(objects, holders, is_wanted)
  outlines: List<Outline> = if shows_paths { trail.outlines() } else { [] }
  survey = Frozen.of(Survey { issuer, last_serial: objects.last_serial(), trail, outlines })
  ends.map(end => describe(Sighting(survey, end)))
}
