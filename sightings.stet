// What a finding and an entry have in common.
part of audit

// Says which secret was found, and what held it then, without keeping it alive.
pub type Sighting { survey: Frozen<Survey>, step: Size }
  claim @step < @survey.trail.steps.size

// What all the sightings of one audit or listing share.
type Survey { issuer: Int, last_serial: Int, trail: Trail, outlines: List<Outline> }
  claim every outline in @outlines { outline.head < @trail.steps.size }

fn Survey.new(issuer: Int, last_serial: Int, take trail: Trail) -> Survey {
  outlines = trail.outlines()
  Survey { issuer, last_serial, trail, outlines }
}

pub fn Sighting.object(self) -> Id { @survey.trail.steps[@step].id }

// The number of the collector in which it was found.
pub fn Sighting.issuer(self) -> Int { @survey.issuer }

// The latest serial number at the time. Any secret that takes the id later has a higher one.
pub fn Sighting.last_serial(self) -> Int { @survey.last_serial }

pub fn Sighting.path(self) -> HoldingPath {
  claim @is_held_by(result)

  @survey.trail.path_to(@step)
}

pub spec fn Sighting.is_held_by(self, path: HoldingPath) -> Bool {
  @survey.trail.leads_by(path, @object())
}

pub spec fn Sighting.comes_from(self, objects: Objects, issuer: Int, holders: [Holder]) -> Bool {
  @issuer() == issuer
    and @last_serial() == objects.last_serial()
    and @survey.trail.comes_from(objects.graph, holders)
}
