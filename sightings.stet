// What a finding and an entry have in common.
part of audit

// Says which secret was found, and what held it then, without keeping it alive.
pub type Sighting { trail: Frozen<Trail>, step: Size }
  claim @step < @trail.steps.size

pub fn Sighting.object(self) -> Id { @trail.steps[@step].id }

// The number of the collector in which it was found.
pub fn Sighting.issuer(self) -> Int { @trail.issuer }

// The latest serial number at the time. Any secret that takes the id later has a higher one.
pub fn Sighting.last_serial(self) -> Int { @trail.last_serial }

pub fn Sighting.path(self) -> HoldingPath {
  claim @is_held_by(result)

  @trail.path_to(@step)
}

pub spec fn Sighting.is_held_by(self, path: HoldingPath) -> Bool {
  @trail.leads_by(path, @object())
}

pub spec fn Sighting.comes_from(self, objects: Objects, issuer: Int, holders: [Holder]) -> Bool {
  @trail.comes_from(objects, issuer, holders)
}
