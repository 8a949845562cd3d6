// The audit and the listing, and handles to what they found.
part of scrubheap

// Lists the secrets that are reachable past their expected life, with the most overdue first.
// It leaves out those that have been erased.
pub fn Collector.audit(self) -> List<Finding> {
  claim audit.lists_overdue(result, @graph(), @now())
  claim every at in 1..result.size { result[at - 1].overdue_by >= result[at].overdue_by }
  claim every finding in result {
    @has_just_seen_as(finding.sighting, finding.address, finding.size, finding.subjects)
  }

  claim every finding in result {
    if finding.path() returns path { @leads_by(path, finding.sighting.object) }
  }

  audit.overdue_secrets(@objects, @roots.issuer, @roots.holders(), @now())
}

// Lists the reachable objects that carry a subject, overdue or not, with the earliest end first.
pub fn Collector.listing(self, subject: Subject) -> List<Entry> {
  claim listing.lists_carriers(result, @graph(), subject)
  claim every at in 1..result.size { result[at - 1].expected_until <= result[at].expected_until }
  claim every entry in result {
    @has_just_seen_as(entry.sighting, entry.address, entry.size, entry.subjects)
  }

  claim every entry in result {
    if entry.path() returns path { @leads_by(path, entry.sighting.object) }
  }

  listing.entries_for(@objects, @roots.issuer, @roots.holders(), subject)
}

// Returns a new handle to the secret that an audit found, as `handle_from_entry` does for a
// listing.
pub fn Collector.handle_from_finding(edit self, finding: Finding) -> Handle fails Problem {
  claim @answers(old self, finding.sighting, if succeeds { some(result) } else { none })

  @hold_found(finding.sighting)
}

// Returns a new handle to the object that a listing found, which has to be released. It's refused
// as `:gone` once the object is dead. This may run the pending scrub early. Releasing the handle
// makes no other necessary, unless a slot has been set or some other handle released in between.
pub fn Collector.handle_from_entry(edit self, entry: Entry) -> Handle fails Problem {
  claim @answers(old self, entry.sighting, if succeeds { some(result) } else { none })

  @hold_found(entry.sighting)
}

fn Collector.hold_found(edit self, found: Sighting) -> Handle fails Problem {
  if found.issuer() != @roots.issuer { fail :foreign_handle }
  id = found.object
  if not @objects.has_secret_since(id, found.last_serial()) { fail :gone }

  // A handle to a dead secret would keep it past its delay. One can only be dead while there's a
  // deadline, so that scrub is run now to find out, and the calls that follow need none.
  if @next_deadline() is not none and not @objects.is_near_a_handle(id) {
    @scrub()
    if not @objects.has_secret_since(id, found.last_serial()) { fail :gone }
  }

  proof graph.survivors((old self).graph().with_more_handles(id, 1), (old self).graph(), id)
  @hold(id, is_spare: true)
}
