// A moving collector that leaves no copy of a secret behind.

pub module

import clock { random_id }
import ./audit
import ./graph {
  Graph, Node, absent, blank, drops_at_most, empty_graph, erases, is_same_or_collected,
  is_strictest, joined_bytes, joined_subjects, joined_targets, keeps_labels, keeps_live,
  keeps_subjects, loses_only_dead,
}
import ./joining
import ./labels { stricter }
import ./listing
import ./objects {
  Id, Objects, flips_secrets, keeps_ordinary, keeps_secrets_in_place, leaves_no_secret_behind,
  moves_no_ordinary, spills_nothing,
}
import ./roots { Roots, gives_only, keeps_handles, keeps_spares }
import ./schedule { Schedule }
import ./sightings { Sighting }
import ./space { overwritten }
import ./subjects { is_in_order_of }

part calls/bytes, calls/labeling, calls/making, calls/references
part spares, terms

pub type Capacity = space.Capacity
pub type Entry = listing.Entry
pub type Finding = audit.Finding
pub type Handle = roots.Handle
pub type HoldingPath = sightings.HoldingPath
pub type Label = labels.Label
pub type Policy = labels.Policy
pub type Span = labels.Span
pub type Stats = objects.Stats
pub type Subject = labels.Subject

// A call that fails changes no object, though it may have collected.
pub type Problem =
  | released
  | foreign_handle
  | out_of_range
  | sensitive
  | ordinary_space_full
  | sensitive_space_full
  | erased
  | gone

Problem is Shown {
  fn text(self) -> Text {
    match self {
      :released => "the handle has been released"
      :foreign_handle => "the handle belongs to another collector"
      :out_of_range => "the position is outside the object"
      :sensitive => "the object is sensitive, so only `expose` gives its bytes"
      :ordinary_space_full => "the live ordinary objects don't fit in ordinary_capacity"
      :sensitive_space_full => "the live secrets don't fit in sensitive_capacity"
      :erased => "the object has been erased"
      :gone => "the object is gone"
    }
  }
}

// It's unique, since a copy of a collector would be a copy of all its secrets.
pub unique type Collector {
  objects: Objects,
  roots: Roots,
  schedule: Schedule,
  // Shows the prover that each spare handle's object is alive without it. It's the heap as it was
  // when the latest spare handle was given, but with no spare handles.
  alive_without_spares: ProofOnly<Graph> = proof_only(empty_graph()),
}
  // The object table, the links, the secrets, the subjects, the memory and the handles all agree.
  claim @objects.is_valid()
  claim every id: Id { @graph().at(id).handle_count == @roots.count_for(id) }
  // The sensitive space has nothing but the secrets in the table, and zeros.
  claim @objects.is_clean()
  // After any call, no byte of a secret remains at an address that it has left.
  claim every pub method { leaves_no_secret_behind(old @objects, @objects) }
  // While a dead secret is in memory, a scrub is due within its delay.
  claim is_in_time(@schedule, @graph())
  // No call puts that scrub off.
  claim every pub method {
    if old @schedule.deadline is some(earlier) and @schedule.deadline is some(deadline) {
      deadline <= earlier
    }
  }
  // Only a call that drops a reference schedules one.
  claim every pub method except [release, set] {
    @schedule.deadline is none or @schedule.deadline == old @schedule.deadline
  }
  // A spare handle is never all that keeps its object alive, and it stays spare until a drop.
  claim needs_no_spares(@alive_without_spares, @graph(), @roots)
  claim every pub method except [release, set] { keeps_spares(old @roots, @roots, but: none) }
  // A deadline only goes away by a scrub or a collection, and secrets only move in one.
  claim every pub method { @waits_or_scrubs(old self) }
  // No call returns with a scrub still due.
  claim every pub method {
    if not (old @schedule).is_due() { not @schedule.is_due() }
  }
  // Meeting a deadline moves no ordinary object. Only `collect` does, or making room for a new one.
  claim every pub method except [collect, allocate, store, duplicate, concat, slice] {
    moves_no_ordinary(old @objects, @objects)
  }
  // No call loosens the label of an object that's reachable.
  claim every pub method { keeps_labels((old self).graph(), @graph()) }
  // An object only loses a subject by being erased, and one that's erased is so for good.
  claim every pub method except [erase] { keeps_subjects((old self).graph(), @graph()) }
  claim @graph().has_only_blank_erased()
  // No object can pass for a secret that was found earlier.
  claim every pub method { @keeps_serials(old self) }
  // Only these five calls can lose an object that's reachable, or change its bytes or references.
  claim every pub method except [release, set, write, copy_bytes, erase] {
    keeps_live((old self).graph(), @graph())
  }
  // The calls that make or change an object say which. No other touches one that's reachable.
  claim every pub method except [
    allocate,
    store,
    duplicate,
    concat,
    slice,
    label,
    write,
    copy_bytes,
    set,
    share,
    get,
    handle_from_entry,
    handle_from_finding,
    release,
    erase,
  ] { loses_only_dead((old self).graph(), @graph()) }
  // A call that's refused changes no object.
  claim every pub method {
    if fails { loses_only_dead((old self).graph(), @graph()) }
  }
  // Only its own release stops a handle from finding its object, and nothing brings it back.
  claim every pub method except [release] { keeps_handles(old @roots, @roots, but: none) }
  // Only the caller has handles. One that it wasn't given would keep a secret alive for ever.
  claim every pub method except [
    allocate,
    store,
    duplicate,
    concat,
    slice,
    share,
    get,
    handle_from_entry,
    handle_from_finding,
  ] { gives_only(old @roots, @roots, none) }
  claim every pub method {
    if fails { gives_only(old @roots, @roots, none) }
  }
  // The clock only moves when the caller moves it.
  claim every pub method except [advance] { @now() == (old self).now() }

// A capacity is how many bytes of live objects fit. Twice as much memory is taken, at once.
pub fn Collector.new(ordinary_capacity: Capacity, sensitive_capacity: Capacity) -> Collector
    uses Random {
  claim random_id(Int.max_value()) returned result.roots.issuer
  claim result.now() == 0s and result.next_deadline() is none
  claim result.objects.capacity(is_sensitive: false) == ordinary_capacity
  claim result.objects.capacity(is_sensitive: true) == sensitive_capacity
  claim every id: Id { result.graph().at(id) == absent() }

  Collector {
    objects: Objects(ordinary_capacity, sensitive_capacity),
    // Collectors share no state, so only chance can give each a number of its own.
    roots: Roots(issuer: random_id(Int.max_value())),
    schedule: Schedule(),
  }
}

// Makes an object with the same bytes, references, label and subjects. What it refers to isn't
// copied.
pub fn Collector.duplicate(edit self, source: Handle) -> Handle fails Problem {
  spec original = (old self).node(source)

  claim if fails and (old self).has_intact(source) {
    @objects.lacks_room(original.bytes.size, original.targets.size, original.label is not none)
  }

  claim if succeeds {
    @makes_only(old self, result) and @confines(old self, result)
  }

  claim if succeeds {
    (old self).has_intact(source)
      and @node(result) == Node { ..original, handle_count: 1, serial: @node(result).serial }
  }

  @concat([source])
}

// Makes an object with the bytes of all the parts, their references, their subjects, and the
// strictest of their labels.
pub fn Collector.concat(edit self, parts: [Handle]) -> Handle fails Problem {
  spec originals = parts.map(part => (old self).node(part))

  claim if fails and parts.all(part => (old self).has_intact(part)) {
    @objects.lacks_room(
      joined_bytes(originals).size,
      joined_targets(originals).size,
      originals.any(original => original.label is not none),
    )
  }

  claim if succeeds {
    @makes_only(old self, result) and @confines(old self, result)
  }

  claim if succeeds {
    every part in parts { (old self).has_intact(part) }
  }

  claim if succeeds { is_strictest(@node(result).label, originals) }
  claim if succeeds { @node(result).bytes == joined_bytes(originals) }
  claim if succeeds { @node(result).targets == joined_targets(originals) }
  claim if succeeds { @node(result).subjects == joined_subjects(originals) }

  // No part's bytes may linger for longer because they've been copied.
  claim every original in originals {
    if succeeds and original.label is some(asked) {
      @node(result).label is some(own) and own.delay <= asked.delay
    }
  }

  sources = parts.map(handle => @find_intact(handle))
  size = sources.sum(source => Int(@objects.byte_count(source)))
  slots = sources.sum(source => Int(@objects.slot_count(source)))
  prove @graph().nodes_at(sources) == originals
  proof graph.joined_sizes(@graph(), sources)
  prove size == joined_bytes(originals).size and slots == joined_targets(originals).size
  (whole, handle) = @add(size, slots, joining.strictest_label(@objects, sources))
  spec start = @graph()
  prove start.nodes_at(sources) == originals
  joining.fill(edit @objects, whole, sources)
  proof graph.survivors(start, @graph(), none)
  handle
}

// Makes an object with `size` of the source's bytes, from `at` on, and with its label and subjects.
pub fn Collector.slice(edit self, source: Handle, at: Int, size: Int) -> Handle fails Problem {
  spec original = (old self).node(source)

  claim if fails and (old self).has_range(source, at, size) {
    @objects.lacks_room(size, 0, original.label is not none)
  }

  claim if succeeds {
    @makes_only(old self, result) and @confines(old self, result)
  }

  claim if succeeds {
    (old self).has_range(source, at, size)
      and @node(result).label == original.label
      and @node(result).subjects == original.subjects
      and @node(result).bytes == original.bytes[at..at + size]
      and @node(result).targets.size == 0
  }

  source_id = @find_range(source, at, size)
  (piece, handle) = @add(size, 0, @objects.label(source_id))
  spec start = @graph()
  @objects.copy_bytes(source_id, at, piece, 0, size)
  proof graph.survivors(start, @graph(), none)
  handle
}

// Copies bytes into an object that already exists, which takes the stricter of the two labels, and
// gains the source's subjects.
pub fn Collector.copy_bytes(
  edit self,
  source: Handle,
  from: Int,
  target: Handle,
  to: Int,
  size: Int,
) fails Problem {
  spec original = (old self).node(source)
  spec before = (old self).node(target)

  claim if fails
      and (old self).has_range(source, from, size)
      and (old self).has_range(target, to, size) {
    original.label is not none and @lacks_room_to_label(before)
  }

  claim if succeeds {
    (old self).has_range(source, from, size)
      and (old self).has_range(target, to, size)
      and @node(target) == Node {
        ..before,
        label: stricter(before.label, original.label),
        serial: @node(target).serial,
        subjects: before.subjects + original.subjects,
        bytes: overwritten(before.bytes, to, original.bytes[from..from + size]),
      }
  }

  claim @changes_only(old self, target) and @wipes_if_labeled(old self, target)
  claim @confines(old self, target)

  // An erased target is refused as that even if the source's range is wrong too.
  source_id = @find_intact(source)
  @check_not_erased(target)
  @check_range(source_id, from, size)
  target_id = @find_range(target, to, size)
  if @objects.label(source_id) is some(label) { @tighten(target_id, label) }
  spec start = @graph()
  spec labeled = @objects
  @objects.copy_bytes(source_id, from, target_id, to, size)

  // Copying into a secret leaves the ordinary space alone, so a block that was wiped there stays
  // so.
  proof if before.label is none and original.label is not none {
    objects.stays_wiped(old @objects, labeled, @objects, target_id)
  }

  proof graph.survivors(start, @graph(), none)
}

// The time since the collector was made, which only `advance` changes.
pub fn Collector.now(self) -> Span { @schedule.now }

// Moves the clock on, and scrubs if a dead secret's delay may have run out.
pub fn Collector.advance(edit self, elapsed: Span) {
  claim @now() == (old self).now() + elapsed
  claim if (old self).next_deadline() is some(deadline) and deadline <= @now() {
    Objects.scrub called
  } else {
    @next_deadline() == (old self).next_deadline()
  }

  // Every dead secret whose delay is no longer than this is gone.
  claim every id: Id {
    if (old self).graph().is_dead_secret(id)
        and (old self).graph().at(id).label is some(label)
        and label.delay <= elapsed {
      @graph().at(id) == absent()
    }
  }

  claim keeps_ordinary(old @objects, @objects)

  @schedule.advance(elapsed)
  @scrub_if_due()
}

// When `advance` will next scrub, or none if no secret can be dead. Any call that releases a handle
// or sets a slot may bring it forward.
pub fn Collector.next_deadline(self) -> Span? { @schedule.deadline }

// Moves every live object, and zeroes all the rest of memory.
pub fn Collector.collect(edit self) {
  claim loses_only_dead((old self).graph(), @graph()) and keeps_live((old self).graph(), @graph())
  claim every id: Id {
    @graph().at(id).is_present == (old self).graph().is_reachable(id)
  }

  claim @next_deadline() is none and flips_secrets(old @objects, @objects)
  claim @objects.is_packed(is_sensitive: false)

  @objects.collect()
  proof graph.dead_dont_matter((old self).graph(), @graph())
  @schedule.clear()
}

// Moves the live secrets and zeroes the dead ones. Ordinary objects stay where they are.
pub fn Collector.scrub(edit self) {
  claim loses_only_dead((old self).graph(), @graph()) and keeps_live((old self).graph(), @graph())
  claim every id: Id {
    if (old self).graph().is_dead_secret(id) { @graph().at(id) == absent() }
  }

  claim @next_deadline() is none and flips_secrets(old @objects, @objects)
  claim keeps_ordinary(old @objects, @objects) and @objects.is_packed(is_sensitive: true)

  @objects.scrub()
  proof graph.dead_dont_matter((old self).graph(), @graph())
  @schedule.clear()
}

// Lists the secrets that are reachable past their expected life, with the most overdue first.
// It leaves out those that have been erased.
pub fn Collector.audit(self) -> List<Finding> {
  claim audit.lists_overdue(result, @graph(), @now())
  claim every at in 1..result.size { result[at - 1].overdue_by >= result[at].overdue_by }
  claim every finding in result {
    @has_just_seen_as(finding.sighting, finding.address, finding.size, finding.subjects)
  }

  claim every finding in result {
    if finding.path() returns path { @leads_by(path, finding.sighting.object()) }
  }

  audit.overdue_secrets(@objects, @roots.issuer, @roots.holders(), @now())
}

// Returns a new handle to the secret that an audit found, as `handle_from_entry` does for a
// listing.
pub fn Collector.handle_from_finding(edit self, finding: Finding) -> Handle fails Problem {
  claim @answers(old self, finding.sighting, if succeeds { some(result) } else { none })

  @hold_found(finding.sighting)
}

// Lists the reachable objects that carry a subject, overdue or not, with the earliest end first.
pub fn Collector.listing(self, subject: Subject) -> List<Entry> {
  claim listing.lists_carriers(result, @graph(), subject)
  claim every at in 1..result.size { result[at - 1].expected_until <= result[at].expected_until }
  claim every entry in result {
    @has_just_seen_as(entry.sighting, entry.address, entry.size, entry.subjects)
  }

  claim every entry in result {
    if entry.path() returns path { @leads_by(path, entry.sighting.object()) }
  }

  listing.entries_for(@objects, @roots.issuer, @roots.holders(), subject)
}

// Returns a new handle to the object that a listing found, which has to be released. It's refused
// as `:gone` once the object is dead. This may run the pending scrub early. Releasing the handle
// makes no other necessary, unless a slot has been set or some other handle released in between.
pub fn Collector.handle_from_entry(edit self, entry: Entry) -> Handle fails Problem {
  claim @answers(old self, entry.sighting, if succeeds { some(result) } else { none })

  @hold_found(entry.sighting)
}

pub fn Collector.stats(self) -> Stats { @objects.stats }

// The simulated address of the object's first byte, until it next moves.
pub fn Collector.address(self, handle: Handle) -> Int fails Problem {
  claim if @has(handle) { succeeds and @objects.shows(result, @node(handle).bytes) } else { fails }

  @objects.address(@find(handle))
}

// Reads any simulated address, as a memory dump would. It returns none past the end of memory.
pub fn Collector.byte_at(self, address: Int) -> u8? { @objects.byte_at(address) }

// Counts the copies of these bytes in simulated memory, whether they're in use or not. Copies don't
// overlap or run from one half of a space into another, and there are none of no bytes.
pub fn Collector.count_copies(self, bytes: [u8]) -> Int {
  claim never allocates

  @objects.count_copies(bytes)
}

fn Collector.hold_found(edit self, found: Sighting) -> Handle fails Problem {
  if found.issuer() != @roots.issuer { fail :foreign_handle }
  if not @objects.has_secret_since(found.object(), found.last_serial()) { fail :gone }

  // A handle to a dead secret would keep it past its delay. One can only be dead while there's a
  // deadline, so that scrub is run now to find out, and the calls that follow need none.
  if @next_deadline() is not none and not @objects.is_near_a_handle(found.object()) {
    @scrub()
    if not @objects.has_secret_since(found.object(), found.last_serial()) { fail :gone }
  }

  proof graph.survivors(
    (old self).graph().with_more_handles(found.object(), 1),
    (old self).graph(),
    found.object(),
  )
  @hold(found.object(), is_spare: true)
}

fn Collector.scrub_if_due(edit self) {
  if @schedule.is_due() { @scrub() }
}
