// A moving collector that leaves no copy of a secret behind.

pub module

import clock { random_id }
import ./audit
import ./graph {
  Graph, Node, absent, blank, drops_at_most, empty_graph, erases, is_same_or_collected,
  is_strictest, joined_bytes, joined_subjects, joined_targets, keeps_labels, keeps_live,
  keeps_subjects, loses_only_dead,
}
import ./joining
import ./labels { stricter }
import ./listing
import ./objects {
  Id, Objects, flips_secrets, keeps_ordinary, keeps_secrets_in_place, leaves_no_secret_behind,
  moves_no_ordinary, spills_nothing,
}
import ./roots { Roots, gives_only, keeps_handles, keeps_spares }
import ./schedule { Schedule }
import ./sightings { Sighting }
import ./space { overwritten }
import ./subjects { is_in_order_of }

// This file has the collector and the claims that cover all its calls. The calls are in calls/.
part calls/making, calls/references, calls/bytes, calls/labeling
part calls/copying, calls/collecting, calls/finding, calls/inspecting
part spares, terms

pub type Capacity = space.Capacity
pub type Entry = listing.Entry
pub type Finding = audit.Finding
pub type Handle = roots.Handle
pub type HoldingPath = sightings.HoldingPath
pub type Label = labels.Label
pub type Policy = labels.Policy
pub type Span = labels.Span
pub type Stats = objects.Stats
pub type Subject = labels.Subject

// A call that fails changes no object, though it may have collected.
pub type Problem =
  | released
  | foreign_handle
  | out_of_range
  | sensitive
  | ordinary_space_full
  | sensitive_space_full
  | erased
  | gone

Problem is Shown {
  fn text(self) -> Text {
    match self {
      :released => "the handle has been released"
      :foreign_handle => "the handle belongs to another collector"
      :out_of_range => "the position is outside the object"
      :sensitive => "the object is sensitive, so only `expose` gives its bytes"
      :ordinary_space_full => "the live ordinary objects don't fit in ordinary_capacity"
      :sensitive_space_full => "the live secrets don't fit in sensitive_capacity"
      :erased => "the object has been erased"
      :gone => "the object is gone"
    }
  }
}

// It's unique, since a copy of a collector would be a copy of all its secrets.
pub unique type Collector {
  objects: Objects,
  roots: Roots,
  schedule: Schedule,
  // Shows the prover that each spare handle's object is alive without it. It's the heap as it was
  // when the latest spare handle was given, but with no spare handles.
  alive_without_spares: ProofOnly<Graph> = proof_only(empty_graph()),
}
  // The object table, the links, the secrets, the subjects, the memory and the handles all agree.
  claim @objects.is_valid()
  claim every id: Id { @graph().at(id).handle_count == @roots.count_for(id) }
  // The sensitive space has nothing but the secrets in the table, and zeros.
  claim @objects.is_clean()
  // After any call, no byte of a secret remains at an address that it has left.
  claim every pub method { leaves_no_secret_behind(old @objects, @objects) }
  // While a dead secret is in memory, a scrub is due within its delay.
  claim is_in_time(@schedule, @graph())
  // No call puts that scrub off.
  claim every pub method {
    if old @schedule.deadline is some(earlier) and @schedule.deadline is some(deadline) {
      deadline <= earlier
    }
  }
  // Only a call that drops a reference schedules one.
  claim every pub method except [release, set] {
    @schedule.deadline is none or @schedule.deadline == old @schedule.deadline
  }
  // A spare handle is never all that keeps its object alive, and it stays spare until a drop.
  claim needs_no_spares(@alive_without_spares, @graph(), @roots)
  claim every pub method except [release, set] { keeps_spares(old @roots, @roots, but: none) }
  // A deadline only goes away by a scrub or a collection, and secrets only move in one.
  claim every pub method { @waits_or_scrubs(old self) }
  // No call returns with a scrub still due.
  claim every pub method {
    if not (old @schedule).is_due() { not @schedule.is_due() }
  }
  // Meeting a deadline moves no ordinary object. Only `collect` does, or making room for a new one.
  claim every pub method except [collect, allocate, store, duplicate, concat, slice] {
    moves_no_ordinary(old @objects, @objects)
  }
  // No call loosens the label of an object that's reachable.
  claim every pub method { keeps_labels((old self).graph(), @graph()) }
  // An object only loses a subject by being erased, and one that's erased is so for good.
  claim every pub method except [erase] { keeps_subjects((old self).graph(), @graph()) }
  claim @graph().has_only_blank_erased()
  // No object can pass for a secret that was found earlier.
  claim every pub method { @keeps_serials(old self) }
  // Only these five calls can lose an object that's reachable, or change its bytes or references.
  claim every pub method except [release, set, write, copy_bytes, erase] {
    keeps_live((old self).graph(), @graph())
  }
  // The calls that make or change an object say which. No other touches one that's reachable.
  claim every pub method except [
    allocate,
    store,
    duplicate,
    concat,
    slice,
    label,
    write,
    copy_bytes,
    set,
    share,
    get,
    handle_from_entry,
    handle_from_finding,
    release,
    erase,
  ] { loses_only_dead((old self).graph(), @graph()) }
  // A call that's refused changes no object.
  claim every pub method {
    if fails { loses_only_dead((old self).graph(), @graph()) }
  }
  // Only its own release stops a handle from finding its object, and nothing brings it back.
  claim every pub method except [release] { keeps_handles(old @roots, @roots, but: none) }
  // Only the caller has handles. One that it wasn't given would keep a secret alive for ever.
  claim every pub method except [
    allocate,
    store,
    duplicate,
    concat,
    slice,
    share,
    get,
    handle_from_entry,
    handle_from_finding,
  ] { gives_only(old @roots, @roots, none) }
  claim every pub method {
    if fails { gives_only(old @roots, @roots, none) }
  }
  // The clock only moves when the caller moves it.
  claim every pub method except [advance] { @now() == (old self).now() }

// A capacity is how many bytes of live objects fit. Twice as much memory is taken, at once.
pub fn Collector.new(ordinary_capacity: Capacity, sensitive_capacity: Capacity) -> Collector
    uses Random {
  claim random_id(Int.max_value()) returned result.roots.issuer
  claim result.now() == 0s and result.next_deadline() is none
  claim result.objects.capacity(is_sensitive: false) == ordinary_capacity
  claim result.objects.capacity(is_sensitive: true) == sensitive_capacity
  claim every id: Id { result.graph().at(id) == absent() }

  Collector {
    objects: Objects(ordinary_capacity, sensitive_capacity),
    // Collectors share no state, so only chance can give each a number of its own.
    roots: Roots(issuer: random_id(Int.max_value())),
    schedule: Schedule(),
  }
}
