// What an entry or a finding keeps in memory, which only this module can see.
import random
import ./labels { Policy }
import ./scrubheap { Collector }

// Objects refer to each other at random. Some are secrets for subjects 0 to 2, some of those are
// overdue, and a few objects are held.
fn random_heap(seed: u32) -> Collector {
  var rng = random.new(seed), heap = Collector(1024, 1024), handles = List<Handle>()
  for _ in 0..1 + rng.below(40) {
    policy = Policy { delay: 1h, expected_life: rng.below(2) * 1h, subject: rng.below(3) }
    handles.push(heap.allocate(0, slots: 2, policy: if rng.below(3) == 0 { policy } else { none }))
  }

  for owner in handles {
    for slot in 0..rng.below(3) { heap.set(owner, slot, rng.choice(handles)) }
  }

  for handle in handles {
    if rng.below(5) > 0 { heap.release(handle) }
  }

  heap.advance(1s)
  heap
}

// The trail has each handle and each object on these paths once, and nothing else.
fn check_only_paths(trail: Trail, paths: [HoldingPath]) {
  var beginnings = Set<(Int, List<Int>)>()
  for path in paths {
    for length in 0..=path.slots.size {
      beginnings.add((path.handle.serial, path.slots[..length].list()))
    }
  }

  expect trail.steps.size == beginnings.size
  expect trail.holders.size == Set.of(paths.map(path => path.handle.serial)).size
}

test "an entry or a finding keeps only the paths to what its call found" (seed: u32) {
  heap = random_heap(seed)
  findings = heap.audit()
  for finding in findings {
    check_only_paths(finding.sighting.survey.trail, findings.map(found => found.path()))
  }

  for subject in 0..3 {
    entries = heap.listing(subject)
    for entry in entries {
      check_only_paths(entry.sighting.survey.trail, entries.map(found => found.path()))
    }
  }
}
