// A plain version of the heap, written from the spec. It never moves or frees an object, and works
// out what's reachable after every step, so it knows the moment at which each one dies.

pub data Limits { delay: Duration, expected_until: Duration, subjects: List<Int> = [] }

pub data Thing {
  bytes: List<u8>,
  slots: List<Int?> = [],
  limits: Limits? = none,
  died_at: Duration? = none,
  is_erased: Bool = false,
  // A scrub or a collection has run since it died.
  is_swept: Bool = false,
}

// `held` has the thing that each of the caller's handles refers to.
pub data Model { things: List<Thing> = [], held: List<Int> = [], now: Duration = 0s }

pub fn strictest(all: [Limits?]) -> Limits? {
  given = all.filter_map(limits => limits)
  Limits {
    delay: try given.map(limits => limits.delay).min(),
    expected_until: try given.map(limits => limits.expected_until).min(),
    subjects: Set.of(given.flat_map(limits => limits.subjects)).keys().sorted(),
  }
}

// How many slots are on the shortest way from a handle to each thing, if there is one.
pub fn Model.distances(self) -> List<Int?> {
  var distances = List<Int?>.filled(@things.size, none), ring = copy @held, distance = 0
  while not ring.is_empty() {
    var outer = List<Int>()
    for thing in ring {
      if distances[thing] is not none { continue }
      distances[thing] = distance
      outer.extend(@things[thing].slots.filter_map(target => target))
    }

    ring = outer
    distance += 1
  }

  distances
}

pub fn Model.record_deaths(edit self) {
  for thing, distance in @distances() {
    if distance is none and @things[thing].died_at is none { @things[thing].died_at = @now }
  }
}

pub fn Model.record_sweep(edit self) {
  for edit thing in @things { thing.is_swept = thing.died_at is not none }
}

// Returns how many things it erased, leaving out those that were gone already.
pub fn Model.erase(edit self, subject: Int) -> Int {
  var count = 0
  for edit thing in @things {
    if not thing.subjects().has(subject) { continue }
    if not thing.is_swept { count += 1 }
    thing.bytes.fill(0)
    thing.limits = thing.limits.map(limits => Limits { ..limits, subjects: [] })
    thing.is_erased = true
  }

  count
}

// How many things, dead or alive, are secrets or have a way to one through their slots.
pub fn Model.count_leading_to_secrets(self) -> Int {
  var leads = @things.map(thing => thing.limits is not none)
  loop {
    wider = List.filled_by(
      @things.size,
      at => leads[at] or @things[at].slots.any(slot => slot is some(target) and leads[target]),
    )
    if wider == leads { return leads.count(is_leading => is_leading) }
    leads = wider
  }
}

pub fn Thing.subjects(self) -> List<Int> { @limits?.subjects else [] }

// As README.md gives it.
pub fn Thing.footprint(self) -> Int { max(8, (@bytes.size + 4 * @slots.size + 7) / 8 * 8) }

pub fn Model.live_footprint(self, is_sensitive: Bool) -> Int {
  @things
    .filter(thing => thing.died_at is none and (thing.limits is not none) == is_sensitive)
    .sum(thing => thing.footprint())
}

pub fn Thing.may_be_in_memory(self, now: Duration) -> Bool {
  limits = @limits else return true
  died_at = @died_at else return true
  now < died_at + limits.delay
}

pub fn Thing.overdue_by(self, now: Duration) -> Duration? {
  if @is_erased { return none }
  limits = try @limits
  if @died_at is none and now > limits.expected_until { now - limits.expected_until } else { none }
}
