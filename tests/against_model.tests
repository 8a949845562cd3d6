// Runs the same calls on a collector and on the plain model, and compares them after each one.
import random
import scrubheap { Collector, Entry, Finding, Handle, HoldingPath, Policy, Problem, Stats }
import ./model { Limits, Model, Thing, strictest }

// This is small enough that spaces often fill, and that every byte of a slot is below 128. All the
// bytes that are written are 128 or more, so a dump of memory can tell the two apart.
const capacity = 192

// Each number is reduced to the range that it picks from.
type Step =
  | allocate(u8, u8)
  | allocate_secret(u8, u8, u8)
  | write(u8)
  | label(u8, u8)
  | share(u8)
  | release(u8)
  | name(u8)
  | set(u8, u8, u8)
  | clear(u8, u8)
  | get(u8, u8)
  | duplicate(u8)
  | concat(u8, u8)
  | slice(u8, u8, u8)
  | copy_bytes(u8, u8, u8)
  | advance(u8)
  | collect
  | scrub
  | erase(u8)
  | keep(u8)
  | ask(u8)
  | give_back(u8)

type Found = entry(Entry) | finding(Finding)

// `handles` and `names` are in the order of the model's `held`. `kept` has old entries and
// findings, each with the thing that its path led to at the time, and `taken` has the handles from
// those that are still held.
type Pair {
  heap: Collector,
  handles: List<Handle> = [],
  names: List<Text> = [],
  kept: List<(Found, Int)> = [],
  taken: List<Handle> = [],
  // Those that were taken since a slot was last set, or any other handle was released.
  taken_since_drop: List<Handle> = [],
  // Such a drop has been made since the last scrub or collection.
  may_owe_scrub: Bool = false,
  model: Model = Model {},
  writes: Int = 0,
}

const subjects = [7, -3, 0, 1 << 40]

fn policy_from(pick: u8) -> Policy {
  Policy {
    delay: [0s, 1s, 2s, 3s, 5s, 9s, 1m][pick % 7],
    expected_life: Int(pick % 11) * 1s,
    subject: subjects.get(pick % 6),
  }
}

fn Pair.limits_from(self, pick: u8) -> Limits {
  policy = policy_from(pick)
  Limits {
    delay: policy.delay,
    expected_until: @model.now + policy.expected_life,
    subjects: if policy.subject is some(subject) { [subject] } else { [] },
  }
}

fn Pair.held(self, pick: u8) -> Int { @model.held[Int(pick) % @handles.size] }

fn Pair.handle(self, pick: u8) -> Handle { @handles[Int(pick) % @handles.size] }

fn Pair.thing(self, pick: u8) -> Thing { @model.things[@held(pick)] }

fn Pair.hold(edit self, handle: Handle, thing: Int) {
  @handles.push(handle)
  @names.push("")
  @model.held.push(thing)
}

// Expects a call to have been refused exactly if the live objects left no room for the thing.
fn Pair.check_room(self, thing: Thing, refusal: Problem?) {
  is_sensitive = thing.limits is not none
  full: Problem = if is_sensitive { :sensitive_space_full } else { :ordinary_space_full }
  fits = @model.live_footprint(is_sensitive) + thing.footprint() <= capacity
  expect refusal == if fits { none } else { some(full) }
}

fn Pair.create(edit self, take thing: Thing, make: fn(edit Collector) -> Handle fails Problem) {
  handle = make(edit @heap) catch problem {
    @check_room(thing, problem)
    return
  }

  @check_room(thing, none)
  @hold(handle, @model.things.size)
  @model.things.push(thing)
}

// Makes a call that adds limits to a thing, and returns whether there was room for that.
fn Pair.restrict(
  edit self,
  pick: u8,
  limits: Limits?,
  call: fn(edit Collector) fails Problem,
) -> Bool {
  before = @thing(pick)
  after = Thing { ..before, limits: strictest([before.limits, limits]) }
  has_to_move = before.limits is none and limits is not none
  call(edit @heap) catch problem {
    expect has_to_move
    @check_room(after, problem)
    return false
  }

  if has_to_move { @check_room(after, none) }
  @model.things[@held(pick)] = after
  true
}

// Gives an object bytes that few others have.
fn Pair.write(edit self, pick: u8) {
  bytes = List.filled_by(@thing(pick).bytes.size, at => u8(128 + (@writes + at) % 128))
  @writes += bytes.size
  @heap.write(@handle(pick), 0, bytes)
  @model.things[@held(pick)].bytes = bytes
}

fn Pair.allocate(edit self, size: Size, slots: Size, policy_pick: u8?) {
  limits = policy_pick.map(pick => @limits_from(pick))
  thing = Thing { bytes: List.filled(size, u8(0)), slots: List.filled(slots, none), limits }
  count = @handles.size
  @create(thing, (edit heap) => heap.allocate(size, slots, policy_pick.map(policy_from)))
  if @handles.size == count { return }
  expect @heap.expose(@handles[count]).all(byte => byte == 0)
  @write(u8(count))
}

fn Pair.label(edit self, pick: u8, policy: u8) {
  handle = @handle(pick)
  _ = @restrict(pick, @limits_from(policy), (edit heap) => heap.label(handle, policy_from(policy)))
}

fn Pair.name(edit self, pick: u8) {
  @heap.name(@handle(pick), "name {pick}")
  @names[Int(pick) % @handles.size] = "name {pick}"
}

fn Pair.duplicate(edit self, pick: u8) {
  handle = @handle(pick)
  @create(@thing(pick), (edit heap) => heap.duplicate(handle))
}

fn Pair.concat(edit self, first: u8, second: u8) {
  (a, b) = (@thing(first), @thing(second))
  parts = [@handle(first), @handle(second)]
  limits = strictest([a.limits, b.limits])
  whole = Thing { bytes: a.bytes + b.bytes, slots: a.slots + b.slots, limits }
  @create(whole, (edit heap) => heap.concat(parts))
}

fn Pair.slice(edit self, pick: u8, start: u8, length: u8) {
  (handle, source) = (@handle(pick), @thing(pick))
  at = Int(start) % (source.bytes.size + 1)
  size = Int(length) % (source.bytes.size - at + 1)
  piece = Thing { bytes: source.bytes[at..at + size].list(), limits: source.limits }
  @create(piece, (edit heap) => heap.slice(handle, at, size))
}

// The end of the source goes to the start of the target.
fn Pair.copy_bytes(edit self, source_pick: u8, target_pick: u8, length: u8) {
  (source, target) = (@handle(source_pick), @handle(target_pick))
  bytes = @thing(source_pick).bytes
  size = Int(length) % (min(bytes.size, @thing(target_pick).bytes.size) + 1)
  from = bytes.size - size
  limits = @thing(source_pick).limits
  if @restrict(target_pick, limits, (edit heap) => heap.copy_bytes(source, from, target, 0, size)) {
    @model.things[@held(target_pick)].bytes[..size].copy_from(bytes[from..])
  }
}

fn Pair.advance(edit self, elapsed: Duration) {
  @heap.advance(elapsed)
  @model.now += elapsed
}

fn Pair.note_drop(edit self) {
  @taken_since_drop.clear()
  @may_owe_scrub = true
}

fn Pair.release(edit self, handle: Handle) {
  @heap.release(handle)
  position = @handles.find(handle) else panic("the handle is held")
  @handles.remove(position)
  @names.remove(position)
  @model.held.remove(position)
  @taken.retain(other => other != handle)
  if not @taken_since_drop.has(handle) { @note_drop() }
}

fn Pair.set(edit self, owner: u8, slot_pick: u8, target: u8?) {
  if @thing(owner).slots.is_empty() { return }
  slot = Int(slot_pick) % @thing(owner).slots.size
  @heap.set(@handle(owner), slot, target.map(pick => @handle(pick)))
  @model.things[@held(owner)].slots[slot] = target.map(pick => @held(pick))
  @note_drop()
}

fn Pair.get(edit self, owner: Handle, thing: Int, slot: Int) {
  found = @heap.get(owner, slot)
  expected = @model.things[thing].slots[slot]
  expect (found is none) == (expected is none)
  if found is some(handle) and expected is some(target) { @hold(handle, target) }
}

fn Pair.erase(edit self, subject: Int) {
  addresses = @handles.map(handle => @heap.address(handle))
  schedule = (@heap.now(), @heap.next_deadline())
  stats = @heap.stats()
  expect @heap.erase(subject) == @model.erase(subject)
  expect @handles.map(handle => @heap.address(handle)) == addresses
  expect (@heap.now(), @heap.next_deadline()) == schedule and @heap.stats() == stats
}

// Keeps a subject's listing, and the audit.
fn Pair.keep(edit self, subject: Int) {
  (distances, from_names) = (@model.distances(), @distances_from_names())
  for entry in @heap.listing(subject) {
    @kept.push((:entry(entry), @follow(entry.path(), distances, from_names)))
  }

  for finding in @heap.audit() {
    @kept.push((:finding(finding), @follow(finding.path(), distances, from_names)))
  }
}

fn Found.handle_in(self, edit heap: Collector) -> Handle {
  match self {
    :entry(entry) => heap.handle_from_entry(entry)
    :finding(finding) => heap.handle_from_finding(finding)
  }
}

// What was found gives a new handle to the same thing, unless that has died.
fn Pair.ask(edit self, position: Int) {
  (found, thing) = @kept[position]
  if @model.things[thing].died_at is not none {
    expect found.handle_in(edit @heap) fails :gone
    return
  }

  handle = found.handle_in(edit @heap)
  expect not @handles.has(handle)
  @hold(handle, thing)
  @taken.push(handle)
  @taken_since_drop.push(handle)
}

fn Pair.has_erased(self, picks: [u8]) -> Bool { picks.any(pick => @thing(pick).is_erased) }

// If the step uses an erased object's bytes, expects it to be refused at once, and returns true.
fn Pair.is_refused_as_erased(edit self, step: Step) -> Bool {
  before = @heap.stats()
  match step {
    :write(pick) if @has_erased([pick]) => expect @heap.write(@handle(pick), 0, "x") fails :erased
    :label(pick, policy) if @has_erased([pick]) => {
      expect @heap.label(@handle(pick), policy_from(policy)) fails :erased
    }
    :duplicate(pick) if @has_erased([pick]) => expect @heap.duplicate(@handle(pick)) fails :erased
    :concat(first, second) if @has_erased([first, second]) => {
      expect @heap.concat([@handle(first), @handle(second)]) fails :erased
    }
    :slice(pick, at, size) if @has_erased([pick]) => {
      expect @heap.slice(@handle(pick), at, size) fails :erased
    }
    :copy_bytes(source, target, size) if @has_erased([source, target]) => {
      expect @heap.copy_bytes(@handle(source), 0, @handle(target), 0, size) fails :erased
    }
    else => return false
  }

  expect not @has_swept_since(before)
  true
}

fn Pair.can_take(self, step: Step) -> Bool {
  // A pick has to be able to name any handle.
  if @handles.size > 255 { return false }
  not @handles.is_empty()
    or step is :allocate(_, _) | :allocate_secret(_, _, _) | :advance(_) | :erase(_) | :ask(_)
}

fn Pair.take_step(edit self, step: Step) {
  if not @can_take(step) or @is_refused_as_erased(step) { return }
  match step {
    :allocate(size, slots) => @allocate(size % 10, slots % 4, none)
    :allocate_secret(size, slots, policy) => @allocate(size % 10, slots % 3, policy)
    :write(pick) => @write(pick)
    :label(pick, policy) => @label(pick, policy)
    :share(pick) => @hold(@heap.share(@handle(pick)), @held(pick))
    :release(pick) => @release(@handle(pick))
    :name(pick) => @name(pick)
    :set(owner, slot, target) => @set(owner, slot, target)
    :clear(owner, slot) => @set(owner, slot, none)
    :get(owner, slot) => if not @thing(owner).slots.is_empty() {
      @get(@handle(owner), @held(owner), Int(slot) % @thing(owner).slots.size)
    }
    :duplicate(pick) => @duplicate(pick)
    :concat(first, second) => @concat(first, second)
    :slice(pick, start, length) => @slice(pick, start, length)
    :copy_bytes(source, target, length) => @copy_bytes(source, target, length)
    :advance(pick) => @advance(Int(pick % 4) * 500ms)
    :collect => @heap.collect()
    :scrub => @heap.scrub()
    :erase(pick) => @erase(subjects[pick % 4])
    :keep(pick) => @keep(subjects[pick % 4])
    // This counts back from the latest, whose things may have only just died.
    :ask(pick) => if not @kept.is_empty() { @ask(@kept.size - 1 - Int(pick) % @kept.size) }
    :give_back(pick) => if not @taken.is_empty() {
      @release(@taken[@taken.size - 1 - Int(pick) % @taken.size])
    }
  }

  @model.record_deaths()
}

// A sweep is a scrub or a full collection.
fn Pair.has_swept_since(self, before: Stats) -> Bool {
  after = @heap.stats()
  after.scrubs + after.collections > before.scrubs + before.collections
}

fn Pair.note_sweep(edit self) {
  @may_owe_scrub = false
  @model.record_sweep()
}

fn Pair.check_objects(self) {
  for position, handle in @handles {
    thing = @model.things[@model.held[position]]
    label = @heap.label_of(handle)
    if thing.is_erased {
      expect @heap.expose(handle) fails :erased
    } else {
      expect @heap.expose(handle) == thing.bytes
    }

    expect @heap.is_erased(handle) == thing.is_erased and @heap.size(handle) == thing.bytes.size
    expect @heap.slot_count(handle) == thing.slots.size
    expect label?.delay == thing.limits?.delay
    expect label?.expected_until == thing.limits?.expected_until
    expect @heap.subjects_of(handle) == thing.subjects()
  }
}

// Every byte in a space has to be accounted for by an object that may still be there. So this
// notices a copy that a move left behind, a secret in the wrong space, one that's zeroed late, and
// one that erasing missed.
fn Pair.check_memory(self, is_sensitive: Bool) {
  var allowed = [0; 256]
  for thing in @model.things {
    if (thing.limits is not none) != is_sensitive or not thing.may_be_in_memory(@model.now) {
      continue
    }

    for byte in thing.bytes { allowed[byte] += 1 }
  }

  start = if is_sensitive { 2 * capacity } else { 0 }
  for address in start..start + 2 * capacity {
    byte = @heap.byte_at(address) else panic("the address is in memory")
    allowed[byte] -= 1
  }

  expect allowed[128..].all(count => count >= 0)
}

// Checks the scrubs and collections that a step has run or scheduled.
fn Pair.check_work(self, step: Step, before: Stats) {
  after = @heap.stats()

  // Only a drop since the last sweep leaves a deadline.
  if @has_swept_since(before) or not @may_owe_scrub { expect @heap.next_deadline() is none }

  // Handles from what was found cost no scrub of their own, however they're taken and released.
  if @has_swept_since(before) and step is :ask(_) | :give_back(_) | :release(_) | :advance(_) {
    expect @may_owe_scrub
  }

  // Only `collect`, or a call that may make an ordinary object, runs a full collection.
  if step is not (:collect | :allocate(_, _) | :duplicate(_) | :concat(_, _) | :slice(_, _, _)) {
    expect after.collections == before.collections
  }

  // A step scrubs once at most, and looks at no more objects than lead to a secret.
  if after.scrubs == before.scrubs { return }
  expect after.scrubs == before.scrubs + 1 and after.collections == before.collections
  expect after.objects_traced - before.objects_traced <= @model.count_leading_to_secrets()
}

// As the model's `distances`, but from the handles that have names.
fn Pair.distances_from_names(self) -> List<Int?> {
  var named = List<Int>()
  for position, name in @names {
    if not name.is_empty() { named.push(@model.held[position]) }
  }

  Model { ..@model, held: named }.distances()
}

// Returns the thing that a path leads to. It has to be a shortest one, with a name if any has.
fn Pair.follow(self, path: HoldingPath, distances: [Int?], from_names: [Int?]) -> Int {
  start = @handles.find(path.handle) else panic("a path starts at a handle")
  var thing = @model.held[start]
  for slot in path.slots {
    thing = @model.things[thing].slots[slot] else panic("an empty slot")
  }

  expect distances[thing] == path.slots.size and path.name == @names[start]
  expect path.name.is_empty() == (from_names[thing] != distances[thing])
  thing
}

fn Pair.check_audit(self, distances: [Int?], from_names: [Int?]) {
  var listed = Set<Int>()
  findings = @heap.audit()
  for finding in findings {
    thing = @follow(finding.path(), distances, from_names)
    expect @model.things[thing].overdue_by(@model.now) == finding.overdue_by
    expect @model.things[thing].subjects() == finding.subjects and not listed.has(thing)
    listed.add(thing)
  }

  expect listed.size == @model.things.count(thing => thing.overdue_by(@model.now) is not none)
  expect findings.is_sorted_by(finding => -finding.overdue_by)
}

fn Pair.check_listing(self, subject: Int, distances: [Int?], from_names: [Int?]) {
  var listed = Set<Int>()
  entries = @heap.listing(subject)
  for entry in entries {
    number = @follow(entry.path(), distances, from_names)
    thing = @model.things[number]
    expect entry.subjects == thing.subjects() and entry.subjects.has(subject)
    expect entry.expected_until == thing.limits?.expected_until and not listed.has(number)
    expect List.filled_by(entry.size, at => @heap.byte_at(entry.address + at))
      == thing.bytes.map(byte => some(byte))
    listed.add(number)
  }

  expect listed.size
    == @model.things.count(thing => thing.died_at is none and thing.subjects().has(subject))
  expect entries.is_sorted_by(entry => entry.expected_until)
}

// Takes a handle to everything that's reachable. It's left to the end, as it keeps it all alive.
fn Pair.hold_everything(edit self) {
  var opened = Set<Int>(), next = 0
  while next < @handles.size {
    thing = @model.held[next]
    if not opened.has(thing) {
      opened.add(thing)
      for slot in 0..@model.things[thing].slots.size { @get(@handles[next], thing, slot) }
    }

    next += 1
  }
}

fn compare(steps: [Step]) {
  var pair = Pair { heap: Collector(capacity, capacity) }
  for step in steps {
    stats = pair.heap.stats()
    pair.take_step(step)
    pair.check_work(step, stats)
    if pair.has_swept_since(stats) { pair.note_sweep() }
    pair.check_objects()
    pair.check_memory(is_sensitive: false)
    pair.check_memory(is_sensitive: true)
    (distances, from_names) = (pair.model.distances(), pair.distances_from_names())
    pair.check_audit(distances, from_names)
    for subject in subjects { pair.check_listing(subject, distances, from_names) }
  }

  for position in 0..pair.kept.size { pair.ask(position) }
  pair.hold_everything()
  pair.check_objects()
}

test "the collector agrees with the model" (steps: List<Step>) { compare(steps) }

// Handles are released about as fast as they're made, so most objects are held through slots.
fn random_step(edit rng: random.Rng) -> Step {
  (a, b, c) = (u8(rng.below(256)), u8(rng.below(256)), u8(rng.below(256)))
  match rng.below(123) {
    0..=8 => :allocate(a, b)
    9..=15 => :allocate_secret(a, b, c)
    16..=17 => :write(a)
    18..=19 => :label(a, b)
    20 => :share(a)
    21..=44 => :release(a)
    45..=70 => :set(a, b, c)
    71..=73 => :clear(a, b)
    74..=79 => :get(a, b)
    80 => :duplicate(a)
    81..=82 => :concat(a, b)
    83 => :slice(a, b, c)
    84..=85 => :copy_bytes(a, b, c)
    86..=97 => :advance(a)
    98 => :collect
    99 => :scrub
    100..=102 => :erase(a)
    103..=106 => :keep(a)
    107..=112 => :ask(a % 8)
    113..=118 => :give_back(a % 4)
    else => :name(a)
  }
}

test "the collector agrees with the model over a long run" (seed: u32) {
  set_time_limit(120s)
  var rng = random.new(seed)
  compare(List.filled_by(300, _ => random_step(edit rng)))
}

// The steps above seldom leave a secret far from any handle. These start with a chain in which each
// object holds the one before, and are mostly about handles from what's found in it.
test "the collector agrees with the model as handles are taken from deep in a chain" (seed: u32) {
  set_time_limit(120s)
  var rng = random.new(seed), steps: List<Step> = [:allocate(0, 1)]
  for _ in 0..6 {
    steps.extend([:allocate_secret(2, 1, u8(rng.below(256))), :set(1, 0, 0), :release(0)])
  }

  for pick in 0..4 { steps.push(:keep(u8(pick))) }
  for _ in 0..60 {
    pick = u8(rng.below(256))
    steps.push(match rng.below(10) {
      0..=2 => :ask(pick)
      3..=5 => :give_back(pick)
      6 => :advance(pick)
      else => random_step(edit rng)
    })
  }

  compare(steps)
}
