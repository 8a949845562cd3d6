// The objects, and the simulated memory that they live in. An object is known by its place in a
// table, so moving it changes one offset and none of the references to it.
import ./graph { Graph, Node, absent, blank, empty_graph, erases, loses_only_dead }
import ./labels { Label, Span, Subject, covers, stricter }
import ./links { LinkId, Links, differ_only_at, no_link }
import ./secrets { Secret, Secrets }
import ./space { Block, Capacity, Space, overwritten }
import ./subjects { Subjects, is_in_order_of }

part addresses, collection, erasure, scrub, validity

// Each object takes at least `alignment` bytes of a space, so there are too few to overflow this.
pub type Id = u32

const alignment = 8
const slot_size = 4

// A sensitive object has its position in the list of secrets.
type Home = vacant | ordinary | sensitive(u32)

// Its block of memory has its slots, and then its bytes.
type Object {
  home: Home,
  offset: u32,
  byte_count: u32,
  slot_count: u32,
  handle_count: u32 = 0,
  first_referrer: LinkId = no_link,
  // Scratch space for a collection. It's `unmarked` at all other times.
  mark: u32 = unmarked,
}

pub type Objects {
  table: List<Object> = [],
  vacancies: List<Id> = [],
  links: Links = Links(),
  secrets: Secrets = Secrets(),
  subjects: Subjects = Subjects(),
  ordinary: Space,
  sensitive: Space,
  pub readonly stats: Stats = Stats {},
  pub readonly graph: ProofOnly<Graph> = proof_only(empty_graph()),
}
  claim every pub method except [collect, scrub] { keeps_secrets_in_place(old self, self) }

pub fn Objects.new(ordinary: Capacity, sensitive: Capacity) -> Objects {
  claim result.is_valid() and result.graph == empty_graph()
  claim result.capacity(false) == ordinary and result.capacity(true) == sensitive

  Objects { ordinary: Space(ordinary), sensitive: Space(sensitive) }
}

fn Objects.space_of(self, id: Id) -> edit Space {
  if @table[id].home is :sensitive(_) { @sensitive } else { @ordinary }
}

pub fn Objects.room(self, is_sensitive: Bool) -> Int {
  if is_sensitive { @sensitive.room() } else { @ordinary.room() }
}

// How much of a space an object takes.
pub fn footprint(byte_count: Int, slot_count: Int) -> Int {
  claim result == block_size(byte_count, slot_count)

  max(slot_count * slot_size + byte_count, 1).round_up(alignment)
}

fn Object.footprint(self) -> Int { footprint(@byte_count, @slot_count) }

pub fn Objects.footprint(self, id: Id) -> Int {
  claim if @is_valid() and @graph.at(id).is_present {
    result == block_size(@graph.at(id).bytes.size, @graph.at(id).targets.size)
  }

  @table[id].footprint()
}

fn Object.slot_offset(self, slot: Size) -> Int { @offset + slot * slot_size }

fn Object.bytes_offset(self) -> Int { @slot_offset(@slot_count) }

// Adds an object with empty slots and bytes that are zero. Its space has to have room.
pub fn Objects.add(edit self, byte_count: Size, slot_count: Size, label: Label?) -> Id {
  proved require @is_valid()
  claim @is_valid() and (old @graph).at(result) == absent()
  claim @graph
    == (old @graph).with_node(result, blank(byte_count, slot_count, label, @last_serial()))
  claim @last_serial() == (old self).last_serial() + Int(label is not none)
  claim if label is not none { identical(@ordinary, old @ordinary) }

  id = @vacancies.pop() else u32(@table.size)
  proof @links.has_empty_list(id)
  size = footprint(byte_count, slot_count)
  object = Object {
    home: if label is some(own) { :sensitive(@secrets.add(id, own)) } else { :ordinary },
    offset: if label is none {
      @ordinary.allocate(id, size)
    } else {
      @sensitive.allocate(id, size)
    },
    byte_count: u32(byte_count),
    slot_count: u32(slot_count),
  }

  if id == @table.size { @table.push(object) } else { @table[id] = object }
  @graph = proof_only(@graph.with_node(id, blank(byte_count, slot_count, label, @last_serial())))
  proof zeros_are_empty(slot_count, byte_count)
  prove every slot: Size { @links.in_slot(id, slot) == no_link }
  prove @table_agrees()
  prove @links_agree()
  prove @secrets_agree()
  prove @memory_agrees()
  prove @is_settled()
  prove @graph.has_no_dangling()
  id
}

pub fn Objects.label(self, id: Id) -> Label? {
  claim if @is_valid() { result == @graph.at(id).label }

  if @table[id].home is :sensitive(position) { @secrets.entries[position].label } else { none }
}

// Returns none if the id isn't that of a secret.
pub fn Objects.secret(self, id: Id) -> Secret? {
  some(:sensitive(position)) = @table.get(id)?.home else return none
  try @secrets.entries.get(position)
}

// The serial number of the latest object to become a secret.
pub fn Objects.last_serial(self) -> Int { @secrets.last_serial }

// Whether this id's object is a secret, and was one already when that was the latest serial number.
pub fn Objects.has_secret_since(self, id: Id, last_serial: Int) -> Bool {
  claim if @is_valid() { result == @graph.has_secret_since(id, last_serial) }

  @table.get(id)?.home is some(:sensitive(position))
    and @secrets.entries[position].serial <= last_serial
}

// Makes an object at least as sensitive as the label says. If it was ordinary, it moves to the
// sensitive space, which has to have room.
pub fn Objects.tighten(edit self, id: Id, label: Label) {
  spec node = (old @graph).at(id)
  spec serial = if node.label is none { (old self).last_serial() + 1 } else { node.serial }
  spec tightened = Node { ..node, label: stricter(node.label, label), serial }

  proved require @is_valid() and @graph.at(id).is_present
  claim @is_valid() and @graph == (old @graph).with_node(id, tightened)
  claim @last_serial() == (old self).last_serial() + Int(node.label is none)
  claim if node.label is none { @has_wiped(old self, id) }
  claim spills_nothing(old self, self)

  @graph = proof_only(@graph.with_node(id, tightened))
  object = @table[id]
  if object.home is :sensitive(position) {
    @secrets.tighten(position, label)
    return
  }

  proof @ordinary.locate(id)
  start = Int(object.offset)
  size = object.footprint()
  offset = @sensitive.allocate(id, size)
  @sensitive.write(id, offset, @ordinary.active[start..start + size])
  @ordinary.wipe_moved_block(id, start, size)
  @table[id] = Object { ..object, home: :sensitive(@secrets.add(id, label)), offset }
  prove @table_agrees()
  prove @links_agree()
  prove @secrets_agree()
  prove @memory_agrees()
  prove @graph.has_no_dangling()
}

// The object's subjects, in rising order.
pub fn Objects.subjects_of(self, id: Id) -> List<Subject> {
  claim if @is_valid() { is_in_order_of(result, @graph.at(id).subjects) }

  @subjects.of(id)
}

// For each id, whether its object carries the subject.
pub fn Objects.carriers_by_id(self, subject: Subject) -> List<Bool> {
  proved require @is_valid()
  claim every id: Id {
    (result.get(id) == true) == @graph.at(id).subjects.has(subject)
  }

  var is_carrier = List.filled(@table.size, false)
  carriers = @subjects.carriers(subject)
  for done, carrier in carriers {
    invariant every id: Id { (is_carrier.get(id) == true) == carriers[..done].has(id) }

    is_carrier[carrier] = true
  }

  is_carrier
}

pub fn Objects.add_subject(edit self, id: Id, subject: Subject) {
  proved require @is_valid() and @graph.at(id).label is not none
  claim @is_valid() and @graph == (old @graph).with_more_subjects(id, [subject])

  @subjects.add(id, subject)
  @graph = proof_only(@graph.with_more_subjects(id, [subject]))
}

// Every id is less than this.
pub fn Objects.id_limit(self) -> Size { @table.size }

pub fn Objects.hold(edit self, id: Id) {
  proved require @is_valid() and @graph.at(id).is_present
  claim @is_valid() and @graph == (old @graph).with_more_handles(id, 1)

  @table[id].handle_count += 1
  @graph = proof_only(@graph.with_more_handles(id, 1))
}

pub fn Objects.release(edit self, id: Id) {
  proved require @is_valid() and @graph.is_held(id)
  claim @is_valid() and @graph == (old @graph).with_more_handles(id, -1)

  @table[id].handle_count -= 1
  @graph = proof_only(@graph.with_more_handles(id, -1))
}

// A reference to this object has just been dropped. Returns the shortest delay of the secrets that
// could have died with it, or none if none could.
pub fn Objects.delay_at_risk(self, id: Id) -> Span? {
  claim if @is_valid() and not @graph.is_reachable(id) {
    every other: Id {
      if @graph.at(other).label is some(label) and (other == id or @graph.at(id).targets.size > 0) {
        result is some(delay) and delay <= label.delay
      }
    }
  }

  claim if @is_valid() and @graph.is_plainly_alive(id) { result is none }

  if @is_near_a_handle(id) { return none }
  if @table[id].slot_count == 0 { @label(id)?.delay } else { @secrets.shortest_delay }
}

// Whether a handle holds the object, or its latest referrer. The other referrers aren't tried,
// since there may be any number of them, and this runs for every drop.
pub fn Objects.is_near_a_handle(self, id: Id) -> Bool {
  claim if @is_valid() and result { @graph.is_reachable(id) }
  claim if @is_valid() and @graph.is_plainly_alive(id) { result }

  object = @table[id]
  if object.handle_count > 0 { return true }
  if object.first_referrer == no_link { return false }
  owner = @links.get(object.first_referrer).owner
  proof if @is_valid() {
    @links.walk_on(object.first_referrer, id)
    if @graph.is_held(owner) { graph.target_is_reachable(@graph, owner, id) }
  }

  @table[owner].handle_count > 0
}

pub fn Objects.byte_count(self, id: Id) -> Size {
  claim if @is_valid() and @graph.at(id).is_present { result == @graph.at(id).bytes.size }

  @table[id].byte_count
}

pub fn Objects.slot_count(self, id: Id) -> Size {
  claim if @is_valid() and @graph.at(id).is_present { result == @graph.at(id).targets.size }

  @table[id].slot_count
}

pub fn Objects.bytes(self, id: Id) -> [u8] {
  claim if @is_valid() and @graph.at(id).is_present { result == @graph.at(id).bytes }

  proof {
    @ordinary.locate(id)
    @sensitive.locate(id)
  }

  object = @table[id]
  start = object.bytes_offset()
  @space_of(id).active[start..start + object.byte_count]
}

pub fn Objects.write(edit self, id: Id, at: Size, bytes: [u8]) {
  require at + bytes.size <= @byte_count(id)
  proved require @is_valid() and @graph.at(id).is_present
  claim @is_valid() and @graph == (old @graph).with_bytes(id, at, bytes)
  claim if @graph.at(id).label is not none { identical(@ordinary, old @ordinary) }

  proof bytes_are_apart_from_slots(@contents(id), @table[id], at, bytes)
  offset = @table[id].bytes_offset() + at
  @space_of(id).write(id, offset, bytes)
  @graph = proof_only(@graph.with_bytes(id, at, bytes))
  prove @memory_agrees()
}

// Copies straight from one block to the other, so that no buffer is left with the bytes.
pub fn Objects.copy_bytes(edit self, source: Id, from: Size, target: Id, to: Size, size: Size) {
  spec part = (old @graph).at(source).bytes[from..from + size]
  spec passed = (old @graph).at(source).subjects

  require from + size <= @byte_count(source), to + size <= @byte_count(target)

  // Every copy comes through here, so none can lose its label or its subjects.
  require covers(@label(target), @label(source))
  proved require @is_valid() and @graph.at(source).is_present and @graph.at(target).is_present
  claim @is_valid()
  claim @graph == (old @graph).with_bytes(target, to, part).with_more_subjects(target, passed)
  claim if @graph.at(target).label is not none { identical(@ordinary, old @ordinary) }
  claim moves_no_ordinary(old self, self)

  proof bytes_are_apart_from_slots(@contents(target), @table[target], to, part)
  start = @table[source].bytes_offset() + from
  offset = @table[target].bytes_offset() + to
  prove part == @space_of(source).active[start..start + size]
  if @label(source) is none and @label(target) is not none {
    @sensitive.write(target, offset, @ordinary.active[start..start + size])
  } else {
    @space_of(target).copy_within(target, start, offset, size)
  }

  @subjects.pass_on(source, target)
  @graph = proof_only(@graph.with_bytes(target, to, part).with_more_subjects(target, passed))
  prove @memory_agrees()
}

// The object that a slot refers to.
pub fn Objects.target(self, id: Id, slot: Size) -> Id? {
  require slot < @slot_count(id)
  claim if @is_readable() and @is_in_use(id) and @is_in_place(id) {
    result == @graph.target(id, slot)
  }

  claim if @is_valid() and @graph.at(id).is_present { result == @graph.target(id, slot) }

  link = @link_in(id, slot)
  if link == no_link { none } else { @links.get(link).target }
}

pub fn Objects.set_target(edit self, id: Id, slot: Size, target: Id?) {
  require slot < @slot_count(id)
  proved require @is_valid() and @graph.at(id).is_present
  proved require if target is some(to) { @graph.at(to).is_present }
  claim @is_valid() and @graph == (old @graph).with_target(id, slot, target)
  claim if @graph.at(id).label is not none { identical(@ordinary, old @ordinary) }

  @unlink(id, slot)
  link = if target is some(to) {
    @links.add(id, slot, to, edit @table[to].first_referrer)
  } else {
    no_link
  }

  proof slots_are_apart(@contents(id), @table[id], slot, link)
  offset = @table[id].slot_offset(slot)
  @space_of(id).write(id, offset, link.le_bytes())
  @graph = proof_only(@graph.with_target(id, slot, target))
  prove @table_agrees()
  prove @links_agree()
  prove @memory_agrees()
  prove @graph.has_no_dangling()
}

// The slot's four bytes are where the table says, and have the id that the links expect.
spec fn Objects.holds_link(self, id: Id, slot: Size) -> Bool {
  @is_in_use(id)
    and @is_in_place(id)
    and (@graph.at(id).label is none) == (@table[id].home is :ordinary)
    and slot < @table[id].slot_count
    and link_of(@contents(id), slot) == @links.in_slot(id, slot)
}

fn Objects.link_in(self, id: Id, slot: Size) -> LinkId {
  claim if @holds_link(id, slot) { result == @links.in_slot(id, slot) }

  @space_of(id).active.load_le32(@table[id].slot_offset(slot))
}

fn Objects.unlink(edit self, id: Id, slot: Size) {
  proved require @holds_link(id, slot) and @lists_agree()
  claim @lists_agree() and @links.in_slot(id, slot) == no_link
  claim differ_only_at(old @links, @links, id, slot)
  claim identical(self, Objects { ..old self, links: @links, table: @table })
  claim differ_only_in_lists(old @table, @table)

  link = @link_in(id, slot)
  if link == no_link { return }
  target = @links.get(link).target
  @links.remove(link, id, slot, edit @table[target].first_referrer)
}

// Simulated memory has both halves of the ordinary space, and then both of the sensitive one.
fn Objects.sensitive_start(self) -> Int { 2 * @ordinary.capacity() }

// The address of the object's first byte.
pub fn Objects.address(self, id: Id) -> Int {
  claim if @is_valid() and @graph.at(id).is_present { @shows(result, @graph.at(id).bytes) }
  claim if @is_valid() and @graph.at(id).is_present {
    result == @start_of(id) + @graph.at(id).targets.size * slot_size
  }

  proof { @ordinary.locate(id) }

  start = if @table[id].home is :sensitive(_) { @sensitive_start() } else { 0 }
  start + @space_of(id).address(@table[id].bytes_offset())
}

pub fn Objects.byte_at(self, address: Int) -> u8? {
  if address < @sensitive_start() { return @ordinary.byte_at(address) }
  @sensitive.byte_at(address - @sensitive_start())
}

pub fn Objects.count_copies(self, bytes: [u8]) -> Int {
  @ordinary.count_copies(bytes) + @sensitive.count_copies(bytes)
}
