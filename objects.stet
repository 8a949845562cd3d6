// The objects, and the simulated memory that they live in. An object is known by its place in a
// table, so moving it changes one offset and none of the references to it.
import ./labels { Label, Span, covers }
import ./links { LinkId, Links, no_link }
import ./secrets { Secrets }
import ./space { Capacity, Space }

part collection, scrub

// Each object takes at least `alignment` bytes of a space, so there are too few to overflow this.
pub type Id = u32

const alignment = 8
const slot_size = 4

// A sensitive object has its position in the list of secrets.
type Home = vacant | ordinary | sensitive(u32)

// Its block of memory has its slots, and then its bytes.
type Object {
  home: Home,
  offset: u32,
  byte_count: u32,
  slot_count: u32,
  handle_count: u32 = 0,
  first_referrer: LinkId = no_link,
  // Scratch space for a collection. It's `unmarked` at all other times.
  mark: u32 = unmarked,
}

pub type Objects {
  table: List<Object> = [],
  vacancies: List<Id> = [],
  links: Links = Links(),
  secrets: Secrets = Secrets(),
  ordinary: Space,
  sensitive: Space,
  pub readonly stats: Stats = Stats {},
}

pub fn Objects.new(ordinary: Capacity, sensitive: Capacity) -> Objects {
  Objects { ordinary: Space(ordinary), sensitive: Space(sensitive) }
}

fn Objects.space_of(self, id: Id) -> edit Space {
  if @table[id].home is :sensitive(_) { @sensitive } else { @ordinary }
}

pub fn Objects.room(self, is_sensitive: Bool) -> Int {
  if is_sensitive { @sensitive.room() } else { @ordinary.room() }
}

// How much of a space an object takes.
pub fn footprint(byte_count: Int, slot_count: Int) -> Int {
  max(slot_count * slot_size + byte_count, 1).round_up(alignment)
}

fn Object.footprint(self) -> Int { footprint(@byte_count, @slot_count) }

pub fn Objects.footprint(self, id: Id) -> Int { @table[id].footprint() }

fn Object.slot_offset(self, slot: Size) -> Int { @offset + slot * slot_size }

fn Object.bytes_offset(self) -> Int { @slot_offset(@slot_count) }

// Adds an object with empty slots and bytes that are zero. Its space has to have room.
pub fn Objects.add(edit self, byte_count: Size, slot_count: Size, label: Label?) -> Id {
  id = @vacancies.pop() else u32(@table.size)
  size = footprint(byte_count, slot_count)
  object = Object {
    home: if label is some(own) { :sensitive(@secrets.add(id, own)) } else { :ordinary },
    offset: if label is none {
      @ordinary.allocate(id, size)
    } else {
      @sensitive.allocate(id, size)
    },
    byte_count: u32(byte_count),
    slot_count: u32(slot_count),
  }

  if id == @table.size { @table.push(object) } else { @table[id] = object }
  id
}

pub fn Objects.label(self, id: Id) -> Label? {
  if @table[id].home is :sensitive(position) { @secrets.entries[position].label } else { none }
}

// Makes an object at least as sensitive as the label says. If it was ordinary, it moves to the
// sensitive space, which has to have room.
pub fn Objects.tighten(edit self, id: Id, label: Label) {
  object = @table[id]
  if object.home is :sensitive(position) {
    @secrets.tighten(position, label)
    return
  }

  start = Int(object.offset)
  size = object.footprint()
  offset = @sensitive.allocate(id, size)
  @sensitive.write(id, offset, @ordinary.active[start..start + size])
  @ordinary.erase(id, start, size)
  @table[id] = Object { ..object, home: :sensitive(@secrets.add(id, label)), offset }
}

// Every id is less than this.
pub fn Objects.id_limit(self) -> Size { @table.size }

pub fn Objects.hold(edit self, id: Id) { @table[id].handle_count += 1 }

pub fn Objects.release(edit self, id: Id) { @table[id].handle_count -= 1 }

// A reference to this object has just been dropped. Returns the shortest delay of the secrets that
// could have died with it, or none if none could.
pub fn Objects.delay_at_risk(self, id: Id) -> Span? {
  object = @table[id]
  if object.handle_count > 0 { return none }
  if object.slot_count == 0 { @label(id)?.delay } else { @secrets.shortest_delay }
}

pub fn Objects.byte_count(self, id: Id) -> Size { @table[id].byte_count }

pub fn Objects.slot_count(self, id: Id) -> Size { @table[id].slot_count }

pub fn Objects.bytes(self, id: Id) -> [u8] {
  object = @table[id]
  start = object.bytes_offset()
  @space_of(id).active[start..start + object.byte_count]
}

pub fn Objects.write(edit self, id: Id, at: Size, bytes: [u8]) {
  require at + bytes.size <= @byte_count(id)

  offset = @table[id].bytes_offset() + at
  @space_of(id).write(id, offset, bytes)
}

// Copies straight from one block to the other, so that no buffer is left with the bytes.
pub fn Objects.copy_bytes(edit self, source: Id, from: Size, target: Id, to: Size, size: Size) {
  require from + size <= @byte_count(source), to + size <= @byte_count(target)

  // Every copy comes through here, so none can lose its label.
  require covers(@label(target), @label(source))

  start = @table[source].bytes_offset() + from
  offset = @table[target].bytes_offset() + to
  if @label(source) is none and @label(target) is not none {
    @sensitive.write(target, offset, @ordinary.active[start..start + size])
  } else {
    @space_of(target).copy_within(target, start, offset, size)
  }
}

// The object that a slot refers to.
pub fn Objects.target(self, id: Id, slot: Size) -> Id? {
  require slot < @slot_count(id)

  link = @link_in(id, slot)
  if link == no_link { none } else { @links.get(link).target }
}

pub fn Objects.set_target(edit self, id: Id, slot: Size, target: Id?) {
  require slot < @slot_count(id)

  @unlink(id, slot)
  link = if target is some(to) {
    @links.add(id, slot, to, edit @table[to].first_referrer)
  } else {
    no_link
  }

  offset = @table[id].slot_offset(slot)
  @space_of(id).write(id, offset, link.le_bytes())
}

fn Objects.link_in(self, id: Id, slot: Size) -> LinkId {
  @space_of(id).active.load_le32(@table[id].slot_offset(slot))
}

fn Objects.unlink(edit self, id: Id, slot: Size) {
  link = @link_in(id, slot)
  if link == no_link { return }
  target = @links.get(link).target
  @links.remove(link, id, slot, edit @table[target].first_referrer)
}

// Simulated memory has both halves of the ordinary space, and then both of the sensitive one.
fn Objects.sensitive_start(self) -> Int { 2 * @ordinary.capacity() }

// The address of the object's first byte.
pub fn Objects.address(self, id: Id) -> Int {
  start = if @table[id].home is :sensitive(_) { @sensitive_start() } else { 0 }
  start + @space_of(id).address(@table[id].bytes_offset())
}

pub fn Objects.byte_at(self, address: Int) -> u8? {
  if address < @sensitive_start() { return @ordinary.byte_at(address) }
  @sensitive.byte_at(address - @sensitive_start())
}

pub fn Objects.count_copies(self, bytes: [u8]) -> Int {
  @ordinary.count_copies(bytes) + @sensitive.count_copies(bytes)
}
