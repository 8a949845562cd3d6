// The objects, and the simulated memory that they live in. An object is known by its place in a
// table, so moving it changes one offset and none of the references to it.
import ./links { LinkId, Links, no_link }
import ./space { Capacity, Space }

part collection

// Each object takes at least `alignment` bytes of a space, so there are too few to overflow this.
pub type Id = u32

const alignment = 8
const slot_size = 4

type Home = vacant | ordinary

// Its block of memory has its slots, and then its bytes.
type Object {
  home: Home,
  offset: u32,
  byte_count: u32,
  slot_count: u32,
  handle_count: u32 = 0,
  first_referrer: LinkId = no_link,
  // Scratch space for a collection. It's `unmarked` at all other times.
  mark: u32 = unmarked,
}

pub type Objects {
  table: List<Object> = [],
  vacancies: List<Id> = [],
  links: Links = Links(),
  pub readonly ordinary: Space,
  pub readonly stats: Stats = Stats {},
}

pub fn Objects.new(ordinary: Capacity) -> Objects { Objects { ordinary: Space(ordinary) } }

// How much of a space an object takes.
pub fn footprint(byte_count: Size, slot_count: Size) -> Int {
  max(slot_count * slot_size + byte_count, 1).round_up(alignment)
}

fn Object.footprint(self) -> Int { footprint(@byte_count, @slot_count) }

fn Object.slot_offset(self, slot: Size) -> Int { @offset + slot * slot_size }

fn Object.bytes_offset(self) -> Int { @slot_offset(@slot_count) }

// Adds an object with empty slots and bytes that are zero. Its space has to have room.
pub fn Objects.add(edit self, byte_count: Size, slot_count: Size) -> Id {
  object = Object {
    home: :ordinary,
    offset: @ordinary.allocate(footprint(byte_count, slot_count)),
    byte_count: u32(byte_count),
    slot_count: u32(slot_count),
  }

  if @vacancies.pop() is some(id) {
    @table[id] = object
    return id
  }

  @table.push(object)
  u32(@table.size - 1)
}

pub fn Objects.hold(edit self, id: Id) { @table[id].handle_count += 1 }

pub fn Objects.release(edit self, id: Id) { @table[id].handle_count -= 1 }

pub fn Objects.byte_count(self, id: Id) -> Size { @table[id].byte_count }

pub fn Objects.slot_count(self, id: Id) -> Size { @table[id].slot_count }

pub fn Objects.bytes(self, id: Id) -> [u8] {
  object = @table[id]
  start = object.bytes_offset()
  @ordinary.active[start..start + object.byte_count]
}

pub fn Objects.write(edit self, id: Id, at: Size, bytes: [u8]) {
  require at + bytes.size <= @byte_count(id)

  @ordinary.write(@table[id].bytes_offset() + at, bytes)
}

// The object that a slot refers to.
pub fn Objects.target(self, id: Id, slot: Size) -> Id? {
  require slot < @slot_count(id)

  link = @link_in(id, slot)
  if link == no_link { none } else { @links.get(link).target }
}

pub fn Objects.set_target(edit self, id: Id, slot: Size, target: Id?) {
  require slot < @slot_count(id)

  @unlink(@link_in(id, slot))
  link = if target is some(to) {
    @links.add(id, to, edit @table[to].first_referrer)
  } else {
    no_link
  }

  @ordinary.write(@table[id].slot_offset(slot), link.le_bytes())
}

fn Objects.link_in(self, id: Id, slot: Size) -> LinkId {
  @ordinary.active.load_le32(@table[id].slot_offset(slot))
}

fn Objects.unlink(edit self, link: LinkId) {
  if link == no_link { return }
  target = @links.get(link).target
  @links.remove(link, edit @table[target].first_referrer)
}

// The address of the object's first byte.
pub fn Objects.address(self, id: Id) -> Int { @ordinary.address(@table[id].bytes_offset()) }

pub fn Objects.byte_at(self, address: Int) -> u8? { @ordinary.byte_at(address) }
