// The objects, and the simulated memory that they live in. An object is known by its place in a
// table, so moving it changes one offset and none of the references to it.
import ./space { Capacity, Space }

part collection

// Each object takes at least `alignment` bytes of a space, so there are too few to overflow this.
pub type Id = u32

const alignment = 8

type Home = vacant | ordinary

type Object { home: Home, offset: u32, byte_count: u32, handle_count: u32 = 0 }

pub type Objects {
  table: List<Object> = [],
  vacancies: List<Id> = [],
  pub readonly ordinary: Space,
  pub readonly stats: Stats = Stats {},
}

pub fn Objects.new(ordinary: Capacity) -> Objects { Objects { ordinary: Space(ordinary) } }

// How much of a space an object takes.
pub fn footprint(byte_count: Size) -> Int { max(byte_count, 1).round_up(alignment) }

fn Object.footprint(self) -> Int { footprint(@byte_count) }

// Adds an object of zeros. Its space has to have room.
pub fn Objects.add(edit self, byte_count: Size) -> Id {
  offset = @ordinary.allocate(footprint(byte_count))
  object = Object { home: :ordinary, offset, byte_count: u32(byte_count) }
  if @vacancies.pop() is some(id) {
    @table[id] = object
    return id
  }

  @table.push(object)
  u32(@table.size - 1)
}

pub fn Objects.hold(edit self, id: Id) { @table[id].handle_count += 1 }

pub fn Objects.release(edit self, id: Id) { @table[id].handle_count -= 1 }

pub fn Objects.byte_count(self, id: Id) -> Size { @table[id].byte_count }

pub fn Objects.bytes(self, id: Id) -> [u8] {
  object = @table[id]
  start = Int(object.offset)
  @ordinary.active[start..start + object.byte_count]
}

pub fn Objects.write(edit self, id: Id, at: Size, bytes: [u8]) {
  require at + bytes.size <= @byte_count(id)

  @ordinary.write(@table[id].offset + at, bytes)
}

// The address of the object's first byte.
pub fn Objects.address(self, id: Id) -> Int { @ordinary.address(@table[id].offset) }

pub fn Objects.byte_at(self, address: Int) -> u8? { @ordinary.byte_at(address) }
