// The handles that the caller holds. Each one keeps an object alive until it's released.
import ./objects { Id }

// The serial number is never reused, so a released handle can't reach whatever took its place.
// `issuer` says which collector it came from, since each one counts its serial numbers from 1.
pub type Handle { issuer: Int, index: u32, pub readonly serial: Int }

pub Handle is Equal

pub data Holder { handle: Handle, name: Text, object: Id }

type Root { serial: Int, object: Id, name: Text = "" }

// No handle has this serial number.
const vacant = 0

pub type Roots {
  issuer: Int,
  entries: List<Root> = [],
  vacancies: List<u32> = [],
  last_serial: Int = vacant,
}

pub fn Roots.new(issuer: Int) -> Roots { Roots { issuer } }

pub fn Roots.has_issued(self, handle: Handle) -> Bool { handle.issuer == @issuer }

pub fn Roots.add(edit self, object: Id) -> Handle {
  @last_serial += 1
  root = Root { serial: @last_serial, object }
  if @vacancies.pop() is some(index) {
    @entries[index] = root
    return Handle { issuer: @issuer, index, serial: root.serial }
  }

  @entries.push(root)
  Handle { issuer: @issuer, index: u32(@entries.size - 1), serial: root.serial }
}

pub fn Roots.get(self, handle: Handle) -> Id? {
  if not @has_issued(handle) { return none }
  root = try @entries.get(handle.index)
  if root.serial == handle.serial { root.object } else { none }
}

pub fn Roots.remove(edit self, handle: Handle) {
  require @get(handle) is not none

  @entries[handle.index].serial = vacant
  @vacancies.push(handle.index)
}

pub fn Roots.name(edit self, handle: Handle, name: Str) {
  require @get(handle) is not none

  @entries[handle.index].name = name
}

// Every handle that's held. Those with names come first, so that an audit prefers them.
pub fn Roots.holders(self) -> List<Holder> {
  var named = List<Holder>(), unnamed = List<Holder>()
  for index, root in @entries {
    if root.serial == vacant { continue }
    handle = Handle { issuer: @issuer, index: u32(index), serial: root.serial }
    edit holders = if root.name.is_empty() { unnamed } else { named }
    holders.push(Holder { handle, name: root.name, object: root.object })
  }

  named + unnamed
}
