// The handles that the caller holds. Each one keeps an object alive until it's released.
//
// A *spare* handle was given for an object that the others already kept alive, so releasing it
// kills nothing. It's only known to be one until the next drop of some other reference.
import ./objects { Id }

// The serial number is never reused, so a released handle can't reach whatever took its place.
// `issuer` says which collector it came from, since each one counts its serial numbers from 1.
pub type Handle { issuer: Int, index: u32, pub readonly serial: Int }
  claim @serial > vacant

pub Handle is Equal

pub data Holder { handle: Handle, name: Text, object: Id }

type Root { serial: Int, object: Id, began_spare: Bool, name: Text = "" }

fn Root.is_spare(self, spare_after: Int) -> Bool { @began_spare and @serial > spare_after }

// No handle has this serial number.
const vacant = 0

pub type Roots {
  pub readonly issuer: Int,
  entries: List<Root> = [],
  vacancies: List<u32> = [],
  last_serial: Int = vacant,
  // No handle up to this serial number is spare any longer.
  spare_after: Int = vacant,
}
  claim @is_consistent()

spec fn Roots.is_consistent(self) -> Bool {
  opaque
  vacant <= @spare_after <= @last_serial
    and (every root in @entries { vacant <= root.serial <= @last_serial })
    and (every index in @vacancies { index < @entries.size and @entries[index].serial == vacant })
    and every j in 0..@vacancies.size {
      every i in 0..j { @vacancies[i] != @vacancies[j] }
    }
    and @entries.size <= 1 << 32
}

// How many handles hold the object.
pub spec fn Roots.count_for(self, object: Id) -> Int {
  @entries.count(root => root.serial != vacant and root.object == object)
}

// How many of those are spare.
pub spec fn Roots.spare_count_for(self, object: Id) -> Int {
  @entries.count(root => root.is_spare(@spare_after) and root.object == object)
}

// The handle is released or foreign, and no handle that's added later can be mistaken for it.
pub spec fn Roots.has_retired(self, handle: Handle) -> Bool {
  not @has_issued(handle) or (@get(handle) is none and handle.serial <= @last_serial)
}

// Every handle that worked still finds the same object, and no retired one has come back.
pub spec fn keeps_handles(before: Roots, after: Roots, but: Handle?) -> Bool {
  every handle: Handle {
    after.has_issued(handle) == before.has_issued(handle)
      and (handle == but or before.get(handle) is none or after.get(handle) == before.get(handle))
      and (after.has_retired(handle) or not before.has_retired(handle))
  }
}

// Every handle that was spare still is.
pub spec fn keeps_spares(before: Roots, after: Roots, but: Handle?) -> Bool {
  every handle: Handle {
    handle == but or after.is_spare(handle) or not before.is_spare(handle)
  }
}

// The given handle, if there is one, has just begun to work, and no other has.
pub spec fn gives_only(before: Roots, after: Roots, given: Handle?) -> Bool {
  every handle: Handle {
    (before.get(handle) is none and after.get(handle) is not none) == (handle == given)
  }
}

// An object is counted as held exactly if some handle finds it.
pub proof fn counts_handles(roots: Roots, object: Id) {
  claim (roots.count_for(object) > 0) == any handle: Handle { roots.get(handle) == object }

  unfold roots.is_consistent()
  if roots.entries.find_where(root => root.serial != vacant and root.object == object) is some(at) {
    handle = Handle { issuer: roots.issuer, index: u32(at), serial: roots.entries[at].serial }
    prove roots.get(handle) == object
  }
}

pub fn Roots.new(issuer: Int) -> Roots {
  claim result.issuer == issuer and every id: Id { result.count_for(id) == 0 }
  claim every id: Id { result.spare_count_for(id) == 0 }

  Roots { issuer }
}

pub fn Roots.has_issued(self, handle: Handle) -> Bool { handle.issuer == @issuer }

pub fn Roots.add(edit self, object: Id, is_spare: Bool = false) -> Handle {
  claim @get(result) == object and (old self).get(result) is none and result.issuer == @issuer
  claim keeps_handles(old self, self, but: none) and gives_only(old self, self, result)
  claim every id: Id {
    @count_for(id) == (old self).count_for(id) + Int(id == object)
  }

  claim @is_spare(result) == is_spare and keeps_spares(old self, self, but: none)
  claim every id: Id {
    @spare_count_for(id) == (old self).spare_count_for(id) + Int(is_spare and id == object)
  }

  @last_serial += 1
  root = Root { serial: @last_serial, object, began_spare: is_spare }
  if @vacancies.pop() is some(index) {
    @entries[index] = root
    return Handle { issuer: @issuer, index, serial: root.serial }
  }

  @entries.push(root)
  Handle { issuer: @issuer, index: u32(@entries.size - 1), serial: root.serial }
}

pub fn Roots.get(self, handle: Handle) -> Id? {
  claim if handle.issuer != @issuer { result is none }

  if not @has_issued(handle) { return none }
  root = try @entries.get(handle.index)
  if root.serial == handle.serial { root.object } else { none }
}

pub fn Roots.is_spare(self, handle: Handle) -> Bool {
  @get(handle) is not none and @entries[handle.index].is_spare(@spare_after)
}

// Stops every spare handle from being spare, without visiting them.
pub fn Roots.end_spares(edit self) {
  claim keeps_handles(old self, self, but: none) and gives_only(old self, self, none)
  claim every id: Id {
    @count_for(id) == (old self).count_for(id) and @spare_count_for(id) == 0
  }

  @spare_after = @last_serial
}

pub fn Roots.remove(edit self, handle: Handle) {
  require @get(handle) is not none
  claim @has_retired(handle) and keeps_handles(old self, self, but: handle)
  claim gives_only(old self, self, none)
  claim every id: Id {
    @count_for(id) == (old self).count_for(id) - Int(id == (old self).get(handle))
  }

  claim keeps_spares(old self, self, but: handle)
  claim every id: Id {
    is_lost = (old self).is_spare(handle) and id == (old self).get(handle)
    @spare_count_for(id) == (old self).spare_count_for(id) - Int(is_lost)
  }

  @entries[handle.index].serial = vacant
  @vacancies.push(handle.index)
}

pub fn Roots.name(edit self, handle: Handle, name: Str) {
  require @get(handle) is not none
  claim keeps_handles(old self, self, but: none) and gives_only(old self, self, none)
  claim every id: Id { @count_for(id) == (old self).count_for(id) }
  claim keeps_spares(old self, self, but: none)
  claim every id: Id { @spare_count_for(id) == (old self).spare_count_for(id) }

  @entries[handle.index].name = name
}

// Every handle that's held. Those with names come first, so that an audit prefers them.
pub fn Roots.holders(self) -> List<Holder> {
  claim every holder in result { @get(holder.handle) == holder.object }
  claim every id: Id {
    (@count_for(id) > 0) == any holder in result { holder.object == id }
  }

  var named = List<Holder>(), unnamed = List<Holder>()
  for index, root in @entries {
    if root.serial == vacant { continue }
    handle = Handle { issuer: @issuer, index: u32(index), serial: root.serial }
    edit holders = if root.name.is_empty() { unnamed } else { named }
    holders.push(Holder { handle, name: root.name, object: root.object })
  }

  named + unnamed
}
