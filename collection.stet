// The full collection, which traces forward from the handles and moves every live object.
part of objects

const unmarked: u32 = 0
const reached: u32 = 1

// Totals since the collector was made.
pub data Stats {
  collections: Int = 0,
  scrubs: Int = 0,
  objects_traced: Int = 0,
  bytes_moved: Int = 0,
}

// Every address of the half that was in use holds zero.
spec fn is_vacated(before: Space, after: Space) -> Bool {
  after.capacity() == before.capacity()
    and every offset in 0..before.capacity() { after.byte_at(before.address(offset)) == 0 }
}

pub fn Objects.collect(edit self) {
  claim is_vacated(old @ordinary, @ordinary) and is_vacated(old @sensitive, @sensitive)

  @mark_reachable()

  // Going backward puts the lowest id on top of the vacancies, so new objects fill the table in
  // the order of their addresses.
  for id in reverse 0..@table.size {
    object = @table[id]
    if object.home is :vacant { continue }
    if object.mark == unmarked {
      @remove(u32(id))
      continue
    }

    @table[id].mark = unmarked
    if object.home is :ordinary {
      @table[id].offset = @ordinary.keep(u32(id), object.offset, object.footprint())
    }
  }

  @stats.collections += 1
  @stats.bytes_moved += @ordinary.moved
  @ordinary.flip()
  @move_secrets()
}

// Moves the secrets that haven't been removed, and zeroes the half that they were in.
fn Objects.move_secrets(edit self) {
  @secrets.retain(id => @table[id].home is not :vacant)
  for position, secret in @secrets.entries {
    edit object = @table[secret.id]
    object.home = :sensitive(u32(position))
    object.offset = @sensitive.keep(secret.id, object.offset, object.footprint())
  }

  @stats.bytes_moved += @sensitive.moved
  @sensitive.flip()
}

fn Objects.mark_reachable(edit self) {
  var pending = List<Id>()
  for id, edit object in @table {
    if object.handle_count == 0 { continue }
    object.mark = reached
    pending.push(u32(id))
  }

  while pending.pop() is some(id) {
    @stats.objects_traced += 1
    for slot in 0..@slot_count(id) {
      target = @target(id, slot) else continue
      if replace(edit @table[target].mark, reached) == unmarked { pending.push(target) }
    }
  }
}

// Forgets a dead object. Its bytes stay until its space flips. Whatever refers to it has to be
// removed before the next object is added, since that may take its id.
fn Objects.remove(edit self, id: Id) {
  for slot in 0..@slot_count(id) { @unlink(id, slot) }
  @table[id].home = :vacant
  @vacancies.push(id)
}
