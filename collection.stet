// The full collection, which moves every live object.
part of objects

// Totals since the collector was made.
pub data Stats { collections: Int = 0, bytes_moved: Int = 0 }

pub fn Objects.collect(edit self) {
  // Going backward puts the lowest id on top of the vacancies, so new objects fill the table in
  // the order of their addresses.
  for id in reverse 0..@table.size {
    object = @table[id]
    if object.home is :vacant { continue }
    if object.handle_count == 0 {
      @remove(u32(id))
    } else {
      @table[id].offset = @ordinary.keep(object.offset, object.footprint())
    }
  }

  @stats.collections += 1
  @stats.bytes_moved += @ordinary.moved
  @ordinary.flip()
}

// Forgets a dead object. Its bytes stay until its space flips.
fn Objects.remove(edit self, id: Id) {
  @table[id].home = :vacant
  @vacancies.push(id)
}
