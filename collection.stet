// The full collection, which traces forward from the handles and moves every live object.
part of objects

const unmarked: u32 = 0
const reached: u32 = 1

// Totals since the collector was made.
pub data Stats {
  collections: Int = 0,
  scrubs: Int = 0,
  objects_traced: Int = 0,
  bytes_moved: Int = 0,
}

// Every address of the half that was in use holds zero.
spec fn is_vacated(before: Space, after: Space) -> Bool {
  after.capacity() == before.capacity()
    and every offset in 0..before.capacity() { after.byte_at(before.address(offset)) == 0 }
}

pub fn Objects.collect(edit self) {
  spec before = old @graph

  proved require @is_valid()
  claim @is_valid()
  claim is_vacated(old @ordinary, @ordinary) and is_vacated(old @sensitive, @sensitive)

  claim flips_secrets(old self, self) and @is_packed(false)

  // It keeps exactly the reachable objects, with their bytes, references and labels.
  claim every id: Id {
    @graph.at(id) == if before.is_reachable(id) { before.at(id) } else { absent() }
  }

  @mark_reachable()

  // Going backward puts the lowest id on top of the vacancies, so new objects fill the table in
  // the order of their addresses.
  for id in reverse 0..@table.size {
    invariant @is_readable() and @table.size == (old @table).size
    invariant every other: Id {
      if other < id { @awaits_sweep(other, before) } else { @is_swept(other, before) }
    }

    object = @table[id]
    if object.home is :vacant { continue }
    if object.mark == unmarked {
      @remove(u32(id))
      continue
    }

    @table[id].mark = unmarked
    if object.home is :ordinary {
      @table[id].offset = @ordinary.keep(u32(id), object.offset, object.footprint())
    }
  }

  @stats.collections += 1
  @stats.bytes_moved += @ordinary.moved
  @ordinary.flip()
  proof graph.reachable_is_closed(before)
  prove @memory_agrees()
  prove @graph.has_no_dangling()
  proof graph.dead_dont_matter(before, @graph)
  @move_secrets()
}

spec fn Objects.awaits_sweep(self, id: Id, before: Graph) -> Bool {
  @graph.at(id) == before.at(id)
    and @is_marked(id) == (before.is_reachable(id) and before.at(id).is_present)
    and @is_in_place(id)
    and @ordinary.kept_block(id) is none
}

spec fn Objects.is_swept(self, id: Id, before: Graph) -> Bool {
  @graph.at(id) == (if before.is_reachable(id) { before.at(id) } else { absent() })
    and not @is_marked(id)
    and if @is_in_use(id) and @table[id].home is :ordinary {
      @table[id].is_at(@ordinary.kept_block(id))
        and @ordinary.kept_contents(id) == @ordinary.contents(id)
    } else {
      @is_in_place(id) and @ordinary.kept_block(id) is none
    }
}

// Moves the secrets that haven't been removed, and zeroes the half that they were in.
fn Objects.move_secrets(edit self) {
  proved require @is_readable() and @is_in_place_throughout() and @is_unmarked()
  proved require @graph.has_no_dangling()
  claim @is_valid() and @graph == old @graph
  claim is_vacated(old @sensitive, @sensitive)
  claim keeps_ordinary(old self, self) and flips_secrets(old self, self)

  @secrets.retain(id => @table[id].home is not :vacant)

  prove every j in 0..@secrets.entries.size {
    every i in 0..j { @secrets.entries[i].id != @secrets.entries[j].id }
  }

  for position, secret in @secrets.entries {
    invariant every id: Id { @has_moved_before(position, id, old @table) }
    invariant every at in 0..position { @sensitive.kept_block(@secrets.entries[at].id) is not none }

    edit object = @table[secret.id]
    object.home = :sensitive(u32(position))
    object.offset = @sensitive.keep(secret.id, object.offset, object.footprint())
  }

  @stats.bytes_moved += @sensitive.moved
  @sensitive.flip()
  prove @table_agrees()
  prove @secrets_agree()
  prove @memory_agrees()
  prove @is_settled()
}

// The object is either untouched, or a secret that's been copied and is listed before `end`.
spec fn Objects.has_moved_before(self, end: Int, id: Id, before: [Object]) -> Bool {
  if id >= @table.size or id >= before.size { return @sensitive.kept_block(id) is none }
  object = @table[id]
  if @sensitive.kept_block(id) is none { return object == before[id] }
  object == Object { ..before[id], home: object.home, offset: object.offset }
    and object.home is :sensitive(position)
    and position < min(end, @secrets.entries.size)
    and @secrets.entries[position].id == id
    and object.is_at(@sensitive.kept_block(id))
    and @sensitive.kept_contents(id) == @sensitive.contents(id)
}

fn Objects.mark_reachable(edit self) {
  proved require @is_readable() and @is_settled() and @is_unmarked() and @graph.has_no_dangling()
  claim differ_only_in_marks(old self, self) and @is_readable() and @is_settled()
  claim every id: Id {
    @is_marked(id) == (@graph.is_reachable(id) and @graph.at(id).is_present)
  }

  var pending = List<Id>()
  for id, edit object in @table {
    invariant differ_only_in_marks(old self, self)

    if object.handle_count == 0 { continue }
    object.mark = reached
    pending.push(u32(id))
  }

  proof graph.reachable_is_closed(@graph)
  while pending.pop() is some(id) {
    invariant differ_only_in_marks(old self, self) and @marks_only_live(pending)
    invariant every other: Id {
      if @is_marked(other) { pending.has(other) or @has_marked_targets(other) }
    }

    @stats.objects_traced += 1
    for slot in 0..@slot_count(id) {
      invariant differ_only_in_marks(old self, self)
        and @marks_only_live(pending)
        and @is_marked(id)
      invariant every other: Id {
        if @is_marked(other) and other != id { pending.has(other) or @has_marked_targets(other) }
      }

      invariant every at in 0..slot {
        if @graph.target(id, at) is some(next) { @is_marked(next) }
      }

      proof marks_dont_matter(old self, self)
      target = @target(id, slot) else continue
      if replace(edit @table[target].mark, reached) == unmarked { pending.push(target) }
    }
  }

  proof graph.closed_has_reachable(@graph, id => @is_marked(id))
}

spec fn Objects.marks_only_live(self, pending: [Id]) -> Bool {
  (every id in pending { @is_marked(id) }) and every id: Id {
    if @is_marked(id) {
      @graph.is_reachable(id) and @graph.at(id).is_present
    } else {
      not @graph.is_held(id)
    }
  }
}

spec fn Objects.has_marked_targets(self, id: Id) -> Bool {
  every slot: Size {
    if @graph.target(id, slot) is some(next) { @is_marked(next) }
  }
}

// Forgets a dead object. Its bytes stay until its space flips. Whatever refers to it has to be
// removed before the next object is added, since that may take its id.
fn Objects.remove(edit self, id: Id) {
  proved require @is_readable() and @is_in_use(id) and @is_in_place(id) and not @graph.is_held(id)
  claim @is_readable() and @graph == (old @graph).with_node(id, absent())
  claim identical(@ordinary, old @ordinary) and identical(@sensitive, old @sensitive)
  claim @table.size == (old @table).size
  claim every other, object in @table {
    was = (old @table)[other]
    object.mark == was.mark
      and (other == id or object == Object { ..was, first_referrer: object.first_referrer })
  }

  for slot in 0..@slot_count(id) {
    invariant differ_only_in_lists(old @table, @table) and @lists_agree()
    invariant every owner: Id {
      every at: Size {
        if owner == id and at < slot {
          @links.target_of(owner, at) is none
        } else {
          @links.in_slot(owner, at) == (old @links).in_slot(owner, at)
            and @links.target_of(owner, at) == (old @links).target_of(owner, at)
        }
      }
    }

    @unlink(id, slot)
  }

  @subjects.forget(id)
  @table[id].home = :vacant
  @vacancies.push(id)
  @graph = proof_only(@graph.with_node(id, absent()))
  prove @table_agrees()
  prove @links_agree()
}
