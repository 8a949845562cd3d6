// What it means for the object table, the links, the list of secrets, the subjects and the memory
// to agree. Each is tied to the graph, so that other claims can be about the graph alone.
part of objects

// This holds between any two of the collector's calls.
pub spec fn Objects.is_valid(self) -> Bool {
  opaque

  claim if result { @is_readable() and @graph.has_no_dangling() }
  claim if result {
    every id: Id {
      @graph.at(id).is_present or (@graph.at(id) == absent() and not @graph.is_reachable(id))
    }
  } by {
    if result {
      graph.closed_has_reachable(@graph, id => @graph.at(id).is_present)
    }
  }

  @is_readable()
    and @is_settled()
    and @is_unmarked()
    and @graph.has_no_dangling()
    and @sensitive.has_no_strays()
    and every id: Id {
      @sensitive.block(id) is none or @graph.at(id).label is not none
    }
}

// This much holds even while dead objects are being removed.
spec fn Objects.is_readable(self) -> Bool {
  @table_agrees() and @links_agree() and @secrets_agree() and @subjects_agree() and @memory_agrees()
}

spec fn Objects.is_in_use(self, id: Id) -> Bool {
  id < @table.size and @table[id].home is not :vacant
}

spec fn Objects.table_agrees(self) -> Bool {
  @table.size <= 1 << 32
    and (every id: Id {
      node = @graph.at(id)
      if @is_in_use(id) {
        object = @table[id]
        node.is_present
          and node.handle_count == object.handle_count
          and node.bytes.size == object.byte_count
          and node.targets.size == object.slot_count
          and (node.label is none) == (object.home is :ordinary)
          and (node.label is not none or (node.subjects.size == 0 and not node.is_erased))
      } else {
        node == absent() and (id >= @table.size or @table[id].handle_count == 0)
      }
    })
    and (every id in @vacancies { id < @table.size and @table[id].home is :vacant })
    and every j in 0..@vacancies.size {
      every i in 0..j { @vacancies[i] != @vacancies[j] }
    }
}

spec fn Objects.links_agree(self) -> Bool {
  @lists_agree() and every id: Id {
    every slot: Size { @links.target_of(id, slot) == @graph.target(id, slot) }
  }
}

spec fn Objects.lists_agree(self) -> Bool {
  every id: Id {
    id >= @table.size or @table[id].first_referrer == @links.first_to(id)
  }
}

// The list has each secret once, at the position that its object gives. One that's been removed
// stays there until the secrets move.
spec fn Objects.secrets_agree(self) -> Bool {
  (every id: Id {
    if id < @table.size and @table[id].home is :sensitive(position) {
      position < @secrets.entries.size
        and @secrets.entries[position].id == id
        and @graph.at(id).label == @secrets.entries[position].label
        and @graph.at(id).serial == @secrets.entries[position].serial
        and @graph.at(id).is_erased == @secrets.entries[position].is_erased
    }
  })
    and every position, secret in @secrets.entries {
      secret.id < @table.size
        and (@table[secret.id].home is :vacant
          or (@table[secret.id].home is :sensitive(own) and own == position))
    }
}

spec fn Objects.subjects_agree(self) -> Bool {
  every id: Id {
    every subject: Subject {
      @subjects.carries(id, subject) == @graph.at(id).subjects.has(subject)
    }
  }
}

spec fn Objects.memory_agrees(self) -> Bool {
  every id: Id {
    if @is_in_use(id) {
      object = @table[id]
      block = @contents(id)
      block.size == object.exact_footprint()
        and bytes_of(block, object.slot_count, object.byte_count) == @graph.at(id).bytes
        and every slot in 0..Int(object.slot_count) {
          link_of(block, slot) == @links.in_slot(id, slot)
        }
    }
  }
}

// No collection is under way.
spec fn Objects.is_settled(self) -> Bool {
  @is_in_place_throughout() and every secret in @secrets.entries { @is_in_use(secret.id) }
}

spec fn Objects.is_in_place_throughout(self) -> Bool {
  @ordinary.moved == 0 and @sensitive.moved == 0 and every id: Id {
    @is_in_place(id) and @ordinary.kept_block(id) is none and @sensitive.kept_block(id) is none
  }
}

spec fn Objects.is_in_place(self, id: Id) -> Bool {
  if @is_in_use(id) {
    block = if @table[id].home is :ordinary { @ordinary.block(id) } else { @sensitive.block(id) }
    @table[id].is_at(block)
  }
}

spec fn Objects.is_unmarked(self) -> Bool {
  every object in @table { object.mark == unmarked }
}

spec fn Objects.is_marked(self, id: Id) -> Bool { id < @table.size and @table[id].mark != unmarked }

spec fn differ_only_in_marks(before: Objects, after: Objects) -> Bool {
  identical(after, Objects { ..before, table: after.table, stats: after.stats })
    and after.table.size == before.table.size
    and every id, object in after.table {
      object == Object { ..before.table[id], mark: object.mark }
    }
}

proof fn marks_dont_matter(before: Objects, after: Objects) {
  require differ_only_in_marks(before, after), before.is_readable(), before.is_settled()
  claim after.is_readable() and after.is_settled()
}

// The ordinary space's memory is as it was, and no object that's left in it has moved.
pub spec fn keeps_ordinary(before: Objects, after: Objects) -> Bool {
  identical(after.ordinary, before.ordinary)
    and after.table.size == before.table.size
    and every id, object in after.table {
      object.home is not :ordinary or object.offset == before.table[id].offset
    }
}

spec fn Objects.contents(self, id: Id) -> [u8] {
  if @graph.at(id).label is none { @ordinary.contents(id) } else { @sensitive.contents(id) }
}

spec fn differ_only_in_lists(before: [Object], after: [Object]) -> Bool {
  after.size == before.size and every id, object in after {
    object == Object { ..before[id], first_referrer: object.first_referrer }
  }
}

spec fn Object.is_at(self, block: Block?) -> Bool {
  block is some(own) and own.offset == @offset and own.size == @exact_footprint()
}

spec fn Object.exact_footprint(self) -> Int { block_size(@byte_count, @slot_count) }

spec fn block_size(byte_count: Int, slot_count: Int) -> Int {
  opaque

  claim result >= slot_count * slot_size + byte_count and result >= alignment

  (max(slot_count * slot_size + byte_count, 1) + alignment - 1) / alignment * alignment
}

spec fn bytes_of(block: [u8], slot_count: Int, byte_count: Int) -> [u8] {
  opaque
  start = slot_count * slot_size
  if 0 <= start <= start + byte_count <= block.size { block[start..start + byte_count] } else { [] }
}

spec fn link_of(block: [u8], slot: Int) -> LinkId {
  opaque
  start = slot * slot_size
  if 0 <= start <= block.size - slot_size { block.load_le32(start) } else { no_link }
}

proof fn zeros_are_empty(slot_count: Size, byte_count: Size) {
  spec block = repeated_byte(0, block_size(byte_count, slot_count))

  claim bytes_of(block, slot_count, byte_count) == repeated_byte(0, byte_count)
  claim every slot in 0..slot_count { link_of(block, slot) == no_link }
}

proof fn bytes_are_apart_from_slots(block: [u8], object: Object, at: Size, part: [u8]) {
  spec after = overwritten(block, object.slot_count * slot_size + at, part)
  spec before = bytes_of(block, object.slot_count, object.byte_count)

  require block.size == object.exact_footprint(), at + part.size <= object.byte_count

  claim after.size == block.size
  claim bytes_of(after, object.slot_count, object.byte_count) == overwritten(before, at, part)
  claim every slot in 0..Int(object.slot_count) { link_of(after, slot) == link_of(block, slot) }
}

proof fn slots_are_apart(block: [u8], object: Object, slot: Size, link: LinkId) {
  spec after = overwritten(block, slot * slot_size, link.le_bytes())
  spec before = bytes_of(block, object.slot_count, object.byte_count)

  require block.size == object.exact_footprint(), slot < object.slot_count

  claim after.size == block.size
  claim bytes_of(after, object.slot_count, object.byte_count) == before
  claim every other in 0..Int(object.slot_count) {
    link_of(after, other) == if other == slot { link } else { link_of(block, other) }
  }
}
