// Erasing, which zeroes a subject's objects where they lie, and leaves the references as they are.
part of objects

pub fn Objects.is_erased(self, id: Id) -> Bool {
  claim if @is_valid() { result == @graph.at(id).is_erased }

  @table[id].home is :sensitive(position) and @secrets.entries[position].is_erased
}

// Erases every object that carries the subject, dead or alive, and returns how many there were.
pub fn Objects.erase_subject(edit self, subject: Subject) -> Size {
  proved require @is_valid()
  claim @is_valid() and erases(old @graph, @graph, subject)
  claim (old @graph).has_carrier_count(subject, result) and keeps_ordinary(old self, self)
  claim every id: Id {
    if (old @graph).at(id).subjects.has(subject) { @has_wiped_bytes(old self, id) }
  } by {
    @sensitive.locate(id)
  }

  carriers = @subjects.carriers(subject)
  prove @graph.are_carriers(carriers, subject)
  for done, id in carriers {
    invariant @is_valid() and keeps_secrets_in_place(old self, self)
    invariant keeps_ordinary(old self, self)
    invariant every other: Id {
      node = (old @graph).at(other)
      @graph.at(other) == if carriers[..done].has(other) { node.erased() } else { node }
    }

    @erase(id)
  }

  carriers.size
}

fn Objects.erase(edit self, id: Id) {
  proved require @is_valid() and @graph.at(id).label is not none
  claim @is_valid() and @graph == (old @graph).with_node(id, (old @graph).at(id).erased())
  claim keeps_secrets_in_place(old self, self) and keeps_ordinary(old self, self)

  proof bytes_are_apart_from_slots(
    @contents(id),
    @table[id],
    0,
    repeated_byte(0, @table[id].byte_count),
  )
  object = @table[id]
  :sensitive(position) = object.home else panic("only a secret carries a subject")
  @sensitive.write_zeros(id, object.bytes_offset(), object.byte_count)
  @secrets.mark_erased(position)
  @subjects.forget(id)
  @graph = proof_only(@graph.with_node(id, @graph.at(id).erased()))
}
