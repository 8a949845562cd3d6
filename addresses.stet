// What a dump of simulated memory shows, in the words that claims use for it.
part of objects

// The address of the object's block, which has its slots and then its bytes.
spec fn Objects.start_of(self, id: Id) -> Int {
  offset = @table.get(id)?.offset else 0
  if @graph.at(id).label is none {
    @ordinary.address(offset)
  } else {
    2 * @ordinary.capacity() + @sensitive.address(offset)
  }
}

spec fn Objects.occupies(self, id: Id, address: Int) -> Bool {
  node = @graph.at(id)
  node.is_present
    and @start_of(id) <= address < @start_of(id) + block_size(node.bytes.size, node.targets.size)
}

pub spec fn Objects.shows(self, address: Int, bytes: [u8]) -> Bool {
  every at: Int {
    if address <= at < address + bytes.size { @byte_at(at) == bytes[at - address] }
  }
}

// The object has this size and these subjects, and a dump of memory shows its bytes at the address.
pub spec fn Objects.is_described_by(
  self,
  id: Id,
  address: Int,
  size: Int,
  subjects: [Subject],
) -> Bool {
  node = @graph.at(id)
  size == node.bytes.size
    and @shows(address, node.bytes)
    and is_in_order_of(subjects, node.subjects)
}

// Every address that the object had before now holds zero.
pub spec fn Objects.has_wiped(self, before: Objects, id: Id) -> Bool {
  every address: Int {
    if before.occupies(id, address) { @byte_at(address) == 0 }
  }
}

pub proof fn stays_wiped(before: Objects, wiped: Objects, after: Objects, id: Id) {
  require before.is_valid(), before.graph.at(id).label is none, wiped.has_wiped(before, id)
  require keeps_capacities(before, after), identical(after.ordinary, wiped.ordinary)
  claim after.has_wiped(before, id)
}

// Every address that had one of the object's bytes now holds zero. Its slots may be as they were.
pub spec fn Objects.has_wiped_bytes(self, before: Objects, id: Id) -> Bool {
  node = before.graph.at(id)
  @shows(before.start_of(id) + node.targets.size * slot_size, repeated_byte(0, node.bytes.size))
}

// In the sensitive space, all that isn't zero belongs to a secret that's still in the table. So one
// that has left the table has been zeroed.
pub spec fn Objects.is_clean(self) -> Bool {
  opaque
  every address: Int {
    if address >= 2 * @ordinary.capacity() and @byte_at(address) is some(byte) and byte != 0 {
      any id: Id { @graph.at(id).label is not none and @occupies(id, address) }
    }
  }
}

proof fn valid_is_clean(all: Objects) {
  about all.is_clean()
  claim if all.is_valid() { all.is_clean() }

  if all.is_valid() {
    prove every address: Int {
      if address >= 2 * all.ordinary.capacity()
          and all.byte_at(address) is some(byte)
          and byte != 0 {
        any id: Id {
          all.graph.at(id).label is not none and all.occupies(id, address)
        }
      }
    } by {
      offset = address - 2 * all.ordinary.capacity() - all.sensitive.address(0)
      all.sensitive.has_an_owner(offset)
    }
  }
}

pub spec fn Objects.capacity(self, is_sensitive: Bool) -> Int {
  if is_sensitive { @sensitive.active.size } else { @ordinary.active.size }
}

// Every byte of the space that's been handed out is in the block of a reachable object.
pub spec fn Objects.is_packed(self, is_sensitive: Bool) -> Bool {
  space = if is_sensitive { @sensitive } else { @ordinary }
  space.has_no_strays() and every id: Id {
    if space.block(id) is not none {
      @graph.is_reachable(id) and (@graph.at(id).label is not none) == is_sensitive
    }
  }
}

// The reachable objects leave too little of the space for one more like this.
pub spec fn Objects.lacks_room(self, byte_count: Int, slot_count: Int, is_sensitive: Bool) -> Bool {
  used = if is_sensitive { @sensitive.used } else { @ordinary.used }
  @is_packed(is_sensitive) and used + block_size(byte_count, slot_count) > @capacity(is_sensitive)
}

// Nothing has been put in the ordinary space. Each of its bytes is as it was, or zero.
pub spec fn spills_nothing(before: Objects, after: Objects) -> Bool {
  after.ordinary.is_flipped == before.ordinary.is_flipped
    and after.ordinary.inactive == before.ordinary.inactive
    and every at, byte in after.ordinary.active {
      byte == 0 or before.ordinary.active.get(at) == byte
    }
}

// Each secret is where it was, or else all of its old block is zero.
pub spec fn leaves_no_secret_behind(before: Objects, after: Objects) -> Bool {
  opaque
  every id: Id {
    if before.graph.at(id).label is not none {
      (after.graph.at(id).label is not none and after.start_of(id) == before.start_of(id))
        or after.has_wiped(before, id)
    }
  }
}

spec fn keeps_capacities(before: Objects, after: Objects) -> Bool {
  after.ordinary.capacity() == before.ordinary.capacity()
    and after.sensitive.capacity() == before.sensitive.capacity()
}

pub spec fn keeps_secrets_in_place(before: Objects, after: Objects) -> Bool {
  keeps_capacities(before, after)
    and after.sensitive.is_flipped == before.sensitive.is_flipped
    and every id: Id {
      if before.graph.at(id).label is not none {
        after.graph.at(id).label is not none and after.start_of(id) == before.start_of(id)
      }
    }
}

// Each ordinary object is where it was, unless it has been removed or labeled.
pub spec fn moves_no_ordinary(before: Objects, after: Objects) -> Bool {
  every id: Id {
    (was, node) = (before.graph.at(id), after.graph.at(id))
    if was.is_present and was.label is none and node.is_present and node.label is none {
      after.start_of(id) == before.start_of(id)
    }
  }
}

pub spec fn flips_secrets(before: Objects, after: Objects) -> Bool {
  keeps_capacities(before, after) and after.sensitive.is_flipped != before.sensitive.is_flipped
}

// A second flip in one call would put the survivors back on the addresses that the first vacated.
spec fn flips_at_most_once(before: Objects, after: Objects) -> Bool {
  keeps_secrets_in_place(before, after) or flips_secrets(before, after)
}

proof fn one_flip_wipes(before: Objects, after: Objects) {
  about leaves_no_secret_behind(before, after)
  claim if before.is_valid() and after.is_valid() and flips_at_most_once(before, after) {
    leaves_no_secret_behind(before, after)
  }
}
