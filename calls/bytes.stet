// Reading and writing an object's bytes.
part of scrubheap

pub fn Collector.size(self, handle: Handle) -> Size fails Problem {
  claim if @has(handle) { succeeds and result == @node(handle).bytes.size } else { fails }

  @objects.byte_count(@find(handle))
}

// Lends an ordinary object's bytes. It refuses a secret, so that none is copied out by accident.
pub fn Collector.bytes(self, handle: Handle) -> [u8] fails Problem {
  claim if @has(handle) and @node(handle).label is none {
    succeeds and result == @node(handle).bytes
  } else {
    fails
  }

  id = @find_intact(handle)
  if @objects.label(id) is not none { fail :sensitive }
  @objects.bytes(id)
}

// Lends the bytes of any object that hasn't been erased. A copy that's made from them has no label,
// and is yours to wipe.
pub fn Collector.expose(self, handle: Handle) -> [u8] fails Problem {
  claim if @has_intact(handle) { succeeds and result == @node(handle).bytes } else { fails }

  @objects.bytes(@find_intact(handle))
}

pub fn Collector.write(edit self, handle: Handle, at: Int, bytes: [u8]) fails Problem {
  claim succeeds == (old self).has_range(handle, at, bytes.size)
  claim @confines(old self, handle)
  claim if succeeds and (old @roots).get(handle) is some(id) {
    @graph() == (old self).graph().with_bytes(id, at, bytes)
  }

  @objects.write(@find_range(handle, at, bytes.size), at, bytes)
  proof graph.survivors((old self).graph(), @graph(), none)
}

// Finds an object that hasn't been erased.
fn Collector.find_intact(self, handle: Handle) -> Id fails Problem {
  id = @find(handle)
  @check_not_erased(handle)
  id
}

// Finds an object that has `size` bytes from `at` on.
fn Collector.find_range(self, handle: Handle, at: Int, size: Int) -> Id fails Problem {
  id = @find_intact(handle)
  @check_range(id, at, size)
  id
}

// Every call that uses an object's bytes comes through here. A handle that doesn't work passes,
// and is left for `find` to refuse.
fn Collector.check_not_erased(self, handle: Handle) fails Problem {
  if @roots.get(handle) is some(id) and @objects.is_erased(id) { fail :erased }
}

fn Collector.check_range(self, id: Id, at: Int, size: Int) fails Problem {
  if at < 0 or size < 0 or at > @objects.byte_count(id) - size { fail :out_of_range }
}
