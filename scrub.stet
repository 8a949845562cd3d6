// The scrub, which is a collection of the secrets alone.
//
// Tracing forward would visit the whole heap, and counting each reference from an ordinary object
// as a root would let a dead form keep its secrets. So a scrub follows references backward from the
// secrets, until it comes to handles. It finds exactly the secrets that a full collection would.
part of objects

// A secret, or an object that leads to one. Its object's mark is its position plus one.
type Suspect { id: Id, is_live: Bool = false, first_dependent: u32? = none }

// A suspect that's live if the one that refers to it is.
type Dependent { suspect: u32, next: u32? }

type Search {
  suspects: List<Suspect> = [],
  dependents: List<Dependent> = [],
  // For each dependent, the suspect whose list it's on.
  referrers: ProofOnly<List<u32>> = proof_only([]),
  graph: ProofOnly<Graph>,
}
  claim @referrers.size == @dependents.size
  claim every suspect in @suspects { not suspect.is_live or @graph.is_reachable(suspect.id) }
  claim every at in 0..@dependents.size { @is_listed(at) }
  claim every at, suspect in @suspects { @is_dependent_of(suspect.first_dependent, at) }

// Each suspect's list has all its dependents, from the latest to the earliest, and each stands for
// a real reference.
spec fn Search.is_listed(self, at: Int) -> Bool {
  referrer = @referrers.get(at) else return false
  dependent = @dependents.get(at) else return false
  referrer < @suspects.size
    and dependent.suspect < @suspects.size
    and @graph.refers(@suspects[referrer].id, @suspects[dependent.suspect].id)
    and is_still_to_come(at, @suspects[referrer].first_dependent)
    and @is_dependent_of(dependent.next, referrer)
    and every earlier in 0..at {
      @referrers[earlier] != referrer or is_still_to_come(earlier, dependent.next)
    }
}

spec fn is_still_to_come(at: Int, cursor: u32?) -> Bool { cursor is some(next) and at <= next }

spec fn Search.is_dependent_of(self, dependent: u32?, referrer: Int) -> Bool {
  if dependent is some(at) { at < @referrers.size and @referrers[at] == referrer }
}

spec fn Search.has_dependent(self, referrer: Int, suspect: Int) -> Bool {
  opaque
  any at, dependent in @dependents {
    dependent.suspect == suspect and @referrers.get(at) == referrer
  }
}

// It has only added suspects that aren't yet known to be live, and dependents.
spec fn Search.extends(self, before: Search) -> Bool {
  @graph == before.graph
    and @suspects.size >= before.suspects.size
    and (every at, suspect in @suspects {
      if at < before.suspects.size {
        suspect.id == before.suspects[at].id and suspect.is_live == before.suspects[at].is_live
      } else {
        not suspect.is_live
      }
    })
    and every referrer: u32 {
      every suspect: u32 {
        if before.has_dependent(referrer, suspect) { @has_dependent(referrer, suspect) }
      }
    }
}

// The marked objects are the suspects, and each mark gives a suspect's position.
spec fn Objects.marks_match(self, search: Search) -> Bool {
  search.graph == @graph
    and (every at, suspect in search.suspects {
      @is_in_use(suspect.id) and @table[suspect.id].mark == at + 1
    })
    and every id: Id {
      if @is_marked(id) {
        @position_of(id) < search.suspects.size and search.suspects[@position_of(id)].id == id
      }
    }
}

spec fn Objects.position_of(self, id: Id) -> u32 {
  if @is_marked(id) { @table[id].mark - 1 } else { 0 }
}

spec fn Objects.keeps_marks(self, before: Objects) -> Bool {
  differ_only_in_marks(before, self) and every id: Id {
    if before.is_marked(id) {
      @is_marked(id) and @position_of(id) == before.position_of(id)
    }
  }
}

spec fn Objects.depends_on(self, search: Search, suspect: u32, owner: Id) -> Bool {
  @is_marked(owner) and search.has_dependent(@position_of(owner), suspect)
}

// The suspect can only be live through the referrers that the search has recorded.
spec fn Objects.is_traced(self, search: Search, suspect: u32) -> Bool {
  suspect < search.suspects.size
    and not @graph.is_held(search.suspects[suspect].id)
    and every owner: Id {
      if @graph.refers(owner, search.suspects[suspect].id) { @depends_on(search, suspect, owner) }
    }
}

spec fn Objects.is_condemned(self, search: Search, id: Id) -> Bool {
  @is_marked(id) and search.suspects.get(@position_of(id)) is some(suspect) and not suspect.is_live
}

pub fn Objects.scrub(edit self) {
  proved require @is_valid()
  claim @is_valid()
  claim is_vacated(old @sensitive, @sensitive)
  claim identical(@ordinary, old @ordinary) and keeps_ordinary(old self, self)

  claim flips_secrets(old self, self)

  // It removes every dead secret, and neither loses nor changes anything that's reachable.
  claim every id: Id {
    if (old @graph).is_dead_secret(id) { @graph.at(id) == absent() }
  }

  claim loses_only_dead(old @graph, @graph)

  search = @search_from_secrets()
  spec traced = self

  proof graph.closed_has_reachable(@graph, id => not traced.is_condemned(search, id))

  // Everything that refers to a dead suspect is one too, so no link is left dangling.
  for at, suspect in reverse search.suspects {
    invariant @is_readable() and @is_in_place_throughout() and keeps_ordinary(traced, self)
    invariant every id: Id {
      is_done = traced.position_of(id) >= at
      @is_marked(id) == (traced.is_marked(id) and not is_done)
        and @graph.at(id)
          == if is_done and traced.is_condemned(search, id) {
            absent()
          } else {
            traced.graph.at(id)
          }
    }

    @table[suspect.id].mark = unmarked
    if not suspect.is_live { @remove(suspect.id) }
  }

  @stats.scrubs += 1
  @stats.objects_traced += search.suspects.size
  @move_secrets()
}

// Marks the secrets and the objects that lead to them, and finds out which of those are live.
fn Objects.search_from_secrets(edit self) -> Search {
  proved require @is_valid()
  claim differ_only_in_marks(old self, self) and @marks_match(result)
  claim @is_readable() and @is_settled() and @graph.has_no_dangling()
  claim every id: Id {
    if @graph.at(id).label is not none { @is_marked(id) }
  }

  claim @graph.is_closed(id => not @is_condemned(result, id))

  proof unfold @is_valid()
  var search = Search { graph: @graph }
  for at, secret in @secrets.entries {
    invariant differ_only_in_marks(old self, self) and @marks_match(search)
    invariant every done in 0..at { @is_marked(@secrets.entries[done].id) }
    invariant every suspect in search.suspects { not suspect.is_live }

    _ = search.include(secret.id, edit @table[secret.id].mark)
  }

  var next = 0
  while next < search.suspects.size {
    invariant differ_only_in_marks(old self, self) and @marks_match(search)
    invariant every id: Id {
      if @graph.at(id).label is not none { @is_marked(id) }
    }

    invariant every at: u32 {
      if at < next {
        at < search.suspects.size and (search.suspects[at].is_live or @is_traced(search, at))
      }
    }

    proof marks_dont_matter(old self, self)
    search.suspects[next].is_live = @trace_back(edit search, u32(next))
    next += 1
  }

  search.spread_life()
  proof marks_dont_matter(old self, self)
  search
}

// Returns true if a handle holds a suspect or one of its referrers. Otherwise all its referrers
// become suspects, and it depends on them.
fn Objects.trace_back(edit self, edit search: Search, suspect: u32) -> Bool {
  spec id = (old search).suspects[suspect].id

  proved require @is_readable() and @marks_match(search) and suspect < search.suspects.size
  claim @keeps_marks(old self) and search.extends(old search) and @marks_match(search)
  claim if result { @graph.is_reachable(id) } else { @is_traced(search, suspect) }

  object = @table[search.suspects[suspect].id]
  if object.handle_count > 0 { return true }

  // Every slot that refers to the object has its link on this list.
  proof @links.start_walk(id)
  var link_id = object.first_referrer
  while link_id != no_link {
    invariant @keeps_marks(old self) and search.extends(old search) and @marks_match(search)
    invariant every owner: Id {
      every slot: Size {
        if @graph.target(owner, slot) == id {
          @depends_on(search, suspect, owner)
            or @links.is_still_to_come(@links.in_slot(owner, slot), link_id)
        }
      }
    }

    proof @links.walk_on(link_id, id)
    link = @links.get(link_id)
    prove @graph.refers(link.owner, id)
    proof if @graph.is_held(link.owner) { graph.target_is_reachable(@graph, link.owner, id) }
    if @table[link.owner].handle_count > 0 { return true }
    referrer = search.include(link.owner, edit @table[link.owner].mark)
    search.add_dependent(referrer, suspect)
    link_id = link.next
  }

  false
}

// Makes an object a suspect unless it already is one, and returns its position.
fn Search.include(edit self, id: Id, edit mark: u32) -> u32 {
  claim @extends(old self) and result + 1 == mark
  claim if old mark == unmarked {
    @suspects.size == (old @suspects).size + 1
      and mark == @suspects.size
      and @suspects[result].id == id
  } else {
    @suspects.size == (old @suspects).size and mark == old mark
  }

  if mark == unmarked {
    @suspects.push(Suspect { id })
    mark = u32(@suspects.size)
  }

  mark - 1
}

fn Search.add_dependent(edit self, referrer: u32, suspect: u32) {
  proved require referrer < @suspects.size and suspect < @suspects.size
  proved require @graph.refers(@suspects[referrer].id, @suspects[suspect].id)
  claim @extends(old self) and @suspects.size == (old @suspects).size
  claim @has_dependent(referrer, suspect)

  @referrers = proof_only(@referrers + [referrer])
  @dependents.push(Dependent { suspect, next: @suspects[referrer].first_dependent })
  @suspects[referrer].first_dependent = u32(@dependents.size - 1)
}

// This follows the references that the search recorded, and not the objects' slots, so that a large
// table with a few secrets in it isn't scanned.
fn Search.spread_life(edit self) {
  claim @has_only_revived(old self)
  claim every referrer: u32 {
    every suspect: u32 {
      if (old self).has_dependent(referrer, suspect) and @is_live(referrer) { @is_live(suspect) }
    }
  }

  var pending = List<u32>()
  for position, suspect in @suspects {
    invariant every at: u32 { pending.has(at) == (at < position and @is_live(at)) }

    if suspect.is_live { pending.push(u32(position)) }
  }

  while pending.pop() is some(live) {
    invariant @has_only_revived(old self) and @has_only_live(pending)
    invariant every at in 0..@dependents.size { @is_spread(at, pending) }

    var next = @suspects[live].first_dependent
    while next is some(position) {
      invariant @has_only_revived(old self) and @has_only_live(pending) and @is_live(live)
      invariant @is_dependent_of(next, live)
      invariant every at in 0..@dependents.size {
        @is_spread(at, pending) or (@referrers[at] == live and is_still_to_come(at, next))
      }

      dependent = @dependents[position]
      proof graph.target_is_reachable(@graph, @suspects[live].id, @suspects[dependent.suspect].id)
      was_live = replace(edit @suspects[dependent.suspect].is_live, true)
      if not was_live { pending.push(dependent.suspect) }
      next = dependent.next
    }
  }
}

spec fn Search.is_live(self, suspect: Int) -> Bool {
  0 <= suspect < @suspects.size and @suspects[suspect].is_live
}

spec fn Search.has_only_revived(self, before: Search) -> Bool {
  identical(self, Search { ..before, suspects: @suspects })
    and @suspects.size == before.suspects.size
    and every at, suspect in @suspects {
      was = before.suspects[at]
      suspect.id == was.id
        and suspect.first_dependent == was.first_dependent
        and (suspect.is_live or not was.is_live)
    }
}

spec fn Search.has_only_live(self, pending: [u32]) -> Bool {
  (every suspect in pending { @is_live(suspect) })
    and every suspect in @suspects { not suspect.is_live or @graph.is_reachable(suspect.id) }
}

// If this dependent's referrer is live, it is too, or else the referrer's turn is still to come.
spec fn Search.is_spread(self, at: Int, pending: [u32]) -> Bool {
  if @referrers.get(at) is some(referrer) and @dependents.get(at) is some(dependent) {
    @is_live(dependent.suspect) or not @is_live(referrer) or pending.has(referrer)
  }
}
