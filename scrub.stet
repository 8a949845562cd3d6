// The scrub, which is a collection of the secrets alone.
//
// Tracing forward would visit the whole heap, and counting each reference from an ordinary object
// as a root would let a dead form keep its secrets. So a scrub follows references backward from the
// secrets, until it comes to handles. It finds exactly the secrets that a full collection would.
part of objects

// A secret, or an object that leads to one. Its object's mark is its position plus one.
type Suspect { id: Id, is_live: Bool = false, first_dependent: u32? = none }

// A suspect that's live if the one that refers to it is.
type Dependent { suspect: u32, next: u32? }

type Search { suspects: List<Suspect> = [], dependents: List<Dependent> = [] }

pub fn Objects.scrub(edit self) {
  claim is_vacated(old @sensitive, @sensitive)
  claim identical(@ordinary, old @ordinary)

  var search = Search {}
  for secret in @secrets.entries { _ = search.include(secret.id, edit @table[secret.id].mark) }

  var next = 0
  while next < search.suspects.size {
    search.suspects[next].is_live = @trace_back(edit search, u32(next))
    next += 1
  }

  search.spread_life()

  // Everything that refers to a dead suspect is one too, so no link is left dangling.
  for suspect in reverse search.suspects {
    @table[suspect.id].mark = unmarked
    if not suspect.is_live { @remove(suspect.id) }
  }

  @stats.scrubs += 1
  @stats.objects_traced += search.suspects.size
  @move_secrets()
}

// Returns true if a handle holds a suspect or one of its referrers. Otherwise all its referrers
// become suspects, and it depends on them.
fn Objects.trace_back(edit self, edit search: Search, suspect: u32) -> Bool {
  object = @table[search.suspects[suspect].id]
  if object.handle_count > 0 { return true }

  var link_id = object.first_referrer
  while link_id != no_link {
    link = @links.get(link_id)
    if @table[link.owner].handle_count > 0 { return true }
    referrer = search.include(link.owner, edit @table[link.owner].mark)
    search.add_dependent(referrer, suspect)
    link_id = link.next
  }

  false
}

// Makes an object a suspect unless it already is one, and returns its position.
fn Search.include(edit self, id: Id, edit mark: u32) -> u32 {
  if mark == unmarked {
    @suspects.push(Suspect { id })
    mark = u32(@suspects.size)
  }

  mark - 1
}

fn Search.add_dependent(edit self, referrer: u32, suspect: u32) {
  @dependents.push(Dependent { suspect, next: @suspects[referrer].first_dependent })
  @suspects[referrer].first_dependent = u32(@dependents.size - 1)
}

// This follows the references that the search recorded, and not the objects' slots, so that a large
// table with a few secrets in it isn't scanned.
fn Search.spread_life(edit self) {
  var pending = List<u32>()
  for position, suspect in @suspects {
    if suspect.is_live { pending.push(u32(position)) }
  }

  while pending.pop() is some(live) {
    var next = @suspects[live].first_dependent
    while next is some(position) {
      dependent = @dependents[position]
      was_live = replace(edit @suspects[dependent.suspect].is_live, true)
      if not was_live { pending.push(dependent.suspect) }
      next = dependent.next
    }
  }
}
