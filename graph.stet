// The heap as its caller thinks of it, with no addresses, links or marks. It's only for proofs.
// validity.stet says how the real tables and memory agree with it.
import ./labels { Label, Subject, covers }
import ./objects { Id }
import ./space { overwritten }

// An object that's in memory, dead or alive, or else `absent()`.
pub spec data Node {
  is_present: Bool,
  handle_count: Int,
  label: Label?,
  // It's given when the object becomes a secret, and means nothing until then.
  serial: Int,
  // In the order that they came, with any repeats.
  subjects: List<Subject>,
  is_erased: Bool,
  bytes: List<u8>,
  targets: List<Id?>,
}

pub spec fn absent() -> Node {
  Node {
    is_present: false,
    handle_count: 0,
    label: none,
    serial: 0,
    subjects: [],
    is_erased: false,
    bytes: [],
    targets: [],
  }
}

// An object with bytes that are zero, and empty slots.
pub spec fn blank(byte_count: Int, slot_count: Int, label: Label?, serial: Int) -> Node {
  Node {
    is_present: true,
    handle_count: 0,
    label,
    serial,
    subjects: [],
    is_erased: false,
    bytes: repeated_byte(0, byte_count),
    targets: empty_slots(slot_count),
  }
}

// What erasing makes of an object.
pub spec fn Node.erased(self) -> Node {
  Node { ..self, subjects: [], is_erased: true, bytes: repeated_byte(0, @bytes.size) }
}

spec fn empty_slots(count: Int) -> List<Id?> {
  decreases count
  claim result.size == max(count, 0) and every target in result { target is none }

  if count <= 0 { [] } else { empty_slots(count - 1) + [none] }
}

pub spec type Graph { nodes: List<Node> }

pub spec fn empty_graph() -> Graph {
  claim every id: Id { result.at(id) == absent() }

  Graph { nodes: [] }
}

pub spec fn Graph.at(self, id: Id) -> Node {
  opaque
  if id < @nodes.size { @nodes[id] } else { absent() }
}

pub spec fn Graph.with_node(self, id: Id, node: Node) -> Graph {
  opaque

  claim every other: Id {
    result.at(other) == if other == id { node } else { @at(other) }
  }

  size = max(@nodes.size, id + 1)
  Graph {
    nodes: range_list(0, size)
      .map(at => if at == id { node } else { @nodes.get(at) else absent() }),
  }
}

pub spec fn Graph.with_more_handles(self, id: Id, count: Int) -> Graph {
  @with_node(id, Node { ..@at(id), handle_count: @at(id).handle_count + count })
}

pub spec fn Graph.with_fewer_handles(self, count_for: fn(Id) -> Int) -> Graph {
  opaque

  claim every id: Id {
    result.at(id) == Node { ..@at(id), handle_count: @at(id).handle_count - count_for(id) }
  }

  Graph {
    nodes: range_list(0, 1 << 32).map(id => Node {
      ..@at(u32(id)),
      handle_count: @at(u32(id)).handle_count - count_for(u32(id)),
    }),
  }
}

pub spec fn Graph.with_bytes(self, id: Id, at: Int, part: [u8]) -> Graph {
  @with_node(id, Node { ..@at(id), bytes: overwritten(@at(id).bytes, at, part) })
}

pub spec fn Graph.with_more_subjects(self, id: Id, subjects: [Subject]) -> Graph {
  @with_node(id, Node { ..@at(id), subjects: @at(id).subjects + subjects })
}

pub spec fn Graph.with_target(self, id: Id, slot: Int, target: Id?) -> Graph {
  targets = @at(id).targets
  if not 0 <= slot < targets.size { return self }
  @with_node(id, Node { ..@at(id), targets: targets.with_item_at(slot, target) })
}

pub spec fn Graph.is_held(self, id: Id) -> Bool { @at(id).handle_count > 0 }

pub spec fn Graph.target(self, owner: Id, slot: Size) -> Id? {
  targets = @at(owner).targets
  if slot < targets.size { targets[slot] } else { none }
}

pub spec fn Graph.refers(self, owner: Id, target: Id) -> Bool {
  any slot: Size { @target(owner, slot) == target }
}

// A handle holds the object, or else some objects refer to it and a handle holds each of them.
pub spec fn Graph.is_plainly_alive(self, id: Id) -> Bool {
  @is_held(id)
    or ((any owner: Id { @refers(owner, id) })
      and every owner: Id { @is_held(owner) or not @refers(owner, id) })
}

pub spec fn Graph.has_no_dangling(self) -> Bool {
  every id: Id {
    every slot: Size {
      if @target(id, slot) is some(next) { @at(next).is_present }
    }
  }
}

// Where these slots lead from an object, if each of them holds a reference.
pub spec fn Graph.follow(self, id: Id, slots: [Int]) -> Id? {
  slot = slots.first() else return id
  if not 0 <= slot < 1 << 32 { return none }
  next = @target(id, slot) else return none
  @follow(next, slots[1..])
}

spec data Route { ids: List<Id> }

// It starts at a handle, and each object on it refers to the next.
spec fn Graph.leads_to(self, route: Route, id: Id) -> Bool {
  ids = route.ids
  ids.size > 0
    and @is_held(ids[0])
    and ids[ids.size - 1] == id
    and every i in 1..ids.size { @refers(ids[i - 1], ids[i]) }
}

pub spec fn Graph.is_reachable(self, id: Id) -> Bool {
  opaque
  any route: Route { @leads_to(route, id) }
}

pub spec fn Graph.is_dead_secret(self, id: Id) -> Bool {
  @at(id).label is not none and not @is_reachable(id)
}

pub spec fn Graph.has_secret_since(self, id: Id, last_serial: Int) -> Bool {
  @at(id).label is not none and @at(id).serial <= last_serial
}

// Neither a handle nor a slot leads out of the set.
pub spec fn Graph.is_closed(self, is_in: fn(Id) -> Bool) -> Bool {
  every id: Id {
    (is_in(id) or not @is_held(id)) and every slot: Size {
      if is_in(id) and @target(id, slot) is some(next) { is_in(next) }
    }
  }
}

pub proof fn held_is_reachable(graph: Graph, id: Id) {
  about graph.is_reachable(id)
  claim if graph.is_held(id) { graph.is_reachable(id) }

  if graph.is_held(id) { prove graph.leads_to(Route { ids: [id] }, id) }
}

pub proof fn target_is_reachable(graph: Graph, owner: Id, target: Id) {
  require graph.is_reachable(owner), graph.refers(owner, target)
  claim graph.is_reachable(target)

  prove every route: Route {
    if graph.leads_to(route, owner) { graph.is_reachable(target) }
  } by {
    prove graph.leads_to(Route { ids: route.ids + [target] }, target)
  }
}

pub proof fn reachable_is_closed(graph: Graph) {
  claim graph.is_closed(id => graph.is_reachable(id))

  prove every id: Id {
    every next: Id {
      if graph.is_reachable(id) and graph.refers(id, next) { graph.is_reachable(next) }
    }
  } by {
    target_is_reachable(graph, id, next)
  }
}

// This is how to show that something isn't reachable.
pub proof fn closed_has_reachable(graph: Graph, is_in: fn(Id) -> Bool) {
  require graph.is_closed(is_in)
  claim every id: Id {
    if graph.is_reachable(id) { is_in(id) }
  }

  prove every id: Id {
    every route: Route {
      if graph.leads_to(route, id) { is_in(id) }
    }
  } by {
    prove every i in 0..route.ids.size { is_in(route.ids[i]) }
  }
}

// A reference to `dropped` may have gone, but no other that a reachable object had.
pub spec fn drops_at_most(before: Graph, after: Graph, dropped: Id?) -> Bool {
  every id: Id {
    (after.is_held(id) or not before.is_held(id) or id == dropped) and every slot: Size {
      if before.is_reachable(id) and before.target(id, slot) is some(next) {
        after.target(id, slot) == next or next == dropped
      }
    }
  }
}

// Nothing dies unless a reference is dropped, or if what it referred to is still reachable. If
// that has no slots, nothing else dies with it.
pub proof fn survivors(before: Graph, after: Graph, dropped: Id?) {
  spec is_safe = dropped is not some(_) or (dropped is some(id) and after.is_reachable(id))

  require drops_at_most(before, after, dropped)

  claim if is_safe or (dropped is some(leaf) and before.at(leaf).targets.size == 0) {
    every id: Id {
      if before.is_reachable(id) and id != dropped { after.is_reachable(id) }
    }
  }

  if is_safe or (dropped is some(leaf) and before.at(leaf).targets.size == 0) {
    reachable_is_closed(before)
    closed_has_reachable(
      before,
      id => before.is_reachable(id) and (after.is_reachable(id) or id == dropped),
    )
  }
}

// The object is as it was, unless it was dead and has gone.
pub spec fn is_same_or_collected(before: Graph, after: Graph, id: Id) -> Bool {
  after.at(id) == before.at(id) or (after.at(id) == absent() and not before.is_reachable(id))
}

pub spec fn loses_only_dead(before: Graph, after: Graph) -> Bool {
  every id: Id { is_same_or_collected(before, after, id) }
}

pub proof fn dead_dont_matter(before: Graph, after: Graph) {
  require loses_only_dead(before, after)
  claim every id: Id { after.is_reachable(id) == before.is_reachable(id) }

  survivors(before, after, none)
  survivors(after, before, none)
}

// Whatever was reachable still is, with the same bytes and references, and a label that's no
// looser.
pub spec fn keeps_live(before: Graph, after: Graph) -> Bool {
  every id: Id {
    if before.is_reachable(id) {
      after.is_reachable(id)
        and after.at(id).bytes == before.at(id).bytes
        and after.at(id).targets == before.at(id).targets
        and covers(after.at(id).label, before.at(id).label)
    }
  }
}

// Nothing that's still reachable has a looser label than it had.
pub spec fn keeps_labels(before: Graph, after: Graph) -> Bool {
  every id: Id {
    if before.is_reachable(id) and after.is_reachable(id) {
      covers(after.at(id).label, before.at(id).label)
    }
  }
}

// What was reachable, if it's still in memory, has every subject that it had. It's erased only if
// it was already.
pub spec fn keeps_subjects(before: Graph, after: Graph) -> Bool {
  every id: Id {
    (was, node) = (before.at(id), after.at(id))
    if before.is_reachable(id) and node.is_present {
      node.is_erased == was.is_erased
        and every subject in was.subjects { node.subjects.has(subject) }
    }
  }
}

// No erased object has a subject, or a byte that isn't zero.
pub spec fn Graph.has_only_blank_erased(self) -> Bool {
  every id: Id {
    node = @at(id)
    if node.is_erased {
      node.subjects.size == 0 and every byte in node.bytes { byte == 0 }
    }
  }
}

// The list has each object that carries the subject once, dead or alive, and no other.
pub spec fn Graph.are_carriers(self, ids: List<Id>, subject: Subject) -> Bool {
  every id: Id {
    ids.count(listed => listed == id) == Int(@at(id).subjects.has(subject))
  }
}

pub spec fn Graph.has_carrier_count(self, subject: Subject, count: Int) -> Bool {
  any ids: List<Id> { @are_carriers(ids, subject) and ids.size == count }
}

// Every object that carried the subject, dead or alive, has been erased, and no other has changed.
pub spec fn erases(before: Graph, after: Graph, subject: Subject) -> Bool {
  every id: Id {
    node = before.at(id)
    after.at(id) == if node.subjects.has(subject) { node.erased() } else { node }
  }
}

pub spec fn Graph.nodes_at(self, ids: [Id]) -> [Node] { ids.map(id => @at(id)) }

pub spec fn joined_bytes(nodes: [Node]) -> [u8] { nodes.flat_map(node => node.bytes) }

pub spec fn joined_targets(nodes: [Node]) -> [Id?] { nodes.flat_map(node => node.targets) }

pub spec fn joined_subjects(nodes: [Node]) -> [Subject] { nodes.flat_map(node => node.subjects) }

pub proof fn joined_sizes(graph: Graph, ids: [Id]) {
  claim joined_bytes(graph.nodes_at(ids)).size == ids.sum(id => graph.at(id).bytes.size)
  claim joined_targets(graph.nodes_at(ids)).size == ids.sum(id => graph.at(id).targets.size)
}

// The label is as strict as each of theirs, and no stricter than that needs.
pub spec fn is_strictest(label: Label?, nodes: [Node]) -> Bool {
  (every node in nodes { covers(label, node.label) }) and every other: Label? {
    if every node in nodes { covers(other, node.label) } { covers(other, label) }
  }
}
