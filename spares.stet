// Why releasing a spare handle kills nothing. roots.stet says what one is.
part of scrubheap

// Each object with a spare handle is reachable in `alive`. All of that is still there in the
// heap, and is held by handles that aren't spare.
spec fn needs_no_spares(alive: Graph, heap: Graph, all: Roots) -> Bool {
  drops_at_most(alive, heap, none) and every id: Id {
    (alive.is_reachable(id) or all.spare_count_for(id) == 0)
      and (heap.is_reachable(id) or not alive.is_reachable(id))
      and (all.count_for(id) > all.spare_count_for(id) or not alive.is_held(id))
  }
}

spec fn without_spares(heap: Graph, all: Roots) -> Graph {
  heap.with_fewer_handles(id => all.spare_count_for(id))
}

proof fn spares_add_nothing(alive: Graph, heap: Graph, all: Roots) {
  spec rest = without_spares(heap, all)

  require needs_no_spares(alive, heap, all)
  require every id: Id { heap.at(id).handle_count == all.count_for(id) }

  claim every id: Id { rest.is_reachable(id) == heap.is_reachable(id) }

  graph.survivors(alive, rest, none)
  graph.survivors(rest, heap, none)
  graph.reachable_is_closed(rest)
  graph.closed_has_reachable(heap, id => rest.is_reachable(id))
}
