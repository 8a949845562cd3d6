// How `concat` makes one object from several.
import ./graph { Graph, Node, is_strictest, joined_bytes, joined_subjects, joined_targets }
import ./labels { Label, covers, stricter }
import ./objects { Id, Objects, keeps_secrets_in_place, spills_nothing }

pub fn strictest_label(all: Objects, sources: [Id]) -> Label? {
  proved require all.is_valid()
  claim every source in sources { covers(result, all.graph.at(source).label) }
  claim (result is none) == sources.all(source => all.graph.at(source).label is none)
  claim is_strictest(result, all.graph.nodes_at(sources))

  var strictest: Label? = none
  for source in sources { strictest = stricter(strictest, all.label(source)) }
  strictest
}

// Copies the sources' bytes, references and subjects, in order, into an object that has just room
// for them.
pub fn fill(edit all: Objects, whole: Id, sources: [Id]) {
  spec start = old all.graph
  spec nodes = start.nodes_at(sources)

  proved require all.is_valid() and start.at(whole).is_present
  proved require every source in sources { source != whole and start.at(source).is_present }
  proved require start.at(whole).bytes.size == joined_bytes(nodes).size
  proved require start.at(whole).targets.size == joined_targets(nodes).size
  claim all.is_valid() and is_filling(start, all.graph, whole)
  claim keeps_secrets_in_place(old all, all)
  claim if start.at(whole).label is not none { spills_nothing(old all, all) }
  claim all.graph.at(whole).bytes == joined_bytes(nodes)
  claim all.graph.at(whole).targets == joined_targets(nodes)
  claim all.graph.at(whole).subjects == start.at(whole).subjects + joined_subjects(nodes)

  var at = 0, next_slot = 0
  for done, source in sources {
    invariant all.is_valid()
      and is_filling(start, all.graph, whole)
      and keeps_secrets_in_place(old all, all)
    invariant if start.at(whole).label is not none { spills_nothing(old all, all) }
    invariant all.graph.at(whole).bytes[..at] == joined_bytes(nodes[..done])
    invariant all.graph.at(whole).targets[..next_slot] == joined_targets(nodes[..done])

    all.copy_bytes(source, 0, whole, at, all.byte_count(source))
    at += all.byte_count(source)
    for slot in 0..all.slot_count(source) {
      invariant all.graph.at(whole).targets[..next_slot]
        == joined_targets(nodes[..done]) + start.at(source).targets[..slot]

      all.set_target(whole, next_slot, all.target(source, slot))
      next_slot += 1
    }
  }
}

// Only the bytes, the slots and the subjects of the one object have changed.
spec fn is_filling(before: Graph, after: Graph, whole: Id) -> Bool {
  (was, node) = (before.at(whole), after.at(whole))
  node == Node { ..was, bytes: node.bytes, targets: node.targets, subjects: node.subjects }
    and node.bytes.size == was.bytes.size
    and node.targets.size == was.targets.size
    and every id: Id { id == whole or after.at(id) == before.at(id) }
}
