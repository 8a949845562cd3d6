// Copying bytes, with their label and subjects.
part of scrubheap

// Makes an object with the same bytes, references, label and subjects. What it refers to isn't
// copied.
pub fn Collector.duplicate(edit self, source: Handle) -> Handle fails Problem {
  spec original = (old self).node(source)

  claim if fails and (old self).has_intact(source) {
    @objects.lacks_room(original.bytes.size, original.targets.size, original.label is not none)
  }

  claim if succeeds {
    @makes_only(old self, result) and @confines(old self, result)
  }

  claim if succeeds {
    (old self).has_intact(source)
      and @node(result) == Node { ..original, handle_count: 1, serial: @node(result).serial }
  }

  @concat([source])
}

// Makes an object with the bytes of all the parts, their references, their subjects, and the
// strictest of their labels.
pub fn Collector.concat(edit self, parts: [Handle]) -> Handle fails Problem {
  spec originals = parts.map(part => (old self).node(part))

  claim if fails and parts.all(part => (old self).has_intact(part)) {
    @objects.lacks_room(
      joined_bytes(originals).size,
      joined_targets(originals).size,
      originals.any(original => original.label is not none),
    )
  }

  claim if succeeds {
    @makes_only(old self, result) and @confines(old self, result)
  }

  claim if succeeds {
    every part in parts { (old self).has_intact(part) }
  }

  claim if succeeds { is_strictest(@node(result).label, originals) }
  claim if succeeds { @node(result).bytes == joined_bytes(originals) }
  claim if succeeds { @node(result).targets == joined_targets(originals) }
  claim if succeeds { @node(result).subjects == joined_subjects(originals) }

  // No part's bytes may linger for longer because they've been copied.
  claim every original in originals {
    if succeeds and original.label is some(asked) {
      @node(result).label is some(own) and own.delay <= asked.delay
    }
  }

  sources = parts.map(handle => @find_intact(handle))
  size = sources.sum(source => Int(@objects.byte_count(source)))
  slots = sources.sum(source => Int(@objects.slot_count(source)))
  prove @graph().nodes_at(sources) == originals
  proof graph.joined_sizes(@graph(), sources)
  prove size == joined_bytes(originals).size and slots == joined_targets(originals).size
  (whole, handle) = @add(size, slots, joining.strictest_label(@objects, sources))
  spec start = @graph()
  prove start.nodes_at(sources) == originals
  joining.fill(edit @objects, whole, sources)
  proof graph.survivors(start, @graph(), none)
  handle
}

// Makes an object with `size` of the source's bytes, from `at` on, and with its label and subjects.
pub fn Collector.slice(edit self, source: Handle, at: Int, size: Int) -> Handle fails Problem {
  spec original = (old self).node(source)

  claim if fails and (old self).has_range(source, at, size) {
    @objects.lacks_room(size, 0, original.label is not none)
  }

  claim if succeeds {
    @makes_only(old self, result) and @confines(old self, result)
  }

  claim if succeeds {
    (old self).has_range(source, at, size)
      and @node(result).label == original.label
      and @node(result).subjects == original.subjects
      and @node(result).bytes == original.bytes[at..at + size]
      and @node(result).targets.size == 0
  }

  source_id = @find_range(source, at, size)
  (piece, handle) = @add(size, 0, @objects.label(source_id))
  spec start = @graph()
  @objects.copy_bytes(source_id, at, piece, 0, size)
  proof graph.survivors(start, @graph(), none)
  handle
}

// Copies bytes into an object that already exists, which takes the stricter of the two labels, and
// gains the source's subjects.
pub fn Collector.copy_bytes(
  edit self,
  source: Handle,
  from: Int,
  target: Handle,
  to: Int,
  size: Int,
) fails Problem {
  spec original = (old self).node(source)
  spec before = (old self).node(target)

  claim if fails
      and (old self).has_range(source, from, size)
      and (old self).has_range(target, to, size) {
    original.label is not none and @lacks_room_to_label(before)
  }

  claim if succeeds {
    (old self).has_range(source, from, size)
      and (old self).has_range(target, to, size)
      and @node(target) == Node {
        ..before,
        label: stricter(before.label, original.label),
        serial: @node(target).serial,
        subjects: before.subjects + original.subjects,
        bytes: overwritten(before.bytes, to, original.bytes[from..from + size]),
      }
  }

  claim @changes_only(old self, target) and @wipes_if_labeled(old self, target)
  claim @confines(old self, target)

  // An erased target is refused as that even if the source's range is wrong too.
  source_id = @find_intact(source)
  @check_not_erased(target)
  @check_range(source_id, from, size)
  target_id = @find_range(target, to, size)
  if @objects.label(source_id) is some(label) { @tighten(target_id, label) }
  spec start = @graph()
  spec labeled = @objects
  @objects.copy_bytes(source_id, from, target_id, to, size)

  // Copying into a secret leaves the ordinary space alone, so a block that was wiped there stays
  // so.
  proof if before.label is none and original.label is not none {
    objects.stays_wiped(old @objects, labeled, @objects, target_id)
  }

  proof graph.survivors(start, @graph(), none)
}
