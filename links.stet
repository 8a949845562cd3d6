// The references between objects. A slot that's in use holds the id of a link, and the links to one
// object form a doubly linked list, so that references can be followed in both directions.
import ./objects { Id }

// Each link has a slot of four bytes in a space, so there are too few to overflow this.
pub type LinkId = u32

// What an empty slot holds, and what ends a list. It's zero, so a new object's slots are empty.
pub const no_link: LinkId = 0

pub data Link { owner: Id, target: Id, previous: LinkId, next: LinkId }

// A link that's added later has a higher rank, so the ranks fall along each list.
spec data Usage { is_used: Bool, slot: Size, rank: Int }

// What proofs know of each link, and of the slots and the objects that hold the links' ids.
spec data Ledger {
  usages: List<Usage>,
  slots: SpecMap<(Id, Size), LinkId>,
  firsts: SpecMap<Id, LinkId>,
  next_rank: Int,
}

pub type Links { entries: List<Link>, vacancies: List<LinkId>, ledger: ProofOnly<Ledger> }
  claim @is_consistent()

spec fn Links.is_consistent(self) -> Bool {
  opaque
  @ledger.usages.size == @entries.size > 0
    and @has_sound_vacancies()
    and @matches_slots()
    and @has_sound_lists()
}

spec fn Links.has_sound_vacancies(self) -> Bool {
  (every id in @vacancies { no_link < id < @entries.size and not @is_used(id) })
    and every j in 0..@vacancies.size {
      every i in 0..j { @vacancies[i] != @vacancies[j] }
    }
}

// The links that are in use are exactly those that the slots hold.
spec fn Links.matches_slots(self) -> Bool {
  (every id: LinkId {
    if @is_used(id) { @in_slot(@entries[id].owner, @slot_of(id)) == id }
  })
    and every owner: Id {
      every slot: Size {
        id = @in_slot(owner, slot)
        id == no_link or (@is_used(id) and @entries[id].owner == owner and @slot_of(id) == slot)
      }
    }
}

// Each object's list has all the links to it, and no others.
spec fn Links.has_sound_lists(self) -> Bool {
  (every target: Id {
    id = @first_to(target)
    id == no_link or (@leads_to(id, target) and @entries[id].previous == no_link)
  })
    and (every id: LinkId {
      if @is_used(id) { @is_threaded(id) }
    })
    and every id: LinkId {
      every other: LinkId {
        if @is_used(id) and @leads_to(other, @entries[id].target) and other != id {
          @rank(other) > @rank(id) or @is_still_to_come(other, @entries[id].next)
        }
      }
    }
}

spec fn Links.is_threaded(self, id: LinkId) -> Bool {
  require @is_used(id)

  link = @entries[id]
  @rank(id) < @ledger.next_rank
    and @is_still_to_come(id, @first_to(link.target))
    and (if link.previous == no_link {
      @first_to(link.target) == id
    } else {
      @leads_to(link.previous, link.target) and @entries[link.previous].next == id
    })
    and (link.next == no_link
      or (@leads_to(link.next, link.target)
        and @entries[link.next].previous == id
        and @rank(link.next) < @rank(id)))
}

spec fn Links.is_used(self, id: LinkId) -> Bool {
  no_link < id < @entries.size and id < @ledger.usages.size and @ledger.usages[id].is_used
}

spec fn Links.slot_of(self, id: LinkId) -> Size {
  if @is_used(id) { @ledger.usages[id].slot } else { 0 }
}

spec fn Links.rank(self, id: LinkId) -> Int {
  if @is_used(id) { @ledger.usages[id].rank } else { 0 }
}

pub spec fn Links.leads_to(self, id: LinkId, target: Id) -> Bool {
  @is_used(id) and @entries[id].target == target
}

// Whether a walk along the link's list, which has got as far as `cursor`, has yet to pass it.
pub spec fn Links.is_still_to_come(self, id: LinkId, cursor: LinkId) -> Bool {
  cursor != no_link and @rank(id) <= @rank(cursor)
}

// What the slot should hold.
pub spec fn Links.in_slot(self, owner: Id, slot: Size) -> LinkId {
  @ledger.slots.get((owner, slot)) else no_link
}

// Where the object's list should start.
pub spec fn Links.first_to(self, target: Id) -> LinkId { @ledger.firsts.get(target) else no_link }

pub spec fn Links.target_of(self, owner: Id, slot: Size) -> Id? {
  id = @in_slot(owner, slot)
  if @is_used(id) { @entries[id].target } else { none }
}

// No other slot has changed.
pub spec fn differ_only_at(before: Links, after: Links, owner: Id, slot: Size) -> Bool {
  every other: Id {
    every at: Size {
      if other != owner or at != slot {
        after.in_slot(other, at) == before.in_slot(other, at)
          and after.target_of(other, at) == before.target_of(other, at)
      }
    }
  }
}

// A walk along an object's list starts with every link to it still to come.
pub proof fn Links.start_walk(self, target: Id) {
  spec first = @first_to(target)

  claim first == no_link or @leads_to(first, target)
  claim every owner: Id {
    every slot: Size {
      if @target_of(owner, slot) == target { @is_still_to_come(@in_slot(owner, slot), first) }
    }
  }
}

// Each step passes one link, which is in a slot of its owner.
pub proof fn Links.walk_on(self, cursor: LinkId, target: Id) {
  spec link = @get(cursor)

  require @leads_to(cursor, target)

  claim any slot: Size { @target_of(link.owner, slot) == target }
  claim link.next == no_link or @leads_to(link.next, target)
  claim every owner: Id {
    every slot: Size {
      id = @in_slot(owner, slot)
      if @target_of(owner, slot) == target and @is_still_to_come(id, cursor) {
        owner == link.owner or @is_still_to_come(id, link.next)
      }
    }
  }
}

// An object that no slot refers to has an empty list.
pub proof fn Links.has_empty_list(self, target: Id) {
  require every owner: Id {
    every slot: Size { @target_of(owner, slot) != target }
  }

  claim @first_to(target) == no_link
}

pub fn Links.new() -> Links {
  claim every owner: Id {
    result.first_to(owner) == no_link
      and every slot: Size { result.in_slot(owner, slot) == no_link }
  }

  Links {
    // The first entry stands for no_link. It may be written, which saves a test at a list's end.
    entries: [Link { owner: 0, target: 0, previous: no_link, next: no_link }],
    vacancies: [],
    ledger: proof_only(
      Ledger {
        usages: [Usage { is_used: false, slot: 0, rank: 0 }],
        slots: SpecMap<(Id, Size), LinkId>(),
        firsts: SpecMap<Id, LinkId>(),
        next_rank: 0,
      }
    ),
  }
}

pub fn Links.get(self, id: LinkId) -> Link { @entries[id] }

// `first` is the start of the target's list.
pub fn Links.add(edit self, owner: Id, _slot: Size, target: Id, edit first: LinkId) -> LinkId {
  proved require @in_slot(owner, _slot) == no_link and first == @first_to(target)
  claim @in_slot(owner, _slot) == result and @target_of(owner, _slot) == target
  claim differ_only_at(old self, self, owner, _slot)
  claim every id: Id {
    @first_to(id) == if id == target { first } else { (old self).first_to(id) }
  }

  proof unfold @is_consistent()
  link = Link { owner, target, previous: no_link, next: first }
  id = @vacancies.pop() else u32(@entries.size)
  if id == @entries.size { @entries.push(link) } else { @entries[id] = link }
  @entries[first].previous = id
  first = id
  @ledger = proof_only(@ledger.after_adding(id, link, _slot))
  id
}

spec fn Ledger.after_adding(self, id: LinkId, link: Link, slot: Size) -> Ledger {
  usage = Usage { is_used: true, slot, rank: @next_rank }
  Ledger {
    usages: if id < @usages.size { @usages.with_item_at(id, usage) } else { @usages + [usage] },
    slots: @slots.with_entry((link.owner, slot), id),
    firsts: @firsts.with_entry(link.target, id),
    next_rank: @next_rank + 1,
  }
}

// `first` is the start of the list of the link's target.
pub fn Links.remove(edit self, id: LinkId, _owner: Id, _slot: Size, edit first: LinkId) {
  spec target = (old self).target_of(_owner, _slot)

  proved require id == @in_slot(_owner, _slot)
  proved require @target_of(_owner, _slot) is some(to) and first == @first_to(to)
  claim @in_slot(_owner, _slot) == no_link
  claim differ_only_at(old self, self, _owner, _slot)
  claim every to: Id {
    @first_to(to) == if to == target { first } else { (old self).first_to(to) }
  }

  link = @entries[id]
  if link.previous == no_link {
    first = link.next
  } else {
    @entries[link.previous].next = link.next
  }

  @entries[link.next].previous = link.previous
  @vacancies.push(id)
  @ledger = proof_only(
    Ledger {
      ..@ledger,
      usages: @ledger.usages.with_item_at(id, Usage { is_used: false, slot: 0, rank: 0 }),
      slots: @ledger.slots.without((_owner, _slot)),
      firsts: @ledger.firsts.with_entry(link.target, first),
    }
  )
}
