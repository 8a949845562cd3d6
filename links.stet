// The references between objects. A slot that's in use holds the id of a link, and the links to one
// object form a doubly linked list, so that references can be followed in both directions.
import ./objects { Id }

// Each link has a slot of four bytes in a space, so there are too few to overflow this.
pub type LinkId = u32

// What an empty slot holds, and what ends a list. It's zero, so a new object's slots are empty.
pub const no_link: LinkId = 0

pub data Link { owner: Id, target: Id, previous: LinkId, next: LinkId }

pub type Links { entries: List<Link>, vacancies: List<LinkId> }

pub fn Links.new() -> Links {
  // The first entry stands for no_link. It may be written, which saves a test at a list's end.
  Links { entries: [Link { owner: 0, target: 0, previous: no_link, next: no_link }], vacancies: [] }
}

pub fn Links.get(self, id: LinkId) -> Link { @entries[id] }

// `first` is the start of the target's list.
pub fn Links.add(edit self, owner: Id, target: Id, edit first: LinkId) -> LinkId {
  link = Link { owner, target, previous: no_link, next: first }
  id = @vacancies.pop() else u32(@entries.size)
  if id == @entries.size { @entries.push(link) } else { @entries[id] = link }
  @entries[first].previous = id
  first = id
  id
}

// `first` is the start of the list of the link's target.
pub fn Links.remove(edit self, id: LinkId, edit first: LinkId) {
  link = @entries[id]
  if link.previous == no_link {
    first = link.next
  } else {
    @entries[link.previous].next = link.next
  }

  @entries[link.next].previous = link.previous
  @vacancies.push(id)
}
