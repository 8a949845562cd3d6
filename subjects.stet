// Whom each object's bytes are about. It's kept in both directions, so that a subject's objects are
// found without looking at any others. An object with no subject takes no room here.
import ./labels { Subject }
import ./objects { Id }

pub type Subjects { by_object: Map<Id, Set<Subject>>, by_subject: Map<Subject, Set<Id>> }
  // The two directions agree.
  claim every id: Id {
    every subject: Subject { @carries(id, subject) == @lists(subject, id) }
  }

pub fn Subjects.carries(self, id: Id, subject: Subject) -> Bool {
  @by_object.get(id) is some(own) and own.has(subject)
}

spec fn Subjects.lists(self, subject: Subject, id: Id) -> Bool {
  @by_subject.get(subject) is some(carriers) and carriers.has(id)
}

// The list has the same subjects as the other, in rising order, each once.
pub spec fn is_in_order_of(rising: [Subject], subjects: [Subject]) -> Bool {
  (every at in 1..rising.size { rising[at - 1] < rising[at] })
    and every subject: Subject { rising.has(subject) == subjects.has(subject) }
}

pub fn Subjects.new() -> Subjects {
  claim every id: Id {
    every subject: Subject { not result.carries(id, subject) }
  }

  Subjects { by_object: Map(), by_subject: Map() }
}

// The object's subjects, in rising order.
pub fn Subjects.of(self, id: Id) -> List<Subject> {
  claim every subject: Subject { result.has(subject) == @carries(id, subject) }
  claim every at in 1..result.size { result[at - 1] < result[at] }

  own = @by_object.get(id) else return []
  var rising = own.keys()

  // Most objects have one subject, and an audit or a listing asks this of each that it finds.
  if rising.size > 1 { rising.sort() }
  rising
}

// The objects that carry a subject, each once.
pub fn Subjects.carriers(self, subject: Subject) -> List<Id> {
  claim every id: Id {
    result.count(carrier => carrier == id) == Int(@carries(id, subject))
  }

  @by_subject.get(subject)?.keys() else []
}

pub fn Subjects.add(edit self, id: Id, subject: Subject) {
  claim every other: Id {
    every own: Subject {
      @carries(other, own) == ((old self).carries(other, own) or (other == id and own == subject))
    }
  }

  @by_object.get_or_insert(id, Set()).add(subject)
  @by_subject.get_or_insert(subject, Set()).add(id)
}

// Adds the source's subjects to the target's.
pub fn Subjects.pass_on(edit self, source: Id, target: Id) {
  claim every id: Id {
    every subject: Subject {
      @carries(id, subject)
        == ((old self).carries(id, subject)
          or (id == target and (old self).carries(source, subject)))
    }
  }

  passed = @by_object.get(source)?.keys() else return
  for done, subject in passed {
    invariant every id: Id {
      every own: Subject {
        @carries(id, own)
          == ((old self).carries(id, own) or (id == target and passed[..done].has(own)))
      }
    }

    @add(target, subject)
  }
}

// Removes all of an object's subjects.
pub fn Subjects.forget(edit self, id: Id) {
  claim every other: Id {
    every subject: Subject {
      @carries(other, subject) == (other != id and (old self).carries(other, subject))
    }
  }

  own = @by_object.swap_remove(id) else return
  for subject in own {
    invariant every other: Id {
      every listed: Subject {
        @lists(listed, other)
          == ((old self).lists(listed, other) and (other != id or _rest.has(listed)))
      }
    }

    edit carriers = @by_subject[subject]
    carriers.swap_remove(id)
    if carriers.is_empty() { @by_subject.swap_remove(subject) }
  }
}
