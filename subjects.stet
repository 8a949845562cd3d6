// Whom each object's bytes are about. It's kept in both directions, so that a subject's objects are
// found without looking at any others. An object with no subject takes no room here.
import ./labels { Subject }
import ./objects { Id }

pub type Subjects { by_object: Map<Id, Set<Subject>>, by_subject: Map<Subject, Set<Id>> }

pub fn Subjects.carries(self, id: Id, subject: Subject) -> Bool {
  @by_object.get(id) is some(own) and own.has(subject)
}

pub fn Subjects.new() -> Subjects { Subjects { by_object: Map(), by_subject: Map() } }

// The object's subjects, in rising order.
pub fn Subjects.of(self, id: Id) -> List<Subject> {
  own = @by_object.get(id) else return []
  var rising = own.keys()
  rising.sort()
  rising
}

// The objects that carry a subject, each once.
pub fn Subjects.carriers(self, subject: Subject) -> List<Id> {
  @by_subject.get(subject)?.keys() else []
}

pub fn Subjects.add(edit self, id: Id, subject: Subject) {
  @by_object.get_or_insert(id, Set()).add(subject)
  @by_subject.get_or_insert(subject, Set()).add(id)
}

// Adds the source's subjects to the target's.
pub fn Subjects.pass_on(edit self, source: Id, target: Id) {
  passed = @by_object.get(source)?.keys() else return
  for subject in passed { @add(target, subject) }
}

// Removes all of an object's subjects.
pub fn Subjects.forget(edit self, id: Id) {
  own = @by_object.swap_remove(id) else return
  for subject in own {
    edit carriers = @by_subject[subject]
    carriers.swap_remove(id)
    if carriers.is_empty() { @by_subject.swap_remove(subject) }
  }
}
