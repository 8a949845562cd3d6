# Notes

## Rules that must always hold
1. After a move, no byte of a sensitive object remains at its old address.
2. A dead secret is zeroed within its allowed delay as the caller advances the clock, even if dead
   objects still refer to it, and however handles from entries and findings are taken and released.
3. Whatever is copied or joined from a secret is a secret. Anything built from two takes the
   stricter delay, and no label is ever loosened.
4. An object that I can still reach is never lost or changed by a collection.
5. The audit lists exactly the secrets that are reachable past their expected life and haven't been
   erased, each with a path that really holds it.
6. Meeting a deadline doesn't move ordinary objects, or look at those that lead to no secret,
   whichever call meets it.
7. A handle only works with the collector that gave it, and only until it's released.
8. Once erasing returns, memory has no byte of any object that carried that subject, however it was
   copied, joined or moved.
9. Erasing changes no object that doesn't carry that subject, and no reference.
10. An object never loses a subject, except by being erased.
11. A handle from an entry or a finding is to the object that was found, and never to another, even
    one that has since taken its address. A kept entry or finding also gives the path that held its
    object when it was found.
12. Asking for that handle changes no reachable object's bytes, references, label or subjects,
    whether it's refused or not.
13. No entry or finding gives a handle to a dead secret. It's refused as `:gone` even before its
    deadline, and asking may scrub early.

## Other rules
- Another collector's handle is refused as `:foreign_handle`, whether or not it's been released.
- A delay counts from the moment that the secret becomes unreachable. It may be zeroed sooner.
- An expected life counts from when the label is given, and a secret is overdue only after it ends.
- A copy of a secret doesn't start a new expected life.
- A label or a subject follows bytes, and not references. An ordinary form may refer to a secret,
  and a sensitive form may refer to an ordinary object.
- Labeling an object doesn't reach the copies that were made of it earlier. They get neither its
  label nor its subject, so an ordinary one that's dead lasts until the next full collection.
- `copy_bytes` gives its whole target the source's label and subjects, even if it copies no bytes.
  Overwriting a secret doesn't make it ordinary again, or remove a subject.
- `duplicate` and `concat` share what their sources' slots refer to. A `slice` has no slots.
- A space is full only if its live objects leave no room. It never grows, and a secret never spills
  into the ordinary space.
- The audit lists the most overdue first, and each secret once. Among the shortest paths, it prefers
  one from a handle that has a name.
- The clock starts at zero.
- A subject may be negative. A listing's paths are chosen as the audit's are.
- A call that would use an erased object's bytes, or label it, is refused as `:erased`. That comes
  before `:sensitive`, `:out_of_range` and a full space, even if the range is another object's. If
  the call also has a handle that doesn't work, whichever comes first in its arguments decides.
- An entry or a finding gives a handle for just as long as its object is reachable, erased or not.
  Keeping one doesn't keep the object alive.
- Asking for that handle may run the pending scrub early, which moves the secrets and clears the
  deadline. It doesn't if the object has been removed, or a handle holds it or its latest referrer.
- Another collector's entry or finding is refused as `:foreign_handle`, even if its object is gone.
