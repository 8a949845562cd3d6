# Notes

## Rules that must always hold
1. After a move, no byte of a sensitive object remains at its old address.
2. A dead secret is zeroed within its allowed delay as the caller advances the clock, even if dead
   objects still refer to it, and however handles from entries and findings are taken and released.
   The delay counts from the moment that it becomes unreachable, and it may be zeroed sooner.
3. Whatever is copied or joined from a secret is a secret. Anything built from two takes the
   stricter delay, and no label is ever loosened, even if the object's bytes are overwritten.
4. An object that the caller can still reach is never lost or changed by a collection.
5. The audit lists exactly the secrets that are reachable past their expected life and haven't been
   erased, each once, with a path that really holds it.
6. Meeting a deadline doesn't move ordinary objects, or look at those that lead to no secret,
   whichever call meets it.
7. A handle only works until it's released, and only with the collector that gave it. Any other
   collector refuses a handle, an entry or a finding as `:foreign_handle`, even if the handle has
   been released or the object is gone.
8. Once erasing returns, memory has no byte of any object that carried that subject, however it was
   copied, joined or moved.
9. Erasing changes no object that doesn't carry that subject, and no reference.
10. An object never loses a subject, except by being erased. Overwriting its bytes removes none.
11. A handle from an entry or a finding is to the object that was found, and never to another, even
    one that has since taken its address. A kept entry or finding also gives the path that held its
    object when it was found.
12. Asking for that handle changes no reachable object's bytes, references, label or subjects,
    whether it's refused or not.
13. An entry or a finding gives a handle for just as long as its object is reachable, erased or not,
    and doesn't keep it alive. A dead secret is refused as `:gone` even before its deadline. To
    tell, asking may run the pending scrub early, which moves the secrets and clears the deadline.
    It doesn't if the object has been removed, or a handle holds it or its latest referrer.

## Other rules
- The clock starts at zero.
- An expected life counts from when the label is given, and a secret is overdue only after it ends.
  A copy doesn't start a new one.
- A label or a subject follows bytes, and not references. An ordinary form may refer to a secret,
  and a sensitive form may refer to an ordinary object.
- A dead ordinary object's bytes last until the next full collection, even if it's a copy of an
  object that has been labeled since.
- `copy_bytes` gives its whole target the source's label and subjects, even if it copies no bytes.
- `duplicate` and `concat` share what their sources' slots refer to. A `slice` has no slots.
- A space never grows.
- `:erased` comes before `:sensitive`, `:out_of_range` and a full space, even if the range is
  another object's. If the call also has a handle that doesn't work, whichever comes first in its
  arguments decides.
