# Notes

## Open questions
- SPEC.md doesn't say whether a copy of a secret starts a new expected life. Here it doesn't, since
  otherwise a program could hide a leak from the audit by copying the secret now and then.
- SPEC.md doesn't say whether a label spreads along references. Here it follows bytes only: an
  ordinary form may refer to a secret, and a sensitive form may refer to an ordinary object.
- SPEC.md doesn't say how a collector knows its own handles. Here each draws a random number, so a
  program that imports the package has to grant it `Random`. The other way is to have the caller
  give each collector a number, but then the same number twice would expose a secret again.
- SPEC.md doesn't say whether labeling an object reaches the copies that were made of it earlier.
  Here it doesn't: they stay ordinary, and a dead one has no deadline, so it lasts until the next
  full collection. The other way is to record where every ordinary object's bytes came from.
- SPEC.md doesn't say what a deadline may cost. Here a scrub moves every live secret, so closing n
  forms whose secrets have no delay takes time in proportion to n². The other way is to zero a dead
  secret where it lies, and to search only from the reference that was dropped.
- SPEC.md doesn't say what becomes of secrets when their collector is dropped. Here they stay in the
  host's freed memory, unless the program says `must wipe memory`. The other way is for a collector
  to zero its sensitive space as it's dropped.
- SPEC.md doesn't say where the clock ends. Here it stops where a Duration does, after about 36,000
  years, which one `advance` by "forever" reaches. From then on, a secret is zeroed as soon as it
  dies, and one that's labeled never becomes overdue. The other way is to refuse such an `advance`.

## Rules that must always hold
1. After a move, no byte of a sensitive object remains at its old address.
2. A dead secret is zeroed within its allowed delay as the caller advances the clock, even if dead
   objects still refer to it.
3. Whatever is copied or joined from a secret is a secret. Anything built from two takes the
   stricter delay, and no label is ever loosened.
4. An object that I can still reach is never lost or changed by a collection.
5. The audit lists exactly the secrets that are reachable past their expected life, each with a path
   that really holds it.
6. Meeting a deadline doesn't move ordinary objects, or look at those that lead to no secret.
7. A handle only works with the collector that gave it, and only until it's released.

## Other rules
- Another collector's handle is refused as `:foreign_handle`, whether or not it's been released.
- A delay counts from the moment that the secret becomes unreachable. It may be zeroed sooner.
- An expected life counts from when the label is given, and a secret is overdue only after it ends.
- `copy_bytes` labels its whole target, even if it copies no bytes. Overwriting a secret doesn't make
  it ordinary again.
- `duplicate` and `concat` share what their sources' slots refer to. A `slice` has no slots.
- A space is full only if its live objects leave no room. It never grows, and a secret never spills
  into the ordinary space.
- The audit lists the most overdue first, and each secret once. Among the shortest paths, it prefers
  one from a handle that has a name.
- The clock starts at zero.
