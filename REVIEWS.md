# Reviews

## 2027-01-08, of e0dab7c

**No bug found.** There are gaps for the owner to decide, below.

Tried, from a separate program that imports the package:
- README.md's three examples, and the ticket's case 7 with 100,000 and a million links.
- The least and greatest Int as positions, sizes, slots, addresses and subjects, an overlapping
  copy, empty objects, and the exact end of an expected life.
- Spaces of no bytes, of odd sizes, and exactly full. Both spaces at 4 GiB less a byte, with secrets
  at the very top that were labeled, listed, moved, taken from an entry and erased.
- A million subjects that differ only in their high bits, and `count_copies` with long patterns that
  nearly match. Neither was slow.
- A scan of the host's memory after an `erase`, which found no copy.
- The model tests for two minutes (196,724 runs), which passed.

### For the owner to decide
Each was seen, and the worst come first. A secret has a delay of 2 seconds unless it says otherwise.

1. **Taking and releasing handles one at a time takes minutes.** A table of sessions holds n forms,
   and each form holds one overdue secret. For each finding of the audit, take a handle, expose it
   and release it. That takes 11 s for 20,000 forms, and about 400 s for 100,000 on a busy machine.
   The ticket only promises speed if all the handles are taken first, and README.md warns of it.
   But its example is a long linked list, and paths of two slots are enough. Should this plain loop
   be fast?
2. **README.md's way to read a person's data can print someone else's.** `concat` "Ann", for subject
   7, with "QQ999999Z", a secret whose policy names no subject. The result's subjects are just
   `[7]`, so it passes the example's test, and "AnnQQ999999Z" is printed as Ann's. Should the
   example warn of that, or should an object show that it has bytes with no subject?
3. **Some of a person's data is neither listed nor erased.** All three cases are documented.
   - Store a number as ordinary, duplicate it, release the duplicate, and label the original for
     subject 7. `erase(7)` returns 1, and the dead copy is still in memory a day later.
   - A form for subject 7 refers to an ordinary "12 High St". That isn't listed, and outlasts
     `erase(7)`.
   - Bytes that are exposed and stored again have no label.
4. **An entry that's kept holds memory in proportion to the whole heap.** Beside 100,000 forms with
   a secret each, list 1,000 subjects and keep the one entry of each. The program peaks at 3.7 GB,
   against 51 MB for one entry. The ticket invites keeping entries for later, and README.md doesn't
   mention this cost. Should they be small, or should it warn?
5. **Erasing one person can erase other people's data.** Copy 5,000 people's numbers through one
   buffer, and duplicate it each time. Erasing the first person erases all 5,000 duplicates, and the
   run takes 1.1 GB. README.md warns of this.
6. **An entry is refused while the collector still has its object.** Make the ticket's cache, keep
   the entry for 7, and empty slot 0. Memory still has "AAAA", but asking scrubs it and gives
   `:gone`, where the ticket's words give a handle. It's the open question in NOTES.md. Refusing
   looks right, since a handle would keep a dead secret past its delay.
7. **A listing's handles can cost hundreds of times as much as the listing,** where the ticket asks
   for about as much at most. With a deadline pending and 1,000 secrets of 64 KB, they take 27 ms
   against 0.09 ms. README.md says so. It leaves out that one small, live secret takes 32 ms against
   0.05 ms if a million dead ordinary forms refer to it.
8. **Smaller gaps that README.md names.** A dropped collector left five copies of its secrets in the
   host's memory, and none with `must wipe memory`. After an `advance` by "forever", a new secret
   never reaches the audit. Releasing 20,000 secrets that have no delay takes 1.5 s.

### A gap in the checks
The program keeps rule 6 in NOTES.md, but the proofs don't cover it when `release` or `set` meets a
deadline. In a scratch copy where both ran a full collection instead of a scrub, all 389 claims were
still proved. One test noticed it for `set`, and none for `release`.

## 2027-01-08, second review, of ec4cefa

**No bug found.** The code is the same as above, so this looked where that review didn't. It adds
five gaps.

Tried, from separate programs that import the package:
- A new model, on larger heaps than the project's own, whose spaces are 192 bytes. It ran 900 seeds
  of 50,000 random steps, with spaces of 3 to 150 KB and up to 3,000 live objects. It checked dumps
  of memory against each secret's deadline, and also bytes, delays, subjects, old entries and each
  refusal for lack of room. All agreed. Four seeds built as JavaScript gave the same output.
- 20 million forms, each with a new subject, with erasing in between. The pace held, and memory
  peaked at 37 MB, against 33 MB for one million.
- 2,000 tasks that store, list, read and erase through one shared collector. Each saw only its own
  number, and no copy was left. Another collector's handle is refused in generated and simulated
  tests too.
- A scan of the host's memory, without `must wipe memory`, after a secret was labeled late, copied
  in all four ways, moved and left to its deadline. It found the bytes while they were alive, and
  none afterward.
- Copying a collector, forging a handle, and using what `expose` lent after an `erase`. The
  compiler refuses each.
- The benchmark from before the last ticket, on the code before and after it. It's as fast as it
  was, with the same `stats`. The demo runs, and `stet release` passes in a scratch copy.

### For the owner to decide
Each was seen, and the worst come first. A secret has a delay of 2 seconds.

1. **Releasing a path's handle can lose other people's data.** README.md says "Release every handle
   that a call returns", and doesn't say that the handle in a `path()` is the caller's own. Let a
   cache hold an overdue "AAAA", and someone else's "BBBB" that isn't overdue. Call
   `release(finding.path().handle)`. It succeeds, the cache's own handle is then `:released`, and
   "BBBB" is zeroed 2 s later. A test does this on purpose, to free a forgotten handle. Should
   README.md name the exception?
2. **README.md's way to take a listing's handles leaks them if one is refused.** List "AAAA" and
   "BBBB" for subject 7, and empty the slot of "BBBB". Run the example's `map` on those entries, and
   catch its `:gone`. The handle to "AAAA" was taken, but never returned. Release the cache, and
   "AAAA" is still in memory a day later, though the audit does list it. The example is safe as it
   stands, since it has just listed. Should README.md say to catch `:gone` for each entry?
3. **A small space makes work slow when the other one holds a lot,** though its own live objects
   take almost none of it. README.md only warns of a space that's nearly full. Should it say how to
   size the two?
   - With an ordinary space of 1 MiB, making and releasing a million ordinary objects of 4 KB takes
     0.12 s. Beside 500,000 live secrets it takes 69 s, and moves 31 GB of them.
   - With a sensitive space of 64 KiB, making and releasing 100,000 secrets of 1 KB takes 6 ms. If
     one other secret is at the end of a list of a million ordinary links, it takes 51 s.
4. **A heap that was once large stays slow.** Hold a million secrets, release them all, and collect.
   On that empty heap, 1,000 listings take 4.9 s and 1,000 collections 8.3 s. On a new one, each
   batch takes under 1 ms. README.md doesn't mention this.
5. **Smaller ones.**
   - Printing each finding, as README.md's first example does, is quadratic for a linked list:
     600 MB of text for 20,000 overdue secrets. Should a long path be cut short?
   - `allocate` panics for a size above 2^56, where 2^56 itself is refused as a full space.
     README.md names only a negative size as a panic.
