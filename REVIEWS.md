# Reviews

## 2027-01-08, of e0dab7c

**No bug found.** There are gaps for the owner to decide, below.

Tried, from a separate program that imports the package:
- README.md's three examples, and the ticket's case 7 with 100,000 and a million links.
- The least and greatest Int as positions, sizes, slots, addresses and subjects, an overlapping
  copy, empty objects, and the exact end of an expected life.
- Spaces of no bytes, of odd sizes, and exactly full. Both spaces at 4 GiB less a byte, with secrets
  at the very top that were labeled, listed, moved, taken from an entry and erased.
- A million subjects that differ only in their high bits, and `count_copies` with long patterns that
  nearly match. Neither was slow.
- A scan of the host's memory after an `erase`, which found no copy.
- The model tests for two minutes (196,724 runs), which passed.

### For the owner to decide
Each was seen, and the worst come first. A secret has a delay of 2 seconds unless it says otherwise.

1. **Taking and releasing handles one at a time takes minutes.** A table of sessions holds n forms,
   and each form holds one overdue secret. For each finding of the audit, take a handle, expose it
   and release it. That takes 11 s for 20,000 forms, and about 400 s for 100,000 on a busy machine.
   The ticket only promises speed if all the handles are taken first, and README.md warns of it.
   But its example is a long linked list, and paths of two slots are enough. Should this plain loop
   be fast?
2. **README.md's way to read a person's data can print someone else's.** `concat` "Ann", for subject
   7, with "QQ999999Z", a secret whose policy names no subject. The result's subjects are just
   `[7]`, so it passes the example's test, and "AnnQQ999999Z" is printed as Ann's. Should the
   example warn of that, or should an object show that it has bytes with no subject?
3. **Some of a person's data is neither listed nor erased.** All three cases are documented.
   - Store a number as ordinary, duplicate it, release the duplicate, and label the original for
     subject 7. `erase(7)` returns 1, and the dead copy is still in memory a day later.
   - A form for subject 7 refers to an ordinary "12 High St". That isn't listed, and outlasts
     `erase(7)`.
   - Bytes that are exposed and stored again have no label.
4. **An entry that's kept holds memory in proportion to the whole heap.** Beside 100,000 forms with
   a secret each, list 1,000 subjects and keep the one entry of each. The program peaks at 3.7 GB,
   against 51 MB for one entry. The ticket invites keeping entries for later, and README.md doesn't
   mention this cost. Should they be small, or should it warn?
5. **Erasing one person can erase other people's data.** Copy 5,000 people's numbers through one
   buffer, and duplicate it each time. Erasing the first person erases all 5,000 duplicates, and the
   run takes 1.1 GB. README.md warns of this.
6. **An entry is refused while the collector still has its object.** Make the ticket's cache, keep
   the entry for 7, and empty slot 0. Memory still has "AAAA", but asking scrubs it and gives
   `:gone`, where the ticket's words give a handle. It's the open question in NOTES.md. Refusing
   looks right, since a handle would keep a dead secret past its delay.
7. **A listing's handles can cost hundreds of times as much as the listing,** where the ticket asks
   for about as much at most. With a deadline pending and 1,000 secrets of 64 KB, they take 27 ms
   against 0.09 ms. README.md says so. It leaves out that one small, live secret takes 32 ms against
   0.05 ms if a million dead ordinary forms refer to it.
8. **Smaller gaps that README.md names.** A dropped collector left five copies of its secrets in the
   host's memory, and none with `must wipe memory`. After an `advance` by "forever", a new secret
   never reaches the audit. Releasing 20,000 secrets that have no delay takes 1.5 s.

### A gap in the checks
The program keeps rule 6 in NOTES.md, but the proofs don't cover it when `release` or `set` meets a
deadline. In a scratch copy where both ran a full collection instead of a scrub, all 389 claims were
still proved. One test noticed it for `set`, and none for `release`.
