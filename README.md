# scrubheap

scrubheap is a Stet package for programs that handle data that mustn't linger in memory, such as the
identity numbers in a portal's forms. It's a moving garbage collector over simulated memory. You
keep objects in it, and label the sensitive ones, which are called *secrets*. It does four jobs:

- It zeroes every copy that it leaves behind when it moves an object.
- It zeroes a secret that you can no longer reach, within a delay that you choose.
- It lists the secrets that you've kept for longer than you expected, and says what holds each.
- It lets you read all that's held about one person, or erase it with one call.

## Keeping a secret, and letting it go

Add the package to a program with `stet add PATH/TO/THIS/FOLDER local/scrubheap`, and write
`may use Random` below its entry in package.stet. Each collector draws one random number, by which
it knows its own handles.

This program puts an identity number in a form, and keeps the form for too long, so the audit
reports it. Two seconds after the form is released, the number is nowhere in the collector's memory.

```stet
import local/scrubheap { Collector, Policy }

must wipe memory

fn main() {
  var heap = Collector(ordinary_capacity: 1 << 20, sensitive_capacity: 1 << 16)
  form = heap.allocate(0, slots: 1)
  heap.name(form, "form")

  number = heap.store("QQ123456C", Policy { delay: 2s, expected_life: 1m })
  heap.set(form, 0, number)
  heap.release(number)  // Now only the form holds it.

  heap.advance(90s)
  for finding in heap.audit() {
    Console.print("{finding}")  // form[0] holds a secret of 9 bytes, 30s overdue
  }

  heap.release(form)
  heap.advance(2s)
  Console.print("{heap.count_copies("QQ123456C")} copies")  // 0 copies
}
```

An object has bytes, and *slots* that refer to other objects. You hold an object by a *handle*, and
release the handle when you've finished with it. An object is alive, or *reachable*, while a handle
that you hold leads to it, directly or through slots. Otherwise it's *dead*.

A `Policy` makes an object a secret, and an object without one is *ordinary*. The policy's `delay`
is how long the bytes may stay once the secret is dead, and its `expected_life` is how long the
secret may stay reachable before the audit lists it. Those two make up the secret's *label*, which
follows every copy that you make through the collector. Anything that's built from two secrets takes
the stricter label.

The collector's clock only moves when you call `advance`, so call it as time passes.
`next_deadline()` says when a dead secret may next need zeroing, so you can set a timer by it.

The audit gives a *finding* for each overdue secret. Its `path()` says what holds the secret, and is
shown as a handle's name and the slots that lead on from it, as in `sessions[3][0]`. A path of more
than 16 slots is shown with its first 8, `...N more...` and its last 8, in a finding's text too. Its
`slots` field still has them all.

demo/main.stet is a longer example, of a portal with a leaky cache. Build it with
`stet build demo/main.stet -o tmp/demo`, and run `tmp/demo`.

## The calls

| To | Call |
|-|-|
| Make an object | `allocate(size, slots, policy)`, `store(bytes, policy)`. Without a policy it's ordinary |
| Label one, or read its label | `label(handle, policy)`, `label_of(handle)` |
| Manage handles | `share(handle)`, `release(handle)`, `name(handle, name)` |
| Use its bytes | `size`, `write(handle, at, bytes)`, `bytes`, which refuses a secret, and `expose`, which doesn't |
| Use its slots | `slot_count`, `get(owner, slot)`, `set(owner, slot, target)` |
| Copy, with the label and subjects | `duplicate(source)`, `slice(source, at, size)`, `concat(parts)`, `copy_bytes(source, from, target, to, size)` |
| Keep time | `advance(elapsed)`, `now()`, and `next_deadline()` to set a timer by |
| Collect at once | `collect()` for everything, `scrub()` for the secrets |
| Find leaks | `audit()`, and each finding's `path()` |
| Find and erase a subject's objects | `listing(subject)`, `erase(subject)`, `subjects_of(handle)`, `is_erased(handle)` |
| Get a handle to what was found | `handle_from_entry(entry)`, `handle_from_finding(finding)` |
| Look at memory | `address(handle)`, `byte_at(address)`, `count_copies(bytes)`, `stats()` |

A call that's refused fails with a `Problem`, and changes no object. For example, a handle that
you've released is refused with `:released`, and another collector's with `:foreign_handle`.

**Release each new handle once.** These calls give one, and no others do: `allocate`, `store`,
`share`, `get` (unless the slot is empty), `duplicate`, `slice`, `concat`, `handle_from_entry` and
`handle_from_finding`.

**The handle in a `path()` isn't new.** It's one that you already hold, to the object where the path
starts. Releasing it releases your own handle, so every copy of that is then refused as `:released`.
All that only it kept alive dies, and those secrets are zeroed, even other people's that aren't
overdue. So release it only to free a handle that you've forgotten.

## Erasing a subject

A policy may name a *subject*, which says whom the secret is about. It's any Int that you choose,
such as a case number. It isn't itself secret, so don't use an identity number as one. A subject
follows bytes as a label does, and an object may carry any number of them.

Here a number is left in a cache, and copied into a log line. The audit says whose it is, and
`erase` wipes both, though they're still held.

```stet
import local/scrubheap { Collector, Policy }

must wipe memory

fn main() {
  var heap = Collector(ordinary_capacity: 1 << 20, sensitive_capacity: 1 << 16)
  cache = heap.allocate(0, slots: 1)
  heap.name(cache, "cache")

  number = heap.store("QQ123456C", Policy { delay: 2s, expected_life: 1m, subject: 7 })
  heap.set(cache, 0, number)
  line = heap.duplicate(number)
  heap.name(line, "log line")
  heap.release(number)

  heap.advance(2m)
  for finding in heap.audit() {
    // log line holds a secret of 9 bytes, 60s overdue (subject 7)
    // cache[0] holds a secret of 9 bytes, 60s overdue (subject 7)
    Console.print("{finding}")
  }

  Console.print("{heap.listing(7).size} listed")  // 2 listed
  Console.print("{heap.erase(7)} erased")  // 2 erased
  Console.print("{heap.count_copies("QQ123456C")} copies")  // 0 copies
}
```

`listing` shows what erasing would take: the reachable objects that carry the subject, overdue or
not, with the earliest `expected_until` first. Each `Entry` has an `address`, a `size`, all its
`subjects`, its `expected_until` and a `path()`, and none of the bytes.

`erase` zeroes the bytes of every object that carries the subject, and returns how many there were.
That includes dead ones that haven't been zeroed yet, and those that carry other subjects too. It
doesn't follow references. It's never refused, moves nothing, and leaves the clock and the next
deadline alone. Its cost is that of the objects that it erases. The subject may be used again.

An erased object is erased for good. It keeps its handles, size, label and slots, and takes its room
until it dies. Its slots can still be read and set, and keep their targets alive. It carries no
subjects, and is in no audit or listing. Any call that would read, write or copy its bytes, or label
it, is refused with `:erased`.

## Reading all that's held about a person

List their subject, and take a handle from each entry. There's no path to walk.

```stet
import local/scrubheap { Collector, Policy }

must wipe memory

fn main() {
  var heap = Collector(ordinary_capacity: 1 << 20, sensitive_capacity: 1 << 16)
  cache = heap.allocate(0, slots: 2)
  for slot, text in ["QQ123456C", "Ann Lee"] {
    secret = heap.store(text, Policy { delay: 2s, expected_life: 1m, subject: 7 })
    heap.set(cache, slot, secret)
    heap.release(secret)
  }

  for entry in heap.listing(7) {
    handle = heap.handle_from_entry(entry)

    // An object with several subjects may have someone else's bytes too.
    if heap.subjects_of(handle) == [7] {
      Console.print(heap.expose(handle).utf8_lossy())  // QQ123456C, and then Ann Lee
    } else {
      Console.print("(to be checked by hand)")
    }

    heap.release(handle)
  }
}
```

An object with just one subject may still have bytes from a secret with none, which this example
would print, so **give every person's secret a subject.**

`handle_from_finding` does the same for an audit. Each call gives a new handle, with no name, to the
very object that was found, wherever it has moved and whatever has become of its path. One that's
been erased since is given too, and is still erased. Another collector refuses the entry or the
finding with `:foreign_handle`.

An entry or a finding doesn't keep its object alive, and doesn't bring it back. Once the object is
dead, the call is refused with `:gone`, even if its delay hasn't run out yet. So catch that for
each entry, if you've released some other handle or set a slot since the listing.

To tell whether the object is dead, the call may run the pending *scrub* early. That's a collection
of the secrets alone, which moves the live ones and zeroes the dead. The whole loop above needs one
scrub at most, however long the paths are, so it costs about as much as the listing. "What can be
slow", below, gives the exceptions.

## Limits

### What the collector can't wipe

The promises are about simulated memory. The bytes that you pass to `store`, and any copy that you
make from `expose`, are yours to wipe. Put `must wipe memory` in your main file, as the examples do,
so that those are zeroed when they're freed, and so is a collector that's dropped with secrets in
it.

Labels and subjects follow only the copies that `duplicate`, `slice`, `concat` and `copy_bytes` make
of an object that already has them. A copy that was made earlier, or stored from what `expose` gave,
doesn't get them, so a deadline, an audit, a listing and `erase` can all miss it.

### What erasing may take with it

**A buffer that's reused for several people gathers all their subjects, and passes them on.**
Overwriting it removes none. So erasing any one of those people erases the buffer, and all that was
copied from it since their turn, even if that has only someone else's bytes. Each copy also costs
time and memory for every subject that it takes. Use a new buffer for each person.

### Sizes and times

A collector has one space for ordinary objects and one for secrets. A capacity is under 4 GiB, and a
space takes twice its capacity. An object uses its bytes plus four for each slot, rounded up to a
multiple of eight, and at least eight. Outside the spaces, each object also takes about 32 bytes of
tables, and each reference 16. A secret with a subject of its own takes about 270 more.

An entry or a finding that you keep takes memory in proportion to all that its call found and the
paths to it, and not to the rest of the heap.

A negative duration, or a negative capacity or size for something new, is the caller's bug, and
panics. A size or a count of slots above 2^56 makes `allocate` panic, as a negative one does.

The clock stops where a Duration does, after about 36,000 years, which one `advance` by "forever"
reaches. From then on, a secret is zeroed as soon as it dies, and one that's labeled never becomes
overdue.

### What can be slow

**A small space makes work slow when the other holds a lot, even if it isn't nearly full.** A call
that doesn't fit collects first, even if it's then refused. Filling the ordinary space moves every
live object in both spaces, and filling the sensitive one traces all that leads to a secret. So size
each space for its own live objects, plus free room of several times the live objects of both.
Doubling a space's free room halves how often it fills, and one that's nearly full of live objects
is always slow.

**A heap that once held very many objects stays slower to list and collect,** even when it's empty,
because its tables never shrink. An audit or a listing also traces all that's reachable, however
little it finds.

**A short delay makes dropping a reference costly.** While a secret with no delay is in memory, each
`release` or `set` may run a scrub, so closing 20,000 such forms one by one takes about 6 s. "How it
works", below, says which drops are free.

**A loop over entries or findings is only sure to be fast if it releases no other handle and sets no
slot, and no secret has a delay of zero.** Each other `release` or `set` can make another scrub
necessary, so do those after the loop. Even its one scrub takes longer than the listing if the
secrets are large or most objects are dead. Moving 64 MB of secrets takes 30 ms.

## How it works

Ordinary objects and secrets each have a space of two halves. A collection copies the survivors to
the other half, and zeroes the one that they left. That goes for ordinary objects too, so one that's
labeled later has no old copies.

A secret can only die when a reference is dropped, so each drop that could kill one sets a deadline.
When the clock reaches the earliest, a scrub runs. It follows references backward from the secrets
until it comes to handles, so it sees through dead forms and cycles without tracing the rest of the
heap. Its cost is that of the secrets and the objects that lead to them.

A drop sets no deadline if a handle still holds the object, or holds the last object to refer to it.
So it's free to put an object in a slot and release it, or to `get` one from its only owner and
release it before the owner.

A handle from an entry or a finding is *spare*: its object was alive without it, so releasing it
sets no deadline. Once a slot is set, or a handle that isn't spare is released, that's no longer
known, and those handles stop being spare.

A table gives each object's subjects, and another each subject's objects, so erasing searches for
nothing. An object with no subject takes no room in them.

Each secret has a serial number, which is higher than any before it. An entry or a finding knows the
latest one at its time, so it can tell its object from a later one that took its place.

bench/main.stet took about this long on one core:

| Work | Time |
|-|-|
| Making, linking and dropping a form with a secret, with its share of collections | 0.4 µs |
| A scrub of 10,000 secrets, beside a million ordinary objects | 1 to 4 ms |
| A full collection of that heap | 50 to 85 ms |
| A scrub or an audit of a million secrets in one list | 70 to 190 ms |
| Erasing 100,000 subjects of three objects each, beside a million other secrets | 30 ms |
| A listing in that heap | 120 to 250 ms |
| Listing 100,000 secrets in a linked list | 5 to 20 ms |
| Taking a handle from each of those entries, with one scrub | 4 to 20 ms |
| Taking, exposing and releasing them one at a time, with one scrub | 4 to 20 ms |
| The text of that list's 100,000 findings | 30 to 50 ms |

## What's proved, and what isn't

An object's *block* is the simulated memory that it takes up, and its *end* is when its expected
life ends.

These rules are proved for every call that returns or is refused:
- **A dead secret is zeroed in time.** Whatever calls follow its death, its block is zeroed no later
  than the `advance` that uses up its delay. With no delay, the call that kills it zeroes it. That
  holds even if dead objects still refer to it.
- **A move leaves nothing behind.** After any call, a secret is where it was, or its old block is
  all zeros. So is the old block of an ordinary object that `label` or `copy_bytes` makes sensitive,
  and all of a half that a collection leaves. The sensitive space has nothing but zeros outside the
  blocks of its secrets.
- **A secret doesn't spill.** A call that succeeds in making a secret, labeling one or writing its
  bytes puts nothing but zeros in the ordinary space.
- **Labels follow copies.** `duplicate` and `slice` give their source's label. `concat` gives the
  shortest delay and the earliest end among its parts, and `label` and `copy_bytes` give the
  stricter of the two labels. No call loosens the label of a reachable object.
- **Subjects follow copies.** A new object has just its policy's subject, or just those of its
  sources. `label` adds the policy's, and `copy_bytes` the source's. Only `erase` takes one away
  from an object that's in memory. `subjects_of` gives them in rising order, each once.
- **Erasing takes every object that carries the subject, and no others.** It zeroes their bytes,
  dead or alive, and returns how many there were. No other object changes, and nor does any
  reference, the clock or the next deadline. Nothing moves.
- **An erased object stays erased,** with no subjects, and bytes that are zero. Every call that
  would read, write or copy its bytes, or label it, is refused. Only `erase` makes an object erased.
- **Nothing that's reachable is lost, or changed unasked.** `write`, `copy_bytes` and `set` change
  only what they're asked to, and a refused call changes nothing that's reachable. A copy is a new
  object with its sources' bytes, and no call makes an object that it doesn't return.
- **Collecting removes only the dead.** A collection keeps exactly the reachable objects, with their
  bytes, references, labels and subjects. A scrub keeps those too, and removes every dead secret.
- **Meeting a deadline moves no ordinary object,** whichever call meets it. An object that stays
  ordinary can only be moved by `collect`, or by a call that makes an object. `scrub`, `advance` and
  `release` don't write to the ordinary space at all.
- **A space is full only if its reachable objects leave no room.** If there is room, a call that
  makes or labels an object succeeds, as long as its handles are held, their objects aren't erased,
  and its ranges are inside them.
- **Only `release` and `set` set a deadline.** They don't if a handle still holds the object that
  was dropped, or if other objects still refer to it and a handle holds each of those. Any other
  drop may set one, even if nothing has died, unless it's of a spare handle.
- **Releasing a spare handle sets no deadline, and runs no scrub.** Each handle from an entry or a
  finding is spare, at least until a `set`, or the `release` of a handle that isn't.
- **The audit** lists each secret that's reachable past its expected life and isn't erased, once,
  and nothing else, with the most overdue first. Each finding has its secret's size and subjects, an
  address where memory has its bytes, and a path to it from a handle that's held. Those are true at
  the time of the audit, and later calls can make them stale.
- **A listing** has each reachable object that carries the subject once, and nothing else, with the
  earliest end first. Each entry has its object's end, and a size, subjects, address and path as a
  finding does.
- **An entry or a finding gives its own object.** Whatever calls come between, it gives a handle to
  that object if it has stayed reachable, erased or not. It's refused if the object is dead or has
  been removed, whatever has taken its place.
- **Asking for that handle** changes no reachable object's bytes, references, label or subjects, and
  moves no ordinary object. It can move the secrets only if a deadline is pending.
- **A handle** finds the same object until it's released, and never works again. Each of the nine
  calls that give a handle gives a new one, no other call makes any, and none keeps one of its own.
  The handle in a path was already held.
- **Another collector's handle, entry or finding is refused,** unless the two collectors drew the
  same random number. The chance of that is 1 in 2^63.

The proofs leave some things out:
- They're about simulated memory, and the copies that are made in it of an object that already has
  its label and subjects. They don't say whose bytes an object has, if some were given no subject.
- They don't rule out a panic, or a call that never ends. The indexes and sums that the compiler
  couldn't prove safe are checked at run time.
- They say when a call is refused, but not which `Problem` it gives.

These rules are only tested, by examples and against a plain model that checks a dump of memory
after each call:
- A scrub looks only at the secrets and the objects that lead to them.
- Each path in an audit or a listing is a shortest one, prefers a handle with a name, and gives that
  name.
- Erasing runs no scrub or collection.

These are only tested, by examples and on random heaps:
- An entry or a finding keeps only the paths to what its call found. test/kept_memory.sh also checks
  a program's peak memory.
- A path has the right text, alone or in a finding.

These are only tested by examples:
- Dropping a reference to an object sets no deadline if a handle holds the last object to refer to
  it, even if there are others.
- Asking for a handle to such an object, or to one that's been removed, runs no scrub.
- A handle from an entry or a finding has no name.
- The rest of a finding's text is right, and so are `count_copies` and `stats`.
- A call that's refused gives the right `Problem`, with the right text.

The cost of erasing, and of reading or printing what was found, is only timed, by bench/main.stet.

The main claims are below `Collector` in scrubheap.stet, and on its methods in calls/. proved.stet
has those about any number of calls. They speak of the plain graph in graph.stet, in words that
terms.stet defines. validity.stet and addresses.stet tie that graph to the real tables and memory,
which are proved to agree with it. spares.stet says why releasing a spare handle kills nothing. None
of those proofs is in a build.
