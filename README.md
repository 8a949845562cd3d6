# scrubheap

A moving collector over simulated memory, for data that mustn't linger. It zeroes every copy that a
move leaves behind, zeroes a dead secret by its deadline, and lists the secrets that are still
reachable past their expected life, with the path that holds each.

Add it to a program with `stet add PATH/TO/THIS/FOLDER local/scrubheap`, and write
`may use Random` below its entry in package.stet. Each collector draws one random number, by which it
knows its own handles.

```stet
import local/scrubheap { Collector, Policy }

must wipe memory

fn main() {
  var heap = Collector(ordinary_capacity: 1 << 20, sensitive_capacity: 1 << 16)
  form = heap.allocate(0, slots: 1)
  heap.name(form, "form")

  number = heap.store("QQ123456C", Policy { delay: 2s, expected_life: 1m })
  heap.set(form, 0, number)
  heap.release(number)  // Now only the form holds it.

  heap.advance(90s)
  for finding in heap.audit() {
    Console.print("{finding}")  // form[0] holds a secret of 9 bytes, 30s overdue
  }

  heap.release(form)
  heap.advance(2s)
  Console.print("{heap.count_copies("QQ123456C")} copies")  // 0 copies
}
```

demo/main.stet is a longer example, of a portal with a leaky cache. Build it with
`stet build demo/main.stet -o tmp/demo`, and run `tmp/demo`.

## Using it

An object has bytes, and slots that refer to other objects. It's alive while a handle leads to it.
**Release every handle that a call returns.** Any other collector refuses it, with `:foreign_handle`.

A `Policy` makes an object sensitive. `delay` is how long its bytes may stay once it's dead, and
`expected_life` is how long it may stay reachable before the audit lists it.

| To | Call |
|-|-|
| Make an object | `allocate(size, slots, policy)`, `store(bytes, policy)`. Without a policy it's ordinary |
| Label one, or read its label | `label(handle, policy)`, `label_of(handle)` |
| Manage handles | `share(handle)`, `release(handle)`, `name(handle, name)` |
| Use its bytes | `size`, `write(handle, at, bytes)`, `bytes`, which refuses a secret, and `expose`, which doesn't |
| Use its slots | `slot_count`, `get(owner, slot)`, `set(owner, slot, target)` |
| Copy, with the label | `duplicate(source)`, `slice(source, at, size)`, `concat(parts)`, `copy_bytes(source, from, target, to, size)` |
| Keep time | `advance(elapsed)`, `now()`, and `next_deadline()` to set a timer by |
| Collect at once | `collect()` for everything, `scrub()` for the secrets |
| Find leaks | `audit()`, and each finding's `path()` |
| Look at memory | `address(handle)`, `byte_at(address)`, `count_copies(bytes)`, `stats()` |

A call that's refused fails with a `Problem`, and changes no object. A negative duration, or a
negative capacity or size for something new, is the caller's bug, and panics.

A capacity is under 4 GiB, and a space takes twice its capacity. An object uses its bytes plus four
for each slot, rounded up to a multiple of eight, and at least eight. Outside the spaces, each object
also takes about 32 bytes of tables, and each reference 16.

The promises are about simulated memory. The bytes that you pass to `store`, and any copy that you
make from `expose`, are yours to wipe, and have no label if you store them again. Put
`must wipe memory` in your main file, as above, so that those are zeroed when they're freed, and so
is a collector that's dropped with secrets in it.

## How it works

Ordinary objects and secrets each have a space of two halves. A collection copies the survivors to
the other half, and zeroes the one that they left. That goes for ordinary objects too, so one that's
labeled later has no old copies.

A secret can only die when a reference is dropped, so each drop that could kill one sets a deadline.
When the clock reaches the earliest, a *scrub* runs. It follows references backward from the secrets
until it comes to handles, so it sees through dead forms and cycles without tracing the rest of the
heap. Its cost is that of the secrets and the objects that lead to them. A short delay means frequent
scrubs: while a secret with no delay is in memory, any drop of an object with slots may run one.

bench/main.stet took about this long on one core:

| Work | Time |
|-|-|
| Making, linking and dropping a form with a secret, with its share of collections | 0.4 µs |
| A scrub of 10,000 secrets, beside a million ordinary objects | 1 to 4 ms |
| A full collection of that heap | 50 to 85 ms |
| A scrub or an audit of a million secrets in one list | 70 to 150 ms |

## What's proved, and what isn't

Proved:
- After a collection or a scrub, every address of the half that the secrets were in holds zero. The
  unused part of a space always does.
- A scrub leaves the ordinary space's memory exactly as it was.
- Combining two labels gives the shorter delay and the earlier end.
- Setting a deadline never puts off an earlier one, and `advance` scrubs whenever it reaches the
  deadline. No call returns with a scrub still due.

Checked at run time, on every copy: the target's label is at least as strict as the source's.

Only tested, by examples and against a plain model that checks a dump of memory after each call:
- Tracing keeps exactly the reachable objects, with their bytes and references.
- Each death sets a deadline that's early enough. So that a dead secret is zeroed in time is tested,
  and not proved.
- Labeling an ordinary object zeroes its old block.
- The audit lists exactly the overdue secrets, each with a shortest path.

That a scrub doesn't trace unrelated objects is tested by an example.
