// Keeps a little from each of many listings and audits of a large heap, and panics if that takes
// much more memory than keeping it from one.
import scrubheap { Collector, Entry, Finding, Policy }
import unix { Process }
import /tests/helpers { table_of_forms }

const forms = 100_000

fn peak_megabytes() -> Int {
  :ok(_, _, bytes) = Process.resource_usage() else panic("the peak memory isn't known")
  bytes / 1_000_000
}

fn check_peak(first_peak: Int, kept: Int) {
  peak = peak_megabytes()
  if peak > 2 * first_peak {
    panic("keeping {kept} took {peak} MB, and one took {first_peak} MB")
  }
}

fn main() {
  var heap = Collector(32 << 20, 32 << 20)
  sessions = table_of_forms(edit heap, forms)
  var entries: List<Entry> = heap.listing(0)
  first_peak = peak_megabytes()
  for subject in 1..1000 {
    entries.append(heap.listing(subject))
    check_peak(first_peak, entries.size)
  }

  Console.print("one entry: {first_peak} MB, {entries.size} entries: {peak_megabytes()} MB")

  // The same goes for findings, and for a heap with many handles.
  for _ in 0..forms {
    heap.name(heap.share(sessions), "another handle to the sessions")
  }

  _ = heap.store("late", Policy { delay: 2s, expected_life: 0s })
  heap.advance(1s)
  var findings: List<Finding> = heap.audit()
  second_peak = peak_megabytes()
  for _ in 1..100 {
    findings.append(heap.audit())
    check_peak(second_peak, findings.size)
  }

  Console.print("one finding: {second_peak} MB, {findings.size} findings: {peak_megabytes()} MB")
  if entries.size != 1000 or findings.size != 100 { panic("the wrong objects were found") }
  if "{entries[999].path()}" != "sessions[999][0]" { panic("the last entry's path is wrong") }
}
