// Looking at simulated memory.
part of scrubheap

pub fn Collector.stats(self) -> Stats { @objects.stats }

// The simulated address of the object's first byte, until it next moves.
pub fn Collector.address(self, handle: Handle) -> Int fails Problem {
  claim if @has(handle) { succeeds and @objects.shows(result, @node(handle).bytes) } else { fails }

  @objects.address(@find(handle))
}

// Reads any simulated address, as a memory dump would. It returns none past the end of memory.
pub fn Collector.byte_at(self, address: Int) -> u8? { @objects.byte_at(address) }

// Counts the copies of these bytes in simulated memory, whether they're in use or not. Copies don't
// overlap or run from one half of a space into another, and there are none of no bytes.
pub fn Collector.count_copies(self, bytes: [u8]) -> Int {
  claim never allocates

  @objects.count_copies(bytes)
}
