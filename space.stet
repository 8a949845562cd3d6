// A region of simulated memory in two halves. Blocks are handed out from the active half, and a
// collection moves the survivors to the spare half and zeroes all that they left.

// Offsets are kept in 32 bits.
pub type Capacity = Int where 0 <= it < 1 << 32

// Neither list ever grows, since a list that did would leave a copy in the host's freed memory.
pub type Space {
  pub readonly active: List<u8>,
  pub readonly spare: List<u8>,
  pub readonly used: Capacity = 0,
  // How much of the spare half the survivors fill. It's 0 between collections.
  pub readonly moved: Capacity = 0,
  pub readonly is_flipped: Bool = false,
}
  claim @spare.size == @active.size and @active.size < 1 << 32
  claim @used <= @active.size and @moved <= @spare.size
  // Memory that isn't handed out holds nothing.
  claim every at in @used..@active.size { @active[at] == 0 }
  claim every at in @moved..@spare.size { @spare[at] == 0 }

pub fn Space.new(capacity: Capacity) -> Space {
  Space { active: List.filled(capacity, u8(0)), spare: List.filled(capacity, u8(0)) }
}

pub fn Space.capacity(self) -> Size { @active.size }

pub fn Space.room(self) -> Int { @active.size - @used }

// Hands out a block of zeros, and returns its offset.
pub fn Space.allocate(edit self, size: Size) -> u32 {
  require size <= @room()
  claim result == old @used and @used == result + size
  claim every at in Int(result)..@used { @active[at] == 0 }

  offset = u32(@used)
  @used += size
  offset
}

pub fn Space.write(edit self, offset: Size, bytes: [u8]) {
  require offset + bytes.size <= @used

  @active[offset..offset + bytes.size].copy_from(bytes)
}

// The two ranges may overlap.
pub fn Space.copy_within(edit self, from: Size, to: Size, size: Size) {
  require from + size <= @used, to + size <= @used

  @active.copy_items(from, to, size)
}

// Zeroes a block whose object has moved to another space.
pub fn Space.erase(edit self, offset: Size, size: Size) {
  require offset + size <= @used
  claim every at, byte in @active {
    byte == if offset <= at < offset + size { 0 } else { (old @active)[at] }
  }

  @active[offset..offset + size].fill(0)
}

// Copies a survivor to the spare half, and returns the offset that it will have after the flip.
pub fn Space.keep(edit self, offset: Size, size: Size) -> u32 {
  require offset + size <= @used, @moved + size <= @spare.size
  claim result == old @moved and @moved == result + size
  claim every at in 0..size { @spare[result + at] == @active[offset + at] }
  claim every at in 0..Int(result) { @spare[at] == (old @spare)[at] }
  claim @active == old @active

  to = @moved
  @spare[to..to + size].copy_from(@active[offset..offset + size])
  @moved += size
  u32(to)
}

// Ends a collection. The blocks that were kept become the active half, and the other is zeroed.
pub fn Space.flip(edit self) {
  claim @active == old @spare and @used == old @moved
  claim every byte in @spare { byte == 0 }
  claim @is_flipped != old @is_flipped

  @active[..@used].fill(0)
  swap(edit @active, edit @spare)
  @used = @moved
  @moved = 0
  @is_flipped = not @is_flipped
}

// An address counts from the start of the first half, whichever half is active.
pub fn Space.address(self, offset: Size) -> Int {
  if @is_flipped { @capacity() + offset } else { offset }
}

pub fn Space.byte_at(self, address: Int) -> u8? {
  is_second_half = address >= @capacity()
  offset = if is_second_half { address - @capacity() } else { address }
  if is_second_half == @is_flipped { try @active.get(offset) } else { try @spare.get(offset) }
}

// Searches both halves, including what isn't handed out.
pub fn Space.count_copies(self, pattern: [u8]) -> Int {
  @active.find_all_bytes(pattern).size + @spare.find_all_bytes(pattern).size
}
