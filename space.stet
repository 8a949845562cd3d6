// A region of simulated memory in two halves. Blocks are handed out from the active half, and a
// collection moves the survivors to the inactive half and zeroes all that they left.
import ./objects { Id }

// Offsets are kept in 32 bits.
pub type Capacity = Int where 0 <= it < 1 << 32

// What proofs know of a block. They find it by its owner, which is why the methods are told that.
pub data Block { offset: Size, size: Size }

// Neither list ever grows, since a list that did would leave a copy in the host's freed memory.
pub type Space {
  pub readonly active: List<u8>,
  pub readonly inactive: List<u8>,
  pub readonly used: Capacity = 0,
  // How much of the inactive half the survivors fill. It's 0 between collections.
  pub readonly moved: Capacity = 0,
  pub readonly is_flipped: Bool = false,
  blocks: ProofOnly<SpecMap<Id, Block>> = proof_only(SpecMap<Id, Block>()),
  kept: ProofOnly<SpecMap<Id, Block>> = proof_only(SpecMap<Id, Block>()),
}
  claim @inactive.size == @active.size and @active.size < 1 << 32
  claim @used <= @active.size and @moved <= @inactive.size
  // Memory that isn't handed out holds nothing.
  claim every at in @used..@active.size { @active[at] == 0 }
  claim every at in @moved..@inactive.size { @inactive[at] == 0 }
  claim are_apart(@blocks, @used) and are_apart(@kept, @moved)
  claim leave_no_gap(@kept, @moved)

pub spec fn Block.includes(self, offset: Int, size: Int) -> Bool {
  @offset <= offset and offset + size <= @offset + @size
}

// No two blocks overlap, and none goes past the end.
spec fn are_apart(blocks: SpecMap<Id, Block>, end: Int) -> Bool {
  opaque
  every id: Id {
    if blocks.get(id) is some(a) {
      a.offset + a.size <= end and every other: Id {
        if other != id and blocks.get(other) is some(b) {
          a.offset + a.size <= b.offset or b.offset + b.size <= a.offset
        }
      }
    }
  }
}

spec fn is_in_a_block(blocks: SpecMap<Id, Block>, offset: Int) -> Bool {
  any id: Id { blocks.get(id) is some(block) and block.includes(offset, 1) }
}

spec fn leave_no_gap(blocks: SpecMap<Id, Block>, end: Int) -> Bool {
  opaque
  every offset in 0..end { is_in_a_block(blocks, offset) }
}

// Every byte that's been handed out is in some owner's block.
pub spec fn Space.has_no_strays(self) -> Bool { leave_no_gap(@blocks, @used) }

pub spec fn Space.block(self, owner: Id) -> Block? { @blocks.get(owner) }

pub spec fn Space.kept_block(self, owner: Id) -> Block? { @kept.get(owner) }

spec fn bytes_in(half: [u8], block: Block?) -> [u8] {
  opaque
  if block is some(own) and own.offset + own.size <= half.size {
    half[own.offset..own.offset + own.size]
  } else {
    []
  }
}

pub spec fn Space.contents(self, owner: Id) -> [u8] { bytes_in(@active, @block(owner)) }

pub proof fn Space.locate(self, owner: Id) {
  claim if @block(owner) is some(block) {
    block.offset + block.size <= @used
      and @contents(owner) == @active[block.offset..block.offset + block.size]
  }
}

pub proof fn Space.has_an_owner(self, offset: Int) {
  require @has_no_strays(), 0 <= offset < @used
  claim any id: Id { @block(id) is some(block) and block.includes(offset, 1) }
}

pub spec fn Space.kept_contents(self, owner: Id) -> [u8] { bytes_in(@inactive, @kept_block(owner)) }

// The bytes with a part of them replaced.
pub spec fn overwritten(bytes: [u8], at: Int, part: [u8]) -> [u8] {
  if 0 <= at <= bytes.size - part.size {
    bytes[..at] + part + bytes[at + part.size..]
  } else {
    bytes
  }
}

// No other block has moved or changed, and no collection has begun.
pub spec fn differ_only_for(before: Space, after: Space, owner: Id) -> Bool {
  after.capacity() == before.capacity()
    and after.is_flipped == before.is_flipped
    and after.moved == before.moved
    and every id: Id {
      after.kept_block(id) == before.kept_block(id)
        and (id == owner
          or (after.block(id) == before.block(id) and after.contents(id) == before.contents(id)))
    }
}

pub fn Space.new(capacity: Capacity) -> Space {
  claim result.has_no_strays() and result.active.size == capacity
  claim every id: Id { result.block(id) is none and result.kept_block(id) is none }

  Space { active: List.filled(capacity, u8(0)), inactive: List.filled(capacity, u8(0)) }
}

pub fn Space.capacity(self) -> Size { @active.size }

pub fn Space.room(self) -> Int { @active.size - @used }

// Hands out a block of zeros, and returns its offset.
pub fn Space.allocate(edit self, _owner: Id, size: Size) -> u32 {
  require size <= @room()
  claim result == old @used and @used == result + size
  claim every at in Int(result)..@used { @active[at] == 0 }
  claim @block(_owner) == Block { offset: result, size }
  claim @contents(_owner) == repeated_byte(0, size)
  claim differ_only_for(old self, self, _owner)
  claim if (old self).has_no_strays() and (old self).block(_owner) is none { @has_no_strays() }

  offset = u32(@used)
  @used += size
  @blocks = proof_only(@blocks.with_entry(_owner, Block { offset, size }))
  offset
}

pub fn Space.write(edit self, _owner: Id, offset: Size, bytes: [u8]) {
  require offset + bytes.size <= @used
  proved require @block(_owner) is some(block) and block.includes(offset, bytes.size)
  claim is_written(old self, self, _owner, offset, bytes)

  @active[offset..offset + bytes.size].copy_from(bytes)
}

// The bytes have been put in the owner's block, and nothing else has changed.
pub spec fn is_written(before: Space, after: Space, owner: Id, offset: Int, bytes: [u8]) -> Bool {
  before.block(owner) is some(block)
    and after.block(owner) == block
    and after.contents(owner) == overwritten(before.contents(owner), offset - block.offset, bytes)
    and after.has_no_strays() == before.has_no_strays()
    and differ_only_for(before, after, owner)
}

// The two ranges may overlap. It's the second that has to be in the owner's block.
pub fn Space.copy_within(edit self, _owner: Id, from: Size, to: Size, size: Size) {
  require from + size <= @used, to + size <= @used
  proved require @block(_owner) is some(block) and block.includes(to, size)
  claim is_written(old self, self, _owner, to, (old @active)[from..from + size])

  @active.copy_items(from, to, size)
}

pub fn Space.write_zeros(edit self, _owner: Id, offset: Size, size: Size) {
  require offset + size <= @used
  proved require @block(_owner) is some(block) and block.includes(offset, size)
  claim is_written(old self, self, _owner, offset, repeated_byte(0, size))

  @active[offset..offset + size].fill(0)
}

// Zeroes a block whose object has moved to another space.
pub fn Space.wipe_moved_block(edit self, _owner: Id, offset: Size, size: Size) {
  require offset + size <= @used
  proved require @block(_owner) == Block { offset, size }
  claim differ_only_for(old self, self, _owner)
  claim every at, byte in @active {
    byte == if offset <= at < offset + size { 0 } else { (old @active)[at] }
  }

  @active[offset..offset + size].fill(0)
}

// Copies a survivor to the inactive half, and returns the offset that it will have after the flip.
pub fn Space.keep(edit self, _owner: Id, offset: Size, size: Size) -> u32 {
  require offset + size <= @used, @moved + size <= @inactive.size
  proved require @block(_owner) == Block { offset, size } and @kept_block(_owner) is none
  claim result == old @moved and @moved == result + size
  claim every at in 0..size { @inactive[result + at] == @active[offset + at] }
  claim every at in 0..Int(result) { @inactive[at] == (old @inactive)[at] }
  claim @active == old @active
  claim @kept_block(_owner) == Block { offset: result, size }
  claim @kept_contents(_owner) == @contents(_owner)
  claim every id: Id {
    @block(id) == (old self).block(id)
      and (id == _owner
        or (@kept_block(id) == (old self).kept_block(id)
          and @kept_contents(id) == (old self).kept_contents(id)))
  }

  to = @moved
  @inactive[to..to + size].copy_from(@active[offset..offset + size])
  @moved += size
  @kept = proof_only(@kept.with_entry(_owner, Block { offset: to, size }))
  u32(to)
}

// Ends a collection. The blocks that were kept become the active half, and the other is zeroed.
pub fn Space.flip(edit self) {
  claim @active == old @inactive and @used == old @moved
  claim every byte in @inactive { byte == 0 }
  claim @is_flipped != old @is_flipped
  claim @has_no_strays()
  claim every id: Id {
    @block(id) == (old self).kept_block(id)
      and @contents(id) == (old self).kept_contents(id)
      and @kept_block(id) is none
  }

  @active[..@used].fill(0)
  swap(edit @active, edit @inactive)
  @used = @moved
  @moved = 0
  @is_flipped = not @is_flipped
  @blocks = @kept
  @kept = proof_only(SpecMap<Id, Block>())
}

// An address counts from the start of the first half, whichever half is active.
pub fn Space.address(self, offset: Size) -> Int {
  if @is_flipped { @capacity() + offset } else { offset }
}

pub fn Space.byte_at(self, address: Int) -> u8? {
  is_second_half = address >= @capacity()
  offset = if is_second_half { address - @capacity() } else { address }
  if is_second_half == @is_flipped { try @active.get(offset) } else { try @inactive.get(offset) }
}

// Searches both halves, including what isn't handed out.
pub fn Space.count_copies(self, pattern: [u8]) -> Int {
  copies_in(@active, pattern) + copies_in(@inactive, pattern)
}

fn copies_in(half: [u8], pattern: [u8]) -> Int {
  if pattern.is_empty() { return 0 }
  var count = 0, start = 0
  while half[start..].find_bytes(pattern) is some(at) {
    count += 1
    start += at + pattern.size
  }

  count
}
