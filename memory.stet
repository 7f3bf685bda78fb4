// Simulated memory, which keeps its contents when the processor resets.

// Sizes are stored in 32 bits.
pub const max_size = 0xffff_ffff

// A position in a memory, or a number of bytes that one could hold.
pub type Address = Int where 0 <= it <= max_size

// The bytes from start up to, but not including, end.
pub data Extent { start: Address, end: Address } where start < end

pub fn Extent.size(self) -> Address { @end - @start }

pub spec fn Extent.is_apart_from(self, other: Extent) -> Bool {
  @end <= other.start or other.end <= @start
}

pub spec fn Extent.is_apart_from_all(self, others: [Extent]) -> Bool {
  every other in others { @is_apart_from(other) }
}

pub spec fn Extent.is_in(self, other: Extent) -> Bool {
  other.start <= @start and @end <= other.end
}

pub spec fn Extent.is_aligned(self) -> Bool { @start % 16 == 0 and @end % 16 == 0 }

pub spec fn Extent.of(self, bytes: [u8]) -> [u8] {
  if @end <= bytes.size { bytes[@start..@end] } else { [] }
}

pub spec fn are_apart(extents: [Extent]) -> Bool {
  every i, a in extents {
    every j, b in extents { i == j or a.is_apart_from(b) }
  }
}

// The memory has the same size, and the same bytes everywhere but from start to end.
pub spec fn only_changed(before: [u8], after: [u8], start: Int, end: Int) -> Bool {
  after.size == before.size
    and every at in 0..before.size { start <= at < end or after[at] == before[at] }
}

pub proof fn same_part(before: [u8], after: [u8], whole: Extent, part: Extent) {
  require whole.end <= before.size, whole.of(after) == whole.of(before), part.is_in(whole)
  claim part.of(after) == part.of(before)
}

pub type Memory {
  pub readonly bytes: List<u8>,
  // How many more bytes can be stored before the reset, if one is scheduled.
  stores_left: Size? = none,
  // Whether a scheduled reset has cut a store short.
  pub readonly was_interrupted: Bool = false,
} where bytes.size <= max_size
  claim if @was_interrupted { @stores_left == 0 }

// Returns a memory that's full of zeros.
pub fn Memory.new(size: Address) -> Memory { Memory { bytes: List.filled(size, u8(0)) } }

// Returns a memory that holds these bytes, such as a saved image, or the noise after a power cut.
pub fn Memory.of(take bytes: List<u8>) -> Memory {
  require bytes.size <= max_size

  Memory { bytes }
}

// Simulates a stray particle.
pub fn Memory.flip_bit(edit self, at: Address, bit: Int) {
  require at < @bytes.size, 0 <= bit < 8

  @bytes[at] ^= u8(1) << bit
}

// Schedules a reset. After this many more bytes have been stored, the memory stops changing, as if
// the processor had halted there, even in the middle of a call. One that has halted stays so.
pub fn Memory.interrupt_after(edit self, byte_count: Size) {
  if not @was_interrupted { @stores_left = byte_count }
}

// Ends the reset, so that stores work again.
pub fn Memory.restart(edit self) {
  @stores_left = none
  @was_interrupted = false
}

// Stores the bytes in order of address. A reset can come between any two of them.
pub fn Memory.store(edit self, at: Address, data: [u8]) {
  require at + data.size <= @bytes.size
  spec stored = min(data.size, (old @stores_left) else data.size)
  claim only_changed(old @bytes, @bytes, at, at + stored)
  claim appears_at(@bytes, data[..stored], at)
  claim @was_interrupted == (old @was_interrupted or stored < data.size)
  claim @stores_left == if old @stores_left is some(left) { some(left - stored) } else { none }

  count = @count_stores(data.size)
  @bytes[at..at + count].copy_from(data[..count])
}

// Stores the bytes from the last to the first.
internal fn Memory.store_backward(edit self, at: Address, data: [u8]) {
  require at + data.size <= @bytes.size
  claim only_changed(old @bytes, @bytes, at, at + data.size)
  claim @was_interrupted or (not old @was_interrupted and appears_at(@bytes, data, at))

  skipped = data.size - @count_stores(data.size)
  @bytes[at + skipped..at + data.size].copy_from(data[skipped..])
}

// Stores bytes from another part of the memory, just as `store_backward` would.
internal fn Memory.copy_within(edit self, from: Address, to: Address, size: Address) {
  require from + size <= @bytes.size, to + size <= @bytes.size
  require from + size <= to or to + size <= from
  claim only_changed(old @bytes, @bytes, to, to + size)
  claim @was_interrupted
    or (not old @was_interrupted and appears_at(@bytes, (old @bytes)[from..from + size], to))

  skipped = size - @count_stores(size)
  @bytes.copy_items(from + skipped, to + skipped, size - skipped)
}

// Returns how many of the next bytes are stored before the reset.
fn Memory.count_stores(edit self, size: Size) -> Size {
  left = @stores_left else return size
  count = min(size, left)
  @stores_left = left - count
  if count < size { @was_interrupted = true }
  count
}
