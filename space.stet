// Keeps track of free space. It's never stored in the memory, as each recovery rebuilds it.

part proofs/space

import sorted { SortedMap }
import ./memory { Address, Extent }

// Free space is a set of gaps, no two of which touch. Each is listed three ways.
pub type Space {
  end_by_start: Map<Address, Address>,
  start_by_end: Map<Address, Address>,
  by_size: SortedMap<(Address, Address), ()>,  // Each gap's size and start.
  pub readonly size: Int,
}

pub fn Space.new() -> Space {
  claim result.is_valid() and result.fits_before(0) and result.is_aligned()
  claim every extent: Extent { result.excludes(extent) }

  Space { end_by_start: Map(), start_by_end: Map(), by_size: SortedMap.new(), size: 0 }
}

// Takes the start of the smallest gap that's large enough, which saves large gaps for large blocks.
pub fn Space.reserve(edit self, size: Int) -> Extent? {
  require size > 0
  proved require @is_valid()
  claim @is_valid()
  claim if (old self).is_aligned() and size % 16 == 0 {
    @is_aligned() and if result is some(taken) { taken.is_aligned() }
  }

  claim every end: Int {
    if (old self).fits_before(end) { @fits_before(end) }
  }

  claim every other: Extent {
    if (old self).excludes(other) { @excludes(other) }
  }

  claim if result is some(taken) {
    taken.size() == size and @excludes(taken) and (old self).has_gap_around(taken)
  }

  start = try @best_fit(try Address.of(size))
  gap = Extent { start, end: @end_by_start[start] }
  if gap.size() < size { panic("by_size has each gap's true size") }
  taken = Extent { start, end: start + size }
  @remove_gap(gap)
  if taken.end < gap.end { @add_gap(Extent { start: taken.end, end: gap.end }) }
  taken
}

// Takes just this extent, if it's at the start or the end of a gap. One that's free and next to a
// block always is.
pub fn Space.reserve_at(edit self, extent: Extent) -> Bool {
  proved require @is_valid()
  claim @is_valid()
  claim if (old self).is_aligned() and extent.is_aligned() { @is_aligned() }
  claim every end: Int {
    if (old self).fits_before(end) { @fits_before(end) and (not result or extent.end <= end) }
  }

  claim every other: Extent {
    if (old self).excludes(other) {
      @excludes(other) and (not result or other.is_apart_from(extent))
    }
  }

  claim if result { @excludes(extent) }

  start = @start_by_end.get(extent.end) else extent.start
  end = @end_by_start.get(start) else return false
  if extent.start < start or end < extent.end { return false }
  @remove_gap(Extent { start, end })
  if start < extent.start { @add_gap(Extent { start, end: extent.start }) }
  if extent.end < end { @add_gap(Extent { start: extent.end, end }) }
  true
}

// Returns the gap that starts here, if there is one.
pub fn Space.gap_at(self, start: Address) -> Extent? {
  proved require @is_valid()

  Extent { start, end: try @end_by_start.get(start) }
}

fn Space.best_fit(self, size: Address) -> Address? {
  for gap in @by_size.iter().at_least((size, 0)) { return gap.key.1 }
  none
}

// Adds an extent, none of which is free already, and joins it to the gaps that it touches.
pub fn Space.release(edit self, extent: Extent) {
  proved require @is_valid() and @excludes(extent)
  claim @is_valid()
  claim if (old self).is_aligned() and extent.is_aligned() { @is_aligned() }
  claim every end: Int {
    if (old self).fits_before(end) and extent.end <= end { @fits_before(end) }
  }

  claim every other: Extent {
    if (old self).excludes(other) and other.is_apart_from(extent) { @excludes(other) }
  }

  start = @start_by_end.get(extent.start) else extent.start
  end = @end_by_start.get(extent.end) else extent.end
  if start != extent.start { @remove_gap(Extent { start, end: extent.start }) }
  if end != extent.end { @remove_gap(Extent { start: extent.end, end }) }
  @add_gap(Extent { start, end })
}

fn Space.add_gap(edit self, gap: Extent) {
  proved require @is_valid() and @excludes(gap)

  // A SortedMap panics at 2^48 entries. The prover doesn't see that this one's size rules it out.
  claim never panics except [sorted.SortedMap.count_one_more]
  claim @by_size.size <= 1 << 32
  claim @is_valid() and @end_by_start.get(gap.start) == gap.end
  claim every start: Address {
    start == gap.start or @end_by_start.get(start) == (old @end_by_start).get(start)
  }

  proof size_is_an_address(self)
  prove not @end_by_start.has(gap.start) and not @start_by_end.has(gap.end)
  prove not @by_size.has((gap.size(), gap.start))
  @end_by_start[gap.start] = gap.end
  @start_by_end[gap.end] = gap.start
  _ = @by_size.put((gap.size(), gap.start), ())
  @size += gap.size()
}

fn Space.remove_gap(edit self, gap: Extent) {
  proved require @is_valid() and @end_by_start.get(gap.start) == gap.end
  claim never panics
  claim @is_valid() and not @end_by_start.has(gap.start)
  claim every start: Address {
    start == gap.start or @end_by_start.get(start) == (old @end_by_start).get(start)
  }

  proof size_is_an_address(self)
  @end_by_start.swap_remove(gap.start)
  @start_by_end.swap_remove(gap.end)
  _ = @by_size.remove((gap.size(), gap.start))
  @size -= gap.size()
}

// The two maps list the same gaps, and those don't overlap.
pub spec fn Space.is_valid(self) -> Bool {
  (every start, end in @end_by_start { start < end and @start_by_end.get(end) == start })
    and (every end, start in @start_by_end { @end_by_start.get(start) == end })
    and (every start, end in @end_by_start {
      every other, _ in @end_by_start { other <= start or end <= other }
    })
    and @has_true_totals()
}

spec fn Space.has_true_totals(self) -> Bool {
  opaque

  @size == @end_by_start.entry_list().sum(gap => gap.value - gap.key)
    and @by_size.is_valid()
    and @by_size.size == @end_by_start.size
    and (every start, end in @end_by_start { start < end and @by_size.has((end - start, start)) })
    and every gap in @by_size.entries() {
      @end_by_start.get(gap.key.1) is some(end) and end == gap.key.0 + gap.key.1
    }
}

pub spec fn Space.is_aligned(self) -> Bool {
  every start, end in @end_by_start { start % 16 == 0 and end % 16 == 0 }
}

// No byte of the extent is free.
pub spec fn Space.excludes(self, extent: Extent) -> Bool {
  every start, end in @end_by_start { end <= extent.start or extent.end <= start }
}

pub spec fn Space.has_gap_around(self, extent: Extent) -> Bool {
  @end_by_start.get(extent.start) is some(end) and extent.end <= end
}

pub spec fn Space.fits_before(self, limit: Int) -> Bool {
  every _, end in @end_by_start { end <= limit }
}
