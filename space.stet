// Keeps track of free space. It's never stored in the memory, as each recovery rebuilds it.

import sorted { SortedSet }
import ./memory { Address, Extent }

// Free space is a set of gaps, no two of which touch. Each is listed three ways.
pub type Space {
  end_by_start: Map<Address, Address>,
  start_by_end: Map<Address, Address>,
  by_size: SortedSet<(Address, Address)>,  // Each gap's size and start.
  pub readonly size: Int,
}

pub fn Space.new() -> Space {
  claim result.is_valid() and result.fits_before(0)
  claim every extent: Extent { result.excludes(extent) }

  Space { end_by_start: Map(), start_by_end: Map(), by_size: SortedSet.new(), size: 0 }
}

// Takes the start of the smallest gap that's large enough, which saves large gaps for large blocks.
pub fn Space.reserve(edit self, size: Int) -> Extent? {
  require size > 0
  proved require @is_valid()
  claim @is_valid()
  claim every end: Int {
    if (old self).fits_before(end) { @fits_before(end) }
  }

  claim every other: Extent {
    if (old self).excludes(other) { @excludes(other) }
  }

  claim if result is some(taken) {
    taken.size() == size and @excludes(taken) and (old self).has_gap_around(taken)
  }

  start = try @best_fit(try Address.of(size))
  gap = Extent { start, end: @end_by_start[start] }
  if gap.size() < size { panic("by_size has each gap's true size") }
  taken = Extent { start, end: start + size }
  @remove_gap(gap)
  if taken.end < gap.end { @add_gap(Extent { start: taken.end, end: gap.end }) }
  taken
}

fn Space.best_fit(self, size: Address) -> Address? {
  for (_, start) in @by_size.iter().at_least((size, 0)) { return start }
  none
}

// Adds an extent, none of which is free already, and joins it to the gaps that it touches.
pub fn Space.release(edit self, extent: Extent) {
  proved require @is_valid() and @excludes(extent)
  claim @is_valid()
  claim every end: Int {
    if (old self).fits_before(end) and extent.end <= end { @fits_before(end) }
  }

  claim every other: Extent {
    if (old self).excludes(other) and other.is_apart_from(extent) { @excludes(other) }
  }

  start = @start_by_end.get(extent.start) else extent.start
  end = @end_by_start.get(extent.end) else extent.end
  if start != extent.start { @remove_gap(Extent { start, end: extent.start }) }
  if end != extent.end { @remove_gap(Extent { start: extent.end, end }) }
  @add_gap(Extent { start, end })
}

fn Space.add_gap(edit self, gap: Extent) {
  @end_by_start[gap.start] = gap.end
  @start_by_end[gap.end] = gap.start
  _ = @by_size.add((gap.size(), gap.start))
  @size += gap.size()
}

fn Space.remove_gap(edit self, gap: Extent) {
  @end_by_start.swap_remove(gap.start)
  @start_by_end.swap_remove(gap.end)
  _ = @by_size.remove((gap.size(), gap.start))
  @size -= gap.size()
}

// The two maps list the same gaps, and those don't overlap.
pub spec fn Space.is_valid(self) -> Bool {
  (every start, end in @end_by_start { start < end and @start_by_end.get(end) == start })
    and (every end, start in @start_by_end { @end_by_start.get(start) == end })
    and every start, end in @end_by_start {
      every other, _ in @end_by_start { other <= start or end <= other }
    }
}

// No byte of the extent is free.
pub spec fn Space.excludes(self, extent: Extent) -> Bool {
  every start, end in @end_by_start { end <= extent.start or extent.end <= start }
}

pub spec fn Space.has_gap_around(self, extent: Extent) -> Bool {
  @end_by_start.get(extent.start) is some(end) and extent.end <= end
}

pub spec fn Space.fits_before(self, limit: Int) -> Bool {
  every _, end in @end_by_start { end <= limit }
}
