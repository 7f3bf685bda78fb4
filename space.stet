// Keeps track of free space. It's never stored in the memory, as each recovery rebuilds it.

import sorted { SortedSet }
import ./memory { Address, Extent }

// Free space is a set of gaps, no two of which touch. Each is listed three ways.
pub type Space {
  end_by_start: Map<Address, Address>,
  start_by_end: Map<Address, Address>,
  by_size: SortedSet<(Address, Address)>,  // Each gap's size and start.
  pub readonly size: Int,
}

pub fn Space.new() -> Space {
  Space { end_by_start: Map(), start_by_end: Map(), by_size: SortedSet.new(), size: 0 }
}

// Takes the start of the smallest gap that's large enough, which saves large gaps for large blocks.
pub fn Space.reserve(edit self, size: Int) -> Extent? {
  require size > 0

  start = try @best_fit(try Address.of(size))
  gap = Extent { start, end: @end_by_start[start] }
  taken = Extent { start, end: start + size }
  @remove_gap(gap)
  if taken.end < gap.end { @add_gap(Extent { start: taken.end, end: gap.end }) }
  taken
}

fn Space.best_fit(self, size: Address) -> Address? {
  for (_, start) in @by_size.iter().at_least((size, 0)) { return start }
  none
}

// Adds an extent, none of which is free already, and joins it to the gaps that it touches.
pub fn Space.release(edit self, extent: Extent) {
  start = @start_by_end.get(extent.start) else extent.start
  end = @end_by_start.get(extent.end) else extent.end
  if start != extent.start { @remove_gap(Extent { start, end: extent.start }) }
  if end != extent.end { @remove_gap(Extent { start: extent.end, end }) }
  @add_gap(Extent { start, end })
}

fn Space.add_gap(edit self, gap: Extent) {
  @end_by_start[gap.start] = gap.end
  @start_by_end[gap.end] = gap.start
  _ = @by_size.add((gap.size(), gap.start))
  @size += gap.size()
}

fn Space.remove_gap(edit self, gap: Extent) {
  @end_by_start.swap_remove(gap.start)
  @start_by_end.swap_remove(gap.end)
  _ = @by_size.remove((gap.size(), gap.start))
  @size -= gap.size()
}
