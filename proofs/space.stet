part of space

// Gaps that don't overlap have no more bytes below an address than there are.
proof fn gaps_fit(gaps: [MapEntry<Address, Address>], limit: Int) {
  require limit >= 0
  require every i, a in gaps {
    every j, b in gaps { i == j or a.value <= b.key or b.value <= a.key }
  }

  claim gaps.sum(gap => max(0, min(gap.value, limit) - gap.key)) <= limit
  decreases limit

  if limit > 0 {
    gaps_fit(gaps, limit - 1)

    // One more byte is in at most one gap.
    prove gaps.sum(gap => max(0, min(gap.value, limit) - gap.key))
      == gaps.sum(gap => max(0, min(gap.value, limit - 1) - gap.key))
        + gaps.count(gap => gap.key <= limit - 1 < gap.value)
  }
}

proof fn size_is_an_address(space: Space) {
  require space.is_valid()
  claim 0 <= space.size <= memory.max_size

  gaps_fit(space.end_by_start.entry_list(), memory.max_size)
}
