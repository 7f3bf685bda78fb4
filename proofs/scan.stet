part of scan

pub proof fn steps_over(bytes: [u8], start: Int, at: Int) {
  require looks_at(bytes, start), start <= at <= next_look(bytes, start)
  claim look_for(bytes, at) == if at < next_look(bytes, start) { start } else { at }
  decreases at - start

  if at > start { steps_over(bytes, start, at - 1) }
}

// A pass looks next where it should, and nowhere before that.
pub proof fn moves_on(bytes: [u8], start: Int) {
  require looks_at(bytes, start)
  claim looks_at(bytes, next_look(bytes, start))
  claim every at in start + 1..next_look(bytes, start) { not looks_at(bytes, at) }

  steps_over(bytes, start, next_look(bytes, start))
}

proof fn look_is_a_look(bytes: [u8], at: Int) {
  claim looks_at(bytes, look_for(bytes, at))
  decreases max(at, 0)

  if at > 0 { look_is_a_look(bytes, at - 1) }
}

pub proof fn steps_are_apart(bytes: [u8], step: Extent) {
  require is_step(bytes, step)
  claim step.is_aligned() and looks_at(bytes, step.end)
  claim every other: Extent {
    if is_step(bytes, other) { other == step or other.is_apart_from(step) }
  }

  moves_on(bytes, step.start)
}

// A pass looks at each end of an extent that's apart from every block.
pub proof fn looks_outside_blocks(bytes: [u8], extent: Extent) {
  require bytes.size <= memory.max_size, extent.is_aligned(), extent.end <= bytes.size
  require every other: Extent {
    if is_found(bytes, other) { other.is_apart_from(extent) }
  }

  claim looks_at(bytes, extent.start) and looks_at(bytes, extent.end)

  prove every at in extent.start..=extent.end {
    if at % 16 == 0 { looks_at(bytes, at) }
  } by {
    spec start = look_for(bytes, at)
    look_is_a_look(bytes, at)
    if start < at {
      prove is_found(bytes, Extent { start, end: next_look(bytes, start) })
    }
  }
}

proof fn same_block(before: [u8], after: [u8], at: Int) {
  require after.size == before.size, block_at(before, at).size > 0
  require every i in at..next_look(before, at) { after[i] == before[i] }
  claim block_at(after, at) == block_at(before, at)

  spec end = at + block_at(before, at).size
  prove after[at..end] == before[at..end]
}

proof fn same_step(before: [u8], after: [u8], extent: Extent, at: Int) {
  require is_rewritten(before, after, extent),
    looks_at(before, at),
    at < extent.start or at >= extent.end
  claim next_look(after, at) == next_look(before, at)
  claim at >= extent.end or next_look(before, at) <= extent.start
  claim is_loose(before, at)
    == (at + 16 <= after.size and has_mark(after, at) and block_at(after, at).size == 0)

  moves_on(before, at)
  if block_at(before, at).size > 0 { same_block(before, after, at) }
}

proof fn same_looks(before: [u8], after: [u8], extent: Extent, at: Int) {
  require is_rewritten(before, after, extent), at >= 0
  claim look_for(after, at)
    == if not extent.start <= at < extent.end {
      look_for(before, at)
    } else if is_block(extent.of(after), extent.start) {
      extent.start
    } else {
      at - at % 16
    }

  decreases at

  if is_block(extent.of(after), extent.start) {
    format.header_decides_size(after, extent.start, extent.end)
  }

  if at > 0 {
    same_looks(before, after, extent, at - 1)
    spec earlier = look_for(after, at - 1)
    if not extent.start <= at - 1 < extent.end {
      look_is_a_look(before, at - 1)
      moves_on(before, earlier)
      same_step(before, after, extent, earlier)
    }
  }
}

pub proof fn new_blocks_add_up(first: [u8], second: [u8], third: [u8]) {
  claim every added: Extent? {
    if (has_no_new_blocks(first, second, none) and has_no_new_blocks(second, third, added))
        or (has_no_new_blocks(first, second, added) and has_no_new_blocks(second, third, none))
        or (has_no_new_blocks(first, second, added) and has_no_new_blocks(second, third, added)) {
      has_no_new_blocks(first, third, added)
    }
  }
}

pub proof fn losses_add_up(first: Memory, second: Memory, third: Memory) {
  require only_loses(first, second), only_loses(second, third)
  claim only_loses(first, third)

  if has_no_decoys(first.bytes) {
    prove every extent: Extent {
      if is_found(second.bytes, extent) { is_plain(second.bytes, extent) }
    } by {
      stays_plain(first.bytes, second.bytes, extent)
    }
  }
}

proof fn stays_plain(before: [u8], after: [u8], extent: Extent) {
  require is_found(before, extent), is_plain(before, extent)
  require format.is_as_before(extent.of(after), extent.of(before))
  claim is_plain(after, extent)
}

// A block with the same bytes is still found, unless a new one hides it.
pub proof fn stays_found(before: [u8], after: [u8], extent: Extent) {
  require after.size <= memory.max_size, has_no_new_blocks(before, after, none)
  require is_found(before, extent), extent.of(after) == extent.of(before)
  claim is_found(after, extent)

  steps_are_apart(before, extent)
  format.header_decides_size(after, extent.start, extent.end)
  spec start = look_for(after, extent.start)
  look_is_a_look(after, extent.start)
  if start < extent.start {
    prove is_found(after, Extent { start, end: next_look(after, start) })
  }
}

// A change to whole steps leaves the rest of a pass as it was.
pub proof fn rewriting_is_local(before: [u8], after: [u8], extent: Extent) {
  require is_rewritten(before, after, extent)
  claim is_same_around(before, after, extent)
  claim has_no_new_blocks(before, after, extent)
  claim if is_blank(after, extent) {
    has_no_new_blocks(before, after, none) and not is_block(extent.of(after), extent.start)
  }

  claim if is_tidy(before, before.size) { is_tidy(after, after.size) }
  claim if extent.size() == 16 { is_step(after, extent) }
  claim every at: Int {
    if is_loose(after, at) { at >= extent.end and is_loose(before, at) }
  }

  if is_block(extent.of(after), extent.start) {
    format.header_decides_size(after, extent.start, extent.end)
  }

  prove every at in 0..=after.size {
    if extent.start < at < extent.end {
      looks_at(after, at) == (at % 16 == 0 and not is_block(extent.of(after), extent.start))
    } else {
      looks_at(after, at) == looks_at(before, at)
    }
  } by {
    same_looks(before, after, extent, at)
  }

  prove every at in 0..=after.size {
    if looks_at(before, at) and not extent.start <= at < extent.end {
      next_look(after, at) == next_look(before, at)
        and (at >= extent.end or next_look(before, at) <= extent.start)
        and is_loose(after, at) == is_loose(before, at)
    }
  } by {
    same_step(before, after, extent, at)
  }
}

pub proof fn vacant_room_is_blank(bytes: [u8], extent: Extent) {
  require extent.end <= bytes.size <= memory.max_size
  require is_vacant(bytes, extent), is_tidy(bytes, bytes.size)
  claim extent.is_aligned() and is_blank(bytes, extent)
  claim looks_at(bytes, extent.start) and looks_at(bytes, extent.end)

  prove every at in extent.start..extent.end {
    if at % 16 == 0 { not has_mark(bytes, at) }
  } by {
    looks_outside_blocks(bytes, Extent { start: at, end: extent.end })
    if block_at(bytes, at).size > 0 {
      prove is_found(bytes, Extent { start: at, end: next_look(bytes, at) })
    }
  }
}

pub proof fn vacant_room_stays_so(before: [u8], after: [u8], added: Extent?) {
  require has_no_new_blocks(before, after, added)
  claim every extent: Extent {
    if is_vacant(before, extent) and not (added is some(room) and not room.is_apart_from(extent)) {
      is_vacant(after, extent)
    }
  }
}

pub proof fn new_blocks_are_in(before: [u8], after: [u8], added: Extent?, room: Extent) {
  require has_no_new_blocks(before, after, added), added is not some(extent) or extent.is_in(room)
  claim has_no_new_blocks(before, after, room)
}
