part of arena

// Storing, updating or erasing one block leaves the rest of an arena as it was.
pub proof fn rewriting_is_safe(before: Arena, after: Arena, extent: Extent) {
  spec was = before.memory.bytes
  spec now = after.memory.bytes

  require before.is_valid() and before.protects(extent)
  require identical(after, before.with_memory(after.memory))
  require memory.only_changed(was, now, extent.start, extent.end)
  require after.memory.was_interrupted
    or (not before.memory.was_interrupted
      and scan.looks_at(was, extent.start)
      and scan.looks_at(was, extent.end)
      and (format.is_block(extent.of(now), extent.start) or scan.is_blank(now, extent)))

  claim after.is_valid() and after.protects(extent)
  claim every other: Extent {
    if other.is_apart_from(extent) { after.still_protects(before, other) }
  }

  claim after.memory.was_interrupted or scan.has_no_new_blocks(was, now, extent)
  claim if not after.memory.was_interrupted {
    if scan.is_blank(now, extent) {
      after.only_loses(before) and every other: Extent {
        if scan.is_found(now, other) { other.is_apart_from(extent) }
      }
    } else {
      scan.is_found(now, extent)
    }
  }

  if not after.memory.was_interrupted {
    scan.rewriting_is_local(was, now, extent)
    scan.vacant_room_stays_so(was, now, extent)
  }
}

proof fn parts_are_vacant(arena: Arena, room: Extent, part: Extent) {
  require arena.protects(room), arena.is_vacant(room), part.is_in(room)
  require (part.start - room.start) % 16 == 0, part.size() % 16 == 0
  claim arena.protects(part) and arena.is_vacant(part)
}

// Storing a block in vacant room.
proof fn filling_is_safe(before: Arena, after: Arena, extent: Extent) {
  spec was = before.memory.bytes
  spec now = after.memory.bytes

  require before.is_valid(), before.protects(extent), before.is_vacant(extent)
  require identical(after, before.with_memory(after.memory))
  require memory.only_changed(was, now, extent.start, extent.end)
  require after.memory.was_interrupted
    or (not before.memory.was_interrupted and format.is_block(extent.of(now), extent.start))

  claim after.is_valid() and after.protects(extent)
  claim every other: Extent {
    if other.is_apart_from(extent) {
      after.still_protects(before, other)
        and (after.is_vacant(other) or not before.is_vacant(other))
    }
  }

  claim after.memory.was_interrupted
    or (scan.has_no_new_blocks(was, now, extent) and scan.is_found(now, extent))

  if not after.memory.was_interrupted { scan.vacant_room_is_blank(was, extent) }

  rewriting_is_safe(before, after, extent)
}

// Storing anything but a mark in vacant room, which may be free, changes no block.
proof fn blanking_is_safe(before: Arena, after: Arena, extent: Extent) {
  spec was = before.memory.bytes
  spec now = after.memory.bytes

  require before.is_valid(), before.is_vacant(extent), extent.end <= was.size
  require extent.is_apart_from_all(before.wrecks)
  require identical(after, before.with_memory(after.memory))
  require scan.stays_blank(before.memory, after.memory, extent)

  claim after.is_valid() and after.is_vacant(extent) and after.only_loses(before)
  claim every other: Extent {
    if other.is_apart_from(extent) { after.still_protects(before, other) }
  }

  if not before.memory.was_interrupted {
    scan.vacant_room_is_blank(was, extent)
    scan.rewriting_is_local(was, now, extent)
    scan.vacant_room_stays_so(was, now, none)
    wreck_index.none_is_missed_later(before.wreck_index, before.wrecks, was, now, none)
  }
}

proof fn erasing_is_safe(before: Arena, after: Arena, extent: Extent) {
  spec was = before.memory.bytes
  spec now = after.memory.bytes

  require before.is_valid(), before.protects(extent), before.can_erase(extent)
  require identical(after, before.with_memory(after.memory))
  require scan.stays_blank(before.memory, after.memory, extent)
  require if extent.is_aligned() and not after.memory.was_interrupted { scan.is_blank(now, extent) }
  require if extent.is_aligned() and scan.is_plain(was, extent) {
    now == was or scan.is_blank(now, extent)
  }

  claim after.is_valid() and after.is_vacant(extent) and after.only_loses(before)
  claim after.has_erased(extent)
  claim every other: Extent {
    if other.is_apart_from(extent) { after.still_protects(before, other) }
  }

  if before.is_vacant(extent) {
    blanking_is_safe(before, after, extent)
  } else {
    scan.steps_are_apart(was, extent)
    rewriting_is_safe(before, after, extent)
    prove after.only_loses(before) by {
      if scan.is_blank(now, extent) { scan.rewriting_is_local(was, now, extent) }
    }
  }
}

proof fn erasing_a_wreck_is_safe(before: Arena, after: Arena, wreck: Extent) {
  spec was = before.memory.bytes
  spec now = after.memory.bytes

  require before.is_valid(), before.wrecks.has(wreck)
  require identical(after, before.with_memory(after.memory))
  require scan.stays_blank(before.memory, after.memory, wreck)
  require if wreck.is_aligned() and not after.memory.was_interrupted { scan.is_blank(now, wreck) }
  require if wreck.is_aligned() and scan.is_plain(was, wreck) {
    now == was or scan.is_blank(now, wreck)
  }

  claim after.is_valid() and after.only_loses(before) and after.has_erased(wreck)
  claim every other: Extent { after.still_protects(before, other) }

  // If there were no wrecks, it would be erased as any block is.
  spec bare = Arena { ..before, wrecks: [], wreck_index: WreckIndex.new() }
  spec erased = bare.with_memory(after.memory)
  erasing_is_safe(bare, erased, wreck)
  prove every other in before.wrecks { other == wreck or erased.still_protects(bare, other) }
}

proof fn scarring_is_safe(before: Arena, after: Arena, extent: Extent) {
  spec was = before.memory.bytes
  spec now = after.memory.bytes

  require before.is_valid(), before.protects(extent), before.is_step(extent), extent.size() >= 48
  require identical(after, before.with_memory(after.memory))
  require memory.only_changed(was, now, extent.start + 40, extent.start + 48)
  require now == was or not format.has_seal(extent.of(now))
  require if before.memory.was_interrupted { after.memory.was_interrupted and now == was }

  claim after.is_valid() and after.protects(extent) and after.is_step(extent)
  claim after.only_loses(before)
  claim every other: Extent {
    if other.is_apart_from(extent) { after.still_protects(before, other) }
  }

  if not before.memory.was_interrupted {
    prove scan.is_found(was, extent)
    prove format.is_as_before(extent.of(now), extent.of(was))
    prove format.is_block(extent.of(now), extent.start)
    scan.steps_are_apart(was, extent)
    scan.rewriting_is_local(was, now, extent)
    prove scan.has_no_new_blocks(was, now, none)
  }

  rewriting_is_safe(before, after, extent)
}

pub spec fn Arena.with_memory(self, memory: Memory) -> Arena { Arena { ..self, memory } }
