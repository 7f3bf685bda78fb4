part of warmheap

proof fn only_twins_are_repaired(kept: Directory, opened: Period, bytes: [u8]) {
  require kept.can_all_survive(bytes), every serial in opened.repairs { kept.has_twin(serial) }
  claim if scan.has_no_twins(bytes) { opened.repairs.is_empty() }

  // The pass found each block that was kept, with the role that its entry gives.
  prove every _, entry in kept.entries {
    scan.is_found(bytes, entry.place.extent)
      and format.role_of(entry.place.extent.of(bytes)) == entry.place.role
  }
}

proof fn new_block_is_stored(entry: Entry, serial: Serial, stored: Arena, contents: [u8]) {
  require entry.is_held, stored.protects(entry.room())
  require stored.has_sealed(entry.place, serial, entry.tag, contents)
  require entry.has_spare == (entry.place.twin() is not none)
  require if entry.spare() is some(spare) { stored.has_sealed(spare, serial, entry.tag, contents) }
  claim entry.is_stored_in(stored, serial)
}

// Only this copy has changed, and it's still the same block unless a reset has stopped the stores.
spec fn is_updated(before: Arena, after: Arena, place: Place) -> Bool {
  (was, now) = (before.memory.bytes, after.memory.bytes)
  identical(after, before.with_memory(after.memory))
    and memory.only_changed(was, now, place.extent.start, place.extent.end)
    and (after.memory.was_interrupted
      or (not before.memory.was_interrupted
        and format.is_same_block(place.extent.of(was), place.extent.of(now), place)))
}

proof fn updating_a_copy_is_safe(
  before: Arena,
  after: Arena,
  serial: Serial,
  place: Place,
  tag: Tag,
  room: Extent,
) {
  spec extent = place.extent

  require before.is_valid(), before.protects(room), extent.is_in(room), before.is_step(extent)
  require before.memory.was_interrupted
    or format.is_stored(extent.of(before.memory.bytes), serial, place, tag)
  require is_updated(before, after, place)

  claim after.is_valid() and after.protects(room) and after.is_step(extent)
  claim every other: Extent {
    if other.is_apart_from(extent) { after.still_protects(before, other) }
  }

  claim after.memory.was_interrupted
    or (format.is_stored(extent.of(after.memory.bytes), serial, place, tag)
      and scan.has_no_new_blocks(before.memory.bytes, after.memory.bytes, room))

  if not after.memory.was_interrupted {
    prove format.is_stored(extent.of(after.memory.bytes), serial, place, tag)
  }

  arena.rewriting_is_safe(before, after, extent)
}

// The heap's claims hold again, and no other block has changed.
spec fn is_safely_updated(
  listed: Directory,
  before: Arena,
  after: Arena,
  last_serial: Serial,
  serial: Serial,
) -> Bool {
  listed.is_valid(after, last_serial)
    and listed.has_no_rivals(after.memory, last_serial)
    and (listed.has_no_strays(after) or not listed.has_no_strays(before))
    and every other, kept in listed.entries {
      other == serial or after.still_protects(before, kept.room())
    }
}

proof fn update_is_safe(
  listed: Directory,
  before: Arena,
  after: Arena,
  last_serial: Serial,
  serial: Serial,
) {
  require listed.is_valid(before, last_serial),
    listed.has_no_rivals(before.memory, last_serial),
    listed.is_held(serial)

  spec entry = listed.entries[serial]

  require after.is_valid(), entry.is_stored_in(after, serial)
  require identical(after, before.with_memory(after.memory))
  require every other: Extent {
    if other.is_apart_from(entry.room()) { after.still_protects(before, other) }
  }

  require after.memory.was_interrupted
    or (not before.memory.was_interrupted
      and scan.has_no_new_blocks(before.memory.bytes, after.memory.bytes, entry.room()))

  claim is_safely_updated(listed, before, after, last_serial, serial)

  directory.others_stay_stored(listed, listed, before, after, serial)
  directory.change_makes_no_rivals(listed, listed, before, after, serial, last_serial, last_serial)
  if listed.has_no_strays(before) {
    directory.change_makes_no_strays(listed, listed, before, after, serial)
  }
}

proof fn write_is_safe(
  listed: Directory,
  before: Arena,
  after: Arena,
  last_serial: Serial,
  serial: Serial,
) {
  require listed.is_valid(before, last_serial),
    listed.has_no_rivals(before.memory, last_serial),
    listed.is_held(serial)

  spec entry = listed.entries[serial]

  require is_updated(before, after, entry.place)
  require after.memory.was_interrupted
    or not format.has_seal(entry.place.extent.of(after.memory.bytes))

  claim is_safely_updated(listed, before, after, last_serial, serial)
  claim if entry.spare() is some(spare) {
    spare.extent.end <= before.memory.bytes.size
      and spare.contents(after.memory.bytes) == spare.contents(before.memory.bytes)
  }

  updating_a_copy_is_safe(before, after, serial, entry.place, entry.tag, entry.room())
  if entry.spare() is some(spare) {
    prove after.still_protects(before, spare.extent)
    layout.same_contents(spare, before.memory.bytes, after.memory.bytes)
  }

  update_is_safe(listed, before, after, last_serial, serial)
}

// The block is sealed first, and then any spare is given its contents.
proof fn seal_is_safe(
  listed: Directory,
  before: Arena,
  sealed: Arena,
  after: Arena,
  last_serial: Serial,
  serial: Serial,
) {
  require listed.is_valid(before, last_serial),
    listed.has_no_rivals(before.memory, last_serial),
    listed.is_held(serial)

  spec entry = listed.entries[serial]
  spec extent = entry.place.extent

  require is_updated(before, sealed, entry.place)
  require if entry.spare() is some(spare) and not format.has_seal(extent.of(before.memory.bytes)) {
    spare.extent.end <= before.memory.bytes.size
      and is_updated(sealed, after, spare)
      and (after.memory.was_interrupted
        or (format.has_seal(spare.extent.of(after.memory.bytes))
          and spare.contents(after.memory.bytes) == entry.place.contents(sealed.memory.bytes)))
  } else {
    identical(after, sealed) and (not entry.has_spare or identical(sealed, before))
  }

  claim is_safely_updated(listed, before, after, last_serial, serial)
  claim extent.of(after.memory.bytes) == extent.of(sealed.memory.bytes)
  claim entry.place.contents(after.memory.bytes) == entry.place.contents(sealed.memory.bytes)

  updating_a_copy_is_safe(before, sealed, serial, entry.place, entry.tag, entry.room())
  if entry.spare() is some(spare) and not format.has_seal(extent.of(before.memory.bytes)) {
    prove spare.extent.is_in(entry.room())
    prove sealed.still_protects(before, spare.extent)
    updating_a_copy_is_safe(sealed, after, serial, spare, entry.tag, entry.room())
    prove after.still_protects(sealed, extent)
    layout.same_contents(entry.place, sealed.memory.bytes, after.memory.bytes)
    scan.new_blocks_add_up(before.memory.bytes, sealed.memory.bytes, after.memory.bytes)
  }

  update_is_safe(listed, before, after, last_serial, serial)
}

// The heap's claims hold with this arena, and nothing in it ousts the block under this label.
spec fn is_ready_to_replace(heap: WarmHeap, cleared: Arena, serial: Serial, label: Label) -> Bool {
  heap.directory.is_valid(cleared, heap.last_serial)
    and heap.directory.has_no_rivals(cleared.memory, heap.last_serial)
    and heap.directory.has_no_strays(cleared)
    and heap.directory.is_left_of(cleared.memory.bytes, heap.directory, heap.arena.memory.bytes)
    and heap.directory.entries.get(serial) is some(entry)
    and (entry.tag.label == label
      or every extent: Extent { not cleared.finds_ousting(extent, serial, label) })
}

// Each block that a pass finds is listed or is a wreck, so a label that neither has is unused.
proof fn label_is_clear(heap: WarmHeap, cleared: Arena, serial: Serial, label: Label) {
  spec listed = heap.directory

  require listed.entries.has(serial), listed.find(label) is none
  require cleared.is_valid(), every extent: Extent { cleared.still_protects(heap.arena, extent) }
  require cleared.only_loses(heap.arena), cleared.revives_nothing(heap.arena, none)
  require every extent: Extent {
    if cleared.finds_ousting(extent, serial, label) { cleared.is_live(extent) }
  }

  claim is_ready_to_replace(heap, cleared, serial, label)

  directory.all_stay_stored(listed, heap.arena, cleared)
  directory.free_label_is_unused(listed, cleared, label)
}

// The new copies are stored first, and then the old ones are erased.
proof fn replace_is_safe(
  heap: WarmHeap,
  now: Directory,
  cleared: Arena,
  with_both: Arena,
  after: Arena,
  serial: Serial,
  contents: [u8],
) {
  spec was = heap.directory

  require was.entries.has(serial), now.entries.has(serial), now.has_true_labels()
  require every other: Serial { other == serial or now.agrees_with(was, other) }

  spec entry = now.entries[serial]
  spec old_room = was.entries[serial].room()

  require is_ready_to_replace(heap, cleared, serial, entry.tag.label)
  require entry.place.edition is :current
  require with_both.has_sealed(entry.place, serial, entry.tag, contents)
  require entry.is_stored_in(with_both, serial), with_both.revives_nothing(cleared, entry.room())
  require every extent: Extent {
    with_both.still_protects(cleared, extent)
      and if cleared.protects(extent) { extent.is_apart_from(entry.room()) }
  }

  require with_both.memory.was_interrupted
    or (not cleared.memory.was_interrupted
      and scan.has_no_new_blocks(cleared.memory.bytes, with_both.memory.bytes, entry.room()))
  require after.only_loses(with_both), after.revives_nothing(with_both, none)
  require after.is_vacant(old_room),
    every extent: Extent {
      if extent.is_apart_from(old_room) { after.still_protects(with_both, extent) }
    }

  claim now.is_stored_in(after) and now.has_no_strays(after)
  claim now.has_no_rivals(after.memory, heap.last_serial)
  claim if not after.memory.was_interrupted {
    format.is_sound(entry.place.extent.of(after.memory.bytes), entry.place, entry.tag)
      and entry.place.contents(after.memory.bytes) == contents
  }

  claim every other, kept in was.entries {
    other == serial or kept.room().of(after.memory.bytes) == heap.room_of(kept)
  }

  prove old_room.is_apart_from(entry.room())
  prove every other, kept in was.entries {
    other == serial
      or (cleared.protects(kept.room()) and after.still_protects_all_of(cleared, kept.room()))
  }

  scan.new_blocks_add_up(cleared.memory.bytes, with_both.memory.bytes, after.memory.bytes)
  directory.stays_stored(entry, serial, with_both, after)

  // Erasing the old copies leaves the new one sealed.
  prove after.still_protects(with_both, entry.place.extent)
  layout.same_contents(entry.place, with_both.memory.bytes, after.memory.bytes)
  directory.others_stay_stored(was, now, cleared, after, serial)
  directory.change_makes_no_strays(was, now, cleared, after, serial)
  directory.change_makes_no_rivals(
    was, now, cleared, after, serial, heap.last_serial, heap.last_serial,
  )
}

// The copy that a recovery keeps has the contents that were last sealed.
proof fn kept_copy_is_offered(heap: WarmHeap, next: WarmHeap, bytes: [u8], serial: Serial) {
  require not heap.was_interrupted(),
    heap.directory.entries.has(serial),
    next.directory.entries.has(serial)

  spec was = heap.directory.entries[serial]
  spec entry = next.directory.entries[serial]

  require entry.tag == was.tag, not entry.is_held
  require entry.place == was.place or was.spare() == entry.place
  require was.room().of(bytes) == heap.room_of(was)
  require next.bytes_of(entry) == entry.place.extent.of(bytes)

  claim next.offers(heap, serial)

  prove was.is_stored_in(heap.arena, serial) and entry.is_stored_in(next.arena, serial)
  prove entry.place.extent.is_in(was.room())
  memory.same_part(heap.arena.memory.bytes, bytes, was.room(), entry.place.extent)
  layout.same_contents(entry.place, heap.arena.memory.bytes, next.arena.memory.bytes)
}

proof fn sealed_blocks_are_safe(heap: WarmHeap, serial: Serial) {
  require not heap.was_interrupted(), heap.is_sealed_throughout(serial)
  claim heap.directory.is_safe_in(heap.arena.memory.bytes, serial)
  decreases serial

  // The heap's own claims say that a pass finds the block, and that it has no rival.
  directory.sealed_blocks_can_survive(heap.directory, heap.arena, heap.last_serial, serial)
  prove every dependency in heap.directory.entries[serial].tag.depends_on {
    dependency < serial and heap.directory.is_safe_in(heap.arena.memory.bytes, dependency)
  } by {
    sealed_blocks_are_safe(heap, dependency)
  }
}

proof fn spare_was_last_sealed(heap: WarmHeap, block: Block) {
  require not heap.was_interrupted()
  require heap.directory.entries.get(block.serial) is some(entry) and entry.has_spare
  claim heap.directory.entries[block.serial].spare() is some(spare)
    and spare.extent.end <= heap.arena.memory.bytes.size
    and heap.last_sealed(block) == spare.contents(heap.arena.memory.bytes)

  prove heap.directory.entries[block.serial].is_stored_in(heap.arena, block.serial)
}
