part of warmheap

proof fn update_is_safe(
  listed: Directory,
  before: Arena,
  after: Arena,
  last_serial: Serial,
  serial: Serial,
) {
  require listed.is_valid(before, last_serial),
    listed.has_no_rivals(before.memory, last_serial),
    listed.is_held(serial)

  spec entry = listed.entries[serial]
  spec extent = entry.place.extent

  require identical(after, before.with_memory(after.memory))
  require memory.only_changed(before.memory.bytes, after.memory.bytes, extent.start, extent.end)
  require after.memory.was_interrupted
    or (not before.memory.was_interrupted
      and format.is_same_block(
        extent.of(before.memory.bytes),
        extent.of(after.memory.bytes),
        entry.place,
      ))

  claim listed.is_valid(after, last_serial) and listed.has_no_rivals(after.memory, last_serial)
  claim every other, kept in listed.entries {
    other == serial or after.still_protects(before, kept.place.extent)
  }

  if not after.memory.was_interrupted {
    prove format.is_stored(extent.of(after.memory.bytes), serial, entry.place, entry.tag)
    prove format.is_block(extent.of(after.memory.bytes), extent.start)
    prove format.has_mark(after.memory.bytes, extent.start)
  }

  arena.rewriting_is_safe(before, after, extent)
  directory.change_makes_no_rivals(listed, listed, before, after, serial, last_serial, last_serial)
}

proof fn sealed_blocks_are_safe(heap: WarmHeap, serial: Serial) {
  require not heap.was_interrupted(), heap.is_sealed_throughout(serial)
  claim heap.directory.is_safe_in(heap.arena.memory.bytes, serial)
  decreases serial

  // The heap's own claims say that a pass finds the block, and that nothing outranks it.
  directory.sealed_blocks_can_survive(heap.directory, heap.arena, heap.last_serial, serial)
  prove every dependency in heap.directory.entries[serial].tag.depends_on {
    dependency < serial and heap.directory.is_safe_in(heap.arena.memory.bytes, dependency)
  } by {
    sealed_blocks_are_safe(heap, dependency)
  }
}
