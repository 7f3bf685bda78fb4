// What a reset can't lose. Each rule is a claim on a function that makes the real calls. Nothing
// calls these functions.

part of warmheap

// A reset between any two calls keeps each block that's sealed or has a spare, if that goes for its
// dependencies too.
fn reset_between_calls(heap: WarmHeap) -> WarmHeap {
  claim if not heap.was_interrupted() {
    every serial: Serial {
      if heap.is_sealed_throughout(serial) { result.offers(heap, serial) }
    }
  }

  next = WarmHeap.recover((copy heap).reset())
  prove every serial: Serial {
    if not heap.was_interrupted() and heap.is_sealed_throughout(serial) {
      next.offers(heap, serial)
    }
  } by {
    sealed_blocks_are_safe(heap, serial)
    directory.safe_blocks_are_kept(heap.directory, heap.arena.memory.bytes, next.directory, serial)
    kept_copy_is_offered(heap, next, heap.arena.memory.bytes, serial)
  }

  next
}

// A reset at any byte of `recover` loses nothing that it would have kept, whatever the memory held,
// if it has no decoys and there's nothing to repair. Returns the heap without that reset, the one
// that it cuts short, and the one after it.
fn reset_during_recover(image: Memory, byte_count: Size) -> (WarmHeap, WarmHeap, WarmHeap) {
  claim if scan.has_no_decoys(image.bytes) and result.1.has_no_repairs() {
    every serial, _ in result.0.directory.entries { result.2.offers(result.0, serial) }
  }

  claim if scan.has_no_twins(image.bytes) { result.1.has_no_repairs() }

  undisturbed = WarmHeap.recover(image)
  var doomed = copy image
  doomed.interrupt_after(byte_count)
  cut_short = WarmHeap.recover(doomed)
  next = WarmHeap.recover((copy cut_short).reset())
  prove every serial, _ in undisturbed.directory.entries {
    if scan.has_no_decoys(image.bytes) and cut_short.has_no_repairs() {
      next.offers(undisturbed, serial)
    }
  } by {
    spec left = cut_short.arena.memory.bytes
    directory.all_are_safe(undisturbed.directory, image.bytes, serial)
    directory.safe_blocks_are_kept(undisturbed.directory, image.bytes, cut_short.directory, serial)
    directory.all_still_survive(cut_short.directory, image.bytes, left)
    directory.all_are_safe(cut_short.directory, left, serial)
    directory.safe_blocks_are_kept(cut_short.directory, left, next.directory, serial)
    spec place = undisturbed.directory.entries[serial].place
    prove next.directory.entries[serial].place == place
    layout.same_contents(place, undisturbed.arena.memory.bytes, next.arena.memory.bytes)
  }

  (undisturbed, cut_short, next)
}

type Release = finish_recovery | discard_unclaimed(Text) | free(Block)

// A reset at any byte of a call that frees blocks loses no sealed block that the call keeps, if the
// memory has no decoys. Returns the heap as the call leaves it, and the one after the reset.
fn reset_during_release(
  heap: WarmHeap,
  release: Release,
  byte_count: Size,
) -> (WarmHeap, WarmHeap) {
  spec is_covered = not heap.was_interrupted() and scan.has_no_decoys(heap.arena.memory.bytes)
  claim if is_covered {
    every serial, _ in result.0.directory.entries {
      if heap.is_sealed_throughout(serial) { result.1.offers(heap, serial) }
    }
  }

  var cut_short = copy heap
  cut_short.interrupt_after(byte_count)
  match release {
    :finish_recovery => {
      _ = cut_short.finish_recovery() catch _ {}
    }
    :discard_unclaimed(name) => cut_short.discard_unclaimed(name)
    :free(block) => cut_short.free(block) catch _ {}
  }

  next = WarmHeap.recover((copy cut_short).reset())
  prove every serial, _ in cut_short.directory.entries {
    if is_covered and heap.is_sealed_throughout(serial) { next.offers(heap, serial) }
  } by {
    spec left = cut_short.arena.memory.bytes
    sealed_blocks_are_safe(heap, serial)
    prove every other, entry in heap.directory.entries {
      entry.room().end <= heap.arena.memory.bytes.size
    } by {
      prove entry.is_stored_in(heap.arena, other)
    }

    directory.stays_safe(heap.directory, heap.arena.memory.bytes, cut_short.directory, left, serial)
    directory.safe_blocks_are_kept(cut_short.directory, left, next.directory, serial)
    kept_copy_is_offered(heap, next, left, serial)
  }

  (cut_short, next)
}

// The block is held or waiting, and it or its spare is sealed. So is all that it depends on,
// however indirectly.
spec fn WarmHeap.is_sealed_throughout(self, serial: Serial) -> Bool {
  decreases serial

  @directory.entries.get(serial) is some(entry)
    and (entry.has_spare or @is_sealed(Block { serial }))
    and every dependency in entry.tag.depends_on {
      dependency >= serial or @is_sealed_throughout(dependency)
    }
}

// The block waits to be claimed by its name and version, in a copy that has the bytes that it had
// before, and with the contents that were last sealed.
spec fn WarmHeap.offers(self, before: WarmHeap, serial: Serial) -> Bool {
  before.directory.entries.get(serial) is some(was)
    and @directory.find(was.tag.label) == serial
    and @directory.entries.get(serial) is some(entry)
    and entry.tag == was.tag
    and not entry.is_held
    and (entry.place == was.place or was.spare() == entry.place)
    and @bytes_of(entry) == before.bytes_of(entry)
    and @is_sealed(Block { serial })
    and @last_sealed(Block { serial }) == before.last_sealed(Block { serial })
}
