// What a reset can't lose. Each rule is a claim on a function that makes the real calls. Nothing
// calls these functions.

part of warmheap

// A reset between any two calls keeps each sealed block whose dependencies are sealed too.
fn reset_between_calls(heap: WarmHeap) -> WarmHeap {
  claim if not heap.was_interrupted() {
    every serial: Serial {
      if heap.is_sealed_throughout(serial) { result.offers(heap, serial) }
    }
  }

  next = WarmHeap.recover((copy heap).reset())
  prove every serial: Serial {
    if not heap.was_interrupted() and heap.is_sealed_throughout(serial) {
      next.offers(heap, serial)
    }
  } by {
    sealed_blocks_are_safe(heap, serial)
    directory.safe_blocks_are_kept(heap.directory, heap.arena.memory.bytes, next.directory, serial)
  }

  next
}

// The block is held or waiting, and sealed. So is all that it depends on, however indirectly.
spec fn WarmHeap.is_sealed_throughout(self, serial: Serial) -> Bool {
  decreases serial

  @is_sealed(Block { serial }) and every dependency in @directory.entries[serial].tag.depends_on {
    dependency >= serial or @is_sealed_throughout(dependency)
  }
}

// The block waits to be claimed by its name and version, and has the bytes that it had before.
spec fn WarmHeap.offers(self, before: WarmHeap, serial: Serial) -> Bool {
  before.directory.entries.get(serial) is some(was)
    and @directory.find(was.tag.label) == serial
    and @directory.entries.get(serial) is some(entry)
    and entry.is_like(Entry { ..was, is_held: false })
    and @bytes_of(entry) == before.bytes_of(was)
}

proof fn sealed_blocks_are_safe(heap: WarmHeap, serial: Serial) {
  require not heap.was_interrupted(), heap.is_sealed_throughout(serial)
  claim heap.directory.is_safe_in(heap.arena.memory.bytes, serial)
  decreases serial

  directory.sealed_blocks_can_survive(heap.directory, heap.arena, heap.last_serial, serial)
  prove every dependency in heap.directory.entries[serial].tag.depends_on {
    dependency < serial and heap.directory.is_safe_in(heap.arena.memory.bytes, dependency)
  } by {
    sealed_blocks_are_safe(heap, dependency)
  }
}
