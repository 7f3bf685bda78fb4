part of arena

// Storing, updating or erasing one block leaves the rest of an arena as it was.
pub proof fn rewriting_is_safe(before: Arena, after: Arena, extent: Extent) {
  spec was = before.memory.bytes
  spec now = after.memory.bytes

  require before.is_valid() and before.protects(extent)
  require identical(after.space, before.space) and after.wrecks == before.wrecks
  require memory.only_changed(was, now, extent.start, extent.end)
  require after.memory.was_interrupted
    or (not before.memory.was_interrupted
      and scan.looks_at(was, extent.start)
      and scan.looks_at(was, extent.end)
      and (format.is_block(extent.of(now), extent.start) or scan.is_blank(now, extent)))

  claim after.is_valid() and after.protects(extent)
  claim every other: Extent {
    if other.is_apart_from(extent) { after.still_protects(before, other) }
  }

  claim after.memory.was_interrupted or scan.has_no_new_blocks(was, now, extent)
  claim if not after.memory.was_interrupted {
    if scan.is_blank(now, extent) {
      after.only_loses(before) and every other: Extent {
        if scan.is_found(now, other) { other.is_apart_from(extent) }
      }
    } else {
      scan.is_found(now, extent)
    }
  }

  if not after.memory.was_interrupted { scan.rewriting_is_local(was, now, extent) }
}

pub spec fn Arena.with_memory(self, memory: Memory) -> Arena { Arena { ..self, memory } }
