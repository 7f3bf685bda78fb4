// Which blocks a pass over some bytes comes to, for claims. A valid header isn't enough, since it
// may be in another block's contents. None of this is compiled.

part proofs/scan

import ./format { block_at, has_mark, is_block }
import ./memory { Extent, Memory }

// Where a pass looks next, after it has looked here.
pub spec fn next_look(bytes: [u8], at: Int) -> Int { at + max(16, block_at(bytes, at).size) }

// The last place where a pass looks that isn't past this one.
spec fn look_for(bytes: [u8], at: Int) -> Int {
  claim 0 <= result and result % 16 == 0
  claim if at >= 0 { result <= at < next_look(bytes, result) }

  if at <= 0 { return 0 }
  earlier = look_for(bytes, at - 1)
  if at < next_look(bytes, earlier) { earlier } else { at }
}

pub spec fn looks_at(bytes: [u8], at: Int) -> Bool { look_for(bytes, at) == at }

// A pass steps over just this extent, which is a block, or else a slot that isn't in one.
pub spec fn is_step(bytes: [u8], extent: Extent) -> Bool {
  looks_at(bytes, extent.start) and next_look(bytes, extent.start) == extent.end <= bytes.size
}

// A pass finds a block here, though it may be damaged.
pub spec fn is_found(bytes: [u8], extent: Extent) -> Bool {
  opaque

  claim result == (is_step(bytes, extent) and extent.size() > 16)
  claim if result { is_block(extent.of(bytes), extent.start) }

  is_step(bytes, extent) and extent.size() > 16
}

// A pass meets a true mark with a bad header. A change to the slots after it could make it valid.
pub spec fn is_loose(bytes: [u8], at: Int) -> Bool {
  looks_at(bytes, at)
    and at + 16 <= bytes.size
    and has_mark(bytes, at)
    and block_at(bytes, at).size == 0
}

pub spec fn is_tidy(bytes: [u8], end: Int) -> Bool {
  opaque

  every at in 0..end { not is_loose(bytes, at) }
}

pub spec fn is_blank(bytes: [u8], extent: Extent) -> Bool {
  every at in extent.start..extent.end { at % 16 != 0 or not has_mark(bytes, at) }
}

// Only the extent has changed, and if it had no mark it still has none, whenever a reset came.
pub spec fn stays_blank(before: Memory, after: Memory, extent: Extent) -> Bool {
  memory.only_changed(before.bytes, after.bytes, extent.start, extent.end)
    and (if before.was_interrupted { after.was_interrupted and after.bytes == before.bytes })
    and if extent.is_aligned() and is_blank(before.bytes, extent) { is_blank(after.bytes, extent) }
}

// The extent is whole slots, and no block that a pass finds has any of them.
pub spec fn is_vacant(bytes: [u8], extent: Extent) -> Bool {
  opaque

  extent.is_aligned() and every other: Extent {
    if is_found(bytes, other) { other.is_apart_from(extent) }
  }
}

// The extent was made of whole steps, and has become one block or none. Nothing else has changed.
pub spec fn is_rewritten(before: [u8], after: [u8], extent: Extent) -> Bool {
  extent.end <= before.size <= memory.max_size
    and memory.only_changed(before, after, extent.start, extent.end)
    and looks_at(before, extent.start)
    and looks_at(before, extent.end)
    and is_tidy(before, extent.start)
    and (is_block(extent.of(after), extent.start) or is_blank(after, extent))
}

// A pass finds the same things as before, with the same bytes, everywhere but in the extent.
pub spec fn is_same_around(before: [u8], after: [u8], extent: Extent) -> Bool {
  every other: Extent {
    if other.is_apart_from(extent) {
      is_step(after, other) == is_step(before, other) and other.of(after) == other.of(before)
    } else {
      is_found(after, other) == (other == extent and is_block(extent.of(after), extent.start))
    }
  }
}

// Each block that a pass finds was there before, unless it's in the room that was added to.
pub spec fn has_no_new_blocks(before: [u8], after: [u8], added: Extent?) -> Bool {
  opaque

  every extent: Extent {
    if is_found(after, extent) and not (added is some(room) and extent.is_in(room)) {
      is_found(before, extent) and format.is_as_before(extent.of(after), extent.of(before))
    }
  }
}

// No slot but the block's first starts with anything like a mark, so one byte erases it.
pub spec fn is_plain(bytes: [u8], extent: Extent) -> Bool {
  every at in extent.start + 16..extent.end { at % 16 != 0 or not format.resembles_mark(bytes, at) }
}

pub spec fn has_no_decoys(bytes: [u8]) -> Bool {
  opaque

  every extent: Extent {
    if is_found(bytes, extent) { is_plain(bytes, extent) }
  }
}

// No block that a pass finds has a twin, as in any memory from before there were spares.
pub spec fn has_no_twins(bytes: [u8]) -> Bool {
  every extent: Extent {
    if is_found(bytes, extent) { format.role_of(extent.of(bytes)) is :single }
  }
}

// Some blocks may have been erased or scarred, and nothing else has happened to any. If a reset cut
// that short, this only speaks of a memory that had no decoys.
pub spec fn only_loses(before: Memory, after: Memory) -> Bool {
  opaque

  claim if result and not after.was_interrupted {
    not before.was_interrupted and has_no_new_blocks(before.bytes, after.bytes, none)
  }

  (after.was_interrupted or not before.was_interrupted)
    and if not after.was_interrupted or has_no_decoys(before.bytes) {
      has_no_new_blocks(before.bytes, after.bytes, none)
    }
}
