// Which blocks a pass over some bytes comes to, for claims. A valid header isn't enough, since it
// may be in another block's contents. None of this is compiled.

import ./format { block_at, has_mark, is_block }
import ./memory { Extent }

// Where a pass looks next, after it has looked here.
pub spec fn next_look(bytes: [u8], at: Int) -> Int { at + max(16, block_at(bytes, at).size) }

// The last place where a pass looks that isn't past this one.
spec fn look_for(bytes: [u8], at: Int) -> Int {
  claim 0 <= result and result % 16 == 0
  claim if at >= 0 { result <= at < next_look(bytes, result) }

  if at <= 0 { return 0 }
  earlier = look_for(bytes, at - 1)
  if at < next_look(bytes, earlier) { earlier } else { at }
}

pub spec fn looks_at(bytes: [u8], at: Int) -> Bool { look_for(bytes, at) == at }

// A pass steps over just this extent, which is a block, or else a slot that isn't in one.
pub spec fn is_step(bytes: [u8], extent: Extent) -> Bool {
  looks_at(bytes, extent.start) and next_look(bytes, extent.start) == extent.end <= bytes.size
}

// A pass finds a block here, though it may be damaged.
pub spec fn is_found(bytes: [u8], extent: Extent) -> Bool {
  opaque

  claim result == (is_step(bytes, extent) and extent.size() > 16)
  claim if result { is_block(extent.of(bytes), extent.start) }

  is_step(bytes, extent) and extent.size() > 16
}

// A pass meets a true mark with a bad header. A change to the slots after it could make it valid.
pub spec fn is_loose(bytes: [u8], at: Int) -> Bool {
  looks_at(bytes, at)
    and at + 16 <= bytes.size
    and has_mark(bytes, at)
    and block_at(bytes, at).size == 0
}

pub proof fn steps_over(bytes: [u8], start: Int, at: Int) {
  require looks_at(bytes, start), start <= at <= next_look(bytes, start)
  claim look_for(bytes, at) == if at < next_look(bytes, start) { start } else { at }
  decreases at - start

  if at > start { steps_over(bytes, start, at - 1) }
}

// A pass looks next where it should, and nowhere before that.
pub proof fn moves_on(bytes: [u8], start: Int) {
  require looks_at(bytes, start)
  claim looks_at(bytes, next_look(bytes, start))
  claim every at in start + 1..next_look(bytes, start) { not looks_at(bytes, at) }

  steps_over(bytes, start, next_look(bytes, start))
  prove every at in start + 1..next_look(bytes, start) { not looks_at(bytes, at) } by {
    steps_over(bytes, start, at)
  }
}
