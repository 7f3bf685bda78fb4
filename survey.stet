// The one pass over memory that a restart makes.

import ./blocks/layout { Found, slot_size }
import ./blocks/reading
import ./format
import ./memory { Address, Extent, are_apart }
import ./scan

// Each slot of the memory is in just one of these lists, which are in order of address.
pub data Survey {
  blocks: List<Found> = [],
  // Slots where a header seems to have been. What it said about its size can't be trusted.
  bad_headers: List<Extent> = [],
  gaps: List<Extent> = [],
}

// Steps over each block whose header is sound, and otherwise tries the next slot. So a damaged
// header costs only its own block, and not the ones that come after it.
pub fn survey(bytes: [u8]) -> Survey {
  require bytes.size <= memory.max_size
  claim never panics
  claim terminates
  claim reading.read_slot.calls.size <= bytes.size / slot_size

  // The blocks that it finds are the only ones that it reads, and together they're no larger than
  // the memory.
  claim reading.read_condition.calls.size == result.blocks.size
  claim result.blocks.sum(found => found.place.extent.size()) <= bytes.size
  claim result.fits_before(bytes.size) and result.has_no_overlaps()
  claim are_all_the_blocks(result.blocks, bytes, bytes.size)
  claim are_the_bad_headers(result.bad_headers, bytes, bytes.size)
  claim every gap in result.gaps { gap.is_aligned() }

  var seen = Survey {}
  var at: Address = 0, gap_start: Address = 0
  while at + slot_size <= bytes.size {
    invariant gap_start <= at <= bytes.size and seen.fits_before(gap_start)
    invariant reading.read_slot.calls.size * slot_size <= at
    invariant reading.read_condition.calls.size == seen.blocks.size
    invariant seen.blocks.sum(found => found.place.extent.size()) <= at
    invariant scan.looks_at(bytes, at) and gap_start % slot_size == 0
    invariant are_all_the_blocks(seen.blocks, bytes, at)
    invariant are_the_bad_headers(seen.bad_headers, bytes, at)

    proof scan.moves_on(bytes, at)
    start = at
    match reading.read_slot(bytes, at) {
      :nothing => {
        at += slot_size
        continue
      }
      :bad_header => {
        at += slot_size
        seen.bad_headers.push(Extent { start, end: at })
      }
      :block(found) => {
        at = found.place.extent.end
        seen.blocks.push(found)
      }
    }

    if gap_start < start { seen.gaps.push(Extent { start: gap_start, end: start }) }
    gap_start = at
  }

  if gap_start < at { seen.gaps.push(Extent { start: gap_start, end: at }) }
  seen
}

// Each is just as the bytes say, and no block that starts before the end is left out.
pub spec fn are_all_the_blocks(blocks: [Found], bytes: [u8], end: Int) -> Bool {
  (every found in blocks {
    found.is_true_of(bytes) and scan.is_found(bytes, found.place.extent)
  })
    and every extent: Extent {
      if extent.start < end and scan.is_found(bytes, extent) {
        any found in blocks { found.place.extent == extent }
      }
    }
}

pub spec fn are_the_bad_headers(slots: [Extent], bytes: [u8], end: Int) -> Bool {
  (every slot in slots { slot.size() == slot_size and scan.is_step(bytes, slot) })
    and (every j, later in slots {
      every earlier in slots[..j] { earlier.end <= later.start }
    })
    and every slot: Extent {
      if slot.start < end
          and slot.size() == slot_size
          and scan.is_step(bytes, slot)
          and format.resembles_mark(bytes, slot.start) {
        slots.has(slot)
      }
    }
}

pub spec fn Survey.fits_before(self, end: Int) -> Bool {
  (every found in @blocks { found.place.extent.end <= end })
    and (every slot in @bad_headers { slot.end <= end })
    and every gap in @gaps { gap.end <= end }
}

pub spec fn Survey.has_no_overlaps(self) -> Bool {
  are_apart(@bad_headers)
    and are_apart(@gaps)
    and blocks_are_apart(@blocks)
    and (every slot in @bad_headers { slot.is_apart_from_all(@gaps) })
    and every found in @blocks {
      found.place.extent.is_apart_from_all(@gaps)
        and found.place.extent.is_apart_from_all(@bad_headers)
    }
}

pub spec fn blocks_are_apart(blocks: [Found]) -> Bool {
  every i, a in blocks {
    every j, b in blocks { i == j or a.place.extent.is_apart_from(b.place.extent) }
  }
}
