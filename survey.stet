// The one pass over memory that a restart makes.

import ./layout { Found, slot_size }
import ./memory { Address, Extent }

// Each slot of the memory is in just one of these lists, which are in order of address.
pub data Survey {
  blocks: List<Found> = [],
  // Slots where a header seems to have been. What it said about its size can't be trusted.
  bad_headers: List<Extent> = [],
  gaps: List<Extent> = [],
}

// Steps over each block whose header is sound, and otherwise tries the next slot. So a damaged
// header costs only its own block, and not the ones that come after it.
pub fn survey(bytes: [u8]) -> Survey {
  require bytes.size <= memory.max_size

  var seen = Survey {}
  var at: Address = 0, gap_start: Address = 0
  while at + slot_size <= bytes.size {
    start = at
    match layout.read_slot(bytes, at) {
      :nothing => {
        at += slot_size
        continue
      }
      :bad_header => {
        at += slot_size
        seen.bad_headers.push(Extent { start, end: at })
      }
      :block(found) => {
        at = found.place.extent.end
        seen.blocks.push(found)
      }
    }

    if gap_start < start { seen.gaps.push(Extent { start: gap_start, end: start }) }
    gap_start = at
  }

  if gap_start < at { seen.gaps.push(Extent { start: gap_start, end: at }) }
  seen
}
