// Which of a block's copies speaks for it in a recovery. A block has several if it has a spare, or
// if a reset cut a `replace` short.

import ./blocks/erasing
import ./blocks/layout { Found }

// The best comes first. A copy that doesn't count is only there to be erased. It's never reported,
// and its twin's room isn't scarred, since the note there has to outlast it.
pub table Standing | counts: Bool {
  intact           | true
  damaged          | true
  nameless_twin    | true   // It's damaged, and its twin may be able to say which block it was.
  half_freed       | false  // A reset came while it was being erased, after its twin had been.
}

// This reads the memory as it is now, since scarring one block's twin can overwrite another's note.
pub fn standing_of(found: Found, bytes: [u8]) -> Standing {
  match found.condition {
    :intact(_) => :intact
    // The copy that's erased last is always sealed, so an unsealed one isn't half freed.
    :damaged(_, :bad_header | :bad_contents) if has_noted_twin(found, bytes) => :half_freed
    :damaged(none, _) if found.place.role is not :single => :nameless_twin
    :damaged(_, _) => :damaged
  }
}

fn has_noted_twin(found: Found, bytes: [u8]) -> Bool {
  found.place.twin() is some(twin) and erasing.has_note(bytes, twin.extent)
}

// Puts the oldest block first, so that each comes after its dependencies. A block's best copy comes
// before its others. Of two intact ones, that's the more recent.
pub inline fn sort_for_judging(edit copies: List<Found>, bytes: [u8]) {
  copies.sort_by(found => {
    standing = standing_of(found, bytes)
    recency = if standing is :intact { found.recency() } else { 0 }

    // The narrow types keep the key small, and so the sort quick.
    (found.serial, u8(Int(standing)), -recency, u32(found.place.extent.start))
  })
}
