// Which blocks a memory's bytes entitle a task to, for claims. None of this is compiled.
//
// What a pass finds can compete with a block in two ways, and either makes it a *rival*:
// - It's a newer block with the same label. That *ousts* the block, even if it's damaged itself.
// - It has the same serial number, and so is another copy of the block. Of the intact copies, the
//   *best* is the one that survives.

import ./blocks/layout { Edition, Label, Place, Serial, Tag }
import ./format { edition_of, has_label, is_intact, recency_of, serial_of }
import ./memory { Extent }
import ./scan { is_found }

// The other is a different block, and is the newer by its edition, or else by its serial number.
pub spec fn is_newer(
  other: Serial,
  other_edition: Edition,
  serial: Serial,
  edition: Edition,
) -> Bool {
  if other_edition == edition { other > serial } else { other != serial and edition is :legacy }
}

pub spec fn ousts(other: [u8], serial: Serial, edition: Edition, label: Label) -> Bool {
  is_newer(serial_of(other), edition_of(other), serial, edition) and has_label(other, label)
}

// A conversion erases the wrecks that this is true of, without looking at their editions. Its new
// copy is a current one, so they include all that would oust it. The legacy ones among them
// wouldn't, but they're lost already, and erasing one only keeps it out of a second reset's report.
pub spec fn ousts_within_edition(other: [u8], serial: Serial, label: Label) -> Bool {
  ousts(other, serial, edition_of(other), label)
}

pub spec fn is_rival(other: [u8], serial: Serial, edition: Edition, label: Label) -> Bool {
  serial_of(other) == serial or ousts(other, serial, edition, label)
}

// The other is an intact copy of the same block, and is more recent, or as recent and comes first.
pub spec fn is_better_copy(bytes: [u8], other: Extent, extent: Extent) -> Bool {
  (theirs, ours) = (other.of(bytes), extent.of(bytes))
  serial_of(theirs) == serial_of(ours)
    and is_intact(theirs)
    and (recency_of(theirs) > recency_of(ours)
      or (recency_of(theirs) == recency_of(ours) and other.start < extent.start))
}

// A pass finds this block, it's sound, it's the best copy, and nothing ousts it.
pub spec fn can_survive(bytes: [u8], serial: Serial, place: Place, tag: Tag) -> Bool {
  opaque

  block = place.extent.of(bytes)
  is_found(bytes, place.extent)
    and format.is_sound(block, place, tag)
    and serial_of(block) == serial
    and every other: Extent {
      if is_found(bytes, other) {
        not is_better_copy(bytes, other, place.extent)
          and not ousts(other.of(bytes), serial, place.edition, tag.label)
      }
    }
}

pub proof fn losing_others_does_no_harm(
  before: [u8],
  after: [u8],
  serial: Serial,
  place: Place,
  tag: Tag,
) {
  require after.size <= memory.max_size, scan.has_no_new_blocks(before, after, none)
  require can_survive(before, serial, place, tag), place.extent.of(after) == place.extent.of(before)
  claim can_survive(after, serial, place, tag)

  scan.stays_found(before, after, place.extent)
}
