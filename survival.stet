// Which blocks a memory's bytes entitle a task to, for claims. None of this is compiled.

import ./format { edition_of, has_label, is_intact, recency_of, serial_of }
import ./blocks/layout { Edition, Label, Place, Serial, Tag }
import ./memory { Extent }
import ./scan { is_found }

// The other is a different block, and is the newer by its edition, or else by its serial number.
pub spec fn is_newer(
  other: Serial,
  other_edition: Edition,
  serial: Serial,
  edition: Edition,
) -> Bool {
  if other_edition == edition { other > serial } else { other != serial and edition is :legacy }
}

pub spec fn ousts(other: [u8], serial: Serial, edition: Edition, label: Label) -> Bool {
  is_newer(serial_of(other), edition_of(other), serial, edition) and has_label(other, label)
}

// The other block is an intact copy that's preferred, or is a newer block with the same label.
pub spec fn outranks(
  other: [u8],
  is_preferred: Bool,
  serial: Serial,
  edition: Edition,
  label: Label,
) -> Bool {
  (serial_of(other) == serial and is_preferred and is_intact(other))
    or ousts(other, serial, edition, label)
}

// The other copy is more recent, or is as recent and comes first.
pub spec fn is_preferred_to(bytes: [u8], other: Extent, extent: Extent) -> Bool {
  (theirs, ours) = (recency_of(other.of(bytes)), recency_of(extent.of(bytes)))
  theirs > ours or (theirs == ours and other.start < extent.start)
}

// A pass finds this block, it's sound, and no other has a better right to its place.
pub spec fn can_survive(bytes: [u8], serial: Serial, place: Place, tag: Tag) -> Bool {
  opaque

  block = place.extent.of(bytes)
  is_found(bytes, place.extent)
    and format.is_sound(block, place, tag)
    and serial_of(block) == serial
    and every other: Extent {
      if is_found(bytes, other) {
        not outranks(
          other.of(bytes),
          is_preferred_to(bytes, other, place.extent),
          serial,
          place.edition,
          tag.label,
        )
      }
    }
}

pub proof fn losing_others_does_no_harm(
  before: [u8],
  after: [u8],
  serial: Serial,
  place: Place,
  tag: Tag,
) {
  require after.size <= memory.max_size, scan.has_no_new_blocks(before, after, none)
  require can_survive(before, serial, place, tag), place.extent.of(after) == place.extent.of(before)
  claim can_survive(after, serial, place, tag)

  scan.stays_found(before, after, place.extent)
}
