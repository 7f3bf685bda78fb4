// Which blocks a memory's bytes entitle a task to, for claims. None of this is compiled.

import ./format { has_label, is_intact, serial_of }
import ./layout { Label, Place, Serial, Tag }
import ./memory { Extent }
import ./scan { is_found }

// The other block is an intact copy that comes first, or is a later block with the same label.
pub spec fn outranks(other: [u8], comes_first: Bool, serial: Serial, label: Label) -> Bool {
  (serial_of(other) == serial and comes_first and is_intact(other))
    or (serial_of(other) > serial and has_label(other, label))
}

// A pass finds this block, it's sound, and no other has a better right to its place.
pub spec fn can_survive(bytes: [u8], serial: Serial, place: Place, tag: Tag) -> Bool {
  opaque

  block = place.extent.of(bytes)
  is_found(bytes, place.extent)
    and format.is_sound(block, place, tag)
    and serial_of(block) == serial
    and every other: Extent {
      if is_found(bytes, other) {
        not outranks(other.of(bytes), other.start < place.extent.start, serial, tag.label)
      }
    }
}

pub proof fn losing_others_does_no_harm(
  before: [u8],
  after: [u8],
  serial: Serial,
  place: Place,
  tag: Tag,
) {
  require after.size <= memory.max_size, scan.has_no_new_blocks(before, after, none)
  require can_survive(before, serial, place, tag), place.extent.of(after) == place.extent.of(before)
  claim can_survive(after, serial, place, tag)

  scan.stays_found(before, after, place.extent)
}
