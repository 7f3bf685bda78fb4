// What a block's bytes mean, for claims. It follows the table in blocks/layout.stet, and shares no
// code with it. None of this is compiled.

part proofs/format

import crc
import ./blocks/layout { Edition, Found, Label, Place, Role, Tag }
import ./memory { only_changed }

pub spec fn has_mark(bytes: [u8], at: Int) -> Bool {
  0 <= at <= bytes.size - 8 and bytes.load_le64(at) == 0x58c1_62fa_3b9d_c0f7
}

pub spec fn resembles_mark(bytes: [u8], at: Int) -> Bool {
  0 <= at <= bytes.size - 8
    and bytes[at + 7] != 0
    and (bytes.load_le64(at) ^ 0x58c1_62fa_3b9d_c0f7).count_ones() <= 8
}

spec fn field(block: [u8], offset: Int) -> Int {
  claim result >= 0

  if 0 <= offset <= block.size - 4 { block.load_le32(offset) } else { 0 }
}

spec fn checksum(block: [u8], start: Int, end: Int, seed: u32) -> Int {
  if 0 <= start <= end <= block.size { crc.crc32_of(seed, block[start..end]) } else { -1 }
}

pub spec fn serial_of(block: [u8]) -> u64 {
  if block.size >= 16 { block.load_le64(8) } else { 0 }
}

spec fn dependency_count(block: [u8]) -> Int { field(block, 20) % 0x2000_0000 }

pub spec fn edition_of(block: [u8]) -> Edition {
  if field(block, 20) % 0x4000_0000 < 0x2000_0000 { :legacy } else { :current }
}

pub spec fn role_of(block: [u8]) -> Role {
  if field(block, 20) < 0x4000_0000 { return :single }
  if field(block, 20) < 0x8000_0000 { :first } else { :second }
}

pub spec fn generation_of(block: [u8]) -> u32 {
  if role_of(block) is :single or block.size < 16 { 0 } else { block.load_le32(block.size - 16) }
}

// Any current copy of a block is more recent than a legacy one.
pub spec fn recency_of(block: [u8]) -> Int {
  Int(generation_of(block)) + if edition_of(block) is :legacy { 0 } else { 0x1_0000_0000 }
}

// What the checksum of the header starts from.
spec fn header_seed(block: [u8], address: u32) -> u32 {
  if edition_of(block) is :legacy { address } else { crc.crc32_of(0, address.le_bytes()) }
}

spec fn contents_checksum(block: [u8], start: Int, end: Int) -> Int {
  if edition_of(block) is :legacy { return checksum(block, start, end, generation_of(block)) }
  if not 0 <= start <= end <= block.size { return -1 }
  seed = crc.crc32_of(u32(field(block, 36)), generation_of(block).le_bytes())
  crc.Crc.register_after(seed, 0xe792_105a, block[start..end], end - start)
}

spec fn name_start(block: [u8]) -> Int { 48 + 8 * dependency_count(block) }

pub spec fn name_end(block: [u8]) -> Int { name_start(block) + field(block, 24) }

pub spec fn contents_start(block: [u8]) -> Int { (name_end(block) + 15) / 16 * 16 }

spec fn contents_end(block: [u8]) -> Int { contents_start(block) + field(block, 28) }

spec fn stated_size(block: [u8]) -> Int {
  (contents_end(block) + 15) / 16 * 16 + if role_of(block) is :single { 0 } else { 16 }
}

// Whether these bytes are just one block, with a header that's valid at this address.
pub spec fn is_block(block: [u8], address: Int) -> Bool {
  opaque

  claim if result {
    block.size >= 48 and block.size % 16 == 0 and has_mark(block, 0)
  }

  has_mark(block, 0)
    and 0 <= address <= 0xffff_ffff
    and field(block, 36) == checksum(block, 8, 36, header_seed(block, u32(address)))
    and block.size == stated_size(block)
}

// The block whose header is at this address, or no bytes if there's no valid header there.
pub spec fn block_at(bytes: [u8], at: Int) -> [u8] {
  opaque

  claim result.size == 0
    or (0 <= at <= bytes.size - result.size
      and result == bytes[at..at + result.size]
      and is_block(result, at)
      and has_mark(bytes, at))

  if not 0 <= at <= bytes.size { return [] }
  end = at + stated_size(bytes[at..])
  if end <= bytes.size and is_block(bytes[at..end], at) { bytes[at..end] } else { [] }
}

spec fn has_readable_tag(block: [u8]) -> Bool {
  field(block, 32) == checksum(block, 48, name_end(block), 0)
    and is_utf8(block[name_start(block)..name_end(block)])
}

pub spec fn has_label(block: [u8], label: Label) -> Bool {
  opaque

  has_readable_tag(block)
    and field(block, 16) == label.version
    and block[name_start(block)..name_end(block)] == label.name.bytes
}

// Whether the block has a valid header that gives this place, and has this tag.
pub spec fn is_tagged(block: [u8], place: Place, tag: Tag) -> Bool {
  opaque

  claim if result { has_place(block, place) and has_label(block, tag.label) }

  has_place(block, place)
    and has_label(block, tag.label)
    and dependency_count(block) == tag.depends_on.size
    and every i, serial in tag.depends_on { block.load_le64(48 + 8 * i) == serial }
}

pub spec fn has_place(block: [u8], place: Place) -> Bool {
  is_block(block, place.extent.start)
    and block.size == place.extent.size()
    and place.contents_start == place.extent.start + contents_start(block)
    and place.contents_size == field(block, 28)
    and place.role == role_of(block)
    and place.edition == edition_of(block)
}

// Whether the place is just large enough for this tag and its contents.
pub spec fn fits(place: Place, tag: Tag) -> Bool {
  tag_size = (8 * tag.depends_on.size + tag.label.name.size + 15) / 16 * 16
  contents_size = (place.contents_size + 15) / 16 * 16
  place.contents_start == place.extent.start + 48 + tag_size
    and place.extent.end
      == place.contents_start + contents_size + if place.role is :single { 0 } else { 16 }
}

pub spec fn has_seal(block: [u8]) -> Bool { field(block, 44) == 0x5ea1_ed5a }

// Whether the block's tag and contents match their checksums, and it's sealed.
pub spec fn is_intact(block: [u8]) -> Bool {
  opaque

  has_readable_tag(block)
    and has_seal(block)
    and field(block, 40) == contents_checksum(block, contents_start(block), contents_end(block))
}

// Whether it's the block that the directory takes it for. It may be in the middle of an update,
// but if it has a seal, that's true.
pub spec fn is_stored(block: [u8], serial: u64, place: Place, tag: Tag) -> Bool {
  opaque

  is_tagged(block, place, tag)
    and serial_of(block) == serial
    and has_seal(block) == is_intact(block)
}

pub spec fn is_same_block(before: [u8], after: [u8], place: Place) -> Bool {
  every tag: Tag {
    if is_stored(before, serial_of(before), place, tag) {
      is_stored(after, serial_of(before), place, tag)
    }
  }
}

// The block is just as it was, unless its seal and that checksum have been scarred.
pub spec fn is_as_before(block: [u8], before: [u8]) -> Bool {
  opaque

  claim if block == before { result }
  claim if result {
    serial_of(block) == serial_of(before)
      and edition_of(block) == edition_of(before)
      and (block == before or not is_intact(block))
      and every label: Label { has_label(block, label) == has_label(before, label) }
  }

  block == before or (only_changed(before, block, 40, 48) and not has_seal(block))
}

pub spec fn serial_bytes(serials: [u64]) -> [u8] {
  claim result.size == 8 * serials.size
  claim every i, serial in serials { result.load_le64(8 * i) == serial }

  last = serials.last() else return []
  serial_bytes(serials[..serials.size - 1]) + last.le_bytes()
}

pub spec fn tag_bytes(tag: Tag) -> [u8] { serial_bytes(tag.depends_on) + tag.label.name.bytes }

// Whether this is the header of a block that hasn't been sealed yet.
pub spec fn is_new_header(header: [u8], place: Place, serial: u64, tag: Tag) -> Bool {
  header.size == 48
    and has_mark(header, 0)
    and serial_of(header) == serial
    and field(header, 16) == tag.label.version
    and dependency_count(header) == tag.depends_on.size
    and role_of(header) == place.role
    and edition_of(header) == place.edition
    and field(header, 24) == tag.label.name.size
    and field(header, 28) == place.contents_size
    and field(header, 32) == crc.crc32_of(0, tag_bytes(tag))
    and field(header, 36) == checksum(header, 8, 36, header_seed(header, u32(place.extent.start)))
    and not has_seal(header)
}

pub spec fn is_sound(block: [u8], place: Place, tag: Tag) -> Bool {
  is_tagged(block, place, tag) and is_intact(block)
}

// Whether this is just what the block's bytes say.
pub spec fn describes(found: Found, block: [u8]) -> Bool {
  has_place(block, found.place)
    and serial_of(block) == found.serial
    and generation_of(block) == found.generation
    and match found.condition {
      :intact(tag) => is_sound(block, found.place, tag)
      :damaged(some(tag), damage) => is_tagged(block, found.place, tag)
        and not is_intact(block)
        and damage == if has_seal(block) or block[44] == 0xa5 { :bad_contents } else { :unsealed }
      :damaged(none, damage) => not has_readable_tag(block) and damage == :bad_header
    }
}
