part of format

pub proof fn header_decides_size(bytes: [u8], start: Int, end: Int) {
  require 0 <= start <= end <= bytes.size, is_block(bytes[start..end], start)
  claim block_at(bytes, start) == bytes[start..end]
}

pub proof fn update_keeps_block(before: [u8], after: [u8], place: Place) {
  spec start = place.contents_start - place.extent.start

  require after.size == before.size == place.extent.size()
  require every at in 0..start { 40 <= at < 48 or after[at] == before[at] }

  claim if not has_seal(after)
      or field(after, 40) == contents_checksum(after, start, start + place.contents_size) {
    is_same_block(before, after, place)
  }

  prove every tag: Tag {
    if is_tagged(before, place, tag) {
      is_tagged(after, place, tag) and serial_of(after) == serial_of(before)
    }
  }
}

pub proof fn header_and_tag_make_a_block(
  block: [u8],
  header: [u8],
  serial: u64,
  place: Place,
  tag: Tag,
) {
  require is_new_header(header, place, serial, tag)
  require appears_at(block, header, 0), appears_at(block, tag_bytes(tag), 48)
  require block.size == place.extent.size() == stated_size(header)
  require place.contents_start == place.extent.start + contents_start(header)
  claim is_stored(block, serial, place, tag) and not has_seal(block)

  prove block[8..36] == header[8..36]
  prove block[name_start(block)..name_end(block)] == tag.label.name.bytes
}

pub proof fn tagged_blocks_fit(block: [u8], place: Place, tag: Tag) {
  require is_tagged(block, place, tag)
  claim fits(place, tag)
}
