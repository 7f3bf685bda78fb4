// Stores and updates a block, in an order that a reset may cut short at any byte.

import crc
import ../format
import ../memory { Address, Extent, Memory, only_changed }
import ./erasing
import ./layout {
  DependencyCount, Form, Generation, Place, Role, Serial, Tag, block_size, commit_offset,
  contents_checksum, contents_checksum_offset, contents_offset, contents_size_offset, form_offset,
  header_checksum, header_checksum_offset, header_size, mark, name_size_offset, seal_offset,
  seal_word, serial_offset, serial_size, slot_size, tag_checksum_offset, version_offset,
}

// Stores a sealed block in an extent of just its size. A copy's generation follows the one given.
pub fn write_block(
  edit memory: Memory,
  extent: Extent,
  serial: Serial,
  tag: Tag,
  contents: [u8],
  role: Role = :single,
  previous: Generation = 0,
) -> Place {
  require extent.end <= memory.bytes.size
  require extent.size() == block_size(tag.label.name.size, tag.depends_on.size, contents.size, role)
  claim result.extent == extent and result.role == role and format.fits(result, tag)
  claim result.edition is :current
  claim only_changed(old memory.bytes, memory.bytes, extent.start, extent.end)
  claim if not memory.was_interrupted {
    block = extent.of(memory.bytes)
    format.is_stored(block, serial, result, tag)
      and format.is_intact(block)
      and result.contents(memory.bytes) == contents
  }

  contents_start = extent.start + contents_offset(tag.label.name.size, tag.depends_on.size)
  place = Place { extent, contents_start, contents_size: contents.size, role, edition: :current }
  write_header(edit memory, place, serial, tag)

  // The contents come after the header, so that a scan steps over them whatever they look like.
  // erasing.stet says why they're stored backward.
  spec before = extent.of(memory.bytes)
  memory.store_backward(contents_start, contents)
  if role is not :single { memory.store(extent.end - slot_size, previous.le_bytes()) }
  proof format.update_keeps_block(before, extent.of(memory.bytes), place)
  seal(edit memory, place)
  place
}

// Stores a block's other copy, where there's none. The block itself is only read.
pub fn write_spare(edit memory: Memory, place: Place, spare: Place, serial: Serial, tag: Tag) {
  require place.extent.end <= memory.bytes.size, spare.extent.end <= memory.bytes.size
  proved require place.twin() == spare and format.fits(place, tag)
  claim only_changed(old memory.bytes, memory.bytes, spare.extent.start, spare.extent.end)
  claim if not memory.was_interrupted {
    block = spare.extent.of(memory.bytes)
    not old memory.was_interrupted
      and format.is_stored(block, serial, spare, tag)
      and format.is_intact(block)
      and spare.contents(memory.bytes) == place.contents(old memory.bytes)
  }

  write_header(edit memory, spare, serial, tag)
  update_spare(edit memory, place, spare)
}

// Gives the other copy the contents of a block that's sealed, and seals it too.
pub fn update_spare(edit memory: Memory, place: Place, spare: Place) {
  require place.extent.end <= memory.bytes.size, spare.extent.end <= memory.bytes.size
  proved require place.twin() == spare
  claim only_changed(old memory.bytes, memory.bytes, spare.extent.start, spare.extent.end)
  claim if not memory.was_interrupted {
    (before, after) = (spare.extent.of(old memory.bytes), spare.extent.of(memory.bytes))
    not old memory.was_interrupted
      and format.has_seal(after)
      and format.is_same_block(before, after, spare)
      and spare.contents(memory.bytes) == place.contents(old memory.bytes)
  }

  spec before = spare.extent.of(memory.bytes)
  generation = place.generation(memory.bytes)
  memory.store(spare.extent.start + seal_offset, u32(0).le_bytes())
  memory.copy_within(place.contents_start, spare.contents_start, place.contents_size)
  proof format.update_keeps_block(before, spare.extent.of(memory.bytes), spare)
  store_seal(edit memory, spare, generation)
}

fn write_header(edit memory: Memory, place: Place, serial: Serial, tag: Tag) {
  require place.extent.end <= memory.bytes.size
  proved require format.fits(place, tag)
  claim only_changed(old memory.bytes, memory.bytes, place.extent.start, place.extent.end)
  claim if not memory.was_interrupted {
    block = place.extent.of(memory.bytes)
    not old memory.was_interrupted
      and format.is_stored(block, serial, place, tag)
      and not format.has_seal(block)
  }

  start = place.extent.start
  header = encode_header(place, serial, tag)
  erasing.erase_leftovers_in(edit memory, place)

  // The mark's last byte stays zero until the rest is in place, so no reset leaves half a header.
  memory.store(start + commit_offset, [0])
  memory.store(start, header[..commit_offset])
  memory.store(start + serial_offset, header[serial_offset..])
  write_tag(edit memory, start + header_size, tag)
  memory.store(start + commit_offset, [header[commit_offset]])
  prove if not memory.was_interrupted {
    format.is_stored(place.extent.of(memory.bytes), serial, place, tag)
      and not format.has_seal(place.extent.of(memory.bytes))
  } by {
    format.header_and_tag_make_a_block(place.extent.of(memory.bytes), header, serial, place, tag)
  }
}

fn write_tag(edit memory: Memory, start: Address, tag: Tag) {
  spec end = start + format.tag_bytes(tag).size
  proved require end <= memory.bytes.size
  claim only_changed(old memory.bytes, memory.bytes, start, end)
  claim if not memory.was_interrupted {
    not (old memory.was_interrupted) and appears_at(memory.bytes, format.tag_bytes(tag), start)
  }

  for i, dependency in tag.depends_on {
    invariant only_changed(old memory.bytes, memory.bytes, start, end)
    invariant if not memory.was_interrupted {
      not (old memory.was_interrupted)
        and appears_at(memory.bytes, format.serial_bytes(tag.depends_on[..i]), start)
    }

    memory.store(start + i * serial_size, dependency.le_bytes())
  }

  memory.store(start + tag.depends_on.size * serial_size, tag.label.name)
}

fn encode_header(place: Place, serial: Serial, tag: Tag) -> [u8; header_size] {
  require DependencyCount.of(tag.depends_on.size) is not none
  claim format.is_new_header(result, place, serial, tag)

  var tag_checksum = u32(0)
  for i, dependency in tag.depends_on {
    invariant tag_checksum == crc.crc32_of(0, format.serial_bytes(tag.depends_on[..i]))

    tag_checksum = crc.crc32(tag_checksum, dependency.le_bytes())
  }

  form = Form { dependency_count: tag.depends_on.size, edition: place.edition, role: place.role }
  var header = [u8(0); header_size]
  header.store_le64(0, mark)
  header.store_le64(serial_offset, serial)
  header.store_le32(version_offset, tag.label.version)
  header.store_le32(form_offset, form.word())
  header.store_le32(name_size_offset, u32(tag.label.name.size))
  header.store_le32(contents_size_offset, u32(place.contents_size))
  header.store_le32(tag_checksum_offset, crc.crc32(tag_checksum, tag.label.name))
  header.store_le32(header_checksum_offset, header_checksum(place.extent.start, header))
  header
}

// Breaks the seal first, so that a half-finished update is always noticed, whatever its checksum.
pub fn write_contents(edit memory: Memory, place: Place, offset: Size, data: [u8]) {
  require place.extent.end <= memory.bytes.size, offset + data.size <= place.contents_size
  claim only_changed(old memory.bytes, memory.bytes, place.extent.start, place.extent.end)
  claim if not memory.was_interrupted {
    (before, after) = (place.extent.of(old memory.bytes), place.extent.of(memory.bytes))
    was = place.contents(old memory.bytes)
    place.contents(memory.bytes) == was[..offset] + data + was[offset + data.size..]
      and not format.has_seal(after)
      and format.is_same_block(before, after, place)
  }

  spec before = place.extent.of(memory.bytes)
  memory.store(place.extent.start + seal_offset, u32(0).le_bytes())
  memory.store(place.contents_start + offset, data)
  proof format.update_keeps_block(before, place.extent.of(memory.bytes), place)
}

// A block that's already sealed is left alone, since a new checksum could only hide damage. Returns
// whether there was an update to seal.
pub fn seal(edit memory: Memory, place: Place) -> ignorable Bool {
  require place.extent.end <= memory.bytes.size
  claim only_changed(old memory.bytes, memory.bytes, place.extent.start, place.extent.end)
  claim place.contents(memory.bytes) == place.contents(old memory.bytes)
  claim result or identical(memory, old memory)
  claim result == not format.has_seal(place.extent.of(old memory.bytes))
  claim if not memory.was_interrupted {
    (before, after) = (place.extent.of(old memory.bytes), place.extent.of(memory.bytes))
    format.has_seal(after) and format.is_same_block(before, after, place)
  }

  if memory.bytes.load_le32(place.extent.start + seal_offset) == seal_word { return false }
  generation = if place.role is :single { 0 } else { place.generation(memory.bytes) +% 1 }
  store_seal(edit memory, place, generation)
  true
}

inline fn store_seal(edit memory: Memory, place: Place, generation: Generation) {
  require place.extent.end <= memory.bytes.size
  proved require place.role is not :single or generation == 0
  claim only_changed(old memory.bytes, memory.bytes, place.extent.start, place.extent.end)
  claim place.contents(memory.bytes) == place.contents(old memory.bytes)
  claim if not memory.was_interrupted {
    (before, after) = (place.extent.of(old memory.bytes), place.extent.of(memory.bytes))
    not old memory.was_interrupted
      and format.has_seal(after)
      and format.is_same_block(before, after, place)
  }

  spec before = place.extent.of(memory.bytes)
  start = place.extent.start
  header = memory.bytes[start..start + header_size]
  checksum = contents_checksum(header, generation, place.contents(memory.bytes))
  if place.role is not :single {
    memory.store(place.extent.end - slot_size, generation.le_bytes())
  }

  memory.store(start + contents_checksum_offset, checksum.le_bytes())
  memory.store(start + seal_offset, seal_word.le_bytes())
  proof format.update_keeps_block(before, place.extent.of(memory.bytes), place)
}
