// Reads a block from bytes that may be anything.

import crc
import ../format
import ../memory { Address, Extent }
import ../survival
import ./layout {
  Condition, Form, Found, Label, Place, Reading, Serial, Tag, bad_contents_flag, block_size,
  contents_checksum, contents_checksum_offset, contents_offset, contents_size_offset,
  header_checksum, header_checksum_offset, header_size, mark, name_size_offset, resembles_mark,
  seal_offset, seal_word, serial_offset, serial_size, slot_size, tag_checksum_offset,
  version_offset,
}

// Says what starts in a slot. The bytes may be anything.
pub fn read_slot(bytes: [u8], at: Address) -> Reading {
  require at + slot_size <= bytes.size <= memory.max_size
  claim never panics
  claim if result is :block(found) { found.place.extent.start == at and found.is_true_of(bytes) }
  claim format.block_at(bytes, at).size
    == if result is :block(found) { found.place.extent.size() } else { 0 }
  claim (result is :nothing) == not format.resembles_mark(bytes, at)

  // It looks past a header's 48 bytes only if that's valid, and then at just that block, once.
  spec block = format.block_at(bytes, at)
  claim before read_condition(given, _) { given == block and block.size > 0 }
  claim read_condition.calls.size == if result is :block(_) { 1 } else { 0 }
  claim before read_place(header, _, _) { header.size == header_size }
  claim read_place.calls.size <= 1

  if not resembles_mark(bytes.load_le64(at)) { return :nothing }
  header = bytes.slice(at, at + header_size) else return :bad_header
  place = read_place(header, at, bytes.size) else return :bad_header
  serial = header.load_le64(serial_offset)
  proof format.header_decides_size(bytes, at, place.extent.end)
  condition = read_condition(bytes[at..place.extent.end], place)
  :block(Found { serial, place, condition, generation: place.generation(bytes) })
}

fn read_place(header: [u8], at: Address, memory_size: Address) -> Place? {
  require header.size == header_size

  if header.load_le64(0) != mark { return none }
  if header.load_le32(header_checksum_offset) != header_checksum(at, header) { return none }

  name_size = header.load_le32(name_size_offset)
  Form { dependency_count, edition, role } = Form.of_header(header)
  contents_size = header.load_le32(contents_size_offset)
  end = at + block_size(name_size, dependency_count, contents_size, role)
  if end > memory_size { return none }

  contents_start = at + contents_offset(name_size, dependency_count)
  Place { extent: Extent { start: at, end }, contents_start, contents_size, role, edition }
}

pub fn read_condition(block: [u8], place: Place) -> Condition {
  require block.size == place.extent.size()

  header = block[..header_size]
  start = place.contents_start - place.extent.start
  tag = read_tag(header, block[header_size..start]) else return :damaged(none, :bad_header)

  if header[seal_offset] == bad_contents_flag { return :damaged(tag, :bad_contents) }
  if header.load_le32(seal_offset) != seal_word { return :damaged(tag, :unsealed) }
  generation = if place.role is :single { 0 } else { block.load_le32(block.size - slot_size) }
  contents = block[start..start + place.contents_size]
  if header.load_le32(contents_checksum_offset) != contents_checksum(header, generation, contents) {
    return :damaged(tag, :bad_contents)
  }

  :intact(tag)
}

fn read_tag(header: [u8], padded: [u8]) -> Tag? {
  require header.size == header_size

  name_start = Form.of_header(header).dependency_count * serial_size
  encoded = try padded.slice(0, name_start + header.load_le32(name_size_offset))
  if header.load_le32(tag_checksum_offset) != crc.crc32(0, encoded) { return none }

  name = try encoded[name_start..].utf8()
  Tag {
    label: Label { name, version: header.load_le32(version_offset) },
    depends_on: encoded[..name_start].load_le64s(serial => serial),
  }
}

// Whether the block has a higher serial number, and has this label as far as its header says.
pub fn may_oust(block: [u8], serial: Serial, label: Label) -> Bool {
  claim if format.has_mark(block, 0) and survival.ousts_within_edition(block, serial, label) {
    result
  }

  block.size >= header_size
    and block.load_le64(0) == mark
    and block.load_le64(serial_offset) > serial
    and block.load_le32(version_offset) == label.version
    and block.load_le32(name_size_offset) == label.name.size
}
