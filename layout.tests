import codec

fn wind() -> Tag {
  Tag { label: Label { name: "wind", version: 2 }, depends_on: [5] }
}

fn write_at(edit memory: Memory, start: Address, tag: Tag, contents: [u8]) -> Place {
  end = start + block_size(tag.label.name.size, tag.depends_on.size, contents.size)
  write_block(edit memory, Extent { start, end }, 7, tag, contents)
}

fn condition_at(memory: Memory, at: Address) -> Condition? {
  if read_slot(memory.bytes, at) is :block(found) { found.condition } else { none }
}

// A firmware update has to read what the last one stored. The checksums are from Python.
test "the format, worked by hand" {
  var memory = Memory.new(96)
  _ = write_at(edit memory, 16, wind(), "abc")
  expect memory.bytes.chunks(slot_size).map(slot => codec.hex(slot)) == [
    "00000000000000000000000000000000",
    "f7c09d3bfa62c1580700000000000000",
    "02000000010000200400000003000000",
    "9d3a39e3243f5a0b39b550805aeda15e",
    "050000000000000077696e6400000000",
    "61626300000000000000000000000000",
  ]
}

test "a block reads back as it was written" (tag: Tag, contents: List<u8>) {
  var memory = Memory.new(32 + block_size(tag.label.name.size, tag.depends_on.size, contents.size))
  place = write_at(edit memory, 32, tag, contents)
  expect read_slot(memory.bytes, 32) == :block(Found { serial: 7, place, condition: :intact(tag) })
  expect place.contents(memory.bytes) == contents
}

test "a block is unsealed from a write until the next seal" {
  var memory = Memory.new(80)
  place = write_at(edit memory, 0, wind(), "abc")
  write_contents(edit memory, place, 1, "x")
  expect condition_at(memory, 0) == :damaged(wind(), :unsealed)
  seal(edit memory, place)
  expect condition_at(memory, 0) == :intact(wind()) and place.contents(memory.bytes) == "axc".bytes
}

test "sealing again doesn't hide damage" {
  var memory = Memory.new(80)
  place = write_at(edit memory, 0, wind(), "abc")
  memory.flip_bit(place.contents_start, 0)
  seal(edit memory, place)
  expect condition_at(memory, 0) == :damaged(wind(), :bad_contents)
}

test "each flipped bit is noticed, apart from those in the padding" {
  var sound = Memory.new(80)
  place = write_at(edit sound, 0, wind(), "abc")
  for at in 0..80 {
    for bit in 0..8 {
      var memory = copy sound
      memory.flip_bit(at, bit)
      condition: Condition? = match at {
        0..=39 => none
        40..=43 | 64..=66 => :damaged(wind(), :bad_contents)
        44..=47 => :damaged(wind(), :unsealed)
        48..=59 => :damaged(none, :bad_header)
        else => :intact(wind())
      }

      expect read_slot(memory.bytes, 0) == match condition {
        some(known) => :block(Found { serial: 7, place, condition: known })
        none => :bad_header
      }
    }
  }
}

test "a header isn't valid at another address, or if its block runs past the memory" {
  var memory = Memory.new(160)
  _ = write_at(edit memory, 0, wind(), "abc")
  memory.store(80, copy memory.bytes[..80])
  expect read_slot(memory.bytes, 80) == :bad_header
  expect read_slot(memory.bytes[..64], 0) == :bad_header
  expect read_slot(memory.bytes[..16], 0) == :bad_header
}

test "one or two flipped bits don't make a header valid at any address, in either edition" {
  set_time_limit(120s)
  var memory = Memory.new(2048)
  home = each(0, 1024)
  _ = write_at(edit memory, home, wind(), "abc")
  sound = copy memory.bytes[home..home + header_size]
  for first in 64..320 {
    for second in first..320 {
      var header = copy sound
      header[first / 8] ^= u8(1) << (first % 8)
      if second != first { header[second / 8] ^= u8(1) << (second % 8) }
      for at in 0..2048 by slot_size { expect read_place(header, at, 0xffff_ffff) is none }
    }
  }
}

test "a write that's cut short leaves nothing, or an unsealed block" {
  var memory = Memory.of(List.filled(80, each(u8(0xf7), 0x58)))
  memory.interrupt_after(each(0..72))
  _ = write_at(edit memory, 0, wind(), "abc")
  expect memory.was_interrupted
  expect read_slot(memory.bytes, 0) == :nothing
    or condition_at(memory, 0) == :damaged(wind(), :unsealed)
}

test "erasing never uncovers contents that look like a block" {
  var decoy = Memory.new(144)
  _ = write_at(edit decoy, 64, wind(), "abc")
  var memory = Memory.new(144)
  place = write_at(edit memory, 0, wind(), decoy.bytes[64..])
  expect condition_at(memory, 64) == :intact(wind())

  memory.interrupt_after(each(0..=20))
  erase(edit memory, place.extent)
  expect read_slot(memory.bytes, 0) is :block(_) or read_slot(memory.bytes, 64) == :nothing
  expect memory.was_interrupted or read_slot(memory.bytes, 0) == :nothing
}

// This version's first byte is the same as the mark's, and lands where the erased mark was.
test "a header that's cut short doesn't complete the mark of a half-erased block" {
  var memory = Memory.new(96)
  place = write_at(edit memory, 16, wind(), "abc")
  memory.interrupt_after(1)
  erase(edit memory, place.extent)
  memory.restart()

  memory.interrupt_after(each(0..60))
  _ = write_at(edit memory, 0, Tag { ..wind(), label: Label { name: "rain", version: 0xf7 } }, "")
  expect read_slot(memory.bytes, 16) == :nothing
}

test "a spoiled header is still reported, and no one bit mends it" {
  var memory = Memory.new(80)
  _ = write_at(edit memory, 0, wind(), "abc")
  at = each(0..40)
  damage = each(u8(0x01), 0x07, 0x0f, 0x70, 0xf0, 0xff)
  memory.store(at, [memory.bytes[at] ^ damage])
  spoil_header(edit memory, 0)
  expect read_slot(memory.bytes, 0) == :bad_header

  spoiled = copy memory.bytes
  spoil_header(edit memory, 0)
  expect memory.bytes[..8] == spoiled[..8] and memory.bytes[12..] == spoiled[12..]
  expect memory.bytes[8..12] != spoiled[8..12]
  expect (memory.bytes.load_le64(0) ^ mark).count_ones() > 1
}

// Each copy takes 96 bytes, and its generation is 9.
fn write_twins(edit memory: Memory) -> (Place, Place) {
  first = write_block(edit memory, Extent { start: 0, end: 96 }, 7, wind(), "abc", :first, 8)
  second = first.twin() else panic("it's a copy")
  write_spare(edit memory, first, second, 7, wind())
  (first, second)
}

test "the format of a block with a spare, worked by hand" {
  var memory = Memory.new(192)
  _ = write_twins(edit memory)
  expect memory.bytes.chunks(slot_size).map(slot => codec.hex(slot)) == [
    "f7c09d3bfa62c1580700000000000000",
    "02000000010000600400000003000000",
    "9d3a39e366c08eab91ce3b8b5aeda15e",
    "050000000000000077696e6400000000",
    "61626300000000000000000000000000",
    "09000000000000000000000000000000",
    "f7c09d3bfa62c1580700000000000000",
    "02000000010000a00400000003000000",
    "9d3a39e3ac12bef9ee87f0525aeda15e",
    "050000000000000077696e6400000000",
    "61626300000000000000000000000000",
    "09000000000000000000000000000000",
  ]
}

test "each copy reads back by itself, and says where the other is" {
  var memory = Memory.new(192)
  (first, second) = write_twins(edit memory)
  for place in [first, second] {
    expect read_slot(memory.bytes, place.extent.start) is :block(found)
      and found.place == place
      and found.condition == :intact(wind())
  }

  expect second.twin() == first
}

test "a seal starts a generation, which its checksum covers" {
  var memory = Memory.new(192)
  (first, second) = write_twins(edit memory)
  write_contents(edit memory, first, 1, "x")
  seal(edit memory, first)
  expect first.generation(memory.bytes) == 10 and second.generation(memory.bytes) == 9
  update_spare(edit memory, first, second)
  expect second.generation(memory.bytes) == 10 and second.contents(memory.bytes) == "axc".bytes

  memory.flip_bit(80 + each(0..4), each(0..8))
  expect condition_at(memory, 0) == :damaged(wind(), :bad_contents)
  expect condition_at(memory, 96) == :intact(wind())
}
