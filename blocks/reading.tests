import ../memory { Memory }
import ./fixtures { wind, write_at, write_twins }
import ./layout { block_size }

test "a block reads back as it was written" (tag: Tag, contents: List<u8>) {
  var memory = Memory.new(32 + block_size(tag.label.name.size, tag.depends_on.size, contents.size))
  place = write_at(edit memory, 32, tag, contents)
  expect read_slot(memory.bytes, 32) == :block(Found { serial: 7, place, condition: :intact(tag) })
  expect place.contents(memory.bytes) == contents
}

test "each flipped bit is noticed, apart from those in the padding" {
  var sound = Memory.new(80)
  place = write_at(edit sound, 0, wind(), "abc")
  for at in 0..80 {
    for bit in 0..8 {
      var memory = copy sound
      memory.flip_bit(at, bit)
      condition: Condition? = match at {
        0..=39 => none
        40..=43 | 64..=66 => :damaged(wind(), :bad_contents)
        44..=47 => :damaged(wind(), :unsealed)
        48..=59 => :damaged(none, :bad_header)
        else => :intact(wind())
      }

      expect read_slot(memory.bytes, 0) == match condition {
        some(known) => :block(Found { serial: 7, place, condition: known })
        none => :bad_header
      }
    }
  }
}

test "a header isn't valid at another address, or if its block runs past the memory" {
  var memory = Memory.new(160)
  _ = write_at(edit memory, 0, wind(), "abc")
  memory.store(80, copy memory.bytes[..80])
  expect read_slot(memory.bytes, 80) == :bad_header
  expect read_slot(memory.bytes[..64], 0) == :bad_header
  expect read_slot(memory.bytes[..16], 0) == :bad_header
}

test "one or two flipped bits don't make a header valid at any address, in either edition" {
  set_time_limit(120s)
  var memory = Memory.new(2048)
  home = each(0, 1024)
  _ = write_at(edit memory, home, wind(), "abc")
  sound = copy memory.bytes[home..home + header_size]
  for first in 64..320 {
    for second in first..320 {
      var header = copy sound
      header[first / 8] ^= u8(1) << (first % 8)
      if second != first { header[second / 8] ^= u8(1) << (second % 8) }
      for at in 0..2048 by slot_size { expect read_place(header, at, 0xffff_ffff) is none }
    }
  }
}

test "each copy reads back by itself, and says where the other is" {
  var memory = Memory.new(192)
  (first, second) = write_twins(edit memory)
  for place in [first, second] {
    expect read_slot(memory.bytes, place.extent.start) is :block(found)
      and found.place == place
      and found.condition == :intact(wind())
  }

  expect second.twin() == first
}
