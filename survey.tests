import random
import ./blocks/layout { Label, Tag }
import ./blocks/writing
import ./memory { Memory }

// Each block takes 80 bytes, and its serial number is its address.
fn with_blocks_at(take memory: Memory, starts: [Address]) -> Memory {
  tag = Tag { label: Label { name: "wind", version: 1 }, depends_on: [] }
  for start in starts {
    _ = writing.write_block(edit memory, Extent { start, end: start + 80 }, u64(start), tag, "abc")
  }

  memory
}

test "the gaps are the whole slots that no block covers" {
  seen = survey(with_blocks_at(Memory.new(330), [16, 96, 208]).bytes)
  expect seen.blocks.map(found => found.serial) == [16, 96, 208]
  expect seen.gaps.map(gap => (gap.start, gap.end)) == [(0, 16), (176, 208), (288, 320)]
  expect seen.bad_headers.is_empty()
}

test "a damaged header doesn't hide the blocks after it" {
  var memory = with_blocks_at(Memory.new(240), [0, 80, 160])
  memory.flip_bit(80 + each(0..40), each(0, 7))
  seen = survey(memory.bytes)
  expect seen.blocks.map(found => found.serial) == [0, 160]
  expect seen.bad_headers == [Extent { start: 80, end: 96 }]
  expect seen.gaps == [Extent { start: 96, end: 160 }]
}

test "the noise after a power cut is all free space" (seed: u64) {
  var rng = random.new(seed)
  noise = List.filled_by(4096, _ => u8(rng.below(256)))
  expect survey(noise) == Survey { gaps: [Extent { start: 0, end: 4096 }] }
}

test "a memory that's smaller than a slot has nothing" {
  expect survey(Memory.new(each(0, 15)).bytes) == Survey {}
}
