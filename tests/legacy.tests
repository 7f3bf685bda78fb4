// Memories that the package wrote in its first edition of the format.

import codec
import warmheap { Memory, Report, WarmHeap }
import ./helpers { after_each_pair_of_flips, label }
import ./plain
import ./samples {
  Sample, expect_back, expect_claims, long_calibration, long_copy_size, long_pair, long_track,
  memory_with, new_calibration, sample, short_calibration, short_copy_size, short_track,
}

// The calibration and the boot counter have spares, and the track depends on the calibration.
const stored: List<Text> = [
  "f7c09d3bfa62c158010000000000000001000000000000400b00000006000000",
  "13b4c2fcd628ee23997c8c975aeda15e63616c6962726174696f6e0000000000",
  "2b33206850610000000000000000000001000000000000000000000000000000",
  "f7c09d3bfa62c158010000000000000001000000000000800b00000006000000",
  "13b4c2fc8a78c965997c8c975aeda15e63616c6962726174696f6e0000000000",
  "2b33206850610000000000000000000001000000000000000000000000000000",
  "f7c09d3bfa62c158020000000000000001000000000000400500000004000000",
  "0c24418757aeb51f1cdf44215aeda15e626f6f74730000000000000000000000",
  "0500000000000000000000000000000005000000000000000000000000000000",
  "f7c09d3bfa62c158020000000000000001000000000000800500000004000000",
  "0c244187ca6be0ed1cdf44215aeda15e626f6f74730000000000000000000000",
  "0500000000000000000000000000000005000000000000000000000000000000",
  "f7c09d3bfa62c158030000000000000001000000010000000500000005000000",
  "bc9023c283abe44c68bf068d5aeda15e0100000000000000747261636b000000",
  "3132206b6d0000000000000000000000",
]

fn from_hex(hex: Str) -> List<u8> { codec.from_hex(hex) else panic("it's hex") }

fn legacy_memory() -> Memory {
  bytes = from_hex(stored.join(""))
  Memory.of(bytes + List.filled(1024 - bytes.size, u8(0)))
}

fn boots_at(count: u32) -> Sample { sample("boots", count.le_bytes()).with_spare() }

const legacy_blocks: List<Sample> = [short_calibration.with_spare(), boots_at(5), short_track]

const all_kept = Report { kept: [label("calibration"), label("boots"), label("track")] }

test "a legacy memory opens with all its blocks" {
  var heap = expect_back(legacy_memory(), legacy_blocks)
  expect heap.finish_recovery() == all_kept
  expect heap.memory().bytes == legacy_memory().bytes
}

test "the other tests' legacy memories are just what the package used to write" {
  var heap = WarmHeap.new(1024)
  calibration = heap.allocate("calibration", 1, "+3 hPa", with_spare: true)
  boots = heap.allocate("boots", 1, u32(1).le_bytes(), with_spare: true)
  for count in 2..=5 {
    heap.write(boots, 0, u32(count).le_bytes())
    heap.seal(boots)
  }

  _ = heap.allocate("track", 1, "12 km", [calibration])
  expect plain.as_legacy(heap.reset()).bytes == legacy_memory().bytes
}

test "a legacy block is repaired from either copy" {
  var memory = legacy_memory()
  memory.flip_bit(each(64, 160), 0)
  var heap = expect_back(memory, legacy_blocks)
  expect heap.finish_recovery() == Report { ..all_kept, repaired: [label("calibration")] }
  expect heap.memory().bytes == legacy_memory().bytes
}

fn after_updates() -> WarmHeap {
  var heap = WarmHeap.recover(legacy_memory())
  boots = heap.reclaim("boots", 1)
  heap.write(boots, 0, u32(6).le_bytes())
  heap.seal(boots)
  heap.replace(heap.reclaim("calibration", 1), "+9 hPa")
  heap
}

test "legacy blocks can be updated and replaced" {
  updated = [new_calibration.with_spare(), boots_at(6), short_track]
  expect expect_back(after_updates().reset(), updated).finish_recovery() == all_kept
}

// Both copies are sound after 74 bytes, and the old one is gone after 75.
test "if a replace leaves two sound copies, the new one wins at once over a legacy one" {
  is_legacy = each(false, true)
  current = memory_with([short_calibration])
  var heap = WarmHeap.recover(if is_legacy { plain.as_legacy(current) } else { current })
  calibration = heap.reclaim("calibration", 1)
  byte_count = each(73..=75)
  heap.interrupt_after(byte_count)
  heap.replace(calibration, "+9 hPa")

  is_new = byte_count >= if is_legacy { 74 } else { 75 }
  heap = expect_back(heap.reset(), [if is_new { new_calibration } else { short_calibration }])
  expect heap.finish_recovery() == Report { kept: [label("calibration")] }
}

test "no pair of flipped bits in one copy changes a legacy block that has been replaced" {
  set_time_limit(120s)
  sound = after_updates().reset()
  start = stored.join("").size / 2 + each(0, short_copy_size)
  expect sound.bytes[start + 64..].starts_with("+9 hPa")
  after_each_pair_of_flips(sound, start, start + short_copy_size, memory => {
    expect_back(memory, [new_calibration.with_spare()])
  })
}

// The package stored these before it had spares. They're each block's header and tag.
const old_calibration = "f7c09d3bfa62c158010000000000000001000000000000000b00000040000000"
  + "13b4c2fc17729171539ee9605aeda15e63616c6962726174696f6e0000000000"

const old_track = "f7c09d3bfa62c158020000000000000001000000010000000500000040000000"
  + "bc9023c25681a0425557c13b5aeda15e0100000000000000747261636b000000"

test "a block from before there were spares can get one, keep it and drop it" {
  contents = long_calibration.contents
  image = concat([
    from_hex(old_calibration),
    contents,
    from_hex(old_track),
    long_track.contents,
    [u8(0); 768],
  ])
  var heap = WarmHeap.recover(Memory.of(image))
  var block = expect_claims(edit heap, [long_calibration, long_track])
  expect heap.free_size() == 768
  heap.replace(block, contents, with_spare: true)

  var memory = heap.reset()
  memory.flip_bit(256 + each(0, long_copy_size) + each(0, 20, 48, 64), 0)
  heap = WarmHeap.recover(memory)
  block = expect_claims(edit heap, long_pair)
  expect heap.finish_recovery().repaired == [label("calibration")]

  heap.replace(block, contents)
  expect heap.has_spare(block)
  heap.replace(block, contents, with_spare: false)
  expect not heap.has_spare(block) and heap.free_size() == 768
}
