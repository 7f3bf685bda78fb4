// A block with a spare, after damage to one of its copies.

import crc
import random
import warmheap { Memory, Report, WarmHeap }
import ./helpers { after_each_pair_of_flips, label, restart_cuts }
import ./samples {
  Sample, expect_back, expect_claims, heap_with, long_calibration, long_copy_size, long_pair,
  memory_with, sample, short_calibration, short_copy_size,
}

// Ends the period once the long pair has been claimed. Nothing may be reported but a repair.
fn finish_and_see_if_repaired(edit heap: WarmHeap) -> Bool {
  report = heap.finish_recovery()
  expect Report { ..report, repaired: [] }
    == Report { kept: [label("calibration"), label("track")] }
  expect report.repaired.is_empty() or report.repaired == [label("calibration")]
  expect heap.free_size() == 1024 - 2 * long_copy_size - 128
  not report.repaired.is_empty()
}

test "no bit of either copy loses the block, or those that depend on it" {
  at = each(0..2 * long_copy_size)
  is_padding = at % long_copy_size is 59..=63 | 132..=143
  for bit in 0..8 {
    var memory = memory_with(long_pair)
    memory.flip_bit(at, bit)
    var heap = expect_back(memory, long_pair)
    expect finish_and_see_if_repaired(edit heap) == not is_padding

    // Both copies are sound again.
    heap = expect_back(heap.reset(), long_pair)
    expect not finish_and_see_if_repaired(edit heap)
  }
}

test "any run of noise in one copy is repaired" (seed: u64) {
  var rng = random.new(seed), memory = memory_with(long_pair)
  offset = rng.below(long_copy_size)
  noise = List.filled_by(rng.below(long_copy_size - offset + 1), _ => u8(rng.below(256)))
  memory.store(rng.below(2) * long_copy_size + offset, noise)
  var heap = expect_back(memory, long_pair)
  _ = finish_and_see_if_repaired(edit heap)
}

test "a copy that's overwritten with its twin, or with another block, is repaired" {
  var memory = memory_with(long_pair)
  start = each(0, long_copy_size)
  source = each(long_copy_size - start, 2 * long_copy_size)
  shift = each(0, 16, 96)
  memory.store(start + shift, copy memory.bytes[source..source + long_copy_size - shift])
  var heap = expect_back(memory, long_pair)
  expect finish_and_see_if_repaired(edit heap)
}

const filler = sample("filler", [u8(7); 544])

// Recovers a memory that the long pair and the filler have left no room in.
fn restart_when_full(take memory: Memory) -> WarmHeap {
  var heap = WarmHeap.recover(memory)
  expect heap.allocate("", 1, []) fails :no_room
  expect_claims(edit heap, long_pair + [filler])
  expect heap.finish_recovery().damaged.is_empty() and heap.free_size() == 0
  heap
}

test "a repair needs no free room, and a second reset may cut it short at any byte" {
  var heap = heap_with(long_pair).0
  _ = heap.allocate("filler", 1, filler.contents)
  expect heap.free_size() == 0
  start = each(0, long_copy_size)
  var damaged = heap.reset()
  damaged.store(start, [u8(0); long_copy_size])

  // The calls after a reset still give the right answers, though they store nothing.
  repairs = restart_cuts(damaged, memory => restart_when_full(memory))
  expect repairs.size > 128
  for cut in repairs {
    var memory = restart_when_full(cut.memory).reset()
    memory.store(long_copy_size - start, [u8(0xff); long_copy_size])
    _ = restart_when_full(memory)
  }
}

test "a bad header just outside a bad copy is still reported" {
  var heap = WarmHeap.new(352)
  _ = heap.allocate("radio", 1, "434")
  _ = heap.allocate("wind", 1, "calm", with_spare: true)
  _ = heap.allocate("track", 1, "north")
  var memory = heap.reset()
  for start in [0, each(80, 176), 272] { memory.flip_bit(start + 8, 0) }
  heap = WarmHeap.recover(memory)
  expect heap.reclaim("wind", 1) succeeds
  expect heap.finish_recovery().damaged.map(block => block.address) == [0, 272]
}

test "a repair doesn't overwrite a block that's found in the bad copy's room" {
  var forger = WarmHeap.new(80)
  for _ in 0..5 { forger.free(forger.allocate("radio", 1, "434")) }
  _ = forger.allocate("radio", 1, "434")
  var memory = memory_with(long_pair)
  memory.store(0, forger.memory().bytes)

  expect_back(memory, [long_calibration.with_spare(false), sample("radio", "434")])
}

test "a repaired block that nobody claims is only unclaimed, and stays gone" {
  var memory = memory_with(long_pair)
  at = each(0..2 * long_copy_size)
  sound = memory.bytes[at]
  memory.flip_bit(at, each(0, 7))
  var heap = WarmHeap.recover(memory)
  expect heap.finish_recovery()
    == Report { unclaimed: [label("calibration")], orphaned: [label("track")] }
  expect heap.free_size() == 1024

  memory = heap.reset()
  memory.store(at, [sound])
  expect WarmHeap.recover(memory).reclaim("calibration", 1) fails :missing
}

test "a block whose second copy is past the end of the memory comes back without a spare" {
  memory = Memory.of(memory_with([short_calibration.with_spare()]).bytes[..150])
  var heap = expect_back(memory, [short_calibration])
  expect heap.finish_recovery() == Report { kept: [label("calibration")] }
  expect heap.free_size() == 48
}

test "a run of 13 bad bytes across the middle leaves one copy sound" {
  var memory = memory_with([short_calibration.with_spare()])
  memory.store(each(83, 84), [u8(0xff); 13])
  expect_back(memory, [short_calibration.with_spare()])
}

// The rest of these damage several fields of one copy together, which a weak checksum could miss.

const calibration_alone: List<Sample> = [short_calibration.with_spare()]

fn boots_with(contents: [u8]) -> List<Sample> { [sample("boots", contents).with_spare()] }

fn after_five_boots() -> Memory {
  var (heap, boots) = heap_with(boots_with(u32(1).le_bytes()))
  for count in 2..=5 {
    heap.write(boots, 0, u32(count).le_bytes())
    heap.seal(boots)
  }

  heap.reset()
}

test "a bit of the contents and the same bit of the count don't hide each other" {
  var memory = memory_with(calibration_alone)
  for at in [65, 81] { memory.flip_bit(at, 2) }
  var heap = expect_back(memory, calibration_alone)
  expect heap.finish_recovery()
    == Report { kept: [label("calibration")], repaired: [label("calibration")] }

  memory = heap.reset()
  memory.flip_bit(64, 0)
  expect_back(memory, calibration_alone)
}

test "a run of 0xff over a counter and its count of seals is repaired" {
  var memory = after_five_boots()
  memory.store(64, [u8(0xff); 20])
  expect_back(memory, boots_with(u32(5).le_bytes()))
}

test "no pair of flipped bits in one copy changes what comes back" {
  set_time_limit(120s)
  start = each(0, short_copy_size)
  after_each_pair_of_flips(
    memory_with(calibration_alone),
    start,
    start + short_copy_size,
    memory => { expect_back(memory, calibration_alone) },
  )
}

test "no run of one byte in one copy changes what comes back" {
  (sound, start, byte) =
    (after_five_boots(), each(0, short_copy_size), each(u8(0), 0x55, 0xa5, 0xff))
  for from in 0..short_copy_size {
    for size in 1..=short_copy_size - from {
      var memory = copy sound
      memory.store(start + from, List.filled(size, byte))
      expect_back(memory, boots_with(u32(5).le_bytes()))
    }
  }
}

test "no run of bytes from a like block that's been sealed more often changes what comes back" {
  var heap = WarmHeap.recover(memory_with(calibration_alone))
  other = heap.allocate("calibration", 2, "+0 hPa", with_spare: true)
  heap.write(other, 1, "9")
  heap.seal(other)
  (sound, start) = (heap.reset(), each(0, short_copy_size))
  for from in 0..short_copy_size {
    for to in from + 1..=short_copy_size {
      var memory = copy sound
      memory.store(start + from, sound.bytes[2 * short_copy_size..][from..to])
      expect_back(memory, calibration_alone)
    }
  }
}

// A record that ends with its own CRC. Four bytes of 0xff have just those for their CRC.
fn checked(count: u32, is_castagnoli: Bool = false) -> List<u8> {
  bytes = count.le_bytes()
  concat([
    bytes,
    (if is_castagnoli { crc.crc32c(0, bytes) } else { crc.crc32(0, bytes) }).le_bytes(),
  ])
}

test "a run of 0xff over a counter and its own CRC is repaired" {
  var memory = memory_with(boots_with(checked(5)))
  memory.store(64, [u8(0xff); 8])
  expect_back(memory, boots_with(checked(5)))
}

test "no record with a standard CRC passes for another" (
  count: u32,
  other: u32,
  is_castagnoli: Bool,
) {
  var memory = memory_with(boots_with(checked(count, is_castagnoli)))
  memory.store(each(0, short_copy_size) + 64, checked(other, is_castagnoli))
  expect_back(memory, boots_with(checked(count, is_castagnoli)))
}
