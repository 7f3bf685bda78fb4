// Damage that goes away again, after a recovery has acted on it.

import random
import warmheap { DamagedBlock, Label, Memory, Report, WarmHeap }
import ./helpers { Hit, claimable, damage, flip_bits, label, restarted }
import ./samples { memory_with, short_calibration, short_copy_size, short_track }

// The recovery can't read the damaged block's serial number, and gives it out again.
test "a damaged header doesn't take the place of a new block when it heals" {
  // The wind is the newest block, and the radio keeps a new one from being stored over it.
  var heap = WarmHeap.new(240)
  filler = heap.allocate("filler", 1, "x")
  _ = heap.allocate("radio", 1, "434")
  heap.free(filler)
  _ = heap.allocate("wind", 1, "calm")
  var memory = heap.reset()
  hit = each(List.filled_by(40, at => Hit { at, mask: 0x01 }) + [Hit { at: 2, mask: 0xff }])
  flip_bits(edit memory, hit.at, hit.mask)
  heap = WarmHeap.recover(memory)
  name = each("wind", "track")
  _ = heap.allocate(name, 1, "gale")

  memory = heap.reset()
  flip_bits(edit memory, hit.at, hit.mask)
  heap = WarmHeap.recover(memory)
  expect heap.contents(heap.reclaim(name, 1)) == "gale".bytes
  expect heap.finish_recovery() == Report {
    kept: [label(name)],
    unclaimed: [label("radio")],
    damaged: [DamagedBlock { address: 0, label: none, damage: :bad_header }],
  }
}

type Ending = freed | lost_its_header | never_made

test "a damaged block that a task gave up on isn't handed back when it heals" {
  var heap = WarmHeap.new(160)
  _ = heap.allocate("wind", 1, "calm")
  var memory = heap.reset()
  at = damage(edit memory, each("calm", "wind"))
  heap = WarmHeap.recover(memory)
  ending = each(Ending.all)
  match ending {
    :freed => heap.free(heap.allocate("wind", 1, "gale"))
    :lost_its_header => _ = heap.allocate("wind", 1, "gale")
    :never_made => heap.discard_unclaimed("wind")
  }

  memory = heap.reset()
  memory.flip_bit(at, 0)
  if ending is :lost_its_header { memory.flip_bit(90, 0) }
  expect claimable(memory, [label("wind")]).is_empty()
}

// Each block takes 80 bytes. The track depends on the wind.
const three_labels: List<Label> = [label("wind"), label("track"), label("radio")]

fn three_blocks() -> Memory {
  var heap = WarmHeap.new(240)
  wind = heap.allocate("wind", 1, "calm")
  _ = heap.allocate("track", 1, "north", depends_on: [wind])
  _ = heap.allocate("radio", 1, "434")
  heap.reset()
}

// The memory is damaged and recovered, and then the damage is undone.
fn expect_no_return(hits: [Hit]) {
  var memory = three_blocks()
  for hit in hits { flip_bits(edit memory, hit.at, hit.mask) }
  report = WarmHeap.recover(memory).finish_recovery()

  memory = WarmHeap.recover(memory).reset()
  for hit in hits { flip_bits(edit memory, hit.at, hit.mask) }
  found = claimable(memory, three_labels)
  for block in report.damaged { expect not found.has(three_labels[block.address / 80]) }
}

test "a block that was reported as damaged stays lost, whichever byte was wrong" {
  at = each(0..160)
  for mask in 1..=255 { expect_no_return([Hit { at, mask: u8(mask) }]) }
}

test "a block that was reported as damaged stays lost, after several hits" (seed: u64) {
  var rng = random.new(seed)
  expect_no_return(List.filled_by(1 + rng.below(6), _ => Hit {
    at: rng.below(240),
    mask: if rng.below(2) == 0 { u8(1) << rng.below(8) } else { u8(rng.below(256)) },
  }))
}

test "a reset while damage is being scarred doesn't change how it's reported" {
  var memory = three_blocks()
  memory.flip_bit(each(0..80), 0)
  expected = WarmHeap.recover(memory).finish_recovery()
  memory.interrupt_after(each(0..=9))
  expect WarmHeap.recover(WarmHeap.recover(memory).reset()).finish_recovery() == expected
}

const calibration_and_track: List<Label> = [label("calibration"), label("track")]

// The calibration's task starts afresh and frees that, without ending the period. After some more
// resets, the bits that the damage flipped are flipped again.
fn expect_stays_lost(sound: Memory, damaged: Memory, more_resets: Int) {
  var heap = WarmHeap.recover(damaged)
  heap.free(heap.allocate("calibration", 1, "+9 hPa"))
  for _ in 0..more_resets { heap = restarted(heap) }
  var memory = heap.reset()
  for at, byte in sound.bytes { flip_bits(edit memory, at, byte ^ damaged.bytes[at]) }
  expect claimable(memory, calibration_and_track).is_empty()
}

test "a block whose seal became zeros stays lost when they flip back" {
  sound = memory_with([short_calibration, short_track])
  var memory = copy sound
  memory.store(44, [u8(0); 4])
  expect WarmHeap.recover(memory).reclaim("calibration", 1) fails :damaged(:unsealed)
  expect_stays_lost(sound, memory, more_resets: each(0..=2))
}

test "a block that any run of one byte cost stays lost when that's undone" {
  sound = memory_with([short_calibration, short_track])
  (byte, more_resets) = (each(u8(0), 0x55, 0xa5, 0xff), each(0..=2))
  for from in 8..80 {
    for size in 1..=80 - from {
      var memory = copy sound
      memory.store(from, List.filled(size, byte))
      if claimable(memory, calibration_and_track).is_empty() {
        expect_stays_lost(sound, memory, more_resets)
      }
    }
  }
}

test "a block with a spare stays lost, if one copy became zeros and the other was hit too" {
  sound = memory_with([short_calibration.with_spare(), short_track])
  var memory = copy sound
  start = each(0, short_copy_size)
  memory.store(start, List.filled(each(8, 16, 48, short_copy_size), u8(0)))
  memory.flip_bit(short_copy_size - start + each(44, 48, 64), 0)
  expect_stays_lost(sound, memory, more_resets: each(0..=2))
}

// The worst damage is whatever a recovery would store itself.
test "a block stays lost if it's damaged into just what some recoveries would leave of it" {
  with_spare = each(false, true)
  sound = memory_with([short_calibration.with_spare(with_spare), short_track])
  var memory = copy sound
  flip_bits(edit memory, each(0, 8, 40, 44, 48, 64), each(u8(0x01), 0xff))
  if with_spare { memory.flip_bit(short_copy_size + 64, 0) }
  for _ in 0..each(1..=3) { memory = WarmHeap.recover(memory).reset() }
  expect_stays_lost(sound, memory, more_resets: each(0..=2))
}
