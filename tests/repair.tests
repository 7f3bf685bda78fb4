// A block with a spare, after damage to one of its copies.

import random
import warmheap { Memory, Report, WarmHeap }
import ./helpers { calibrated, calibration, copy_size, label, restarted, track }

// Claims the calibration and the track, and returns whether the calibration was repaired.
fn expect_both(edit heap: WarmHeap) -> Bool {
  block = heap.reclaim("calibration", 1)
  expect heap.contents(block) == calibration.bytes and heap.has_spare(block)
  expect heap.contents(heap.reclaim("track", 1)) == track.bytes
  report = heap.finish_recovery()
  expect Report { ..report, repaired: [] }
    == Report { kept: [label("calibration"), label("track")] }
  expect report.repaired.is_empty() or report.repaired == [label("calibration")]
  expect heap.free_size() == 1024 - 2 * copy_size - 128
  not report.repaired.is_empty()
}

test "no bit of either copy loses the block, or those that depend on it" {
  at = each(0..2 * copy_size)
  is_padding = at % copy_size is 59..=63 | 132..=143
  for bit in 0..8 {
    var memory = calibrated().reset()
    memory.flip_bit(at, bit)
    var heap = WarmHeap.recover(memory)
    expect expect_both(edit heap) == not is_padding

    // Both copies are sound again.
    heap = restarted(heap)
    expect not expect_both(edit heap)
  }
}

test "any run of noise in one copy is repaired" (seed: u64) {
  var rng = random.new(seed), memory = calibrated().reset()
  offset = rng.below(copy_size)
  noise = List.filled_by(rng.below(copy_size - offset + 1), _ => u8(rng.below(256)))
  memory.store(rng.below(2) * copy_size + offset, noise)
  var heap = WarmHeap.recover(memory)
  _ = expect_both(edit heap)
}

test "a copy that's overwritten with its twin, or with another block, is repaired" {
  var memory = calibrated().reset()
  start = each(0, copy_size)
  source = each(copy_size - start, 2 * copy_size)
  shift = each(0, 16, 96)
  memory.store(start + shift, copy memory.bytes[source..source + copy_size - shift])
  var heap = WarmHeap.recover(memory)
  expect expect_both(edit heap)
}

fn expect_all_three(take memory: Memory) -> Memory {
  var heap = WarmHeap.recover(memory)
  expect heap.allocate("", 1, []) fails :no_room
  expect heap.contents(heap.reclaim("calibration", 1)) == calibration.bytes
  expect heap.contents(heap.reclaim("track", 1)) == track.bytes
  expect heap.contents(heap.reclaim("filler", 1)) == [u8(7); 544]
  expect heap.finish_recovery().damaged.is_empty() and heap.free_size() == 0
  heap.reset()
}

test "a repair needs no free room, and a second reset may cut it short at any byte" {
  var heap = calibrated()
  _ = heap.allocate("filler", 1, [u8(7); 544])
  expect heap.free_size() == 0
  start = each(0, copy_size)
  var byte_count = 0, has_finished = false
  while not has_finished {
    var memory = (copy heap).reset()
    memory.store(start, [u8(0); copy_size])
    memory.interrupt_after(byte_count)
    has_finished = not WarmHeap.recover(memory).memory().was_interrupted

    // The calls after a reset still give the right answers, though they store nothing.
    memory = expect_all_three(expect_all_three(memory))
    memory.store(copy_size - start, [u8(0xff); copy_size])
    _ = expect_all_three(memory)
    byte_count += 1
  }

  expect byte_count > 128
}

test "headers in a bad copy's contents aren't reported" {
  var heap = WarmHeap.new(4096)
  image = calibrated().reset().bytes
  _ = heap.allocate("image", 1, image, with_spare: true)
  var memory = heap.reset()
  memory.flip_bit(each(0, 1104) + each(0, 7, 8, 20), 0)
  heap = WarmHeap.recover(memory)
  expect heap.contents(heap.reclaim("image", 1)) == image
  expect heap.finish_recovery() == Report { kept: [label("image")], repaired: [label("image")] }
}

test "a bad header just outside a bad copy is still reported" {
  var heap = WarmHeap.new(352)
  _ = heap.allocate("radio", 1, "434")
  _ = heap.allocate("wind", 1, "calm", with_spare: true)
  _ = heap.allocate("track", 1, "north")
  var memory = heap.reset()
  for start in [0, each(80, 176), 272] { memory.flip_bit(start + 8, 0) }
  heap = WarmHeap.recover(memory)
  expect heap.reclaim("wind", 1) succeeds
  expect heap.finish_recovery().damaged.map(block => block.address) == [0, 272]
}

test "a repair doesn't overwrite a block that's found in the bad copy's room" {
  var forger = WarmHeap.new(80)
  for _ in 0..5 { forger.free(forger.allocate("radio", 1, "434")) }
  _ = forger.allocate("radio", 1, "434")
  var memory = calibrated().reset()
  memory.store(0, forger.memory().bytes)

  var heap = WarmHeap.recover(memory)
  block = heap.reclaim("calibration", 1)
  expect heap.contents(block) == calibration.bytes and not heap.has_spare(block)
  expect heap.contents(heap.reclaim("radio", 1)) == "434".bytes
}

test "a repaired block that nobody claims is only unclaimed, and stays gone" {
  var memory = calibrated().reset()
  at = each(0..2 * copy_size)
  sound = memory.bytes[at]
  memory.flip_bit(at, each(0, 7))
  var heap = WarmHeap.recover(memory)
  expect heap.finish_recovery()
    == Report { unclaimed: [label("calibration")], orphaned: [label("track")] }
  expect heap.free_size() == 1024

  memory = heap.reset()
  memory.store(at, [sound])
  expect WarmHeap.recover(memory).reclaim("calibration", 1) fails :missing
}
