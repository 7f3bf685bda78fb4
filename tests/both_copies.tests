// A block with a spare, when neither copy is sound or a dependency is lost.

import warmheap { DamagedBlock, Memory, Report, WarmHeap }
import ./helpers { Hit, claimable, damage, flip_bits, label, restart_cuts, restarted }
import ./samples { long_copy_size, long_pair, memory_with, short_calibration }

test "with bad contents in both copies, the block is reported once and stays lost" {
  var memory = memory_with(long_pair)
  sound = copy memory.bytes
  flipped = [64 + each(0, 63), long_copy_size + 64 + each(0, 63)]
  for at in flipped { memory.flip_bit(at, 0) }
  var heap = WarmHeap.recover(memory)
  expect heap.reclaim("calibration", 1) fails :damaged(:bad_contents)
  expect heap.reclaim("track", 1) fails :orphaned

  memory = heap.reset()
  for at in flipped { memory.store(at, [sound[at]]) }
  heap = WarmHeap.recover(memory)
  expect heap.finish_recovery() == Report {
    damaged: [DamagedBlock { address: 0, label: label("calibration"), damage: :bad_contents }],
    orphaned: [label("track")],
  }

  expect heap.free_size() == 1024
}

test "a run of 14 bad bytes across the middle loses both copies, which are reported once" {
  var memory = memory_with([short_calibration.with_spare()])
  memory.store(83, [u8(0xff); 14])
  var heap = WarmHeap.recover(memory)
  expect heap.reclaim("calibration", 1) fails :damaged(:bad_contents)
  expect heap.finish_recovery() == Report {
    damaged: [DamagedBlock { address: 0, label: label("calibration"), damage: :bad_contents }],
  }
}

// Each is at an offset in a copy. The header's checksum covers the first 40 bytes.
const hits: List<Hit> = [
  Hit { at: 0, mask: 0x01 },
  Hit { at: 7, mask: 0x58 },  // This destroys the mark.
  Hit { at: 8, mask: 0x01 },
  Hit { at: 23, mask: 0xc0 },  // This swaps the role.
  Hit { at: 40, mask: 0x01 },
  Hit { at: 44, mask: 0x01 },
  Hit { at: 48, mask: 0x01 },  // This is in the name.
  Hit { at: 64, mask: 0x01 },
  Hit { at: 128, mask: 0x01 },
]

test "wherever both copies are hit, either's name is reported, and neither heals" {
  (first, second) = (each(hits), each(hits))
  var memory = memory_with(long_pair)
  flip_bits(edit memory, first.at, first.mask)
  flip_bits(edit memory, long_copy_size + second.at, second.mask)
  var heap = WarmHeap.recover(memory)
  report = (copy heap).finish_recovery()
  expect report.orphaned == [label("track")]
  has_name = [first, second].any(hit => hit.at >= 40 and hit.at != 48)
  has_header = first.at >= 40 or second.at >= 40
  if has_name { expect heap.reclaim("calibration", 1) fails :damaged(_) }
  if has_header {
    expect report.damaged is [block] and (block.label == label("calibration")) == has_name
  }

  // A second reset reports the same, even if it cuts the first recovery short.
  for cut in restart_cuts(memory, trial => WarmHeap.recover(trial)) {
    expect WarmHeap.recover(cut.memory).finish_recovery() == report
  }

  // README.md's limit is a destroyed mark where neither header can be read.
  if not has_header and (first.at == 7 or second.at == 7) { return }
  if each(true, false) { _ = heap.finish_recovery() }
  memory = heap.reset()
  flip_bits(edit memory, first.at, first.mask)
  flip_bits(edit memory, long_copy_size + second.at, second.mask)
  expect claimable(memory, [label("calibration")]).is_empty()
}

test "a lost block keeps the room of both copies, until there's no other" {
  var memory = memory_with(long_pair)
  start = each(0, long_copy_size)
  memory.store(start, [u8(0); long_copy_size])
  memory.flip_bit(long_copy_size - start + 64, 0)
  var heap = WarmHeap.recover(memory)
  expect heap.free_size() == 1024 - 2 * long_copy_size - 128
  expect restarted(heap).free_size() == heap.free_size()
  expect heap.allocate("", 1, [u8(7); 976]) succeeds
}

test "an orphan is reported once, and still is after a second reset that hits one copy" {
  var heap = WarmHeap.new(1024)
  wind = heap.allocate("wind", 1, "calm")
  _ = heap.allocate("track", 1, "north", depends_on: [wind], with_spare: true)
  var memory = heap.reset()
  damage(edit memory, "calm")
  memory = WarmHeap.recover(memory).reset()
  memory.flip_bit(each(80..272), 0)

  heap = WarmHeap.recover(memory)
  expect heap.finish_recovery() == Report {
    damaged: [DamagedBlock { address: 0, label: label("wind"), damage: :bad_contents }],
    orphaned: [label("track")],
  }

  expect heap.free_size() == 1024
}

test "neither copy of a block that was made afresh returns, even if it's intact again" {
  var heap = WarmHeap.new(1024)
  _ = heap.allocate("wind", 1, "calm", with_spare: true)
  var memory = heap.reset()
  intact = copy memory.bytes[..192]
  for _ in 0..2 { damage(edit memory, "calm") }
  heap = WarmHeap.recover(memory)
  _ = heap.allocate("wind", 1, "gale")

  memory = heap.reset()
  memory.store(0, intact)
  heap = WarmHeap.recover(memory)
  expect heap.free_size() == 1024 - 80
  heap.free(heap.reclaim("wind", 1))
  expect restarted(heap).reclaim("wind", 1) fails :missing
  expect heap.finish_recovery() == Report { kept: [label("wind")], outdated: [label("wind")] }
}
