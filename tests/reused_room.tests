// What a block's room, or the free space, held before.

import warmheap { DamagedBlock, Memory, Report, WarmHeap }
import ./helpers { Cut, claimable, cuts, flip_bits, label, restarted }
import ./plain
import ./samples { expect_back, new_calibration, short_calibration }

// The calibration's old copy was at 64, and the room from 0 to 144 is free.
fn after_replace() -> WarmHeap {
  var heap = WarmHeap.new(1024)
  pad = heap.allocate("pad", 1, "")
  calibration = heap.allocate("calibration", 1, "+3 hPa")
  heap.replace(calibration, "+9 hPa")
  heap.free(pad)
  heap
}

test "a mark in a later block's contents doesn't bring back what was replaced" {
  var heap = after_replace()
  mark = copy heap.memory().bytes[144..152]
  _ = heap.allocate("peek", 1, mark)
  var memory = heap.reset()
  expect memory.bytes[64..72] == mark
  memory.flip_bit(8, 0)
  report = expect_back(memory, [new_calibration]).finish_recovery()
  expect report.damaged.any(block => block.address == 0)
}

test "a half-stored header in a later block's contents doesn't bring back what was replaced" {
  var other = WarmHeap.new(64)
  _ = other.allocate("x", 1, "")
  image = other.reset().bytes
  for cut in cuts(after_replace(), (edit trial) => { _ = trial.allocate("peek", 1, image) }) {
    var memory = copy cut.memory
    memory.flip_bit(8, 0)
    expect_back(memory, [new_calibration])
  }
}

// The start of the memory is free, and has all of a replaced copy but its mark, as a reset or the
// legacy edition can leave it. Returns the new copy's header too.
fn with_leftover(pad_size: Int) -> (WarmHeap, List<u8>) {
  var heap = WarmHeap.new(2048)
  pad = heap.allocate("pad", 1, List.filled(pad_size, u8(0)))
  calibration = heap.allocate("calibration", 1, [u8(3); 400])
  start = 64 + pad_size
  is_legacy = each(false, true)
  before = if is_legacy { plain.as_legacy(heap.memory()) } else { heap.memory() }
  heap.replace(calibration, "+9 hPa")
  heap.free(pad)

  var memory = if is_legacy { plain.as_legacy(heap.reset()) } else { heap.reset() }
  memory.store(start + 8, before.bytes[start + 8..start + 464])
  if each(false, true) { memory.store(start, plain.mark[..7]) }
  (WarmHeap.recover(memory), copy before.bytes[start..start + 48])
}

test "no part of a header that a block stores makes a block out of what was there before" {
  set_time_limit(120s)
  (heap, header) = with_leftover(pad_size: each(0, 16, 32, 96, 112, 128, 144))
  with_spare = each(false, true)

  // Only its checksum depends on its address, so all of that would be a header that was put back.
  contents = concat([
    List.filled(each(0, 32), u8(0)),
    header[..each(8, 16, 32, 36)],
    List.filled(each(0, 48), u8(1)),
  ])
  is_written_later = each(false, true)
  for cut in cuts(heap, (edit trial) => {
    first = if is_written_later { List.filled(contents.size, u8(0)) } else { copy contents }
    peek = trial.allocate("peek", 1, first, with_spare: with_spare)
    if is_written_later {
      trial.write(peek, 0, contents)
      trial.seal(peek)
    }
  }) {
    var memory = copy cut.memory
    memory.flip_bit(8, 0)
    if with_spare { memory.flip_bit(80 + plain.slots_for(contents.size) + 8, 0) }
    report = expect_back(memory, [new_calibration]).finish_recovery()
    expect Report { ..report, damaged: [] } == Report { kept: [label("calibration")] }
    expect plain.count_headers(memory.bytes) == 1
  }
}

test "a mark that's stored in free space doesn't bring back what was replaced or freed" {
  var heap = WarmHeap.new(1024)
  with_spare = each(false, true)
  wind = heap.allocate("wind", 1, "calm", with_spare: with_spare)
  calibration = heap.allocate("calibration", 1, "+3 hPa", with_spare: with_spare)
  heap.replace(calibration, "+9 hPa", with_spare: false)
  heap.free(wind)
  var memory = heap.reset()
  memory.store(each(0..if with_spare { 24 } else { 10 }) * 16, plain.mark)
  expect expect_back(memory, [new_calibration]).reclaim("wind", 1) fails :missing
}

// The new contents end with the start of a mark, and a damaged header uncovers them.
test "a new block's contents don't complete the mark of a block that a reset left half erased" {
  var heap = WarmHeap.new(160)
  filler = heap.allocate("filler", 1, "x")
  wind = heap.allocate("wind", 1, "calm")
  heap.free(filler)
  erased = each(1..8)
  heap.interrupt_after(erased)
  heap.free(wind)

  heap = restarted(heap)
  expect heap.finish_recovery() == Report {}
  _ = heap.allocate("log", 1, concat(["sixteen bytes...", plain.mark[..erased]]))
  var memory = heap.reset()
  memory.flip_bit(8, 0)
  expect claimable(memory, [label("wind")]).is_empty()
}

// The calibration's version 1 is at 512, and its conversion goes where the log and the wind were.
fn conversions_over_freed_blocks(is_unsealed: Bool) -> List<Cut> {
  var heap = WarmHeap.new(2048)
  log = heap.allocate("log", 1, [u8(1); 96])
  wind = heap.allocate("wind", 1, [u8(2); 96], with_spare: true)
  calibration = heap.allocate("calibration", 1, [u8(67); 64])
  for block in [log, wind] { heap.free(block) }
  if is_unsealed { heap.write(calibration, 0, "x") }
  cuts(heap, (edit trial) => trial.replace(calibration, [u8(68); 80], with_spare: true, version: 2))
}

fn expect_reported_once(take memory: Memory) {
  var heap = WarmHeap.recover(memory)
  for version in [u32(1), 2] { expect heap.reclaim("calibration", version) fails _ }
  report = heap.finish_recovery()
  expect report.damaged is [lost] and lost.label?.name == "calibration"
  expect Report { ..report, damaged: [] } == Report {}
}

test "a lost block is reported, if its conversion was cut short where a spare had been freed" {
  is_unsealed = each(false, true)
  for byte_count, cut in conversions_over_freed_blocks(is_unsealed) {
    var memory = copy cut.memory
    if not is_unsealed { memory.flip_bit(576, 0) }
    if claimable(memory, [label("calibration", 2)]).get(label("calibration", 2)) is some(contents) {
      expect byte_count != 100 and contents == [u8(68); 80]
    } else {
      expect_reported_once(memory)
    }
  }
}

// Returns a heap whose free space repeats one slot. It's any of those that a freed block leaves, or
// one that's just too far from a mark to be taken for one.
fn used_heap() -> WarmHeap {
  var heap = WarmHeap.new(96 * 2 + 16)
  heap.free(heap.allocate("wind", 1, "calm", with_spare: true))
  var memory = heap.reset()
  memory.store(96 * 2, plain.mark)
  flip_bits(edit memory, 96 * 2, 0xff)
  memory.flip_bit(96 * 2 + 6, 0)
  start = each(0..13) * 16
  WarmHeap.recover(Memory.of(memory.bytes[start..start + 16].repeat(32)))
}

test "a block that loses every copy is reported once, at any byte of a replace in any room" {
  set_time_limit(120s)
  var heap = used_heap()
  (had_spare, with_spare) = (each(false, true), each(false, true))
  calibration = heap.allocate("calibration", 1, "+3 hPa", with_spare: had_spare)
  if each(false, true) { heap.write(calibration, 0, "-") }
  version = each(u32(1), 2)
  new_start = if had_spare { 192 } else { 80 }
  for cut in cuts(heap, (edit trial) => trial.replace(calibration, "+9 hPa", with_spare, version)) {
    var memory = copy cut.memory
    for start in [0, new_start, new_start + 96] { memory.flip_bit(start + 65, 0) }
    if had_spare { memory.flip_bit(96 + 65, 0) }
    expect_reported_once(memory)
  }
}

test "a block that loses its header is reported once, in any room" {
  var heap = used_heap()
  _ = heap.allocate("w", 1, "w")
  var memory = heap.reset()
  memory.flip_bit(8, 0)
  expect WarmHeap.recover(memory).finish_recovery().damaged.size == 1
}

test "an unsealed legacy copy is reported once, even next to the note that a free had left" {
  var heap = WarmHeap.new(192)
  heap.free(heap.allocate("wind", 1, "calm", with_spare: true))
  left = copy heap.memory().bytes[..16]
  heap = WarmHeap.new(192)
  heap.interrupt_after(70)
  _ = heap.allocate("calibration", 1, "+3 hPa", with_spare: true)
  var memory = plain.as_legacy(heap.reset())
  memory.store(96, left)
  expect_reported_once(memory)
}

test "a new block is repaired or reported, if its spare's room has the note of an earlier free" {
  var heap = WarmHeap.new(1024)
  pad = heap.allocate("pad", 1, [u8(0); 32])
  wind = heap.allocate("wind", 1, "calm", with_spare: true)
  for block in [pad, wind] { heap.free(block) }
  allocations = cuts(heap, (edit trial) => {
    _ = trial.allocate("calibration", 1, "+3 hPa", with_spare: true)
  })

  wanted = label("calibration")
  var outcomes = Set<Bool>()
  for cut in allocations.filter(cut => claimable(cut.memory, [wanted]).has(wanted)) {
    var memory = copy cut.memory
    memory.flip_bit(64, 0)
    is_back = claimable(memory, [wanted]).has(wanted)
    outcomes.add(is_back)
    if is_back {
      report = expect_back(memory, [short_calibration.with_spare()]).finish_recovery()
      expect report == Report { kept: [wanted], repaired: [wanted] }
    } else {
      expect WarmHeap.recover(memory).finish_recovery()
        == Report { damaged: [DamagedBlock { address: 0, label: wanted, damage: :bad_contents }] }
    }
  }

  expect outcomes == Set.of([false, true])
}
