import warmheap { DamagedBlock, Memory, Report, WarmHeap }
import ./helpers { damage, label, restarted }

// Each block takes 80 bytes, so these fill the memory.
fn full_heap() -> WarmHeap {
  var heap = WarmHeap.new(240)
  for name in ["wind", "track", "radio"] { _ = heap.allocate(name, 1, "saved {name}") }
  heap
}

test "claimed blocks are kept, and the others are freed for good" {
  var heap = restarted(full_heap())
  track = heap.reclaim("track", 1)
  expect heap.finish_recovery()
    == Report { kept: [label("track")], unclaimed: [label("wind"), label("radio")] }

  expect heap.contents(track) == "saved track".bytes and heap.free_size() == 160
  expect restarted(heap).finish_recovery() == Report { unclaimed: [label("track")] }
}

test "a block is handed back once, and only during the period" {
  var heap = restarted(full_heap())
  expect heap.reclaim("Wind", 1) fails :missing
  _ = heap.reclaim("wind", 1)
  expect heap.reclaim("wind", 1) fails :already_held
  expect heap.is_recovering()

  _ = heap.finish_recovery()
  expect not heap.is_recovering()
  expect heap.reclaim("track", 1) fails :too_late
  expect heap.finish_recovery() fails :not_recovering
}

test "another version is refused, but the old one can be claimed in order to convert it" {
  var heap = restarted(full_heap())
  expect heap.reclaim("wind", 2) fails :outdated(1)
  expect heap.reclaim("track", 0) fails :outdated(1)
  expect heap.contents(heap.reclaim("track", 1)) == "saved track".bytes
  expect heap.finish_recovery()
    == Report { kept: [label("track")], outdated: [label("wind")], unclaimed: [label("radio")] }
}

test "a refusal names the newest version that can still be claimed" {
  var heap = WarmHeap.new(240)
  for version in [u32(5), 3] { _ = heap.allocate("wind", version, "calm") }
  heap = restarted(heap)
  expect heap.reclaim("wind", 9) fails :outdated(3)
  _ = heap.reclaim("wind", 3)
  expect heap.reclaim("wind", 9) fails :outdated(5)
  _ = heap.reclaim("wind", 5)
  expect heap.reclaim("wind", 9) fails :missing
}

test "the last request for a name decides whether its block is outdated" {
  var heap = WarmHeap.new(240)
  wind = heap.allocate("wind", 1, "calm")
  for name in ["track", "radio"] { _ = heap.allocate(name, 1, "", depends_on: [wind]) }
  heap = restarted(heap)
  for version in [u32(1), 2] { expect heap.reclaim("track", version) fails _ }
  for version in [u32(2), 1] { expect heap.reclaim("radio", version) fails _ }
  _ = heap.reclaim("wind", 1)
  expect heap.finish_recovery()
    == Report { kept: [label("wind")], outdated: [label("track")], unclaimed: [label("radio")] }
}

test "each kind of damage is reported" {
  var before = full_heap().reset()
  damage(edit before, "saved wind")
  damage(edit before, "track")
  var heap = WarmHeap.recover(before)
  heap.write(heap.reclaim("radio", 1), 0, "s")

  heap = restarted(heap)
  expect heap.reclaim("wind", 1) fails :damaged(:bad_contents)
  expect heap.reclaim("track", 1) fails :missing
  expect heap.reclaim("radio", 1) fails :damaged(:unsealed)
  expect heap.finish_recovery() == Report {
    damaged: [
      DamagedBlock { address: 0, label: label("wind"), damage: :bad_contents },
      DamagedBlock { address: 80, label: none, damage: :bad_header },
      DamagedBlock { address: 160, label: label("radio"), damage: :unsealed },
    ],
  }

  expect heap.free_size() == 240 and restarted(heap).finish_recovery() == Report {}
}

test "a block that can be claimed keeps its room and its label" {
  var heap = restarted(full_heap())
  expect heap.allocate("log", 1, "") fails :no_room
  expect heap.allocate("wind", 1, "") fails :label_in_use
  _ = heap.finish_recovery()
  expect heap.allocate("wind", 1, "") succeeds
}

test "a damaged block's room is used when there's no other" {
  var memory = full_heap().reset()
  memory.flip_bit(each(80, 90, 130, 150), 0)
  var heap = WarmHeap.recover(memory)
  _ = heap.allocate("track", 1, "new")

  heap = restarted(heap)
  expect heap.contents(heap.reclaim("track", 1)) == "new".bytes
  expect heap.finish_recovery().damaged.is_empty()
}

// The wind was "calm", was damaged, and was made again as "gale". Then all its old bytes came back.
fn with_old_and_new_wind() -> Memory {
  var heap = WarmHeap.new(160)
  _ = heap.allocate("wind", 1, "calm")
  var memory = heap.reset()
  intact = copy memory.bytes[..80]
  damage(edit memory, "calm")
  heap = WarmHeap.recover(memory)
  _ = heap.allocate("wind", 1, "gale")

  memory = heap.reset()
  memory.store(0, intact)
  memory
}

test "a block that was replaced doesn't return, even if it's intact again" {
  var heap = WarmHeap.recover(with_old_and_new_wind())
  expect heap.contents(heap.reclaim("wind", 1)) == "gale".bytes
  expect heap.finish_recovery() == Report { kept: [label("wind")], outdated: [label("wind")] }
}

test "freeing the new block doesn't bring the old one back" {
  var heap = WarmHeap.recover(with_old_and_new_wind())
  heap.free(heap.reclaim("wind", 1))
  expect restarted(heap).reclaim("wind", 1) fails :missing
}

test "an old block doesn't stand in for a newer one that's damaged" {
  var memory = with_old_and_new_wind()
  damage(edit memory, "gale")
  var heap = WarmHeap.recover(memory)
  expect heap.reclaim("wind", 1) fails :damaged(:bad_contents)
  expect heap.finish_recovery() == Report {
    outdated: [label("wind")],
    damaged: [DamagedBlock { address: 80, label: label("wind"), damage: :bad_contents }],
  }
}

test "a handle from before the reset doesn't skip the claim" {
  var heap = WarmHeap.new(80)
  wind = heap.allocate("wind", 1, "calm")
  expect restarted(heap).contents(wind) fails :not_held
}

test "the first start finds nothing" {
  var heap = WarmHeap.recover(Memory.of(List.filled(100, each(u8(0), 0xff))))
  expect heap.finish_recovery() == Report {} and heap.free_size() == 96
}
