// Asking for a spare, and updating a block that has one.

import warmheap { Memory, Report, WarmHeap }
import ./helpers { label, restarted }
import ./samples {
  expect_back, expect_claims, long_calibration, long_copy_size, long_pair, long_track, sample,
  short_copy_size,
}

test "a spare doubles a block's room, and adds 32 bytes" (name: Text, contents: List<u8>) {
  size = 2 * (name.size + contents.size) + 256
  var heap = WarmHeap.new(size), spared = WarmHeap.new(size)
  empty = heap.free_size()
  expect not heap.has_spare(heap.allocate(name, 1, contents))
  block = spared.allocate(name, 1, contents, with_spare: true)
  expect spared.has_spare(block) and spared.contents(block) == contents
  expect empty - spared.free_size() == 2 * (empty - heap.free_size()) + 32
}

test "without room for both copies, nothing is allocated" {
  var heap = WarmHeap.new(1600)
  contents = [u8(7); 1000]
  expect heap.allocate("calibration", 1, contents, with_spare: true) fails :no_room
  expect heap.free_size() == 1600
  expect heap.allocate("calibration", 1, contents) succeeds
}

test "a block with a spare is claimed, depended on, reported and freed once" {
  var heap = WarmHeap.new(1024)
  wind = heap.allocate("wind", 1, "calm", with_spare: true)
  _ = heap.allocate("track", 1, "north", depends_on: [wind])

  heap = restarted(heap)
  expect heap.has_spare(wind) fails :not_held
  kept = heap.reclaim("wind", 1)
  expect heap.reclaim("wind", 1) fails :already_held
  dependent = heap.reclaim("track", 1)
  expect heap.has_spare(kept) and not heap.has_spare(dependent)
  expect heap.finish_recovery() == Report { kept: [label("wind"), label("track")] }

  expect heap.free(kept) fails :needed_by(_)
  heap.free(dependent)
  heap.free(kept)
  expect heap.free_size() == 1024 and restarted(heap).finish_recovery() == Report {}
}

test "both copies go when a block is unclaimed, discarded or orphaned" {
  var heap = WarmHeap.new(1024)
  wind = heap.allocate("wind", 1, "calm", with_spare: true)
  _ = heap.allocate("track", 1, "north", depends_on: [wind], with_spare: true)

  heap = restarted(heap)
  if each(true, false) { heap.discard_unclaimed("wind") }
  expect heap.finish_recovery() == Report { unclaimed: [label("wind")], orphaned: [label("track")] }
  expect heap.free_size() == 1024 and restarted(heap).finish_recovery() == Report {}
}

test "a seal reaches both copies, and sealing again stores nothing" {
  var heap = WarmHeap.new(1024)
  wind = heap.allocate("wind", 1, "calm", with_spare: true)
  heap.write(wind, 0, "gale")
  expect heap.contents(wind) == "gale".bytes and heap.memory().bytes.contains("calm")
  heap.seal(wind)
  expect not heap.memory().bytes.contains("calm")

  heap.interrupt_after(0)
  heap.seal(wind)
  expect not heap.memory().was_interrupted
  heap = restarted(heap)
  expect heap.has_spare(heap.reclaim("wind", 1))
}

test "a replace only adds or drops a spare if it's asked to" {
  var heap = WarmHeap.new(1024)
  had_spare = each(true, false)
  wind = heap.allocate("wind", 1, "calm", with_spare: had_spare)
  _ = heap.allocate("track", 1, "north", depends_on: [wind])
  asked: Bool? = each(none, some(true), some(false))
  heap.replace(wind, "gale", with_spare: asked)
  has_spare = asked else had_spare
  expect heap.has_spare(wind) == has_spare
  expect heap.free_size() == 1024 - 80 - if has_spare { 192 } else { 80 }

  expect_back(heap.reset(), [
    sample("wind", "gale").with_spare(has_spare),
    sample("track", "north"),
  ])
}

test "a replace that has no room for a spare changes nothing" {
  var heap = WarmHeap.new(256)
  wind = heap.allocate("wind", 1, "calm")
  before = copy heap.memory().bytes
  expect heap.replace(wind, "gale", with_spare: true) fails :no_room
  expect heap.memory().bytes == before and not heap.has_spare(wind)
}

test "a copy that goes back to all its earlier bytes doesn't undo an update" {
  var heap = WarmHeap.new(384)
  wind = heap.allocate("wind", 1, "calm", with_spare: true)
  start = each(0, short_copy_size)
  earlier = copy heap.memory().bytes[start..start + short_copy_size]
  if each(true, false) {
    heap.write(wind, 0, "gale")
    heap.seal(wind)
  } else {
    // The second one brings the block back to where it was.
    for contents in ["gust", "gale"] { heap.replace(wind, contents) }
  }

  var memory = heap.reset()
  memory.store(start, earlier)
  expect_back(memory, [sample("wind", "gale").with_spare()])
}
