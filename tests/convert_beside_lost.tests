// Converting a block while a lost one with its new name and version is still in the memory.

import warmheap { Block, Memory, Report, WarmHeap }
import ./helpers { claimable, cuts, damage, flip_bits, label, restarted }

type Loss = bad_contents | orphaned | orphaned_by_free

// The wind's version 2 was made after its version 1, and depends on the radio.
fn two_winds(with_spare: Bool = false) -> Memory {
  var heap = WarmHeap.new(1024)
  wind = heap.allocate("wind", 1, "calm")
  _ = heap.allocate("track", 1, "north", depends_on: [wind])
  radio = heap.allocate("radio", 1, "434")
  _ = heap.allocate("wind", 2, "gust", depends_on: [radio], with_spare: with_spare)
  heap.reset()
}

fn after_losing_version_2(loss: Loss, with_spare: Bool) -> (WarmHeap, Block) {
  var memory = two_winds(with_spare)
  if loss is :orphaned { damage(edit memory, "434") }
  while loss is :bad_contents and memory.bytes.contains("gust") { damage(edit memory, "gust") }
  var heap = WarmHeap.recover(memory)
  if loss is :orphaned_by_free { heap.free(heap.reclaim("radio", 1)) }
  wind = heap.reclaim("wind", 1)
  (heap, wind)
}

// Returns the wind's one version that can be claimed, having checked its contents and the track.
fn version_in(memory: Memory) -> u32 {
  found = claimable(memory, [label("wind"), label("wind", 2), label("track")])
  expect found.size == 2 and found[label("track")] == "north".bytes
  if found.get(label("wind", 2)) is some(contents) {
    expect contents == "gale".bytes
    return 2
  }

  expect found[label("wind")] == "calm".bytes
  1
}

test "a later block that was lost doesn't take a converted block's place, at any byte" {
  (heap, wind) = after_losing_version_2(each(Loss.all), with_spare: each(false, true))
  for cut in cuts(heap, (edit trial) => trial.replace(wind, "gale", version: 2)) {
    expect version_in(cut.memory) == 2 or not cut.has_finished
  }
}

test "the open period still reports a lost block that a conversion erased, and frees its room" {
  var (heap, wind) = after_losing_version_2(each(Loss.all), with_spare: each(false, true))
  var plain = copy heap
  plain.replace(wind, "gale")
  heap.replace(wind, "gale", version: 2)
  expect heap.free_size() == plain.free_size()
  expect heap.finish_recovery() == plain.finish_recovery()
  expect heap.free_size() == 1024 - 80
}

test "a lost block doesn't take a converted one's place when it heals, wherever the damage was" {
  var memory = two_winds()
  at = each(240..308)
  flip_bits(edit memory, at, 0x01)
  var heap = WarmHeap.recover(memory)
  heap.discard_unclaimed("radio")  // This orphans it, if only its padding was hit.
  heap.replace(heap.reclaim("wind", 1), "gale", version: 2)

  memory = heap.reset()
  flip_bits(edit memory, at, 0x01)
  expect version_in(memory) == 2
}

test "a block that's lost between two conversions doesn't take the second one's place" {
  var memory = two_winds()
  damage(edit memory, "north")
  var heap = WarmHeap.recover(memory)
  wind = heap.reclaim("wind", 1)
  heap.replace(wind, "breeze", version: 3)

  // The lost blocks may have been freed in the meantime.
  if each(true, false) { expect heap.allocate("log", 1, [u8(0); 1024]) fails :no_room }
  heap.discard_unclaimed("radio")
  heap.replace(wind, "gale", version: 2)
  heap = restarted(heap)
  expect heap.contents(heap.reclaim("wind", 2)) == "gale".bytes
}

test "a block that's stored where a lost one was isn't taken for it" {
  var (heap, wind) = after_losing_version_2(:bad_contents, with_spare: false)
  heap.replace(wind, "breeze", version: 3)
  expect heap.allocate("log", 1, [u8(0); 1024]) fails :no_room
  for name in ["rain", "snow"] { _ = heap.allocate(name, 2, "none") }
  heap.replace(wind, "gale", version: 2)
  expect claimable(heap.reset(), [label("wind", 2), label("rain", 2), label("snow", 2)]).size == 3
}

test "a second reset still reports the lost blocks that couldn't take a converted one's place" {
  var heap = WarmHeap.new(1024)
  _ = heap.allocate("wind", 2, "lost, but older")
  _ = heap.allocate("wind", 1, "calm")
  _ = heap.allocate("wind", 3, "lost, but another version")
  needed = heap.allocate("rain", 2, "lost, but another name")
  _ = heap.allocate("snow", 2, "", depends_on: [needed])
  _ = heap.allocate("hail", 1, "")
  _ = heap.allocate("camera", 2, "")
  var memory = heap.reset()
  for hit in ["older", "version", "name", "hail", "camera"] { damage(edit memory, hit) }

  heap = WarmHeap.recover(memory)
  heap.replace(heap.reclaim("wind", 1), "gale", version: 2)
  var second = restarted(heap)
  expect second.contents(second.reclaim("wind", 2)) == "gale".bytes
  first = heap.finish_recovery()
  expect first.damaged.size == 5 and first.orphaned == [label("snow", 2)]
  expect second.finish_recovery() == Report { ..first, kept: [label("wind", 2)] }
}
