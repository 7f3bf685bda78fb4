import warmheap { Report, WarmHeap }
import ./helpers { cuts, label, restarted }

test "a reset at any byte of a replace leaves the old contents or the new, and the dependents" {
  var heap = WarmHeap.new(400)
  filler = heap.allocate("filler", 1, List.filled(32, u8(0)))
  wind = heap.allocate("wind", 1, "calm")
  _ = heap.allocate("track", 1, "north", depends_on: [wind])
  if each(true, false) { heap.free(filler) }  // The new copy may be on either side of the old one.

  for cut in cuts(heap, (edit trial) => trial.replace(wind, "a gale from the west")) {
    var next = WarmHeap.recover(cut.memory)
    kept = next.reclaim("wind", 1)
    contents = next.contents(kept).utf8_lossy()
    expect contents == "a gale from the west" or (not cut.has_finished and contents == "calm")

    // The other copy mustn't come back when this one is freed.
    next.free(next.reclaim("track", 1))
    next.free(kept)
    expect restarted(next).reclaim("wind", 1) fails :missing

    report = next.finish_recovery()
    expect Report { ..report, unclaimed: [] } == Report { kept: [label("wind"), label("track")] }
    expect next.free_size() == 400
  }
}

test "a replace that has no room changes nothing" {
  var heap = WarmHeap.new(144)
  wind = heap.allocate("wind", 1, "calm")
  before = copy heap.memory().bytes
  expect heap.replace(wind, "gale") fails :no_room
  expect heap.memory().bytes == before and heap.contents(wind) == "calm".bytes
}

test "a replace frees the old copy" {
  var heap = WarmHeap.new(160)
  wind = heap.allocate("wind", 1, "calm")
  for n in 0..5 { heap.replace(wind, "force {n}") }
  expect heap.contents(wind) == "force 4".bytes and heap.free_size() == 80
  heap.free(wind)
  expect heap.replace(wind, "gale") fails :not_held
}
