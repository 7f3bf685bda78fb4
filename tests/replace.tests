import warmheap { DamagedBlock, Report, WarmHeap }
import ./helpers { cuts, label, restarted }
import ./samples { heap_with, short_calibration }

test "a reset at any byte of a replace leaves the old contents or the new, and the dependents" {
  var heap = WarmHeap.new(400)
  filler = heap.allocate("filler", 1, List.filled(32, u8(0)))
  wind = heap.allocate("wind", 1, "calm")
  _ = heap.allocate("track", 1, "north", depends_on: [wind])
  if each(true, false) { heap.free(filler) }  // The new copy may be on either side of the old one.

  for cut in cuts(heap, (edit trial) => trial.replace(wind, "a gale from the west")) {
    var next = WarmHeap.recover(cut.memory)
    kept = next.reclaim("wind", 1)
    contents = next.contents(kept).utf8_lossy()
    expect contents == "a gale from the west" or (not cut.has_finished and contents == "calm")

    // The other copy mustn't come back when this one is freed.
    next.free(next.reclaim("track", 1))
    next.free(kept)
    expect restarted(next).reclaim("wind", 1) fails :missing

    report = next.finish_recovery()
    expect Report { ..report, unclaimed: [] } == Report { kept: [label("wind"), label("track")] }
    expect next.free_size() == 400
  }
}

test "a replace that's cut short gives two entries in the report, if the old header is damaged" {
  var (heap, calibration) = heap_with([short_calibration])
  heap.interrupt_after(63)
  heap.replace(calibration, "+9 hPa")
  var memory = heap.reset()
  memory.flip_bit(8, 0)

  heap = WarmHeap.recover(memory)
  expect heap.reclaim("calibration", 1) fails :damaged(:unsealed)
  expect heap.finish_recovery() == Report {
    damaged: [
      DamagedBlock { address: 0, label: none, damage: :bad_header },
      DamagedBlock { address: 80, label: label("calibration"), damage: :unsealed },
    ],
  }
}

test "a replace that has no room changes nothing" {
  var heap = WarmHeap.new(144)
  wind = heap.allocate("wind", 1, "calm")
  before = copy heap.memory().bytes
  expect heap.replace(wind, "gale") fails :no_room
  expect heap.memory().bytes == before and heap.contents(wind) == "calm".bytes
}

test "a replace frees the old copy" {
  var heap = WarmHeap.new(160)
  wind = heap.allocate("wind", 1, "calm")
  for n in 0..5 { heap.replace(wind, "force {n}") }
  expect heap.contents(wind) == "force 4".bytes and heap.free_size() == 80
  heap.free(wind)
  expect heap.replace(wind, "gale") fails :not_held
}
