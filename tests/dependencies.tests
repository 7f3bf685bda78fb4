import warmheap { Label, Report, WarmHeap }
import ./helpers { damage, label, restarted }

// The landing site depends on the track, which depends on the calibration. The radio stands alone.
fn chain_and_radio() -> WarmHeap {
  var heap = WarmHeap.new(1024)
  calibration = heap.allocate("calibration", 1, "+3 hPa")
  track = heap.allocate("track", 1, "north", depends_on: [calibration])
  _ = heap.allocate("landing", 1, "field", depends_on: [track, track])
  _ = heap.allocate("radio", 1, "434 MHz")
  heap
}

test "a block waits until its dependencies have been claimed" {
  var heap = restarted(chain_and_radio())
  expect heap.reclaim("landing", 1) fails :waiting_for(Label { name: "track", version: 1 })
  for name in ["calibration", "track", "landing", "radio"] { expect heap.reclaim(name, 1) succeeds }
}

test "damage orphans every block that depends on it, however indirectly" {
  var memory = chain_and_radio().reset()
  damage(edit memory, each("+3 hPa", "calibration"))
  var heap = WarmHeap.recover(memory)
  expect heap.reclaim("track", 1) fails :orphaned
  expect heap.reclaim("landing", 1) fails :orphaned
  _ = heap.reclaim("radio", 1)
  expect heap.finish_recovery().orphaned == [label("track"), label("landing")]
}

test "a new block with the same name doesn't stand in for a lost dependency" {
  var memory = chain_and_radio().reset()
  damage(edit memory, "+3 hPa")
  var heap = WarmHeap.recover(memory)
  _ = heap.allocate("calibration", 1, "+3 hPa")

  heap = restarted(heap)
  _ = heap.reclaim("calibration", 1)
  expect heap.reclaim("track", 1) fails :orphaned
}

test "a block isn't handed back if its dependency is outdated" {
  var heap = restarted(chain_and_radio())
  expect heap.reclaim("calibration", 2) fails :outdated(1)
  expect heap.reclaim("track", 1) fails :waiting_for(_)
  expect heap.finish_recovery() == Report {
    outdated: [label("calibration")],
    orphaned: [label("track"), label("landing")],
    unclaimed: [label("radio")],
  }
}

test "a dependency may come later in the memory" {
  var heap = WarmHeap.new(160)
  filler = heap.allocate("filler", 1, "x")
  wind = heap.allocate("wind", 1, "calm")
  heap.free(filler)
  _ = heap.allocate("track", 1, "north", depends_on: [wind])

  heap = restarted(heap)
  _ = heap.reclaim("wind", 1)
  expect heap.reclaim("track", 1) succeeds
}

test "a block can't be freed while a held one depends on it, or be depended on once it's freed" {
  var heap = WarmHeap.new(256)
  wind = heap.allocate("wind", 1, "calm")
  track = heap.allocate("track", 1, "north", depends_on: [wind])
  expect heap.free(wind) fails :needed_by(Label { name: "track", version: 1 })
  heap.free(track)
  heap.free(wind)
  expect heap.allocate("track", 1, "north", depends_on: [wind]) fails :not_held
}

test "freeing a block orphans those that are waiting for it" {
  var heap = restarted(chain_and_radio())
  heap.free(heap.reclaim("calibration", 1))
  expect heap.reclaim("landing", 1) fails :orphaned
  expect restarted(heap).finish_recovery().orphaned == [label("track"), label("landing")]
  expect heap.allocate("track", 1, "south") succeeds
}

test "discarding an outdated block lets the tasks that depended on it start afresh" {
  var heap = restarted(chain_and_radio())
  expect heap.reclaim("calibration", 2) fails :outdated(1)
  calibration = heap.allocate("calibration", 2, "+300 Pa")
  heap.discard_unclaimed("calibration")

  expect heap.reclaim("calibration", 1) fails :missing
  expect heap.reclaim("track", 1) fails :orphaned
  expect heap.allocate("track", 1, "", depends_on: [calibration]) succeeds
  expect heap.contents(calibration) == "+300 Pa".bytes
  expect heap.finish_recovery() == Report {
    outdated: [label("calibration")],
    orphaned: [label("track"), label("landing")],
    unclaimed: [label("radio")],
  }
}
