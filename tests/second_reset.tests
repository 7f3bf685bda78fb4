// A reset that comes during a recovery, or during the claim period.

import warmheap { Label, Memory, Report, WarmHeap }
import ./helpers { claimable, damage, label, restart_cuts, restarted }

const all_labels: List<Label> = [
  label("calibration"),
  label("track"),
  label("radio"),
  label("radio", 2),
  label("beacon"),
  label("camera"),
  label("album"),
  label("experiment"),
]

// Has a block for each fate. The first reset came while the calibration had two intact copies.
fn after_first_reset() -> Memory {
  var heap = WarmHeap.new(800)
  calibration = heap.allocate("calibration", 1, "+2 hPa")
  _ = heap.allocate("track", 1, "north", depends_on: [calibration])
  radio = heap.allocate("radio", 1, "434")
  _ = heap.allocate("beacon", 1, "on", depends_on: [radio])
  camera = heap.allocate("camera", 1, "f/8")
  _ = heap.allocate("album", 1, "12 pictures", depends_on: [camera])
  _ = heap.allocate("experiment", 1, "yeast")
  heap.interrupt_after(74)
  heap.replace(calibration, "+3 hPa")

  var memory = heap.reset()
  damage(edit memory, "f/8")
  memory
}

// The tasks claim their blocks, convert an outdated one, and make a damaged one again.
fn start_tasks(take memory: Memory) -> WarmHeap {
  var heap = WarmHeap.recover(memory)
  _ = heap.reclaim("calibration", 1)
  _ = heap.reclaim("track", 1)
  _ = heap.reclaim("radio", 2) catch _ {
    old_radio = heap.reclaim("radio", 1)
    radio = heap.allocate("radio", 2, concat([heap.contents(old_radio), " MHz"]))
    heap.free(old_radio)
    radio
  }

  _ = heap.reclaim("camera", 1) catch _ { heap.allocate("camera", 1, "f/11") }
  _ = heap.finish_recovery()
  heap
}

test "after a reset at any byte of a recovery, the next one ends with the same blocks" {
  expected = claimable(start_tasks(after_first_reset()).reset(), all_labels)
  expect expected == Map.of_pairs([
    (label("calibration"), copy "+2 hPa".bytes),
    (label("track"), copy "north".bytes),
    (label("radio", 2), copy "434 MHz".bytes),
    (label("camera"), copy "f/11".bytes),
  ])

  restarts = restart_cuts(after_first_reset(), memory => start_tasks(memory))
  expect restarts.count(cut => not cut.has_finished) > 150
  for cut in restarts {
    heap = start_tasks(cut.memory)
    expect heap.free_size() == 800 - 4 * 80
    expect claimable(heap.reset(), all_labels) == expected
  }
}

test "a second reset during the claim period leaves the report as it was" {
  var first = WarmHeap.recover(after_first_reset())

  // It erased the copy that the replace had made.
  expect first.memory().bytes != after_first_reset().bytes
  _ = first.reclaim("calibration", 1)
  _ = first.reclaim("track", 1)

  var second = restarted(first)
  _ = second.reclaim("calibration", 1)
  _ = second.reclaim("track", 1)
  report = second.finish_recovery()
  expect report == first.finish_recovery()
  expect report.damaged.map(block => block.label) == [some(label("camera"))]
}
