// A replace that gives its block a new version.

import warmheap { Block, Label, Report, WarmHeap }
import ./helpers { Cut, claimable, cuts, label, restarted }
import ./samples { expect_back, expect_claims, heap_with, long_calibration, long_track, sample }

const converted = sample("calibration", "+320 Pa.".repeat(10), version: 2)

fn before_converting(with_spare: Bool = false) -> (WarmHeap, Block) {
  heap_with([long_calibration.with_spare(with_spare), long_track])
}

fn both(version: u32) -> List<Label> { [label("calibration", version), label("track")] }

test "a converted block is the same block, under its new version" {
  var (heap, block) = before_converting()
  heap.replace(block, converted.contents, version: 2)
  expect heap.contents(block) == converted.contents and heap.free_size() == 752
  expect heap.free(block) fails :needed_by(dependent) and dependent == label("track")

  heap = restarted(heap)
  expect heap.reclaim("track", 1) fails :waiting_for(needed) and needed == label("calibration", 2)
  expect heap.reclaim("calibration", 1) fails :outdated(2)
  expect_claims(edit heap, [converted, long_track])
  expect heap.finish_recovery() == Report { kept: both(2) }
}

test "a waiting dependent outlasts a conversion, and the open report has the version claimed" {
  var heap = restarted(before_converting().0)
  heap.replace(heap.reclaim("calibration", 1), converted.contents, version: 2)
  expect heap.reclaim("calibration", 2) fails :already_held
  expect heap.reclaim("calibration", 1) fails :missing
  if each(true, false) { heap.discard_unclaimed("calibration") }
  expect heap.reclaim("track", 1) succeeds
  expect heap.finish_recovery() == Report { kept: both(1) }

  expect_back(heap.reset(), [converted, long_track])
}

// Just one version comes back, with its own contents and the track. Returns which.
fn expect_one_version(cut: Cut, had_spare: Bool, asks_for_spare: Bool) -> u32 {
  var heap = WarmHeap.recover(cut.memory)
  is_new = (copy heap).reclaim("calibration", 2) succeeds
  expect is_new or not cut.has_finished
  (version, other): (u32, u32) = if is_new { (2, 1) } else { (1, 2) }
  expect heap.reclaim("calibration", other) fails :outdated(there) and there == version
  found = if is_new {
    converted.with_spare(asks_for_spare)
  } else {
    long_calibration.with_spare(had_spare)
  }

  block = expect_claims(edit heap, [found, long_track])

  report = heap.finish_recovery()
  expect Report { ..report, repaired: [] } == Report { kept: both(version) }
  expect report.repaired.is_empty()
    or (heap.has_spare(block) and report.repaired == [label("calibration", version)])
  version
}

test "a reset at any byte of a conversion leaves one version, and so does a second reset" {
  had_spare = each(false, true)
  with_spare: Bool? = each(none, some(not had_spare))
  var (heap, block) = before_converting(had_spare)

  // The new copies may go on either side of the old ones.
  if each(true, false) { heap.replace(block, long_calibration.contents) }
  for cut in cuts(
    heap,
    (edit trial) => trial.replace(block, converted.contents, with_spare, version: 2),
  ) {
    version = expect_one_version(cut, had_spare, with_spare else had_spare)
    for byte_count in [0, 1, 8, 9, 60, 1000] {
      var memory = copy cut.memory
      memory.interrupt_after(byte_count)
      again = Cut { ..cut, memory: WarmHeap.recover(memory).reset() }
      expect expect_one_version(again, had_spare, with_spare else had_spare) == version
    }
  }
}

test "a conversion can add a spare, and either copy then gives the new version" {
  var (heap, block) = before_converting()
  heap.replace(block, converted.contents, with_spare: true, version: 2)
  var memory = heap.reset()
  memory.flip_bit(each(256, 416) + 64 + each(0, 79), 0)

  heap = expect_back(memory, [converted.with_spare(), long_track])
  expect heap.finish_recovery() == Report { kept: both(2), repaired: [label("calibration", 2)] }
}

test "a conversion that has no room leaves the version and the contents" {
  var (heap, block) = before_converting()
  expect heap.replace(block, [u8(7); 1000], version: 2) fails :no_room
  expect heap.allocate("calibration", 1, "") fails :label_in_use

  heap = restarted(heap)
  expect heap.reclaim("calibration", 2) fails :outdated(1)
  expect_claims(edit heap, [long_calibration, long_track])
}

test "a later replace keeps the new version, and a version may go down" {
  var (heap, block) = before_converting()
  heap.replace(block, converted.contents, version: 2)
  heap.replace(block, "factory")

  heap = restarted(heap)
  block = heap.reclaim("calibration", 2)
  expect heap.contents(block) == "factory".bytes
  heap.replace(block, "rolled back", version: 0)

  expect_back(heap.reset(), [sample("calibration", "rolled back", version: 0), long_track])
}

test "giving the version that a block has is a plain replace" {
  var (heap, block) = before_converting(with_spare: each(false, true))
  var plain = copy heap
  plain.replace(block, converted.contents)
  heap.replace(block, converted.contents, version: 1)
  expect heap.memory().bytes == plain.memory().bytes
}

test "a conversion can't take the version of a block that's held or waiting" {
  var (heap, block) = before_converting()
  _ = heap.allocate("calibration", 2, "another")
  if each(true, false) {
    heap = restarted(heap)
    block = heap.reclaim("calibration", 1)
  }

  before = copy heap.memory().bytes
  expect heap.replace(block, List.filled(each(80, 1000), u8(7)), version: 2) fails :label_in_use
  expect heap.memory().bytes == before and heap.contents(block) == long_calibration.contents
}

test "a converted block holds its new version, and gives up its old one" {
  var (heap, block) = before_converting()
  heap.replace(block, converted.contents, version: 2)
  expect heap.allocate("calibration", 2, "") fails :label_in_use
  _ = heap.allocate("calibration", 1, "another")

  heap = restarted(heap)
  expect heap.contents(heap.reclaim("calibration", 1)) == "another".bytes
  expect heap.reclaim("track", 1) fails :waiting_for(needed) and needed == label("calibration", 2)
  expect_claims(edit heap, [converted, long_track])
}

test "a converted block still depends on what it did" {
  var heap = restarted(before_converting().0)
  needed = heap.reclaim("calibration", 1)
  heap.replace(heap.reclaim("track", 1), "south", version: 2)
  expect heap.free(needed) fails :needed_by(dependent) and dependent == label("track", 2)

  heap = restarted(heap)
  expect heap.reclaim("track", 2) fails :waiting_for(_)
  expect heap.finish_recovery()
    == Report { unclaimed: [label("calibration")], orphaned: [label("track", 2)] }
}

test "an unsealed block whose conversion is cut short is reported once, under either version" {
  var (heap, block) = before_converting()
  if each(true, false) {
    heap.replace(block, long_calibration.contents + converted.contents)
  }

  heap.write(block, 0, "-")
  for cut in cuts(heap, (edit trial) => trial.replace(block, "+320 Pa", version: 2)) {
    var next = WarmHeap.recover(cut.memory)
    if claimable(cut.memory, both(2)).is_empty() {
      report = next.finish_recovery()
      expect not cut.has_finished and report.orphaned == [label("track")]
      expect report.damaged is [lost] and lost.label?.name == "calibration"
      expect report.unclaimed.is_empty() and report.outdated.is_empty()
    } else {
      expect_claims(edit next, [sample("calibration", "+320 Pa", version: 2), long_track])
      expect next.finish_recovery() == Report { kept: both(2) }
    }
  }
}
