// A damaged header uncovers its block's contents, and the pass looks for headers in them.

import warmheap { Memory, WarmHeap }
import ./helpers { after_each_pair_of_flips, label }
import ./samples { Sample, expect_back, new_calibration, sample }

// The dump takes bytes 192 to 335, and holds the calibration as it was before it was replaced.
fn with_dump(with_spare: Bool) -> Memory {
  var heap = WarmHeap.new(2048)
  calibration = heap.allocate("calibration", 1, "+3 hPa")
  _ = heap.allocate("track", 1, [u8(7); 48], [calibration])
  _ = heap.allocate("dump", 1, copy heap.memory().bytes[..80])
  heap.replace(calibration, "+9 hPa", with_spare)
  heap.reset()
}

fn beside_the_dump(with_spare: Bool) -> List<Sample> {
  [new_calibration.with_spare(with_spare), sample("track", [u8(7); 48])]
}

test "a copy of a block doesn't take its place when a bit of its serial number flips" {
  with_spare = each(false, true)
  var memory = with_dump(with_spare)
  for at in [200, 265] { memory.flip_bit(at, 0) }
  report = expect_back(memory, beside_the_dump(with_spare)).finish_recovery()
  expect report.kept == [label("calibration"), label("track")]
  expect report.damaged.map(block => block.address) == [192, 256]
  expect report.outdated.is_empty() and report.orphaned.is_empty()
}

test "no pair of flipped bits in a dump costs another block" {
  set_time_limit(120s)
  with_spare = each(false, true)
  others = beside_the_dump(with_spare)
  after_each_pair_of_flips(with_dump(with_spare), 192, 336, memory => {
    expect_back(memory, others)
  })
}
