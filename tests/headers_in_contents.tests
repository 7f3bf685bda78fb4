// A damaged header uncovers its block's contents, and the pass looks for headers in them.

import warmheap { Memory, Report, WarmHeap }
import ./helpers { after_each_pair_of_flips, label }
import ./plain
import ./samples { Sample, expect_back, long_pair, memory_with, new_calibration, sample }

// The dump takes bytes 192 to 335, and holds the calibration as it was before it was replaced.
fn with_dump(with_spare: Bool) -> Memory {
  var heap = WarmHeap.new(2048)
  calibration = heap.allocate("calibration", 1, "+3 hPa")
  _ = heap.allocate("track", 1, [u8(7); 48], [calibration])
  _ = heap.allocate("dump", 1, copy heap.memory().bytes[..80])
  heap.replace(calibration, "+9 hPa", with_spare)
  heap.reset()
}

fn beside_the_dump(with_spare: Bool) -> List<Sample> {
  [new_calibration.with_spare(with_spare), sample("track", [u8(7); 48])]
}

test "a copy of a block doesn't take its place when a bit of its serial number flips" {
  with_spare = each(false, true)
  var memory = with_dump(with_spare)
  for at in [200, 265] { memory.flip_bit(at, 0) }
  report = expect_back(memory, beside_the_dump(with_spare)).finish_recovery()
  expect report.kept == [label("calibration"), label("track")]
  expect report.damaged.map(block => block.address) == [192, 256]
  expect report.outdated.is_empty() and report.orphaned.is_empty()
}

test "no pair of flipped bits in a dump costs another block" {
  set_time_limit(120s)
  with_spare = each(false, true)
  others = beside_the_dump(with_spare)
  after_each_pair_of_flips(with_dump(with_spare), 192, 336, memory => {
    expect_back(memory, others)
  })
}

// The dump takes bytes 192 to 335. It holds the calibration's legacy header, 256 bytes from its own
// address, so one flipped bit makes that valid, with the serial number 257.
fn with_legacy_dump(radio_serial: Int = 4) -> Memory {
  var heap = WarmHeap.new(2048)
  var calibration = heap.allocate("calibration", 1, "+3 hPa")
  _ = heap.allocate("track", 1, [u8(7); 48], [calibration])

  heap = WarmHeap.recover(plain.as_legacy(heap.reset()))
  calibration = heap.reclaim("calibration", 1)
  _ = heap.allocate("dump", 1, copy heap.memory().bytes[..80])
  for _ in 4..radio_serial { heap.free(heap.allocate("scratch", 1, "")) }
  _ = heap.allocate("radio", 1, "434")
  heap.replace(calibration, "+9 hPa")
  heap.reset()
}

const beside_the_legacy_dump: List<Sample> = [
  new_calibration,
  sample("track", [u8(7); 48]),
  sample("radio", "434"),
]

test "a copy of a legacy block doesn't take its place, once it has been replaced" {
  var memory = with_legacy_dump()
  for at in [200, 265] { memory.flip_bit(at, 0) }
  expect_back(memory, beside_the_legacy_dump)
}

test "no pair of flipped bits lets a dump's legacy block take a newer one's name or serial number" {
  set_time_limit(120s)
  sound = with_legacy_dump(radio_serial: each(4, 257))
  after_each_pair_of_flips(sound, 192, 336, memory => {
    expect_back(memory, beside_the_legacy_dump)
  })
}

test "headers in a bad copy's contents aren't reported" {
  var heap = WarmHeap.new(4096)
  image = memory_with(long_pair).bytes
  _ = heap.allocate("image", 1, image, with_spare: true)
  var memory = heap.reset()
  memory.flip_bit(each(0, 1104) + each(0, 7, 8, 20), 0)
  heap = expect_back(memory, [sample("image", image).with_spare()])
  expect heap.finish_recovery() == Report { kept: [label("image")], repaired: [label("image")] }
}
