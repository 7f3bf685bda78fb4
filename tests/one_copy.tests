// Damage to one copy that changes several of its fields together.

import crc
import warmheap { Memory, Report, WarmHeap }
import ./helpers { after_each_pair_of_flips, label }
import ./samples {
  Sample, expect_back, heap_with, memory_with, sample, short_calibration, short_copy_size,
}

const calibration_alone: List<Sample> = [short_calibration.with_spare()]

fn boots_with(contents: [u8]) -> List<Sample> { [sample("boots", contents).with_spare()] }

fn after_five_boots() -> Memory {
  var (heap, boots) = heap_with(boots_with(u32(1).le_bytes()))
  for count in 2..=5 {
    heap.write(boots, 0, u32(count).le_bytes())
    heap.seal(boots)
  }

  heap.reset()
}

test "a bit of the contents and the same bit of the count don't hide each other" {
  var memory = memory_with(calibration_alone)
  for at in [65, 81] { memory.flip_bit(at, 2) }
  var heap = expect_back(memory, calibration_alone)
  expect heap.finish_recovery()
    == Report { kept: [label("calibration")], repaired: [label("calibration")] }

  memory = heap.reset()
  memory.flip_bit(64, 0)
  expect_back(memory, calibration_alone)
}

test "a run of 0xff over a counter and its count of seals is repaired" {
  var memory = after_five_boots()
  memory.store(64, [u8(0xff); 20])
  expect_back(memory, boots_with(u32(5).le_bytes()))
}

test "no pair of flipped bits in one copy changes what comes back" {
  set_time_limit(120s)
  start = each(0, short_copy_size)
  after_each_pair_of_flips(
    memory_with(calibration_alone),
    start,
    start + short_copy_size,
    memory => { expect_back(memory, calibration_alone) },
  )
}

test "nor does any run of one byte" {
  (sound, start, byte) =
    (after_five_boots(), each(0, short_copy_size), each(u8(0), 0x55, 0xa5, 0xff))
  for from in 0..short_copy_size {
    for size in 1..=short_copy_size - from {
      var memory = copy sound
      memory.store(start + from, List.filled(size, byte))
      expect_back(memory, boots_with(u32(5).le_bytes()))
    }
  }
}

test "nor does any run of bytes from a block that's like it, and has been sealed more often" {
  var heap = WarmHeap.recover(memory_with(calibration_alone))
  other = heap.allocate("calibration", 2, "+0 hPa", with_spare: true)
  heap.write(other, 1, "9")
  heap.seal(other)
  (sound, start) = (heap.reset(), each(0, short_copy_size))
  for from in 0..short_copy_size {
    for to in from + 1..=short_copy_size {
      var memory = copy sound
      memory.store(start + from, sound.bytes[2 * short_copy_size..][from..to])
      expect_back(memory, calibration_alone)
    }
  }
}

// A record that ends with its own CRC. Four bytes of 0xff have just those for their CRC.
fn checked(count: u32, is_castagnoli: Bool = false) -> List<u8> {
  bytes = count.le_bytes()
  concat([
    bytes,
    (if is_castagnoli { crc.crc32c(0, bytes) } else { crc.crc32(0, bytes) }).le_bytes(),
  ])
}

test "a run of 0xff over a counter and its own CRC is repaired" {
  var memory = memory_with(boots_with(checked(5)))
  memory.store(64, [u8(0xff); 8])
  expect_back(memory, boots_with(checked(5)))
}

test "no record with a standard CRC passes for another" (
  count: u32,
  other: u32,
  is_castagnoli: Bool,
) {
  var memory = memory_with(boots_with(checked(count, is_castagnoli)))
  memory.store(each(0, short_copy_size) + 64, checked(other, is_castagnoli))
  expect_back(memory, boots_with(checked(count, is_castagnoli)))
}
