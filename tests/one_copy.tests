// Damage to one copy that changes several of its fields together.

import crc
import warmheap { Memory, Report, WarmHeap }
import ./helpers { after_each_pair_of_flips, label }

// The two copies of each of these take this many bytes apiece, from address 0.
const copy_size = 96

fn calibrated() -> Memory {
  var heap = WarmHeap.new(1024)
  _ = heap.allocate("calibration", 1, "+3 hPa", with_spare: true)
  heap.reset()
}

fn after_five_boots() -> Memory {
  var heap = WarmHeap.new(1024)
  boots = heap.allocate("boots", 1, u32(1).le_bytes(), with_spare: true)
  for count in 2..=5 {
    heap.write(boots, 0, u32(count).le_bytes())
    heap.seal(boots)
  }

  heap.reset()
}

fn expect_back(take memory: Memory, name: Str, contents: [u8]) -> ignorable WarmHeap {
  var heap = WarmHeap.recover(memory)
  block = heap.reclaim(name, 1)
  expect heap.contents(block) == contents and heap.has_spare(block)
  heap
}

test "a bit of the contents and the same bit of the count don't hide each other" {
  var memory = calibrated()
  for at in [65, 81] { memory.flip_bit(at, 2) }
  var heap = expect_back(memory, "calibration", "+3 hPa")
  expect heap.finish_recovery()
    == Report { kept: [label("calibration")], repaired: [label("calibration")] }

  memory = heap.reset()
  memory.flip_bit(64, 0)
  expect_back(memory, "calibration", "+3 hPa")
}

test "a run of 0xff over a counter and its count of seals is repaired" {
  var memory = after_five_boots()
  memory.store(64, [u8(0xff); 20])
  expect_back(memory, "boots", u32(5).le_bytes())
}

test "no pair of flipped bits in one copy changes what comes back" {
  set_time_limit(120s)
  start = each(0, copy_size)
  after_each_pair_of_flips(calibrated(), start, start + copy_size, memory => {
    expect_back(memory, "calibration", "+3 hPa")
  })
}

test "nor does any run of one byte" {
  (sound, start, byte) = (after_five_boots(), each(0, copy_size), each(u8(0), 0x55, 0xa5, 0xff))
  for from in 0..copy_size {
    for size in 1..=copy_size - from {
      var memory = copy sound
      memory.store(start + from, List.filled(size, byte))
      expect_back(memory, "boots", u32(5).le_bytes())
    }
  }
}

test "nor does any run of bytes from a block that's like it, and has been sealed more often" {
  var heap = WarmHeap.recover(calibrated())
  other = heap.allocate("calibration", 2, "+0 hPa", with_spare: true)
  heap.write(other, 1, "9")
  heap.seal(other)
  (sound, start) = (heap.reset(), each(0, copy_size))
  for from in 0..copy_size {
    for to in from + 1..=copy_size {
      var memory = copy sound
      memory.store(start + from, sound.bytes[2 * copy_size..][from..to])
      expect_back(memory, "calibration", "+3 hPa")
    }
  }
}

// A record that ends with its own CRC. Four bytes of 0xff have just those for their CRC.
fn checked(count: u32, is_castagnoli: Bool = false) -> List<u8> {
  bytes = count.le_bytes()
  concat([
    bytes,
    (if is_castagnoli { crc.crc32c(0, bytes) } else { crc.crc32(0, bytes) }).le_bytes(),
  ])
}

fn with_record(record: [u8]) -> Memory {
  var heap = WarmHeap.new(1024)
  _ = heap.allocate("boots", 1, record, with_spare: true)
  heap.reset()
}

test "a run of 0xff over a counter and its own CRC is repaired" {
  var memory = with_record(checked(5))
  memory.store(64, [u8(0xff); 8])
  expect_back(memory, "boots", checked(5))
}

test "no record with a standard CRC passes for another" (
  count: u32,
  other: u32,
  is_castagnoli: Bool,
) {
  var memory = with_record(checked(count, is_castagnoli))
  memory.store(each(0, copy_size) + 64, checked(other, is_castagnoli))
  expect_back(memory, "boots", checked(count, is_castagnoli))
}
