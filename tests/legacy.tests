// Memories that the package wrote in its first edition of the format.

import codec
import warmheap { Memory, Report, WarmHeap }
import ./helpers { after_each_pair_of_flips, label, restarted }
import ./plain

// The calibration and the boot counter have spares, and the track depends on the calibration.
const stored: List<Text> = [
  "f7c09d3bfa62c158010000000000000001000000000000400b00000006000000",
  "13b4c2fcd628ee23997c8c975aeda15e63616c6962726174696f6e0000000000",
  "2b33206850610000000000000000000001000000000000000000000000000000",
  "f7c09d3bfa62c158010000000000000001000000000000800b00000006000000",
  "13b4c2fc8a78c965997c8c975aeda15e63616c6962726174696f6e0000000000",
  "2b33206850610000000000000000000001000000000000000000000000000000",
  "f7c09d3bfa62c158020000000000000001000000000000400500000004000000",
  "0c24418757aeb51f1cdf44215aeda15e626f6f74730000000000000000000000",
  "0500000000000000000000000000000005000000000000000000000000000000",
  "f7c09d3bfa62c158020000000000000001000000000000800500000004000000",
  "0c244187ca6be0ed1cdf44215aeda15e626f6f74730000000000000000000000",
  "0500000000000000000000000000000005000000000000000000000000000000",
  "f7c09d3bfa62c158030000000000000001000000010000000500000005000000",
  "bc9023c283abe44c68bf068d5aeda15e0100000000000000747261636b000000",
  "3132206b6d0000000000000000000000",
]

fn legacy_flight() -> Memory {
  bytes = codec.from_hex(stored.join("")) else panic("it's hex")
  Memory.of(bytes + List.filled(1024 - bytes.size, u8(0)))
}

// Claims the three blocks, checks them, and returns the report.
fn expect_flight(edit heap: WarmHeap, calibration: Str, boots: u32) -> Report {
  for (name, contents) in [("calibration", calibration.bytes), ("boots", boots.le_bytes()[..])] {
    block = heap.reclaim(name, 1)
    expect heap.contents(block) == contents and heap.has_spare(block)
  }

  track = heap.reclaim("track", 1)
  expect heap.contents(track) == "12 km".bytes and not heap.has_spare(track)
  heap.finish_recovery()
}

const all_kept = Report { kept: [label("calibration"), label("boots"), label("track")] }

test "a legacy memory opens with all its blocks" {
  var heap = WarmHeap.recover(legacy_flight())
  expect expect_flight(edit heap, "+3 hPa", 5) == all_kept
  expect heap.memory().bytes == legacy_flight().bytes
}

test "the other tests' legacy memories are just what the package used to write" {
  var heap = WarmHeap.new(1024)
  calibration = heap.allocate("calibration", 1, "+3 hPa", with_spare: true)
  boots = heap.allocate("boots", 1, u32(1).le_bytes(), with_spare: true)
  for count in 2..=5 {
    heap.write(boots, 0, u32(count).le_bytes())
    heap.seal(boots)
  }

  _ = heap.allocate("track", 1, "12 km", [calibration])
  expect plain.as_legacy(heap.reset()).bytes == legacy_flight().bytes
}

test "a legacy block is repaired from either copy" {
  var memory = legacy_flight()
  memory.flip_bit(each(64, 160), 0)
  var heap = WarmHeap.recover(memory)
  expect expect_flight(edit heap, "+3 hPa", 5)
    == Report { ..all_kept, repaired: [label("calibration")] }
  expect heap.memory().bytes == legacy_flight().bytes
}

fn updated_flight() -> WarmHeap {
  var heap = WarmHeap.recover(legacy_flight())
  boots = heap.reclaim("boots", 1)
  heap.write(boots, 0, u32(6).le_bytes())
  heap.seal(boots)
  heap.replace(heap.reclaim("calibration", 1), "+9 hPa")
  heap
}

test "legacy blocks can be updated and replaced" {
  var heap = restarted(updated_flight())
  expect expect_flight(edit heap, "+9 hPa", 6) == all_kept
}

test "once it's replaced, no pair of flipped bits in one copy changes a legacy block" {
  set_time_limit(120s)
  sound = updated_flight().reset()
  start = stored.join("").size / 2 + each(0, 96)
  expect sound.bytes[start + 64..].starts_with("+9 hPa")
  after_each_pair_of_flips(sound, start, start + 96, memory => {
    var heap = WarmHeap.recover(memory)
    expect heap.contents(heap.reclaim("calibration", 1)) == "+9 hPa".bytes
  })
}

// The dump takes bytes 192 to 335. It holds the calibration's legacy header, 256 bytes from its own
// address, so one flipped bit makes that valid, with the serial number 257.
fn with_legacy_dump(radio_serial: Int = 4) -> Memory {
  var heap = WarmHeap.new(2048)
  var calibration = heap.allocate("calibration", 1, "+3 hPa")
  _ = heap.allocate("track", 1, [u8(7); 48], [calibration])

  heap = WarmHeap.recover(plain.as_legacy(heap.reset()))
  calibration = heap.reclaim("calibration", 1)
  _ = heap.allocate("dump", 1, copy heap.memory().bytes[..80])
  for _ in 4..radio_serial { heap.free(heap.allocate("scratch", 1, "")) }
  _ = heap.allocate("radio", 1, "434")
  heap.replace(calibration, "+9 hPa")
  heap.reset()
}

fn expect_all_but_the_dump(take memory: Memory) {
  var heap = WarmHeap.recover(memory)
  expect heap.contents(heap.reclaim("calibration", 1)) == "+9 hPa".bytes
  expect heap.contents(heap.reclaim("track", 1)) == [u8(7); 48]
  expect heap.contents(heap.reclaim("radio", 1)) == "434".bytes
}

test "a copy of a legacy block doesn't take its place, once it has been replaced" {
  var memory = with_legacy_dump()
  for at in [200, 265] { memory.flip_bit(at, 0) }
  expect_all_but_the_dump(memory)
}

test "no pair of flipped bits lets it take the name or the serial number of a newer block" {
  set_time_limit(120s)
  sound = with_legacy_dump(radio_serial: each(4, 257))
  after_each_pair_of_flips(sound, 192, 336, memory => expect_all_but_the_dump(memory))
}
