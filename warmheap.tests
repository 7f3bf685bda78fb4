import random
import ./tests/helpers
import ./tests/plain
import ./tests/samples

test "a block holds what was written to it" {
  var heap = WarmHeap.new(256)
  wind = heap.allocate("wind", 1, "calm")
  track = heap.allocate("track", 1, "north")
  heap.write(wind, 1, "ol")
  heap.write(wind, 3, "d")
  heap.seal(wind)
  expect heap.contents(wind) == "cold".bytes and heap.contents(track) == "north".bytes
}

test "a write has to fit in its block" {
  var heap = WarmHeap.new(256)
  wind = heap.allocate("wind", 1, "calm")
  offset = each(-1, 3, 5, Int.max_value(), Int.min_value())
  expect heap.write(wind, offset, "xx") fails :out_of_bounds
  expect heap.contents(wind) == "calm".bytes
}

test "two blocks can share a name, but not a version too" {
  var heap = WarmHeap.new(256)
  _ = heap.allocate("wind", 1, "calm")
  expect heap.allocate("wind", 1, "gale") fails :label_in_use
  expect heap.allocate("wind", 2, "gale") succeeds
}

test "a name and the contents may be empty" {
  var heap = WarmHeap.new(48)
  block = heap.allocate("", 0, [])
  expect heap.contents(block).is_empty() and heap.free_size() == 0
}

test "freeing makes room, and the old handle doesn't reach the new block" {
  var heap = WarmHeap.new(90)
  old_block = heap.allocate("wind", 1, "calm")
  expect heap.allocate("track", 1, "north") fails :no_room
  heap.free(old_block)
  expect heap.free_size() == 80

  new_block = heap.allocate("wind", 1, "gale")
  expect heap.contents(old_block) fails :not_held
  expect heap.write(old_block, 0, "x") fails :not_held
  expect heap.seal(old_block) fails :not_held
  expect heap.free(old_block) fails :not_held
  expect heap.contents(new_block) == "gale".bytes
}

test "each problem and refusal says what's wrong" {
  var heap = WarmHeap.new(256)
  calibration = heap.allocate("calibration", 1, "+3 hPa")
  track = heap.allocate("track", 3, "12 km", depends_on: [calibration])
  expect heap.free(calibration) fails needed
    and "{needed}" == "version 3 of track depends on the block"
  expect heap.write(track, 4, "xx") fails too_long
    and "{too_long}" == "the write doesn't fit in the block"

  heap = helpers.restarted(heap)
  for (wanted, words) in [
    (helpers.label("track", 3), "version 1 of calibration has to be claimed first"),
    (helpers.label("track", 4), "the block that was found has version 3"),
    (helpers.label("wind"), "no such block was found"),
  ] {
    expect heap.reclaim(wanted.name, wanted.version) fails refusal and "{refusal}" == words
  }

  _ = heap.finish_recovery()
  expect heap.reclaim("track", 3) fails late and "{late}" == "the claim period is over"
}

test "the count of seals starts over, and either copy then has the new contents" {
  var worn = Arena.new(1024)
  tag = Tag { label: helpers.label("wind"), depends_on: [] }
  expect worn.store(1, tag, "calm", with_spare: true, previous: 0xffff_fffe) is not none
  count_addresses = [80, 176]
  expect count_addresses.all(at => worn.memory.bytes.load_le32(at) == 4_294_967_295)

  var heap = WarmHeap.recover(worn.memory)
  wind = heap.reclaim("wind", 1)
  heap.write(wind, 0, "gale")
  heap.seal(wind)
  var surviving = heap.reset()
  expect count_addresses.all(at => surviving.bytes.load_le32(at) == 0)
  if each(none, some(64), some(160)) is some(at) { surviving.flip_bit(at, 0) }
  samples.expect_back(surviving, [samples.sample("wind", "gale").with_spare()])
}

test "serial numbers never start over" {
  var heap = WarmHeap { ..WarmHeap.new(256), last_serial: u64.max_value() }
  expect heap.allocate("wind", 1, "calm") fails :out_of_serial_numbers
}

type Small = u8 where it < 4

// A block that this package would never have stored, though its checksums are right.
data Forgery { serial: Small, version: Small, depends_on: List<Small> }

test "repeated serial numbers and labels, and cycles, don't confuse a recovery" (
  forgeries: List<Forgery>,
) {
  var forged = Arena.new(forgeries.sum(forgery => 80 + 8 * forgery.depends_on.size))
  size = forged.free_size()
  for forgery in forgeries {
    label = Label { name: "wind", version: forgery.version }
    tag = Tag { label, depends_on: forgery.depends_on.map(serial => u64(serial)) }
    expect forged.store(forgery.serial, tag, []) is not none
  }

  var heap = WarmHeap.recover(forged.memory), claimed = List<Block>()
  for attempt in 0..16 {
    claimed.push(heap.reclaim("wind", u32(attempt % 4)) catch _ { continue })
  }

  expect heap.finish_recovery().kept.size == claimed.size
  for block in reverse claimed { heap.free(block) }
  expect heap.free_size() == size
  expect WarmHeap.recover(heap.reset()).finish_recovery() == Report {}
}

const wind_labels: List<Label> = List.filled_by(4, i => Label { name: "wind", version: u32(i) })

// Returns a memory of blocks that are each other's copies, successors and dependencies. Some are
// damaged. Only in a forged one do blocks with the same serial number have different tags, or can a
// legacy block have any serial number.
fn tangle(seed: u64, is_forged: Bool, has_spares: Bool = false) -> Memory {
  size = if has_spares { 1536 } else { 640 }
  var rng = random.new(seed), tangled = Arena.new(size), tags = Map<Int, Tag>()
  for i in 0..8 {
    serial = rng.below(7)
    depends_on = List.filled_by(rng.below(3) / 2, _ => u64(rng.below(serial + 1)))
    if is_forged or not tags.has(serial) {
      tags[serial] = Tag { label: wind_labels[rng.below(4)], depends_on }
    }

    with_spare = has_spares and rng.below(3) > 0
    previous = if with_spare { u32(rng.below(3)) } else { 0 }
    expect tangled.store(u64(serial), tags[serial], [u8(i)], with_spare, previous) is not none
    if is_forged and rng.below(8) == 0 { tangled.memory = plain.as_legacy(tangled.memory) }
  }

  for _ in 0..rng.below(size / 80) { tangled.memory.flip_bit(rng.below(size), rng.below(8)) }
  tangled.memory
}

test "a recovery agrees with a plain one, on blocks that compete" (seed: u64, is_forged: Bool) {
  tangled = tangle(seed, is_forged, has_spares: each(false, true))
  expected = plain.findings(tangled.bytes)
  expect helpers.claimable(tangled, wind_labels) == expected.saved
  opened = WarmHeap.recover(tangled).period else panic("it's recovering")
  expect plain.in_order(opened.report) == plain.in_order(expected.report)
}

test "a reset at any byte of `recover` loses nothing" (seed: u64, is_forged: Bool) {
  image = tangle(seed, is_forged, has_spares: each(false, true))
  expected = plain.findings(image.bytes).saved
  for cut in helpers.restart_cuts(image, tangled => WarmHeap.recover(tangled)) {
    found = helpers.claimable(cut.memory, wind_labels)
    expect expected.all((label, contents) => found.get(label) == contents)

    // A forged copy can come into its own, once the block that had its serial number is erased.
    expect is_forged or found == expected
  }
}
