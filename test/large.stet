// Times the heap with a million blocks, and on the largest memory that it allows, and checks its
// answers. It needs a little over 4 GiB.

import warmheap { Block, Memory, WarmHeap }

fn timed<T, E>(what: Str, count: Int, unit: Str, work: fn() -> T fails E) -> T fails E {
  start = Clock.monotonic()
  answer = work()
  elapsed = Clock.monotonic() - start
  each = F64(elapsed.micros()) * 1000.0 / F64(count)
  Console.print("{what.pad_end(36)} {elapsed.ms()} ms, {each.to_fixed(2)} ns a {unit}")
  answer
}

fn timed_restart(take heap: WarmHeap, what: Str, count: Int, unit: Str) -> WarmHeap {
  var memory = heap.reset()
  timed(what, count, unit, () => WarmHeap.recover(replace(edit memory, Memory.new(0))))
}

// Each block depends on the one before it, so losing the first orphans them all.
fn small_blocks(count: Int) {
  names = List.filled_by(count, i => "task {i}")
  contents = [u8(7); 64]
  var heap = WarmHeap.new(count * 144), blocks = List<Block>()
  timed("allocate 64 bytes", count, "block", () => {
    for name in names {
      blocks.push(heap.allocate(name, 1, contents, blocks.last_items(1)))
    }
  })

  timed("write and seal", count, "block", () => {
    for i, block in blocks {
      heap.write(block, 0, u64(i).le_bytes())
      heap.seal(block)
    }
  })

  heap = timed_restart(heap, "recover", count, "block")
  timed("reclaim", count, "block", () => {
    for i, name in names { blocks[i] = heap.reclaim(name, 1) }
  })

  if heap.finish_recovery().kept.size != count { panic("a block was lost") }
  for i, block in blocks {
    if heap.contents(block).load_le64(0) != u64(i) { panic("block {i} changed") }
  }

  var other = WarmHeap.recover(heap.memory())
  timed("orphan the whole chain", count, "block", () => { other.discard_unclaimed(names[0]) })
  if other.finish_recovery().orphaned.size != count - 1 { panic("an orphan was missed") }
  timed("free", count, "block", () => {
    for block in reverse blocks { heap.free(block) }
  })

  if heap.free_size() != count * 144 { panic("memory leaked") }
}

// Every block loses the header of one copy, in a memory that has no free byte.
fn small_spares(count: Int) {
  names = List.filled_by(count, i => "task {i}")
  var heap = WarmHeap.new(count * 288), blocks = List<Block>()
  timed("allocate 64 bytes with a spare", count, "block", () => {
    for name in names {
      blocks.push(heap.allocate(name, 1, [u8(7); 64], with_spare: true))
    }
  })

  timed("write and seal with a spare", count, "block", () => {
    for i, block in blocks {
      heap.write(block, 0, u64(i).le_bytes())
      heap.seal(block)
    }
  })

  var memory = timed_restart(heap, "recover with a spare", count, "block").reset()
  for i in 0..count { memory.flip_bit(i * 288 + i % 2 * 144, 0) }
  heap = timed("recover and repair", count, "block", () => {
    WarmHeap.recover(replace(edit memory, Memory.new(0)))
  })

  for i, name in names {
    if heap.contents(heap.reclaim(name, 1)).load_le64(0) != u64(i) { panic("block {i} changed") }
  }

  report = heap.finish_recovery()
  if report.repaired.size != count or not report.damaged.is_empty() { panic("a repair was missed") }
}

// Each block is converted to the name and version of a later one that's been orphaned.
fn conversions(count: Int) {
  names = List.filled_by(count, i => "task {i}")
  contents = [u8(7); 64]
  var heap = WarmHeap.new(count * 272 + 256)
  var blocks = names.map(name => heap.allocate(name, 1, contents))
  timed("replace", count, "block", () => {
    for block in blocks { heap.replace(block, contents) }
  })

  radio = heap.allocate("radio", 1, [])
  for name in names { _ = heap.allocate(name, 2, contents, [radio]) }
  heap = WarmHeap.recover(heap.reset())
  heap.discard_unclaimed("radio")
  blocks = names.map(name => heap.reclaim(name, 1))
  timed("convert, erasing an orphan", count, "block", () => {
    for block in blocks { heap.replace(block, contents, version: 2) }
  })

  heap = WarmHeap.recover(heap.reset())
  blocks = names.map(name => heap.reclaim(name, 2))
  if not heap.finish_recovery().orphaned.is_empty() { panic("an orphan was left") }
  timed("convert", count, "block", () => {
    for block in blocks { heap.replace(block, contents, version: 3) }
  })
}

// A recovery that went back over the memory after each bad header would take quadratic time here.
fn bad_headers(count: Int) {
  var sample = WarmHeap.new(64)
  _ = sample.allocate("x", 1, [])
  image = sample.memory().bytes[..16].repeat(count)
  timed("recover from only bad headers", count, "slot", () => {
    var heap = WarmHeap.recover(Memory.of(image))
    if heap.finish_recovery().damaged.size != count { panic("a bad header was missed") }
  })
}

fn large_blocks(memory_size: Int) {
  contents = List.filled(1 << 20, u8(7))
  count = memory_size / (contents.size + 64)
  var heap = WarmHeap.new(memory_size)
  for i in 0..count { _ = heap.allocate("picture {i}", 1, contents) }
  heap = timed_restart(heap, "recover blocks of 1 MiB", memory_size, "byte")
  if heap.finish_recovery().unclaimed.size != count { panic("a block was lost") }
  heap = timed_restart(heap, "recover free space", memory_size, "byte")
  if heap.free_size() != memory_size / 16 * 16 { panic("memory leaked") }
}

fn main() {
  small_blocks(1_000_000)
  small_spares(1_000_000)
  conversions(1_000_000)
  bad_headers(1_000_000)
  large_blocks(0xffff_ffff)
}
