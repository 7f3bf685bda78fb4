// A block with a spare, after a reset at each byte of a call.

import warmheap { Block, DamagedBlock, Memory, Report, WarmHeap }
import ./helpers { Cut, cuts, flip_bits, label, restarted }
import ./samples { Sample, expect_back, heap_with, sample }

// The track depends on the wind. New copies may go on either side of the wind's, and a repair may
// have made its second copy the one that's written.
fn calm(with_spare: Bool = true) -> (WarmHeap, Block) {
  var heap = WarmHeap.new(768)
  filler = heap.allocate("filler", 1, [u8(0); 160])
  wind = heap.allocate("wind", 1, "calm", with_spare: with_spare)
  _ = heap.allocate("track", 1, "north", depends_on: [wind])
  if each(true, false) { heap.free(filler) }
  var memory = heap.reset()
  if with_spare and each(true, false) { memory.flip_bit(224, 0) }
  heap = WarmHeap.recover(memory)
  kept = heap.reclaim("wind", 1)
  (heap, kept)
}

// Returns whatever wind comes back, once the track has too, and nothing is reported as damaged.
fn surviving_wind(take memory: Memory) -> Sample {
  var heap = WarmHeap.recover(memory)
  block = heap.reclaim("wind", 1)
  _ = heap.reclaim("track", 1)
  expect heap.finish_recovery().damaged.is_empty()
  sample("wind", heap.contents(block)).with_spare(heap.has_spare(block))
}

// The wind comes back as before or as asked, and then stays so, whichever copy is damaged.
fn expect_either(cut: Cut, before: Sample, asked: Sample) {
  found = surviving_wind(cut.memory)
  expect found == asked or (found == before and not cut.has_finished)
  if not found.has_spare { return }

  // Each copy's name is 48 bytes after its mark, and 4 after its seal.
  var memory = WarmHeap.recover(cut.memory).reset()
  for at in 0..memory.bytes.size by 16 {
    if memory.bytes[at..].starts_with("wind") {
      for offset in [-48, -4, 16] {
        memory.flip_bit(at + offset, 0)
        expect surviving_wind(memory) == found
        memory.flip_bit(at + offset, 0)
      }
    }
  }
}

test "a reset before the seal undoes a write, which counts as a repair" {
  (heap, wind) = calm()
  for i, cut in cuts(heap, (edit trial) => trial.write(wind, 0, "gale")) {
    var next = WarmHeap.recover(cut.memory)
    expect next.contents(next.reclaim("wind", 1)) == "calm".bytes
    expect next.finish_recovery().repaired.map(kept => kept.name)
      == if i > 0 { ["wind"] } else { [] }
  }
}

test "without a spare, a reset during a write leaves the old contents or an unsealed block" {
  (heap, wind) = calm(with_spare: false)
  for cut in cuts(heap, (edit trial) => trial.write(wind, 0, "gale")) {
    var next = WarmHeap.recover(cut.memory)
    block = next.reclaim("wind", 1) catch :damaged(:unsealed) { continue }
    expect next.contents(block) == "calm".bytes
  }
}

test "a reset during an update gives the old contents or the new, and that stands" {
  (heap, wind) = calm()
  updates = cuts(heap, (edit trial) => {
    trial.write(wind, 0, "gale")
    trial.seal(wind)
  })

  for cut in updates {
    expect_either(cut, sample("wind", "calm").with_spare(), sample("wind", "gale").with_spare())
  }
}

// The first copy has been sealed, and the second is unsealed.
fn halfway_through_a_seal() -> Memory {
  var (heap, wind) = heap_with([sample("wind", "calm").with_spare()])
  heap.write(wind, 0, "gale")
  heap.interrupt_after(18)
  heap.seal(wind)
  heap.reset()
}

test "a seal that had reached one copy stands, and the other is repaired" {
  var heap = expect_back(halfway_through_a_seal(), [sample("wind", "gale").with_spare()])
  expect heap.finish_recovery() == Report { kept: [label("wind")], repaired: [label("wind")] }
}

test "if the one sealed copy loses its name, the unsealed one speaks for the block" {
  var memory = halfway_through_a_seal()
  memory.flip_bit(48, 0)
  var heap = WarmHeap.recover(memory)
  expect heap.reclaim("wind", 1) fails :damaged(:unsealed)
  expect heap.finish_recovery()
    == Report { damaged: [DamagedBlock { address: 96, label: label("wind"), damage: :unsealed }] }
}

test "a reset during a replace leaves the block wholly as before or as asked, and that stands" {
  set_time_limit(120s)
  before = sample("wind", "calm").with_spare(each(true, false))
  asked = sample("wind", "a gale from the north-west").with_spare(each(true, false))
  (sealed, wind) = calm(before.has_spare)
  var heap = copy sealed
  if before.has_spare and each(true, false) { heap.write(wind, 0, "gust") }
  for cut in cuts(heap, (edit trial) => trial.replace(wind, asked.contents, asked.has_spare)) {
    expect_either(cut, before, asked)
  }
}

test "a reset and damage together never give contents that are half written or were replaced" {
  set_time_limit(120s)
  (sealed, wind) = calm()
  var heap = copy sealed
  heap.write(wind, 0, "gust")
  heap.seal(wind)
  updates = cuts(heap, (edit trial) => {
    trial.write(wind, 0, "gale")
    trial.seal(wind)
  })

  for cut in updates {
    for at in 224..416 {
      var memory = copy cut.memory
      memory.flip_bit(at, at % 8)
      var next = WarmHeap.recover(memory)
      block = next.reclaim("wind", 1) catch _ {
        expect not cut.has_finished
        continue
      }

      contents = next.contents(block).utf8_lossy()
      expect contents == "gale" or (contents == "gust" and not cut.has_finished)
    }
  }
}

test "an old copy that was hidden when a replace was cut short doesn't heal later" {
  (heap, wind) = calm()
  with_spare = each(true, false)
  mark_end = each(224, 320) + 7
  for cut in cuts(heap, (edit trial) => trial.replace(wind, "gale", with_spare)) {
    // With the other old copy gone, this would be README.md's limit on destroyed marks.
    if cut.memory.bytes[224 + 7] == 0 or cut.memory.bytes[320 + 7] == 0 { continue }
    var memory = copy cut.memory
    flip_bits(edit memory, mark_end, 0x58)
    var next = WarmHeap.recover(memory)
    kept = next.reclaim("wind", 1)
    expect next.finish_recovery().damaged.is_empty()
    next.free(kept)

    memory = next.reset()
    flip_bits(edit memory, mark_end, 0x58)
    expect WarmHeap.recover(memory).reclaim("wind", 1) fails :missing
  }
}

// Erasing or storing these takes several steps, as they look like headers.
fn awkward_contents() -> List<u8> {
  var image = WarmHeap.new(160)
  for name in ["radio", "track"] { _ = image.allocate(name, 1, "434") }
  image.reset().bytes
}

test "a reset during an allocation leaves nothing, an unsealed block or the whole block" {
  contents = each(copy "calm".bytes, awkward_contents())
  work = cuts(WarmHeap.new(768), (edit trial) => {
    _ = trial.allocate("wind", 1, contents, with_spare: true)
  })

  for cut in work {
    var next = WarmHeap.recover(cut.memory)
    block = next.reclaim("wind", 1) catch refusal {
      expect not cut.has_finished and refusal is :missing | :damaged(:unsealed)
      expect next.finish_recovery().damaged.size == if refusal is :missing { 0 } else { 1 }
      expect next.free_size() == 768
      continue
    }

    expect next.contents(block) == contents and next.has_spare(block)
    expect next.finish_recovery().damaged.is_empty()
  }
}

test "a reset during a free leaves the whole block or nothing" {
  var heap = WarmHeap.new(768)
  contents = each(copy "calm".bytes, awkward_contents())
  wind = heap.allocate("wind", 1, contents, with_spare: true)
  if each(true, false) { heap.write(wind, 0, "gale") }
  second_cut = each(0, 9, 20)
  for cut in cuts(heap, (edit trial) => trial.free(wind)) {
    var memory = copy cut.memory
    memory.interrupt_after(second_cut)
    var next = restarted(WarmHeap.recover(memory))
    block = next.reclaim("wind", 1) catch :missing {
      expect next.free_size() == 768 and next.finish_recovery() == Report {}
      continue
    }

    expect not cut.has_finished and next.contents(block) == contents and next.has_spare(block)
    expect next.finish_recovery().damaged.is_empty()
  }
}
