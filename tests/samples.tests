// The blocks that many tests store, and the check that they come back.

import warmheap { Block, Memory, WarmHeap }

pub data Sample { name: Text, contents: List<u8>, version: u32, has_spare: Bool = false }

pub fn sample(name: Str, contents: [u8], version: u32 = 1) -> Sample {
  Sample { name, contents, version }
}

pub fn Sample.with_spare(self, has_spare: Bool = true) -> Sample { Sample { ..self, has_spare } }

// Each of these takes 80 bytes, or two copies of this size if it has a spare.
pub const short_calibration = sample("calibration", "+3 hPa")
pub const new_calibration = sample("calibration", "+9 hPa")
pub const short_track = sample("track", "12 km")
pub const short_copy_size = 96

// Each of these takes 128 bytes, or two copies of this size if it has a spare.
pub const long_calibration = sample("calibration", "+3.2 hPa".repeat(8))
pub const long_track = sample("track", "north...".repeat(8))
pub const long_copy_size = 144

pub const long_pair: List<Sample> = [long_calibration.with_spare(), long_track]

// Returns a heap of 1,024 bytes with these blocks from address 0 on, and the first one's handle.
// Each of the others depends on the one before it.
pub fn heap_with(samples: [Sample]) -> (WarmHeap, Block) {
  var heap = WarmHeap.new(1024), blocks = List<Block>()
  for made in samples {
    needed = blocks.last_items(1)
    blocks.push(heap.allocate(made.name, made.version, made.contents, needed, made.has_spare))
  }

  (heap, blocks[0])
}

pub fn memory_with(samples: [Sample]) -> Memory { heap_with(samples).0.reset() }

// Claims the blocks in order, and checks each one's contents and spare. Returns the first's handle.
pub fn expect_claims(edit heap: WarmHeap, samples: [Sample]) -> ignorable Block {
  blocks = samples.map(wanted => heap.reclaim(wanted.name, wanted.version))
  for i, wanted in samples {
    expect heap.contents(blocks[i]) == wanted.contents
    expect heap.has_spare(blocks[i]) == wanted.has_spare
  }

  blocks[0]
}

// Recovers and claims the blocks, and returns the heap with its claim period still open.
pub fn expect_back(take memory: Memory, samples: [Sample]) -> ignorable WarmHeap {
  var heap = WarmHeap.recover(memory)
  expect_claims(edit heap, samples)
  heap
}
