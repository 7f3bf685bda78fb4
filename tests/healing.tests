// Damage that goes away again, after a recovery has acted on it.

import warmheap { WarmHeap }
import ./helpers { flip_bits }

test "a header with a wrong byte doesn't take the place of a new block when that heals" {
  // The wind is the newest block, and the radio keeps a new one from being stored over it.
  var heap = WarmHeap.new(240)
  filler = heap.allocate("filler", 1, "x")
  _ = heap.allocate("radio", 1, "434")
  heap.free(filler)
  _ = heap.allocate("wind", 1, "calm")
  var memory = heap.reset()
  flip_bits(edit memory, 2, 0xff)
  heap = WarmHeap.recover(memory)
  name = each("wind", "track")
  _ = heap.allocate(name, 1, "gale")

  memory = heap.reset()
  flip_bits(edit memory, 2, 0xff)
  heap = WarmHeap.recover(memory)
  expect heap.contents(heap.reclaim(name, 1)) == "gale".bytes
}
