// Repairs a block whose two copies fill the largest memory. It needs a little over 6 GiB.

import warmheap { WarmHeap }

const memory_size = 0xffff_ffff

fn main() {
  size = memory_size / 32 * 16 - 80
  var heap = WarmHeap.new(memory_size)
  _ = heap.allocate("picture", 1, List.filled(size, u8(7)), with_spare: true)
  var memory = heap.reset()
  memory.flip_bit(0, 0)

  start = Clock.monotonic()
  heap = WarmHeap.recover(memory)
  Console.print("repaired {size} bytes in {(Clock.monotonic() - start).ms()} ms")
  block = heap.reclaim("picture", 1)
  if not heap.has_spare(block) or heap.contents(block).size != size { panic("it wasn't repaired") }
}
