// Recoveries with many blocks. Each is quick, and would pass its time limit if it were quadratic.

import warmheap { WarmHeap }
import ./helpers { restarted }

const count = 100_000

test "a task can claim each block that it's told to wait for, however many there are" {
  var heap = WarmHeap.new(count * 80)
  pictures = List.filled_by(count, i => heap.allocate("picture {i}", 1, ""))
  _ = heap.allocate("album", 1, "", depends_on: pictures)

  heap = restarted(heap)
  for i in 0..count {
    expect heap.reclaim("album", 1) fails :waiting_for(next) and next.name == "picture {i}"
    _ = heap.reclaim("picture {i}", 1)
  }

  expect heap.reclaim("album", 1) succeeds
}
