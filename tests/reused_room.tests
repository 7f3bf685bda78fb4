// What a block's room, or the free space, held before.

import warmheap { Memory, WarmHeap }
import ./helpers { cuts }

// The calibration's old copy was at 64, and the room from 0 to 144 is free.
fn after_replace() -> WarmHeap {
  var heap = WarmHeap.new(1024)
  pad = heap.allocate("pad", 1, "")
  calibration = heap.allocate("calibration", 1, "+3 hPa")
  heap.replace(calibration, "+9 hPa")
  heap.free(pad)
  heap
}

fn expect_new_calibration(take memory: Memory) -> ignorable WarmHeap {
  var heap = WarmHeap.recover(memory)
  expect heap.contents(heap.reclaim("calibration", 1)) == "+9 hPa".bytes
  heap
}

test "a mark in a later block's contents doesn't bring back what was replaced" {
  var heap = after_replace()
  mark = copy heap.memory().bytes[144..152]
  _ = heap.allocate("peek", 1, mark)
  var memory = heap.reset()
  expect memory.bytes[64..72] == mark
  memory.flip_bit(8, 0)
  report = expect_new_calibration(memory).finish_recovery()
  expect report.damaged.any(block => block.address == 0)
}

test "nor does a header there that a reset cut short" {
  var other = WarmHeap.new(64)
  _ = other.allocate("x", 1, "")
  image = other.reset().bytes
  for cut in cuts(after_replace(), (edit trial) => { _ = trial.allocate("peek", 1, image) }) {
    var memory = copy cut.memory
    memory.flip_bit(8, 0)
    expect_new_calibration(memory)
  }
}
