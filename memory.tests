test "a store changes just its own bytes" {
  var memory = Memory.new(4)
  memory.store(1, [7, 8])
  expect memory.bytes == [0, 7, 8, 0]
}

test "a reset cuts a store short, and later ones are lost until the restart" {
  var memory = Memory.new(5)
  memory.interrupt_after(2)
  memory.store(0, [1])
  expect not memory.was_interrupted
  memory.store(1, [2, 3])
  memory.store(3, [4])
  expect memory.was_interrupted and memory.bytes == [1, 2, 0, 0, 0]

  memory.restart()
  memory.store(4, [5])
  expect not memory.was_interrupted and memory.bytes == [1, 2, 0, 0, 5]
}

test "scheduling another reset doesn't wake a memory that has halted" {
  var memory = Memory.new(2)
  memory.interrupt_after(0)
  memory.store(0, [1])
  memory.interrupt_after(5)
  memory.store(1, [2])
  expect memory.bytes == [0, 0]
}

test "flip_bit changes one bit" {
  var memory = Memory.of([0xff, 0xff])
  memory.flip_bit(1, 7)
  expect memory.bytes == [0xff, 0x7f]
}

test "a backward store that's cut short has stored its last bytes" {
  var memory = Memory.new(5)
  memory.interrupt_after(2)
  memory.store_backward(1, [1, 2, 3])
  expect memory.was_interrupted and memory.bytes == [0, 0, 2, 3, 0]
}

test "a copy within the memory that's cut short has stored its last bytes" {
  var memory = Memory.of([0, 0, 0, 1, 2, 3])
  memory.interrupt_after(2)
  memory.copy_within(3, 0, 3)
  expect memory.was_interrupted and memory.bytes == [0, 2, 3, 1, 2, 3]
}
