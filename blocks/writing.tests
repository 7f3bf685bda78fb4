import ./fixtures { condition_at, wind, write_at, write_twins }
import ./reading { read_slot }

test "a block is unsealed from a write until the next seal" {
  var memory = Memory.new(80)
  place = write_at(edit memory, 0, wind(), "abc")
  write_contents(edit memory, place, 1, "x")
  expect condition_at(memory, 0) == :damaged(wind(), :unsealed)
  seal(edit memory, place)
  expect condition_at(memory, 0) == :intact(wind()) and place.contents(memory.bytes) == "axc".bytes
}

test "sealing again doesn't hide damage" {
  var memory = Memory.new(80)
  place = write_at(edit memory, 0, wind(), "abc")
  memory.flip_bit(place.contents_start, 0)
  seal(edit memory, place)
  expect condition_at(memory, 0) == :damaged(wind(), :bad_contents)
}

test "a write that's cut short leaves nothing, or an unsealed block" {
  var memory = Memory.of(List.filled(80, each(u8(0xf7), 0x58)))
  memory.interrupt_after(each(0..72))
  _ = write_at(edit memory, 0, wind(), "abc")
  expect memory.was_interrupted
  expect read_slot(memory.bytes, 0) == :nothing
    or condition_at(memory, 0) == :damaged(wind(), :unsealed)
}

test "a seal starts a generation, which its checksum covers" {
  var memory = Memory.new(192)
  (first, second) = write_twins(edit memory)
  write_contents(edit memory, first, 1, "x")
  seal(edit memory, first)
  expect first.generation(memory.bytes) == 10 and second.generation(memory.bytes) == 9
  update_spare(edit memory, first, second)
  expect second.generation(memory.bytes) == 10 and second.contents(memory.bytes) == "axc".bytes

  memory.flip_bit(80 + each(0..4), each(0..8))
  expect condition_at(memory, 0) == :damaged(wind(), :bad_contents)
  expect condition_at(memory, 96) == :intact(wind())
}
