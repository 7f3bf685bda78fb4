import ./fixtures { condition_at, wind, write_at }
import ./layout { Label, Tag }
import ./reading { read_slot }

test "erasing never uncovers contents that look like a block" {
  var decoy = Memory.new(144)
  _ = write_at(edit decoy, 64, wind(), "abc")
  var memory = Memory.new(144)
  place = write_at(edit memory, 0, wind(), decoy.bytes[64..])
  expect condition_at(memory, 64) == :intact(wind())

  memory.interrupt_after(each(0..=20))
  erase(edit memory, place.extent)
  expect read_slot(memory.bytes, 0) is :block(_) or read_slot(memory.bytes, 64) == :nothing
  expect memory.was_interrupted or read_slot(memory.bytes, 0) == :nothing
}

// This version's first byte is the same as the mark's, and lands where the erased mark was.
test "a header that's cut short doesn't complete the mark of a half-erased block" {
  var memory = Memory.new(96)
  place = write_at(edit memory, 16, wind(), "abc")
  memory.interrupt_after(1)
  erase(edit memory, place.extent)
  memory.restart()

  memory.interrupt_after(each(0..60))
  _ = write_at(edit memory, 0, Tag { ..wind(), label: Label { name: "rain", version: 0xf7 } }, "")
  expect read_slot(memory.bytes, 16) == :nothing
}
