// The small block that this folder's tests store.

import ../memory { Address, Extent, Memory }
import ./layout { Condition, Label, Place, Tag, block_size }
import ./reading { read_slot }
import ./writing { write_block, write_spare }

pub fn wind() -> Tag {
  Tag { label: Label { name: "wind", version: 2 }, depends_on: [5] }
}

pub fn write_at(edit memory: Memory, start: Address, tag: Tag, contents: [u8]) -> Place {
  end = start + block_size(tag.label.name.size, tag.depends_on.size, contents.size)
  write_block(edit memory, Extent { start, end }, 7, tag, contents)
}

pub fn condition_at(memory: Memory, at: Address) -> Condition? {
  if read_slot(memory.bytes, at) is :block(found) { found.condition } else { none }
}

// Each copy takes 96 bytes, and its generation is 9.
pub fn write_twins(edit memory: Memory) -> (Place, Place) {
  first = write_block(edit memory, Extent { start: 0, end: 96 }, 7, wind(), "abc", :first, 8)
  second = first.twin() else panic("it's a copy")
  write_spare(edit memory, first, second, 7, wind())
  (first, second)
}
