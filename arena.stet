// A memory together with its free space.

import ./layout { Place, Serial, Tag, slot_size }
import ./memory { Address, Extent, Memory }
import ./space { Space }

pub type Arena { pub memory: Memory, space: Space }

pub fn Arena.new(size: Address) -> Arena {
  var space = Space.new()
  if size >= slot_size {
    space.release(Extent { start: 0, end: size - size % slot_size })
  }

  Arena { memory: Memory.new(size), space }
}

pub fn Arena.free_size(self) -> Int { @space.size }

// Stores a sealed block in free space, or returns none if no gap is large enough.
pub fn Arena.store(edit self, serial: Serial, tag: Tag, contents: [u8]) -> Place? {
  size = layout.block_size(tag.label.name.size, tag.depends_on.size, contents.size)
  extent = try @space.reserve(size)
  layout.write_block(edit @memory, extent, serial, tag, contents)
}

// A header that was left in free space would bring its block back, and hide any that was stored
// over it. So nothing is freed without being erased.
pub fn Arena.erase(edit self, extent: Extent) {
  layout.erase(edit @memory, extent)
  @space.release(extent)
}
