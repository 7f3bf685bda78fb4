// A memory together with its free space.

import ./layout { Place, Serial, Tag, slot_size }
import ./memory { Address, Extent, Memory }
import ./space { Space }

pub type Arena {
  pub memory: Memory,
  space: Space,
  // Lost blocks that haven't been erased yet. While they last, a second reset reports them too.
  wrecks: List<Extent>,
}

pub fn Arena.new(size: Address) -> Arena {
  end = size - size % slot_size
  Arena.with_gaps(Memory.new(size), if end > 0 { [Extent { start: 0, end }] } else { [] })
}

pub fn Arena.with_gaps(take memory: Memory, gaps: [Extent]) -> Arena {
  var space = Space.new()
  for gap in gaps { space.release(gap) }
  Arena { memory, space, wrecks: [] }
}

pub fn Arena.free_size(self) -> Int { @space.size }

// Stores a sealed block in free space, or returns none if no gap is large enough.
pub fn Arena.store(edit self, serial: Serial, tag: Tag, contents: [u8]) -> Place? {
  size = layout.block_size(tag.label.name.size, tag.depends_on.size, contents.size)
  extent = @space.reserve(size) else {
    @erase_wrecks()
    try @space.reserve(size)
  }

  layout.write_block(edit @memory, extent, serial, tag, contents)
}

// A header that was left in free space would bring its block back, and hide any that was stored
// over it. So nothing is freed without being erased.
pub fn Arena.erase(edit self, extent: Extent) {
  layout.erase(edit @memory, extent)
  @space.release(extent)
}

pub fn Arena.add_wreck(edit self, extent: Extent) { @wrecks.push(extent) }

pub fn Arena.erase_wrecks(edit self) {
  while @wrecks.pop() is some(wreck) { @erase(wreck) }
}
