// A memory together with its free space.

import ./format
import ./layout { Place, Serial, Tag, slot_size }
import ./memory { Address, Extent, Memory, are_apart }
import ./space { Space }

pub type Arena {
  pub memory: Memory,
  space: Space,
  // Lost blocks that haven't been erased yet. While they last, a second reset reports them too.
  wrecks: List<Extent>,
}

pub fn Arena.new(size: Address) -> Arena {
  claim result.is_valid()

  end = size - size % slot_size
  Arena.with_gaps(Memory.new(size), if end > 0 { [Extent { start: 0, end }] } else { [] })
}

pub fn Arena.with_gaps(take memory: Memory, gaps: [Extent]) -> Arena {
  proved require are_apart(gaps) and every gap in gaps { gap.end <= memory.bytes.size }
  claim result.is_valid() and result.memory.bytes == old memory.bytes
  claim every extent: Extent {
    if extent.end <= result.memory.bytes.size and extent.is_apart_from_all(gaps) {
      result.protects(extent)
    }
  }

  var space = Space.new()
  for i, gap in gaps {
    invariant every extent: Extent {
      if extent.is_apart_from_all(gaps[..i]) { space.excludes(extent) }
    }

    space.release(gap)
  }

  Arena { memory, space, wrecks: [] }
}

pub fn Arena.free_size(self) -> Int { @space.size }

// Stores a sealed block in free space, or returns none if no gap is large enough.
pub fn Arena.store(edit self, serial: Serial, tag: Tag, contents: [u8]) -> Place? {
  proved require @is_valid()
  claim @is_valid() and every extent: Extent { @still_protects(old self, extent) }
  claim if result is some(place) {
    @protects(place.extent) and every extent: Extent {
      if (old self).protects(extent) { extent.is_apart_from(place.extent) }
    }
  }

  claim if result is some(place) and not @memory.was_interrupted {
    format.is_stored(place.extent.of(@memory.bytes), serial, place, tag)
      and format.is_intact(place.extent.of(@memory.bytes))
      and place.contents(@memory.bytes) == contents
  }

  size = layout.block_size(tag.label.name.size, tag.depends_on.size, contents.size)
  extent = @space.reserve(size) else {
    @erase_wrecks()
    try @space.reserve(size)
  }

  layout.write_block(edit @memory, extent, serial, tag, contents)
}

// A header that was left in free space would bring its block back, and hide any that was stored
// over it. So nothing is freed without being erased.
pub fn Arena.erase(edit self, extent: Extent) {
  proved require @is_valid() and @protects(extent)
  claim @is_valid() and @wrecks == old @wrecks
  claim every other: Extent {
    if other.is_apart_from(extent) { @still_protects(old self, other) }
  }

  layout.erase(edit @memory, extent)
  @space.release(extent)
}

pub fn Arena.add_wreck(edit self, extent: Extent) {
  proved require @is_valid() and @protects(extent)
  claim @is_valid()
  claim every other: Extent {
    if other.is_apart_from(extent) { @still_protects(old self, other) }
  }

  @wrecks.push(extent)
}

pub fn Arena.add_bad_header(edit self, slot: Extent) {
  require slot.size() == slot_size
  proved require @is_valid() and @protects(slot)
  claim @is_valid()
  claim every other: Extent {
    if other.is_apart_from(slot) { @still_protects(old self, other) }
  }

  layout.spoil_header(edit @memory, slot.start)
  @add_wreck(slot)
}

pub fn Arena.erase_wrecks(edit self) {
  proved require @is_valid()
  claim @is_valid() and every extent: Extent { @still_protects(old self, extent) }

  while @wrecks.pop() is some(wreck) {
    invariant @is_valid() and every extent: Extent { @still_protects(old self, extent) }

    @erase(wreck)
  }
}

pub spec fn Arena.is_valid(self) -> Bool {
  @space.is_valid()
    and @space.fits_before(@memory.bytes.size)
    and are_apart(@wrecks)
    and every wreck in @wrecks { wreck.end <= @memory.bytes.size and @space.excludes(wreck) }
}

// The extent is in the memory, and has no part that's free or is going to be erased.
pub spec fn Arena.protects(self, extent: Extent) -> Bool {
  extent.end <= @memory.bytes.size and @space.excludes(extent) and extent.is_apart_from_all(@wrecks)
}

// If the extent was protected, it still is, and it has the same bytes. No reset was forgotten.
pub spec fn Arena.still_protects(self, before: Arena, extent: Extent) -> Bool {
  if before.protects(extent) {
    @protects(extent)
      and extent.of(@memory.bytes) == extent.of(before.memory.bytes)
      and (@memory.was_interrupted or not before.memory.was_interrupted)
  }
}
