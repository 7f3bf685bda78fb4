// A memory together with its free space.

part proofs/arena

import ./format
import ./layout { Damage, Generation, Place, Role, Serial, Tag, slot_size }
import ./memory { Address, Extent, Memory, are_apart }
import ./scan
import ./space { Space }

pub type Arena {
  pub memory: Memory,
  space: Space,
  // Lost blocks that haven't been erased yet. While they last, a second reset reports them too. It
  // would take whatever is in a copy's twin for part of it, so that room is kept here as well.
  wrecks: List<Extent>,
}

pub fn Arena.new(size: Address) -> Arena {
  claim result.is_valid()
  claim every extent: Extent { not scan.is_found(result.memory.bytes, extent) }

  end = size - size % slot_size
  Arena.with_gaps(Memory.new(size), if end > 0 { [Extent { start: 0, end }] } else { [] })
}

pub fn Arena.with_gaps(take memory: Memory, gaps: [Extent]) -> Arena {
  proved require are_apart(gaps) and every gap in gaps { gap.end <= memory.bytes.size }
  proved require every gap in gaps { gap.is_aligned() }
  proved require memory.was_interrupted or scan.is_tidy(memory.bytes, memory.bytes.size)
  proved require every extent: Extent {
    if scan.is_found(memory.bytes, extent) { extent.is_apart_from_all(gaps) }
  }

  claim result.is_valid() and identical(result.memory, old memory)
  claim every extent: Extent {
    if extent.end <= result.memory.bytes.size and extent.is_apart_from_all(gaps) {
      result.protects(extent)
    }
  }

  var space = Space.new()
  for i, gap in gaps {
    invariant every extent: Extent {
      if extent.is_apart_from_all(gaps[..i]) { space.excludes(extent) }
    }

    space.release(gap)
  }

  Arena { memory, space, wrecks: [] }
}

pub fn Arena.free_size(self) -> Int { @space.size }

// Stores a sealed block in free space, or returns none if no gap is large enough. Its spare, if
// it's to have one, is the twin of the place that's returned.
pub fn Arena.store(
  edit self,
  serial: Serial,
  tag: Tag,
  contents: [u8],
  with_spare: Bool = false,
  previous: Generation = 0,
) -> Place? {
  proved require @is_valid()
  claim @is_valid() and every extent: Extent { @still_protects(old self, extent) }
  claim if result is some(place) {
    @protects(place.extent) and every extent: Extent {
      if (old self).protects(extent) { extent.is_apart_from(place.extent) }
    }
  }

  claim if result is some(place) and not @memory.was_interrupted {
    format.is_stored(place.extent.of(@memory.bytes), serial, place, tag)
      and format.is_intact(place.extent.of(@memory.bytes))
      and place.contents(@memory.bytes) == contents
      and scan.is_found(@memory.bytes, place.extent)
  }

  claim @memory.was_interrupted or not old @memory.was_interrupted
  claim @memory.was_interrupted
    or scan.has_no_new_blocks(old @memory.bytes, @memory.bytes, result?.extent)

  role: Role = if with_spare { :first } else { :single }
  size = layout.block_size(tag.label.name.size, tag.depends_on.size, contents.size, role)
  room_size = if with_spare { 2 * size } else { size }
  room = @space.reserve(room_size) else {
    @erase_wrecks()
    try @space.reserve(room_size)
  }

  extent = Extent { start: room.start, end: room.start + size }
  spec before = self
  prove before.is_valid() and before.protects(extent)
  prove before.memory.was_interrupted or every other: Extent {
    if scan.is_found(before.memory.bytes, other) { other.is_apart_from(extent) }
  }

  place = layout.write_block(edit @memory, extent, serial, tag, contents, role, previous)
  prove @memory.was_interrupted or not before.memory.was_interrupted
  proof if not @memory.was_interrupted { scan.looks_outside_blocks(before.memory.bytes, extent) }
  proof rewriting_is_safe(before, self, extent)
  proof scan.new_blocks_add_up(old @memory.bytes, before.memory.bytes, @memory.bytes)
  if place.twin() is some(spare) { @store_spare(place, spare, serial, tag) }
  place
}

// Takes the room next to a block out of the free space, if it's all there.
pub fn Arena.reserve_at(edit self, room: Extent) -> Bool {
  proved require @is_valid()

  @space.reserve_at(room)
}

// Wipes the room next to a block, if it's free.
pub fn Arena.wipe(edit self, room: Extent) {
  if not @reserve_at(room) { return }
  layout.wipe(edit @memory, room)
  @space.release(room)
}

// Stores a sound block's other copy, in room that has been reserved for it.
pub fn Arena.store_spare(edit self, place: Place, spare: Place, serial: Serial, tag: Tag) {
  layout.write_spare(edit @memory, place, spare, serial, tag)
}

// A header that was left in free space would bring its block back, and hide any that was stored
// over it. So nothing is freed without being erased.
pub fn Arena.erase(edit self, extent: Extent) {
  proved require @is_valid() and @protects(extent) and @is_step(extent)
  claim @is_valid() and @wrecks == old @wrecks
  claim every other: Extent {
    if other.is_apart_from(extent) { @still_protects(old self, other) }
  }

  claim @only_loses(old self)
  claim @has_erased(extent)

  spec was = @memory
  layout.erase(edit @memory, extent)
  prove scan.only_loses(was, @memory) by {
    if not was.was_interrupted and scan.is_blank(@memory.bytes, extent) {
      scan.rewriting_is_local(was.bytes, @memory.bytes, extent)
    }
  }

  @space.release(extent)
}

// The spare goes last, so that until then a reset finds the contents that were last sealed.
pub fn Arena.erase_copies(edit self, place: Place, spare: Place?) {
  @erase(place.extent)
  other = spare else return
  layout.note_freeing(edit @memory, place.extent.start)
  @erase(other.extent)
}

pub fn Arena.spoil_seal(edit self, extent: Extent, damage: Damage) {
  proved require @is_valid() and @protects(extent) and @is_step(extent) and extent.size() >= 48
  claim @is_valid() and @protects(extent) and @is_step(extent) and @only_loses(old self)
  claim every other: Extent {
    if other.is_apart_from(extent) { @still_protects(old self, other) }
  }

  spec before = self
  layout.spoil_seal(edit @memory, extent.start, damage)
  proof spoiling_is_safe(before, self, extent)
}

pub fn Arena.add_wreck(edit self, extent: Extent) {
  proved require @is_valid() and @protects(extent) and @is_step(extent)
  claim @is_valid()
  claim every other: Extent {
    if other.is_apart_from(extent) { @still_protects(old self, other) }
  }

  @wrecks.push(extent)
}

pub fn Arena.erase_wrecks(edit self) {
  proved require @is_valid()
  claim @is_valid() and every extent: Extent { @still_protects(old self, extent) }
  claim @only_loses(old self)

  while @wrecks.pop() is some(wreck) {
    invariant @is_valid() and every extent: Extent { @still_protects(old self, extent) }

    spec was = @memory
    @erase(wreck)
    proof scan.losses_add_up(old @memory, was, @memory)
  }
}

pub spec fn Arena.is_valid(self) -> Bool {
  @space.is_valid()
    and @space.fits_before(@memory.bytes.size)
    and are_apart(@wrecks)
    and (every wreck in @wrecks {
      wreck.end <= @memory.bytes.size and @space.excludes(wreck) and @is_step(wreck)
    })
    and @is_faithful()
}

// Until a reset stops the stores, a pass would find no block in the free space, and a store can't
// turn a bad header into one.
spec fn Arena.is_faithful(self) -> Bool {
  @memory.was_interrupted
    or (@space.is_aligned()
      and scan.is_tidy(@memory.bytes, @memory.bytes.size)
      and every extent: Extent {
        if scan.is_found(@memory.bytes, extent) { @space.excludes(extent) }
      })
}

// A pass would step over just this extent, unless a reset has stopped the stores.
pub spec fn Arena.is_step(self, extent: Extent) -> Bool {
  @memory.was_interrupted or scan.is_step(@memory.bytes, extent)
}

// A pass would find no block here, unless a reset has stopped the stores.
pub spec fn Arena.has_erased(self, extent: Extent) -> Bool {
  @memory.was_interrupted or not scan.is_found(@memory.bytes, extent)
}

pub spec fn Arena.only_loses(self, before: Arena) -> Bool {
  scan.only_loses(before.memory, @memory)
}

// The extent is in the memory, and has no part that's free or is going to be erased.
pub spec fn Arena.protects(self, extent: Extent) -> Bool {
  extent.end <= @memory.bytes.size and @space.excludes(extent) and extent.is_apart_from_all(@wrecks)
}

// If the extent was protected, it still is, and it has the same bytes. No reset was forgotten.
pub spec fn Arena.still_protects(self, before: Arena, extent: Extent) -> Bool {
  if before.protects(extent) {
    @protects(extent)
      and extent.of(@memory.bytes) == extent.of(before.memory.bytes)
      and (@memory.was_interrupted or not before.memory.was_interrupted)
      and if before.is_step(extent) { @is_step(extent) }
  }
}
