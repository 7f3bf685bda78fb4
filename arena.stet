// A memory together with its free space.

part proofs/arena

import ./blocks/erasing
import ./blocks/layout { Damage, Generation, Label, Place, Role, Serial, Tag, slot_size }
import ./blocks/reading
import ./blocks/scarring
import ./blocks/writing
import ./format
import ./memory { Address, Extent, Memory, are_apart }
import ./scan
import ./space { Space }
import ./survival
import ./wreck_index { WreckIndex }

pub type Arena {
  pub memory: Memory,
  space: Space,
  // Lost blocks that haven't been erased yet. While they last, a second reset reports them too. It
  // would take whatever is in a copy's twin for part of it, so that room is kept here as well.
  wrecks: List<Extent>,
  wreck_index: WreckIndex,
}

pub fn Arena.new(size: Address) -> Arena {
  claim result.is_valid()
  claim every extent: Extent { not scan.is_found(result.memory.bytes, extent) }

  end = size - size % slot_size
  Arena.with_gaps(Memory.new(size), if end > 0 { [Extent { start: 0, end }] } else { [] })
}

pub fn Arena.with_gaps(take memory: Memory, gaps: [Extent]) -> Arena {
  proved require are_apart(gaps) and every gap in gaps { gap.end <= memory.bytes.size }
  proved require every gap in gaps { gap.is_aligned() }
  proved require memory.was_interrupted or scan.is_tidy(memory.bytes, memory.bytes.size)
  proved require every extent: Extent {
    if scan.is_found(memory.bytes, extent) { extent.is_apart_from_all(gaps) }
  }

  claim result.is_valid() and identical(result.memory, old memory)
  claim every extent: Extent {
    if extent.end <= result.memory.bytes.size and extent.is_apart_from_all(gaps) {
      result.protects(extent)
    }
  }

  var space = Space.new()
  for i, gap in gaps {
    invariant every extent: Extent {
      if extent.is_apart_from_all(gaps[..i]) { space.excludes(extent) }
    }

    space.release(gap)
  }

  Arena { memory, space, wrecks: [], wreck_index: WreckIndex.new() }
}

pub fn Arena.free_size(self) -> Int { @space.size }

// Stores a sealed block in free space, or returns none if no gap is large enough. Its spare, if
// it's to have one, is the twin of the place that's returned.
pub fn Arena.store(
  edit self,
  serial: Serial,
  tag: Tag,
  contents: [u8],
  with_spare: Bool = false,
  previous: Generation = 0,
) -> Place? {
  proved require @is_valid()
  claim @is_valid() and every extent: Extent { @still_protects(old self, extent) }
  claim if result is some(place) {
    @protects(place.room_with_twin()) and every extent: Extent {
      if (old self).protects(extent) { extent.is_apart_from(place.room_with_twin()) }
    }
  }

  claim if result is some(place) {
    place.edition is :current
      and @has_sealed(place, serial, tag, contents)
      and with_spare == (place.twin() is not none)
      and if place.twin() is some(spare) { @has_sealed(spare, serial, tag, contents) }
  }

  claim @memory.was_interrupted or not old @memory.was_interrupted
  claim @memory.was_interrupted
    or scan.has_no_new_blocks(old @memory.bytes, @memory.bytes, result?.room_with_twin())
  claim @revives_nothing(old self, result?.room_with_twin())

  role: Role = if with_spare { :first } else { :single }
  size = layout.block_size(tag.label.name.size, tag.depends_on.size, contents.size, role)
  room = try @prepare_room(size, with_spare)
  extent = Extent { start: room.start, end: room.start + size }

  spec reserved = self
  proof parts_are_vacant(reserved, room, extent)
  place = writing.write_block(edit @memory, extent, serial, tag, contents, role, previous)
  prove @memory.was_interrupted or not reserved.memory.was_interrupted
  proof filling_is_safe(reserved, self, extent)

  // The twin is the other half of what was reserved.
  prove place.room_with_twin() == room

  spec half = self
  if place.twin() is some(spare) {
    proof parts_are_vacant(reserved, room, spare.extent)
    @store_spare(place, spare, serial, tag)
    proof if not @memory.was_interrupted {
      scan.new_blocks_are_in(reserved.memory.bytes, half.memory.bytes, extent, room)
      scan.new_blocks_are_in(half.memory.bytes, @memory.bytes, spare.extent, room)
      scan.new_blocks_add_up(reserved.memory.bytes, half.memory.bytes, @memory.bytes)
    }
  }

  proof scan.new_blocks_add_up(old @memory.bytes, reserved.memory.bytes, @memory.bytes)
  place
}

// Takes room for a new block's copies out of the free space, and erases what earlier blocks left
// that could be taken for part of it. Wrecks are only erased if there's no other room.
fn Arena.prepare_room(edit self, copy_size: Int, with_spare: Bool) -> Extent? {
  proved require @is_valid() and copy_size > 0 and copy_size % slot_size == 0
  claim @is_valid() and every extent: Extent { @still_protects(old self, extent) }
  claim @memory.was_interrupted
    or (not old @memory.was_interrupted
      and scan.has_no_new_blocks(old @memory.bytes, @memory.bytes, none))
  claim if result is some(room) {
    room.size() == copy_size * (if with_spare { 2 } else { 1 }) and @has_reserved(old self, room)
  }

  claim @revives_nothing(old self, none)

  size = if with_spare { 2 * copy_size } else { copy_size }
  room = try (@space.reserve(size) else {
    @erase_wrecks()
    @space.reserve(size)
  })

  if @space.gap_at(room.end) is some(rest) {
    spec before = self
    erasing.erase_leftovers_after(edit @memory, rest)
    proof blanking_is_safe(before, self, rest)
    proof scan.new_blocks_add_up(old @memory.bytes, before.memory.bytes, @memory.bytes)
  }

  if with_spare {
    spec before = self
    erasing.erase_note(edit @memory, Extent { start: room.start + copy_size, end: room.end })
    proof blanking_is_safe(before, self, room)
    proof scan.new_blocks_add_up(old @memory.bytes, before.memory.bytes, @memory.bytes)
  }

  room
}

// Takes the room next to a block out of the free space, if it's all there.
pub fn Arena.reserve_at(edit self, room: Extent) -> Bool {
  proved require @is_valid() and room.is_aligned()
  claim @is_valid() and every extent: Extent { @still_protects(old self, extent) }
  claim identical(@memory, old @memory)
  claim if result { @has_reserved(old self, room) }

  @space.reserve_at(room)
}

// Scars the room next to a block, if it's free.
pub fn Arena.scar_missing_copy(edit self, room: Extent) {
  proved require @is_valid() and room.is_aligned()
  claim @is_valid() and every extent: Extent { @still_protects(old self, extent) }
  claim @only_loses(old self)

  if not @reserve_at(room) { return }
  spec before = self
  scarring.scar_missing_copy(edit @memory, room)
  proof blanking_is_safe(before, self, room)
  @release(room)
}

// Stores a sound block's other copy, in room that has been reserved for it.
pub fn Arena.store_spare(edit self, place: Place, spare: Place, serial: Serial, tag: Tag) {
  proved require @is_valid() and @protects(spare.extent) and @is_vacant(spare.extent)
  proved require @protects(place.extent) and place.twin() == spare and format.fits(place, tag)
  claim @is_valid() and @protects(spare.extent)
  claim @has_sealed(spare, serial, tag, place.contents(old @memory.bytes))
  claim every other: Extent {
    if other.is_apart_from(spare.extent) { @still_protects(old self, other) }
  }

  claim @memory.was_interrupted
    or (not old @memory.was_interrupted
      and scan.has_no_new_blocks(old @memory.bytes, @memory.bytes, spare.extent))
  claim @revives_nothing(old self, spare.extent)

  writing.write_spare(edit @memory, place, spare, serial, tag)
  proof filling_is_safe(old self, self, spare.extent)
}

// A header that was left in free space would bring its block back, and hide any that was stored
// over it. So nothing is freed without being erased.
pub fn Arena.erase(edit self, extent: Extent) {
  proved require @is_valid() and @protects(extent) and @can_erase(extent)
  claim @is_valid() and @wrecks == old @wrecks
  claim every other: Extent {
    if other.is_apart_from(extent) { @still_protects(old self, other) }
  }

  claim @only_loses(old self) and @revives_nothing(old self, none)
  claim @has_erased(extent) and @is_vacant(extent)

  erasing.erase(edit @memory, extent)
  proof erasing_is_safe(old self, self, extent)
  @release(extent)
}

fn Arena.release(edit self, extent: Extent) {
  proved require @is_valid() and @protects(extent) and @is_vacant(extent)
  claim @is_valid() and @wrecks == old @wrecks and identical(@memory, old @memory)
  claim every other: Extent {
    if other.is_apart_from(extent) and (old self).protects(other) { @protects(other) }
  }

  @space.release(extent)
}

// The spare goes last, so that until then a reset finds the contents that were last sealed.
pub fn Arena.erase_copies(edit self, place: Place, spare: Place?) {
  spec room = place.room_with(spare)
  proved require @is_valid() and @holds_copies(place, spare)
  claim @is_valid() and @only_loses(old self) and @revives_nothing(old self, none)
  claim every other: Extent {
    if other.is_apart_from(room) { @still_protects(old self, other) }
  }

  claim @is_vacant(room)

  @erase(place.extent)
  if spare is some(twin) {
    spec erased = self
    erasing.write_note(edit @memory, place.extent)
    proof blanking_is_safe(erased, self, place.extent)
    proof scan.losses_add_up(old @memory, erased.memory, @memory)
    @erase(twin.extent)
    proof if not @memory.was_interrupted { prove scan.is_vacant(@memory.bytes, place.extent) }
  }
}

pub fn Arena.scar_copy(edit self, extent: Extent, damage: Damage) {
  proved require @is_valid() and @protects(extent) and @is_step(extent) and extent.size() >= 48
  claim @is_valid() and @protects(extent) and @is_step(extent) and @only_loses(old self)
  claim @revives_nothing(old self, none)
  claim every other: Extent {
    if other.is_apart_from(extent) { @still_protects(old self, other) }
  }

  spec before = self
  scarring.scar_copy(edit @memory, extent.start, damage)
  proof scarring_is_safe(before, self, extent)
}

pub fn Arena.add_wreck(edit self, extent: Extent) {
  proved require @is_valid() and @protects(extent) and @can_erase(extent)
  claim @is_valid() and @revives_nothing(old self, none) and not @is_live(extent)
  claim every other: Extent {
    if other.is_apart_from(extent) { @still_protects(old self, other) }
  }

  @wrecks.push(extent)
}

pub fn Arena.wreck_copies(edit self, place: Place, spare: Place?) {
  proved require @is_valid() and @holds_copies(place, spare)
  claim @is_valid() and identical(@memory, old @memory) and @revives_nothing(old self, none)
  claim not @is_live(place.extent)
  claim if spare is some(twin) { not @is_live(twin.extent) }
  claim every other: Extent {
    if other.is_apart_from(place.room_with(spare)) { @still_protects(old self, other) }
  }

  @add_wreck(place.extent)
  if spare is some(twin) { @add_wreck(twin.extent) }
}

pub fn Arena.erase_wrecks(edit self) {
  proved require @is_valid()
  claim @is_valid() and every extent: Extent { @still_protects(old self, extent) }
  claim @only_loses(old self) and @revives_nothing(old self, none)

  @wreck_index = WreckIndex.new()
  while @wrecks.pop() is some(wreck) {
    invariant @is_valid() and every extent: Extent { @still_protects(old self, extent) }
    invariant @wreck_index.is_empty() and @revives_nothing(old self, none)

    spec was = @memory
    @erase(wreck)
    proof scan.losses_add_up(old @memory, was, @memory)
  }
}

// At a recovery, the newest block with a label ousts any other, even if it's lost. So before a
// block takes a new label, each wreck that may oust it is erased. `survival.ousts_within_edition`
// says which. Their room is freed with the other wrecks'.
pub fn Arena.erase_ousting_wrecks(edit self, serial: Serial, label: Label) {
  proved require @is_valid()
  claim @is_valid() and every extent: Extent { @still_protects(old self, extent) }
  claim @only_loses(old self) and @revives_nothing(old self, none)
  claim every extent: Extent {
    if @finds_ousting(extent, serial, label) { @is_live(extent) }
  }

  @wreck_index.catch_up(@wrecks, @memory.bytes)
  suspects = @wreck_index.of(label)

  for i, wreck in suspects {
    invariant @is_valid() and every extent: Extent { @still_protects(old self, extent) }
    invariant every other in @wrecks {
      if @finds_ousting(other, serial, label) {
        any j in i..suspects.size { suspects[j] == other }
      }
    }

    if reading.may_oust(@memory.bytes[wreck.start..wreck.end], serial, label) {
      spec before = self
      erasing.erase(edit @memory, wreck)
      proof erasing_a_wreck_is_safe(before, self, wreck)
      proof scan.losses_add_up(old @memory, before.memory, @memory)
    }
  }
}

pub spec fn Arena.is_valid(self) -> Bool {
  @space.is_valid()
    and @space.fits_before(@memory.bytes.size)
    and are_apart(@wrecks)
    and (every wreck in @wrecks {
      wreck.end <= @memory.bytes.size and @space.excludes(wreck) and @can_erase(wreck)
    })
    and @is_faithful()
    and @wreck_index.lists_only(@wrecks)
    and (@memory.was_interrupted or @wreck_index.misses_none(@wrecks, @memory.bytes))
}

// Until a reset stops the stores, a pass would find no block in the free space, and a store can't
// turn a bad header into one.
spec fn Arena.is_faithful(self) -> Bool {
  @memory.was_interrupted
    or (@space.is_aligned()
      and scan.is_tidy(@memory.bytes, @memory.bytes.size)
      and every extent: Extent {
        if scan.is_found(@memory.bytes, extent) { @space.excludes(extent) }
      })
}

// A pass would step over just this extent, unless a reset has stopped the stores.
pub spec fn Arena.is_step(self, extent: Extent) -> Bool {
  @memory.was_interrupted or scan.is_step(@memory.bytes, extent)
}

// No block has any of the extent, unless a reset has stopped the stores.
pub spec fn Arena.is_vacant(self, extent: Extent) -> Bool {
  @memory.was_interrupted or scan.is_vacant(@memory.bytes, extent)
}

pub spec fn Arena.can_erase(self, extent: Extent) -> Bool { @is_step(extent) or @is_vacant(extent) }

// The room was free, and now it's set aside.
pub spec fn Arena.has_reserved(self, before: Arena, room: Extent) -> Bool {
  @protects(room) and @is_vacant(room) and every extent: Extent {
    if before.protects(extent) { extent.is_apart_from(room) }
  }
}

// A block's room is protected, and a pass would step over each of its copies.
pub spec fn Arena.holds_copies(self, place: Place, spare: Place?) -> Bool {
  @protects(place.room_with(spare))
    and @is_step(place.extent)
    and if spare is some(twin) { place.twin() == twin and @is_step(twin.extent) }
}

// A pass would find this copy, sealed with these contents, unless a reset has stopped the stores.
pub spec fn Arena.has_sealed(self, place: Place, serial: Serial, tag: Tag, contents: [u8]) -> Bool {
  block = place.extent.of(@memory.bytes)
  @memory.was_interrupted
    or (scan.is_found(@memory.bytes, place.extent)
      and format.is_stored(block, serial, place, tag)
      and format.is_intact(block)
      and place.contents(@memory.bytes) == contents)
}

// A pass would find no block here, unless a reset has stopped the stores.
pub spec fn Arena.has_erased(self, extent: Extent) -> Bool {
  @memory.was_interrupted or not scan.is_found(@memory.bytes, extent)
}

// A pass finds a block here, and it isn't a wreck. Nothing is, once a reset has stopped the stores.
pub spec fn Arena.is_live(self, extent: Extent) -> Bool {
  not @has_erased(extent) and not @wrecks.has(extent)
}

// Each live block was live before, unless it's in the room that was added to.
pub spec fn Arena.revives_nothing(self, before: Arena, added: Extent?) -> Bool {
  every extent: Extent {
    if @is_live(extent) {
      before.is_live(extent) or (added is some(room) and extent.is_in(room))
    }
  }
}

pub spec fn Arena.finds_ousting(self, extent: Extent, serial: Serial, label: Label) -> Bool {
  not @has_erased(extent) and survival.ousts_within_edition(extent.of(@memory.bytes), serial, label)
}

pub spec fn Arena.only_loses(self, before: Arena) -> Bool {
  scan.only_loses(before.memory, @memory)
}

// The extent is in the memory, and has no part that's free or is going to be erased.
pub spec fn Arena.protects(self, extent: Extent) -> Bool {
  extent.end <= @memory.bytes.size and @space.excludes(extent) and extent.is_apart_from_all(@wrecks)
}

pub spec fn Arena.still_protects_all_of(self, before: Arena, room: Extent) -> Bool {
  every extent: Extent {
    if extent.is_in(room) { @still_protects(before, extent) }
  }
}

// If the extent was protected, it still is, and it has the same bytes. No reset was forgotten.
pub spec fn Arena.still_protects(self, before: Arena, extent: Extent) -> Bool {
  if before.protects(extent) {
    @protects(extent)
      and extent.of(@memory.bytes) == extent.of(before.memory.bytes)
      and (@memory.was_interrupted or not before.memory.was_interrupted)
      and if before.is_step(extent) { @is_step(extent) }
  }
}
