// The blocks that are in use. Like the free space, this is rebuilt by each recovery.

part proofs/directory

import ./arena { Arena }
import ./blocks/layout { Label, Place, Serial, Tag }
import ./format
import ./memory { Extent, Memory }
import ./scan
import ./survival

// A block that isn't held is waiting: it survived the reset, and can still be claimed.
pub data Entry {
  tag: Tag,
  place: Place,  // The copy that's read and written.
  has_spare: Bool = false,
  is_held: Bool,
  dependents: Set<Serial> = Set(),  // The blocks that name this one as a dependency.
}

// The other copy, which has the contents that were last sealed.
pub fn Entry.spare(self) -> Place? {
  if @has_spare { @place.twin() } else { none }
}

pub spec fn Entry.room(self) -> Extent { @place.room_with(@spare()) }

pub type Directory { pub entries: Map<Serial, Entry>, serials: Map<Label, Serial> }

pub fn Directory.new() -> Directory { Directory { entries: Map(), serials: Map() } }

pub fn Directory.find(self, label: Label) -> Serial? { @serials.get(label) }

pub fn Directory.is_waiting(self, label: Label) -> Bool {
  @find(label) is some(serial) and not @entries[serial].is_held
}

pub fn Directory.is_held(self, serial: Serial) -> Bool {
  @entries.get(serial) is some(entry) and entry.is_held
}

// Returns the blocks that are waiting, oldest first.
pub fn Directory.waiting(self) -> List<Serial> {
  claim every serial in result { @entries.has(serial) and not @is_held(serial) }
  claim result.all_distinct(serial => serial)
  claim every serial, entry in @entries { entry.is_held or result.has(serial) }

  @entries.filter_map((serial, entry) => if entry.is_held { none } else { some(serial) }).sorted()
}

// The serial number and the label have to be new, and the dependencies have to be here.
pub fn Directory.add(edit self, serial: Serial, take entry: Entry) {
  proved require @has_true_labels() and @has_true_links() and @mentions_none_after(serial - 1)
  proved require entry.dependents.is_empty() and @find(entry.tag.label) is none
  proved require every dependency in entry.tag.depends_on { @entries.has(dependency) }
  claim @has_true_labels() and @has_true_links() and @mentions_none_after(serial)
  claim if (old self).holds_dependencies() and (old self).can_add(old entry) {
    @holds_dependencies()
  }

  claim @entries.get(serial) is some(added) and added.is_like(old entry)
  claim every other: Serial { other == serial or @agrees_with(old self, other) }

  for i, dependency in entry.tag.depends_on {
    invariant every other: Serial { @agrees_with(old self, other) }
    invariant every done in entry.tag.depends_on[..i] { @entries.has(done) }
    invariant every other, now in @entries {
      every dependent: Serial {
        now.dependents.has(dependent)
          == ((old @entries)[other].dependents.has(dependent)
            or (dependent == serial and entry.tag.depends_on[..i].has(other)))
      }
    }

    @entries[dependency].dependents.add(serial)
  }

  @serials[entry.tag.label] = serial
  @entries[serial] = entry
}

pub fn Directory.add_spare(edit self, serial: Serial) {
  proved require @entries.has(serial) and @has_true_labels() and @has_true_links()
  proved require @holds_dependencies()
  claim @has_true_labels() and @has_true_links() and @holds_dependencies()
  claim every last: Serial {
    if (old self).mentions_none_after(last) { @mentions_none_after(last) }
  }

  claim @entries.get(serial) is some(entry)
    and entry.is_like(Entry { ..(old @entries)[serial], has_spare: true })
  claim every other: Serial { other == serial or @agrees_with(old self, other) }

  @entries[serial].has_spare = true
}

// Points a block at the copies that have replaced its old ones. No other block may have its name
// and this version.
pub fn Directory.move(edit self, serial: Serial, version: u32, place: Place, has_spare: Bool) {
  proved require @entries.has(serial) and @has_true_labels()
  spec was = (old @entries)[serial]
  spec label = Label { ..was.tag.label, version }
  proved require @find(label) is not some(other) or other == serial
  claim @has_true_labels()
  claim @entries.get(serial) is some(entry)
    and identical(entry, Entry { ..was, tag: Tag { ..was.tag, label }, place, has_spare })
  claim every other: Serial {
    other == serial or identical(@entries.get(other), (old @entries).get(other))
  }

  edit entry = @entries[serial]
  entry.place = place
  entry.has_spare = has_spare
  if entry.tag.label.version == version { return }
  @serials.swap_remove(entry.tag.label)
  entry.tag.label.version = version
  @serials[entry.tag.label] = serial
}

pub fn Directory.remove(edit self, serial: Serial) -> Entry? {
  proved require @has_true_labels() and @has_true_links() and @holds_dependencies()
  claim @has_true_labels() and @has_true_links()
  claim if not (old self).is_needed(serial) { @holds_dependencies() }
  claim every last: Serial {
    if (old self).mentions_none_after(last) { @mentions_none_after(last) }
  }

  claim identical(result, (old @entries).get(serial)) and not @entries.has(serial)
  claim every other: Serial { other == serial or @agrees_with(old self, other) }
  claim @entries.size == old @entries.size - if result is none { 0 } else { 1 }

  entry = try @entries.swap_remove(serial)
  @serials.swap_remove(entry.tag.label)
  for dependency in entry.tag.depends_on {
    invariant not @entries.has(serial) and @has_only_unlinked(old self, serial)
    invariant every other: Serial { other == serial or @agrees_with(old self, other) }

    if edit @entries.get(dependency) is some(needed) { needed.dependents.swap_remove(serial) }
  }

  entry
}

// The entries are the same, apart from their dependents.
pub spec fn Entry.is_like(self, other: Entry) -> Bool {
  @tag == other.tag
    and @place == other.place
    and @has_spare == other.has_spare
    and @is_held == other.is_held
}

pub spec fn Directory.agrees_with(self, other: Directory, serial: Serial) -> Bool {
  if other.entries.get(serial) is some(theirs) {
    @entries.get(serial) is some(ours) and ours.is_like(theirs)
  } else {
    not @entries.has(serial)
  }
}

// Each block has the dependents that it had, except that it may have lost this one.
pub spec fn Directory.has_only_unlinked(self, before: Directory, removed: Serial) -> Bool {
  every serial, now in @entries {
    before.entries.get(serial) is some(was) and every dependent: Serial {
      if now.dependents.has(dependent) {
        was.dependents.has(dependent)
      } else {
        dependent == removed or not was.dependents.has(dependent)
      }
    }
  }
}

pub spec fn Directory.has_true_labels(self) -> Bool {
  (every label, serial in @serials {
    @entries.get(serial) is some(entry) and entry.tag.label == label
  }) and every serial, entry in @entries { @serials.get(entry.tag.label) == serial }
}

// Between two blocks that are both here, each lists the other or neither does.
pub spec fn Directory.has_true_links(self) -> Bool {
  every serial, entry in @entries {
    every other_serial, other in @entries {
      entry.tag.depends_on.has(other_serial) == other.dependents.has(serial)
    }
  }
}

pub spec fn Directory.can_add(self, entry: Entry) -> Bool {
  not entry.is_held or every dependency in entry.tag.depends_on { @is_held(dependency) }
}

pub spec fn Directory.is_needed(self, serial: Serial) -> Bool {
  any _, entry in @entries { entry.is_held and entry.tag.depends_on.has(serial) }
}

pub spec fn Directory.holds_dependencies(self) -> Bool {
  every _, entry in @entries {
    if entry.is_held {
      every dependency in entry.tag.depends_on { @is_held(dependency) }
    }
  }
}

// Each waiting block has at least this many held dependencies at the start of its list.
pub spec fn Directory.has_got_as_far_as(self, progress: Map<Serial, Size>) -> Bool {
  opaque

  every serial, count in progress {
    if @entries.get(serial) is some(entry) and not entry.is_held {
      count <= entry.tag.depends_on.size
        and every i in 0..count { @is_held(entry.tag.depends_on[i]) }
    }
  }
}

pub spec fn Directory.has_dependencies(self) -> Bool {
  every _, entry in @entries {
    every dependency in entry.tag.depends_on { @entries.has(dependency) }
  }
}

pub spec fn Directory.is_part_of(self, before: Directory) -> Bool {
  every serial, entry in @entries {
    before.entries.get(serial) is some(was) and entry.is_like(was)
  }
}

pub spec fn Directory.has_same_bytes(self, before: [u8], after: [u8]) -> Bool {
  every _, entry in @entries {
    entry.place.extent.of(after) == entry.place.extent.of(before)
  }
}

// The same blocks are here, and some may have gained a spare.
pub spec fn Directory.has_only_gained_spares(self, before: Directory) -> Bool {
  every serial: Serial {
    if before.entries.get(serial) is some(was) {
      @entries.get(serial) is some(entry)
        and entry.is_like(Entry { ..was, has_spare: was.has_spare or entry.has_spare })
    } else {
      not @entries.has(serial)
    }
  }
}

// Each block here was there before, and has the same bytes in each of its copies.
pub spec fn Directory.is_left_of(self, bytes: [u8], was: Directory, before: [u8]) -> Bool {
  opaque

  @is_part_of(was)
    and every _, entry in @entries { entry.room().of(bytes) == entry.room().of(before) }
}

// This block is gone, and any other that's gone was waiting, and depended on one that is.
pub spec fn Directory.has_dropped(self, before: Directory, dropped: Serial) -> Bool {
  @is_part_of(before) and not @entries.has(dropped) and every serial, entry in before.entries {
    serial == dropped
      or @entries.has(serial)
      or (not entry.is_held and @has_orphaned(before, entry))
  }
}

// The pending blocks are just those that have lost a dependency, and some that are gone already.
pub spec fn Directory.is_dropping(
  self,
  before: Directory,
  dropped: Serial,
  pending: [Serial],
) -> Bool {
  opaque

  @has_dropped(before, dropped) and every serial, entry in @entries {
    if pending.has(serial) {
      not entry.is_held and @has_orphaned(before, entry)
    } else {
      every dependency in entry.tag.depends_on { @entries.has(dependency) }
    }
  }
}

// Whether the entry depends on a block that was there before, and is now gone.
pub spec fn Directory.has_orphaned(self, before: Directory, entry: Entry) -> Bool {
  any dependency in entry.tag.depends_on {
    before.entries.has(dependency) and not @entries.has(dependency)
  }
}

// A block is also younger than its dependencies, so there are no cycles.
pub spec fn Directory.mentions_none_after(self, last: Int) -> Bool {
  every serial, entry in @entries {
    serial <= last
      and (every dependency in entry.tag.depends_on { dependency < serial })
      and every dependent in entry.dependents { dependent <= last }
  }
}

// The block isn't in the free space, and it's still sound if it's waiting. It's in the memory as
// it's listed here, unless a reset has stopped the stores.
pub spec fn Entry.is_stored_in(self, arena: Arena, serial: Serial) -> Bool {
  block = @place.extent.of(arena.memory.bytes)
  arena.holds_copies(@place, @spare())
    and @has_spare == (@spare() is not none)
    and (@is_held or format.is_sound(block, @place, @tag))
    and (arena.memory.was_interrupted or format.is_stored(block, serial, @place, @tag))
    and (not @has_spare
      or arena.memory.was_interrupted
      or has_sound_spare(arena.memory.bytes, serial, @place, @tag))
}

// The block's twin is sound, and has the same contents unless the block is being updated.
pub spec fn has_sound_spare(bytes: [u8], serial: Serial, place: Place, tag: Tag) -> Bool {
  opaque

  place.twin() is some(spare)
    and place.extent.end <= bytes.size
    and spare.extent.end <= bytes.size
    and format.is_stored(spare.extent.of(bytes), serial, spare, tag)
    and format.is_intact(spare.extent.of(bytes))
    and if format.is_intact(place.extent.of(bytes)) {
      spare.contents(bytes) == place.contents(bytes)
    }
}

pub spec fn Directory.is_stored_in(self, arena: Arena) -> Bool {
  (every serial, entry in @entries { entry.is_stored_in(arena, serial) })
    and every serial, entry in @entries {
      every other_serial, other in @entries {
        serial == other_serial or entry.room().is_apart_from(other.room())
      }
    }
}

// Each of these is here, and is older than the block with this serial number.
pub spec fn Directory.has_older(self, serial: Serial, dependencies: [Serial]) -> Bool {
  every dependency in dependencies { dependency < serial and @entries.has(dependency) }
}

pub spec fn Entry.can_survive_in(self, bytes: [u8], serial: Serial) -> Bool {
  survival.can_survive(bytes, serial, @place, @tag)
    or (@spare() is some(spare) and survival.can_survive(bytes, serial, spare, @tag))
}

pub spec fn Directory.has_twin(self, serial: Serial) -> Bool {
  @entries.get(serial) is some(entry) and entry.place.role is not :single
}

pub spec fn Directory.can_all_survive(self, bytes: [u8]) -> Bool {
  every serial, entry in @entries { survival.can_survive(bytes, serial, entry.place, entry.tag) }
}

// No block here has a rival outside its own room, so none can lose its place, even after an update.
pub spec fn Directory.has_no_rivals(self, memory: Memory, last_serial: Serial) -> Bool {
  opaque

  memory.was_interrupted or every extent: Extent {
    if scan.is_found(memory.bytes, extent) {
      block = extent.of(memory.bytes)
      format.serial_of(block) <= last_serial and every serial, entry in @entries {
        extent.is_in(entry.room())
          or not survival.is_rival(block, serial, entry.place.edition, entry.tag.label)
      }
    }
  }
}

// A pass finds a block here that's neither a wreck nor in the room of any block that's listed.
pub spec fn Directory.is_stray(self, arena: Arena, extent: Extent) -> Bool {
  arena.is_live(extent) and every _, entry in @entries { not extent.is_in(entry.room()) }
}

pub spec fn Directory.has_no_strays(self, arena: Arena) -> Bool {
  opaque

  every extent: Extent { not @is_stray(arena, extent) }
}

// A copy of the block can survive in these bytes, and so can all that it depends on, however
// indirectly.
pub spec fn Directory.is_safe_in(self, bytes: [u8], serial: Serial) -> Bool {
  decreases serial

  @entries.get(serial) is some(entry)
    and entry.can_survive_in(bytes, serial)
    and every dependency in entry.tag.depends_on {
      dependency < serial and @is_safe_in(bytes, dependency)
    }
}

// Each block up to this serial number is here, if it can survive and its dependencies are here.
pub spec fn Directory.keeps_survivors(self, bytes: [u8], last: Int) -> Bool {
  opaque

  every serial: Serial {
    every entry: Entry {
      if serial <= last
          and survival.can_survive(bytes, serial, entry.place, entry.tag)
          and @has_older(serial, entry.tag.depends_on) {
        @entries.get(serial) is some(ours) and ours.place == entry.place and ours.tag == entry.tag
      }
    }
  }
}

// What holds between any two calls on a heap.
pub spec fn Directory.is_valid(self, arena: Arena, last_serial: Serial) -> Bool {
  arena.is_valid()
    and @has_true_labels()
    and @is_stored_in(arena)
    and @has_true_links()
    and @holds_dependencies()
    and @mentions_none_after(last_serial)
}
