part of directory

// A change to one block leaves the others stored.
pub proof fn others_stay_stored(
  was: Directory,
  now: Directory,
  before: Arena,
  after: Arena,
  changed: Serial,
) {
  require was.is_stored_in(before)
  require every serial: Serial { serial == changed or now.agrees_with(was, serial) }
  require every serial, entry in was.entries {
    serial == changed or after.still_protects_all_of(before, entry.room())
  }

  require if now.entries.get(changed) is some(new) {
    new.is_stored_in(after, changed) and every serial, entry in was.entries {
      serial == changed or entry.room().is_apart_from(new.room())
    }
  }

  claim now.is_stored_in(after)

  prove every serial, entry in was.entries {
    if serial != changed { entry.is_stored_in(after, serial) }
  } by {
    stays_stored(entry, serial, before, after)
  }
}

pub proof fn stays_stored(entry: Entry, serial: Serial, before: Arena, after: Arena) {
  require entry.is_stored_in(before, serial), after.still_protects_all_of(before, entry.room())
  claim entry.is_stored_in(after, serial)

  if entry.spare() is some(spare) {
    layout.same_contents(entry.place, before.memory.bytes, after.memory.bytes)
    layout.same_contents(spare, before.memory.bytes, after.memory.bytes)
  }
}

pub proof fn all_stay_stored(listed: Directory, before: Arena, after: Arena) {
  require listed.is_stored_in(before), every extent: Extent { after.still_protects(before, extent) }
  claim listed.is_stored_in(after)
  claim listed.is_left_of(after.memory.bytes, listed, before.memory.bytes)

  prove every serial, entry in listed.entries {
    entry.is_stored_in(after, serial) and after.still_protects(before, entry.room())
  } by {
    stays_stored(entry, serial, before, after)
  }
}

// The only blocks that a pass finds in a block's room are its copies.
pub proof fn room_has_only_copies(entry: Entry, serial: Serial, stored: Arena, extent: Extent) {
  spec bytes = stored.memory.bytes

  require entry.is_stored_in(stored, serial), not stored.memory.was_interrupted
  require scan.is_found(bytes, extent), extent.is_in(entry.room())

  claim extent == entry.place.extent or entry.spare()?.extent == extent
  claim format.serial_of(extent.of(bytes)) == serial
  claim every label: Label {
    format.has_label(extent.of(bytes), label) == (label == entry.tag.label)
  }

  scan.steps_are_apart(bytes, entry.place.extent)
  if entry.spare() is some(spare) { scan.steps_are_apart(bytes, spare.extent) }
  prove format.has_label(extent.of(bytes), entry.tag.label)
}

pub proof fn dropping_starts(
  before: Directory,
  now: Directory,
  dropped: Serial,
  pending: [Serial],
) {
  require before.has_true_links() and before.has_dependencies() and not before.is_needed(dropped)
  require not now.entries.has(dropped),
    every other: Serial { other == dropped or now.agrees_with(before, other) }
  require before.entries.get(dropped) is some(entry)
    and every other: Serial { pending.has(other) == entry.dependents.has(other) }
  claim now.is_dropping(before, dropped, pending)
}

pub proof fn dropping_goes_on(
  before: Directory,
  was: Directory,
  now: Directory,
  dropped: Serial,
  rest: [Serial],
  orphan: Serial,
  pending: [Serial],
) {
  require was.is_dropping(before, dropped, rest + [orphan])
    and was.has_true_links()
    and was.holds_dependencies()
  require not now.entries.has(orphan),
    every other: Serial { other == orphan or now.agrees_with(was, other) }
  require every other: Serial {
    pending.has(other)
      == (rest.has(other)
        or (was.entries.get(orphan) is some(entry) and entry.dependents.has(other)))
  }

  claim now.is_dropping(before, dropped, pending)

  prove every other: Serial {
    (rest + [orphan]).has(other) == (rest.has(other) or other == orphan)
  }

  prove now.is_part_of(was)
  prove every _, entry in before.entries {
    if was.has_orphaned(before, entry) { now.has_orphaned(before, entry) }
  }

  prove now.has_dropped(before, dropped)
}

pub proof fn losses_add_up(
  first: Directory,
  first_bytes: [u8],
  second: Directory,
  second_bytes: [u8],
  third: Directory,
  third_bytes: [u8],
) {
  require second.is_left_of(second_bytes, first, first_bytes),
    third.is_left_of(third_bytes, second, second_bytes)
  claim third.is_left_of(third_bytes, first, first_bytes)
}

// A waiting block that's left has all its dependencies, and so those that were held still are.
pub proof fn losses_keep_progress(was: Directory, now: Directory, progress: Map<Serial, Size>) {
  require was.has_got_as_far_as(progress), now.is_part_of(was), now.has_dependencies()
  claim now.has_got_as_far_as(progress)
}

pub proof fn losses_make_no_rivals(
  was: Directory,
  now: Directory,
  before: Arena,
  after: Arena,
  last_serial: Serial,
) {
  require was.has_no_rivals(before.memory, last_serial),
    now.is_part_of(was),
    after.only_loses(before)
  claim now.has_no_rivals(after.memory, last_serial)
}

// A block that's stored or updated has no rival, and is none, if its old copy has gone.
pub proof fn change_makes_no_rivals(
  was: Directory,
  now: Directory,
  before: Arena,
  after: Arena,
  changed: Serial,
  last_was: Serial,
  last_now: Serial,
) {
  require was.has_no_rivals(before.memory, last_was), last_was <= last_now, changed <= last_now
  require now.has_true_labels(), now.entries.has(changed)
  require every serial: Serial { serial == changed or now.agrees_with(was, serial) }

  spec entry = now.entries[changed]
  spec room = entry.room()

  require entry.is_stored_in(after, changed)
  require after.memory.was_interrupted
    or (not before.memory.was_interrupted
      and scan.has_no_new_blocks(before.memory.bytes, after.memory.bytes, room))
  require if was.entries.get(changed) is some(earlier) {
    (earlier.room().is_in(room) or after.is_vacant(earlier.room()))
      and (entry.place.edition is :current
        or (earlier.place.edition is :legacy and earlier.tag.label == entry.tag.label))
      and (earlier.tag.label == entry.tag.label
        or every extent: Extent { not before.finds_ousting(extent, changed, entry.tag.label) })
  } else {
    changed > last_was and entry.place.edition is :current
  }

  claim now.has_no_rivals(after.memory, last_now)

  if not after.memory.was_interrupted {
    prove every extent: Extent {
      if scan.is_found(after.memory.bytes, extent) and extent.is_in(room) {
        block = extent.of(after.memory.bytes)
        format.serial_of(block) == changed and every serial, other in now.entries {
          serial == changed or not format.has_label(block, other.tag.label)
        }
      }
    } by {
      room_has_only_copies(entry, changed, after, extent)
    }

    prove every serial, other in now.entries {
      if was.entries.get(serial) is some(earlier) {
        serial == changed
          or (earlier.tag == other.tag
            and earlier.place == other.place
            and earlier.room() == other.room())
      } else {
        serial > last_was
      }
    }
  }
}

// One held block has a new place, and perhaps a new label. Each still depends on what it did.
pub proof fn moving_keeps_links(was: Directory, now: Directory, moved: Serial) {
  require was.is_held(moved), now.is_held(moved)
  require now.entries[moved].tag.depends_on == was.entries[moved].tag.depends_on
  require identical(now.entries[moved].dependents, was.entries[moved].dependents)
  require every other: Serial {
    other == moved or identical(now.entries.get(other), was.entries.get(other))
  }

  require was.has_true_links(), was.holds_dependencies(), was.has_dependencies()

  claim now.has_true_links() and now.holds_dependencies() and now.has_dependencies()
  claim every other: Serial { other == moved or now.agrees_with(was, other) }
  claim every last: Serial {
    if was.mentions_none_after(last) { now.mentions_none_after(last) }
  }

  claim every progress: Map<Serial, Size> {
    if was.has_got_as_far_as(progress) { now.has_got_as_far_as(progress) }
  }

  prove every serial: Serial { now.is_held(serial) == was.is_held(serial) }
}

// A label that no listed block has is on no live block.
pub proof fn free_label_is_unused(listed: Directory, stored: Arena, label: Label) {
  require listed.is_stored_in(stored), listed.has_true_labels(), listed.has_no_strays(stored)
  require listed.find(label) is none
  claim every extent: Extent {
    if stored.is_live(extent) { not format.has_label(extent.of(stored.memory.bytes), label) }
  }

  prove every serial, entry in listed.entries {
    every extent: Extent {
      if stored.is_live(extent) and extent.is_in(entry.room()) {
        not format.has_label(extent.of(stored.memory.bytes), label)
      }
    }
  } by {
    room_has_only_copies(entry, serial, stored, extent)
  }
}

// One block may have been added, moved or dropped, if nothing live is left where it was.
pub proof fn change_makes_no_strays(
  was: Directory,
  now: Directory,
  before: Arena,
  after: Arena,
  changed: Serial,
) {
  require was.has_no_strays(before)
  require every serial: Serial { serial == changed or now.agrees_with(was, serial) }
  require after.revives_nothing(before, now.entries.get(changed)?.room())
  require if was.entries.get(changed) is some(earlier) {
    (now.entries.get(changed) is some(entry) and earlier.room().is_in(entry.room()))
      or every extent: Extent { not (after.is_live(extent) and extent.is_in(earlier.room())) }
  }

  claim now.has_no_strays(after)

  prove every extent: Extent { not now.is_stray(after, extent) } by {
    prove not was.is_stray(before, extent)
  }
}

pub proof fn losses_make_no_strays(listed: Directory, before: Arena, after: Arena) {
  require listed.has_no_strays(before), after.revives_nothing(before, none)
  claim listed.has_no_strays(after)
}

pub proof fn sealed_blocks_can_survive(
  listed: Directory,
  stored: Arena,
  last_serial: Serial,
  serial: Serial,
) {
  require listed.is_stored_in(stored),
    listed.has_no_rivals(stored.memory, last_serial),
    not stored.memory.was_interrupted
  require listed.entries.has(serial)

  spec entry = listed.entries[serial]

  spec bytes = stored.memory.bytes

  require entry.has_spare or format.is_intact(entry.place.extent.of(bytes))

  claim entry.can_survive_in(bytes, serial)

  prove every extent: Extent {
    if scan.is_found(bytes, extent) and extent.is_in(entry.room()) {
      format.serial_of(extent.of(bytes)) == serial
        and (extent == entry.place.extent or entry.spare()?.extent == extent)
    }
  } by {
    room_has_only_copies(entry, serial, stored, extent)
  }

  if entry.spare() is some(spare)
      and (not format.is_intact(entry.place.extent.of(bytes))
        or survival.is_better_copy(bytes, spare.extent, entry.place.extent)) {
    prove survival.can_survive(bytes, serial, spare, entry.tag)
  }
}

pub proof fn safe_blocks_are_kept(was: Directory, bytes: [u8], kept: Directory, serial: Serial) {
  require was.is_safe_in(bytes, serial), kept.keeps_survivors(bytes, u64.max_value())
  claim kept.entries.get(serial) is some(entry)
    and entry.tag == was.entries[serial].tag
    and survival.can_survive(bytes, serial, entry.place, entry.tag)
    and (entry.place == was.entries[serial].place
      or (was.entries[serial].spare() == entry.place
        and not survival.can_survive(bytes, serial, was.entries[serial].place, entry.tag)))
  decreases serial

  prove every dependency in was.entries[serial].tag.depends_on { kept.entries.has(dependency) } by {
    safe_blocks_are_kept(was, bytes, kept, dependency)
  }

  spec listed = was.entries[serial]
  if survival.can_survive(bytes, serial, listed.place, listed.tag) {
    keeps_survivor(kept, bytes, serial, listed)
  } else if listed.spare() is some(spare) {
    keeps_survivor(kept, bytes, serial, Entry { ..listed, place: spare })
  }
}

proof fn keeps_survivor(kept: Directory, bytes: [u8], serial: Serial, entry: Entry) {
  require kept.keeps_survivors(bytes, u64.max_value()), kept.has_older(serial, entry.tag.depends_on)
  require survival.can_survive(bytes, serial, entry.place, entry.tag)
  claim kept.entries.get(serial) is some(ours)
    and ours.place == entry.place
    and ours.tag == entry.tag
}

// A change outside every block's room leaves them all stored.
pub proof fn change_misses_entries(
  listed: Directory,
  before: Arena,
  after: Arena,
  last_serial: Serial,
  changed: Extent,
) {
  require listed.is_valid(before, last_serial), after.is_valid()
  require every _, entry in listed.entries { entry.room().is_apart_from(changed) }
  require every other: Extent {
    if other.is_apart_from(changed) { after.still_protects(before, other) }
  }

  claim listed.is_valid(after, last_serial)
  claim listed.has_same_bytes(before.memory.bytes, after.memory.bytes)

  prove every serial, entry in listed.entries {
    entry.is_stored_in(after, serial) and after.still_protects(before, entry.place.extent)
  } by {
    stays_stored(entry, serial, before, after)
  }
}

// What a recovery keeps doesn't depend on which blocks have spares.
pub proof fn spares_change_no_verdict(was: Directory, now: Directory, bytes: [u8], last: Int) {
  require now.has_only_gained_spares(was)
  require was.can_all_survive(bytes), was.keeps_survivors(bytes, last)
  claim now.can_all_survive(bytes) and now.keeps_survivors(bytes, last)
}

pub proof fn all_still_survive(listed: Directory, before: [u8], after: [u8]) {
  require after.size <= memory.max_size, scan.has_no_new_blocks(before, after, none)
  require listed.can_all_survive(before), listed.has_same_bytes(before, after)
  claim listed.can_all_survive(after)

  prove every serial, entry in listed.entries {
    survival.can_survive(after, serial, entry.place, entry.tag)
  } by {
    survival.losing_others_does_no_harm(before, after, serial, entry.place, entry.tag)
  }
}

pub proof fn all_are_safe(listed: Directory, bytes: [u8], serial: Serial) {
  require listed.can_all_survive(bytes),
    listed.has_dependencies(),
    listed.mentions_none_after(u64.max_value())
  require listed.entries.has(serial)
  claim listed.is_safe_in(bytes, serial)
  decreases serial

  prove every dependency in listed.entries[serial].tag.depends_on {
    dependency < serial and listed.is_safe_in(bytes, dependency)
  } by {
    all_are_safe(listed, bytes, dependency)
  }
}

pub proof fn stays_safe(was: Directory, before: [u8], now: Directory, after: [u8], serial: Serial) {
  require after.size <= memory.max_size, scan.has_no_new_blocks(before, after, none)
  require now.is_left_of(after, was, before), now.has_dependencies()
  require was.is_safe_in(before, serial), now.entries.has(serial)
  require every _, entry in was.entries { entry.room().end <= before.size }
  claim now.is_safe_in(after, serial)
  decreases serial

  spec entry = now.entries[serial]
  if survival.can_survive(before, serial, entry.place, entry.tag) {
    // The copy has the same bytes, so losing other blocks can't have hurt it.
    memory.same_part(before, after, entry.room(), entry.place.extent)
    survival.losing_others_does_no_harm(before, after, serial, entry.place, entry.tag)
  } else if entry.spare() is some(spare) {
    // If it was the spare that could survive, the same reasoning goes for that.
    memory.same_part(before, after, entry.room(), spare.extent)

    // It has the same bytes too, so it isn't hurt either.
    survival.losing_others_does_no_harm(before, after, serial, spare, entry.tag)
  }

  prove every dependency in entry.tag.depends_on {
    dependency < serial and now.is_safe_in(after, dependency)
  } by {
    stays_safe(was, before, now, after, dependency)
  }
}
