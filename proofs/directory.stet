part of directory

// A change to one block leaves the others stored.
pub proof fn others_stay_stored(
  was: Directory,
  now: Directory,
  before: Arena,
  after: Arena,
  changed: Serial,
) {
  require was.is_stored_in(before)
  require every serial: Serial { serial == changed or now.agrees_with(was, serial) }
  require every serial, entry in was.entries {
    serial == changed or after.still_protects(before, entry.place.extent)
  }

  require if now.entries.get(changed) is some(new) {
    new.is_stored_in(after, changed) and every serial, entry in was.entries {
      serial == changed or entry.place.extent.is_apart_from(new.place.extent)
    }
  }

  claim now.is_stored_in(after)
}

pub proof fn dropping_starts(
  before: Directory,
  now: Directory,
  dropped: Serial,
  pending: [Serial],
) {
  require before.has_true_links() and before.has_dependencies() and not before.is_needed(dropped)
  require not now.entries.has(dropped),
    every other: Serial { other == dropped or now.agrees_with(before, other) }
  require before.entries.get(dropped) is some(entry)
    and every other: Serial { pending.has(other) == entry.dependents.has(other) }
  claim now.is_dropping(before, dropped, pending)
}

pub proof fn dropping_goes_on(
  before: Directory,
  was: Directory,
  now: Directory,
  dropped: Serial,
  rest: [Serial],
  orphan: Serial,
  pending: [Serial],
) {
  require was.is_dropping(before, dropped, rest + [orphan])
    and was.has_true_links()
    and was.holds_dependencies()
  require not now.entries.has(orphan),
    every other: Serial { other == orphan or now.agrees_with(was, other) }
  require every other: Serial {
    pending.has(other)
      == (rest.has(other)
        or (was.entries.get(orphan) is some(entry) and entry.dependents.has(other)))
  }

  claim now.is_dropping(before, dropped, pending)

  prove every other: Serial {
    (rest + [orphan]).has(other) == (rest.has(other) or other == orphan)
  }

  prove now.is_part_of(was)
  prove every _, entry in before.entries {
    if was.has_orphaned(before, entry) { now.has_orphaned(before, entry) }
  }

  prove now.has_dropped(before, dropped)
}

pub proof fn losses_add_up(
  first: Directory,
  first_bytes: [u8],
  second: Directory,
  second_bytes: [u8],
  third: Directory,
  third_bytes: [u8],
) {
  require second.is_left_of(second_bytes, first, first_bytes),
    third.is_left_of(third_bytes, second, second_bytes)
  claim third.is_left_of(third_bytes, first, first_bytes)
}

// A waiting block that's left has all its dependencies, and so those that were held still are.
pub proof fn losses_keep_progress(was: Directory, now: Directory, progress: Map<Serial, Size>) {
  require was.has_got_as_far_as(progress), now.is_part_of(was), now.has_dependencies()
  claim now.has_got_as_far_as(progress)
}

pub proof fn losses_make_no_rivals(
  was: Directory,
  now: Directory,
  before: Arena,
  after: Arena,
  last_serial: Serial,
) {
  require was.has_no_rivals(before.memory, last_serial),
    now.is_part_of(was),
    after.only_loses(before)
  claim now.has_no_rivals(after.memory, last_serial)
}

// A block that's stored or updated has no rival, and is none, if its old copy has gone.
pub proof fn change_makes_no_rivals(
  was: Directory,
  now: Directory,
  before: Arena,
  after: Arena,
  changed: Serial,
  last_was: Serial,
  last_now: Serial,
) {
  require was.has_no_rivals(before.memory, last_was), last_was <= last_now, changed <= last_now
  require now.has_true_labels(), now.entries.has(changed)
  require every serial: Serial { serial == changed or now.agrees_with(was, serial) }

  spec entry = now.entries[changed]
  spec extent = entry.place.extent

  require entry.is_stored_in(after, changed)
  require after.memory.was_interrupted
    or (not before.memory.was_interrupted
      and scan.has_no_new_blocks(before.memory.bytes, after.memory.bytes, extent))
  require if was.entries.get(changed) is some(earlier) {
    earlier.tag == entry.tag
      and (after.memory.was_interrupted
        or earlier.place.extent == extent
        or not scan.is_found(after.memory.bytes, earlier.place.extent))
  } else {
    changed > last_was
  }

  claim now.has_no_rivals(after.memory, last_now)

  if not after.memory.was_interrupted {
    spec block = extent.of(after.memory.bytes)
    prove format.serial_of(block) == changed and format.has_label(block, entry.tag.label)
    prove every serial, other in now.entries {
      serial == changed or not format.has_label(block, other.tag.label)
    }
  }
}

pub proof fn sealed_blocks_can_survive(
  listed: Directory,
  stored: Arena,
  last_serial: Serial,
  serial: Serial,
) {
  require listed.is_stored_in(stored),
    listed.has_no_rivals(stored.memory, last_serial),
    not stored.memory.was_interrupted
  require listed.entries.has(serial)

  spec entry = listed.entries[serial]

  require format.is_intact(entry.place.extent.of(stored.memory.bytes))

  claim survival.can_survive(stored.memory.bytes, serial, entry.place, entry.tag)
}

pub proof fn safe_blocks_are_kept(was: Directory, bytes: [u8], kept: Directory, serial: Serial) {
  require was.is_safe_in(bytes, serial), kept.keeps_survivors(bytes, u64.max_value())
  claim kept.entries.get(serial) is some(entry)
    and entry.place == was.entries[serial].place
    and entry.tag == was.entries[serial].tag
  decreases serial

  prove every dependency in was.entries[serial].tag.depends_on { kept.entries.has(dependency) } by {
    safe_blocks_are_kept(was, bytes, kept, dependency)
  }
}

pub proof fn erasing_spares_entries(
  listed: Directory,
  before: Arena,
  after: Arena,
  last_serial: Serial,
  erased: Extent,
  bytes: [u8],
) {
  require listed.is_valid(before, last_serial),
    after.is_valid(),
    listed.has_same_bytes(bytes, before.memory.bytes)
  require every _, entry in listed.entries { entry.place.extent.is_apart_from(erased) }
  require every other: Extent {
    if other.is_apart_from(erased) { after.still_protects(before, other) }
  }

  claim listed.is_valid(after, last_serial) and listed.has_same_bytes(bytes, after.memory.bytes)
}

pub proof fn all_are_safe(listed: Directory, bytes: [u8], serial: Serial) {
  require listed.can_all_survive(bytes),
    listed.has_dependencies(),
    listed.mentions_none_after(u64.max_value())
  require listed.entries.has(serial)
  claim listed.is_safe_in(bytes, serial)
  decreases serial

  prove every dependency in listed.entries[serial].tag.depends_on {
    dependency < serial and listed.is_safe_in(bytes, dependency)
  } by {
    all_are_safe(listed, bytes, dependency)
  }
}

pub proof fn stays_safe(was: Directory, before: [u8], now: Directory, after: [u8], serial: Serial) {
  require after.size <= memory.max_size, scan.has_no_new_blocks(before, after, none)
  require now.is_left_of(after, was, before), now.has_dependencies()
  require was.is_safe_in(before, serial), now.entries.has(serial)
  claim now.is_safe_in(after, serial)
  decreases serial

  spec entry = now.entries[serial]
  survival.losing_others_does_no_harm(before, after, serial, entry.place, entry.tag)
  prove every dependency in entry.tag.depends_on {
    dependency < serial and now.is_safe_in(after, dependency)
  } by {
    stays_safe(was, before, now, after, dependency)
  }
}
