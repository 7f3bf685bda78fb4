part of recovery

spec fn is_survey_of(seen: Survey, bytes: [u8]) -> Bool {
  seen.fits_before(bytes.size)
    and seen.has_no_overlaps()
    and survey.are_all_the_blocks(seen.blocks, bytes, bytes.size)
    and survey.are_the_bad_headers(seen.bad_headers, bytes, bytes.size)
    and every gap in seen.gaps { gap.is_aligned() }
}

// Since the memory was given, blocks have only been lost, and none has been repaired or claimed.
spec fn Recovered.has_only_lost(self, given: Memory) -> Bool {
  @is_valid()
    and scan.only_loses(given, @arena.memory)
    and @directory.has_same_bytes(given.bytes, @arena.memory.bytes)
    and @period.repairs.is_empty()
    and @period.progress.is_empty()
    and every _, entry in @directory.entries { not entry.is_held }
}

spec fn Recovered.has_left_alone(self, found: Found, given: Memory) -> Bool {
  @can_judge(found)
    and found.place.extent.of(@arena.memory.bytes) == found.place.extent.of(given.bytes)
}

spec fn Recovered.is_ready_to_judge(self, blocks: [Found], given: Memory) -> Bool {
  @has_only_lost(given)
    and @directory.entries.is_empty()
    and every found in blocks { @has_left_alone(found, given) }
}

// So far it has kept just the right blocks, and erased each copy that's left over.
spec fn Recovered.has_judged_first(
  self,
  count: Int,
  blocks: [Found],
  given: Memory,
  newest: Newest,
  twins: [(Serial, Place)],
) -> Bool {
  last = last_judged(blocks, count)
  0 <= count <= blocks.size
    and is_docket(blocks, given.bytes, newest)
    and @has_only_lost(given)
    and (if count == 0 { @directory.entries.is_empty() } else { @last_serial == last })
    and (every j in count..blocks.size { @has_left_alone(blocks[j], given) })
    and has_only_newest(@directory, newest)
    and @directory.can_all_survive(given.bytes)
    and @directory.keeps_survivors(given.bytes, last)
    and has_no_leftovers(@arena.memory, @directory, given.bytes, blocks, count)
    and has_accounted_for(@directory, @arena, given.bytes, blocks, count)
    and are_twins(twins, @directory, last)
}

spec fn Recovered.has_judged_all(self, given: Memory) -> Bool {
  @is_settled()
    and @has_only_lost(given)
    and @directory.can_all_survive(given.bytes)
    and @directory.keeps_survivors(given.bytes, u64.max_value())
}

proof fn judging_goes_on(
  before: Recovered,
  after: Recovered,
  i: Int,
  blocks: [Found],
  given: Memory,
  newest: Newest,
  earlier: [(Serial, Place)],
  twins: [(Serial, Place)],
) {
  require i < blocks.size, before.has_judged_first(i, blocks, given, newest, earlier)

  spec found = blocks[i]
  spec last = last_judged(blocks, i)
  spec was = before.directory
  spec now = after.directory

  require after.is_valid(), after.last_serial == found.serial
  require accounts_for(now, was, after.arena, before.arena, found.place.extent)
  require after.has_only_changed(found.place.extent, before)
  require after.can_still_judge_others(found.place.extent, before)
  require if found.serial > last {
    has_judged(now, was, found, newest)
      and has_only_newest(now, newest)
      and (twins == earlier
        or (found.place.twin() is some(twin) and twins == earlier + [(found.serial, twin)]))
  } else {
    now.has_only_gained_spares(was)
      and (after.arena.has_erased(found.place.extent) or is_allowed(found, now))
      and twins == earlier
  }

  claim after.has_judged_first(i + 1, blocks, given, newest, twins)

  spec bytes = given.bytes
  if found.serial > last {
    bytes_stay_the_same(
      was, now, bytes, before.arena.memory.bytes, after.arena.memory.bytes, found, newest,
    )
    judges_rightly(bytes, blocks, newest, i, was, now)
    judging_keeps_twins(earlier, twins, was, now, bytes, blocks, newest, i)
  } else {
    prove found.serial == last
    directory.spares_change_no_verdict(was, now, bytes, last)
    spares_keep_bytes(was, now, bytes, before.arena.memory.bytes, after.arena.memory.bytes)
    spares_keep_newest(was, now, newest)
  }

  scan.losses_add_up(given, before.arena.memory, after.arena.memory)
  accounting_goes_on(was, now, before.arena, after.arena, bytes, blocks, i)
  leftovers_stay_gone(before.arena, after.arena, was, now, bytes, blocks, i)
}

proof fn judging_ends(
  state: Recovered,
  blocks: [Found],
  given: Memory,
  newest: Newest,
  twins: [(Serial, Place)],
) {
  require state.has_judged_first(blocks.size, blocks, given, newest, twins)
  claim state.has_judged_all(given)
  claim every pair in twins { is_twin_of(pair.0, pair.1, state.directory) }

  spec kept = state.directory
  no_rival_is_left(state.arena.memory, given.bytes, blocks, newest, kept, state.last_serial)
  none_is_left(given.bytes, blocks, newest, kept)
}

proof fn repairs_change_no_verdict(judged: Recovered, repaired: Recovered, bytes: [u8]) {
  spec was = judged.directory
  spec now = repaired.directory

  require repaired.has_only_repaired(judged), was.has_same_bytes(bytes, judged.arena.memory.bytes)
  require was.can_all_survive(bytes), was.keeps_survivors(bytes, u64.max_value())

  claim now.can_all_survive(bytes) and now.keeps_survivors(bytes, u64.max_value())
  claim now.has_same_bytes(bytes, repaired.arena.memory.bytes)

  directory.spares_change_no_verdict(was, now, bytes, u64.max_value())
}

// These are all the blocks in the bytes, in the order in which they're judged.
spec fn is_docket(blocks: [Found], bytes: [u8], newest: Newest) -> Bool {
  opaque

  survey.are_all_the_blocks(blocks, bytes, bytes.size)
    and survey.blocks_are_apart(blocks)
    and is_in_order(blocks)
    and newest.is_of(blocks)
}

spec fn is_in_order(blocks: [Found]) -> Bool {
  every j, later in blocks {
    every i in 0..j {
      blocks[i].serial <= later.serial
        and if blocks[i].serial == later.serial and later.condition is :intact(_) {
          blocks[i].condition is :intact(_)
            and (blocks[i].recency() > later.recency()
              or (blocks[i].recency() == later.recency()
                and blocks[i].place.extent.start <= later.place.extent.start))
        }
    }
  }
}

// What a block's bytes say is what the survey said of it.
proof fn reads_one_way(found: Found, block: [u8]) {
  require format.describes(found, block)
  claim format.is_intact(block) == (found.condition is :intact(_))
  claim every label: Label { format.has_label(block, label) == (found.label() == label) }
  claim every place: Place {
    every tag: Tag {
      if place.extent == found.place.extent {
        format.is_sound(block, place, tag)
          == (place == found.place and found.condition == :intact(tag))
      }
    }
  }
}

// A block can survive just if it's the first with its serial number, intact, and its label's
// newest.
proof fn first_copy_wins(
  bytes: [u8],
  blocks: [Found],
  newest: Newest,
  i: Int,
  place: Place,
  tag: Tag,
) {
  require is_docket(blocks, bytes, newest),
    0 <= i < blocks.size,
    place.extent == blocks[i].place.extent
  claim survival.can_survive(bytes, blocks[i].serial, place, tag)
    == ((i == 0 or blocks[i - 1].serial < blocks[i].serial)
      and place == blocks[i].place
      and blocks[i].condition == :intact(tag)
      and newest.has(tag.label, blocks[i].serial, place.edition))

  spec found = blocks[i]
  reads_one_way(found, found.place.extent.of(bytes))
  prove every other in blocks {
    block = other.place.extent.of(bytes)
    format.serial_of(block) == other.serial
      and format.edition_of(block) == other.place.edition
      and format.recency_of(block) == other.recency()
      and format.is_intact(block) == (other.condition is :intact(_))
      and format.has_label(block, tag.label) == (other.label() == tag.label)
  }

  if i > 0 { prove scan.is_found(bytes, blocks[i - 1].place.extent) }
}

spec fn last_judged(blocks: [Found], count: Int) -> Int {
  if 0 < count <= blocks.size { blocks[count - 1].serial } else { -1 }
}

// The only block that can survive with one of the next serial numbers is the next to be judged.
proof fn is_next(
  bytes: [u8],
  blocks: [Found],
  newest: Newest,
  i: Int,
  serial: Serial,
  entry: Entry,
) {
  require is_docket(blocks, bytes, newest), 0 <= i <= blocks.size
  require survival.can_survive(bytes, serial, entry.place, entry.tag),
    serial > last_judged(blocks, i)
  claim i < blocks.size and serial >= blocks[i].serial
  claim if serial == blocks[i].serial {
    blocks[i].place == entry.place
      and blocks[i].condition == :intact(entry.tag)
      and newest.has(entry.tag.label, serial, entry.place.edition)
  }

  if blocks.find_where(found => found.place.extent == entry.place.extent) is some(j) {
    first_copy_wins(bytes, blocks, newest, j, entry.place, entry.tag)
  }
}

// The directory has gained this block if it should have, and is otherwise as it was.
spec fn has_judged(now: Directory, was: Directory, found: Found, newest: Newest) -> Bool {
  (every other: Serial { other == found.serial or now.agrees_with(was, other) })
    and if found.condition is :intact(tag)
        and was.has_older(found.serial, tag.depends_on)
        and newest.has(tag.label, found.serial, found.place.edition) {
          now.entries.get(found.serial) is some(entry)
            and entry.place == found.place
            and entry.tag == tag
        } else {
          not now.entries.has(found.serial)
        }
}

proof fn judges_rightly(
  bytes: [u8],
  blocks: [Found],
  newest: Newest,
  i: Int,
  was: Directory,
  now: Directory,
) {
  require is_docket(blocks, bytes, newest),
    0 <= i < blocks.size,
    blocks[i].serial > last_judged(blocks, i)
  require has_judged(now, was, blocks[i], newest)
  require was.keeps_survivors(bytes, last_judged(blocks, i)), was.can_all_survive(bytes)
  claim now.keeps_survivors(bytes, blocks[i].serial) and now.can_all_survive(bytes)

  if blocks[i].condition is :intact(tag) {
    first_copy_wins(bytes, blocks, newest, i, blocks[i].place, tag)
  }

  prove every serial: Serial {
    every entry: Entry {
      if serial <= blocks[i].serial
          and survival.can_survive(bytes, serial, entry.place, entry.tag)
          and now.has_older(serial, entry.tag.depends_on) {
        now.entries.get(serial) is some(ours)
          and ours.place == entry.place
          and ours.tag == entry.tag
      }
    }
  } by {
    prove was.has_older(serial, entry.tag.depends_on)
    if serial > last_judged(blocks, i) { is_next(bytes, blocks, newest, i, serial, entry) }
  }
}

proof fn none_is_left(bytes: [u8], blocks: [Found], newest: Newest, kept: Directory) {
  require is_docket(blocks, bytes, newest),
    kept.keeps_survivors(bytes, last_judged(blocks, blocks.size))
  claim kept.keeps_survivors(bytes, u64.max_value())
}

// The copy is its block's spare, or else that block wasn't kept.
spec fn is_allowed(found: Found, kept: Directory) -> Bool {
  kept.entries.get(found.serial) is not some(entry) or entry.spare() == found.place
}

// No block is new. Of those judged so far, each that's left is the first with its serial number, or
// is allowed.
spec fn has_no_leftovers(
  now: Memory,
  kept: Directory,
  bytes: [u8],
  blocks: [Found],
  count: Int,
) -> Bool {
  opaque

  now.was_interrupted
    or (scan.has_no_new_blocks(bytes, now.bytes, none) and every j in 1..min(count, blocks.size) {
      blocks[j - 1].serial < blocks[j].serial
        or not scan.is_found(now.bytes, blocks[j].place.extent)
        or is_allowed(blocks[j], kept)
    })
}

proof fn leftovers_stay_gone(
  before: Arena,
  after: Arena,
  was: Directory,
  now: Directory,
  bytes: [u8],
  blocks: [Found],
  i: Int,
) {
  require 0 <= i < blocks.size, is_in_order(blocks)
  require has_no_leftovers(before.memory, was, bytes, blocks, i), after.only_loses(before)
  require if blocks[i].serial > last_judged(blocks, i) {
    every other: Serial { other == blocks[i].serial or now.agrees_with(was, other) }
  } else {
    now.has_only_gained_spares(was)
      and (after.has_erased(blocks[i].place.extent) or is_allowed(blocks[i], now))
  }

  claim has_no_leftovers(after.memory, now, bytes, blocks, i + 1)

  prove every j in 0..i {
    if is_allowed(blocks[j], was) { is_allowed(blocks[j], now) }
  }
}

proof fn no_rival_is_left(
  now: Memory,
  bytes: [u8],
  blocks: [Found],
  newest: Newest,
  kept: Directory,
  last_serial: Serial,
) {
  require is_docket(blocks, bytes, newest), has_no_leftovers(now, kept, bytes, blocks, blocks.size)
  require kept.can_all_survive(bytes), last_serial >= last_judged(blocks, blocks.size)
  claim kept.has_no_rivals(now, last_serial)

  if not now.was_interrupted {
    prove every j, found in blocks {
      every serial, entry in kept.entries {
        if found.serial == serial and (j == 0 or blocks[j - 1].serial < serial) {
          found.place == entry.place
        }
      }
    } by {
      is_next(bytes, blocks, newest, j, serial, entry)
    }

    prove every _, entry in kept.entries {
      if entry.spare() is some(spare) { spare.extent.is_in(entry.room()) }
    }
  }
}

// The block that was judged is now erased, a wreck or listed, and the others are no worse off.
spec fn accounts_for(
  now: Directory,
  was: Directory,
  after: Arena,
  before: Arena,
  judged: Extent,
) -> Bool {
  after.revives_nothing(before, none)
    and (every serial, earlier in was.entries {
      now.entries.get(serial) is some(entry) and earlier.room().is_in(entry.room())
    })
    and not now.is_stray(after, judged)
}

// The only strays are blocks that haven't been judged yet.
spec fn has_accounted_for(
  kept: Directory,
  stored: Arena,
  bytes: [u8],
  blocks: [Found],
  count: Int,
) -> Bool {
  opaque

  every extent: Extent {
    if kept.is_stray(stored, extent) {
      scan.is_found(bytes, extent)
        and every j in 0..min(count, blocks.size) { blocks[j].place.extent != extent }
    }
  }
}

proof fn accounting_goes_on(
  was: Directory,
  now: Directory,
  before: Arena,
  after: Arena,
  bytes: [u8],
  blocks: [Found],
  i: Int,
) {
  require 0 <= i < blocks.size, has_accounted_for(was, before, bytes, blocks, i)
  require accounts_for(now, was, after, before, blocks[i].place.extent)
  claim has_accounted_for(now, after, bytes, blocks, i + 1)
}

proof fn bytes_stay_the_same(
  was: Directory,
  now: Directory,
  bytes: [u8],
  before: [u8],
  after: [u8],
  found: Found,
  newest: Newest,
) {
  require has_judged(now, was, found, newest),
    found.place.extent.of(before) == found.place.extent.of(bytes)
  require was.has_same_bytes(bytes, before), now.has_same_bytes(before, after)
  claim now.has_same_bytes(bytes, after)
}

proof fn spares_keep_bytes(was: Directory, now: Directory, bytes: [u8], before: [u8], after: [u8]) {
  require now.has_only_gained_spares(was)
  require was.has_same_bytes(bytes, before), now.has_same_bytes(before, after)
  claim now.has_same_bytes(bytes, after)
}

proof fn spares_keep_newest(was: Directory, now: Directory, newest: Newest) {
  require has_only_newest(was, newest), now.has_only_gained_spares(was)
  claim has_only_newest(now, newest)
}

spec fn is_twin_of(serial: Serial, twin: Place, kept: Directory) -> Bool {
  twin.extent.is_aligned()
    and if kept.entries.get(serial) is some(entry) { entry.place.twin() == twin }
}

spec fn are_twins(twins: [(Serial, Place)], kept: Directory, last: Int) -> Bool {
  opaque

  every pair in twins { pair.0 <= last and is_twin_of(pair.0, pair.1, kept) }
}

proof fn judging_keeps_twins(
  earlier: [(Serial, Place)],
  twins: [(Serial, Place)],
  was: Directory,
  now: Directory,
  bytes: [u8],
  blocks: [Found],
  newest: Newest,
  i: Int,
) {
  require is_docket(blocks, bytes, newest), 0 <= i < blocks.size

  spec found = blocks[i]

  require found.serial > last_judged(blocks, i), has_judged(now, was, found, newest)
  require are_twins(earlier, was, last_judged(blocks, i))
  require twins == earlier
    or (found.place.twin() is some(twin) and twins == earlier + [(found.serial, twin)])

  claim are_twins(twins, now, found.serial)
}

// A sound twin with the same contents is all that a spare has to be.
proof fn spare_is_stored(
  was: Directory,
  now: Directory,
  stored: Arena,
  serial: Serial,
  spare: Place,
) {
  require stored.is_valid(), was.is_stored_in(stored), was.entries.has(serial)

  spec entry = was.entries[serial]

  require now.entries.get(serial) is some(new) and new.is_like(Entry { ..entry, has_spare: true })
  require every other: Serial { other == serial or now.agrees_with(was, other) }
  require entry.place.twin() == spare, stored.protects(spare.extent)
  require stored.has_sealed(spare, serial, entry.tag, entry.place.contents(stored.memory.bytes))
  require every _, other in was.entries { other.room().is_apart_from(spare.extent) }

  claim now.is_stored_in(stored)
  claim every other: Extent {
    if other.is_apart_from(entry.room()) and other.is_apart_from(spare.extent) {
      other.is_apart_from(now.entries[serial].room())
    }
  }

  directory.others_stay_stored(was, now, stored, stored, serial)
}

proof fn matching_twin_is_a_spare(before: Recovered, now: Directory, found: Found) {
  spec was = before.directory
  spec bytes = before.arena.memory.bytes

  require before.is_valid(), before.can_judge(found), was.entries.has(found.serial)

  spec entry = was.entries[found.serial]

  require now.entries.get(found.serial) is some(new)
    and new.is_like(Entry { ..entry, has_spare: true })
  require every other: Serial { other == found.serial or now.agrees_with(was, other) }
  require found.condition == :intact(entry.tag), entry.place.twin() == found.place
  require entry.place.contents(bytes) == found.place.contents(bytes)

  claim now.is_stored_in(before.arena)
  claim every other: Extent {
    if other.is_apart_from(entry.room()) and other.is_apart_from(found.place.extent) {
      other.is_apart_from(now.entries[found.serial].room())
    }
  }

  spare_is_stored(was, now, before.arena, found.serial, found.place)
}

proof fn repair_is_safe(
  before: Recovered,
  now: Directory,
  after: Arena,
  serial: Serial,
  twin: Place,
) {
  spec was = before.directory
  spec bytes = before.arena.memory.bytes

  require before.is_settled(), was.entries.has(serial), now.has_true_labels()

  spec entry = was.entries[serial]

  require now.entries.get(serial) is some(new) and new.is_like(Entry { ..entry, has_spare: true })
  require every other: Serial { other == serial or now.agrees_with(was, other) }
  require entry.place.twin() == twin, after.is_valid(), after.protects(twin.extent)
  require every _, other in was.entries { other.room().is_apart_from(twin.extent) }
  require after.has_sealed(twin, serial, entry.tag, entry.place.contents(bytes))
  require every other: Extent {
    if other.is_apart_from(twin.extent) { after.still_protects(before.arena, other) }
  }

  require after.memory.was_interrupted
    or (not before.arena.memory.was_interrupted
      and scan.has_no_new_blocks(bytes, after.memory.bytes, twin.extent))

  require after.revives_nothing(before.arena, twin.extent)

  claim now.is_stored_in(after) and now.has_no_rivals(after.memory, before.last_serial)
  claim now.has_no_strays(after)
  claim now.has_same_bytes(bytes, after.memory.bytes)

  directory.change_misses_entries(was, before.arena, after, before.last_serial, twin.extent)
  layout.same_contents(entry.place, bytes, after.memory.bytes)
  spare_is_stored(was, now, after, serial, twin)
  if not after.memory.was_interrupted {
    scan.new_blocks_are_in(bytes, after.memory.bytes, twin.extent, now.entries[serial].room())
  }

  prove entry.room().is_in(now.entries[serial].room())
  directory.change_makes_no_strays(was, now, before.arena, after, serial)
  directory.change_makes_no_rivals(
    was, now, before.arena, after, serial, before.last_serial, before.last_serial,
  )
}

proof fn repairs_add_up(first: Recovered, second: Recovered, third: Recovered) {
  require second.has_only_repaired(first), third.has_only_repaired(second)
  claim third.has_only_repaired(first)

  spares_keep_bytes(
    second.directory, third.directory, first.arena.memory.bytes, second.arena.memory.bytes,
    third.arena.memory.bytes,
  )
}
