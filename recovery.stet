// Decides which of the blocks that a survey found can be claimed.

part proofs/recovery

import ./arena { Arena }
import ./directory { Directory, Entry }
import ./format
import ./blocks/layout { Found, Label, Place, Serial, Tag }
import ./blocks/scarring
import ./memory { Extent, Memory }
import ./newest { Newest }
import ./period { DamagedBlock, Period }
import ./scan
import ./standing { sort_for_judging, standing_of }
import ./survey
import ./survival
import ./blocks/reading

pub data Recovered { arena: Arena, directory: Directory, period: Period, last_serial: Serial }

pub fn recover(take memory: Memory) -> Recovered {
  claim survey.survey.calls.size == 1
  claim never uses reading.read_slot except [survey.survey]
  claim result.is_valid()
    and result.directory.has_no_rivals(result.arena.memory, result.last_serial)
    and result.directory.has_no_strays(result.arena)
  claim if result.period.repairs.is_empty() { scan.only_loses(old memory, result.arena.memory) }
  claim every serial in result.period.repairs { result.directory.has_twin(serial) }
  claim result.directory.has_same_bytes(old memory.bytes, result.arena.memory.bytes)
  claim every _, entry in result.directory.entries { not entry.is_held }
  claim result.period.progress.is_empty()

  // It keeps just the blocks that can survive, and whose dependencies it keeps.
  claim result.directory.can_all_survive(old memory.bytes)
  claim result.directory.keeps_survivors(old memory.bytes, u64.max_value())

  spec (given, bytes) = (memory, memory.bytes)
  var seen = survey.survey(memory.bytes)
  scar_headers(edit memory, seen.bad_headers)
  var state = Recovered {
    arena: Arena.with_gaps(memory, seen.gaps),
    directory: Directory.new(),
    period: Period.new(),
    last_serial: 0,
  }

  spec scarred = state.arena
  prove scan.only_loses(given, scarred.memory)
    and every found in seen.blocks { state.can_judge(found) }
  prove every found in seen.blocks { found.place.extent.is_aligned() } by {
    scan.steps_are_apart(bytes, found.place.extent)
  }

  note_bad_headers(edit state.arena, edit state.period, seen.bad_headers, seen.blocks)
  proof scan.losses_add_up(given, scarred.memory, state.arena.memory)
  spec noted = state.arena
  scar_missing_twins(edit state.arena, seen.blocks)
  proof scan.losses_add_up(given, noted.memory, state.arena.memory)
  prove every found in seen.blocks {
    state.can_judge(found)
      and found.place.extent.of(state.arena.memory.bytes) == found.place.extent.of(bytes)
  }

  sort_for_judging(edit seen.blocks, state.arena.memory.bytes)
  newest = Newest.among(seen.blocks)
  spec blocks = seen.blocks
  prove survey.blocks_are_apart(blocks)
  prove survey.are_all_the_blocks(blocks, bytes, bytes.size)
  proof accounting_starts(state.directory, state.arena, given, blocks)
  var twins = List<(Serial, Place)>()  // Where each block's best copy says that its other one is.
  for i, found in take seen.blocks {
    invariant state.is_valid() and (i > 0 or state.directory.entries.is_empty())
    invariant has_only_newest(state.directory, newest)
    invariant every j in i..blocks.size { state.can_judge(blocks[j]) }
    invariant i == 0 or state.last_serial == blocks[i - 1].serial
    invariant every j in i..blocks.size {
      blocks[j].place.extent.of(state.arena.memory.bytes) == blocks[j].place.extent.of(bytes)
    }

    // So far it has kept just the right blocks, and erased each copy that's left over.
    invariant state.directory.can_all_survive(bytes)
      and state.directory.keeps_survivors(bytes, last_judged(blocks, i))
      and has_no_leftovers(state.arena.memory, state.directory, bytes, blocks, i)

    invariant state.directory.has_same_bytes(bytes, state.arena.memory.bytes)
    invariant scan.only_loses(given, state.arena.memory) and state.period.repairs.is_empty()
    invariant every _, entry in state.directory.entries { not entry.is_held }
    invariant state.period.progress.is_empty()
    invariant has_accounted_for(state.directory, state.arena, bytes, blocks, i)
    invariant are_twins(twins, state.directory, last_judged(blocks, i))

    spec (before, was, earlier) = (state.arena, state.directory, twins)

    is_first = i == 0 or found.serial > state.last_serial
    state.last_serial = found.serial
    if not is_first or not standing_of(found, state.arena.memory.bytes).counts {
      state.judge_other_copy(found, is_twin: twins.last() == (found.serial, found.place))
      proof if is_first {
        judges_rightly(bytes, blocks, newest, i, was, state.directory)
      }

      proof if is_first {
        judging_keeps_twins(earlier, twins, was, state.directory, bytes, blocks, newest, i)
      }

      proof directory.spares_change_no_verdict(was, state.directory, bytes, last_judged(blocks, i))
      proof spares_keep_bytes(
        was, state.directory, bytes, before.memory.bytes, state.arena.memory.bytes,
      )
      proof spares_keep_newest(was, state.directory, newest)
      proof spares_keep_twins(twins, was, state.directory, last_judged(blocks, i))
    } else {
      (serial, place) = (found.serial, found.place)
      remains = state.judge(found, newest)
      if remains and place.twin() is some(twin) { twins.push((serial, twin)) }
      proof bytes_stay_the_same(
        was,
        state.directory,
        bytes,
        before.memory.bytes,
        state.arena.memory.bytes,
        blocks[i],
        newest,
      )
      proof judges_rightly(bytes, blocks, newest, i, was, state.directory)
      proof judging_keeps_twins(earlier, twins, was, state.directory, bytes, blocks, newest, i)
    }

    proof scan.losses_add_up(given, before.memory, state.arena.memory)
    proof accounting_goes_on(was, state.directory, before, state.arena, bytes, blocks, i)
    proof leftovers_stay_gone(before, state.arena, was, state.directory, bytes, blocks, i)
  }

  proof no_rival_is_left(
    state.arena.memory, bytes, blocks, newest, state.directory, state.last_serial,
  )
  proof no_stray_is_left(state.directory, state.arena, bytes, blocks)
  proof none_is_left(bytes, blocks, newest, state.directory)
  spec judged = state
  prove every pair in twins { is_twin_of(pair.0, pair.1, state.directory) }
  state.settle_twins(twins)
  proof directory.spares_change_no_verdict(
    judged.directory,
    state.directory,
    bytes,
    u64.max_value(),
  )
  proof spares_keep_bytes(
    judged.directory, state.directory, bytes, judged.arena.memory.bytes, state.arena.memory.bytes,
  )
  state
}

fn note_bad_headers(edit stored: Arena, edit opened: Period, slots: [Extent], blocks: [Found]) {
  proved require stored.is_valid() and memory.are_apart(slots)
  proved require every slot in slots { stored.protects(slot) and stored.is_step(slot) }
  claim stored.is_valid() and stored.only_loses(old stored)
  claim every other: Extent {
    if other.is_apart_from_all(slots) { stored.still_protects(old stored, other) }
  }

  for i, slot in slots {
    invariant stored.is_valid() and stored.only_loses(old stored)
    invariant every other: Extent {
      if other.is_apart_from_all(slots[..i]) { stored.still_protects(old stored, other) }
    }

    prove slot.is_apart_from_all(slots[..i])
    spec before = stored.memory
    if is_in_a_twin(slot, blocks) {
      stored.erase(slot)
      proof scan.losses_add_up(old stored.memory, before, stored.memory)
    } else {
      opened.note_damage(DamagedBlock { address: slot.start, label: none, damage: :bad_header })
      stored.add_wreck(slot)
    }
  }
}

// A copy that wasn't found mustn't heal later, whatever becomes of its twin.
fn scar_missing_twins(edit stored: Arena, blocks: [Found]) {
  proved require stored.is_valid() and every found in blocks { found.place.extent.is_aligned() }
  claim stored.is_valid() and stored.only_loses(old stored)
  claim every other: Extent { stored.still_protects(old stored, other) }

  for found in blocks {
    twin = found.place.twin() else continue
    if not standing_of(found, stored.memory.bytes).counts { continue }
    spec before = stored.memory
    stored.scar_missing_copy(twin.extent)
    proof scan.losses_add_up(old stored.memory, before, stored.memory)
  }
}

// A bad header there is what's left of a copy, or of its contents, and the other copy speaks for
// the block. The blocks have to be in order of address.
fn is_in_a_twin(slot: Extent, blocks: [Found]) -> Bool {
  next = blocks.partition_point(found => found.place.extent.start < slot.start)
  neighbors = blocks[max(next - 1, 0)..min(next + 1, blocks.size)]
  neighbors.any(found => {
    found.place.twin() is some(twin) and twin.extent.start <= slot.start < twin.extent.end
  })
}

// This comes before any other store, and in order of address, as a header spans three slots.
fn scar_headers(edit memory: Memory, slots: [Extent]) {
  spec bytes = old memory.bytes
  proved require survey.are_the_bad_headers(slots, memory.bytes, memory.bytes.size)
  claim has_same_steps(bytes, memory.bytes)
  claim memory.was_interrupted
    or (scan.is_tidy(memory.bytes, bytes.size) and not old memory.was_interrupted)

  prove every at: Int {
    if scan.is_loose(bytes, at) {
      any slot in slots { slot.start == at }
    }
  } by {
    prove format.resembles_mark(bytes, at)
    prove slots.has(Extent { start: at, end: at + 16 })
  }

  for i, slot in slots {
    invariant has_same_steps(bytes, memory.bytes)
    invariant memory.was_interrupted or every at: Int {
      if scan.is_loose(memory.bytes, at) {
        any j in i..slots.size { slots[j].start == at }
      }
    }

    spec (before, had_halted) = (memory.bytes, memory.was_interrupted)
    scarring.scar_header(edit memory, slot.start)
    proof if not had_halted and not format.has_mark(memory.bytes, slot.start) {
      scan.steps_are_apart(before, slot)
      scan.rewriting_is_local(before, memory.bytes, slot)
    }
  }
}

// Judges a block by its best copy. Returns whether that's still in the memory, either to be claimed
// or as a wreck.
fn Recovered.judge(edit self, take found: Found, newest: Newest) -> Bool {
  proved require @is_valid() and @can_judge(found) and has_only_newest(@directory, newest)
  proved require found.serial == @last_serial and @directory.mentions_none_after(found.serial - 1)
  claim @is_valid() and @last_serial == old @last_serial and has_only_newest(@directory, newest)
  claim has_judged(@directory, old @directory, old found, newest)
  claim accounts_for(@directory, old @directory, @arena, old @arena, (old found).place.extent)
  claim identical(@period.repairs, old @period.repairs)
  claim identical(@period.progress, old @period.progress)

  // A block that only a newer one kept out is gone from the memory.
  claim if (old found).condition is :intact(tag)
      and (old @directory).has_older((old found).serial, tag.depends_on)
      and not @directory.entries.has((old found).serial) {
    @arena.has_erased((old found).place.extent)
  }

  claim @arena.only_loses(old @arena)
  claim @directory.has_same_bytes(old @arena.memory.bytes, @arena.memory.bytes)
  claim every other: Extent {
    if other.is_apart_from((old found).place.extent) { @arena.still_protects(old @arena, other) }
  }

  claim every serial, entry in @directory.entries {
    if entry.is_held { (old @directory).is_held(serial) }
  }

  claim every other: Found {
    if (old self).can_judge(other) and other.place.extent.is_apart_from((old found).place.extent) {
      @can_judge(other)
    }
  }

  Found { serial, place, condition, .. } = take found
  match take condition {
    :damaged(tag, damage) => {
      @arena.scar_copy(place.extent, damage)
      @period.note_damage(DamagedBlock { address: place.extent.start, label: tag?.label, damage })
    }
    :intact(tag) => if not tag.depends_on.all(dependency => @directory.entries.has(dependency)) {
      @period.note_dropped(tag.label, is_orphan: true)
    } else if not newest.has(tag.label, serial, place.edition) {
      // This can't wait, or freeing the newer block would bring this one back.
      @arena.erase(place.extent)
      proof directory.change_misses_entries(
        @directory,
        old @arena,
        @arena,
        @last_serial,
        place.extent,
      )
      @period.note_ousted(tag.label)
      return false
    } else {
      @period.note_survivor(tag.label)
      @directory.add(serial, Entry { tag, place, is_held: false })
      proof directory.others_stay_stored(old @directory, @directory, @arena, @arena, serial)
      prove every _, entry in @directory.entries { @period.knows(entry.tag.label) }
      return true
    }
  }

  @arena.add_wreck(place.extent)
  proof directory.change_misses_entries(@directory, old @arena, @arena, @last_serial, place.extent)
  true
}

// A sound twin shares the best copy's fate. Any other copy is erased now, so that it can't come
// back once the best one is changed or freed.
fn Recovered.judge_other_copy(edit self, found: Found, is_twin: Bool) {
  proved require @is_valid() and @can_judge(found)
  claim @is_valid() and @last_serial == old @last_serial and identical(@period, old @period)
  claim @directory.has_only_gained_spares(old @directory)
  claim found.condition is :intact(_) or identical(@directory, old @directory)
  claim accounts_for(@directory, old @directory, @arena, old @arena, found.place.extent)
  claim @arena.only_loses(old @arena)
  claim @arena.has_erased(found.place.extent) or is_allowed(found, @directory)
  claim @directory.has_same_bytes(old @arena.memory.bytes, @arena.memory.bytes)
  claim every other: Extent {
    if other.is_apart_from(found.place.extent) { @arena.still_protects(old @arena, other) }
  }

  claim every other: Found {
    if (old self).can_judge(other) and other.place.extent.is_apart_from(found.place.extent) {
      @can_judge(other)
    }
  }

  if is_twin and found.condition is :intact(tag) {
    if @directory.entries.get(found.serial) is some(entry) {
      if entry.tag == tag and found.place.can_be_spare_of(entry.place, @arena.memory.bytes) {
        @directory.add_spare(found.serial)
        proof matching_twin_is_a_spare(old self, @directory, found)
        return
      }
    } else {
      @arena.add_wreck(found.place.extent)
      return
    }
  }

  @arena.erase(found.place.extent)
  proof directory.change_misses_entries(
    @directory,
    old @arena,
    @arena,
    @last_serial,
    found.place.extent,
  )
}

fn Recovered.settle_twins(edit self, twins: [(Serial, Place)]) {
  proved require @is_settled() and every pair in twins { is_twin_of(pair.0, pair.1, @directory) }
  proved require @period.repairs.is_empty()
  claim @has_only_repaired(old self)

  for (serial, twin) in twins {
    spec before = self
    @settle_twin(serial, twin)
    proof repairs_add_up(old self, before, self)
  }
}

// If a block's other copy was bad, it's been erased by now. Its room is taken back, and it's made
// again unless the block is lost. Only a header that's valid where it lies can be in the way, and
// then the block goes without a spare.
fn Recovered.settle_twin(edit self, serial: Serial, twin: Place) {
  proved require @is_settled() and is_twin_of(serial, twin, @directory)
  claim @has_only_repaired(old self)

  is_free = @arena.reserve_at(twin.extent)
  proof directory.all_stay_stored(@directory, old @arena, @arena)
  proof directory.losses_make_no_strays(@directory, old @arena, @arena)
  if not is_free { return }
  spec reserved = self
  entry = @directory.entries.get(serial) else {
    @arena.add_wreck(twin.extent)
    proof directory.losses_make_no_strays(@directory, reserved.arena, @arena)
    proof directory.change_misses_entries(
      @directory, reserved.arena, @arena, @last_serial, twin.extent,
    )
    return
  }

  proof format.tagged_blocks_fit(entry.place.extent.of(@arena.memory.bytes), entry.place, entry.tag)
  @arena.store_spare(entry.place, twin, serial, entry.tag)
  @directory.add_spare(serial)
  proof repair_is_safe(reserved, @directory, @arena, serial, twin)
  @period.note_repair(serial)
}

// Every block has been judged, and none has been claimed.
spec fn Recovered.is_settled(self) -> Bool {
  @is_valid()
    and @directory.has_no_rivals(@arena.memory, @last_serial)
    and @directory.has_no_strays(@arena)
    and every _, entry in @directory.entries { not entry.is_held }
}

// The memory has only changed if a block has been repaired, and then not in any best copy.
spec fn Recovered.has_only_repaired(self, before: Recovered) -> Bool {
  @is_settled()
    and @last_serial == before.last_serial
    and identical(@period.progress, before.period.progress)
    and @directory.has_only_gained_spares(before.directory)
    and @directory.has_same_bytes(before.arena.memory.bytes, @arena.memory.bytes)
    and (every serial in @period.repairs {
      before.period.repairs.has(serial) or @directory.has_twin(serial)
    })
    and if @period.repairs.is_empty() {
      before.period.repairs.is_empty() and identical(@arena.memory, before.arena.memory)
    }
}

pub spec fn Recovered.is_valid(self) -> Bool {
  @directory.is_valid(@arena, @last_serial)
    and @directory.has_dependencies()
    and every _, entry in @directory.entries { @period.knows(entry.tag.label) }
}

spec fn has_only_newest(kept: Directory, newest: Newest) -> Bool {
  opaque

  every serial, entry in kept.entries { newest.has(entry.tag.label, serial, entry.place.edition) }
}

// What the survey said about the block is still true, and nothing else has its room.
spec fn Recovered.can_judge(self, found: Found) -> Bool {
  @arena.protects(found.place.extent)
    and @arena.is_step(found.place.extent)
    and found.is_true_of(@arena.memory.bytes)
    and every _, entry in @directory.entries { entry.room().is_apart_from(found.place.extent) }
}

spec fn has_same_steps(before: [u8], after: [u8]) -> Bool {
  after.size == before.size and every extent: Extent {
    (if scan.is_step(before, extent) { scan.is_step(after, extent) })
      and if scan.is_found(before, extent) or scan.is_found(after, extent) {
        scan.is_found(before, extent) and extent.of(after) == extent.of(before)
      }
  }
}
