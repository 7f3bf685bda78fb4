// Decides which of the blocks that a survey found can be claimed.

part proofs/recovery

import ./arena { Arena }
import ./blocks/layout { Found, Label, Place, Serial, Tag }
import ./blocks/reading
import ./blocks/scarring
import ./directory { Directory, Entry }
import ./format
import ./memory { Extent, Memory }
import ./newest { Newest }
import ./period { DamagedBlock, Period }
import ./scan
import ./standing { sort_for_judging, standing_of }
import ./survey { Survey }
import ./survival

pub data Recovered { arena: Arena, directory: Directory, period: Period, last_serial: Serial }

pub fn recover(take memory: Memory) -> Recovered {
  claim survey.survey.calls.size == 1
  claim never uses reading.read_slot except [survey.survey]
  claim result.is_valid()
    and result.directory.has_no_rivals(result.arena.memory, result.last_serial)
    and result.directory.has_no_strays(result.arena)
  claim if result.period.repairs.is_empty() { scan.only_loses(old memory, result.arena.memory) }
  claim every serial in result.period.repairs { result.directory.has_twin(serial) }
  claim result.directory.has_same_bytes(old memory.bytes, result.arena.memory.bytes)
  claim every _, entry in result.directory.entries { not entry.is_held }
  claim result.period.progress.is_empty()

  // It keeps just the blocks that can survive, and whose dependencies it keeps.
  claim result.directory.can_all_survive(old memory.bytes)
  claim result.directory.keeps_survivors(old memory.bytes, u64.max_value())

  spec given = memory
  var seen = survey.survey(memory.bytes)
  var state = Recovered.start(memory, seen)
  sort_for_judging(edit seen.blocks, state.arena.memory.bytes)
  twins = state.judge_all(take seen.blocks, proof_only(given))
  spec judged = state
  state.settle_twins(twins)
  proof repairs_change_no_verdict(judged, state, given.bytes)
  state
}

// Deals with the damage that isn't a block's to report: bad headers, and twins that are missing.
fn Recovered.start(take memory: Memory, seen: Survey) -> Recovered {
  proved require is_survey_of(seen, memory.bytes)
  claim result.is_ready_to_judge(seen.blocks, old memory)

  spec given = memory
  scar_headers(edit memory, seen.bad_headers)
  var state = Recovered {
    arena: Arena.with_gaps(memory, seen.gaps),
    directory: Directory.new(),
    period: Period.new(),
    last_serial: 0,
  }

  spec scarred = state.arena
  prove scan.only_loses(given, scarred.memory)
    and every found in seen.blocks { state.can_judge(found) }

  note_bad_headers(edit state.arena, edit state.period, seen.bad_headers, seen.blocks)

  // Each step only loses blocks, and so together they do too.
  proof scan.losses_add_up(given, scarred.memory, state.arena.memory)
  spec noted = state.arena
  scar_missing_twins(edit state.arena, seen.blocks)
  proof scan.losses_add_up(given, noted.memory, state.arena.memory)
  state
}

fn note_bad_headers(edit stored: Arena, edit opened: Period, slots: [Extent], blocks: [Found]) {
  proved require stored.is_valid() and memory.are_apart(slots)
  proved require every slot in slots { stored.protects(slot) and stored.is_step(slot) }
  claim stored.is_valid() and stored.only_loses(old stored)
  claim every other: Extent {
    if other.is_apart_from_all(slots) { stored.still_protects(old stored, other) }
  }

  for i, slot in slots {
    invariant every other: Extent {
      if other.is_apart_from_all(slots[..i]) { stored.still_protects(old stored, other) }
    }

    spec before = stored.memory
    if is_in_a_twin(slot, blocks) {
      stored.erase(slot)
      proof scan.losses_add_up(old stored.memory, before, stored.memory)
    } else {
      opened.note_damage(DamagedBlock { address: slot.start, label: none, damage: :bad_header })
      stored.add_wreck(slot)
    }
  }
}

// A copy that wasn't found mustn't heal later, whatever becomes of its twin.
fn scar_missing_twins(edit stored: Arena, blocks: [Found]) {
  proved require stored.is_valid() and every found in blocks { found.place.extent.is_aligned() }
  claim stored.is_valid() and stored.only_loses(old stored)
  claim every other: Extent { stored.still_protects(old stored, other) }

  for found in blocks {
    twin = found.place.twin() else continue
    if not standing_of(found, stored.memory.bytes).counts { continue }
    spec before = stored.memory
    stored.scar_missing_copy(twin.extent)
    proof scan.losses_add_up(old stored.memory, before, stored.memory)
  }
}

// A bad header there is what's left of a copy, or of its contents, and the other copy speaks for
// the block. The blocks have to be in order of address.
fn is_in_a_twin(slot: Extent, blocks: [Found]) -> Bool {
  next = blocks.partition_point(found => found.place.extent.start < slot.start)
  neighbors = blocks[max(next - 1, 0)..min(next + 1, blocks.size)]
  neighbors.any(found => {
    found.place.twin() is some(twin) and twin.extent.start <= slot.start < twin.extent.end
  })
}

// This comes before any other store, and in order of address, as a header spans three slots.
fn scar_headers(edit memory: Memory, slots: [Extent]) {
  spec bytes = old memory.bytes
  proved require survey.are_the_bad_headers(slots, memory.bytes, memory.bytes.size)
  claim has_same_steps(bytes, memory.bytes)
  claim memory.was_interrupted
    or (scan.is_tidy(memory.bytes, bytes.size) and not old memory.was_interrupted)

  prove every at: Int {
    if scan.is_loose(bytes, at) {
      any slot in slots { slot.start == at }
    }
  } by {
    prove format.resembles_mark(bytes, at)
    prove slots.has(Extent { start: at, end: at + 16 })
  }

  for i, slot in slots {
    invariant has_same_steps(bytes, memory.bytes)
    invariant memory.was_interrupted or every at: Int {
      if scan.is_loose(memory.bytes, at) {
        any j in i..slots.size { slots[j].start == at }
      }
    }

    spec (before, had_halted) = (memory.bytes, memory.was_interrupted)
    scarring.scar_header(edit memory, slot.start)
    proof if not had_halted and not format.has_mark(memory.bytes, slot.start) {
      scan.steps_are_apart(before, slot)
      scan.rewriting_is_local(before, memory.bytes, slot)
    }
  }
}

// Keeps, wrecks or erases each copy. Returns where each block that's left says that its twin is.
fn Recovered.judge_all(
  edit self,
  take blocks: List<Found>,
  given: ProofOnly<Memory>,
) -> List<(Serial, Place)> {
  proved require @is_ready_to_judge(blocks, given) and is_in_order(blocks)
  proved require survey.are_all_the_blocks(blocks, given.bytes, given.bytes.size)
  proved require survey.blocks_are_apart(blocks)
  claim @has_judged_all(given) and every pair in result { is_twin_of(pair.0, pair.1, @directory) }

  newest = Newest.among(blocks)
  var twins = List<(Serial, Place)>()
  for i, found in take blocks {
    invariant @has_judged_first(i, old blocks, given, newest, twins)

    spec (before, earlier) = (self, twins)
    (serial, place) = (found.serial, found.place)
    is_best = i == 0 or serial > @last_serial
    @last_serial = serial
    if is_best and standing_of(found, @arena.memory.bytes).counts {
      remains = @judge(found, newest)
      if remains and place.twin() is some(twin) { twins.push((serial, twin)) }
    } else {
      @judge_other_copy(found, is_twin: twins.last() == (serial, place))
    }

    proof judging_goes_on(before, self, i, old blocks, given, newest, earlier, twins)
  }

  proof judging_ends(self, old blocks, given, newest, twins)
  twins
}

// Judges a block by its best copy. Returns whether that's still in the memory, either to be claimed
// or as a wreck.
fn Recovered.judge(edit self, take found: Found, newest: Newest) -> Bool {
  proved require @is_valid() and @can_judge(found) and has_only_newest(@directory, newest)
  proved require found.serial == @last_serial and @directory.mentions_none_after(found.serial - 1)
  claim @is_valid() and @last_serial == old @last_serial
  claim accounts_for(@directory, old @directory, @arena, old @arena, (old found).place.extent)
  claim @has_only_changed((old found).place.extent, old self)
  claim @can_still_judge_others((old found).place.extent, old self)
  claim has_judged(@directory, old @directory, old found, newest)
    and has_only_newest(@directory, newest)

  // A block that only a newer one kept out is gone from the memory.
  claim if (old found).condition is :intact(tag)
      and (old @directory).has_older((old found).serial, tag.depends_on)
      and not @directory.entries.has((old found).serial) {
    @arena.has_erased((old found).place.extent)
  }

  Found { serial, place, condition, .. } = take found
  match take condition {
    :damaged(tag, damage) => {
      @arena.scar_copy(place.extent, damage)
      @period.note_damage(DamagedBlock { address: place.extent.start, label: tag?.label, damage })
    }
    :intact(tag) => if not tag.depends_on.all(dependency => @directory.entries.has(dependency)) {
      @period.note_dropped(tag.label, is_orphan: true)
    } else if not newest.has(tag.label, serial, place.edition) {
      // This can't wait, or freeing the newer block would bring this one back.
      @arena.erase(place.extent)
      proof directory.change_misses_entries(
        @directory,
        old @arena,
        @arena,
        @last_serial,
        place.extent,
      )
      @period.note_ousted(tag.label)
      return false
    } else {
      @period.note_survivor(tag.label)
      @directory.add(serial, Entry { tag, place, is_held: false })
      proof directory.others_stay_stored(old @directory, @directory, @arena, @arena, serial)
      prove every _, entry in @directory.entries { @period.knows(entry.tag.label) }
      return true
    }
  }

  @arena.add_wreck(place.extent)
  proof directory.change_misses_entries(@directory, old @arena, @arena, @last_serial, place.extent)
  true
}

// A sound twin shares the best copy's fate. Any other copy is erased now, so that it can't come
// back once the best one is changed or freed.
fn Recovered.judge_other_copy(edit self, found: Found, is_twin: Bool) {
  proved require @is_valid() and @can_judge(found)
  claim @is_valid() and @last_serial == old @last_serial and identical(@period, old @period)
  claim accounts_for(@directory, old @directory, @arena, old @arena, found.place.extent)
  claim @has_only_changed(found.place.extent, old self)
  claim @can_still_judge_others(found.place.extent, old self)
  claim @directory.has_only_gained_spares(old @directory)
  claim found.condition is :intact(_) or identical(@directory, old @directory)
  claim @arena.has_erased(found.place.extent) or is_allowed(found, @directory)

  if is_twin and found.condition is :intact(tag) {
    if @directory.entries.get(found.serial) is some(entry) {
      if entry.tag == tag and found.place.can_be_spare_of(entry.place, @arena.memory.bytes) {
        @directory.add_spare(found.serial)
        proof matching_twin_is_a_spare(old self, @directory, found)
        return
      }
    } else {
      @arena.add_wreck(found.place.extent)
      return
    }
  }

  @arena.erase(found.place.extent)
  proof directory.change_misses_entries(
    @directory,
    old @arena,
    @arena,
    @last_serial,
    found.place.extent,
  )
}

fn Recovered.settle_twins(edit self, twins: [(Serial, Place)]) {
  proved require @is_settled() and every pair in twins { is_twin_of(pair.0, pair.1, @directory) }
  proved require @period.repairs.is_empty()
  claim @has_only_repaired(old self)

  for (serial, twin) in twins {
    spec before = self
    @settle_twin(serial, twin)
    proof repairs_add_up(old self, before, self)
  }
}

// If a block's other copy was bad, it's been erased by now. Its room is taken back, and it's made
// again unless the block is lost. Only a header that's valid where it lies can be in the way, and
// then the block goes without a spare.
fn Recovered.settle_twin(edit self, serial: Serial, twin: Place) {
  proved require @is_settled() and is_twin_of(serial, twin, @directory)
  claim @has_only_repaired(old self)

  is_free = @arena.reserve_at(twin.extent)
  proof directory.all_stay_stored(@directory, old @arena, @arena)
  proof directory.losses_make_no_strays(@directory, old @arena, @arena)
  if not is_free { return }
  spec reserved = self
  entry = @directory.entries.get(serial) else {
    @arena.add_wreck(twin.extent)
    proof directory.losses_make_no_strays(@directory, reserved.arena, @arena)
    proof directory.change_misses_entries(
      @directory, reserved.arena, @arena, @last_serial, twin.extent,
    )
    return
  }

  proof format.tagged_blocks_fit(entry.place.extent.of(@arena.memory.bytes), entry.place, entry.tag)
  @arena.store_spare(entry.place, twin, serial, entry.tag)
  @directory.add_spare(serial)
  proof repair_is_safe(reserved, @directory, @arena, serial, twin)
  @period.note_repair(serial)
}

// The memory has lost at most what was in the extent, and no block has been repaired or claimed.
spec fn Recovered.has_only_changed(self, extent: Extent, before: Recovered) -> Bool {
  identical(@period.repairs, before.period.repairs)
    and identical(@period.progress, before.period.progress)
    and @arena.only_loses(before.arena)
    and @directory.has_same_bytes(before.arena.memory.bytes, @arena.memory.bytes)
    and (every other: Extent {
      if other.is_apart_from(extent) { @arena.still_protects(before.arena, other) }
    })
    and every serial, entry in @directory.entries {
      if entry.is_held { before.directory.is_held(serial) }
    }
}

spec fn Recovered.can_still_judge_others(self, extent: Extent, before: Recovered) -> Bool {
  every other: Found {
    if before.can_judge(other) and other.place.extent.is_apart_from(extent) { @can_judge(other) }
  }
}

// Every block has been judged, and none has been claimed.
spec fn Recovered.is_settled(self) -> Bool {
  @is_valid()
    and @directory.has_no_rivals(@arena.memory, @last_serial)
    and @directory.has_no_strays(@arena)
    and every _, entry in @directory.entries { not entry.is_held }
}

// The memory has only changed if a block has been repaired, and then not in any best copy.
spec fn Recovered.has_only_repaired(self, before: Recovered) -> Bool {
  @is_settled()
    and @last_serial == before.last_serial
    and identical(@period.progress, before.period.progress)
    and @directory.has_only_gained_spares(before.directory)
    and @directory.has_same_bytes(before.arena.memory.bytes, @arena.memory.bytes)
    and (every serial in @period.repairs {
      before.period.repairs.has(serial) or @directory.has_twin(serial)
    })
    and if @period.repairs.is_empty() {
      before.period.repairs.is_empty() and identical(@arena.memory, before.arena.memory)
    }
}

pub spec fn Recovered.is_valid(self) -> Bool {
  @directory.is_valid(@arena, @last_serial)
    and @directory.has_dependencies()
    and every _, entry in @directory.entries { @period.knows(entry.tag.label) }
}

spec fn has_only_newest(kept: Directory, newest: Newest) -> Bool {
  opaque

  every serial, entry in kept.entries { newest.has(entry.tag.label, serial, entry.place.edition) }
}

// What the survey said about the block is still true, and nothing else has its room.
spec fn Recovered.can_judge(self, found: Found) -> Bool {
  @arena.protects(found.place.extent)
    and @arena.is_step(found.place.extent)
    and found.is_true_of(@arena.memory.bytes)
    and every _, entry in @directory.entries { entry.room().is_apart_from(found.place.extent) }
}

spec fn has_same_steps(before: [u8], after: [u8]) -> Bool {
  after.size == before.size and every extent: Extent {
    (if scan.is_step(before, extent) { scan.is_step(after, extent) })
      and if scan.is_found(before, extent) or scan.is_found(after, extent) {
        scan.is_found(before, extent) and extent.of(after) == extent.of(before)
      }
  }
}
