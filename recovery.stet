// Decides which of the blocks that a survey found can be claimed.

part proofs/recovery

import ./arena { Arena }
import ./directory { Directory, Entry }
import ./format
import ./layout { Found, Label, Place, Serial, Tag }
import ./memory { Extent, Memory }
import ./period { DamagedBlock, Period }
import ./scan
import ./survey
import ./survival

pub data Recovered { arena: Arena, directory: Directory, period: Period, last_serial: Serial }

pub fn recover(take memory: Memory) -> Recovered {
  claim survey.survey.calls.size == 1
  claim never uses layout.read_slot except [survey.survey]
  claim result.is_valid()
    and result.directory.has_no_rivals(result.arena.memory, result.last_serial)
  claim scan.only_loses(old memory, result.arena.memory)
  claim result.directory.has_same_bytes(old memory.bytes, result.arena.memory.bytes)
  claim every _, entry in result.directory.entries { not entry.is_held }

  // It keeps just the blocks that can survive, and whose dependencies it keeps.
  claim result.directory.can_all_survive(old memory.bytes)
  claim result.directory.keeps_survivors(old memory.bytes, u64.max_value())

  spec (given, bytes) = (memory, memory.bytes)
  var seen = survey.survey(memory.bytes)
  spoil_headers(edit memory, seen.bad_headers)
  var state = Recovered {
    arena: Arena.with_gaps(memory, seen.gaps),
    directory: Directory.new(),
    period: Period.new(),
    last_serial: 0,
  }

  for i, slot in seen.bad_headers {
    invariant every later in seen.bad_headers[i..] {
      state.arena.protects(later) and state.arena.is_step(later)
    }

    invariant every found in seen.blocks { state.can_judge(found) }

    if is_in_a_twin(slot, seen.blocks) {
      state.arena.erase(slot)
    } else {
      state.period.note_damage(DamagedBlock {
        address: slot.start,
        label: none,
        damage: :bad_header,
      })

      state.arena.add_wreck(slot)
    }
  }

  // A copy that wasn't found mustn't heal later, whatever becomes of its twin.
  for found in seen.blocks {
    twin = found.place.twin() else continue
    if not found.is_half_freed(state.arena.memory.bytes) { state.arena.wipe(twin.extent) }
  }

  // A block is younger than its dependencies, so in this order they're judged before it is.
  seen.blocks.sort_by(found => (found.serial, rank(found), found.place.extent.start))
  newest = newest_by_label(seen.blocks)
  spec blocks = seen.blocks
  prove survey.blocks_are_apart(blocks)
  prove survey.are_all_the_blocks(blocks, bytes, bytes.size)
  var twins = List<(Serial, Place)>()  // Where each block's best copy says that its other one is.
  for i, found in take seen.blocks {
    invariant state.is_valid() and (i > 0 or state.directory.entries.is_empty())
    invariant state.has_only_newest(newest)
    invariant every j in i..blocks.size { state.can_judge(blocks[j]) }
    invariant i == 0 or state.last_serial == blocks[i - 1].serial
    invariant every j in i..blocks.size {
      blocks[j].place.extent.of(state.arena.memory.bytes) == blocks[j].place.extent.of(bytes)
    }

    // So far it has kept just the right blocks, and erased each spare copy.
    invariant state.directory.can_all_survive(bytes)
      and state.directory.keeps_survivors(bytes, last_judged(blocks, i))
      and has_no_spares(state.arena.memory, bytes, blocks, i)

    spec before = state.arena

    // A block has several copies if it has a spare, or if a reset cut a `replace` short. The best
    // one sorts first.
    if i > 0 and found.serial <= state.last_serial {
      state.judge_other_copy(found, is_twin: twins.last() == (found.serial, found.place))
      proof directory.erasing_spares_entries(
        state.directory, before, state.arena, state.last_serial, found.place.extent, bytes,
      )
    } else {
      state.last_serial = found.serial
      (serial, place) = (found.serial, found.place)
      spec was = state.directory
      remains = state.judge(found, newest)
      if remains and place.twin() is some(twin) { twins.push((serial, twin)) }
      proof bytes_stay_the_same(
        was,
        state.directory,
        bytes,
        before.memory.bytes,
        state.arena.memory.bytes,
        blocks[i],
        newest,
      )
      proof judges_rightly(bytes, blocks, newest, i, was, state.directory)
    }

    proof scan.losses_add_up(given, before.memory, state.arena.memory)
    proof spares_stay_gone(before, state.arena, bytes, blocks, i)
  }

  proof no_rival_is_left(
    state.arena.memory, bytes, blocks, newest, state.directory, state.last_serial,
  )
  proof none_is_left(bytes, blocks, newest, state.directory)
  for (serial, twin) in twins { state.settle_twin(serial, twin) }
  state
}

// A bad header there is what's left of a copy, or of its contents, and the other copy speaks for
// the block. The blocks have to be in order of address.
fn is_in_a_twin(slot: Extent, blocks: [Found]) -> Bool {
  next = blocks.partition_point(found => found.place.extent.start < slot.start)
  neighbors = blocks[max(next - 1, 0)..min(next + 1, blocks.size)]
  neighbors.any(found => {
    found.place.twin() is some(twin) and twin.extent.start <= slot.start < twin.extent.end
  })
}

// This comes before any other store, and in order of address, as a header spans three slots.
fn spoil_headers(edit memory: Memory, slots: [Extent]) {
  spec bytes = old memory.bytes
  proved require survey.are_the_bad_headers(slots, memory.bytes, memory.bytes.size)
  claim has_same_steps(bytes, memory.bytes)
  claim memory.was_interrupted
    or (scan.is_tidy(memory.bytes, bytes.size) and not old memory.was_interrupted)

  prove every at: Int {
    if scan.is_loose(bytes, at) {
      any slot in slots { slot.start == at }
    }
  } by {
    prove format.resembles_mark(bytes, at)
    prove slots.has(Extent { start: at, end: at + 16 })
  }

  for i, slot in slots {
    invariant has_same_steps(bytes, memory.bytes)
    invariant memory.was_interrupted or every at: Int {
      if scan.is_loose(memory.bytes, at) {
        any j in i..slots.size { slots[j].start == at }
      }
    }

    spec (before, had_halted) = (memory.bytes, memory.was_interrupted)
    layout.spoil_header(edit memory, slot.start)
    proof if not had_halted and not format.has_mark(memory.bytes, slot.start) {
      scan.steps_are_apart(before, slot)
      scan.rewriting_is_local(before, memory.bytes, slot)
    }
  }
}

// Of a block's copies, the lowest is the best: the intact one that was sealed last. If both twins
// are damaged, one that has its name speaks for the block.
fn rank(found: Found) -> Int {
  match found.condition {
    :intact(_) => -Int(found.generation)
    :damaged(none, _) if found.place.role is not :single => 2
    :damaged(_, _) => 1
  }
}

// A label is only reused once its block is lost, and an old block mustn't come back in place of the
// new one, even if it's intact again. The blocks have to be in order of serial number.
fn newest_by_label(blocks: [Found]) -> Map<Label, Serial> {
  proved require is_in_order(blocks)
  claim lists_newest(result, blocks)

  var newest = Map<Label, Serial>()
  for found in blocks {
    if found.condition is :intact(tag) | :damaged(some(tag), _) { newest[tag.label] = found.serial }
  }

  newest
}

// Returns whether the block is still in the memory, either to be claimed or as a wreck.
fn Recovered.judge(edit self, take found: Found, newest: Map<Label, Serial>) -> Bool {
  proved require @is_valid() and @can_judge(found) and @has_only_newest(newest)
  proved require found.serial == @last_serial and @directory.mentions_none_after(found.serial - 1)
  claim @is_valid() and @last_serial == old @last_serial and @has_only_newest(newest)
  claim has_judged(@directory, old @directory, old found, newest)

  // A block that only a later one kept out is gone from the memory.
  claim if (old found).condition is :intact(tag)
      and (old @directory).has_older((old found).serial, tag.depends_on)
      and not @directory.entries.has((old found).serial) {
    @arena.has_erased((old found).place.extent)
  }

  claim @arena.only_loses(old @arena)
  claim @directory.has_same_bytes(old @arena.memory.bytes, @arena.memory.bytes)
  claim every other: Extent {
    if other.is_apart_from((old found).place.extent) { @arena.still_protects(old @arena, other) }
  }

  claim every serial, entry in @directory.entries {
    if entry.is_held { (old @directory).is_held(serial) }
  }

  claim every other: Found {
    if (old self).can_judge(other) and other.place.extent.is_apart_from((old found).place.extent) {
      @can_judge(other)
    }
  }

  if found.is_half_freed(@arena.memory.bytes) {
    @arena.erase(found.place.extent)
    return false
  }

  Found { serial, place, condition, .. } = take found
  match take condition {
    :damaged(tag, damage) => {
      @arena.spoil_seal(place.extent, damage)
      @period.note_damage(DamagedBlock { address: place.extent.start, label: tag?.label, damage })
    }
    :intact(tag) => if not tag.depends_on.all(dependency => @directory.entries.has(dependency)) {
      @period.note_dropped(tag.label, is_orphan: true)
    } else if newest.get(tag.label) != serial {
      // This can't wait, or freeing the later block would bring this one back.
      @arena.erase(place.extent)
      @period.note_superseded(tag.label)
      return false
    } else {
      @period.note_survivor(tag.label)
      @directory.add(serial, Entry { tag, place, is_held: false })
      return true
    }
  }

  @arena.add_wreck(place.extent)
  true
}

// A sound twin shares the best copy's fate. Any other copy is erased now, so that it can't come
// back once the best one is changed or freed.
fn Recovered.judge_other_copy(edit self, found: Found, is_twin: Bool) {
  if is_twin and found.condition is :intact(tag) {
    if edit @directory.entries.get(found.serial) is some(entry) {
      if entry.tag == tag and entry.place.is_mirrored_by(found.place, @arena.memory.bytes) {
        entry.has_spare = true
        return
      }
    } else {
      @arena.add_wreck(found.place.extent)
      return
    }
  }

  @arena.erase(found.place.extent)
}

// If a block's other copy was bad, it's been erased by now. Its room is taken back, and it's made
// again unless the block is lost. Only a header that's valid where it lies can be in the way, and
// then the block goes without a spare.
fn Recovered.settle_twin(edit self, serial: Serial, twin: Place) {
  if not @arena.reserve_at(twin.extent) { return }
  edit entry = @directory.entries.get(serial) else {
    @arena.add_wreck(twin.extent)
    return
  }

  @arena.store_spare(entry.place, twin, serial, entry.tag)
  entry.has_spare = true
  @period.note_repair(serial)
}

pub spec fn Recovered.is_valid(self) -> Bool {
  @directory.is_valid(@arena, @last_serial)
    and @directory.has_dependencies()
    and every _, entry in @directory.entries { @period.knows(entry.tag.label) }
}

spec fn Recovered.has_only_newest(self, newest: Map<Label, Serial>) -> Bool {
  every serial, entry in @directory.entries { newest.get(entry.tag.label) == serial }
}

// What the survey said about the block is still true, and nothing else has its room.
spec fn Recovered.can_judge(self, found: Found) -> Bool {
  @arena.protects(found.place.extent)
    and @arena.is_step(found.place.extent)
    and found.is_true_of(@arena.memory.bytes)
    and every _, entry in @directory.entries {
      entry.place.extent.is_apart_from(found.place.extent)
    }
}

spec fn has_same_steps(before: [u8], after: [u8]) -> Bool {
  after.size == before.size and every extent: Extent {
    (if scan.is_step(before, extent) { scan.is_step(after, extent) })
      and if scan.is_found(before, extent) or scan.is_found(after, extent) {
        scan.is_found(before, extent) and extent.of(after) == extent.of(before)
      }
  }
}
