// A heap that outlasts a processor reset.
//
// Tasks keep named, versioned blocks in it. After a reset, `recover` finds the blocks that are
// still sound, each task calls `reclaim` for its own, and `finish_recovery` frees the rest.

pub module

part resets, proofs/warmheap

import sorted
import ./arena { Arena }
import ./blocks/layout { Place, Serial, Tag }
import ./blocks/writing
import ./directory { Directory, Entry }
import ./format
import ./memory { Extent }
import ./period { Period }
import ./recovery { Recovered }
import ./scan

pub type Address = memory.Address
pub type Memory = memory.Memory
pub type Label = layout.Label
pub type Damage = layout.Damage
pub type DamagedBlock = period.DamagedBlock
pub type Report = period.Report
pub type Refusal = period.Refusal

// Refers to a block that a task holds. Use it only with the heap that it came from.
pub type Block { serial: Serial }

pub type WarmHeap {
  arena: Arena,
  directory: Directory,
  period: Period?,  // This is none once the claim period is over.
  last_serial: Serial,
}
  claim @directory.is_valid(@arena, @last_serial) and @directory.has_dependencies()
  claim @directory.has_no_rivals(@arena.memory, @last_serial)
  // A conversion relies on this to find every block that has its new label.
  claim @directory.has_no_strays(@arena)
  // Blocks only wait during the claim period, which knows of each.
  claim every _, entry in @directory.entries {
    entry.is_held or (@period is some(open) and open.knows(entry.tag.label))
  }

  claim if @period is some(open) { @directory.has_got_as_far_as(open.progress) }

pub type Problem =
  | no_room
  | label_in_use
  | not_held
  | needed_by(Label)
  | out_of_bounds
  | out_of_serial_numbers
  | not_recovering

Problem is Shown {
  fn text(self) -> Text {
    match self {
      :no_room => "no gap in the memory is large enough"
      :label_in_use => "there's already a block with that name and version"
      :not_held => "the block isn't held"
      :needed_by(label) => "version {label.version} of {label.name} depends on the block"
      :out_of_bounds => "the write doesn't fit in the block"
      :out_of_serial_numbers => "the last serial number has been used"
      :not_recovering => "the claim period is over"
    }
  }
}

// Returns an empty heap, in a new memory of this many bytes.
pub fn WarmHeap.new(size: Address) -> WarmHeap {
  WarmHeap { arena: Arena.new(size), directory: Directory.new(), period: none, last_serial: 0 }
}

// Starts the heap after a reset, and opens the claim period. The memory may hold anything, so this
// suits the first start too. A block with one bad copy is repaired from the other.
pub fn WarmHeap.recover(take memory: Memory) -> WarmHeap {
  // That panic takes 2^48 gaps, and Space.add_gap claims that there are far fewer.
  claim never panics except [sorted.SortedMap.count_one_more]
  claim terminates
  claim if result.has_no_repairs() { scan.only_loses(old memory, result.arena.memory) }
  claim if scan.has_no_twins(old memory.bytes) { result.has_no_repairs() }

  // On any bytes, it keeps just the blocks that can survive and whose dependencies it keeps.
  claim result.directory.can_all_survive(old memory.bytes)
  claim result.directory.keeps_survivors(old memory.bytes, u64.max_value())
  claim result.directory.has_same_bytes(old memory.bytes, result.arena.memory.bytes)
  claim result.is_recovering() and every _, entry in result.directory.entries { not entry.is_held }

  Recovered { arena, directory, period: opened, last_serial } = recovery.recover(memory)
  proof only_twins_are_repaired(directory, opened, old memory.bytes)
  WarmHeap { arena, directory, period: opened, last_serial }
}

pub fn WarmHeap.is_recovering(self) -> Bool { @period is not none }

// Hands back a block that survived the reset. Its dependencies have to be claimed first, since
// until then they may yet be found outdated, or be freed. A refusal leaves every block as it was.
pub fn WarmHeap.reclaim(edit self, name: Str, version: u32) -> Block fails Refusal {
  claim never panics
  claim terminates
  claim @arena.memory.bytes == old @arena.memory.bytes
  claim succeeds == (old self).can_hand_back(Label { name, version })
  claim if fails refusal { @is_true_reason(refusal, Label { name, version }) }
  claim if succeeds {
    @directory.entries.get(result.serial) is some(entry)
      and entry.is_held
      and not (old @directory).is_held(result.serial)
      and entry.tag.label == Label { name, version }
      and format.is_sound(@bytes_of(entry), entry.place, entry.tag)
      and every dependency in entry.tag.depends_on { (old @directory).is_held(dependency) }
  }

  claim every serial: Serial {
    @keeps(old self, serial) or (succeeds and serial == result.serial)
  }

  edit open = @period else fail :too_late
  label = Label { name, version }
  open.note_request(label)
  serial = @directory.find(label)
    else fail open.explain_absence(label, other => @directory.is_waiting(other))

  entry = @directory.entries[serial]
  if entry.is_held { fail :already_held }

  // Freeing a dependency would have orphaned the block, so those that were held before still are.
  held_count = open.progress.get(serial) else 0
  rest = entry.tag.depends_on[held_count..]
  if rest.find_where(other => not @directory.is_held(other)) is some(at) {
    open.progress[serial] = held_count + at
    fail :waiting_for(@directory.entries[rest[at]].tag.label)
  }

  @directory.entries[serial].is_held = true
  open.note_kept(serial, label)
  Block { serial }
}

// Gives up on each version under this name that's still waiting to be claimed, and orphans the
// blocks that depend on one. Their tasks can then start afresh without waiting for the period to
// end. Held blocks are left alone.
pub fn WarmHeap.discard_unclaimed(edit self, name: Str) {
  claim never panics except [sorted.SortedMap.count_one_more]
  claim terminates
  claim @arena.only_loses(old @arena)
  claim @keeps_held_blocks(old self, apart_from: none) and @has_no_more_than(old self)
  claim every serial, entry in (old @directory).entries {
    if entry.tag.label.name == name and not entry.is_held {
      not @directory.entries.has(serial)
    } else {
      @keeps(old self, serial) or @directory.has_orphaned(old @directory, entry)
    }
  }

  versions = copy @period?.surviving_versions(name) else return
  for i, version in versions {
    invariant @arena.only_loses(old @arena)
    invariant @keeps_held_blocks(old self, apart_from: none) and @has_no_more_than(old self)
    invariant every _, entry in @directory.entries {
      entry.is_held
        or entry.tag.label.name != name
        or not versions[..i].has(entry.tag.label.version)
    }

    invariant every serial, entry in (old @directory).entries {
      @directory.entries.has(serial)
        or entry.tag.label.name == name
        or @directory.has_orphaned(old @directory, entry)
    }

    label = Label { name, version }
    serial = @directory.find(label) else continue
    if @directory.is_held(serial) { continue }
    if edit @period is some(open) { open.note_dropped(label, is_orphan: false) }
    spec before = @arena.memory
    @erase_and_orphan(serial)
    proof scan.losses_add_up(old @arena.memory, before, @arena.memory)
  }

  if edit @period is some(open) { open.note_none_waiting(name) }
}

// Ends the claim period, and frees every block that nobody holds.
pub fn WarmHeap.finish_recovery(edit self) -> Report fails Problem {
  claim never panics except [sorted.SortedMap.count_one_more]
  claim terminates
  claim fails == (old @period is none)
  claim @has_no_more_than(old self) and @arena.only_loses(old @arena)
  claim if succeeds {
    every _, entry in @directory.entries { entry.is_held }
  }

  claim @keeps_held_blocks(old self, apart_from: none)

  var ended = @period.take() else fail :not_recovering
  waiting = @directory.waiting()
  for i, serial in waiting {
    invariant every j in i..waiting.size { not @directory.is_held(waiting[j]) }
    invariant every other, entry in @directory.entries { entry.is_held or waiting.has(other) }
    invariant every j in 0..waiting.size { @directory.entries.has(waiting[j]) == (j >= i) }
    invariant @directory.is_valid(@arena, @last_serial) and @directory.has_no_strays(@arena)
    invariant @has_no_more_than(old self) and @arena.only_loses(old @arena)
    invariant every other, _ in (old @directory).entries {
      @directory.entries.has(other) or waiting[..i].has(other)
    }

    spec (was, before) = (@directory, @arena.memory)
    entry = erase(edit @directory, edit @arena, serial, proof_only(@last_serial))
    proof directory.losses_add_up(
      old @directory,
      old @arena.memory.bytes,
      was,
      before.bytes,
      @directory,
      @arena.memory.bytes,
    )
    proof scan.losses_add_up(old @arena.memory, before, @arena.memory)
    is_orphan = not entry.tag.depends_on.all(dependency => @directory.is_held(dependency))
    ended.note_dropped(entry.tag.label, is_orphan)
  }

  spec (kept, swept) = (@arena, @arena.memory)
  @arena.erase_wrecks()
  proof directory.all_stay_stored(@directory, kept, @arena)
  proof directory.losses_make_no_strays(@directory, kept, @arena)
  proof scan.losses_add_up(old @arena.memory, swept, @arena.memory)
  proof directory.losses_add_up(
    old @directory,
    old @arena.memory.bytes,
    @directory,
    swept.bytes,
    @directory,
    @arena.memory.bytes,
  )
  proof directory.losses_make_no_rivals(
    old @directory,
    @directory,
    old @arena,
    @arena,
    @last_serial,
  )
  ended.report
}

// Simulates a reset, which leaves nothing but the memory.
pub fn WarmHeap.reset(take self) -> Memory {
  var surviving = @arena.memory
  surviving.restart()
  surviving
}

pub fn WarmHeap.memory(self) -> read Memory { @arena.memory }

// Has the next reset take effect after this many more bytes have been stored, even in the middle of
// a call. Calls still return after that, but change nothing in the memory.
pub fn WarmHeap.interrupt_after(edit self, byte_count: Size) {
  @arena.memory.interrupt_after(byte_count)
}

// The bytes that are free, which may be in several gaps.
pub fn WarmHeap.free_size(self) -> Int { @arena.free_size() }

// Makes a block that's sealed with these contents. After a reset, it's only handed back together
// with the blocks that it depends on. With a spare it's kept as two copies, and survives the loss
// of either.
pub fn WarmHeap.allocate(
  edit self,
  name: Str,
  version: u32,
  contents: [u8],
  depends_on: [Block] = [],
  with_spare: Bool = false,
) -> Block fails Problem {
  claim every serial: Serial { @keeps(old self, serial) }
  claim if succeeds {
    @directory.entries.get(result.serial) is some(entry)
      and entry.tag.label == Label { name, version }
      and entry.tag.depends_on == depends_on.map(block => block.serial)
      and entry.has_spare == with_spare
      and (@was_interrupted() or (@is_sealed(result) and @contents(result) == contents))
  }

  if not depends_on.all(block => @directory.is_held(block.serial)) { fail :not_held }
  tag = Tag { label: Label { name, version }, depends_on: depends_on.map(block => block.serial) }
  prove every dependency in tag.depends_on { @directory.is_held(dependency) }
  if @directory.find(tag.label) is not none { fail :label_in_use }
  serial = @last_serial.checked_add(1) else fail :out_of_serial_numbers
  place = @arena.store(serial, tag, contents, with_spare) else fail :no_room
  @directory.add(serial, Entry { tag, place, has_spare: with_spare, is_held: true })
  proof new_block_is_stored(@directory.entries[serial], serial, @arena, contents)
  proof directory.others_stay_stored(old @directory, @directory, old @arena, @arena, serial)
  proof directory.change_makes_no_rivals(
    old @directory,
    @directory,
    old @arena,
    @arena,
    serial,
    @last_serial,
    serial,
  )
  proof directory.change_makes_no_strays(old @directory, @directory, old @arena, @arena, serial)
  @last_serial = serial
  Block { serial }
}

fn WarmHeap.held(self, block: Block) -> read Entry fails Problem {
  entry = @directory.entries.get(block.serial) else fail :not_held
  if not entry.is_held { fail :not_held }
  entry
}

// Returns the block's contents, without copying them.
pub fn WarmHeap.contents(self, block: Block) -> [u8] fails Problem {
  claim succeeds == @directory.is_held(block.serial)
  claim if succeeds and @directory.entries.get(block.serial) is some(entry) {
    start = entry.place.contents_start
    result == @arena.memory.bytes[start..start + entry.place.contents_size]
  }

  @held(block).place.contents(@arena.memory.bytes)
}

pub fn WarmHeap.has_spare(self, block: Block) -> Bool fails Problem {
  claim succeeds == @directory.is_held(block.serial)

  @held(block).has_spare
}

// Changes part of a block in place. Until the block is sealed again, a reset loses it, or with a
// spare undoes the change.
pub fn WarmHeap.write(edit self, block: Block, offset: Int, data: [u8]) fails Problem {
  claim every serial: Serial { serial == block.serial or @keeps(old self, serial) }
  claim succeeds == ((old self).contents(block) returns was and 0 <= offset <= was.size - data.size)
  claim if fails { identical(self, old self) }
  claim if succeeds and (old self).has_spare(block) and not @was_interrupted() {
    @last_sealed(block) == (old self).last_sealed(block)
  }

  claim if succeeds and not @was_interrupted() {
    was = (old self).contents(block)
    @contents(block) == was[..offset] + data + was[offset + data.size..] and not @is_sealed(block)
  }

  place = @held(block).place
  if not 0 <= offset <= place.contents_size - data.size { fail :out_of_bounds }
  writing.write_contents(edit @arena.memory, place, offset, data)
  proof write_is_safe(@directory, old @arena, @arena, @last_serial, block.serial)
  proof if not @was_interrupted() and @directory.entries[block.serial].has_spare {
    spare_was_last_sealed(old self, block)
  }
}

// Ends an update by storing the checksum of the block's contents, and then copies them to any
// spare.
pub fn WarmHeap.seal(edit self, block: Block) fails Problem {
  claim every serial: Serial { serial == block.serial or @keeps(old self, serial) }
  claim succeeds == (old @directory).is_held(block.serial)
  claim if succeeds {
    @contents(block) == (old self).contents(block) and (@was_interrupted() or @is_sealed(block))
  }

  entry = @held(block)
  (place, spare) = (entry.place, entry.spare())
  was_open = writing.seal(edit @arena.memory, place)
  spec sealed = @arena
  if was_open and spare is some(twin) { writing.update_spare(edit @arena.memory, place, twin) }
  proof seal_is_safe(@directory, old @arena, sealed, @arena, @last_serial, block.serial)
}

// Gives a block new contents of any size, and seals it. A reset during this call leaves either the
// old contents or the new ones, so it needs room for both. The block keeps a spare or stays without
// one, unless `with_spare` says otherwise. Giving a `version` converts the block: that changes in
// the same step as the contents, and the blocks that depend on it still do.
pub fn WarmHeap.replace(
  edit self,
  block: Block,
  contents: [u8],
  with_spare: Bool? = none,
  version: u32? = none,
) fails Problem {
  claim every serial: Serial {
    (succeeds and serial == block.serial) or @keeps(old self, serial)
  }

  claim if succeeds {
    @has_spare(block) == (with_spare else (old self).has_spare(block))
  }

  claim if succeeds and not @was_interrupted() {
    @is_sealed(block) and @contents(block) == contents
  }

  // It's the same block, known by just its new label, which it never takes from another.
  spec wanted = (old self).label_after(block, version)
  claim if succeeds {
    @directory.is_held(block.serial)
      and @directory.entries[block.serial].tag.depends_on
        == (old @directory).entries[block.serial].tag.depends_on
      and every label: Label {
        (@directory.find(label) == block.serial) == (wanted == label)
      }
  }

  claim (fails :not_held) == (wanted is none)
  claim (fails :label_in_use)
    == (wanted is some(label)
      and (old @directory).find(label) is some(other)
      and other != block.serial)

  entry = @held(block)
  (old_place, old_spare) = (entry.place, entry.spare())
  needs_spare = with_spare else entry.has_spare
  previous = old_place.generation(@arena.memory.bytes)
  label = Label { ..entry.tag.label, version: version else entry.tag.label.version }
  tag = Tag { label, depends_on: entry.tag.depends_on }
  if tag.label.version != entry.tag.label.version { @make_way_for(block.serial, tag.label) }

  spec cleared = @arena
  prove is_ready_to_replace(old self, cleared, block.serial, tag.label)
  place = @arena.store(block.serial, tag, contents, needs_spare, previous) else fail :no_room
  proof directory.stays_stored(@directory.entries[block.serial], block.serial, cleared, @arena)
  @directory.move(block.serial, tag.label.version, place, needs_spare)
  spec with_both = @arena
  proof directory.moving_keeps_links(old @directory, @directory, block.serial)
  proof new_block_is_stored(@directory.entries[block.serial], block.serial, with_both, contents)
  @arena.erase_copies(old_place, old_spare)
  proof replace_is_safe(old self, @directory, cleared, with_both, @arena, block.serial, contents)
}

// Readies the label that a block is to be converted to. Lost blocks have to give it up.
fn WarmHeap.make_way_for(edit self, serial: Serial, label: Label) fails Problem {
  proved require @directory.entries.has(serial)
  claim every other: Serial { @keeps(old self, other) }
  claim if (old @directory).find(label) is none {
    succeeds and is_ready_to_replace(old self, @arena, serial, label)
  } else {
    fails :label_in_use
  }

  if @directory.find(label) is not none { fail :label_in_use }
  @arena.erase_ousting_wrecks(serial, label)
  proof label_is_clear(old self, @arena, serial, label)
}

// Frees a block, unless a held one depends on it. Any that depend on it and are still waiting to be
// claimed are orphaned.
pub fn WarmHeap.free(edit self, block: Block) fails Problem {
  claim succeeds
    == ((old @directory).is_held(block.serial) and not (old @directory).is_needed(block.serial))
  claim if fails {
    identical(self, old self)
  } else {
    @directory.has_dropped(old @directory, block.serial)
      and @arena.is_vacant((old @directory).entries[block.serial].room())
  }

  claim @has_no_more_than(old self) and @arena.only_loses(old @arena)
  claim @keeps_held_blocks(old self, apart_from: block.serial)

  for dependent in @held(block).dependents {
    entry = @directory.entries[dependent]
    if entry.is_held { fail :needed_by(entry.tag.label) }
  }

  @erase_and_orphan(block.serial)
}

// Only the block itself is erased, so that this takes effect in one step. Orphans become wrecks.
fn WarmHeap.erase_and_orphan(edit self, serial: Serial) {
  proved require @directory.entries.has(serial) and not @directory.is_needed(serial)
  claim @directory.has_dropped(old @directory, serial) and @has_no_more_than(old self)
  claim @arena.only_loses(old @arena)
  claim @arena.is_vacant((old @directory).entries[serial].room())

  spec before = @directory
  entry = erase(edit @directory, edit @arena, serial, proof_only(@last_serial))
  spec erased = @arena.memory

  // After the claim period every block is held, and so this one had no dependents.
  edit open = @period else return
  spec progress = open.progress
  var pending = entry.dependents.keys()
  proof directory.dropping_starts(before, @directory, serial, pending)
  while pending.pop() is some(dependent) {
    invariant @directory.is_valid(@arena, @last_serial) and identical(@arena.memory, erased)
    invariant @directory.has_no_strays(@arena)
    invariant every _, other in before.entries { other.is_held or open.knows(other.tag.label) }
    invariant @directory.is_dropping(before, serial, pending) and identical(open.progress, progress)
    decreases (@directory.entries.size, pending.size)

    spec (was, rest) = (@directory, pending)
    prove was.is_dropping(before, serial, rest + [dependent])
    prove not was.is_held(dependent) and not was.is_needed(dependent)
    spec stored = @arena

    // It may have been reached by another path.
    if @directory.remove(dependent) is some(orphan) {
      pending.append(orphan.dependents.keys())
      @arena.wreck_copies(orphan.place, orphan.spare())
      prove every extent: Extent {
        if stored.is_live(extent) and extent.is_in(orphan.room()) { not @arena.is_live(extent) }
      } by {
        directory.room_has_only_copies(orphan, dependent, stored, extent)
      }

      open.note_dropped(orphan.tag.label, is_orphan: true)
    }

    proof directory.change_makes_no_strays(was, @directory, stored, @arena, dependent)
    proof directory.others_stay_stored(was, @directory, stored, @arena, dependent)
    proof directory.dropping_goes_on(before, was, @directory, serial, rest, dependent, pending)
  }

  proof directory.losses_make_no_rivals(before, @directory, old @arena, @arena, @last_serial)
  proof directory.losses_keep_progress(before, @directory, progress)
}

// This leaves the block's dependents to the caller, so it can't take a whole heap.
fn erase(
  edit listed: Directory,
  edit stored: Arena,
  serial: Serial,
  last_serial: ProofOnly<Serial>,
) -> Entry {
  proved require listed.is_valid(stored, last_serial)
    and listed.entries.has(serial)
    and not listed.is_needed(serial)
    and listed.has_no_strays(stored)
  claim listed.is_valid(stored, last_serial) and stored.only_loses(old stored)
  claim listed.has_no_strays(stored)
  claim identical(some(result), (old listed.entries).get(serial)) and not listed.entries.has(serial)
  claim every other: Serial { other == serial or listed.agrees_with(old listed, other) }
  claim listed.is_left_of(stored.memory.bytes, old listed, old stored.memory.bytes)
  claim stored.is_vacant(result.room())

  entry = listed.remove(serial) else panic("the block is in the directory")
  stored.erase_copies(entry.place, entry.spare())
  proof directory.others_stay_stored(old listed, listed, old stored, stored, serial)
  proof directory.change_makes_no_strays(old listed, listed, old stored, stored, serial)
  entry
}

// The claims above are written in these terms, which are never compiled.

spec fn WarmHeap.bytes_of(self, entry: Entry) -> [u8] { entry.place.extent.of(@arena.memory.bytes) }

spec fn WarmHeap.room_of(self, entry: Entry) -> [u8] { entry.room().of(@arena.memory.bytes) }

spec fn WarmHeap.has_no_repairs(self) -> Bool { @period is some(open) and open.repairs.is_empty() }

// The block's own contents if it's sealed, and otherwise its spare's.
spec fn WarmHeap.last_sealed(self, block: Block) -> [u8] {
  entry = @directory.entries.get(block.serial) else return []
  sealed: Place? = if @is_sealed(block) { entry.place } else { entry.spare() }
  place = sealed else return []
  if place.extent.end <= @arena.memory.bytes.size {
    place.contents(@arena.memory.bytes)
  } else {
    []
  }
}

// The label that a held block would have after a replace that gives this version.
spec fn WarmHeap.label_after(self, block: Block, version: u32?) -> Label? {
  entry = try @directory.entries.get(block.serial)
  if not entry.is_held { return none }
  Label { name: entry.tag.label.name, version: version else entry.tag.label.version }
}

spec fn WarmHeap.was_interrupted(self) -> Bool { @arena.memory.was_interrupted }

spec fn WarmHeap.is_sealed(self, block: Block) -> Bool {
  @directory.entries.get(block.serial) is some(entry)
    and format.is_sound(@bytes_of(entry), entry.place, entry.tag)
}

// If the block was held or waiting before, it still is, and no byte of either copy has changed.
spec fn WarmHeap.keeps(self, before: WarmHeap, serial: Serial) -> Bool {
  if before.directory.entries.get(serial) is some(entry) {
    @directory.agrees_with(before.directory, serial) and @room_of(entry) == before.room_of(entry)
  }
}

spec fn WarmHeap.keeps_held_blocks(self, before: WarmHeap, apart_from: Serial?) -> Bool {
  every serial: Serial {
    if before.directory.is_held(serial) and apart_from != serial { @keeps(before, serial) }
  }
}

spec fn WarmHeap.has_no_more_than(self, before: WarmHeap) -> Bool {
  @directory.is_left_of(@arena.memory.bytes, before.directory, before.arena.memory.bytes)
}

spec fn WarmHeap.can_hand_back(self, label: Label) -> Bool {
  @period is not none
    and @directory.find(label) is some(serial)
    and @directory.entries.get(serial) is some(entry)
    and not entry.is_held
    and every dependency in entry.tag.depends_on { @directory.is_held(dependency) }
}

// Which of `:damaged` and `:orphaned` a lost block gets isn't covered.
spec fn WarmHeap.is_true_reason(self, refusal: Refusal, wanted: Label) -> Bool {
  if @period is none { return refusal is :too_late }
  if @directory.find(wanted) is some(serial) and @directory.entries.get(serial) is some(entry) {
    if entry.is_held { return refusal is :already_held }
    return refusal is :waiting_for(label)
      and @directory.find(label) is some(dependency)
      and entry.tag.depends_on.has(dependency)
      and not @directory.is_held(dependency)
  }

  match refusal {
    :outdated(version) => any _, other in @directory.entries {
      not other.is_held and other.tag.label == Label { ..wanted, version }
    }
    :missing => every _, other in @directory.entries {
      other.is_held or other.tag.label.name != wanted.name
    }
    else => refusal is :damaged(_) | :orphaned
  }
}
