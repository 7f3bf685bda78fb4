// Runs long random histories on a heap and on a plain list, with resets at any byte of any call.

import random { Rng }
import warmheap { Block, Label, Memory, Refusal, Report, WarmHeap }
import ./helpers { Saved, claimable, label }
import ./plain { in_order, slots_for }

data ModelBlock {
  label: Label,
  contents: List<u8>,
  depends_on: List<Label>,
  is_sealed: Bool = true,
  spare: List<u8>? = none,  // The contents that were last sealed, if it has a spare.
  handle: Block?,           // This is none while it waits to be claimed.
}

data Model {
  memory_size: Int,
  uses_spares: Bool,
  uses_conversions: Bool,
  uses_legacy: Bool,
  blocks: List<ModelBlock> = [],  // Those that are held or can be claimed, oldest first.
  period: ModelPeriod? = none,
  weak_bit: Int = 0,
}

data ModelPeriod {
  report: Report,
  losses: Map<Label, Refusal>,
  needing_repair: Set<Label>,
  requests: List<Label> = [],
}

fn Model.get(self, wanted: Label) -> edit ModelBlock? {
  @blocks.first_where(block => block.label == wanted)
}

// It's still the same block, so it keeps its age, and those that depend on it still do.
fn Model.convert(edit self, from: Label, to: Label) {
  for edit block in @blocks {
    if block.label == from { block.label = to }
    block.depends_on = block.depends_on.map(needed => if needed == from { to } else { needed })
  }
}

// Keeps the blocks that pass the test, if their dependencies are kept too.
fn Model.keep(edit self, passes: fn(ModelBlock) -> Bool) {
  var kept = List<ModelBlock>()
  for block in @blocks {
    has_dependencies = block.depends_on.all(needed => kept.any(other => other.label == needed))
    if passes(block) and has_dependencies { kept.push(block) }
  }

  @blocks = kept
}

// Drops the blocks that are chosen, and those that depend on them. Waiting ones are reported.
fn Model.drop(edit self, is_chosen: fn(ModelBlock) -> Bool) {
  before = copy @blocks
  @keep(block => not is_chosen(block))
  for block in before {
    if block.handle is not none or @get(block.label) is not none { continue }
    is_orphan = block.depends_on.any(needed => @get(needed) is none)
    edit period = @period else panic("a block was waiting")
    if is_orphan { period.losses[block.label] = :orphaned }

    request = period.requests.last_where(asked => asked.name == block.label.name)
    if request is some(asked) and asked != block.label {
      period.report.outdated.push(block.label)
    } else if is_orphan {
      period.report.orphaned.push(block.label)
    } else {
      period.report.unclaimed.push(block.label)
    }
  }
}

fn Model.refusal(self, wanted: Label) -> Refusal? {
  period = @period else return :too_late
  waiting = @blocks.filter(block => block.handle is none).map(block => block.label)
  if @get(wanted) is some(block) {
    if block.handle is not none { return :already_held }
    return :waiting_for(try block.depends_on.first_where(needed => waiting.has(needed)))
  }

  if period.losses.get(wanted) is some(loss) { return loss }
  other = waiting.last_where(other => other.name == wanted.name) else return :missing
  :outdated(other.version)
}

fn Model.after_reset(self) -> Model {
  var next = Model { ..self, period: none }
  for edit block in next.blocks {
    block.contents = block.spare else continue
    block.is_sealed = true
  }

  next.keep(block => block.is_sealed)
  for edit block in next.blocks { block.handle = none }
  next
}

fn Model.saved(self) -> Saved { Map.of(@blocks, block => (block.label, block.contents)) }

fn Model.with_spares(self) -> Set<Label> {
  Set.of(@blocks.filter(block => block.spare is not none).map(block => block.label))
}

fn Model.is_in(self, memory: Memory) -> Bool {
  claimable(memory, @labels()) == @saved()
    and plain.findings(memory.bytes).with_spares == @with_spares()
}

fn Model.held(self) -> List<ModelBlock> { @blocks.filter(block => block.handle is not none) }

fn ModelBlock.size(self) -> Int {
  usual = 48 + slots_for(@label.name.size + 8 * @depends_on.size) + slots_for(@contents.size)
  if @spare is none { usual } else { 2 * usual + 32 }
}

fn Model.free_size(self) -> Int { @memory_size - @blocks.sum(block => block.size()) }

// The model doesn't know where blocks are, but there's at most one more gap than there are blocks.
fn Model.must_have_room(self, block: ModelBlock) -> Bool {
  @free_size() >= block.size() * (@blocks.size + 1)
}

type Action = allocate | write | seal | replace | free | reclaim | discard | finish

const actions: List<Action> = [
  :allocate,
  :allocate,
  :allocate,
  :write,
  :seal,
  :seal,
  :replace,
  :free,
  :reclaim,
  :reclaim,
  :reclaim,
  :reclaim,
  :reclaim,
  :reclaim,
  :discard,
  :finish,
]

const labels: List<Label> = [
  label("wind"),
  label("wind", 2),
  label("track"),
  label("radio"),
  label("barometer calibration"),
]

// With few names, a conversion often meets a block that has its new version, or that had it.
const versioned_labels: List<Label> = [
  label("wind", 0),
  label("wind"),
  label("wind", 2),
  label("rain", 0),
  label("rain"),
  label("rain", 2),
]

fn Model.labels(self) -> List<Label> {
  if @uses_conversions { versioned_labels } else { labels }
}

fn pick<T: Copy>(edit rng: Rng, items: [T]) -> T { items[rng.below(items.size)] }

// Some has a decoy, which is a mark or nearly one. Erasing a block that has one takes more than one
// step.
fn noise(edit rng: Rng, size: Size) -> List<u8> {
  var bytes = List.filled_by(size, _ => u8(rng.below(256)))
  if size >= 8 and rng.below(4) == 0 {
    at = rng.below((size + 8) / 16) * 16
    bytes[at..at + 8].copy_from(plain.mark)
    if rng.below(2) == 0 { bytes[at + 2] ^= 0x0f }
  }

  bytes
}

fn allocate(edit heap: WarmHeap, edit model: Model, edit rng: Rng) {
  needed = model.held().filter(_ => rng.below(3) == 0)
  var block = ModelBlock {
    label: pick(edit rng, model.labels()),
    contents: noise(edit rng, rng.below(100)),
    depends_on: needed.map(other => other.label),
    handle: none,
  }

  with_spare = model.uses_spares and rng.below(2) == 0
  if with_spare { block.spare = block.contents }
  is_taken = model.get(block.label) is not none
  handles = needed.filter_map(other => other.handle)
  block.handle = heap.allocate(
    block.label.name, block.label.version, block.contents, handles, with_spare,
  ) catch problem {
    expect problem == if is_taken { :label_in_use } else { :no_room }
    expect is_taken or not model.must_have_room(block)
    return
  }

  expect not is_taken
  model.blocks.push(block)
}

fn reclaim(edit heap: WarmHeap, edit model: Model, wanted: Label) {
  expected = model.refusal(wanted)
  if edit model.period is some(period) { period.requests.push(wanted) }
  handle = heap.reclaim(wanted.name, wanted.version) catch refusal {
    expect expected == refusal
    return
  }

  expect expected is none
  if edit model.get(wanted) is some(claimed) { claimed.handle = handle }
  edit period = model.period else panic("it's recovering")
  period.report.kept.push(wanted)
  if period.needing_repair.has(wanted) { period.report.repaired.push(wanted) }
}

fn free(edit heap: WarmHeap, edit model: Model, freed: Label, handle: Block) {
  dependents = model.held().filter(other => other.depends_on.has(freed)).map(other => other.label)
  heap.free(handle) catch problem {
    expect problem is :needed_by(dependent) and dependents.has(dependent)
    return
  }

  expect dependents.is_empty()
  model.drop(other => other.label == freed)
}

fn finish(edit heap: WarmHeap, edit model: Model) {
  model.drop(block => block.handle is none)
  if model.period.take() is some(period) {
    expect in_order(heap.finish_recovery()) == in_order(period.report)
  } else {
    expect heap.finish_recovery() fails :not_recovering
  }
}

fn change_held_block(edit heap: WarmHeap, edit model: Model, edit rng: Rng, action: Action) {
  var block = rng.choice(model.held()) else return
  handle = block.handle else panic("it's held")
  match action {
    :write => {
      offset = rng.below(block.contents.size + 1)
      data = noise(edit rng, rng.below(block.contents.size - offset + 1))
      heap.write(handle, offset, data)
      block.contents[offset..offset + data.size].copy_from(data)
      block.is_sealed = false
    }
    :seal => {
      heap.seal(handle)
      block.is_sealed = true
      if block.spare is not none { block.spare = block.contents }
    }
    :replace => {
      block = ModelBlock { ..block, contents: noise(edit rng, rng.below(100)), is_sealed: true }
      with_spare: Bool? = if model.uses_spares and rng.below(2) == 0 {
        rng.below(2) == 0
      } else {
        none
      }

      block.spare = if with_spare else (block.spare is not none) { block.contents } else { none }
      version: u32? = if model.uses_conversions and rng.below(4) > 0 {
        u32(rng.below(3))
      } else {
        none
      }

      wanted = label(block.label.name, version else block.label.version)
      is_taken = wanted != block.label and model.get(wanted) is not none
      heap.replace(handle, block.contents, with_spare, version) catch problem {
        expect problem == if is_taken { :label_in_use } else { :no_room }
        expect is_taken or not model.must_have_room(block)
        return
      }

      expect not is_taken
      model.convert(block.label, wanted)
      block.label = wanted
    }
    else => free(edit heap, edit model, block.label, handle)
  }

  if edit model.get(block.label) is some(stored) { stored = block }
}

fn act(edit heap: WarmHeap, edit model: Model, edit rng: Rng, action: Action) {
  match action {
    :allocate => allocate(edit heap, edit model, edit rng)
    :reclaim => reclaim(edit heap, edit model, pick(edit rng, model.labels()))
    :write | :seal | :replace | :free => change_held_block(edit heap, edit model, edit rng, action)
    :discard => {
      name = pick(edit rng, model.labels()).name
      heap.discard_unclaimed(name)
      model.drop(block => block.handle is none and block.label.name == name)
    }
    :finish => finish(edit heap, edit model)
  }
}

// Returns the model of a memory whose last action may have been cut short.
fn settle(memory: Memory, before: Model, after: Model, action: Action) -> Model {
  found = claimable(memory, after.labels())
  if after.is_in(memory) { return after }

  // These two free several blocks, and may have got through only some of them.
  var partial = before
  if action is :finish | :discard {
    partial.keep(block => after.get(block.label) is not none or found.has(block.label))
  }

  expect partial.is_in(memory)
  partial
}

// A flipped bit costs at most one block, along with those that depend on it, and brings none back.
// It costs none that has two sound copies.
fn flip_a_bit(edit memory: Memory, edit model: Model, edit rng: Rng) {
  // A weak cell flips back and forth.
  if rng.below(2) == 0 { model.weak_bit = rng.below(model.memory_size * 8) }
  exposed = plain.findings(memory.bytes).needing_repair
  memory.flip_bit(model.weak_bit / 8, model.weak_bit % 8)
  found = claimable(memory, model.labels())
  victim = model.blocks.first_where(block => not found.has(block.label))?.label
  expect victim is not some(lost) or exposed.has(lost) or not model.with_spares().has(lost)
  model.keep(block => block.label != victim)
}

// Returns how many bytes the action would store.
fn stores_of(heap: WarmHeap, model: Model, rng: Rng, action: Action) -> Int {
  List
    .filled_by(if model.uses_spares { 2048 } else { 512 }, count => count)
    .partition_point(count => {
      var trial = copy heap, trial_model = copy model, trial_rng = copy rng
      trial.interrupt_after(count)
      act(edit trial, edit trial_model, edit trial_rng, action)
      trial.memory().was_interrupted
    })
}

// Acts with a reset on its way, and returns the memory after that, and after any flipped bit.
fn act_until_reset(
  take heap: WarmHeap,
  edit model: Model,
  edit rng: Rng,
  action: Action,
) -> Memory {
  var action_rng = random.new(u64(rng.below(1 << 32)))
  total = stores_of(heap, model, action_rng, action)

  // Much happens at a call's first and last bytes. A `replace` has two copies 12 before its end.
  count =
    pick(edit rng, [rng.below(10), rng.below(total + 1), total - rng.below(14), total - 12, total])
  heap.interrupt_after(max(count, 0))
  before = model.after_reset()
  act(edit heap, edit model, edit action_rng, action)
  after = model.after_reset()
  unsealed = model.blocks.filter(block => not block.is_sealed).map(block => block.label)
  was_interrupted = heap.memory().was_interrupted

  var memory = heap.reset()
  if model.uses_legacy and rng.below(2) == 0 { memory = plain.as_legacy(memory) }
  model = if was_interrupted { settle(memory, before, after, action) } else { after }

  // Only a write that wasn't sealed, or a call that was cut short, leaves a bad copy.
  expect was_interrupted
    or plain.findings(memory.bytes).needing_repair.all(kept => unsealed.has(kept))
  if rng.below(3) == 0 {
    flip_a_bit(edit memory, edit model, edit rng)

    // If it hit one of two intact copies, the other one survives.
    has_two = action is :replace or (action is :seal and model.uses_spares)
    if has_two and was_interrupted and not model.is_in(memory) {
      model = if after.is_in(memory) { after } else { before }
    }
  }

  memory
}

// Recovers, perhaps after some tries that are cut short. The list doesn't know where lost blocks
// are, so the plain recovery says what's left of them.
fn recover(take memory: Memory, edit model: Model, edit rng: Rng) -> WarmHeap {
  while rng.below(2) == 0 {
    is_late = model.uses_spares and rng.below(2) == 0
    memory.interrupt_after(rng.below(if is_late { 400 } else { 10 }))
    memory = WarmHeap.recover(memory).reset()
  }

  found = plain.findings(memory.bytes)
  expect found.saved == model.saved() and found.with_spares == model.with_spares()
  model.period = ModelPeriod {
    report: found.report,
    losses: found.losses,
    needing_repair: found.needing_repair,
  }

  heap = WarmHeap.recover(memory)
  expect plain.findings(heap.memory().bytes).needing_repair.is_empty()
  heap
}

// The memory should be small enough to fill up.
fn run_history(
  seed: u64,
  memory_size: Int,
  uses_spares: Bool,
  uses_conversions: Bool = false,
  uses_legacy: Bool = false,
) {
  var rng = random.new(seed), heap = WarmHeap.new(memory_size)
  var model = Model { memory_size, uses_spares, uses_conversions, uses_legacy }
  for _ in 0..300 {
    action = if uses_conversions and rng.below(4) == 0 { :replace } else { pick(edit rng, actions) }
    if rng.below(12) > 0 {
      act(edit heap, edit model, edit rng, action)
    } else {
      memory = act_until_reset(heap, edit model, edit rng, action)
      heap = recover(memory, edit model, edit rng)
    }

    for block in model.blocks {
      handle = block.handle else continue
      expect heap.contents(handle) == block.contents
      expect heap.has_spare(handle) == (block.spare is not none)
    }

    expect heap.is_recovering() == (model.period is not none)
    expect heap.is_recovering() or heap.free_size() == model.free_size()
  }
}

test "a heap agrees with a plain list, through resets and flipped bits" (seed: u64) {
  run_history(seed, memory_size: 640, uses_spares: false)
}

test "a heap agrees with a plain list when some blocks have spares" (seed: u64) {
  run_history(seed, memory_size: 1024, uses_spares: true)
}

test "a heap agrees with a plain list when blocks are converted to other versions" (
  seed: u64,
  uses_spares: Bool,
) {
  run_history(seed, memory_size: 1024, uses_spares, uses_conversions: true)
}

test "a heap agrees with a plain list when some blocks are in the legacy edition" (
  seed: u64,
  uses_conversions: Bool,
) {
  run_history(seed, memory_size: 1024, uses_spares: true, uses_conversions, uses_legacy: true)
}
