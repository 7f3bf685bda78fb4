// What a heap remembers while blocks can be claimed, and the report that it ends with.

import ./blocks/layout { Damage, Label, Serial }
import ./memory { Address }

// Each block that the restart found is in just one of these lists, apart from `repaired`.
pub data Report {
  // Handed back to a task.
  kept: List<Label> = [],
  // Intact, but a task asked for another version.
  outdated: List<Label> = [],
  damaged: List<DamagedBlock> = [],
  // Intact, but a block that it depends on wasn't kept.
  orphaned: List<Label> = [],
  // Intact, but nobody came back for it.
  unclaimed: List<Label> = [],
  // Those of the kept blocks that had one bad copy, which was made again from the other.
  repaired: List<Label> = [],
}

// The label is unknown if the header was damaged.
pub data DamagedBlock { address: Address, label: Label?, damage: Damage }

// Why a block wasn't handed back.
pub type Refusal =
  | missing
  | outdated(u32)  // This version of the block is there instead.
  | damaged(Damage)
  | orphaned            // A block that it depends on was lost.
  | waiting_for(Label)  // It depends on this block, which has to be claimed first.
  | already_held
  | too_late

Refusal is Shown {
  fn text(self) -> Text {
    match self {
      :missing => "no such block was found"
      :outdated(version) => "the block that was found has version {version}"
      :damaged(:bad_header) => "the block's header is damaged"
      :damaged(:unsealed) => "the block wasn't sealed after its last update"
      :damaged(:bad_contents) => "the block doesn't match its checksum"
      :orphaned => "a block that it depends on was lost"
      :waiting_for(label) => "version {label.version} of {label.name} has to be claimed first"
      :already_held => "a task already holds the block"
      :too_late => "the claim period is over"
    }
  }
}

pub type Period {
  pub readonly report: Report,
  losses: Map<Label, Refusal>,
  // The versions that may still be waiting under each name, oldest block first.
  survivors: Map<Text, List<u32>>,
  // The version that was last asked for under each name.
  wanted: Map<Text, u32>,
  // How many of a block's dependencies, from the first on, were held when it was last asked for.
  pub progress: Map<Serial, Size>,
  pub readonly repairs: Set<Serial> = Set(),
}
  claim every _, loss in @losses { loss is :damaged(_) | :orphaned }

pub fn Period.new() -> Period {
  Period { report: Report {}, losses: Map(), survivors: Map(), wanted: Map(), progress: Map() }
}

pub fn Period.note_survivor(edit self, label: Label) {
  @survivors.get_or_insert(label.name, []).push(label.version)
}

pub fn Period.note_damage(edit self, take block: DamagedBlock) {
  if block.label is some(label) { @losses[label] = :damaged(block.damage) }
  @report.damaged.push(block)
}

// Notes an intact block that a newer one with the same label has ousted.
pub fn Period.note_ousted(edit self, take label: Label) { @report.outdated.push(label) }

pub fn Period.note_request(edit self, label: Label) {
  claim @wanted.get(label.name) == label.version

  @wanted[label.name] = label.version
}

pub fn Period.note_repair(edit self, serial: Serial) { @repairs.add(serial) }

pub fn Period.note_kept(edit self, serial: Serial, take label: Label) {
  if @repairs.has(serial) { @report.repaired.push(label) }
  @report.kept.push(label)
}

// Notes an intact block that can no longer be handed back.
pub fn Period.note_dropped(edit self, take label: Label, is_orphan: Bool) {
  if is_orphan { @losses[label] = :orphaned }
  if @wanted.get(label.name) is some(version) and version != label.version {
    @report.outdated.push(label)
  } else if is_orphan {
    @report.orphaned.push(label)
  } else {
    @report.unclaimed.push(label)
  }
}

pub fn Period.surviving_versions(self, name: Str) -> [u32] { @survivors.get(name) else return [] }

pub fn Period.note_none_waiting(edit self, name: Str) { @survivors.swap_remove(name) }

pub spec fn Period.knows(self, label: Label) -> Bool {
  @survivors.get(label.name) is some(versions) and versions.has(label.version)
}

// Says why there's no block with this label.
pub fn Period.explain_absence(edit self, label: Label, is_waiting: fn(Label) -> Bool) -> Refusal {
  if @losses.get(label) is some(refusal) { return refusal }
  edit versions = @survivors.get(label.name) else return :missing

  // A block that has stopped waiting never waits again, so it needn't be looked at twice.
  newest = versions.find_last_where(version => is_waiting(Label { ..label, version }))
  versions.truncate(if newest is some(at) { at + 1 } else { 0 })
  if versions.last() is some(version) { :outdated(version) } else { :missing }
}
