// Finds wrecks by their labels. Only a conversion needs that, so they aren't read until there's
// one.

import ./blocks/layout { Label }
import ./blocks/reading
import ./format
import ./memory { Extent }
import ./scan

pub type WreckIndex {
  by_label: Map<Label?, List<Extent>>,  // Those whose names can't be read are under none.
  pub readonly listed_count: Size,  // How many of the wrecks, from the first on, have been read.
}

pub fn WreckIndex.new() -> WreckIndex {
  claim result.is_empty()

  WreckIndex { by_label: Map(), listed_count: 0 }
}

// Reads the wrecks that have been added since the last call.
pub fn WreckIndex.catch_up(edit self, wrecks: [Extent], bytes: [u8]) {
  proved require @lists_only(wrecks) and every wreck in wrecks { wreck.end <= bytes.size }
  claim @lists_only(wrecks) and @listed_count == wrecks.size
  claim if (old self).misses_none(wrecks, bytes) { @misses_none(wrecks, bytes) }

  while wrecks.get(@listed_count) is some(wreck) {
    invariant if (old self).misses_none(wrecks, bytes) { @misses_none(wrecks, bytes) }
    decreases wrecks.size - @listed_count

    if reading.read_slot(bytes, wreck.start) is :block(found) {
      @by_label.get_or_insert(found.label(), []).push(wreck)
    }

    @listed_count += 1
  }
}

// Returns the wrecks that have this label, and those whose names can't be read, as that may heal.
// So each conversion goes over all of those, which README.md gives as a limit.
pub fn WreckIndex.of(self, label: Label) -> List<Extent> {
  claim every wreck: Extent {
    result.has(wreck) == (@lists(wreck, label) or @lists(wreck, none))
  }

  @under(label) + @under(none)
}

fn WreckIndex.under(self, label: Label?) -> [Extent] { @by_label.get(label) else return [] }

pub spec fn WreckIndex.is_empty(self) -> Bool { @listed_count == 0 and @by_label.is_empty() }

pub spec fn WreckIndex.lists(self, wreck: Extent, label: Label?) -> Bool {
  @by_label.get(label) is some(listed) and listed.has(wreck)
}

pub spec fn WreckIndex.lists_only(self, wrecks: [Extent]) -> Bool {
  opaque

  claim if @is_empty() { result }

  @listed_count <= wrecks.size and every _, listed in @by_label {
    every wreck in listed { wrecks.has(wreck) }
  }
}

// Of the wrecks that have been read, each that a pass finds with a label is listed under it.
pub spec fn WreckIndex.misses_none(self, wrecks: [Extent], bytes: [u8]) -> Bool {
  opaque

  claim if @is_empty() { result }

  every i in 0..min(@listed_count, wrecks.size) {
    every label: Label {
      if scan.is_found(bytes, wrecks[i]) and format.has_label(wrecks[i].of(bytes), label) {
        @lists(wrecks[i], label)
      }
    }
  }
}

pub proof fn none_is_missed_later(
  index: WreckIndex,
  wrecks: [Extent],
  before: [u8],
  after: [u8],
  added: Extent?,
) {
  require index.misses_none(wrecks, before), scan.has_no_new_blocks(before, after, added)
  require added is not some(room) or room.is_apart_from_all(wrecks)
  claim index.misses_none(wrecks, after)
}
