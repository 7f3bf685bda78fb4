// Finds wrecks by their labels. Only a conversion needs that, so they aren't read until there's
// one.

import ./layout { Label }
import ./memory { Extent }

pub type Namesakes {
  by_label: Map<Label?, List<Extent>>,  // Those whose names can't be read are under none.
  listed_count: Size,  // How many of the wrecks, from the first on, have been read.
}

pub fn Namesakes.new() -> Namesakes { Namesakes { by_label: Map(), listed_count: 0 } }

// Reads the wrecks that have been added since the last call.
pub fn Namesakes.catch_up(edit self, wrecks: [Extent], bytes: [u8]) {
  for wreck in wrecks[@listed_count..] {
    if layout.read_slot(bytes, wreck.start) is :block(found) {
      @by_label.get_or_insert(found.label(), []).push(wreck)
    }
  }

  @listed_count = wrecks.size
}

// Returns the wrecks that have this label, and those whose names can't be read, as that may heal.
pub fn Namesakes.of(self, label: Label) -> List<Extent> { @under(label) + @under(none) }

fn Namesakes.under(self, label: Label?) -> [Extent] { @by_label.get(label) else return [] }
