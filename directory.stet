// The blocks that are in use. Like the free space, this is rebuilt by each recovery.

import ./layout { Label, Place, Serial, Tag }

// A block that isn't held is waiting: it survived the reset, and can still be claimed.
pub data Entry { tag: Tag, place: Place, is_held: Bool }

pub type Directory { pub entries: Map<Serial, Entry>, serials: Map<Label, Serial> }

pub fn Directory.new() -> Directory { Directory { entries: Map(), serials: Map() } }

pub fn Directory.find(self, label: Label) -> Serial? { @serials.get(label) }

pub fn Directory.is_waiting(self, label: Label) -> Bool {
  @find(label) is some(serial) and not @entries[serial].is_held
}

// Returns the blocks that are waiting, oldest first.
pub fn Directory.waiting(self) -> List<Serial> {
  @entries.filter_map((serial, entry) => if entry.is_held { none } else { some(serial) }).sorted()
}

// The serial number and the label have to be new.
pub fn Directory.add(edit self, serial: Serial, take entry: Entry) {
  @serials[entry.tag.label] = serial
  @entries[serial] = entry
}

pub fn Directory.remove(edit self, serial: Serial) -> Entry? {
  entry = try @entries.swap_remove(serial)
  @serials.swap_remove(entry.tag.label)
  entry
}
