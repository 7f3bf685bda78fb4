// The blocks that are in use. Like the free space, this is rebuilt by each recovery.

import ./layout { Label, Place, Serial, Tag }

// A block that isn't held is waiting: it survived the reset, and can still be claimed.
pub data Entry {
  tag: Tag,
  place: Place,
  is_held: Bool,
  dependents: Set<Serial> = Set(),  // The blocks that name this one as a dependency.
}

pub type Directory { pub entries: Map<Serial, Entry>, serials: Map<Label, Serial> }

pub fn Directory.new() -> Directory { Directory { entries: Map(), serials: Map() } }

pub fn Directory.find(self, label: Label) -> Serial? { @serials.get(label) }

pub fn Directory.is_waiting(self, label: Label) -> Bool {
  @find(label) is some(serial) and not @entries[serial].is_held
}

pub fn Directory.is_held(self, serial: Serial) -> Bool {
  @entries.get(serial) is some(entry) and entry.is_held
}

// Returns the blocks that are waiting, oldest first.
pub fn Directory.waiting(self) -> List<Serial> {
  @entries.filter_map((serial, entry) => if entry.is_held { none } else { some(serial) }).sorted()
}

// The serial number and the label have to be new, and the dependencies have to be here.
pub fn Directory.add(edit self, serial: Serial, take entry: Entry) {
  for dependency in entry.tag.depends_on { @entries[dependency].dependents.add(serial) }
  @serials[entry.tag.label] = serial
  @entries[serial] = entry
}

pub fn Directory.remove(edit self, serial: Serial) -> Entry? {
  entry = try @entries.swap_remove(serial)
  @serials.swap_remove(entry.tag.label)
  for dependency in entry.tag.depends_on {
    if edit @entries.get(dependency) is some(needed) { needed.dependents.swap_remove(serial) }
  }

  entry
}
