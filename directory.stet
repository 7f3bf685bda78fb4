// The blocks that are in use. Like the free space, this is rebuilt by each recovery.

import ./layout { Label, Place, Serial, Tag }

pub data Entry { tag: Tag, place: Place }

pub type Directory { pub entries: Map<Serial, Entry>, serials: Map<Label, Serial> }

pub fn Directory.new() -> Directory { Directory { entries: Map(), serials: Map() } }

pub fn Directory.find(self, label: Label) -> Serial? { @serials.get(label) }

// The serial number and the label have to be new.
pub fn Directory.add(edit self, serial: Serial, take entry: Entry) {
  @serials[entry.tag.label] = serial
  @entries[serial] = entry
}

pub fn Directory.remove(edit self, serial: Serial) -> Entry? {
  entry = try @entries.swap_remove(serial)
  @serials.swap_remove(entry.tag.label)
  entry
}
