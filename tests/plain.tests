// A slow, plain recovery, written from NOTES.md and the table in blocks/layout.stet. It shares no
// code with the package.

import crc
import warmheap { Damage, DamagedBlock, Label, Memory, Refusal, Report }
import ./helpers { Saved }

// What's in the memory, before any task has asked for anything.
pub data Findings {
  saved: Saved = Saved(),
  report: Report = Report {},
  losses: Map<Label, Refusal> = Map(),
  with_spares: Set<Label> = Set(),
  needing_repair: Set<Label> = Set(),
}

data Stored {
  address: Int,
  size: Int = 16,
  is_legacy: Bool = false,
  serial: u64? = none,
  twin_address: Int? = none,
  is_half_freed: Bool = false,
  generation: u32 = 0,
  label: Label? = none,
  depends_on: List<u64> = [],
  contents: List<u8> = [],
  damage: Damage? = :bad_header,
}

pub const mark: [u8; 8] = [0xf7, 0xc0, 0x9d, 0x3b, 0xfa, 0x62, 0xc1, 0x58]

const freed_serial: u64 = 0x6b1d_e847_92c3_5af0

pub fn slots_for(size: Int) -> Int { (size + 15) / 16 * 16 }

fn is_legacy(header: [u8]) -> Bool { header[23] & 0x20 == 0 }

fn header_checksum(header: [u8], address: Int) -> u32 {
  if is_legacy(header) { return crc.crc32(u32(address), header[8..36]) }
  crc.crc32(0, concat([u32(address).le_bytes(), header[8..36]]))
}

fn Stored.checksum(self, header: [u8]) -> u32 {
  if is_legacy(header) { return crc.crc32(@generation, @contents) }
  var register = crc.crc32(header.load_le32(36), @generation.le_bytes())
  for byte in @contents {
    register ^= u32(byte)
    for _ in 0..8 {
      register = (register >> 1) ^ if register & 1 == 1 { 0xe792_105a } else { 0 }
    }
  }

  register
}

fn stored_at(bytes: [u8], address: Int) -> Stored? {
  block = bytes[address..]
  if block[7] == 0 or (block.load_le64(0) ^ mark.load_le64(0)).count_ones() > 8 { return none }

  var stored = Stored { address }
  if block.size < 48 or not block.starts_with(mark) { return stored }
  if block.load_le32(36) != header_checksum(block, address) { return stored }
  role = block[23] >> 6
  name_start = 48 + 8 * Int(block.load_le32(20) & 0x1fff_ffff)
  name_end = name_start + block.load_le32(24)
  contents_end = slots_for(name_end) + block.load_le32(28)
  size = slots_for(contents_end) + if role == 0 { 0 } else { 16 }
  if size > block.size { return stored }

  stored.size = size
  stored.is_legacy = is_legacy(block)
  if role != 0 {
    stored.twin_address = if role == 1 { address + size } else { address - size }
    stored.generation = block.load_le32(size - 16)
  }

  stored.serial = block.load_le64(8)
  if block.load_le32(32) != crc.crc32(0, block[48..name_end]) { return stored }
  name = block[name_start..name_end].utf8() else return stored

  stored.label = Label { name, version: block.load_le32(16) }
  stored.depends_on = block[48..name_start].chunks(8).map(serial => serial.load_le64(0))
  stored.contents = block[slots_for(name_end)..contents_end]
  stored.damage = if block[44] == 0xa5 {
    :bad_contents
  } else if block.load_le32(44) != 0x5ea1_ed5a {
    :unsealed
  } else if block.load_le32(40) != stored.checksum(block) {
    :bad_contents
  } else {
    none
  }

  stored
}

fn all_stored(bytes: [u8]) -> List<Stored> {
  var blocks = List<Stored>(), address = 0
  while address + 16 <= bytes.size {
    var stored = stored_at(bytes, address)
    address += stored?.size else 16
    edit block = stored else continue
    block.is_half_freed = block.damage is some(:bad_header | :bad_contents)
      and block.twin_address is some(twin)
      and bytes.le64(twin + 8) == freed_serial
    blocks.push(block)
  }

  blocks
}

// Counts the valid headers that a pass comes to.
pub fn count_headers(bytes: [u8]) -> Int {
  all_stored(bytes).count(block => block.serial is not none)
}

// Returns the memory with each copy as the legacy edition would have stored it.
pub fn as_legacy(memory: Memory) -> Memory {
  var bytes = copy memory.bytes
  for block in all_stored(memory.bytes).filter(block => block.serial is not none) {
    var header = copy bytes[block.address..block.address + 48]
    header[23] &= ~0x20
    header.store_le32(36, header_checksum(header, block.address))
    if block.damage is none { header.store_le32(40, block.checksum(header)) }
    bytes[block.address..block.address + 48].copy_from(header)
  }

  Memory.of(bytes)
}

fn Stored.has_twin_over(self, address: Int) -> Bool {
  @twin_address is some(start) and start <= address < start + @size
}

// Of the copies that share a serial number, the first of the latest intact ones counts, and a
// current one is later than any legacy one. Otherwise it's the first, leaving out any twin that has
// lost its name. A bad header counts unless it's in a twin.
fn counts(block: Stored, blocks: [Stored]) -> Bool {
  if block.serial is none {
    return not blocks.any(other => other.has_twin_over(block.address))
  }

  if block.is_half_freed { return false }
  copies = blocks.filter(other => other.serial == block.serial and not other.is_half_freed)
  intact = copies.filter(other => other.damage is none)
  latest = intact.map(other => (not other.is_legacy, other.generation)).max()
  best = intact.first_where(other => latest == (not other.is_legacy, other.generation))
    else copies.first_where(other => other.label is not none or other.twin_address is none)
    else copies[0]
  best.address == block.address
}

fn Stored.is_newer_than(self, other: Stored) -> Bool {
  @serial != other.serial
    and (not @is_legacy, @serial else 0) > (not other.is_legacy, other.serial else 0)
}

fn has_sound_twin(block: Stored, blocks: [Stored]) -> Bool {
  blocks.any(other => {
    block.twin_address == other.address
      and other == Stored { ..block, address: other.address, twin_address: block.address }
  })
}

pub fn findings(bytes: [u8]) -> Findings {
  blocks = all_stored(bytes).sorted_by(block => block.serial else 0)
  var found = Findings {}, kept = List<u64>()
  for block in blocks.filter(block => counts(block, blocks)) {
    if block.damage is some(damage) {
      found.report.damaged.push(DamagedBlock { address: block.address, label: block.label, damage })
      if block.label is some(label) { found.losses[label] = :damaged(damage) }
      continue
    }

    (some(serial), some(label)) = (block.serial, block.label) else panic("it's intact")
    if not block.depends_on.all(needed => kept.has(needed)) {
      found.report.orphaned.push(label)
      found.losses[label] = :orphaned
    } else if blocks.any(other => other.label == label and other.is_newer_than(block)) {
      found.report.outdated.push(label)
    } else {
      found.saved[label] = block.contents
      kept.push(serial)
      if block.twin_address is none { continue }
      found.with_spares.add(label)
      if not has_sound_twin(block, blocks) { found.needing_repair.add(label) }
    }
  }

  found
}

// The order of a report's lists isn't promised.
pub fn in_order(take report: Report) -> Report {
  report.damaged.sort_by(block => block.address)
  Report {
    kept: sorted(report.kept),
    outdated: sorted(report.outdated),
    damaged: report.damaged,
    orphaned: sorted(report.orphaned),
    unclaimed: sorted(report.unclaimed),
    repaired: sorted(report.repaired),
  }
}

fn sorted(labels: [Label]) -> List<Label> {
  labels.sorted_by(label => (label.name[..], label.version))
}
