// Makes damage permanent, so that a block that a recovery found bad stays so.

import ../format
import ../memory { Address, Extent, Memory, only_changed }
import ../scan
import ./erasing
import ./layout {
  Damage, bad_contents_flag, contents_checksum_offset, header_size, mark, seal_offset, seal_word,
  serial_offset, slot_size,
}

// A spoiled mark has these bits of its first byte flipped. It still resembles the mark.
const spoiling_bits: u8 = 0x0f

// This is odd, so a scar takes 2^32 steps to come back to any value.
const scar_step: u32 = 0x9e37_79b9

// Keeps a damaged block damaged, in the same way, even if its damage goes away. Its task may make a
// new one, and could otherwise be handed this one later.
pub fn spoil_seal(edit memory: Memory, start: Address, damage: Damage) {
  require start + header_size <= memory.bytes.size
  claim only_changed(
    old memory.bytes,
    memory.bytes,
    start + contents_checksum_offset,
    start + header_size,
  )
  claim if old memory.was_interrupted {
    memory.was_interrupted and memory.bytes == old memory.bytes
  }

  claim memory.bytes == old memory.bytes or memory.bytes.load_le32(start + seal_offset) != seal_word

  spoiled: u32 = if damage is :bad_contents { bad_contents_flag } else { 0 }
  if memory.bytes.load_le32(start + seal_offset) != spoiled {
    memory.store(start + seal_offset, spoiled.le_bytes())
  }

  scar(edit memory, start + contents_checksum_offset)
}

// Keeps a bad header bad, even if its damage goes away. Its serial number and its block's room may
// be given out again, so it could otherwise take a newer block's place.
pub fn spoil_header(edit memory: Memory, at: Address) {
  require at + slot_size <= memory.bytes.size
  claim only_changed(old memory.bytes, memory.bytes, at, at + slot_size)
  claim if old memory.was_interrupted {
    memory.was_interrupted and memory.bytes == old memory.bytes
  }

  claim (memory.was_interrupted and memory.bytes == old memory.bytes)
    or not format.has_mark(memory.bytes, at)

  spoil_mark(edit memory, at)

  // The mark has to go on resembling one, so it can't always be made worse than the damage did.
  scar(edit memory, at + serial_offset)
}

fn spoil_mark(edit memory: Memory, at: Address) {
  require at + slot_size <= memory.bytes.size
  claim only_changed(old memory.bytes, memory.bytes, at, at + 1)
  claim if memory.was_interrupted {
    memory.bytes == old memory.bytes
  } else {
    not old memory.was_interrupted and not format.has_mark(memory.bytes, at)
  }

  if (memory.bytes.load_le64(at) ^ mark).count_ones() < spoiling_bits.count_ones() {
    memory.store(at, [u8.wrap(mark) ^ spoiling_bits])
  }
}

// Clears the room of a copy that wasn't found, and scars its serial number, so that undoing its
// damage can't mend it.
pub fn wipe(edit memory: Memory, extent: Extent) {
  require extent.start + slot_size <= extent.end <= memory.bytes.size
  claim scan.stays_blank(old memory, memory, extent)

  erasing.clear(edit memory, extent.start, extent.start + serial_offset)
  scar(edit memory, extent.start + serial_offset)
  for slot in 1..extent.size() / slot_size {
    memory.store(extent.start + slot * slot_size, [u8(0); slot_size])
  }
}

// Changes 4 bytes, whatever they were and however often it's been done. Storing a fixed value
// wouldn't do, since the damage may have left just that, and undoing it would then mend the block.
fn scar(edit memory: Memory, at: Address) {
  require at + 4 <= memory.bytes.size
  claim memory.was_interrupted or memory.bytes.load_le32(at) != (old memory.bytes).load_le32(at)

  memory.store(at, (memory.bytes.load_le32(at) +% scar_step).le_bytes())
}
