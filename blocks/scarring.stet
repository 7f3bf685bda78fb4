// Makes damage permanent, so that a copy that a recovery found bad stays so, even if the damage
// goes away. Its task may have started afresh by then, and mustn't be handed the old contents.
//
// There's a scar for each thing that a pass can find: a damaged copy, a bad header, or nothing
// where a copy should be. The first two are reported just as they were before.

import ../format
import ../memory { Address, Extent, Memory, only_changed }
import ../scan
import ./erasing
import ./layout {
  Damage, bad_contents_flag, contents_checksum_offset, header_size, mark, seal_offset, seal_word,
  serial_offset, slot_size,
}

// A broken mark has these bits of its first byte flipped. It still resembles the mark.
const breaking_bits: u8 = 0x0f

// This is odd, so a scar takes 2^32 steps to come back to any value.
const scar_step: u32 = 0x9e37_79b9

// Scars a damaged copy whose header is valid. Its seal goes on saying what kind of damage it had.
pub fn scar_copy(edit memory: Memory, start: Address, damage: Damage) {
  require start + header_size <= memory.bytes.size
  claim only_changed(
    old memory.bytes,
    memory.bytes,
    start + contents_checksum_offset,
    start + header_size,
  )
  claim if old memory.was_interrupted {
    memory.was_interrupted and memory.bytes == old memory.bytes
  }

  claim memory.bytes == old memory.bytes or memory.bytes.load_le32(start + seal_offset) != seal_word

  broken_seal: u32 = if damage is :bad_contents { bad_contents_flag } else { 0 }
  if memory.bytes.load_le32(start + seal_offset) != broken_seal {
    memory.store(start + seal_offset, broken_seal.le_bytes())
  }

  change_word(edit memory, start + contents_checksum_offset)
}

// Scars a bad header. Its serial number and its block's room may be given out again, so it could
// otherwise heal and take a newer block's place.
pub fn scar_header(edit memory: Memory, at: Address) {
  require at + slot_size <= memory.bytes.size
  claim only_changed(old memory.bytes, memory.bytes, at, at + slot_size)
  claim if old memory.was_interrupted {
    memory.was_interrupted and memory.bytes == old memory.bytes
  }

  claim (memory.was_interrupted and memory.bytes == old memory.bytes)
    or not format.has_mark(memory.bytes, at)

  break_mark(edit memory, at)

  // The mark has to go on resembling one, so it can't always be made worse than the damage did.
  change_word(edit memory, at + serial_offset)
}

fn break_mark(edit memory: Memory, at: Address) {
  require at + slot_size <= memory.bytes.size
  claim only_changed(old memory.bytes, memory.bytes, at, at + 1)
  claim if memory.was_interrupted {
    memory.bytes == old memory.bytes
  } else {
    not old memory.was_interrupted and not format.has_mark(memory.bytes, at)
  }

  if (memory.bytes.load_le64(at) ^ mark).count_ones() < breaking_bits.count_ones() {
    memory.store(at, [u8.wrap(mark) ^ breaking_bits])
  }
}

// Scars the room of a copy that wasn't found, and leaves the rest of that room as zeros.
pub fn scar_missing_copy(edit memory: Memory, extent: Extent) {
  require extent.start + slot_size <= extent.end <= memory.bytes.size
  claim scan.stays_blank(old memory, memory, extent)

  erasing.zero(edit memory, extent.start, extent.start + serial_offset)
  change_word(edit memory, extent.start + serial_offset)
  for slot in 1..extent.size() / slot_size {
    memory.store(extent.start + slot * slot_size, [u8(0); slot_size])
  }
}

// Changes 4 bytes, whatever they were and however often it's been done. Storing a fixed value
// wouldn't do, since the damage may have left just that, and undoing it would then mend the block.
fn change_word(edit memory: Memory, at: Address) {
  require at + 4 <= memory.bytes.size
  claim memory.was_interrupted or memory.bytes.load_le32(at) != (old memory.bytes).load_le32(at)

  memory.store(at, (memory.bytes.load_le32(at) +% scar_step).le_bytes())
}
