// Erases blocks, so that they never come back.
//
// Free space keeps most of an erased header's bytes. Damage may put a mark back, and a later
// block's contents may be anything, which a pass searches if that block's header is damaged. A
// header is only valid with both its mark and its checksum, and four things keep those apart:
//
// 1. A mark is made and unmade by its last byte, so each takes one step. If it were the first, a
//    later block's contents could stop just after it, and complete a mark that a reset had left.
// 2. `erase` zeroes the checksum as well, so a mark alone doesn't bring the header back.
// 3. A reset or an earlier release may have left the checksum. So before a block is stored, the
//    `erase_leftovers_` functions zero what it won't overwrite, in its room and just after it.
// 4. Its contents are then stored backward, so a mark in them is never followed by what was there
//    before.

import ../format
import ../memory { Address, Extent, Memory, only_changed }
import ../scan
import ./layout {
  Place, commit_offset, header_checksum_offset, header_size, resembles_mark, serial_offset,
  slot_size,
}

// A note is this in place of a serial number.
const freed_serial: u64 = 0x6b1d_e847_92c3_5af0

// Makes an extent free space. Contents can look like a header, so every mark in it is cleared. The
// block's own goes last, as it's what hides the others from a scan.
pub fn erase(edit memory: Memory, extent: Extent) {
  spec is_plain = extent.is_aligned() and scan.is_plain(old memory.bytes, extent)
  require extent.end <= memory.bytes.size
  claim only_changed(old memory.bytes, memory.bytes, extent.start, extent.end)
  claim memory.was_interrupted or not old memory.was_interrupted
  claim if not memory.was_interrupted and extent.is_aligned() {
    scan.is_blank(memory.bytes, extent)
  }

  claim if old memory.was_interrupted { memory.bytes == old memory.bytes }
  claim scan.stays_blank(old memory, memory, extent)
  claim if is_plain {
    memory.bytes == old memory.bytes or scan.is_blank(memory.bytes, extent)
  }

  for slot in reverse 0..extent.size() / slot_size {
    invariant if is_plain {
      memory.bytes == old memory.bytes or (slot == 0 and scan.is_blank(memory.bytes, extent))
    }

    invariant memory.was_interrupted or every done in slot..extent.size() / slot_size {
      not format.has_mark(memory.bytes, extent.start + done * slot_size)
    }

    at = extent.start + slot * slot_size
    if resembles_mark(memory.bytes.load_le64(at)) { erase_mark(edit memory, at) }
    prove memory.was_interrupted or not format.has_mark(memory.bytes, at)
  }

  checksum_start = extent.start + header_checksum_offset
  if extent.size() >= header_size { zero(edit memory, checksum_start, checksum_start + 4) }
}

fn erase_mark(edit memory: Memory, at: Address) {
  claim only_changed(old memory.bytes, memory.bytes, at, at + 8)
  claim if old memory.was_interrupted { memory.bytes == old memory.bytes }
  claim memory.was_interrupted or not old memory.was_interrupted
  claim (memory.was_interrupted and memory.bytes == old memory.bytes)
    or not format.has_mark(memory.bytes, at)

  memory.store(at + commit_offset, [0])
  memory.store(at, [u8(0); commit_offset])
}

// Readies a new copy's room, before its header is stored.
internal fn erase_leftovers_in(edit memory: Memory, place: Place) {
  require place.extent.end <= memory.bytes.size
  proved require place.extent.end - place.contents_start - place.contents_size <= 2 * slot_size
  claim only_changed(old memory.bytes, memory.bytes, place.extent.start, place.extent.end)
  claim memory.was_interrupted or not old memory.was_interrupted

  zero(edit memory, place.contents_start + place.contents_size, place.extent.end)

  // A slot that's only partly stored could otherwise come to resemble a mark, and be reported.
  start = place.extent.start
  for slot in 1..(place.contents_start - start) / slot_size {
    at = start + slot * slot_size + commit_offset
    zero(edit memory, at, at + 1)
  }
}

// Readies the free space that follows a new block. A header spans three slots, so an earlier one in
// the block's last two has its checksum here.
pub fn erase_leftovers_after(edit memory: Memory, following: Extent) {
  require following.end <= memory.bytes.size
  claim scan.stays_blank(old memory, memory, following)

  for slot in 0..min(2, following.size() / slot_size) {
    at = following.start + slot * slot_size + header_checksum_offset % slot_size
    zero(edit memory, at, at + 4)
  }
}

// Erasing a copy can change its contents before its mark goes. A note, in the room of the twin that
// was erased before it, keeps a reset at that moment from being reported as damage.
pub fn write_note(edit memory: Memory, erased: Extent) {
  require erased.start + slot_size <= erased.end <= memory.bytes.size
  claim scan.stays_blank(old memory, memory, erased)

  memory.store(erased.start + serial_offset, freed_serial.le_bytes())
}

// A note outlasts its block, and would speak for any copy that was later stored next to it. This
// leaves the half of it where there may be a scar.
pub fn erase_note(edit memory: Memory, room: Extent) {
  require room.start + slot_size <= room.end <= memory.bytes.size
  claim scan.stays_blank(old memory, memory, room)

  zero(edit memory, room.start + serial_offset + 4, room.start + slot_size)
}

pub fn has_note(bytes: [u8], room: Extent) -> Bool {
  bytes.le64(room.start + serial_offset) == freed_serial
}

// Makes a few bytes zeros, unless they are already. Going backward never leaves the like of a mark.
internal fn zero(edit memory: Memory, start: Address, end: Address) {
  require start <= end <= memory.bytes.size, end - start <= 2 * slot_size

  zeros = [u8(0); 2 * slot_size]
  if memory.bytes[start..end] != zeros[..end - start] {
    memory.store_backward(start, zeros[..end - start])
  }
}
