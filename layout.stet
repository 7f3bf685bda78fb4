// How one block is laid out in memory, and the order in which its bytes have to be stored.
//
// Memory is divided into slots of 16 bytes, and a block takes a run of them. Free space has no
// headers: it's whatever no block covers. Numbers are little-endian, and checksums are CRC-32,
// though that of the contents has a polynomial of its own.
//
//   offset  size
//    0       8    the mark, which says that a block starts here
//    8       8    the serial number
//   16       4    the version
//   20       4    the number of dependencies, below one bit for the edition and two for the role
//   24       4    the size of the name
//   28       4    the size of the contents
//   32       4    the checksum of the tag
//   36       4    the checksum of the block's address, and of offsets 8 to 36
//   40       4    the checksum of the contents
//   44       4    the seal, which is zero during an update, and 0xa5 once the contents are found bad
//   48            the tag: each dependency's serial number, and then the name
//                 the contents, from the start of the next slot
//
// The header has a checksum of its own so that its sizes can be trusted before they're followed.
//
// A block with a spare is stored twice in a row, and the two copies are each other's twins. Their
// roles are 1 and 2, so either header says where the other copy is. Each ends with one more slot,
// whose first 4 bytes are its generation. Any other block's role and generation are 0.
//
// The checksum of the contents starts from that of the generation, which starts from the header's.
//
// Each new block is in edition 1, and one in edition 0 stays so until it's replaced. There, each
// checksum is a CRC-32, and starts from the address or the generation itself. That's weaker, since
// what a CRC starts from is only XORed with the first 4 bytes, and a change to both cancels out.

import crc
import ./format
import ./scan
import ./memory { Address, Extent, Memory, only_changed }

pub const slot_size = 16
pub const header_size = 48

// The mark's last byte is the one that makes or unmakes a block. If it were the first, a later
// block's contents could stop just after it, and so complete a mark that a reset had left.
const commit_offset = 7

const serial_offset = 8
const version_offset = 16
const dependency_count_offset = 20
const name_size_offset = 24
const contents_size_offset = 28
const tag_checksum_offset = 32
const header_checksum_offset = 36
const contents_checksum_offset = 40
const seal_offset = 44

const serial_size = 8

// No memory has room for this many dependencies, so the edition and the role are stored as
// multiples of them.
const edition_unit = 1 << 29
const role_unit = 1 << 30

// These bytes aren't UTF-8, so no name has them.
const mark: u64 = 0x58c1_62fa_3b9d_c0f7
const seal_word: u32 = 0x5ea1_ed5a

// All records that end with their own CRC have the same CRC, so contents need a polynomial that no
// common standard uses. This one is primitive, as CRC-32's is, so it has the same reach.
const contents_crc = crc.Crc.of(0xe792_105a)

// Only the seal's first byte is compared with this, so that it takes effect in one step.
const bad_contents_flag: u8 = 0xa5

// A word that's this close to the mark is taken for a damaged one. That covers any one wrong byte,
// except a last byte of zero. Noise comes as close in about one slot in 3.6 billion.
const max_wrong_mark_bits = 8

// A spoiled mark has these bits of its first byte flipped. It still resembles the mark.
const spoiling_bits: u8 = 0x0f

// This is odd, so a scar takes 2^32 steps to come back to any value.
const scar_step: u32 = 0x9e37_79b9

// A copy that's been erased has this serial number, if its twin was to be erased next.
const freed_serial: u64 = 0x6b1d_e847_92c3_5af0

// Each allocation gets a higher one than any in the memory. Dependencies are stored by serial
// number, so that a new block can't stand in for a lost one that had the same name.
pub type Serial = u64

// What a task knows its block by. The version is that of the contents' format.
pub data Label { name: Text, version: u32 }

pub data Tag { label: Label, depends_on: List<Serial> }

// Whether a block is stored once, or else which of its two copies this is.
pub table Role | code: u8 | trailer_size: u8 {
  single       | 0        | 0
  first        | 1        | 16
  second       | 2        | 16
}

// Which of the two ways to work out its checksums a block uses.
pub table Edition | code: u8 {
  legacy          | 0
  current         | 1
}

// Counts the seals of a block with a spare, to tell which of two sound copies is the later. It
// starts over after the largest, which only lets the older copy win until that seal has finished.
pub type Generation = u32

// Where one copy of a block is. Its header is at the start of the extent.
pub data Place {
  extent: Extent,
  contents_start: Address,
  contents_size: Address,
  role: Role,
  edition: Edition,
}
  where extent.start + header_size <= contents_start
    and contents_start + contents_size + role.trailer_size <= extent.end

pub type Damage = bad_header | unsealed | bad_contents

// A damaged block has no tag if the damage was to that.
pub type Condition = intact(Tag) | damaged(Tag?, Damage)

pub data Found { serial: Serial, place: Place, condition: Condition, generation: Generation = 0 }

pub type Reading = nothing | bad_header | block(Found)

pub fn Found.label(self) -> Label? {
  if @condition is :intact(tag) | :damaged(some(tag), _) { tag.label } else { none }
}

// Of two sound copies of a block, this is higher for the one that was sealed later.
pub fn Found.recency(self) -> Int { (Int(@place.edition.code) << 32) + @generation }

pub spec fn Found.is_true_of(self, bytes: [u8]) -> Bool {
  @place.extent.end <= bytes.size and format.describes(self, @place.extent.of(bytes))
}

// Returns how many bytes of memory one copy of a block takes.
pub fn block_size(
  name_size: Size,
  dependency_count: Size,
  contents_size: Size,
  role: Role = :single,
) -> Int {
  contents_offset(name_size, dependency_count)
    + contents_size.round_up(slot_size)
    + role.trailer_size
}

fn contents_offset(name_size: Size, dependency_count: Size) -> Int {
  header_size + (dependency_count * serial_size + name_size).round_up(slot_size)
}

pub fn Place.contents(self, bytes: [u8]) -> [u8] {
  require @extent.end <= bytes.size

  bytes[@contents_start..@contents_start + @contents_size]
}

pub fn Place.generation(self, bytes: [u8]) -> Generation {
  require @extent.end <= bytes.size

  if @role is :single { 0 } else { bytes.load_le32(@extent.end - slot_size) }
}

// Where this copy's header says that the other one is.
pub fn Place.twin(self) -> Place? {
  if @role is :single { return none }
  shift = if @role is :first { Int(@extent.size()) } else { -Int(@extent.size()) }
  start = try Address.of(@extent.start + shift)
  end = try Address.of(@extent.end + shift)
  Place {
    extent: Extent { start, end },
    contents_start: @contents_start + shift,
    contents_size: @contents_size,
    role: if @role is :first { :second } else { :first },
    edition: @edition,
  }
}

// All that a block takes up, if this is one of its copies.
pub spec fn Place.room(self, has_spare: Bool) -> Extent {
  opaque

  claim @extent.is_in(result) and (has_spare or result == @extent)

  if has_spare and @twin() is some(twin) {
    Extent { start: min(@extent.start, twin.extent.start), end: max(@extent.end, twin.extent.end) }
  } else {
    @extent
  }
}

pub proof fn same_contents(place: Place, before: [u8], after: [u8]) {
  require place.extent.end <= before.size, place.extent.of(after) == place.extent.of(before)
  claim place.extent.end <= after.size and place.contents(after) == place.contents(before)
}

// Whether the other place is this copy's twin, with the same generation and contents.
pub fn Place.is_mirrored_by(self, other: Place, bytes: [u8]) -> Bool {
  require @extent.end <= bytes.size, other.extent.end <= bytes.size

  @twin() == other
    and @generation(bytes) == other.generation(bytes)
    and @contents(bytes) == other.contents(bytes)
}

// Stores a sealed block in an extent of just its size. A copy's generation follows the one given.
pub fn write_block(
  edit memory: Memory,
  extent: Extent,
  serial: Serial,
  tag: Tag,
  contents: [u8],
  role: Role = :single,
  previous: Generation = 0,
) -> Place {
  require extent.end <= memory.bytes.size
  require extent.size() == block_size(tag.label.name.size, tag.depends_on.size, contents.size, role)
  claim result.extent == extent and result.role == role and format.fits(result, tag)
  claim result.edition is :current
  claim only_changed(old memory.bytes, memory.bytes, extent.start, extent.end)
  claim if not memory.was_interrupted {
    block = extent.of(memory.bytes)
    format.is_stored(block, serial, result, tag)
      and format.is_intact(block)
      and result.contents(memory.bytes) == contents
  }

  contents_start = extent.start + contents_offset(tag.label.name.size, tag.depends_on.size)
  place = Place { extent, contents_start, contents_size: contents.size, role, edition: :current }
  write_header(edit memory, place, serial, tag)

  // The contents come after the header, so that a scan steps over them whatever they look like.
  // They're stored backward, so that a mark in them is never followed by what was there before.
  spec before = extent.of(memory.bytes)
  memory.store_backward(contents_start, contents)
  if role is not :single { memory.store(extent.end - slot_size, previous.le_bytes()) }
  proof format.update_keeps_block(before, extent.of(memory.bytes), place)
  seal(edit memory, place)
  place
}

// Stores a block's other copy, where there's none. The block itself is only read.
pub fn write_spare(edit memory: Memory, place: Place, spare: Place, serial: Serial, tag: Tag) {
  require place.extent.end <= memory.bytes.size, spare.extent.end <= memory.bytes.size
  proved require place.twin() == spare and format.fits(place, tag)
  claim only_changed(old memory.bytes, memory.bytes, spare.extent.start, spare.extent.end)
  claim if not memory.was_interrupted {
    block = spare.extent.of(memory.bytes)
    not old memory.was_interrupted
      and format.is_stored(block, serial, spare, tag)
      and format.is_intact(block)
      and spare.contents(memory.bytes) == place.contents(old memory.bytes)
  }

  write_header(edit memory, spare, serial, tag)
  update_spare(edit memory, place, spare)
}

// Gives the other copy the contents of a block that's sealed, and seals it too.
pub fn update_spare(edit memory: Memory, place: Place, spare: Place) {
  require place.extent.end <= memory.bytes.size, spare.extent.end <= memory.bytes.size
  proved require place.twin() == spare
  claim only_changed(old memory.bytes, memory.bytes, spare.extent.start, spare.extent.end)
  claim if not memory.was_interrupted {
    (before, after) = (spare.extent.of(old memory.bytes), spare.extent.of(memory.bytes))
    not old memory.was_interrupted
      and format.has_seal(after)
      and format.is_same_block(before, after, spare)
      and spare.contents(memory.bytes) == place.contents(old memory.bytes)
  }

  spec before = spare.extent.of(memory.bytes)
  generation = place.generation(memory.bytes)
  memory.store(spare.extent.start + seal_offset, u32(0).le_bytes())
  memory.copy_within(place.contents_start, spare.contents_start, place.contents_size)
  proof format.update_keeps_block(before, spare.extent.of(memory.bytes), spare)
  store_seal(edit memory, spare, generation)
}

fn write_header(edit memory: Memory, place: Place, serial: Serial, tag: Tag) {
  require place.extent.end <= memory.bytes.size
  proved require format.fits(place, tag)
  claim only_changed(old memory.bytes, memory.bytes, place.extent.start, place.extent.end)
  claim if not memory.was_interrupted {
    block = place.extent.of(memory.bytes)
    not old memory.was_interrupted
      and format.is_stored(block, serial, place, tag)
      and not format.has_seal(block)
  }

  start = place.extent.start
  header = encode_header(place, serial, tag)

  // The padding may have part of an earlier header, which the contents could complete.
  clear(edit memory, place.contents_start + place.contents_size, place.extent.end)

  // A slot that's only partly stored could otherwise come to resemble a mark, and be reported.
  for slot in 1..(place.contents_start - start) / slot_size {
    at = start + slot * slot_size + commit_offset
    clear(edit memory, at, at + 1)
  }

  // The mark's last byte stays zero until the rest is in place, so no reset leaves half a header.
  memory.store(start + commit_offset, [0])
  memory.store(start, header[..commit_offset])
  memory.store(start + serial_offset, header[serial_offset..])
  write_tag(edit memory, start + header_size, tag)
  memory.store(start + commit_offset, [header[commit_offset]])
  prove if not memory.was_interrupted {
    format.is_stored(place.extent.of(memory.bytes), serial, place, tag)
      and not format.has_seal(place.extent.of(memory.bytes))
  } by {
    format.header_and_tag_make_a_block(place.extent.of(memory.bytes), header, serial, place, tag)
  }
}

// A header spans three slots, so an earlier one in a new block's last two ends in the free space
// that follows. Without its checksum, the block's contents can't complete it.
pub fn clear_overhang(edit memory: Memory, following: Extent) {
  require following.end <= memory.bytes.size
  claim scan.stays_blank(old memory, memory, following)

  for slot in 0..min(2, following.size() / slot_size) {
    at = following.start + slot * slot_size + header_checksum_offset % slot_size
    clear(edit memory, at, at + 4)
  }
}

// Makes a few bytes zeros, unless they are already. Going backward never leaves the like of a mark.
fn clear(edit memory: Memory, start: Address, end: Address) {
  require start <= end <= memory.bytes.size, end - start <= 2 * slot_size

  zeros = [u8(0); 2 * slot_size]
  if memory.bytes[start..end] != zeros[..end - start] {
    memory.store_backward(start, zeros[..end - start])
  }
}

fn write_tag(edit memory: Memory, start: Address, tag: Tag) {
  spec end = start + format.tag_bytes(tag).size
  proved require end <= memory.bytes.size
  claim only_changed(old memory.bytes, memory.bytes, start, end)
  claim if not memory.was_interrupted {
    not (old memory.was_interrupted) and appears_at(memory.bytes, format.tag_bytes(tag), start)
  }

  for i, dependency in tag.depends_on {
    invariant only_changed(old memory.bytes, memory.bytes, start, end)
    invariant if not memory.was_interrupted {
      not (old memory.was_interrupted)
        and appears_at(memory.bytes, format.serial_bytes(tag.depends_on[..i]), start)
    }

    memory.store(start + i * serial_size, dependency.le_bytes())
  }

  memory.store(start + tag.depends_on.size * serial_size, tag.label.name)
}

fn encode_header(place: Place, serial: Serial, tag: Tag) -> [u8; header_size] {
  require tag.depends_on.size < edition_unit
  claim format.is_new_header(result, place, serial, tag)

  var tag_checksum = u32(0)
  for i, dependency in tag.depends_on {
    invariant tag_checksum == crc.crc32_of(0, format.serial_bytes(tag.depends_on[..i]))

    tag_checksum = crc.crc32(tag_checksum, dependency.le_bytes())
  }

  kind = Int(place.role.code) * role_unit + Int(place.edition.code) * edition_unit
  var header = [u8(0); header_size]
  header.store_le64(0, mark)
  header.store_le64(serial_offset, serial)
  header.store_le32(version_offset, tag.label.version)
  header.store_le32(dependency_count_offset, u32(kind + tag.depends_on.size))
  header.store_le32(name_size_offset, u32(tag.label.name.size))
  header.store_le32(contents_size_offset, u32(place.contents_size))
  header.store_le32(tag_checksum_offset, crc.crc32(tag_checksum, tag.label.name))
  header.store_le32(header_checksum_offset, header_checksum(place.extent.start, header))
  header
}

// The address keeps a copy of a header from being valid anywhere else.
fn header_checksum(at: Address, header: [u8]) -> u32 {
  require header.size == header_size

  seed = match read_edition(header) {
    :legacy => u32(at)
    :current => crc.crc32(0, u32(at).le_bytes())
  }

  crc.crc32(seed, header[serial_offset..header_checksum_offset])
}

// The header's checksum keeps this one from being valid in any other copy.
fn contents_checksum(header: [u8], generation: Generation, contents: [u8]) -> u32 {
  require header.size == header_size

  if read_edition(header) is :legacy { return crc.crc32(generation, contents) }
  seed = crc.crc32(header.load_le32(header_checksum_offset), generation.le_bytes())
  contents_crc.update_raw(seed, contents)
}

// Breaks the seal first, so that a half-finished update is always noticed, whatever its checksum.
pub fn write_contents(edit memory: Memory, place: Place, offset: Size, data: [u8]) {
  require place.extent.end <= memory.bytes.size, offset + data.size <= place.contents_size
  claim only_changed(old memory.bytes, memory.bytes, place.extent.start, place.extent.end)
  claim if not memory.was_interrupted {
    (before, after) = (place.extent.of(old memory.bytes), place.extent.of(memory.bytes))
    was = place.contents(old memory.bytes)
    place.contents(memory.bytes) == was[..offset] + data + was[offset + data.size..]
      and not format.has_seal(after)
      and format.is_same_block(before, after, place)
  }

  spec before = place.extent.of(memory.bytes)
  memory.store(place.extent.start + seal_offset, u32(0).le_bytes())
  memory.store(place.contents_start + offset, data)
  proof format.update_keeps_block(before, place.extent.of(memory.bytes), place)
}

// A block that's already sealed is left alone, since a new checksum could only hide damage. Returns
// whether there was an update to seal.
pub fn seal(edit memory: Memory, place: Place) -> ignorable Bool {
  require place.extent.end <= memory.bytes.size
  claim only_changed(old memory.bytes, memory.bytes, place.extent.start, place.extent.end)
  claim place.contents(memory.bytes) == place.contents(old memory.bytes)
  claim result or identical(memory, old memory)
  claim result == not format.has_seal(place.extent.of(old memory.bytes))
  claim if not memory.was_interrupted {
    (before, after) = (place.extent.of(old memory.bytes), place.extent.of(memory.bytes))
    format.has_seal(after) and format.is_same_block(before, after, place)
  }

  if memory.bytes.load_le32(place.extent.start + seal_offset) == seal_word { return false }
  generation = if place.role is :single { 0 } else { place.generation(memory.bytes) +% 1 }
  store_seal(edit memory, place, generation)
  true
}

inline fn store_seal(edit memory: Memory, place: Place, generation: Generation) {
  require place.extent.end <= memory.bytes.size
  proved require place.role is not :single or generation == 0
  claim only_changed(old memory.bytes, memory.bytes, place.extent.start, place.extent.end)
  claim place.contents(memory.bytes) == place.contents(old memory.bytes)
  claim if not memory.was_interrupted {
    (before, after) = (place.extent.of(old memory.bytes), place.extent.of(memory.bytes))
    not old memory.was_interrupted
      and format.has_seal(after)
      and format.is_same_block(before, after, place)
  }

  spec before = place.extent.of(memory.bytes)
  start = place.extent.start
  header = memory.bytes[start..start + header_size]
  checksum = contents_checksum(header, generation, place.contents(memory.bytes))
  if place.role is not :single {
    memory.store(place.extent.end - slot_size, generation.le_bytes())
  }

  memory.store(start + contents_checksum_offset, checksum.le_bytes())
  memory.store(start + seal_offset, seal_word.le_bytes())
  proof format.update_keeps_block(before, place.extent.of(memory.bytes), place)
}

// Makes an extent free space. Contents can look like a header, so every mark in it is cleared. The
// block's own goes last, as it's what hides the others from a scan.
pub fn erase(edit memory: Memory, extent: Extent) {
  spec is_plain = extent.is_aligned() and scan.is_plain(old memory.bytes, extent)
  require extent.end <= memory.bytes.size
  claim only_changed(old memory.bytes, memory.bytes, extent.start, extent.end)
  claim memory.was_interrupted or not old memory.was_interrupted
  claim if not memory.was_interrupted and extent.is_aligned() {
    scan.is_blank(memory.bytes, extent)
  }

  claim if old memory.was_interrupted { memory.bytes == old memory.bytes }
  claim scan.stays_blank(old memory, memory, extent)
  claim if is_plain {
    memory.bytes == old memory.bytes or scan.is_blank(memory.bytes, extent)
  }

  for slot in reverse 0..extent.size() / slot_size {
    invariant if is_plain {
      memory.bytes == old memory.bytes or (slot == 0 and scan.is_blank(memory.bytes, extent))
    }

    invariant memory.was_interrupted or every done in slot..extent.size() / slot_size {
      not format.has_mark(memory.bytes, extent.start + done * slot_size)
    }

    at = extent.start + slot * slot_size
    if resembles_mark(memory.bytes.load_le64(at)) { clear_mark(edit memory, at) }
    prove memory.was_interrupted or not format.has_mark(memory.bytes, at)
  }

  // Otherwise damage that put the mark back would be enough to bring the block back.
  checksum_start = extent.start + header_checksum_offset
  if extent.size() >= header_size { clear(edit memory, checksum_start, checksum_start + 4) }
}

// Erasing a copy can change its contents before its mark goes. This note, in the room of the twin
// that was erased before it, keeps a reset at that moment from being reported as damage.
pub fn note_freeing(edit memory: Memory, erased: Extent) {
  require erased.start + slot_size <= erased.end <= memory.bytes.size
  claim scan.stays_blank(old memory, memory, erased)

  memory.store(erased.start + serial_offset, freed_serial.le_bytes())
}

// A note outlasts its block, and would speak for any copy that was later stored next to it. This
// leaves the half of it where there may be a scar.
pub fn clear_note(edit memory: Memory, room: Extent) {
  require room.start + slot_size <= room.end <= memory.bytes.size
  claim scan.stays_blank(old memory, memory, room)

  clear(edit memory, room.start + serial_offset + 4, room.start + slot_size)
}

// The copy that's erased last is always sealed.
pub fn Found.is_half_freed(self, bytes: [u8]) -> Bool {
  @condition is :damaged(_, :bad_header | :bad_contents)
    and @place.twin() is some(twin)
    and bytes.le64(twin.extent.start + serial_offset) == freed_serial
}

// Changes 4 bytes, whatever they were and however often it's been done. Storing a fixed value
// wouldn't do, since the damage may have left just that, and undoing it would then mend the block.
fn scar(edit memory: Memory, at: Address) {
  require at + 4 <= memory.bytes.size
  claim memory.was_interrupted or memory.bytes.load_le32(at) != (old memory.bytes).load_le32(at)

  memory.store(at, (memory.bytes.load_le32(at) +% scar_step).le_bytes())
}

// Clears the room of a copy that wasn't found, and scars its serial number, so that undoing its
// damage can't mend it.
pub fn wipe(edit memory: Memory, extent: Extent) {
  require extent.start + slot_size <= extent.end <= memory.bytes.size
  claim scan.stays_blank(old memory, memory, extent)

  clear(edit memory, extent.start, extent.start + serial_offset)
  scar(edit memory, extent.start + serial_offset)
  for slot in 1..extent.size() / slot_size {
    memory.store(extent.start + slot * slot_size, [u8(0); slot_size])
  }
}

// Keeps a damaged block damaged, in the same way, even if its damage goes away. Its task may make a
// new one, and could otherwise be handed this one later.
pub fn spoil_seal(edit memory: Memory, start: Address, damage: Damage) {
  require start + header_size <= memory.bytes.size
  claim only_changed(
    old memory.bytes,
    memory.bytes,
    start + contents_checksum_offset,
    start + header_size,
  )
  claim if old memory.was_interrupted {
    memory.was_interrupted and memory.bytes == old memory.bytes
  }

  claim memory.bytes == old memory.bytes or memory.bytes.load_le32(start + seal_offset) != seal_word

  spoiled: u32 = if damage is :bad_contents { bad_contents_flag } else { 0 }
  if memory.bytes.load_le32(start + seal_offset) != spoiled {
    memory.store(start + seal_offset, spoiled.le_bytes())
  }

  scar(edit memory, start + contents_checksum_offset)
}

// Keeps a bad header bad, even if its damage goes away. Its serial number and its block's room may
// be given out again, so it could otherwise take a newer block's place.
pub fn spoil_header(edit memory: Memory, at: Address) {
  require at + slot_size <= memory.bytes.size
  claim only_changed(old memory.bytes, memory.bytes, at, at + slot_size)
  claim if old memory.was_interrupted {
    memory.was_interrupted and memory.bytes == old memory.bytes
  }

  claim (memory.was_interrupted and memory.bytes == old memory.bytes)
    or not format.has_mark(memory.bytes, at)

  spoil_mark(edit memory, at)

  // The mark has to go on resembling one, so it can't always be made worse than the damage did.
  scar(edit memory, at + serial_offset)
}

fn spoil_mark(edit memory: Memory, at: Address) {
  require at + slot_size <= memory.bytes.size
  claim only_changed(old memory.bytes, memory.bytes, at, at + 1)
  claim if memory.was_interrupted {
    memory.bytes == old memory.bytes
  } else {
    not old memory.was_interrupted and not format.has_mark(memory.bytes, at)
  }

  if (memory.bytes.load_le64(at) ^ mark).count_ones() < spoiling_bits.count_ones() {
    memory.store(at, [u8.wrap(mark) ^ spoiling_bits])
  }
}

fn clear_mark(edit memory: Memory, at: Address) {
  claim only_changed(old memory.bytes, memory.bytes, at, at + 8)
  claim if old memory.was_interrupted { memory.bytes == old memory.bytes }
  claim memory.was_interrupted or not old memory.was_interrupted
  claim (memory.was_interrupted and memory.bytes == old memory.bytes)
    or not format.has_mark(memory.bytes, at)

  memory.store(at + commit_offset, [0])
  memory.store(at, [u8(0); commit_offset])
}

// A last byte of zero means that the header was being stored or erased.
fn resembles_mark(word: u64) -> Bool {
  (word ^ mark).count_ones() <= max_wrong_mark_bits and word >> 56 != 0
}

// Whether the block is later than this serial number, and has this label as far as its header says.
pub fn may_supersede(block: [u8], serial: Serial, label: Label) -> Bool {
  claim if format.has_mark(block, 0) and format.supersedes(block, serial, label) { result }

  block.size >= header_size
    and block.load_le64(0) == mark
    and block.load_le64(serial_offset) > serial
    and block.load_le32(version_offset) == label.version
    and block.load_le32(name_size_offset) == label.name.size
}

// Says what starts in a slot. The bytes may be anything.
pub fn read_slot(bytes: [u8], at: Address) -> Reading {
  require at + slot_size <= bytes.size <= memory.max_size
  claim never panics
  claim if result is :block(found) { found.place.extent.start == at and found.is_true_of(bytes) }
  claim format.block_at(bytes, at).size
    == if result is :block(found) { found.place.extent.size() } else { 0 }
  claim (result is :nothing) == not format.resembles_mark(bytes, at)

  // It looks past a header's 48 bytes only if that's valid, and then at just that block, once.
  spec block = format.block_at(bytes, at)
  claim before read_condition(given, _) { given == block and block.size > 0 }
  claim read_condition.calls.size == if result is :block(_) { 1 } else { 0 }
  claim before read_place(header, _, _) { header.size == header_size }
  claim read_place.calls.size <= 1

  if not resembles_mark(bytes.load_le64(at)) { return :nothing }
  header = bytes.slice(at, at + header_size) else return :bad_header
  place = read_place(header, at, bytes.size) else return :bad_header
  serial = header.load_le64(serial_offset)
  proof format.header_decides_size(bytes, at, place.extent.end)
  condition = read_condition(bytes[at..place.extent.end], place)
  :block(Found { serial, place, condition, generation: place.generation(bytes) })
}

fn read_place(header: [u8], at: Address, memory_size: Address) -> Place? {
  require header.size == header_size

  if header.load_le64(0) != mark { return none }
  if header.load_le32(header_checksum_offset) != header_checksum(at, header) { return none }

  name_size = header.load_le32(name_size_offset)
  dependency_count = header.load_le32(dependency_count_offset) % edition_unit
  role: Role = match header.load_le32(dependency_count_offset) / role_unit {
    0 => :single
    1 => :first
    else => :second
  }

  contents_size = header.load_le32(contents_size_offset)
  end = at + block_size(name_size, dependency_count, contents_size, role)
  if end > memory_size { return none }

  contents_start = at + contents_offset(name_size, dependency_count)
  edition = read_edition(header)
  Place { extent: Extent { start: at, end }, contents_start, contents_size, role, edition }
}

fn read_edition(header: [u8]) -> Edition {
  require header.size == header_size

  is_legacy = header.load_le32(dependency_count_offset) % role_unit < edition_unit
  if is_legacy { :legacy } else { :current }
}

pub fn read_condition(block: [u8], place: Place) -> Condition {
  require block.size == place.extent.size()

  header = block[..header_size]
  start = place.contents_start - place.extent.start
  tag = read_tag(header, block[header_size..start]) else return :damaged(none, :bad_header)

  if header[seal_offset] == bad_contents_flag { return :damaged(tag, :bad_contents) }
  if header.load_le32(seal_offset) != seal_word { return :damaged(tag, :unsealed) }
  generation = if place.role is :single { 0 } else { block.load_le32(block.size - slot_size) }
  contents = block[start..start + place.contents_size]
  if header.load_le32(contents_checksum_offset) != contents_checksum(header, generation, contents) {
    return :damaged(tag, :bad_contents)
  }

  :intact(tag)
}

fn read_tag(header: [u8], padded: [u8]) -> Tag? {
  require header.size == header_size

  name_start = Int(header.load_le32(dependency_count_offset) % edition_unit) * serial_size
  encoded = try padded.slice(0, name_start + header.load_le32(name_size_offset))
  if header.load_le32(tag_checksum_offset) != crc.crc32(0, encoded) { return none }

  name = try encoded[name_start..].utf8()
  Tag {
    label: Label { name, version: header.load_le32(version_offset) },
    depends_on: encoded[..name_start].load_le64s(serial => serial),
  }
}
