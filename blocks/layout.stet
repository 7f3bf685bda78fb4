// How one block is laid out in memory. The other modules here read and change it.
//
// Memory is divided into slots of 16 bytes, and a block takes a run of them. Free space has no
// headers: it's whatever no block covers. Numbers are little-endian, and checksums are CRC-32,
// though that of the contents has a polynomial of its own.
//
//   offset  size
//    0       8    the mark, which says that a block starts here
//    8       8    the serial number
//   16       4    the version
//   20       4    the form: two bits of role, above one of edition, above the dependency count
//   24       4    the size of the name
//   28       4    the size of the contents
//   32       4    the checksum of the tag
//   36       4    the checksum of the block's address, and of offsets 8 to 36
//   40       4    the checksum of the contents
//   44       4    the seal, which is zero during an update, and 0xa5 if the contents were found bad
//   48            the tag: each dependency's serial number, and then the name
//                 the contents, from the start of the next slot
//
// These may be stored over the header of a copy that's been erased or found bad:
//
//    0       1    a scar on the mark, if a recovery found the header bad (scarring.stet)
//    8       4    a scar, if a recovery found the header bad, or found no copy where one should be
//    8       8    a note, in an erased copy, that its twin was to be erased next (erasing.stet)
//   40       4    a scar, if a recovery found a valid header but a damaged copy
//
// The header has a checksum of its own so that its sizes can be trusted before they're followed.
//
// A block with a spare is stored twice in a row. The copies' roles are 1 and 2, so either header
// says where the other is. Each ends with one more slot, whose first 4 bytes are its generation.
// Any other block's role and generation are 0.
//
// A copy's *twin* is just that other place, which may hold anything after a reset. It's the block's
// *spare* once it's known to be sound and to have the same contents. The spare is the copy that
// tasks don't read or write, and may be either the first or the second.
//
// The checksum of the contents starts from that of the generation, which starts from the header's.
//
// Each new block is in edition 1, and one in edition 0 stays so until it's replaced. There, each
// checksum is a CRC-32, and starts from the address or the generation itself. That's weaker, since
// what a CRC starts from is only XORed with the first 4 bytes, and a change to both cancels out.

import crc
import ../format
import ../memory { Address, Extent }

pub const slot_size = 16
pub const header_size = 48

// The mark's last byte is the one that makes or unmakes a block.
internal const commit_offset = 7

internal const serial_offset = 8
internal const version_offset = 16
internal const form_offset = 20
internal const name_size_offset = 24
internal const contents_size_offset = 28
internal const tag_checksum_offset = 32
internal const header_checksum_offset = 36
internal const contents_checksum_offset = 40
internal const seal_offset = 44

internal const serial_size = 8

// No memory has room for this many dependencies, so the edition and the role are stored as
// multiples of them.
const edition_unit = 1 << 29
const role_unit = 1 << 30

// These bytes aren't UTF-8, so no name has them.
internal const mark: u64 = 0x58c1_62fa_3b9d_c0f7
internal const seal_word: u32 = 0x5ea1_ed5a

// All records that end with their own CRC have the same CRC, so contents need a polynomial that no
// common standard uses. This one is primitive, as CRC-32's is, so it has the same reach.
const contents_crc = crc.Crc.of(0xe792_105a)

// Only the seal's first byte is compared with this, so that it takes effect in one step.
internal const bad_contents_flag: u8 = 0xa5

// A word that's this close to the mark is taken for a damaged one. That covers any one wrong byte,
// except a last byte of zero. Noise comes as close in about one slot in 3.6 billion.
const max_wrong_mark_bits = 8

// Each allocation gets a higher one than any in the memory. Dependencies are stored by serial
// number, so that a new block can't stand in for a lost one that had the same name.
pub type Serial = u64

// What a task knows its block by. The version is that of the contents' format.
pub data Label { name: Text, version: u32 }

pub data Tag { label: Label, depends_on: List<Serial> }

// Whether a block is stored once, or else which of its two copies this is.
pub table Role | code: u8 | trailer_size: u8 {
  single       | 0        | 0
  first        | 1        | 16
  second       | 2        | 16
}

// Which of the two ways to work out its checksums a block uses.
pub table Edition | code: u8 {
  legacy          | 0
  current         | 1
}

// The three things that share one word of the header.
internal data Form { dependency_count: DependencyCount, edition: Edition, role: Role }

internal type DependencyCount = Int where 0 <= it < edition_unit

internal fn Form.word(self) -> u32 {
  u32(Int(@role.code) * role_unit + Int(@edition.code) * edition_unit + @dependency_count)
}

internal fn Form.of_header(header: [u8]) -> Form {
  require header.size == header_size

  word = header.load_le32(form_offset)
  Form {
    dependency_count: word % edition_unit,
    edition: if word % role_unit < edition_unit { :legacy } else { :current },
    role: match word / role_unit {
      0 => :single
      1 => :first
      else => :second
    },
  }
}

// Counts the seals of a block with a spare, to tell which of two sound copies is the later. It
// starts over after the largest, which only lets the older copy win until that seal has finished.
pub type Generation = u32

// Where one copy of a block is. Its header is at the start of the extent.
pub data Place {
  extent: Extent,
  contents_start: Address,
  contents_size: Address,
  role: Role,
  edition: Edition,
}
  where extent.start + header_size <= contents_start
    and contents_start + contents_size + role.trailer_size <= extent.end

pub type Damage = bad_header | unsealed | bad_contents

// A damaged block has no tag if the damage was to that.
pub type Condition = intact(Tag) | damaged(Tag?, Damage)

pub data Found { serial: Serial, place: Place, condition: Condition, generation: Generation = 0 }

pub type Reading = nothing | bad_header | block(Found)

pub fn Found.label(self) -> Label? {
  if @condition is :intact(tag) | :damaged(some(tag), _) { tag.label } else { none }
}

// Of two sound copies of a block, this is higher for the one that was sealed later.
pub fn Found.recency(self) -> Int { (Int(@place.edition.code) << 32) + @generation }

pub spec fn Found.is_true_of(self, bytes: [u8]) -> Bool {
  @place.extent.end <= bytes.size and format.describes(self, @place.extent.of(bytes))
}

// Returns how many bytes of memory one copy of a block takes.
pub fn block_size(
  name_size: Size,
  dependency_count: Size,
  contents_size: Size,
  role: Role = :single,
) -> Int {
  contents_offset(name_size, dependency_count)
    + contents_size.round_up(slot_size)
    + role.trailer_size
}

internal fn contents_offset(name_size: Size, dependency_count: Size) -> Int {
  header_size + (dependency_count * serial_size + name_size).round_up(slot_size)
}

pub fn Place.contents(self, bytes: [u8]) -> [u8] {
  require @extent.end <= bytes.size

  bytes[@contents_start..@contents_start + @contents_size]
}

pub fn Place.generation(self, bytes: [u8]) -> Generation {
  require @extent.end <= bytes.size

  if @role is :single { 0 } else { bytes.load_le32(@extent.end - slot_size) }
}

// Where this copy's header says that the other one is.
pub fn Place.twin(self) -> Place? {
  if @role is :single { return none }
  shift = if @role is :first { Int(@extent.size()) } else { -Int(@extent.size()) }
  start = try Address.of(@extent.start + shift)
  end = try Address.of(@extent.end + shift)
  Place {
    extent: Extent { start, end },
    contents_start: @contents_start + shift,
    contents_size: @contents_size,
    role: if @role is :first { :second } else { :first },
    edition: @edition,
  }
}

// All that a block takes up, if it has this copy and this spare.
pub spec fn Place.room_with(self, spare: Place?) -> Extent {
  opaque

  claim @extent.is_in(result) and (spare is not none or result == @extent)

  other = spare?.extent else return @extent
  Extent { start: min(@extent.start, other.start), end: max(@extent.end, other.end) }
}

pub spec fn Place.room_with_twin(self) -> Extent { @room_with(@twin()) }

pub proof fn same_contents(place: Place, before: [u8], after: [u8]) {
  require place.extent.end <= before.size, place.extent.of(after) == place.extent.of(before)
  claim place.extent.end <= after.size and place.contents(after) == place.contents(before)
}

// Whether this is the other copy's twin, with the same generation and contents.
pub fn Place.can_be_spare_of(self, other: Place, bytes: [u8]) -> Bool {
  require @extent.end <= bytes.size, other.extent.end <= bytes.size

  other.twin() == self
    and @generation(bytes) == other.generation(bytes)
    and @contents(bytes) == other.contents(bytes)
}

// The address keeps a copy of a header from being valid anywhere else.
internal fn header_checksum(at: Address, header: [u8]) -> u32 {
  require header.size == header_size

  seed = match Form.of_header(header).edition {
    :legacy => u32(at)
    :current => crc.crc32(0, u32(at).le_bytes())
  }

  crc.crc32(seed, header[serial_offset..header_checksum_offset])
}

// The header's checksum keeps this one from being valid in any other copy.
internal fn contents_checksum(header: [u8], generation: Generation, contents: [u8]) -> u32 {
  require header.size == header_size

  if Form.of_header(header).edition is :legacy { return crc.crc32(generation, contents) }
  seed = crc.crc32(header.load_le32(header_checksum_offset), generation.le_bytes())
  contents_crc.update_raw(seed, contents)
}

// A last byte of zero means that the header was being stored or erased.
internal fn resembles_mark(word: u64) -> Bool {
  (word ^ mark).count_ones() <= max_wrong_mark_bits and word >> 56 != 0
}
