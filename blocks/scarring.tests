import ./fixtures { wind, write_at }
import ./reading { read_slot }

test "a scarred header is still reported, and no one bit mends it" {
  var memory = Memory.new(80)
  _ = write_at(edit memory, 0, wind(), "abc")
  at = each(0..40)
  damage = each(u8(0x01), 0x07, 0x0f, 0x70, 0xf0, 0xff)
  memory.store(at, [memory.bytes[at] ^ damage])
  scar_header(edit memory, 0)
  expect read_slot(memory.bytes, 0) == :bad_header

  scarred = copy memory.bytes
  scar_header(edit memory, 0)
  expect memory.bytes[..8] == scarred[..8] and memory.bytes[12..] == scarred[12..]
  expect memory.bytes[8..12] != scarred[8..12]
  expect (memory.bytes.load_le64(0) ^ mark).count_ones() > 1
}
