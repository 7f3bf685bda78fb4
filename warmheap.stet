// A heap that outlasts a processor reset.

pub module

import ./arena { Arena }
import ./directory { Directory, Entry }
import ./layout { Serial, Tag }
import ./memory

pub type Address = memory.Address
pub type Memory = memory.Memory
pub type Label = layout.Label

// Refers to a block that a task holds. Use it only with the heap that it came from.
pub type Block { serial: Serial }

pub type WarmHeap { arena: Arena, directory: Directory, last_serial: Serial }

pub type Problem = no_room | label_in_use | not_held | out_of_bounds | out_of_serial_numbers

Problem is Shown {
  fn text(self) -> Text {
    match self {
      :no_room => "no gap in the memory is large enough"
      :label_in_use => "there's already a block with that name and version"
      :not_held => "the block isn't held"
      :out_of_bounds => "the write doesn't fit in the block"
      :out_of_serial_numbers => "the last serial number has been used"
    }
  }
}

// Returns an empty heap, in a new memory of this many bytes.
pub fn WarmHeap.new(size: Address) -> WarmHeap {
  WarmHeap { arena: Arena.new(size), directory: Directory.new(), last_serial: 0 }
}

// The bytes that are free, which may be in several gaps.
pub fn WarmHeap.free_size(self) -> Int { @arena.free_size() }

// Makes a block that's sealed with these contents.
pub fn WarmHeap.allocate(edit self, name: Str, version: u32, contents: [u8]) -> Block
    fails Problem {
  tag = Tag { label: Label { name, version }, depends_on: [] }
  if @directory.find(tag.label) is not none { fail :label_in_use }
  serial = @last_serial.checked_add(1) else fail :out_of_serial_numbers
  place = @arena.store(serial, tag, contents) else fail :no_room
  @directory.add(serial, Entry { tag, place })
  @last_serial = serial
  Block { serial }
}

fn WarmHeap.held(self, block: Block) -> read Entry fails Problem {
  @directory.entries.get(block.serial) else fail :not_held
}

// Returns the block's contents, without copying them.
pub fn WarmHeap.contents(self, block: Block) -> [u8] fails Problem {
  @held(block).place.contents(@arena.memory.bytes)
}

// Changes part of a block in place. Until the block is sealed again, a reset loses it.
pub fn WarmHeap.write(edit self, block: Block, offset: Int, data: [u8]) fails Problem {
  place = @held(block).place
  if not 0 <= offset <= place.contents_size - data.size { fail :out_of_bounds }
  layout.write_contents(edit @arena.memory, place, offset, data)
}

// Ends an update by storing the checksum of the block's contents.
pub fn WarmHeap.seal(edit self, block: Block) fails Problem {
  place = @held(block).place
  layout.seal(edit @arena.memory, place)
}

pub fn WarmHeap.free(edit self, block: Block) fails Problem {
  entry = @directory.remove(block.serial) else fail :not_held
  @arena.erase(entry.place.extent)
}
