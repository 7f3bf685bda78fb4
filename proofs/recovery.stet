part of recovery

// These are all the blocks in the bytes, in the order in which they're judged.
spec fn is_docket(blocks: [Found], bytes: [u8], newest: Map<Label, Serial>) -> Bool {
  opaque

  survey.are_all_the_blocks(blocks, bytes, bytes.size)
    and survey.blocks_are_apart(blocks)
    and is_in_order(blocks)
    and lists_newest(newest, blocks)
}

spec fn is_in_order(blocks: [Found]) -> Bool {
  every j, later in blocks {
    every i in 0..j {
      blocks[i].serial <= later.serial
        and if blocks[i].serial == later.serial and later.condition is :intact(_) {
          blocks[i].condition is :intact(_)
            and blocks[i].place.extent.start <= later.place.extent.start
        }
    }
  }
}

spec fn label_of(found: Found) -> Label? {
  if found.condition is :intact(tag) | :damaged(some(tag), _) { tag.label } else { none }
}

spec fn lists_newest(newest: Map<Label, Serial>, blocks: [Found]) -> Bool {
  (every found in blocks {
    if label_of(found) is some(label) {
      newest.get(label) is some(serial) and serial >= found.serial
    }
  })
    and every label, serial in newest {
      any found in blocks { found.serial == serial and label_of(found) == label }
    }
}

// What a block's bytes say is what the survey said of it.
proof fn reads_one_way(found: Found, block: [u8]) {
  require format.describes(found, block)
  claim format.is_intact(block) == (found.condition is :intact(_))
  claim every label: Label { format.has_label(block, label) == (label_of(found) == label) }
  claim every place: Place {
    every tag: Tag {
      if place.extent == found.place.extent {
        format.is_sound(block, place, tag)
          == (place == found.place and found.condition == :intact(tag))
      }
    }
  }
}

// A block can survive just if it's the first with its serial number, intact, and its label's
// newest.
proof fn first_copy_wins(
  bytes: [u8],
  blocks: [Found],
  newest: Map<Label, Serial>,
  i: Int,
  place: Place,
  tag: Tag,
) {
  require is_docket(blocks, bytes, newest),
    0 <= i < blocks.size,
    place.extent == blocks[i].place.extent
  claim survival.can_survive(bytes, blocks[i].serial, place, tag)
    == ((i == 0 or blocks[i - 1].serial < blocks[i].serial)
      and place == blocks[i].place
      and blocks[i].condition == :intact(tag)
      and newest.get(tag.label) == blocks[i].serial)

  spec found = blocks[i]
  reads_one_way(found, found.place.extent.of(bytes))
  prove every other in blocks {
    block = other.place.extent.of(bytes)
    format.serial_of(block) == other.serial
      and format.is_intact(block) == (other.condition is :intact(_))
      and format.has_label(block, tag.label) == (label_of(other) == tag.label)
  }

  if i > 0 { prove scan.is_found(bytes, blocks[i - 1].place.extent) }
}

spec fn last_judged(blocks: [Found], count: Int) -> Int {
  if 0 < count <= blocks.size { blocks[count - 1].serial } else { -1 }
}

// The only block that can survive with one of the next serial numbers is the next to be judged.
proof fn is_next(
  bytes: [u8],
  blocks: [Found],
  newest: Map<Label, Serial>,
  i: Int,
  serial: Serial,
  entry: Entry,
) {
  require is_docket(blocks, bytes, newest), 0 <= i <= blocks.size
  require survival.can_survive(bytes, serial, entry.place, entry.tag),
    serial > last_judged(blocks, i)
  claim i < blocks.size and serial >= blocks[i].serial
  claim if serial == blocks[i].serial {
    blocks[i].place == entry.place
      and blocks[i].condition == :intact(entry.tag)
      and newest.get(entry.tag.label) == serial
  }

  if blocks.find_where(found => found.place.extent == entry.place.extent) is some(j) {
    first_copy_wins(bytes, blocks, newest, j, entry.place, entry.tag)
  }
}

// The directory has gained this block if it should have, and is otherwise as it was.
spec fn has_judged(
  now: Directory,
  was: Directory,
  found: Found,
  newest: Map<Label, Serial>,
) -> Bool {
  (every other: Serial { other == found.serial or now.agrees_with(was, other) })
    and if found.condition is :intact(tag)
        and was.has_older(found.serial, tag.depends_on)
        and newest.get(tag.label) == found.serial {
          now.entries.get(found.serial) is some(entry)
            and entry.place == found.place
            and entry.tag == tag
        } else {
          not now.entries.has(found.serial)
        }
}

proof fn judges_rightly(
  bytes: [u8],
  blocks: [Found],
  newest: Map<Label, Serial>,
  i: Int,
  was: Directory,
  now: Directory,
) {
  require is_docket(blocks, bytes, newest),
    0 <= i < blocks.size,
    blocks[i].serial > last_judged(blocks, i)
  require has_judged(now, was, blocks[i], newest)
  require was.keeps_survivors(bytes, last_judged(blocks, i)), was.can_all_survive(bytes)
  claim now.keeps_survivors(bytes, blocks[i].serial) and now.can_all_survive(bytes)

  if blocks[i].condition is :intact(tag) {
    first_copy_wins(bytes, blocks, newest, i, blocks[i].place, tag)
  }

  prove every serial: Serial {
    every entry: Entry {
      if serial <= blocks[i].serial
          and survival.can_survive(bytes, serial, entry.place, entry.tag)
          and now.has_older(serial, entry.tag.depends_on) {
        now.entries.get(serial) is some(ours)
          and ours.place == entry.place
          and ours.tag == entry.tag
      }
    }
  } by {
    prove was.has_older(serial, entry.tag.depends_on)
    if serial > last_judged(blocks, i) { is_next(bytes, blocks, newest, i, serial, entry) }
  }
}

proof fn none_is_left(bytes: [u8], blocks: [Found], newest: Map<Label, Serial>, kept: Directory) {
  require is_docket(blocks, bytes, newest),
    kept.keeps_survivors(bytes, last_judged(blocks, blocks.size))
  claim kept.keeps_survivors(bytes, u64.max_value())
}

// No block is new, and of those judged so far, only the first with each serial number is left.
spec fn has_no_spares(now: Memory, bytes: [u8], blocks: [Found], count: Int) -> Bool {
  opaque

  now.was_interrupted
    or (scan.has_no_new_blocks(bytes, now.bytes, none) and every j in 1..min(count, blocks.size) {
      blocks[j - 1].serial < blocks[j].serial
        or not scan.is_found(now.bytes, blocks[j].place.extent)
    })
}

proof fn spares_stay_gone(before: Arena, after: Arena, bytes: [u8], blocks: [Found], i: Int) {
  require 0 <= i < blocks.size,
    has_no_spares(before.memory, bytes, blocks, i),
    after.only_loses(before)
  require blocks[i].serial > last_judged(blocks, i)
    or after.memory.was_interrupted
    or not scan.is_found(after.memory.bytes, blocks[i].place.extent)
  claim has_no_spares(after.memory, bytes, blocks, i + 1)
}

proof fn no_rival_is_left(
  now: Memory,
  bytes: [u8],
  blocks: [Found],
  newest: Map<Label, Serial>,
  kept: Directory,
  last_serial: Serial,
) {
  require is_docket(blocks, bytes, newest), has_no_spares(now, bytes, blocks, blocks.size)
  require kept.can_all_survive(bytes), last_serial >= last_judged(blocks, blocks.size)
  claim kept.has_no_rivals(now, last_serial)

  if not now.was_interrupted {
    prove every j, found in blocks {
      every serial, entry in kept.entries {
        if found.serial == serial and (j == 0 or blocks[j - 1].serial < serial) {
          found.place == entry.place
        }
      }
    } by {
      is_next(bytes, blocks, newest, j, serial, entry)
    }
  }
}

proof fn bytes_stay_the_same(
  was: Directory,
  now: Directory,
  bytes: [u8],
  before: [u8],
  after: [u8],
  found: Found,
  newest: Map<Label, Serial>,
) {
  require has_judged(now, was, found, newest),
    found.place.extent.of(before) == found.place.extent.of(bytes)
  require was.has_same_bytes(bytes, before), now.has_same_bytes(before, after)
  claim now.has_same_bytes(bytes, after)
}
