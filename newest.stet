// Says which block has the right to each label, which is the one that no other ousts.
//
// A label is only reused once its block is lost, and an old block mustn't come back in place of the
// new one, even if it's intact again. Within an edition, the newer has the higher serial number.
// But a legacy block is never newer than a current one. One that seems so is a damaged copy of a
// legacy header, which another block's contents held.

import ./blocks/layout { Edition, Found, Label, Serial }
import ./survival

pub type Newest {
  legacy: Map<Label, Serial>,  // The highest serial number of the legacy blocks with each label.
  current: Map<Label, Span>,
}

// The serial numbers of the current blocks with one label. The highest is the newest. The lowest
// only tells whether they're all one block, as a legacy block is ousted by any of them but its own
// new copy, which a `replace` that was cut short may have left.
data Span { lowest: Serial, highest: Serial }

// The blocks have to be in order of serial number.
pub fn Newest.among(blocks: [Found]) -> Newest {
  proved require every j, later in blocks {
    every i in 0..j { blocks[i].serial <= later.serial }
  }

  claim result.is_of(blocks)

  var legacy = Map<Label, Serial>(), current = Map<Label, Span>()
  for i, found in blocks {
    invariant has_serials_of(Newest { legacy, current }, blocks, i)

    (:intact(tag) | :damaged(some(tag), _)) = found.condition else continue
    serial = found.serial
    match found.place.edition {
      :legacy => legacy[tag.label] = serial
      :current =>
        current.get_or_insert(tag.label, Span { lowest: serial, highest: serial }).highest = serial
    }
  }

  Newest { legacy, current }
}

// Whether no other block ousts this one.
pub fn Newest.has(self, label: Label, serial: Serial, edition: Edition) -> Bool {
  match edition {
    :legacy => @legacy.get(label) == serial
      and (@current.get(label) is not some(span) or span.lowest == serial == span.highest)
    :current => @current.get(label)?.highest == serial
  }
}

// It has just those of the blocks that no other one ousts.
pub spec fn Newest.is_of(self, blocks: [Found]) -> Bool {
  every found in blocks {
    if found.label() is some(label) {
      @has(label, found.serial, found.place.edition) == every other in blocks {
        other.label() != label
          or not survival.is_newer(
            other.serial, other.place.edition, found.serial, found.place.edition,
          )
      }
    }
  }
}

// It has the highest and lowest serial numbers among this many of the blocks.
spec fn has_serials_of(newest: Newest, blocks: [Found], count: Int) -> Bool {
  (every i in 0..min(count, blocks.size) {
    serial = blocks[i].serial
    if blocks[i].label() is some(label) {
      match blocks[i].place.edition {
        :legacy => newest.legacy.get(label) is some(highest) and serial <= highest
        :current =>
          newest.current.get(label) is some(span) and span.lowest <= serial <= span.highest
      }
    }
  })
    and (every label, highest in newest.legacy { is_among(blocks, count, label, highest, :legacy) })
    and every label, span in newest.current {
      is_among(blocks, count, label, span.lowest, :current)
        and is_among(blocks, count, label, span.highest, :current)
    }
}

spec fn is_among(
  blocks: [Found],
  count: Int,
  label: Label,
  serial: Serial,
  edition: Edition,
) -> Bool {
  any i in 0..min(count, blocks.size) {
    blocks[i].label() == label and blocks[i].serial == serial and blocks[i].place.edition == edition
  }
}
