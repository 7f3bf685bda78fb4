import warmheap { Label, Memory, WarmHeap }

pub fn label(name: Str, version: u32 = 1) -> Label { Label { name, version } }

pub fn restarted(take heap: WarmHeap) -> WarmHeap { WarmHeap.recover(heap.reset()) }

// Flips a bit where these bytes first appear. Flipping them back needs the address that's returned.
pub fn damage(edit memory: Memory, bytes: [u8]) -> ignorable Int {
  at = memory.bytes.find_bytes(bytes) else panic("the bytes aren't in the memory")
  memory.flip_bit(at, 0)
  at
}

pub type Saved = Map<Label, List<u8>>

// Returns what tasks would get back from this memory, if they tried each label until none was left
// waiting for another.
pub fn claimable(memory: Memory, labels: [Label]) -> Saved {
  var heap = WarmHeap.recover(memory), saved = Saved()
  for _ in labels {
    for wanted in labels {
      block = heap.reclaim(wanted.name, wanted.version) catch _ { continue }
      saved[wanted] = copy heap.contents(block)
    }
  }

  saved
}

// Flips each of the mask's bits in one byte. Doing it again undoes the damage.
pub fn flip_bits(edit memory: Memory, at: Int, mask: u8) {
  for bit in 0..8 {
    if (mask >> bit) & 1 == 1 { memory.flip_bit(at, bit) }
  }
}

// The bits to flip in one byte.
pub data Hit { at: Int, mask: u8 }

// Checks the memory once for each pair of bits from start to end, with just those two flipped.
pub fn after_each_pair_of_flips<E>(sound: Memory, start: Int, end: Int, check: fn(Memory) fails E)
    fails E {
  var memory = copy sound
  for first in start * 8..end * 8 {
    for second in first + 1..end * 8 {
      for bit in [first, second] { memory.flip_bit(bit / 8, bit % 8) }
      check(memory)
      for bit in [first, second] { memory.flip_bit(bit / 8, bit % 8) }
    }
  }
}

pub data Cut { memory: Memory, has_finished: Bool }

// Returns what a reset leaves at each byte of the work, and once it has finished.
pub fn cuts<E>(heap: WarmHeap, work: fn(edit WarmHeap) fails E) -> List<Cut> fails E {
  cuts_of(byte_count => {
    var trial = copy heap
    trial.interrupt_after(byte_count)
    work(edit trial)
    trial
  })
}

// Does the same for a restart, which makes a heap from the memory, as `recover` does.
pub fn restart_cuts<E>(memory: Memory, restart: fn(Memory) -> WarmHeap fails E) -> List<Cut>
    fails E {
  cuts_of(byte_count => {
    var trial = copy memory
    trial.interrupt_after(byte_count)
    restart(trial)
  })
}

fn cuts_of<E>(attempt: fn(Size) -> WarmHeap fails E) -> List<Cut> fails E {
  var all = List<Cut>()
  loop {
    heap = attempt(all.size)
    has_finished = not heap.memory().was_interrupted
    all.push(Cut { memory: heap.reset(), has_finished })
    if has_finished { return all }
  }
}
