# warmheap
This package keeps a program's data through a processor reset. When a small computer resets, its memory usually keeps its contents, so a weather balloon needn't lose its calibration. Your tasks keep their data in named, versioned blocks, and seal each with a checksum. After a reset they claim their blocks back, and the rest are freed. The memory is simulated, so you can try a reset at any byte.

## Keeping blocks through a reset
Add the package with `stet add DIR balloon/warmheap`, where DIR is this folder. This program keeps a calibration and counts its boots.

```stet
import balloon/warmheap { Block, Memory, WarmHeap }

// The same code serves for the first start and for every restart.
fn boot(take memory: Memory) -> WarmHeap {
  var heap = WarmHeap.recover(memory)
  saved_calibration: Block? = heap.reclaim("calibration", 1) catch _ { none }
  saved_boots: Block? = heap.reclaim("boots", 1) catch _ { none }
  report = heap.finish_recovery()

  // Make what's missing afterward, since blocks that nobody claims may have filled the memory.
  calibration = saved_calibration else heap.allocate("calibration", 1, "+3 hPa")
  boots = saved_boots else heap.allocate("boots", 1, u64(0).le_bytes(), [calibration])

  count = heap.contents(boots).load_le64(0) +% 1
  heap.write(boots, 0, count.le_bytes())
  heap.seal(boots)
  Console.print("boot {count} kept {report.kept.size} blocks")
  heap
}

fn main() {
  heap = boot(Memory.new(4096))  // boot 1 kept 0 blocks
  _ = boot(heap.reset())  // boot 2 kept 2 blocks
}
```

Every start has the same three steps.
1. `recover` looks over the memory, and opens the *claim period*.
2. Each task calls `reclaim`, which hands its block back or fails with the reason. Claim a block's dependencies first. If you ask too early, you're told which one to wait for, and can ask again.
3. `finish_recovery` ends the period, which lasts until you call it. It frees what nobody claimed, and reports what was kept, repaired, outdated, damaged, orphaned or unclaimed. An orphan is a block that has lost one that it depends on.

You *hold* a block once you've allocated or claimed it. These are the other calls.

| Call | What it does |
|-|-|
| `allocate(name, version, contents, depends_on, with_spare)` | It makes a sealed block. |
| `contents(block)` | It reads a block without copying it. |
| `write(block, offset, data)`, `seal(block)` | They update a block in place. |
| `replace(block, contents, with_spare, version)` | It updates or resizes a block, so that a reset leaves the old contents or the new. The spare and the version only change if you pass them. |
| `free(block)` | It frees a block, unless a held one depends on it. Any unclaimed ones that do are orphaned. |
| `discard_unclaimed(name)` | It gives up on the unclaimed versions of a block, and on the blocks that depend on them. |
| `reset()`, `interrupt_after(n)`, `Memory.flip_bit(at, bit)` | They simulate a reset, one that comes n stored bytes from now, and damage. |

demo/main.stet is a whole flight, with damage and new firmware. Run it with `stet run demo/main.stet`. NOTES.md has the finer rules.

## Giving a block a spare
If a block mustn't be lost, allocate it with `with_spare: true`. It's then kept as two copies, but you use it as one block. If either copy is sound after a reset, the block comes back with the contents that you last sealed, and `recover` repairs the other. `has_spare(block)` says whether a block has one.

## Converting a block
When new firmware has another format for a block, claim the old version and `replace` it with the new one.

```stet
import balloon/warmheap { Block, Memory, WarmHeap }

fn boot(take memory: Memory) -> WarmHeap {
  var heap = WarmHeap.recover(memory)

  // Both versions may be there, and the track may depend on either, so claim both.
  version_1: Block? = heap.reclaim("calibration", 1) catch _ { none }
  version_2: Block? = heap.reclaim("calibration", 2) catch _ { none }
  saved_track: Block? = heap.reclaim("track", 1) catch _ { none }
  _ = heap.finish_recovery()

  // Convert afterward, when there's the most room, and it's quickest.
  calibration = match version_1 {
    some(block) => convert(edit heap, block, version_2)
    none => version_2 else heap.allocate("calibration", 2, u16(0).le_bytes())
  }

  track = saved_track else heap.allocate("track", 1, "0 km", [calibration])
  Console.print("{heap.contents(calibration).load_le16(0)} Pa, {heap.contents(track).utf8_lossy()}")
  heap
}

// Version 1 is a byte of hectopascals, and version 2 is two bytes of pascals.
fn convert(edit heap: WarmHeap, version_1: Block, version_2: Block?) -> Block {
  // If there's a version 2 already, it has to make way, unless the track depends on it.
  if version_2 is some(block) {
    heap.free(block) catch :needed_by(_) {
      heap.free(version_1) catch :needed_by(_) {}
      return block
    }
  }

  pascals = u16(heap.contents(version_1)[0]) * 100
  heap.replace(version_1, pascals.le_bytes(), version: 2)
  version_1
}

fn main() {
  var heap = WarmHeap.new(1024)
  calibration = heap.allocate("calibration", 1, [3])
  _ = heap.allocate("track", 1, "12 km", [calibration])

  heap = boot(heap.reset())  // 300 Pa, 12 km
  _ = boot(heap.reset())  // 300 Pa, 12 km
}
```

The new version may be higher or lower. It's still the same block, so it keeps its handle, its spare, its dependencies and the blocks that depend on it. The call fails with `:label_in_use` if another block with that name and version is held or can still be claimed.

## Room and speed
A block takes 48 bytes, plus its name and 8 for each dependency, plus its contents, with those two parts each rounded up to 16. A spare doubles that, and adds 32. So a "calibration" of 64 bytes takes 128, or 288 with a spare. blocks/layout.stet has the format.

With a million such blocks on one x86-64 core, allocating or recovering one took about 0.5 µs, converting one at most 1 µs, and a write and seal 0.05 µs. A spare can double those, since a seal copies all of the contents, and a repair took about 3 µs. test/large.stet measures these.

## Limits
Any user may meet these.
- **A reset between `write` and `seal` loses the block,** unless it has a spare. `replace` has no such gap.
- **A handle is only good until the next reset.** An old one isn't always refused, and may reach another task's block, so use the one that `reclaim` returns.
- **`replace` needs room for the old block and the new.** Without it, the conversion example fails with `:no_room` at every boot, though its blocks are sound.
- **A block and its spare have to fit in one gap.** Blocks never move, except by `replace`, so an allocation can fail though there are enough free bytes. A memory can have up to 2^32 - 1 bytes.
- **Only `recover` checks for damage.** If a bit flips while the heap is running, `contents` doesn't notice, and the next `write` and `seal` vouch for it, in both copies.
- **Convert after the claim period.** During it, each conversion goes over every lost block whose name can't be read. Among a million blocks with 100,000 flipped bits, converting the survivors took 29 s, against 0.6 s after the period.
- **Pass `recover` the memory from `heap.reset()`.** It also accepts one that `interrupt_after` has halted, and calls then succeed but store nothing.
- **A large heap has costs of its own.** Its indexes are in ordinary memory. Making, recovering and claiming a million blocks in 128 MB took about 700 MB at the peak. A refused `free` takes about 20 ms if a million dependents are unclaimed.

These take unlucky damage, and hold for blocks with spares too. Each block has a header, which starts with a *mark* of 8 fixed bytes.
- **A checksum can miss damage.** Each has 32 bits, so it misses about one accident in four billion, and doesn't catch forgery. A block's own earlier contents and checksum, put back at their addresses, also pass for sound.
- **One run of bad bytes can hit both copies.** They lie side by side, so 14 bytes can lose the block.
- **A spare can be lost with the end of the memory.** If the memory is cut short there, the block is just listed as kept, and only `has_spare` shows the loss.
- **One loss can be reported twice.** If a reset cuts a `replace` short and the old header is damaged too, the report has the unsealed block by name, and that header by its address alone.
- **A destroyed mark looks like free space.** That takes more than 8 flipped bits, or a last byte of zero. Unless the other copy's header can be read, the block isn't reported or erased. It comes back if that damage is undone, and can then take the place of an older block that was converted to its name and version. If the other copy's header is only damaged, the block is reported without its name, but can still come back, even after the period has ended.
- **Damage can complete a header that a reset left half erased or half stored.** Only one byte of its mark may be missing. If damage restores that byte, the block comes back, which can undo a cut-short `replace` that a recovery had settled. Another value there is reported as a bad header, though nothing was lost.
- **Contents can imitate a header.** Once a header is damaged, what follows it is searched for others. One that's valid at the very address where it lies is taken for a block, and can replace or hide another, or a spare. That takes a forgery, or bytes put back at the addresses they came from. A repair never overwrites such a block, so the one that needed its room comes back without a spare.

These only matter if you've used an earlier release. Its memories still open, with all their blocks, which are called *legacy* blocks.
- **There's no going back.** An earlier release takes each new block for a damaged header.
- **A legacy block has weaker checksums until you `replace` it,** so do that once, even with the same contents. Until then, damage to one of two copies can give wrong contents, if it changes the count of seals and the first 4 bytes alike, or leaves the CRC-32 as it was. A mark in its contents can complete a header that the earlier release erased, so that damage to its own header brings that block back. And if a reset cut the earlier release short as it stored a first copy, damage to that copy may go unreported.
- **A copy of a legacy header in any block's contents can pass for a block,** after two flipped bits, even if this release stored those contents. It can bring back a block that was freed or converted, take a legacy block's place, or hide what lies within the size that it gives. It never comes back in place of a sound block that this release stored. The risk lasts until you replace those contents with ones that have no such copy.

## What's proved
`stet prove` shows that these hold for every input. A copy is *sound* if it's sealed and matches its checksums.
- **You only get back the block that you asked for.** It has that name and version, it's sound, and you hold all that it depends on, for as long as you hold it. A block that can still be claimed is always handed back once you hold its dependencies. A refusal that says it's too late, already held, waiting for another or outdated is true.
- **A block has what you stored.** That's so after each `allocate`, `write`, `seal` or `replace` that succeeds and that no reset cuts short. It has a spare if you asked for one, and the spare is sound and has the contents that you last sealed.
- **A reset between calls loses nothing that's sealed.** With no damage, a block can be claimed with the contents that you last sealed, if it and all that it depends on are sealed or have spares.
- **A finished conversion keeps the block.** It has the new version, the same dependencies and the same dependents. A lost block with that name and version doesn't take its place at a reset, unless damage is undone. A `replace` that fails changes no block that's held or can still be claimed.
- **Your calls leave other blocks alone.** Storing one block changes no byte of another that's held or can still be claimed, and blocks never overlap each other or the free space. `free` and `discard_unclaimed` drop just what you named and the unclaimed blocks that depend on it, and a finished `free` has erased its block. `finish_recovery` drops just the unclaimed blocks. That a chosen gap is large enough is checked on every call.
- **Recovery copes with any bytes.** `recover` makes one pass to find the blocks, and keeps just those that it finds with a sound copy, with no newer block of that name and version, and with their dependencies kept. Of two sound copies, it takes the one with the higher count of seals, and a legacy one comes last. It always ends without a panic, and so do `reclaim`, `discard_unclaimed` and `finish_recovery`. That leaves out running out of ordinary memory, and a library's limit of 2^48 entries, which no heap comes near.
- **A second reset loses nothing more.** That covers any byte of a `recover` that has nothing to repair. It also covers any byte of `finish_recovery`, `discard_unclaimed` or `free`, for blocks that a reset between calls would keep. It leaves out a memory in which a block holds something like a mark, as a copy of a heap's memory does, and as random data does about once in 57 GB.

## What's only tested
The tests try small blocks with a reset at each byte, and with each flipped bit or pair of bits. They also compare long random histories with a plain model. Within the limits above, they show the following.
- Damage is noticed, and a flipped bit costs at most one block and those that depend on it.
- A reset during `allocate`, `write`, `seal` or `replace` costs no other block. A `replace`, or a seal with a spare, leaves the old contents or the new, each with its own version, and that choice stands.
- Whatever happens to one copy, the block comes back as it was last sealed, keeps its spare, and is repaired without needing free room.
- Damage and a reset together never give contents that are half written, or that a finished update replaced.
- A block that was freed, or refused as damaged, never comes back, even if the same bits flip back.
- A second reset also loses nothing more during a repair, while tasks allocate, or where contents look like marks.
- The report is right, and lists each lost block once. A lost block is refused for the right reason, and a call that fails gives the right one too.
- An allocation finds room if a gap is large enough, a block takes the room that's given above, and no room leaks.
- A memory from an earlier release opens with all its blocks.
- Recovering and claiming stay quick with many blocks, bad headers, dependencies or versions, and so does converting among many orphans.
