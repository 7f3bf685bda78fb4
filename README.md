# warmheap
A heap in simulated memory that outlasts a processor reset. Tasks keep named, versioned blocks in it, and seal them with a checksum. After a reset, one pass over the memory rebuilds the free space and opens a claim period. Each task claims its blocks, and then the rest are freed.

Add it with `stet add DIR balloon/warmheap`, where DIR is this folder.

```stet
import balloon/warmheap { Block, Memory, WarmHeap }

// The same code serves for the first start and for every restart.
fn boot(take memory: Memory) -> WarmHeap {
  var heap = WarmHeap.recover(memory)
  saved_calibration: Block? = heap.reclaim("calibration", 1) catch _ { none }
  saved_boots: Block? = heap.reclaim("boots", 1) catch _ { none }
  report = heap.finish_recovery()

  // Make what's missing afterward, since blocks that nobody claims may have filled the memory.
  calibration = saved_calibration else heap.allocate("calibration", 1, "+3 hPa")
  boots = saved_boots else heap.allocate("boots", 1, u64(0).le_bytes(), [calibration])

  count = heap.contents(boots).load_le64(0) +% 1
  heap.write(boots, 0, count.le_bytes())
  heap.seal(boots)
  Console.print("boot {count} kept {report.kept.size} blocks")
  heap
}

fn main() {
  heap = boot(Memory.new(4096))  // boot 1 kept 0 blocks
  _ = boot(heap.reset())  // boot 2 kept 2 blocks
}
```

demo/main.stet is a flight with an interrupted update, a flipped bit, a spare that saves the calibration, and new firmware that converts it. Build it with `stet build demo/main.stet -o tmp/demo`, and run `tmp/demo`.

| Call | What it does |
|-|-|
| `WarmHeap.recover(memory)` | Starts from whatever the memory holds, repairs blocks that have one bad copy, and opens the claim period. |
| `reclaim(name, version)` | Hands a block back, or fails with the reason. Claim its dependencies first, or it fails with `:waiting_for`, and you can try again later. |
| `discard_unclaimed(name)` | Gives up on the versions of a block that haven't been claimed, and on the blocks that depend on them. |
| `finish_recovery()` | Ends the period, which has no clock. It frees what wasn't claimed, and reports what was `kept`, `outdated`, `damaged`, `orphaned` or `unclaimed`, and which of the kept blocks were `repaired`. |
| `allocate(name, version, contents, depends_on, with_spare)` | Makes a sealed block, with a spare if you ask. During the claim period, blocks that may still be claimed keep their room. |
| `contents(block)` | Reads a block without copying it. |
| `has_spare(block)` | Says whether a held block has a spare. |
| `write(block, offset, data)`, `seal(block)` | Update a block in place. **A reset between the two loses the block,** unless it has a spare. |
| `replace(block, contents, with_spare, version)` | Updates or resizes a block so that a reset leaves the old contents or the new. It needs room for both. It only adds or drops a spare if you pass `with_spare`, and only changes the version if you pass `version`. |
| `free(block)` | Frees a block, unless a held one depends on it. |
| `reset()`, `interrupt_after(n)`, `Memory.flip_bit(at, bit)` | Simulate a reset, one that comes n stored bytes from now, and damage between a reset and `recover`. |

A memory can have up to 2^32 - 1 bytes. A block takes 48, plus its name and 8 for each dependency, plus its contents, with those two parts each rounded up to 16. blocks/layout.stet has the format. The indexes that a recovery builds are in the program's ordinary memory.

With a million blocks of 64 bytes, on one x86-64 core, allocating one took about 0.5 µs, a write and seal 0.05 µs, and recovery 0.6 µs for each. Recovering 4 GiB of large blocks took under half a second. test/large.stet measures these.

## Converting a block
When new firmware has another format for a block, its task claims the old version and replaces it with the new one.

```stet
import balloon/warmheap { Block, Memory, WarmHeap }

fn boot(take memory: Memory) -> WarmHeap {
  var heap = WarmHeap.recover(memory)

  // Both versions may be there, and the track may depend on either, so claim both.
  version_1: Block? = heap.reclaim("calibration", 1) catch _ { none }
  version_2: Block? = heap.reclaim("calibration", 2) catch _ { none }
  saved_track: Block? = heap.reclaim("track", 1) catch _ { none }
  _ = heap.finish_recovery()

  // Convert afterward, when there's the most room, and it's quickest.
  calibration = match version_1 {
    some(block) => convert(edit heap, block, version_2)
    none => version_2 else heap.allocate("calibration", 2, u16(0).le_bytes())
  }

  track = saved_track else heap.allocate("track", 1, "0 km", [calibration])
  Console.print("{heap.contents(calibration).load_le16(0)} Pa, {heap.contents(track).utf8_lossy()}")
  heap
}

// Version 1 is a byte of hectopascals, and version 2 is two bytes of pascals.
fn convert(edit heap: WarmHeap, version_1: Block, version_2: Block?) -> Block {
  // If there's a version 2 already, it has to make way, unless the track depends on it.
  if version_2 is some(block) {
    heap.free(block) catch :needed_by(_) {
      heap.free(version_1) catch :needed_by(_) {}
      return block
    }
  }

  pascals = u16(heap.contents(version_1)[0]) * 100
  heap.replace(version_1, pascals.le_bytes(), version: 2)
  version_1
}

fn main() {
  var heap = WarmHeap.new(1024)
  calibration = heap.allocate("calibration", 1, [3])
  _ = heap.allocate("track", 1, "12 km", [calibration])

  heap = boot(heap.reset())  // 300 Pa, 12 km
  _ = boot(heap.reset())  // 300 Pa, 12 km
}
```

The version may be higher or lower. It's still the same block, with its handle, its name, its dependencies, any spare, and the blocks that depend on it, whether they're held or waiting. A reset during the call leaves the old version with the old contents, or the new version with the new, and the dependents come back with either. From then on it's known by its new version, but the report of a period that's already open lists it under the one by which it was claimed.

A call that fails leaves the version and the contents as they were. It fails with `:label_in_use` if another block with that name and version is held or can still be claimed, so free or discard that one first. A damaged or orphaned one isn't in the way, but it may be erased, and then a second reset doesn't report it again.

It takes the room that any `replace` takes. With a million blocks of 64 bytes, converting one took about 1 µs.

## Spares
For a block that mustn't be lost, call `heap.allocate("calibration", 1, contents, with_spare: true)`. It's kept as two copies, but it's still one block, which is claimed, depended on, freed and reported once. If either copy is sound after a reset, the block and its dependents survive, and `recover` makes the other copy again in its own room. A `write` changes one copy, and `seal` then brings the other up to date, so a reset before the seal gives back the contents that were last sealed. A reset during a seal or a replace gives the old contents or the new, and that choice stands. If neither copy is sound, the block is lost as any other is.

**What it costs.** Twice the block's usual room plus 32 bytes, in one gap. A 64-byte "calibration" takes 288 bytes in place of 128. A `replace` needs room for the new copies while the old ones are still there. A seal copies all of the contents, however few were written. With a million such blocks, a write and seal took 0.1 µs, and recovery about 1 µs for each, or 3.5 µs if each needed a repair. Repairing a block of 2 GiB took 1.5 s.

**Where the copies lie.** Side by side, in the two halves of that room, so the calibration's start 144 bytes apart. Each has its own header, name and contents, and then 16 bytes whose first 4 count its seals. The other 12 are unused, so a run of 14 or more bad bytes across the middle can spoil both copies.

## Memories from earlier releases
They still open, with all their blocks. Those are *legacy* blocks, and keep their weaker checksums through writes, seals and repairs. **Replace each once,** even with the same contents, to end the limits on them below. There's no going back, as earlier releases take each new block for a damaged header.

## Limits
These hold for blocks with spares too.
- **Damage that leaves a checksum as it was.** The checksums are CRCs of 32 bits, which miss about one accident in four billion, and don't catch forgery. A block's own earlier contents and checksum, put back at their addresses, also pass for sound.
- **Converting during the claim period.** Each conversion goes over every lost block whose name can't be read. Among a million blocks with 100,000 flipped bits, converting the survivors took 29 s, against 0.6 s after the period. So convert afterward.
- **One loss with two entries in the report.** If a reset cuts a `replace` short and the old copy's header is damaged too, the report has the unsealed new copy by name, and the header by its address alone.
- **Free space in several gaps.** Blocks never move, except by `replace`, so an allocation can fail though there are enough free bytes.
- **Contents that imitate a header at its own address.** Once a header is damaged, what follows it is searched for headers. One that's valid at the very address where it lies is taken for a block, and can replace or hide another, including the other copy. That takes a forgery, or bytes that were put back at the addresses they came from. A repair never overwrites such a block, so the one that needed its room is handed back without a spare.
- **A destroyed mark, where neither copy's header can be read.** If the 8 bytes that mark a header lose more than 8 bits, or their last byte becomes zero, it looks like free space. Unless its other copy's header says where it is, it isn't reported or erased, and it comes back if that damage is undone. It can then take the place of an older block that has been converted to its name and version.
- **Bits that flip while the heap is running.** Only `recover` verifies checksums. Until then `contents` doesn't notice such a flip, and the next `write` and `seal` would vouch for it, in both copies.
- **A legacy block, until it's replaced.** If it has a spare, damage to one copy can give wrong contents, when it changes the count of seals and the first 4 bytes alike, or leaves the CRC-32 as it was. A mark in its contents can complete a header that an earlier release erased, and damage to its own header then brings that block back. And if a reset cut an earlier release short as it stored a first copy, damage to that copy may go unreported.
- **A copy of a legacy header in any block's contents,** until that block is replaced with contents that have none. That's so even if this release stored the block. Two flipped bits can make the copy pass for a block. It can bring back one that was freed or converted, take a legacy block's place, and hide what lies within the size that it gives. It never comes back in place of a sound block that this release stored.
- **A block with a spare that has one mark destroyed and the other header damaged.** It's reported, without its name, but comes back if that damage is undone, even after the period has ended.
- **Damage to free space where a reset cut an erasure or a header short.** All of that header may be left but for one byte of its mark. If damage restores the byte, the block comes back, which can undo a cut-short `replace` that a recovery had settled. Another value there is reported as a bad header, though nothing was lost.
- **One run of bad bytes across both copies.** They lie side by side, so 14 bytes can lose the block.
- **A spare that's lost with the end of the memory.** If a memory is cut short, a block whose second copy is gone is only listed as kept. `has_spare` shows the loss.
- **A handle from before a reset.** It isn't always refused, and may reach another task's block. Use the one that `reclaim` returns.
- **A memory that's still halted.** `recover` accepts one whose stores `interrupt_after` has stopped. Calls then succeed, but store nothing. Pass it `heap.reset()`, and not `heap.memory()`.
- **Converting needs room for both versions.** Without it, the example's `boot` fails with `:no_room` each time, though its blocks are sound.
- **Two costs.** Making, recovering and claiming a million blocks of 64 bytes, in a memory of 128 MB, takes about 700 MB at its peak. A `free` that's refused takes about 20 ms if a million dependents are waiting.

## What's proved
A block is *held* once a task has allocated or claimed it, and *waiting* while it can still be claimed. A copy is *sound* if it's sealed and matches its checksums.

These rules share three gaps:
- That damage makes a copy unsound is only tested.
- What comes back after a reset in the middle of `allocate`, `write`, `seal` or `replace`, including a conversion, is only tested.
- A `Block` is only good until the next reset. One that's kept longer may reach another task's block, so use the one that `reclaim` returns.

**Getting a block back**
- A block is handed back only if its header in memory has the name and version that were asked for, it's sealed, its checksums match, and every block that it depends on is held. A waiting block whose dependencies are held is always handed back. Claiming changes nothing in the memory.
- A held block's dependencies are always held.
- Between calls, a block's spare is always sound, and has the same contents as the block unless a write is waiting for its seal. This holds until `interrupt_after` stops the stores. That a block still has its spare after a reset, and that a bad copy is repaired, are only tested.
- A refusal of `:too_late`, `:already_held`, `:waiting_for` or `:outdated` is true, and `:missing` means that no version is waiting. Which reason a lost block gets is only tested.

**Converting a block**
- A `replace` that succeeds leaves the block held, with its name and its dependencies. It's known by just the version that was given, or by its old one if none was. Its header in memory has that version too, unless a reset cuts the call short. The blocks that depend on it stay as they were.
- It fails with `:label_in_use` just when another block that's held or waiting has that name and version. A `replace` that fails leaves every held or waiting block as it was.
- Once the call has finished, the rule below about a reset between calls holds for the block under its new version, and for its dependents. That's so even if a damaged or orphaned block had that name and version, as long as no damage is undone.

**Surviving a reset**
- When `allocate`, `write`, `seal` or `replace` succeeds and no reset cuts it short, the block has the bytes that it was given. `write` leaves the rest of the contents alone, and the others leave the block sealed. `allocate` and `replace` leave it with a spare or without, as asked, and `write` doesn't change the contents of its spare.
- After a reset between any two calls, with no damage, a block waits to be claimed with the contents that were last sealed, as long as it and all that it depends on are sealed or have spares.
- On any bytes, `recover` keeps a block just when its pass finds a sound copy, finds no later block with that name and version, and keeps the block's dependencies. Of two sound copies it takes the one with the higher count of seals, and changes none of its bytes. In both choices, a legacy block counts as earlier than any other. After damage, it's only tested that this copy is the one that was last sealed.
- A reset at any byte of `recover` loses nothing that it would have kept, if it has nothing to repair. A memory without spares never needs a repair.
- A reset at any byte of `finish_recovery`, `discard_unclaimed` or `free` loses no block that the call would have kept, as long as the block and all that it depends on are sealed or have spares.

resets.stet states the rules about resets. The last two say nothing of a memory that has a *decoy*: 8 bytes inside a block, at an address that's a multiple of 16, that are within 8 bits of the mark that starts a header. Random data has one in about 57 GB, but a copy of a heap's memory has one for each of its blocks.

**Leaving other blocks alone,** where both copies count as the block
- Allocating changes no byte of any block that's held or can still be claimed, and takes none of them away. Nor does writing, sealing or replacing another block.
- `free` and `discard_unclaimed` drop what was named, and the waiting blocks that depend on it, however indirectly. Every other block stays as it was.
- Once `finish_recovery` returns, no block is waiting, and the held ones are as they were.
- `free` erases its block from the memory, unless a reset cuts the call short. That `discard_unclaimed` and `finish_recovery` erase theirs, and that the room can be used again, are only tested.
- Blocks never overlap each other or the free space, whatever memory the heap started from. That a chosen gap is large enough is checked on every call.

**Getting through recovery**
- `recover`, `reclaim`, `discard_unclaimed` and `finish_recovery` always end, and don't panic, on any bytes. That leaves out running out of ordinary memory, and a library's limit of 2^48 entries in an index that's proved to have at most 2^32. The other calls keep run-time guards.
- `recover` makes one pass, which looks for a header at most once per 16 bytes of memory. A look hands 48 bytes to the code that checks a header. If that's valid, it hands just that block, once, to the code that checks the rest, and those blocks together are no larger than the memory. How often that code goes over the bytes that it's given isn't covered, and nor is sorting, indexing, erasing or repairing what was found, or comparing a block's two copies.

## What's only tested
Long random histories are compared with a plain list, and each recovery in them with a plain one. They have spares, conversions, legacy blocks, resets at any byte of a call or of `recover`, decoys, and bits that flip and flip back.
- A reset during `allocate`, `write`, `seal` or `replace` costs no other block, and `replace` leaves the old contents or the new.
- A reset at any byte of a conversion leaves just one version, with its own contents and its dependents, with a spare or without.
- A lost block doesn't take a converted one's place when its name heals, and a conversion erases no lost block but those that NOTES.md gives.
- With a spare, a reset at any byte of a seal or a replace gives the old contents or the new, and that choice stands. One during `allocate` leaves nothing, an unsealed block or the whole block, and one during `free` leaves the whole block or nothing.
- Whatever happens to one copy, within the limits above, the pass comes to the other, and each seal raises the count that tells which is the later. The block is repaired with no free room, keeps its spare, and isn't reported as damaged.
- No pair of flipped bits or run of one byte in one copy changes what comes back, and no pair in a dump of the heap costs another block. Small blocks are tried with each.
- Nothing that a new block stores completes an erased header, at any byte of the call, and nor does a mark that's put in free space after a finished `replace` or `free`.
- Damage and a reset together never give contents that are half written, or that a finished update replaced.
- A second reset loses nothing more where there are decoys or repairs, or where tasks allocate during the claim period.
- A flipped bit costs at most one block, and those that depend on it. That isn't so if the block holds headers that are valid where they lie (see Limits).
- A block that was refused as damaged stays lost, even if the same bits flip back. So does one whose header was reported as damaged, within the limits above.
- A lost block is reported once, whatever its room or the free space held before.
- A memory from an earlier release opens with all its blocks.
- A spare takes the room that's given above. An allocation finds room if a gap is large enough, no space leaks, and nothing that a claim period freed comes back.
- The report, the reason that a lost block gets, why `allocate` or `free` failed, and that `replace` only fails with `:no_room` when there's none.
- Recovery is quick on large memories, even one that's full of bad headers. So is claiming, when a block has many dependencies or a name has many versions, and so is converting among many orphans.
