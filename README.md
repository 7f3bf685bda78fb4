# warmheap
A heap in simulated memory that outlasts a processor reset. Tasks keep named, versioned blocks in it, and seal them with a checksum. After a reset, one pass over the memory rebuilds the free space and opens a claim period. Each task claims its blocks, and then the rest are freed.

Add it with `stet add DIR balloon/warmheap`, where DIR is this folder.

```stet
import balloon/warmheap { Memory, WarmHeap }

// The same code serves for the first start and for every restart.
fn boot(take memory: Memory) -> WarmHeap {
  var heap = WarmHeap.recover(memory)
  calibration = heap.reclaim("calibration", 1) catch _ { heap.allocate("calibration", 1, "+3 hPa") }
  heap.discard_unclaimed("calibration")  // If another version is there, give up on it.
  boots = heap.reclaim("boots", 1) catch _ { heap.allocate("boots", 1, [0], [calibration]) }
  report = heap.finish_recovery()

  count = heap.contents(boots)[0] + 1
  heap.write(boots, 0, [count])
  heap.seal(boots)
  Console.print("boot {count} kept {report.kept.size} blocks")
  heap
}

fn main() {
  heap = boot(Memory.new(4096))  // boot 1 kept 0 blocks
  _ = boot(heap.reset())  // boot 2 kept 2 blocks
}
```

demo/main.stet is a flight with an interrupted update, a flipped bit and new firmware. Build it with `stet build demo/main.stet -o tmp/demo`, and run `tmp/demo`.

| Call | What it does |
|-|-|
| `WarmHeap.recover(memory)` | Starts from whatever the memory holds, and opens the claim period. |
| `reclaim(name, version)` | Hands a block back, or fails with the reason. Claim its dependencies first, or it fails with `:waiting_for`, and you can try again later. |
| `discard_unclaimed(name)` | Gives up on the versions of a block that haven't been claimed, and on the blocks that depend on them. |
| `finish_recovery()` | Frees what wasn't claimed, and reports what was `kept`, `outdated`, `damaged`, `orphaned` or `unclaimed`. |
| `allocate(name, version, contents, depends_on)` | Makes a sealed block. |
| `contents(block)` | Reads a block without copying it. |
| `write(block, offset, data)`, `seal(block)` | Update a block in place. **A reset between the two loses the block.** |
| `replace(block, contents)` | Updates or resizes a block so that a reset leaves the old contents or the new. It needs room for both. Use it for what you can't lose. |
| `free(block)` | Frees a block, unless a held one depends on it. |
| `reset()`, `interrupt_after(n)`, `Memory.flip_bit(at, bit)` | Simulate a reset, one that comes n stored bytes from now, and damage. |

A memory can have up to 2^32 - 1 bytes. A block takes 48, plus its name and 8 for each dependency, plus its contents, with those two parts each rounded up to 16. layout.stet has the format. The indexes that a recovery builds are in the program's ordinary memory. The checksums are CRC-32, which catches accidents but not forgery.

With a million blocks of 64 bytes, on one x86-64 core, allocating one took about 0.5 µs, a write and seal 0.05 µs, and recovery 0.6 µs for each. Recovering 4 GiB of large blocks took under half a second. test/large.stet measures these.

## What's proved
- A block is handed back only if its header in memory has the name and version that were asked for, it's sealed, its contents match its checksum, and every block that it depends on is held. Claiming changes nothing in the memory.
- A held block's dependencies are always held.
- Allocating changes no byte of any block that's held or can still be claimed, and takes none of them away. Nor does writing, sealing or replacing another block. Freeing, discarding and ending the period leave every other held block as it was.
- Blocks never overlap each other or the free space, whatever memory the heap started from. That a chosen gap is large enough is checked on every call.
- Once `finish_recovery` returns, the only blocks in use are held ones.
- The pass over memory always ends, can't panic on any bytes, and looks for a header no more often than once per 16 bytes of memory. Sorting and indexing what it found come after it, and aren't covered.

## What's only tested
The proofs don't say that a block does survive, or that an allocation finds room and stores the right bytes. These are tested:
- A sealed block comes back with its contents, a freed one doesn't, and no space leaks. Long random histories are compared with a plain list, with resets at any byte of a call, and flipped bits.
- A second reset loses nothing more. It's tried at every stored byte of a recovery that has a block of each kind, and at every byte of a `replace`.
- Recovery is quick on large memories, even one that's full of bad headers.
- The report, and the reason for each refusal.
