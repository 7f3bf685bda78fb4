# Reviews
Bugs 1, 2, 3, 5 and 7 have been fixed since, and bugs 4 and 6 are open. The owner has accepted the gaps, which README.md gives as limits.

## 2027-01-08, at 2ffb080
Four bugs, none of them fixed yet.

### What I tried
I read the code and its claims, ran the demo and test/large.stet, and called the package from another project:
- Every pair of flipped bits in one copy of a small block, with a spare and without.
- A conversion with a reset at each byte, into room that other blocks had used, with and without damage to the old copy.
- 200,000 random histories of 40 resets each, against a new model. They had spares, conversions, dependencies, up to four runs of noise at a time, resets during `recover`, and calls after the stores had stopped. They only found bug 2, and all passed once no contents held an exact mark.
- Converting up to two million blocks, with more and more flipped bits.
- A memory cut short at each length up to 300 bytes, a heap's memory inside a block, and the gaps below.

### Bugs, worst first

**1. Two flipped bits in one copy give wrong contents, and the good copy is overwritten.**
```stet
var heap = WarmHeap.new(1024)
_ = heap.allocate("calibration", 1, "+3 hPa", with_spare: true)
var memory = heap.reset()
memory.flip_bit(65, 2)  // Both are in the first copy, which is bytes 0 to 95.
memory.flip_bit(81, 2)
heap = WarmHeap.recover(memory)
```
- **Right:** version 1 of the calibration comes back as "+3 hPa", since its second copy is untouched (NOTES.md, rules 1 and 8).
- **Seen:** it comes back as "+7 hPa", and is reported as kept and repaired. Damaging the first copy again shows that the second now has "+7 hPa" too.
- Of the 294,528 pairs of bits in either copy, 31 give wrong contents. No pair does without a spare, so asking for one lets through damage that would have been caught.

**2. Contents that a finished `replace` had replaced come back, in place of the sealed ones.**
```stet
var heap = WarmHeap.new(1024)
pad = heap.allocate("pad", 1, "")
calibration = heap.allocate("calibration", 1, "+3 hPa")
heap.replace(calibration, "+9 hPa")
heap.free(pad)
peeked = copy heap.memory().bytes[144..152]  // The 8 bytes that every header starts with.
_ = heap.allocate("peek", 1, peeked)  // They're stored at 64.
var memory = heap.reset()
memory.flip_bit(8, 0)  // This is in the header of "peek".
heap = WarmHeap.recover(memory)
```
- **Right:** only "peek" is lost, and the calibration comes back as "+9 hPa" (rules 1, 3 and 6).
- **Seen:** it comes back as "+3 hPa", and is reported as kept. The only damage listed is a bad header at 0.
- The same happens if "peek" is given the whole memory of another 64-byte heap that has one block, and `interrupt_after(61)` cuts that `allocate` short. The random histories also got back blocks that had been erased for good.
- It's close to the settled limit on contents that imitate a header. But that's said to take a forgery, or bytes put back at the addresses they came from. Here there's neither, and the contents hold no header that's valid where it lies.

**3. A damaged block is lost without being reported, if a reset cut its conversion short.**
```stet
var heap = WarmHeap.new(2048)
log = heap.allocate("log", 1, [u8(1); 96])
wind = heap.allocate("wind", 1, [u8(2); 96], with_spare: true)
calibration = heap.allocate("calibration", 1, [u8(67); 64])
heap.free(log)
heap.free(wind)
heap.interrupt_after(100)  // Any count from 60 to 155 does it, of the call's 320.
heap.replace(calibration, [u8(68); 80], with_spare: true, version: 2)
var memory = heap.reset()
memory.flip_bit(576, 0)  // This is in version 1's contents.
heap = WarmHeap.recover(memory)
```
- **Right:** the calibration is listed once as damaged. SPEC.md asks for that, and NOTES.md says "If a reset cuts a conversion short and neither version is sound, the block is reported once, under either version."
- **Seen:** every list in the report is empty, and `reclaim` says `:missing` for both versions, just as at a first start.
- It's the same with no flipped bit, if `heap.write(calibration, 0, "x")` comes before `interrupt_after`. That's reported properly at every byte if "wind" has no spare.

**4. Converting during the claim period takes quadratic time in a badly damaged memory.**

Fill a memory of 256,004,096 bytes with two million 64-byte blocks, named "sensor 0000000" and so on. Reset, flip 200,000 random bits, and recover. Claim the 1.8 million that survive, and replace each with 64 bytes as version 2, before `finish_recovery`.
- **Right:** about 2 s. README.md gives about 1 µs for each, and says that the first conversion reads the lost blocks once. After `finish_recovery`, the same conversions take 1.6 s.
- **Seen:** 132 s. With half the blocks and flips it's 29 s, and with a quarter 6 s. Light damage costs little: a million blocks take 0.5 s with no flips, and 0.9 s with 1,000.

### Gaps for the owner to decide
- **A handle from before a reset can change another task's block.** Allocate "scratch" in a new heap, free it, reset, recover, and allocate "calibration". `replace(scratch, "oops")` then succeeds, and the calibration comes back as "oops". A comment on `Block` rules out using such a handle, but README.md didn't. Should it be refused?
- **One short run of bad bytes loses both copies,** as README.md says. With bug 1's block, 14 bytes of 0xff from address 83 lose the calibration, which is reported as damaged. Should the copies lie further apart?
- **A destroyed mark that heals can cost a converted block and its dependents,** as README.md says. Keep version 1 of the calibration, a track that depends on it, and a later version 2. Zero the last byte of version 2's mark, recover, and convert version 1 to 2. Restore that byte at the next reset, and the stale version 2 is handed back, while the track is orphaned. The owner settled this limit before there were conversions.
- **A block can lose its spare without a word in the report.** Cut bug 1's undamaged memory to 150 bytes. The calibration is listed only as kept, and just `has_spare` shows the loss. Should the report say so?
- **Already settled:** a block that held part of another heap's memory, at the addresses it came from, replaced the calibration after one flipped bit in its own header. I couldn't try bits that flip while the heap runs, as the package gives no way to.

## 2027-01-08, at 8edd763
Three more bugs, none of them fixed yet. The code is the same as above, so bugs 1 to 4 stand, and the numbers go on from there.

### What I tried
I read the code, and called the package from another project, looking where the review above didn't:
- Every bit and pair of bits in a block that holds a copy of another block.
- Every run of 0x00, 0x55, 0xa5 or 0xff over a small block, with a spare and without, and then with that damage undone.
- README.md's second `boot`, on a full memory, and on what the ticket's old way of converting leaves at each of its first 200 bytes.
- Damage to the free space that a cut-short `replace` leaves.
- Times with a million dependents on one block, and with 300,000 versions of one name that have spares and up to 20 dependencies each. Updating, discarding, refilling and freeing each took under a second in all.

### Bugs, worst first

**5. Two flipped bits in one task's block replace another task's undamaged block, even if it has a spare.**
```stet
var heap = WarmHeap.new(2048)
calibration = heap.allocate("calibration", 1, "+3 hPa")
_ = heap.allocate("track", 1, [u8(7); 48], [calibration])
dump = copy heap.memory().bytes[0..80]
_ = heap.allocate("dump", 1, dump)  // It's bytes 192 to 335, with its contents from 256.
heap.replace(calibration, "+9 hPa", with_spare: true)  // It's the same without a spare.
var memory = heap.reset()
memory.flip_bit(200, 0)
memory.flip_bit(265, 0)
heap = WarmHeap.recover(memory)
```
- **Right:** only "dump" is lost. The calibration comes back as "+9 hPa", and the track comes back too (NOTES.md, rules 1, 3 and 8).
- **Seen:** the calibration comes back as "+3 hPa", and is listed both as kept and as outdated. The track is orphaned.
- Of the 662,976 pairs of bits in "dump", 320 lose "+9 hPa". No single bit does.
- The settled limit on imitated headers takes a forgery, or bytes put back at the addresses they came from, and these lie 256 bytes from theirs. Unlike bug 1, it needs no spare. Unlike bug 2, what comes back is the copy in "dump".

**6. README.md's conversion example loses the track and the newer calibration, if both versions are there.**
```stet
var heap = WarmHeap.new(1024)
_ = heap.allocate("calibration", 1, [3])
calibration = heap.allocate("calibration", 2, u16(900).le_bytes())
_ = heap.allocate("track", 1, "12 km", [calibration])
heap = boot(heap.reset())  // This is the `boot` under "Converting a block".
```
- **Right:** "900 Pa, 12 km". Nothing is damaged, and the example says that it claims "whichever version is there, so that the track can be claimed too".
- **Seen:** "300 Pa, 0 km", with no warning, and the same at the next boot.
- The old way of converting that TICKET.md describes leaves these three blocks, if a reset comes after the track is remade and before version 1 is freed. The package itself can still hand the track back, but callers will copy the example.

**7. A block that was refused as damaged comes back, if its seal read as zeros and then heals.**
```stet
var heap = WarmHeap.new(1024)
calibration = heap.allocate("calibration", 1, "+3 hPa")
_ = heap.allocate("track", 1, "12 km", [calibration])
var memory = heap.reset()
was = copy memory.bytes[44..48]
memory.store(44, [u8(0); 4])
heap = WarmHeap.recover(memory)  // `reclaim` refuses the calibration as `:damaged(:unsealed)`.
heap.free(heap.allocate("calibration", 1, "+9 hPa"))  // Its task starts afresh, and then frees that.
memory = heap.reset()
memory.store(44, was)
heap = WarmHeap.recover(memory)
```
- **Right:** both blocks stay lost. NOTES.md says that a block whose damage goes away hasn't survived "once a recovery has seen the damage". The mark is untouched, so the limit on destroyed marks doesn't apply.
- **Seen:** "+3 hPa" and the track are handed back, and reported as kept.
- Each run of zeros that starts at 40 to 44 and covers 47 does it, which is 165 runs in an 80-byte block. The second reset has to come before `finish_recovery`.

**Another input for bug 1, which a fix should be tried on.** Allocate "boots" with a spare, as `u32(1).le_bytes()`, and write and seal 2, 3, 4 and 5. Reset, and store 20 bytes of 0xff at 64, all in the first copy. It should come back as 5, but comes back as 4,294,967,295, and is listed as repaired. It's the same after counting to 1 or to 1,000, and runs of 0x55 or 0xa5 also give wrong contents. So for a plain counter, one run of bad bytes is enough.

### Gaps for the owner to decide
- **One wrong byte in free space can undo a replace that a recovery has settled,** against rules 6 and 10. In a new heap, replace "+3 hPa" with "+9 hPa" after `interrupt_after(75)`. Recover, claim "+9 hPa", and end the period. If byte 7 becomes 0x58 at the next reset, which takes three flipped bits, "+3 hPa" comes back with no damage listed. If it becomes 1, a bad header is reported though nothing was lost. This is near the limit on destroyed marks, but no earlier damage is undone.
- **A block with a spare can be reported as damaged, and come back after the period has ended.** With bug 1's block, set bytes 0 to 96 to 0xff. The report lists damage at 96. Flip the same bits back at the next reset, and the calibration is handed back. It's within the limit on destroyed marks, but README.md says that such a block isn't reported, and that a reported one stays lost.
- **The conversion example can't boot without room for both versions.** With its two blocks in 224 bytes, it fails with `:no_room`, though both are sound. Should it show how to carry on?
- **`recover` accepts a memory that's still halted.** After `interrupt_after` has stopped the stores, pass it `heap.memory()` in place of `heap.reset()`. Allocating "+3 hPa" then succeeds, and it reads as six zeros. Should `recover` restart the memory, or refuse it?
- **Two costs that are mentioned without a size.** Making, recovering and claiming a million 64-byte blocks in a 128 MB memory took about 700 MB at its peak. A refused `free` took about 20 ms each time, with a million dependents waiting.
