# Notes

## Open questions about the spec
- **Does "whatever happens" cover damage that leaves a checksum as it was?** Blocks are to take no more room, so each checksum is still a CRC of 32 bits, and about one change in four billion passes it. I took that to be within the limit that README.md has always given.
- **Is a copy of a legacy header, in a block that was stored since, something that the earlier release wrote?** Nothing tells it from a real legacy header once two bits have flipped, and those have to stay valid. So I took it to be. It can't take a newer block's place, but it can hide one, and README.md gives that as a limit.
- **Is a block reported "once" if a damaged header is listed beside it?** If a reset cuts a `replace` short and the old copy's header is damaged too, nothing says that the two were one block. The report then has the unsealed new copy by name, and the header by its address alone.

## Settled questions
The owner agreed with these eight answers. README.md gives three of them as limits, along with the reviews' gaps, which the owner has accepted.
- **Has a dependency "survived" if it's intact, but nobody has come back for it?** It may still turn out to be outdated, or be freed as unclaimed. So the answer here is no: a block is handed back only after the blocks that it depends on have been. A task that asks too early is told which block to wait for, and loses nothing.
- **What if the reset comes between a write and its seal?** Without a spare, the old contents are gone by then, so the block is reported as damaged. For data that mustn't be lost that way, ask for a spare, or use `replace`, which updates a block in one step.
- **Does asking for the wrong version destroy a block?** No. It can be claimed by its own version until the period ends, so that new firmware can convert it.
- **Has a block "survived" if its damage goes away?** Not once a recovery has seen the damage. Its task may have started afresh by then, and mustn't be handed the old contents later. So the recovery makes the damage permanent. The price is that a block isn't regained if its bit flips back before a second reset.
- **Can a block's contents be trusted not to imitate a header?** Once a block's header is damaged, its contents are searched for headers. Those in a copy of a heap's memory are reported as more damage. But one that's valid at the very address where it lies is taken for a block, and can replace another task's, against rules 1 and 3. That takes a forgery, or a copy that was stored at the addresses it came from. Ruling it out would mean giving up the blocks after a damaged header.
- **Must a block whose mark is destroyed be reported?** If the 8 bytes that mark a header lose more than 8 bits, or their last byte becomes zero, it looks like free space. It isn't reported or erased, so it comes back if just that damage is undone, against rule 6. A reset during `free` also leaves a last byte of zero. Reporting that would raise false alarms, and erasing to a rarer value would change the format.
- **Can a bit flip while the heap is running?** Here damage only comes between a reset and `recover`, which is the one call that verifies checksums. If bits could flip later, `reclaim` and `contents` wouldn't notice, and the next `write` and `seal` would hide it. Checking in each would cost a pass over the block.
- **How long is the claim period?** The package has no clock. The period lasts until the program ends it.

## Rules that must always hold
1. I only get a block back if it has the name and version that I asked for, and just the contents that I last sealed.
2. I never get a block back without every block that it depends on.
3. A block that I sealed is there after a reset, unless it or something that it depends on was lost to damage, freed or left unclaimed.
4. Nobody's allocation or write touches a block that I hold or can still claim.
5. A reset at any moment of recovery loses nothing that the recovery would have kept.
6. Once the claim period is over, all the memory that nobody holds is free, and what was freed never comes back.
7. Whatever is in the memory, recovery gets through it in one pass, without crashing.
8. A block with a spare comes back with the contents that I last sealed, after any damage to one copy, or a reset at any byte of an update or a repair. A reset during a seal or a replace may give the old contents or the new.
9. If damage and a reset together lose a block with a spare, I get nothing: never half-written contents, and never ones that a finished update replaced.
10. Once a seal or a replace has finished, or a recovery has handed back the old contents or the new, that choice stands, whichever copy is damaged later.
11. After a reset at any byte of a replace that gives a new version, I get the old version with the old contents, or the new version with the new contents. I never get a mixture, or both.
12. Whichever of those I get, the blocks that depend on it come back too.
13. I get back just the contents that I last sealed, whatever happens to one of my block's two copies, or to a block that mine doesn't depend on. Contents that a finished replace replaced never come back.
14. Once a recovery has refused a block as damaged, it stays lost, even if the same bits flip back.
15. A block that's lost to damage, or to a write without its seal, is reported once, whatever its room or the free space held before.

They all hold within README.md's limits. Rules 1 to 7 hold for blocks with spares too, and both copies count as the block. Rules 11 and 12 don't save a block that's already lost to a write without its seal.

## Other rules
- A block is known by its name and version together, so two versions can exist side by side. Names are compared byte for byte.
- `allocate` refuses a name and version that can still be claimed, so a task can't lose its block by forgetting to claim it.
- A `replace` that gives a new version *converts* its block. It fails with `:label_in_use` if another block with that name and version is held or can still be claimed, before it looks for room.
- A converted block is known by its new version in claims, refusals and later reports, and its old version is free for another block. The report of a period that's already open lists it once, under the version by which it was claimed.
- If a reset cuts a conversion short and neither version is sound, the block is reported once, under either version. `reclaim` says that the other is missing.
- Dependencies are fixed when a block is allocated, and are on that very block. They outlast its updates, but a new block with the same name doesn't count. There can be no cycles.
- Freeing a block orphans any that depend on it and haven't been claimed yet. Even a `free` that's refused may take time for each of those.
- A block that wasn't claimed is reported as outdated if the last request for its name was for another version. Otherwise it's orphaned if one of its dependencies wasn't kept, and else unclaimed. One whose dependency was already lost at the restart is always orphaned.
- If damage hits a block's header or name, the report has its address but no name, and `reclaim` says that it's missing.
- An older block that's found beside a later one with its name and version is erased, and reported as outdated.
- A refusal of `:outdated` names the version of the newest block that's still waiting under that name. A block's age counts from its `allocate`, even if it has been converted.
- Damaged and orphaned blocks stay in memory until the period ends, so a second reset reports them again, even if they've been made afresh. They go sooner if an allocation finds no other room.
- A lost block also goes sooner if an older block is converted to its name and version, since it would take that block's place at the next reset, against rule 3. So does one whose name can't be read, if it has that version and a name of that length. The open period still reports it, and its room is freed with the other lost blocks'.
- A reset during `allocate` leaves nothing, or a block that's reported as unsealed. With a spare, it may also leave the whole block.
- A seal vouches for all of a block's contents as they are then. Sealing a block that hasn't been written to does nothing.
- Blocks never move, except by `replace`, so an allocation can fail when the free bytes are in several gaps.
- A new block's contents are stored from the last byte to the first. Before that, a few bytes of its room, and 8 of the free space after it, are cleared if they aren't zeros. So how many bytes a call stores depends on what the room held.
- The memory stores one byte at a time, in program order, and a reset can come between any two. Once it has, nothing more is stored until the restart.
- A reset during `free` leaves a block with a spare whole, as it was last sealed, or leaves nothing to claim or report.
- A reset during a `replace` that adds or drops a spare leaves the block wholly as before or wholly as asked.
- `recover` repairs each block that can be claimed, in its bad copy's own room. An orphan isn't repaired. A block is only listed as repaired if it's then claimed.
- Undoing an unsealed write counts as a repair, and so does finishing a copy that a reset cut short. A repair that was finished before a second reset isn't listed again.
- If both copies are sound but differ, the one that was sealed later wins. That's told by a count of 32 bits, which starts over.
- If neither copy is sound, the block is reported once, at the address of a copy whose name can be read, or else of one whose header can. It keeps the room of both until damaged blocks are freed. If neither header can be read, nothing says that they were one block, so each is reported.
- A legacy block counts as older than any that's been stored or replaced since. So if a reset cuts its `replace` short and both copies are sound, the new one wins.
- A repair never overwrites another block. If a header that's valid where it lies is found in the bad copy's room, the block is handed back without a spare.
