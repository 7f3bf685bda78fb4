# Notes

## Open questions about the spec
There are none.

## Rules that must always hold
These hold within README.md's limits. Where a block has a spare, both copies count as the block.

1. I only get a block back if it has the name and version that I asked for, and just the contents that I last sealed. They're never half written, and never ones that a finished update replaced. With a spare, I do get them back after any damage to one copy, or a reset at any byte of an update or a repair. If damage and a reset together lose both copies, I get nothing.
2. I never get a block back without every block that it depends on.
3. A block that I sealed is there after a reset, whatever happens to other blocks, unless it or something that it depends on was lost to damage, freed or left unclaimed.
4. A reset at any byte of a replace leaves my block wholly as it was or wholly as I asked, in its contents, its version and its spare. I never get a mixture, or both, and the blocks that depend on it come back with either. That doesn't save old contents that were already lost to a write without its seal. With a spare, a reset during a seal also gives the old contents or the new.
5. Once a seal or a replace has finished, or a recovery has handed back the old contents or the new, that choice stands, whichever copy is damaged later.
6. Nobody's allocation or write touches a block that I hold or can still claim.
7. Whatever is in the memory, recovery gets through it in one pass, without crashing. A reset at any moment of it loses nothing that it would have kept.
8. Once the claim period is over, all the memory that nobody holds is free.
9. A block that was freed never comes back. Nor does one that a recovery has refused as damaged, even if the same bits flip back.
10. A block that's lost to damage, or to a write without its seal, is reported once, whatever its room or the free space held before.

## Other rules
**Names and dependencies**
- A block is known by its name and version together, so two versions can exist side by side. Names are compared byte for byte.
- `allocate` refuses a name and version that can still be claimed, so a task can't lose its block by forgetting to claim it.
- Asking for the wrong version destroys nothing. The refusal, `:outdated`, names the version of the newest block that's still waiting under that name. A block's age counts from its `allocate`, even if it has been converted.
- Dependencies are fixed when a block is allocated, and are on that very block. They outlast its updates, but a new block with the same name doesn't count. There can be no cycles.
- An older block that's found beside a newer one with its name and version is erased, and reported as outdated. A legacy block counts as older than any that's been stored or replaced since.

**Storing**
- The memory stores one byte at a time, in program order, and a reset can come between any two. Once it has, nothing more is stored until the restart.
- A new block's contents are stored from the last byte to the first. Before that, a few bytes of its room, and 8 of the free space after it, are cleared if they aren't zeros. So how many bytes a call stores depends on what the room held.
- A seal vouches for all of a block's contents as they are then. Sealing a block that hasn't been written to does nothing.
- A reset during `allocate` leaves nothing, or a block that's reported as unsealed. With a spare, it may also leave the whole block.
- A reset during `free` leaves a block with a spare whole, as it was last sealed, or leaves nothing to claim or report.

**The report**
- A block that wasn't claimed is reported as outdated if the last request for its name was for another version. Otherwise it's orphaned if one of its dependencies wasn't kept, and else unclaimed. One whose dependency was already lost at the restart is always orphaned.
- If damage hits a block's header or name, the report has its address but no name, and `reclaim` says that it's missing.
- Damaged and orphaned blocks stay in memory until the period ends, so a second reset reports them again, even if they've been made afresh. They go sooner if an allocation finds no other room.

**Converting**
- A conversion fails with `:label_in_use` before it looks for room.
- A converted block is known by its new version in claims, refusals and later reports, and its old version is free for another block. The report of a period that's already open lists it once, under the version by which it was claimed.
- If a reset cuts a conversion short and neither version is sound, the block is reported once, under either version. `reclaim` says that the other is missing.
- A conversion erases each lost block that was allocated after the converted one, and has its new name and version, since that could take its place at the next reset. That includes one whose name can't be read, if it has that version and a name of that length. The open period still reports it, but a second reset doesn't, and its room is freed with the other lost blocks'.

**Spares**
- An orphan isn't repaired, and a block is only listed as repaired if it's then claimed.
- Undoing an unsealed write counts as a repair, and so does finishing a copy that a reset cut short. A repair that was finished before a second reset isn't listed again.
- The count of seals, which tells the later of two sound copies, has 32 bits and starts over.
- If neither copy is sound, the block is reported once, at the address of a copy whose name can be read, or else of one whose header can. It keeps the room of both until damaged blocks are freed. If neither header can be read, nothing says that they were one block, so each is reported.
