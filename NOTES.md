# Notes

## Open questions about the spec
- **Has a dependency "survived" if it's intact, but nobody has come back for it?** It may still turn out to be outdated, or be freed as unclaimed. So the answer here is no: a block is handed back only after the blocks that it depends on have been. A task that asks too early is told which block to wait for, and loses nothing.
- **What if the reset comes between a write and its seal?** The old contents are gone by then, so the block is reported as damaged. For data that mustn't be lost that way, `replace` updates a block in one step, at the price of room for a second copy.
- **Does asking for the wrong version destroy a block?** No. It can be claimed by its own version until the period ends, so that new firmware can convert it.
- **How long is the claim period?** The package has no clock. The period lasts until the program ends it.

## Rules that must always hold
1. I only get a block back if it has the name and version that I asked for, and just the contents that I last sealed.
2. I never get a block back without every block that it depends on.
3. A block that I sealed is there after a reset, unless it or something that it depends on was damaged, freed or left unclaimed.
4. Nobody's allocation or write touches a block that I hold or can still claim.
5. A reset at any moment of recovery loses nothing that the recovery would have kept.
6. Once the claim period is over, all the memory that nobody holds is free, and what was freed never comes back.
7. Whatever is in the memory, recovery gets through it in one pass, without crashing.
