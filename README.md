# warmheap
A heap in simulated memory that outlasts a processor reset. SPEC.md describes it.
