# Notes

## Open questions about the spec
- **Which "another procedure" must pins leave room for?** We take it to be every procedure that
  isn't pinned, even one that nothing calls, since the host may start a run at any of them.
- **Does the loader's own bookkeeping count as code memory?** We say no. The code area holds
  procedures only. Registers, the call stack, the loader's tables and its two stubs are outside it.
- **How slow is the storage?** The spec gives no speed. Reads are counted, and nothing waits.

## Rules that must always hold
1. My program gives the same results in any code area that accepts it, whatever I pin: the same
   value or fault, the same output and the same memory.
2. No call or return ever lands in space that has been given to other code.
3. A procedure that I pinned is never evicted.
4. Pins that leave too little room for another procedure are refused before anything runs, and
   pins that leave enough are accepted.
5. A call that has been made once jumps directly for as long as both its ends stay loaded.
6. The bytes that a trial reports are the bytes that the same runs really load, and the pins that
   it suggests are accepted and never make those runs load more.
