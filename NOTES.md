# Notes

## Open questions about the spec
- **Which "another procedure" must pins leave room for?** We take it to be every procedure that
  isn't pinned, even one that nothing calls, since the host may start a run at any of them.
- **Does the loader's own bookkeeping count as code memory?** We say no. The code area holds
  procedures only. Registers, the call stack, the output's buffer and the loader's tables are
  outside it, and so are 256 bytes of padding that the interpreter reads ahead into. Only
  `max_depth` limits the registers, and its default lets them reach over 200 MB. A real kiosk would
  want a lower one.
- **How slow is the storage?** The spec gives no speed. Reads are counted, and nothing waits.
- **How good do the suggested pins have to be?** The search is greedy, and never takes a pin back.
  On random programs of nine procedures, its pins were the best ones 55% of the time. They loaded 8%
  more than the best on average, and 2.6 times as much at worst. A wider search would take longer.

## Rules that must always hold
1. My program gives the same results in any code area that accepts it, whatever I pin: the same
   value or fault, the same output and the same memory.
2. No call or return ever lands in space that has been given to other code.
3. A procedure that I pinned is never evicted.
4. Pins that leave too little room for another procedure are refused before anything runs, and
   pins that leave enough are accepted.
5. A call that has been made once jumps directly for as long as both its ends stay loaded.
6. The bytes that a trial reports are the bytes that the same runs really load, and the pins that
   it suggests are accepted and never make those runs load more.

## Other rules
- An area's size needn't be a multiple of 4, and the odd bytes go unused.
- Naming a pin twice is the same as naming it once. Pins are laid out, and suggested, in the order
  that their procedures were added.
- If the program wouldn't fit even without the pins, the refusal is `:area_too_small`.
- A callee's registers past its arguments hold whatever that run last left there. Each run starts
  with all but its arguments at zero.
- An instruction that faults counts as a step. A label or a trip through the loader doesn't.
- The procedure that a run begins with doesn't count toward `max_depth`.
- A remainder has the sign of the number that's divided.
