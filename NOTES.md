# Notes

## Rules that must always hold
1. With the same keys and devices, my program gives the same results in any code area that accepts
   it, whatever I pin or unpin, and whenever: the same value, fault or wait, the same output and the
   same memory.
2. No key, call or return ever lands in space that has been given to other code.
3. The pinned procedures are exactly those that have been accepted since the machine was made, or
   since I last took the pins off, which can't fail. They're all in the code area, and are never
   evicted. Pins that together with them leave too little room for another procedure are refused,
   and pins that leave enough are accepted. A refusal changes nothing.
4. A call that has been made once jumps directly for as long as both its ends stay loaded, even
   across a wait, or when I add pins.
5. A machine whose pins I've just taken off accepts, refuses and loads what a new one with its area
   would. Either accepts a trial's advice, and really loads the bytes that the trial reports, for
   the same runs and keys in the same order. The advice never makes those load more than no pins
   would, nor, with one try or more, than the costliest pin alone would. README.md says which that
   is.
6. The load time is never shorter than the loads would take at my delay and speed, and is less than
   a microsecond longer, whenever a Duration can hold it.
7. The area that a refusal says the program needs is accepted with no pins, and one byte less is
   refused. The area that it says my pins need is accepted with them, and one byte less is refused.
8. A waiting run goes on exactly where it stopped, with its registers and callers as it left them,
   whatever ran, or was evicted, pinned or unpinned meanwhile. Only its registers past the waiting
   procedure's r255 go back to zero.
9. A waiting run's memory depends on the callers that it has now, and not on how deep it once went
   or how many arguments it began with. A key takes no longer for a deep run.

## Other rules
- Pins have to leave room for every procedure that isn't pinned, even one that nothing calls, since
  the host may start a run at any of them.
- The code area holds procedures only. Registers, the call stack, the output's buffer and the
  loader's tables are outside it, and so are 256 bytes of padding that the interpreter reads ahead
  into.
- Reads from storage are counted, and nothing waits for them.
- A negative delay for each load is subtracted from the load time, and isn't refused.
- A new machine's pins are laid out, and a trial's are suggested, in the order that their procedures
  were added. Naming one of a new machine's pins twice is the same as naming it once.
- A trial's figure with pins includes loading them. A machine that's in use may load a different
  number of bytes, unless its pins are taken off first.
- The costliest pin is only suggested in place of the search's pins if it loads less than they do.
- A callee's registers past its arguments hold whatever that run last left there, unless a wait has
  cleared them. Each run starts with all but its arguments at zero.
- An instruction that faults counts as a step. A label or a trip through the loader doesn't.
- The procedure that a run begins with doesn't count toward `max_depth`.
- A remainder has the sign of the number that's divided.
- A copy of a machine has its own copies of the waiting runs, under the same numbers.
- Of the statistics, a key that reloads its procedure adds only to the loads, bytes and evictions.
- The table of waiting runs is resized now and then as their number grows or falls. That one call
  takes time for each of them, but the average for a call doesn't depend on how many there are.
- So are a run's registers and callers, once it needs under half of them or outgrows them. That one
  key takes time for each, but the average for a key doesn't depend on the run's depth.
- A trial's record may grow with its keys, as it does with its runs, since its advice covers them
  all.
