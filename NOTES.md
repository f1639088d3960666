# Notes

## Rules that must always hold
1. With the same keys and devices, my program gives the same results in any code area that accepts
   it, whatever I pin: the same value, fault or wait, the same output and the same memory.
2. No key, call or return ever lands in space that has been given to other code.
3. While a procedure is pinned, it's never evicted.
4. Pins that leave too little room for another procedure are refused before anything runs with them,
   and pins that leave enough are accepted. Those that I add count together with the earlier ones
   that are still on.
5. A call that has been made once jumps directly for as long as both its ends stay loaded, even
   across a wait, or when I add pins.
6. The bytes that a trial reports are the bytes that the same runs and keys really load, in the same
   order, and the pins that it suggests are accepted and never make those runs load more.
7. The load time is never shorter than the loads would take at my delay and speed, and is less than
   a microsecond longer, whenever a Duration can hold it.
8. The area that a refusal says the program needs is accepted with no pins, and one byte less is
   refused. The area that it says my pins need is accepted with them, and one byte less is refused.
9. A waiting run goes on exactly where it stopped, with its registers and callers as it left them,
   whatever ran, or was evicted, pinned or unpinned meanwhile. Only its registers past the waiting
   procedure's r255 go back to zero.
10. Once adding pins succeeds, the pinned procedures are exactly the earlier ones and those that I
    named, and all of them are in the code area.
11. If adding pins fails, the machine is just as it was.
12. After I take the pins off, the machine accepts, refuses and loads just what a new one with its
    area would. So if I then add a trial's advice, the same runs and keys load exactly the trial's
    figure.
13. Taking pins off can't fail, and never changes the results of any run or key.
14. With one try or more, the advice never loads more than the costliest pin alone would. Of the
    procedures that would be accepted as the only pin, that's the one whose loads cost the most
    bytes in the trial, or the first added on a tie.
15. A waiting run's memory depends on the callers that it has now, and not on how deep it once went
    or how many arguments it began with. A key takes no longer for a deep run.

## Other rules
- Pins have to leave room for every procedure that isn't pinned, even one that nothing calls, since
  the host may start a run at any of them.
- The code area holds procedures only. Registers, the call stack, the output's buffer and the
  loader's tables are outside it, and so are 256 bytes of padding that the interpreter reads ahead
  into.
- Reads from storage are counted, and nothing waits for them.
- A negative delay for each load is subtracted from the load time, and isn't refused.
- An area's size needn't be a multiple of 4, and the odd bytes go unused.
- Naming a pin twice is the same as naming it once. Pins are laid out, and suggested, in the order
  that their procedures were added. Those that are added to a machine go after its earlier ones.
- If the program wouldn't fit even without the pins, the refusal is `:area_too_small`.
- When added pins leave too little room, the refusal has the area that they need together with the
  earlier ones.
- A trial's advice and figures are for a machine with just those pins, that's new or has just had
  its pins taken off. One that has other pins may refuse them, and one that's in use may load a
  different number of bytes. The figure with pins includes loading them.
- The costliest pin is only suggested in place of the search's pins if it loads less than they do.
- A callee's registers past its arguments hold whatever that run last left there, unless a wait has
  cleared them. Each run starts with all but its arguments at zero.
- An instruction that faults counts as a step. A label or a trip through the loader doesn't.
- The procedure that a run begins with doesn't count toward `max_depth`.
- A remainder has the sign of the number that's divided.
- A run keeps the limits that it began with. Each key gives it all of `max_steps` again, and its
  callers from before a wait still count toward `max_depth`.
- A run's number means nothing to another machine or trial, which may use it for a run of its own. A
  copy of a machine has its own copies of the waiting runs, under the same numbers.
- Of the statistics, a key that reloads its procedure adds only to the loads, bytes and evictions.
- The table of waiting runs is resized now and then as their number grows or falls. That one call
  takes time for each of them, but the average for a call doesn't depend on how many there are.
- So are a run's registers and callers, once it needs under half of them or outgrows them. That one
  key takes time for each, but the average for a key doesn't depend on the run's depth.
- A trial's record may grow with its keys, as it does with its runs, since its advice covers them
  all.
