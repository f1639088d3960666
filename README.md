# ringvm
ringvm is a Stet package for running a bytecode program that's far larger than its code memory, as
on an old railway kiosk. The program stays in simulated slow storage. When a procedure is called,
the machine copies it into the *code area*, which it fills as a ring, and *evicts* whatever was
there. A call is patched to jump directly while its target is present, and a return to an evicted
caller reloads it.

You can *pin* a procedure, so that it's never evicted. A *trial* records some typical runs, and
suggests pins that would make them load less.

## Running a program
Add the package to your project with `stet add DIR local/ringvm`, where DIR is this folder. Then
save this example as src/main.stet, and start it with `stet run`. It builds a program, makes a trial
of it, and runs it with the suggested pins.

```stet
import local/ringvm { Builder, Devices, Machine, Trial }

fn main() {
  var builder = Builder.new()

  // Shows three screens, r0 times over, and returns how many times that was.
  builder.add("menu", [
    :set(1, 0),
    :label("again"),
    :call("fares", 2),
    :call("times", 2),
    :call("exits", 2),
    :add_constant(1, 1, 1),
    :jump_if(1, :less, 0, "again"),
    :return_value(1),
  ])

  for topic in ["fares", "times", "exits"] {
    builder.add(topic, [:print("Ask at the ticket office about {topic}.\n"), :return_value(0)])
  }

  program = builder.build()  // This has 204 bytes of code, and will get 104 to run in.

  var trial = Trial.new(program, 104), devices = Devices {}
  _ = trial.run("menu", [100], edit devices)
  advice = trial.suggest()
  Console.print("{advice.bytes_without_pins} bytes, or {advice.bytes_with_pins} with pins")

  var machine = Machine.new(program, 104, advice.pins)
  rounds = machine.run("menu", [100], edit devices)
  Console.print("{rounds} rounds loaded {machine.stats().bytes_loaded} bytes")
}
```

It prints this:

```text
22848 bytes, or 15648 with pins
100 rounds loaded 15648 bytes
```

[demo/](demo/main.stet) is a larger example, which runs a railway kiosk of 37 KB in 2 KB. Start it
from this folder:

    stet build demo/main.stet -o tmp/demo && tmp/demo

It prints some of the kiosk's screens, and reports that the 35 pins from Monday's trial cut
Tuesday's loads from 274,044 bytes to 205,252.

## Waiting for keys
A run that's started with `begin` may wait for a key, at any depth of calls. Any number of runs may
wait on one machine, while it does others.

```stet
import local/ringvm { Builder, Devices, Machine }

fn main() {
  var builder = Builder.new()
  builder.add("sale", [
    :print("Fare?"),
    :call("ask", 1),
    :print("Tickets?"),
    :call("ask", 2),
    :multiply(0, 1, 2),
    :return_value(0),
  ])

  builder.add("ask", [:wait_for_key(0), :print_number(0), :return_value(0)])
  builder.add("test", [:print("x".repeat(48)), :set(1, 99), :return_value(1)])

  var machine = Machine.new(builder.build(), 64), screen = Devices {}, log = Devices {}
  var progress = machine.begin("sale", [], edit screen)
  for key in [250, 3] {
    :waiting(number) = progress else break
    _ = machine.run("test", [], edit log)  // This evicts all of the sale's code.
    progress = machine.give_key(number, key, edit screen)
  }

  Console.print(screen.output.utf8_lossy())
  if progress is :returned(due) { Console.print("{due}p is due") }
}
```

It prints this:

```text
Fare?250Tickets?3
750p is due
```

**A run's number belongs to one machine or trial.** Another may use the same number for a run of its
own, and can't tell that a key was meant for the old one. So if you replace a machine or a trial,
you must drop all its numbers, or one customer's key may go to another's sale.

## The calls
| Call | What it does |
|-|-|
| `builder.add(name, body)` | Adds a procedure. [instruction.stet](instruction.stet) lists the instructions, and says how a call passes its arguments. |
| `builder.build()` | Returns the Program, which has `names()`, `bytes()` and `bytes_of(name)`. |
| `Machine.new(program, area_bytes, pins)` | Loads the pins. It fails with a Refusal unless the area holds them and the largest other procedure. `:area_too_small` has the smallest area for the program with no pins, and `:pins_leave_too_little` has the smallest with yours. |
| `machine.run(name, arguments, edit devices, limits)` | Returns the procedure's result, or fails with a RunError. `devices` has the program's data memory and its output. If it reaches a wait, it faults with `:cannot_wait`. |
| `machine.begin(name, arguments, edit devices, limits)` | Like `run`, but returns `:returned(value)`, or `:waiting(number)` with a number that this machine never gives to another run. When a run waits, the devices have all its output and stores so far. |
| `machine.give_key(number, key, edit devices)` | Has a waiting run go on with these devices, until it returns, faults or waits again under the same number. A key is any Int. |
| `machine.abandon(number)` | Ends a waiting run, with no load and no step. If the number isn't waiting, this and `give_key` fail with NotWaiting, and change nothing. |
| `machine.add_pins(names)` | Pins these procedures too, on a machine that may be in use. It fails with a Refusal, and changes nothing, if a new machine would refuse them together with the earlier pins. `:unknown_pin` has the first name that's no procedure's, and `:pins_leave_too_little` has the smallest area for all the pins. |
| `machine.remove_all_pins()` | Takes all the pins off and empties the code area, on a machine that may be in use. It can't fail. |
| `machine.steps` | Is the number of instructions that all the machine's runs have taken. |
| `machine.stats()` | Counts loads, bytes, evictions and trips through the loader. |
| `stats.load_time(per_load, bytes_per_second)` | Returns the delay for each load plus the time to read all their bytes, with the total rounded up to a whole microsecond. A speed of zero or less panics. |
| `machine.residents()` | Lists what's in the code area now. |
| `Trial.new(program, area_bytes)`, `trial.run(…)` | Records any number of typical runs. A series of calls that it has seen before takes a byte or two, and a new one about 8 bytes for each call. |
| `trial.begin(…)`, `trial.give_key(…)`, `trial.abandon(…)` | Do what a machine's do, and record it. |
| `trial.stats()` | Counts the same as `machine.stats()`, for the trial's runs and keys with no pins. |
| `trial.suggest(max_tries)` | Returns pins, and the bytes loaded with and without them, by everything so far. That includes runs that were abandoned, and those that are waiting, which can still go on. It makes up to 100 tries by default. It uses up to four cores, and gives the same advice on any number. |

## Pins
### Following a trial's advice
To follow a trial's advice without losing the runs that are waiting, call
`machine.remove_all_pins()` and then `machine.add_pins(advice.pins)`, at any time between runs and
keys. Counting from when the pins came off, the trial's runs and keys then load exactly its figure.

**Advice only suits the job that was tried.** Pins take room from the ring, so another job may load
far more with them than with none. Give the demo's kiosk 600 keys that alternate 112 and 113, which
are two of its diagnostics. In 2,048 bytes it loads 1,608 bytes with no pins, and 394,964 with the
pins from Monday's trial. So put every usual job in the trial. If the jobs change later, make a new
trial, and follow its advice with `remove_all_pins` and `add_pins` as above.

The search for pins is greedy, so better ones may exist. Against brute force on 2,000 random
programs of nine procedures, the search alone found the best ones 55% of the time, and its pins
loaded 8% more than the best on average.

With one try or more, the advice also never loads more than the *costliest pin* would alone. Of the
procedures that would be accepted as the only pin, that's the one whose loads cost the most bytes in
the trial, or the first added on a tie. Measuring it doesn't count as a try. The best pins may still
load many times less than the advice.

### Adding pins and taking them off
When you add pins, a repeated name counts once, and one that's already pinned is passed over. If
that leaves no new pin, nothing changes. Otherwise:
- Every resident that wasn't pinned is evicted, even one that you named, and each counts as an
  eviction.
- Each new pin is loaded at once, and counts as a load. They go directly after the earlier pins, in
  the order that their procedures were added, and the ring begins afresh after them.
- It takes no step, and is neither an indirect call nor a redirected return. Waiting runs keep their
  numbers, and can still go on.

When you take the pins off, even if there were none:
- Every resident is evicted, and each counts as an eviction. The ring begins afresh with the whole
  area, so the machine accepts, refuses and loads just what a new one would.
- It loads nothing, takes no step, and is neither an indirect call nor a redirected return. Waiting
  runs keep their numbers, and can still go on.

A trial has no pins to add or take off.

## Limits
- By default calls may nest 100,000 deep, and a run may go on forever. `Limits` changes both, with
  `max_depth` and `max_steps`.
- A run keeps the limits that it began with. The limit on steps starts afresh with each key, while
  the limit on depth counts all of a run's callers.
- A call's registers take up to 2 KB outside the code area, so runaway recursion can take over
  200 MB before the default stops it.
- A waiting run holds no code space, but keeps its registers and callers, which take at least 2 KB,
  until it ends or is abandoned. That memory depends on the callers that it has now, and not on how
  deep it once went or how many arguments it began with. So when a run waits, its registers past the
  waiting procedure's r255 go back to zero, and the others stay as they are.
- The format allows a program just under 16 GiB of code, with under 4 GiB in one text and 8 GiB in
  one jump.

## Speed
The programs in [bench/](bench/main.stet) are built in the same way as the demo.
[bench/busy/](bench/busy/main.stet) is a kiosk of 10,000 procedures and 2.3 MB, which serves two
million key presses in 4 KB. It takes 13 MB in all, and these were its best times on a shared Xeon:

| Part | Time |
|-|-|
| Building the program | 4 ms |
| A trial, of 219 million instructions and 7.5 million loads | 0.69 s |
| Its suggestion | 0.23 s, or 0.71 s on one core |
| A machine without pins | 0.64 s |
| A machine with the 63 suggested pins | 0.53 s |

[bench/waiting/](bench/waiting/main.stet) gives a million keys to one run. That takes about 40 ms,
whether the run is alone, or 50,000 calls deep beside 10,000 others.

**Giving memory back at a wait can make the next key slow,** since a key that goes deep again has to
get that memory again. One whose calls go 10,000 deep at r255 takes about 11 ms, against 0.3 ms when
waiting runs kept their memory.

[bench/pinning/](bench/pinning/main.stet) adds pins to a machine with a million procedures. Pinning
half of them takes about 30 ms, and taking them all off about 3 ms. A list that has a new pin takes
time for each of the program's procedures, so one long list is quicker than many short ones.

## What's proved
Each of [SPEC.md](SPEC.md)'s promises is proved:
- A program gives the same results in any code area that accepts it, whatever is pinned.
- No call or return enters space that has been reused, and nor does a key.
- A pinned procedure is never evicted.
- Pins that leave too little room for another procedure are refused.

That a machine really loads the bytes that a trial reports is only tested.

The proofs are about calls that return or fail. They don't rule out a panic, or a call that never
ends. Where a rule says that results are the same, that's for the same arguments, limits, keys and
devices. So if you give two runs the same devices, what one stores can change the other's results.

Your project's first `stet prove` proves the rules that your code relies on. That has taken 3.5 to
4.3 minutes, and 5.5 to 7.5 on a slower computer with four cores. `stet prove deps` proves them all.

### Building and running
- The builder accepts a procedure exactly when its name is new, it ends with a return or a jump, no
  label is missing or repeated, and it keeps within the format's limits. It accepts a program
  exactly when every procedure that's called has been added.
- A run's value or fault, output, memory and steps are just what [meaning.stet](meaning.stet) says
  of the instructions as you wrote them. A trial's run gives the same value or fault, output and
  memory.
- The same goes for `begin` and `give_key`, as far as the next wait. A key goes on just after its
  wait, with the run's registers up to r255, its callers and its limits, and the key's devices.
- Other runs never change a run's results, and nor does adding pins or taking them off. A change of
  pins takes no step. [proved.stet](proved.stet) has the rules that compare several calls.
- A run keeps its number, and a machine never gives that to another. `give_key` and `abandon` fail
  with NotWaiting exactly when the number isn't waiting, and then change nothing. Abandoning a run
  ends just that one, with no load and no step.
- A waiting run keeps at most 64 registers past the waiting procedure's r255, and at most 64 frames
  more than twice its callers.

### Loading
- Each instruction is read from where its procedure is loaded now, and never from past the area and
  its 256 bytes of padding. It's as it was written, unless it's a patched call, which leads to where
  its callee is now. A return goes to just after its call, and first reloads an evicted caller.
- The loader patches each call that it's handed, unless loading the callee evicts the caller, and
  leaves it patched for as long as both are loaded. When you add pins, the calls between earlier
  pins stay patched.
- No two loaded procedures share space. A load evicts exactly those that it overlaps, and moves
  nothing. No run evicts or moves a pin, even if it faults.
- The area never changes size, and is never larger than you asked for. It's only smaller by being
  rounded down to a multiple of 4 bytes, or when it still holds the whole program.
- The load time is never shorter than the counted loads and bytes take at your delay and speed, and
  is less than a microsecond longer. If no Duration can hold it, it's the longest one. No speed
  above zero makes it panic.

### Pins and refusals
- A machine is accepted exactly when its pins name procedures, fit in the area, and leave room for
  each of the others. Added pins get just the refusal that a new machine would with the earlier pins
  and these. If they're refused, or none is new, the machine is just as it was.
- A refusal gives the first reason that applies: a pin names no procedure, the program wouldn't fit
  even with no pins, or the pins leave too little room. The area that it gives is accepted, with no
  pins or with yours respectively, and one byte less is refused.
- Once pins are accepted, the pinned procedures are exactly those and any earlier ones, and all are
  in the code area. Adding a new one lays the area out as described above.
- Taking the pins off can't fail. It counts one eviction for each resident, and changes no other
  statistic. It leaves just a new machine's ring, and any pins then get the same refusal from both,
  or none.

### Advice
These are for a new machine with the trial's program and area, and no other pins. One that already
has other pins may refuse the advice, or load far more than it says.
- The machine accepts the suggested pins.
- The figure with pins is never larger than the one without. With one try or more, it's never larger
  than the figure for the costliest pin alone.
- Each figure is what the rule in [ring_rule.stet](ring_rule.stet) loads for the keys, calls and
  returns that the trial recorded, and a machine's ring follows that rule too. That the record
  matches what a machine does is only tested.

## What's checked at run time
- Every `build` checks the sizes in storage.
- Every `load_time` checks that the speed is above zero.
- Every `suggest` checks that its figure without pins is what the trial's machine really loaded, and
  panics if it isn't. It also checks that the costliest pin leaves room.

## What's only tested
- Runs end when they should, and don't panic. Random programs, areas, pins and orders of keys are
  compared with a plain machine, which shares nothing with meaning.stet.
- A trial's figure with pins is what a new machine loads for the same runs and keys, and so does a
  used one once its pins have been taken off.
- Waiting runs that once went deep, or began with many arguments, give that memory back.
  [bench/memory/](bench/memory/main.stet) holds them to 100 MB.
- A key takes no longer for a deep run, or beside many others. That a machine's memory doesn't grow
  with its keys, or with runs that have ended, was only measured by hand.
- The pins are good ones. The advice is compared with that of a plain search, and the vector lanes
  that rule pins out are compared with a real ring.
- Each of a suggestion's tries takes time for the runs plus the procedures, and not for their
  product. [bench/lopsided/](bench/lopsided/main.stet) times it for a few huge procedures among many
  tiny ones.
- The statistics and the residents are exact, and a patched call doesn't go through the loader, even
  after a wait. They're compared with a plain model of the ring, also in sessions that add pins and
  take them off at random.
- The reasons and numbers in the builder's refusals, and the wording of a machine's.
  [slow/limits.sh](slow/limits.sh) tries a text and a jump that are too long, at full size. It needs
  17 GB of memory, so it has to be run by hand.
