# ringvm
A bytecode machine that runs a program far larger than its code memory. The program stays in
simulated slow storage, and each procedure is copied into a ring when it's called, over whatever was
there. A call site is patched to jump directly while its target is present, and a return to an
evicted caller reloads it. A trial run suggests procedures to pin in place.

## Using it
Add it to your project with `stet add DIR local/ringvm`, where DIR is this folder.

```stet
import local/ringvm { Builder, Devices, Machine, Trial }

fn main() {
  var builder = Builder.new()

  // Shows three screens, r0 times over, and returns how many times that was.
  builder.add("menu", [
    :set(1, 0),
    :label("again"),
    :call("fares", 2),
    :call("times", 2),
    :call("exits", 2),
    :add_constant(1, 1, 1),
    :jump_if(1, :less, 0, "again"),
    :return_value(1),
  ])

  for topic in ["fares", "times", "exits"] {
    builder.add(topic, [:print("Ask at the ticket office about {topic}.\n"), :return_value(0)])
  }

  program = builder.build()  // This has 204 bytes of code, and will get 104 to run in.

  var trial = Trial.new(program, 104), devices = Devices {}
  _ = trial.run("menu", [100], edit devices)
  advice = trial.suggest()
  Console.print("{advice.bytes_without_pins} bytes, or {advice.bytes_with_pins} with pins")

  var machine = Machine.new(program, 104, advice.pins)
  rounds = machine.run("menu", [100], edit devices)
  Console.print("{rounds} rounds loaded {machine.stats().bytes_loaded} bytes")
}
```

A run that's started with `begin` may wait for a key, at any depth of calls. Any number of runs may
wait on one machine, while it does others.

```stet
import local/ringvm { Builder, Devices, Machine }

fn main() {
  var builder = Builder.new()
  builder.add("sale", [
    :print("Fare?"),
    :call("ask", 1),
    :print("Tickets?"),
    :call("ask", 2),
    :multiply(0, 1, 2),
    :return_value(0),
  ])

  builder.add("ask", [:wait_for_key(0), :print_number(0), :return_value(0)])
  builder.add("test", [:print("x".repeat(48)), :set(1, 99), :return_value(1)])

  var machine = Machine.new(builder.build(), 64), screen = Devices {}, log = Devices {}
  var progress = machine.begin("sale", [], edit screen)
  for key in [250, 3] {
    :waiting(number) = progress else break
    _ = machine.run("test", [], edit log)  // This evicts all of the sale's code.
    progress = machine.give_key(number, key, edit screen)
  }

  Console.print(screen.output.utf8_lossy())                         // Fare?250Tickets?3
  if progress is :returned(due) { Console.print("{due}p is due") }  // 750p is due
}
```

**A run's number belongs to one machine or trial.** Another may use the same number for a run of its
own, and can't tell that a key was meant for the old one. So if you replace a machine or a trial,
you must drop all its numbers, or one customer's key may go to another's sale.

| Call | What it does |
|-|-|
| `builder.add(name, body)` | Adds a procedure. [instruction.stet](instruction.stet) lists the instructions, and says how a call passes its arguments. |
| `builder.build()` | Returns the Program, which has `names()`, `bytes()` and `bytes_of(name)`. |
| `Machine.new(program, area_bytes, pins)` | Loads the pins. It fails with a Refusal unless the area holds them and the largest other procedure. `:area_too_small` has the smallest area for the program with no pins, and `:pins_leave_too_little` has the smallest with yours. |
| `machine.run(name, arguments, edit devices, limits)` | Returns the procedure's result, or fails with a RunError. `devices` has the program's data memory and its output. If it reaches a wait, it faults with `:cannot_wait`. |
| `machine.begin(name, arguments, edit devices, limits)` | Like `run`, but returns `:returned(value)`, or `:waiting(number)` with a number that this machine never gives to another run. When a run waits, the devices have all its output and stores so far. |
| `machine.give_key(number, key, edit devices)` | Has a waiting run go on with these devices, until it returns, faults or waits again under the same number. A key is any Int. |
| `machine.abandon(number)` | Ends a waiting run, with no load and no step. If the number isn't waiting, this and `give_key` fail with NotWaiting, and change nothing. |
| `machine.add_pins(names)` | Pins these procedures too, on a machine that may be in use. It fails with a Refusal, and changes nothing, if a new machine would refuse them together with the earlier pins. `:unknown_pin` has the first name that's no procedure's, and `:pins_leave_too_little` has the smallest area for all the pins. |
| `machine.remove_all_pins()` | Takes all the pins off and empties the code area, on a machine that may be in use. It can't fail. |
| `machine.stats()` | Counts loads, bytes, evictions and trips through the loader. |
| `stats.load_time(per_load, bytes_per_second)` | Returns the delay for each load plus the time to read all their bytes, with the total rounded up to a whole microsecond. A speed of zero or less panics. |
| `machine.residents()` | Lists what's in the code area now. |
| `Trial.new(program, area_bytes)`, `trial.run(…)` | Records any number of typical runs. A series of calls that it has seen before takes a byte or two, and a new one about 8 bytes for each call. |
| `trial.begin(…)`, `trial.give_key(…)`, `trial.abandon(…)` | Do what a machine's do, and record it. |
| `trial.suggest(max_tries)` | Returns pins, and the bytes loaded with and without them, by everything so far. That includes runs that were abandoned, and those that are waiting, which can still go on. It uses up to four cores, and gives the same advice on any number. |

To follow a trial's advice without losing the runs that are waiting, call
`machine.remove_all_pins()` and then `machine.add_pins(advice.pins)`, at any time between runs and
keys. Counting from when the pins came off, the trial's runs and keys then load exactly its figure.

When you add pins, a repeated name counts once, and one that's already pinned is passed over. If
that leaves no new pin, nothing changes. Otherwise:
- Every resident that wasn't pinned is evicted, even one that you named, and each counts as an
  eviction.
- Each new pin is loaded at once, and counts as a load. They go directly after the earlier pins, in
  the order that their procedures were added, and the ring begins afresh after them.
- It takes no step, and is neither an indirect call nor a redirected return. Waiting runs keep their
  numbers, and can still go on.

When you take the pins off, even if there were none:
- Every resident is evicted, and each counts as an eviction. The ring begins afresh with the whole
  area, so the machine accepts, refuses and loads just what a new one would.
- It loads nothing, takes no step, and is neither an indirect call nor a redirected return. Waiting
  runs keep their numbers, and can still go on.

A trial has no pins to add or take off.

**Advice only suits the job that was tried.** Pins take room from the ring, so another job may load
far more with them than with none. Give the demo's kiosk 600 keys that alternate 112 and 113, which
are two of its diagnostics. In 2,048 bytes it loads 1,608 bytes with no pins, and 394,964 with the
pins from Monday's trial. So put every usual job in the trial. If the jobs change later, make a new
trial, and follow its advice with `remove_all_pins` and `add_pins` as above.

The search for pins is greedy, so better ones may exist. Against brute force on 2,000 random
programs of nine procedures, the search alone found the best ones 55% of the time, and its pins
loaded 8% more than the best on average.

With one try or more, the advice also never loads more than the *costliest pin* would alone. Of the
procedures that would be accepted as the only pin, that's the one whose loads cost the most bytes in
the trial, or the first added on a tie. Measuring it doesn't count as a try. The best pins may still
load many times less than the advice.

By default calls may nest 100,000 deep, and a run may go on forever. `Limits` changes both. A call's
registers take up to 2 KB outside the code area, so runaway recursion can take over 200 MB before
the default stops it. The format allows a program just under 16 GiB of code, with under 4 GiB in one
text and 8 GiB in one jump.

The limit on steps starts afresh with each key, while the limit on depth counts all of a run's
callers. A waiting run holds no code space, but keeps its registers and callers, which take at least
2 KB, until it ends or is abandoned. That memory depends on the callers that it has now, and not on
how deep it once went or how many arguments it began with. So when a run waits, its registers past
the waiting procedure's r255 go back to zero, and the others stay as they are.

[demo/](demo/main.stet) runs a railway kiosk of 37 KB in 2 KB:

    stet build demo/main.stet -o tmp/demo && tmp/demo

[bench/](bench/main.stet) and [bench/busy/](bench/busy/main.stet) are built the same way. The second
is a kiosk of 10,000 procedures and 2.3 MB, which serves 2 million key presses in 4 KB. It takes
13 MB in all, and these were its best times on a shared Xeon:

| Part | Time |
|-|-|
| Building the program | 4 ms |
| A trial, of 219 million instructions and 7.5 million loads | 0.69 s |
| Its suggestion | 0.23 s, or 0.71 s on one core |
| A machine without pins | 0.64 s |
| A machine with the 63 suggested pins | 0.53 s |

[bench/waiting/](bench/waiting/main.stet) gives a million keys to one run. That takes about 40 ms,
whether the run is alone, or 50,000 calls deep beside 10,000 others.

[bench/pinning/](bench/pinning/main.stet) adds pins to a machine with a million procedures. Pinning
half of them takes about 30 ms, and taking them all off about 3 ms. A list that has a new pin takes
time for each of the program's procedures, so one long list is quicker than many short ones.

## What's proved
These are about calls that return or fail. They don't rule out a panic, or a call that never ends.
Where a rule says that results are the same, that's for the same arguments, limits, keys and
devices. So if you give two runs the same devices, what one stores can change the other's results.

Your project's first `stet prove` proves the rules that your code relies on, which takes about two
minutes on four cores, and `stet prove deps` proves them all.

**Building**
- The builder accepts a procedure exactly when its name is new, it ends with a return or a jump, no
  label is missing or repeated, and it keeps within the format's limits. It accepts a program
  exactly when every procedure that's called has been added.

**Results**
- A run does just what [meaning.stet](meaning.stet) says of the instructions as you wrote them: its
  value or its fault, its output, its memory and its steps. That covers the encoder, the builder,
  the loader, the interpreter and the printer. A trial's run gives the same value or fault, output
  and memory.
- So two machines with one program give the same results, whatever their areas, their pins and their
  earlier runs ([proved.stet](proved.stet)).

**Waiting**
- `begin` and `give_key` do what meaning.stet says too, as far as the next wait, on a machine or a
  trial. A key goes on just after its wait, with the registers, callers and limits that the run had
  there, and the devices that came with the key. Only the registers past the waiting procedure's
  r255 are back at zero.
- A waiting run keeps at most 64 registers past that r255, and at most 64 frames more than twice its
  callers. That the memory for the rest is really given back is only tested.
- Nothing that other runs do changes the results of a waiting run's key. Two machines with one
  program answer the same runs and keys alike, whatever their areas and pins
  ([proved.stet](proved.stet)).
- A run keeps its number, and a machine never gives that to another.
- `give_key` and `abandon` fail with NotWaiting exactly when the number isn't waiting, and then
  change nothing. Abandoning a run ends just that one, with no load and no step.

**No key, call or return enters reused space**
- Each loaded instruction is as it was written, apart from calls that are patched to jump directly.
  Each of those leads to where its callee is now.
- A return goes to just after its call, where the caller is now. If the caller was evicted, it's
  reloaded first.
- Each instruction that's carried out is read from where the running procedure is loaded now. The
  interpreter never reads past the area and its 256 bytes of padding.
- The loader only patches calls. It patches each one that it's handed, unless loading the callee
  evicts the caller, and leaves it patched for as long as both are loaded. That it's handed just the
  calls that aren't patched yet is only tested.

**The ring and its pins**
- The ring never gives two loaded procedures the same space.
- The area is never larger than you asked for. It's only smaller by being rounded down to a multiple
  of 4 bytes, or when it still holds the whole program. No run or change of pins alters its size.
- A load evicts exactly the procedures that it overlaps, and moves nothing.
- Pinned procedures have their places from the start, and no run evicts or moves one, even if it
  faults.
- A machine is accepted exactly when its pins name procedures, fit in the area, and leave room for
  each of the others.
- A refusal gives the first reason that applies: a pin names no procedure, the program wouldn't fit
  even with no pins, or the pins leave too little room.
- The area that a refusal gives for the program is accepted with no pins, and the area that it gives
  for your pins is accepted with them. One byte less than either is refused.

**Adding pins**
- Once it succeeds, the pinned procedures are exactly the earlier ones and those that you named, and
  all of them are in the code area.
- If it fails, or there's no new pin, the machine is just as it was.
- It's refused exactly when a new machine would be with the earlier pins and these, and with the
  same refusal.
- Just after a new pin is added, the area holds only pins. The earlier ones haven't moved. The new
  ones follow them with no gaps, in the order that their procedures were added, and the ring begins
  just after those.
- A patched call between two earlier pins stays patched.
- It takes no step, and changes no waiting run, nor the results of any later run or key
  ([proved.stet](proved.stet)). What it adds to the statistics is only tested.

**Taking the pins off**
- It can't fail. Afterwards nothing is pinned or loaded, and the ring is just that of a new machine
  with the same program and area. Any pins that you add next get the same refusal from both, or none
  ([proved.stet](proved.stet)). That the two go on to load the same is only tested.
- Each resident counts as one eviction, and no other statistic changes.
- It takes no step, and changes no waiting run, nor the results of any later run or key
  ([proved.stet](proved.stet)).

**Load time**
- It's never shorter than the counted loads and bytes take at your delay and speed, and is less than
  a microsecond longer, whenever a Duration can hold it. If it's too long, it's the longest
  Duration. No speed above zero makes it panic. That the counts are exact is only tested.

**Trials**

These are for a new machine with the trial's program and area, and no other pins. One that already
has other pins may refuse the advice, or load far more than it says.
- The machine accepts the suggested pins.
- The figure with pins is never larger than the one without. With one try or more, it's never larger
  than the figure for the costliest pin alone.
- Each figure is what the rule in [ring_rule.stet](ring_rule.stet) loads for the keys, calls and
  returns that the trial recorded, and a machine's ring follows that rule too. That the record
  matches what a machine does is only tested.

## What's checked at run time
- Every `build` checks the sizes in storage.
- Every `load_time` checks that the speed is above zero.
- Every `suggest` checks that its figure without pins is what the trial's machine really loaded, and
  panics if it isn't. It also checks that the costliest pin leaves room.

## What's only tested
- Runs end when they should, and don't panic. Random programs, areas, pins and orders of keys are
  compared with a plain machine, which shares nothing with meaning.stet.
- A trial's figure with pins is what a new machine loads for the same runs and keys, and so does a
  used one once its pins have been taken off.
- Waiting runs that once went deep, or began with many arguments, give that memory back.
  [bench/memory/](bench/memory/main.stet) holds them to 100 MB.
- A key takes no longer for a deep run, or beside many others. That a machine's memory doesn't grow
  with its keys, or with runs that have ended, was only measured by hand.
- The pins are good ones. The advice is compared with that of a plain search, and the vector lanes
  that rule pins out are compared with a real ring.
- Each of a suggestion's tries takes time for the runs plus the procedures, and not for their
  product. [bench/lopsided/](bench/lopsided/main.stet) times it for a few huge procedures among many
  tiny ones.
- The statistics and the residents are exact, and a patched call doesn't go through the loader, even
  after a wait. They're compared with a plain model of the ring, also in sessions that add pins and
  take them off at random.
- The reasons and numbers in the builder's refusals, and the wording of a machine's.
  [slow/limits.sh](slow/limits.sh) tries a text and a jump that are too long, at full size. It needs
  17 GB of memory, so it has to be run by hand.
