# ringvm
A bytecode machine that runs a program far larger than its code memory. The program stays in
simulated slow storage, and each procedure is copied into a ring when it's called, over whatever was
there. A call site is patched to jump directly while its target is present, and a return to an
evicted caller reloads it. A trial run suggests procedures to pin in place.

## Using it
Add it to your project with `stet add DIR local/ringvm`, where DIR is this folder.

```stet
import local/ringvm { Builder, Devices, Machine, Trial }

fn main() {
  var builder = Builder.new()

  // Shows three screens, r0 times over, and returns how many times that was.
  builder.add("menu", [
    :set(1, 0),
    :label("again"),
    :call("fares", 2),
    :call("times", 2),
    :call("exits", 2),
    :add_constant(1, 1, 1),
    :jump_if(1, :less, 0, "again"),
    :return_value(1),
  ])

  for topic in ["fares", "times", "exits"] {
    builder.add(topic, [:print("Ask at the ticket office about {topic}.\n"), :return_value(0)])
  }

  program = builder.build()  // This has 204 bytes of code, and will get 104 to run in.

  var trial = Trial.new(program, 104), devices = Devices {}
  _ = trial.run("menu", [100], edit devices)
  advice = trial.suggest()
  Console.print("{advice.bytes_without_pins} bytes, or {advice.bytes_with_pins} with pins")

  var machine = Machine.new(program, 104, advice.pins)
  rounds = machine.run("menu", [100], edit devices)
  Console.print("{rounds} rounds loaded {machine.stats().bytes_loaded} bytes")
}
```

| Call | What it does |
|-|-|
| `builder.add(name, body)` | Adds a procedure. [instruction.stet](instruction.stet) lists the instructions, and says how a call passes its arguments. |
| `builder.build()` | Returns the Program, which has `names()`, `bytes()` and `bytes_of(name)`. |
| `Machine.new(program, area_bytes, pins)` | Loads the pins. It fails with a Refusal unless the area holds them and the largest other procedure. |
| `machine.run(name, arguments, edit devices, limits)` | Returns the procedure's result, or fails with a RunError. `devices` has the program's data memory and its output. |
| `machine.stats()` | Counts loads, bytes, evictions and trips through the loader. Its `load_time` turns those into a delay. |
| `machine.residents()` | Lists what's in the code area now. |
| `Trial.new(program, area_bytes)`, `trial.run(…)` | Records any number of typical runs, at 8 bytes for each call. |
| `trial.suggest(max_tries)` | Returns pins, and the bytes loaded with and without them. The search is greedy, so better pins may exist. |

By default calls may nest 100,000 deep, and a run may go on forever. `Limits` changes both. The
format allows a program 2^24 call sites and 16 GiB of code, with up to 4 GiB in one text.

[demo/](demo/main.stet) runs a railway kiosk of 37 KB in 2 KB:

    stet build demo/main.stet -o tmp/demo && tmp/demo

[bench/](bench/main.stet) is built the same way. On a shared Xeon, an instruction took about 2.5 ns,
and a load about 70 ns. A trial of a 23 MB program in 4 KB took 0.4 s, with its suggestion.

## What's proved
- Whenever the interpreter is started or resumed, every loaded call leads to its callee's first
  instruction or to the loader. Every return point leads to just after its call or, if the caller
  is absent, to the loader.
- Loaded procedures never overlap. Each is as it is in storage, apart from its calls' targets, and
  the area is no larger than was asked for.
- A load evicts exactly the procedures that it overlaps.
- Pinned procedures are loaded from the start, and no run evicts or moves one, even if it faults.
- A machine is accepted exactly when its pins name procedures, fit in the area, and leave room for
  each of the others.

The loader's proofs rely on the builder's table of call sites matching the code, which is checked at
run time by every `build`. The proofs are about calls that return, and don't rule out a panic.

## What's only tested
- A program gives the same results with any area and pins. Random programs are compared with a plain
  machine that loads nothing. That's also what shows that the encoder and the interpreter are right:
  that a jump stays in its procedure, and a call or a return goes where the loader says.
- The statistics are exact, and a call goes through the loader only once while both its ends stay
  loaded. They're compared with a plain model of the ring.
- A trial's pins are accepted, its figures are what real machines load, and the pins never make the
  same runs load more.
