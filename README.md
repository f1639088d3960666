# ringvm
A bytecode machine that runs a program far larger than its code memory. The program stays in
simulated slow storage, and each procedure is copied into a ring when it's called, over whatever was
there. A call site is patched to jump directly while its target is present, and a return to an
evicted caller reloads it. A trial run suggests procedures to pin in place.

## Using it
Add it to your project with `stet add DIR local/ringvm`, where DIR is this folder.

```stet
import local/ringvm { Builder, Devices, Machine, Trial }

fn main() {
  var builder = Builder.new()

  // Shows three screens, r0 times over, and returns how many times that was.
  builder.add("menu", [
    :set(1, 0),
    :label("again"),
    :call("fares", 2),
    :call("times", 2),
    :call("exits", 2),
    :add_constant(1, 1, 1),
    :jump_if(1, :less, 0, "again"),
    :return_value(1),
  ])

  for topic in ["fares", "times", "exits"] {
    builder.add(topic, [:print("Ask at the ticket office about {topic}.\n"), :return_value(0)])
  }

  program = builder.build()  // This has 204 bytes of code, and will get 104 to run in.

  var trial = Trial.new(program, 104), devices = Devices {}
  _ = trial.run("menu", [100], edit devices)
  advice = trial.suggest()
  Console.print("{advice.bytes_without_pins} bytes, or {advice.bytes_with_pins} with pins")

  var machine = Machine.new(program, 104, advice.pins)
  rounds = machine.run("menu", [100], edit devices)
  Console.print("{rounds} rounds loaded {machine.stats().bytes_loaded} bytes")
}
```

| Call | What it does |
|-|-|
| `builder.add(name, body)` | Adds a procedure. [instruction.stet](instruction.stet) lists the instructions, and says how a call passes its arguments. |
| `builder.build()` | Returns the Program, which has `names()`, `bytes()` and `bytes_of(name)`. |
| `Machine.new(program, area_bytes, pins)` | Loads the pins. It fails with a Refusal unless the area holds them and the largest other procedure. |
| `machine.run(name, arguments, edit devices, limits)` | Returns the procedure's result, or fails with a RunError. `devices` has the program's data memory and its output. |
| `machine.stats()` | Counts loads, bytes, evictions and trips through the loader. Its `load_time` turns those into a delay. |
| `machine.residents()` | Lists what's in the code area now. |
| `Trial.new(program, area_bytes)`, `trial.run(…)` | Records any number of typical runs. A series of calls that it has seen before takes a byte or two, and a new one about 8 bytes for each call. |
| `trial.suggest(max_tries)` | Returns pins, and the bytes loaded with and without them. The search is greedy, so better pins may exist. It uses up to four cores, and gives the same advice on any number. |

By default calls may nest 100,000 deep, and a run may go on forever. `Limits` changes both. The
format allows a program 2^24 call sites and 16 GiB of code, with up to 4 GiB in one text.

[demo/](demo/main.stet) runs a railway kiosk of 37 KB in 2 KB:

    stet build demo/main.stet -o tmp/demo && tmp/demo

[bench/](bench/main.stet) and [bench/busy/](bench/busy/main.stet) are built the same way. The second
is a kiosk of 10,000 procedures and 2.3 MB, which serves 2 million key presses in 4 KB. It takes
13 MB in all, and these were its best times on a shared Xeon:

| Part | Time |
|-|-|
| Building the program | 4 ms |
| A trial, of 219 million instructions and 7.5 million loads | 0.69 s |
| Its suggestion | 0.23 s, or 0.71 s on one core |
| A machine without pins | 0.64 s |
| A machine with the 63 suggested pins | 0.53 s |

## What's proved
- The ring never gives two loaded procedures the same space, and is no larger than was asked for.
- A load evicts exactly the procedures that it overlaps, and moves nothing.
- A call or a return that goes through the loader is given the address that its procedure has then.
- Pinned procedures have their places from the start, and no run evicts or moves one, even if it
  faults.
- A machine is accepted exactly when its pins name procedures, fit in the area, and leave room for
  each of the others.

These are about the ring's table of addresses, and not the bytes at them. They're about calls that
return, and don't rule out a panic. The sizes in storage are checked at run time, by every `build`.

## What's only tested
- Each loaded procedure is as it is in storage, apart from its patched calls, and each of those
  leads to its callee's first instruction. That's stated by `tested` claims in
  [loader.stet](loader.stet), and the loader's tests check it after every step.
- A program gives the same results with any area and pins. Random programs are compared with a plain
  machine that loads nothing. That's also what shows that the encoder and the interpreter are right:
  that a jump stays in its procedure, a return goes to where its caller is now, and instructions
  that share an opcode do what they would one by one.
- The statistics and the residents are exact, and a call goes through the loader only once while
  both its ends stay loaded. They're compared with a plain model of the ring.
- A trial's pins are accepted, its figures are what real machines load, and the pins never make the
  same runs load more. Its advice is compared with that of a plain search.
