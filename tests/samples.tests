// Random programs, and ways to run them.
import random { Rng }
import ringvm { Builder, Comparison, Devices, Instruction, Limits, NotWaiting, Program, RunError }
import ./plain { Ending, Source }

pub data Run { name: Text, arguments: List<Int>, limits: Limits }
pub data Sample { source: Source, program: Program, runs: List<Run> }

pub fn new_devices() -> Devices { Devices { memory: List.filled(64, 1) } }

// Makes a program with loops and recursion, and some runs of it. Some of them fault.
pub fn sample(edit rng: Rng, has_waits: Bool = false) -> Sample {
  count = 1 + rng.below(16)
  var source = Source(), builder = Builder.new()
  for id in 0..count {
    var body = List.filled_by(rng.below(14), _ => instruction(edit rng, id, count))
    for _ in 0..if has_waits { rng.below(3) } else { 0 } {
      body.insert(rng.below(body.size + 1), :wait_for_key(register(edit rng)))
    }

    body.insert(rng.below(body.size + 1), :label("anywhere"))
    body.extend([:label("end"), :return_value(register(edit rng))])
    builder.add("p{id}", body)
    source["p{id}"] = body
  }

  runs = List.filled_by(8, _ => Run {
    name: "p{rng.below(count)}",
    arguments: List.filled_by(rng.below(40), _ => 1 + rng.below(7)),
    limits: Limits { max_depth: rng.below(50), max_steps: rng.below(1000) },
  })

  Sample { source, program: builder.build(), runs }
}

// Makes a program of nested menus, whose screens share some helpers, and many runs of it.
pub fn menus(edit rng: Rng, run_count: Size) -> Sample {
  var source = Source(), builder = Builder.new()
  screen_count = 2 + rng.below(40)
  for id in 0..4 {
    source["helper {id}"] = [:print("+".repeat(rng.below(20))), :return_value(0)]
  }

  for id in 1..2 * screen_count {
    source["p{id}"] = if id < screen_count {
      [
        :set(1, 2),
        :remainder(2, 0, 1),
        :divide(0, 0, 1),
        :jump_if(2, :equal, 3, "even"),
        :call("p{2 * id + 1}", 0),
        :return_value(0),
        :label("even"),
        :call("p{2 * id}", 0),
        :return_value(0),
      ]
    } else {
      [:print("*".repeat(rng.below(200))), :call("helper {rng.below(4)}", 0), :return_value(0)]
    }
  }

  for name, body in source { builder.add(name, body) }
  runs = List.filled_by(run_count, _ => {
    Run { name: "p1", arguments: [rng.below(1 + rng.below(64))], limits: Limits {} }
  })

  Sample { source, program: builder.build(), runs }
}

fn register(edit rng: Rng) -> u8 {
  u8(if rng.chance(0.02) { 255 } else { rng.below(4) })
}

fn instruction(edit rng: Rng, id: Int, count: Int) -> Instruction {
  (a, b, c) = (register(edit rng), register(edit rng), register(edit rng))
  comparison = Comparison.all[rng.below(6)]
  match rng.below(32) {
    0 => :set(a, rng.below(20) - 2)
    1 => :set(a, Int.wrap(rng.next()) >> rng.below(64))
    2 => :move(a, b)
    3 => :add(a, b, c)
    4 => :add_constant(a, b, i32(rng.below(7) - 3))
    5 => :subtract(a, b, c)
    6 => :multiply(a, b, c)
    7 => :divide(a, b, c)
    8 => :remainder(a, b, c)
    9 => :bit_and(a, b, c)
    10 => :bit_or(a, b, c)
    11 => :bit_xor(a, b, c)
    12 => :load(a, b)
    13 => :store(a, b)
    14 | 15 => :print("<{id}{"-".repeat(rng.below(30))}>")
    16 | 17 => :print_number(a)
    18 => :jump("anywhere")
    19 | 20 => :jump_if(a, comparison, b, "anywhere")
    21 => :jump_if(a, comparison, b, "end")
    22 => :call("p{rng.below(count)}", a)
    // Most calls go to a later procedure, so that they come back.
    else => if id + 1 < count {
      :call("p{id + 1 + rng.below(count - id - 1)}", a)
    } else {
      :move(a, b)
    }
  }
}

// The smallest area that these pins should be accepted in.
pub fn smallest_area(program: Program, pins: [Text]) -> Int {
  var pinned = 0, largest = 0
  for name in program.names() {
    size = program.bytes_of(name) else panic("it's one of the program's names")
    if pins.has(name) { pinned += size } else { largest = max(largest, size) }
  }

  pinned + largest
}

// What a call on a machine or a trial came to, with any failure as the plain machine would put it.
pub fn ending_of(act: fn() -> Ending? fails RunError | NotWaiting) -> Ending? {
  act() catch error {
    match error {
      RunError.fault(reason, procedure) => :fault(reason, procedure)
      RunError.unknown_procedure(_) => panic("a sample only runs its own procedures")
      NotWaiting(_) => :not_waiting
    }
  }
}
