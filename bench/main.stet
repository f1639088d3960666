// Times the interpreter, the loader and the search for pins.
import random
import ringvm { Builder, Devices, Instruction, Machine, Program, Trial }
import ./harness { log_time }

fn small_program() -> Program {
  var builder = Builder.new()
  builder.add("fibonacci", [
    :set(1, 2),
    :jump_if(0, :less, 1, "done"),
    :add_constant(1, 0, -1),
    :call("fibonacci", 1),
    :add_constant(2, 0, -2),
    :call("fibonacci", 2),
    :add(0, 1, 2),
    :label("done"),
    :return_value(0),
  ])

  builder.add("count", [
    :label("again"),
    :bit_xor(3, 1, 0),
    :add(2, 2, 3),
    :add_constant(1, 1, 1),
    :jump_if(1, :less, 0, "again"),
    :return_value(2),
  ])

  builder.build()
}

// A tree of screens, each of which prints some text, calls a helper and then calls ten more.
fn large_program(screen_count: Int) -> Program {
  var builder = Builder.new(), rng = random.new(1)
  for id in 0..20 {
    builder.add("helper {id}", [:add_constant(0, 0, 1), :return_value(0)])
  }

  for id in 0..screen_count {
    var body: List<Instruction> = [
      :print("*".repeat(rng.below(400))),
      :call("helper {rng.below(20)}", 0),
    ]
    for child in 10 * id + 1..min(10 * id + 11, screen_count) {
      body.push(:call("screen {child}", 0))
    }

    builder.add("screen {id}", body + [:return_value(0)])
  }

  builder.build()
}

fn time_runs(program: Program, area_bytes: Size, name: Str, argument: Int, runs: Int) {
  var machine = Machine.new(program, area_bytes), devices = Devices {}, value = 0
  log_time(name, () => {
    for _ in 0..runs {
      devices.output.clear()
      value = machine.run(name, [argument], edit devices)
    }
  })

  stats = machine.stats()
  Console.print(
    "{name} in {area_bytes} bytes is {value}: {machine.steps} steps, {stats.loads} loads"
  )
}

fn main() {
  time_runs(small_program(), 4096, "fibonacci", 36, 1)
  time_runs(small_program(), 4096, "count", 100_000_000, 1)
  time_runs(large_program(1000), 1 << 20, "screen 0", 0, 3000)
  time_runs(large_program(1000), 4096, "screen 0", 0, 3000)

  program = large_program(100_000)
  var trial = Trial.new(program, 4096), devices = Devices {}
  advice = log_time("trial", () => {
    _ = trial.run("screen 0", [], edit devices)
    trial.suggest()
  })

  Console.print(
    "trial of {program.bytes()} bytes: {advice.pins.size} pins load {advice.bytes_with_pins}, not {advice.bytes_without_pins}"
  )
}
