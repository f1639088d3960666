import ringvm { Advice, Builder, Machine, Trial }
import ./jobs { add_sized, run_each, run_each_on }

// The advice for 100 rounds of procedures with these sizes, which are named "a", "b" and so on.
fn advice_for(sizes: [Size], area_bytes: Size, max_tries: Size) -> Advice {
  var builder = Builder.new()
  for at, size in sizes { add_sized(edit builder, "abcdefgh"[at..at + 1], size) }
  program = builder.build()
  var trial = Trial.new(program, area_bytes)
  run_each(edit trial, program.names(), 100)
  trial.suggest(max_tries)
}

test "a small pin doesn't crowd out a large one that saves more" {
  expect advice_for([40, 400, 20], 440, each(1, 100, 1000))
    == Advice { pins: ["b"], bytes_without_pins: 46_000, bytes_with_pins: 6400 }
}

test "with no tries there are no pins" {
  expect advice_for([40, 400, 20], 440, 0)
    == Advice { pins: [], bytes_without_pins: 46_000, bytes_with_pins: 46_000 }
}

test "many tiny pins don't crowd out a large one" {
  var builder = Builder.new()
  for n in 0..50 { add_sized(edit builder, "tiny {n}", 4) }
  add_sized(edit builder, "large", 4000)
  program = builder.build()
  var trial = Trial.new(program, 4096)
  run_each(edit trial, program.names(), 1000)
  advice = trial.suggest()
  expect advice.bytes_without_pins == 4_175_040 and advice.bytes_with_pins <= 204_000

  var machine = Machine.new(program, 4096, advice.pins)
  run_each_on(edit machine, program.names(), 1000)
  expect machine.stats().bytes_loaded == advice.bytes_with_pins
}
