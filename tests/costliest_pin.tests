import random
import ringvm { Advice, Builder, Devices, Machine, Program, Trial }
import ./jobs { add_sized, run_each_on_trial, run_each_on_machine }
import ./plain { Transfer }
import ./plain_advice { plain_advice }
import ./samples { smallest_area }

// The advice for 100 rounds of procedures with these sizes, which are named "a", "b" and so on.
fn advice_for(sizes: [Size], area_bytes: Size, max_tries: Size) -> Advice {
  var builder = Builder.new()
  for at, size in sizes { add_sized(edit builder, "abcdefgh"[at..at + 1], size) }
  program = builder.build()
  var trial = Trial.new(program, area_bytes)
  run_each_on_trial(edit trial, program.names(), 100)
  trial.suggest(max_tries)
}

test "a small pin doesn't crowd out a large one that saves more" {
  expect advice_for([40, 400, 20], 440, each(1, 100, 1000))
    == Advice { pins: ["b"], bytes_without_pins: 46_000, bytes_with_pins: 6400 }
}

test "with no tries there are no pins" {
  expect advice_for([40, 400, 20], 440, 0)
    == Advice { pins: [], bytes_without_pins: 46_000, bytes_with_pins: 46_000 }
}

test "of two pins that cost the same, the first is measured" {
  expect advice_for([40, 400, 400], 820, 1)
    == Advice { pins: ["b"], bytes_without_pins: 84_000, bytes_with_pins: 44_400 }
}

test "the costliest pin is one that would be accepted" {
  expect advice_for([20, 100, 400, 400], 500, each(1, 100))
    == Advice { pins: ["b"], bytes_without_pins: 92_000, bytes_with_pins: 82_100 }
}

// The search tries a and then b. The costliest pin is d, which saves just as much as b.
test "the search spends a try on the largest procedure, even if that doesn't fit" {
  expect advice_for([400, 20, 400, 40], 460, 1).pins == ["d"]
  expect advice_for([400, 20, 400, 40], 460, 2).pins == ["b"]
}

test "many tiny pins don't crowd out a large one" {
  var builder = Builder.new()
  for n in 0..50 { add_sized(edit builder, "tiny {n}", 4) }
  add_sized(edit builder, "large", 4000)
  program = builder.build()
  var trial = Trial.new(program, 4096)
  run_each_on_trial(edit trial, program.names(), 1000)
  advice = trial.suggest()
  expect advice.bytes_without_pins == 4_175_040 and advice.bytes_with_pins <= 204_000

  var machine = Machine.new(program, 4096, advice.pins)
  run_each_on_machine(edit machine, program.names(), 1000)
  expect machine.stats().bytes_loaded == advice.bytes_with_pins
}

// Finds the costliest pin by watching a real machine load these runs.
fn costliest_pin(program: Program, area_bytes: Size, runs: [Text]) -> Text? {
  var machine = Machine.new(program, area_bytes), devices = Devices {}, costs = Map<Text, Int>()
  for name in runs {
    before = machine.stats().bytes_loaded
    _ = machine.run(name, [], edit devices)
    costs.get_or_insert(name, 0) += machine.stats().bytes_loaded - before
  }

  accepted = program.names().filter(name => smallest_area(program, [name]) <= area_bytes)
  most = try accepted.map(name => costs.get(name) else 0).max()
  accepted.first_where(name => (costs.get(name) else 0) == most)
}

// The sizes are few and far apart, so that costs tie, and small pins can crowd out large ones.
test "advice never loads more than the costliest pin alone" (seed: u64) {
  var rng = random.new(seed), builder = Builder.new()
  for n in 0..1 + rng.below(8) {
    add_sized(edit builder, "p{n}", [4, 20, 40, 40, 200, 400][rng.below(6)])
  }

  program = builder.build()
  names = program.names()
  runs = List.filled_by(rng.below(12), _ => names[rng.below(names.size)]).repeat(1 + rng.below(8))
  for spare in [0, 4, 20, 40, 60, 200, 400] {
    area_bytes = smallest_area(program, []) + spare
    pin = costliest_pin(program, area_bytes, runs) else continue
    var machine = Machine.new(program, area_bytes, [pin]), trial = Trial.new(program, area_bytes)
    run_each_on_machine(edit machine, runs)
    run_each_on_trial(edit trial, runs)
    for max_tries in [1, 2, 100] {
      advice = trial.suggest(max_tries)
      expect advice.bytes_with_pins <= machine.stats().bytes_loaded
      expect advice
        == plain_advice(program, area_bytes, runs.map(name => Transfer.begin(name)), max_tries)
    }
  }
}
