import random
import ringvm { Advice, Builder, Devices, Instruction, Machine, NotWaiting, Program, Trial }
import ./dialogues { number_of, sales }
import ./plain { PlainMachine }
import ./plain_advice { plain_advice }
import ./samples { Sample, ending_of, menus, new_devices, sample, smallest_area }
import ./sessions { Host, session }

// A menu of 68 bytes shows eight screens of 100 bytes each.
fn screens() -> Program {
  var builder = Builder.new()
  builder.add(
    "menu",
    List.filled_by(8, n => Instruction.call("screen {n}", 0)) + [:return_value(0)],
  )
  for n in 0..8 {
    builder.add("screen {n}", [:print("*".repeat(88)), :return_value(0)])
  }

  builder.build()
}

fn advice_for(area_bytes: Size) -> Advice {
  var trial = Trial.new(screens(), area_bytes), devices = Devices {}
  _ = trial.run("menu", [], edit devices)
  trial.suggest()
}

test "a menu that gets evicted is suggested" {
  expect advice_for(168) == Advice { pins: ["menu"], bytes_without_pins: 936, bytes_with_pins: 868 }
}

test "nothing is suggested if there's no room for it, or no need" {
  expect advice_for(167) == Advice { pins: [], bytes_without_pins: 1412, bytes_with_pins: 1412 }
  expect advice_for(868) == Advice { pins: [], bytes_without_pins: 868, bytes_with_pins: 868 }
}

test "a trial needs an area that the program fits, but needs no runs" {
  expect Trial.new(screens(), 99) fails :area_too_small(100)
  expect Trial.new(screens(), 100).suggest()
    == Advice { pins: [], bytes_without_pins: 0, bytes_with_pins: 0 }
}

test "a trial's figures are what real machines load" (seed: u64, spare: u8, max_tries: u8) {
  var rng = random.new(seed)
  given = sample(edit rng)
  area_bytes = smallest_area(given.program, []) + spare
  var trial = Trial.new(given.program, area_bytes), trial_devices = new_devices()
  endings = given.runs.map(run => {
    ending_of(() => :value(trial.run(run.name, run.arguments, edit trial_devices, run.limits)))
  })

  advice = trial.suggest(max_tries)
  expect advice.bytes_without_pins == trial.stats().bytes_loaded
  expect advice.pins.is_empty() or advice.bytes_with_pins < advice.bytes_without_pins

  var machine = Machine.new(given.program, area_bytes, advice.pins), devices = new_devices()
  for at, run in given.runs {
    expect ending_of(() => :value(machine.run(run.name, run.arguments, edit devices, run.limits)))
      == endings[at]
  }

  expect devices == trial_devices
  expect machine.stats().bytes_loaded == advice.bytes_with_pins
}

// Asks for advice halfway through a sample's runs, and again at the end.
fn compare_advice(given: Sample, spare_bytes: Size, max_tries: Size) {
  area_bytes = smallest_area(given.program, []) + spare_bytes
  var trial = Trial.new(given.program, area_bytes), devices = new_devices()
  var model = PlainMachine { source: given.source, devices: new_devices() }
  for runs in given.runs.chunks(given.runs.size.ceil_div(2)) {
    for run in runs {
      expect ending_of(() => :value(trial.run(run.name, run.arguments, edit devices, run.limits)))
        == model.run(run.name, run.arguments, run.limits)
    }

    expect trial.suggest(max_tries)
      == plain_advice(given.program, area_bytes, model.transfers, max_tries)
  }
}

test "a trial gives the plain search's advice for any program" (seed: u64, spare: u8, tries: u8) {
  var rng = random.new(seed)
  compare_advice(sample(edit rng), spare, tries)
}

test "it does so for nested menus, where most tries are rejected" (seed: u64) {
  var rng = random.new(seed)
  compare_advice(menus(edit rng, 100), rng.below(1000), rng.below(100))
}

// The first has a history that's long enough to be played in parts, and the second has a ring
// that's too large for vector lanes.
test "a long trial's figures are what real machines load, and so are a large one's" {
  (text_size, run_count) = each((40, 140_000), (40_000, 2000))
  var rng = random.new(1), builder = Builder.new()
  for n in 0..40 {
    builder.add("p{n}", [
      :return_value(0),
      :print("*".repeat(rng.below(text_size))),
      :return_value(0),
    ])
  }

  program = builder.build()
  names = List.filled_by(run_count, _ => "p{rng.below(1 + rng.below(40))}")
  var trial = Trial.new(program, program.bytes() * 2 / 3), devices = Devices {}
  for name in names { _ = trial.run(name, [], edit devices) }

  advice = trial.suggest(20)
  var machine = Machine.new(program, program.bytes() * 2 / 3, advice.pins)
  for name in names { _ = machine.run(name, [], edit devices) }
  expect advice.bytes_without_pins == trial.stats().bytes_loaded
  expect advice.bytes_with_pins == machine.stats().bytes_loaded
  expect advice.bytes_with_pins < advice.bytes_without_pins
}

test "a trial gives advice while a sale waits, and the sale goes on" {
  var trial = Trial.new(sales(), 76), devices = Devices {}
  sale = number_of(trial.begin("sale", [], edit devices))
  expect trial.run("test", [], edit devices) == 99
  expect trial.suggest() == Advice { pins: [], bytes_without_pins: 132, bytes_with_pins: 132 }
  expect trial.give_key(sale, 250, edit devices) == :waiting(sale)
  expect trial.run("test", [], edit devices) == 99
  expect trial.give_key(sale, 3, edit devices) == :returned(750)
  expect trial.suggest() == Advice { pins: ["ask"], bytes_without_pins: 320, bytes_with_pins: 308 }
}

// What a machine has loaded at those two points.
fn loaded_by_sale(pins: [Text]) -> (Int, Int) {
  var machine = Machine.new(sales(), 76, pins), devices = Devices {}
  sale = number_of(machine.begin("sale", [], edit devices))
  _ = machine.run("test", [], edit devices)
  at_first = machine.stats().bytes_loaded
  _ = machine.give_key(sale, 250, edit devices)
  _ = machine.run("test", [], edit devices)
  _ = machine.give_key(sale, 3, edit devices)
  (at_first, machine.stats().bytes_loaded)
}

test loaded_by_sale {
  []      => (132, 320)
  ["ask"] => (132, 308)
}

test "a sale that's abandoned still counts toward the advice" {
  var trial = Trial.new(sales(), 76), devices = Devices {}
  first = number_of(trial.begin("sale", [], edit devices))
  expect trial.give_key(first, 250, edit devices) == :waiting(first)
  trial.abandon(first)
  expect trial.run("test", [], edit devices) == 99

  second = number_of(trial.begin("sale", [], edit devices))
  expect trial.give_key(second, 100, edit devices) == :waiting(second)
  expect trial.run("test", [], edit devices) == 99
  expect trial.give_key(second, 2, edit devices) == :returned(200)
  expect trial.give_key(first, 3, edit devices) fails NotWaiting { .. }
  expect trial.suggest() == Advice { pins: ["ask"], bytes_without_pins: 332, bytes_with_pins: 308 }
}

test "advice at any point in a session is the plain search's, and is what machines load" (
  seed: u64,
  spare: u8,
) {
  var rng = random.new(seed)
  given = session(edit rng)
  area_bytes = smallest_area(given.program, []) + spare
  var trial = Trial.new(given.program, area_bytes), host = Host {}
  for at, event in given.events {
    host.repeat_on_trial(edit trial, at, event)
    if at + 1 < given.events.size and not rng.chance(0.05) { continue }

    advice = trial.suggest(20)
    expect advice
      == plain_advice(given.program, area_bytes, given.transfers[..event.transfer_count], 20)
    for (pins, bytes) in [
      (List<Text>(), advice.bytes_without_pins),
      (advice.pins, advice.bytes_with_pins),
    ] {
      var machine = Machine.new(given.program, area_bytes, pins), other_host = Host {}
      for earlier in 0..=at {
        other_host.repeat_on_machine(edit machine, earlier, given.events[earlier])
      }

      expect machine.stats().bytes_loaded == bytes
    }
  }
}
