import random
import ringvm { Advice, Builder, Devices, Machine, Stats, Trial }
import ./dialogues { do_sale, finish_sale, number_of, sales }
import ./jobs { add_sized, residents_of, run_each_on_trial, run_each_on_machine }
import ./samples { smallest_area }
import ./sessions { Host, session }

test "a machine follows one trial's advice after another's" {
  var builder = Builder.new()
  for name in ["a", "b", "c", "d", "e", "f", "g"] { add_sized(edit builder, name, 100) }
  program = builder.build()
  var machine = Machine.new(program, 400, ["a", "b", "c"]), trial = Trial.new(program, 400)
  run_each_on_trial(edit trial, ["d", "c", "e", "f", "g"], 1000)
  advice = trial.suggest()
  expect advice
    == Advice { pins: ["c", "d", "e"], bytes_without_pins: 500_000, bytes_with_pins: 200_300 }
  expect machine.add_pins(advice.pins) fails :pins_leave_too_little(600)

  machine.remove_all_pins()
  machine.add_pins(advice.pins)
  run_each_on_machine(edit machine, ["d", "c", "e", "f", "g"], 1000)
  expect machine.stats() == Stats { loads: 2006, bytes_loaded: 200_600, evictions: 2002 }

  machine.remove_all_pins()
  run_each_on_machine(edit machine, ["d", "e", "f", "g"], 1000)
  expect residents_of(machine) == "d at 0, e at 100, f at 200, g at 300"
  expect machine.stats() == Stats { loads: 2010, bytes_loaded: 201_000, evictions: 2006 }
}

test "a sale goes on after the procedure that it waits in is unpinned" {
  var machine = Machine.new(sales(), 76, ["ask"]), devices = Devices {}
  sale = number_of(machine.begin("sale", [], edit devices))
  machine.remove_all_pins()
  expect machine.residents() == [] and machine.steps == 3
  expect machine.stats() == Stats { loads: 2, bytes_loaded: 68, evictions: 2, indirect_calls: 1 }

  expect finish_sale(edit machine, sale, edit devices) == :returned(750)
  expect devices.output.utf8() == "Fare?250Tickets?3" and machine.steps == 12
  expect residents_of(machine) == "ask at 0, sale at 12"
  expect machine.stats()
    == Stats { loads: 4, bytes_loaded: 136, evictions: 2, indirect_calls: 2, redirected_returns: 1 }
}

test "a copy has its own waiting sale, and taking its pins off leaves the original alone" {
  var original = Machine.new(sales(), 76), devices = Devices {}
  sale = number_of(original.begin("sale", [], edit devices))
  expect original.give_key(sale, 250, edit devices) == :waiting(sale)
  var copied = copy original
  copied.remove_all_pins()

  expect copied.give_key(sale, 4, edit devices) == :returned(1000)
  expect original.give_key(sale, 3, edit devices) == :returned(750)
  expect copied.steps == 12 and original.steps == 12
  expect copied.stats()
    == Stats { loads: 4, bytes_loaded: 136, evictions: 2, indirect_calls: 2, redirected_returns: 1 }
  expect original.stats() == Stats { loads: 2, bytes_loaded: 68, indirect_calls: 2 }
}

test "only the pins that are still on count toward the room that's needed" {
  var machine = Machine.new(sales(), 120, ["ask"])
  expect machine.add_pins(["sale"]) fails :pins_leave_too_little(132)
  machine.remove_all_pins()
  machine.add_pins(["sale"])
  expect machine.add_pins(["ask"]) fails :pins_leave_too_little(132)
  expect residents_of(machine) == "sale pinned at 0"
  expect machine.stats() == Stats { loads: 2, bytes_loaded: 68, evictions: 1 }
}

test "the area is emptied even if there were no pins" {
  var machine = Machine.new(sales(), 1000), devices = Devices {}
  _ = machine.run("test", [], edit devices)
  machine.remove_all_pins()
  machine.remove_all_pins()
  expect machine.residents() == []
  expect machine.stats() == Stats { loads: 1, bytes_loaded: 64, evictions: 1 }

  _ = machine.run("test", [], edit devices)
  expect residents_of(machine) == "test at 0"
  expect machine.stats() == Stats { loads: 2, bytes_loaded: 128, evictions: 1 }
}

test "a call between two former pins doesn't enter what took its callee's place" {
  var machine = Machine.new(sales(), 132, ["sale", "ask"])
  do_sale(edit machine)
  machine.remove_all_pins()
  machine.add_pins(["sale", "test"])
  do_sale(edit machine)
  expect residents_of(machine) == "sale pinned at 0, test pinned at 56, ask at 120"
  expect machine.stats() == Stats { loads: 5, bytes_loaded: 200, evictions: 2, indirect_calls: 4 }
}

test "an empty program has no pins to take off" {
  var machine = Machine.new(Builder.new().build(), 0)
  machine.remove_all_pins()
  expect machine.residents() == [] and machine.stats() == Stats {}
}

test "a used machine that follows advice loads the trial's figure" (seed: u64, spare: u8) {
  var rng = random.new(seed)
  given = session(edit rng)
  pins = given.program.names().filter(_ => rng.chance(0.15))
  area_bytes = smallest_area(given.program, pins) + spare
  var trial = Trial.new(given.program, area_bytes), trial_host = Host {}
  for at, event in given.events { trial_host.repeat_on_trial(edit trial, at, event) }
  advice = trial.suggest(20)

  // Some of the session comes first, and may leave runs waiting.
  var machine = Machine.new(given.program, area_bytes, pins), earlier_host = Host {}
  for at, event in given.events[..rng.below(given.events.size)] {
    earlier_host.repeat_on_machine(edit machine, at, event)
  }

  machine.remove_all_pins()
  earlier_bytes = machine.stats().bytes_loaded
  machine.add_pins(advice.pins)
  var host = Host { earlier_steps: machine.steps }
  for at, event in given.events { host.repeat_on_machine(edit machine, at, event) }
  expect machine.stats().bytes_loaded - earlier_bytes == advice.bytes_with_pins
}
