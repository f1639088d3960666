import ringvm { Builder, Devices, Limits, Machine, NotWaiting, RunError, Stats }
import ./dialogues { number_of, sales }

expect ["sale", "ask", "test"].map(name => sales().bytes_of(name)) == [56, 12, 64]

test "a sale waits twice under one number, and its calls stay direct" {
  var machine = Machine.new(sales(), 68)
  for earlier_steps in [0, 12] {
    var devices = Devices {}
    sale = number_of(machine.begin("sale", [], edit devices))
    expect machine.steps == earlier_steps + 3 and devices.output.utf8() == "Fare?"
    expect machine.give_key(sale, 250, edit devices) == :waiting(sale)
    expect devices.output.utf8() == "Fare?250Tickets?"

    devices.output.clear()
    expect machine.give_key(sale, 3, edit devices) == :returned(750)
    expect machine.steps == earlier_steps + 12 and devices.output.utf8() == "3"
    expect machine.stats() == Stats { loads: 2, bytes_loaded: 68, indirect_calls: 2 }
  }
}

test "a sale goes on after a diagnostic has evicted all of it" {
  var machine = Machine.new(sales(), 64), devices = Devices {}
  var progress = machine.begin("sale", [], edit devices)
  for key in [250, 3] {
    expect machine.run("test", [], edit devices) == 99
    expect machine.residents().map(resident => resident.name) == ["test"]
    progress = machine.give_key(number_of(progress), key, edit devices)
  }

  expect progress == :returned(750) and machine.steps == 18
  expect machine.stats()
    == Stats { loads: 9, bytes_loaded: 344, evictions: 8, indirect_calls: 2, redirected_returns: 2 }
}

test "two sales take their keys in turn" {
  var machine = Machine.new(sales(), 64), devices = Devices {}
  a = number_of(machine.begin("sale", [], edit devices))
  b = number_of(machine.begin("sale", [], edit devices))
  expect a != b
  expect machine.give_key(a, 250, edit devices) == :waiting(a)
  expect machine.give_key(b, -40, edit devices) == :waiting(b)
  expect machine.give_key(a, 3, edit devices) == :returned(750)
  expect machine.give_key(b, 2, edit devices) == :returned(-80)
  expect devices.output.utf8() == "Fare?Fare?250Tickets?-40Tickets?32"
  expect machine.stats() is Stats { loads: 11, bytes_loaded: 396, .. }
}

// How a sale ends with this limit, and how many keys it takes.
fn limited_sale(max_steps: Size) -> (Text, Int) {
  var machine = Machine.new(sales(), 68), devices = Devices {}
  var progress = machine.begin("sale", [], edit devices, Limits { max_steps }) catch error {
    return ("{error}", 0)
  }

  for at, key in [250, 3] {
    progress = machine.give_key(number_of(progress), key, edit devices) catch error {
      return ("{error}", at + 1)
    }
  }

  :returned(value) = progress else panic("a sale takes two keys")
  ("{value}", 2)
}

test limited_sale {
  5 => ("750", 2)
  4 => ("the run took more than max_steps, in ask", 1)
  3 => ("the run took more than max_steps, in sale", 1)
  2 => ("the run took more than max_steps, in ask", 0)
}

test "a plain run faults at a wait" {
  var machine = Machine.new(sales(), 68), devices = Devices {}
  expect machine.run("sale", [], edit devices) fails :fault(:cannot_wait, "ask")
  expect machine.steps == 3 and devices.output.utf8() == "Fare?"
}

expect "{RunError.fault(:cannot_wait, "ask")}" == "this run can't wait for a key, in ask"
expect "{NotWaiting { number: 7 }}" == "run 7 isn't waiting for a key"

test "a run that has ended takes no key, and leaves the others waiting" {
  var machine = Machine.new(sales(), 64), devices = Devices {}
  a = number_of(machine.begin("sale", [], edit devices))
  b = number_of(machine.begin("sale", [], edit devices))
  c = number_of(machine.begin("sale", [], edit devices))
  expect machine.give_key(a, 9223372036854775807, edit devices) == :waiting(a)
  expect machine.give_key(a, 2, edit devices) fails RunError.fault(:overflow, "sale")

  before = (devices, machine.steps, machine.stats())
  machine.abandon(b)
  for number in [a, b, 0, -1, c + 1, Int.min_value(), Int.max_value()] {
    expect machine.give_key(number, 1, edit devices) fails NotWaiting { .. }
    expect machine.abandon(number) fails NotWaiting { .. }
  }

  expect (devices, machine.steps, machine.stats()) == before
  expect not [a, b, c].has(number_of(machine.begin("sale", [], edit devices)))
  expect machine.give_key(c, 250, edit devices) == :waiting(c)
  expect machine.give_key(c, 3, edit devices) == :returned(750)
  expect machine.give_key(c, 3, edit devices) fails NotWaiting { .. }
}

test "a run sees the devices that come with its key" {
  var builder = Builder.new(), devices = Devices { memory: [0] }
  builder.add("peek", [:set(1, 0), :store(1, 0), :wait_for_key(2), :load(0, 2), :return_value(0)])
  var machine = Machine.new(builder.build(), 20)
  peek = number_of(machine.begin("peek", [7], edit devices))
  expect devices.memory == [7]
  if each(true, false) {
    devices = Devices { memory: [7, 41] }
    expect machine.give_key(peek, 1, edit devices) == :returned(41)
  } else {
    devices = Devices {}
    expect machine.give_key(peek, 0, edit devices) fails RunError.fault(:bad_address, "peek")
  }
}

test "each run keeps its own max_depth, which counts its callers from before a wait" {
  var builder = Builder.new(), devices = Devices {}
  builder.add("deeper", [:wait_for_key(0), :call("deeper", 1), :return_value(0)])
  var machine = Machine.new(builder.build(), 16)
  shallow = number_of(machine.begin("deeper", [], edit devices, Limits { max_depth: 2 }))
  deep = number_of(machine.begin("deeper", [], edit devices, Limits { max_depth: 3 }))
  for number in [deep, shallow, deep, shallow, deep] {
    expect machine.give_key(number, 0, edit devices) == :waiting(number)
  }

  for number in [shallow, deep] {
    expect machine.give_key(number, 0, edit devices) fails RunError.fault(:too_deep, "deeper")
  }
}

test "a run that's begun needn't wait" {
  var machine = Machine.new(sales(), 64), devices = Devices {}
  expect machine.begin("test", [], edit devices) == :returned(99)
  expect machine.begin("slae", [], edit devices) fails :unknown_procedure("slae")
}

test "the last of many sales go on after the rest have ended" {
  var machine = Machine.new(sales(), 64), devices = Devices {}
  numbers = List.filled_by(1000, _ => number_of(machine.begin("sale", [], edit devices)))
  for fare, number in numbers { _ = machine.give_key(number, fare, edit devices) }
  for fare, number in numbers {
    if fare % 3 == 0 {
      machine.abandon(number)
    } else {
      expect machine.give_key(number, 2, edit devices) == :returned(2 * fare)
    }
  }
}
