import ringvm { Builder, Devices, Limits, Machine, Program, Resident, RunError, Stats }

fn sample() -> Program {
  var builder = Builder.new()

  // This takes 36 bytes, and calls help r0 times.
  builder.add("repeat", [
    :label("again"),
    :call("help", 2),
    :add_constant(0, 0, -1),
    :set(1, 0),
    :jump_if(0, :greater, 1, "again"),
    :set(0, 7),
    :return_value(0),
  ])

  // This takes 48 bytes.
  builder.add("help", [:print("Press the green button for a ticket."), :return_value(0)])

  // These take 40 bytes each.
  for (name, other, answer) in [("is_even", "is_odd", 1), ("is_odd", "is_even", 0)] {
    builder.add(name, [
      :set(1, 0),
      :jump_if(0, :equal, 1, "zero"),
      :add_constant(1, 0, -1),
      :call(other, 1),
      :return_value(1),
      :label("zero"),
      :set(0, answer),
      :return_value(0),
    ])
  }

  builder.build()
}

test "a call goes through the loader once, if there's room for both its ends" {
  var machine = Machine.new(sample(), 84), devices = Devices {}
  expect machine.run("repeat", [100], edit devices) == 7
  expect machine.run("repeat", [100], edit devices) == 7
  expect devices.output.size == 200 * 36
  expect machine.stats() == Stats { loads: 2, bytes_loaded: 84, indirect_calls: 1 }
  expect machine.steps == 2 * (100 * 6 + 2)
}

test "a caller is reloaded on each return, if there isn't" {
  var machine = Machine.new(sample(), 83), devices = Devices {}
  expect machine.run("repeat", [100], edit devices) == 7
  expect machine.stats() == Stats {
    loads: 201,
    bytes_loaded: 36 + 100 * 84,
    evictions: 200,
    indirect_calls: 100,
    redirected_returns: 100,
  }

  expect machine.steps == 100 * 6 + 2
}

test "a pinned procedure is loaded once, and stays while others come and go" {
  var machine = Machine.new(sample(), 88, ["help"]), devices = Devices {}
  expect machine.run("is_even", [9], edit devices) == 0
  before = machine.stats().bytes_loaded
  expect machine.run("repeat", [3], edit devices) == 7
  expect machine.stats().bytes_loaded == before + 36
  expect machine.residents() == [
    Resident { name: "help", offset: 0, size: 48, is_pinned: true },
    Resident { name: "repeat", offset: 48, size: 36, is_pinned: false },
  ]
}

fn verdict(area_bytes: Size, pins: [Text]) -> Text {
  program = sample()
  _ = Machine.new(program, area_bytes, pins) catch refusal { return "{refusal}" }
  "accepted"
}

test verdict {
  0, []                                        => "the program needs a code area of at least 48 bytes"
  47, []                                       => "the program needs a code area of at least 48 bytes"
  48, []                                       => "accepted"
  1 << 56, []                                  => "accepted"
  83, ["repeat"]                               => "these pins need a code area of at least 84 bytes"
  84, ["repeat", "repeat"]                     => "accepted"
  87, ["help"]                                 => "these pins need a code area of at least 88 bytes"
  164, ["repeat", "help", "is_even", "is_odd"] => "accepted"
  999, ["hlep"]                                => "there's no procedure named hlep to pin"
}

test "calls may nest exactly max_depth deep, though every caller is evicted" {
  var machine = Machine.new(sample(), each(48, 1000)), devices = Devices {}
  expect machine.run("is_even", [100_001], edit devices) fails :fault(:too_deep, "is_even")
  expect machine.run("is_even", [100_000], edit devices) == 1
}

test "a fault keeps the output so far, and names its procedure" {
  var machine = Machine.new(sample(), each(48, 1000)), devices = Devices {}
  limits = Limits { max_steps: 2 }
  expect machine.run("repeat", [5], edit devices, limits) fails :fault(:too_many_steps, "help")
  expect devices.output.size == 36
  expect machine.run("hlep", [], edit devices) fails :unknown_procedure("hlep")
}

expect "{RunError.fault(:division_by_zero, "fare")}" == "division by zero, in fare"
expect "{RunError.unknown_procedure("fare")}" == "there's no procedure named fare to run"

test "an empty program needs no room" {
  expect Machine.new(Builder.new().build(), 0).residents() == []
}

test "a run's registers start at zero, whatever the last one left there" {
  var builder = Builder.new(), devices = Devices {}
  builder.add("peek", [:call("last", 255), :return_value(255)])
  builder.add("last", [:return_value(each(1, 255))])
  var machine = Machine.new(builder.build(), 100)
  expect machine.run("peek", List.filled(each(511, 2000), 7), edit devices) == 7
  expect machine.run("peek", [], edit devices) == 0
}

test "a run keeps to its own max_depth, after a deeper one" {
  var machine = Machine.new(sample(), 1000), devices = Devices {}
  expect machine.run("is_even", [20], edit devices) == 1
  limits = Limits { max_depth: 4 }
  expect machine.run("is_even", [4], edit devices, limits) == 1
  expect machine.run("is_even", [5], edit devices, limits) fails :fault(:too_deep, "is_even")
}
