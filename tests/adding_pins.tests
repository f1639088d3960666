import ringvm { Devices, Machine, Stats }
import ./dialogues { do_sale, finish_sale, number_of, sales }
import ./jobs { residents_of }

test "a pin that's added to a new machine is like one that it was made with" {
  var machine = Machine.new(sales(), 76), devices = Devices {}
  if each(true, false) {
    machine.add_pins(["ask"])
  } else {
    machine = Machine.new(sales(), 76, ["ask"])
  }

  expect residents_of(machine) == "ask pinned at 0"
  expect machine.stats() == Stats { loads: 1, bytes_loaded: 12 } and machine.steps == 0

  var progress = machine.begin("sale", [], edit devices)
  for key in [250, 3] {
    expect machine.run("test", [], edit devices) == 99
    progress = machine.give_key(number_of(progress), key, edit devices)
  }

  expect progress == :returned(750)
  expect machine.stats() is Stats { loads: 6, bytes_loaded: 308, evictions: 4, .. }
}

test "a sale goes on after the procedure that it waits in is pinned" {
  var machine = Machine.new(sales(), 76), devices = Devices {}
  sale = number_of(machine.begin("sale", [], edit devices))
  machine.add_pins(["ask"])
  expect residents_of(machine) == "ask pinned at 0"
  expect machine.stats() == Stats { loads: 3, bytes_loaded: 80, evictions: 2, indirect_calls: 1 }

  expect finish_sale(edit machine, sale, edit devices) == :returned(750)
  expect devices.output.utf8() == "Fare?250Tickets?3" and machine.steps == 12
  expect machine.stats()
    == Stats { loads: 4, bytes_loaded: 136, evictions: 2, indirect_calls: 2, redirected_returns: 1 }
}

test "a list with no new pin changes nothing" {
  var machine = Machine.new(sales(), 76), devices = Devices {}
  _ = machine.run("test", [], edit devices)
  machine.add_pins(["ask"])
  _ = machine.run("test", [], edit devices)
  expect residents_of(machine) == "ask pinned at 0, test at 12"
  expect machine.stats() == Stats { loads: 3, bytes_loaded: 140, evictions: 1 }

  before = (machine.residents(), machine.stats(), machine.steps)
  machine.add_pins(List.filled(each(0, 1, 2), "ask"))
  expect (machine.residents(), machine.stats(), machine.steps) == before
}

test "new pins follow the earlier ones, in the order that their procedures were added" {
  var machine = Machine.new(sales(), 132, ["test"])
  machine.add_pins(["ask", "test", "sale", "ask"])
  expect residents_of(machine) == "test pinned at 0, sale pinned at 64, ask pinned at 120"
  do_sale(edit machine)
  expect machine.stats() == Stats { loads: 3, bytes_loaded: 132, indirect_calls: 2 }
}

// Why a machine of 76 bytes that has run "test" refuses these pins.
fn refusal_of(names: [Text]) -> Text {
  var machine = Machine.new(sales(), 76), devices = Devices {}
  _ = machine.run("test", [], edit devices)
  machine.add_pins(names) catch refusal {
    expect residents_of(machine) == "test at 0"
    expect machine.stats() == Stats { loads: 1, bytes_loaded: 64 }
    return "{refusal}"
  }

  panic("the pins were accepted")
}

test refusal_of {
  ["ask", "refund", "help"] => "there's no procedure named refund to pin"
  ["sale", "help"]          => "there's no procedure named help to pin"
  ["sale"]                  => "these pins need a code area of at least 120 bytes"
  ["test", "ask", "sale"]   => "these pins need a code area of at least 132 bytes"
}

test "the earlier pins count toward the room that's needed" {
  var machine = Machine.new(sales(), each(120, 131), ["ask"])
  expect machine.add_pins(["sale"]) fails :pins_leave_too_little(132)
  expect machine.add_pins(["ask", "refund"]) fails :unknown_pin("refund")
  expect residents_of(machine) == "ask pinned at 0"
}

test "the ring is emptied even if the area holds the whole program" {
  var machine = Machine.new(sales(), 1000), devices = Devices {}
  do_sale(edit machine)
  _ = machine.run("test", [], edit devices)
  machine.add_pins(["test"])
  expect residents_of(machine) == "test pinned at 0"
  expect machine.stats() is Stats { loads: 4, bytes_loaded: 196, evictions: 3, .. }

  do_sale(edit machine)
  expect residents_of(machine) == "test pinned at 0, sale at 64, ask at 120" and machine.steps == 27
  expect machine.stats() == Stats { loads: 6, bytes_loaded: 264, evictions: 3, indirect_calls: 4 }
}

test "calls between earlier pins stay direct" {
  var machine = Machine.new(sales(), 132, ["sale", "ask"])
  do_sale(edit machine)
  machine.add_pins(["test"])
  do_sale(edit machine)
  expect machine.stats() == Stats { loads: 3, bytes_loaded: 132, indirect_calls: 2 }
}

test "a pin's call doesn't enter a new pin that took its callee's place" {
  var machine = Machine.new(sales(), 132, ["sale"])
  do_sale(edit machine)
  expect residents_of(machine) == "sale pinned at 0, ask at 56"
  machine.add_pins(["test"])
  do_sale(edit machine)
  expect residents_of(machine) == "sale pinned at 0, test pinned at 56, ask at 120"
  expect machine.stats() == Stats { loads: 4, bytes_loaded: 144, evictions: 1, indirect_calls: 4 }
}
