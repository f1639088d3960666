import ringvm { Builder, Devices, Instruction, Machine, Progress, Register }
import ./dialogues { number_of }

// "fill" leaves 7 in its r1, and "peek" returns its own r1.
fn peek_after_fill(window: Register, waits: Bool) -> Progress {
  var builder = Builder.new(), devices = Devices {}
  wait: List<Instruction> = if waits { [:wait_for_key(0)] } else { [] }
  builder.add(
    "top",
    [:call("fill", window)] + wait + [:call("peek", window), :return_value(window)],
  )
  builder.add("fill", [:set(1, 7), :return_value(0)])
  builder.add("peek", [:return_value(1)])
  var machine = Machine.new(builder.build(), 100)
  progress = machine.begin("top", [], edit devices)
  if progress is :waiting(number) { machine.give_key(number, 5, edit devices) } else { progress }
}

test peek_after_fill {
  255, true  => :returned(0)
  255, false => :returned(7)
  254, true  => :returned(7)
}

test "a callee can read the key that an earlier callee was given" {
  var builder = Builder.new(), devices = Devices {}
  builder.add("top", [:call("ask", 1), :call("peek", 1), :return_value(1)])
  builder.add("ask", [:wait_for_key(3), :return_value(0)])
  builder.add("peek", [:return_value(3)])
  var machine = Machine.new(builder.build(), 20)
  number = number_of(machine.begin("top", [], edit devices))
  expect machine.give_key(number, 4321, edit devices) == :returned(4321)
}

test "a wait clears just the registers past the waiting procedure's r255" (window: Register) {
  var builder = Builder.new(), devices = Devices {}
  builder.add("top", [:call("ask", window), :call("print", 0), :return_value(0)])
  builder.add("ask", [:wait_for_key(0), :return_value(0)])

  // This prints the run's first 1,020 registers, 255 in each call.
  for (name, next) in [("print", "2"), ("2", "3"), ("3", "4"), ("4", "")] {
    var body = List<Instruction>()
    for register in 0..u8(255) { body.extend([:print_number(register), :print(" ")]) }
    if next != "" { body.push(:call(next, 255)) }
    builder.add(name, body + [:return_value(0)])
  }

  var machine = Machine.new(builder.build(), 1 << 20)
  arguments = List.filled_by(each(300, 600, 2000), at => at + 1)
  number = number_of(machine.begin("top", arguments, edit devices))
  _ = machine.give_key(number, -1, edit devices)
  expected = List.filled_by(1020, at => {
    if at == window { -1 } else if at <= Int(window) + 255 { arguments.get(at) else 0 } else { 0 }
  })

  expect devices.output.utf8() == expected.map(value => "{value} ").join("")
}
