import ringvm { Builder, Devices, Instruction, Machine, Progress, Register }

// "fill" leaves 7 in its r1, and "peek" returns its own r1.
fn peek_after_fill(window: Register, waits: Bool) -> Progress {
  var builder = Builder.new(), devices = Devices {}
  wait: List<Instruction> = if waits { [:wait_for_key(0)] } else { [] }
  builder.add(
    "top",
    [:call("fill", window)] + wait + [:call("peek", window), :return_value(window)],
  )
  builder.add("fill", [:set(1, 7), :return_value(0)])
  builder.add("peek", [:return_value(1)])
  var machine = Machine.new(builder.build(), 100)
  progress = machine.begin("top", [], edit devices)
  if progress is :waiting(number) { machine.give_key(number, 5, edit devices) } else { progress }
}

test peek_after_fill {
  255, true  => :returned(0)
  255, false => :returned(7)
  254, true  => :returned(7)
}
