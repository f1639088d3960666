// Times changing a large machine's pins while a run waits, and panics if a figure is wrong.
//
// The argument is the number of procedures. The times go to standard error.
import ringvm { Builder, Devices, Instruction, Machine, Program }
import ../harness { log_time, number_argument }

// "main" calls all the others before each key, and returns how many calls it made once it gets a 0.
fn program(names: [Text]) -> Program {
  var builder = Builder.new(), body: List<Instruction> = [:label("again")]
  for name in names {
    builder.add(name, [:add_constant(0, 0, 1), :return_value(0)])
    body.push(:call(name, 0))
  }

  body.extend([:wait_for_key(1), :jump_if(1, :not_equal, 2, "again"), :return_value(0)])
  builder.add("main", body)
  builder.build()
}

fn main() {
  count = number_argument(0, 1_000_000)
  names = List.filled_by(count, id => "screen {id}")
  built = program(names)
  var machine = Machine.new(built, built.bytes(), ["main"]), devices = Devices {}
  :waiting(number) = machine.begin("main", [], edit devices) else panic("it didn't wait")

  half = names[..count / 2]
  log_time("half of the procedures", () => machine.add_pins(half))
  _ = machine.give_key(number, 1, edit devices)
  log_time("each of those again", () => {
    for name in half { machine.add_pins([name]) }
  })

  log_time("all of them", () => machine.add_pins(names))
  _ = machine.give_key(number, 1, edit devices)
  if machine.stats().evictions != 2 * count - half.size { panic("the evictions are wrong") }

  log_time("taking them off", () => machine.remove_all_pins())
  if machine.give_key(number, 1, edit devices) != :waiting(number)
      or machine.give_key(number, 0, edit devices) != :returned(4 * count) {
    panic("the run didn't go on as it should")
  }

  if machine.stats().evictions != 3 * count - half.size + 1 { panic("the evictions are wrong") }
}
