// Times changing a large machine's pins while a run waits, and panics if a figure is wrong.
//
// The argument is the number of procedures. The times go to standard error.
import ringvm { Builder, Devices, Instruction, Machine, Program }

// "main" calls all the others before each key, and returns how many calls it made once it gets a 0.
fn program(names: [Text]) -> Program {
  var builder = Builder.new(), body: List<Instruction> = [:label("again")]
  for name in names {
    builder.add(name, [:add_constant(0, 0, 1), :return_value(0)])
    body.push(:call(name, 0))
  }

  body.extend([:wait_for_key(1), :jump_if(1, :not_equal, 2, "again"), :return_value(0)])
  builder.add("main", body)
  builder.build()
}

fn timed<E>(title: Str, work: fn() fails E) fails E {
  start = Clock.monotonic()
  work()
  Log.line("{title}: {Clock.monotonic() - start}")
}

fn main() {
  count = if Env.args() is [given] {
    given.to_int() else panic("the argument has to be a number")
  } else {
    1_000_000
  }

  names = List.filled_by(count, id => "screen {id}")
  built = program(names)
  var machine = Machine.new(built, built.bytes(), ["main"]), devices = Devices {}
  :waiting(number) = machine.begin("main", [], edit devices) else panic("it didn't wait")

  half = names[..count / 2]
  timed("half of the procedures", () => machine.add_pins(half))
  _ = machine.give_key(number, 1, edit devices)
  timed("each of those again", () => {
    for name in half { machine.add_pins([name]) }
  })

  timed("all of them", () => machine.add_pins(names))
  _ = machine.give_key(number, 1, edit devices)
  if machine.stats().evictions != 2 * count - half.size { panic("the evictions are wrong") }

  timed("taking them off", () => machine.remove_all_pins())
  if machine.give_key(number, 1, edit devices) != :waiting(number)
      or machine.give_key(number, 0, edit devices) != :returned(4 * count) {
    panic("the run didn't go on as it should")
  }

  if machine.stats().evictions != 3 * count - half.size + 1 { panic("the evictions are wrong") }
}
