// Tries a text and a jump at the format's limits, at full size, and a great many calls. Each has a
// process to itself.
import ringvm { Builder, Devices, Instruction, Machine }

const gibibyte = 1 << 30

fn main() {
  [case] = Env.args() else panic("name one case")
  var body = List<Instruction>()
  match "{case}" {
    "many-calls" => return run_calls((1 << 24) + 1)
    "longest-text" => push_print(edit body, 4 * gibibyte - 1)
    "text-too-long" => push_print(edit body, 4 * gibibyte)

    // With the 8 bytes that each of the three instructions takes, it's 2^31 words to the label.
    "jump-too-long" => {
      body.push(:jump("end"))
      for _ in 0..2 { push_print(edit body, 4 * gibibyte - 12) }
      body.push(:label("end"))
    }
    else => panic("there's no such case")
  }

  body.push(:return_value(0))
  var builder = Builder.new()
  builder.add("{case}", body) catch error {
    Console.print("{error}")
    return
  }

  Console.print("{case} takes {builder.build().bytes()} bytes")
}

fn push_print(edit body: List<Instruction>, size: Size) { body.push(:print("*".repeat(size))) }

fn run_calls(count: Size) {
  var builder = Builder.new(), devices = Devices {}
  builder.add("count", [:add_constant(0, 0, 1), :return_value(0)])
  builder.add("main", List.filled(count, Instruction.call("count", 0)) + [:return_value(0)])
  program = builder.build()
  var machine = Machine.new(program, program.bytes(), ["main"])
  Console.print("many-calls makes {machine.run("main", [], edit devices)} calls")
}
