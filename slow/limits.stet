// Tries a text and a jump at the format's limits, at full size. Each has a process to itself.
import ringvm { Builder, Instruction }

const gibibyte = 1 << 30

fn main() {
  [case] = Env.args() else panic("name one case")
  var body = List<Instruction>()
  match "{case}" {
    "longest-text" => push_print(edit body, 4 * gibibyte - 1)
    "text-too-long" => push_print(edit body, 4 * gibibyte)

    // With the 8 bytes that each of the three instructions takes, it's 2^31 words to the label.
    "jump-too-long" => {
      body.push(:jump("end"))
      for _ in 0..2 { push_print(edit body, 4 * gibibyte - 12) }
      body.push(:label("end"))
    }
    else => panic("there's no such case")
  }

  body.push(:return_value(0))
  var builder = Builder.new()
  builder.add("{case}", body) catch error {
    Console.print("{error}")
    return
  }

  Console.print("{case} takes {builder.build().bytes()} bytes")
}

fn push_print(edit body: List<Instruction>, size: Size) { body.push(:print("*".repeat(size))) }
