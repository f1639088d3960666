// Times keys for a run that's deep, and beside many others, and panics if those make it slower.
//
// The argument is the number of keys. The times go to standard error.
import ringvm { Builder, Devices, Machine, Program }
import ../harness { number_argument, time_of }

// This allows for a busy computer. Work for each caller or each run would take hundreds of times as
// long.
const max_ratio = 4

// "sum" calls itself r0 deep, and there adds up keys until it gets a 0. It may make a call for each
// key, which needs registers that a waiting run doesn't keep.
fn program(makes_calls: Bool) -> Program {
  var builder = Builder.new()
  builder.add("help", [:set(255, 1), :return_value(0)])
  builder.add("sum", [
    :set(1, 0),
    :jump_if(0, :equal, 1, "next"),
    :add_constant(1, 0, -1),
    :call("sum", 1),
    :return_value(1),
    :label("next"),
    :wait_for_key(2),
    :add(0, 0, 2),
    if makes_calls { :call("help", 255) } else { :label("no call") },
    :jump_if(2, :not_equal, 1, "next"),
    :return_value(0),
  ])

  builder.build()
}

fn time_keys(key_count: Int, depth: Int, other_runs: Int, makes_calls: Bool) -> Duration {
  var machine = Machine.new(program(makes_calls), 128), devices = Devices {}
  for _ in 0..other_runs { _ = machine.begin("sum", [0], edit devices) }
  :waiting(number) = machine.begin("sum", [depth], edit devices) else panic("it didn't wait")

  taken = time_of(() => {
    for key in 1..=key_count { _ = machine.give_key(number, key, edit devices) }
  })

  if machine.give_key(number, 0, edit devices) != :returned(key_count * (key_count + 1) / 2) {
    panic("the sum is wrong")
  }

  Log.line(
    "{key_count} keys of {Int(makes_calls)} calls, {depth} deep and beside {other_runs} runs: {taken}"
  )
  taken
}

fn keys_are_as_quick(key_count: Int, makes_calls: Bool) -> Bool {
  for _ in 0..3 {
    deep = time_keys(key_count, 50_000, 10_000, makes_calls)
    if deep <= time_keys(key_count, 0, 0, makes_calls) * max_ratio { return true }
  }

  false
}

fn main() {
  key_count = number_argument(0, 1_000_000)
  for makes_calls in [false, true] {
    if not keys_are_as_quick(key_count, makes_calls) {
      panic("keys take longer for a deep run, or beside others")
    }
  }
}
