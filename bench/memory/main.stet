// Leaves many runs waiting that once needed far more memory than they do now, and then ends them.
// It fails if they take too much.
import ringvm { Builder, Devices, Machine, Program, Progress, Register }
import tasks

const max_memory = 100_000_000

// "top" goes r0 calls deep with every call at this register, comes back, and waits. It then does
// the same for each key, until it gets a 0. "stairs" goes as deep, and waits at each level on the
// way back.
fn program(window: Register) -> Program {
  var builder = Builder.new()
  builder.add("top", [
    :label("again"),
    :move(window, 0),
    :call("down", window),
    :wait_for_key(0),
    :set(1, 0),
    :jump_if(0, :greater, 1, "again"),
    :return_value(0),
  ])

  for name in ["down", "stairs"] {
    builder.add(name, [
      :set(1, 1),
      :jump_if(0, :at_most, 1, "back"),
      :add_constant(window, 0, -1),
      :call(name, window),
      :label("back"),
      if name == "stairs" { :wait_for_key(0) } else { :set(0, 0) },
      :return_value(0),
    ])
  }

  builder.build()
}

// Begins each run and gives it these keys. Once they're all waiting, a key of 0 has to end each.
fn leave_waiting(run_count: Size, window: Register, name: Str, arguments: [Int], keys: [Int]) {
  tasks.isolated(limits: tasks.Limits { memory: max_memory }, () => {
    var machine = Machine.new(program(window), 1000), devices = Devices {}
    numbers = List.filled_by(run_count, _ => {
      number = number_of(machine.begin(name, arguments, edit devices))
      for key in keys { _ = machine.give_key(number, key, edit devices) }
      number
    })

    for number in numbers {
      if machine.give_key(number, 0, edit devices) != :returned(0) { panic("a run didn't end") }
    }
  })
}

fn number_of(progress: Progress) -> Int {
  :waiting(number) = progress else panic("a run didn't wait")
  number
}

fn main() {
  // At r255 it's the registers that grow, and at r0 it's the stack.
  for (run_count, depth, window) in [(50, 10_000, u8(255)), (1000, 50_000, u8(0))] {
    leave_waiting(run_count, window, "top", [depth], keys: [])
    leave_waiting(run_count, window, "top", [1], keys: [depth])
  }

  // These come back by so little at a time that no one wait has much to let go of.
  leave_waiting(50, 255, "stairs", [10_000], keys: List.filled(9999, 0))
  leave_waiting(200, 0, "stairs", [50_000], keys: List.filled(49_999, 0))

  // And these were never deep, but began with many arguments.
  leave_waiting(200, 0, "top", List.filled(1_000_000, 1), keys: [])
}
