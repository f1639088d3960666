// Leaves many runs waiting that once needed far more memory than they do now, and then ends them.
// It fails if they take too much.
import ringvm { Builder, Devices, Machine, Program, Register }
import tasks

const max_memory = 100_000_000

// "top" goes r0 calls deep with every call at this register, comes back, and waits.
fn program(window: Register) -> Program {
  var builder = Builder.new()
  builder.add("top", [:move(window, 0), :call("down", window), :wait_for_key(0), :return_value(0)])
  builder.add("down", [
    :set(1, 1),
    :jump_if(0, :at_most, 1, "back"),
    :add_constant(window, 0, -1),
    :call("down", window),
    :label("back"),
    :return_value(0),
  ])

  builder.build()
}

fn wait_after_going_deep(run_count: Size, depth: Int, window: Register) {
  var machine = Machine.new(program(window), 1000), devices = Devices {}
  waiting = List.filled_by(run_count, _ => machine.begin("top", [depth], edit devices))
  for key, progress in waiting {
    :waiting(number) = progress else panic("a run didn't wait")
    if machine.give_key(number, key, edit devices) != :returned(key) { panic("a key was lost") }
  }
}

fn main() {
  limits = tasks.Limits { memory: max_memory }
  tasks.isolated(limits: limits, () => wait_after_going_deep(50, depth: 10_000, window: 255))
  tasks.isolated(limits: limits, () => wait_after_going_deep(1000, depth: 50_000, window: 0))
}
