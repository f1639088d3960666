import ./instruction { Comparison, Instruction }
import ./machine { Limits, Machine }
import ./program { Builder }

const least = Int.min_value()
const most = Int.max_value()

type Ending = finished(Int) | faulted(FaultReason)

// Runs one procedure. It may call "other", which doubles its argument.
fn run(
  body: [Instruction],
  arguments: [Int],
  edit devices: Devices,
  max_steps: Size = 100,
) -> Ending {
  var builder = Builder.new()
  builder.add("main", body)
  builder.add("other", [:add(1, 0, 0), :return_value(1)])
  var machine = Machine.new(builder.build(), 1 << 20)
  value = machine.run("main", arguments, edit devices, Limits { max_steps }) catch error {
    :fault(reason, _) = error else panic("main was added")
    return :faulted(reason)
  }

  :finished(value)
}

// What an instruction leaves in r2, given r0 and r1.
fn outcome(instruction: Instruction, left: Int, right: Int) -> Ending {
  var devices = Devices { memory: [5, 6] }
  run([instruction, :return_value(2)], [left, right], edit devices)
}

test outcome {
  :move(2, 1), 3, 4                 => :finished(4)
  :add(2, 0, 1), 3, 4               => :finished(7)
  :add(2, 0, 1), most, 1            => :faulted(:overflow)
  :add_constant(2, 0, -5), 3, 0     => :finished(-2)
  :add_constant(2, 0, -1), least, 0 => :faulted(:overflow)
  :subtract(2, 0, 1), 3, 4          => :finished(-1)
  :subtract(2, 0, 1), 0, least      => :faulted(:overflow)
  :multiply(2, 0, 1), 3, -4         => :finished(-12)
  :multiply(2, 0, 1), most, 2       => :faulted(:overflow)
  :divide(2, 0, 1), -7, 2           => :finished(-3)
  :divide(2, 0, 1), 7, 0            => :faulted(:division_by_zero)
  :divide(2, 0, 1), least, -1       => :faulted(:overflow)
  :remainder(2, 0, 1), -7, 2        => :finished(-1)
  :remainder(2, 0, 1), 7, 0         => :faulted(:division_by_zero)
  :remainder(2, 0, 1), least, -1    => :finished(0)
  :bit_and(2, 0, 1), -4, 6          => :finished(4)
  :bit_or(2, 0, 1), -4, 6           => :finished(-2)
  :bit_xor(2, 0, 1), -4, 6          => :finished(-6)
  :load(2, 0), 1, 0                 => :finished(6)
  :load(2, 0), 2, 0                 => :faulted(:bad_address)
  :store(0, 1), -1, 0               => :faulted(:bad_address)
  :call("other", 2), 0, 0           => :finished(0)
  :wait_for_key(2), 0, 0            => :faulted(:cannot_wait)
}

test "any value can be set" (value: Int) {
  expect outcome(:set(2, value), 0, 0) == :finished(value)
}

test "a program writes to its devices" {
  var devices = Devices { memory: [0, 0] }
  body: List<Instruction> = [
    :store(0, 1),
    :print("£"),
    :print(""),
    :print_number(1),
    :print(" due"),
    :return_value(0),
  ]
  expect run(body, [1, -25], edit devices) == :finished(1)
  expect devices.memory == [0, -25] and devices.output.utf8() == "£-25 due"
}

test "a run may take exactly max_steps" {
  var devices = Devices {}
  expect run([:move(0, 0), :return_value(0)], [], edit devices, 2) == :finished(0)
  expect run([:move(0, 0), :return_value(0)], [], edit devices, 1) == :faulted(:too_many_steps)
}

// Whether the jump is taken when its left side is less, equal and greater.
fn jumps(comparison: Comparison) -> List<Bool> {
  body: List<Instruction> = [
    :jump_if(0, comparison, 1, "taken"),
    :set(2, 1),
    :label("taken"),
    :return_value(2),
  ]
  var devices = Devices {}
  [-1, 0, 1].map(left => run(body, [left], edit devices) == :finished(0))
}

test jumps {
  :equal     => [false, true, false]
  :not_equal => [true, false, true]
  :less      => [true, false, false]
  :at_most   => [true, true, false]
  :greater   => [false, false, true]
  :at_least  => [false, true, true]
}
