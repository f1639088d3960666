// A slow, plain machine to compare the real one with. It runs instructions as they were written,
// with no bytecode and no loading, and calls nothing of the package's.
import ringvm { Comparison, Devices, FaultReason, Instruction, Limits }

pub type Source = Map<Text, List<Instruction>>
pub type Ending = value(Int) | fault(FaultReason, Text) | waiting | not_waiting

// A position in a procedure, and where its registers begin.
pub data Place { procedure: Text, at: Int, base: Int }

// How control came to be in a procedure. A call has its caller and position, and then its callee.
pub type Transfer = begin(Text) | call(Text, Int, Text) | return_to(Text)

pub data PlainRun { here: Place, callers: List<Place>, registers: List<Int>, limits: Limits }

pub data PlainMachine {
  source: Source,
  devices: Devices,
  steps: Int = 0,
  transfers: List<Transfer> = [],
  waiting: Map<Int, (PlainRun, u8)> = Map(),  // Each run has the register that its key is for.
}

// The run may only wait if it's given a number to wait under.
pub fn PlainMachine.run(
  edit self,
  name: Str,
  arguments: [Int],
  limits: Limits,
  number: Int? = none,
) -> Ending {
  here = Place { procedure: name, at: 0, base: 0 }
  @go_on(PlainRun { here, callers: [], registers: arguments, limits }, number)
}

pub fn PlainMachine.give_key(edit self, number: Int, key: Int) -> Ending {
  (paused, register) = @waiting.swap_remove(number) else return :not_waiting
  var run = paused
  run.registers[run.here.base + register] = key
  @go_on(run, number)
}

fn PlainMachine.go_on(edit self, run: PlainRun, number: Int?) -> Ending {
  var here = copy run.here, callers = copy run.callers, registers = copy run.registers
  (limits, first_step) = (run.limits, @steps)
  @transfers.push(:begin(here.procedure))
  loop {
    body = @source.get(here.procedure) else panic("the builder accepted this program")
    instruction = body[here.at]
    here.at += 1
    if instruction is :label(_) { continue }
    if @steps - first_step == limits.max_steps { return :fault(:too_many_steps, here.procedure) }
    @steps += 1

    registers.grow_to(here.base + 256, 0)
    edit r = registers[here.base..]
    match instruction {
      :jump(label) => here.at = position_of(body, label)
      :jump_if(left, comparison, right, label) => if holds(r[left], comparison, r[right]) {
        here.at = position_of(body, label)
      }
      :call(callee, window) => {
        if callers.size >= limits.max_depth { return :fault(:too_deep, here.procedure) }
        @transfers.push(:call(here.procedure, here.at, callee))
        callers.push(here)
        here = Place { procedure: callee, at: 0, base: here.base + window }
      }
      :return_value(from) => {
        r[0] = r[from]
        here = callers.pop() else return :value(r[0])
        @transfers.push(:return_to(here.procedure))
      }
      :wait_for_key(to) => {
        given = number else return :fault(:cannot_wait, here.procedure)
        registers.truncate(here.base + 256)
        @waiting[given] = (PlainRun { here, callers, registers, limits }, to)
        return :waiting
      }
      else => perform(instruction, edit r, edit @devices) catch reason {
        return :fault(reason, here.procedure)
      }
    }
  }
}

fn perform(instruction: Instruction, edit r: [Int], edit devices: Devices) fails FaultReason {
  match instruction {
    :set(to, value) => r[to] = value
    :move(to, from) => r[to] = r[from]
    :add(to, a, b) => r[to] = fit(i128(r[a]) + r[b])
    :add_constant(to, a, constant) => r[to] = fit(i128(r[a]) + constant)
    :subtract(to, a, b) => r[to] = fit(i128(r[a]) - r[b])
    :multiply(to, a, b) => r[to] = fit(i128(r[a]) * r[b])
    :divide(to, a, b) => r[to] = fit(i128(r[a]) / divisor(r[b]))
    :remainder(to, a, b) => r[to] = fit(i128(r[a]) % divisor(r[b]))
    :bit_and(to, a, b) => r[to] = r[a] & r[b]
    :bit_or(to, a, b) => r[to] = r[a] | r[b]
    :bit_xor(to, a, b) => r[to] = r[a] ^ r[b]
    :load(to, a) => r[to] = devices.memory[address(r[a], devices.memory.size)]
    :store(a, from) => devices.memory[address(r[a], devices.memory.size)] = r[from]
    :print(text) => devices.output.extend(text)
    :print_number(from) => devices.output.extend("{r[from]}")
    :label(_)
      | :jump(_)
      | :jump_if(_, _, _, _)
      | :call(_, _)
      | :return_value(_)
      | :wait_for_key(_) => panic("run handles control")
  }
}

fn fit(exact: i128) -> Int { Int.of(exact) else fail FaultReason.overflow }

fn divisor(value: Int) -> i128 {
  if value == 0 { fail FaultReason.division_by_zero } else { value }
}

fn address(value: Int, memory_size: Size) -> Int {
  if 0 <= value < memory_size { value } else { fail FaultReason.bad_address }
}

fn position_of(body: [Instruction], label: Str) -> Int {
  body.find(:label(label)) else panic("the builder accepted this procedure")
}

fn holds(left: Int, comparison: Comparison, right: Int) -> Bool {
  match comparison {
    :equal => left == right
    :not_equal => left != right
    :less => left < right
    :at_most => left <= right
    :greater => left > right
    :at_least => left >= right
  }
}
