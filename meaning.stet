// Says what a run does, from the instructions as they were written. There's no bytecode here, and
// no code area or pins. Only claims use this, and it's never built.
import ./instruction { Comparison, Instruction, Register }
import ./layout
import ./processor { FaultReason }
import ./program { Storage }

pub spec type Ending = value(Int) | fault(FaultReason) | waiting(Checkpoint)

// A line of a procedure, and where that procedure's r0 is.
pub spec data Place { procedure: Int, line: Int, base: Int }

pub spec data State {
  here: Place,
  callers: List<Place>,  // The calls that haven't returned.
  registers: List<Int>,  // Those past the end are zero.
  memory: List<Int>,
  output: List<u8>,
  steps: Int,
  ending: Ending?,
}

// How far a run has got, and its limits.
pub spec data Checkpoint {
  here: Place,
  callers: List<Place>,
  registers: List<Int>,
  max_depth: Int,
  max_steps: Int,
  key_register: Register = 0,  // Where its key goes, if it's waiting for one.
}

// A run that has yet to take its first step.
pub spec fn beginning(
  storage: Storage,
  entry: Int,
  arguments: [Int],
  max_depth: Int,
  max_steps: Int,
) -> Checkpoint {
  Checkpoint {
    here: start_of(storage, entry, 0),
    callers: [],
    registers: arguments,
    max_depth,
    max_steps,
  }
}

// A waiting run that has been given its key.
pub spec fn Checkpoint.with_key(self, key: Int) -> Checkpoint {
  Checkpoint { ..self, registers: with_value(@registers, @here.base + @key_register, key) }
}

// A run from its beginning or from a key, as far as its next wait. This is all that its results may
// depend on.
pub spec data Run {
  storage: Storage,
  from: Checkpoint,
  memory: List<Int> = [],
  output: List<u8> = [],
}

// The state that a run ends in.
pub spec fn Run.outcome(self) -> State { @state(0).cut_off() }

pub spec fn State.cut_off(self) -> State {
  State { ..self, ending: @ending else :fault(:too_many_steps) }
}

// The state that it ends in if it isn't allowed to wait.
pub spec fn State.without_waiting(self) -> State {
  if @ending is some(:waiting(_)) { @fault(:cannot_wait) } else { self }
}

// What a key would go on from, or none if the run isn't waiting.
pub spec fn State.checkpoint(self) -> Checkpoint? {
  if @ending is some(:waiting(checkpoint)) { checkpoint } else { none }
}

// A run's state when it may take this many more steps. Once it has ended, that stays the same.
pub spec fn Run.state(self, steps_left: Int) -> State {
  opaque

  decreases @from.max_steps - steps_left
  claim result.steps >= 0

  if steps_left >= @from.max_steps { return @first_state() }
  before = @state(steps_left + 1)
  if before.ending is none { @step(before) } else { before }
}

pub spec fn Run.first_state(self) -> State {
  State {
    here: @from.here,
    callers: @from.callers,
    registers: @from.registers,
    memory: @memory,
    output: @output,
    steps: 0,
    ending: none,
  }
}

spec fn start_of(storage: Storage, procedure: Int, base: Int) -> Place {
  Place { procedure, line: layout.skip_labels(storage.body(procedure), 0), base }
}

// The next instruction, or a `jump`'s target.
pub spec fn Run.follower(self, place: Place) -> Place {
  Place { ..place, line: layout.follower_of(@storage.body(place.procedure), place.line) }
}

pub spec fn Run.is_instruction(self, place: Place) -> Bool {
  layout.is_instruction(@storage.body(place.procedure), place.line)
}

// Carries out one instruction.
pub spec fn Run.step(self, before: State) -> State {
  Place { procedure, line, base } = before.here
  body = @storage.body(procedure)
  s = State { ..before, here: @follower(before.here), steps: before.steps + 1 }
  instruction = body.get(line) else return s
  match instruction {
    :set(to, value) => s.set(to, value)
    :move(to, from) => s.set(to, s.r(from))
    :add(to, a, b) => s.set_checked(to, s.r(a) + s.r(b))
    :add_constant(to, a, constant) => s.set_checked(to, s.r(a) + constant)
    :subtract(to, a, b) => s.set_checked(to, s.r(a) - s.r(b))
    :multiply(to, a, b) => s.set_checked(to, s.r(a) * s.r(b))
    :divide(to, a, b) => if s.r(b) == 0 {
      s.fault(:division_by_zero)
    } else {
      s.set_checked(to, s.r(a) / s.r(b))
    }
    :remainder(to, a, b) => if s.r(b) == 0 {
      s.fault(:division_by_zero)
    } else {
      s.set(to, s.r(a) % s.r(b))
    }
    :bit_and(to, a, b) => s.set(to, s.r(a) & s.r(b))
    :bit_or(to, a, b) => s.set(to, s.r(a) | s.r(b))
    :bit_xor(to, a, b) => s.set(to, s.r(a) ^ s.r(b))
    :load(to, address) => if s.memory.get(s.r(address)) is some(value) {
      s.set(to, value)
    } else {
      s.fault(:bad_address)
    }
    :store(address, from) => if 0 <= s.r(address) < s.memory.size {
      State { ..s, memory: s.memory.with_item_at(s.r(address), s.r(from)) }
    } else {
      s.fault(:bad_address)
    }
    :print(text) => State { ..s, output: s.output + text.bytes }
    :print_number(from) => State { ..s, output: s.output + signed_decimal(s.r(from)) }
    :wait_for_key(to) => {
      checkpoint = Checkpoint {
        ..@from,
        here: s.here,
        callers: s.callers,
        registers: up_to_r255(s.registers, base),
        key_register: to,
      }

      State { ..s, ending: :waiting(checkpoint) }
    }
    :label(_) | :jump(_) => s
    :jump_if(a, comparison, b, label) => if holds(s.r(a), comparison, s.r(b)) {
      State { ..s, here: Place { procedure, line: layout.target_of(body, label), base } }
    } else {
      s
    }
    :call(name, window) => if s.callers.size < @from.max_depth {
      callee = @storage.names.position(name) else -1
      State {
        ..s,
        here: start_of(@storage, callee, base + window),
        callers: s.callers + [before.here],
      }
    } else {
      s.fault(:too_deep)
    }
    :return_value(from) => if s.callers.last() is some(call) {
      State {
        ..s.set(0, s.r(from)),
        here: @follower(call),
        callers: s.callers[..s.callers.size - 1],
      }
    } else {
      State { ..s, ending: :value(s.r(from)) }
    }
  }
}

spec fn holds(left: Int, comparison: Comparison, right: Int) -> Bool {
  match comparison {
    :equal => left == right
    :not_equal => left != right
    :less => left < right
    :at_most => left <= right
    :greater => left > right
    :at_least => left >= right
  }
}

spec fn State.fault(self, reason: FaultReason) -> State { State { ..self, ending: :fault(reason) } }

spec fn State.r(self, register: Register) -> Int { value_in(@registers, @here.base + register) }

spec fn State.set(self, register: Register, value: Int) -> State {
  State { ..self, registers: with_value(@registers, @here.base + register, value) }
}

spec fn State.set_checked(self, register: Register, exact: Int) -> State {
  if Int.min_value() <= exact <= Int.max_value() {
    @set(register, exact)
  } else {
    @fault(:overflow)
  }
}

pub spec fn value_in(registers: [Int], at: Int) -> Int { registers.get(at) else 0 }

// What a waiting run keeps. The registers past its procedure's r255 go back to zero.
pub spec fn up_to_r255(registers: [Int], base: Int) -> [Int] {
  opaque

  claim every at: Size {
    value_in(result, at) == if at <= base + 255 { value_in(registers, at) } else { 0 }
  }

  registers[..(base + 256).clamp(0, registers.size)]
}

spec fn with_value(registers: [Int], changed: Int, value: Int) -> [Int] {
  opaque

  claim every at: Size {
    value_in(result, at) == if at == changed { value } else { value_in(registers, at) }
  }

  range_list(0, max(registers.size, changed + 1))
    .map(at => if at == changed { value } else { value_in(registers, at) })
}
