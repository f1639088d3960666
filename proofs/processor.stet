// How the interpreter's state is tied to the run's, which meaning.stet defines.
part of processor

// Whether the interpreter is in step with the run, which hasn't ended. The cursor is then at an
// instruction of the running procedure, by the address that it has now. If that's `absent`, the
// cursor is outside the area.
spec fn Cursor.is_in_step(self, m: Processor) -> Bool {
  opaque

  claim if result { 0 <= @base <= m.registers.size - window_size }

  state = m.meant.state(@steps_left)
  m.is_running(state)
    and 0 <= @base <= m.registers.size - window_size
    and @steps_left >= 0
    and @base == state.here.base
    and state.steps + @steps_left == m.meant.from.max_steps
    and @at == m.origin + byte_offset(m.meant.storage, state.here)
}

spec fn Processor.is_running(self, state: State) -> Bool {
  @keeps_loader()
    and state.ending is none
    and @running == state.here.procedure
    and @meant.is_instruction(state.here)
    and @origin == @loader.place_of(@running) * word_bytes
    and @stack.size <= @meant.from.max_depth
    and @depth == state.callers.size
    and has_frames(@meant.storage, @stack, state.callers, state.here.base)
    and have_same_values(@registers, state.registers)
    and @has_devices(state)
}

spec fn Processor.keeps_loader(self) -> Bool {
  @loader.is_sound()
    and @loader.ring.keeps_pins(@first_ring)
    and identical(@loader.storage.value, @meant.storage)
}

spec fn Processor.has_devices(self, state: State) -> Bool {
  @devices.memory == state.memory and @devices.output + @printer.pending() == state.output
}

spec fn have_same_values(a: [Int], b: [Int]) -> Bool {
  every at: Size { meaning.value_in(a, at) == meaning.value_in(b, at) }
}

// Whether each call that hasn't returned has a frame, with its procedure and its offset there.
spec fn has_frames(storage: Storage, stack: [Frame], callers: [Place], base: Int) -> Bool {
  opaque
  callers.size <= stack.size
    and (callers.first()?.base else base) == 0
    and every depth, call in callers {
      storage.body(call.procedure).get(call.line) is some(:call(_, _))
        and stack[depth].caller == call.procedure
        and stack[depth].offset == byte_offset(storage, call)
        and call.base + stack[depth].window == (callers.get(depth + 1)?.base else base)
    }
}

spec fn byte_offset(storage: Storage, place: Place) -> Int {
  layout.offset_of(storage.body(place.procedure), place.line) * word_bytes
}

// The proof of `Cursor.step` meets this at each instruction of each sequence. Without `opaque`,
// it's too long for a project that imports this package.
spec fn Processor.is_present(self) -> Bool {
  opaque
  @loader.place_of(@running) != ring.absent
}

// Whether an instruction has been carried out. A sequence may only go on at its follower.
spec fn Cursor.has_stepped(self, m: Processor, before: Cursor, may_go_on: Bool) -> Bool {
  (was, now) = (due(m.meant, before.steps_left), due(m.meant, @steps_left))
  @is_in_step(m)
    and @steps_left == before.steps_left - 1
    and if may_go_on { m.is_present() and now.0 == was.1 and now.1 == was.2 }
}

// The plain opcodes of the run's next instruction, and of the two that a sequence would go on to.
spec fn due(meant: Run, steps_left: Int) -> (Int, Int, Int) {
  opaque

  here = meant.state(steps_left).here
  layout.opcodes_from(meant.storage.body(here.procedure), here.line)
}

// Whether the interpreter was right to stop.
spec fn Cursor.has_stopped(self, m: Processor, stop: Stop) -> Bool {
  opaque
  match stop {
    :finished => m.registers.first() is some(value) and @has_ended(m, :value(value))
    :faulted(reason) => @has_ended(m, :fault(reason))
    :few_steps_left => @is_in_step(m) and m.is_present()
    :redirected_return => @is_in_step(m) and not m.is_present()
    :waiting => @steps_left < Int.max_value()
      and Cursor { ..self, steps_left: @steps_left + 1 }.is_at(m, bytecode.op_wait)
    :no_room_for_call => @steps_left < Int.max_value()
      and Cursor { ..self, steps_left: @steps_left + 1 }.is_at(m, bytecode.op_call)
  }
}

spec fn Cursor.has_ended(self, m: Processor, ending: meaning.Ending) -> Bool {
  state = m.meant.state(@steps_left)
  m.keeps_loader()
    and (@steps_left == 0 or (@steps_left > 0 and state.ending is not none))
    and state.cut_off().ending == ending
    and state.steps + @steps_left == m.meant.from.max_steps
    and m.running == state.here.procedure
    and m.has_devices(state)
}

// What's at the cursor, and what the run does next.
proof fn next_instruction(cpu: Cursor, m: Processor) {
  state = m.meant.state(cpu.steps_left)
  (body, line) = (m.meant.storage.body(m.running), state.here.line)

  require cpu.is_in_step(m), m.is_present(), cpu.steps_left > 0

  claim 0 <= cpu.at < m.loader.code.size - read_ahead
  claim layout.has_line(m.loader.code, m.loader.place_of(m.running), body, line)
  claim due(m.meant, cpu.steps_left) == layout.opcodes_from(body, line)
  claim layout.has_operands(m.loader.code, cpu.at, body[line])
  claim layout.has_distance(m.loader.code, cpu.at, body, line)
  claim body[line] is :return_value(_)
    or layout.is_instruction(body, layout.follower_of(body, line))
  claim if layout.label_of(body[line]) is some(label) {
    layout.is_instruction(body, layout.target_of(body, label))
  }

  claim m.meant.state(cpu.steps_left - 1) == m.meant.step(state)

  loader.line_is_loaded(m.loader, m.running, line)
  program.body_is_stored(m.meant.storage, m.running)
}

proof fn ending_lasts(meant: Run, steps_left: Int) {
  require steps_left == 0 or (steps_left > 0 and meant.state(steps_left).ending is not none)
  claim meant.state(0) == meant.state(steps_left)

  if steps_left > 0 { ending_lasts(meant, steps_left - 1) }
}

// The opcode at the cursor stands for the instructions that are due.
proof fn opcode_is_right(cpu: Cursor, m: Processor) {
  opcodes = due(m.meant, cpu.steps_left)

  require cpu.is_in_step(m), m.is_present()

  claim 0 <= cpu.at < m.loader.code.size - read_ahead
  claim if m.loader.code[cpu.at] == bytecode.op_patched_call {
    opcodes.0 == bytecode.op_call
  } else {
    fusion.stands_for(m.loader.code[cpu.at], opcodes.0, opcodes.1, opcodes.2)
  }

  loader.line_is_loaded(m.loader, m.running, m.meant.state(cpu.steps_left).here.line)
}

// The run's next step, if that's a call, and the words that the area has for it.
proof fn next_call(cpu: Cursor, m: Processor) {
  (state, next) = (m.meant.state(cpu.steps_left), m.meant.state(cpu.steps_left - 1))
  (code, offset) = (m.loader.code, (cpu.at - m.origin) / word_bytes)

  require cpu.is_at(m, bytecode.op_call)

  claim 0 <= cpu.at < code.size - read_ahead and 0 <= offset < ring.absent
  claim m.meant.storage.callee_at(m.running, state.here.line) is some(callee)
    and loader.is_call_to(m.meant.storage, Site { caller: m.running, offset: u32(offset) }, callee)
    and (if code[cpu.at] == bytecode.op_patched_call {
      code.load_le32(cpu.at + 4) == m.loader.place_of(callee)
        and m.loader.place_of(callee) != ring.absent
    } else {
      code.load_le32(cpu.at + 4) == callee
    })
    and if m.depth < m.meant.from.max_depth {
      next.here.procedure == callee
        and next.here.base == cpu.base + code[cpu.at + 1]
        and m.meant.is_instruction(next.here)
        and byte_offset(m.meant.storage, next.here) == 0
        and next == State {
          ..state,
          here: next.here,
          callers: state.callers + [state.here],
          steps: state.steps + 1,
        }
    } else {
      Cursor { ..cpu, steps_left: cpu.steps_left - 1 }.has_stopped(m, :faulted(:too_deep))
    }

  next_instruction(cpu, m)
  loader.line_is_loaded(m.loader, m.running, state.here.line)
  prove m.meant.storage.body(m.running)[state.here.line] is :call(_, window)
    and window == code[cpu.at + 1]
  if m.meant.storage.callee_at(m.running, state.here.line) is some(id) {
    program.body_is_stored(m.meant.storage, id)
  }
}

// The run's next step, if that's a return. It goes to just after the call in the top frame.
proof fn next_return(cpu: Cursor, m: Processor) {
  (state, next) = (m.meant.state(cpu.steps_left), m.meant.state(cpu.steps_left - 1))

  require cpu.is_at(m, bytecode.op_return)

  claim m.meant.storage.body(m.running).get(state.here.line) is some(:return_value(from))
    and m.loader.code.get(cpu.at + 1) == from
  claim if m.stack[..m.depth].last() is some(frame) {
    next.here.procedure == frame.caller
      and next.here.base == cpu.base - frame.window
      and m.meant.is_instruction(next.here)
      and byte_offset(m.meant.storage, next.here) == frame.offset + 8
      and has_frames(m.meant.storage, m.stack, next.callers, next.here.base)
  } else {
    cpu.base == 0
  }

  next_instruction(cpu, m)
  prove m.meant.storage.body(m.running)[state.here.line] is :return_value(_)
  if state.callers.last() is some(call) {
    program.body_is_stored(m.meant.storage, call.procedure)
    layout.control_stays_inside(m.meant.storage.body(call.procedure), call.line)
  }
}

// The run's next step, if that's a wait. A key will go on from the word after it.
proof fn next_wait(cpu: Cursor, m: Processor) {
  (state, next) = (m.meant.state(cpu.steps_left), m.meant.state(cpu.steps_left - 1))

  require cpu.is_at(m, bytecode.op_wait)

  claim 0 <= cpu.at < m.loader.code.size - read_ahead
  claim m.meant.is_instruction(next.here)
    and byte_offset(m.meant.storage, next.here) == cpu.at + word_bytes - m.origin
  claim next == State {
    ..state,
    here: m.meant.follower(state.here),
    steps: state.steps + 1,
    ending: :waiting(Checkpoint {
      ..m.meant.from,
      here: next.here,
      callers: state.callers,
      registers: meaning.up_to_r255(state.registers, state.here.base),
      key_register: m.loader.code[cpu.at + 1],
    }),
  }

  next_instruction(cpu, m)
  prove m.meant.storage.body(m.running)[state.here.line] is :wait_for_key(to)
    and to == m.loader.code[cpu.at + 1]
}

proof fn long_value_reads_back(code: [u8], at: Int, written: instruction.Instruction) {
  require layout.opcode_of(written) == bytecode.op_set_long, layout.has_operands(code, at, written)
  claim layout.words_of(written) == 3
    and written == :set(code[at + 1], Int.wrap(code[at..at + 12].load_le64(4)))
}
