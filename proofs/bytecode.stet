// What the encoder's passes leave for each other. Each is about the lines before `end`.
part of bytecode

// The code has each instruction, with its plain opcode and perhaps not its second word.
spec fn is_draft(code: [u8], body: [Instruction], end: Int) -> Bool {
  code.size == place_of(0, body, end) and every line in 0..end {
    if is_instruction(body, line) { is_plain(code, place_of(0, body, line), body[line]) }
  }
}

spec fn is_plain(code: [u8], at: Int, instruction: Instruction) -> Bool {
  layout.has_operands(code, at, instruction)
    and code.get(at) is some(opcode)
    and opcode == layout.opcode_of(instruction)
}

spec fn is_appended(before: [u8], after: [u8], instruction: Instruction) -> Bool {
  before.is_prefix_of(after)
    and if before.size % word_bytes == 0 {
      after.size == before.size + layout.words_of(instruction) * word_bytes
        and (instruction is :label(_) or is_plain(after, before.size, instruction))
    }
}

proof fn draft_grows(before: [u8], after: [u8], body: [Instruction], line: Int) {
  require 0 <= line < body.size,
    is_draft(before, body, line),
    is_appended(before, after, body[line])
  claim is_draft(after, body, line + 1)
}

spec fn has_distances(code: [u8], body: [Instruction]) -> Bool {
  every line in 0..body.size {
    layout.has_distance(code, place_of(0, body, line), body, line)
  }
}

// The first `count` instructions are finished, and the rest lack only their opcodes.
spec fn is_partly_fused(code: [u8], starts: [Start], body: [Instruction], count: Int) -> Bool {
  opaque

  every n, start in starts {
    at = place_of(0, body, start.line)
    is_instruction(body, start.line)
      and layout.has_operands(code, at, body[start.line])
      and layout.has_distance(code, at, body, start.line)
      and (n >= count or layout.is_opcode_for(code[at], body, start.line))
  }
}

proof fn one_more_is_fused(code: [u8], starts: [Start], body: [Instruction], n: Int, opcode: u8) {
  require 0 <= n < starts.size, layout.is_opcode_for(opcode, body, starts[n].line)
  require lists_starts(starts, body, body.size), is_partly_fused(code, starts, body, n)
  claim starts[n].at * word_bytes < code.size
    and is_partly_fused(code.with_item_at(starts[n].at * word_bytes, opcode), starts, body, n + 1)

  changed = starts[n].at * word_bytes
  layout.lines_are_apart(body)

  // An opcode is never among an instruction's other bytes.
  prove every start in starts {
    at = place_of(0, body, start.line)
    layout.has_operands(code.with_item_at(changed, opcode), at, body[start.line])
      and layout.has_distance(code.with_item_at(changed, opcode), at, body, start.line)
  } by {
    other_bytes_last(code, changed, opcode, body, start.line)
  }
}

proof fn other_bytes_last(code: [u8], changed: Int, opcode: u8, body: [Instruction], line: Int) {
  at = place_of(0, body, line)

  require is_instruction(body, line), 0 <= changed < code.size
  require changed <= at or at + layout.words_of(body[line]) * word_bytes <= changed
  require layout.has_operands(code, at, body[line]), layout.has_distance(code, at, body, line)

  claim layout.has_operands(code.with_item_at(changed, opcode), at, body[line])
  claim layout.has_distance(code.with_item_at(changed, opcode), at, body, line)
}

proof fn all_are_fused(code: [u8], starts: [Start], body: [Instruction]) {
  require lists_starts(starts, body, body.size), is_partly_fused(code, starts, body, starts.size)
  claim has_lines(code, body)

  // No sequence begins with a call.
  prove every opcode: u8 {
    every second: Int {
      every third: Int {
        opcode == op_call or not fusion.stands_for(opcode, op_call, second, third)
      }
    }
  }
}

spec fn lists_starts(starts: [Start], body: [Instruction], end: Int) -> Bool {
  (every start in starts {
    start.line < end
      and is_instruction(body, start.line)
      and start.at == offset_of(body, start.line)
  })
    and (every n in 0..starts.size {
      every m in 0..n { starts[m].line < starts[n].line }
    })
    and every line in 0..end {
      if is_instruction(body, line) {
        any start in starts { start.line == line }
      }
    }
}

spec fn lists_labels(labels: Map<Text, Size>, body: [Instruction], end: Int) -> Bool {
  every label: Text {
    if body.find(:label(label)) is some(line) and line < end {
      labels.get(label) is some(at) and at == offset_of(body, line)
    } else {
      not labels.has(label)
    }
  }
}

spec fn lists_jumps(jumps: [Jump], body: [Instruction], end: Int) -> Bool {
  (every jump in jumps {
    0 <= jump.line < body.size
      and layout.label_of(body[jump.line]) == jump.label
      and jump.at == offset_of(body, jump.line)
  })
    and every line in 0..min(end, body.size) {
      layout.label_of(body[line]) is none or any jump in jumps { jump.line == line }
    }
}

pub spec fn lists_calls(calls: [Call], body: [Instruction], end: Int) -> Bool {
  (every call in calls { call.is_in(body) }) and every line in 0..min(end, body.size) {
    body[line] is not :call(_, _) or any call in calls { call.line == line }
  }
}

pub spec fn Call.is_in(self, body: [Instruction]) -> Bool {
  body.get(@line) is some(:call(callee, _)) and callee == @callee and @at == offset_of(body, @line)
}
