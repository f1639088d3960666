// What the encoder's passes leave for each other. Each is about the lines before `end`.
part of bytecode

// The code has each instruction, with its plain opcode and perhaps not its second word.
spec fn is_draft(code: [u8], body: [Instruction], end: Int) -> Bool {
  code.size == place_of(0, body, end) and every line in 0..end {
    if is_instruction(body, line) { is_plain(code, place_of(0, body, line), body[line]) }
  }
}

spec fn is_plain(code: [u8], at: Int, instruction: Instruction) -> Bool {
  layout.has_operands(code, at, instruction)
    and code.get(at) is some(opcode)
    and opcode == layout.opcode_of(instruction)
}

spec fn is_appended(before: [u8], after: [u8], instruction: Instruction) -> Bool {
  before.is_prefix_of(after)
    and if before.size % word_bytes == 0 {
      after.size == before.size + layout.words_of(instruction) * word_bytes
        and (instruction is :label(_) or is_plain(after, before.size, instruction))
    }
}

proof fn draft_grows(before: [u8], after: [u8], body: [Instruction], line: Int) {
  require 0 <= line < body.size,
    is_draft(before, body, line),
    is_appended(before, after, body[line])
  claim is_draft(after, body, line + 1)
}

spec fn has_distances(code: [u8], body: [Instruction]) -> Bool {
  every line in 0..body.size {
    layout.has_distance(code, place_of(0, body, line), body, line)
  }
}

spec fn lists_starts(starts: [Start], body: [Instruction], end: Int) -> Bool {
  (every start in starts {
    start.line < end
      and is_instruction(body, start.line)
      and start.at == offset_of(body, start.line)
  })
    and (every n in 0..starts.size {
      every m in 0..n { starts[m].line < starts[n].line }
    })
    and every line in 0..end {
      if is_instruction(body, line) {
        any start in starts { start.line == line }
      }
    }
}

spec fn lists_labels(labels: Map<Text, Size>, body: [Instruction], end: Int) -> Bool {
  every label: Text {
    if body.find(:label(label)) is some(line) and line < end {
      labels.get(label) is some(at) and at == offset_of(body, line)
    } else {
      not labels.has(label)
    }
  }
}

spec fn lists_jumps(jumps: [Jump], body: [Instruction], end: Int) -> Bool {
  (every jump in jumps {
    0 <= jump.line < body.size
      and layout.label_of(body[jump.line]) == jump.label
      and jump.at == offset_of(body, jump.line)
  })
    and every line in 0..min(end, body.size) {
      layout.label_of(body[line]) is none or any jump in jumps { jump.line == line }
    }
}

pub spec fn lists_calls(calls: [Call], body: [Instruction], end: Int) -> Bool {
  (every call in calls { call.is_in(body) }) and every line in 0..min(end, body.size) {
    body[line] is not :call(_, _) or any call in calls { call.line == line }
  }
}

pub spec fn Call.is_in(self, body: [Instruction]) -> Bool {
  body.get(@line) is some(:call(callee, _)) and callee == @callee and @at == offset_of(body, @line)
}
