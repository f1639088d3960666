// Says what it means for some bytes to be a procedure's code. Only claims use this, and it's never
// built.
//
// A line is a position in a procedure's body, as it was written. Offsets and origins are in words.
import ./bytecode { word_bytes }
import ./fusion
import ./instruction { Instruction }

// Whether a body has this line, and it isn't a label.
pub spec fn is_instruction(body: [Instruction], line: Int) -> Bool {
  0 <= line < body.size and body[line] is not :label(_)
}

// Whether control can't leave a body by its end, or by a jump.
pub spec fn is_closed(body: [Instruction]) -> Bool {
  opaque
  body.last() is some(:return_value(_) | :jump(_)) and every instruction in body {
    if label_of(instruction) is some(label) { body.has(:label(label)) }
  }
}

// Whether a body can be a procedure.
pub spec fn is_encodable(body: [Instruction]) -> Bool {
  is_closed(body)
    and every line in 0..body.size { is_allowed(body, line) and is_in_reach(body, line) }
}

// A label has to be the first of its name, and a text's size has to fit in a word.
pub spec fn is_allowed(body: [Instruction], line: Int) -> Bool {
  match body.get(line) {
    some(:label(name)) => body.find(:label(name)) == line
    some(:print(text)) => text.size <= u32.max_value()
    else => true
  }
}

// A jump's distance has to fit in a word.
pub spec fn is_in_reach(body: [Instruction], line: Int) -> Bool {
  if body.get(line) is some(instruction) and label_of(instruction) is some(label) {
    -(1 << 31) <= offset_of(body, target_of(body, label)) - offset_of(body, line) < 1 << 31
  }
}

pub spec fn label_of(instruction: Instruction) -> Text? {
  match instruction {
    :jump(label) | :jump_if(_, _, _, label) => label
    else => none
  }
}

// The first line from this one on that isn't a label.
pub spec fn skip_labels(body: [Instruction], line: Int) -> Int {
  decreases body.size - line
  claim line <= result and offset_of(body, result) == offset_of(body, line)
  claim every later in line..body.size {
    if 0 <= line and is_instruction(body, later) {
      result <= later and is_instruction(body, result)
    }
  }

  if body.get(line) is some(:label(_)) { skip_labels(body, line + 1) } else { line }
}

// The line that a jump to this label leads to.
pub spec fn target_of(body: [Instruction], label: Text) -> Int {
  skip_labels(body, body.find(:label(label)) else 0)
}

// The line that runs after this one, unless this is a `jump_if` that's taken.
pub spec fn follower_of(body: [Instruction], line: Int) -> Int {
  if body.get(line) is some(:jump(label)) { return target_of(body, label) }
  skip_labels(body, line + 1)
}

pub spec fn words_of(instruction: Instruction) -> Int {
  opaque

  claim if instruction is :label(_) { result == 0 } else { result > 0 }
  claim if instruction is :call(_, _) { result == 2 }

  match instruction {
    :label(_) => 0
    :set(_, value) if not is_short(value) => 3
    :print(text) => 2 + (text.size + word_bytes - 1) / word_bytes
    :add_constant(_, _, _) | :jump(_) | :jump_if(_, _, _, _) | :call(_, _) => 2
    else => 1
  }
}

spec fn is_short(value: Int) -> Bool { -0x8000 <= value < 0x8000 }

pub spec fn offset_of(body: [Instruction], line: Int) -> Int {
  claim result >= 0

  if 0 < line <= body.size { offset_of(body, line - 1) + words_of(body[line - 1]) } else { 0 }
}

// An instruction's opcode, before it's fused or patched.
pub spec fn opcode_of(instruction: Instruction) -> Int {
  opaque

  claim if instruction is :label(_) {
    result == -1
  } else {
    0 <= result <= bytecode.op_call or result == bytecode.op_wait
  }

  match instruction {
    :set(_, value) => if is_short(value) { bytecode.op_set_short } else { bytecode.op_set_long }
    :move(_, _) => bytecode.op_move
    :add(_, _, _) => bytecode.op_add
    :add_constant(_, _, _) => bytecode.op_add_constant
    :subtract(_, _, _) => bytecode.op_subtract
    :multiply(_, _, _) => bytecode.op_multiply
    :divide(_, _, _) => bytecode.op_divide
    :remainder(_, _, _) => bytecode.op_remainder
    :bit_and(_, _, _) => bytecode.op_bit_and
    :bit_or(_, _, _) => bytecode.op_bit_or
    :bit_xor(_, _, _) => bytecode.op_bit_xor
    :load(_, _) => bytecode.op_load
    :store(_, _) => bytecode.op_store
    :print(_) => bytecode.op_print
    :print_number(_) => bytecode.op_print_number
    :wait_for_key(_) => bytecode.op_wait
    :label(_) => -1
    :jump(_) => bytecode.op_jump
    :jump_if(_, :equal, _, _) => bytecode.op_jump_if_equal
    :jump_if(_, :not_equal, _, _) => bytecode.op_jump_if_not_equal
    :jump_if(_, :less | :greater, _, _) => bytecode.op_jump_if_less
    :jump_if(_, :at_most | :at_least, _, _) => bytecode.op_jump_if_at_most
    :call(_, _) => bytecode.op_call
    :return_value(_) => bytecode.op_return
  }
}

// The bytes that follow an instruction's opcode, apart from a jump's or a call's second word.
pub spec fn operands_of(instruction: Instruction) -> [u8] {
  opaque

  claim instruction is :label(_) or 3 <= result.size < words_of(instruction) * word_bytes

  match instruction {
    :set(to, value) if is_short(value) => [to, u8.wrap(value), u8.wrap(value >> 8)]
    :set(to, value) => [to, 0, 0] + u64.wrap(value).le_bytes()
    :add_constant(to, from, constant) => [to, from, 0] + u32.wrap(constant).le_bytes()
    :print(text) => [0, 0, 0] + u32.wrap(text.size).le_bytes() + text.bytes
    :add(a, b, c) | :subtract(a, b, c) | :multiply(a, b, c) | :divide(a, b, c) => [a, b, c]
    :remainder(a, b, c) | :bit_and(a, b, c) | :bit_or(a, b, c) | :bit_xor(a, b, c) => [a, b, c]
    :jump_if(a, :greater | :at_least, b, _) => [b, a, 0]
    :move(a, b) | :load(a, b) | :store(a, b) | :jump_if(a, _, b, _) => [a, b, 0]
    :print_number(a) | :wait_for_key(a) | :call(_, a) | :return_value(a) => [a, 0, 0]
    :jump(_) => [0, 0, 0]
    :label(_) => []
  }
}

// Where a line is in bytes, if its procedure is at `origin`.
pub spec fn place_of(origin: Int, body: [Instruction], line: Int) -> Int {
  (origin + offset_of(body, line)) * word_bytes
}

pub spec fn has_operands(code: [u8], at: Int, instruction: Instruction) -> Bool {
  0 <= at
    and at + words_of(instruction) * word_bytes <= code.size
    and appears_at(code, operands_of(instruction), at + 1)
    and if instruction is :print(text) { text.size <= u32.max_value() }
}

// If the line is a jump, its second word leads to its label.
pub spec fn has_distance(code: [u8], at: Int, body: [Instruction], line: Int) -> Bool {
  if body.get(line) is some(instruction) and label_of(instruction) is some(label) {
    code.le32(at + word_bytes) is some(distance)
      and offset_of(body, line) + i32.wrap(distance) == offset_of(body, target_of(body, label))
  }
}

// Whether an opcode stands for the instruction at a line, and perhaps for those that follow it.
pub spec fn is_opcode_for(opcode: u8, body: [Instruction], line: Int) -> Bool {
  (first, second, third) = opcodes_from(body, line)
  fusion.stands_for(opcode, first, second, third)
}

// The plain opcodes of a line and of its next two followers.
pub spec fn opcodes_from(body: [Instruction], line: Int) -> (Int, Int, Int) {
  second = follower_of(body, line)
  (opcode_at(body, line), opcode_at(body, second), opcode_at(body, follower_of(body, second)))
}

pub spec fn opcode_at(body: [Instruction], line: Int) -> Int {
  if 0 <= line < body.size { opcode_of(body[line]) } else { -1 }
}

// Whether `code` has a line of a procedure that's at `origin`. It leaves out the parts of a call
// that can be patched.
pub spec fn has_line(code: [u8], origin: Int, body: [Instruction], line: Int) -> Bool {
  opaque

  claim if result { is_instruction(body, line) }

  at = place_of(origin, body, line)
  is_instruction(body, line)
    and has_operands(code, at, body[line])
    and has_distance(code, at, body, line)
    and (body[line] is :call(_, _) or is_opcode_for(code[at], body, line))
}

// Those parts of the call at this word: its opcode and its second word.
pub spec fn call_at(code: [u8], at: Int) -> (u8, u32)? {
  opaque
  (try code.get(at * word_bytes), try code.le32((at + 1) * word_bytes))
}

// No two lines share a word.
pub proof fn lines_are_apart(body: [Instruction]) {
  claim every later in 0..=body.size {
    every line in 0..later {
      offset_of(body, line) + words_of(body[line]) <= offset_of(body, later)
    }
  }
}

// In a closed body, whatever can run after an instruction is another.
pub proof fn control_stays_inside(body: [Instruction], line: Int) {
  require is_closed(body), is_instruction(body, line)
  claim body[line] is :return_value(_) or is_instruction(body, follower_of(body, line))
  claim if label_of(body[line]) is some(label) { is_instruction(body, target_of(body, label)) }
}

// Whether two pieces of code have the same words at these origins.
pub spec fn have_same_words(a: [u8], a_at: Int, b: [u8], b_at: Int, words: Int) -> Bool {
  0 <= a_at <= a_at + words
    and 0 <= b_at
    and (a_at + words) * word_bytes <= a.size
    and (b_at + words) * word_bytes <= b.size
    and a[a_at * word_bytes..(a_at + words) * word_bytes]
      == b[b_at * word_bytes..(b_at + words) * word_bytes]
}

// A line means the same wherever its words are.
pub proof fn line_moves(a: [u8], from: Int, b: [u8], to: Int, body: [Instruction], line: Int) {
  offset = offset_of(body, line)

  require has_line(a, from, body, line), is_instruction(body, line)
  require have_same_words(a, from + offset, b, to + offset, words_of(body[line]))

  claim has_line(b, to, body, line)
  claim if body[line] is :call(_, _) { call_at(b, to + offset) == call_at(a, from + offset) }
}

// Whether each line of a body that `a` has at one origin, `b` has at another.
pub spec fn is_moved(a: [u8], from: Int, b: [u8], to: Int, body: [Instruction]) -> Bool {
  every line in 0..body.size {
    offset = offset_of(body, line)
    if has_line(a, from, body, line) {
      has_line(b, to, body, line)
        and if body[line] is :call(_, _) { call_at(b, to + offset) == call_at(a, from + offset) }
    }
  }
}

pub proof fn body_moves(a: [u8], from: Int, b: [u8], to: Int, body: [Instruction]) {
  require have_same_words(a, from, b, to, offset_of(body, body.size))
  claim is_moved(a, from, b, to, body)
}
