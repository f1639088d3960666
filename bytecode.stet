// Turns a procedure's instructions into 32-bit words, which are kept as little-endian bytes.
//
// An instruction's first byte is its opcode, and the next three are registers. Jumps are relative,
// so a procedure runs at any address without being changed.
part proofs/bytecode

import ./fusion
import ./instruction { Comparison, Instruction, Register }
import ./layout { is_instruction, offset_of, place_of }

pub const word_bytes = 4

pub const op_set_short = 0  // The high 16 bits are the value.
pub const op_set_long = 1   // The next two words are the value, low half first.
pub const op_move = 2
pub const op_add = 3
pub const op_add_constant = 4  // The next word is the constant.
pub const op_subtract = 5
pub const op_multiply = 6
pub const op_divide = 7
pub const op_remainder = 8
pub const op_bit_and = 9
pub const op_bit_or = 10
pub const op_bit_xor = 11
pub const op_load = 12
pub const op_store = 13
pub const op_print = 14  // The next word is a size, and that many bytes follow, padded to a word.
pub const op_print_number = 15
pub const op_jump = 16  // In every jump, the next word is the distance from the jump's first word.
pub const op_jump_if_equal = 17
pub const op_jump_if_not_equal = 18
pub const op_jump_if_less = 19
pub const op_jump_if_at_most = 20
pub const op_return = 21

// In a call, the next word is the callee's id. The loader patches that to the callee's address, and
// changes the opcode to say so.
pub const op_call = 22
pub const op_patched_call = 23

pub const op_wait = 24

// An address is one word, and there have to be enough to load a whole program.
pub const max_program_words = 0xffff_fffd

pub type Flaw = runs_off_the_end | unknown_label(Text) | duplicate_label(Text) | too_large

// `at` is the offset of the call in its procedure, in words, and `line` is its position in the
// body.
pub data Call { callee: Text, at: Size, line: ProofOnly<Int> }

// The same for a jump, and for any instruction.
data Jump { label: Text, at: Size, line: ProofOnly<Int> }
data Start { at: Size, line: ProofOnly<Int> }

type Body = ProofOnly<List<Instruction>>

// The calls' second words are left for the builder to fill in.
pub data Encoded { code: List<u8> = [], calls: List<Call> = [] }

pub fn Encoded.word_count(self) -> Size { @code.size / word_bytes }

pub fn encode(body: [Instruction]) -> Encoded fails Flaw {
  claim succeeds == layout.is_encodable(body)
  claim if succeeds { encodes(result.code, result.calls, body) }

  // Whatever is loaded next to the procedure would run otherwise.
  last = body.last() else fail Flaw.runs_off_the_end
  if last is not (:return_value(_) | :jump(_)) { fail Flaw.runs_off_the_end }

  var out = Encoded {}, labels = Map<Text, Size>(), jumps = List<Jump>(), starts = List<Start>()
  for line, instruction in body {
    // The code and each of the tables have just the lines so far.
    invariant is_draft(out.code, body, line)
      and lists_starts(starts, body, line)
      and lists_labels(labels, body, line)
      and lists_jumps(jumps, body, line)
      and lists_calls(out.calls, body, line)
    invariant every done in 0..line { layout.is_allowed(body, done) }

    at = out.word_count()
    if instruction is not :label(_) { starts.push(Start { at, line: proof_only(line) }) }
    match instruction {
      :label(name) => {
        if labels.has(name) { fail Flaw.duplicate_label(name) }
        labels[name] = at
      }
      :jump(label) | :jump_if(_, _, _, label) =>
        jumps.push(Jump { label, at, line: proof_only(line) })
      :call(callee, _) => out.calls.push(Call { callee, at, line: proof_only(line) })
      else => {}
    }

    spec before = out.code
    out.push_instruction(instruction)
    proof draft_grows(before, out.code, body, line)  // The earlier lines are left alone.
  }

  aim_jumps(edit out.code, jumps, labels, proof_only(body))
  fuse(edit out.code, starts, proof_only(body))
  out
}

// Writes each jump's distance.
fn aim_jumps(edit code: [u8], jumps: [Jump], labels: Map<Text, Size>, body: Body) fails Flaw {
  proved require is_draft(code, body, body.size)
  proved require lists_jumps(jumps, body, body.size) and lists_labels(labels, body, body.size)
  claim if succeeds {
    is_draft(code, body, body.size) and has_distances(code, body)
  }

  claim succeeds == every jump in jumps {
    labels.has(jump.label) and layout.is_in_reach(body, jump.line)
  }

  proof layout.lines_are_apart(body)
  for n, Jump { label, at, .. } in jumps {
    invariant is_draft(code, body, body.size)
    invariant every done in jumps[..n] {
      labels.has(done.label)
        and layout.is_in_reach(body, done.line)
        and layout.has_distance(code, place_of(0, body, done.line), body, done.line)
    }

    target = labels.get(label) else fail Flaw.unknown_label(label)
    code.store_le32((at + 1) * word_bytes, distance_word(target - at))
  }
}

fn distance_word(words: Int) -> u32 fails Flaw {
  claim succeeds == (-(1 << 31) <= words < 1 << 31)
  claim if succeeds { i32.wrap(result) == words }

  u32.wrap(i32.of(words) else fail Flaw.too_large)
}

fn size_word(bytes: Size) -> u32 fails Flaw { u32.of(bytes) else fail Flaw.too_large }

// Gives each instruction the opcode of the longest sequence that starts with it.
fn fuse(edit code: [u8], starts: [Start], body: Body) {
  proved require layout.is_closed(body) and lists_starts(starts, body, body.size)
  proved require is_draft(code, body, body.size) and has_distances(code, body)
  claim has_lines(code, body)

  opcodes = starts.map(start => code[start.at * word_bytes])
  followers = List.filled_by(starts.size, n => find_follower(code, starts, n, body))
  prove every n, start in starts { opcodes[n] == layout.opcode_at(body, start.line) }
  for n, next in followers {
    invariant is_partly_fused(code, starts, body, n)

    opcode = fusion.fuse(opcodes[n], opcodes[next], opcodes[followers[next]])
    proof one_more_is_fused(code, starts, body, n, opcode)
    code[starts[n].at * word_bytes] = opcode
  }

  proof all_are_fused(code, starts, body)
}

// Where in `starts` the instruction is that a sequence would go on to, after the nth.
inline fn find_follower(code: [u8], starts: [Start], n: Int, body: Body) -> Int {
  proved require 0 <= n < starts.size
  proved require layout.is_closed(body) and lists_starts(starts, body, body.size)
  proved require is_draft(code, body, body.size) and has_distances(code, body)
  claim 0 <= result < starts.size
  claim body[starts[n].line] is :return_value(_)
    or starts[result].line == layout.follower_of(body, starts[n].line)

  proof layout.lines_are_apart(body)
  proof layout.control_stays_inside(body, starts[n].line)

  // The last instruction is a jump or a return, and no sequence goes on after a return.
  at = starts[n].at
  if code[at * word_bytes] == op_return { return n }
  if code[at * word_bytes] != op_jump { return n + 1 }
  target = at + i32.wrap(code.load_le32((at + 1) * word_bytes))
  starts.partition_point(start => start.at < target)
}

// A jump's or a call's second word is left as zero.
inline fn Encoded.push_instruction(edit self, instruction: Instruction) fails Flaw {
  claim fails == (instruction is :print(text) and text.size > u32.max_value())
  claim if succeeds { is_appended(old @code, @code, instruction) }

  match instruction {
    :set(to, value) => @push_set(to, value)
    :move(to, from) => @push(op_move, to, from)
    :add(to, left, right) => @push(op_add, to, left, right)
    :add_constant(to, from, constant) => {
      @push(op_add_constant, to, from)
      @code.put_le32(u32.wrap(constant))
    }
    :subtract(to, left, right) => @push(op_subtract, to, left, right)
    :multiply(to, left, right) => @push(op_multiply, to, left, right)
    :divide(to, left, right) => @push(op_divide, to, left, right)
    :remainder(to, left, right) => @push(op_remainder, to, left, right)
    :bit_and(to, left, right) => @push(op_bit_and, to, left, right)
    :bit_or(to, left, right) => @push(op_bit_or, to, left, right)
    :bit_xor(to, left, right) => @push(op_bit_xor, to, left, right)
    :load(to, address) => @push(op_load, to, address)
    :store(address, from) => @push(op_store, address, from)
    :print(text) => @push_print(text)
    :print_number(from) => @push(op_print_number, from)
    :wait_for_key(to) => @push(op_wait, to)
    :label(_) => {}
    :jump(_) => {
      @push(op_jump)
      @code.put_le32(0)
    }
    :jump_if(left, comparison, right, _) => {
      @push_comparison(left, comparison, right)
      @code.put_le32(0)
    }
    :call(_, window) => {
      @push(op_call, window)
      @code.put_le32(0)
    }
    :return_value(from) => @push(op_return, from)
  }
}

fn Encoded.push(edit self, opcode: u8, a: Register = 0, b: Register = 0, c: Register = 0) {
  @code.extend([opcode, a, b, c])
}

fn Encoded.push_set(edit self, to: Register, value: Int) {
  if i16.of(value) is not none {
    @push(op_set_short, to, u8.wrap(value), u8.wrap(value >> 8))
  } else {
    @push(op_set_long, to)
    @code.put_le_i64(value)
  }
}

fn Encoded.push_comparison(edit self, left: Register, comparison: Comparison, right: Register) {
  match comparison {
    :equal => @push(op_jump_if_equal, left, right)
    :not_equal => @push(op_jump_if_not_equal, left, right)
    :less => @push(op_jump_if_less, left, right)
    :at_most => @push(op_jump_if_at_most, left, right)
    :greater => @push(op_jump_if_less, right, left)
    :at_least => @push(op_jump_if_at_most, right, left)
  }
}

fn Encoded.push_print(edit self, text: Str) fails Flaw {
  size = size_word(text.size)
  @push(op_print)
  @code.put_le32(size)
  @code.extend(text)
  @code.grow_to(@code.size.round_up(word_bytes), 0)
}

// Whether this is a procedure's code, and these are all its calls.
pub spec fn encodes(code: [u8], calls: [Call], body: [Instruction]) -> Bool {
  layout.is_closed(body)
    and code.size == place_of(0, body, body.size)
    and has_lines(code, body)
    and lists_calls(calls, body, body.size)
}

spec fn has_lines(code: [u8], body: [Instruction]) -> Bool {
  every line in 0..body.size {
    if is_instruction(body, line) {
      layout.has_line(code, 0, body, line)
        and if body[line] is :call(_, _) { code.get(place_of(0, body, line)) == op_call }
    }
  }
}
