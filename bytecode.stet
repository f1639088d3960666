// Turns a procedure's instructions into 32-bit words, which are kept as little-endian bytes.
//
// An instruction's first byte is its opcode, and the next three are registers. Jumps are relative,
// so a procedure runs at any address without being changed.
import ./fusion
import ./instruction { Comparison, Instruction, Register }

pub const word_bytes = 4

pub const op_set_short = 0  // The high 16 bits are the value.
pub const op_set_long = 1   // The next two words are the value, low half first.
pub const op_move = 2
pub const op_add = 3
pub const op_add_constant = 4  // The next word is the constant.
pub const op_subtract = 5
pub const op_multiply = 6
pub const op_divide = 7
pub const op_remainder = 8
pub const op_bit_and = 9
pub const op_bit_or = 10
pub const op_bit_xor = 11
pub const op_load = 12
pub const op_store = 13
pub const op_print = 14  // The next word is a size, and that many bytes follow, padded to a word.
pub const op_print_number = 15
pub const op_jump = 16  // In every jump, the next word is the distance from the jump's first word.
pub const op_jump_if_equal = 17
pub const op_jump_if_not_equal = 18
pub const op_jump_if_less = 19
pub const op_jump_if_at_most = 20
pub const op_return = 21

// In a call, the next word is the callee's id. The loader patches that to the callee's address, and
// changes the opcode to say so.
pub const op_call = 22
pub const op_patched_call = 23

pub const max_call_sites = 1 << 24

// An address is one word, and there have to be enough to load a whole program.
pub const max_program_words = 0xffff_fffd

pub type Flaw = runs_off_the_end | unknown_label(Text) | duplicate_label(Text) | too_large

// `at` is the offset of the call in its procedure, in words.
pub data Call { callee: Text, at: Size }

// The calls' second words are left for the builder to fill in.
pub data Encoded { code: List<u8> = [], calls: List<Call> = [] }

pub fn Encoded.word_count(self) -> Size { @code.size / word_bytes }

// Encodes a procedure, for a program that already has `site_count` calls.
pub fn encode(body: [Instruction], site_count: Size) -> Encoded fails Flaw {
  // Whatever is loaded next to the procedure would run otherwise.
  last = body.last() else fail Flaw.runs_off_the_end
  if last is not (:return_value(_) | :jump(_)) { fail Flaw.runs_off_the_end }

  var out = Encoded {}, labels = Map<Text, Size>(), jumps = List<(Size, Text)>()
  var starts = List<Size>()
  for instruction in body {
    at = out.word_count()
    if instruction is not :label(_) { starts.push(at) }
    match instruction {
      :set(to, value) => out.push_set(to, value)
      :move(to, from) => out.push(op_move, to, from)
      :add(to, left, right) => out.push(op_add, to, left, right)
      :add_constant(to, from, constant) => {
        out.push(op_add_constant, to, from)
        out.code.put_le32(u32.wrap(constant))
      }
      :subtract(to, left, right) => out.push(op_subtract, to, left, right)
      :multiply(to, left, right) => out.push(op_multiply, to, left, right)
      :divide(to, left, right) => out.push(op_divide, to, left, right)
      :remainder(to, left, right) => out.push(op_remainder, to, left, right)
      :bit_and(to, left, right) => out.push(op_bit_and, to, left, right)
      :bit_or(to, left, right) => out.push(op_bit_or, to, left, right)
      :bit_xor(to, left, right) => out.push(op_bit_xor, to, left, right)
      :load(to, address) => out.push(op_load, to, address)
      :store(address, from) => out.push(op_store, address, from)
      :print(text) => out.push_print(text)
      :print_number(from) => out.push(op_print_number, from)
      :label(name) => {
        if labels.has(name) { fail Flaw.duplicate_label(name) }
        labels[name] = at
      }
      :jump(label) => {
        out.push(op_jump)
        out.code.put_le32(0)
        jumps.push((at, label))
      }
      :jump_if(left, comparison, right, label) => {
        out.push_comparison(left, comparison, right)
        out.code.put_le32(0)
        jumps.push((at, label))
      }
      :call(callee, window) => {
        if site_count + out.calls.size >= max_call_sites { fail Flaw.too_large }
        out.push(op_call, window)
        out.code.put_le32(0)
        out.calls.push(Call { callee, at })
      }
      :return_value(from) => out.push(op_return, from)
    }
  }

  for (at, label) in jumps {
    target = labels.get(label) else fail Flaw.unknown_label(label)
    distance = i32.of(target - at) else fail Flaw.too_large
    out.code.store_le32((at + 1) * word_bytes, u32.wrap(distance))
  }

  out.fuse(starts)
  out
}

// Gives each instruction the opcode of the longest sequence that starts with it. `starts` has their
// offsets, in words.
fn Encoded.fuse(edit self, starts: [Size]) {
  opcodes = starts.map(at => @code[at * word_bytes])

  // The last instruction is a jump or a return, and no sequence goes on after a return.
  followers = List.filled_by(starts.size, n => {
    if opcodes[n] == op_return { return n }
    if opcodes[n] != op_jump { return n + 1 }
    target = starts[n] + i32.wrap(@code.load_le32((starts[n] + 1) * word_bytes))
    starts.partition_point(at => at < target)
  })

  for n, next in followers {
    @code[starts[n] * word_bytes] = fusion.fuse(opcodes[n], opcodes[next], opcodes[followers[next]])
  }
}

fn Encoded.push(edit self, opcode: u8, a: Register = 0, b: Register = 0, c: Register = 0) {
  @code.extend([opcode, a, b, c])
}

fn Encoded.push_set(edit self, to: Register, value: Int) {
  if i16.of(value) is not none {
    @push(op_set_short, to, u8.wrap(value), u8.wrap(value >> 8))
  } else {
    @push(op_set_long, to)
    @code.put_le_i64(value)
  }
}

fn Encoded.push_comparison(edit self, left: Register, comparison: Comparison, right: Register) {
  match comparison {
    :equal => @push(op_jump_if_equal, left, right)
    :not_equal => @push(op_jump_if_not_equal, left, right)
    :less => @push(op_jump_if_less, left, right)
    :at_most => @push(op_jump_if_at_most, left, right)
    :greater => @push(op_jump_if_less, right, left)
    :at_least => @push(op_jump_if_at_most, right, left)
  }
}

fn Encoded.push_print(edit self, text: Str) fails Flaw {
  size = u32.of(text.size) else fail Flaw.too_large
  @push(op_print)
  @code.put_le32(size)
  @code.extend(text)
  @code.grow_to(@code.size.round_up(word_bytes), 0)
}
