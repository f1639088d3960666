// Turns a procedure's instructions into 32-bit words.
//
// An instruction's first word has its opcode in the low byte, and up to three registers above that.
// Jumps are relative, so a procedure runs at any address without being changed.
import ./instruction { Comparison, Instruction, Register }

pub const word_bytes = 4

pub const op_set_short = 0  // The high 16 bits are the value.
pub const op_set_long = 1   // The next two words are the value, low half first.
pub const op_move = 2
pub const op_add = 3
pub const op_add_constant = 4  // The next word is the constant.
pub const op_subtract = 5
pub const op_multiply = 6
pub const op_divide = 7
pub const op_remainder = 8
pub const op_bit_and = 9
pub const op_bit_or = 10
pub const op_bit_xor = 11
pub const op_load = 12
pub const op_store = 13
pub const op_print = 14  // The next word is a size, and that many bytes follow, padded to a word.
pub const op_print_number = 15
pub const op_jump = 16  // In every jump, the next word is the distance from the jump's first word.
pub const op_jump_if_equal = 17
pub const op_jump_if_not_equal = 18
pub const op_jump_if_less = 19
pub const op_jump_if_at_most = 20
pub const op_call = 21  // The high 24 bits number the call site, and the next word is its target.
pub const op_return = 22

// No procedure has these two. They're the stubs, which hand control to the loader.
pub const op_find_callee = 23
pub const op_reload_caller = 24

// The stubs' addresses, and then that of the code area.
pub const call_stub = 0    // The target of a call that isn't patched, as every stored call is.
pub const return_stub = 1  // The return point of a call whose caller isn't loaded.
pub const area_start = 2

pub const max_call_sites = 1 << 24

// An address is one word, and there have to be enough to load a whole program.
pub const max_program_words = 0xffff_ffff - area_start

pub type Flaw = runs_off_the_end | unknown_label(Text) | duplicate_label(Text) | too_large

// `target_at` is the offset in the procedure of the word to patch. The call returns to the next.
pub data Call { callee: Text, window: Register, target_at: Size }

pub data Encoded { words: List<u32> = [], calls: List<Call> = [] }

// Encodes a procedure, and numbers its call sites from `first_site` on.
pub fn encode(body: [Instruction], first_site: Size) -> Encoded fails Flaw {
  // Whatever is loaded next to the procedure would run otherwise.
  last = body.last() else fail Flaw.runs_off_the_end
  if last is not (:return_value(_) | :jump(_)) { fail Flaw.runs_off_the_end }

  var out = Encoded {}, labels = Map<Text, Size>(), jumps = List<(Size, Text)>()
  for instruction in body {
    at = out.words.size
    match instruction {
      :set(to, value) => out.push_set(to, value)
      :move(to, from) => out.push(op_move, to, from)
      :add(to, left, right) => out.push(op_add, to, left, right)
      :add_constant(to, from, constant) => {
        out.push(op_add_constant, to, from)
        out.words.push(u32.wrap(constant))
      }
      :subtract(to, left, right) => out.push(op_subtract, to, left, right)
      :multiply(to, left, right) => out.push(op_multiply, to, left, right)
      :divide(to, left, right) => out.push(op_divide, to, left, right)
      :remainder(to, left, right) => out.push(op_remainder, to, left, right)
      :bit_and(to, left, right) => out.push(op_bit_and, to, left, right)
      :bit_or(to, left, right) => out.push(op_bit_or, to, left, right)
      :bit_xor(to, left, right) => out.push(op_bit_xor, to, left, right)
      :load(to, address) => out.push(op_load, to, address)
      :store(address, from) => out.push(op_store, address, from)
      :print(text) => out.push_print(text)
      :print_number(from) => out.push(op_print_number, from)
      :label(name) => {
        if labels.has(name) { fail Flaw.duplicate_label(name) }
        labels[name] = at
      }
      :jump(label) => {
        out.push(op_jump)
        out.words.push(0)
        jumps.push((at, label))
      }
      :jump_if(left, comparison, right, label) => {
        out.push_comparison(left, comparison, right)
        out.words.push(0)
        jumps.push((at, label))
      }
      :call(callee, window) => {
        site = first_site + out.calls.size
        if site >= max_call_sites { fail Flaw.too_large }
        out.words.extend([u32(site << 8) | op_call, call_stub])
        out.calls.push(Call { callee, window, target_at: at + 1 })
      }
      :return_value(from) => out.push(op_return, from)
    }
  }

  for (at, label) in jumps {
    target = labels.get(label) else fail Flaw.unknown_label(label)
    distance = i32.of(target - at) else fail Flaw.too_large
    out.words[at + 1] = u32.wrap(distance)
  }

  out
}

fn Encoded.push(edit self, opcode: u8, a: Register = 0, b: Register = 0, c: Register = 0) {
  @words.push([opcode, a, b, c].load_le32(0))
}

fn Encoded.push_set(edit self, to: Register, value: Int) {
  if i16.of(value) is not none {
    @push(op_set_short, to, u8.wrap(value), u8.wrap(value >> 8))
  } else {
    @push(op_set_long, to)
    @words.extend([u32.wrap(value), u32.wrap(value >> 32)])
  }
}

fn Encoded.push_comparison(edit self, left: Register, comparison: Comparison, right: Register) {
  match comparison {
    :equal => @push(op_jump_if_equal, left, right)
    :not_equal => @push(op_jump_if_not_equal, left, right)
    :less => @push(op_jump_if_less, left, right)
    :at_most => @push(op_jump_if_at_most, left, right)
    :greater => @push(op_jump_if_less, right, left)
    :at_least => @push(op_jump_if_at_most, right, left)
  }
}

fn Encoded.push_print(edit self, text: Str) fails Flaw {
  size = u32.of(text.size) else fail Flaw.too_large
  @push(op_print)
  @words.push(size)
  for chunk in text.bytes.chunks(word_bytes) {
    var padded = [u8(0); word_bytes]
    padded[..chunk.size].copy_from(chunk)
    @words.push(padded.load_le32(0))
  }
}
