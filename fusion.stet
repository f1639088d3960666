// Gives common sequences of instructions one opcode, so that they take one trip round the
// interpreter's loop.
//
// Only a sequence's first opcode is replaced. The rest of it stays where it was, so the procedure
// is the same size, and a jump can land in the middle. A sequence follows a `jump` to its target,
// and is cut short by a `jump_if` that's taken.
import ./bytecode { op_patched_call, op_return }
import ./processor { Entry, Stop }

pub const max_length = 3

const plain_count = bytecode.op_wait + 1
const opcode_count = 107

// The plain instructions, which act on a Machine. Each returns whether a sequence may go on after
// it. Without `inline` here, their clauses would bring guards back into the interpreter's loop.
internal trait Instructions {
  type Machine

  // Whether the instruction that's due has this plain opcode, and may be carried out.
  spec is_at(self, m: Self.Machine, opcode: u8) -> Bool

  inline set_short(edit self, edit m: Self.Machine) -> Bool fails Stop
    proved require @is_at(m, bytecode.op_set_short)

  inline set_long(edit self, edit m: Self.Machine) -> Bool fails Stop
    proved require @is_at(m, bytecode.op_set_long)

  inline move(edit self, edit m: Self.Machine) -> Bool fails Stop
    proved require @is_at(m, bytecode.op_move)

  inline add(edit self, edit m: Self.Machine) -> Bool fails Stop
    proved require @is_at(m, bytecode.op_add)

  inline add_constant(edit self, edit m: Self.Machine) -> Bool fails Stop
    proved require @is_at(m, bytecode.op_add_constant)

  inline subtract(edit self, edit m: Self.Machine) -> Bool fails Stop
    proved require @is_at(m, bytecode.op_subtract)

  inline multiply(edit self, edit m: Self.Machine) -> Bool fails Stop
    proved require @is_at(m, bytecode.op_multiply)

  inline divide(edit self, edit m: Self.Machine) -> Bool fails Stop
    proved require @is_at(m, bytecode.op_divide)

  inline remainder(edit self, edit m: Self.Machine) -> Bool fails Stop
    proved require @is_at(m, bytecode.op_remainder)

  inline bit_and(edit self, edit m: Self.Machine) -> Bool fails Stop
    proved require @is_at(m, bytecode.op_bit_and)

  inline bit_or(edit self, edit m: Self.Machine) -> Bool fails Stop
    proved require @is_at(m, bytecode.op_bit_or)

  inline bit_xor(edit self, edit m: Self.Machine) -> Bool fails Stop
    proved require @is_at(m, bytecode.op_bit_xor)

  inline load(edit self, edit m: Self.Machine) -> Bool fails Stop
    proved require @is_at(m, bytecode.op_load)

  inline store(edit self, edit m: Self.Machine) -> Bool fails Stop
    proved require @is_at(m, bytecode.op_store)

  inline print(edit self, edit m: Self.Machine) -> Bool fails Stop
    proved require @is_at(m, bytecode.op_print)

  inline print_number(edit self, edit m: Self.Machine) -> Bool fails Stop
    proved require @is_at(m, bytecode.op_print_number)

  inline jump(edit self, edit m: Self.Machine) -> Bool fails Stop
    proved require @is_at(m, bytecode.op_jump)

  inline if_equal(edit self, edit m: Self.Machine) -> Bool fails Stop
    proved require @is_at(m, bytecode.op_jump_if_equal)

  inline if_not_equal(edit self, edit m: Self.Machine) -> Bool fails Stop
    proved require @is_at(m, bytecode.op_jump_if_not_equal)

  inline if_less(edit self, edit m: Self.Machine) -> Bool fails Stop
    proved require @is_at(m, bytecode.op_jump_if_less)

  inline if_at_most(edit self, edit m: Self.Machine) -> Bool fails Stop
    proved require @is_at(m, bytecode.op_jump_if_at_most)

  inline return_value(edit self, edit m: Self.Machine, observe: fn(Entry)) -> Bool fails Stop
    proved require @is_at(m, bytecode.op_return)

  inline call(edit self, edit m: Self.Machine, observe: fn(Entry)) -> Bool fails Stop
    proved require @is_at(m, bytecode.op_call)

  inline wait_for_key(edit self, edit m: Self.Machine) -> Bool fails Stop
    proved require @is_at(m, bytecode.op_wait)
}

// Carries out the instructions that an opcode stands for.
internal inline fn perform<C: Instructions>(
  opcode: u8,
  edit cpu: C,
  edit m: C.Machine,
  observe: fn(Entry),
) fails Stop {
  _ = match opcode {
    bytecode.op_set_short => cpu.set_short(edit m)
    bytecode.op_set_long => cpu.set_long(edit m)
    bytecode.op_move => cpu.move(edit m)
    bytecode.op_add => cpu.add(edit m)
    bytecode.op_add_constant => cpu.add_constant(edit m)
    bytecode.op_subtract => cpu.subtract(edit m)
    bytecode.op_multiply => cpu.multiply(edit m)
    bytecode.op_divide => cpu.divide(edit m)
    bytecode.op_remainder => cpu.remainder(edit m)
    bytecode.op_bit_and => cpu.bit_and(edit m)
    bytecode.op_bit_or => cpu.bit_or(edit m)
    bytecode.op_bit_xor => cpu.bit_xor(edit m)
    bytecode.op_load => cpu.load(edit m)
    bytecode.op_store => cpu.store(edit m)
    bytecode.op_print => cpu.print(edit m)
    bytecode.op_print_number => cpu.print_number(edit m)
    bytecode.op_jump => cpu.jump(edit m)
    bytecode.op_jump_if_equal => cpu.if_equal(edit m)
    bytecode.op_jump_if_not_equal => cpu.if_not_equal(edit m)
    bytecode.op_jump_if_less => cpu.if_less(edit m)
    bytecode.op_jump_if_at_most => cpu.if_at_most(edit m)
    bytecode.op_return => cpu.return_value(edit m, observe)
    bytecode.op_call | bytecode.op_patched_call => cpu.call(edit m, observe)
    bytecode.op_wait => cpu.wait_for_key(edit m)

    // A constant is set, and then used.
    25 => cpu.set_short(edit m) and cpu.add(edit m)
    26 => cpu.set_short(edit m) and cpu.subtract(edit m)
    27 => cpu.set_short(edit m) and cpu.multiply(edit m)
    28 => cpu.set_short(edit m) and cpu.divide(edit m)
    29 => cpu.set_short(edit m) and cpu.remainder(edit m)
    30 => cpu.set_short(edit m) and cpu.bit_and(edit m)
    31 => cpu.set_short(edit m) and cpu.load(edit m)
    32 => cpu.set_short(edit m) and cpu.store(edit m)
    33 => cpu.set_short(edit m) and cpu.set_short(edit m)
    34 => cpu.set_short(edit m) and cpu.if_equal(edit m)
    35 => cpu.set_short(edit m) and cpu.if_not_equal(edit m)
    36 => cpu.set_short(edit m) and cpu.if_less(edit m)
    37 => cpu.set_short(edit m) and cpu.if_at_most(edit m)

    // A loop counts, and goes round again.
    38 => cpu.add_constant(edit m) and cpu.if_equal(edit m)
    39 => cpu.add_constant(edit m) and cpu.if_not_equal(edit m)
    40 => cpu.add_constant(edit m) and cpu.if_less(edit m)
    41 => cpu.add_constant(edit m) and cpu.if_at_most(edit m)
    42 => cpu.add_constant(edit m) and cpu.jump(edit m)
    43 => cpu.jump(edit m) and cpu.if_equal(edit m)
    44 => cpu.jump(edit m) and cpu.if_not_equal(edit m)
    45 => cpu.jump(edit m) and cpu.if_less(edit m)
    46 => cpu.jump(edit m) and cpu.if_at_most(edit m)
    47 => cpu.add_constant(edit m) and cpu.jump(edit m) and cpu.if_equal(edit m)
    48 => cpu.add_constant(edit m) and cpu.jump(edit m) and cpu.if_not_equal(edit m)
    49 => cpu.add_constant(edit m) and cpu.jump(edit m) and cpu.if_less(edit m)
    50 => cpu.add_constant(edit m) and cpu.jump(edit m) and cpu.if_at_most(edit m)
    51 => cpu.add(edit m) and cpu.add_constant(edit m)
    52 => cpu.add(edit m) and cpu.jump(edit m)

    // An address is worked out, and used.
    53 => cpu.add_constant(edit m) and cpu.load(edit m)
    54 => cpu.add(edit m) and cpu.load(edit m)
    55 => cpu.add_constant(edit m) and cpu.store(edit m)
    56 => cpu.add(edit m) and cpu.store(edit m)
    57 => cpu.add_constant(edit m) and cpu.load(edit m) and cpu.add(edit m)
    58 => cpu.add(edit m) and cpu.load(edit m) and cpu.add(edit m)
    59 => cpu.add_constant(edit m) and cpu.load(edit m) and cpu.multiply(edit m)
    60 => cpu.add(edit m) and cpu.load(edit m) and cpu.multiply(edit m)
    61 => cpu.add_constant(edit m) and cpu.load(edit m) and cpu.if_equal(edit m)
    62 => cpu.add_constant(edit m) and cpu.load(edit m) and cpu.if_not_equal(edit m)
    63 => cpu.add_constant(edit m) and cpu.load(edit m) and cpu.if_less(edit m)
    64 => cpu.add_constant(edit m) and cpu.load(edit m) and cpu.if_at_most(edit m)
    65 => cpu.add(edit m) and cpu.load(edit m) and cpu.if_equal(edit m)
    66 => cpu.add(edit m) and cpu.load(edit m) and cpu.if_not_equal(edit m)
    67 => cpu.add(edit m) and cpu.load(edit m) and cpu.if_less(edit m)
    68 => cpu.add(edit m) and cpu.load(edit m) and cpu.if_at_most(edit m)

    // What's loaded or worked out is used at once.
    69 => cpu.load(edit m) and cpu.add(edit m)
    70 => cpu.load(edit m) and cpu.subtract(edit m)
    71 => cpu.load(edit m) and cpu.multiply(edit m)
    72 => cpu.load(edit m) and cpu.add_constant(edit m)
    73 => cpu.load(edit m) and cpu.set_short(edit m)
    74 => cpu.load(edit m) and cpu.if_equal(edit m)
    75 => cpu.load(edit m) and cpu.if_not_equal(edit m)
    76 => cpu.load(edit m) and cpu.if_less(edit m)
    77 => cpu.load(edit m) and cpu.if_at_most(edit m)
    78 => cpu.add(edit m) and cpu.add(edit m)
    79 => cpu.add(edit m) and cpu.set_short(edit m)
    80 => cpu.add_constant(edit m) and cpu.add_constant(edit m)
    81 => cpu.add_constant(edit m) and cpu.set_short(edit m)
    82 => cpu.multiply(edit m) and cpu.add(edit m)
    83 => cpu.multiply(edit m) and cpu.add_constant(edit m)
    84 => cpu.multiply(edit m) and cpu.set_short(edit m)
    85 => cpu.divide(edit m) and cpu.remainder(edit m)
    86 => cpu.divide(edit m) and cpu.multiply(edit m)
    87 => cpu.move(edit m) and cpu.move(edit m)
    88 => cpu.move(edit m) and cpu.set_short(edit m)

    // Arguments are set up for a call, or a result for a return.
    89 => cpu.set_short(edit m) and cpu.call(edit m, observe)
    90 => cpu.move(edit m) and cpu.call(edit m, observe)
    91 => cpu.add_constant(edit m) and cpu.call(edit m, observe)
    92 => cpu.subtract(edit m) and cpu.call(edit m, observe)
    93 => cpu.set_short(edit m) and cpu.return_value(edit m, observe)
    94 => cpu.move(edit m) and cpu.return_value(edit m, observe)
    95 => cpu.add(edit m) and cpu.return_value(edit m, observe)
    96 => cpu.add_constant(edit m) and cpu.return_value(edit m, observe)
    97 => cpu.multiply(edit m) and cpu.return_value(edit m, observe)
    98 => cpu.set_short(edit m) and cpu.if_equal(edit m) and cpu.call(edit m, observe)
    99 => cpu.set_short(edit m) and cpu.if_not_equal(edit m) and cpu.call(edit m, observe)
    100 => cpu.set_short(edit m) and cpu.if_less(edit m) and cpu.call(edit m, observe)
    101 => cpu.set_short(edit m) and cpu.if_at_most(edit m) and cpu.call(edit m, observe)

    // A line is printed in pieces.
    102 => cpu.print(edit m) and cpu.print_number(edit m)
    103 => cpu.print_number(edit m) and cpu.print(edit m)
    104 => cpu.print(edit m) and cpu.print_number(edit m) and cpu.print(edit m)
    105 => cpu.print(edit m) and cpu.call(edit m, observe)
    106 => cpu.print(edit m) and cpu.return_value(edit m, observe)
    else => panic("the encoder writes no other opcode")
  }
}

// The opcode for the longest sequence that these plain ones begin with.
pub fn fuse(first: u8, second: u8, third: u8) -> u8 {
  proved require first < plain_count and second < plain_count and third < plain_count
  proved require first != op_patched_call
  claim stands_for(result, first, second, third)

  longest.get((Int(first) * plain_count + second) * plain_count + third)
}

// Whether an opcode's sequence is the first one, two or three of these plain ones.
pub fn stands_for(opcode: u8, first: Int, second: Int, third: Int) -> Bool {
  opcode < opcode_count
    and opcode != op_patched_call
    and firsts[opcode] == first
    and (seconds[opcode] == no_part
      or (first < op_return
        and seconds[opcode] == second
        and (thirds[opcode] == no_part or (second < op_return and thirds[opcode] == third))))
}

// The plain opcode that this one begins with.
pub inline fn first_of(opcode: u8) -> u8 { firsts[opcode] }

const no_part: u8 = 0xff
const firsts: List<u8> = nth_parts(0)
const seconds: List<u8> = nth_parts(1)
const thirds: List<u8> = nth_parts(2)

fn nth_parts(n: Size) -> List<u8> {
  List.filled_by(opcode_count, opcode => parts_of(u8(opcode)).get(n) else no_part)
}

const longest = Sequences { opcodes: tabulate() }

// An opcode for every three plain ones. The build checks this, so no proof has to follow
// `tabulate`.
type Sequences { opcodes: List<u8> }
  where every position, opcode in opcodes { is_right_at(position, opcode) }

fn Sequences.get(self, position: Int) -> u8 {
  claim is_right_at(position, result)

  @opcodes[position]
}

fn is_right_at(position: Int, opcode: u8) -> Bool {
  (pair, third) = (position / plain_count, position % plain_count)
  (first, second) = (pair / plain_count, pair % plain_count)
  first == op_patched_call or stands_for(opcode, first, second, third)
}

fn tabulate() -> List<u8> {
  var opcodes = List.filled(plain_count.pow(max_length), u8(0))
  for length in 1..=max_length {
    for opcode in 0..u8(opcode_count) {
      parts = parts_of(opcode)
      if parts.size != length or opcode == bytecode.op_patched_call { continue }
      var position = 0
      for part in parts { position = position * plain_count + part }
      opcodes.chunk(position, plain_count.pow(max_length - length)).fill(opcode)
    }
  }

  opcodes
}

// The encoder learns the sequences by performing them on a Listener, so they're only listed once.
fn parts_of(opcode: u8) -> List<u8> {
  var listener = Listener {}, nothing = Nothing {}
  perform(opcode, edit listener, edit nothing, _ => {}) catch _ { panic("a listener never stops") }

  listener.heard
}

type Nothing {}
type Listener { heard: List<u8> = [] }

fn Listener.note(edit self, opcode: u8) -> Bool {
  @heard.push(opcode)
  true
}

Listener is Instructions {
  spec fn is_at(self, _m: Nothing, _opcode: u8) -> Bool { true }

  fn set_short(edit self, edit _m: Nothing) -> Bool { @note(bytecode.op_set_short) }
  fn set_long(edit self, edit _m: Nothing) -> Bool { @note(bytecode.op_set_long) }
  fn move(edit self, edit _m: Nothing) -> Bool { @note(bytecode.op_move) }
  fn add(edit self, edit _m: Nothing) -> Bool { @note(bytecode.op_add) }
  fn add_constant(edit self, edit _m: Nothing) -> Bool { @note(bytecode.op_add_constant) }
  fn subtract(edit self, edit _m: Nothing) -> Bool { @note(bytecode.op_subtract) }
  fn multiply(edit self, edit _m: Nothing) -> Bool { @note(bytecode.op_multiply) }
  fn divide(edit self, edit _m: Nothing) -> Bool { @note(bytecode.op_divide) }
  fn remainder(edit self, edit _m: Nothing) -> Bool { @note(bytecode.op_remainder) }
  fn bit_and(edit self, edit _m: Nothing) -> Bool { @note(bytecode.op_bit_and) }
  fn bit_or(edit self, edit _m: Nothing) -> Bool { @note(bytecode.op_bit_or) }
  fn bit_xor(edit self, edit _m: Nothing) -> Bool { @note(bytecode.op_bit_xor) }
  fn load(edit self, edit _m: Nothing) -> Bool { @note(bytecode.op_load) }
  fn store(edit self, edit _m: Nothing) -> Bool { @note(bytecode.op_store) }
  fn print(edit self, edit _m: Nothing) -> Bool { @note(bytecode.op_print) }
  fn print_number(edit self, edit _m: Nothing) -> Bool { @note(bytecode.op_print_number) }
  fn jump(edit self, edit _m: Nothing) -> Bool { @note(bytecode.op_jump) }
  fn if_equal(edit self, edit _m: Nothing) -> Bool { @note(bytecode.op_jump_if_equal) }
  fn if_not_equal(edit self, edit _m: Nothing) -> Bool { @note(bytecode.op_jump_if_not_equal) }
  fn if_less(edit self, edit _m: Nothing) -> Bool { @note(bytecode.op_jump_if_less) }
  fn if_at_most(edit self, edit _m: Nothing) -> Bool { @note(bytecode.op_jump_if_at_most) }

  fn return_value(edit self, edit _m: Nothing, _observe: fn(Entry)) -> Bool {
    @note(bytecode.op_return)
  }

  fn call(edit self, edit _m: Nothing, _observe: fn(Entry)) -> Bool { @note(bytecode.op_call) }
  fn wait_for_key(edit self, edit _m: Nothing) -> Bool { @note(bytecode.op_wait) }
}
