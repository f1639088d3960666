// The instructions that procedures are written in.

// A procedure sees 256 registers, each of which holds an Int. Its arguments are in the first ones.
pub type Register = u8

pub type Comparison = equal | not_equal | less | at_most | greater | at_least

// The register that an instruction writes comes first, so `:subtract(0, 1, 2)` is r0 = r1 - r2.
pub type Instruction =
  | set(Register, Int)
  | move(Register, Register)
  // Arithmetic never wraps: a result that isn't an Int is a fault. Division rounds toward zero.
  | add(Register, Register, Register)
  | add_constant(Register, Register, i32)
  | subtract(Register, Register, Register)
  | multiply(Register, Register, Register)
  | divide(Register, Register, Register)
  | remainder(Register, Register, Register)
  | bit_and(Register, Register, Register)
  | bit_or(Register, Register, Register)
  | bit_xor(Register, Register, Register)
  // `:load(0, 1)` is r0 = memory[r1], and `:store(0, 1)` is memory[r0] = r1.
  | load(Register, Register)
  | store(Register, Register)
  // The text is part of the procedure, so it's loaded and evicted with it.
  | print(Text)
  | print_number(Register)
  // Pauses the run until the host gives it a key, which may be any Int, and puts that in the
  // register. The run's registers past this procedure's r255 go back to zero.
  | wait_for_key(Register)
  // A label takes no space, and is only known inside its own procedure.
  | label(Text)
  | jump(Text)
  | jump_if(Register, Comparison, Register, Text)
  // In `:call("fare", 3)`, the caller's r3, r4, … are the callee's r0, r1, …, so they carry the
  // arguments and the callee may change them. The result is left in r3, and r0 to r2 are kept.
  | call(Text, Register)
  | return_value(Register)
