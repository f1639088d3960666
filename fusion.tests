import random { Rng }
import ./instruction { Instruction }
import ./machine { Limits, Machine }
import ./processor { Devices }
import ./program { Builder }
import ./tests/plain { PlainMachine, Source }
import ./tests/samples { ending_of }

// An instruction with this plain opcode, and random operands. A `jump` goes to the label "far".
fn with_opcode(opcode: u8, edit rng: Rng) -> Instruction {
  (a, b, c) = (u8(rng.below(4)), u8(rng.below(4)), u8(rng.below(4)))
  label = if rng.chance(0.5) { "end" } else { "middle" }
  match opcode {
    bytecode.op_set_short => :set(a, rng.below(9) - 2)
    bytecode.op_set_long => :set(a, 1 << 40)
    bytecode.op_move => :move(a, b)
    bytecode.op_add => :add(a, b, c)
    bytecode.op_add_constant => :add_constant(a, b, i32(rng.below(5) - 1))
    bytecode.op_subtract => :subtract(a, b, c)
    bytecode.op_multiply => :multiply(a, b, c)
    bytecode.op_divide => :divide(a, b, c)
    bytecode.op_remainder => :remainder(a, b, c)
    bytecode.op_bit_and => :bit_and(a, b, c)
    bytecode.op_bit_or => :bit_or(a, b, c)
    bytecode.op_bit_xor => :bit_xor(a, b, c)
    bytecode.op_load => :load(a, b)
    bytecode.op_store => :store(a, b)
    bytecode.op_print => :print("*".repeat(if rng.chance(0.5) { 64 } else { rng.below(100) }))
    bytecode.op_print_number => :print_number(a)
    bytecode.op_jump => :jump("far")
    bytecode.op_jump_if_equal => :jump_if(a, :equal, b, label)
    bytecode.op_jump_if_not_equal => :jump_if(a, :not_equal, b, label)
    bytecode.op_jump_if_less => :jump_if(a, :less, b, label)
    bytecode.op_jump_if_at_most => :jump_if(a, :at_most, b, label)
    bytecode.op_return => :return_value(a)
    bytecode.op_wait => :wait_for_key(a)
    else => :call("other", a)
  }
}

// A procedure that begins with this opcode's sequence, and may jump back into the middle of it.
fn body_for(opcode: u8, edit rng: Rng) -> List<Instruction> {
  var body = List<Instruction>()
  for at, part in parts_of(opcode) {
    body.push(with_opcode(part, edit rng))
    if part == bytecode.op_jump { body.extend([:return_value(0), :label("far")]) }
    if at == 0 { body.push(:label("middle")) }
  }

  body + [:bit_or(4, 0, 0), :label("end"), :bit_xor(4, 1, 2), :bit_xor(4, 4, 3), :return_value(4)]
}

test "each sequence is fused, and does what its instructions do, wherever it's cut off" (
  seed: u64,
) {
  var rng = random.new(seed)
  for opcode in 0..u8(opcode_count) {
    if opcode == bytecode.op_patched_call { continue }
    var source = Source(), builder = Builder.new()
    source["main"] = body_for(opcode, edit rng)
    source["other"] = [:print_number(0), :return_value(1)]
    for name, body in source { builder.add(name, body) }
    program = builder.build()
    expect program.storage.code[0] == opcode

    var machine = Machine.new(program, program.bytes() - 4 * rng.below(2))
    var devices = Devices { memory: [3, 1, 0, 2, -1, Int.max_value()] }
    var model = PlainMachine { source, devices }
    for max_steps in [0, 1, 2, 3, 4, 5, 20] {
      arguments =
        List.filled_by(4, _ => if rng.chance(0.1) { Int.max_value() } else { rng.below(4) })
      limits = Limits { max_steps }
      expect ending_of(() => :value(machine.run("main", arguments, edit devices, limits)))
        == model.run("main", arguments, limits)
      expect devices == model.devices and machine.steps == model.steps
    }
  }
}

test "no sequence is too long, or goes on after a call or a return" {
  for opcode in 0..u8(opcode_count) {
    parts = parts_of(opcode)
    expect parts.size <= max_length
    expect parts[..parts.size - 1].all(part => part < bytecode.op_return)
  }
}
