// The interpreter. It only ever reads the code area, and asks the loader for what's absent.
import ./bytecode { word_bytes }
import ./loader { Loader, Site, read_ahead }
import ./ring

const window_size = 256

// All that a program can change. The host sizes the memory, and may use it to pass data in and out.
pub data Devices { memory: List<Int> = [], output: List<u8> = [] }

pub table FaultReason | description: Str {
  overflow            | "a result doesn't fit in 64 bits"
  division_by_zero    | "division by zero"
  bad_address         | "an address is outside the memory"
  too_deep            | "calls are nested deeper than max_depth"
  too_many_steps      | "the run took more than max_steps"
}

// How control came into a procedure, with the procedure's id.
pub type Entry = begin(u32) | call(u32) | return_to(u32)

pub type Steps = Int where it >= 0

// A call that hasn't returned.
data Frame { site: Site, window: u8 }

pub type Processor {
  registers: List<Int>,
  stack: List<Frame>,
  max_depth: Size,
  pub readonly running: u32,
  pub readonly steps_left: Steps,
}

pub fn Processor.new(entry: u32, arguments: [Int], max_depth: Size, max_steps: Steps) -> Processor {
  var registers = copy arguments
  registers.grow_to(2 * window_size, 0)
  Processor { registers, stack: [], max_depth, running: entry, steps_left: max_steps }
}

// Runs the procedure that it was made for, and returns its result.
pub fn Processor.run(
  edit self,
  edit loader: Loader,
  edit devices: Devices,
  observe: fn(Entry),
) -> Int fails FaultReason {
  observe(:begin(@running))
  var at = Int(loader.fetch(@running)) * word_bytes, base: Size = 0
  loop {
    if at > loader.code.size - read_ahead {
      at += (Int(loader.resolve_return(@running)) - ring.absent) * word_bytes
    }

    // A trip through the loader isn't a step, or the size of the code area would change where a run
    // is cut off.
    if @steps_left == 0 { fail :too_many_steps }
    @steps_left -= 1

    edit r = @registers[base..base + window_size]
    code = loader.code[at..at + read_ahead]
    at = match code[0] {
      bytecode.op_call | bytecode.op_patched_call => {
        if @stack.size == @max_depth { fail :too_deep }
        (is_patched, window, operand) =
          (code[0] == bytecode.op_patched_call, code[1], code.load_le32(4))
        site = Site { caller: @running, offset: u32(at / word_bytes - loader.address_of(@running)) }
        target = if is_patched { operand } else { loader.resolve_call(site, operand) }
        @stack.push(Frame { site, window })
        @running = loader.owners[target]
        observe(:call(@running))
        base += window
        if base + window_size > @registers.size { @registers.grow_by(@registers.size, 0) }
        Int(target) * word_bytes
      }
      bytecode.op_return => {
        Frame { site, window } = @stack.pop() else return r[code[1]]
        r[0] = r[code[1]]
        base -= window
        @running = site.caller
        observe(:return_to(@running))
        (Int(loader.address_of(@running)) + site.offset + 2) * word_bytes
      }
      bytecode.op_print => {
        size: Size = code.load_le32(4)
        devices.output.extend(loader.code[at + 8..at + 8 + size])
        at + 8 + size.round_up(word_bytes)
      }
      bytecode.op_print_number => {
        devices.output.extend_number(r[code[1]], 10)
        at + 4
      }
      else => at + step(code[0], code, edit r, edit devices.memory)
    }
  }
}

// Carries out an instruction that stays in its procedure, and returns how far on the next one is.
inline fn step(opcode: u8, code: [u8], edit r: [Int], edit memory: [Int]) -> Int fails FaultReason {
  require code.size >= 12 and r.size == window_size

  (a, b, c) = (code[1], code[2], code[3])
  match opcode {
    bytecode.op_set_short => r[a] = i16.wrap(code.load_le16(2))
    bytecode.op_set_long => {
      r[a] = Int.wrap(code.load_le64(4))
      return 12
    }
    bytecode.op_move => r[a] = r[b]
    bytecode.op_add => r[a] = r[b].checked_add(r[c]) else fail :overflow
    bytecode.op_add_constant => {
      r[a] = r[b].checked_add(i32.wrap(code.load_le32(4))) else fail :overflow
      return 8
    }
    bytecode.op_subtract => r[a] = r[b].checked_sub(r[c]) else fail :overflow
    bytecode.op_multiply => r[a] = r[b].checked_mul(r[c]) else fail :overflow
    bytecode.op_divide => {
      if r[c] == 0 { fail :division_by_zero }
      r[a] = r[b].checked_div(r[c]) else fail :overflow
    }
    bytecode.op_remainder => {
      if r[c] == 0 { fail :division_by_zero }

      // The least Int's quotient by -1 overflows, but its remainder is just 0.
      r[a] = if r[c] == -1 { 0 } else { r[b] % r[c] }
    }
    bytecode.op_bit_and => r[a] = r[b] & r[c]
    bytecode.op_bit_or => r[a] = r[b] | r[c]
    bytecode.op_bit_xor => r[a] = r[b] ^ r[c]
    bytecode.op_load => r[a] = memory.get(r[b]) else fail :bad_address
    bytecode.op_store => {
      edit cell = memory.get(r[a]) else fail :bad_address
      cell = r[b]
    }
    bytecode.op_jump => return jump(code, true)
    bytecode.op_jump_if_equal => return jump(code, r[a] == r[b])
    bytecode.op_jump_if_not_equal => return jump(code, r[a] != r[b])
    bytecode.op_jump_if_less => return jump(code, r[a] < r[b])
    bytecode.op_jump_if_at_most => return jump(code, r[a] <= r[b])
    else => panic("the encoder writes no other opcode")
  }

  4
}

inline fn jump(code: [u8], is_taken: Bool) -> Int {
  if is_taken { Int(i32.wrap(code.load_le32(4))) * word_bytes } else { 8 }
}
