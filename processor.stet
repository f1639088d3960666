// The interpreter. It only ever reads the code area, and stops when it needs the loader.
import ./bytecode { word_bytes }
import ./loader { Link }

const window_size = 256

// All that a program can change. The host sizes the memory, and may use it to pass data in and out.
pub data Devices { memory: List<Int> = [], output: List<u8> = [] }

pub table FaultReason | description: Str {
  overflow            | "a result doesn't fit in 64 bits"
  division_by_zero    | "division by zero"
  bad_address         | "an address is outside the memory"
  too_deep            | "calls are nested deeper than max_depth"
  too_many_steps      | "the run took more than max_steps"
}

// Why `resume` stopped. A number other than the result is a call site's.
pub type Stop = finished(Int) | needs_callee(Size) | needs_caller(Size) | faulted(FaultReason)

// A call or a return, with the number of its call site.
pub type Transfer = call(u32) | return_from(u32)

pub type Steps = Int where it >= 0

pub type Processor {
  registers: List<Int>,
  base: Size = 0,          // Where the running procedure's r0 is.
  stack: List<u32>,        // The sites of the calls that haven't returned.
  returned_from: u32 = 0,  // The site of the latest return, for the return stub.
  max_depth: Size,
  pub readonly steps_left: Steps,
} where base + window_size <= registers.size

pub fn Processor.new(arguments: [Int], max_depth: Size, max_steps: Int) -> Processor {
  var registers = copy arguments
  registers.grow_to(2 * window_size, 0)
  Processor { registers, stack: [], max_depth, steps_left: max_steps }
}

// The site of the call that's running, or none in the procedure that the run began with.
pub fn Processor.current_call(self) -> u32? { @stack.last() }

// Runs from an address until the run ends or reaches a stub.
pub fn Processor.resume(
  edit self,
  address: Size,
  code: [u32],
  links: [Link],
  edit devices: Devices,
  observe: fn(Transfer),
) -> Stop {
  var at: Int = address
  loop {
    // A stub isn't a step, or the size of the code area would change where a run is cut off.
    if @steps_left == 0 {
      return if at < bytecode.area_start { @stop_at_stub(at) } else { :faulted(:too_many_steps) }
    }

    @steps_left -= 1

    edit r = @registers[@base..@base + window_size]
    word = code[at]

    // Each arm gives the address of the next instruction.
    at = match u8.wrap(word) {
      bytecode.op_set_short => {
        r[a(word)] = i16.wrap(word >> 16)
        at + 1
      }
      bytecode.op_set_long => {
        r[a(word)] = Int.wrap(u64(code[at + 1]) | (u64(code[at + 2]) << 32))
        at + 3
      }
      bytecode.op_move => {
        r[a(word)] = r[b(word)]
        at + 1
      }
      bytecode.op_add => {
        r[a(word)] = r[b(word)].checked_add(r[c(word)]) else return :faulted(:overflow)
        at + 1
      }
      bytecode.op_add_constant => {
        r[a(word)] = r[b(word)].checked_add(i32.wrap(code[at + 1])) else return :faulted(:overflow)
        at + 2
      }
      bytecode.op_subtract => {
        r[a(word)] = r[b(word)].checked_sub(r[c(word)]) else return :faulted(:overflow)
        at + 1
      }
      bytecode.op_multiply => {
        r[a(word)] = r[b(word)].checked_mul(r[c(word)]) else return :faulted(:overflow)
        at + 1
      }
      bytecode.op_divide => {
        if r[c(word)] == 0 { return :faulted(:division_by_zero) }
        r[a(word)] = r[b(word)].checked_div(r[c(word)]) else return :faulted(:overflow)
        at + 1
      }
      bytecode.op_remainder => {
        if r[c(word)] == 0 { return :faulted(:division_by_zero) }

        // The least Int's quotient by -1 overflows, but its remainder is just 0.
        r[a(word)] = if r[c(word)] == -1 { 0 } else { r[b(word)] % r[c(word)] }
        at + 1
      }
      bytecode.op_bit_and => {
        r[a(word)] = r[b(word)] & r[c(word)]
        at + 1
      }
      bytecode.op_bit_or => {
        r[a(word)] = r[b(word)] | r[c(word)]
        at + 1
      }
      bytecode.op_bit_xor => {
        r[a(word)] = r[b(word)] ^ r[c(word)]
        at + 1
      }
      bytecode.op_load => {
        r[a(word)] = devices.memory.get(r[b(word)]) else return :faulted(:bad_address)
        at + 1
      }
      bytecode.op_store => {
        edit cell = devices.memory.get(r[a(word)]) else return :faulted(:bad_address)
        cell = r[b(word)]
        at + 1
      }
      bytecode.op_print => {
        size: Size = code[at + 1]
        next = at + 2 + size.ceil_div(word_bytes)
        print_words(edit devices.output, code[at + 2..next], size)
        next
      }
      bytecode.op_print_number => {
        devices.output.extend_number(r[a(word)], 10)
        at + 1
      }
      bytecode.op_jump => after_jump(code, at, true)
      bytecode.op_jump_if_equal => after_jump(code, at, r[a(word)] == r[b(word)])
      bytecode.op_jump_if_not_equal => after_jump(code, at, r[a(word)] != r[b(word)])
      bytecode.op_jump_if_less => after_jump(code, at, r[a(word)] < r[b(word)])
      bytecode.op_jump_if_at_most => after_jump(code, at, r[a(word)] <= r[b(word)])
      bytecode.op_call => {
        if @stack.size == @max_depth { return :faulted(:too_deep) }
        site = word >> 8
        observe(:call(site))
        @stack.push(site)
        @base += links[site].window
        if @base + window_size > @registers.size { @registers.grow_by(@registers.size, 0) }
        code[at + 1]
      }
      bytecode.op_return => {
        site = @stack.pop() else return :finished(r[a(word)])
        observe(:return_from(site))
        r[0] = r[a(word)]
        @base -= links[site].window
        @returned_from = site
        links[site].return_point
      }
      bytecode.op_find_callee | bytecode.op_reload_caller => {
        @steps_left += 1
        return @stop_at_stub(at)
      }
      else => panic("the encoder writes no other opcode")
    }
  }
}

fn Processor.stop_at_stub(self, stub: Int) -> Stop {
  if stub == bytecode.return_stub { return :needs_caller(@returned_from) }
  :needs_callee(@stack.last() else panic("only a call leads to the call stub"))
}

// An instruction's registers. Decoding all three before the match is slower than doing it in each
// arm.
inline fn a(word: u32) -> u8 { u8.wrap(word >> 8) }
inline fn b(word: u32) -> u8 { u8.wrap(word >> 16) }
inline fn c(word: u32) -> u8 { u8.wrap(word >> 24) }

inline fn after_jump(code: [u32], at: Int, is_taken: Bool) -> Int {
  if is_taken { at + i32.wrap(code[at + 1]) } else { at + 2 }
}

// Appends the first `size` bytes of these words.
fn print_words(edit output: List<u8>, words: [u32], size: Size) {
  start = output.size
  output.grow_by(words.size * word_bytes, 0)
  for at, word in words { output.store_le32(start + at * word_bytes, word) }
  output.truncate(start + size)
}
