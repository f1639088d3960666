// Carries out each instruction.
part of processor

// Where a run has got to. It's kept apart from the Processor, so that it can stay in the host's
// registers.
type Cursor {
  at: Int = 0,    // The address of the next instruction, in bytes.
  end: Size = 0,  // The size of the code area, in bytes.
  base: Int = 0,  // Where the running procedure's r0 is.
  steps_left: Int = 0,
}

// Carries out the next instruction, or the sequence that it's been fused with.
inline fn Cursor.step(edit self, edit m: Processor, observe: fn(Entry)) fails Stop {
  proved require @is_in_step(m) and @end == m.loader.code.size - read_ahead
  claim if fails stop { @has_stopped(m, stop) } else { @is_in_step(m) }

  proof loader.address_is_right(m.loader, m.running)
  proof if m.is_present() { opcode_is_right(self, m) }

  // This comes first. A trip through the loader isn't a step, or the size of the code area would
  // change where a run is cut off.
  if not @is_in_area() { fail :redirected_return }
  if @steps_left < fusion.max_length { fail :few_steps_left }
  fusion.perform(m.loader.code[@at], edit self, edit m, observe)
}

// Carries out just the next instruction, even if it's been fused.
inline fn Cursor.step_alone(edit self, edit m: Processor, observe: fn(Entry)) fails Stop {
  proved require @is_in_step(m) and m.is_present() and @steps_left > 0
  claim if fails stop { @has_stopped(m, stop) } else { @is_in_step(m) }

  proof opcode_is_right(self, m)
  fusion.perform(fusion.first_of(m.loader.code[@at]), edit self, edit m, observe)
}

Cursor is Instructions {
  spec fn is_at(self, m: Processor, opcode: u8) -> Bool {
    @is_in_step(m) and m.is_present() and @steps_left > 0 and due(m.meant, @steps_left).0 == opcode
  }

  inline fn set_short(edit self, edit m: Processor) -> Bool fails Stop {
    claim if succeeds { @has_stepped(m, old self, result) }
    claim if fails stop { @has_stopped(m, stop) }

    @count_step(m)
    word = @bytes(m.loader, 4)
    m.registers[@base + word[1]] = i16.wrap(word.load_le16(2))
    @advance(4)
  }

  inline fn set_long(edit self, edit m: Processor) -> Bool fails Stop {
    claim if succeeds { @has_stepped(m, old self, result) }
    claim if fails stop { @has_stopped(m, stop) }

    @count_step(m)
    words = @bytes(m.loader, 12)
    proof long_value_reads_back(
      m.loader.code,
      @at,
      m.meant.storage.body(m.running)[m.meant.state(@steps_left + 1).here.line],
    )
    m.registers[@base + words[1]] = Int.wrap(words.load_le64(4))
    @advance(12)
  }

  inline fn move(edit self, edit m: Processor) -> Bool fails Stop {
    claim if succeeds { @has_stepped(m, old self, result) }
    claim if fails stop { @has_stopped(m, stop) }

    @compute(edit m, (x, _) => x)
  }

  inline fn add(edit self, edit m: Processor) -> Bool fails Stop {
    claim if succeeds { @has_stepped(m, old self, result) }
    claim if fails stop { @has_stopped(m, stop) }

    @compute(edit m, (x, y) => x.checked_add(y) else fail Stop.faulted(:overflow))
  }

  inline fn add_constant(edit self, edit m: Processor) -> Bool fails Stop {
    claim if succeeds { @has_stepped(m, old self, result) }
    claim if fails stop { @has_stopped(m, stop) }

    @count_step(m)
    words = @bytes(m.loader, 8)
    constant = i32.wrap(words.load_le32(4))
    sum = m.registers[@base + words[2]].checked_add(constant) else fail :faulted(:overflow)
    m.registers[@base + words[1]] = sum
    @advance(8)
  }

  inline fn subtract(edit self, edit m: Processor) -> Bool fails Stop {
    claim if succeeds { @has_stepped(m, old self, result) }
    claim if fails stop { @has_stopped(m, stop) }

    @compute(edit m, (x, y) => x.checked_sub(y) else fail Stop.faulted(:overflow))
  }

  inline fn multiply(edit self, edit m: Processor) -> Bool fails Stop {
    claim if succeeds { @has_stepped(m, old self, result) }
    claim if fails stop { @has_stopped(m, stop) }

    @compute(edit m, (x, y) => x.checked_mul(y) else fail Stop.faulted(:overflow))
  }

  inline fn divide(edit self, edit m: Processor) -> Bool fails Stop {
    claim if succeeds { @has_stepped(m, old self, result) }
    claim if fails stop { @has_stopped(m, stop) }

    @compute(edit m, (x, y) => {
      if y == 0 { fail Stop.faulted(:division_by_zero) }
      x.checked_div(y) else fail Stop.faulted(:overflow)
    })
  }

  inline fn remainder(edit self, edit m: Processor) -> Bool fails Stop {
    claim if succeeds { @has_stepped(m, old self, result) }
    claim if fails stop { @has_stopped(m, stop) }

    @compute(edit m, (x, y) => {
      if y == 0 { fail Stop.faulted(:division_by_zero) }

      // The least Int's quotient by -1 overflows, but its remainder is just 0.
      if y == -1 { 0 } else { x % y }
    })
  }

  inline fn bit_and(edit self, edit m: Processor) -> Bool fails Stop {
    claim if succeeds { @has_stepped(m, old self, result) }
    claim if fails stop { @has_stopped(m, stop) }

    @compute(edit m, (x, y) => x & y)
  }

  inline fn bit_or(edit self, edit m: Processor) -> Bool fails Stop {
    claim if succeeds { @has_stepped(m, old self, result) }
    claim if fails stop { @has_stopped(m, stop) }

    @compute(edit m, (x, y) => x | y)
  }

  inline fn bit_xor(edit self, edit m: Processor) -> Bool fails Stop {
    claim if succeeds { @has_stepped(m, old self, result) }
    claim if fails stop { @has_stopped(m, stop) }

    @compute(edit m, (x, y) => x ^ y)
  }

  inline fn load(edit self, edit m: Processor) -> Bool fails Stop {
    claim if succeeds { @has_stepped(m, old self, result) }
    claim if fails stop { @has_stopped(m, stop) }

    @count_step(m)
    word = @bytes(m.loader, 4)
    address = m.registers[@base + word[2]]
    if not is_below(address, m.devices.memory.size) { fail :faulted(:bad_address) }
    m.registers[@base + word[1]] = m.devices.memory[address]
    @advance(4)
  }

  inline fn store(edit self, edit m: Processor) -> Bool fails Stop {
    claim if succeeds { @has_stepped(m, old self, result) }
    claim if fails stop { @has_stopped(m, stop) }

    @count_step(m)
    word = @bytes(m.loader, 4)
    address = m.registers[@base + word[1]]
    if not is_below(address, m.devices.memory.size) { fail :faulted(:bad_address) }
    m.devices.memory[address] = m.registers[@base + word[2]]
    @advance(4)
  }

  inline fn print(edit self, edit m: Processor) -> Bool fails Stop {
    claim if succeeds { @has_stepped(m, old self, result) }
    claim if fails stop { @has_stopped(m, stop) }

    @count_step(m)
    words = @bytes(m.loader, 8 + short_text_size)
    size: Size = words.load_le32(4)
    if not m.printer.try_text(words[8..], size) {
      m.printer.add_text(m.loader.code[@at + 8..@at + 8 + size], edit m.devices.output)
    }

    @advance(8 + size.round_up(word_bytes))
  }

  inline fn print_number(edit self, edit m: Processor) -> Bool fails Stop {
    claim if succeeds { @has_stepped(m, old self, result) }
    claim if fails stop { @has_stopped(m, stop) }

    @count_step(m)
    number = m.registers[@base + @bytes(m.loader, 4)[1]]
    if not m.printer.try_number(number) { m.printer.add_number(number, edit m.devices.output) }
    @advance(4)
  }

  inline fn jump(edit self, edit m: Processor) -> Bool fails Stop {
    claim if succeeds { @has_stepped(m, old self, result) }
    claim if fails stop { @has_stopped(m, stop) }

    @count_step(m)
    @at += distance(@bytes(m.loader, 8))

    // It always is, but knowing so saves the rest of a sequence its tests.
    @is_in_area()
  }

  inline fn if_equal(edit self, edit m: Processor) -> Bool fails Stop {
    claim if succeeds { @has_stepped(m, old self, result) }
    claim if fails stop { @has_stopped(m, stop) }

    @branch(m, (x, y) => x == y)
  }

  inline fn if_not_equal(edit self, edit m: Processor) -> Bool fails Stop {
    claim if succeeds { @has_stepped(m, old self, result) }
    claim if fails stop { @has_stopped(m, stop) }

    @branch(m, (x, y) => x != y)
  }

  inline fn if_less(edit self, edit m: Processor) -> Bool fails Stop {
    claim if succeeds { @has_stepped(m, old self, result) }
    claim if fails stop { @has_stopped(m, stop) }

    @branch(m, (x, y) => x < y)
  }

  inline fn if_at_most(edit self, edit m: Processor) -> Bool fails Stop {
    claim if succeeds { @has_stepped(m, old self, result) }
    claim if fails stop { @has_stopped(m, stop) }

    @branch(m, (x, y) => x <= y)
  }

  inline fn return_value(edit self, edit m: Processor, observe: fn(Entry)) -> Bool fails Stop {
    claim if succeeds { @has_stepped(m, old self, result) }
    claim if fails stop { @has_stopped(m, stop) }

    proof next_return(self, m)
    @count_step(m)
    m.registers[@base] = m.registers[@base + @bytes(m.loader, 4)[1]]
    if m.depth == 0 { fail :finished }

    m.depth -= 1
    Frame { offset, caller, window } = m.stack[m.depth]
    m.running = caller
    observe(:return_to(caller))

    // If the caller has been evicted, this leads out of the area.
    m.origin = Int(m.loader.address_of(caller)) * word_bytes
    @at = m.origin + offset + 8
    if @base < window { panic("the call added this") }
    @base -= window
    false
  }

  inline fn call(edit self, edit m: Processor, observe: fn(Entry)) -> Bool fails Stop {
    claim if succeeds { @has_stepped(m, old self, result) }
    claim if fails stop { @has_stopped(m, stop) }

    proof next_call(self, m)
    @count_step(m)
    words = @bytes(m.loader, 8)
    is_patched = words[0] == bytecode.op_patched_call
    (window, operand, depth) = (words[1], words.load_le32(4), m.depth)
    if depth >= m.stack.size or @base + window + window_size > m.registers.size {
      fail :no_room_for_call
    }

    offset = @at - m.origin
    m.stack[depth] = Frame { offset, caller: m.running, window }
    m.depth = depth + 1
    spec next = m.meant.state(@steps_left)
    prove has_frames(m.meant.storage, m.stack, next.callers, next.here.base)
    target = if is_patched {
      operand
    } else {
      m.loader.resolve_call(Site { caller: m.running, offset: u32(offset / word_bytes) }, operand)
    }

    proof loader.address_is_right(m.loader, u32(next.here.procedure))
    m.running = m.loader.owners[target]
    observe(:call(m.running))
    m.origin = Int(target) * word_bytes
    @at = m.origin
    @base += window
    false
  }

  inline fn wait_for_key(edit self, edit m: Processor) -> Bool fails Stop {
    claim fails :waiting
    claim if fails stop { @has_stopped(m, stop) }

    @count_step(m)
    fail :waiting
  }
}

inline fn Cursor.count_step(edit self, m: Processor) {
  proof if @is_in_step(m) and m.is_present() and @steps_left > 0 { next_instruction(self, m) }
  @steps_left -= 1
}

inline fn Cursor.is_in_area(self) -> Bool { is_below(@at, @end) }

inline fn Cursor.bytes(self, loader: Loader, size: Int) -> [u8] {
  // Every instruction starts in the area, even in a sequence, and the padding covers what it reads.
  proved require 0 <= @at < loader.code.size - read_ahead and size <= read_ahead

  loader.code[@at..@at + size]
}

inline fn Cursor.advance(edit self, bytes: Int) -> Bool {
  @at += bytes
  true
}

inline fn Cursor.compute(edit self, edit m: Processor, f: fn(Int, Int) -> Int fails Stop) -> Bool
    fails Stop {
  @count_step(m)
  word = @bytes(m.loader, 4)
  m.registers[@base + word[1]] = f(m.registers[@base + word[2]], m.registers[@base + word[3]])
  @advance(4)
}

inline fn Cursor.branch(edit self, m: Processor, is_taken: fn(Int, Int) -> Bool) -> Bool
    fails Stop {
  @count_step(m)
  words = @bytes(m.loader, 8)
  if not is_taken(m.registers[@base + words[1]], m.registers[@base + words[2]]) {
    return @advance(8)
  }

  @at += distance(words)
  false
}

inline fn distance(jump: [u8]) -> Int { Int(i32.wrap(jump.load_le32(4))) * word_bytes }

// This is `0 <= n < limit`, in one comparison: as an unsigned number, a negative one is too large.
inline fn is_below(n: Int, limit: Size) -> Bool { u64.wrap(n) < u64(limit) }
