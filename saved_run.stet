// Moves a run on to the processor, and off it again when it waits.
part of processor

// A run that isn't on the processor. It has no address in the code area, so it needs no mending
// when a procedure is evicted. run_memory.stet says how much its lists hold.
pub type SavedRun {
  procedure: u32,
  offset: Int = 0,  // Where its next instruction is in that procedure, in bytes.
  base: Int = 0,
  stack: List<Frame>,
  depth: Size = 0,
  registers: List<Int>,
  peak_bits: PeakBits = 0,
  max_depth: Size,
  pub readonly max_steps: Int,
  key_register: Register = 0,  // Where its key goes, if it's waiting for one.
  pub readonly meant: ProofOnly<Checkpoint>,
}

// Makes a run that will begin with this procedure.
pub inline fn Processor.prepare(
  edit self,
  entry: u32,
  arguments: [Int],
  max_depth: Size,
  max_steps: Int,
  may_wait: Bool,
) -> SavedRun {
  proved require @is_idle() and entry < @loader.storage.names.size and max_steps >= 0
  claim @is_idle() and identical(@loader, old @loader)
  claim result.is_right_for(@loader.storage.value)
  claim result.meant
    == meaning.beginning(@loader.storage.value, entry, arguments, max_depth, max_steps)

  (registers, stack) = @lists_for_new_run(arguments, max_depth, may_wait)
  spec meant = meaning.beginning(@loader.storage.value, entry, arguments, max_depth, max_steps)
  SavedRun { procedure: entry, stack, registers, max_depth, max_steps, meant: proof_only(meant) }
}

pub fn SavedRun.give_key(edit self, key: Int, storage: ProofOnly<Storage>) {
  proved require @is_right_for(storage)
  claim @is_right_for(storage) and @meant == (old @meant).with_key(key)

  @registers[@base + @key_register] = key
  @meant = proof_only(@meant.with_key(key))
}

// Makes this the current run, and loads its procedure if that's absent.
inline fn Processor.restore(edit self, take saved: SavedRun) {
  (@peak_bits, @max_depth, @max_steps) = (saved.peak_bits, saved.max_depth, saved.max_steps)
  SavedRun { procedure, offset, base, stack, depth, registers, .. } = take saved
  (@running, @stack, @depth, @registers) = (procedure, stack, depth, registers)
  @origin = Int(@loader.fetch(procedure)) * word_bytes
  @cursor = Cursor { at: @origin + offset, base, steps_left: @max_steps }
}

// Takes the current run off the processor, when it has stopped at a wait.
fn Processor.save(edit self) -> SavedRun {
  spec state = (old @meant).state(old @cursor.steps_left)

  proved require @cursor.has_stopped(self, :waiting)
  proved require @max_depth == @meant.from.max_depth and @max_steps == @meant.from.max_steps
  claim result.is_right_for(@loader.storage.value) and result.is_compact()
  claim @cursor.has_ended(self, :waiting(result.meant))

  proof next_wait(Cursor { ..@cursor, steps_left: @cursor.steps_left + 1 }, self)
  Cursor { at, base, .. } = @cursor
  @trim_for_wait()
  depth = replace(edit @depth, 0)
  SavedRun {
    procedure: @running,
    offset: at + word_bytes - @origin,
    base,
    stack: @stack.take(),
    depth,
    registers: @registers.take(),
    peak_bits: @peak_bits,
    max_depth: @max_depth,
    max_steps: @max_steps,
    key_register: @loader.code[at + 1],
    meant: proof_only(state.checkpoint() else @meant.from),
  }
}

// Whether it has the place, the callers, the registers and the limits that it's meant to.
pub spec fn SavedRun.is_right_for(self, storage: Storage) -> Bool {
  opaque

  here = @meant.here
  layout.is_instruction(storage.body(here.procedure), here.line)
    and @procedure == here.procedure
    and @offset == byte_offset(storage, here)
    and @base == here.base
    and @key_register == @meant.key_register
    and @depth == @meant.callers.size
    and has_frames(storage, @stack, @meant.callers, here.base)
    and have_same_values(@registers, @meant.registers)
    and 0 <= @base <= @registers.size - window_size
    and @stack.size <= @max_depth == @meant.max_depth
    and 0 <= @max_steps == @meant.max_steps
}
