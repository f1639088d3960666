// The interpreter. It only ever reads the code area, and asks the loader for what's absent.
part cursor, run_memory, saved_run, proofs/processor

import ./bytecode { word_bytes }
import ./fusion { Instructions }
import ./instruction { Register }
import ./layout
import ./loader { Loader, read_ahead }
import ./meaning { Checkpoint, Place, Run, State }
import ./printer { Printer, short_text_size }
import ./program { Storage }
import ./ring { Demand, Ring }
import ./site_lists { Site }

const window_size = 256

// All that a program can change. The host sizes the memory, and may use it to pass data in and out.
pub data Devices { memory: List<Int> = [], output: List<u8> = [] }

pub table FaultReason | description: Str {
  overflow            | "a result doesn't fit in 64 bits"
  division_by_zero    | "division by zero"
  bad_address         | "an address is outside the memory"
  too_deep            | "calls are nested deeper than max_depth"
  too_many_steps      | "the run took more than max_steps"
  cannot_wait         | "this run can't wait for a key"
}

// How control came into a procedure, with the procedure's id. After a key, a run begins again
// with the procedure that waited.
pub type Entry = begin(u32) | call(u32) | return_to(u32)

// How a run left the processor, if it didn't fault.
pub type Exit = returned(Int) | waiting(SavedRun)

// Why `resume` stopped. Whatever is rare is done outside it, to keep its loop small. If it's an
// instruction that stopped it, the cursor is still at that, and has counted its step.
pub type Stop =
  | finished
  | faulted(FaultReason)
  | waiting
  | few_steps_left
  | redirected_return
  | no_room_for_call

// A call that hasn't returned. Its offset in its caller is in bytes.
data Frame { offset: Int = 0, caller: u32 = 0, window: u8 = 0 }

pub type Processor {
  pub readonly loader: Loader,
  cursor: Cursor = Cursor {},
  // The procedure that's running, and its address in bytes.
  pub readonly running: u32 = 0,
  origin: Size = 0,
  // The first `depth` frames are in use. run_memory.stet sizes the stack and the registers.
  stack: List<Frame> = [],
  depth: Size = 0,
  registers: List<Int> = [],
  peak_bits: PeakBits = 0,
  // The current run's limits.
  max_depth: Size = 0,
  max_steps: Int = 0,
  devices: Devices = Devices {},  // These are the caller's during a run.
  printer: Printer = Printer.new(),
  // The latest run, and the ring as that began.
  meant: ProofOnly<Run>,
  first_ring: ProofOnly<Ring>,
} where depth <= stack.size

pub fn Processor.new(take loader: Loader) -> Processor {
  spec storage = loader.storage.value
  Processor {
    meant: proof_only(Run { storage, from: meaning.beginning(storage, 0, [], 0, 0) }),
    first_ring: proof_only(loader.ring),
    loader,
  }
}

// Whether it's fit to begin a run.
pub spec fn Processor.is_idle(self) -> Bool {
  @loader.is_sound() and @depth == 0 and @printer.pending().is_empty()
}

// How many more steps the latest run could have taken.
pub fn Processor.steps_left(self) -> Int { @cursor.steps_left }

pub fn Processor.add_pins(edit self, demands: [Demand]) {
  proved require @is_idle() and @loader.ring.can_add_pins(demands)

  @loader.add_pins(demands)
}

pub fn Processor.remove_all_pins(edit self) {
  proved require @is_idle()

  @loader.remove_all_pins()
}

// Carries out a run until it returns, faults or waits.
pub inline fn Processor.run(
  edit self,
  take saved: SavedRun,
  edit devices: Devices,
  observe: fn(Entry),
) -> Exit fails FaultReason {
  spec meant = Run {
    storage: old @loader.storage.value,
    from: old saved.meant,
    memory: old devices.memory,
    output: old devices.output,
  }

  spec outcome = meant.outcome()

  proved require @is_idle() and saved.is_right_for(@loader.storage.value)
  claim @is_idle() and @loader.ring.keeps_pins(old @loader.ring)
  claim if fails reason { outcome.ending == :fault(reason) }
  claim if succeeds {
    match result {
      :returned(value) => outcome.ending == :value(value)
      :waiting(run) => outcome.ending == :waiting(run.meant)
        and run.is_right_for(meant.storage)
        and run.is_compact()
    }
  }

  claim devices.memory == outcome.memory and devices.output == outcome.output
  claim @running == outcome.here.procedure and @steps_left() == old saved.max_steps - outcome.steps

  (@meant, @first_ring) = (proof_only(meant), proof_only(@loader.ring))
  @restore(saved)
  observe(:begin(@running))

  swap(edit @devices, edit devices)
  stop = @interpret(observe)
  waiting: SavedRun? = if stop is :waiting { @save() } else { none }
  proof ending_lasts(@meant, @cursor.steps_left)
  swap(edit @devices, edit devices)
  @printer.flush(edit devices.output)

  // Both ways out need this, and its proof is slow if it's left until then.
  prove @loader.is_sound() and @loader.ring.keeps_pins(old @loader.ring)
  if take waiting is some(run) { return :waiting(run) }

  value = @registers[0]
  @depth = 0
  @trim_after_run()
  if stop is :faulted(reason) { fail reason }
  :returned(value)
}

// Runs to the end or to a wait. A result is left in the first register.
fn Processor.interpret(edit self, observe: fn(Entry)) -> Stop {
  proved require @cursor.is_in_step(self) and @max_depth == @meant.from.max_depth
  claim @cursor.has_stopped(self, result) and result is (:finished | :faulted(_) | :waiting)

  registers_at_start = @registers.size
  loop {
    invariant @cursor.is_in_step(self)

    var stop = @resume(observe)
    if stop is :few_steps_left { stop = @step_once(observe) else continue }
    Cursor { at, base, .. } = @cursor
    match stop {
      :finished | :faulted(_) | :waiting => return stop
      :few_steps_left => panic("a single step doesn't stop for this")
      :redirected_return => {
        offset = at - @origin
        @origin = Int(@loader.resolve_return(@running)) * word_bytes
        @cursor.at = @origin + offset
      }
      :no_room_for_call => {
        proof next_call(Cursor { ..@cursor, steps_left: @cursor.steps_left + 1 }, self)
        if @depth == @max_depth { return :faulted(:too_deep) }
        @grow_for_call(base + @loader.code[at + 1], registers_at_start)

        // The call is made again.
        @cursor.steps_left += 1
      }
    }
  }
}

simd fn Processor.resume(edit self, observe: fn(Entry)) -> Stop {
  require 0 <= @cursor.base <= @registers.size - window_size and @loader.code.size >= read_ahead
  proved require @cursor.is_in_step(self)
  claim @cursor.has_stopped(self, result)

  var cpu = Cursor { ..@cursor, end: @loader.code.size - read_ahead }
  loop {
    // This spares each instruction its tests of the registers' bounds.
    invariant 0 <= cpu.base <= @registers.size - window_size

    // And this, of the code's.
    invariant cpu.end == @loader.code.size - read_ahead

    // The cursor is at the run's next instruction, wherever that's loaded now.
    invariant cpu.is_in_step(self)

    cpu.step(edit self, observe) catch stop {
      @cursor = cpu
      return stop
    }
  }
}

// A run's last few steps are taken one at a time, so that a sequence needn't test for them.
fn Processor.step_once(edit self, observe: fn(Entry)) -> Stop? {
  proved require @cursor.is_in_step(self) and @is_present()
  claim if result is some(stop) {
    @cursor.has_stopped(self, stop)
  } else {
    @cursor.is_in_step(self)
  }

  if @cursor.steps_left == 0 { return :faulted(:too_many_steps) }
  var cpu = @cursor
  cpu.step_alone(edit self, observe) catch stop {
    @cursor = cpu
    return stop
  }

  @cursor = cpu
  none
}
