// Begins a machine's runs, gives them their keys, and says what each should do.
//
// A run is carried out in turns. Each goes from its beginning or a key, to its end or its next
// wait.
part of machine

// Why a run gave no result, and in which procedure.
pub type RunError = unknown_procedure(Text) | fault(FaultReason, Text)

RunError is Shown {
  fn text(self) -> Text {
    match self {
      :unknown_procedure(name) => "there's no procedure named {name} to run"
      :fault(reason, procedure) => "{reason.description}, in {procedure}"
    }
  }
}

// A run's result, or else the number that it's waiting for a key under.
pub type Progress = returned(Int) | waiting(Int)

// No run has had this number, or else that run has ended.
pub data NotWaiting { number: Int }

NotWaiting is Shown {
  fn text(self) -> Text { "run {@number} isn't waiting for a key" }
}

// What stops a run that gets away. A step is one instruction, and by default they aren't limited.
// The count of steps starts again with each key.
pub data Limits { max_depth: Size = 100_000, max_steps: Size? = none }

// Calls a procedure, and returns its result. The registers after the arguments start at zero.
//
// What a run did to the devices stays done if it faults, and the machine can still be used. Code
// stays loaded from one run to the next. This kind of run faults if it reaches a wait.
pub fn Machine.run(
  edit self,
  name: Str,
  arguments: [Int],
  edit devices: Devices,
  limits: Limits = Limits {},
) -> Int fails RunError {
  claim @processor.loader.ring.keeps_pins((old self).processor.loader.ring)
  claim identical(@storage(), (old self).storage())
  claim @has_same_runs(old self)

  // It does what the instructions say, so the area, the pins and earlier runs make no difference.
  claim if outcome_of(@storage(), name, arguments, old devices, limits) is some(end) {
    devices.memory == end.memory
      and devices.output == end.output
      and @steps == old @steps + end.steps
      and (if succeeds { end.ending == :value(result) })
      and (if fails error { is_error_for(error, end, @storage()) })
  } else {
    fails :unknown_procedure(unknown)
      and unknown == name
      and devices == old devices
      and @steps == old @steps
  }

  turn = @first_turn(name, arguments, limits, may_wait: false)
  @carry_out_unobserved(turn, edit devices).value()
}

// Like `run`, but the run may wait for a key. It then has a number that this machine never gives to
// another run, and the devices have all that it has stored and printed so far.
pub fn Machine.begin(
  edit self,
  name: Str,
  arguments: [Int],
  edit devices: Devices,
  limits: Limits = Limits {},
) -> Progress fails RunError {
  spec number = (old self).latest_number() + 1

  claim if beginning_of(@storage(), name, arguments, limits) is some(from) {
    end = outcome_from(@storage(), from, old devices)
    @latest_number() == number
      and (old self).checkpoint(@latest_number()) is none
      and @has_taken_turn(old self, number, end, devices)
      and (if succeeds { is_progress_for(result, end, number) })
      and (if fails error { is_error_for(error, end, @storage()) })
  } else {
    fails :unknown_procedure(unknown)
      and unknown == name
      and devices == old devices
      and identical(self, old self)
  }

  turn = @first_turn(name, arguments, limits, may_wait: true)
  @carry_out_unobserved(turn, edit devices)
}

// Has a waiting run go on with these devices, until it returns, faults or waits again under the
// same number.
pub fn Machine.give_key(edit self, number: Int, key: Int, edit devices: Devices) -> Progress
    fails RunError | NotWaiting {
  // It goes on just where it stopped, so what has run or been evicted since makes no difference.
  claim if (old self).checkpoint(number) is some(from) {
    end = outcome_from(@storage(), from.with_key(key), old devices)
    @has_taken_turn(old self, number, end, devices)
      and @latest_number() == (old self).latest_number()
      and (if succeeds { is_progress_for(result, end, number) })
      and (if fails {
        fails RunError(error) and is_error_for(error, end, @storage())
      })
  } else {
    fails NotWaiting(error)
      and error.number == number
      and devices == old devices
      and identical(self, old self)
  }

  turn = @next_turn(number, key)
  @carry_out_unobserved(turn, edit devices)
}

// Ends a waiting run. That loads nothing, and takes no step.
pub fn Machine.abandon(edit self, number: Int) fails NotWaiting {
  claim fails == ((old self).checkpoint(number) is none)
  claim if fails error { error.number == number and identical(self, old self) }
  claim @has_abandoned(old self, number)

  if @waiting.remove(number) is none { fail NotWaiting { number } }
}

// Each closure that's passed to `carry_out` gets its own copy of the interpreter, so there's just
// one.
inline fn Machine.carry_out_unobserved(
  edit self,
  take turn: Turn,
  edit devices: Devices,
) -> Progress fails RunError {
  proved require @can_take(turn)

  @carry_out(turn, edit devices, _ => {})
}

// The result of a run that had no number.
internal fn Progress.value(self) -> Int {
  :returned(value) = self else panic("only a run that has a number waits")
  value
}

// A run that's ready for the processor. It can only wait if it has a number.
internal type Turn { run: SavedRun, internal readonly number: Int? }

internal inline fn Machine.first_turn(
  edit self,
  name: Str,
  arguments: [Int],
  limits: Limits,
  may_wait: Bool,
) -> Turn fails RunError {
  entry = @find(name) else fail RunError.unknown_procedure(name)
  @latest_entry = entry
  max_steps: Int = limits.max_steps else Int.max_value()
  run = @processor.prepare(entry, arguments, limits.max_depth, max_steps, may_wait)
  Turn { run, number: if may_wait { @waiting.new_number() } else { none } }
}

// Takes a run out of those that are waiting, and gives it its key.
internal fn Machine.next_turn(edit self, number: Int, key: Int) -> Turn fails NotWaiting {
  // Without these, the proof of a trial's key is too long for a project that imports this package.
  claim @has_abandoned(old self, number)
  claim if (old self).checkpoint(number) is some(from) {
    succeeds
      and @can_take(result)
      and result.number == number
      and result.run.meant == from.with_key(key)
  } else {
    fails error and error.number == number and identical(self, old self)
  }

  var run = @waiting.remove(number) else fail NotWaiting { number }
  run.give_key(key, proof_only(@storage()))
  Turn { run, number }
}

// Carries out a run until it ends or waits, and tells `on_entry` of each procedure that control
// comes into.
internal inline fn Machine.carry_out(
  edit self,
  take turn: Turn,
  edit devices: Devices,
  on_entry: fn(Entry),
) -> Progress fails RunError {
  spec end = (old turn).outcome((old self).storage(), old devices)

  proved require @can_take(turn)
  claim @has_taken_turn(old self, old turn.number, end, devices)
  claim @latest_number() == (old self).latest_number()
  claim if succeeds { is_progress_for(result, end, old turn.number) }
  claim if fails error { is_error_for(error, end, @storage()) }

  Turn { run, number } = take turn
  max_steps = run.max_steps
  exit = @processor.run(run, edit devices, on_entry) catch reason {
    @steps += max_steps - @processor.steps_left()
    fail @fault(reason)
  }

  @steps += max_steps - @processor.steps_left()
  match take exit {
    :returned(value) => :returned(value)
    :waiting(saved) => {
      given = number else fail @fault(:cannot_wait)
      @waiting.add(given, saved)
      :waiting(given)
    }
  }
}

fn Machine.fault(self, reason: FaultReason) -> RunError {
  :fault(reason, @storage().name_of(@processor.running))
}

// Most runs begin where the last one did, and that's quicker to test than to look up.
fn Machine.find(self, name: Str) -> u32? {
  if @latest_entry is some(id) and @storage().name_of(id) == name { return id }
  @storage().id_of(name)
}

// Where a run should begin, or none if there's no such procedure.
pub spec fn beginning_of(
  storage: Storage,
  name: Str,
  arguments: [Int],
  limits: Limits,
) -> Checkpoint? {
  entry = try storage.names.position(name)
  max_steps = if limits.max_steps is some(steps) { Int(steps) } else { Int.max_value() }
  meaning.beginning(storage, entry, arguments, limits.max_depth, max_steps)
}

// The state that it should end in, if it can't wait.
pub spec fn outcome_of(
  storage: Storage,
  name: Str,
  arguments: [Int],
  devices: Devices,
  limits: Limits,
) -> State? {
  from = try beginning_of(storage, name, arguments, limits)
  outcome_from(storage, from, devices).without_waiting()
}

// The state that it should end or wait in, if it goes on from here with these devices.
pub spec fn outcome_from(storage: Storage, from: Checkpoint, devices: Devices) -> State {
  Run { storage, from, memory: devices.memory, output: devices.output }.outcome()
}

pub spec fn is_progress_for(progress: Progress, end: State, number: Int?) -> Bool {
  match progress {
    :returned(value) => end.ending == :value(value)
    :waiting(given) => number == given and end.checkpoint() is not none
  }
}

pub spec fn is_error_for(error: RunError, end: State, storage: Storage) -> Bool {
  error is :fault(reason, procedure)
    and end.ending == :fault(reason)
    and storage.names.position(procedure) == end.here.procedure
}

internal spec fn Machine.can_take(self, turn: Turn) -> Bool {
  turn.run.is_right_for(@storage())
    and if turn.number is some(number) {
      number <= @latest_number() and @checkpoint(number) is none
    }
}

// The state that a turn should end in.
internal spec fn Turn.outcome(self, storage: Storage, devices: Devices) -> State {
  end = outcome_from(storage, @run.meant, devices)
  if @number is none { end.without_waiting() } else { end }
}

// Whether the devices, the steps and the run with this number are as `end` says. Every other
// waiting run is as it was, and so are the program and the pins.
pub spec fn Machine.has_taken_turn(
  self,
  before: Machine,
  number: Int?,
  end: State,
  devices: Devices,
) -> Bool {
  devices.memory == end.memory
    and devices.output == end.output
    and @steps == before.steps + end.steps
    and @processor.loader.ring.keeps_pins(before.processor.loader.ring)
    and identical(@storage(), before.storage())
    and every other: Int {
      @checkpoint(other)
        == if number == other { end.checkpoint() } else { before.checkpoint(other) }
    }
}

// Whether the run with this number is gone, and nothing else has changed.
pub spec fn Machine.has_abandoned(self, before: Machine, number: Int) -> Bool {
  identical(@processor, before.processor)
    and @steps == before.steps
    and @latest_number() == before.latest_number()
    and every other: Int {
      @checkpoint(other) == if other == number { none } else { before.checkpoint(other) }
    }
}

// Whether two machines have the same runs waiting, and will give the next the same number.
pub spec fn Machine.has_same_runs(self, other: Machine) -> Bool {
  @latest_number() == other.latest_number()
    and every number: Int { @checkpoint(number) == other.checkpoint(number) }
}

pub spec fn Machine.latest_number(self) -> Int { @waiting.latest_number }

// How far the run with this number has got, or none if it isn't waiting.
pub spec fn Machine.checkpoint(self, number: Int) -> Checkpoint? { @waiting.checkpoint(number) }
