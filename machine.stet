// Joins the processor to the loader.
import ./bytecode { word_bytes }
import ./loader { Loader, Stats }
import ./meaning { Checkpoint, Run, State }
import ./processor { Devices, Entry, FaultReason, Processor, SavedRun }
import ./program { Program, Storage }
import ./ring { Demand, Ring, absent }
import ./waiting_runs { WaitingRuns }

// Why a machine can't be made, or given more pins. `area_too_small` has the smallest area, in
// bytes, that accepts the program with no pins, and `pins_leave_too_little` has the smallest that
// accepts it with these and any earlier ones.
pub type Refusal = unknown_pin(Text) | area_too_small(Int) | pins_leave_too_little(Int)

Refusal is Shown {
  fn text(self) -> Text {
    match self {
      :unknown_pin(name) => "there's no procedure named {name} to pin"
      :area_too_small(needed) => "the program needs a code area of at least {needed} bytes"
      :pins_leave_too_little(needed) => "these pins need a code area of at least {needed} bytes"
    }
  }
}

// Why a run gave no result, and in which procedure.
pub type RunError = unknown_procedure(Text) | fault(FaultReason, Text)

RunError is Shown {
  fn text(self) -> Text {
    match self {
      :unknown_procedure(name) => "there's no procedure named {name} to run"
      :fault(reason, procedure) => "{reason.description}, in {procedure}"
    }
  }
}

// A run's result, or else the number that it's waiting for a key under.
pub type Progress = returned(Int) | waiting(Int)

// No run has had this number, or else that run has ended.
pub data NotWaiting { number: Int }

NotWaiting is Shown {
  fn text(self) -> Text { "run {@number} isn't waiting for a key" }
}

// What stops a run that gets away. A step is one instruction, and by default they aren't limited.
// The count of steps starts again with each key.
pub data Limits { max_depth: Size = 100_000, max_steps: Size? = none }

pub type Machine {
  processor: Processor,
  waiting: WaitingRuns = WaitingRuns.new(),
  latest_entry: u32? = none,
  pub readonly steps: Int = 0,  // The instructions that all its runs have taken.
}
  claim @processor.is_idle()
  claim @waiting.are_right_for(@processor.loader.storage.value)
  // A new run takes the next number, so with this none is given twice.
  claim every method { @latest_number() >= (old self).latest_number() }

// Makes a machine with a code area of this size, and loads the procedures that are named in `pins`.
pub fn Machine.new(program: Program, area_bytes: Size, pins: [Text] = []) -> Machine fails Refusal {
  spec wanted = demands_with(program.storage.value, pins)

  claim succeeds == accepts(program.storage.value, area_bytes, pins)
  claim if fails refusal {
    is_refusal_for(refusal, program.storage.value, area_bytes, pins)
  }

  claim if succeeds { result.processor.loader.ring.starts_as(wanted) }
  claim if succeeds and pins.is_empty() { result.processor.loader.ring.is_empty_and_unpinned() }
  claim if succeeds { result.processor.loader.ring.end * word_bytes <= area_bytes }

  claim if succeeds {
    every name: Text { result.is_pinned(name) == pins.has(name) }
  }

  // It uses all of the area, unless that's more than the whole program.
  claim if succeeds {
    result.processor.loader.ring.end
      >= min(area_bytes / word_bytes, wanted.sum(demand => Int(demand.size)))
  }

  claim if succeeds {
    result.area_bytes() == area_used(program.storage.value, area_bytes)
  }

  claim if succeeds {
    identical(result.storage(), program.storage.value) and result.steps == 0
  }

  claim if succeeds {
    result.latest_number() == 0 and every number: Int { result.checkpoint(number) is none }
  }

  storage = program.storage
  unpinned = demands_of(storage.value)
  demands = with_named_pins(unpinned, storage.value, pins)
  prove demands == wanted

  // Nothing is evicted from an area that holds the whole program, so any more would go unused.
  capacity = min(area_bytes / word_bytes, demands.sum(demand => Int(demand.size)))
  proof ring.everything_fits(wanted)  // So that limit never causes a refusal.
  layout = Ring.new(demands, capacity) else {
    prove unpinned == demands_with(storage.value, [])
    without_pins = ring.room_needed(unpinned)
    if without_pins > capacity { fail Refusal.area_too_small(without_pins * word_bytes) }
    prove ring.leaves_room(unpinned, area_bytes / word_bytes)
    prove accepts(storage.value, area_bytes, [])
    fail Refusal.pins_leave_too_little(ring.room_needed(demands) * word_bytes)
  }

  Machine { processor: Processor.new(Loader.new(storage, layout)) }
}

// Pins these procedures too. If any of them is a new pin, all that wasn't pinned is evicted, and
// the new pins are loaded after the earlier ones. Waiting runs can still go on.
pub fn Machine.add_pins(edit self, names: [Text]) fails Refusal {
  spec all_pins = (old self).pins() + names
  spec has_new_pin = any name in names { not (old self).is_pinned(name) }

  // It's refused just as a new machine would be with all these pins, and then changes nothing.
  claim succeeds == accepts(@storage(), (old self).area_bytes(), all_pins)
  claim if fails refusal {
    is_refusal_for(refusal, @storage(), @area_bytes(), all_pins) and identical(self, old self)
  }

  claim if succeeds {
    every name: Text {
      @is_pinned(name) == ((old self).is_pinned(name) or names.has(name))
    }
  }

  claim if not has_new_pin { succeeds and identical(self, old self) }
  claim if succeeds and has_new_pin {
    @processor.loader.ring.has_added_pins(
      (old self).processor.loader.ring,
      demands_with(@storage(), all_pins),
    )
  }

  claim @processor.loader.keeps_calls_between_pins((old self).processor.loader)
  claim identical(@storage(), (old self).storage())
  claim @has_same_runs(old self) and @steps == old @steps

  proof pins_are_as_named(self, names)
  layout = @processor.loader.ring
  if names.all(name => @storage().id_of(name) is some(id) and layout.is_pinned(id)) { return }

  demands = with_named_pins(layout.demands(), @storage(), names)
  needed = ring.room_needed(demands)
  if needed > layout.end { fail Refusal.pins_leave_too_little(needed * word_bytes) }
  @processor.add_pins(demands)
}

// Takes all the pins off, and evicts everything, even if there were none. The code area is then as
// a new machine's is, and waiting runs can still go on.
pub fn Machine.remove_all_pins(edit self) {
  claim every name: Text { not @is_pinned(name) }
  claim @processor.loader.has_evicted_all((old self).processor.loader)
  claim identical(@storage(), (old self).storage())
  claim @has_same_runs(old self) and @steps == old @steps

  @processor.remove_all_pins()
}

fn with_named_pins(earlier: [Demand], storage: Storage, names: [Text]) -> List<Demand>
    fails Refusal {
  claim succeeds == every name in names { storage.names.has(name) }
  claim if succeeds { result == with_more_pins(earlier, storage, names) }
  claim if fails refusal {
    refusal is :unknown_pin(name) and name == first_unknown(storage, names)
  }

  var demands = copy earlier
  for name in names {
    id = storage.id_of(name) else fail Refusal.unknown_pin(name)
    demands[id].is_pinned = true
  }

  demands
}

// What a program asks of the code area when nothing is pinned.
pub fn demands_of(storage: Storage) -> List<Demand> {
  List.filled_by(storage.names.size, id => Demand { size: storage.size_of(id), is_pinned: false })
}

// Calls a procedure, and returns its result. The registers after the arguments start at zero.
//
// What a run did to the devices stays done if it faults, and the machine can still be used. Code
// stays loaded from one run to the next. This kind of run faults if it reaches a wait.
pub fn Machine.run(
  edit self,
  name: Str,
  arguments: [Int],
  edit devices: Devices,
  limits: Limits = Limits {},
) -> Int fails RunError {
  claim @processor.loader.ring.keeps_pins((old self).processor.loader.ring)
  claim identical(@storage(), (old self).storage())
  claim @has_same_runs(old self)

  // It does what the instructions say, so the area, the pins and earlier runs make no difference.
  claim if outcome_of(@storage(), name, arguments, old devices, limits) is some(end) {
    devices.memory == end.memory
      and devices.output == end.output
      and @steps == old @steps + end.steps
      and (if succeeds { end.ending == :value(result) })
      and (if fails error { is_error_for(error, end, @storage()) })
  } else {
    fails :unknown_procedure(unknown)
      and unknown == name
      and devices == old devices
      and @steps == old @steps
  }

  turn = @first_turn(name, arguments, limits, may_wait: false)
  @carry_out_unobserved(turn, edit devices).value()
}

// Like `run`, but the run may wait for a key. It then has a number that this machine never gives to
// another run, and the devices have all that it has stored and printed so far.
pub fn Machine.begin(
  edit self,
  name: Str,
  arguments: [Int],
  edit devices: Devices,
  limits: Limits = Limits {},
) -> Progress fails RunError {
  spec number = (old self).latest_number() + 1

  claim if beginning_of(@storage(), name, arguments, limits) is some(from) {
    end = outcome_from(@storage(), from, old devices)
    @latest_number() == number
      and (old self).checkpoint(@latest_number()) is none
      and @has_taken_turn(old self, number, end, devices)
      and (if succeeds { is_progress_for(result, end, number) })
      and (if fails error { is_error_for(error, end, @storage()) })
  } else {
    fails :unknown_procedure(unknown)
      and unknown == name
      and devices == old devices
      and identical(self, old self)
  }

  turn = @first_turn(name, arguments, limits, may_wait: true)
  @carry_out_unobserved(turn, edit devices)
}

// Has a waiting run go on with these devices, until it returns, faults or waits again under the
// same number.
pub fn Machine.give_key(edit self, number: Int, key: Int, edit devices: Devices) -> Progress
    fails RunError | NotWaiting {
  // It goes on just where it stopped, so what has run or been evicted since makes no difference.
  claim if (old self).checkpoint(number) is some(from) {
    end = outcome_from(@storage(), from.with_key(key), old devices)
    @has_taken_turn(old self, number, end, devices)
      and @latest_number() == (old self).latest_number()
      and (if succeeds { is_progress_for(result, end, number) })
      and (if fails {
        fails RunError(error) and is_error_for(error, end, @storage())
      })
  } else {
    fails NotWaiting(error)
      and error.number == number
      and devices == old devices
      and identical(self, old self)
  }

  turn = @next_turn(number, key)
  @carry_out_unobserved(turn, edit devices)
}

// Ends a waiting run. That loads nothing, and takes no step.
pub fn Machine.abandon(edit self, number: Int) fails NotWaiting {
  claim fails == ((old self).checkpoint(number) is none)
  claim if fails error { error.number == number and identical(self, old self) }
  claim @has_abandoned(old self, number)

  if @waiting.remove(number) is none { fail NotWaiting { number } }
}

// Each closure that's passed to `carry_out` gets its own copy of the interpreter, so there's just
// one.
inline fn Machine.carry_out_unobserved(
  edit self,
  take turn: Turn,
  edit devices: Devices,
) -> Progress fails RunError {
  proved require @can_take(turn)

  @carry_out(turn, edit devices, _ => {})
}

// The result of a run that had no number.
internal fn Progress.value(self) -> Int {
  :returned(value) = self else panic("only a run that has a number waits")
  value
}

// A run that's ready for the processor. It can only wait if it has a number.
internal type Turn { run: SavedRun, internal readonly number: Int? }

internal inline fn Machine.first_turn(
  edit self,
  name: Str,
  arguments: [Int],
  limits: Limits,
  may_wait: Bool,
) -> Turn fails RunError {
  entry = @find(name) else fail RunError.unknown_procedure(name)
  @latest_entry = entry
  max_steps: Int = limits.max_steps else Int.max_value()
  run = @processor.prepare(entry, arguments, limits.max_depth, max_steps, may_wait)
  Turn { run, number: if may_wait { @waiting.new_number() } else { none } }
}

internal fn Machine.next_turn(edit self, number: Int, key: Int) -> Turn fails NotWaiting {
  var run = @waiting.remove(number) else fail NotWaiting { number }
  run.give_key(key, proof_only(@storage()))
  Turn { run, number }
}

// Carries out a run until it ends or waits, and tells `on_entry` of each procedure that control
// comes into.
internal inline fn Machine.carry_out(
  edit self,
  take turn: Turn,
  edit devices: Devices,
  on_entry: fn(Entry),
) -> Progress fails RunError {
  spec end = (old turn).outcome((old self).storage(), old devices)

  proved require @can_take(turn)
  claim @has_taken_turn(old self, old turn.number, end, devices)
  claim @latest_number() == (old self).latest_number()
  claim if succeeds { is_progress_for(result, end, old turn.number) }
  claim if fails error { is_error_for(error, end, @storage()) }

  Turn { run, number } = take turn
  max_steps = run.max_steps
  exit = @processor.run(run, edit devices, on_entry) catch reason {
    @steps += max_steps - @processor.steps_left()
    fail @fault(reason)
  }

  @steps += max_steps - @processor.steps_left()
  match take exit {
    :returned(value) => :returned(value)
    :waiting(saved) => {
      given = number else fail @fault(:cannot_wait)
      @waiting.add(given, saved)
      :waiting(given)
    }
  }
}

fn Machine.fault(self, reason: FaultReason) -> RunError {
  :fault(reason, @storage().name_of(@processor.running))
}

// Most runs begin where the last one did, and that's quicker to test than to look up.
fn Machine.find(self, name: Str) -> u32? {
  if @latest_entry is some(id) and @storage().name_of(id) == name { return id }
  @storage().id_of(name)
}

internal fn Machine.storage(self) -> read Storage { @processor.loader.storage.value }

internal fn Machine.ring(self) -> read Ring { @processor.loader.ring }

pub fn Machine.stats(self) -> Stats { @processor.loader.stats }

// A procedure that's in the code area. Its offset there and its size are in bytes.
pub data Resident { name: Text, offset: Int, size: Int, is_pinned: Bool }

// What's in the code area now, in order of address.
pub fn Machine.residents(self) -> List<Resident> {
  var residents = List<Resident>()
  for id, slot in @processor.loader.ring.slots {
    if slot.address == absent { continue }
    residents.push(Resident {
      name: @storage().name_of(id),
      offset: Int(slot.address) * word_bytes,
      size: Int(slot.size) * word_bytes,
      is_pinned: slot.address < @processor.loader.ring.start,
    })
  }

  residents.sort_by(resident => resident.offset)
  residents
}

// Whether the pins name procedures, fit in the area, and leave room for each of the others.
pub spec fn accepts(storage: Storage, area_bytes: Int, pins: [Text]) -> Bool {
  (every name in pins { storage.names.has(name) })
    and ring.leaves_room(demands_with(storage, pins), area_bytes / word_bytes)
}

// How much of an area a machine uses: all its whole words, unless that's more than the program.
pub spec fn area_used(storage: Storage, area_bytes: Int) -> Int {
  min(area_bytes / word_bytes, demands_with(storage, []).sum(demand => Int(demand.size)))
    * word_bytes
}

// Whether a refusal gives the first reason that applies, and the right number for it.
pub spec fn is_refusal_for(
  refusal: Refusal,
  storage: Storage,
  area_bytes: Int,
  pins: [Text],
) -> Bool {
  match refusal {
    :unknown_pin(name) => name == first_unknown(storage, pins)
    :area_too_small(needed) => {
      (every name in pins { storage.names.has(name) })
        and not accepts(storage, area_bytes, [])
        and is_smallest_area(storage, needed, [])
    }
    :pins_leave_too_little(needed) => {
      accepts(storage, area_bytes, []) and is_smallest_area(storage, needed, pins)
    }
  }
}

spec fn is_smallest_area(storage: Storage, area_bytes: Int, pins: [Text]) -> Bool {
  accepts(storage, area_bytes, pins) and not accepts(storage, area_bytes - 1, pins)
}

// What a program asks of the code area when the procedures with these names are pinned.
pub spec fn demands_with(storage: Storage, pins: [Text]) -> [Demand] {
  range_list(0, storage.names.size).map(id => Demand {
    size: storage.size_of(id),
    is_pinned: pins.any(name => storage.names.position(name) == id),
  })
}

spec fn with_more_pins(earlier: [Demand], storage: Storage, names: [Text]) -> [Demand] {
  range_list(0, earlier.size).map(id => Demand {
    size: earlier[id].size,
    is_pinned: earlier[id].is_pinned or names.any(name => storage.names.position(name) == id),
  })
}

pub spec fn first_unknown(storage: Storage, names: [Text]) -> Text? {
  names.get(try names.find_where(name => not storage.names.has(name)))
}

// Where a run should begin, or none if there's no such procedure.
pub spec fn beginning_of(
  storage: Storage,
  name: Str,
  arguments: [Int],
  limits: Limits,
) -> Checkpoint? {
  entry = try storage.names.position(name)
  max_steps = if limits.max_steps is some(steps) { Int(steps) } else { Int.max_value() }
  meaning.beginning(storage, entry, arguments, limits.max_depth, max_steps)
}

// The state that it should end in, if it can't wait.
pub spec fn outcome_of(
  storage: Storage,
  name: Str,
  arguments: [Int],
  devices: Devices,
  limits: Limits,
) -> State? {
  from = try beginning_of(storage, name, arguments, limits)
  outcome_from(storage, from, devices).without_waiting()
}

// The state that it should end or wait in, if it goes on from here with these devices.
pub spec fn outcome_from(storage: Storage, from: Checkpoint, devices: Devices) -> State {
  Run { storage, from, memory: devices.memory, output: devices.output }.outcome()
}

pub spec fn is_progress_for(progress: Progress, end: State, number: Int?) -> Bool {
  match progress {
    :returned(value) => end.ending == :value(value)
    :waiting(given) => number == given and end.checkpoint() is not none
  }
}

pub spec fn is_error_for(error: RunError, end: State, storage: Storage) -> Bool {
  error is :fault(reason, procedure)
    and end.ending == :fault(reason)
    and storage.names.position(procedure) == end.here.procedure
}

internal spec fn Machine.can_take(self, turn: Turn) -> Bool {
  turn.run.is_right_for(@storage())
    and if turn.number is some(number) {
      number <= @latest_number() and @checkpoint(number) is none
    }
}

// The state that a turn should end in.
internal spec fn Turn.outcome(self, storage: Storage, devices: Devices) -> State {
  end = outcome_from(storage, @run.meant, devices)
  if @number is none { end.without_waiting() } else { end }
}

// Whether the devices, the steps and the run with this number are as `end` says. Every other
// waiting run is as it was, and so are the program and the pins.
pub spec fn Machine.has_taken_turn(
  self,
  before: Machine,
  number: Int?,
  end: State,
  devices: Devices,
) -> Bool {
  devices.memory == end.memory
    and devices.output == end.output
    and @steps == before.steps + end.steps
    and @processor.loader.ring.keeps_pins(before.processor.loader.ring)
    and identical(@storage(), before.storage())
    and every other: Int {
      @checkpoint(other)
        == if number == other { end.checkpoint() } else { before.checkpoint(other) }
    }
}

// Whether the run with this number is gone, and nothing else has changed.
pub spec fn Machine.has_abandoned(self, before: Machine, number: Int) -> Bool {
  identical(@processor, before.processor)
    and @steps == before.steps
    and @latest_number() == before.latest_number()
    and every other: Int {
      @checkpoint(other) == if other == number { none } else { before.checkpoint(other) }
    }
}

// Whether two machines have the same runs waiting, and will give the next the same number.
pub spec fn Machine.has_same_runs(self, other: Machine) -> Bool {
  @latest_number() == other.latest_number()
    and every number: Int { @checkpoint(number) == other.checkpoint(number) }
}

pub spec fn Machine.latest_number(self) -> Int { @waiting.latest_number }

// How far the run with this number has got, or none if it isn't waiting.
pub spec fn Machine.checkpoint(self, number: Int) -> Checkpoint? { @waiting.checkpoint(number) }

// Whether there's a procedure with this name in the pins' part of the code area.
pub spec fn Machine.is_pinned(self, name: Str) -> Bool {
  @storage().names.position(name) is some(id)
    and @processor.loader.place_of(id) < @processor.loader.ring.start
}

pub spec fn Machine.pins(self) -> [Text] {
  claim every name: Text { result.has(name) == @is_pinned(name) }

  @storage().names.keys().filter(name => @is_pinned(name))
}

// How much of its area the machine uses.
pub spec fn Machine.area_bytes(self) -> Int { @processor.loader.ring.end * word_bytes }

// The ring knows a machine's pins by their places, and the claims know them by their names.
proof fn pins_are_as_named(machine: Machine, names: [Text]) {
  (storage, layout) = (machine.storage(), machine.processor.loader.ring)
  earlier = ring.demands_in(layout.slots, layout.start)

  claim with_more_pins(earlier, storage, names) == demands_with(storage, machine.pins() + names)
  claim ring.leaves_room(earlier, layout.end) and accepts(storage, machine.area_bytes(), [])

  prove earlier.size == storage.names.size
  prove every id, demand in earlier { demand.size == storage.size_of(id) }
  prove every id, demand in earlier {
    demand.is_pinned == machine.pins().has(storage.names.keys()[id])
  }

  prove earlier == demands_with(storage, machine.pins())
  ring.pins_leave_room(layout)
  ring.fewer_pins_fit(demands_with(storage, []), earlier, layout.end)
}
