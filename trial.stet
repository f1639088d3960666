// Records trial runs, and turns the pins that pin_search.stet finds for them into advice.
import ./bytecode { word_bytes }
import ./history { History }
import ./loader { Stats }
import ./machine { Limits, Machine, NotWaiting, Progress, Refusal, RunError, Turn }
import ./pin_search
import ./processor { Devices }
import ./program { Program, Storage }
import ./ring { Demand }

pub type Trial {
  internal readonly program: Program,
  internal readonly area_bytes: Size,
  machine: Machine,
  history: History,
}
  claim identical(@machine.storage(), @program.storage.value)
  claim @history.is_closed()
  claim every method {
    identical(@program, old @program) and @area_bytes == old @area_bytes
  }

// The pins to use, and what the trial's runs load without and with them.
pub data Advice { pins: List<Text>, bytes_without_pins: Int, bytes_with_pins: Int }

// Starts a trial on a machine that has no pins.
pub fn Trial.new(program: Program, area_bytes: Size) -> Trial fails Refusal {
  claim succeeds == machine.accepts(program.storage.value, area_bytes, [])
  claim if fails refusal {
    machine.is_refusal_for(refusal, program.storage.value, area_bytes, [])
  }

  claim if succeeds {
    identical(result.program, program) and result.area_bytes == area_bytes
  }

  Trial { program, area_bytes, machine: Machine.new(program, area_bytes), history: History.new() }
}

// Like `Machine.run`, and records the run, even if it faults.
pub fn Trial.run(
  edit self,
  name: Str,
  arguments: [Int],
  edit devices: Devices,
  limits: Limits = Limits {},
) -> Int fails RunError {
  spec storage = (old @program).storage.value

  claim @machine.has_same_runs(old @machine)

  // It does what the instructions say, as a machine's run does.
  claim if machine.outcome_of(storage, name, arguments, old devices, limits) is some(end) {
    devices.memory == end.memory
      and devices.output == end.output
      and (if succeeds { end.ending == :value(result) })
      and (if fails error { machine.is_error_for(error, end, storage) })
  } else {
    fails :unknown_procedure(unknown) and unknown == name and devices == old devices
  }

  turn = @machine.first_turn(name, arguments, limits, may_wait: false)
  @record(turn, edit devices).value()
}

// Like `Machine.begin`, and records the run as far as it gets.
pub fn Trial.begin(
  edit self,
  name: Str,
  arguments: [Int],
  edit devices: Devices,
  limits: Limits = Limits {},
) -> Progress fails RunError {
  spec storage = (old @program).storage.value
  spec number = (old @machine).latest_number() + 1

  claim if machine.beginning_of(storage, name, arguments, limits) is some(from) {
    end = machine.outcome_from(storage, from, old devices)
    @machine.latest_number() == number
      and @machine.has_taken_turn(old @machine, number, end, devices)
      and (if succeeds { machine.is_progress_for(result, end, number) })
      and (if fails error { machine.is_error_for(error, end, storage) })
  } else {
    fails :unknown_procedure(unknown)
      and unknown == name
      and devices == old devices
      and identical(self, old self)
  }

  turn = @machine.first_turn(name, arguments, limits, may_wait: true)
  @record(turn, edit devices)
}

// Like `Machine.give_key`, and records what the run goes on to do.
pub fn Trial.give_key(edit self, number: Int, key: Int, edit devices: Devices) -> Progress
    fails RunError | NotWaiting {
  spec storage = (old @program).storage.value

  claim if (old @machine).checkpoint(number) is some(from) {
    end = machine.outcome_from(storage, from.with_key(key), old devices)
    @machine.has_taken_turn(old @machine, number, end, devices)
      and (if succeeds { machine.is_progress_for(result, end, number) })
      and (if fails {
        fails RunError(error) and machine.is_error_for(error, end, storage)
      })
  } else {
    fails NotWaiting(error)
      and error.number == number
      and devices == old devices
      and identical(self, old self)
  }

  turn = @machine.next_turn(number, key)
  @record(turn, edit devices)
}

// Like `Machine.abandon`. What the run has done stays in the record.
pub fn Trial.abandon(edit self, number: Int) fails NotWaiting {
  claim fails == ((old @machine).checkpoint(number) is none)
  claim if fails error { error.number == number and identical(self, old self) }
  claim @machine.has_abandoned(old @machine, number) and identical(@history, old @history)

  @machine.abandon(number)
}

// To the history, each turn is a run of its own, since a key loads its procedure as a new run does.
inline fn Trial.record(edit self, take turn: Turn, edit devices: Devices) -> Progress
    fails RunError {
  spec end = (old turn).outcome((old @machine).storage(), old devices)

  proved require @machine.can_take(turn)
  claim @machine.has_taken_turn(old @machine, old turn.number, end, devices)
  claim if succeeds { machine.is_progress_for(result, end, old turn.number) }
  claim if fails error { machine.is_error_for(error, end, @machine.storage()) }

  progress = @machine.carry_out(turn, edit devices, entry => match entry {
    :begin(id) => @history.begin_run(id)
    :call(id) => @history.call(id)
    :return_to(id) => @history.return_to(id)
  }) catch error {
    @history.end_run()
    fail error
  }

  @history.end_run()
  progress
}

pub fn Trial.stats(self) -> Stats { @machine.stats() }

// Suggests pins for the runs so far, after searching at most `max_tries` sets of them. The search
// is greedy, so a better set may exist. With any tries at all, it also measures the costliest pin
// alone, and suggests that if it loads less.
pub fn Trial.suggest(self, max_tries: Size = 100) -> Advice {
  claim machine.accepts(@program.storage.value, @area_bytes, result.pins)
  claim result.bytes_with_pins <= result.bytes_without_pins
  claim result.bytes_without_pins == @bytes_with([])
    and result.bytes_with_pins == @bytes_with(result.pins)
  claim every id, name in @program.storage.names.keys() {
    if max_tries > 0 and @is_costliest_pin(id) { result.bytes_with_pins <= @bytes_with([name]) }
  }

  (storage, capacity) = (@program.storage, @area_bytes / word_bytes)
  unpinned = pin_search.measure(machine.demands_of(storage.value), capacity, @history)
    else panic("the trial's machine accepted this area")

  // No claim says that the history is what the machine did, so that's checked here.
  if unpinned.words_loaded * word_bytes != @machine.stats().bytes_loaded {
    panic("a replay without pins loads what the trial's machine did")
  }

  prove unpinned.demands == machine.demands_with(storage.value, [])
  prove every id, name in storage.names.keys() {
    ring.with_pin(unpinned.demands, id) == machine.demands_with(storage.value, [name])
  }

  best = pin_search.best_plan(unpinned, capacity, @history, max_tries)
  Advice {
    pins: pinned_names(storage.value, best.demands),
    bytes_without_pins: unpinned.words_loaded * word_bytes,
    bytes_with_pins: best.words_loaded * word_bytes,
  }
}

fn pinned_names(storage: Storage, demands: [Demand]) -> List<Text> {
  proved require ring.have_same_sizes(demands, machine.demands_with(storage, []))
  claim every name in result { storage.names.has(name) }
  claim machine.demands_with(storage, result) == demands

  var pins = List<Text>()
  for id, demand in demands {
    invariant every other in 0..demands.size {
      pins.any(name => storage.names.position(name) == other)
        == (other < id and demands[other].is_pinned)
    }

    if demand.is_pinned { pins.push(storage.name_of(id)) }
  }

  pins
}

// What the ring's rule says that the recorded runs load, with these pins.
spec fn Trial.bytes_with(self, pins: [Text]) -> Int {
  demands = machine.demands_with(@program.storage.value, pins)
  pin_search.cost_of_replay(demands, @area_bytes / word_bytes, @history.recorded()) * word_bytes
}

spec fn Trial.is_costliest_pin(self, id: Int) -> Bool {
  (demands, capacity) = (machine.demands_with(@program.storage.value, []), @area_bytes / word_bytes)
  pin_search.is_costliest(
    demands,
    pin_search.loads_in_replay(demands, capacity, @history.recorded()),
    capacity,
    id,
  )
}
