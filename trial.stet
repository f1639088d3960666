// Records trial runs, and looks for pins that would have made them load less.
//
// The order in which control enters procedures doesn't depend on the pins. So the program runs just
// once, and each set of pins is measured exactly, by replaying that order on a model of the ring.
import ./bytecode { word_bytes }
import ./history { History }
import ./load_counter { LoadCounter }
import ./loader { Stats }
import ./machine { Limits, Machine, NotWaiting, Progress, Refusal, RunError, Turn }
import ./processor { Devices }
import ./program { Program, Storage }
import ./replay { Script }
import ./ring { Demand }
import ./ring_lanes { RingLanes }

// With fewer pins than this to try, it's quicker to measure them one at a time.
const min_lanes = 3

pub type Trial {
  internal readonly program: Program,
  internal readonly area_bytes: Size,
  machine: Machine,
  history: History,
}
  claim identical(@machine.storage(), @program.storage.value)
  claim @history.is_closed()
  claim every method {
    identical(@program, old @program) and @area_bytes == old @area_bytes
  }

// The pins to use, and what the trial's runs load without and with them.
pub data Advice { pins: List<Text>, bytes_without_pins: Int, bytes_with_pins: Int }

// Starts a trial on a machine that has no pins.
pub fn Trial.new(program: Program, area_bytes: Size) -> Trial fails Refusal {
  claim succeeds == machine.accepts(program.storage.value, area_bytes, [])
  claim if fails refusal {
    machine.is_refusal_for(refusal, program.storage.value, area_bytes, [])
  }

  claim if succeeds {
    identical(result.program, program) and result.area_bytes == area_bytes
  }

  Trial { program, area_bytes, machine: Machine.new(program, area_bytes), history: History.new() }
}

// Like `Machine.run`, and records the run, even if it faults.
pub fn Trial.run(
  edit self,
  name: Str,
  arguments: [Int],
  edit devices: Devices,
  limits: Limits = Limits {},
) -> Int fails RunError {
  spec storage = (old @program).storage.value

  claim @machine.has_same_runs(old @machine)

  // It does what the instructions say, as a machine's run does.
  claim if machine.outcome_of(storage, name, arguments, old devices, limits) is some(end) {
    devices.memory == end.memory
      and devices.output == end.output
      and (if succeeds { end.ending == :value(result) })
      and (if fails error { machine.is_error_for(error, end, storage) })
  } else {
    fails :unknown_procedure(unknown) and unknown == name and devices == old devices
  }

  turn = @machine.first_turn(name, arguments, limits, may_wait: false)
  @record(turn, edit devices).value()
}

// Like `Machine.begin`, and records the run as far as it gets.
pub fn Trial.begin(
  edit self,
  name: Str,
  arguments: [Int],
  edit devices: Devices,
  limits: Limits = Limits {},
) -> Progress fails RunError {
  spec storage = (old @program).storage.value
  spec number = (old @machine).latest_number() + 1

  claim if machine.beginning_of(storage, name, arguments, limits) is some(from) {
    end = machine.outcome_from(storage, from, old devices)
    @machine.latest_number() == number
      and @machine.has_taken_turn(old @machine, number, end, devices)
      and (if succeeds { machine.is_progress_for(result, end, number) })
      and (if fails error { machine.is_error_for(error, end, storage) })
  } else {
    fails :unknown_procedure(unknown)
      and unknown == name
      and devices == old devices
      and identical(self, old self)
  }

  turn = @machine.first_turn(name, arguments, limits, may_wait: true)
  @record(turn, edit devices)
}

// Like `Machine.give_key`, and records what the run goes on to do.
pub fn Trial.give_key(edit self, number: Int, key: Int, edit devices: Devices) -> Progress
    fails RunError | NotWaiting {
  spec storage = (old @program).storage.value

  claim if (old @machine).checkpoint(number) is some(from) {
    end = machine.outcome_from(storage, from.with_key(key), old devices)
    @machine.has_taken_turn(old @machine, number, end, devices)
      and (if succeeds { machine.is_progress_for(result, end, number) })
      and (if fails {
        fails RunError(error) and machine.is_error_for(error, end, storage)
      })
  } else {
    fails NotWaiting(error)
      and error.number == number
      and devices == old devices
      and identical(self, old self)
  }

  turn = @machine.next_turn(number, key)
  @record(turn, edit devices)
}

// Like `Machine.abandon`. What the run has done stays in the record.
pub fn Trial.abandon(edit self, number: Int) fails NotWaiting {
  claim fails == ((old @machine).checkpoint(number) is none)
  claim if fails error { error.number == number and identical(self, old self) }
  claim @machine.has_abandoned(old @machine, number) and identical(@history, old @history)

  @machine.abandon(number)
}

// To the history, each turn is a run of its own, since a key loads its procedure as a new run does.
inline fn Trial.record(edit self, take turn: Turn, edit devices: Devices) -> Progress
    fails RunError {
  spec end = (old turn).outcome((old @machine).storage(), old devices)

  proved require @machine.can_take(turn)
  claim @machine.has_taken_turn(old @machine, old turn.number, end, devices)
  claim if succeeds { machine.is_progress_for(result, end, old turn.number) }
  claim if fails error { machine.is_error_for(error, end, @machine.storage()) }

  progress = @machine.carry_out(turn, edit devices, entry => match entry {
    :begin(id) => @history.begin_run(id)
    :call(id) => @history.call(id)
    :return_to(id) => @history.return_to(id)
  }) catch error {
    @history.end_run()
    fail error
  }

  @history.end_run()
  progress
}

pub fn Trial.stats(self) -> Stats { @machine.stats() }

// Suggests pins for the runs so far, after searching at most `max_tries` sets of them. The search
// is greedy, so a better set may exist. With any tries at all, it also measures the costliest pin
// alone, and suggests that if it loads less.
pub fn Trial.suggest(self, max_tries: Size = 100) -> Advice {
  claim machine.accepts(@program.storage.value, @area_bytes, result.pins)
  claim result.bytes_with_pins <= result.bytes_without_pins
  claim result.bytes_without_pins == @bytes_with([])
    and result.bytes_with_pins == @bytes_with(result.pins)
  claim every id, name in @program.storage.names.keys() {
    if max_tries > 0 and @is_costliest_pin(id) { result.bytes_with_pins <= @bytes_with([name]) }
  }

  (storage, capacity) = (@program.storage, @area_bytes / word_bytes)
  unpinned = measure(machine.demands_of(storage.value), capacity, @history)
    else panic("the trial's machine accepted this area")

  // No claim says that the history is what the machine did, so that's checked here.
  if unpinned.words_loaded * word_bytes != @machine.stats().bytes_loaded {
    panic("a replay without pins loads what the trial's machine did")
  }

  costliest = costliest_pin(unpinned, capacity)
  prove unpinned.demands == machine.demands_with(storage.value, [])
  var best = improve(unpinned, capacity, @history, max_tries)

  // The search begins with small pins, which may leave no room for one that would save more.
  if max_tries > 0 and costliest is some(id) {
    alone = measure(demands_with_pin(storage.value, id), capacity, @history)
      else panic("that pin leaves room")
    if alone.words_loaded < best.words_loaded { best = alone }
  }

  Advice {
    pins: pinned_names(storage.value, best.demands),
    bytes_without_pins: unpinned.words_loaded * word_bytes,
    bytes_with_pins: best.words_loaded * word_bytes,
  }
}

fn demands_with_pin(storage: Storage, id: Size) -> List<Demand> {
  require id < storage.names.size
  claim result == machine.demands_with(storage, [storage.names.keys()[id]])

  var demands = machine.demands_of(storage)
  demands[id].is_pinned = true
  demands
}

fn pinned_names(storage: Storage, demands: [Demand]) -> List<Text> {
  proved require ring.have_same_sizes(demands, machine.demands_with(storage, []))
  claim every name in result { storage.names.has(name) }
  claim machine.demands_with(storage, result) == demands

  var pins = List<Text>()
  for id, demand in demands {
    invariant every other in 0..demands.size {
      pins.any(name => storage.names.position(name) == other)
        == (other < id and demands[other].is_pinned)
    }

    if demand.is_pinned { pins.push(storage.name_of(id)) }
  }

  pins
}

// A choice of pins, and how often each procedure is loaded with them.
data Plan { demands: List<Demand>, loads: List<Int>, words_loaded: Int }

// Replays the entries on a new ring. Returns none if the pins leave too little room.
fn measure(take demands: List<Demand>, capacity: Size, recorded: History) -> Plan? {
  proved require recorded.is_closed()
  claim if result is some(plan) {
    plan.demands == old demands
      and plan.loads == loads_for(plan.demands, capacity, recorded.recorded())
      and plan.is_right(capacity, recorded)
  }

  if ring.room_needed(demands) > capacity { return none }

  ring_size = capacity - ring.pinned_words(demands)
  script = Script.new(recorded.phrases, recorded.order, demands)
  counter = script.play(() => LoadCounter.new(demands, ring_size))
  proof history.order_is_whole(recorded)
  proof replay.script_is_faithful(
    load_counter.nothing_counted(demands, ring_size),
    script,
    recorded.phrases,
    recorded.order,
    demands,
  )
  prove counter.counted()
    == load_counter.nothing_counted(demands, ring_size).after(script.entries())
  loads = List.filled_by(demands.size, id => counter.tallies[id].loads + Int(demands[id].is_pinned))
  prove loads == loads_for(demands, capacity, recorded.recorded())
  Plan { words_loaded: total_words(demands, loads), demands, loads }
}

fn total_words(demands: [Demand], loads: [Int]) -> Int {
  claim result == words_in(demands, loads)

  var words = 0
  for id, demand in demands { words += loads[id] * demand.size }
  words
}

// Pins the most promising procedures, and keeps each change that loads less. It tries a batch at a
// time, which doubles while that pays, so that a few tries can find many pins.
fn improve(take start: Plan, capacity: Size, recorded: History, max_tries: Size) -> Plan {
  proved require recorded.is_closed() and start.is_right(capacity, recorded)
  claim result.words_loaded <= old start.words_loaded
  claim result.is_right(capacity, recorded)
  claim ring.have_same_sizes(result.demands, old start.demands)

  var best = start, batch_size = 1, rejected = Set<Size>(), tries_left = max_tries
  var ranked = candidates(best, capacity, rejected), next: Size = 0
  while tries_left > 0 and next < ranked.size {
    batch = ranked[next..].first_items(batch_size)
    tries_left -= 1
    if measure(ring.with_pins(best.demands, batch), capacity, recorded) is some(plan)
        and plan.words_loaded < best.words_loaded {
      (best, batch_size) = (plan, batch.size * 2)
      (ranked, next) = (candidates(best, capacity, rejected), 0)
    } else if batch.size > 1 {
      batch_size = batch.size / 2
    } else {
      // One rejection is usually followed by many, which can be tried together.
      rest = ranked[next + 1..].first_items(tries_left)
      useless = count_useless(best, rest, capacity, recorded)
      rejected.extend(ranked[next..=next + useless])
      next += 1 + useless
      tries_left -= useless
    }
  }

  best
}

// Counts procedures at the start of a list that would save nothing, if each were pinned alone. It
// may stop short.
fn count_useless(best: Plan, ids: [Size], capacity: Size, recorded: History) -> Size {
  claim result <= ids.size

  ring_size = capacity - ring.pinned_words(best.demands)
  if ring_size > ring_lanes.max_ring_size or ids.size < min_lanes { return 0 }

  script = Script.new(recorded.phrases, recorded.order, best.demands)
  var count: Size = 0
  for group in ids.chunks(ring_lanes.lane_count) {
    fitting = group.filter(id => ring.room_needed(ring.with_pins(best.demands, [id])) <= capacity)
    lanes = script.play(() => RingLanes.new(best.demands, ring_size, fitting))
    for id in group {
      if fitting.find(id) is some(lane) {
        pinned = capacity - ring_size + best.demands[id].size
        unpinned = lanes.words_loaded(lane) else return count
        if pinned + unpinned < best.words_loaded { return count }
      }

      count += 1
    }
  }

  count
}

// The procedures that are reloaded and could be pinned. Those that are loaded most often come
// first, since they save the most for each word that they take from the ring.
fn candidates(plan: Plan, capacity: Size, rejected: Set<Size>) -> List<Size> {
  spare = capacity - ring.room_needed(plan.demands)

  // This one may fit without spare room, since the ring no longer has to hold it.
  largest = plan.demands.find_max_by(demand => if demand.is_pinned { 0 } else { demand.size })

  var ids = List<Size>()
  for id, demand in plan.demands {
    may_fit = demand.size <= spare or id == largest
    if plan.loads[id] > 1 and may_fit and not rejected.has(id) { ids.push(id) }
  }

  ids.sort_by_int(id => -plan.loads[id])
  ids
}

// Of the procedures that could be the only pin, the first of those whose loads cost the most.
fn costliest_pin(unpinned: Plan, capacity: Size) -> Size? {
  proved require every demand in unpinned.demands { not demand.is_pinned }
  claim every id: Int {
    is_costliest(unpinned.demands, unpinned.loads, capacity, id) == (result == id)
  }

  Plan { demands, loads, .. } = unpinned
  largest = try demands.find_max_by(demand => demand.size)
  may_pin_largest = ring.room_needed(ring.with_pins(demands, [largest])) <= capacity
  spare = capacity - demands[largest].size

  var costliest: Size? = none, most = 0
  for id, demand in demands {
    invariant if costliest is some(found) {
      found < id and may_pin(demands, capacity, found) and most == words_of(demands, loads, found)
    }

    invariant every other in 0..id {
      cost = words_of(demands, loads, other)
      if may_pin(demands, capacity, other) {
        costliest is some(found) and (cost < most or (cost == most and found <= other))
      }
    }

    fits = if id == largest { may_pin_largest } else { demand.size <= spare }
    cost = loads[id] * demand.size
    if fits and (costliest is none or cost > most) { (costliest, most) = (id, cost) }
  }

  costliest
}

// What the ring's rule says that the recorded runs load, with these pins.
spec fn Trial.bytes_with(self, pins: [Text]) -> Int {
  demands = machine.demands_with(@program.storage.value, pins)
  words_for(demands, @area_bytes / word_bytes, @history.recorded()) * word_bytes
}

spec fn Trial.is_costliest_pin(self, id: Int) -> Bool {
  (demands, capacity) = (machine.demands_with(@program.storage.value, []), @area_bytes / word_bytes)
  is_costliest(demands, loads_for(demands, capacity, @history.recorded()), capacity, id)
}

// Whether, of the procedures that would be accepted as the only pin, this is the first of those
// whose loads cost the most.
spec fn is_costliest(demands: [Demand], loads: [Int], capacity: Int, id: Int) -> Bool {
  may_pin(demands, capacity, id) and every other in 0..demands.size {
    (cost, other_cost) = (words_of(demands, loads, id), words_of(demands, loads, other))
    if may_pin(demands, capacity, other) {
      other_cost < cost or (other_cost == cost and id <= other)
    }
  }
}

spec fn may_pin(demands: [Demand], capacity: Int, id: Int) -> Bool {
  0 <= id < demands.size and ring.leaves_room(ring.with_pin(demands, id), capacity)
}

spec fn words_of(demands: [Demand], loads: [Int], id: Int) -> Int {
  (loads.get(id) else 0) * (demands.get(id)?.size else 0)
}

spec fn words_for(demands: [Demand], capacity: Int, entries: [u32]) -> Int {
  words_in(demands, loads_for(demands, capacity, entries))
}

spec fn words_in(demands: [Demand], loads: [Int]) -> Int {
  range_list(0, demands.size).sum(id => (loads.get(id) else 0) * demands[id].size)
}

// A pinned procedure is loaded once, and the others share the room that's left.
spec fn loads_for(demands: [Demand], capacity: Int, entries: [u32]) -> [Int] {
  opaque

  start = load_counter.nothing_counted(demands, capacity - ring.pinned_size(demands))
  loads = start.after(replay.unpinned(entries, demands)).loads
  range_list(0, demands.size).map(id => loads[id] + Int(demands[id].is_pinned))
}

spec fn Plan.is_right(self, capacity: Int, runs: History) -> Bool {
  ring.leaves_room(@demands, capacity)
    and @words_loaded == words_for(@demands, capacity, runs.recorded())
}
