// Looks for pins that would have made a trial's runs load less. Sizes and costs are in words.
//
// The order in which control enters procedures doesn't depend on the pins. So the program runs just
// once, and each set of pins is measured exactly, by replaying that order on a model of the ring.
import ./history { History }
import ./load_counter { LoadCounter }
import ./replay { Script }
import ./ring { Demand }
import ./ring_lanes { RingLanes }

// With fewer pins than this to try, it's quicker to measure them one at a time.
const min_lanes = 3

// A choice of pins, and how often each procedure is loaded with them.
pub data Plan { demands: List<Demand>, loads: List<Int>, words_loaded: Int }

// The search's plan, unless the costliest pin alone loads less. The search begins with small pins,
// which may leave no room for a large one that would save more.
pub fn best_plan(unpinned: Plan, capacity: Size, recorded: History, max_tries: Size) -> Plan {
  spec demands = unpinned.demands

  proved require recorded.is_closed() and unpinned.is_right(capacity, recorded)
  proved require every demand in unpinned.demands { not demand.is_pinned }
  claim result.is_right(capacity, recorded) and ring.have_same_sizes(result.demands, demands)
  claim result.words_loaded <= unpinned.words_loaded
  claim every id in 0..demands.size {
    if max_tries > 0 and is_costliest(demands, unpinned.loads, capacity, id) {
      result.words_loaded
        <= cost_of_replay(ring.with_pin(demands, id), capacity, recorded.recorded())
    }
  }

  if max_tries == 0 { return unpinned }
  searched = improve(unpinned, capacity, recorded, max_tries)
  id = costliest_pin(unpinned, capacity) else return searched
  alone = measure(ring.with_pins(unpinned.demands, [id]), capacity, recorded)
    else panic("that pin leaves room")
  if alone.words_loaded < searched.words_loaded { alone } else { searched }
}

// Replays the entries on a new ring. Returns none if the pins leave too little room.
pub fn measure(take demands: List<Demand>, capacity: Size, recorded: History) -> Plan? {
  proved require recorded.is_closed()
  claim if result is some(plan) {
    plan.demands == old demands
      and plan.loads == loads_in_replay(plan.demands, capacity, recorded.recorded())
      and plan.is_right(capacity, recorded)
  }

  if ring.room_needed(demands) > capacity { return none }

  ring_size = capacity - ring.pinned_words(demands)
  script = Script.new(recorded.phrases, recorded.order, demands)
  counter = script.play(() => LoadCounter.new(demands, ring_size))
  proof history.order_is_whole(recorded)
  proof replay.script_is_faithful(
    load_counter.nothing_counted(demands, ring_size),
    script,
    recorded.phrases,
    recorded.order,
    demands,
  )
  prove counter.counted()
    == load_counter.nothing_counted(demands, ring_size).after(script.entries())
  loads = List.filled_by(demands.size, id => counter.tallies[id].loads + Int(demands[id].is_pinned))
  prove loads == loads_in_replay(demands, capacity, recorded.recorded())
  Plan { words_loaded: total_cost(demands, loads), demands, loads }
}

fn total_cost(demands: [Demand], loads: [Int]) -> Int {
  claim result == cost_of_all(demands, loads)

  var words = 0
  for id, demand in demands { words += loads[id] * demand.size }
  words
}

// Pins the most promising procedures, and keeps each change that loads less. It tries a batch at a
// time, which doubles while that pays, so that a few tries can find many pins.
fn improve(take start: Plan, capacity: Size, recorded: History, max_tries: Size) -> Plan {
  proved require recorded.is_closed() and start.is_right(capacity, recorded)
  claim result.words_loaded <= old start.words_loaded
  claim result.is_right(capacity, recorded)
  claim ring.have_same_sizes(result.demands, old start.demands)

  var best = start, batch_size = 1, rejected = Set<Size>(), tries_left = max_tries
  var ranked = candidates(best, capacity, rejected), next: Size = 0
  while tries_left > 0 and next < ranked.size {
    batch = ranked[next..].first_items(batch_size)
    tries_left -= 1
    if measure(ring.with_pins(best.demands, batch), capacity, recorded) is some(plan)
        and plan.words_loaded < best.words_loaded {
      (best, batch_size) = (plan, batch.size * 2)
      (ranked, next) = (candidates(best, capacity, rejected), 0)
    } else if batch.size > 1 {
      batch_size = batch.size / 2
    } else {
      // One rejection is usually followed by many, which can be tried together.
      rest = ranked[next + 1..].first_items(tries_left)
      useless = count_useless(best, rest, capacity, recorded)
      rejected.extend(ranked[next..=next + useless])
      next += 1 + useless
      tries_left -= useless
    }
  }

  best
}

// Counts procedures at the start of a list that would save nothing, if each were pinned alone. It
// may stop short.
fn count_useless(best: Plan, ids: [Size], capacity: Size, recorded: History) -> Size {
  claim result <= ids.size

  ring_size = capacity - ring.pinned_words(best.demands)
  if ring_size > ring_lanes.max_ring_size or ids.size < min_lanes { return 0 }

  script = Script.new(recorded.phrases, recorded.order, best.demands)
  var count: Size = 0
  for group in ids.chunks(ring_lanes.lane_count) {
    fitting = group.filter(id => ring.room_needed(ring.with_pins(best.demands, [id])) <= capacity)
    lanes = script.play(() => RingLanes.new(best.demands, ring_size, fitting))
    for id in group {
      if fitting.find(id) is some(lane) {
        pinned = capacity - ring_size + best.demands[id].size
        unpinned = lanes.words_loaded(lane) else return count
        if pinned + unpinned < best.words_loaded { return count }
      }

      count += 1
    }
  }

  count
}

// The procedures that are reloaded and may fit as pins. Those that are loaded most often come
// first, since they save the most for each word that they take from the ring.
fn candidates(plan: Plan, capacity: Size, rejected: Set<Size>) -> List<Size> {
  spare = capacity - ring.room_needed(plan.demands)

  // This one may fit without spare room, since the ring no longer has to hold it. Unlike
  // `costliest_pin`, this leaves it to `measure` to find out. That takes a try even if it doesn't
  // fit, so an exact test here would change the advice.
  largest = plan.demands.find_max_by(demand => if demand.is_pinned { 0 } else { demand.size })

  var ids = List<Size>()
  for id, demand in plan.demands {
    may_fit = demand.size <= spare or id == largest
    if plan.loads[id] > 1 and may_fit and not rejected.has(id) { ids.push(id) }
  }

  ids.sort_by_int(id => -plan.loads[id])
  ids
}

// Of the procedures that could be the only pin, the first of those whose loads cost the most.
//
// Unlike `candidates`, this has to know whether the largest really fits. Only one pin is measured,
// so one that didn't fit would hide the costliest that does.
fn costliest_pin(unpinned: Plan, capacity: Size) -> Size? {
  proved require every demand in unpinned.demands { not demand.is_pinned }
  claim every id: Int {
    is_costliest(unpinned.demands, unpinned.loads, capacity, id) == (result == id)
  }

  Plan { demands, loads, .. } = unpinned
  largest = try demands.find_max_by(demand => demand.size)
  may_pin_largest = ring.room_needed(ring.with_pins(demands, [largest])) <= capacity
  spare = capacity - demands[largest].size

  var costliest: Size? = none, most = 0
  for id, demand in demands {
    invariant if costliest is some(found) {
      found < id
        and may_pin(demands, capacity, found)
        and most == cost_of_procedure(demands, loads, found)
    }

    invariant every other in 0..id {
      cost = cost_of_procedure(demands, loads, other)
      if may_pin(demands, capacity, other) {
        costliest is some(found) and (cost < most or (cost == most and found <= other))
      }
    }

    fits = if id == largest { may_pin_largest } else { demand.size <= spare }
    cost = loads[id] * demand.size
    if fits and (costliest is none or cost > most) { (costliest, most) = (id, cost) }
  }

  costliest
}

// Whether, of the procedures that would be accepted as the only pin, this is the first of those
// whose loads cost the most.
pub spec fn is_costliest(demands: [Demand], loads: [Int], capacity: Int, id: Int) -> Bool {
  may_pin(demands, capacity, id) and every other in 0..demands.size {
    (cost, other_cost) =
      (cost_of_procedure(demands, loads, id), cost_of_procedure(demands, loads, other))
    if may_pin(demands, capacity, other) {
      other_cost < cost or (other_cost == cost and id <= other)
    }
  }
}

spec fn may_pin(demands: [Demand], capacity: Int, id: Int) -> Bool {
  0 <= id < demands.size and ring.leaves_room(ring.with_pin(demands, id), capacity)
}

// The words that one procedure's loads come to.
spec fn cost_of_procedure(demands: [Demand], loads: [Int], id: Int) -> Int {
  (loads.get(id) else 0) * (demands.get(id)?.size else 0)
}

// The same for all the procedures together.
spec fn cost_of_all(demands: [Demand], loads: [Int]) -> Int {
  range_list(0, demands.size).sum(id => (loads.get(id) else 0) * demands[id].size)
}

// The words that a new ring with these pins loads, as control enters these procedures.
pub spec fn cost_of_replay(demands: [Demand], capacity: Int, entries: [u32]) -> Int {
  cost_of_all(demands, loads_in_replay(demands, capacity, entries))
}

// A pinned procedure is loaded once, and the others share the room that's left.
pub spec fn loads_in_replay(demands: [Demand], capacity: Int, entries: [u32]) -> [Int] {
  opaque

  start = load_counter.nothing_counted(demands, capacity - ring.pinned_size(demands))
  loads = start.after(replay.unpinned(entries, demands)).loads
  range_list(0, demands.size).map(id => loads[id] + Int(demands[id].is_pinned))
}

pub spec fn Plan.is_right(self, capacity: Int, runs: History) -> Bool {
  ring.leaves_room(@demands, capacity)
    and @words_loaded == cost_of_replay(@demands, capacity, runs.recorded())
}
