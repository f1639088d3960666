import random { Rng }
import ./history { History }
import ./load_counter { LoadCounter }
import ./ring { Ring }

data Case { demands: List<Demand>, capacity: Size, entries: List<u32>, recorded: History }

// Procedures of very different sizes, so that the head often skips some, and visits that favor the
// first ones.
fn any_case(edit rng: Rng, max_entries: Int) -> Case {
  demands = List.filled_by(1 + rng.below(60), _ => {
    Demand { size: 1 + rng.below(if rng.chance(0.2) { 60 } else { 6 }), is_pinned: rng.chance(0.1) }
  })

  entries = List.filled_by(rng.below(max_entries), _ => u32(rng.below(1 + rng.below(demands.size))))
  var recorded = History.new()
  for id in entries {
    if rng.chance(0.6) { recorded.return_to(id) } else { recorded.call(id) }
  }

  recorded.end_run()
  capacity = ring.room_needed(demands) + rng.below(1 + rng.below(400))
  Case { demands, capacity, entries, recorded }
}

fn Case.script(self) -> Script { Script.new(@recorded.phrases, @recorded.order, @demands) }

fn Case.ring_size(self) -> Size { @capacity - ring.pinned_words(@demands) }

// How often a real ring loads each procedure that isn't pinned.
fn Case.real_loads(self, demands: [Demand]) -> List<Int> {
  var layout = Ring.new(demands, @capacity) else panic("there's room")
  var loads = List.filled(demands.size, 0), evicted = List<Size>()
  for id in @entries {
    if layout.slots[id].address is none {
      _ = layout.admit(id, edit evicted)
      loads[id] += 1
    }
  }

  loads
}

// Short parts have too little warm-up to guess right, and long ones often have enough.
test "a replay counts what a real ring loads, however it's divided" (seed: u64) {
  var rng = random.new(seed)
  case = any_case(edit rng, each(20, 10_000))
  real = case.real_loads(case.demands)
  for min_part_size in [1, 1000, usual_min_part_size] {
    counter = case.script().play(LoadCounter.new(case.demands, case.ring_size()), min_part_size)
    expect counter.tallies.map(tally => tally.loads) == real
  }
}
