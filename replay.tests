import random { Rng }
import ./history { History }
import ./load_counter { LoadCounter }
import ./ring { Ring }
import ./ring_lanes { RingLanes }

data Case { demands: List<Demand>, capacity: Size, entries: List<u32>, recorded: History }

// The procedures have very different sizes, so that the head often skips some.
fn any_case(edit rng: Rng, max_entries: Int) -> Case {
  demands = List.filled_by(1 + rng.below(60), _ => {
    Demand {
      size: u32(1 + rng.below(if rng.chance(0.2) { 60 } else { 6 })),
      is_pinned: rng.chance(0.1),
    }
  })

  capacity = ring.room_needed(demands) + rng.below(1 + rng.below(400))
  entry_count = rng.below(max_entries)
  case_of(edit rng, demands, capacity, entry_count)
}

// Makes entries that favor the first procedures.
fn case_of(edit rng: Rng, take demands: List<Demand>, capacity: Size, entry_count: Size) -> Case {
  entries = List.filled_by(entry_count, _ => u32(rng.below(1 + rng.below(demands.size))))
  var recorded = History.new()
  for id in entries {
    if rng.chance(0.6) { recorded.return_to(id) } else { recorded.call(id) }
  }

  recorded.end_run()
  Case { demands, capacity, entries, recorded }
}

fn Case.script(self) -> Script { Script.new(@recorded.phrases, @recorded.order, @demands) }

fn Case.ring_size(self) -> Size { @capacity - ring.pinned_words(@demands) }

// How often a real ring loads each procedure that isn't pinned.
fn Case.real_loads(self, demands: [Demand]) -> List<Int> {
  var real_ring = Ring.new(demands, @capacity) else panic("there's room")
  var loads = List.filled(demands.size, 0)
  for id in @entries {
    if real_ring.slots[id].address == ring.absent {
      _ = real_ring.admit(id, (_, _, _) => {})
      loads[id] += 1
    }
  }

  loads
}

test "a script leaves out the pinned procedures, and any that then follows itself" {
  demands = [false, true, false].map(is_pinned => Demand { size: 1, is_pinned })
  recorded = Phrases { ids: [0, 1, 0, 2, 2, 0], bounds: [0, 6] }
  expect Script.new(recorded, [0], demands).phrases.get(0) == [0, 2, 0]
}

// Short parts have too little warm-up to guess right, and long ones often have enough.
test "a replay counts what a real ring loads, however it's divided" (seed: u64) {
  var rng = random.new(seed)
  case = any_case(edit rng, each(20, 10_000))
  real = case.real_loads(case.demands)
  for min_part_size in [1, 1000, usual_min_part_size] {
    counter =
      case.script().play(() => LoadCounter.new(case.demands, case.ring_size()), min_part_size)
    expect counter.tallies.map(tally => tally.loads) == real
  }
}

test "so does each lane, with its own pin" (seed: u64) {
  var rng = random.new(seed)
  case = any_case(edit rng, each(20, 1500))
  case.compare_lanes([1, usual_min_part_size])
}

fn Case.compare_lanes(self, min_part_sizes: [Size]) {
  ids = List
    .filled_by(@demands.size, id => Size(id))
    .filter(id => {
      not @demands[id].is_pinned and ring.room_needed(ring.with_pins(@demands, [id])) <= @capacity
    })
    .first_items(ring_lanes.lane_count)
    .list()

  real = ids.map(pin => {
    var words = 0
    for id, loads in @real_loads(ring.with_pins(@demands, [pin])) {
      words += loads * @demands[id].size
    }

    words
  })

  for min_part_size in min_part_sizes {
    lanes = @script().play(() => RingLanes.new(@demands, @ring_size(), ids), min_part_size)
    expect List.filled_by(ids.size, lane => lanes.words_loaded(lane))
      == real.map(words => some(words))
  }
}

test "lanes' parts are joined when their warm-ups guess right" {
  var rng = random.new(each(0..3))
  demands = List.filled_by(12, _ => Demand { size: u32(1 + rng.below(12)), is_pinned: false })
  case_of(edit rng, demands, 30, 12_000).compare_lanes([2000])
}

test "lanes have room for the largest ring that they accept" {
  var rng = random.new(1)
  largest = ring_lanes.max_ring_size
  demands = [largest, largest / 2, largest / 2, 1, 1].map(size => Demand {
    size: u32(size),
    is_pinned: false,
  })

  case_of(edit rng, demands, largest, 500).compare_lanes([usual_min_part_size])
  case_of(edit rng, demands[1..].list(), largest, 500).compare_lanes([usual_min_part_size])
}

// With the first procedure pinned, a lane wraps at every entry, while the others hold the rest.
test "lanes that give up in any one part have no figures" {
  demands =
    List.filled_by(2001, id => Demand { size: if id == 0 { 1999 } else { 1 }, is_pinned: false })
  costly_part = each(0..4)
  var recorded = History.new()
  for part in 0..4 {
    for n in 0..20_000 {
      recorded.call(u32(if part == costly_part and n < 4000 { 1 + n % 2000 } else { 0 }))
    }
  }

  recorded.end_run()
  script = Script.new(recorded.phrases, recorded.order, demands)
  lanes = script.play(() => RingLanes.new(demands, 2000, [0]), each(1, usual_min_part_size))
  expect lanes.words_loaded(0) is none

  var later = RingLanes.new(demands, 2000, [0])
  later.add_counts(lanes)
  expect later.words_loaded(0) is none
}
