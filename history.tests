import random

fn History.entries(self) -> List<u32> {
  var entries = List<u32>(), number = 0
  for byte in @order {
    number = number * 128 + byte % 128
    if byte < 128 { entries.extend(@phrases.get(replace(edit number, 0))) }
  }

  entries
}

test "a job that's repeated is kept once, and then takes a byte" {
  var history = History.new()
  for _ in 0..10 {
    history.begin_run(0)
    for _ in 0..100 {
      history.call(1)
      history.call(2)
      history.return_to(1)
      history.return_to(0)
    }

    history.end_run()
  }

  expect history.phrases == Phrases { ids: [0, 1, 2, 1, 0, 1, 2, 1, 0], bounds: [0, 5, 9] }
  expect history.order.size == 1000
}

fn read_back(seed: u64, id_count: Int, return_chance: F64, run_size: Int) -> History {
  var rng = random.new(seed), history = History.new(), entries = List<u32>()
  for _ in 0..4 {
    first = u32(rng.below(id_count))
    history.begin_run(first)
    if first != entries.last() { entries.push(first) }
    for _ in 0..rng.below(run_size) {
      id = u32(rng.below(id_count))
      if rng.chance(return_chance) { history.return_to(id) } else { history.call(id) }
      entries.push(id)
    }

    history.end_run()
    expect history.entries() == entries
  }

  history
}

test "entries are read back as they were recorded" (seed: u64) {
  _ = read_back(seed, each(2, 1000), each(0.0, 0.6), 600)
}

test "so they are when a phrase's number takes three bytes" {
  expect read_back(1, 1000, 0.6, 100_000).phrases.count() > 128 * 128
}
