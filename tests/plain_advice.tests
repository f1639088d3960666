// A slow, plain search for pins, to compare a trial's with. It keeps every transfer, and measures
// one set of pins at a time, by searching all that's loaded.
import ringvm { Advice, Program }
import ./plain { Transfer }

data Day { sizes: List<Int>, area_bytes: Int, entries: List<Int> }
data Plan { pins: List<Int>, loads: List<Int>, bytes: Int }

pub fn plain_advice(
  program: Program,
  area_bytes: Int,
  transfers: [Transfer],
  tries: Int,
) -> Advice {
  names = program.names()
  day = Day {
    sizes: names.map(name => program.bytes_of(name) else panic("it's one of the program's names")),
    area_bytes,
    entries: transfers.map(transfer => match transfer {
      :begin(to) | :call(_, _, to) | :return_to(to) => names.find(to) else panic("it ran")
    }),
  }

  unpinned = day.measure([]) else panic("the trial accepted this area")
  var best = unpinned, batch_size = 1, rejected = List<Int>()
  for _ in 0..tries {
    ranked = day.candidates(best).filter(id => not rejected.has(id))
    batch = ranked.first_items(batch_size).list()
    if batch.is_empty() { break }

    if day.measure(best.pins + batch) is some(plan) and plan.bytes < best.bytes {
      best = plan
      batch_size = batch.size * 2
    } else if batch.size > 1 {
      batch_size = batch.size / 2
    } else {
      rejected.push(batch[0])
    }
  }

  if tries > 0 and day.costliest_alone(unpinned) is some(plan) and plan.bytes < best.bytes {
    best = plan
  }

  Advice {
    pins: best.pins.sorted().map(id => names[id]),
    bytes_without_pins: unpinned.bytes,
    bytes_with_pins: best.bytes,
  }
}

fn Day.unpinned_sizes(self, pins: [Int]) -> List<Int> {
  List.filled_by(@sizes.size, id => if pins.has(id) { 0 } else { @sizes[id] })
}

fn Day.spare_bytes(self, pins: [Int]) -> Int {
  @area_bytes - pins.sum(id => @sizes[id]) - (@unpinned_sizes(pins).max() else 0)
}

fn Day.candidates(self, plan: Plan) -> List<Int> {
  spare = @spare_bytes(plan.pins)
  largest = @unpinned_sizes(plan.pins).find_max_by(size => size)
  List
    .filled_by(@sizes.size, id => id)
    .filter(id => plan.loads[id] > 1 and (@sizes[id] <= spare or id == largest))
    .sorted_by(id => -plan.loads[id])
}

fn Day.costliest_alone(self, unpinned: Plan) -> Plan? {
  by_cost = List
    .filled_by(@sizes.size, id => id)
    .filter(id => @spare_bytes([id]) >= 0)
    .sorted_by(id => -unpinned.loads[id] * @sizes[id])
  @measure([try by_cost.first()])
}

fn Day.measure(self, pins: [Int]) -> Plan? {
  if @spare_bytes(pins) < 0 { return none }

  ring_start = pins.sum(id => @sizes[id])
  var loads = List.filled_by(@sizes.size, id => Int(pins.has(id)))
  var bytes = ring_start, head = ring_start, loaded = List<(Int, Int)>()
  for id in @entries {
    if pins.has(id) or loaded.any(((other, _)) => other == id) { continue }
    from = if head + @sizes[id] <= @area_bytes { head } else { ring_start }
    head = from + @sizes[id]
    loaded.retain(((other, at)) => at + @sizes[other] <= from or head <= at)
    loaded.push((id, from))
    loads[id] += 1
    bytes += @sizes[id]
  }

  Plan { pins, loads, bytes }
}
