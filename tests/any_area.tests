import random
import ringvm { Machine, Program, Resident, Stats }
import ./plain { PlainMachine, Transfer }
import ./samples { Sample, ending_of, menus, new_devices, sample, smallest_area }

// Makes a sample's runs on both machines, and returns what the real one's loader did.
fn compare(given: Sample, area_bytes: Size, pins: [Text]) -> Stats {
  var machine = Machine.new(given.program, area_bytes, pins), devices = new_devices()
  var model = PlainMachine { source: given.source, devices: new_devices() }
  for run in given.runs {
    ending = ending_of(() => machine.run(run.name, run.arguments, edit devices, run.limits))
    expect ending == model.run(run.name, run.arguments, run.limits)
    expect devices == model.devices and machine.steps == model.steps
    expect pins.all(name => machine.residents().any(resident => resident.name == name))
  }

  (stats, in_ring) = plain_loader(given.program, area_bytes, pins, model.transfers)
  expect machine.stats() == stats
  expect machine.residents().filter(resident => not resident.is_pinned) == in_ring
  stats
}

// Works out what the loader should have done, and what it should have left in the ring, by
// searching all that's loaded at every transfer.
fn plain_loader(
  program: Program,
  area_bytes: Size,
  pins: [Text],
  transfers: [Transfer],
) -> (Stats, List<Resident>) {
  ring_start = pins.sum(name => size_of(program, name))
  var stats = Stats { loads: pins.size, bytes_loaded: ring_start }, head = ring_start
  var spans = Map<Text, (Int, Int)>(), direct_calls = List<Transfer>()
  for transfer in transfers {
    name = match transfer {
      :begin(to) | :call(_, _, to) | :return_to(to) => to
    }

    if transfer is :call(_, _, _) and not direct_calls.has(transfer) {
      stats.indirect_calls += 1
      direct_calls.push(transfer)
    }

    if pins.has(name) or spans.has(name) { continue }
    size = size_of(program, name)
    from = if head + size <= area_bytes { head } else { ring_start }
    head = from + size
    for other, (start, end) in copy spans {
      if end <= from or head <= start { continue }
      spans.swap_remove(other)
      direct_calls.retain(
        call => call is :call(caller, _, callee) and caller != other and callee != other
      )
      stats.evictions += 1
    }

    spans[name] = (from, head)
    stats.loads += 1
    stats.bytes_loaded += size
    if transfer is :return_to(_) { stats.redirected_returns += 1 }
  }

  in_ring = spans.map((name, (start, end)) => {
    Resident { name, offset: start, size: end - start, is_pinned: false }
  })

  (stats, in_ring.sorted_by(resident => resident.offset))
}

fn size_of(program: Program, name: Str) -> Int {
  program.bytes_of(name) else panic("it's one of the program's names")
}

test "a program gives the plain machine's results with any pins and area" (seed: u64) {
  var rng = random.new(seed)
  given = sample(edit rng)
  pins = given.program.names().filter(_ => rng.chance(0.15))
  smallest = smallest_area(given.program, pins)
  for spare in [0, rng.below(20), rng.below(100), rng.below(400), 1 << 40] {
    _ = compare(given, smallest + spare, pins)
  }

  _ = Machine.new(given.program, smallest - 1, pins) catch refusal {
    is_pins_fault = smallest > smallest_area(given.program, [])
    expect refusal
      == if is_pins_fault { :pins_leave_too_little(smallest) } else { :area_too_small(smallest) }
    return
  }

  panic("an area that's a byte short was accepted")
}

test "some programs give them at every size of area, and really are evicted" {
  var redirected_returns = 0
  for seed in 0..50 {
    var rng = random.new(seed)
    given = sample(edit rng)
    for area_bytes in smallest_area(given.program, [])..=given.program.bytes() by 4 {
      redirected_returns += compare(given, area_bytes, []).redirected_returns
    }
  }

  expect redirected_returns > 5000
}

test "nested menus give them too" (seed: u64) {
  var rng = random.new(seed)
  given = menus(edit rng, 40)
  pins = given.program.names().filter(_ => rng.chance(0.1))
  _ = compare(given, smallest_area(given.program, pins) + rng.below(1000), pins)
}

test "what a refusal says the program needs is the same with any pins" (seed: u64) {
  var rng = random.new(seed)
  program = sample(edit rng).program
  pins = program.names().filter(_ => rng.chance(0.5))
  smallest = smallest_area(program, [])
  for area_bytes in [0, rng.below(smallest), smallest - 1] {
    _ = Machine.new(program, area_bytes, pins) catch refusal {
      expect refusal == :area_too_small(smallest)
      continue
    }

    panic("an area that's too small was accepted")
  }
}
