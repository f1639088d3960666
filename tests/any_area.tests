import random { Rng }
import ringvm { Machine, Program, Refusal, Stats }
import ./plain { PlainMachine }
import ./plain_loader { PlainLoader, plain_loader }
import ./samples { Sample, ending_of, menus, new_devices, sample, smallest_area }
import ./sessions { Host, Session, session }

fn some_pins(edit rng: Rng, program: Program) -> List<Text> {
  program.names().filter(_ => rng.chance(0.15))
}

// Makes a sample's runs on both machines, and returns what the real one's loader did.
fn compare(given: Sample, area_bytes: Size, pins: [Text]) -> Stats {
  var machine = Machine.new(given.program, area_bytes, pins), devices = new_devices()
  var model = PlainMachine { source: given.source, devices: new_devices() }
  for run in given.runs {
    ending = ending_of(() => :value(machine.run(run.name, run.arguments, edit devices, run.limits)))
    expect ending == model.run(run.name, run.arguments, run.limits)
    expect devices == model.devices and machine.steps == model.steps
    expect pins.all(name => machine.residents().any(resident => resident.name == name))
  }

  (stats, in_ring) = plain_loader(given.program, area_bytes, pins, model.transfers)
  expect machine.stats() == stats
  expect machine.residents().filter(resident => not resident.is_pinned) == in_ring
  stats
}

test "a program gives the plain machine's results with any pins and area" (seed: u64) {
  var rng = random.new(seed)
  given = sample(edit rng)
  pins = some_pins(edit rng, given.program)
  smallest = smallest_area(given.program, pins)
  for spare in [0, rng.below(20), rng.below(100), rng.below(400), 1 << 40] {
    _ = compare(given, smallest + spare, pins)
  }

  _ = Machine.new(given.program, smallest - 1, pins) catch refusal {
    is_pins_fault = smallest > smallest_area(given.program, [])
    expect refusal
      == if is_pins_fault { :pins_leave_too_little(smallest) } else { :area_too_small(smallest) }
    return
  }

  panic("an area that's a byte short was accepted")
}

test "some programs give them at every size of area, and really are evicted" {
  var redirected_returns = 0
  for seed in 0..50 {
    var rng = random.new(seed)
    given = sample(edit rng)
    for area_bytes in smallest_area(given.program, [])..=given.program.bytes() by 4 {
      redirected_returns += compare(given, area_bytes, []).redirected_returns
    }
  }

  expect redirected_returns > 5000
}

test "nested menus give them too" (seed: u64) {
  var rng = random.new(seed)
  given = menus(edit rng, 40)
  pins = given.program.names().filter(_ => rng.chance(0.1))
  _ = compare(given, smallest_area(given.program, pins) + rng.below(1000), pins)
}

test "what a refusal says the program needs is the same with any pins" (seed: u64) {
  var rng = random.new(seed)
  program = sample(edit rng).program
  pins = program.names().filter(_ => rng.chance(0.5))
  smallest = smallest_area(program, [])
  for area_bytes in [0, rng.below(smallest), smallest - 1] {
    _ = Machine.new(program, area_bytes, pins) catch refusal {
      expect refusal == :area_too_small(smallest)
      continue
    }

    panic("an area that's too small was accepted")
  }
}

// The chances that pins are added, and that they're all taken off, before each event of a session.
data PinChanges { adding: F64 = 0.0, removing: F64 = 0.0 }

// How often a session met each of the cases that are hard to get right.
data HardCases { keys_that_reload: Int = 0, pins_that_evict: Int = 0, pins_too_large: Int = 0 }

fn refusal_from(add_pins: fn() fails Refusal) -> Refusal? {
  add_pins() catch refusal { return refusal }
  none
}

// Like `compare`, for a session on a machine with these pins and this many bytes to spare. It
// compares the loaders after every event and every change of pins.
fn compare_session(
  edit rng: Rng,
  given: Session,
  pins: [Text],
  spare: Size,
  changes: PinChanges = PinChanges {},
) -> HardCases {
  names = given.program.names()
  area_bytes = smallest_area(given.program, pins) + spare
  var machine = Machine.new(given.program, area_bytes, pins), host = Host {}
  var model = PlainLoader.new(given.program, area_bytes, pins), followed = 0, met = HardCases {}
  for at, event in given.events {
    if rng.chance(changes.removing) {
      model.remove_all_pins()
      machine.remove_all_pins()
      expect machine.stats() == model.stats and machine.residents() == []
    }

    while rng.chance(changes.adding) {
      // A number past the last procedure's gives a name that's no procedure's.
      added = List.filled_by(rng.below(4), _ => "p{rng.below(names.size + 2)}")
      evictions = model.stats.evictions
      refusal = refusal_from(() => model.add_pins(added))
      expect refusal_from(() => machine.add_pins(added)) == refusal
      expect machine.stats() == model.stats and machine.residents() == model.residents
      met.pins_that_evict += Int(model.stats.evictions > evictions)
      met.pins_too_large += Int(refusal is some(:pins_leave_too_little(_)))
    }

    if event.action is :key(_, _) and event.ending != :not_waiting {
      :begin(name) = given.transfers[followed] else panic("a key begins with one")
      met.keys_that_reload += Int(machine.residents().all(resident => resident.name != name))
    }

    host.repeat_on_machine(edit machine, at, event)
    for transfer in given.transfers[followed..event.transfer_count] { model.follow(transfer) }
    followed = event.transfer_count
    expect machine.stats() == model.stats and machine.residents() == model.residents
  }

  if changes == PinChanges {} {
    pinned = machine.residents().filter(resident => resident.is_pinned)
    expect pinned.map(resident => resident.name) == pins
  }

  met
}

test "runs that wait give the plain machine's results with any pins and area" (seed: u64) {
  var rng = random.new(seed)
  given = session(edit rng)
  pins = some_pins(edit rng, given.program)
  for spare in [0, rng.below(100), rng.below(400), 1 << 40] {
    _ = compare_session(edit rng, given, pins, spare)
  }
}

test "such runs really are evicted while they wait" {
  var reloads = 0
  for seed in 0..50 {
    var rng = random.new(seed)
    given = session(edit rng)
    for spare in [0, 4 * seed] {
      reloads += compare_session(edit rng, given, [], spare).keys_that_reload
    }
  }

  expect reloads > 200
}

test "pins that are added during a session change only what's loaded" (seed: u64) {
  var rng = random.new(seed)
  given = session(edit rng)
  for spare in [0, rng.below(100), rng.below(400), 1 << 40] {
    pins = some_pins(edit rng, given.program)
    _ = compare_session(edit rng, given, pins, spare, PinChanges { adding: 0.15 })
  }
}

test "so do pins that are taken off, and added again" (seed: u64) {
  var rng = random.new(seed)
  given = session(edit rng)
  for spare in [0, rng.below(100), rng.below(400), 1 << 40] {
    pins = some_pins(edit rng, given.program)
    _ = compare_session(edit rng, given, pins, spare, PinChanges { adding: 0.15, removing: 0.1 })
  }
}

test "such pins really do evict, and really are refused" {
  counts = List.filled_by(100, seed => {
    var rng = random.new(seed)
    given = session(edit rng)
    pins = some_pins(edit rng, given.program)
    compare_session(edit rng, given, pins, 4 * seed, PinChanges { adding: 0.15 })
  })

  expect counts.sum(met => met.pins_that_evict) > 100
  expect counts.sum(met => met.pins_too_large) > 100
}
