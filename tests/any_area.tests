import random
import ringvm { Machine, Stats }
import ./plain { PlainMachine }
import ./plain_loader { plain_loader }
import ./samples { Sample, ending_of, menus, new_devices, sample, smallest_area }
import ./sessions { Host, Session, session }

// Makes a sample's runs on both machines, and returns what the real one's loader did.
fn compare(given: Sample, area_bytes: Size, pins: [Text]) -> Stats {
  var machine = Machine.new(given.program, area_bytes, pins), devices = new_devices()
  var model = PlainMachine { source: given.source, devices: new_devices() }
  for run in given.runs {
    ending = ending_of(() => machine.run(run.name, run.arguments, edit devices, run.limits))
    expect ending == model.run(run.name, run.arguments, run.limits)
    expect devices == model.devices and machine.steps == model.steps
    expect pins.all(name => machine.residents().any(resident => resident.name == name))
  }

  (stats, in_ring) = plain_loader(given.program, area_bytes, pins, model.transfers)
  expect machine.stats() == stats
  expect machine.residents().filter(resident => not resident.is_pinned) == in_ring
  stats
}

test "a program gives the plain machine's results with any pins and area" (seed: u64) {
  var rng = random.new(seed)
  given = sample(edit rng)
  pins = given.program.names().filter(_ => rng.chance(0.15))
  smallest = smallest_area(given.program, pins)
  for spare in [0, rng.below(20), rng.below(100), rng.below(400), 1 << 40] {
    _ = compare(given, smallest + spare, pins)
  }

  _ = Machine.new(given.program, smallest - 1, pins) catch refusal {
    is_pins_fault = smallest > smallest_area(given.program, [])
    expect refusal
      == if is_pins_fault { :pins_leave_too_little(smallest) } else { :area_too_small(smallest) }
    return
  }

  panic("an area that's a byte short was accepted")
}

test "some programs give them at every size of area, and really are evicted" {
  var redirected_returns = 0
  for seed in 0..50 {
    var rng = random.new(seed)
    given = sample(edit rng)
    for area_bytes in smallest_area(given.program, [])..=given.program.bytes() by 4 {
      redirected_returns += compare(given, area_bytes, []).redirected_returns
    }
  }

  expect redirected_returns > 5000
}

test "nested menus give them too" (seed: u64) {
  var rng = random.new(seed)
  given = menus(edit rng, 40)
  pins = given.program.names().filter(_ => rng.chance(0.1))
  _ = compare(given, smallest_area(given.program, pins) + rng.below(1000), pins)
}

test "what a refusal says the program needs is the same with any pins" (seed: u64) {
  var rng = random.new(seed)
  program = sample(edit rng).program
  pins = program.names().filter(_ => rng.chance(0.5))
  smallest = smallest_area(program, [])
  for area_bytes in [0, rng.below(smallest), smallest - 1] {
    _ = Machine.new(program, area_bytes, pins) catch refusal {
      expect refusal == :area_too_small(smallest)
      continue
    }

    panic("an area that's too small was accepted")
  }
}

// Like `compare`, for a session. Returns how many times a key found its procedure evicted.
fn compare_session(given: Session, area_bytes: Size, pins: [Text]) -> Int {
  var machine = Machine.new(given.program, area_bytes, pins), host = Host {}, reloads = 0
  for at, event in given.events {
    if event.action is :key(_, _) and event.ending != :not_waiting {
      :begin(name) =
        given.transfers[given.events[at - 1].transfer_count] else panic("a key begins with one")
      reloads += Int(machine.residents().all(resident => resident.name != name))
    }

    host.repeat(edit machine, at, event)
  }

  (stats, in_ring) = plain_loader(given.program, area_bytes, pins, given.transfers)
  residents = machine.residents()
  expect machine.stats() == stats
  expect residents.filter(resident => not resident.is_pinned) == in_ring
  expect residents.filter(resident => resident.is_pinned).map(resident => resident.name) == pins
  reloads
}

test "runs that wait give the plain machine's results with any pins and area" (seed: u64) {
  var rng = random.new(seed)
  given = session(edit rng)
  pins = given.program.names().filter(_ => rng.chance(0.15))
  for spare in [0, rng.below(100), rng.below(400), 1 << 40] {
    _ = compare_session(given, smallest_area(given.program, pins) + spare, pins)
  }
}

test "such runs really are evicted while they wait" {
  var reloads = 0
  for seed in 0..50 {
    var rng = random.new(seed)
    given = session(edit rng)
    for spare in [0, 4 * seed] {
      reloads += compare_session(given, smallest_area(given.program, []) + spare, [])
    }
  }

  expect reloads > 200
}
