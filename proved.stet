// Rules that compare several calls. Nothing calls these, but they're proved.
import ./machine { Limits, Machine, NotWaiting, Progress, Refusal, RunError }
import ./processor { Devices }
import ./program { Program }
import ./ring
import ./trial { Trial }

type Answer = value(Int) | error(RunError) | progress(Progress) | abandoned | not_waiting

// All that a caller sees of a run, apart from what it loaded.
data Results { answer: Answer, devices: Devices, steps: Int }

// Two machines with one program give the same results, whatever their areas, their pins and their
// earlier runs.
pub fn results_are_the_same(
  edit one: Machine,
  edit other: Machine,
  name: Str,
  arguments: [Int],
  devices: Devices,
  limits: Limits,
) -> Bool {
  claim if identical((old one).storage(), (old other).storage()) { result }

  results_of(edit one, name, arguments, devices, limits)
    == results_of(edit other, name, arguments, devices, limits)
}

fn results_of(
  edit machine: Machine,
  name: Str,
  arguments: [Int],
  before: Devices,
  limits: Limits,
) -> Results {
  var devices = copy before
  steps_before = machine.steps
  answer = Answer.value(machine.run(name, arguments, edit devices, limits)) catch error {
    :error(error)
  }

  Results { answer, devices, steps: machine.steps - steps_before }
}

// All that a host can ask of a machine, apart from changing its pins.
pub type Request =
  | run(Text, List<Int>, Limits)
  | begin(Text, List<Int>, Limits)
  | give_key(Int, Int)
  | abandon(Int)

// Two machines with one program and the same waiting runs answer any request alike, and then still
// have the same waiting runs. New machines have none, so their areas and pins never matter.
pub fn dialogues_are_the_same(
  edit one: Machine,
  edit other: Machine,
  request: Request,
  devices: Devices,
) -> Bool {
  claim if identical((old one).storage(), (old other).storage())
      and (old one).has_same_runs(old other) {
    result and identical(one.storage(), other.storage()) and one.has_same_runs(other)
  }

  reply_to(edit one, request, devices) == reply_to(edit other, request, devices)
}

// A key has the same results after any requests about other runs as it would have had before them.
pub fn waiting_run_is_undisturbed(
  machine: Machine,
  number: Int,
  key: Int,
  devices: Devices,
  meanwhile: [(Request, Devices)],
) -> Bool {
  spec checkpoint = machine.checkpoint(number)
  claim if checkpoint is not none { result }

  var quiet = copy machine, busy = copy machine
  for (request, its_devices) in meanwhile {
    invariant if checkpoint is not none { busy.checkpoint(number) == checkpoint }

    if request is (:give_key(named, _) | :abandon(named)) and named == number { continue }
    _ = reply_to(edit busy, request, its_devices)
  }

  reply_to(edit busy, :give_key(number, key), devices)
    == reply_to(edit quiet, :give_key(number, key), devices)
}

// Adding pins changes no answer, whether it succeeds or not. The two machines still have the same
// waiting runs, so by `dialogues_are_the_same` it changes no later answer either.
pub fn added_pins_change_no_answer(
  machine: Machine,
  names: [Text],
  request: Request,
  devices: Devices,
) -> Bool {
  claim result

  var untouched = copy machine, pinned = copy machine
  pinned.add_pins(names) catch _ {}
  dialogues_are_the_same(edit pinned, edit untouched, request, devices)
}

// Nor does taking the pins off.
pub fn removed_pins_change_no_answer(machine: Machine, request: Request, devices: Devices) -> Bool {
  claim result

  var untouched = copy machine, unpinned = copy machine
  unpinned.remove_all_pins()
  dialogues_are_the_same(edit unpinned, edit untouched, request, devices)
}

fn reply_to(edit machine: Machine, request: Request, before: Devices) -> Results {
  var devices = copy before
  steps_before = machine.steps
  answer = answer_to(edit machine, request, edit devices) catch failure {
    match failure {
      RunError(error) => :error(error)
      NotWaiting(_) => :not_waiting
    }
  }

  Results { answer, devices, steps: machine.steps - steps_before }
}

fn answer_to(edit machine: Machine, request: Request, edit devices: Devices) -> Answer {
  match request {
    :run(name, arguments, limits) => :value(machine.run(name, arguments, edit devices, limits))
    :begin(name, arguments, limits) =>
      :progress(machine.begin(name, arguments, edit devices, limits))
    :give_key(number, key) => :progress(machine.give_key(number, key, edit devices))
    :abandon(number) => {
      machine.abandon(number)
      :abandoned
    }
  }
}

// A machine accepts the pins that a trial suggests, whatever runs that has made.
pub fn follow_advice(trial: Trial, max_tries: Size) -> Machine {
  claim succeeds

  Machine.new(trial.program, trial.area_bytes, trial.suggest(max_tries).pins)
}

// Pins get the same refusal, or none, whether some of them are added later or not. That's so even
// in an area that's larger than the machine uses.
pub fn adding_pins_is_like_making(
  program: Program,
  area_bytes: Size,
  earlier: [Text],
  later: [Text],
) -> Bool {
  claim if succeeds { result }

  var in_use = Machine.new(program, area_bytes, earlier)
  proof {
    storage = program.storage.value
    wanted = machine.demands_with(storage, earlier + later)
    prove every name: Text { in_use.pins().has(name) == earlier.has(name) }
    prove machine.demands_with(storage, in_use.pins() + later) == wanted
    prove wanted.sum(demand => Int(demand.size))
      == machine.demands_with(storage, earlier).sum(demand => Int(demand.size))
    ring.everything_fits(wanted)
    prove machine.accepts(storage, in_use.area_bytes(), in_use.pins() + later)
      == machine.accepts(storage, area_bytes, earlier + later)
    prove machine.first_unknown(storage, earlier + later) == machine.first_unknown(storage, later)
  }

  refusal_from(() => in_use.add_pins(later))
    == refusal_from(() => { _ = Machine.new(program, area_bytes, earlier + later) })
}

// Once its pins are off, a machine has just the ring of a new one with its program and area. Any
// pins then get the same refusal from both, or none.
pub fn removing_pins_is_like_making(
  edit used: Machine,
  program: Program,
  area_bytes: Size,
  pins: [Text],
) -> Bool {
  claim if succeeds
      and identical((old used).storage(), program.storage.value)
      and (old used).area_bytes() == machine.area_used(program.storage.value, area_bytes) {
    result
  }

  var fresh = Machine.new(program, area_bytes)
  used.remove_all_pins()
  used.ring() == fresh.ring()
    and refusal_from(() => used.add_pins(pins)) == refusal_from(() => fresh.add_pins(pins))
}

fn refusal_from(act: fn() fails Refusal) -> Refusal? {
  act() catch refusal { return refusal }
  none
}
