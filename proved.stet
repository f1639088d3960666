// Rules that compare several calls. Nothing calls these, but they're proved.
import ./machine { Limits, Machine, RunError }
import ./processor { Devices }
import ./trial { Trial }

type Answer = value(Int) | error(RunError)

// All that a caller sees of a run, apart from what it loaded.
data Results { answer: Answer, devices: Devices, steps: Int }

// Two machines with one program give the same results, whatever their areas, their pins and their
// earlier runs.
pub fn results_are_the_same(
  edit one: Machine,
  edit other: Machine,
  name: Str,
  arguments: [Int],
  devices: Devices,
  limits: Limits,
) -> Bool {
  claim if identical((old one).storage(), (old other).storage()) { result }

  results_of(edit one, name, arguments, devices, limits)
    == results_of(edit other, name, arguments, devices, limits)
}

fn results_of(
  edit machine: Machine,
  name: Str,
  arguments: [Int],
  before: Devices,
  limits: Limits,
) -> Results {
  var devices = copy before
  steps_before = machine.steps
  answer = Answer.value(machine.run(name, arguments, edit devices, limits)) catch error {
    :error(error)
  }

  Results { answer, devices, steps: machine.steps - steps_before }
}

// A machine accepts the pins that a trial suggests, whatever runs that has made.
pub fn follow_advice(trial: Trial, max_tries: Size) -> Machine {
  claim succeeds

  Machine.new(trial.program, trial.area_bytes, trial.suggest(max_tries).pins)
}
