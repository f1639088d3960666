// Random programs that wait, and what a host might do with them.
import random { Rng }
import ringvm { Devices, Limits, Machine, Program, Progress, Trial }
import ./plain { Ending, PlainMachine, Transfer }
import ./samples { Run, ending_of, new_devices, sample }

// A dialogue is known here by the position of the event that began it. A key has that first.
pub type Action = run(Run) | begin(Run) | key(Int, Int) | abandon(Int) | replace_devices(Devices)

// An action, and what the plain machine had after it. Only a run or a key has an ending, unless
// there was nothing to abandon.
pub data Event {
  action: Action,
  ending: Ending?,
  devices: Devices,
  steps: Int,
  transfer_count: Size,
}

pub data Session { program: Program, events: List<Event>, transfers: List<Transfer> }

pub fn session(edit rng: Rng) -> Session {
  given = sample(edit rng, has_waits: true)
  var model = PlainMachine { source: given.source, devices: new_devices() }, events = List<Event>()
  for at in 0..60 {
    action = choose(edit rng, given.runs, model.waiting.keys(), at)
    ending: Ending? = match action {
      :run(run) => model.run(run.name, run.arguments, run.limits)
      :begin(run) => model.run(run.name, run.arguments, run.limits, at)
      :key(dialogue, key) => model.give_key(dialogue, key)
      :abandon(dialogue) => if model.waiting.swap_remove(dialogue) is none {
        :not_waiting
      } else {
        none
      }
      :replace_devices(devices) => {
        model.devices = devices
        none
      }
    }

    events.push(Event {
      action,
      ending,
      devices: model.devices,
      steps: model.steps,
      transfer_count: model.transfers.size,
    })
  }

  Session { program: given.program, events, transfers: model.transfers }
}

fn choose(edit rng: Rng, runs: [Run], waiting: [Int], event_count: Int) -> Action {
  run = runs[rng.below(runs.size)]
  if waiting.is_empty() { return :begin(run) }

  dialogue = if rng.chance(0.1) { rng.below(event_count) } else { waiting[rng.below(waiting.size)] }
  match rng.below(20) {
    0..=2 => :run(run)
    3..=7 => :begin(run)
    8 => :abandon(dialogue)
    9 => :replace_devices(Devices { memory: List.filled(rng.below(64), rng.below(8)) })
    10 => :key(dialogue, Int.wrap(rng.next()))
    else => :key(dialogue, rng.below(8))
  }
}

// Repeats a session's events on a machine or a trial, and expects the plain machine's results.
pub data Host {
  devices: Devices = new_devices(),
  numbers: Map<Int, Int> = Map(),
  earlier_steps: Int = 0,  // Those that the machine took before this session.
}

pub fn Host.repeat_on_machine(edit self, edit machine: Machine, at: Int, event: Event) {
  expect ending_of(() => @act_on_machine(edit machine, at, event.action)) == event.ending
  expect @devices == event.devices and machine.steps == @earlier_steps + event.steps
}

pub fn Host.repeat_on_trial(edit self, edit trial: Trial, at: Int, event: Event) {
  expect ending_of(() => @act_on_trial(edit trial, at, event.action)) == event.ending
  expect @devices == event.devices
}

fn Host.act_on_machine(edit self, edit machine: Machine, at: Int, action: Action) -> Ending? {
  match action {
    :run(run) => return :value(machine.run(run.name, run.arguments, edit @devices, run.limits))
    :begin(run) =>
      return @note(at, machine.begin(run.name, run.arguments, edit @devices, run.limits))
    :key(dialogue, key) =>
      return @note(dialogue, machine.give_key(@number_of(dialogue), key, edit @devices))
    :abandon(dialogue) => machine.abandon(@number_of(dialogue))
    :replace_devices(devices) => @devices = devices
  }

  none
}

fn Host.act_on_trial(edit self, edit trial: Trial, at: Int, action: Action) -> Ending? {
  match action {
    :run(run) => return :value(trial.run(run.name, run.arguments, edit @devices, run.limits))
    :begin(run) => return @note(at, trial.begin(run.name, run.arguments, edit @devices, run.limits))
    :key(dialogue, key) =>
      return @note(dialogue, trial.give_key(@number_of(dialogue), key, edit @devices))
    :abandon(dialogue) => trial.abandon(@number_of(dialogue))
    :replace_devices(devices) => @devices = devices
  }

  none
}

// If the dialogue never waited, this makes up a number.
fn Host.number_of(self, dialogue: Int) -> Int { @numbers.get(dialogue) else -1 }

fn Host.note(edit self, dialogue: Int, progress: Progress) -> Ending {
  match progress {
    :returned(value) => :value(value)
    :waiting(number) => {
      expect @numbers.get_or_insert(dialogue, number) == number
      expect @numbers.count((_, other) => other == number) == 1
      :waiting
    }
  }
}
