// Asks for advice on programs of a few huge procedures and many tiny ones, which are used in
// phases. It panics if a suggestion takes far longer than its runs and its procedures account for,
// or if a real machine doesn't load what it says.
import random { Rng }
import ringvm { Builder, Devices, Machine, Program, Trial }
import ../harness { time_of }

const case_count = 60
const max_tries = 10
const phase_runs = 40_000

// A suggestion may take this many times as long as it does to record as many runs of one tiny
// procedure. Most take under a tenth of that.
const max_ratio = 100

data Case { program: Program, area_bytes: Size, runs: List<Text> }

fn any_case(edit rng: Rng) -> Case {
  var builder = Builder.new()
  tiny = List.filled_by(8000 + rng.below(24_000), n => "tiny {n}")
  (few, huge) = (List.filled_by(4, n => "few {n}"), List.filled_by(6, n => "huge {n}"))
  for name in few + tiny { builder.add(name, [:return_value(0)]) }

  // The area holds all the tiny ones, and up to three huge ones with a little to spare.
  area_bytes = 4 * tiny.size * (1 + rng.below(3))
  share = area_bytes / (1 + rng.below(3))
  for name in huge {
    text = "*".repeat(if rng.chance(0.5) { share - 16 - rng.below(64) } else { share * 2 / 3 })
    builder.add(name, [:return_value(0), :print(text), :return_value(0)])
  }

  // Whatever is loaded twice is worth trying as a pin.
  var runs = few + huge + few + huge
  for _ in 0..2 {
    rng.shuffle(edit runs[..few.size + huge.size])
    phase = if rng.chance(0.3) { copy tiny } else { List.filled_by(2, _ => huge[rng.below(6)]) }
    runs.push(huge[rng.below(6)])
    runs.extend(tiny)
    for _ in 0..phase_runs / phase.size { runs.extend(phase) }
  }

  Case { program: builder.build(), area_bytes, runs }
}

fn trial_of(program: Program, area_bytes: Size, runs: [Text]) -> Trial {
  var trial = Trial.new(program, area_bytes), devices = Devices {}
  for name in runs { _ = trial.run(name, [], edit devices) }
  trial
}

// The best of three counts, so that a busy computer doesn't fail this.
fn Case.is_quick(self, trial: Trial) -> Bool {
  plain_runs = List.filled(@runs.size, Text("few 0"))
  for _ in 0..3 {
    yardstick = time_of(() => { _ = trial_of(@program, @area_bytes, plain_runs) })
    taken = time_of(() => { _ = trial.suggest(max_tries) })
    if taken <= yardstick * max_ratio { return true }
  }

  false
}

fn Case.bytes_with(self, pins: [Text]) -> Int {
  var machine = Machine.new(@program, @area_bytes, pins), devices = Devices {}
  for name in @runs { _ = machine.run(name, [], edit devices) }
  machine.stats().bytes_loaded
}

fn main() {
  var rng = random.new(1)
  for number in 0..case_count {
    case = any_case(edit rng)
    trial = trial_of(case.program, case.area_bytes, case.runs)
    if not case.is_quick(trial) { panic("case {number} took too long") }
    advice = trial.suggest(max_tries)
    if case.bytes_with(advice.pins) != advice.bytes_with_pins {
      panic("case {number} has the wrong figure")
    }
  }
}
