// Procedures that call no others, rounds of them, and what those leave in the code area.
import ringvm { Builder, Devices, Machine, Trial }

// Adds a procedure that returns at once, and takes 4 bytes or else 16 or more.
pub fn add_sized(edit builder: Builder, name: Str, bytes: Size) {
  if bytes == 4 { return builder.add(name, [:return_value(0)]) }
  builder.add(name, [:return_value(0), :print("*".repeat(bytes - 16)), :return_value(0)])
}

pub fn run_each_on_trial(edit trial: Trial, names: [Text], rounds: Int = 1) {
  var devices = Devices {}
  for _ in 0..rounds {
    for name in names { _ = trial.run(name, [], edit devices) }
  }
}

pub fn run_each_on_machine(edit machine: Machine, names: [Text], rounds: Int = 1) {
  var devices = Devices {}
  for _ in 0..rounds {
    for name in names { _ = machine.run(name, [], edit devices) }
  }
}

pub fn residents_of(machine: Machine) -> Text {
  machine.residents()
    .map(resident => {
      "{resident.name} {if resident.is_pinned { "pinned at" } else { "at" }} {resident.offset}"
    })
    .join(", ")
}
