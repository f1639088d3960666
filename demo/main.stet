// Runs the kiosk in 2 KB of code memory: first as a trial, and then with the pins that it suggests.
// Last comes a dialogue, which waits for its keys.
import random
import ringvm { Devices, Machine, Program, Trial }
import ./kiosk

const area_bytes = 2048

// The keys that a day's customers press. Most buy a ticket.
fn day(seed: Int) -> Devices {
  var rng = random.new(seed)
  keys = List.filled_by(
    2000,
    _ => rng.below(if rng.chance(0.7) { kiosk.first_help_key } else { kiosk.key_count }),
  )
  Devices { memory: keys }
}

fn show_two_screens(program: Program) {
  var machine = Machine.new(program, area_bytes)
  var devices = Devices { memory: [3, kiosk.first_help_key + 8] }
  _ = machine.run("serve", [devices.memory.size], edit devices)
  Console.print(devices.output.utf8_lossy())
}

fn report_day(title: Str, program: Program, pins: [Text]) {
  var machine = Machine.new(program, area_bytes, pins), devices = day(2)
  takings = machine.run("serve", [devices.memory.size], edit devices)
  stats = machine.stats()
  Console.print("{title}: took {takings}p, and printed {devices.output.size} bytes")
  Console.print(
    "  {stats.bytes_loaded} bytes in {stats.loads} loads, or {stats.load_time(20ms, 20_000).seconds()} s of a slow disk"
  )
  Console.print("  {stats.redirected_returns} returns found their caller evicted")
}

fn show_dialogue() {
  var machine = Machine.new(kiosk.dialogue_program(), area_bytes)
  var screen = Devices {}
  var log = Devices {}
  :waiting(sale) = machine.begin("dialogue", [], edit screen) else panic("it asks for a stop")
  _ = machine.give_key(sale, 3, edit screen)
  Console.print("\n{screen.output.take().utf8_lossy()}")

  _ = machine.run("test all", [], edit log)
  Console.print("  (meanwhile a diagnostic run prints {log.output.size} bytes to its own log,")
  Console.print(
    "  and leaves only {machine.residents().map(resident => resident.name).join(", ")} loaded)"
  )

  :returned(due) = machine.give_key(sale, 2, edit screen) else panic("it takes two keys")
  Console.print("{screen.output.utf8_lossy()}The dialogue returns {due}p")
}

fn main() {
  program = kiosk.program()
  Console.print(
    "{program.names().size} procedures of {program.bytes()} bytes, in an area of {area_bytes}\n"
  )
  show_two_screens(program)

  var trial = Trial.new(program, area_bytes), devices = day(1)
  _ = trial.run("serve", [devices.memory.size], edit devices)
  advice = trial.suggest()
  Console.print("Monday's trial loaded {advice.bytes_without_pins} bytes")
  Console.print("  {advice.pins.size} pins would make that {advice.bytes_with_pins}")
  Console.print("  they begin with {advice.pins.first_items(5).join(", ")}")

  report_day("Tuesday without pins", program, [])
  report_day("Tuesday with them", program, advice.pins)

  _ = Machine.new(program, area_bytes, [
    "test printer", "test screen", "test modem",
  ]) catch refusal {
    Console.print("Pinning three diagnostics is refused: {refusal}")
  }

  show_dialogue()
}
