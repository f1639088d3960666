// A railway kiosk's program: a small core that sells tickets, and many large screens.
import ringvm { Builder, Instruction, Program }

const stations: List<Text> = [
  "Alderby", "Brackwater", "Cold Fell", "Dunmoor", "Eastwick", "Fernhill", "Garth", "Holm Bay",
  "Ivy Cross", "Jarrow Sands", "Kestrel Junction", "Larkfield", "Marsh End", "Netherton",
  "Oakhanger", "Penhallow",
]

const topics: List<Text> = [
  "Refunds", "Railcards", "Bicycles", "Lost property", "Step-free access", "Parking",
]

const parts: List<Text> = ["printer", "coin slot", "card reader", "screen", "modem", "heater"]

// A key below `first_help_key` buys a ticket to that station.
pub const first_help_key = stations.size
pub const first_diagnostic_key = first_help_key + stations.size * topics.size
pub const key_count = first_diagnostic_key + parts.size

// Run "serve" with the number of keys that were pressed, and put the keys in memory.
pub fn program() -> Program {
  var builder = Builder.new(), screens = List<Text>()
  add_core(edit builder)
  for station in stations {
    for topic in topics { screens.push(add_help(edit builder, topic, station)) }
  }

  for part in parts { screens.push(add_diagnostic(edit builder, part)) }
  add_menu(edit builder, "menu", screens, first_help_key)
  builder.build()
}

// A smaller program, whose "dialogue" asks for each key as it needs it, and returns what's due.
pub fn dialogue_program() -> Program {
  var builder = Builder.new()
  add_selling(edit builder)
  for part in parts { _ = add_diagnostic(edit builder, part) }
  builder.add(
    "test all",
    parts.map(part => Instruction.call("test {part}", 0)) + [:return_value(0)],
  )
  builder.add("ask", [:wait_for_key(0), :print_number(0), :print("\n"), :return_value(0)])
  builder.add("dialogue", [
    :print("Which stop? "),
    :call("ask", 0),
    :call("sell", 0),
    :print("How many tickets? "),
    :call("ask", 1),
    :multiply(0, 0, 1),
    :return_value(0),
  ])

  builder.build()
}

fn add_core(edit builder: Builder) {
  // r0 is the number of keys, r1 counts those that are done, and r2 is the takings.
  builder.add("serve", [
    :set(1, 0),
    :set(2, 0),
    :label("next"),
    :jump_if(1, :at_least, 0, "done"),
    :load(3, 1),
    :add_constant(1, 1, 1),
    :set(4, first_help_key),
    :jump_if(3, :less, 4, "ticket"),
    :call("menu", 3),
    :jump("next"),
    :label("ticket"),
    :call("sell", 3),
    :add(2, 2, 3),
    :jump("next"),
    :label("done"),
    :return_value(2),
  ])

  add_selling(edit builder)
}

fn add_selling(edit builder: Builder) {
  // Prints a ticket to station r0, and returns its fare.
  builder.add("sell", [
    :call("banner", 1),
    :print("Single to stop "),
    :print_number(0),
    :call("fare", 0),
    :print(": "),
    :print_number(0),
    :print("p\n"),
    :return_value(0),
  ])

  builder.add("fare", [:set(1, 45), :multiply(0, 0, 1), :add_constant(0, 0, 180), :return_value(0)])
  builder.add("banner", [:print("===== Coast Line =====\n"), :return_value(0)])
}

fn add_help(edit builder: Builder, topic: Str, station: Str) -> Text {
  name = "{topic} at {station}"
  advice = """
    Ask at the {station} ticket office, which is open from 06:00 until
    the last train has left. At other times, press the green button on
    any platform to speak to our control room. Please have your ticket
    ready, and keep your receipt until the end of your journey.
    """

  builder.add(name, [:call("banner", 0), :print("{name}\n{advice}\n"), :return_value(0)])
  name
}

fn add_diagnostic(edit builder: Builder, part: Str) -> Text {
  name = "test {part}"
  var body: List<Instruction> = [:call("banner", 0)]
  for circuit in 1..=16 { body.push(:print("{part}: circuit {circuit} answers\n")) }
  builder.add(name, body + [:return_value(0)])
  name
}

// Shows the screen for key r0. One menu of them all wouldn't fit in the code area, so each halves
// the choice.
fn add_menu(edit builder: Builder, name: Str, screens: [Text], first_key: Int) {
  require screens.size >= 2

  half = screens.size / 2

  // allow(may-not-terminate): each level has half the screens of the one above.
  lower = menu_or_screen(edit builder, screens[..half], first_key)
  upper = menu_or_screen(edit builder, screens[half..], first_key + half)
  builder.add(name, [
    :set(1, first_key + half),
    :jump_if(0, :at_least, 1, "upper"),
    :call(lower, 0),
    :return_value(0),
    :label("upper"),
    :call(upper, 0),
    :return_value(0),
  ])
}

fn menu_or_screen(edit builder: Builder, screens: [Text], first_key: Int) -> Text {
  if screens is [only] { return only }
  name = "menu {first_key}-{first_key + screens.size - 1}"
  add_menu(edit builder, name, screens, first_key)
  name
}
