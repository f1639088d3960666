// A large kiosk's program: a core that sells tickets, 20 helpers, and screens behind nested menus.
import random { Rng }
import ringvm { Builder, Instruction, Program }

pub const station_count = 32
pub const max_presses = 10

// A key below this buys a ticket, and holds its two stations. The keys after it open the screens.
pub const first_screen_key = station_count * station_count

// The memory has a customer's keys, the length of each leg of the line, and the fare bands. A band
// is its longest distance, and then its price for each kilometre.
const legs_at = max_presses
const bands_at = legs_at + station_count
const bands: List<Int> = [10, 21, 25, 18, 50, 16, 100, 14, 200, 12, 1000, 11]

const helper_count = 20

pub fn memory() -> List<Int> {
  List.filled(max_presses, 0) + List.filled_by(station_count, leg => 3 + leg * 7 % 11) + bands
}

// Run "serve" with the number of keys that were pressed, and put the keys at the start of memory.
pub fn program(screen_count: Int) -> Program {
  var builder = Builder.new(), rng = random.new(1)
  add_core(edit builder)
  add_fares(edit builder)
  for id in 0..helper_count { add_helper(edit builder, id) }
  _ = add_menu(edit builder, edit rng, 0, screen_count, "menu")
  builder.build()
}

fn add_core(edit builder: Builder) {
  // r0 is the number of keys, r1 counts those that are done, and r2 is the takings.
  builder.add("serve", [
    :set(1, 0),
    :set(2, 0),
    :label("next"),
    :jump_if(1, :at_least, 0, "done"),
    :load(3, 1),
    :add_constant(1, 1, 1),
    :set(4, first_screen_key),
    :jump_if(3, :less, 4, "ticket"),
    :subtract(3, 3, 4),
    :call("menu", 3),
    :jump("next"),
    :label("ticket"),
    :call("sell", 3),
    :add(2, 2, 3),
    :jump("next"),
    :label("done"),
    :return_value(2),
  ])

  // Prints the ticket for key r0, and returns its fare.
  builder.add("sell", [
    :set(3, station_count),
    :divide(1, 0, 3),
    :remainder(2, 0, 3),
    :call("helper 0", 3),
    :print("From stop "),
    :print_number(1),
    :print(" to stop "),
    :print_number(2),
    :call("distance", 1),
    :call("fare", 1),
    :call("helper 1", 1),
    :move(2, 1),
    :call("money", 2),
    :return_value(1),
  ])

  builder.add("money", [
    :set(1, 100),
    :divide(2, 0, 1),
    :remainder(3, 0, 1),
    :print(": £"),
    :print_number(2),
    :print("."),
    :set(1, 10),
    :jump_if(3, :at_least, 1, "pence"),
    :print("0"),
    :label("pence"),
    :print_number(3),
    :print("\n"),
    :return_value(0),
  ])
}

fn add_fares(edit builder: Builder) {
  // Adds up the legs between stations r0 and r1.
  builder.add("distance", [
    :jump_if(0, :at_most, 1, "in order"),
    :move(2, 0),
    :move(0, 1),
    :move(1, 2),
    :label("in order"),
    :set(2, 0),
    :label("next"),
    :jump_if(0, :at_least, 1, "done"),
    :add_constant(3, 0, i32(legs_at)),
    :load(3, 3),
    :add(2, 2, 3),
    :add_constant(0, 0, 1),
    :jump("next"),
    :label("done"),
    :return_value(2),
  ])

  // Finds the band that a distance of r0 is in, and returns the fare in pence.
  builder.add("fare", [
    :set(1, bands_at - 2),
    :label("next"),
    :add_constant(1, 1, 2),
    :load(2, 1),
    :jump_if(2, :less, 0, "next"),
    :add_constant(1, 1, 1),
    :load(2, 1),
    :multiply(0, 0, 2),
    :add_constant(0, 0, 150),
    :return_value(0),
  ])
}

// Half of the helpers print a line, and the rest round r0 up.
fn add_helper(edit builder: Builder, id: Int) {
  if id % 2 == 0 {
    builder.add("helper {id}", [:print("== Coast Line{" =".repeat(id)} ==\n"), :return_value(0)])
    return
  }

  builder.add("helper {id}", [
    :set(1, 5 * id),
    :add_constant(0, 0, i32(5 * id - 1)),
    :divide(0, 0, 1),
    :multiply(0, 0, 1),
    :return_value(0),
  ])
}

// Adds what shows screen r0, which is one of `first..end`, and returns its name. Each menu halves
// the choice.
fn add_menu(edit builder: Builder, edit rng: Rng, first: Int, end: Int, name: Str) -> Text {
  if end - first <= 1 { return add_screen(edit builder, edit rng, first) }
  middle = (first + end) / 2

  // allow(may-not-terminate): each level has half the screens of the one above.
  lower = add_menu(edit builder, edit rng, first, middle, "menu {first}-{middle}")
  upper = add_menu(edit builder, edit rng, middle, end, "menu {middle}-{end}")
  builder.add(name, [
    :set(1, middle),
    :jump_if(0, :at_least, 1, "upper"),
    :call(lower, 0),
    :return_value(0),
    :label("upper"),
    :call(upper, 0),
    :return_value(0),
  ])

  name
}

fn add_screen(edit builder: Builder, edit rng: Rng, number: Int) -> Text {
  name = "screen {number}"
  text = "Screen {number}. ".pad_end(100 + rng.below(601), '-')
  builder.add(name, [
    :call("helper {2 * rng.below(helper_count / 2)}", 1),
    :print(text),
    :call("helper {rng.below(helper_count)}", 0),
    :return_value(0),
  ])

  name
}
