// The figures that people choose their storage and code memory by.
import ringvm { Builder, Devices, Machine, Program, Refusal, Stats }
import sim
import tasks

// The program in README.md. Its menu takes 48 bytes, and each screen takes 52.
fn example() -> Program {
  var builder = Builder.new()
  builder.add("menu", [
    :set(1, 0),
    :label("again"),
    :call("fares", 2),
    :call("times", 2),
    :call("exits", 2),
    :add_constant(1, 1, 1),
    :jump_if(1, :less, 0, "again"),
    :return_value(1),
  ])

  for topic in ["fares", "times", "exits"] {
    builder.add(topic, [:print("Ask at the ticket office about {topic}.\n"), :return_value(0)])
  }

  builder.build()
}

test "a run's load time is true for fast storage and for slow" {
  var machine = Machine.new(example(), 104), devices = Devices {}
  _ = machine.run("menu", [100], edit devices)
  stats = machine.stats()
  expect (stats.loads, stats.bytes_loaded) == (451, 22_848)
  expect stats.load_time(0us, 2_000_000) == 11_424us
  expect stats.load_time(10us, 2_000_000) == 15_934us
  expect stats.load_time(0us, 600_000) == 38_080us
  expect stats.load_time(20ms, 20_000) == 10_162_400us
}

test "a new machine with no pins has no load time" {
  stats = Machine.new(example(), 104).stats()
  expect stats.load_time(each(0us, 20ms, longest), each(1, 600_000, Int.max_value())) == 0us
}

const longest = Int.max_value() * 1us

fn time_for(loads: Int, bytes_loaded: Int, per_load: Duration, bytes_per_second: Int) -> Duration {
  Stats { loads, bytes_loaded }.load_time(per_load, bytes_per_second)
}

test "the time to read is rounded up once, for the total" {
  expect time_for(3, 400, 0us, 3_000_000) == 134us
  expect time_for(1, 4, 0us, 1_000_000_000) == 1us
  expect time_for(1, 10_000_000_000_004, 0us, 1_000_000_000) == 10_000_000_001us
  expect time_for(1, Int.max_value(), 0us, Int.max_value()) == 1s
  expect time_for(1, Int.max_value(), 0us, Int.max_value() - 1) == 1_000_001us
}

test "a load time that's too long is the longest Duration" {
  expect time_for(1, longest.micros() - 1, 0us, 1_000_000) == longest - 1us
  expect time_for(1, longest.micros() - 1, each(1us, 2us), 1_000_000) == longest
  expect time_for(1, Int.max_value(), 0us, 1) == longest
  expect time_for(Int.max_value(), each(0, Int.max_value()), longest, 1) == longest
}

test "a negative delay is subtracted in full" {
  expect time_for(2, 1, -longest / 2 - 1us, 1) == -longest + 999_998us
}

test "a speed of zero or less gives no time, even for no bytes" {
  sim.allow_panics(1)
  (loads, speed) = (each(0, 1), each(0, -1, Int.min_value()))
  expect tasks.isolated(() => time_for(loads, 4 * loads, 1ms, speed)) fails tasks.StopReport { .. }
}

test "what the program needs leaves out a pin" {
  expect Machine.new(example(), each(40, 51), ["menu"]) fails :area_too_small(52)
  expect Machine.new(example(), each(52, 99), ["menu"]) fails :pins_leave_too_little(100)
  _ = Machine.new(example(), 100, ["menu"])
}

expect "{Refusal.area_too_small(52)}" == "the program needs a code area of at least 52 bytes"

test "what the program needs is the same with everything pinned" {
  program = example()
  expect Machine.new(program, 0, program.names()) fails :area_too_small(52)
  expect Machine.new(program, 52, program.names()) fails :pins_leave_too_little(204)
  _ = Machine.new(program, 204, program.names())
}

expect Machine.new(example(), 0, ["nope"]) fails :unknown_pin("nope")
