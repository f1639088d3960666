// The figures that people choose their storage and code memory by.
import ringvm { Builder, Devices, Machine, Program, Stats }

// The program in README.md. Its menu takes 48 bytes, and each screen takes 52.
fn example() -> Program {
  var builder = Builder.new()
  builder.add("menu", [
    :set(1, 0),
    :label("again"),
    :call("fares", 2),
    :call("times", 2),
    :call("exits", 2),
    :add_constant(1, 1, 1),
    :jump_if(1, :less, 0, "again"),
    :return_value(1),
  ])

  for topic in ["fares", "times", "exits"] {
    builder.add(topic, [:print("Ask at the ticket office about {topic}.\n"), :return_value(0)])
  }

  builder.build()
}

test "a run's load time is true for fast storage and for slow" {
  var machine = Machine.new(example(), 104), devices = Devices {}
  _ = machine.run("menu", [100], edit devices)
  stats = machine.stats()
  expect (stats.loads, stats.bytes_loaded) == (451, 22_848)
  expect stats.load_time(0us, 1s / 2_000_000) == 11_424us
  expect stats.load_time(10us, 1s / 2_000_000) == 15_934us
  expect stats.load_time(0us, 1s / 600_000) == 38_080us
  expect stats.load_time(20ms, 1s / 20_000) == 10_162_400us
}
