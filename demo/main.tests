import system { FakeLog, FakeStdout }

test "the kiosk's day is the same with pins, and loads less" {
  var stdout = FakeStdout.new()
  code = with Console = edit stdout, Log = FakeLog.new() { main() }
  expect code == 0

  printed = stdout.out.utf8_lossy()
  expect printed.contains("Single to stop 3: 315p\n")
    and printed.contains("Bicycles at Brackwater\n")
  expect printed.contains("without pins: took 762300p, and printed 236571 bytes\n  274044 bytes")
  expect printed.contains("with them: took 762300p, and printed 236571 bytes\n  205252 bytes")
  expect printed.contains("274044 bytes in 3307 loads, or 79 s of a slow disk\n")
  expect printed.contains("205252 bytes in 1538 loads, or 41 s of a slow disk\n")
  expect printed.contains("refused: these pins need a code area of at least 2416 bytes")

  dialogue = """
    Which stop? 3
    ===== Coast Line =====
    Single to stop 3: 315p
    How many tickets?{" "}
      (meanwhile a diagnostic run prints 2804 bytes to its own log,
      and leaves only test heater, banner, test all, test screen, test modem loaded)
    2
    The dialogue returns 630p
    """

  expect printed.ends_with("{dialogue}\n")
}

test "Monday's pins don't suit a day of diagnostics, as README.md warns" {
  program = kiosk.program()
  var trial = Trial.new(program, area_bytes), monday = day(1)
  _ = trial.run("serve", [monday.memory.size], edit monday)
  for (pins, bytes) in [(List<Text>(), 1608), (trial.suggest().pins, 394_964)] {
    var machine = Machine.new(program, area_bytes, pins)
    var devices = Devices { memory: List.filled_by(600, at => 112 + at % 2) }
    _ = machine.run("serve", [600], edit devices)
    expect machine.stats().bytes_loaded == bytes
  }
}
