// Times a busy kiosk of 2 MB in 4 KB: as a trial, and then without and with the suggested pins.
//
// The arguments are the numbers of key presses and of screens. What it prints is the same on every
// run, and the times go to standard error.
import random
import ringvm { Devices, Machine, Trial }
import ../harness { log_time, number_argument }
import ./kiosk

const area_bytes = 4096

// Serves customers until they've pressed this many keys, and returns a summary of what they got.
fn serve_day<E>(presses: Int, screens: [u16], serve: fn(Int, edit Devices) -> Int fails E) -> Text
    fails E {
  var rng = random.new(2), devices = Devices { memory: kiosk.memory() }
  var left = presses, takings = 0, printed = 0, checksum: u64 = 0
  while left > 0 {
    count = min(left, 1 + rng.below(kiosk.max_presses))
    for edit key in devices.memory[..count] {
      key = if rng.below(10) < 7 {
        rng.below(kiosk.first_screen_key)
      } else {
        kiosk.first_screen_key + screens[rng.below(screens.size)]
      }
    }

    takings += serve(count, edit devices)
    output = devices.output.take()
    printed += output.size
    checksum = checksum *% 31 +% output[output.size / 2..].load_le64(0)
    left -= count
  }

  "took {takings}p, and printed {printed} bytes with a checksum of {checksum}"
}

// The screens' numbers, each as often as it's wanted: the nth most popular, 1/n as often as the
// first.
fn popularity(screen_count: Int) -> List<u16> {
  var rng = random.new(3), ranked = List.filled_by(screen_count, number => u16(number))
  rng.shuffle(edit ranked)
  var screens = List<u16>()
  for rank, number in ranked { screens.grow_by(screen_count / (rank + 1), number) }
  screens
}

fn main() {
  (presses, screen_count) = (number_argument(0, 2_000_000), number_argument(1, 5000))
  screens = popularity(screen_count)
  program = log_time("build", () => kiosk.program(screen_count))
  Console.print("{program.names().size} procedures of {program.bytes()} bytes")

  var trial = Trial.new(program, area_bytes)
  tried = log_time("trial", () => {
    serve_day(presses, screens, (count, edit devices) => trial.run("serve", [count], edit devices))
  })

  Console.print("The trial {tried}\n  {trial.stats()}")
  advice = log_time("suggest", () => trial.suggest())
  Console.print("{advice}")

  for pins in [List<Text>(), advice.pins] {
    var machine = Machine.new(program, area_bytes, pins)
    served = log_time("{pins.size} pins", () => {
      serve_day(presses, screens, (count, edit devices) => {
        machine.run("serve", [count], edit devices)
      })
    })

    Console.print("With {pins.size} pins it {served}\n  {machine.steps} steps, {machine.stats()}")
  }
}
