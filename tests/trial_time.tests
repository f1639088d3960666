// A suggestion's work should grow with the trial's runs and the program's size, and not with their
// product. A test that takes too many steps fails, so that's what these rely on.
import ringvm { Advice, Builder, Trial }
import ./jobs { add_sized, run_each_on_trial }

test "a suggestion is quick when a pin would make the head keep skipping many procedures" {
  var builder = Builder.new()
  small = List.filled_by(30_000, n => "small {n}")
  for name in small { add_sized(edit builder, name, 4) }
  for name in ["a", "b", "c", "d", "e", "f"] { add_sized(edit builder, name, 120_400) }

  // The last runs all fit. With any one pin, a and b would keep evicting each other.
  var trial = Trial.new(builder.build(), 361_000)
  run_each_on_trial(edit trial, ["c", "d", "e", "f"], 2)
  run_each_on_trial(edit trial, ["a"] + small)
  run_each_on_trial(edit trial, ["a", "b"], 50_000)
  expect trial.suggest()
    == Advice { pins: [], bytes_without_pins: 1_324_000, bytes_with_pins: 1_324_000 }
}

// The advice after a large procedure has been used this often, and then many small ones.
fn advice_after(large_uses: Int) -> Advice {
  var builder = Builder.new()
  small = List.filled_by(16_000, n => "small {n}")
  for name in ["x", "y", "z"] + small { add_sized(edit builder, name, 16) }
  add_sized(edit builder, "large", 255_984)

  // The small ones just fill the area. With the large one pinned, there's room for one at a time.
  var trial = Trial.new(builder.build(), 256_000)
  run_each_on_trial(edit trial, ["x", "y", "z", "large"], large_uses)
  run_each_on_trial(edit trial, small, 8)
  trial.suggest()
}

test "so it is when one pin would leave a far smaller ring than the others" {
  expect advice_after(2)
    == Advice { pins: [], bytes_without_pins: 768_064, bytes_with_pins: 768_064 }
}

test "such a pin is still found if it's worth having" {
  advice = advice_after(20)
  expect advice.pins == ["large"] and advice.bytes_with_pins == 255_984 + 20 * 48 + 8 * 256_000
}
