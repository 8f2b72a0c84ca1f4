import ./mix { Weight }
import ./samples { steps }

test "there are six steps" {
  expect List.filled_by(2000, n => n - 1000).filter_map(n => Step.of(Amount.units(n))) == steps
}

test "a reading has as many decimals as the step" {
  expect steps.map(step => reading(step, 100)) == ["100.00", "100.0", "100.0", "100", "100", "100"]
  expect steps.map(step => reading(step, 0)) == ["0.00", "0.0", "0.0", "0", "0", "0"]
  expect steps.map(step => reading(step, step)) == ["0.01", "0.1", "0.5", "1", "2", "5"]
}

test "a reading loses nothing" (weight: Weight) {
  for step in steps {
    grams = Amount.units(weight.units.round_up(step.units))
    expect Amount.read(reading(step, grams)) == grams
  }
}
