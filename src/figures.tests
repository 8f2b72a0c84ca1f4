// Reads the figures off the screen, and compares them with those that are worked out by hand.
import random
import ./bench { Bench }
import ./by_hand { agrees }
import ./mix { Batch, Mix }
import ./oxide { Oxide }
import ./samples { random_sheet, random_weight, steps }
import ./screens { Tester }

// Leach's glaze, adjusted with three suppliers' materials, on a screen that has room for it all.
fn adjusted_glaze(seed: u32) -> Tester {
  var rng = random.new(seed), start = Bench.starter()
  step = steps[rng.below(steps.size)]
  batch = Batch.units((1 + rng.below(500_000)).round_up(step.units))
  start.set_weighing(batch, step)
  for name in ["First", "Second", "Third"] {
    start.add_material(name, random_sheet(edit rng))
    start.set_weight(name, random_weight(edit rng))
  }

  start.toggle_out("First")
  if rng.below(2) == 0 { start.toggle_out("Whiting") }
  Tester.new(start, (120, 50))
}

fn expect_formulas(tester: Tester, earlier: Mix, now: Mix) {
  shelf = tester.state.bench.shelf
  (some(before), some(after)) =
    (by_hand.unity(earlier, shelf), by_hand.unity(now, shelf)) else panic("both have flux")

  for at, oxide in Oxide.all {
    row = tester.figures(oxide.symbol)
    expect (row is none) == (before[at] == 0.0 and after[at] == 0.0)
    figures = row else continue
    expect agrees(figures[0], before[at], 0.001) and agrees(figures[1], after[at], 0.001)

    // No change is shown if it would round to nothing.
    expect ((figures.get(2) else 0.0) - (figures[1] - figures[0])).abs() < 0.0015
  }

  (silica, alumina) = (Int(Oxide.silica), Int(Oxide.alumina))
  some([first_ratio, second_ratio]) = tester.figures("Si:Al") else panic("both have alumina")
  expect agrees(first_ratio, before[silica] / before[alumina], 0.1)
  expect agrees(second_ratio, after[silica] / after[alumina], 0.1)
}

// Checks a material's weight and grams, and returns the grams in hundredths.
fn checked_grams(name: Str, weight: F64, grams: F64, weights: Mix, on: Bench) -> F64 {
  expect weight == F64(weights[name].units) / 100.0
  exact = F64(on.batch.units) * F64(weights[name].units) / F64(weights.values().sum().units)
  hundredths = (grams * 100.0).round()
  expect (hundredths - exact).abs() < F64(on.step.units)
  expect hundredths.to_int() is some(units) and units % on.step.units == 0
  hundredths
}

fn fired_grams(weights: Mix, on: Bench) -> Text {
  (by_hand.part_left(weights, on.shelf) * F64(on.batch.units) / 100.0).to_fixed(1)
}

test "the recipe's figures are right, and its grams add up to the batch" (seed: u32) {
  tester = adjusted_glaze(seed)
  shown = tester.state.bench
  weights = shown.recipe().current()
  expect_formulas(tester, shown.recipe().original, weights)
  expect tester.shows("fires to {fired_grams(weights, shown)} g")

  grams = weights.keys().map(name => {
    some([weight, amount]) = tester.figures(name) else panic("{name} has no row")
    checked_grams(name, weight, amount, weights, shown)
  })

  expect grams.sum() == F64(shown.batch.units)
}

test "a substitute's figures and verdict are right, and its grams add up to the batch" (seed: u32) {
  var tester = adjusted_glaze(seed)
  tester.press("f")
  :substitute(:found(found)) = tester.state.screen else panic("there's flux on the shelf")
  shown = tester.state.bench
  original = shown.recipe().current()
  expect_formulas(tester, original, found.weights)
  expect tester.shows(
    "Old fires to {fired_grams(original, shown)} g, and new to {fired_grams(found.weights, shown)} g"
  )

  // A new material has dashes for its old weight and grams.
  grams = found.weights.keys().map(name => {
    expect not shown.shelf[name].is_out
    row = tester.figures(name) else panic("{name} has no row")
    (weight, amount) = if original.has(name) { (row[1], row[3]) } else { (row[0], row[1]) }
    checked_grams(name, weight, amount, found.weights, shown)
  })

  expect grams.sum() == F64(shown.batch.units)

  old_grams = original.keys().map(name => {
    row = tester.figures(name) else panic("{name} has no row")
    checked_grams(name, row[0], row[if found.weights.has(name) { 2 } else { 1 }], original, shown)
  })

  expect old_grams.sum() == F64(shown.batch.units)

  var is_close = true
  for oxide in Oxide.all {
    miss = found.formula.moles_of(oxide) - found.target.moles_of(oxide)
    is_off = miss.abs() > by_hand.allowed_miss(oxide.symbol)
    words = " {oxide.symbol} is {miss.abs().to_fixed(3)} {if miss > 0.0 { "high" } else { "low" }}"
    expect tester.shows(words) == is_off and tester.shows("! {oxide.symbol} ") == is_off
    if is_off { is_close = false }

    drift = by_hand.drift(oxide.symbol, found.target.moles_of(oxide), found.formula.moles_of(oxide))
    for way in ["lost", "gained"] {
      expect tester.shows(" {oxide.symbol} is {way}") == (drift == way and not is_off)
    }
  }

  expect tester.shows("Close match") == is_close and tester.shows("No close match") != is_close
}
