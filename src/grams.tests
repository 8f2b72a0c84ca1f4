// The warning that rounding a batch to the scale's step spoils the glaze.
import random
import ./bench { Bench }
import ./benches { add_gums, long_names }
import ./by_hand
import ./mix { Batch, Mix, Weight }
import ./oxide { Oxide }
import ./samples { frit, mix_of, random_sheet, random_weight, steps, supplied }
import ./screens { Tester, after, down, escape, up }

const cobalt_off = "In a batch of this size, rounding the grams puts CoO off."

fn Tester.grams(self) -> List<F64> {
  @state.weights().keys().filter_map(name => @figures(name)?.last())
}

test "a substitute that's kept still says that its grams put the cobalt off" {
  var start = Bench.starter()
  start.set_weight("Cobalt carbonate", 0.25)
  var tester = Tester.new(start)
  tester.press("g5\r{down}{down}o")
  expect tester.shows(cobalt_off)

  tester.press("kWith wollastonite\r")
  expect tester.grams() == [435.0, 195.0, 110.0, 5.0, 255.0] and tester.shows(cobalt_off)

  tester.press("g0.1\r")
  expect not tester.shows("batch of this size")

  tester.press("g5\rr{up}\r")
  expect tester.state.bench.open == "Leach 4321" and tester.grams().last() == 0.0
  expect tester.shows("Cobalt carbonate is too little to weigh.") and tester.shows(cobalt_off)
}

test "the recipe says so when a small batch's grams put its oxides off" {
  var tester = after("g5\r")
  expect not tester.shows("batch of this size")

  tester.press("b25\r")
  expect tester.grams() == [10.0, 10.0, 5.0, 0.0] and tester.shows("Kaolin is too little to weigh.")
  expect tester.shows("In a batch of this size, rounding the grams puts Al2O3, SiO2 off.")
}

test "a recipe with no flux has no formula for its grams to spoil" {
  expect not after("b5\rg5\rd{down}d").shows("batch, the flux")
}

// The batch is all lime, since the frit of every oxide and this many gums come to no steps.
fn all_but_lime_rounded_away(gums: Size) -> Tester {
  var start = Bench.starter()
  start.add_material("Frit", frit(Oxide.all.map(_ => 1.0)).analysis)
  start.replace_original(mix_of([("Whiting", 10), ("Frit", 9)]))
  add_gums(edit start, long_names(gums), 0.01)
  start.replace_original(start.recipe().current())
  start.set_weighing(5, 5)
  Tester.new(start)
}

test "at 80 by 24, the longest warning is shown in full, and so is a weight" {
  var tester = all_but_lime_rounded_away(each(0, 12, 40))
  tester.press(each("", "o{escape}h"))
  expect tester.shows("rounding the grams puts Li2O, Na2O") and tester.shows("CoO, Cr2O3 off.")
  expect tester.shows("Whiting 10.00 5") and not tester.screen.contains("…")
}

// Leach's glaze with some additions, in a batch of few enough steps for the rounding to matter.
fn coarsely_weighed(edit rng: random.Rng) -> Bench {
  var start = Bench.starter()
  step = steps[rng.below(steps.size)]
  count = 1 + rng.below(10.pow(rng.below(5)))
  start.set_weighing(Batch.units(count * step.units), step)
  start.add_material("Frit", random_sheet(edit rng))
  for name in ["Frit", "Cobalt carbonate", "Red iron oxide", "Silica"] {
    if rng.below(2) == 0 { start.set_weight(name, random_weight(edit rng)) }
  }

  if rng.below(2) == 0 {
    start.toggle_out(["Whiting", "Potash feldspar"][rng.below(2)])
  }

  start
}

// Mixes the grams that the screen gives for these materials, and checks what it says of the result.
fn Tester.expect_warned(self, names: [Text]) {
  shelf = @state.bench.shelf
  grams: Mix = Map.of(names, name => {
    figure = @figures(name)?.last() else panic("{name} has no row")
    (copy name, Weight.units((figure * 100.0).round().to_int() else panic("it's a weight")))
  })

  mixed = by_hand.unity(grams, shelf)
  expect @shows("In so small a batch, the flux rounds to nothing.") == (mixed is none)
  weighed = mixed else return

  aim = by_hand.unity(@state.weights(), shelf) else panic("it has flux")
  listed = @screen.cut_text("rounding the grams puts ").1?.cut_text("off.").0 else ""
  named = listed.replace(",", " ").words().map(word => Text(word))
  for at, oxide in Oxide.all {
    (miss, allowed) = ((weighed[at] - aim[at]).abs(), by_hand.allowed_miss(oxide.symbol))

    // The atomic weights differ in their last digits, so this one is too near to call.
    if (miss - allowed).abs() <= 1e-4 * (weighed[at] + aim[at]) { continue }
    is_in_verdict = @shows("! {oxide.symbol} ")
    expect named.has(oxide.symbol) == (miss > allowed and not is_in_verdict)
  }
}

test "each screen names just the oxides that its grams put off" (seed: u32) {
  var rng = random.new(seed), tester = Tester.new(coarsely_weighed(edit rng), (120, 50))
  tester.expect_warned(tester.state.weights().keys())

  tester.press("f")
  tester.expect_warned(tester.proposed().keys())
}
