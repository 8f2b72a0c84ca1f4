// What's too little to weigh, what rounding the grams puts off, and how the warnings fit on a small
// screen.
import random
import ./benches { add_gums, long_names }
import ./by_hand
import ./mix { Batch, Weight }
import ./samples { frit, mix_of, random_sheet, random_weight, steps, supplied }
import ./screens { Tester, after, down, escape, substitute_for, swapping, up, whiting_out }

fn leach_with(name: Str, weight: Weight) -> Tester {
  var start = Bench.starter()
  start.set_weight(name, weight)
  Tester.new(start)
}

test "what comes to no steps is named on the recipe and on the substitute" {
  var tester = leach_with("Red iron oxide", 0.1)
  tester.press("b200\rg1\r")
  expect tester.shows("╯ Red iron oxide is too little to weigh.")
  tester.expect_rows([
    "Potash feldspar 40.00 80",
    "Silica 30.00 60",
    "Whiting 20.00 40",
    "Kaolin 10.00 20",
    "Red iron oxide - 0.10 0",
  ])

  tester.press(whiting_out)
  expect tester.shows("tolerance. Red iron oxide is too little to weigh.")
  names = ["Potash feldspar", "Silica", "Kaolin", "Wollastonite", "Red iron oxide"]
  expect names.filter_map(name => tester.figures(name)?.last()) == [88.0, 39.0, 22.0, 51.0, 0.0]

  tester.press("g0.01\r")
  expect tester.figures("Red iron oxide")?.last() == 0.22 and not tester.shows("too little")
  tester.press(escape)
  expect not tester.shows("too little")
}

test "an ingredient with no weight isn't too little to weigh" {
  var tester = leach_with("Talc", 0)
  tester.press("g{each(steps)}\r{each("", "f")}")
  expect tester.shows("Talc") and not tester.shows("too little")
}

test "a material that comes to 0.00 g is named as too little to weigh" {
  var tester = after("m{down.repeat(25)}o\r0.04\rb10\r{up}{up}o")
  expect tester.shows("Close match") and tester.shows("✗ Whiting")
  expect tester.shows("Chrome oxide is too little to weigh.")

  tester.press("b100\r")
  expect tester.shows("Chrome oxide 0.04 0.04 0.04 0.04") and not tester.shows("too little")
}

test "each such material is named, but not one that the substitute does without" {
  expect after("{whiting_out}b0.01\r").screen.lines()[2].trim()
    == "Silica, Kaolin, Wollastonite are too little to weigh."
}

const cobalt_off = "In a batch of this size, rounding the grams puts CoO off."

fn Tester.grams(self) -> List<F64> {
  @state.weights().keys().filter_map(name => @figures(name)?.last())
}

test "a substitute that's kept still says that its grams put the cobalt off" {
  var start = Bench.starter()
  start.set_weight("Cobalt carbonate", 0.25)
  var tester = Tester.new(start)
  tester.press("g5\r{down}{down}o")
  expect tester.shows(cobalt_off)

  tester.press("kWith wollastonite\r")
  expect tester.grams() == [435.0, 195.0, 110.0, 5.0, 255.0] and tester.shows(cobalt_off)

  tester.press("g0.1\r")
  expect not tester.shows("batch of this size")

  tester.press("g5\rr{up}\r")
  expect tester.state.bench.open == "Leach 4321" and tester.grams().last() == 0.0
  expect tester.shows("Cobalt carbonate is too little to weigh.") and tester.shows(cobalt_off)
}

test "the recipe says so when a small batch's grams put its oxides off" {
  var tester = after("g5\r")
  expect not tester.shows("batch of this size")

  tester.press("b25\r")
  expect tester.grams() == [10.0, 10.0, 5.0, 0.0] and tester.shows("Kaolin is too little to weigh.")
  expect tester.shows("In a batch of this size, rounding the grams puts Al2O3, SiO2 off.")
}

test "a recipe with no flux has no formula for its grams to spoil" {
  expect not after("b5\rg5\rd{down}d").shows("batch, the flux")
}

test "a step that's too coarse to keep the match says so" {
  expect not after("b20\r{whiting_out}").shows("rounding the grams")

  // That's 10 g of feldspar, 5 g each of silica and wollastonite, and no kaolin.
  expect after("b20\rg5\r{whiting_out}").shows("rounding the grams puts K2O, CaO, Al2O3, SiO2 off.")
}

test "a batch that's too small to keep the match says so" {
  expect not after("{whiting_out}{each("", "b10\r")}").shows("batch of this size")

  // That's 0.01 g each of feldspar, silica and wollastonite, and no kaolin.
  expect after("{whiting_out}b0.03\r").shows("rounding the grams puts K2O, CaO, Al2O3, SiO2 off.")
}

test "a colorant that rounds away in a test batch is named, and one that's off anyway isn't again" {
  var blue = Bench.starter()
  blue.set_weight("Cobalt carbonate", 0.04)
  blue.toggle_out("Potash feldspar")
  var tester = Tester.new(blue)
  tester.press("fb10\r")
  expect tester.shows("K2O is 0.198 low.") and tester.shows("rounding the grams puts CoO off.")
}

test "a batch with no flux left in it says so" {
  var sand = Bench.starter()
  sand.set_weight("Silica", 1000)
  var tester = Tester.new(sand)
  tester.press("fb0.01\r")
  expect tester.shows("the flux rounds to nothing")
}

// Leach's glaze with some additions, in a batch of few enough steps for the rounding to matter.
fn coarsely_weighed(edit rng: random.Rng) -> Bench {
  var start = Bench.starter()
  step = steps[rng.below(steps.size)]
  count = 1 + rng.below(10.pow(rng.below(5)))
  start.set_weighing(Batch.units(count * step.units), step)
  start.add_material("Frit", random_sheet(edit rng))
  for name in ["Frit", "Cobalt carbonate", "Red iron oxide", "Silica"] {
    if rng.below(2) == 0 { start.set_weight(name, random_weight(edit rng)) }
  }

  if rng.below(2) == 0 {
    start.toggle_out(["Whiting", "Potash feldspar"][rng.below(2)])
  }

  start
}

// Mixes the grams that the screen gives for these materials, and checks what it says of the result.
fn Tester.expect_warned(self, names: [Text]) {
  shelf = @state.bench.shelf
  grams: Mix = Map.of(names, name => {
    figure = @figures(name)?.last() else panic("{name} has no row")
    (copy name, Weight.units((figure * 100.0).round().to_int() else panic("it's a weight")))
  })

  mixed = by_hand.unity(grams, shelf)
  expect @shows("In so small a batch, the flux rounds to nothing.") == (mixed is none)
  weighed = mixed else return

  aim = by_hand.unity(@state.weights(), shelf) else panic("it has flux")
  listed = @screen.cut_text("rounding the grams puts ").1?.cut_text("off.").0 else ""
  named = listed.replace(",", " ").words().map(word => Text(word))
  for at, oxide in Oxide.all {
    (miss, allowed) = ((weighed[at] - aim[at]).abs(), by_hand.allowed_miss(oxide.symbol))

    // The atomic weights differ in their last digits, so this one is too near to call.
    if (miss - allowed).abs() <= 1e-4 * (weighed[at] + aim[at]) { continue }
    is_in_verdict = @shows("! {oxide.symbol} ")
    expect named.has(oxide.symbol) == (miss > allowed and not is_in_verdict)
  }
}

test "each screen names just the oxides that its grams put off" (seed: u32) {
  var rng = random.new(seed), tester = Tester.new(coarsely_weighed(edit rng), (120, 50))
  tester.expect_warned(tester.state.weights().keys())

  tester.press("f")
  tester.expect_warned(tester.proposed().keys())
}

// The batch is all lime, since the frit of every oxide and this many gums come to no steps.
fn all_but_lime_rounded_away(gums: Size) -> Tester {
  var start = Bench.starter()
  start.add_material("Frit", frit(Oxide.all.map(_ => 1.0)).analysis)
  start.replace_original(mix_of([("Whiting", 10), ("Frit", 9)]))
  add_gums(edit start, long_names(gums), 0.01)
  start.replace_original(start.recipe().current())
  start.set_weighing(5, 5)
  Tester.new(start)
}

test "at 80 by 24, the longest warning is shown in full, and so is a weight" {
  var tester = all_but_lime_rounded_away(each(0, 12, 40))
  tester.press(each("", "o{escape}h"))
  expect tester.shows("rounding the grams puts Li2O, Na2O") and tester.shows("CoO, Cr2O3 off.")
  expect tester.shows("Whiting 10.00 5") and not tester.screen.contains("…")
}

// Leach's glaze in steps of 5 g, with this many gums of 0.1 g each.
fn with_traces(count: Size) -> Tester {
  var start = Bench.starter()
  add_gums(edit start, long_names(count), 0.01)
  var tester = Tester.new(start)
  tester.press("g5\r")
  tester
}

test "at 80 by 24, a long line of what's too little is shown in full" {
  var tester = with_traces(14)
  tester.press(each("", "f"))
  expect tester.shows("{long_names(14).join(", ")} are too little to weigh.")
  expect tester.shows("Kaolin 10.00")
    and tester.shows("steps of 5 g.")
    and not tester.screen.contains("…")
}

test "a line that the recipe's screen can't hold scrolls, and leaves the weights in view" {
  var tester = with_traces(20)
  tester.press(down)
  expect tester.state.row == 1 and not tester.screen.contains("…")

  tester.press("\t\t{down.repeat(20)}")
  expect tester.shows("too little to weigh.") and tester.shows("Silica 30.00 300")
}

const watched: List<Oxide> = [:baria, :lead, :tin, :manganese, :copper, :nickel, :cobalt, :chromia]

// A frit of every oxide and these gums are out, and only lime is left. So the watched oxides are
// lost, and all of the others are off.
fn losing_everything(gums: [Text]) -> Tester {
  gone = frit(Oxide.all.map(oxide => if watched.has(oxide) { 0.003 } else { 1.0 }))
  var start = copy swapping(gone, supplied([(:calcia, 56)])).state.bench
  add_gums(edit start, gums, 1)
  for name in gums { start.toggle_out(name) }
  substitute_for(start)
}

test "at 80 by 24, a long line is shown in full below a long verdict" {
  gums = long_names(each(0..=9))
  tester = losing_everything(gums)
  lost = watched.map(oxide => Text(oxide.symbol)) + gums
  expect tester.said().ends_with("low. {lost.join(" is lost, ")} is lost.")
  expect tester.shows("✗ Gone 100.00") and not tester.screen.contains("…")
}

test "a line that the screen can't hold scrolls, and leaves the verdict and the weights in view" {
  var tester = losing_everything(long_names(40))
  expect tester.shows("Fe2O3 is 0.143 low. BaO is lost") and tester.shows("Cr2O3 is lost")
  expect tester.shows("✗ Gone 100.00") and not tester.screen.contains("…")

  tester.press(down)
  expect tester.state.proposal_row == 1
  tester.press("\t\t{down.repeat(40)}")
  expect tester.shows("lot 39 is lost.") and tester.shows("Fe2O3 is 0.143 low.")
}

test "a weight stays in view when every line has something to say" {
  var tester = losing_everything(long_names(40))
  tester.press("vh")
  expect tester.shows("Fe2O3 is 0.143 low.") and tester.shows("two new materials or fewer")
  expect tester.shows("✗= Gone 100.00") and not tester.screen.contains("…")
}
