import json
import ./bench { Bench }
import ./benches { stock_only }
import ./by_hand
import ./material { Material }
import ./oxide { Oxide }
import ./samples { frit, leach, mix_of, supplied }
import ./screens {
  Tester, after, clear, down, escape, opening, substitute_for, swapping, up, whiting_out,
}

test "marking a material out shows old and new together, with batch weights" {
  tester = after(whiting_out)
  expect tester.shows("Close match") and not tester.shows("No close match")
  expect tester.shows("✗ Whiting 20.00 - 200.00 -")
    and tester.shows("Wollastonite - 25.45 - 254.50")
  expect tester.shows("Silica 30.00 19.73 300.00 197.30") and tester.shows("SiO2 3.710 3.710")
  expect tester.shows("Old fires to 898.1 g, and new to 984.7 g") and tester.shows("no promise")
}

test "a poor match says so, and names the oxides that are off" {
  tester = after("o")
  expect tester.shows("No close match: Na2O is 0.198 high, K2O is 0.198 low.")
  expect tester.shows("! K2O 0.264 0.066 -0.198") and tester.shows("together still match")
  expect not tester.shows("! CaO")
}

test "a material that's proposed can be marked out too" {
  tester = after("o" + down.repeat(4) + "o")
  expect tester.state.bench.shelf["Nepheline syenite"].is_out
  expect tester.shows("Soda feldspar -") and not tester.shows("Nepheline syenite -")
}

test "the batch can be changed beside the substitute" {
  expect after("{whiting_out}b200\r").shows("Wollastonite - 25.45 - 50.90")
}

test "looking at a substitute leaves the recipe alone" {
  tester = after("{whiting_out}s{escape}k{escape}{escape}")
  expect tester.state.bench.recipes == Bench.starter().recipes
  expect tester.shows("Out: Whiting.") and tester.shows("✗ Whiting 20.00 200.00")
  expect after("{whiting_out}{escape}f").shows("Close match")
}

test "marking a material back in stays on the form" {
  tester = after("{whiting_out}{escape}o")
  expect tester.state.bench == Bench.starter() and tester.state.screen is :recipe
}

test "a substitute can be kept beside the original" {
  tester = after("{whiting_out}kWith wollastonite\r")
  expect tester.state.screen is :recipe and tester.shows("Wollastonite 25.45 254.50")
  expect tester.state.bench.recipes["Leach 4321"].original == leach()
}

test "a substitute can replace the original" {
  recipes = after("{whiting_out}sy").state.bench.recipes
  expect recipes.size == 1 and recipes["Leach 4321"].original.get("Wollastonite") == 25.45
}

test "a bare shelf names the fluxes that are missing" {
  var bare = Bench.starter()
  stock_only(edit bare, [])
  tester = substitute_for(bare)
  expect tester.shows("No close match: nothing on the shelf has any flux. Missing: K2O, CaO.")
}

test "a recipe with no flux, or too little to weigh, is told so" {
  var tester = opening(mix_of([("Silica", 50), ("Kaolin", 50)]))
  tester.press("f")
  expect tester.shows("This recipe has no flux, so it has no unity formula to match.")

  tester = opening(mix_of([("Silica", 1_000_000), ("Potash feldspar", 0.01)]))
  stock_only(edit tester.state.bench, ["Silica", "Pearl ash"])
  tester.press("f")
  expect tester.shows("The closest recipe has too little flux to weigh, under 0.01 parts.")
}

// Four fluxes in equal parts, so that a little more of one moves the others less, and some more of
// this oxide.
fn base_with(extra: Oxide, tolerances: F64) -> Material {
  frit(Oxide.all.map(oxide => {
    base = if oxide is :soda | :magnesia | :calcia | :strontia { 0.25 } else { 0.0 }
    if oxide == extra { base + tolerances * by_hand.allowed_miss(oxide.symbol) } else { base }
  }))
}

test "one oxide that's off is enough to spoil the match, and only it is named" {
  oxide = each(Oxide.all)
  (plain, rich) = (base_with(oxide, 0.0), base_with(oxide, 1.5))
  for (tester, way) in [(swapping(plain, rich), "high"), (swapping(rich, plain), "low")] {
    words = tester.screen.lines()[1].words().list()
    expect words.size == 7 and tester.shows("No close match: {oxide.symbol} is {words[5]} {way}.")
    expect tester.shows("! {oxide.symbol} ") and tester.screen.count("!") == 1
    expect not tester.shows("Close match") and not tester.shows("together still match")
  }
}

test "an oxide that's within its tolerance doesn't spoil the match" {
  oxide = each(Oxide.all)
  tester = swapping(base_with(oxide, 0.0), base_with(oxide, 0.9))
  expect tester.shows("Close match") and not tester.shows("No close") and not tester.shows("!")
}

test "all 22 oxides can be off, and are all named on the smallest screen" {
  lime = frit(Oxide.all.map(oxide => if oxide is :calcia { 1.0 } else { 0.0 }))
  tester = swapping(frit(Oxide.all.map(_ => 1.0)), lime)
  for oxide in Oxide.all {
    miss = if oxide is :calcia { "0.889 high" } else { "0.111 low" }
    expect tester.shows(" {oxide.symbol} is {miss}")
  }

  expect tester.shows("Stocked - 100.00 - 1000.00")
}

test "soda and potash are said to match together only if they do" {
  tester = swapping(base_with(:potash, 20.0), base_with(:soda, 5.0))
  expect tester.shows("! Na2O") and tester.shows("! K2O") and not tester.shows("together")
}

test "a batch that's too small to keep the match says so" {
  expect not after("{whiting_out}{each("", "b10\r")}").shows("batch of this size")

  // That's 0.01 g each of feldspar, silica and wollastonite, and no kaolin.
  expect after("{whiting_out}b0.03\r").shows("rounding the grams puts K2O, CaO, Al2O3, SiO2 off.")
}

test "a colorant that rounds away in a test batch is named, and one that's off anyway isn't again" {
  var blue = Bench.starter()
  blue.set_weight("Cobalt carbonate", 0.04)
  blue.toggle_out("Potash feldspar")
  var tester = Tester.new(blue)
  tester.press("fb10\r")
  expect tester.shows("K2O is 0.198 low.") and tester.shows("rounding the grams puts CoO off.")
}

test "a material that comes to 0.00 g is named as too little to weigh" {
  var tester = after("m{down.repeat(25)}o\r0.04\rb10\r{up}{up}o")
  expect tester.shows("Close match") and tester.shows("✗ Whiting")
  expect tester.shows("Chrome oxide is too little to weigh.")

  tester.press("b100\r")
  expect tester.shows("Chrome oxide 0.04 0.04 0.04 0.04") and not tester.shows("too little")
}

test "each such material is named, but not one that the substitute does without" {
  expect after("{whiting_out}b0.01\r").screen.lines()[2].trim()
    == "Silica, Kaolin, Wollastonite are too little to weigh."
}

test "a batch with no flux left in it says so" {
  var sand = Bench.starter()
  sand.set_weight("Silica", 1000)
  var tester = Tester.new(sand)
  tester.press("fb0.01\r")
  expect tester.shows("the flux rounds to nothing")
}

test "two frits can be told apart in a recipe that's written in grams" {
  var start = Bench.starter()
  sheet = supplied([(:soda, 10.3), (:calcia, 20.1), (:boria, 23.1), (:silica, 46.5)]).analysis
  start.add_material("Ferro Frit 3134", sheet)
  start.add_material("Ferro Frit 3124", sheet)
  start.replace_original(mix_of([("Ferro Frit 3134", 3000), ("Kaolin", 2000)]))
  start.set_weighing(5000, 0.01)
  var tester = Tester.new(start)
  tester.press("o")
  expect tester.shows("✗ Ferro Frit 3134") and tester.shows("Ferro Frit 3124")
}

// The starter bench, as it was saved when its nepheline syenite was pure nepheline.
const older_bench: [u8] = embed "golden/older_bench.json"

test "an older file keeps its analyses, until README.md's figures are typed in" {
  var tester = Tester.new(json.decode_saved<Bench>(older_bench))
  expect tester.state.bench.aim is :closest and tester.state.steers().is_empty()
  expect tester.state.bench.step == 0.01
  tester.press("o")
  expect tester.shows("Nepheline syenite - 21.37") and tester.shows("Silica 30.00 48.10")

  tester.press("{escape}m{down}{down}e\t{clear}10.51\t{clear}5.32")
  tester.press("{"\t".repeat(7)}{clear}23.05\t\t{clear}61.12\r{escape}f")
  expect tester.shows("Nepheline syenite - 32.35")
}
