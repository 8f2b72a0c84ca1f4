import ./bench { Bench }
import ./samples { leach }
import ./screens { Tester, after, down, escape }

const whiting_out = "{down}{down}o"

test "marking a material out shows old and new together, with batch weights" {
  tester = after(whiting_out)
  expect tester.shows("Close match") and not tester.shows("No close match")
  expect tester.shows("✗ Whiting 20.00 - 200.00 -")
    and tester.shows("Wollastonite - 25.45 - 254.50")
  expect tester.shows("Silica 30.00 19.73 300.00 197.30") and tester.shows("SiO2 3.710 3.710")
  expect tester.shows("Old fires to 898.1 g, and new to 984.7 g") and tester.shows("no promise")
}

test "a poor match says so, and names the oxides that are off" {
  tester = after("o")
  expect tester.shows("No close match: Na2O is 0.198 high, K2O is 0.198 low.")
  expect tester.shows("! K2O 0.264 0.066 -0.198") and tester.shows("together still match")
  expect not tester.shows("! CaO")
}

test "a material that's proposed can be marked out too" {
  tester = after("o" + down.repeat(4) + "o")
  expect tester.state.bench.shelf["Nepheline syenite"].is_out
  expect tester.shows("Soda feldspar -") and not tester.shows("Nepheline syenite -")
}

test "the batch can be changed beside the substitute" {
  expect after("{whiting_out}b200\r").shows("Wollastonite - 25.45 - 50.90")
}

test "looking at a substitute leaves the recipe alone" {
  tester = after("{whiting_out}s{escape}k{escape}{escape}")
  expect tester.state.bench.recipes == Bench.starter().recipes
  expect tester.shows("Out: Whiting.") and tester.shows("✗ Whiting 20.00 200.00")
  expect after("{whiting_out}{escape}f").shows("Close match")
}

test "marking a material back in stays on the form" {
  tester = after("{whiting_out}{escape}o")
  expect tester.state.bench == Bench.starter() and tester.state.screen is :recipe
}

test "a substitute can be kept beside the original" {
  tester = after("{whiting_out}kWith wollastonite\r")
  expect tester.state.screen is :recipe and tester.shows("Wollastonite 25.45 254.50")
  expect tester.state.bench.recipes["Leach 4321"].original == leach()
}

test "a substitute can replace the original" {
  recipes = after("{whiting_out}sy").state.bench.recipes
  expect recipes.size == 1 and recipes["Leach 4321"].original.get("Wollastonite") == 25.45
}

test "a bare shelf names the fluxes that are missing" {
  var bare = Bench.starter()
  for name, material in Bench.starter().shelf {
    if not material.is_out { bare.toggle_out(name) }
  }

  var tester = Tester.new(bare)
  tester.press("f")
  expect tester.shows("No close match: nothing on the shelf has any flux. Missing: K2O, CaO.")
}
