import ./bench { Bench }
import ./samples { leach }
import ./screens { after, down, escape, whiting_out }

test "marking a material out shows old and new together, with batch weights" {
  tester = after(whiting_out)
  expect tester.shows("Close match") and not tester.shows("No close match")
  expect tester.shows("✗ Whiting 20.00 - 200.00 -")
    and tester.shows("Wollastonite - 25.45 - 254.50")
  expect tester.shows("Silica 30.00 19.73 300.00 197.30") and tester.shows("SiO2 3.710 3.710")
  expect tester.shows("Old fires to 898.1 g, and new to 984.7 g") and tester.shows("no promise")
}

test "a material that's proposed can be marked out too" {
  tester = after("o" + down.repeat(4) + "o")
  expect tester.state.bench.shelf["Nepheline syenite"].is_out
  expect tester.shows("Soda feldspar -") and not tester.shows("Nepheline syenite -")
}

test "the batch can be changed beside the substitute" {
  expect after("{whiting_out}b200\r").shows("Wollastonite - 25.45 - 50.90")
}

test "looking at a substitute leaves the recipe alone" {
  tester = after("{whiting_out}s{escape}k{escape}{escape}")
  expect tester.state.bench.recipes == Bench.starter().recipes
  expect tester.shows("Out: Whiting.") and tester.shows("✗ Whiting 20.00 200.00")
  expect after("{whiting_out}{escape}f").shows("Close match")
}

test "marking a material back in stays on the form" {
  tester = after("{whiting_out}{escape}o")
  expect tester.state.bench == Bench.starter() and tester.state.screen is :recipe
}

test "a substitute can be kept beside the original" {
  tester = after("{whiting_out}kWith wollastonite\r")
  expect tester.state.screen is :recipe and tester.shows("Wollastonite 25.45 254.50")
  expect tester.state.bench.recipes["Leach 4321"].original == leach()
}

test "a substitute can replace the original" {
  recipes = after("{whiting_out}sy").state.bench.recipes
  expect recipes.size == 1 and recipes["Leach 4321"].original.get("Wollastonite") == 25.45
}
