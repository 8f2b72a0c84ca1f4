import ./material { starter_shelf }
import ./mix { Weight }
import ./samples { leach }
import ./screens { after, down, opening }

test "the form shows weights, batch grams and the formula" {
  tester = after("")
  expect tester.shows("Potash feldspar 40.00 400.00") and tester.shows("Kaolin 10.00 100.00")
  expect tester.shows("K2O 0.264") and tester.shows("SiO2 3.710") and tester.shows("Si:Al 9.1")
  expect tester.shows("10.2% burns away") and tester.shows("1000 g fires to 898.1 g")
}

test "the formula follows a key that raises an ingredient" {
  tester = after("{down}++")

  // The exact share is 313.725. The other three round up, so this one rounds down.
  expect tester.shows("Silica 30.00 32.00 313.72") and tester.shows("SiO2 3.710 3.832 +0.123")
  expect tester.shows("Leach 4321 (adjusted)") and tester.state.bench.recipe().original == leach()
}

test "each key moves the weight by its step" {
  expect after(each("+", "=", "\x1b[C")).state.weights()["Potash feldspar"] == 41
  expect after(each("-", "\x1b[D")).state.weights()["Potash feldspar"] == 39
  expect after("]]][").state.weights()["Potash feldspar"] == 40.2
}

test "lowering stops at zero" {
  expect after("]" + "-".repeat(50)).state.weights()["Potash feldspar"] == 0
}

test "raising stops at a million" {
  tester = after("\r999999.5\r+]")
  expect tester.shows("Potash feldspar 40.00 1000000.00 999.94")
    and tester.shows("Total 1000060.00")
  expect ["Silica 30.00 0.03", "Whiting 20.00 0.02", "Kaolin 10.00 0.01"].all(
    row => tester.shows(row)
  )
}

test "u goes back to the original" {
  tester = after("+{down}du")
  expect tester.state.weights() == leach() and not tester.shows("adjusted")
}

test "a notice lasts until the next key" {
  expect after("d").shows("Removed Potash feldspar.")
  expect not after("d{down}").shows("Removed")
}

test "a recipe with no flux, or with nothing at all, says so" {
  expect after("d{down}d").shows("There's no flux")
  expect after("ddddd+").shows("There's nothing to weigh yet.")
}

test "a formula with no alumina has a dash for Si:Al" {
  tester = after("d{down}{down}d")
  expect tester.shows("SiO2 3.710 2.499") and tester.shows("Si:Al 9.1 -")
}

test "a long formula scrolls, and the ingredient stays selected" {
  var tester =
    opening(Map.of(starter_shelf().keys().first_items(17), name => (copy name, Weight(5))))
  expect not tester.shows("Si:Al")

  tester.press("\t{down}{down}")
  expect tester.shows("Si:Al 8.3")

  tester.press("+")
  expect tester.state.weights()["Potash feldspar"] == 6
}
