import ./samples { leach }
import ./screens { after, down, escape }

test "the shelf shows each material's formula, and the selected one's analysis" {
  tester = after("m" + down.repeat(4))
  expect tester.shows("Kaolin Al2O3·2SiO2·2H2O") and tester.shows("✗ Spodumene")
  expect tester.shows("Al2O3 39.495") and tester.shows("Burns away 13.957")
}

test "nepheline syenite is in stock, with the silica of the rock" {
  var tester = after("m{down}{down}")
  expect tester.shows("Nepheline syenite K2O·3Na2O·4Al2O3·18SiO2") and not tester.shows("✗ Neph")
  for (symbol, percent) in [("Na2O", 10.51), ("K2O", 5.32), ("Al2O3", 23.05), ("SiO2", 61.12)] {
    some([shown]) = tester.figures(symbol) else panic("{symbol} has no row")
    expect (shown - percent).abs() <= 0.005
  }

  expect tester.shows("Burns away 0.000")

  tester.press("{escape}rnAlone\ra\r100\r")
  expect tester.state.weights().keys() == ["Nepheline syenite"]
  expect ["Na2O 0.750", "K2O 0.250", "Al2O3 1.000", "SiO2 4.500"].all(row => tester.shows(row))
}

test "a material is added to the recipe from the shelf, and selected there" {
  tester = after("a{down}\r5\r+")
  expect tester.state.screen is :recipe and tester.state.weights()["Soda feldspar"] == 6
  expect tester.state.bench.recipe().original == leach()
}

test "a material that's marked out on the shelf isn't proposed" {
  tester = after("m{down}{down}o{escape}o")
  expect tester.shows("Soda feldspar -") and not tester.shows("Nepheline")
}

test "a material that's put on the shelf can make a match close" {
  tester = after("m" + down.repeat(20) + "o{escape}o")
  expect tester.shows("Close match") and tester.shows("Pearl ash -")
}

test "a material can be deleted unless a recipe uses it" {
  expect not after("m{down}dy").state.bench.shelf.has("Soda feldspar")
  expect after("m{down}dn").state.bench.shelf.has("Soda feldspar")

  // The feldspar is only in the original, and the talc only in the adjustments.
  expect after("dmdy").shows("A recipe uses that material.")
  expect after("a" + down.repeat(8) + "\r5\rmdy").shows("A recipe uses that material.")
}
