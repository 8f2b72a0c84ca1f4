// A barred material is out for one recipe's substitutes.
import ./closest { find }
import ./material { starter_shelf }
import ./samples { Pick, leach, shelf_without }
import ./screens { after, down, escape, up }
import ./steering { Steers }

const whiting_barred = "{down}{down}x"

test "a barred material is treated as out" (picks: List<Pick>) {
  names = starter_shelf().keys()
  barred = picks.first_items(6).map(pick => names[pick][..])
  steers: Steers = Map.of(barred, name => (Text(name), steering.Steer.barred))
  expect find(leach(), starter_shelf(), steers).weights
    == find(leach(), shelf_without(barred)).weights
}

test "a bar goes for one recipe, and lasts until its material is deleted" {
  var tester = after("kSecond\r{whiting_barred}f")
  tester.expect_weights([
    ("Potash feldspar", 43.86),
    ("Silica", 19.73),
    ("Kaolin", 10.96),
    ("Wollastonite", 25.45),
  ])

  tester.press("{down.repeat(4)}x")
  expect tester.shows("⊘ Wollastonite - - - -") and tester.shows("Bone ash - 20.53")
  expect tester.shows("No close match: P2O5 is 0.245 high.")

  tester = tester.restarted()
  expect tester.state.bench.open == "Second" and tester.shows("⊘ Whiting 20.00")
  tester.press("m")
  expect tester.shows("│ ⊘ Whiting") and tester.shows("│ ⊘ Wollastonite")

  tester.press("{escape}r{up}\rf")
  expect tester.proposed() == leach() and not tester.shows("⊘")

  tester.press("{escape}m{down.repeat(6)}dy")
  kept = tester.restarted().state.bench
  expect not kept.shelf.has("Wollastonite") and kept.recipes["Second"].steers.keys() == ["Whiting"]
}

test "the same key allows a material again, though its row has moved" {
  var tester = after("{whiting_barred}f{down.repeat(4)}x")
  tester.press("x")
  expect tester.state.steers().keys() == ["Whiting"] and tester.shows("│ Wollastonite - 25.45")
}

test "a material can be barred on the list of materials" {
  tester = after("m{down}{down}x{escape}o")
  expect tester.shows("⊘ Nepheline syenite - - - -") and tester.proposed().has("Soda feldspar")
}

test "one that's both out and barred has both marks" {
  expect after("{whiting_barred}o{each("", escape, "{escape}m")}").shows("✗⊘ Whiting")
}

test "k copies the bars and s leaves them, but a recipe that's started empty has none" {
  tester = after("{whiting_barred}{each("kNew\r", "+kNew\r", "fkNew\r", "+sy", "fsy", "+u")}")
  expect tester.state.bench.recipes.all((_, recipe) => recipe.steers.keys() == ["Whiting"])
  expect after("{whiting_barred}rnNew\r").state.steers().is_empty()
}

test "a bar that leaves no substitute can be taken back there" {
  var tester = after("m{"x{down}".repeat(12)}{escape}f")
  expect tester.shows("nothing on the shelf that isn't barred has any flux")
  expect tester.shows("⊘ Bone ash - - - -")

  tester.press("x")
  expect tester.proposed().has("Potash feldspar")
}
