// Which attempt is taken, and what its weights total.
import ./closest { find }
import ./material { Shelf, starter_shelf }
import ./samples { brief_for, leach, mix_of, shelf_without, supplied }
import ./screens { down, opening, up }

test "with nothing out, the search chooses the recipe itself from all those with its chemistry" {
  var shelf = starter_shelf(), original = leach()
  shelf["Gum"] = supplied([])
  original["Gum"] = 0.5
  original["Wollastonite"] = 3
  expect nearest_overall(brief_for(original, shelf)).weights == original
}

test "an error that's too large for one oxide is spread over several" {
  // The frit is the only source of boron, and it has more silica than the old material had.
  var shelf: Shelf = Map()
  shelf["Old"] = supplied([(:calcia, 56.077), (:boria, 6.962), (:silica, 30.042)])
  shelf["Old"].is_out = true
  shelf["Lime"] = supplied([(:calcia, 56)])
  shelf["Frit"] = supplied([(:boria, 6.962), (:silica, 39.055)])
  original = mix_of([("Old", 100)])

  // The right silica leaves the boron 0.023 short. Boron that's 0.01 short brings 0.085 too much
  // silica, and both of those are within tolerance.
  expect nearest_overall(brief_for(original, shelf)).off() == [:boria]
  expect find(original, shelf).off() == []
}

test "a recipe in a few parts is given out of 100" {
  found = find(mix_of([("Wollastonite", 0.01)]), shelf_without(["Wollastonite"]))
  expect found.weights == mix_of([("Silica", 37.51), ("Whiting", 62.49)])
}

test "the total gives way when rounding to it would spoil the match" {
  // Out of 100, that wollastonite would leave 97.79 of silica, which is 0.11 moles too little.
  found = find(mix_of([("Whiting", 1.73), ("Silica", 90)]), shelf_without(["Whiting"]))
  expect found.off() == [] and found.weights == mix_of([("Silica", 97.92), ("Wollastonite", 2.21)])
}

test "a hundredth of the tolerances is left unused, to keep the usual total" {
  var tester = opening(mix_of([("Wollastonite", 35), ("Dolomite", 35), ("Potash feldspar", 35)]))
  tester.press("{down}h{up}o{each("", "v")}")
  expect tester.shows("Close match")
  expect tester.proposed()
    == mix_of([("Dolomite", 35), ("Potash feldspar", 30.03), ("Silica", 14.28), ("Whiting", 25.69)])
}
