import ./closest { find }
import ./material { Shelf, starter_shelf }
import ./samples { brief_for, leach, mix_of, supplied }

test "with nothing out, the search chooses the recipe itself from all those with its chemistry" {
  var shelf = starter_shelf(), original = leach()
  shelf["Gum"] = supplied([])
  original["Gum"] = 0.5
  original["Wollastonite"] = 3
  expect nearest_overall(brief_for(original, shelf)).weights == original
}

test "an error that's too large for one oxide is spread over several" {
  // The frit is the only source of boron, and it has more silica than the old material had.
  var shelf: Shelf = Map()
  shelf["Old"] = supplied([(:calcia, 56.077), (:boria, 6.962), (:silica, 30.042)])
  shelf["Old"].is_out = true
  shelf["Lime"] = supplied([(:calcia, 56)])
  shelf["Frit"] = supplied([(:boria, 6.962), (:silica, 39.055)])
  original = mix_of([("Old", 100)])

  // The right silica leaves the boron 0.023 short. Boron that's 0.01 short brings 0.085 too much
  // silica, and both of those are within tolerance.
  expect nearest_overall(brief_for(original, shelf)).off() == [:boria]
  expect find(original, shelf).off() == []
}
