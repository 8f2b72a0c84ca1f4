// Of the close matches that a view allows, she gets the one with the least sum of misses.
import ./mix { Mix }
import ./samples { holding, leach, mix_of, shelf_without, supplied }
import ./simplest
import ./substitute { Substitute }

fn new_materials(found: Substitute, original: Mix) -> List<Text> {
  found.weights.keys().filter(name => not original.has(name))
}

fn expect_close(found: Substitute, limit: F64) {
  expect found.off() == [] and found.distance() < limit
}

test "no bags are opened just to leave room in the tolerances" {
  original = mix_of([("Silica", 25), ("Kaolin", 20), ("Whiting", 30), ("Soda feldspar", 10)])
  (shelf, steers) = (shelf_without(["Whiting"]), holding(["Kaolin"]))
  closest = substitute.find(original, shelf, steers)
  expect_close(closest, 4.15)
  expect not ["Colemanite", "Bone ash", "Zircon"].any(name => closest.weights.has(name))

  simple = simplest.find(original, shelf, steers)
  expect_close(simple, 4.25)
  expect new_materials(simple, original) == ["Wollastonite"]
}

test "wollastonite alone stands in for whiting around held iron, in both views" {
  var original = leach()
  original["Red iron oxide"] = 3
  (shelf, steers) = (shelf_without(["Whiting"]), holding(["Red iron oxide"]))
  for found in [substitute.find(original, shelf, steers), simplest.find(original, shelf, steers)] {
    expect_close(found, 2.1)
    expect new_materials(found, original) == ["Wollastonite"] and mix.total(found.weights) == 103
  }
}

test "both views have the best weights of their materials" {
  original = mix_of([("Nepheline syenite", 30), ("Kaolin", 40), ("Whiting", 20), ("Silica", 10)])
  expect_close(substitute.find(original, shelf_without(["Whiting"])), 1.7)
  expect_close(simplest.find(original, shelf_without(["Whiting"]), Map()), 1.7)
}

test "the least sum is found around three holds" {
  var original = leach()
  original["Wollastonite"] = 10
  steers = holding(["Potash feldspar", "Silica", "Kaolin"])
  expect_close(substitute.find(original, shelf_without(["Wollastonite"]), steers), 5.0)
}

test "the least sum is found around held feldspar, with no help from a gum" {
  var shelf = shelf_without(["Whiting"])
  shelf["CMC"] = supplied([(:soda, 1)])
  expect_close(substitute.find(leach(), shelf, holding(["Potash feldspar"])), 1.85)
}
