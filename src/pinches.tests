// Draws glazes of suppliers' materials, whose traces tempt the solver to add a pinch of this and
// that.
import random
import ./by_hand
import ./material { starter_shelf }
import ./mix { Mix, Weight }
import ./samples { holding, impure, leach, mix_of, shelf_without }
import ./substitute { find }

fn expect_no_needless_pinch(edit rng: random.Rng) {
  var shelf = starter_shelf(), original: Mix = Map()
  for name in ["Potash feldspar", "Soda feldspar", "Kaolin", "Whiting", "Talc"] {
    for supplier in ["Old", "New"] {
      shelf["{supplier} {name}"] = impure(edit rng, shelf[name].analysis)
    }

    original["Old {name}"] = Weight.units(1000 + rng.below(3000))
  }

  shelf[original.keys()[rng.below(original.size)]].is_out = true
  found = find(original, shelf)
  target = by_hand.unity(original, shelf) else panic("it has whiting")
  needless = found.weights.keys().filter(name => {
    if original.has(name) or found.weights[name] * 200 >= mix.total(found.weights) { return false }

    // It's needless if all of the misses together are under one tolerance when it's struck out.
    // A tenth of that is allowed for rounding.
    var without = copy found.weights
    without[name] = 0
    by_hand.distance(target, by_hand.unity(without, shelf) else panic("it has flux")) <= 0.9
  })

  expect needless == []
}

test "a substitute has no new pinch that could just be struck out" (seed: u32) {
  var rng = random.new(seed)
  for _ in 0..10 { expect_no_needless_pinch(edit rng) }
}

test "no cobalt or iron makes up the weight in a glaze that has no colorant" {
  var original = leach()
  original["Wollastonite"] = 10
  held: List<Text> = ["Potash feldspar", "Silica", "Kaolin"]
  found = find(original, shelf_without(["Wollastonite"]), holding(held))
  expect found.off() == [] and mix.total(found.weights) == 110
  expect held.map(name => found.weights[name]) == [40, 30, 10]
  expect not found.weights.has("Cobalt carbonate") and not found.weights.has("Red iron oxide")
}

test "a pinch goes even if the match then needs more of its tolerances" {
  original =
    mix_of([("Silica", 5), ("Kaolin", 40), ("Nepheline syenite", 20), ("Soda feldspar", 35)])
  found = find(original, shelf_without(["Silica"]))
  expect found.off() == [] and not found.weights.has("Zircon") and found.distance() < 2.05
}
