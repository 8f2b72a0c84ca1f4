// A pinch of this and that tempts the solver, to match a supplier's traces or to make up weight.
import random
import ./by_hand
import ./closest { find }
import ./formula { Formula, distance, off_oxides }
import ./material { starter_shelf }
import ./samples {
  Studio, brief_for, everyday_studio, holding, impure, leach, mix_of, shelf_with, shelf_without,
  supplied,
}
import ./screens { down, opening }

test "the traces in a supplier's analysis aren't matched with pinches" {
  var shelf = shelf_without(["Whiting"])
  shelf["Whiting"].analysis =
    supplied([(:calcia, 55), (:magnesia, 0.1), (:iron, 0.1), (:titania, 0.05)]).analysis
  expect attempts.best(brief_for(leach(), shelf)).weights.size == 7
  expect find(leach(), shelf).weights.keys()
    == ["Potash feldspar", "Silica", "Kaolin", "Wollastonite"]
}

test "leaving out one pinch doesn't shrink another material to a needless one" {
  original = mix_of([("Soda feldspar", 25), ("Lithium carbonate", 28), ("Minspar", 9)])
  var shelf = shelf_without(["Potash feldspar", "Nepheline syenite", "Whiting"])
  shelf["Lithium carbonate"].is_out = false
  shelf["Custer"] =
    supplied([(:silica, 68.5), (:alumina, 17), (:potash, 10), (:soda, 3), (:calcia, 0.3)])
  shelf["Minspar"] =
    supplied([(:silica, 68.8), (:alumina, 18.2), (:potash, 4.1), (:soda, 6.5), (:calcia, 1.5)])
  shelf["Minspar"].is_out = true
  found = find(original, shelf)
  expect found.off() == []
  expect found.weights.keys() == ["Soda feldspar", "Lithium carbonate", "Custer"]
}

test "a pinch that matters is kept" {
  var shelf = shelf_without(["Cobalt carbonate"]), blue = leach()
  shelf["Cobalt oxide"] = supplied([(:cobalt, 93.4)])
  blue["Cobalt carbonate"] = 0.1
  expect find(blue, shelf).weights.get("Cobalt oxide") == 0.07
}

test "a pinch is kept if the match would need another total without it" {
  original = mix_of([("Alumina hydrate", 0.02), ("Zircon", 94.06), ("Potash feldspar", 5.54)])
  found = find(original, shelf_with(["Zircon", "Potash feldspar", "Kaolin"]))
  expect found.off() == [] and found.weights.has("Kaolin") and mix.total(found.weights) == 100
}

fn expect_no_needless_pinch(edit rng: random.Rng) {
  var shelf = starter_shelf(), original: Mix = Map()
  for name in ["Potash feldspar", "Soda feldspar", "Kaolin", "Whiting", "Talc"] {
    for supplier in ["Old", "New"] {
      shelf["{supplier} {name}"] = impure(edit rng, shelf[name].analysis)
    }

    original["Old {name}"] = Weight.units(1000 + rng.below(3000))
  }

  shelf[original.keys()[rng.below(original.size)]].is_out = true
  found = find(original, shelf)
  target = by_hand.unity(original, shelf) else panic("it has whiting")
  needless = found.weights.keys().filter(name => {
    if original.has(name) or found.weights[name] * 200 >= mix.total(found.weights) { return false }

    // It's needless if all of the misses together are under one tolerance when it's struck out.
    // A tenth of that is allowed for rounding.
    var without = copy found.weights
    without[name] = 0
    by_hand.distance(target, by_hand.unity(without, shelf) else panic("it has flux")) <= 0.9
  })

  expect needless == []
}

test "a substitute has no new pinch that could just be struck out" (seed: u32) {
  var rng = random.new(seed)
  for _ in 0..10 { expect_no_needless_pinch(edit rng) }
}

test "no cobalt or iron makes up the weight in a glaze that has no colorant" {
  var original = leach()
  original["Wollastonite"] = 10
  held: List<Text> = ["Potash feldspar", "Silica", "Kaolin"]
  found = find(original, shelf_without(["Wollastonite"]), holding(held))
  expect found.off() == [] and mix.total(found.weights) == 110
  expect held.map(name => found.weights[name]) == [40, 30, 10]
  expect not found.weights.has("Cobalt carbonate") and not found.weights.has("Red iron oxide")
}

test "a pinch goes even if the match then needs more of its tolerances" {
  original =
    mix_of([("Silica", 5), ("Kaolin", 40), ("Nepheline syenite", 20), ("Soda feldspar", 35)])
  found = find(original, shelf_without(["Silica"]))
  expect found.off() == [] and not found.weights.has("Zircon") and found.distance() < 2.05
}

// Gives each new pinch to each of the other materials, as she might by hand. That has to put
// another oxide off, or take the match further away.
fn expect_pinches_needed(studio: Studio) {
  Studio { original, shelf, steers } = studio
  found = find(original, shelf, steers)
  for pinch, weight in found.weights {
    if original.has(pinch) or weight * 200 >= mix.total(found.weights) { continue }
    for heir in found.weights.keys().filter(name => name != pinch and not steers.has(name)) {
      var without = copy found.weights
      without[heir] = Weight(without[heir] + weight)
      without[pinch] = 0
      rival = Formula.from_mix(without, shelf) else continue
      expect off_oxides(found.target, rival).any(oxide => not found.off().has(oxide))
        or distance(found.target, rival) > found.distance()
    }
  }
}

test "no new pinch could be given to another material at no cost, whatever is held" (seed: u32) {
  var rng = random.new(seed)
  for _ in 0..30 { expect_pinches_needed(everyday_studio(edit rng)) }
}

test "a pinch still goes if leaving out another has made it grow" {
  original = mix_of([
    ("Whiting", 40),
    ("Dolomite", 25),
    ("Kaolin", 25),
    ("Soda feldspar", 40),
    ("Potash feldspar", 5),
    ("Zircon", 1.5),
  ])
  found = find(original, shelf_without(["Soda feldspar"]), holding(["Kaolin"]))
  expect found.off() == [] and not found.weights.has("Talc")
}

test "a pinch of wollastonite is given to the silica" {
  var tester = opening(mix_of([("Kaolin", 25), ("Whiting", 10), ("Potash feldspar", 40)]))
  tester.press("h{down}h{down}o")
  expect tester.proposed() == mix_of([
    ("Kaolin", 33.33),
    ("Whiting", 13.33),
    ("Nepheline syenite", 43.71),
    ("Silica", 9.63),
  ])
  expect tester.shows("No close match: Na2O is 0.319 high, K2O is 0.312 low.")
}
