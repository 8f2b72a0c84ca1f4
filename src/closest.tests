// The closest is the recipe with the least sum of misses, and a close match if there is one. Of the
// close matches that either view allows, she gets the one with the least sum.
import random
import ./by_hand
import ./checks { new_materials }
import ./formula { distance }
import ./material { starter_shelf }
import ./mix { Weight }
import ./oxide { Oxide }
import ./samples {
  Pick, Studio, everyday_studio, holding, leach, mix_of, picked_mix, shelf_with, shelf_without,
  supplied,
}
import ./screens { after }
import ./search { Problem }
import ./simplest

test "wollastonite stands in for whiting exactly, with less silica" {
  // 0.1998 moles of lime take 23.21 g of wollastonite, which brings 12.01 g of the silica. That
  // makes 91.21 g where there were 100, since no carbon dioxide has to be weighed.
  found = find(leach(), shelf_without(["Whiting"]))
  expected = mix_of([
    ("Potash feldspar", 43.86),
    ("Silica", 19.73),
    ("Kaolin", 10.96),
    ("Wollastonite", 25.45),
  ])
  expect found.weights == expected and found.off() == []
}

test "with no other source of potash, soda takes its place and both are named" {
  found = find(leach(), shelf_without(["Potash feldspar", "Nepheline syenite"]))
  expect found.weights.keys() == ["Silica", "Whiting", "Kaolin", "Soda feldspar"]
  expect found.off() == [:soda, :potash]
}

test "with nothing out, the recipe comes back as it is" {
  var shelf = starter_shelf(), original = leach()
  shelf["Gum"] = supplied([])
  original["Gum"] = 0.5
  original["Wollastonite"] = 3
  expect find(original, shelf).weights == original
}

test "a recipe that needs nothing that's out is a close match for itself" (
  lines: List<(Pick, Weight)>,
) {
  original = picked_mix(lines)
  var needed = picked_mix(lines)
  needed.retain((_, weight) => weight > 0)
  shelf = shelf_with(needed.keys())
  if Formula.from_mix(original, shelf) is none { return }
  found = find(original, shelf)
  expect found.weights == needed and found.off() == []
}

test "a missing colorant is named, even at a tenth of a part" {
  var blue = leach()
  blue["Cobalt carbonate"] = 0.1
  expect find(blue, shelf_without(["Cobalt carbonate"])).off() == [:cobalt]
}

test "it says why when there's nothing to show" {
  expect find(mix_of([("Silica", 1)]), starter_shelf()) fails :no_flux_in_recipe
  expect find(Map(), starter_shelf()) fails :no_flux_in_recipe

  var bare = shelf_with(["Silica"])
  expect find(leach(), bare) fails :no_flux_on_shelf([:potash, :calcia])

  sand = mix_of([("Silica", 100), ("Potash feldspar", 0.01)])
  expect find(sand, starter_shelf()).weights == sand
  bare["Pearl ash"].is_out = false
  expect find(sand, bare).off() == [:alumina]
  dune = mix_of([("Silica", 1_000_000), ("Potash feldspar", 0.01)])
  expect find(dune, bare) fails :too_little_flux_to_weigh
}

test "nepheline syenite stands in for the feldspar" {
  expected =
    mix_of([("Silica", 37.12), ("Whiting", 20.35), ("Kaolin", 10.18), ("Nepheline syenite", 32.35)])
  :substitute(:found(found)) = after("o").state.screen else panic("there's flux on the shelf")
  expect found.weights.keys() == expected.keys()
  for name, weight in expected { expect (found.weights[name] - weight).abs() <= 0.05 }
}

test "the feldspar's substitute has the silica that's shown, with the nepheline syenite that's sold" {
  tester = after("o")
  :substitute(:found(found)) = tester.state.screen else panic("there's flux on the shelf")
  var real = copy tester.state.bench.shelf
  real["Nepheline syenite"] = supplied([
    (:silica, 60.7),
    (:alumina, 23.3),
    (:soda, 9.8),
    (:potash, 4.6),
    (:calcia, 0.7),
    (:magnesia, 0.1),
    (:iron, 0.1),
  ])
  mixed = by_hand.unity(found.weights, real) else panic("it has flux")
  expect tester.shows("SiO2 3.710 3.710")
  expect mixed[Int(Oxide.silica)].to_fixed(2) == "3.72"
}

fn expect_close(found: Substitute, limit: F64) {
  expect found.off() == [] and found.distance() < limit
}

test "no bags are opened just to leave room in the tolerances" {
  original = mix_of([("Silica", 25), ("Kaolin", 20), ("Whiting", 30), ("Soda feldspar", 10)])
  (shelf, steers) = (shelf_without(["Whiting"]), holding(["Kaolin"]))
  closest = find(original, shelf, steers)
  expect_close(closest, 4.15)
  expect not ["Colemanite", "Bone ash", "Zircon"].any(name => closest.weights.has(name))

  simple = simplest.find(original, shelf, steers)
  expect_close(simple, 4.25)
  expect new_materials(simple.weights, original) == ["Wollastonite"]
}

test "wollastonite alone stands in for whiting around held iron, in both views" {
  var original = leach()
  original["Red iron oxide"] = 3
  (shelf, steers) = (shelf_without(["Whiting"]), holding(["Red iron oxide"]))
  for found in [find(original, shelf, steers), simplest.find(original, shelf, steers)] {
    expect_close(found, 2.1)
    expect new_materials(found.weights, original) == ["Wollastonite"]
      and mix.total(found.weights) == 103
  }
}

test "both views have the best weights of their materials" {
  original = mix_of([("Nepheline syenite", 30), ("Kaolin", 40), ("Whiting", 20), ("Silica", 10)])
  expect_close(find(original, shelf_without(["Whiting"])), 1.7)
  expect_close(simplest.find(original, shelf_without(["Whiting"]), Map()), 1.7)
}

test "the least sum is found around three holds" {
  var original = leach()
  original["Wollastonite"] = 10
  steers = holding(["Potash feldspar", "Silica", "Kaolin"])
  expect_close(find(original, shelf_without(["Wollastonite"]), steers), 5.0)
}

test "the least sum is found around held feldspar, with no help from a gum" {
  var shelf = shelf_without(["Whiting"])
  shelf["CMC"] = supplied([(:soda, 1)])
  expect_close(find(leach(), shelf, holding(["Potash feldspar"])), 1.85)
}

// The least sum that the brief's materials give before rounding, with a hundredth of each tolerance
// unused.
fn least_sum(brief: Brief) -> F64 {
  everything = List.filled_by(brief.candidates.size, at => Size(at))
  Problem.new(brief, 0.99).prospect(everything)?.distance else F64.infinity()
}

// The same as she'd look for it, with no solver: by moving weight from one material to another.
fn least_sum_nearby(found: Substitute, studio: Studio) -> F64 {
  var least = F64.infinity()
  free = found.weights.keys().filter(name => not studio.steers.has(name))
  for from in free {
    for to in free {
      for units in [10, 30, 100] {
        var rival = copy found.weights
        rival[from] = Weight.of(rival[from] - Weight.units(units)) else continue
        rival[to] = Weight(rival[to] + Weight.units(units))
        near = Formula.from_mix(rival, studio.shelf) else continue
        has_room = Oxide.all.all(oxide => {
          (near.moles_of(oxide) - found.target.moles_of(oxide)).abs() <= 0.99 * oxide.tolerance
        })

        if has_room { least = min(least, distance(found.target, near)) }
      }
    }
  }

  least
}

fn expect_least_sums(studio: Studio) {
  Studio { original, shelf, steers } = studio
  closest = find(original, shelf, steers)
  least = least_sum(studio.brief())
  if not closest.off().is_empty() {
    expect least == F64.infinity()
    return
  }

  // The pinches that are left out may cost up to one tolerance.
  simple = simplest.find(original, shelf, steers)
  allowance = by_hand.rounding_cost(closest.weights, shelf) + 1.0
  expect closest.distance() < least + allowance
  expect closest.distance() < simple.distance() + allowance

  // Among the materials that it does use, only rounding may cost anything.
  for found in [closest, simple] {
    unrounded = found.distance() - by_hand.rounding_cost(found.weights, shelf)
    expect unrounded < least_sum(studio.brief().only(found.weights.keys()))
    expect unrounded < least_sum_nearby(found, studio)
  }
}

test "only rounding and pinches keep a close match from the least sum, in either view" (seed: u32) {
  var rng = random.new(seed)
  for _ in 0..5 { expect_least_sums(everyday_studio(edit rng)) }
}
