// Of the close matches that a view allows, she gets the one with the least sum of misses.
import random
import ./brief { Brief }
import ./by_hand
import ./checks { new_materials }
import ./formula { Formula, distance }
import ./mix { Mix, Weight }
import ./oxide { Oxide }
import ./samples { Studio, everyday_studio, holding, leach, mix_of, shelf_without, supplied }
import ./screens { down, opening, up }
import ./search { Problem }
import ./simplest
import ./substitute { Substitute }

fn expect_close(found: Substitute, limit: F64) {
  expect found.off() == [] and found.distance() < limit
}

test "no bags are opened just to leave room in the tolerances" {
  original = mix_of([("Silica", 25), ("Kaolin", 20), ("Whiting", 30), ("Soda feldspar", 10)])
  (shelf, steers) = (shelf_without(["Whiting"]), holding(["Kaolin"]))
  closest = find(original, shelf, steers)
  expect_close(closest, 4.15)
  expect not ["Colemanite", "Bone ash", "Zircon"].any(name => closest.weights.has(name))

  simple = simplest.find(original, shelf, steers)
  expect_close(simple, 4.25)
  expect new_materials(simple.weights, original) == ["Wollastonite"]
}

test "wollastonite alone stands in for whiting around held iron, in both views" {
  var original = leach()
  original["Red iron oxide"] = 3
  (shelf, steers) = (shelf_without(["Whiting"]), holding(["Red iron oxide"]))
  for found in [find(original, shelf, steers), simplest.find(original, shelf, steers)] {
    expect_close(found, 2.1)
    expect new_materials(found.weights, original) == ["Wollastonite"]
      and mix.total(found.weights) == 103
  }
}

test "both views have the best weights of their materials" {
  original = mix_of([("Nepheline syenite", 30), ("Kaolin", 40), ("Whiting", 20), ("Silica", 10)])
  expect_close(find(original, shelf_without(["Whiting"])), 1.7)
  expect_close(simplest.find(original, shelf_without(["Whiting"]), Map()), 1.7)
}

test "the least sum is found around three holds" {
  var original = leach()
  original["Wollastonite"] = 10
  steers = holding(["Potash feldspar", "Silica", "Kaolin"])
  expect_close(find(original, shelf_without(["Wollastonite"]), steers), 5.0)
}

test "the least sum is found around held feldspar, with no help from a gum" {
  var shelf = shelf_without(["Whiting"])
  shelf["CMC"] = supplied([(:soda, 1)])
  expect_close(find(leach(), shelf, holding(["Potash feldspar"])), 1.85)
}

// The least sum that the brief's materials give before rounding, with a hundredth of each tolerance
// unused.
fn least_sum(brief: Brief) -> F64 {
  everything = List.filled_by(brief.candidates.size, at => Size(at))
  Problem.new(brief, 0.99).prospect(everything)?.distance else F64.infinity()
}

// The same as she'd look for it, with no solver: by moving weight from one material to another.
fn least_sum_nearby(found: Substitute, studio: Studio) -> F64 {
  var least = F64.infinity()
  free = found.weights.keys().filter(name => not studio.steers.has(name))
  for from in free {
    for to in free {
      for units in [10, 30, 100] {
        var rival = copy found.weights
        rival[from] = Weight.of(rival[from] - Weight.units(units)) else continue
        rival[to] = Weight(rival[to] + Weight.units(units))
        near = Formula.from_mix(rival, studio.shelf) else continue
        has_room = Oxide.all.all(oxide => {
          (near.moles_of(oxide) - found.target.moles_of(oxide)).abs() <= 0.99 * oxide.tolerance
        })

        if has_room { least = min(least, distance(found.target, near)) }
      }
    }
  }

  least
}

fn expect_least_sums(studio: Studio) {
  Studio { original, shelf, steers } = studio
  closest = find(original, shelf, steers)
  least = least_sum(studio.brief())
  if not closest.off().is_empty() {
    expect least == F64.infinity()
    return
  }

  // The pinches that are left out may cost up to one tolerance.
  simple = simplest.find(original, shelf, steers)
  allowance = by_hand.rounding_cost(closest.weights, shelf) + 1.0
  expect closest.distance() < least + allowance
  expect closest.distance() < simple.distance() + allowance

  // Among the materials that it does use, only rounding may cost anything.
  for found in [closest, simple] {
    unrounded = found.distance() - by_hand.rounding_cost(found.weights, shelf)
    expect unrounded < least_sum(studio.brief().only(found.weights.keys()))
    expect unrounded < least_sum_nearby(found, studio)
  }
}

test "only rounding and pinches keep a close match from the least sum, in either view" (seed: u32) {
  var rng = random.new(seed)
  for _ in 0..5 { expect_least_sums(everyday_studio(edit rng)) }
}

test "a hundredth of the tolerances is left unused, to keep the usual total" {
  var tester = opening(mix_of([("Wollastonite", 35), ("Dolomite", 35), ("Potash feldspar", 35)]))
  tester.press("{down}h{up}o{each("", "v")}")
  expect tester.shows("Close match")
  expect tester.proposed()
    == mix_of([("Dolomite", 35), ("Potash feldspar", 30.03), ("Silica", 14.28), ("Whiting", 25.69)])
}
