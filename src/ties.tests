// Of recipes that are equally near, she gets the one that changes least.
import random
import ./by_hand
import ./closest
import ./firing
import ./formula { Formula }
import ./mix { Weight, to_float }
import ./oxide { Oxide }
import ./samples { Studio, everyday_studio, mix_of, shelf_without }
import ./search
import ./simplest

test "wollastonite that's in stock isn't swapped for whiting, for no gain" {
  original = mix_of([
    ("Potash feldspar", 35),
    ("Nepheline syenite", 5),
    ("Silica", 30),
    ("Wollastonite", 20),
    ("Kaolin", 10),
  ])
  expected = mix_of([
    ("Potash feldspar", 36.57),
    ("Silica", 28.98),
    ("Wollastonite", 20),
    ("Kaolin", 10),
    ("Soda feldspar", 4.45),
  ])
  shelf = shelf_without(["Nepheline syenite"])
  expect closest.find(original, shelf).weights == expected
  expect simplest.find(original, shelf, Map()).weights == expected
}

// `change` is the grams that are added or taken away, for each mole of flux.
type Outcome { used: List<Text>, sum: F64, change: F64 }

// What the search makes of these materials, before any rounding.
fn outcome(names: [Text], studio: Studio) -> Outcome {
  Studio { original, shelf, .. } = studio
  target = Formula.from_mix(original, shelf) else panic("it has flux")
  flux = formula.flux_total(firing.fired_moles(original, shelf))
  var found = Outcome { used: [], sum: 0.0, change: 0.0 }, moles = List.filled(Oxide.all.size, 0.0)
  for name, amount in search.proportions(studio.brief().only(names), none) {
    grams = 100.0 * amount
    if grams > 0.01 { found.used.push(name) }
    found.change += (grams - to_float(original.get(name) else 0) / flux).abs()
    for oxide, per_gram in shelf[name].analysis.moles_per_gram() {
      moles[oxide] += grams * per_gram
    }
  }

  for name, weight in original {
    if not names.has(name) { found.change += to_float(weight) / flux }
  }

  found.sum = by_hand.distance(Oxide.all.map(oxide => target.moles_of(oxide)), moles)
  found
}

// Whatever can be made without a material can be made with it on the shelf, too.
fn expect_no_better_with_less(studio: Studio) {
  names = studio.brief().candidates.keys()
  full = outcome(names, studio)
  for gone in full.used.filter(name => not studio.steers.has(name)) {
    less = outcome(names.filter(name => name != gone), studio)
    expect less.sum > full.sum - 1e-4
    if less.sum < full.sum + 1e-8 { expect less.change > full.change - 0.01 }
  }
}

test "doing without a material is never nearer, or as near with less change" (seed: u32) {
  var rng = random.new(seed)
  for _ in 0..10 { expect_no_better_with_less(everyday_studio(edit rng)) }
}

test "the same goes for each way of sharing a glaze between two feldspars" {
  feldspars: List<Text> = ["Potash feldspar", "Soda feldspar", "Nepheline syenite"]
  gone = each(feldspars)
  for kept in feldspars.filter(name => name != gone) {
    for units in 500..4000 by 500 {
      for lime in ["Whiting", "Wollastonite"] {
        original = mix_of([
          (kept, Weight.units(4000 - units)),
          (gone, Weight.units(units)),
          ("Silica", 30),
          (lime, 20),
          ("Kaolin", 10),
        ])
        expect_no_better_with_less(Studio { original, shelf: shelf_without([gone]), steers: Map() })
      }
    }
  }
}
