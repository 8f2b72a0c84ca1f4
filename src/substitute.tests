import random
import ./analysis
import ./attempts
import ./closest { find }
import ./formula { distance }
import ./material { starter_shelf }
import ./mix { Weight }
import ./samples {
  Pick, brief_for, frit, leach, mix_of, picked_mix, shelf_with, shelf_without, supplied,
}
import ./search

test "wollastonite stands in for whiting exactly, with less silica" {
  // 0.1998 moles of lime take 23.21 g of wollastonite, which brings 12.01 g of the silica. That
  // makes 91.21 g where there were 100, since no carbon dioxide has to be weighed.
  found = find(leach(), shelf_without(["Whiting"]))
  expected = mix_of([
    ("Potash feldspar", 43.86),
    ("Silica", 19.73),
    ("Kaolin", 10.96),
    ("Wollastonite", 25.45),
  ])
  expect found.weights == expected and found.off() == []
}

test "a barred material is treated as out" (picks: List<Pick>) {
  names = starter_shelf().keys()
  barred = picks.first_items(6).map(pick => names[pick][..])
  steers: Steers = Map.of(barred, name => (Text(name), steering.Steer.barred))
  expect find(leach(), starter_shelf(), steers).weights
    == find(leach(), shelf_without(barred)).weights
}

test "with no other source of potash, soda takes its place and both are named" {
  found = find(leach(), shelf_without(["Potash feldspar", "Nepheline syenite"]))
  expect found.weights.keys() == ["Silica", "Whiting", "Kaolin", "Soda feldspar"]
  expect found.off() == [:soda, :potash]
}

test "with nothing out, the recipe comes back as it is" {
  var shelf = starter_shelf(), original = leach()
  shelf["Gum"] = supplied([])
  original["Gum"] = 0.5
  original["Wollastonite"] = 3
  expect find(original, shelf).weights == original
}

test "a recipe that needs nothing that's out is a close match for itself" (
  lines: List<(Pick, Weight)>,
) {
  original = picked_mix(lines)
  var needed = picked_mix(lines)
  needed.retain((_, weight) => weight > 0)
  shelf = shelf_with(needed.keys())
  if Formula.from_mix(original, shelf) is none { return }
  found = find(original, shelf)
  expect found.weights == needed and found.off() == []
}

test "a missing colorant is named, even at a tenth of a part" {
  var blue = leach()
  blue["Cobalt carbonate"] = 0.1
  expect find(blue, shelf_without(["Cobalt carbonate"])).off() == [:cobalt]
}

test "the traces in a supplier's analysis aren't matched with pinches" {
  var shelf = shelf_without(["Whiting"])
  shelf["Whiting"].analysis =
    supplied([(:calcia, 55), (:magnesia, 0.1), (:iron, 0.1), (:titania, 0.05)]).analysis
  expect attempts.best(brief_for(leach(), shelf)).weights.size == 7
  expect find(leach(), shelf).weights.keys()
    == ["Potash feldspar", "Silica", "Kaolin", "Wollastonite"]
}

test "leaving out one pinch doesn't shrink another material to a needless one" {
  original = mix_of([("Soda feldspar", 25), ("Lithium carbonate", 28), ("Minspar", 9)])
  var shelf = shelf_without(["Potash feldspar", "Nepheline syenite", "Whiting"])
  shelf["Lithium carbonate"].is_out = false
  shelf["Custer"] =
    supplied([(:silica, 68.5), (:alumina, 17), (:potash, 10), (:soda, 3), (:calcia, 0.3)])
  shelf["Minspar"] =
    supplied([(:silica, 68.8), (:alumina, 18.2), (:potash, 4.1), (:soda, 6.5), (:calcia, 1.5)])
  shelf["Minspar"].is_out = true
  found = find(original, shelf)
  expect found.off() == []
  expect found.weights.keys() == ["Soda feldspar", "Lithium carbonate", "Custer"]
}

test "a pinch that matters is kept" {
  var shelf = shelf_without(["Cobalt carbonate"]), blue = leach()
  shelf["Cobalt oxide"] = supplied([(:cobalt, 93.4)])
  blue["Cobalt carbonate"] = 0.1
  expect find(blue, shelf).weights.get("Cobalt oxide") == 0.07
}

test "a pinch is kept if the match would need another total without it" {
  original = mix_of([("Alumina hydrate", 0.02), ("Zircon", 94.06), ("Potash feldspar", 5.54)])
  found = find(original, shelf_with(["Zircon", "Potash feldspar", "Kaolin"]))
  expect found.off() == [] and found.weights.has("Kaolin") and mix.total(found.weights) == 100
}

test "a recipe in a few parts is given out of 100" {
  found = find(mix_of([("Wollastonite", 0.01)]), shelf_without(["Wollastonite"]))
  expect found.weights == mix_of([("Silica", 37.51), ("Whiting", 62.49)])
}

test "it says why when there's nothing to show" {
  expect find(mix_of([("Silica", 1)]), starter_shelf()) fails :no_flux_in_recipe
  expect find(Map(), starter_shelf()) fails :no_flux_in_recipe

  var bare = shelf_with(["Silica"])
  expect find(leach(), bare) fails :no_flux_on_shelf([:potash, :calcia])

  sand = mix_of([("Silica", 100), ("Potash feldspar", 0.01)])
  expect find(sand, starter_shelf()).weights == sand
  bare["Pearl ash"].is_out = false
  expect find(sand, bare).off() == [:alumina]
  dune = mix_of([("Silica", 1_000_000), ("Potash feldspar", 0.01)])
  expect find(dune, bare) fails :too_little_flux_to_weigh
}

test "the total gives way when rounding to it would spoil the match" {
  // Out of 100, that wollastonite would leave 97.79 of silica, which is 0.11 moles too little.
  found = find(mix_of([("Whiting", 1.73), ("Silica", 90)]), shelf_without(["Whiting"]))
  expect found.off() == [] and found.weights == mix_of([("Silica", 97.92), ("Wollastonite", 2.21)])
}

// Weights like those of a real recipe, for which rounding to hundredths matters little.
type Parts = Int where 10 <= it <= 40

fn glaze(lines: [(Pick, Parts)]) -> Mix {
  var weights =
    picked_mix(lines.first_items(6).map(((pick, parts)) => (pick, Weight.units(parts * 100))))
  weights["Dolomite"] = 40
  weights
}

fn usual_total(original: Mix, shelf: Shelf) -> mix.Amount {
  lacks_something = original.any((name, weight) => weight > 0 and shelf[name].is_out)
  if lacks_something { mix.total(original).clamp(100, 1_000_000) } else { mix.total(original) }
}

test "no rival from the same shelf is closer" (
  lines: List<(Pick, Parts)>,
  rival_lines: List<(Pick, Parts)>,
) {
  rival = glaze(rival_lines)
  shelf = shelf_with(rival.keys())
  found = find(glaze(lines), shelf)
  rival_formula = Formula.from_mix(rival, shelf) else panic("it has dolomite")
  margin = distance(found.target, rival_formula) - distance(found.target, found.formula)

  // Leaving out pinches may cost up to one tolerance, and a close match comes before a nearer one.
  expect found.off().is_empty() or margin > -1.0

  // With so much flux, another total is only called for by a match that just fits.
  expect mix.total(found.weights) == usual_total(glaze(lines), shelf)
    or (found.off().is_empty() and Oxide.all.any(oxide => {
      (found.formula.moles_of(oxide) - found.target.moles_of(oxide)).abs() > 0.7 * oxide.tolerance
    }))
}

test "a match that only just fits is found" {
  shelf = shelf_with(glaze([(0, 10), (2, 10), (4, 10)]).keys())
  expect find(glaze([(1, 11)]), shelf).off() == []
}

type Nudge = Int where -9 <= it <= 9

test "a close match that's planted on the shelf is found" (
  lines: List<(Pick, Parts)>,
  nudges: [Nudge; 22],
) {
  planted = glaze(lines)
  var shelf = shelf_with(planted.keys())
  near = Formula.from_mix(planted, shelf) else panic("it has dolomite")

  // The material that's out is the planted mix, with each oxide but the fluxes moved by up to nine
  // tenths of its tolerance.
  shelf["Frit"] = frit(Oxide.all.map(oxide => {
    shift = if oxide.is_flux() { 0.0 } else { F64(nudges[Int(oxide)]) / 10.0 * oxide.tolerance }
    max(near.moles_of(oxide) + shift, 0.0)
  }))

  shelf["Frit"].is_out = true
  expect find(mix_of([("Frit", 100)]), shelf).off() == []
}

test "the solver settles for any weights and any shelf" (
  lines: List<(Pick, Weight)>,
  stock: List<(Pick, Weight)>,
) {
  original = picked_mix(lines)
  shelf = shelf_with(picked_mix(stock).keys())
  found = find(original, shelf) catch e {
    expect e != :unsettled
    return
  }

  // The total is the usual one, unless rounding to that doesn't give a close match.
  expect mix.total(found.weights) == usual_total(original, shelf)
    or not rounds_well(brief_for(original, shelf))
}

// Whether the solver's proportions make a close match when they're shared out to the usual total.
fn rounds_well(brief: Brief) -> Bool {
  proportions = search.proportions(brief, none) catch _ { panic("it settled") }
  whole = proportions.values().sum()
  parts = proportions.map(
    (_, amount) => (amount / whole * 1e12).round().to_int() else panic("it's a share")
  )
  split = brief.usual_total().split_by_weights(parts) else panic("they add up")
  var weights: Mix = Map()
  for at, name in proportions.keys() { weights[name] = Weight(split[at]) }
  found = Formula.from_mix(weights, brief.shelf) else return false
  off_oxides(brief.target, found).is_empty()
}

// Three main oxides and traces of about half of the others, as on a supplier's sheet.
fn random_material(edit rng: random.Rng) -> material.Material {
  var units = Oxide.all.map(_ => rng.below(2) * rng.below(10).pow(2))
  for _ in 0..3 { units[rng.below(12)] = 1000 + rng.below(31_000) }
  supplied(Oxide.all.map(oxide => (oxide, analysis.Percent.units(units[Int(oxide)]))))
}

fn expect_match_from_crowded_shelf(seed: u32) {
  var rng = random.new(seed), shelf: Shelf = Map(), original = mix_of([("Whiting", 20)])
  for number in 0..40 {
    shelf["New {number}"] = random_material(edit rng)
    if number % 8 == 0 {
      shelf["Old {number}"] = material.Material { ..shelf["New {number}"], is_out: true }

      // A gum is never a new material, so the recipe has the one that's in stock.
      age = if shelf["New {number}"].analysis.loss >= 80 { "New" } else { "Old" }
      original["{age} {number}"] = Weight.units(1 + rng.below(3000))
    }
  }

  shelf["Whiting"] = supplied([(:calcia, 56)])
  expect find(original, shelf).off() == []
}

test "a recipe is matched from a crowded shelf that has its materials under other names" (
  seed: u32,
) {
  expect_match_from_crowded_shelf(seed)
}

test "the solver doesn't go round in circles at an exact match" {
  expect_match_from_crowded_shelf(each(53, 3008, 23_391, 54_153, 250_512))
}
