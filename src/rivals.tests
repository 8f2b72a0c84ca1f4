// A substitute has to be close if any rival from the same shelf is, and otherwise about as near.
import random
import ./analysis
import ./brief { Brief }
import ./by_hand
import ./closest { find }
import ./contests { Contest, formula_of, nudged, random_contest, renamed }
import ./formula { Formula, distance, off_oxides }
import ./material { Shelf }
import ./mix { Mix, Weight }
import ./oxide { Oxide }
import ./samples { Pick, brief_for, frit, mix_of, picked_mix, shelf_with, supplied }
import ./search

test "an exact match is found, however small the additions or scarce the flux" (seed: u32) {
  var rng = random.new(seed)
  for _ in 0..4 {
    contest = renamed(edit rng)
    expect find(contest.original, contest.shelf).off() == []
  }
}

test "an exact match is found for weights from a hundredth to a million" (seed: u32) {
  var rng = random.new(seed), contest = renamed(edit rng)
  for name in contest.original.keys() {
    contest.original[name] = Weight.units((1 + rng.below(100)) * 10.pow(rng.below(7)))
  }

  // NOTES.md gives this limit, past which hundredths of a million parts can be too coarse.
  found = find(contest.original, contest.shelf)
  expect found.off() == [] or found.target.total_of(Oxide.all) > 50_000.0
}

test "a close match is found, even at the edge of the tolerances" (seed: u32) {
  var rng = random.new(seed)
  for reach in [0.5, 0.9, 0.99, 0.998] {
    contest = nudged(edit rng, reach)
    expect find(contest.original, contest.shelf).off() == []
  }
}

// The solver's own answer, before it's rounded or loses its pinches, has to be the very best.
fn expect_best_proportions(contest: Contest) {
  Contest { original, rival, shelf } = contest
  target = formula_of(original, shelf)
  var moles = List.filled(Oxide.all.size, 0.0)
  for name, amount in search.proportions(brief_for(original, shelf), none) {
    expect amount >= 0.0
    for oxide, per_gram in shelf[name].analysis.moles_per_gram() {
      moles[oxide] += 100.0 * amount * per_gram
    }
  }

  expect (formula.flux_total(moles) - 1.0).abs() < 1e-6
  rival_formula = formula_of(rival, shelf)
  aim = Oxide.all.map(oxide => target.moles_of(oxide))
  expect by_hand.distance(aim, moles)
    < by_hand.distance(aim, Oxide.all.map(oxide => rival_formula.moles_of(oxide))) + 0.001
}

fn expect_no_closer_rival(contest: Contest) {
  expect_best_proportions(contest)
  found = find(contest.original, contest.shelf)
  if found.off().is_empty() { return }

  // Rounding may cost up to one tolerance, and so may leaving out pinches.
  rival = formula_of(contest.rival, contest.shelf)
  expect distance(found.target, found.formula) < distance(found.target, rival) + 2.0
}

test "no rival is closer, for any kind of recipe" (seed: u32) {
  var rng = random.new(seed)
  expect_no_closer_rival(random_contest(edit rng))
  expect_best_proportions(renamed(edit rng))
}

test "the solver isn't thrown by a tie between a tiny term and a large one" {
  // Dividing by the tiny one gave such answers as all talc for a kaolin slip, or none at all.
  var rng = random.new(each(1215, 6092, 9518, 10970, 13689))
  expect_no_closer_rival(random_contest(edit rng))
}

// A rival that's drawn blindly is seldom any good, so this starts from the answer itself.
test "no change to one weight brings a poor match much closer" (seed: u32) {
  var rng = random.new(seed)
  Contest { original, shelf, .. } = random_contest(edit rng)
  found = find(original, shelf)
  if found.off().is_empty() { return }

  for name in shelf.keys().filter(name => not shelf[name].is_out) {
    for thousandths in [-30, -3, 3, 30] {
      var rival = copy found.weights
      step = mix.total(rival).units * thousandths / 1000
      rival[name] =
        Weight.units(((rival.get(name) else 0).units + step).clamp(0, mix.max_amount.units))
      near = Formula.from_mix(rival, shelf) else continue
      expect distance(found.target, found.formula) < distance(found.target, near) + 2.0
    }
  }
}

// Weights like those of a real recipe, for which rounding to hundredths matters little.
type Parts = Int where 10 <= it <= 40

fn glaze(lines: [(Pick, Parts)]) -> Mix {
  var weights =
    picked_mix(lines.first_items(6).map(((pick, parts)) => (pick, Weight.units(parts * 100))))
  weights["Dolomite"] = 40
  weights
}

fn usual_total(original: Mix, shelf: Shelf) -> mix.Amount {
  lacks_something = original.any((name, weight) => weight > 0 and shelf[name].is_out)
  if lacks_something { mix.total(original).clamp(100, 1_000_000) } else { mix.total(original) }
}

test "no rival from the same shelf is closer" (
  lines: List<(Pick, Parts)>,
  rival_lines: List<(Pick, Parts)>,
) {
  rival = glaze(rival_lines)
  shelf = shelf_with(rival.keys())
  found = find(glaze(lines), shelf)
  rival_formula = Formula.from_mix(rival, shelf) else panic("it has dolomite")
  margin = distance(found.target, rival_formula) - distance(found.target, found.formula)

  // Leaving out pinches may cost up to one tolerance, and a close match comes before a nearer one.
  expect found.off().is_empty() or margin > -1.0

  // With so much flux, another total is only called for by a match that just fits.
  expect mix.total(found.weights) == usual_total(glaze(lines), shelf)
    or (found.off().is_empty() and Oxide.all.any(oxide => {
      (found.formula.moles_of(oxide) - found.target.moles_of(oxide)).abs() > 0.7 * oxide.tolerance
    }))
}

test "a match that only just fits is found" {
  shelf = shelf_with(glaze([(0, 10), (2, 10), (4, 10)]).keys())
  expect find(glaze([(1, 11)]), shelf).off() == []
}

type Nudge = Int where -9 <= it <= 9

test "a close match that's planted on the shelf is found" (
  lines: List<(Pick, Parts)>,
  nudges: [Nudge; 22],
) {
  planted = glaze(lines)
  var shelf = shelf_with(planted.keys())
  near = Formula.from_mix(planted, shelf) else panic("it has dolomite")

  // The material that's out is the planted mix, with each oxide but the fluxes moved by up to nine
  // tenths of its tolerance.
  shelf["Frit"] = frit(Oxide.all.map(oxide => {
    shift = if oxide.is_flux() { 0.0 } else { F64(nudges[Int(oxide)]) / 10.0 * oxide.tolerance }
    max(near.moles_of(oxide) + shift, 0.0)
  }))

  shelf["Frit"].is_out = true
  expect find(mix_of([("Frit", 100)]), shelf).off() == []
}

test "the solver settles for any weights and any shelf" (
  lines: List<(Pick, Weight)>,
  stock: List<(Pick, Weight)>,
) {
  original = picked_mix(lines)
  shelf = shelf_with(picked_mix(stock).keys())
  found = find(original, shelf) catch e {
    expect e != :unsettled
    return
  }

  // The total is the usual one, unless rounding to that doesn't give a close match.
  expect mix.total(found.weights) == usual_total(original, shelf)
    or not rounds_well(brief_for(original, shelf))
}

// Whether the solver's proportions make a close match when they're shared out to the usual total.
fn rounds_well(brief: Brief) -> Bool {
  proportions = search.proportions(brief, none) catch _ { panic("it settled") }
  whole = proportions.values().sum()
  parts = proportions.map(
    (_, amount) => (amount / whole * 1e12).round().to_int() else panic("it's a share")
  )
  split = brief.usual_total().split_by_weights(parts) else panic("they add up")
  var weights: Mix = Map()
  for at, name in proportions.keys() { weights[name] = Weight(split[at]) }
  found = Formula.from_mix(weights, brief.shelf) else return false
  off_oxides(brief.target, found).is_empty()
}

// Three main oxides and traces of about half of the others, as on a supplier's sheet.
fn random_material(edit rng: random.Rng) -> material.Material {
  var units = Oxide.all.map(_ => rng.below(2) * rng.below(10).pow(2))
  for _ in 0..3 { units[rng.below(12)] = 1000 + rng.below(31_000) }
  supplied(Oxide.all.map(oxide => (oxide, analysis.Percent.units(units[Int(oxide)]))))
}

fn expect_match_from_crowded_shelf(seed: u32) {
  var rng = random.new(seed), shelf: Shelf = Map(), original = mix_of([("Whiting", 20)])
  for number in 0..40 {
    shelf["New {number}"] = random_material(edit rng)
    if number % 8 == 0 {
      shelf["Old {number}"] = material.Material { ..shelf["New {number}"], is_out: true }

      // A gum is never a new material, so the recipe has the one that's in stock.
      age = if shelf["New {number}"].analysis.loss >= 80 { "New" } else { "Old" }
      original["{age} {number}"] = Weight.units(1 + rng.below(3000))
    }
  }

  shelf["Whiting"] = supplied([(:calcia, 56)])
  expect find(original, shelf).off() == []
}

test "a recipe is matched from a crowded shelf that has its materials under other names" (
  seed: u32,
) {
  expect_match_from_crowded_shelf(seed)
}

test "the solver doesn't go round in circles at an exact match" {
  expect_match_from_crowded_shelf(each(53, 3008, 23_391, 54_153, 250_512))
}
