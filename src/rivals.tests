// Draws recipes of every kind, each with a rival that can be made from the shelf. The substitute
// has to be close if the rival is, and otherwise about as near.
import random
import ./by_hand
import ./checks { expect_steers_kept }
import ./closest { find }
import ./formula { Formula, distance }
import ./material { Material, Shelf, starter_shelf }
import ./mix { Mix, Weight }
import ./oxide { Oxide }
import ./samples { brief_for, frit, mix_of, random_sheet, random_weight, supplied }
import ./search
import ./simplest
import ./steering { Steers }

type Contest { original: Mix, rival: Mix, shelf: Shelf }

// Up to eight of the shelf's materials. Half of the time, the ones that have flux are cut to small
// additions, as in a slip or an engobe, where a hundredth more or less moves the whole formula.
fn random_mix(edit rng: random.Rng, shelf: Shelf) -> Mix {
  names = shelf.keys()
  is_lean = rng.below(2) == 0
  loop {
    var weights: Mix = Map()
    for _ in 0..=rng.below(8) {
      name = names[rng.below(names.size)]
      has_flux = formula.flux_total(shelf[name].analysis.moles_per_gram()) > 0.0
      weights[name] = if is_lean and has_flux {
        Weight.units(1 + rng.below(300))
      } else {
        random_weight(edit rng)
      }
    }

    if is_lean {
      weights[if rng.below(2) == 0 { "Kaolin" } else { "Silica" }] = 90
    }

    if Formula.from_mix(weights, shelf) is not none { return weights }
  }
}

// The starters and six suppliers' materials. The rival's are in stock, and so are some others.
fn random_contest(edit rng: random.Rng) -> Contest {
  var shelf = starter_shelf()
  for number in 0..6 {
    shelf["Supplied {number}"] = Material { analysis: random_sheet(edit rng) }
  }

  original = random_mix(edit rng, shelf)
  rival = random_mix(edit rng, shelf)
  others = rng.below(4)
  for name in shelf.keys() {
    shelf[name].is_out = not rival.has(name) and rng.below(3) >= others
  }

  Contest { original, rival, shelf }
}

fn formula_of(weights: Mix, shelf: Shelf) -> Formula {
  Formula.from_mix(weights, shelf) else panic("it has flux")
}

// The original is the rival itself, with some of its materials under other names, and out.
fn renamed(edit rng: random.Rng) -> Contest {
  var contest = random_contest(edit rng)
  contest.original = Map()
  for name, weight in contest.rival {
    if rng.below(2) == 0 {
      contest.original[name] = weight
    } else {
      contest.shelf["Old {name}"] = Material { ..contest.shelf[name], is_out: true }
      contest.original["Old {name}"] = weight
    }
  }

  contest
}

// The original is a frit that's out, whose oxides are up to this share of their tolerances from
// the rival's.
fn nudged(edit rng: random.Rng, share: F64) -> Contest {
  loop {
    var contest = random_contest(edit rng)
    near = formula_of(contest.rival, contest.shelf)
    moved = Oxide.all.map(oxide => {
      shift = F64(rng.below(3) - 1) * if oxide.is_flux() { rng.float() * 0.3 } else { share }
      max(near.moles_of(oxide) + shift * oxide.tolerance, 0.0)
    })

    contest.shelf["Frit"] = Material { ..frit(moved), is_out: true }
    contest.original = mix_of([("Frit", 100)])

    // An analysis has just three decimals, which may take the frit too far.
    target = Formula.from_mix(contest.original, contest.shelf) else continue
    is_close = Oxide.all.all(oxide => {
      (target.moles_of(oxide) - near.moles_of(oxide)).abs() <= 0.999 * oxide.tolerance
    })

    if is_close { return contest }
  }
}

test "an exact match is found, however small the additions or scarce the flux" (seed: u32) {
  var rng = random.new(seed)
  for _ in 0..4 {
    contest = renamed(edit rng)
    expect find(contest.original, contest.shelf).off() == []
  }
}

test "an exact match is found for weights from a hundredth to a million" (seed: u32) {
  var rng = random.new(seed), contest = renamed(edit rng)
  for name in contest.original.keys() {
    contest.original[name] = Weight.units((1 + rng.below(100)) * 10.pow(rng.below(7)))
  }

  // NOTES.md gives this limit, past which hundredths of a million parts can be too coarse.
  found = find(contest.original, contest.shelf)
  expect found.off() == [] or found.target.total_of(Oxide.all) > 50_000.0
}

test "a close match is found, even at the edge of the tolerances" (seed: u32) {
  var rng = random.new(seed)
  for share in [0.5, 0.9, 0.99, 0.998] {
    contest = nudged(edit rng, share)
    expect find(contest.original, contest.shelf).off() == []
  }
}

// The solver's own answer, before it's rounded or loses its pinches, has to be the very best.
fn expect_best_proportions(contest: Contest) {
  Contest { original, rival, shelf } = contest
  target = formula_of(original, shelf)
  var moles = List.filled(Oxide.all.size, 0.0)
  for name, amount in search.proportions(brief_for(original, shelf), none) {
    expect amount >= 0.0
    for oxide, per_gram in shelf[name].analysis.moles_per_gram() {
      moles[oxide] += 100.0 * amount * per_gram
    }
  }

  expect (formula.flux_total(moles) - 1.0).abs() < 1e-6
  rival_formula = formula_of(rival, shelf)
  aim = Oxide.all.map(oxide => target.moles_of(oxide))
  expect by_hand.distance(aim, moles)
    < by_hand.distance(aim, Oxide.all.map(oxide => rival_formula.moles_of(oxide))) + 0.001
}

fn expect_no_closer_rival(contest: Contest) {
  expect_best_proportions(contest)
  found = find(contest.original, contest.shelf)
  if found.off().is_empty() { return }

  // Rounding may cost up to one tolerance, and so may leaving out pinches.
  rival = formula_of(contest.rival, contest.shelf)
  expect distance(found.target, found.formula) < distance(found.target, rival) + 2.0
}

test "no rival is closer, for any kind of recipe" (seed: u32) {
  var rng = random.new(seed)
  expect_no_closer_rival(random_contest(edit rng))
  expect_best_proportions(renamed(edit rng))
}

test "the solver isn't thrown by a tie between a tiny term and a large one" {
  // Dividing by the tiny one gave such answers as all talc for a kaolin slip, or none at all.
  var rng = random.new(each(1215, 6092, 9518, 10970, 13689))
  expect_no_closer_rival(random_contest(edit rng))
}

// A rival that's drawn blindly is seldom any good, so this starts from the answer itself.
test "no change to one weight brings a poor match much closer" (seed: u32) {
  var rng = random.new(seed)
  Contest { original, shelf, .. } = random_contest(edit rng)
  found = find(original, shelf)
  if found.off().is_empty() { return }

  for name in shelf.keys().filter(name => not shelf[name].is_out) {
    for thousandths in [-30, -3, 3, 30] {
      var rival = copy found.weights
      step = mix.total(rival).units * thousandths / 1000
      rival[name] =
        Weight.units(((rival.get(name) else 0).units + step).clamp(0, mix.max_amount.units))
      near = Formula.from_mix(rival, shelf) else continue
      expect distance(found.target, found.formula) < distance(found.target, near) + 2.0
    }
  }
}

// About half of the recipe's ingredients, whether they're in stock or not.
fn random_holds(edit rng: random.Rng, original: Mix) -> Steers {
  Map.of(original.keys().filter(_ => rng.below(2) == 0), name => (copy name, steering.Steer.held))
}

test "an exact match that keeps the holds is found" (seed: u32) {
  var rng = random.new(seed)
  for _ in 0..4 {
    contest = renamed(edit rng)
    steers = random_holds(edit rng, contest.original)
    found = find(contest.original, contest.shelf, steers)
    expect found.off() == []
    expect_steers_kept(found.weights, contest.original, contest.shelf, steers)
  }
}

test "holds are kept for weights from a hundredth to a million" (seed: u32) {
  var rng = random.new(seed), contest = renamed(edit rng)
  for name in contest.original.keys() {
    contest.original[name] = Weight.units((1 + rng.below(100)) * 10.pow(rng.below(7)))
  }

  steers = random_holds(edit rng, contest.original)
  found = find(contest.original, contest.shelf, steers)
  expect found.off() == [] or found.target.total_of(Oxide.all) > 50_000.0
  expect_steers_kept(found.weights, contest.original, contest.shelf, steers)
}

test "holds are kept however poor the match, and no gum makes up the weight" (seed: u32) {
  var rng = random.new(seed), contest = random_contest(edit rng)
  for name in ["Gum", "Other gum"] { contest.shelf[name] = supplied([]) }
  contest.original["Gum"] = 1
  steers = random_holds(edit rng, contest.original)

  // With these two free to make up the rest, some recipe keeps any holds.
  contest.shelf["Lime"] = supplied([(:calcia, 100)])
  contest.shelf["Sand"] = supplied([(:silica, 100)])
  found = find(contest.original, contest.shelf, steers)
  expect_steers_kept(found.weights, contest.original, contest.shelf, steers)
  expect not found.weights.has("Other gum")
}

fn expect_no_simpler_rival(contest: Contest, steers: Steers) {
  found = simplest.find(contest.original, contest.shelf, steers)
  expect found.off() == []
  expect_steers_kept(found.weights, contest.original, contest.shelf, steers)

  needed = contest.rival.count((name, _) => not contest.original.has(name))
  expect needed > 2 or found.weights.count((name, _) => not contest.original.has(name)) <= needed
}

test "no close rival is simpler, for any kind of recipe" (seed: u32) {
  var rng = random.new(seed)
  contest = renamed(edit rng)
  expect_no_simpler_rival(contest, random_holds(edit rng, contest.original))
  expect_no_simpler_rival(nudged(edit rng, 0.998), Map())
}
