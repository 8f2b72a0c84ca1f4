// A substitute has to be close if any rival from the same shelf is, and otherwise about as near.
import random
import ./by_hand
import ./closest { find }
import ./contests { Contest, formula_of, nudged, random_contest, renamed }
import ./formula { Formula, distance }
import ./mix { Weight }
import ./oxide { Oxide }
import ./samples { brief_for }
import ./search

test "an exact match is found, however small the additions or scarce the flux" (seed: u32) {
  var rng = random.new(seed)
  for _ in 0..4 {
    contest = renamed(edit rng)
    expect find(contest.original, contest.shelf).off() == []
  }
}

test "an exact match is found for weights from a hundredth to a million" (seed: u32) {
  var rng = random.new(seed), contest = renamed(edit rng)
  for name in contest.original.keys() {
    contest.original[name] = Weight.units((1 + rng.below(100)) * 10.pow(rng.below(7)))
  }

  // NOTES.md gives this limit, past which hundredths of a million parts can be too coarse.
  found = find(contest.original, contest.shelf)
  expect found.off() == [] or found.target.total_of(Oxide.all) > 50_000.0
}

test "a close match is found, even at the edge of the tolerances" (seed: u32) {
  var rng = random.new(seed)
  for reach in [0.5, 0.9, 0.99, 0.998] {
    contest = nudged(edit rng, reach)
    expect find(contest.original, contest.shelf).off() == []
  }
}

// The solver's own answer, before it's rounded or loses its pinches, has to be the very best.
fn expect_best_proportions(contest: Contest) {
  Contest { original, rival, shelf } = contest
  target = formula_of(original, shelf)
  var moles = List.filled(Oxide.all.size, 0.0)
  for name, amount in search.proportions(brief_for(original, shelf), none) {
    expect amount >= 0.0
    for oxide, per_gram in shelf[name].analysis.moles_per_gram() {
      moles[oxide] += 100.0 * amount * per_gram
    }
  }

  expect (formula.flux_total(moles) - 1.0).abs() < 1e-6
  rival_formula = formula_of(rival, shelf)
  aim = Oxide.all.map(oxide => target.moles_of(oxide))
  expect by_hand.distance(aim, moles)
    < by_hand.distance(aim, Oxide.all.map(oxide => rival_formula.moles_of(oxide))) + 0.001
}

fn expect_no_closer_rival(contest: Contest) {
  expect_best_proportions(contest)
  found = find(contest.original, contest.shelf)
  if found.off().is_empty() { return }

  // Rounding may cost up to one tolerance, and so may leaving out pinches.
  rival = formula_of(contest.rival, contest.shelf)
  expect distance(found.target, found.formula) < distance(found.target, rival) + 2.0
}

test "no rival is closer, for any kind of recipe" (seed: u32) {
  var rng = random.new(seed)
  expect_no_closer_rival(random_contest(edit rng))
  expect_best_proportions(renamed(edit rng))
}

test "the solver isn't thrown by a tie between a tiny term and a large one" {
  // Dividing by the tiny one gave such answers as all talc for a kaolin slip, or none at all.
  var rng = random.new(each(1215, 6092, 9518, 10970, 13689))
  expect_no_closer_rival(random_contest(edit rng))
}

// A rival that's drawn blindly is seldom any good, so this starts from the answer itself.
test "no change to one weight brings a poor match much closer" (seed: u32) {
  var rng = random.new(seed)
  Contest { original, shelf, .. } = random_contest(edit rng)
  found = find(original, shelf)
  if found.off().is_empty() { return }

  for name in shelf.keys().filter(name => not shelf[name].is_out) {
    for thousandths in [-30, -3, 3, 30] {
      var rival = copy found.weights
      step = mix.total(rival).units * thousandths / 1000
      rival[name] =
        Weight.units(((rival.get(name) else 0).units + step).clamp(0, mix.max_amount.units))
      near = Formula.from_mix(rival, shelf) else continue
      expect distance(found.target, found.formula) < distance(found.target, near) + 2.0
    }
  }
}
