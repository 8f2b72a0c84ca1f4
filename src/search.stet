// States the search for a substitute as goals for the solver. What comes out is only a proposal,
// which src/substitute.stet judges afresh.
import ./firing { fired_moles }
import ./formula { Formula, flux_total }
import ./goals { Goal }
import ./material { Shelf }
import ./mix { Mix, to_float }
import ./oxide { Oxide }
import ./steering { Steers, is_held }

// The solver counts in hundreds of grams for each mole of flux, which keeps its numbers near one.
const grams_per_unit = 100.0

// `moles` is what one unit leaves of each oxide, and `original` is the units in the old recipe.
// If it's held, `held_share` is its part of that recipe's total.
type Candidate { moles: List<F64>, original: F64, held_share: F64? }

// No recipe that keeps the holds has any flux.
pub data Overheld {}

// Returns how much of each named material comes closest to `target`, which is the formula of
// `original`. With `reach`, keeping every oxide within that share of its tolerance comes first.
pub fn proportions(
  original: Mix,
  target: Formula,
  shelf: Shelf,
  names: [Text],
  reach: F64?,
  steers: Steers = Map(),
) -> List<F64> {
  flux = flux_total(fired_moles(original, shelf))
  total = to_float(mix.total(original))
  candidates = names.map(name => Candidate {
    moles: shelf[name].analysis.moles_per_gram().map(moles => moles * grams_per_unit),
    original: to_float(original.get(name) else 0) / flux / grams_per_unit,
    held_share: if is_held(steers, name) { to_float(original[name]) / total } else { none },
  })

  // With the fluxes held at one, the moles are the unity formula, and so every goal is linear.
  unity = Goal { terms: candidates.map(candidate => flux_total(candidate.moles)), target: 1.0 }
  limits = if reach is some(share) { within_tolerance(candidates, target, share) } else { [] }
  held = same_shares(candidates)
  amounts = goals.solve(names.size, [
    held,
    [unity],
    limits,
    same_formula(candidates, target),
    same_materials(candidates),
  ])

  // Amounts that keep the holds can be scaled at will, so the fluxes come to either one or nothing.
  if not held.is_empty() and unity.cost(amounts) > 0.5 { fail Overheld {} }
  amounts
}

// Using nothing at all meets these goals, so they're never missed.
fn same_shares(candidates: [Candidate]) -> List<Goal> {
  if candidates.all(candidate => candidate.held_share is none) { return [] }

  var rules = List<Goal>()
  for at, candidate in candidates {
    var terms = if candidate.held_share is some(share) {
      List.filled(candidates.size, -share)
    } else if candidate.moles.all(moles => moles == 0.0) {
      // A gum would make up any weight at no cost to the formula, so it's tied to the fluxes.
      candidates.map(other => -candidate.original * flux_total(other.moles))
    } else {
      continue
    }

    terms[at] += 1.0
    rules.push(Goal { terms, target: 0.0 })
  }

  rules
}

fn terms_for(candidates: [Candidate], oxides: [Oxide]) -> List<F64> {
  candidates.map(candidate => oxides.sum(oxide => candidate.moles[Int(oxide)]))
}

fn within_tolerance(candidates: [Candidate], target: Formula, share: F64) -> List<Goal> {
  var limits = List<Goal>()
  for oxide in Oxide.all {
    terms = terms_for(candidates, [oxide])
    low = target.moles_of(oxide) - share * oxide.tolerance
    high = target.moles_of(oxide) + share * oxide.tolerance
    limits.push(Goal { terms, target: high, under_cost: 0.0 })
    if low > 0.0 { limits.push(Goal { terms, target: low, over_cost: 0.0 }) }
  }

  limits
}

// The cost of these goals is `formula.distance`.
fn same_formula(candidates: [Candidate], target: Formula) -> List<Goal> {
  formula.measures().map(measure => Goal {
    terms: terms_for(candidates, measure.oxides),
    target: target.total_of(measure.oxides),
    under_cost: 1.0 / measure.tolerance,
    over_cost: 1.0 / measure.tolerance,
  })
}

// Of recipes with the same chemistry, the best is the one that changes the least.
fn same_materials(candidates: [Candidate]) -> List<Goal> {
  is_new = candidates.map(candidate => if candidate.original == 0.0 { 1.0 } else { 0.0 })
  var wishes: List<Goal> = [Goal { terms: is_new, target: 0.0 }]
  for at, candidate in candidates {
    if candidate.original == 0.0 { continue }
    var terms = List.filled(candidates.size, 0.0)
    terms[at] = 1.0
    wishes.push(Goal { terms, target: candidate.original })
  }

  wishes
}
