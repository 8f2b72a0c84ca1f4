// States the search for a substitute as goals for the solver. What comes out is only a proposal,
// which src/substitute.stet judges afresh.
import ./brief { Brief }
import ./firing { fired_moles }
import ./formula { Formula, flux_total }
import ./goals { Goal }
import ./mix { to_float }
import ./oxide { Oxide }
import ./steering { is_held }

// The solver counts in hundreds of grams for each mole of flux, which keeps its numbers near one.
const grams_per_unit = 100.0

// A miss this small may be the solver's rounding error.
const negligible_moles = 1e-5

// `moles` is what one unit leaves of each oxide, and `original` is the units in the old recipe.
// If it's held, `held_share` is its part of that recipe's total.
type Candidate { moles: List<F64>, original: F64, held_share: F64?, is_gum: Bool }

// No recipe that keeps the holds, and its gums in proportion, has any flux.
pub data Overheld {}

// Returns how much of each of the brief's materials comes closest to its target. With `reach`,
// keeping every oxide within that share of its tolerance comes first.
pub fn proportions(brief: Brief, reach: F64?) -> List<F64> {
  problem = Problem.new(brief, reach)
  amounts = problem.solve()

  // Amounts that keep the holds can be scaled at will, so the fluxes come to either one or nothing.
  if not problem.holds.is_empty() and problem.unity.cost(amounts) > 0.5 { fail Overheld {} }
  amounts
}

// The goals of `proportions`, from the first rank to the last.
pub type Problem {
  holds: List<Goal>,
  unity: Goal,
  limits: List<Goal>,
  chemistry: List<Goal>,
  materials: List<Goal>,
}

pub fn Problem.new(brief: Brief, reach: F64?) -> Problem {
  (original, shelf, target) = (brief.original, brief.shelf, brief.target)
  flux = flux_total(fired_moles(original, shelf))
  total = to_float(mix.total(original))
  candidates = brief.names.map(name => Candidate {
    moles: shelf[name].analysis.moles_per_gram().map(moles => moles * grams_per_unit),
    original: to_float(original.get(name) else 0) / flux / grams_per_unit,
    held_share: if is_held(brief.steers, name) { to_float(original[name]) / total } else { none },
    is_gum: shelf[name].analysis.is_gum(),
  })

  Problem {
    holds: same_shares(candidates),
    // With the fluxes held at one, the moles are the unity formula, and so every goal is linear.
    unity: Goal { terms: candidates.map(candidate => flux_total(candidate.moles)), target: 1.0 },
    limits: if reach is some(share) { within_tolerance(candidates, target, share) } else { [] },
    chemistry: same_formula(candidates, target),
    materials: same_materials(candidates),
  }
}

fn Problem.solve(self) -> List<F64> {
  goals.solve(@unity.terms.size, [@holds, [@unity], @limits, @chemistry, @materials])
}

// How far some unrounded proportions are from the old formula, and from the old recipe.
pub data Prospect { distance: F64, change: F64 }

// The best that the materials at these positions can do within the limits, or none if they can't
// keep to them. Most can't, so the cheaper ways of finding that out come first.
pub fn Problem.prospect(self, chosen: [Size]) -> Prospect? {
  lacks_oxide = @limits.any(limit => limit.under_cost > 0.0 and not limit.depends_on(chosen))
  if lacks_oxide { return none }

  (holds, unity, limits) =
    (narrowed(@holds, chosen), @unity.only(chosen), narrowed(@limits, chosen))
  fit = goals.solve(chosen.size, [holds, [unity], limits])
  if unity.cost(fit) + limits.sum(limit => limit.cost(fit)) > negligible_moles { return none }

  (chemistry, materials) = (narrowed(@chemistry, chosen), narrowed(@materials, chosen))
  amounts = Problem { holds, unity, limits, chemistry, materials }.solve()
  Prospect {
    distance: @chemistry.sum(goal => goal.only(chosen).cost(amounts)),
    change: @materials.sum(goal => goal.only(chosen).cost(amounts)),
  }
}

// Leaves out the goals that these materials can do nothing about.
fn narrowed(rank: [Goal], chosen: [Size]) -> List<Goal> {
  rank.filter_map(goal => if goal.depends_on(chosen) { some(goal.only(chosen)) } else { none })
}

// Using nothing at all meets these goals, so they're never missed.
fn same_shares(candidates: [Candidate]) -> List<Goal> {
  var rules = List<Goal>()
  for at, candidate in candidates {
    var terms = if candidate.held_share is some(share) {
      List.filled(candidates.size, -share)
    } else if candidate.is_gum {
      // A gum would make up weight at little cost to the formula, so it's tied to the fluxes.
      candidates.map(other => -candidate.original * flux_total(other.moles))
    } else {
      continue
    }

    terms[at] += 1.0
    rules.push(Goal { terms, target: 0.0 })
  }

  rules
}

fn terms_for(candidates: [Candidate], oxides: [Oxide]) -> List<F64> {
  candidates.map(candidate => oxides.sum(oxide => candidate.moles[Int(oxide)]))
}

fn within_tolerance(candidates: [Candidate], target: Formula, share: F64) -> List<Goal> {
  var limits = List<Goal>()
  for oxide in Oxide.all {
    terms = terms_for(candidates, [oxide])
    low = target.moles_of(oxide) - share * oxide.tolerance
    high = target.moles_of(oxide) + share * oxide.tolerance
    limits.push(Goal { terms, target: high, under_cost: 0.0 })
    if low > 0.0 { limits.push(Goal { terms, target: low, over_cost: 0.0 }) }
  }

  limits
}

// The cost of these goals is `formula.distance`.
fn same_formula(candidates: [Candidate], target: Formula) -> List<Goal> {
  formula.measures().map(measure => Goal {
    terms: terms_for(candidates, measure.oxides),
    target: target.total_of(measure.oxides),
    under_cost: 1.0 / measure.tolerance,
    over_cost: 1.0 / measure.tolerance,
  })
}

// Of recipes with the same chemistry, the best is the one that changes the least.
fn same_materials(candidates: [Candidate]) -> List<Goal> {
  is_new = candidates.map(candidate => if candidate.original == 0.0 { 1.0 } else { 0.0 })
  var wishes: List<Goal> = [Goal { terms: is_new, target: 0.0 }]
  for at, candidate in candidates {
    if candidate.original == 0.0 { continue }
    var terms = List.filled(candidates.size, 0.0)
    terms[at] = 1.0
    wishes.push(Goal { terms, target: candidate.original })
  }

  wishes
}
