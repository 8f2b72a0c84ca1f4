// States the search for a substitute as goals for the solver. What comes out is only a proposal,
// which src/substitute.stet judges afresh.
import ./brief { Brief }
import ./candidate { Candidate, Proportions }
import ./firing { fired_moles }
import ./formula { flux_total }
import ./goals { Goal }
import ./mix { to_float }
import ./oxide { Oxide }

// The solver counts in hundreds of grams for each mole of flux, which keeps its numbers near one.
const grams_per_unit = 100.0

// A miss this small may be the solver's rounding error.
const negligible_moles = 1e-5

// No recipe of the candidates has any flux, or none that keeps their fixed ratios.
pub data NoFlux {}

// Returns how much of each of the brief's materials comes closest to its target. With `reach`,
// keeping every oxide within that much of its tolerance comes first.
pub fn proportions(brief: Brief, reach: F64?) -> Proportions {
  if brief.candidates.all((_, candidate) => candidate.flux() == 0.0) { fail NoFlux {} }

  problem = Problem.new(brief, reach)
  amounts = problem.solve()

  // Amounts that keep the ratios can be scaled at will, so the fluxes come to one or to nothing.
  if not problem.ratios.is_empty() and problem.unity.cost(amounts) > 0.5 { fail NoFlux {} }
  Map.of_pairs(List.filled_by(amounts.size, at => (copy brief.candidates.key_at(at), amounts[at])))
}

// The goals of `proportions`, from the first rank to the last. Each has a term for each candidate.
pub type Problem {
  ratios: List<Goal>,
  unity: Goal,
  limits: List<Goal>,
  chemistry: List<Goal>,
  materials: List<Goal>,
}

pub fn Problem.new(brief: Brief, reach: F64?) -> Problem {
  flux_terms = terms_for(brief, Oxide.all.filter(oxide => oxide.is_flux()))
  old_flux = flux_total(fired_moles(brief.original, brief.shelf))
  Problem {
    ratios: fixed_ratios(brief, flux_terms, old_flux),
    // With the fluxes held at one, the moles are the unity formula, and so every goal is linear.
    unity: Goal { terms: flux_terms, target: 1.0 },
    limits: if reach is some(allowed) { within_reach(brief, allowed) } else { [] },
    chemistry: same_formula(brief),
    materials: same_materials(brief, old_flux),
  }
}

fn Problem.solve(self) -> List<F64> {
  goals.solve(@unity.terms.size, [@ratios, [@unity], @limits, @chemistry, @materials])
}

// How far some unrounded proportions are from the old formula, and from the old recipe.
pub data Prospect { distance: F64, change: F64 }

// The best that the candidates at these positions can do within the limits, or none if they can't
// keep to them. Most can't, so the cheaper ways of finding that out come first.
pub fn Problem.prospect(self, chosen: [Size]) -> Prospect? {
  lacks_oxide = @limits.any(limit => limit.under_cost > 0.0 and not limit.depends_on(chosen))
  if lacks_oxide { return none }

  (ratios, unity, limits) =
    (narrowed(@ratios, chosen), @unity.only(chosen), narrowed(@limits, chosen))
  fit = goals.solve(chosen.size, [ratios, [unity], limits])
  if unity.cost(fit) + limits.sum(limit => limit.cost(fit)) > negligible_moles { return none }

  (chemistry, materials) = (narrowed(@chemistry, chosen), narrowed(@materials, chosen))
  amounts = Problem { ratios, unity, limits, chemistry, materials }.solve()
  Prospect {
    distance: @chemistry.sum(goal => goal.only(chosen).cost(amounts)),
    change: @materials.sum(goal => goal.only(chosen).cost(amounts)),
  }
}

// Leaves out the goals that these materials can do nothing about.
fn narrowed(rank: [Goal], chosen: [Size]) -> List<Goal> {
  rank.filter_map(goal => if goal.depends_on(chosen) { some(goal.only(chosen)) } else { none })
}

// A held ingredient keeps its ratio to the total, and any other gum keeps its ratio to the fluxes.
// Using nothing at all meets these goals, so they're never missed.
fn fixed_ratios(brief: Brief, flux_terms: [F64], old_flux: F64) -> List<Goal> {
  old_total = to_float(mix.total(brief.original))
  brief.candidates.filter_map((name, candidate) => {
    var terms = match candidate.leeway {
      :free => return none
      :held => List.filled(flux_terms.size, -to_float(candidate.old_weight) / old_total)
      :follows_fluxes => flux_terms.map(flux => -old_units(candidate, old_flux) * flux)
    }

    terms[column_of(name, brief)] += 1.0
    some(Goal { terms, target: 0.0 })
  })
}

fn within_reach(brief: Brief, reach: F64) -> List<Goal> {
  var limits = List<Goal>()
  for oxide in Oxide.all {
    terms = terms_for(brief, [oxide])
    low = brief.target.moles_of(oxide) - reach * oxide.tolerance
    high = brief.target.moles_of(oxide) + reach * oxide.tolerance
    limits.push(Goal { terms, target: high, under_cost: 0.0 })
    if low > 0.0 { limits.push(Goal { terms, target: low, over_cost: 0.0 }) }
  }

  limits
}

// The cost of these goals is `formula.distance`.
fn same_formula(brief: Brief) -> List<Goal> {
  formula.measures().map(measure => Goal {
    terms: terms_for(brief, measure.oxides),
    target: brief.target.total_of(measure.oxides),
    under_cost: 1.0 / measure.tolerance,
    over_cost: 1.0 / measure.tolerance,
  })
}

// Of recipes with the same chemistry, the best is the one that changes the least.
fn same_materials(brief: Brief, old_flux: F64) -> List<Goal> {
  is_new = brief.candidates.map((_, candidate) => if candidate.old_weight == 0 { 1.0 } else { 0.0 })
  var wishes: List<Goal> = [Goal { terms: is_new, target: 0.0 }]
  for name, candidate in brief.candidates {
    if candidate.old_weight == 0 { continue }
    var terms = List.filled(brief.candidates.size, 0.0)
    terms[column_of(name, brief)] = 1.0
    wishes.push(Goal { terms, target: old_units(candidate, old_flux) })
  }

  wishes
}

// The moles of these oxides that one unit of each candidate leaves.
fn terms_for(brief: Brief, oxides: [Oxide]) -> List<F64> {
  brief.candidates.map(
    (_, candidate) => oxides.sum(oxide => candidate.moles[Int(oxide)] * grams_per_unit)
  )
}

fn column_of(name: Str, brief: Brief) -> Int {
  brief.candidates.position(name) else panic("{name} is a candidate")
}

// The units of a candidate in the old recipe, which has `old_flux` moles of flux.
fn old_units(candidate: Candidate, old_flux: F64) -> F64 {
  to_float(candidate.old_weight) / old_flux / grams_per_unit
}
