// The closest match often uses all of some tolerance, so rounding its weights is likely to put an
// oxide just off. This looks for weights nearby that have the same total, and still fit.
import ./brief { Brief }
import ./candidate { Proportions }
import ./formula { Formula, flux_total }
import ./mix { Mix, Weight }
import ./oxide { Oxide }

// Most matches are mended in a move or two, and few that need more than this ever are.
const max_moves = 24

const measures = formula.measures()

// Moves a hundredth at a time from one free material to another. It's none if that doesn't make a
// close match, or if the unrounded proportions didn't make one either.
pub fn mended(rounded: Mix, proportions: Proportions, brief: Brief) -> Mix? {
  unrounded = try fit_of(moles_in(proportions, brief, amount => amount), brief.target)
  if unrounded.excess > 0.0 { return none }

  var visited: List<Mix> = [copy rounded]
  for done in 0..max_moves {
    (weights, fit) = try best_move(visited[done], visited, brief)
    if fit.excess == 0.0 { return weights }
    visited.push(weights)
  }

  none
}

// The best of the weights that are one move away. The way may lead through worse ones, so this
// never goes back to any that it has visited.
fn best_move(weights: Mix, visited: [Mix], brief: Brief) -> (Mix, Fit)? {
  moles = moles_in(weights, brief, weight => F64(weight.units))
  free = weights.keys().filter(name => brief.candidates[name].leeway is :free and weights[name] > 0)
  var best: (Mix, Fit)? = none
  for from in free {
    less = brief.candidates[from]
    for to in free {
      if from == to { continue }
      more = brief.candidates[to]
      shifted = List.filled_by(moles.size, at => moles[at] - less.moles[at] + more.moles[at])
      fit = fit_of(shifted, brief.target) else continue
      if best is some((_, to_beat)) and not fit.beats(to_beat) { continue }

      var moved = copy weights
      moved[from] = Weight(moved[from] - 0.01)
      moved[to] = Weight.of(moved[to] + 0.01) else continue
      if not visited.has(moved) { best = (moved, fit) }
    }
  }

  best
}

fn moles_in<T>(amounts: Map<Text, T>, brief: Brief, as_float: fn(T) -> F64) -> List<F64> {
  var moles = List.filled(Oxide.all.size, 0.0)
  for name, amount in amounts {
    for oxide, per_gram in brief.candidates[name].moles {
      moles[oxide] += as_float(amount) * per_gram
    }
  }

  moles
}

// `excess` is how far the oxides go past their tolerances, and `distance` is the sum of misses.
// Both are in tolerances. They're only a guide, since src/substitute.stet judges the weights
// afresh.
type Fit { excess: F64, distance: F64 }

fn Fit.beats(self, other: Fit) -> Bool { (@excess, @distance) < (other.excess, other.distance) }

// It's none if there's no flux.
fn fit_of(moles: [F64], target: Formula) -> Fit? {
  flux = flux_total(moles)
  if flux <= 0.0 { return none }

  misses = Oxide.all.map(oxide => moles[Int(oxide)] / flux - target.moles_of(oxide))
  Fit {
    excess: Oxide.all.sum(oxide => max(misses[Int(oxide)].abs() / oxide.tolerance - 1.0, 0.0)),
    distance: measures.sum(measure => {
      measure.oxides.sum(oxide => misses[Int(oxide)]).abs() / measure.tolerance
    }),
  }
}
