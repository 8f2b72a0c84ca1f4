// The solver would match a supplier's traces, or make up weight around a hold, with a pinch of each
// of several materials. This leaves out those that the match can do without.
import ./attempts
import ./brief { Brief }
import ./mix { Mix, Weight, to_float }
import ./substitute { Substitute, judged, meets }

// A new material that's less than this share of the recipe is a nuisance to weigh.
const pinch = 0.005

pub fn left_out(best: Substitute, brief: Brief) -> Substitute {
  proved require meets(best, brief)
  claim meets(result, brief)

  var kept = best, suspects = pinches_in(best.weights, brief)
  while not suspects.is_empty() {
    name = suspects.remove(0)
    kept = without(name, kept, best, brief) else continue

    // The other weights have moved. One may have shrunk to a pinch, or no longer be needed.
    suspects.retain(other => kept.weights.has(other))
    for other in pinches_in(kept.weights, brief) { suspects.push_unique(other) }
  }

  kept
}

// Leaves one material out of `kept`. It's none if that material is needed.
fn without(name: Str, kept: Substitute, best: Substitute, brief: Brief) -> Substitute? {
  claim if result is some(found) { meets(found, brief) }

  rest =
    brief.adding_only(kept.weights.keys().filter(other => other != name and brief.is_new(other)))

  // If there's no recipe without it, it stays.
  solved = attempts.best(rest) catch _ { return none }
  if can_replace(solved, best, brief) { return solved }

  // Solving afresh can round badly or put another oxide off, where just giving its weight to
  // another material wouldn't.
  var handed = List<Substitute>()
  for heir, weight in kept.weights {
    invariant every earlier in handed { meets(earlier, brief) }

    if heir == name or brief.candidates[heir].leeway is not :free { continue }
    var weights = copy kept.weights
    weights[heir] = Weight.of(weight + weights[name]) else continue
    weights[name] = 0
    found = judged(weights, rest) else continue
    if can_replace(found, best, brief) { handed.push(found) }
  }

  handed.min_by(found => found.distance())
}

// Leaving out pinches may cost less than one tolerance in all. It isn't worth putting another oxide
// off for, or giving up the usual total.
fn can_replace(simpler: Substitute, best: Substitute, brief: Brief) -> Bool {
  usual = brief.usual_total()
  simpler.distance() - best.distance() < 1.0
    and simpler.off().all(oxide => best.off().has(oxide))
    and (mix.total(simpler.weights) == usual or mix.total(best.weights) != usual)
}

fn pinches_in(weights: Mix, brief: Brief) -> List<Text> {
  limit = pinch * to_float(mix.total(weights))
  weights.keys().filter(name => brief.is_new(name) and to_float(weights[name]) < limit)
}
