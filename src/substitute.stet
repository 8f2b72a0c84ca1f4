// Finds the closest recipe that can be made from what's on the shelf.
import ./formula { Formula, distance, flux_total, off_oxides }
import ./material { Shelf, is_in_stock }
import ./mix { Amount, Mix, Weight, max_amount, to_float }
import ./oxide { Oxide }
import ./search

// `target` is the old recipe's formula, and `formula` is what `weights` give.
pub type Substitute {
  pub readonly weights: Mix,
  pub readonly target: Formula,
  pub readonly formula: Formula,
}

// The match is close if there are none.
pub fn Substitute.off(self) -> List<Oxide> { off_oxides(@target, @formula) }

// Why there's no substitute to show, not even a poor one.
pub type Obstacle =
  | no_flux_in_recipe
  // This holds the recipe's fluxes.
  | no_flux_on_shelf(List<Oxide>)
  | too_little_flux_to_weigh
  | unsettled

// Rounding the weights moves each oxide a little, so the search first leaves plenty of room.
const reaches = [0.8, 0.95, 0.99]

// A new material that's less than this share of the recipe is a nuisance to weigh.
const pinch = 0.005

spec fn is_sound(found: Substitute, original: Mix, shelf: Shelf) -> Bool {
  (every name, weight in found.weights {
    weight > 0 and shelf.get(name) is some(material) and not material.is_out
  })
    and Formula.from_mix(original, shelf) is some(target)
    and identical(found.target, target)
    and Formula.from_mix(found.weights, shelf) is some(actual)
    and identical(found.formula, actual)
}

pub fn find(original: Mix, shelf: Shelf) -> Substitute fails Obstacle {
  // It calls for something of each material, and only for those in stock. Its two formulas are
  // those of the old recipe and of the rounded weights that she'll be given.
  claim if succeeds { is_sound(result, original, shelf) }

  names = candidates(original, shelf)
  nearest = attempt(original, shelf, names, none)
  if nearest.off().is_empty() { return without_pinches(nearest, original, shelf, none) }

  // The nearest overall may put its whole error in one oxide, where spreading it would be close.
  for reach in reaches {
    spread = attempt(original, shelf, names, reach) catch :too_little_flux_to_weigh { continue }
    if spread.off().is_empty() { return without_pinches(spread, original, shelf, reach) }
  }

  without_pinches(nearest, original, shelf, none)
}

// A supplier's analysis lists traces, which the solver would match with a pinch of each of several
// materials. Each is left out if no more oxides are off without it, and if all that's been left out
// costs less than one tolerance.
fn without_pinches(best: Substitute, original: Mix, shelf: Shelf, reach: F64?) -> Substitute {
  proved require is_sound(best, original, shelf)
  claim is_sound(result, original, shelf)

  var kept = best
  limit = pinch * to_float(mix.total(best.weights))
  for name, weight in best.weights {
    if original.has(name) or to_float(weight) >= limit { continue }
    names = candidates(original, shelf)
      .filter(other => other != name and (original.has(other) or kept.weights.has(other)))

    // If there's no recipe without it, it stays.
    simpler = attempt(original, shelf, names, reach) catch _ { continue }
    cost = distance(best.target, simpler.formula) - distance(best.target, best.formula)
    if cost < 1.0 and simpler.off().all(oxide => best.off().has(oxide)) { kept = simpler }
  }

  kept
}

// The materials in stock, starting with the recipe's own, in its order.
fn candidates(original: Mix, shelf: Shelf) -> List<Text> {
  others = shelf.keys().filter(name => not original.has(name))
  (original.keys() + others).filter(name => is_in_stock(shelf, name))
}

fn attempt(original: Mix, shelf: Shelf, names: [Text], reach: F64?) -> Substitute fails Obstacle {
  proved require every name in names { is_in_stock(shelf, name) }
  claim if succeeds { is_sound(result, original, shelf) }

  target = Formula.from_mix(original, shelf) else fail Obstacle.no_flux_in_recipe
  if names.all(name => flux_total(shelf[name].analysis.moles_per_gram()) == 0.0) {
    fluxes = Oxide.all.filter(oxide => oxide.is_flux() and target.moles_of(oxide) > 0.0)
    fail Obstacle.no_flux_on_shelf(fluxes)
  }

  amounts = search.proportions(original, target, shelf, names, reach) catch _ {
    fail Obstacle.unsettled
  }

  shares = apportion(new_total(original), amounts) else fail Obstacle.unsettled

  var weights: Mix = Map()
  for at, name in names {
    if shares[at] > 0 { weights[name] = Weight(shares[at]) }
  }

  found = Formula.from_mix(weights, shelf) else fail Obstacle.too_little_flux_to_weigh
  Substitute { weights, target, formula: found }
}

// The same total as the old recipe's makes the two easy to compare. But under 100, rounding to
// hundredths would spoil the match, and no one weight may pass `max_amount`.
fn new_total(original: Mix) -> Amount { mix.total(original).clamp(100, max_amount) }

// Shares out the total in these proportions. It's none unless they add up to a positive number.
fn apportion(total: Amount, proportions: [F64]) -> List<Amount>? {
  whole = proportions.sum()
  var parts = List<Int>()
  for proportion in proportions { parts.push(try (proportion / whole * 1e12).round().to_int()) }
  total.split_by_weights(parts)
}
