// Finds the closest recipe that can be made from what's on the shelf.
import ./formula { Formula, distance, flux_total, off_oxides }
import ./goals
import ./holds
import ./material { Shelf }
import ./mending { Ingredient }
import ./mix { Mix, Weight, max_amount, to_float }
import ./oxide { Oxide }
import ./rounding { Portion }
import ./search
import ./steering { Steers, is_usable }

// `target` is the old recipe's formula, and `formula` is what `weights` give.
pub type Substitute {
  pub readonly weights: Mix,
  pub readonly target: Formula,
  pub readonly formula: Formula,
}

// The match is close if there are none.
pub fn Substitute.off(self) -> List<Oxide> { off_oxides(@target, @formula) }

pub fn Substitute.distance(self) -> F64 { distance(@target, @formula) }

// Why there's no substitute to show, not even a poor one.
pub type Obstacle =
  | no_flux_in_recipe
  // This holds the recipe's fluxes.
  | no_flux_on_shelf(List<Oxide>)
  // The holds on these ingredients leave no recipe with flux.
  | overheld(List<Text>)
  | too_little_flux_to_weigh
  | unsettled

// Shares of each tolerance that the search may use. Any room that it leaves costs closeness.
pub const full_reach = 0.9999
const roomy_reach = 0.99

// Leaving room for rounding, to keep the usual total, may cost less than this many tolerances.
const room_cost = 0.25

// A new material that's less than this share of the recipe is a nuisance to weigh.
const pinch = 0.005

pub spec fn is_sound(found: Substitute, original: Mix, shelf: Shelf, steers: Steers) -> Bool {
  (every name, weight in found.weights {
    weight > 0 and shelf.get(name) is some(material) and not material.is_out
  })
    and (every name, _ in found.weights { steers.get(name) is not some(:barred) })
    and (every name, _ in found.weights { original.has(name) or shelf[name].analysis.loss < 80 })
    and holds.keeps_shares(found.weights, original, shelf, steers)
    and Formula.from_mix(original, shelf) is some(target)
    and identical(found.target, target)
    and Formula.from_mix(found.weights, shelf) is some(actual)
    and identical(found.formula, actual)
}

pub fn find(original: Mix, shelf: Shelf, steers: Steers = Map()) -> Substitute fails Obstacle {
  // It calls for something of each material, and only for those in stock and not barred. No new one
  // is a gum. It keeps the holds. Its two formulas are those of the old recipe and of the rounded
  // weights that she'll be given.
  claim if succeeds { is_sound(result, original, shelf, steers) }

  // A recipe that she can make as it is comes back as it is.
  claim if Formula.from_mix(original, shelf) is not none
      and every name, weight in original { weight > 0 and is_usable(shelf, steers, name) } {
    succeeds and identical(result.weights, original) and identical(result.formula, result.target)
  }

  if as_it_is(original, shelf, steers) is some(same) { return same }

  best = best_attempt(original, shelf, steers, candidates(original, shelf, steers))
  without_pinches(best, original, shelf, steers)
}

// The closest recipe that has no new materials but these, however little it needs of them.
pub fn find_with(added: [Text], original: Mix, shelf: Shelf, steers: Steers) -> Substitute
    fails Obstacle {
  claim if succeeds { is_sound(result, original, shelf, steers) }

  names = (original.keys() + added).filter(name => is_allowed(name, original, shelf, steers))
  best_attempt(original, shelf, steers, names)
}

fn best_attempt(original: Mix, shelf: Shelf, steers: Steers, names: [Text]) -> Substitute
    fails Obstacle {
  proved require every name in names { is_allowed(name, original, shelf, steers) }
  claim if succeeds { is_sound(result, original, shelf, steers) }

  nearest = attempt(original, shelf, steers, names, none)
  if nearest.off().is_empty() { return nearest }

  // The nearest overall may put its whole error in one oxide, where spreading it would be close.
  widest = attempt(original, shelf, steers, names, full_reach) catch :too_little_flux_to_weigh {
    copy nearest
  }

  if not widest.off().is_empty() { return nearest }

  usual = new_total(original)
  if mix.total(widest.weights) == usual { return widest }

  roomy = attempt(original, shelf, steers, names, roomy_reach) catch :too_little_flux_to_weigh {
    return widest
  }

  is_handier = roomy.off().is_empty() and mix.total(roomy.weights) == usual
  if is_handier and roomy.distance() - widest.distance() < room_cost { roomy } else { widest }
}

// The recipe itself, if it needs nothing that's out or barred. No rounding can do better.
fn as_it_is(original: Mix, shelf: Shelf, steers: Steers) -> Substitute? {
  claim if result is some(same) { is_sound(same, original, shelf, steers) }

  var weights = original
  if original.any((_, weight) => weight == 0) { weights.retain((_, weight) => weight > 0) }
  if weights.any((name, _) => not is_usable(shelf, steers, name)) { return none }
  prove weights.values().sum() == original.values().sum()
  prove every name, weight in original { (weights.get(name) else 0) == weight }
  prove holds.keeps_shares(weights, original, shelf, steers)
  target = try Formula.from_mix(original, shelf)
  Substitute { weights, target, formula: try Formula.from_mix(weights, shelf) }
}

// The solver would match a supplier's traces, or make up weight around a hold, with a pinch of each
// of several materials.
fn without_pinches(best: Substitute, original: Mix, shelf: Shelf, steers: Steers) -> Substitute {
  proved require is_sound(best, original, shelf, steers)
  claim is_sound(result, original, shelf, steers)

  var kept = best, suspects = pinches(best.weights, original)
  while not suspects.is_empty() {
    name = suspects.remove(0)
    kept = without(name, kept, best, original, shelf, steers) else continue

    // The other weights have moved. One may have shrunk to a pinch, or no longer be needed.
    suspects.retain(other => kept.weights.has(other))
    for other in pinches(kept.weights, original) { suspects.push_unique(other) }
  }

  kept
}

// Leaves one material out of `kept`. It's none if that material is needed.
fn without(
  name: Str,
  kept: Substitute,
  best: Substitute,
  original: Mix,
  shelf: Shelf,
  steers: Steers,
) -> Substitute? {
  claim if result is some(found) { is_sound(found, original, shelf, steers) }

  others = candidates(original, shelf, steers)
    .filter(other => other != name and (original.has(other) or kept.weights.has(other)))

  // If there's no recipe without it, it stays.
  solved = best_attempt(original, shelf, steers, others) catch _ { return none }
  if can_replace(solved, best, original) { return solved }

  // Solving afresh can round badly or put another oxide off, where just giving its weight to
  // another material wouldn't.
  var handed = List<Substitute>()
  for at, heir in others {
    invariant every earlier in handed { is_sound(earlier, original, shelf, steers) }

    if not kept.weights.has(heir) or not holds.is_free(heir, shelf, steers) { continue }
    var shares = others.map(other => Weight(kept.weights.get(other) else 0))
    shares[at] = Weight.of(shares[at] + kept.weights[name]) else continue
    found = judged(others, shares, original, shelf, steers) else continue
    if can_replace(found, best, original) { handed.push(found) }
  }

  handed.min_by(found => found.distance())
}

// Leaving out pinches may cost less than one tolerance in all. It isn't worth putting another oxide
// off for, or giving up the usual total.
fn can_replace(simpler: Substitute, best: Substitute, original: Mix) -> Bool {
  usual = new_total(original)
  simpler.distance() - best.distance() < 1.0
    and simpler.off().all(oxide => best.off().has(oxide))
    and (mix.total(simpler.weights) == usual or mix.total(best.weights) != usual)
}

fn pinches(weights: Mix, original: Mix) -> List<Text> {
  limit = pinch * to_float(mix.total(weights))
  weights.keys().filter(name => not original.has(name) and to_float(weights[name]) < limit)
}

// The materials that may be used, starting with the recipe's own, in its order.
pub fn candidates(original: Mix, shelf: Shelf, steers: Steers) -> List<Text> {
  others = shelf.keys().filter(name => not original.has(name))
  (original.keys() + others).filter(name => is_allowed(name, original, shelf, steers))
}

// A new gum could only make up weight.
fn is_allowed(name: Str, original: Mix, shelf: Shelf, steers: Steers) -> Bool {
  is_usable(shelf, steers, name) and (original.has(name) or not shelf[name].analysis.is_gum())
}

fn attempt(original: Mix, shelf: Shelf, steers: Steers, names: [Text], reach: F64?) -> Substitute
    fails Obstacle {
  proved require every name in names { is_allowed(name, original, shelf, steers) }
  claim if succeeds { is_sound(result, original, shelf, steers) }

  target = Formula.from_mix(original, shelf) else fail Obstacle.no_flux_in_recipe
  fluxes = Oxide.all.filter(oxide => oxide.is_flux() and target.moles_of(oxide) > 0.0)
  sources = names.filter(name => shelf[name].has_flux())
  if sources.is_empty() { fail Obstacle.no_flux_on_shelf(fluxes) }

  amounts = search.proportions(original, target, shelf, names, reach, steers) catch e {
    fail match e {
      // A gum can't be raised for the flux in its ash.
      search.Overheld(_) if sources.all(name => shelf[name].analysis.is_gum()) =>
        Obstacle.no_flux_on_shelf(fluxes)
      search.Overheld(_) => Obstacle.overheld(holds.active(original, shelf, steers))
      goals.Unsettled(_) => Obstacle.unsettled
    }
  }

  ingredients = List.filled_by(names.size, at => Ingredient {
    amount: amounts[at],
    moles: shelf[names[at]].analysis.moles_per_gram(),
    is_free: holds.is_free(names[at], shelf, steers),
  })

  portions = ingredients.map(each => Portion { amount: each.amount, flux: flux_total(each.moles) })
  choices = rounding.choices(portions, new_total(original))
  if choices.is_empty() { fail Obstacle.unsettled }

  var tried = List<Substitute>()
  for shares in choices {
    invariant every earlier in tried { is_sound(earlier, original, shelf, steers) }

    restored = holds.restored(names, shares, original, shelf, steers) else continue
    found = judged(names, restored, original, shelf, steers) else continue
    if found.off().is_empty() { return found }
    tried.push(found)

    // An answer that's kept within reach lies at the very edge of it.
    if reach is none { continue }
    moved = mending.mended(restored, ingredients, target) else continue
    mended = judged(names, moved, original, shelf, steers) else continue
    if mended.off().is_empty() { return mended }
  }

  // No way of rounding is close, so take the handiest one that loses less than a tolerance.
  best = tried.min_by(found => found.distance()) else fail Obstacle.too_little_flux_to_weigh
  tried.first_where(found => found.distance() - best.distance() < 1.0) else best
}

// It's none unless these weights keep the holds, and both recipes have flux.
fn judged(
  names: [Text],
  shares: [Weight],
  original: Mix,
  shelf: Shelf,
  steers: Steers,
) -> Substitute? {
  proved require every name in names { is_allowed(name, original, shelf, steers) }
  claim if result is some(found) { is_sound(found, original, shelf, steers) }

  weights = named(names, shares)
  if not holds.are_kept(weights, original, shelf, steers) { return none }
  target = try Formula.from_mix(original, shelf)
  Substitute { weights, target, formula: try Formula.from_mix(weights, shelf) }
}

fn named(names: [Text], shares: [Weight]) -> Mix {
  claim every name, weight in result { weight > 0 and names.has(name) }

  var weights: Mix = Map()
  for at, name in names {
    if shares[at] > 0 { weights[name] = shares[at] }
  }

  weights
}

// The same total as the old recipe's makes the two easy to compare. But under 100, rounding to
// hundredths would spoil the match, and no one weight may pass `max_amount`.
fn new_total(original: Mix) -> Weight { mix.total(original).clamp(100, max_amount) }
