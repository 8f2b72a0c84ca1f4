// Finds the closest recipe that can be made from what's on the shelf.
import ./brief { Brief }
import ./formula { Formula, distance, flux_total, off_oxides }
import ./goals
import ./holds
import ./material { Shelf }
import ./mending { Ingredient }
import ./mix { Mix, Weight, to_float }
import ./oxide { Oxide }
import ./rounding { Portion }
import ./search
import ./steering { Steers, is_usable }

// `target` is the old recipe's formula, and `formula` is what `weights` give.
pub type Substitute {
  pub readonly weights: Mix,
  pub readonly target: Formula,
  pub readonly formula: Formula,
}

// The match is close if there are none.
pub fn Substitute.off(self) -> List<Oxide> { off_oxides(@target, @formula) }

pub fn Substitute.distance(self) -> F64 { distance(@target, @formula) }

// Why there's no substitute to show, not even a poor one.
pub type Obstacle =
  | no_flux_in_recipe
  // This holds the recipe's fluxes.
  | no_flux_on_shelf(List<Oxide>)
  // The holds on these ingredients leave no recipe with flux.
  | overheld(List<Text>)
  | too_little_flux_to_weigh
  | unsettled

// Shares of each tolerance that the search may use. Any room that it leaves costs closeness.
pub const full_reach = 0.9999
const roomy_reach = 0.99

// Leaving room for rounding, to keep the usual total, may cost less than this many tolerances.
const room_cost = 0.25

// A new material that's less than this share of the recipe is a nuisance to weigh.
const pinch = 0.005

pub spec fn is_sound(found: Substitute, original: Mix, shelf: Shelf, steers: Steers) -> Bool {
  (every name, weight in found.weights {
    weight > 0 and shelf.get(name) is some(material) and not material.is_out
  })
    and (every name, _ in found.weights { steers.get(name) is not some(:barred) })
    and (every name, _ in found.weights { original.has(name) or shelf[name].analysis.loss < 80 })
    and holds.keeps_shares(found.weights, original, shelf, steers)
    and Formula.from_mix(original, shelf) is some(target)
    and identical(found.target, target)
    and Formula.from_mix(found.weights, shelf) is some(actual)
    and identical(found.formula, actual)
}

pub spec fn meets(found: Substitute, brief: Brief) -> Bool {
  is_sound(found, brief.original, brief.shelf, brief.steers)
}

pub fn find(original: Mix, shelf: Shelf, steers: Steers = Map()) -> Substitute fails Obstacle {
  // It calls for something of each material, and only for those in stock and not barred. No new one
  // is a gum. It keeps the holds. Its two formulas are those of the old recipe and of the rounded
  // weights that she'll be given.
  claim if succeeds { is_sound(result, original, shelf, steers) }

  // A recipe that she can make as it is comes back as it is.
  claim if Formula.from_mix(original, shelf) is not none
      and every name, weight in original { weight > 0 and is_usable(shelf, steers, name) } {
    succeeds and identical(result.weights, original) and identical(result.formula, result.target)
  }

  if as_it_is(original, shelf, steers) is some(same) { return same }

  brief = Brief.new(original, shelf, steers) else fail Obstacle.no_flux_in_recipe
  without_pinches(best_attempt(brief), brief)
}

// The closest recipe that the brief allows, however little it needs of some materials.
pub fn best_attempt(brief: Brief) -> Substitute fails Obstacle {
  claim if succeeds { meets(result, brief) }

  nearest = attempt(brief, none)
  if nearest.off().is_empty() { return nearest }

  // The nearest overall may put its whole error in one oxide, where spreading it would be close.
  widest = attempt(brief, full_reach) catch :too_little_flux_to_weigh { copy nearest }

  if not widest.off().is_empty() { return nearest }

  usual = brief.usual_total()
  if mix.total(widest.weights) == usual { return widest }

  roomy = attempt(brief, roomy_reach) catch :too_little_flux_to_weigh { return widest }

  is_handier = roomy.off().is_empty() and mix.total(roomy.weights) == usual
  if is_handier and roomy.distance() - widest.distance() < room_cost { roomy } else { widest }
}

// The recipe itself, if it needs nothing that's out or barred. No rounding can do better.
fn as_it_is(original: Mix, shelf: Shelf, steers: Steers) -> Substitute? {
  claim if result is some(same) { is_sound(same, original, shelf, steers) }

  var weights = original
  if original.any((_, weight) => weight == 0) { weights.retain((_, weight) => weight > 0) }
  if weights.any((name, _) => not is_usable(shelf, steers, name)) { return none }
  prove weights.values().sum() == original.values().sum()
  prove every name, weight in original { (weights.get(name) else 0) == weight }
  prove holds.keeps_shares(weights, original, shelf, steers)
  target = try Formula.from_mix(original, shelf)
  Substitute { weights, target, formula: try Formula.from_mix(weights, shelf) }
}

// The solver would match a supplier's traces, or make up weight around a hold, with a pinch of each
// of several materials.
fn without_pinches(best: Substitute, brief: Brief) -> Substitute {
  proved require meets(best, brief)
  claim meets(result, brief)

  var kept = best, suspects = pinches(best.weights, brief)
  while not suspects.is_empty() {
    name = suspects.remove(0)
    kept = without(name, kept, best, brief) else continue

    // The other weights have moved. One may have shrunk to a pinch, or no longer be needed.
    suspects.retain(other => kept.weights.has(other))
    for other in pinches(kept.weights, brief) { suspects.push_unique(other) }
  }

  kept
}

// Leaves one material out of `kept`. It's none if that material is needed.
fn without(name: Str, kept: Substitute, best: Substitute, brief: Brief) -> Substitute? {
  claim if result is some(found) { meets(found, brief) }

  rest =
    brief.adding_only(kept.weights.keys().filter(other => other != name and brief.is_new(other)))

  // If there's no recipe without it, it stays.
  solved = best_attempt(rest) catch _ { return none }
  if can_replace(solved, best, brief) { return solved }

  // Solving afresh can round badly or put another oxide off, where just giving its weight to
  // another material wouldn't.
  var handed = List<Substitute>()
  for at, heir in rest.names {
    invariant every earlier in handed { meets(earlier, brief) }

    if not kept.weights.has(heir) or not holds.is_free(heir, brief) { continue }
    var shares = rest.names.map(other => Weight(kept.weights.get(other) else 0))
    shares[at] = Weight.of(shares[at] + kept.weights[name]) else continue
    found = judged(shares, rest) else continue
    if can_replace(found, best, brief) { handed.push(found) }
  }

  handed.min_by(found => found.distance())
}

// Leaving out pinches may cost less than one tolerance in all. It isn't worth putting another oxide
// off for, or giving up the usual total.
fn can_replace(simpler: Substitute, best: Substitute, brief: Brief) -> Bool {
  usual = brief.usual_total()
  simpler.distance() - best.distance() < 1.0
    and simpler.off().all(oxide => best.off().has(oxide))
    and (mix.total(simpler.weights) == usual or mix.total(best.weights) != usual)
}

fn pinches(weights: Mix, brief: Brief) -> List<Text> {
  limit = pinch * to_float(mix.total(weights))
  weights.keys().filter(name => brief.is_new(name) and to_float(weights[name]) < limit)
}

fn attempt(brief: Brief, reach: F64?) -> Substitute fails Obstacle {
  claim if succeeds { meets(result, brief) }

  (target, shelf, names) = (brief.target, brief.shelf, brief.names)
  fluxes = Oxide.all.filter(oxide => oxide.is_flux() and target.moles_of(oxide) > 0.0)
  sources = names.filter(name => shelf[name].has_flux())
  if sources.is_empty() { fail Obstacle.no_flux_on_shelf(fluxes) }

  amounts = search.proportions(brief, reach) catch e {
    fail match e {
      // A gum can't be raised for the flux in its ash.
      search.Overheld(_) if sources.all(name => shelf[name].analysis.is_gum()) =>
        Obstacle.no_flux_on_shelf(fluxes)
      search.Overheld(_) => Obstacle.overheld(holds.active(brief))
      goals.Unsettled(_) => Obstacle.unsettled
    }
  }

  ingredients = List.filled_by(names.size, at => Ingredient {
    amount: amounts[at],
    moles: shelf[names[at]].analysis.moles_per_gram(),
    is_free: holds.is_free(names[at], brief),
  })

  portions = ingredients.map(each => Portion { amount: each.amount, flux: flux_total(each.moles) })
  choices = rounding.choices(portions, brief.usual_total())
  if choices.is_empty() { fail Obstacle.unsettled }

  var tried = List<Substitute>()
  for shares in choices {
    invariant every earlier in tried { meets(earlier, brief) }

    restored = holds.restored(shares, brief) else continue
    found = judged(restored, brief) else continue
    if found.off().is_empty() { return found }
    tried.push(found)

    // An answer that's kept within reach lies at the very edge of it.
    if reach is none { continue }
    moved = mending.mended(restored, ingredients, target) else continue
    mended = judged(moved, brief) else continue
    if mended.off().is_empty() { return mended }
  }

  // No way of rounding is close, so take the handiest one that loses less than a tolerance.
  best = tried.min_by(found => found.distance()) else fail Obstacle.too_little_flux_to_weigh
  tried.first_where(found => found.distance() - best.distance() < 1.0) else best
}

// It's none unless these weights keep the holds, and have flux.
fn judged(shares: [Weight], brief: Brief) -> Substitute? {
  claim if result is some(found) { meets(found, brief) }

  weights = named(brief.names, shares)
  if not holds.are_kept(weights, brief) { return none }
  Substitute { weights, target: brief.target, formula: try Formula.from_mix(weights, brief.shelf) }
}

fn named(names: [Text], shares: [Weight]) -> Mix {
  claim every name, weight in result { weight > 0 and names.has(name) }

  var weights: Mix = Map()
  for at, name in names {
    if shares[at] > 0 { weights[name] = shares[at] }
  }

  weights
}
