// A recipe that stands in for another. The search only proposes weights, and they become a
// substitute here, once they've been judged.
import ./brief { Brief, is_allowed }
import ./formula { Formula, distance, off_oxides }
import ./holds
import ./material { Shelf }
import ./mix { Mix }
import ./oxide { Oxide }
import ./steering { Steers, is_usable }

// `target` is the old recipe's formula, and `formula` is what `weights` give.
pub type Substitute {
  pub readonly weights: Mix,
  pub readonly target: Formula,
  pub readonly formula: Formula,
}

pub fn Substitute.off(self) -> List<Oxide> { off_oxides(@target, @formula) }

pub fn Substitute.is_close(self) -> Bool { @off().is_empty() }

pub fn Substitute.distance(self) -> F64 { distance(@target, @formula) }

// Why there's no substitute to show, not even a poor one.
pub type Obstacle =
  | no_flux_in_recipe
  // These two list the recipe's fluxes. A gum can't be raised for the flux in its ash.
  | no_flux_on_shelf(List<Oxide>)
  | only_gum_has_flux(List<Oxide>)
  // The holds on these ingredients leave no recipe with flux.
  | overheld(List<Text>)
  | too_little_flux_to_weigh
  | unsettled

pub spec fn is_sound(found: Substitute, original: Mix, shelf: Shelf, steers: Steers) -> Bool {
  (every name, weight in found.weights {
    weight > 0 and shelf.get(name) is some(material) and not material.is_out
  })
    and (every name, _ in found.weights { steers.get(name) is not some(:barred) })
    and (every name, _ in found.weights {
      original.has(name) or not shelf[name].analysis.counts_as_gum()
    })
    and holds.keeps_shares(found.weights, original, shelf, steers)
    and Formula.from_mix(original, shelf) is some(target)
    and identical(found.target, target)
    and Formula.from_mix(found.weights, shelf) is some(actual)
    and identical(found.formula, actual)
}

// The same, for the recipe, the shelf and the steers of this brief.
pub spec fn meets(found: Substitute, brief: Brief) -> Bool {
  is_sound(found, brief.original, brief.shelf, brief.steers)
}

// The recipe itself, if it needs nothing that's out or barred. No rounding can do better.
pub fn as_it_is(original: Mix, shelf: Shelf, steers: Steers) -> Substitute? {
  claim if result is some(same) { is_sound(same, original, shelf, steers) }

  var weights = original
  if original.any((_, weight) => weight == 0) { weights.retain((_, weight) => weight > 0) }
  if weights.any((name, _) => not is_usable(shelf, steers, name)) { return none }
  prove weights.values().sum() == original.values().sum()
  prove every name, weight in original { (weights.get(name) else 0) == weight }
  prove holds.keeps_shares(weights, original, shelf, steers)
  target = try Formula.from_mix(original, shelf)
  Substitute { weights, target, formula: try Formula.from_mix(weights, shelf) }
}

// It's none unless the proposed weights keep the holds, and have flux.
pub fn judged(proposed: Mix, brief: Brief) -> Substitute? {
  claim if result is some(found) { meets(found, brief) }

  weights = called_for(proposed, brief)
  if not holds.are_kept(weights, brief) { return none }
  Substitute { weights, target: brief.target, formula: try Formula.from_mix(weights, brief.shelf) }
}

// The candidates that have a weight, in the brief's order.
fn called_for(proposed: Mix, brief: Brief) -> Mix {
  claim every name, weight in result {
    weight > 0 and is_allowed(name, brief.original, brief.shelf, brief.steers)
  }

  var weights: Mix = Map()
  for name, _ in brief.candidates {
    if proposed.get(name) is some(weight) and weight > 0 { weights[name] = weight }
  }

  weights
}
