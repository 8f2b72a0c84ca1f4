// Finds the closest recipe that can be made from what's on the shelf.
import ./attempts
import ./brief { Brief }
import ./formula { Formula }
import ./material { Shelf }
import ./mix { Mix }
import ./pinches
import ./steering { Steers, is_usable }
import ./substitute { Obstacle, Substitute, is_sound }

pub fn find(original: Mix, shelf: Shelf, steers: Steers = Map()) -> Substitute fails Obstacle {
  // It calls for something of each material, and only for those in stock and not barred. No new one
  // is a gum. It keeps the holds. Its two formulas are those of the old recipe and of the rounded
  // weights that she'll be given.
  claim if succeeds { is_sound(result, original, shelf, steers) }

  // A recipe that she can make as it is comes back as it is.
  claim if Formula.from_mix(original, shelf) is not none
      and every name, weight in original { weight > 0 and is_usable(shelf, steers, name) } {
    succeeds and identical(result.weights, original) and identical(result.formula, result.target)
  }

  if substitute.as_it_is(original, shelf, steers) is some(same) { return same }

  brief = Brief.new(original, shelf, steers) else fail Obstacle.no_flux_in_recipe
  best = attempts.best(brief)
  pinches.left_out(best, brief)
}
