// Each attempt at a brief goes through these stages:
//
// 1. src/search solves for the proportions.
// 2. src/rounding lists ways to round them to weights.
// 3. src/holds puts back a held weight that rounding has moved.
// 4. src/substitute judges the weights.
// 5. If the aim was a close match and they just miss, src/mending moves them for another judging.
import ./brief { Brief }
import ./candidate { Proportions }
import ./goals
import ./holds
import ./mending
import ./mix { Mix }
import ./oxide { Oxide }
import ./rounding
import ./search
import ./steering { is_usable }
import ./substitute { Obstacle, Substitute, judged, meets }

// A reach is how much of each tolerance the search may use. Any room that it leaves costs
// closeness.
pub const full_reach = 0.9999
const roomy_reach = 0.99

// Leaving room for rounding, to keep the usual total, may cost less than this many tolerances.
const room_cost = 0.25

// The closest recipe that the brief allows, however little it needs of some materials.
pub fn best(brief: Brief) -> Substitute fails Obstacle {
  claim if succeeds { meets(result, brief) }

  nearest = nearest_overall(brief)
  if nearest.is_close() { return nearest }

  // The nearest overall may put its whole error in one oxide, where spreading it would be close.
  widest = close_within(full_reach, brief) else return nearest
  if mix.total(widest.weights) == brief.usual_total() { return widest }

  roomy = close_within(roomy_reach, brief) else return widest
  is_handier = mix.total(roomy.weights) == brief.usual_total()
  if is_handier and roomy.distance() - widest.distance() < room_cost { roomy } else { widest }
}

// The recipe with the least sum of misses, even if that puts an oxide off.
fn nearest_overall(brief: Brief) -> Substitute fails Obstacle {
  claim if succeeds { meets(result, brief) }

  var tried = List<Substitute>()
  for rounded in roundings(solved(brief, none), brief) {
    invariant every earlier in tried { meets(earlier, brief) }

    weights = holds.restored(rounded, brief) else continue
    found = judged(weights, brief) else continue
    if found.is_close() { return found }
    tried.push(found)
  }

  // No way of rounding is close, so take the handiest one that loses less than a tolerance.
  least = tried.min_by(found => found.distance()) else fail Obstacle.too_little_flux_to_weigh
  tried.first_where(found => found.distance() - least.distance() < 1.0) else least
}

// The close match with the least sum of misses, of those within this reach before rounding.
fn close_within(reach: F64, brief: Brief) -> Substitute? fails Obstacle {
  claim if succeeds and result is some(found) { meets(found, brief) }

  proportions = solved(brief, reach)
  for rounded in roundings(proportions, brief) {
    weights = holds.restored(rounded, brief) else continue
    found = judged(weights, brief) else continue
    if found.is_close() { return found }

    // An answer that's kept within reach lies at the very edge of it.
    moved = mending.mended(found.weights, proportions, brief) else continue
    if judged(moved, brief) is some(mended) and mended.is_close() { return mended }
  }

  none
}

fn solved(brief: Brief, reach: F64?) -> Proportions fails Obstacle {
  search.proportions(brief, reach) catch e {
    fail match e {
      search.NoFlux(_) => why_no_flux(brief)
      goals.Unsettled(_) => Obstacle.unsettled
    }
  }
}

fn why_no_flux(brief: Brief) -> Obstacle {
  var has_ash = false
  for name, material in brief.shelf {
    if not is_usable(brief.shelf, brief.steers, name) or not material.has_flux() { continue }
    if not material.analysis.is_gum() { return :overheld(holds.active(brief)) }
    has_ash = true
  }

  missing = Oxide.all.filter(oxide => oxide.is_flux() and brief.target.moles_of(oxide) > 0.0)
  if has_ash { :only_gum_has_flux(missing) } else { :no_flux_on_shelf(missing) }
}

fn roundings(proportions: Proportions, brief: Brief) -> List<Mix> fails Obstacle {
  choices = rounding.choices(proportions, brief.candidates, brief.usual_total())
  if choices.is_empty() { fail Obstacle.unsettled }
  choices
}
