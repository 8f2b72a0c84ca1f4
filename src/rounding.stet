// Turns the solver's proportions into weights in hundredths. In a recipe with little flux, a
// hundredth more or less of it moves every other oxide, so one way of rounding isn't enough.
import ./candidate { Candidates, Proportions }
import ./mix { Mix, Weight, max_amount }

// Lists ways to weigh these proportions, from the handiest to the finest. The first adds up to
// `total`, which has to be positive. There are none unless the amounts add up to a positive number.
pub fn choices(proportions: Proportions, candidates: Candidates, total: Weight) -> List<Mix> {
  richest_first = proportions.keys().sorted_by(name => -candidates[name].flux())
  var found = List<Mix>(), size = total
  loop {
    if apportion(proportions, size) is some(weights) { found.push(weights) }
    if following_the_flux(proportions, candidates, richest_first, size) is some(weights) {
      found.push(weights)
    }

    if size == max_amount { return found }
    size = min(size * 10, max_amount)
  }
}

// Divides exactly this total.
fn apportion(proportions: Proportions, total: Weight) -> Mix? {
  whole = proportions.values().sum()
  var parts = List<Int>()
  for _, amount in proportions { parts.push(try (amount / whole * 1e12).round().to_int()) }

  var weights: Mix = Map()
  for at, weight in try total.split_by_weights(parts) {
    if weight > 0 { weights[proportions.key_at(at)] = Weight(weight) }
  }

  weights
}

// Rounds the richest sources of flux first, and scales the rest to the flux that those came to. So
// the total gives way, and not the formula. It's none if a weight would be too large.
fn following_the_flux(
  proportions: Proportions,
  candidates: Candidates,
  richest_first: [Text],
  total: Weight,
) -> Mix? {
  var weights: Mix = Map(), wanted_flux = 0.0, weighed_flux = 0.0
  var scale = F64(total.units) / proportions.values().sum()
  for name in richest_first {
    (amount, flux) = (proportions[name], candidates[name].flux())
    units = try (amount * scale).round().to_int(0, max_amount.units)
    if units > 0 { weights[name] = Weight.units(units) }
    wanted_flux += amount * flux
    weighed_flux += F64(units) * flux
    if weighed_flux > 0.0 { scale = weighed_flux / wanted_flux }
  }

  weights
}
