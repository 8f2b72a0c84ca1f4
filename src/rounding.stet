// Turns the solver's proportions into weights in hundredths. In a recipe with little flux, a
// hundredth more or less of it moves every other oxide, so one way of rounding isn't enough.
import ./mix { Amount, Weight, max_amount }

// `amount` is in proportion to the material's weight, and `flux` is the moles of flux in a gram.
pub data Portion { amount: F64, flux: F64 }

// Lists ways to weigh these portions, from the handiest to the finest. The first adds up to
// `total`, which has to be positive. There are none unless the amounts add up to a positive number.
pub fn choices(portions: [Portion], total: Weight) -> List<List<Weight>> {
  var found = List<List<Weight>>(), size = total
  loop {
    if apportion(portions, size) is some(weights) { found.push(weights) }
    if following_the_flux(portions, size) is some(weights) { found.push(weights) }
    if size == max_amount { return found }
    size = min(size * 10, max_amount)
  }
}

// Shares out exactly this total.
fn apportion(portions: [Portion], total: Weight) -> List<Weight>? {
  whole = portions.sum(portion => portion.amount)
  var parts = List<Int>()
  for portion in portions {
    parts.push(try (portion.amount / whole * 1e12).round().to_int())
  }

  (try total.split_by_weights(parts)).map(share => Weight(share))
}

// Rounds the richest sources of flux first, and scales the rest to the flux that those came to. So
// the total gives way, and not the formula. It's none if a weight would be too large.
fn following_the_flux(portions: [Portion], total: Weight) -> List<Weight>? {
  var weights = List.filled(portions.size, Weight(0)), wanted_flux = 0.0, weighed_flux = 0.0
  var scale = F64(total.units) / portions.sum(portion => portion.amount)
  for at in List.filled_by(portions.size, at => at).sorted_by(at => -portions[at].flux) {
    portion = portions[at]
    units = try (portion.amount * scale).round().to_int(0, max_amount.units)
    weights[at] = Weight.units(units)
    wanted_flux += portion.amount * portion.flux
    weighed_flux += F64(units) * portion.flux
    if weighed_flux > 0.0 { scale = weighed_flux / wanted_flux }
  }

  weights
}
