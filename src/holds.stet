// Keeps each held ingredient at its share of the total, once the weights are in hundredths.
import ./brief { Brief }
import ./material { Shelf, is_in_stock }
import ./mix { Mix, Weight }
import ./steering { Steers, is_held }

// The ingredients whose holds count now. The others wait until they're back in stock.
pub fn active(brief: Brief) -> List<Text> {
  brief.original.keys()
    .filter(name => is_held(brief.steers, name) and is_in_stock(brief.shelf, name))
}

// Whether each held ingredient that's in stock is within 0.01 parts of the share that it had.
pub spec fn keeps_shares(weights: Mix, original: Mix, shelf: Shelf, steers: Steers) -> Bool {
  (before, now) = (original.values().sum().units, weights.values().sum().units)
  every name, weight in original {
    if steers.get(name) is some(:held)
        and shelf.get(name) is some(material)
        and not material.is_out {
      ((weights.get(name) else 0).units * before - weight.units * now).abs() <= before
    }
  }
}

pub fn are_kept(weights: Mix, brief: Brief) -> Bool {
  claim result == keeps_shares(weights, brief.original, brief.shelf, brief.steers)

  (old_total, new_total) = (i128(mix.total(brief.original).units), i128(mix.total(weights).units))
  active(brief).all(name => {
    units = (weights.get(name) else 0).units
    (units - 1) * old_total <= brief.original[name].units * new_total <= (units + 1) * old_total
  })
}

// Whether this material's weight may be moved to make up a total.
pub fn is_free(name: Str, brief: Brief) -> Bool {
  not is_held(brief.steers, name) and not brief.shelf[name].analysis.is_gum()
}

// Rounding can carry a held weight past the two hundredths that are next to its share. This brings
// it back, and the heaviest of the free materials makes up the difference. It's none if that
// can't.
pub fn restored(shares: [Weight], brief: Brief) -> List<Weight>? {
  (original, names) = (brief.original, brief.names)
  (old_total, new_total) = (mix.total(original).units, shares.sum(share => share.units))
  var units = shares.map(share => Int(share.units)), heaviest: Size? = none
  for at, name in names {
    if is_held(brief.steers, name) {
      low = try original[name].units.mul_div(new_total, old_total, :floor)
      high = try original[name].units.mul_div(new_total, old_total, :ceiling)
      units[at] = units[at].clamp(low, high)
    } else if is_free(name, brief) and (heaviest is not some(other) or shares[at] > shares[other]) {
      heaviest = at
    }
  }

  shortfall = new_total - units.sum()
  if shortfall != 0 { units[try heaviest] += shortfall }
  weights = units.filter_map(amount => Weight.of(mix.Amount.units(amount)))
  if weights.size == names.size { weights } else { none }
}
