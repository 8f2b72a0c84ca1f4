// Keeps each held ingredient at its share of the total, once the weights are in hundredths.
import ./brief { Brief }
import ./material { Shelf, is_in_stock }
import ./mix { Amount, Mix, Weight }
import ./steering { Steers, is_held }

// The ingredients whose holds count now.
pub fn active(brief: Brief) -> List<Text> {
  brief.original.keys().filter(name => is_active(name, brief))
}

// A hold waits while its ingredient is out.
fn is_active(name: Str, brief: Brief) -> Bool {
  is_held(brief.steers, name) and is_in_stock(brief.shelf, name)
}

// Whether each held ingredient that's in stock is within 0.01 parts of the share that it had.
pub spec fn keeps_shares(weights: Mix, original: Mix, shelf: Shelf, steers: Steers) -> Bool {
  (before, now) = (original.values().sum().units, weights.values().sum().units)
  every name, weight in original {
    if steers.get(name) is some(:held)
        and shelf.get(name) is some(material)
        and not material.is_out {
      ((weights.get(name) else 0).units * before - weight.units * now).abs() <= before
    }
  }
}

pub fn are_kept(weights: Mix, brief: Brief) -> Bool {
  claim result == keeps_shares(weights, brief.original, brief.shelf, brief.steers)

  (old_total, new_total) = (i128(mix.total(brief.original).units), i128(mix.total(weights).units))
  brief.original.all((name, old_weight) => {
    if not is_active(name, brief) { return true }
    units = (weights.get(name) else 0).units
    (units - 1) * old_total <= old_weight.units * new_total <= (units + 1) * old_total
  })
}

// Rounding can carry a held weight past the two hundredths that are next to its share. This brings
// it back, and the heaviest of the free materials makes up the difference. It's none if that
// can't.
pub fn restored(rounded: Mix, brief: Brief) -> Mix? {
  (old_total, new_total) = (mix.total(brief.original).units, mix.total(rounded).units)
  var weights = rounded, heaviest: (Str, Weight)? = none
  for name, candidate in brief.candidates {
    weight: Weight = rounded.get(name) else 0
    if candidate.leeway is :held {
      low = try candidate.old_weight.units.mul_div(new_total, old_total, :floor)
      high = try candidate.old_weight.units.mul_div(new_total, old_total, :ceiling)
      weights[name] = try Weight.of(Amount.units(weight.units.clamp(low, high)))
    } else if candidate.leeway is :free and (heaviest is not some((_, most)) or weight > most) {
      heaviest = (name, weight)
    }
  }

  shortfall = mix.total(rounded) - mix.total(weights)
  if shortfall != 0 {
    (name, weight) = try heaviest
    weights[name] = try Weight.of(weight + shortfall)
  }

  weights
}
