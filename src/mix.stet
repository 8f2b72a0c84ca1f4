// Materials in their proportions, and the grams of each that make up a batch.
import decimal
import ./material { Shelf }
import ./scale { Step, can_show }

pub type Amount = Decimal(2)

// A million leaves room for a recipe that's written in grams, or for a batch of a tonne.
pub const max_amount: Amount = 1_000_000

// Parts by weight of the raw material. They needn't total 100.
pub type Weight = Amount where 0 <= it <= max_amount

// The grams of dry powder to be mixed.
pub type Batch = Amount where 0 < it <= max_amount

pub type Mix = Map<Text, Weight>

pub fn total(mix: Mix) -> Amount { mix.values().sum() }

// The grams to weigh out of each material, in the mix's order. It's none if the mix weighs nothing.
pub fn batch_weights(mix: Mix, batch: Batch, step: Step) -> List<Amount>? {
  require can_show(step, batch)
  spec whole = mix.values().sum(weight => weight.units)
  claim (result is not none) == (whole > 0)
  claim if result is some(grams) { grams.size == mix.size }
  claim if result is some(grams) { grams.sum(amount => amount.units) == batch.units }

  // Her scale can show each of them.
  claim if result is some(grams) {
    every amount in grams { amount >= 0 and amount.units % step.units == 0 }
  }

  // Each is less than one step from its exact share.
  claim if result is some(grams) {
    every at, weight in mix.values() {
      (grams[at].units - step.units) * whole
        < batch.units * weight.units
        < (grams[at].units + step.units) * whole
    }
  }

  parts = mix.values().map(weight => weight.units)
  counts = try decimal.split_by_weights(batch.units / step.units, parts)
  counts.map(count => Amount.units(count * step.units))
}

// The materials that have a weight, but come to no steps.
pub fn too_little_to_weigh(mix: Mix, batch: Batch, step: Step) -> List<Text> {
  require can_show(step, batch)
  claim if batch_weights(mix, batch, step) is some(grams) {
    every at, name in mix.keys() { result.has(name) == (mix[name] > 0 and grams[at] == 0) }
  }

  grams = batch_weights(mix, batch, step) else return []
  var names = List<Text>()
  for at, name in mix.keys() {
    invariant every index, other in mix.keys() {
      names.has(other) == (index < at and mix[other] > 0 and grams[index] == 0)
    }

    if mix[name] > 0 and grams[at] == 0 { names.push(name) }
  }

  names
}

// The part of the mix that's left after firing, from 0 to 1. It's none if the mix weighs nothing.
pub fn fired_fraction(mix: Mix, shelf: Shelf) -> F64? {
  if total(mix) == 0 { return none }

  var fired = 0.0
  for name, weight in mix {
    fired += to_float(weight) * shelf[name].analysis.fired_fraction()
  }

  fired / to_float(total(mix))
}

pub fn to_float(amount: Amount) -> F64 { F64(amount.units) / 100.0 }

pub fn in_grams(amount: Amount) -> Text { "{amount.text().without_trailing_zeros()} g" }
