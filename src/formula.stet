// The unity formula: a glaze's oxides in moles, scaled so that the fluxes total one.
import ./material { Shelf }
import ./mix { Mix, to_float }
import ./oxide { Oxide }

pub type Formula { moles: List<F64> } where moles.size == Oxide.all.size

// Returns none if the mix has no flux to scale by. The shelf has to describe all of its materials.
pub fn Formula.from_mix(weights: Mix, shelf: Shelf) -> Formula? {
  moles = fired_moles(weights, shelf)
  flux = flux_total(moles)
  if flux == 0.0 { return none }
  Formula { moles: moles.map(amount => amount / flux) }
}

pub fn Formula.moles_of(self, oxide: Oxide) -> F64 { @moles[Int(oxide)] }

// The moles of each oxide that these grams leave after firing, in the order of `Oxide.all`.
pub fn fired_moles(weights: Mix, shelf: Shelf) -> List<F64> {
  var moles = List.filled(Oxide.all.size, 0.0)
  for name, weight in weights {
    for at, per_gram in shelf[name].analysis.moles_per_gram() {
      moles[at] += to_float(weight) * per_gram
    }
  }

  moles
}

pub fn flux_total(moles: [F64]) -> F64 {
  Oxide.all.sum(oxide => if oxide.is_flux() { moles[Int(oxide)] } else { 0.0 })
}
