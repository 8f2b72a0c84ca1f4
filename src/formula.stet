// The unity formula: a glaze's oxides in moles, scaled so that the fluxes total one.
import ./material { Shelf }
import ./mix { Mix, to_float }
import ./oxide { Oxide }

pub type Formula { moles: List<F64> } where moles.size == Oxide.all.size

// Returns none if the mix has no flux to scale by. The shelf has to describe all of its materials.
pub fn Formula.from_mix(weights: Mix, shelf: Shelf) -> Formula? {
  moles = fired_moles(weights, shelf)
  flux = flux_total(moles)
  if flux == 0.0 { return none }
  Formula { moles: moles.map(amount => amount / flux) }
}

pub fn Formula.moles_of(self, oxide: Oxide) -> F64 { @moles[Int(oxide)] }

// The moles of each oxide that these grams leave after firing, in the order of `Oxide.all`.
pub fn fired_moles(weights: Mix, shelf: Shelf) -> List<F64> {
  var moles = List.filled(Oxide.all.size, 0.0)
  for name, weight in weights {
    for at, per_gram in shelf[name].analysis.moles_per_gram() {
      moles[at] += to_float(weight) * per_gram
    }
  }

  moles
}

pub fn flux_total(moles: [F64]) -> F64 {
  Oxide.all.sum(oxide => if oxide.is_flux() { moles[Int(oxide)] } else { 0.0 })
}

pub fn Formula.total_of(self, oxides: [Oxide]) -> F64 { oxides.sum(oxide => @moles_of(oxide)) }

// What NOTES.md means by close. It's written out apart from the code's table of tolerances, so that
// neither can be changed unnoticed.
pub spec fn is_close_in(oxide: Oxide, target: Formula, found: Formula) -> Bool {
  (found.moles_of(oxide) - target.moles_of(oxide)).abs() <= match oxide {
    :silica => 0.1
    :soda | :potash | :magnesia | :calcia | :strontia | :alumina | :boria => 0.02
    :lithia | :zinc | :phosphorus | :titania | :zirconia | :tin => 0.01
    :baria | :iron | :manganese => 0.005
    :copper | :nickel => 0.002
    :lead | :cobalt | :chromia => 0.001
  }
}

// The oxides that keep `found` from being a close match for `target`.
pub fn off_oxides(target: Formula, found: Formula) -> List<Oxide> {
  claim every oxide in Oxide.all { result.has(oxide) != is_close_in(oxide, target, found) }

  // A glaze that had no lead or barium never gains more than a trace of them without a word.
  claim if target.moles_of(:lead) == 0.0 and found.moles_of(:lead) > 0.001 { result.has(:lead) }
  claim if target.moles_of(:baria) == 0.0 and found.moles_of(:baria) > 0.005 { result.has(:baria) }

  // An oxide that isn't named is never out by more than a tenth of a mole.
  claim every oxide in Oxide.all {
    result.has(oxide) or (found.moles_of(oxide) - target.moles_of(oxide)).abs() <= 0.1
  }

  Oxide.all.filter(oxide => not is_within_tolerance(target, found, oxide))
}

fn is_within_tolerance(target: Formula, found: Formula, oxide: Oxide) -> Bool {
  (found.moles_of(oxide) - target.moles_of(oxide)).abs() <= oxide.tolerance
}

// One of the totals that two formulas are compared by.
pub data Measure { oxides: List<Oxide>, tolerance: F64 }

// Soda and potash act much alike. Counting their total too makes each the other's best stand-in.
pub const soda_and_potash = Measure { oxides: [:soda, :potash], tolerance: 0.02 }

pub fn measures() -> List<Measure> {
  Oxide.all.map(oxide => Measure { oxides: [oxide], tolerance: oxide.tolerance })
    + [soda_and_potash]
}

// How far apart two formulas are by this measure, in tolerances.
pub fn Measure.gap(self, a: Formula, b: Formula) -> F64 {
  (a.total_of(@oxides) - b.total_of(@oxides)).abs() / @tolerance
}

// The closest recipe is the one for which this is least.
pub fn distance(a: Formula, b: Formula) -> F64 { measures().sum(measure => measure.gap(a, b)) }
