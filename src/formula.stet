// The unity formula: a glaze's oxides in moles, scaled so that the fluxes total one.
import ./material { Shelf }
import ./mix { Mix }
import ./oxide { Oxide }
import ./firing { fired_moles, is_ordinary, mass_left }
import ./float_lemmas

pub type Formula { moles: List<F64> } where moles.size == Oxide.all.size
  claim (fluxes_in(@moles) - 1.0).abs() <= 1e-12
  claim every amount in @moles { amount >= 0.0 }

// The total of the nine fluxes that NOTES.md lists, written out apart from the oxides' roles.
spec fn fluxes_in(moles: [F64]) -> F64 {
  alkalis = 0.0 + moles[Int(Oxide.lithia)] + moles[Int(Oxide.soda)] + moles[Int(Oxide.potash)]
  with_light = alkalis + moles[Int(Oxide.magnesia)] + moles[Int(Oxide.calcia)]
  with_heavy = with_light + moles[Int(Oxide.strontia)] + moles[Int(Oxide.baria)]
  with_heavy + moles[Int(Oxide.zinc)] + moles[Int(Oxide.lead)]
}

const fluxes = Oxide.all.filter(oxide => oxide.is_flux())

// Returns none if the mix has no flux to scale by. The shelf has to describe all of its materials.
pub fn Formula.from_mix(weights: Mix, shelf: Shelf) -> Formula? {
  spec lines = weights.entry_list()
  spec fired = fired_moles(weights, shelf)
  claim (result is none) == every oxide in fluxes { mass_left(lines, shelf, oxide) == 0 }
  claim if result is some(found) {
    every at in 0..Oxide.all.size { identical(found.moles[at], fired[at] / fluxes_in(fired)) }
  }

  // Nothing is in the formula that isn't in the fired glaze, and no trace of anything is left out.
  claim if result is some(found) {
    every at, oxide in Oxide.all {
      if mass_left(lines, shelf, oxide) == 0 {
        found.moles[at] == 0.0
      } else {
        found.moles[at] > 0.0
      }
    }
  }

  Formula.scaled(fired_moles(weights, shelf))
}

fn Formula.scaled(moles: [F64]) -> Formula? {
  proved require moles.size == Oxide.all.size, every amount in moles { is_ordinary(amount) }
  claim (result is none) == every oxide in fluxes { moles[Int(oxide)] == 0.0 }
  claim if result is some(found) {
    every at, amount in moles { identical(found.moles[at], amount / fluxes_in(moles)) }
  }

  claim if result is some(found) {
    every at, amount in moles {
      if amount == 0.0 { found.moles[at] == 0.0 } else { found.moles[at] > 0.0 }
    }
  }

  flux = flux_total(moles)
  proof float_lemmas.nine_shares(
    moles[0],
    moles[1],
    moles[2],
    moles[3],
    moles[4],
    moles[5],
    moles[6],
    moles[7],
    moles[8],
  )
  if flux == 0.0 { return none }
  prove 1e-15 <= flux <= 1e27
  prove every amount in moles {
    if amount == 0.0 { amount / flux == 0.0 } else { amount / flux > 0.0 }
  } by {
    float_lemmas.one_share(amount, flux)
  }

  Formula { moles: moles.map(amount => amount / flux) }
}

pub fn Formula.moles_of(self, oxide: Oxide) -> F64 { @moles[Int(oxide)] }

pub fn flux_total(moles: [F64]) -> F64 {
  require moles.size == Oxide.all.size
  claim identical(result, fluxes_in(moles))

  fluxes.sum(oxide => moles[Int(oxide)])
}

pub fn Formula.total_of(self, oxides: [Oxide]) -> F64 { oxides.sum(oxide => @moles_of(oxide)) }

// What NOTES.md means by close. It's written out apart from the code's table of tolerances, so that
// neither can be changed unnoticed. For the same reason, it doesn't call `moles_of`.
pub spec fn is_close_in(oxide: Oxide, target: Formula, found: Formula) -> Bool {
  (found.moles[Int(oxide)] - target.moles[Int(oxide)]).abs() <= match oxide {
    :silica => 0.1
    :soda | :potash | :magnesia | :calcia | :strontia | :alumina | :boria => 0.02
    :lithia | :zinc | :phosphorus | :titania | :zirconia | :tin => 0.01
    :baria | :iron | :manganese => 0.005
    :copper | :nickel => 0.002
    :lead | :cobalt | :chromia => 0.001
  }
}

// What NOTES.md means by lost and gained. Its list of oxides is written out apart from the code's
// too.
pub spec fn is_lost_in(oxide: Oxide, target: Formula, found: Formula) -> Bool {
  watched.has(oxide.symbol) and found.moles[Int(oxide)] < target.moles[Int(oxide)] / 2.0
}

pub spec fn is_gained_in(oxide: Oxide, target: Formula, found: Formula) -> Bool {
  watched.has(oxide.symbol) and found.moles[Int(oxide)] > target.moles[Int(oxide)] * 2.0
}

const watched: List<Str> = ["PbO", "BaO", "SnO2", "MnO", "CuO", "NiO", "CoO", "Cr2O3"]

// The oxides that keep `found` from being a close match for `target`.
pub fn off_oxides(target: Formula, found: Formula) -> List<Oxide> {
  claim every oxide in Oxide.all { result.has(oxide) != is_close_in(oxide, target, found) }

  // A glaze never gains more than a trace of lead or barium without a word.
  claim result.has(:lead) or (found.moles_of(:lead) - target.moles_of(:lead)).abs() <= 0.001
  claim result.has(:baria) or (found.moles_of(:baria) - target.moles_of(:baria)).abs() <= 0.005

  // An oxide that isn't named is never out by more than a tenth of a mole.
  claim every oxide in Oxide.all {
    result.has(oxide) or (found.moles_of(oxide) - target.moles_of(oxide)).abs() <= 0.1
  }

  Oxide.all.filter(oxide => not is_within_tolerance(target, found, oxide))
}

fn is_within_tolerance(target: Formula, found: Formula, oxide: Oxide) -> Bool {
  (found.moles_of(oxide) - target.moles_of(oxide)).abs() <= oxide.tolerance
}

// One of the totals that two formulas are compared by.
pub data Measure { oxides: List<Oxide>, tolerance: F64 }

// Soda and potash act much alike. Counting their total too makes each the other's best stand-in.
pub const soda_and_potash = Measure { oxides: [:soda, :potash], tolerance: 0.02 }

pub fn measures() -> List<Measure> {
  Oxide.all.map(oxide => Measure { oxides: [oxide], tolerance: oxide.tolerance })
    + [soda_and_potash]
}

// How far apart two formulas are by this measure, in tolerances.
pub fn Measure.gap(self, a: Formula, b: Formula) -> F64 {
  (a.total_of(@oxides) - b.total_of(@oxides)).abs() / @tolerance
}

// The closest recipe is the one for which this is least.
pub fn distance(a: Formula, b: Formula) -> F64 { measures().sum(measure => measure.gap(a, b)) }
