// What a mix leaves after firing. The masses are added up as whole numbers, so nothing is rounded
// until they're turned into moles.
import ./float_lemmas
import ./material { Shelf }
import ./mix { Mix, Weight }
import ./oxide { Oxide }

// A mass is in trillionths of a gram: hundredths of a gram, times parts in ten billion.
const per_gram = 1_000_000_000_000

// A mix has under 2^32 lines, and each leaves a mass of under 2^60.
const max_mass = i128(1) << 92

// The mass of this oxide that these grams leave.
pub spec fn mass_left(lines: [MapEntry<Text, Weight>], shelf: Shelf, oxide: Oxide) -> Int {
  lines.sum(line => line.value.units * (shelf.get(line.key)?.analysis.parts_left(oxide) else 0))
}

// An amount that's far from where floats overflow or lose digits.
pub spec fn is_ordinary(moles: F64) -> Bool { moles == 0.0 or 1e-15 <= moles <= 1e26 }

// Whether these moles have this mass, but for rounding.
spec fn weighs(moles: F64, molar_mass: F64, mass: Int) -> Bool {
  if mass < 0 or mass > max_mass { return false }
  grams = F64(mass / per_gram) + F64(mass % per_gram) / 1e12
  is_ordinary(moles)
    and (moles == 0.0) == (mass == 0)
    and (moles * molar_mass - grams).abs() <= 1e-14 * grams + 1e-26
}

// The moles of each oxide that these grams leave, in the order of `Oxide.all`.
pub fn fired_moles(weights: Mix, shelf: Shelf) -> List<F64> {
  claim result.size == Oxide.all.size
  claim every at, oxide in Oxide.all {
    weighs(result[at], oxide.molar_mass, mass_left(weights.entry_list(), shelf, oxide))
  }

  masses = fired_masses(weights, shelf)
  Oxide.all.map(oxide => moles_in(masses[Int(oxide)], oxide.molar_mass))
}

fn fired_masses(weights: Mix, shelf: Shelf) -> List<i128> {
  claim result.size == Oxide.all.size
  claim every at, oxide in Oxide.all { result[at] == mass_left(weights.entry_list(), shelf, oxide) }
  claim every mass in result { 0 <= mass <= max_mass }

  var masses = List.filled(Oxide.all.size, i128(0))
  lines = weights.entry_list()
  for done, line in lines {
    invariant every mass in masses { 0 <= mass <= done * (1 << 60) }

    // Each mass is what the lines so far leave.
    invariant every at, oxide in Oxide.all { masses[at] == mass_left(lines[..done], shelf, oxide) }

    parts = shelf[line.key].analysis.fired_parts()
    masses = List.filled_by(Oxide.all.size, at => masses[at] + i128(line.value.units * parts[at]))
  }

  masses
}

fn moles_in(mass: i128, molar_mass: F64) -> F64 {
  require 0 <= mass <= max_mass, 10.0 <= molar_mass <= 300.0
  claim weighs(result, molar_mass, mass)

  // The prover follows an Int into a float, but not an i128.
  (whole, rest) = (Int(mass / per_gram), Int(mass % per_gram))
  grams = F64(whole) + F64(rest) / 1e12
  proof float_lemmas.grams_in_range(whole, rest)
  grams / molar_mass
}
