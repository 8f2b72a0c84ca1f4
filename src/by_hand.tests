// The chemistry as a potter would do it on paper, for tests to compare the program with. It shares
// no numbers and no arithmetic with the code, and mustn't come to.
import ./analysis { Analysis, Percent }
import ./material { Shelf }
import ./mix { Mix, Weight }
import ./oxide { Oxide }

const atomic_weights = Map.of_pairs([
  ("H", 1.008),
  ("C", 12.011),
  ("O", 15.999),
  ("Li", 6.941),
  ("Na", 22.990),
  ("K", 39.098),
  ("Mg", 24.305),
  ("Ca", 40.078),
  ("Sr", 87.62),
  ("Ba", 137.327),
  ("Zn", 65.38),
  ("Pb", 207.2),
  ("Al", 26.982),
  ("B", 10.811),
  ("Si", 28.085),
  ("P", 30.974),
  ("Ti", 47.867),
  ("Zr", 91.224),
  ("Sn", 118.710),
  ("Fe", 55.845),
  ("Mn", 54.938),
  ("Cu", 63.546),
  ("Ni", 58.693),
  ("Co", 58.933),
  ("Cr", 51.996),
])

pub fn percent(share: Percent) -> F64 { F64(share.units) / 1000.0 }

// Reads a term such as "Al2" or "Ca".
fn element_and_count(term: Str) -> (Str, F64) {
  element = term.trim_chars(ascii_set("0123456789"))
  (element, term[element.size..].to_float() else 1.0)
}

// The grams in a mole of a compound that's written as "Ca C O3".
fn compound_mass(atoms: Str) -> F64 {
  atoms.words().list().sum(term => {
    (element, count) = element_and_count(term)
    count * atomic_weights[element]
  })
}

pub fn oxide_mass(symbol: Str) -> F64 { compound_mass(symbol.replace("O", " O")) }

// The percent by weight of this oxide that a compound leaves, if all of its metal is fired to it.
pub fn oxide_percent(atoms: Str, symbol: Str) -> F64 {
  (metal, per_oxide) = element_and_count(symbol.cut('O').0)
  metals = atoms.words().list().sum(term => {
    (element, count) = element_and_count(term)
    if element == metal { count } else { 0.0 }
  })

  100.0 * metals / per_oxide * oxide_mass(symbol) / compound_mass(atoms)
}

// The grams of this oxide that 100 g of the raw material leave.
fn grams_left(sheet: Analysis, oxide: Oxide) -> F64 {
  listed = sheet.oxides.values().sum()
  grams = percent(sheet.oxides.get(oxide) else 0)
  is_for_fired = 99 <= listed <= 101 and listed + sheet.loss > 101
  if is_for_fired { grams * (100.0 - percent(sheet.loss)) / 100.0 } else { grams }
}

const fluxes: List<Str> = ["Li2O", "Na2O", "K2O", "MgO", "CaO", "SrO", "BaO", "ZnO", "PbO"]

// This is in proportion to the moles of the oxide that the mix leaves.
fn moles_left(weights: Mix, shelf: Shelf, oxide: Oxide) -> F64 {
  grams = weights.map((name, weight) => F64(weight.units) * grams_left(shelf[name].analysis, oxide))
  grams.sum() / oxide_mass(oxide.symbol)
}

pub fn flux_left(weights: Mix, shelf: Shelf) -> F64 {
  Oxide.all
    .filter(oxide => fluxes.has(oxide.symbol))
    .sum(oxide => moles_left(weights, shelf, oxide))
}

// The unity formula, in the order of `Oxide.all`. It's none if there's no flux.
pub fn unity(weights: Mix, shelf: Shelf) -> List<F64>? {
  flux = flux_left(weights, shelf)
  if flux == 0.0 {
    none
  } else {
    Oxide.all.map(oxide => moles_left(weights, shelf, oxide) / flux)
  }
}

// The part of the mix that isn't lost on ignition.
pub fn part_left(weights: Mix, shelf: Shelf) -> F64 {
  lost =
    weights.map((name, weight) => F64(weight.units) * percent(shelf[name].analysis.loss) / 100.0)
  1.0 - lost.sum() / F64(weights.values().sum().units)
}

// Whether a figure is this one, allowing for the last digits of the atomic weights, and for
// rounding to a multiple of `step`.
pub fn agrees(figure: F64, expected: F64, step: F64 = 0.0) -> Bool {
  (figure - expected).abs() <= 1e-4 * expected + step / 2.0
}

// How far a close match may be out, as NOTES.md lists it.
pub table allowed_miss(symbol: Str) -> F64 {
  "SiO2"                    => 0.1
  "Na2O" or "K2O" or "MgO" or "CaO" or "SrO" or "Al2O3" or "B2O3" => 0.02
  "Li2O" or "ZnO" or "P2O5" or "TiO2" or "ZrO2" or "SnO2" => 0.01
  "BaO" or "Fe2O3" or "MnO" => 0.005
  "CuO" or "NiO"            => 0.002
  "PbO" or "CoO" or "Cr2O3" => 0.001
  else                      => panic("{symbol} has no tolerance")
}

// The sum of two formulas' misses, each in its oxide's tolerances, with Na2O + K2O as one more.
pub fn distance(a: [F64], b: [F64]) -> F64 {
  misses = Oxide.all.map(oxide => a[Int(oxide)] - b[Int(oxide)])
  alkali = misses[Int(Oxide.soda)] + misses[Int(Oxide.potash)]
  Oxide.all.sum(oxide => misses[Int(oxide)].abs() / allowed_miss(oxide.symbol))
    + alkali.abs() / 0.02
}

// What rounding may add to a sum of misses: that of a hundredth more of each material in turn.
pub fn rounding_cost(weights: Mix, shelf: Shelf) -> F64 {
  weights.keys().sum(name => {
    var nudged = copy weights
    nudged[name] = Weight(nudged[name] + 0.01)
    (some(before), some(after)) =
      (unity(weights, shelf), unity(nudged, shelf)) else panic("it has flux")
    distance(before, after)
  })
}

const watched: List<Str> = ["PbO", "BaO", "SnO2", "MnO", "CuO", "NiO", "CoO", "Cr2O3"]

// "lost" or "gained", if that's what NOTES.md calls this change in an oxide's moles.
pub fn drift(symbol: Str, before: F64, now: F64) -> Str? {
  if not watched.has(symbol) or before == now { return none }
  if now / before < 0.5 { "lost" } else if now / before > 2.0 { "gained" } else { none }
}

// Whether this ingredient is within 0.01 parts of the share of the total that it had.
pub fn keeps_share(name: Str, original: Mix, now: Mix) -> Bool {
  share = F64(original[name].units) / F64(original.values().sum().units)
  (F64((now.get(name) else 0).units) - share * F64(now.values().sum().units)).abs() <= 1.0
}
