// The chemistry as a potter would do it on paper, for tests to compare the program with. It shares
// no numbers and no arithmetic with the code, and mustn't come to.

pub const atomic_weights = Map.of_pairs([
  ("O", 15.999),
  ("Li", 6.941),
  ("Na", 22.990),
  ("K", 39.098),
  ("Mg", 24.305),
  ("Ca", 40.078),
  ("Sr", 87.62),
  ("Ba", 137.327),
  ("Zn", 65.38),
  ("Pb", 207.2),
  ("Al", 26.982),
  ("B", 10.811),
  ("Si", 28.085),
  ("P", 30.974),
  ("Ti", 47.867),
  ("Zr", 91.224),
  ("Sn", 118.710),
  ("Fe", 55.845),
  ("Mn", 54.938),
  ("Cu", 63.546),
  ("Ni", 58.693),
  ("Co", 58.933),
  ("Cr", 51.996),
])

// How far a close match may be out, as NOTES.md lists it.
pub table allowed_miss(symbol: Str) -> F64 {
  "SiO2"                    => 0.1
  "Na2O" or "K2O" or "MgO" or "CaO" or "SrO" or "Al2O3" or "B2O3" => 0.02
  "Li2O" or "ZnO" or "P2O5" or "TiO2" or "ZrO2" or "SnO2" => 0.01
  "BaO" or "Fe2O3" or "MnO" => 0.005
  "CuO" or "NiO"            => 0.002
  "PbO" or "CoO" or "Cr2O3" => 0.001
  else                      => panic("{symbol} has no tolerance")
}
