const atomic_weights = Map.of_pairs([
  ("O", 15.999),
  ("Li", 6.941),
  ("Na", 22.990),
  ("K", 39.098),
  ("Mg", 24.305),
  ("Ca", 40.078),
  ("Sr", 87.62),
  ("Ba", 137.327),
  ("Zn", 65.38),
  ("Pb", 207.2),
  ("Al", 26.982),
  ("B", 10.811),
  ("Si", 28.085),
  ("P", 30.974),
  ("Ti", 47.867),
  ("Zr", 91.224),
  ("Sn", 118.710),
  ("Fe", 55.845),
  ("Mn", 54.938),
  ("Cu", 63.546),
  ("Ni", 58.693),
  ("Co", 58.933),
  ("Cr", 51.996),
])

test "each molar mass is the sum of its atoms' weights" {
  oxide = each(Oxide.all)
  (metal, some(oxygens)) = oxide.symbol.cut('O') else panic("an oxide has oxygen")
  metals = if metal.ends_with("2") { 2.0 } else { 1.0 }
  weight = atomic_weights.get(metal.trim_suffix("2")) else panic("it's in the list")
  expect (metals * weight + (oxygens.to_float() else 1.0) * 15.999 - oxide.molar_mass).abs() < 0.005
}

test "an oxide is found by its symbol" {
  oxide = each(Oxide.all)
  expect Oxide.from_symbol(oxide.symbol) == oxide
}
