import ./by_hand { atomic_weights }

test "each molar mass is the sum of its atoms' weights" {
  oxide = each(Oxide.all)
  (metal, some(oxygens)) = oxide.symbol.cut('O') else panic("an oxide has oxygen")
  metals = if metal.ends_with("2") { 2.0 } else { 1.0 }
  weight = atomic_weights.get(metal.trim_suffix("2")) else panic("it's in the list")
  expect (metals * weight + (oxygens.to_float() else 1.0) * 15.999 - oxide.molar_mass).abs() < 0.005
}

test "an oxide is found by its symbol" {
  oxide = each(Oxide.all)
  expect Oxide.from_symbol(oxide.symbol) == oxide
}
